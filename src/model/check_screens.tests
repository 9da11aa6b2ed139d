// Tours random worlds by keys alone, and compares each list on the screen with the model's. One
// session lasts through several filters and reloads, so anything left over from them would show.
import random
import extra/term_ui as ui
import ../app { App }
import ../helpers { file_name }
import ../screen_helpers { down, escape, home, render, right }
import ./model { Model }
import ./random_worlds { random_model }
import ./sketches { Spot, When }
import ./story_files { retyped, texts_of, world_of }

type Tour {
  model: Model,
  app: App,
  rng: random.Rng,
  session: ui.Session = ui.Session.new((170, 80)),  // large enough that nothing wraps or scrolls
  screen: Text = "",
  filter: Text? = none,
  shows_all: Bool = false,
}

fn Tour.press(edit self, keys: Str) {
  @session.send_keys(keys)
  @screen = render(edit @session, edit @app).text()
}

// Selects a random row of a list that isn't empty.
fn Tour.select(edit self, count: Int) -> Int {
  row = @rng.below(count)
  @press(home + down.repeat(row))
  row
}

// The lines of the panel with this title, without its borders or extra spaces.
fn Tour.panel(self, title: Str) -> List<Text> {
  lines = @screen.lines()
  top = lines.find_where(line => line.contains(" {title} ─")) else panic("no {title}: {@screen}")
  size = lines[top + 1..].find_where(line => not line.starts_with("│")) else panic("no border")
  lines[top + 1..][..size]
    .map(line => line.replace("│", "").replace("─", "").words().list().join(" "))
    .filter(line => not line.is_empty())
}

fn shown(when: When) -> Text {
  day = "{when.year}-{when.month.zero_pad(2)}-{when.day.zero_pad(2)}"
  minute = when.minute else return day
  "{day} {(minute / 60).zero_pad(2)}:{(minute % 60).zero_pad(2)}"
}

fn Tour.date(self, scene: Int) -> Text { shown(@model.sketches[scene].when) }

fn Tour.how_learned(self, spot: Spot) -> Text {
  line = @model.line(spot)
  match line.deed {
    :sees(_) => "witnessed it on {@date(spot.0)}"
    :says => "heard it from {line.who} on {@date(spot.0)}"
    :whispers(_) => "heard it in a whisper from {line.who} on {@date(spot.0)}"
    :writes(_, _, some(days)) => {
      sent = When { ..@model.sketches[spot.0].when, minute: none }
      arrived: Text = if @model.has_days_left(sent, days) {
        "on {shown(When { ..sent, day: sent.day + days })}"
      } else {
        "{days} {if days == 1 { "day" } else { "days" }} after {shown(sent)}"
      }

      "read it in a letter from {line.who} that arrived {arrived}"
    }
    :writes(_, some(when), none) =>
      "read it in a letter from {line.who} that arrived on {shown(when)}"
    else => panic("that informs nobody")
  }
}

// The sentence on where this person first missed the fact, if they did.
fn Tour.miss(self, name: Str, fact: Str, to: Spot) -> List<Text> {
  spot = @model.first_miss(name, fact, to) else return []
  line = @model.line(spot)
  how: Text = match line.deed {
    :whispers(hearers) => "{line.who} whispered it to {hearers.join(", ")}"
    :says => "{name} was out of the room when {line.who} said it"
    else => "{name} was out of the room when it was witnessed"
  }

  // The scene's line is found by its title, and its events come after any line of who is present.
  sketch = @model.sketches[spot.0]
  start = texts_of(@model)[sketch.file].lines().find_where(text => text.ends_with(", {spot.0}"))
    else panic("every scene is written")
  number = start + (if sketch.present.is_empty() { 2 } else { 3 }) + spot.1
  ["{how} in {spot.0}, at {file_name(sketch.file)}:{number}."]
}

// The uses with no source that pass the filter.
fn Tour.uses(self) -> List<Spot> {
  @model.spots().filter(spot => {
    not @model.is_sound(spot.0, spot.1) and (@filter is none or @filter == @model.line(spot).who)
  })
}

// Someone whom the picker offers, if there's anyone.
fn Tour.anyone(edit self) -> Text? { @rng.choice(@model.cast()) }

fn Tour.choose(edit self, name: Str) {
  @press("c")
  @press("{retyped(edit @rng, name)}\r")
}

fn Tour.change_filter(edit self) {
  @filter = if @rng.below(4) == 0 { none } else { @anyone() }
  @choose(@filter else "")
  if @filter is not none and @rng.below(3) == 0 {
    @press("a")
    @shows_all = not @shows_all
  }
}

// This is what main does at the r key, which main.tests covers.
fn Tour.reload(edit self) {
  @model = random_model(@rng.below(1_000_000))
  @app.replace_world(world_of(@model))
  if @filter is some(name) and not @model.cast().has(name) { @filter = none }
  @press("")
}

fn Tour.check_uses(edit self) {
  total = @model.spots().count(spot => not @model.is_sound(spot.0, spot.1))
  expect @screen.lines()[0].contains(if total == 0 { "Every use has" } else { " {total} use" })
  @press("u")
  uses = @uses()
  title: Text = if @filter is some(name) {
    "Uses by {name} with no source"
  } else {
    "Uses with no source"
  }

  rows = @panel(title)
  if uses.is_empty() {
    expect rows.size == 1 and rows[0].contains("has a source")
    return @press(escape)
  }

  for row, spot in uses {
    line = @model.line(spot)
    expect rows[row].starts_with("{@date(spot.0)} {line.who} ") and rows[row].ends_with(line.fact)
  }

  // Below them come two lines on where the selected use is, and then one for each reason and miss.
  spot = uses[@select(uses.size)]
  line = copy @model.line(spot)
  reasons = @model.near_misses(line.who, line.fact, spot).size
  below = @panel(title)[uses.size..]
  expect below[0] == "{@date(spot.0)} {spot.0}"
  expect below[2 + max(reasons, 1)..] == @miss(line.who, line.fact, spot)
  expect below[2].starts_with("{line.who} never learns it") == (reasons == 0)
  @press("\r")
  _ = @check_facts(spot.0, line.who)
  @press(escape)
  @press(escape)
}

// Returns the scenes that are listed.
fn Tour.check_timeline(self) -> List<Int> {
  scenes = @model.timeline().filter(scene => {
    name = @filter else return true
    @shows_all or @model.sketches[scene].people().has(name)
  })

  title: Text = match @filter {
    none => "Scenes in story order"
    some(name) => if @shows_all { "All scenes, following {name}" } else { "Scenes with {name}" }
  }

  uses = @uses()
  expected = scenes.map(scene => {
    count = uses.count(spot => spot.0 == scene)
    "{@date(scene)} {scene} B{@model.sketches[scene].book}{if count == 0 { "" } else { " {count}" }}"
  })

  // The headings come first, and who is present comes last.
  rows = @panel(title)
  expect if scenes.is_empty() {
    rows == ["There are no scenes to list."]
  } else {
    rows[1..rows.size - 1] == expected
  }

  scenes
}

// Checks what the open scene says that this person knows and misses, and returns their sources.
fn Tour.check_facts(self, scene: Int, name: Str) -> List<Spot> {
  expect @screen.contains("{@date(scene)}  {scene}\n")
  is_present = @model.sketches[scene].people().has(name)
  lines = @model.sketches[scene].lines
  if not lines.is_empty() {
    expect @panel("What happens").map(row => row.contains("MISSED"))
      == List.filled_by(lines.size, step => @model.misses((scene, step), name))
  }

  rows =
    @panel("What {name} knows {if is_present { "on entering" } else { "by now (not present)" }}")
  sources = @model.sources(name, (scene, 0))
  expected =
    sources.flat_map(spot => ["Secret of the {@model.line(spot).fact}", @how_learned(spot)])
  expect rows == if sources.is_empty() { ["Nothing yet."] } else { expected }
  sources
}

// The same, and then traces one of those facts.
fn Tour.check_scene(edit self, scene: Int, name: Str) {
  sources = @check_facts(scene, name)
  if sources.is_empty() { return }
  if @session.focused_name() != "facts" { @press("\t") }
  fact = @model.line(sources[@select(sources.size)]).fact
  @press("\r")
  @check_chain(name, fact, (scene, 0))
  @press(escape)
}

fn Tour.check_chain(edit self, name: Str, fact: Str, to: Spot) {
  expect @screen.contains("Secret of the {fact}\n  As of {@date(to.0)} {to.0}\n")
  chain = @model.chain(name, fact, to)
  rows = @panel("How it reached {name}")
  expect rows.size == 3 * chain.size
  var listener = Text(name)
  for index, spot in chain {
    mark = if index == chain.size - 1 { "◆" } else { "●" }
    expect rows[3 * index] == "{mark} {listener} {@how_learned(spot)}"
    expect rows[3 * index + 1].trim_prefix("┊ ") == "{@date(spot.0)} {spot.0}"
    listener = @model.line(spot).who
  }

  // A link opens its scene on the teller, or on the witness who passed it on.
  row = @select(chain.size)
  witness = if row == 0 { Text(name) } else { @model.line(chain[row - 1]).who }
  @press("\r")
  _ = @check_facts(
    chain[row].0,
    if row == chain.size - 1 { witness } else { @model.line(chain[row]).who },
  )
  @press(escape)
  expect @panel("How it reached {name}") == rows
}

// Checks which events are marked, and then traces one of them.
fn Tour.check_events(edit self, scene: Int) {
  lines = @model.sketches[scene].lines
  if lines.is_empty() { return }
  expect @panel("What happens").map(row => row.starts_with("NO SOURCE"))
    == List.filled_by(lines.size, step => not @model.is_sound(scene, step))
  if @session.focused_name() != "events" { @press("\t") }
  step = @select(lines.size)
  line = lines[step]
  if not line.needs_source() { return }
  @press("\r")
  if @model.is_sound(scene, step) {
    @check_chain(line.who, line.fact, (scene, step))
  } else {
    @check_near_misses(line.who, line.fact, (scene, step))
  }

  @press(escape)
}

fn Tour.check_near_misses(self, name: Str, fact: Str, to: Spot) {
  var rows = @panel("{name} has no source")
  miss = @miss(name, fact, to)
  expect rows.split_off(rows.size - miss.size) == miss
  cited = @model.near_misses(name, fact, to).map(((_, spot)) => "{@date(spot.0)} {spot.0}")
  if cited.is_empty() {
    expect rows == ["{name} never learns it, in any of these files."]
  } else {
    expect rows.chunks(3).map(near_miss => near_miss[1]) == cited
  }
}

fn Tour.roll_call(self, scene: Int) -> Text {
  present = @model.sketches[scene].present
  late = @model.sketches[scene].people().filter(name => not present.has(name))
  match (present.join(", "), late.join(", ")) {
    ("", "") => "Nobody is present."
    (first, "") => "Present: {first}"
    ("", later) => "Entering later: {later}"
    (first, later) => "Present: {first} · Entering later: {later}"
  }
}

// Opens a scene, and looks at the next person in it, and then at anyone. It's left open.
fn Tour.visit(edit self, scenes: [Int]) {
  scene = scenes[@select(scenes.size)]
  people = @model.sketches[scene].people()
  expect @screen.contains("│ {@roll_call(scene)}  ")
  @press("\r")
  expect @screen.contains("  {@roll_call(scene)}\n")
  first = (@filter else people.first()) else return
  @check_scene(scene, first)
  @press(right)
  next = if people.is_empty() {
    first
  } else {
    people[((people.find(first) else -1) + 1) % people.size]
  }

  @check_scene(scene, next)
  other = @anyone() else panic("the first is in the cast")
  @choose(other)
  @check_scene(scene, other)
  @check_events(scene)
}

fn tour(seed: Int) {
  model = random_model(seed)
  var tour = Tour { model, app: App.new(world_of(model)), rng: random.new(seed + 1) }
  tour.press("")
  for _ in 0..4 {
    tour.check_uses()
    scenes = tour.check_timeline()
    if not scenes.is_empty() { tour.visit(scenes) }
    if tour.rng.below(2) == 0 {
      tour.reload()
    } else {
      tour.press(escape)
      tour.change_filter()
    }
  }
}

test "the screens show the model's answers, through changes of filter and reloads" {
  for seed in 0..40 { tour(seed) }
}

test "the screens show the model's answers on a tour from any seed" (seed: u32) { tour(seed) }

// Checks that no line of a story is skipped in silence, on random worlds in random layouts.
import random
import ../date { Date }
import ../reader { Mistake, StoryFile }
import ../story { Act, Fact, Person, Place, World }
import ./random_worlds { pick, random_model }
import ./sketches { Line, When, names }
import ./story_files { texts_of }

const line_breaks: List<Text> = [
  "\n",
  "\r\n",
  "\r",
  "\u{b}",
  "\u{c}",
  "\u{85}",
  "\u{2028}",
  "\u{2029}",
]

const spaces: List<Text> = [" ", "  ", "\t", "\u{a0}", " \u{3000}"]
const unseen: List<Text> = ["\u{ad}", "\u{200b}", "\u{200e}", "\u{202c}", "\u{2060}", "\u{feff}"]

// These join the character before them, so they're only ignored at the start of a word.
const joiners: List<Text> = ["", "", "\u{200c}", "\u{200d}", "\u{fe0f}", "\u{34f}\u{200c}"]
const asides: List<Text> = ["", " \t", "#", "# scene 1-1-1, Cut", "  #used heir by Ann", "# “Zoë”…"]

// A file's lines as an editor numbers them, with comments and blank lines among them.
data Manuscript { name: Text, lines: List<List<u8>>, breaks: List<Text> }

fn manuscripts(seed: Int) -> List<Manuscript> {
  var rng = random.new(seed), files = List<Manuscript>()
  for index, text in texts_of(random_model(seed)) {
    var lines = List<Text>()
    for line in text.lines() {
      while rng.below(4) == 0 { lines.push(pick(edit rng, asides)) }
      lines.push(line)
    }

    // Most files keep to one kind of line break, and the rest mix them.
    kinds = rng.sample(line_breaks, pick(edit rng, [1, 1, line_breaks.size]))
    files.push(Manuscript {
      name: "{index}.story",
      lines: lines.map(line => copy line.bytes),
      breaks: List.filled_by(lines.size, _ => pick(edit rng, kinds)),
    })
  }

  files
}

fn gap(edit rng: random.Rng) -> Text { pick(edit rng, spaces) + pick(edit rng, joiners) }

// Writes the files with odd spaces and characters that can't be seen, and reads them.
fn read(files: [Manuscript], seed: Int) -> World {
  var rng = random.new(seed)
  reader.read(files.map(file => {
    var contents = List<u8>()
    if rng.below(2) == 0 { contents.extend("\u{feff}") }
    for index, line in file.lines {
      if index > 0 { contents.extend(file.breaks[index - 1]) }

      // An empty line between a CR and an LF would make one line break of them.
      is_fragile = line.is_empty() and index > 0 and file.breaks[index - 1] == "\r"
      if is_fragile or rng.below(2) == 0 { contents.extend(gap(edit rng)) }
      for byte in line.replace(" ", gap(edit rng)) {
        if byte < 0x80 and rng.below(40) == 0 { contents.extend(pick(edit rng, unseen)) }
        contents.push(byte)
      }
    }

    StoryFile { name: file.name, contents }
  }))
}

fn mistake_in(files: [Manuscript], seed: Int) -> Mistake? {
  _ = read(files, seed) catch mistake { return mistake }
  none
}

fn date_of(when: When) -> Date {
  Date { year: when.year, month: when.month, day: when.day, time: when.minute }
}

fn people(group: [Text]) -> List<Person> { group.map(name => Person(name)) }

fn fact_of(line: Line) -> Fact? {
  if line.is_move() { none } else { Fact(line.fact) }
}

fn act_of(line: Line) -> Act {
  match line.deed {
    :sees([]) => :witnessed(none)
    :sees(witnesses) => :witnessed(people(witnesses))
    :says => :told(Person(line.who), none)
    :whispers(to) => :told(Person(line.who), people(to))
    :enters(group) => :enters(people(group))
    :leaves(group) => :leaves(people(group))
    :uses => :used(Person(line.who))
    :writes(to, _, some(days)) => :sent(Person(line.who), Person(to), :takes(days))
    :writes(to, some(when), none) => :sent(Person(line.who), Person(to), :arrives(date_of(when)))
    :writes(to, none, none) => :sent(Person(line.who), Person(to), :lost)
  }
}

const event_words: List<Str> = ["enters", "leaves", "witnessed", "told", "sent", "used"]

// The numbers of the lines that begin with one of these words.
fn Manuscript.places(self, keywords: [Str]) -> List<Place> {
  List
    .filled_by(@lines.size, index => Place { file: @name, line: index + 1 })
    .filter(place => keywords.any(keyword => @lines[place.line - 1].starts_with(keyword)))
}

test "all that's written is read, with the file and line that it's on" (seed: u32) {
  (model, files) = (random_model(seed), manuscripts(seed))
  world = read(files, seed)
  scenes = world.scenes.sorted_by(scene => (scene.place.file[..], scene.place.line))
  expect scenes.map(scene => scene.place) == files.flat_map(file => file.places(["scene"]))
  expect scenes.flat_map(scene => scene.events.map(event => Place {
    ..scene.place,
    line: event.line,
  })) == files.flat_map(file => file.places(event_words))

  expect world.statements.size == 3
    and world.statements.all((fact, text) => text == "Secret of the {fact}")
  for scene in scenes {
    sketch = model.sketches[scene.title.to_int() else panic("a title is a number")]
    expect scene.date == date_of(sketch.when) and scene.book == "B{sketch.book}"
    expect scene.present == people(sketch.present) and scene.people() == people(sketch.people())
    expect scene.events.map(event => (event.fact, event.act))
      == sketch.lines.map(line => (fact_of(line), act_of(line)))
  }
}

const bad_lines: List<Text> = [
  "Scene 1-1-1, Capitals",
  "scene 1-1-1",
  "scene 1-1-1 24:00, Late",
  "book",
  "fact heir",
  "present",
  "enters",
  "leaves Nobody",
  "witnessed heir by Nobody",
  "told heir",
  "told heir by Ann, to",
  "told heir by Ann, to Ann",
  "sent heir by Ann, to Bo",
  "sent heir by Ann, to Bo, takes 0 days",
  "used unstated by Ann",
  "// not a comment",
  "\u{0}",
]

test "a line that can't be understood is named, wherever it is" (seed: u32) {
  var rng = random.new(seed), files = manuscripts(seed)
  bad_line: List<u8> = if rng.below(4) == 0 {
    ['#', 0xe9]
  } else {
    copy pick(edit rng, bad_lines).bytes
  }

  edit file = files[rng.below(files.size)]
  at = rng.below(file.lines.size + 1)
  file.lines.insert(at, bad_line)
  file.breaks.insert(at, pick(edit rng, file.breaks))
  place = Place { file: file.name, line: at + 1 }
  _ = read(files, seed) catch mistake {
    expect mistake.place == place
    return
  }

  panic("{place} was skipped")
}

const notes: List<Text> = [" # hiding", " #hiding", "# 2 doors off", " #", " ##3", " #1 # é"]

test "a note after any name is refused, with that name and its line" (seed: u32) {
  var rng = random.new(seed), files = manuscripts(seed)
  index = rng.below(files.size)
  for place in files[index].places(event_words + ["present"]) {
    line = copy files[index].lines[place.line - 1]
    var parts = line.utf8_lossy().split(',').map(part => Text(part))

    // Each part ends with a name, but for a letter's arrival and a "witnessed" that names nobody.
    if line.starts_with("witnessed") and not line.contains(" by ") { continue }
    at = rng.below(if line.starts_with("sent") { 2 } else { parts.size })
    note = pick(edit rng, notes)
    parts[at].add(note)
    files[index].lines[place.line - 1] = parts.join(",").into_bytes()
    mistake = mistake_in(files, seed) else panic("the note at {place} was accepted")
    expect mistake.place == place
    expect names.any(name => {
      mistake.message == "\"{name}{note}\" isn't a name: a comment needs a line of its own"
    })

    files[index].lines[place.line - 1] = line
  }
}

// Whether the files are refused, or give another world than this.
fn is_noticed(files: [Manuscript], seed: Int, world: World) -> Bool {
  changed = read(files, seed) catch _ { return true }
  changed.scenes != world.scenes or changed.statements != world.statements
}

test "no word of a line is ignored, so adding or dropping one always shows" (seed: u32) {
  var rng = random.new(seed), files = manuscripts(seed)
  world = read(files, seed)
  index = rng.below(files.size)
  keywords = event_words + ["book", "fact", "scene", "present"]
  at = pick(edit rng, files[index].places(keywords)).line - 1
  words = files[index].lines[at].utf8_lossy().words().map(word => Text(word))
  for cut in 0..=words.size {
    var longer = copy words
    longer.insert(cut, "stray")
    files[index].lines[at] = longer.join(" ").into_bytes()
    expect is_noticed(files, seed, world)
  }

  for cut in 0..words.size {
    var shorter = copy words
    shorter.remove(cut)
    files[index].lines[at] = shorter.join(" ").into_bytes()
    expect is_noticed(files, seed, world)
  }
}

// The first line after the one at `place` that says who is present.
fn Manuscript.present_after(self, place: Place) -> Place {
  @places(["present"]).first_where(other => other.line > place.line) else panic("there's none")
}

// README.md says that it can only go unnoticed in the cases that are passed over here.
test "whichever scene loses its first line, those present in it never join another" (seed: u32) {
  (model, files) = (random_model(seed), manuscripts(seed))
  for index, file in files {
    sketches = model.sketches.filter(sketch => sketch.file == index)
    (books, starts) = (file.places(["book"]), file.places(["scene"]))
    for at in 1..sketches.size {
      above = sketches[at - 1]
      is_above_empty = above.present.is_empty() and above.lines.is_empty()
      if sketches[at].present.is_empty() or is_above_empty { continue }

      // Each scene has a line for its book too, which would end the one above.
      var damaged = copy file
      for lost in [books[at].line, starts[at].line] { damaged.lines[lost - 1].insert(0, '#') }
      mistake = mistake_in([damaged], seed) else panic("the loss of {starts[at]} went unnoticed")
      expect mistake.place == file.present_after(starts[at])
      if not above.present.is_empty() {
        expect mistake.message.contains(
          "{file.present_after(starts[at - 1])}: a \"scene\" line may be missing"
        )
      }
    }
  }
}

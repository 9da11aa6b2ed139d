// What the editor is looking at. This module knows nothing about the screen or its keys.
import ./knowledge { Knowledge }
import ./pages { FactPage, Page, ScenePage }
import ./rules
import ./spelling
import ./story { Person, Point, World }

// The two lists from which pages are opened.
pub type Home = timeline | unsourced

// The view asks, and main reads the files. After a failure, the old world stays on the screen.
pub type Reload = not_asked | asked | done | failed(Text)

pub type App {
  pub readonly known: Frozen<Knowledge>,  // This is frozen because the App is copied for each key.
  pub readonly character: Person? = none,  // the filter
  pub readonly shows_every_scene: Bool = false,  // even those that the character isn't in
  pub readonly scenes: List<Size> = [],  // those that pass the filter
  pub scene_row: Size = 0,
  pub readonly unsourced: List<Point> = [],  // those that pass the filter, in story order
  pub readonly unsourced_row: Size = 0,
  pub readonly selected_use: FactPage? = none,  // kept since it searches the whole world
  pub home: Home = :timeline,
  // The last is on the screen, and Esc goes back through them.
  pub readonly opened: List<Page> = [],
  pub picker: Picker? = none,
  pub reload: Reload = :not_asked,
}
  // No list is ever out of step with the world, the filter or the selected use.
  claim rules.lists_scenes(
    @known.world,
    @scenes,
    if @shows_every_scene { none } else { @character },
  )
  claim rules.lists_unsourced(@known.world, @unsourced, @character)
  claim traces_use(@known.world, @selected_use, @unsourced.get(@unsourced_row))

  // Nor is any page, even one that she only sees on going back.
  claim every page in @opened { page.is_right(@known.world) }

// Whether this page says why the selected use has no source, if one is selected.
spec fn traces_use(world: World, traced: FactPage?, selected: Point?) -> Bool {
  page = traced else return selected is none
  selected == page.point
    and rules.relies_on(world, page.point, page.person, page.fact)
    and page.is_right(world)
    and page.links.size == 0
}

// A list of characters to choose from, which narrows as she types.
pub data Picker { typed: Text = "", row: Size = 0 }

pub fn App.new(take world: World) -> App {
  claim identical(result.known.world, old world) and result.character is none

  known = Frozen.of(Knowledge.new(world))
  unsourced = unsourced_by(known, none)
  selected_use = trace_use(known, unsourced.first())
  App { scenes: scenes_with(known.world, none), unsourced, selected_use, known }
}

// Keeps the filter, and her position in each list, where another scene or use may now be. Open
// pages close, since their rows are out of date.
pub fn App.replace_world(edit self, take world: World) {
  claim identical(@known.world, old world) and @opened.is_empty()
  claim @character
    == if old @character is some(person) and @known.world.cast.has(person) { person } else { none }

  character = if @character is some(person) and world.cast.has(person) { @character } else { none }
  use_row = @unsourced_row
  @opened.clear()
  @relist(Frozen.of(Knowledge.new(world)), character, @shows_every_scene)
  @select_use(min(use_row, max(@unsourced.size - 1, 0)))
  @reload = :done
}

pub fn App.selected_scene(self) -> Size? { try @scenes.get(@scene_row) }

// Changes the world or the filter, along with the lists that follow from them. The selection stays
// at its position in the whole timeline if it can, and otherwise moves to the next that's listed.
fn App.relist(
  edit self,
  take known: Frozen<Knowledge>,
  take character: Person?,
  shows_every_scene: Bool,
) {
  proved require every page in @opened { page.is_right(known.world) }

  selected = @selected_scene() else 0
  @scenes = scenes_with(known.world, if shows_every_scene { none } else { character })
  @scene_row = @scenes.find_where(index => index >= selected) else max(@scenes.size - 1, 0)
  @unsourced = unsourced_by(known, character)
  @unsourced_row = 0
  @selected_use = trace_use(known, @unsourced.first())
  (@known, @character, @shows_every_scene) = (known, character, shows_every_scene)
}

fn scenes_with(world: World, character: Person?) -> List<Size> {
  claim rules.lists_scenes(world, result, character)

  var scenes = List<Size>()
  for index, scene in world.scenes {
    if character is some(person) and not scene.features(person) { continue }
    scenes.push(index)
  }

  scenes
}

fn unsourced_by(known: Knowledge, character: Person?) -> List<Point> {
  claim rules.lists_unsourced(known.world, result, character)

  all = known.unsourced.keys()
  person = character else return all
  var points = List<Point>()
  for at, point in all {
    invariant rules.is_in_story_order(points)
    invariant every done in points {
      every later in at..all.size { rules.is_listed_before(done, all[later]) }
    }

    invariant every other: Point {
      points.has(other)
        == (all[..at].has(other)
          and rules.fact_at(known.world, other) is some(fact)
          and rules.relies_on(known.world, other, person, fact))
    }

    if known.world.event(point).act.speaker() == person { points.push(point) }
  }

  points
}

fn trace_use(known: Knowledge, selected: Point?) -> FactPage? {
  proved require if selected is some(point) { known.unsourced.has(point) }
  claim traces_use(known.world, result, selected)

  FactPage.for_speaker(known, try selected)
}

pub fn App.open(edit self, take page: Page) {
  proved require page.is_right(@known.world)

  @opened.push(page)
}

// Hands the page that's on the screen to the view, which has to open it again.
pub fn App.take_page(edit self) -> Page? { @opened.pop() }

// With no filter, a scene opens on the first person in it.
pub fn App.open_selected_scene(edit self) {
  claim if (old self).selected_scene() is some(scene) {
    @opened.last() is some(:scene(page))
      and page.scene == scene
      and (@character is none or page.person == @character)
  }

  scene = @selected_scene() else return
  person = @character else @known.world.scenes[scene].people().first()
  @opened.push(:scene(ScenePage.new(@known, scene, person)))
}

pub fn App.unsourced_count(self, scene: Size) -> Int {
  claim result == @unsourced.count(point => point.scene == scene)

  @unsourced.partition_point(point => point.scene <= scene)
    - @unsourced.partition_point(point => point.scene < scene)
}

pub fn App.show_unsourced(edit self) {
  @home = :unsourced
  @opened.clear()
}

pub fn App.select_use(edit self, row: Size) {
  @unsourced_row = row
  @selected_use = trace_use(@known, @unsourced.get(row))
}

pub fn App.open_selected_use(edit self) {
  claim if @selected_use is some(use) {
    @opened.last() is some(:scene(page))
      and page.scene == use.point.scene
      and page.person == use.person
  }

  point = @unsourced.get(@unsourced_row) else return
  @opened.push(:scene(ScenePage.at_event(@known, point, none)))
}

pub fn App.is_on(self, home: Home) -> Bool { @opened.is_empty() and @home == home }

pub fn App.go_back(edit self) {
  if @opened.pop() is none { @home = :timeline }
}

pub fn App.toggle_every_scene(edit self) { @relist(@known, @character, not @shows_every_scene) }

// The picker's rows, where none stands for everyone.
pub fn App.choices(self, typed: Str) -> List<Person?> {
  key = spelling.key(spelling.tidy(typed))
  var choices: List<Person?> = if key.is_empty() and @opened.is_empty() { [none] } else { [] }

  // A name that's typed in full comes first, so that Enter takes Ann and not Aunt Anna.
  matches = @known.world.cast.filter(person => spelling.key(Text(person)).contains(key))
  for person in matches.sorted_by(person => spelling.key(Text(person)) != key) {
    choices.push(person)
  }

  choices
}

// In an open scene this chooses whose knowledge to show, and otherwise it sets the filter.
pub fn App.choose(edit self, take character: Person?) {
  claim if (old @opened).is_empty() { @character == old character }
  claim if (old @opened).last() is some(:scene(before)) {
    @opened.last() is some(:scene(page))
      and page.scene == before.scene
      and page.person == old character
  }

  @picker = none
  if edit @opened.last() is some(:scene(page)) { return page.look_at(@known, character) }
  @relist(@known, character, @shows_every_scene)
}

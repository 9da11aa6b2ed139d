// Reads story files into a World. README.md describes the format.
import ./calendar { Days }
import ./cast { Cast }
import ./date { Date }
import ./earshot { Stage }
import ./facts { Facts }
import ./rules
import ./spelling
import ./story { Act, Delivery, Event, Fact, Person, Place, Scene, World }
import ./text_file { decode, lines_of }

part reader/scene_lines, reader/names

pub data StoryFile { name: Text, contents: List<u8> }

// The first line that couldn't be understood.
pub data Mistake { place: Place, message: Text }

pub Mistake is Shown {
  fn text(self) -> Text { "{@place}: {@message}" }
}

// A scene whose lines are still being read.
data Draft {
  date: Date,
  title: Text,
  place: Place,
  stage: Stage = Stage.new(),
  roll_call: Place? = none,         // its `present` line
  exits: Map<Person, Int> = Map(),  // the line where each person last left
}

type Reader {
  scenes: List<Scene> = [],
  facts: Facts = Facts.new(),
  cast: Cast = Cast.new(),
  place: Place = Place { file: "", line: 0 },
  book: Text = "",
  draft: Draft? = none,
}

// Whether the scene that begins at `start`, or one of its events, was written at `place`.
spec fn has_line(start: Place, events: [Event], place: Place) -> Bool {
  start.file == place.file
    and (start.line == place.line or any event in events { event.line == place.line })
}

spec fn is_kept(scenes: [Scene], draft: Draft?, place: Place) -> Bool {
  (any scene in scenes { has_line(scene.place, scene.events, place) })
    or (draft is some(open) and has_line(open.place, open.stage.events, place))
}

// Whether the line at `place` may be passed over, or sets something up, or else has been kept.
spec fn is_accounted_for(line: Str, scenes: [Scene], draft: Draft?, place: Place) -> Bool {
  line.is_empty() or line.starts_with("#") or match line.cut(' ').0 {
    "book" | "fact" | "present" => true
    "scene" | "enters" | "leaves" | "witnessed" | "told" | "sent" | "used" =>
      is_kept(scenes, draft, place)
    else => false
  }
}

// The same for each of a file's lines, which all have to be UTF-8.
spec fn are_accounted_for(name: Text, lines: [[u8]], scenes: [Scene], draft: Draft?) -> Bool {
  every index, bytes in lines {
    decode(bytes) is some(line)
      and is_accounted_for(line, scenes, draft, Place { file: name, line: index + 1 })
  }
}

pub fn read(files: [StoryFile]) -> World {
  // No scene or event is lost, and no line is passed over unless it's blank or a comment.
  claim if succeeds {
    every file in files {
      if lines_of(file.contents) returns lines {
        are_accounted_for(file.name, lines, result.scenes, none)
      }
    }
  }

  var reader = Reader {}
  for at, file in files {
    invariant every done in files[..at] {
      if lines_of(done.contents) returns lines {
        are_accounted_for(done.name, lines, reader.scenes, none)
      }
    }

    reader.read_file(file)
  }

  reader.check_facts_are_stated()
  World.new(reader.scenes, reader.facts.statements(), reader.cast.people())
}

// This waits for the last file, since one author may use a fact that another has stated.
fn Reader.check_facts_are_stated(self) {
  for scene in @scenes {
    for event in scene.events {
      if event.fact is some(fact) and not @facts.has(fact) {
        fail Mistake {
          place: Place { ..scene.place, line: event.line },
          message: "no file has a line \"fact {fact}, STATEMENT\"",
        }
      }
    }
  }
}

fn Reader.mistake(self, message: Str) -> Mistake { Mistake { place: @place, message } }

fn Reader.read_file(edit self, file: StoryFile) {
  proved require @draft is none
  claim if succeeds {
    @draft is none and are_accounted_for(file.name, lines_of(file.contents), @scenes, none)
  }

  claim if succeeds {
    every place: Place {
      if is_kept(old @scenes, none, place) { is_kept(@scenes, none, place) }
    }
  }

  @book = file.name
  @place = Place { file: file.name, line: 0 }
  lines = lines_of(file.contents)
  for index, bytes in lines {
    invariant are_accounted_for(file.name, lines[..index], @scenes, @draft)

    @place.line = index + 1
    line = decode(bytes) else fail @mistake("this line isn't UTF-8")
    if not line.is_empty() and not line.starts_with("#") { @read_line(line) }
  }

  @finish_scene()
}

spec fn Reader.is_in_one_file(self) -> Bool {
  if @draft is some(open) { open.place.file == @place.file }
}

fn Reader.read_line(edit self, line: Str) {
  proved require @is_in_one_file()
  claim if fails Mistake(mistake) { mistake.place == old @place }
  claim if succeeds {
    @place == old @place and @is_in_one_file() and is_accounted_for(line, @scenes, @draft, @place)
  }

  claim if succeeds {
    every place: Place {
      if is_kept(old @scenes, old @draft, place) { is_kept(@scenes, @draft, place) }
    }
  }

  (keyword, after) = line.cut(' ')
  rest = after else ""
  match keyword {
    "book" => @read_book(rest)
    "fact" => @read_fact(rest)
    "scene" => @read_scene(rest)
    "present" => @read_present(rest)
    "enters" => @read_enters(rest)
    "leaves" => @read_leaves(rest)
    "witnessed" => @read_witnessed(rest)
    "told" => @read_told(rest)
    "sent" => @read_sent(rest)
    "used" => @read_used(rest)
    else => fail @mistake(
      "a line begins with book, fact, scene, present, enters, leaves, witnessed, told, sent or used, not \"{keyword}\""
    )
  }
}

fn Reader.read_book(edit self, title: Str) {
  if title.is_empty() { fail @mistake("write: book TITLE") }
  @finish_scene()
  @book = title
}

fn Reader.read_fact(edit self, text: Str) {
  (label, statement) = cut_at_comma(text)
  if label.is_empty() or label.has(' ') or statement.is_empty() {
    fail @mistake("write: fact LABEL, STATEMENT (a label is one word)")
  }

  if @facts.add(Fact(label), statement, @place) is some(clash) { fail @mistake(clash) }
}

fn Reader.read_scene(edit self, text: Str) {
  (date_text, title) = cut_at_comma(text)
  if title.is_empty() { fail @mistake("write: scene DATE, TITLE") }
  when = @read_date(date_text)

  // A title is shown straight after its date, where this would pass for the scene's time.
  word = spelling.without_invisibles(title.cut(' ').0.cut(',').0)
  if when.time is none and date.parse_time(word) is not none {
    fail @mistake("a time goes before the comma, so write: scene {date_text} {word}, TITLE")
  }

  @finish_scene()
  @draft = Draft { date: when, title, place: @place }
}

fn Reader.finish_scene(edit self) {
  claim @draft is none and @place == old @place
  claim every place: Place {
    if is_kept(old @scenes, old @draft, place) { is_kept(@scenes, none, place) }
  }

  Draft { date, title, place, stage, .. } = @draft.take() else return
  (present, events) = stage.finish()
  @scenes.push(Scene.new(date, title, @book, place, present, events))
}

fn Reader.scene(self) -> edit Draft fails Mistake {
  @draft else fail @mistake("this line isn't in a scene")
}

fn Reader.read_date(self, text: Str) -> Date {
  date.parse(text) else fail @mistake("\"{text}\" isn't a date like 412-03-14 or 412-03-14 09:30")
}

// Without a comma, the second part is empty.
fn cut_at_comma(text: Str) -> (Str, Str) {
  (before, after) = text.cut(',')
  (before.trim(), (after else "").trim())
}

// Reads story files into a World. README.md describes the format.
import unicode
import ./date { Date }
import ./story { Place, Scene, World }

pub data StoryFile { name: Text, contents: List<u8> }

// The first line that couldn't be understood.
pub data Mistake { place: Place, message: Text }

pub Mistake is Shown {
  fn text(self) -> Text { "{@place}: {@message}" }
}

type Reader {
  scenes: List<Scene> = [],
  place: Place = Place { file: "", line: 0 },
  book: Text = "",
}

pub fn read(files: [StoryFile]) -> World {
  var reader = Reader {}
  for file in files { reader.read_file(file) }
  World.new(reader.scenes)
}

fn Reader.mistake(self, message: Str) -> Mistake { Mistake { place: @place, message } }

fn Reader.read_file(edit self, file: StoryFile) {
  @book = file.name
  @place = Place { file: file.name, line: 0 }
  for bytes in file.contents.split('\n') {
    @place.line += 1
    line = tidy(bytes.utf8() else fail @mistake("this line isn't UTF-8"))
    if not line.is_empty() and not line.starts_with("#") { @read_line(line) }
  }
}

// Removes differences that an author can't see: a byte-order mark, the kind and amount of
// whitespace, and how an accent was typed.
fn tidy(line: Str) -> Text {
  unicode.nfc(unicode.words(line.trim_prefix("\u{feff}")).join(" "))
}

fn Reader.read_line(edit self, line: Str) {
  (keyword, after) = line.cut(' ')
  rest = after else ""
  match keyword {
    "book" => @read_book(rest)
    "scene" => @read_scene(rest)
    else => fail @mistake("a line begins with book or scene, not \"{keyword}\"")
  }
}

fn Reader.read_book(edit self, title: Str) {
  if title.is_empty() { fail @mistake("write: book TITLE") }
  @book = title
}

fn Reader.read_scene(edit self, text: Str) {
  (date_text, after) = text.cut(',')
  title = (after else "").trim()
  if title.is_empty() { fail @mistake("write: scene DATE, TITLE") }
  @scenes.push(Scene { date: @read_date(date_text.trim()), title, book: @book, place: @place })
}

fn Reader.read_date(self, text: Str) -> Date {
  date.parse(text) else fail @mistake("\"{text}\" isn't a date like 412-03-14 or 412-03-14 09:30")
}

// What the tests share for reading a story.
import ./reader { StoryFile }
import ./story { World }

// The first line of most tests' stories.
pub const heir = "fact heir, Pip is the queen's son\n"

// The tests' files are a.story, b.story and so on.
pub fn file_name(index: Size) -> Text { "{Char(u8('a' + index))}.story" }

pub fn world_of(texts: [Str]) -> World {
  var files = List<StoryFile>()
  for index, text in texts {
    files.push(StoryFile { name: file_name(index), contents: copy text.bytes })
  }

  reader.read(files)
}

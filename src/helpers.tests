// What the tests share for reading a story.
import ./reader { StoryFile }
import ./story { World }

// The first line of most tests' stories.
pub const heir = "fact heir, Pip is the queen's son\n"

// Three lines, after which an event can be written.
pub const opening =
  "fact heir, Pip is the heir\nscene 412-3-14, The wreck\npresent Oda, Heir to Ash\n"

// Without its second `scene` line, this would put Bo in the room for the witnessing.
pub const cut_scene = """
  scene 412-03-10, The desk
  present Oda, Bo
  scene 412-05-01, Cut
  present Cy
  witnessed heir
  scene 412-03-11, The gate
  present Bo
  used heir by Bo
  """

// The tests' files are a.story, b.story and so on.
pub fn file_name(index: Size) -> Text { "{Char(u8('a' + index))}.story" }

pub fn files_of(texts: [Str]) -> List<StoryFile> {
  List.filled_by(texts.size, at => StoryFile {
    name: file_name(at),
    contents: copy texts[at].bytes,
  })
}

pub fn world_of(texts: [Str]) -> World { reader.read(files_of(texts)) }

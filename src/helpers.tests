import ./reader { StoryFile }
import ./story { World }

// Reads these texts as the files 1.story, 2.story and so on.
pub fn world_of(texts: [Str]) -> World {
  var files = List<StoryFile>()
  for index, text in texts {
    files.push(StoryFile { name: "{index + 1}.story", contents: copy text.bytes })
  }

  reader.read(files)
}

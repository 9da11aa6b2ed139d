// Follows the example in README.md, so that it always runs as shown.
import ./app { App }
import ./reader { StoryFile }
import ./screen_helpers { screen }

const readme: Str = embed "../README.md"

fn app_with(story: Str) -> App {
  App.new(reader.read([StoryFile { name: "letter.story", contents: copy story.bytes }]))
}

test "the README's example shows its slip and explanation, and can be mended as it says" {
  [_, story, _, shown, ..] = readme.split_text("```\n").list() else panic("it has no example")
  expect screen(app_with(story), []).contains(" 1 use with no source")
  uses = screen(app_with(story), ["u"])
  for paragraph in shown.split_text("\n\n") {
    expect uses.contains(paragraph.words().list().join(" "))
  }

  mended = story.replace("412-03-20", "412-03-12")
  expect screen(app_with(mended), []).contains("Every use has a source")
}

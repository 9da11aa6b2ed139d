import ./helpers { world_of }

fn mistake_in(texts: [Str]) -> Text {
  _ = world_of(texts) catch mistake { return "{mistake}" }
  "no mistake"
}

test "the scenes of all the books are put in story order" {
  sequel = "book Sequel\nscene 412-3-2, Noon, at last\nscene 9-1-1, Flashback"
  debut = "book Debut\nscene 412-3-2, Dawn\nscene 412-3-1 23:00, Eve"
  world = world_of(each([sequel, debut], [debut, sequel]))
  expect world.scenes.map(scene => "{scene.book}: {scene.title}")
    == ["Sequel: Flashback", "Debut: Eve", "Debut: Dawn", "Sequel: Noon, at last"]
}

test "comments, blank lines, odd spaces, CR LF and a byte-order mark are allowed" {
  world = world_of(["\u{feff}# Draft\r\n\r\n\tscene  1-1-1 ,  The\u{a0}end \r\n"])
  expect world.scenes.map(scene => "{scene.book}, {scene.place}, {scene.title}")
    == ["1.story, 1.story:3, The end"]
}

test "a mistake is reported with its file and line" {
  expect mistake_in(["", "\nscene 1-1-1"]) == "2.story:2: write: scene DATE, TITLE"
  expect mistake_in(["book"]) == "1.story:1: write: book TITLE"
  expect mistake_in(["scene spring, Thaw"]).starts_with(`1.story:1: "spring" isn't a date`)
  expect mistake_in(["chapter 1"]).ends_with(`not "chapter"`)
  expect read([StoryFile { name: "old", contents: ['\n', 0xe9] }]) fails Mistake {
    place: Place { line: 2, .. },
    message: "this line isn't UTF-8",
  }
}

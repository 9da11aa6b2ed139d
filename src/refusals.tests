// Every way in which story files are refused. Each case runs the real main, so it also checks the
// exit code, and that the mistake is reported before the screen opens.
import random
import ./helpers { cut_scene, file_name, files_of, heir, opening, world_of }
import ./main { run_on }
import ./model/random_worlds { pick }
import ./model/story_files { retyped }
import ./reader { StoryFile }
import ./spelling { invisibles }
import ./story { Person }

fn mistake_in_files(files: [StoryFile]) -> Text {
  outcome = run_on(files)
  if outcome.exit_code == 0 { return "no mistake" }
  expect outcome.exit_code == 1 and outcome.output.is_empty() and outcome.log.size == 1
  outcome.log[0].strip_prefix("whoknows: ") else panic("the program isn't named")
}

fn mistake_in(texts: [Str]) -> Text { mistake_in_files(files_of(texts)) }

// One file, which states the fact `heir` and goes on with these lines.
fn story_of(lines: [Str]) -> Text { heir + lines.join("\n") }

fn check_loads_clean(story: Str) {
  outcome = run_on(files_of([story]))
  expect outcome.exit_code == 0 and outcome.output.contains("Every use has a source")
}

// Any line

test "a mistake is reported with its file and line" {
  expect mistake_in(["", "\nscene 1-1-1"]) == "b.story:2: write: scene DATE, TITLE"
  expect mistake_in(["book"]) == "a.story:1: write: book TITLE"
  expect mistake_in(["scene spring, Thaw"]).starts_with(`a.story:1: "spring" isn't a date`)
  expect mistake_in(["chapter 1"]).ends_with(`not "chapter"`)
  expect mistake_in_files([StoryFile { name: "old", contents: ['\n', 0xe9] }])
    == "old:2: this line isn't UTF-8"
}

test "a line that isn't UTF-8 is named, whatever kind of line break comes before it" {
  break_text = each("\n", "\r\n", "\r", "\u{c}", "\u{2028}")
  contents = concat(["# Draft{break_text}{break_text}book Zo", [0x91]])
  expect mistake_in_files([StoryFile { name: "old", contents }]) == "old:3: this line isn't UTF-8"
}

test "a form feed counts as a line break in the line that a mistake names" {
  (above, line) = each(("\u{c}", 4), ("", 3))
  story = story_of([above, "bogus"])
  expect mistake_in([story]).starts_with("a.story:{line}: a line begins with book")
}

const told_usage = "write: told FACT by NAME, or told FACT by NAME, to NAME, NAME"

test "a line that can't be right is refused, and not skipped" {
  (line, message) = each(
    ("used hair by Oda", `no file has a line "fact hair, STATEMENT"`),
    ("told heir by Pip", `"Pip" isn't present in this scene`),
    ("witnessed heir by Oda, Pip", `"Pip" isn't present in this scene`),
    ("sent heir by Pip, to Oda, never arrives", `"Pip" isn't present in this scene`),
    (
      "sent heir by Oda, to Pip, arrives 412-3-13",
      "this letter arrives before it's sent, on 412-03-14",
    ),
    (
      "sent heir by Oda, to Pip",
      "write: sent FACT by NAME, to NAME, arrives DATE (or: takes N days, or: never arrives)",
    ),
    ("told heir", told_usage),
    ("told heir by Oda, to", told_usage),
    ("told heir by Oda,", told_usage),
    ("told heir by Oda, Heir to Ash", told_usage),
    ("told heir by Oda, to Pip", `"Pip" isn't present in this scene`),
    ("told heir by Pip, to Oda", `"Pip" isn't present in this scene`),
    ("told heir by Oda, to Heir to Ash,", `"" isn't present in this scene`),
    ("told heir by Oda, to Heir to Ash, Oda", `"Oda" can't whisper to themselves`),
    ("used heir Oda", "write: used FACT by NAME"),
    ("witnessed", "write: witnessed FACT, or witnessed FACT by NAME, NAME"),
    ("fact the heir, Pip", "write: fact LABEL, STATEMENT (a label is one word)"),
  )
  expect mistake_in([opening + line]) == "a.story:4: {message}"
}

test "an event needs a scene, and its cast first" {
  expect mistake_in([opening, "told heir by Oda"]) == "b.story:1: this line isn't in a scene"
  expect mistake_in([opening, each("enters Pip", "leaves Oda")])
    == "b.story:1: this line isn't in a scene"
  expect mistake_in([opening + "book Two\npresent Pip"]) == "a.story:5: this line isn't in a scene"
  expect mistake_in(["scene 1-1-1, A\nwitnessed heir"])
    == "a.story:2: nobody is present to witness this"
  expect mistake_in(["scene 1-1-1, A\nenters Oda\npresent Pip"])
    == `a.story:3: say who is present before anything happens, and use "enters" for a latecomer`
}

test "a letter's days that can't be right are refused" {
  usage = "write: sent FACT by NAME, to NAME, arrives DATE (or: takes N days, or: never arrives)"
  range = "a letter takes from 1 to 99 days, in digits, not"
  (ending, message) = each(
    ("takes 0 days", "{range} \"0\""),
    ("takes -1 days", "{range} \"-1\""),
    ("takes +1 days", "{range} \"+1\""),
    ("takes 100 days", "{range} \"100\""),
    ("takes 1.5 days", "{range} \"1.5\""),
    ("takes five days", "{range} \"five\""),
    ("takes 18446744073709551621 days", "{range} \"18446744073709551621\""),
    ("takes", Text(usage)),
    ("takes 5", Text(usage)),
    ("takes days", Text(usage)),
    ("takes 2 weeks", Text(usage)),
    ("takes 5 days, arrives 412-03-15", Text(usage)),
    ("takes 5 days, never arrives", Text(usage)),
    ("takes 5 days never arrives", Text(usage)),
  )
  story = story_of([
    "scene 412-03-10, The desk\npresent Maren\nwitnessed heir",
    "sent heir by Maren, to Corvin, {ending}",
    "scene 412-03-16, The gate\npresent Corvin\nused heir by Corvin",
  ])
  expect mistake_in([story]) == "a.story:5: {message}"
}

// A scene's date and title

// Oda witnesses the fact in the morning, and uses it in the scene that this line begins.
fn night_story(line: Str) -> Text {
  story_of([
    "scene 412-03-10 09:00, Morn\npresent Oda\nwitnessed heir",
    line,
    "present Oda\nused heir by Oda",
  ])
}

const times: List<Text> = ["0:00", "00:00", "9:30", "09:30", "21:00", "23:59"]

const other_words: List<Text> = [
  "Night", "21", "1,000", "3:1", "24:00", "9:60", "21:00s", "Act3:10",
]

// A scene is shown as its date and then its title, so "412-03-10 21:00" has to mean that time.
test "a scene is refused just if it would seem to have a time that it doesn't" {
  (own_time, word) = (each("", " 8:15"), each(times + other_words))
  title = word + each("", ",", " Night", ", Night", ",Night", " , Night", " 21:00")
  line = "scene 412-03-10{own_time}{each(",", ", ", " ,\u{a0}")}{title}"
  if own_time.is_empty() and times.has(word) {
    expect mistake_in([night_story(line)])
      == "a.story:5: a time goes before the comma, so write: scene 412-03-10 {word}, TITLE"
  } else {
    expect world_of([line]).scenes[0].title == title
  }
}

test "a title may have a time later on, or begin with one if its scene has its own" {
  story = night_story(
    each(
      "scene 412-03-10 21:00, Night",
      "scene 412-03-10 21:00, 3:10 to Harbor",
      "scene 412-03-11, The 21:00 bell",
    )
  )
  check_loads_clean(story)
}

test "an invisible character after a time doesn't let it pass for a title" {
  for unseen in invisibles() {
    expect mistake_in(["scene 1-1-1, 21:00{unseen}, Night"]).ends_with("scene 1-1-1 21:00, TITLE")
  }
}

// Who is in the room

const second_present = `this scene already has a "present" line, at a.story:3: a "scene" line may be missing, or else put the names on one line`

test "a scene whose first line is lost doesn't join the one above" {
  story = story_of([cut_scene.replace("scene 412-05-01", "#scene 412-05-01")])
  expect mistake_in([story]) == "a.story:5: {second_present}"
}

test "the advice for a second line of who is present depends on whether anything has happened" {
  latecomer = `, or use "enters" for a latecomer`
  (between, line, advice) =
    each(("", 4, ""), ("witnessed heir\n", 5, latecomer), ("leaves Oda\n", 5, latecomer))
  story = story_of(["scene 412-03-10, The desk\npresent Oda\n{between}present Bo"])
  expect mistake_in([story]) == "a.story:{line}: {second_present}{advice}"
}

const bo_leaves: List<Str> = ["scene 412-03-14, One", "present Oda, Bo", "leaves Bo"]

test "someone who has left can't take part, and the message says where they left" {
  line = each(
    "used heir by Bo",
    "witnessed heir by Bo",
    "told heir by Bo",
    "told heir by Oda, to Bo",
    "sent heir by Bo, to Oda, never arrives",
    "leaves Bo",
  )
  story = story_of(bo_leaves + [line])
  expect mistake_in([story]) == `a.story:5: "Bo" left the room at a.story:4`
}

test "someone who is out of the room is reported with the line where they last left that scene" {
  twice = opening + "leaves Oda\nenters Oda\nleaves Oda\n"
  expect mistake_in([twice + "used heir by Oda"]) == `a.story:7: "Oda" left the room at a.story:6`
  expect mistake_in([twice + "enters Oda\nenters Oda"])
    == `a.story:8: "Oda" is already in the room, having come back since leaving at a.story:6`
  expect mistake_in([twice + "scene 1-1-1, B\nused heir by Oda"])
    == `a.story:8: "Oda" isn't present in this scene`
}

test "an entrance, an exit or a whisper that can't be right is refused" {
  (line, message) = each(
    ("enters Oda", `"Oda" is already in the room`),
    ("leaves Cy", `"Cy" isn't present in this scene`),
    ("enters", "write: enters NAME, NAME"),
    ("leaves", "write: leaves NAME, NAME"),
    ("enters Cy,", "a name is missing"),
    ("enters bo", `"bo" is spelled "Bo" at a.story:3`),
    ("enters Cy # late", `"Cy # late" isn't a name: a comment needs a line of its own`),
    ("told heir by Oda, to Oda", `"Oda" can't whisper to themselves`),
    ("told heir by Oda, to", "write: told FACT by NAME, or told FACT by NAME, to NAME, NAME"),
  )
  story = story_of(bo_leaves + [line])
  expect mistake_in([story]) == "a.story:5: {message}"
}

test "a room may be empty" {
  story = story_of(bo_leaves + ["leaves Oda"])
  check_loads_clean(story)
}

test "nothing can be witnessed in a room that everyone has left" {
  story = story_of(bo_leaves + ["leaves Oda", "witnessed heir"])
  expect mistake_in([story]) == "a.story:6: nobody is present to witness this"
}

// Names

test "the names of those present are checked" {
  (line, message) = each(
    ("present ODA", `"ODA" is spelled "Oda" at a.story:3`),
    ("present Pip,", "a name is missing"),
  )
  expect mistake_in([opening + "scene 412-3-15, The shore\n" + line]) == "a.story:5: {message}"
}

test "names that differ only in case and in their marks are refused" {
  story =
    story_of(["scene 412-03-14, One", "present T'Kal", "scene 412-03-15, Two", "present t’kal"])
  expect mistake_in([story]) == `a.story:5: "t'kal" is spelled "T'Kal" at a.story:3`
}

test "names that differ only in an invisible character are refused" {
  name = each("Cor\u{200c}vin", "Corvin\u{200c}")
  story = story_of([
    "scene 412-03-10, The desk\npresent Corvin\nwitnessed heir",
    "scene 412-03-20, The gate\npresent {name}\nused heir by {name}",
  ])
  message = mistake_in([story])
  expect message.starts_with(`a.story:6: "Cor`)
  expect message.ends_with(
    `is spelled "Corvin" at a.story:3: an invisible character is the difference`
  )
}

test "a note after a name is refused" {
  (lines, number, name) = each(
    ("present Oda, Bo # hiding", 3, "Bo # hiding"),
    ("present Oda, Bo #hiding", 3, "Bo #hiding"),
    ("present Oda, # Bo", 3, "# Bo"),
    ("present Oda\nsent heir by Oda, to Bo # abroad, never arrives", 4, "Bo # abroad"),
  )
  story = story_of(["scene 412-03-14, The confession", lines])
  expect mistake_in([story])
    == "a.story:{number}: \"{name}\" isn't a name: a comment needs a line of its own"
}

test "each # in a name needs a digit straight after it" {
  for name in ["Guard #2", "#9", "Guard #2b of Gate#10", "حارس #٢"] {
    expect world_of(["scene 1-1-1, A\npresent {name}"]).cast == [Person(name)]
  }

  for name in ["#", "Bo#", "Guard # 2", "Guard ##2", "Guard #2 # asleep", "Bo #é #2"] {
    expect mistake_in(["scene 1-1-1, A\npresent {name}"])
      == "a.story:2: \"{name}\" isn't a name: a comment needs a line of its own"
  }
}

// Facts

test "a fact may be stated in any file, and again in the same words" {
  expect mistake_in(["scene 1-1-1, A\npresent Oda\nused heir by Oda", opening, opening])
    == "no mistake"
  expect mistake_in([opening, "fact heir, Oda is"])
    == `b.story:1: "heir" says something else at a.story:1`
}

test "a label that's stated again needs the very same words" {
  statement = each("pip's heir", "Pip’s heir", "Oda's heir")
  expect mistake_in(["fact heir, Pip's heir\nfact other, Oda's heir\nfact heir, {statement}"])
    == `a.story:3: "heir" says something else at a.story:1`
}

test "two labels with one statement are refused, at the one that's read second" {
  story = heir + each("", "scene 1-1-1, A\npresent Oda\nwitnessed heir\nused prince by Oda")
  files = files_of([story, "fact prince, PIP is the queen’s son"])
  expect mistake_in_files(files) == `b.story:1: "prince" says the same as "heir" at a.story:1`
  expect mistake_in_files(files.reversed())
    == `a.story:1: "heir" says the same as "prince" at b.story:1`
}

test "statements that differ only in an invisible character are refused" {
  story = story_of(["fact son, {each("\u{200c}Pip", "Pip\u{200c}")} is the queen's son"])
  expect mistake_in([story]) == `a.story:2: "son" says the same as "heir" at a.story:1`
}

test "no invisible character, anywhere in a statement, makes a second secret" {
  statement = "Zoe\u{308} lives,they say"
  for unseen in invisibles() {
    for at in 0..=statement.char_count() {
      var chars = statement.char_list()
      chars.insert(at, unseen)
      expect mistake_in(["fact a, {statement}\nfact b,{Text.from_chars(chars)}"])
        == `a.story:2: "b" says the same as "a" at a.story:1`
    }
  }
}

// Each row is one secret, in different cases. The rows differ only by a mark or an accent.
const secrets: List<List<Text>> = [
  ["Zoë is Mar-Ell's heir", "ZOË IS MAR-ELL'S HEIR", "zoë is mar-ell's heir"],
  ["Zoë is MarEll's heir", "ZOË is Marell's heir"],
  ["Zoë is Mar-Ells heir", "Zoë is Mar-Ells Heir"],
  ["Zoe is Mar-Ell's heir", "zOE is Mar-Ell's heir"],
]

// A line that states a fact, and its secret's row above.
data Stated { label: Text, secret: Int, statement: Text, place: Text }

// What's wrong with this line, given those that were read before it.
fn clash(line: Stated, earlier: [Stated]) -> Text? {
  if earlier.first_where(other => other.label == line.label) is some(first) {
    if first.statement == line.statement { return none }
    return "\"{line.label}\" says something else at {first.place}"
  }

  twin = try earlier.first_where(other => other.secret == line.secret)
  "\"{line.label}\" says the same as \"{twin.label}\" at {twin.place}"
}

test "facts load unless two clash, and then the first clash is named" (seed: u32) {
  var rng = random.new(seed)
  var files = List.filled(3, Text())
  var lines = List<Stated>()
  var expected: Text? = none
  for index, edit file in files {
    for number in 1..=rng.below(3) {
      secret = rng.below(secrets.size)
      statement = retyped(edit rng, pick(edit rng, secrets[secret]))
      fresh = Stated { label: "f{rng.below(8)}", secret, statement, place: "" }
      said = if rng.below(3) == 0 { rng.choice(lines) else fresh } else { fresh }
      line = Stated { ..said, place: "{file_name(index)}:{number}" }
      file.add("fact {line.label}, {line.statement}\n")
      if expected is none and clash(line, lines) is some(message) {
        expected = "{line.place}: {message}"
      }

      lines.push(line)
    }
  }

  var texts = files.map(file => file[..])
  expect mistake_in(texts) == (expected else "no mistake")
  rng.shuffle(edit texts)
  expect (mistake_in(texts) == "no mistake") == (expected is none)
}

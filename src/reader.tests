import random
import unicode
import ./helpers { file_name, world_of }
import ./model { pick, retyped }

fn mistake_in(texts: [Str]) -> Text {
  _ = world_of(texts) catch mistake { return "{mistake}" }
  "no mistake"
}

test "the scenes of all the books are put in story order" {
  sequel = "book Sequel\nscene 412-3-2, Noon, at last\nscene 9-1-1, Flashback"
  debut = "book Debut\nscene 412-3-2, Dawn\nscene 412-3-1 23:00, Eve"
  world = world_of(each([sequel, debut], [debut, sequel]))
  expect world.scenes.map(scene => "{scene.book}: {scene.title}")
    == ["Sequel: Flashback", "Debut: Eve", "Debut: Dawn", "Sequel: Noon, at last"]
}

test "a scene with no time is first in its day, even before one at midnight" {
  world = world_of(["scene 1-1-1 0:00, Midnight\nscene 1-1-1, Sometime"])
  expect world.scenes.map(scene => scene.title) == ["Sometime", "Midnight"]
}

const times: List<Text> = ["0:00", "00:00", "9:30", "09:30", "21:00", "23:59"]

const other_words: List<Text> = [
  "Night", "21", "1,000", "3:1", "24:00", "9:60", "21:00s", "Act3:10",
]

// A scene is shown as its date and then its title, so "412-03-10 21:00" has to mean that time.
test "a scene is refused just if it would seem to have a time that it doesn't" {
  (own_time, word) = (each("", " 8:15"), each(times + other_words))
  title = word + each("", ",", " Night", ", Night", ",Night", " , Night", " 21:00")
  story = "scene 412-03-10{own_time}{each(",", ", ", " ,\u{a0}")}{title}"
  if own_time.is_empty() and times.has(word) {
    expect mistake_in([story]).starts_with("a.story:1: ")
    expect mistake_in([story]).ends_with("write: scene 412-03-10 {word}, TITLE")
  } else {
    expect world_of([story]).scenes[0].title == title
  }
}

test "comments, blank lines, odd spaces, CR LF and a byte-order mark are allowed" {
  world = world_of(["\u{feff}# Draft\r\n\r\n\tscene  1-1-1 ,  The\u{a0}end \r\n"])
  expect world.scenes.map(scene => "{scene.book}, {scene.place}, {scene.title}")
    == ["a.story, a.story:3, The end"]
}

test "no kind of line break lets a comment swallow the next line" {
  break_text = each("\n", "\r\n", "\r", "\u{b}", "\u{c}", "\u{85}", "\u{2028}", "\u{2029}")
  world = world_of([["# Draft", "", "scene 1-1-1, A"].join(break_text)])
  expect world.scenes.map(scene => scene.place.line) == [3]
}

test "a mistake is reported with its file and line" {
  expect mistake_in(["", "\nscene 1-1-1"]) == "b.story:2: write: scene DATE, TITLE"
  expect mistake_in(["book"]) == "a.story:1: write: book TITLE"
  expect mistake_in(["scene spring, Thaw"]).starts_with(`a.story:1: "spring" isn't a date`)
  expect mistake_in(["chapter 1"]).ends_with(`not "chapter"`)
  expect read([StoryFile { name: "old", contents: ['\n', 0xe9] }]) fails Mistake {
    place: Place { line: 2, .. },
    message: "this line isn't UTF-8",
  }
}

test "a line that isn't UTF-8 is named, whatever kind of line break comes before it" {
  break_text = each("\n", "\r\n", "\r", "\u{c}", "\u{2028}")
  contents = concat(["# Draft{break_text}{break_text}book Zo", [0x91]])
  expect read([StoryFile { name: "old", contents }]) fails Mistake {
    place: Place { line: 3, .. },
    ..,
  }
}

const opening = "fact heir, Pip is the heir\nscene 412-3-14, The wreck\npresent Oda, Heir to Ash\n"

test "each kind of event is read, in the order written" {
  world = world_of([
    opening.replace("Ash\n", "Ash, Oda, Pip\n") + """
      witnessed heir
      witnessed heir by Pip, Oda, Pip
      told heir by Heir to Ash
      told heir by Heir to Ash, to Pip, Oda, Pip
      sent heir by Heir to Ash, to bram, arrives 412-3-14 18:00
      sent heir by Oda, to Pip, never arrives
      used heir by Pip
      leaves Pip, Oda, Pip
      enters bram, Pip, bram
      """,
  ])
  (oda, ash, pip, bram) = (Person("Oda"), Person("Heir to Ash"), Person("Pip"), Person("bram"))
  expect world.cast == [bram, ash, oda, pip] and world.scenes[0].present == [oda, ash, pip]
  expect world.statements.get(Fact("heir")) == "Pip is the heir"
  expect world.scenes[0].events.map(event => event.act) == [
    :witnessed(none),
    :witnessed([pip, oda]),
    :told(ash, none),
    :told(ash, [pip, oda]),
    :sent(ash, bram, :arrives(Date { year: 412, month: 3, day: 14, time: 18 * 60 })),
    :sent(oda, pip, :lost),
    :used(pip),
    :leaves([pip, oda]),
    :enters([bram, pip]),
  ]
}

test "a letter may take from 1 to 99 days, with either word for them" {
  (count, unit) = (each(1, 2, 99), each("day", "days"))
  world = world_of([opening + "sent heir by Oda, to Pip, takes {count} {unit}"])
  expect world.scenes[0].events[0].act == :sent(Person("Oda"), Person("Pip"), :takes(count))
}

test "a fact may be stated in any file, and again in the same words" {
  expect mistake_in(["scene 1-1-1, A\npresent Oda\nused heir by Oda", opening, opening])
    == "no mistake"
  expect mistake_in([opening, "fact heir, Oda is"])
    == `b.story:1: "heir" says something else at a.story:1`
}

test "a label that's stated again needs the very same words" {
  statement = each("pip's heir", "Pip’s heir", "Oda's heir")
  expect mistake_in(["fact heir, Pip's heir\nfact other, Oda's heir\nfact heir, {statement}"])
    == `a.story:3: "heir" says something else at a.story:1`
}

// Each row is one secret, in different cases. The rows differ only by a mark or an accent.
const secrets: List<List<Text>> = [
  ["Zoë is Mar-Ell's heir", "ZOË IS MAR-ELL'S HEIR", "zoë is mar-ell's heir"],
  ["Zoë is MarEll's heir", "ZOË is Marell's heir"],
  ["Zoë is Mar-Ells heir", "Zoë is Mar-Ells Heir"],
  ["Zoe is Mar-Ell's heir", "zOE is Mar-Ell's heir"],
]

// A line that states a fact, and its secret's row above.
data Stated { label: Text, secret: Int, statement: Text, place: Text }

// What's wrong with this line, given those that were read before it.
fn clash(line: Stated, earlier: [Stated]) -> Text? {
  if earlier.first_where(other => other.label == line.label) is some(first) {
    if first.statement == line.statement { return none }
    return "\"{line.label}\" says something else at {first.place}"
  }

  twin = try earlier.first_where(other => other.secret == line.secret)
  "\"{line.label}\" says the same as \"{twin.label}\" at {twin.place}"
}

test "facts load unless two clash, and then the first clash is named" (seed: u32) {
  var rng = random.new(seed)
  var files = List.filled(3, Text())
  var lines = List<Stated>()
  var expected: Text? = none
  for index, edit file in files {
    for number in 1..=rng.below(3) {
      secret = rng.below(secrets.size)
      statement = retyped(edit rng, pick(edit rng, secrets[secret]))
      fresh = Stated { label: "f{rng.below(8)}", secret, statement, place: "" }
      said = if rng.below(3) == 0 { rng.choice(lines) else fresh } else { fresh }
      line = Stated { ..said, place: "{file_name(index)}:{number}" }
      file.add("fact {line.label}, {line.statement}\n")
      if expected is none and clash(line, lines) is some(message) {
        expected = "{line.place}: {message}"
      }

      lines.push(line)
    }
  }

  var texts = files.map(file => file[..])
  expect mistake_in(texts) == (expected else "no mistake")
  rng.shuffle(edit texts)
  expect (mistake_in(texts) == "no mistake") == (expected is none)
}

test "an accent is the same however it was typed" {
  expect world_of(["scene 1-1-1, A\npresent Zo\u{eb}, Zoe\u{308}"]).cast.size == 1
}

test "a character that can't be seen doesn't make a second person" {
  name = each("Ma\u{ad}ren", "Maren\u{200b}", "\u{200e}Maren", "Ma\u{2060}ren", "\u{feff}Maren")
  expect world_of(["scene 1-1-1, A\npresent Maren\nscene 1-1-2, B\npresent {name}"]).cast
    == [Person("Maren")]
}

// Every invisible character, but for most of the tags and reserved codes at the end.
fn invisibles() -> List<Char> {
  List
    .filled_by(0xe0102, code => code)
    .filter_map(code => Char.of(u32(code)))
    .filter(c => unicode.is_default_ignorable(c))
}

test "no invisible character, anywhere in a name on any line, makes a second person" {
  line = each(
    "scene 1-1-2, B\npresent NAME",
    "scene 1-1-2, B\npresent Bo,NAME",
    "scene 1-1-2, B\nenters NAME",
    "witnessed heir by Bo, NAME",
    "told heir by NAME",
    "told heir by Bo, to NAME",
    "sent heir by NAME, to Bo, never arrives",
    "sent heir by Bo, to NAME, never arrives",
    "used heir by NAME",
    "leaves NAME",
  )
  name = "Old Tam"
  for unseen in invisibles() {
    for at in 0..=name.size {
      written = line.replace("NAME", "{name[..at]}{unseen}{name[at..]}")
      story = "fact heir, H\nscene 1-1-1, A\npresent Bo, {name}\n{written}"
      world = world_of([story]) catch mistake {
        expect at > 0 and name[at - 1] != ' '
        expect mistake.message.ends_with("at a.story:3: an invisible character is the difference")
        continue
      }

      expect world.cast == [Person("Bo"), Person(name)]
    }
  }
}

test "no invisible character, anywhere in a statement, makes a second secret" {
  statement = "Zoe\u{308} lives,they say"
  for unseen in invisibles() {
    for at in 0..=statement.char_count() {
      var chars = statement.char_list()
      chars.insert(at, unseen)
      expect mistake_in(["fact a, {statement}\nfact b,{Text.from_chars(chars)}"])
        == `a.story:2: "b" says the same as "a" at a.story:1`
    }
  }
}

test "an invisible character that stands alone between two words leaves just one space" {
  for unseen in invisibles() {
    expect world_of(["scene 1-1-1, A\npresent Old {unseen} Tam {unseen}"]).cast
      == [Person("Old Tam")]
  }
}

test "an invisible character after a time doesn't let it pass for a title" {
  for unseen in invisibles() {
    expect mistake_in(["scene 1-1-1, 21:00{unseen}, Night"]).ends_with("scene 1-1-1 21:00, TITLE")
  }
}

test "a mark that looks like an apostrophe or a hyphen doesn't make a second person" {
  apostrophe = each("\u{2019}", "\u{2018}", "\u{2bc}")
  hyphen = each("\u{2010}", "\u{2011}", "\u{2013}")
  name = "T{apostrophe}Kal{hyphen}Ell"
  expect world_of(["scene 1-1-1, A\npresent {name}\nscene 1-1-2, B\npresent T'Kal-Ell"]).cast
    == [Person("T'Kal-Ell")]
}

test "curled apostrophes and look-alike hyphens stay as written in all but names" {
  text = "‘Mar\u{2011}Ell’\u{2013}T\u{2bc}Kal\u{2010}"
  world = world_of(["book {text}\nfact {text}, {text}\nscene 1-1-1, {text}"])
  expect world.scenes[0].book == text and world.scenes[0].title == text
  expect world.statements.get(Fact(text)) == text
}

test "each # in a name needs a digit straight after it" {
  for name in ["Guard #2", "#9", "Guard #2b of Gate#10", "حارس #٢"] {
    expect world_of(["scene 1-1-1, A\npresent {name}"]).cast == [Person(name)]
  }

  for name in ["#", "Bo#", "Guard # 2", "Guard ##2", "Guard #2 # asleep", "Bo #é #2"] {
    expect mistake_in(["scene 1-1-1, A\npresent {name}"])
      == "a.story:2: \"{name}\" isn't a name: a comment needs a line of its own"
  }
}

test "a joiner is kept, since it can be seen in Persian and in emoji" {
  title = each("نامه\u{200c}ها", "👩\u{200d}🌾")
  expect world_of(["scene 1-1-1, {title}"]).scenes[0].title == title
}

const told_usage = "write: told FACT by NAME, or told FACT by NAME, to NAME, NAME"

test "a line that can't be right is refused, and not skipped" {
  (line, message) = each(
    ("used hair by Oda", `no file has a line "fact hair, STATEMENT"`),
    ("told heir by Pip", `"Pip" isn't present in this scene`),
    ("witnessed heir by Oda, Pip", `"Pip" isn't present in this scene`),
    ("sent heir by Pip, to Oda, never arrives", `"Pip" isn't present in this scene`),
    (
      "sent heir by Oda, to Pip, arrives 412-3-13",
      "this letter arrives before it's sent, on 412-03-14",
    ),
    (
      "sent heir by Oda, to Pip",
      "write: sent FACT by NAME, to NAME, arrives DATE (or: takes N days, or: never arrives)",
    ),
    ("told heir", told_usage),
    ("told heir by Oda, to", told_usage),
    ("told heir by Oda,", told_usage),
    ("told heir by Oda, Heir to Ash", told_usage),
    ("told heir by Oda, to Pip", `"Pip" isn't present in this scene`),
    ("told heir by Pip, to Oda", `"Pip" isn't present in this scene`),
    ("told heir by Oda, to Heir to Ash,", `"" isn't present in this scene`),
    ("told heir by Oda, to Heir to Ash, Oda", `"Oda" can't whisper to themselves`),
    ("used heir Oda", "write: used FACT by NAME"),
    ("witnessed", "write: witnessed FACT, or witnessed FACT by NAME, NAME"),
    ("fact the heir, Pip", "write: fact LABEL, STATEMENT (a label is one word)"),
  )
  expect mistake_in([opening + line]) == "a.story:4: {message}"
}

test "an event needs a scene, and its cast first" {
  expect mistake_in([opening, "told heir by Oda"]) == "b.story:1: this line isn't in a scene"
  expect mistake_in([opening, each("enters Pip", "leaves Oda")])
    == "b.story:1: this line isn't in a scene"
  expect mistake_in([opening + "book Two\npresent Pip"]) == "a.story:5: this line isn't in a scene"
  expect mistake_in(["scene 1-1-1, A\nwitnessed heir"])
    == "a.story:2: nobody is present to witness this"
  expect mistake_in(["scene 1-1-1, A\nenters Oda\npresent Pip"])
    == `a.story:3: say who is present before anything happens, and use "enters" for a latecomer`
}

test "the names of those present are checked" {
  (line, message) = each(
    ("present ODA", `"ODA" is spelled "Oda" at a.story:3`),
    ("present Pip,", "a name is missing"),
  )
  expect mistake_in([opening + "scene 412-3-15, The shore\n" + line]) == "a.story:5: {message}"
}

test "someone who is out of the room is reported with the line where they last left that scene" {
  twice = opening + "leaves Oda\nenters Oda\nleaves Oda\n"
  expect mistake_in([twice + "used heir by Oda"]) == `a.story:7: "Oda" left the room at a.story:6`
  expect mistake_in([twice + "enters Oda\nenters Oda"])
    == `a.story:8: "Oda" is already in the room, having come back since leaving at a.story:6`
  expect mistake_in([twice + "scene 1-1-1, B\nused heir by Oda"])
    == `a.story:8: "Oda" isn't present in this scene`
}

test "a damaged line is read or refused, and never crashes the reader" (at: u8, damage: Text) {
  line = "sent heir by Oda, to Pip, {each("arrives 412-3-15 09:30", "takes 15 days")}"
  cut = at % line.size
  _ = mistake_in([opening + line[..cut] + damage + line[cut + 1..]])
}

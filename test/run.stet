// Types into the built program, PROGRAM, on a terminal of its own, and checks what it draws for
// worlds far larger than any real one, and for stories that come from pipes.
import exec
import file_details
import io
import net
import tasks
import extra/tui

const tellers = 50_000
const repeats = 100_000

const end = "\x1b[F"
const left = "\x1b[D"

// Plays the program's output on `screen`, which is a terminal emulator, until that shows `text`.
fn wait_for(terminal: net.Conn, edit screen: tui.Pane, text: Str) {
  while not screen.frame(0).text().contains(text) {
    output = tasks.limit_waits(30s, () => terminal.next()) catch _ { none }
    _ = screen.push(output else panic("it didn't show {text}, but {screen.frame(0).text()}"))
  }
}

// Each year, one person passes the secret to the next, and the fool uses it with no source. The
// scenes are written last first.
fn long_story() -> Text {
  var story = "fact heir, Pip is the heir\n"
  for year in reverse 1..=tellers {
    story.add(
      "scene {year}-1-1, Whisper {year}\npresent P{year - 1}, P{year}\ntold heir by P{year - 1}\n"
    )
    story.add("scene {year}-1-2, Jest {year}\npresent Fool\nused heir by Fool\n")
  }

  story + "scene {tellers + 1}-1-1, The crowning\npresent P{tellers}\n"
}

// Runs a shell's command line, in which $0 is the program, on a terminal of its own.
fn start(line: Str) -> exec.Child {
  program = Env.get("PROGRAM") else panic("PROGRAM isn't set")
  options = exec.Start {
    input: :terminal,
    output: :terminal,
    rows: 24,
    columns: 80,
    input_permit: exec.any_input(),
  }

  :started(child) = exec.start(
    "bash -c {exec.any_argument(line)} {exec.any_argument("{program}")}",
    options,
  ) else panic("it didn't start")
  child
}

// Starts the program on these files, which are given as in a shell. For each step it types the keys
// and waits for the text.
fn drive(files: Str, steps: [(Str, Str)]) {
  child = start(`exec "$0" ` + files)
  terminal = Exec.stream(child, :input) else panic("it has no terminal")
  var screen = tui.Pane.new(80, 24, 0)
  for (keys, expected) in steps {
    terminal.add(keys.bytes)
    wait_for(terminal, edit screen, expected)
  }

  terminal.add("q".bytes)

  // Read to the end, since it can't end while the terminal's buffer is full.
  while tasks.limit_waits(10s, () => terminal.next()) is not none {}
  if not exec.wait_for_end(child) is :exited(0) { panic("it didn't end cleanly") }
}

fn browse_long_story() {
  io.save("long.story", long_story())
  io.save("prequel.story", "scene 0-1-1, The wreck\npresent P0\nwitnessed heir\n")
  drive("long.story prequel.story", [
    ("", "50,000 uses with no source"),
    (end, "The crowning"),
    ("\r", "What P50000 knows on entering"),
    ("\r", "P49999 heard it from P49998"),
    (end, "P0 witnessed it"),
    ("u", "Fool never learns it"),
    (end, "Jest 50000"),
    ("cp31416\r", "P31416 has a source for every use."),
    ("r", "Reloaded."),
  ])
}

// However the news fails to reach Bo, his uses mustn't each look through all of it.
fn load_repeats() {
  opening = "fact heir, Pip is the heir\nscene 0-1-1, First\npresent Ann\nwitnessed heir\n"
  scene = "scene 1-1-1, Again\npresent Ann, Bo\n"
  used = "used heir by Bo\n"
  stories = [
    "{scene}{used}witnessed heir\n".repeat(repeats),
    "{scene}{used}told heir by Ann\n".repeat(repeats),
    "{scene}{used}sent heir by Ann, to Bo, never arrives\n".repeat(repeats),
    "{scene}{used}sent heir by Ann, to Bo, arrives 2-1-1\n".repeat(repeats),
    scene + "{used}sent heir by Ann, to Bo, arrives 1-1-1\n".repeat(repeats),
    "scene 1-1-1, Rumor\npresent Cy, Bo\ntold heir by Cy\n".repeat(repeats - 1)
      + "scene 1-1-1, Slip\npresent Bo\n{used}",
    scene + used.repeat(repeats) + "told heir by Ann\n{used}".repeat(repeats),
  ]
  for story in stories {
    io.save("repeats.story", opening + story)
    drive("repeats.story", [
      ("", "{repeats.with_commas()} uses with no source"),
      ("u{end}\r\r", "Bo has no source"),
    ])
  }
}

// No fact or name may be compared with all the others. At the end, a name is pasted in the picker.
fn load_many_facts_and_names() {
  var story = "scene 1-1-1, Muster\n", names = List<Text>()
  for number in 0..repeats {
    story.add("fact f{number}, The \u{200c}queen’s\u{200d} secret {number}\n")
    names.push("T’Kal\u{2011}Ell #{number}, \u{200c}T'Kal-Ell #{number}")
  }

  story.add("present {names.join(", ")}\n")
  io.save("many.story", story + "used f7 by T\u{2bc}Kal\u{2013}Ell #31416")
  drive("many.story", [
    ("", "1 use with no source"),
    ("c", "Choose a character"),
    ("\x1b[200~t‘kal\u{2010}ell #31416\x1b[201~\r", "Scenes with T'Kal-Ell #31416"),
    ("u", "T'Kal-Ell #31416 never learns it"),
  ])
}

// No line may look through all who have been in the scene, or all its entrances and exits. In the
// first story, petitioners see the queen one at a time. In the second, a crowd leaves one by one.
fn browse_busy_scenes() {
  opening = "fact heir, Pip is the heir\nscene 1-1-1, Audience\npresent Queen, Bo\nleaves Bo\n"
  var petitions = "witnessed heir\n", arrivals = "", departures = "witnessed heir\n"
  for number in 0..repeats {
    petitions.add("enters P{number}\ntold heir by Queen\nleaves P{number}\n")
    arrivals.add("enters P{number}\n")
    departures.add("told heir by Queen, to P{number}\nleaves P{number}\n")
  }

  for (story, line) in [(petitions, 5), (arrivals + departures, repeats + 5)] {
    io.save("busy.story", "{opening}{story}enters Bo\nused heir by Bo")
    drive("busy.story", [
      ("", "1 use with no source"),
      ("u", "busy.story:{line}."),
      ("\r", "MISSED Queen"),
      ("{left}{left}", "What P{repeats - 1} knows on entering"),
    ])
  }
}

// No letter may look through all the dates. Each day, someone sends the secret on by a letter that
// takes 99 days, and writes to the fool, who has used it too soon. Every month has 30 days.
fn browse_long_rides() {
  var story = "fact heir, Pip is the heir\n"
  for number in reverse 0..repeats {
    story.add(
      "scene 1-{number / 30 + 1}-{number % 30 + 1}, Day {number}\npresent P{number}, Fool\n"
    )
    if number == 0 { story.add("used heir by Fool\n") }
    if number < 100 { story.add("witnessed heir by P{number}\n") }
    story.add("sent heir by P{number}, to P{number + 100}, takes 99 days\n")
    story.add("sent heir by P{number}, to Fool, takes {number % 99 + 1} days\n")
  }

  io.save("rides.story", story)
  drive("rides.story", [
    ("", "1 use with no source"),
    ("{end}\r\r", "P99899 read it in a letter from P99799 that arrived 99 days after"),
    (end, "P99 witnessed it"),
    ("u", "The letter from P0 to Fool doesn't arrive until 1-01-02."),
    ("r", "Reloaded."),
  ])
}

// A pipe gives its story just once, so a reload has to keep what's on the screen.
fn reload_pipes() {
  io.save(
    "slip.story",
    "fact heir, Pip is the heir\nscene 1-1-1, Slip\npresent Bo\nused heir by Bo",
  )
  file_details.make_pipe("named.pipe", 0x180)
  count = "1 use with no source"
  for files in ["<(cat slip.story)", "named.pipe 3< <(cat slip.story > named.pipe)"] {
    drive(files, [("", count), ("r", "Not reloaded"), ("", count)])
  }
}

// Keys come from standard input, so a story can't.
fn refuse_piped_input() {
  io.save("a.story", "fact heir, Pip is the queen's son\nscene 412-03-10, One\npresent Oda")
  for line in [`cat a.story | "$0" /dev/stdin`, `"$0" a.story < /dev/null`] {
    child = start("{line} 2>&1")
    terminal = Exec.stream(child, :input) else panic("it has no terminal")
    var screen = tui.Pane.new(80, 24, 0)
    wait_for(terminal, edit screen, "can't use the terminal")
    if not exec.wait_for_end(child) is :exited(1) { panic("it didn't exit with 1") }
  }

  drive("<(cat a.story)", [("", "Scenes in story order"), ("", "Present: Oda")])
}

fn main() {
  refuse_piped_input()
  reload_pipes()
  browse_long_story()
  load_repeats()
  load_many_facts_and_names()
  browse_busy_scenes()
  browse_long_rides()
}

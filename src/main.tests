// These tests run the real main on a fake terminal. Time is simulated, so waiting takes no time.
import sockets { FakeSignals }
import system { FakeDisk, FakeEnv, FakeLog, FakeStdin, FakeStdout }
import tasks
import unix { FakeTerminal }
import extra/tui

fn disk_with_story() -> FakeDisk {
  var disk = FakeDisk.new()
  disk.files["a.story"] = copy "scene 1-1-1, The wreck".bytes
  disk.files["b.story"] = copy "scene 1-1-2, The wake".bytes
  disk
}

with Env = FakeEnv { vars: Map(), arguments: ["a.story", "b.story"] },
  Fs, Disk, FileInfo = disk_with_story(),
  Log = FakeLog.new(),
  Signals = FakeSignals.new(),
  Stdin = FakeStdin { input: [], stays_open: true },
  Stdout, Console = FakeStdout.new(),
  Terminal = FakeTerminal.new()

test "q quits, and the terminal is put back" {
  // If the q were lost, the program would rightly keep running.
  run_as_written()
  Stdin.after(2s, "q")
  expect main() == 0 and Terminal.mode is :normal
  expect Stdout.out.contains("The wreck") and Stdout.out.contains("The wake")
}

test "Ctrl-C isn't a success" {
  run_as_written()
  Stdin.after(1s, "\x03")
  expect main() == 130
}

test "the terminal is put back after SIGTERM" {
  run_as_written()  // If the signal were lost, the program would rightly keep running.
  Signals.after(1s, :term)
  _ = main()
  expect Terminal.mode is :normal and Signals.exit_signal == :term
}

test "the program says so if there's no terminal" {
  Terminal.attached = false
  expect main() == 1 and Log.lines.any(line => line.contains("can't use the terminal"))
}

test "a mistake in a file is reported before the screen opens" {
  run_as_written()
  Fs.files["b.story"] = copy "\nscene 1-1-2".bytes
  expect main() == 1 and Stdout.out.is_empty()
  expect Log.lines == ["whoknows: b.story:2: write: scene DATE, TITLE"]
}

// Writes a.story, which states one fact and goes on with these lines.
fn write_story(lines: [Str]) {
  Fs.files["a.story"] = copy "fact heir, Pip is the queen's son\n{lines.join("\n")}".bytes
}

// What's logged when the files are refused. If they load, the program is stopped by a q.
fn refusal() -> Text {
  Stdin.after(1s, "q")
  expect main() == 1 and Stdout.out.is_empty()
  Log.lines.join("\n")
}

test "names that differ only in case and in their marks are refused" {
  run_as_written()
  write_story(["scene 412-03-14, One", "present T'Kal", "scene 412-03-15, Two", "present t’kal"])
  expect refusal() == `whoknows: a.story:5: "t'kal" is spelled "T'Kal" at a.story:3`
}

test "names that differ only in an invisible character are refused" {
  run_as_written()
  name = each("Cor\u{200c}vin", "Corvin\u{200c}")
  write_story([
    "scene 412-03-10, The desk\npresent Corvin\nwitnessed heir",
    "scene 412-03-20, The gate\npresent {name}\nused heir by {name}",
  ])
  message = refusal()
  expect message.starts_with(`whoknows: a.story:6: "Cor`)
  expect message.ends_with(
    `is spelled "Corvin" at a.story:3: an invisible character is the difference`
  )
}

test "statements that differ only in an invisible character are refused" {
  run_as_written()
  write_story(["fact son, {each("\u{200c}Pip", "Pip\u{200c}")} is the queen's son"])
  expect refusal() == `whoknows: a.story:2: "son" says the same as "heir" at a.story:1`
}

test "a note after a name is refused" {
  run_as_written()
  (lines, number, name) = each(
    ("present Oda, Bo # hiding", 3, "Bo # hiding"),
    ("present Oda, Bo #hiding", 3, "Bo #hiding"),
    ("present Oda, # Bo", 3, "# Bo"),
    ("present Oda\nsent heir by Oda, to Bo # abroad, never arrives", 4, "Bo # abroad"),
  )
  write_story(["scene 412-03-14, The confession", lines])
  expect refusal()
    == "whoknows: a.story:{number}: \"{name}\" isn't a name: a comment needs a line of its own"
}

const bo_leaves: List<Str> = ["scene 412-03-14, One", "present Oda, Bo", "leaves Bo"]

test "someone who has left can't take part, and the message says where they left" {
  run_as_written()
  line = each(
    "used heir by Bo",
    "witnessed heir by Bo",
    "told heir by Bo",
    "told heir by Oda, to Bo",
    "sent heir by Bo, to Oda, never arrives",
    "leaves Bo",
  )
  write_story(bo_leaves + [line])
  expect refusal() == `whoknows: a.story:5: "Bo" left the room at a.story:4`
}

test "an entrance, an exit or a whisper that can't be right is refused" {
  run_as_written()
  (line, message) = each(
    ("enters Oda", `"Oda" is already in the room`),
    ("leaves Cy", `"Cy" isn't present in this scene`),
    ("enters", "write: enters NAME, NAME"),
    ("leaves", "write: leaves NAME, NAME"),
    ("enters Cy,", "a name is missing"),
    ("enters bo", `"bo" is spelled "Bo" at a.story:3`),
    ("enters Cy # late", `"Cy # late" isn't a name: a comment needs a line of its own`),
    ("told heir by Oda, to Oda", `"Oda" can't whisper to themselves`),
    ("told heir by Oda, to", "write: told FACT by NAME, or told FACT by NAME, to NAME, NAME"),
  )
  write_story(bo_leaves + [line])
  expect refusal() == "whoknows: a.story:5: {message}"
}

test "a letter's days that can't be right are refused" {
  run_as_written()
  usage = "write: sent FACT by NAME, to NAME, arrives DATE (or: takes N days, or: never arrives)"
  range = "a letter takes from 1 to 99 days, in digits, not"
  (ending, message) = each(
    ("takes 0 days", "{range} \"0\""),
    ("takes -1 days", "{range} \"-1\""),
    ("takes +1 days", "{range} \"+1\""),
    ("takes 100 days", "{range} \"100\""),
    ("takes 1.5 days", "{range} \"1.5\""),
    ("takes five days", "{range} \"five\""),
    ("takes 18446744073709551621 days", "{range} \"18446744073709551621\""),
    ("takes", Text(usage)),
    ("takes 5", Text(usage)),
    ("takes days", Text(usage)),
    ("takes 2 weeks", Text(usage)),
    ("takes 5 days, arrives 412-03-15", Text(usage)),
    ("takes 5 days, never arrives", Text(usage)),
    ("takes 5 days never arrives", Text(usage)),
  )
  write_story([
    "scene 412-03-10, The desk\npresent Maren\nwitnessed heir",
    "sent heir by Maren, to Corvin, {ending}",
    "scene 412-03-16, The gate\npresent Corvin\nused heir by Corvin",
  ])
  expect refusal() == "whoknows: a.story:5: {message}"
}

const cut_scene = """
  scene 412-03-10, The desk
  present Oda, Bo
  scene 412-05-01, Cut
  present Cy
  witnessed heir
  scene 412-03-11, The gate
  present Bo
  used heir by Bo
  """

const second_present = `this scene already has a "present" line, at a.story:3: a "scene" line may be missing, or else put the names on one line`

test "a scene whose first line is lost doesn't join the one above" {
  run_as_written()
  write_story([cut_scene.replace("scene 412-05-01", "#scene 412-05-01")])
  expect refusal() == "whoknows: a.story:5: {second_present}"
}

test "once something has happened, a second line of who is present may be meant for a latecomer" {
  run_as_written()
  write_story(bo_leaves + ["present Cy"])
  expect refusal() == "whoknows: a.story:5: {second_present}, or use \"enters\" for a latecomer"
}

test "the advice for a second line of who is present depends on whether anything has happened" {
  run_as_written()
  (between, line, advice) =
    each(("witnessed heir\n", 5, `, or use "enters" for a latecomer`), ("", 4, ""))
  write_story(["scene 412-03-10, The desk\npresent Oda\n{between}present Bo"])
  expect refusal() == "whoknows: a.story:{line}: {second_present}{advice}"
}

test "a form feed counts as a line break in the line that a mistake names" {
  run_as_written()
  (above, line) = each(("\u{c}", 4), ("", 3))
  write_story([above, "bogus"])
  expect refusal().starts_with("whoknows: a.story:{line}: a line begins with book")
}

fn write_night(line: Str) {
  write_story([
    "scene 412-03-10 09:00, Morn\npresent Oda\nwitnessed heir",
    line,
    "present Oda\nused heir by Oda",
  ])
}

test "a time that's after the comma is refused" {
  run_as_written()
  (title, time) = each(
    ("21:00, Night", "21:00"),
    ("21:00 Night", "21:00"),
    ("9:30, Night", "9:30"),
    ("21:00", "21:00"),
  )
  write_night("scene 412-03-10, {title}")
  expect refusal()
    == "whoknows: a.story:5: a time goes before the comma, so write: scene 412-03-10 {time}, TITLE"
}

test "a title may have a time later on, or begin with one if its scene has its own" {
  run_as_written()
  write_night(
    each(
      "scene 412-03-10 21:00, Night",
      "scene 412-03-10 21:00, 3:10 to Harbor",
      "scene 412-03-11, The 21:00 bell",
    )
  )
  Stdin.after(1s, "q")
  expect main() == 0 and Stdout.out.contains("Every use has a source")
}

test "a room may be empty" {
  run_as_written()
  write_story(bo_leaves + ["leaves Oda"])
  Stdin.after(1s, "q")
  expect main() == 0 and Stdout.out.contains("Every use has a source")
}

test "nothing can be witnessed in a room that everyone has left" {
  run_as_written()
  write_story(bo_leaves + ["leaves Oda", "witnessed heir"])
  expect refusal() == "whoknows: a.story:6: nobody is present to witness this"
}

test "two labels with one statement are refused, at the one that's read second" {
  run_as_written()
  write_story([each("", "scene 1-1-1, A\npresent Oda\nwitnessed heir\nused prince by Oda")])
  Fs.files["b.story"] = copy "fact prince, PIP is the queen’s son".bytes
  (first, second, message) = each(
    ("a.story", "b.story", `b.story:1: "prince" says the same as "heir" at a.story:1`),
    ("b.story", "a.story", `a.story:1: "heir" says the same as "prince" at b.story:1`),
  )
  Env.arguments = [first, second]
  expect refusal() == "whoknows: {message}"
}

test "a missing file is reported" {
  run_as_written()
  _ = Fs.files.swap_remove("b.story")
  expect main() == 1 and Log.lines == ["whoknows: b.story: no such file or folder"]
}

// Opens a scene, has an author save b.story, and presses r. Returns the screen just after that.
fn screen_after_reloading(story: Str) -> Text {
  Stdin.after(1s, "\r")
  Stdin.after(3s, "r")
  Stdin.after(5s, "q")
  var screen = tui.Pane.new(80, 24, 0)
  (_, exit_code) = tasks.all(
    () => {
      _ = tasks.sleep(2s)
      io.save("b.story", story)
      _ = tasks.sleep(2s)
      _ = screen.push(Stdout.out)
    },
    () => main(),
  )
  expect exit_code == 0
  screen.frame(0).text()
}

test "r reads the files again" {
  run_as_written()
  screen = screen_after_reloading("scene 1-1-3, The funeral")
  expect screen.contains("The funeral")
    and screen.contains("Reloaded.")
    and not screen.contains("The wake")
}

test "a reload that fails says why, and keeps the old world" {
  run_as_written()
  screen = screen_after_reloading("scene 1-1-3")
  expect screen.contains("Not reloaded: b.story:1: write: scene DATE, TITLE")
  expect screen.contains("1-01-01  The wreck")
}

test "a reload that finds a second label, or a note after a name, keeps the old world" {
  run_as_written()
  write_story(["scene 1-1-1, The wreck"])
  story = "fact heir, Pip is the queen's son\nfact nephew, Pip is the queen's sister's son\n"
  Fs.files["b.story"] = copy story.bytes
  (added, message) = each(
    (
      "fact prince, Pip is the queen's son",
      `b.story:3: "prince" says the same as "heir" at a.story:1`,
    ),
    ("scene 1-1-2, The wake\npresent Bo # hiding", `b.story:4: "Bo # hiding" isn't a name`),
  )
  screen = screen_after_reloading(story + added)
  expect screen.contains("Not reloaded: {message}")
  expect screen.contains("1-01-01  The wreck") and not screen.contains("The wake")
}

test "a reload that finds a scene's first line lost keeps the old world" {
  run_as_written()
  story = "fact heir, Pip is the queen's son\n{cut_scene}"
  Fs.files["b.story"] = copy story.bytes
  Env.arguments = ["b.story"]
  screen = screen_after_reloading(story.replace("scene 412-05-01", "#scene 412-05-01"))
  expect screen.contains(`Not reloaded: b.story:5: this scene already has a "present" line`)
  expect screen.contains("1 use with no source") and screen.contains("412-03-10  The desk")
}

test "a file that's named twice is read once" {
  run_as_written()
  Fs.files["b.story"] = copy "fact f, F\nscene 1-1-2, The wake\npresent Bo\nused f by Bo".bytes
  Env.arguments = ["b.story", "a.story", each("b.story", "./b.story")]
  Stdin.after(1s, "q")
  expect main() == 0 and Stdout.out.contains("1 use with no source")
}

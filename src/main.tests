// These tests run the real main on a fake terminal. Time is simulated, so waiting takes no time.
import sockets { FakeSignals }
import system { FakeDisk, FakeEnv, FakeLog, FakeStdin, FakeStdout }
import tasks
import unix { FakeTerminal }
import extra/tui
import ./helpers { cut_scene, heir }

fn disk_with_story() -> FakeDisk {
  var disk = FakeDisk.new()
  disk.files["a.story"] = copy "scene 1-1-1, The wreck".bytes
  disk.files["b.story"] = copy "scene 1-1-2, The wake".bytes
  disk
}

with Env = FakeEnv { vars: Map(), arguments: ["a.story", "b.story"] },
  Fs, Disk, FileInfo = disk_with_story(),
  Log = FakeLog.new(),
  Signals = FakeSignals.new(),
  Stdin = FakeStdin { input: [], stays_open: true },
  Stdout, Console = FakeStdout.new(),
  Terminal = FakeTerminal.new()

// How a run of the program ended, what it drew, and what it logged.
pub data Outcome { exit_code: u8, output: Text, log: List<Text> }

// Runs the program on these files, in this order, on a machine of its own. If they load, it's
// stopped by a q.
pub fn run_on(files: [StoryFile]) -> Outcome {
  run_as_written()
  var disk = FakeDisk.new()
  for file in files { disk.files[file.name] = file.contents }
  with Env = FakeEnv { vars: Map(), arguments: files.map(file => file.name) },
      Fs, Disk, FileInfo = take disk,
      Log = FakeLog.new(),
      Signals = FakeSignals.new(),
      Stdin = FakeStdin { input: [], stays_open: true },
      Stdout, Console = FakeStdout.new(),
      Terminal = FakeTerminal.new() {
    Stdin.after(1s, "q")
    exit_code = main()
    Outcome { exit_code, output: Stdout.out.utf8_lossy(), log: Log.lines }
  }
}

test "q quits, and the terminal is put back" {
  // If the q were lost, the program would rightly keep running.
  run_as_written()
  Stdin.after(2s, "q")
  expect main() == 0 and Terminal.mode is :normal
  expect Stdout.out.contains("The wreck") and Stdout.out.contains("The wake")
}

test "Ctrl-C isn't a success" {
  run_as_written()
  Stdin.after(1s, "\x03")
  expect main() == 130
}

test "the terminal is put back after SIGTERM" {
  run_as_written()  // If the signal were lost, the program would rightly keep running.
  Signals.after(1s, :term)
  _ = main()
  expect Terminal.mode is :normal and Signals.exit_signal == :term
}

test "the program says so if there's no terminal" {
  Terminal.attached = false
  expect main() == 1 and Log.lines.any(line => line.contains("can't use the terminal"))
}

test "a missing file is reported" {
  run_as_written()
  _ = Fs.files.swap_remove("b.story")
  expect main() == 1 and Log.lines == ["whoknows: b.story: no such file or folder"]
}

test "a file that's named twice is read once" {
  run_as_written()
  Fs.files["b.story"] = copy "fact f, F\nscene 1-1-2, The wake\npresent Bo\nused f by Bo".bytes
  Env.arguments = ["b.story", "a.story", each("b.story", "./b.story")]
  Stdin.after(1s, "q")
  expect main() == 0 and Stdout.out.contains("1 use with no source")
}

// Opens a scene, has an author save b.story, and presses r. Returns the screen just after that.
fn screen_after_reloading(story: Str) -> Text {
  Stdin.after(1s, "\r")
  Stdin.after(3s, "r")
  Stdin.after(5s, "q")
  var screen = tui.Pane.new(80, 24, 0)
  (_, exit_code) = tasks.all(
    () => {
      _ = tasks.sleep(2s)
      io.save("b.story", story)
      _ = tasks.sleep(2s)
      _ = screen.push(Stdout.out)
    },
    () => main(),
  )
  expect exit_code == 0
  screen.frame(0).text()
}

test "r reads the files again" {
  run_as_written()
  screen = screen_after_reloading("scene 1-1-3, The funeral")
  expect screen.contains("The funeral")
    and screen.contains("Reloaded.")
    and not screen.contains("The wake")
}

test "a reload that fails says why, and keeps the old world" {
  run_as_written()
  screen = screen_after_reloading("scene 1-1-3")
  expect screen.contains("Not reloaded: b.story:1: write: scene DATE, TITLE")
  expect screen.contains("1-01-01  The wreck")
}

test "a reload that finds a second label, or a note after a name, keeps the old world" {
  run_as_written()
  Fs.files["a.story"] = concat([heir, "scene 1-1-1, The wreck"])
  story = "{heir}fact nephew, Pip is the queen's sister's son\n"
  Fs.files["b.story"] = copy story.bytes
  (added, message) = each(
    (
      "fact prince, Pip is the queen's son",
      `b.story:3: "prince" says the same as "heir" at a.story:1`,
    ),
    ("scene 1-1-2, The wake\npresent Bo # hiding", `b.story:4: "Bo # hiding" isn't a name`),
  )
  screen = screen_after_reloading(story + added)
  expect screen.contains("Not reloaded: {message}")
  expect screen.contains("1-01-01  The wreck") and not screen.contains("The wake")
}

test "a reload that finds a scene's first line lost keeps the old world" {
  run_as_written()
  story = heir + cut_scene
  Fs.files["b.story"] = copy story.bytes
  Env.arguments = ["b.story"]
  screen = screen_after_reloading(story.replace("scene 412-05-01", "#scene 412-05-01"))
  expect screen.contains(`Not reloaded: b.story:5: this scene already has a "present" line`)
  expect screen.contains("1 use with no source") and screen.contains("412-03-10  The desk")
}

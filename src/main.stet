// whoknows FILE...
//
// Shows which secrets each character could know at any scene, and how the news reached them.
import cli
import io
import screen_io { ScreenIo }
import system
import terminal
import extra/term_ui as ui
import ./app { App }
import ./reader { StoryFile }
import ./story { World }
import ./view

// Browses the story files of one world, to see who knows what yet.
data Options { files: Files }

type Files = List<cli.File> where it.size > 0

Options is cli.Cli { files as "FILE" }

type LoadError { message: Text }

// How long the program has to finish after a signal such as SIGTERM.
const time_to_stop = 5s

fn load(files: [cli.File], is_reload: Bool = false) -> World {
  stories = read_files(files, is_reload) catch io.Error(e) {
    fail LoadError { message: "{e.unquoted()}" }
  }

  reader.read(stories) catch mistake { fail LoadError { message: mistake.text() } }
}

// A file that's named twice, by any paths, is read once.
fn read_files(files: [cli.File], is_reload: Bool) -> List<StoryFile> {
  var stories = List<StoryFile>(), seen = Set<(Int, Int)>()
  for file in files {
    stat = io.stat(file.path()) else fail io.error(file.path(), :missing)
    if is_reload and stat.kind is not :file {
      fail LoadError { message: "{file.text()}: only a plain file can be read again" }
    }

    if not seen.add((stat.device, stat.inode)) { continue }
    stories.push(StoryFile { name: file.text(), contents: io.read(file.path()) })
  }

  stories
}

fn reload(edit app: App, files: [cli.File]) {
  // Anything else may be empty the second time, or keep her waiting for ever.
  claim before io.read(path, _) {
    last io.stat(path) returned some(io.Stat { kind: :file, .. })
  }

  app.replace_world(load(files, is_reload: true)) catch e { app.reload = :failed(e.message) }
}

// Takes over the terminal, runs the view until it ends, and then puts the terminal back.
fn run_on_screen(edit app: App, files: [cli.File]) -> ui.Ending {
  (ending, received) = terminal.full_screen(time_to_stop, screen => with ScreenIo = screen.io() {
    ui.run(edit app, (edit draft, edit provider) => with ui.View = edit provider {
      view.show(edit draft)
      if draft.reload is :asked { reload(edit draft, files) }
    })
  })

  // If a signal stopped the program, it exits by that signal once main has returned.
  if received is some(signal) { Signals.exit_with_signal(signal) }
  ending
}

fn main() -> u8 {
  options = cli.read<Options>("whoknows") catch e { return cli.report(e) }
  world = load(options.files) catch e {
    return io.report(1, "whoknows: {system.unquoted_line(e.message)}")
  }

  var app = App.new(world)
  ending = run_on_screen(edit app, options.files) catch e {
    return io.report(1, "whoknows: can't use the terminal: {e}")
  }

  match ending {
    :quit => 0
    :interrupted => 130  // as a shell reports Ctrl-C
  }
}

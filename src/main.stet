// whoknows FILE...
//
// Shows which secrets each character could know at any scene, and how the news reached them.
import cli
import io
import screen_io { ScreenIo }
import system
import terminal
import extra/term_ui as ui
import ./app { App }
import ./reader { Mistake, StoryFile }
import ./story { World }
import ./view

// Browses the story files of one world, to see who knows what yet.
data Options { files: Files }

type Files = List<cli.File> where it.size > 0

Options is cli.Cli { files as "FILE" }

type LoadError { message: Text }

// How long the program has to finish after a signal such as SIGTERM.
const time_to_stop = 5s

fn load(files: [cli.File]) -> World {
  reader.read(files.map(file => StoryFile {
    name: file.text(),
    contents: io.read(file.path()),
  })) catch e {
    fail LoadError {
      message: match e {
        Mistake(mistake) => mistake.text()
        io.Error(error) => "{error.unquoted()}"
      },
    }
  }
}

// Takes over the terminal, runs the view until it ends, and then puts the terminal back.
fn run_on_screen(edit app: App) -> ui.Ending {
  (ending, received) = terminal.full_screen(time_to_stop, screen => with ScreenIo = screen.io() {
    ui.run(edit app, (edit draft, edit provider) => with ui.View = edit provider {
      view.show(edit draft)
    })
  })

  // If a signal stopped the program, it exits by that signal once main has returned.
  if received is some(signal) { Signals.exit_with_signal(signal) }
  ending
}

fn main() -> u8 {
  options = cli.read<Options>("whoknows") catch e { return cli.report(e) }
  world = load(options.files) catch e {
    return io.report(1, "whoknows: {system.unquoted_line(e.message)}")
  }

  var app = App.new(world)
  ending = run_on_screen(edit app) catch e {
    return io.report(1, "whoknows: can't use the terminal: {e}")
  }

  match ending {
    :quit => 0
    :interrupted => 130  // as a shell reports Ctrl-C
  }
}

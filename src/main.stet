// airship [FOLDER]
//
// Runs the game on the terminal until the player quits.
import cli
import io
import screen_io { ScreenIo }
import settings
import terminal
import extra/term_ui as ui
import ./screen/app { App }
import ./screen/styles { Notice }
import ./screen/view
import ./shelf { Shelf }

// Build an airship, and get it across a stormy sea.
data Options {
  saves: cli.File?,  // keep saved games in this folder, and not in ~/.local/share/airship
}

Options is cli.Cli { saves as "FOLDER" }

// How long the program has to finish after a signal such as SIGTERM.
const time_to_stop = 5s

// The most play that a crash or a power cut can lose.
const autosave_interval = 15s

type Failure { message: LogLine }

fn open_shelf(options: Options) -> Shelf {
  folder = options.saves?.path()
    else settings.path("XDG_DATA_HOME/airship")
    else settings.path("HOME/.local/share/airship")
    else fail settings.invalid("HOME", "it isn't set, so name a folder on the command line")
  io.make_folders(folder)
  Shelf { folder }
}

// Play goes on after a failure, since the next try may work.
fn autosave(edit app: App, shelf: Shelf) {
  if ui.every("autosave", autosave_interval) {
    shelf.keep(app.company) catch e { app.desk.alert = Notice.problem("Can't autosave: {e}") }
  }
}

// Takes over the terminal, runs the view until it ends, and then puts the terminal back.
fn run_on_screen(edit app: App, shelf: Shelf) -> ui.Ending {
  options = ui.Options { uses_mouse: false, uses_alt: false }
  (ending, received) = terminal.full_screen(time_to_stop, screen => with ScreenIo = screen.io() {
    ui.run(edit app, options, (edit draft, edit provider) => with ui.View = edit provider {
      view.show(edit draft, shelf)
      autosave(edit draft, shelf)
    })
  })

  // If a signal stopped the program, it exits by that signal once main has returned.
  if received is some(signal) { Signals.exit_with_signal(signal) }
  ending
}

fn play(options: Options) -> ui.Ending {
  shelf = open_shelf(options) catch e { fail Failure { message: "can't keep saves: {e}" } }

  // Two games in one folder would each save over the other's progress.
  _lock = io.lock("{shelf.folder}/", 0s) catch e {
    if e.reason is :busy {
      fail Failure { message: "another game is running with the same saves" }
    }

    fail Failure { message: "can't keep saves: {e}" }
  }

  company = shelf.resume() catch e {
    fail Failure {
      message: "can't resume: {e}. To start afresh, remove \"game\" from {shelf.folder.display()}",
    }
  }

  var app = App.new(company)
  ending = run_on_screen(edit app, shelf) catch e {
    fail Failure { message: "can't use the terminal: {e}" }
  }

  shelf.keep(app.company) catch e { fail Failure { message: "can't save the game: {e}" } }
  ending
}

fn main() -> u8 {
  options = cli.read<Options>("airship") catch e { return cli.report(e) }
  ending = play(options) catch failure { return io.report(1, "airship: {failure.message}") }
  match ending {
    :quit => 0
    :interrupted => 130  // as a shell reports Ctrl-C
  }
}

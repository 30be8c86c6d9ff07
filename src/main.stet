// airship [FOLDER]
//
// Runs the game on the terminal until the player quits.
import cli
import io
import screen_io { ScreenIo }
import settings
import terminal
import extra/term_ui as ui
import ./company { Company }
import ./screen/app { App }
import ./screen/view
import ./shelf { Shelf }

// Build an airship, and get it across a stormy sea.
data Options {
  saves: cli.File?,  // keep saved games in this folder, and not in ~/.local/share/airship
}

Options is cli.Cli { saves as "FOLDER" }

// How long the program has to finish after a signal such as SIGTERM.
const time_to_stop = 5s

// Takes over the terminal, runs the view until it ends, and then puts the terminal back.
fn run_on_screen(edit app: App, shelf: Shelf) -> ui.Ending {
  (ending, received) = terminal.full_screen(time_to_stop, screen => with ScreenIo = screen.io() {
    ui.run(
      edit app,
      ui.Options { uses_mouse: false, uses_alt: false },
      (edit draft, edit provider) => with ui.View = edit provider { view.show(edit draft, shelf) },
    )
  })

  // If a signal stopped the program, it exits by that signal once main has returned.
  if received is some(signal) { Signals.exit_with_signal(signal) }
  ending
}

fn open_shelf(options: Options) -> Shelf {
  folder = options.saves?.path()
    else settings.path("XDG_DATA_HOME/airship")
    else settings.path("HOME/.local/share/airship")
    else fail settings.invalid("HOME", "it isn't set, so name a folder on the command line")
  io.make_folders(folder)
  Shelf { folder }
}

fn main() -> u8 {
  options = cli.read<Options>("airship") catch e { return cli.report(e) }
  shelf = open_shelf(options) catch e { return io.report(1, "airship: can't keep saves: {e}") }
  var app = App.new(Company.new())
  ending = run_on_screen(edit app, shelf) catch e {
    return io.report(1, "airship: can't use the terminal: {e}")
  }

  // Save the user's work however it ended, but act on what they chose only after a quit.
  match ending {
    :quit => 0
    :interrupted => 130  // as a shell reports Ctrl-C
  }
}

// A player at a terminal that isn't there.
import extra/term_ui as ui
import /src/company { Company }
import /src/shelf { Shelf }
import /src/voyage { Voyage }
import ./app { App }
import ./view

pub const escape = "\x1b"
pub const up = "\x1b[A"
pub const down = "\x1b[B"
pub const right = "\x1b[C"
pub const left = "\x1b[D"

pub data Player { app: App, session: ui.Session }

pub fn Player.new(size: (Int, Int) = (80, 24)) -> Player {
  var player = Player { app: App.new(Company.new()), session: ui.Session.new(size) }
  _ = player.screen()
  player
}

// A player who has this voyage in front of them, paused.
pub fn Player.aboard(take voyage: Voyage, size: (Int, Int) = (80, 24)) -> Player {
  var player = Player.new(size)
  player.app.company.voyage = voyage
  _ = player.screen()
  player
}

pub fn Player.screen(edit self) -> Text {
  @session
    .render((edit provider) => with ui.View = edit provider {
      view.show(edit @app, Shelf { folder: "saves" })
    })
    .text()
}

// Returns the screen after these keys.
pub fn Player.press(edit self, keys: Str) -> Text {
  @session.send_keys(keys)
  @screen()
}

// Returns the screen after this many seconds, which are minutes aboard.
pub fn Player.wait(edit self, seconds: Int) -> Text {
  for _ in 0..4 * seconds {
    @session.advance(250ms)
    _ = @screen()
  }

  @screen()
}

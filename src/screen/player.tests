// A player at a terminal that isn't there, and what they read there of a voyage.
import extra/term_ui as ui
import /src/company { Company }
import /src/grid
import /src/inquest
import /src/shelf { Shelf }
import /src/voyage { Voyage }
import ./app { App }
import ./view

pub const escape = "\x1b"
pub const up = "\x1b[A"
pub const down = "\x1b[B"
pub const right = "\x1b[C"
pub const left = "\x1b[D"

pub data Player { app: App, session: ui.Session }

pub fn Player.new(size: (Int, Int) = (80, 24)) -> Player {
  var player = Player { app: App.new(Company.new()), session: ui.Session.new(size) }
  _ = player.screen()
  player
}

// A player who has this voyage in front of them, paused.
pub fn Player.aboard(take voyage: Voyage, size: (Int, Int) = (80, 24)) -> Player {
  var player = Player.new(size)
  player.app.company.voyage = voyage
  _ = player.screen()
  player
}

pub fn Player.screen(edit self) -> Text {
  @session
    .render((edit provider) => with ui.View = edit provider {
      view.show(edit @app, Shelf { folder: "saves" })
    })
    .text()
}

// Returns the screen after these keys.
pub fn Player.press(edit self, keys: Str) -> Text {
  @session.send_keys(keys)
  @screen()
}

// Returns the screen after this many seconds, which are minutes aboard.
pub fn Player.wait(edit self, seconds: Int) -> Text {
  for _ in 0..4 * seconds {
    @session.advance(250ms)
    _ = @screen()
  }

  @screen()
}

// Keys in flight

// The refusals that many tests expect.
pub const no_leak = "No leak is waiting for a patch."
pub const no_fire = "No fire is waiting to be fought."
pub const no_ice = "No ice is waiting to be chipped off."
pub const no_fuel = "There's no fuel left to drain."
pub const no_gas = "She has no bottled gas to draw on."
pub const no_room = "No cell can take any gas."

// What the game answers to these keys, with the cursor at this place.
pub fn answer_to(edit voyage: Voyage, keys: Str, cursor: Str = "C6") -> Text {
  var player = Player.aboard(voyage)
  player.app.desk.cursor = grid.named(cursor)
  _ = player.press(keys)
  voyage = player.app.company.voyage else panic("there's no voyage")
  player.app.desk.answer?.text else ""
}

// Just the place that the answer names, if a hand was sent, or else the whole refusal.
pub fn picked_by(edit voyage: Voyage, key: Str, cursor: Str = "C6") -> Text {
  answer = answer_to(edit voyage, key, cursor)
  (sent, some(_)) = answer.cut_text(", and is ") else return answer
  sent.cut_last(' ').1 else panic("it names no place")
}

pub fn flight_screen(voyage: Voyage, keys: Str = "") -> Text {
  var player = Player.aboard(voyage)
  player.press(keys)
}

// After a wreck

// The inquest as a player reads it: the rows of its screen, without their borders or padding.
pub fn inquest_screen(voyage: Voyage, size: (Int, Int) = (160, 35)) -> List<Text> {
  var player = Player.aboard(voyage, size)
  player.screen().lines().map(row => row.replace("│", " ").words().list().join(" "))
}

// The inquest's words, without the breaks between its rows.
pub fn inquest_text(voyage: Voyage) -> Text { inquest_screen(voyage).join(" ") }

// The rows of the panel of causes, each of which begins with a time.
pub fn why(voyage: Voyage) -> List<Text> {
  inquest_screen(voyage).filter(row => row.find(':') == 1)
}

// How deep each of those rows is in its tree, which `why` leaves out.
pub fn depths(voyage: Voyage) -> List<Size> {
  inquest.findings(voyage).map(finding => finding.depth)
}

// The styles of text that every screen shares.
import extra/term_ui as ui
import extra/tui { Run, Style }
import /src/routes { Weather }

pub const plain = Style {}
pub const faint = Style { dim: true }
pub const strong = Style { bold: true }
pub const good = Style { color: :green, bold: true }
pub const warning = Style { color: :yellow, bold: true }
pub const danger = Style { color: :red, bold: true }
pub const banner = Style { reverse: true, bold: true }

pub const key_style = Style { color: :cyan, bold: true }

pub table of_weather(weather: Weather) -> Style {
  :clear   => Style {}
  :gale    => Style { color: :green }
  :hail    => Style { color: :magenta }
  :fog     => Style { color: :cyan }
  :thunder => Style { color: :yellow, bold: true }
}

// One row of keys, each followed by what it does.
pub fn key_row(keys: [(Str, Str)]) {
  line(keys.flat_map(((key, action)) => [
    Run { text: " {key}", style: key_style },
    Run { text: " {action} " },
  ]))
}

// A name and its value, as on an instrument panel.
pub fn gauge(name: Str, value: Str, style: Style = strong) -> List<Run> {
  [Run { text: " {name} ", style: faint }, Run { text: "{value} ", style }]
}

pub fn line(take runs: List<Run>) { ui.styled_text(runs, wraps: false) }

// A line in which the game tells the player something.
pub data Notice { text: Text, style: Style }

pub fn Notice.news(text: Str) -> Notice { Notice { text, style: good } }

pub fn Notice.problem(text: Str) -> Notice { Notice { text, style: danger } }

pub fn Notice.caution(text: Str) -> Notice { Notice { text, style: warning } }

pub fn Notice.show(self) { ui.text(" {@text}", style: @style) }

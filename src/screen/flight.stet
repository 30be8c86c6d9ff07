// The flight screen: instruments above the ship, and the log below her.
import extra/term_ui as ui
import extra/tui { Run, Style }
import /src/engines { Throttle }
import /src/forecast { pressure_height }
import /src/grid { Place }
import /src/journal { Event }
import /src/routes { Weather }
import /src/voyage { Voyage, longest_drift, ticks_per_minute }
import ./scene
import ./styles { gauge }
import ./words

// A minute aboard takes a second.
const tick_time = 1s / ticks_per_minute

// The player's side of the flight screen.
pub data Helm { is_paused: Bool = false }

pub fn show(edit voyage: Voyage, edit helm: Helm, cursor: Place, rows: Size) {
  show_progress(voyage, helm.is_paused)
  show_instruments(voyage)
  ui.canvas((edit frame) => scene.draw(edit frame, voyage, cursor))
  show_log(voyage, rows / 10)
  styles.key_row([("space", "pause"), ("+ -", "throttle")])

  if ui.is_pressed(:char(' ')) { helm.is_paused = not helm.is_paused }
  if ui.is_pressed(:char('+')) or ui.is_pressed(:char('=')) { move_throttle(edit voyage, 1) }
  if ui.is_pressed(:char('-')) { move_throttle(edit voyage, -1) }
  if not helm.is_paused and ui.every("tick", tick_time) { voyage.advance() }
}

fn move_throttle(edit voyage: Voyage, steps: Int) {
  if Throttle.all.get(Int(voyage.throttle) + steps) is some(next) { voyage.set_throttle(next) }
}

pub table weather_style(weather: Weather) -> Style {
  :clear   => Style {}
  :gale    => Style { color: :green }
  :hail    => Style { color: :magenta }
  :fog     => Style { color: :cyan }
  :thunder => Style { color: :yellow, bold: true }
}

fn show_progress(voyage: Voyage, is_paused: Bool) {
  var runs: List<Run> = [
    Run {
      text: if is_paused { " PAUSED " } else { "  {words.clock(voyage.tick)}  " },
      style: styles.banner,
    },
    Run { text: " " },
  ]

  // A chart of the weather, with two marks for each leg.
  ship_at = 2 * voyage.distance / routes.leg_length
  for at in 0..2 * voyage.legs.size {
    weather = voyage.legs[at / 2]
    runs.push(match (at - ship_at).sign() {
      -1 => Run { text: "─", style: styles.faint }
      0 => Run { text: "▶", style: styles.strong }
      else => Run { text: "{weather.mark}", style: weather_style(weather) }
    })
  }

  runs.push(Run { text: "⚑ {(voyage.length() - voyage.distance).ceil_div(1000)} km, in " })
  runs.push(Run { text: voyage.weather().title, style: weather_style(voyage.weather()) })
  styles.line(runs)
}

fn alarm(is_serious: Bool, is_worrying: Bool) -> Style {
  if is_serious { styles.danger } else if is_worrying { styles.warning } else { styles.strong }
}

fn show_instruments(voyage: Voyage) {
  settling = voyage.settling_height()
  height_style =
    alarm(settling < 200 or settling > pressure_height, settling < 500 or settling > 1800)
  trim = voyage.hull.balance.trim()
  trim_style = alarm(trim.abs() >= 200, trim.abs() >= 80)
  styles.line(
    gauge("Height", words.meters(voyage.altitude), height_style)
      + gauge("→", if settling > 0 { words.meters(settling) } else { "THE SEA" }, height_style)
      + gauge("Trim", words.trim(voyage.pitch), trim_style)
      + gauge("→", words.trim(trim), trim_style)
  )

  drift_left = (longest_drift - voyage.ticks_adrift).ceil_div(ticks_per_minute)
  speed = if voyage.ticks_adrift > 0 {
    gauge("Adrift", "lost in {drift_left} min", styles.danger)
  } else {
    gauge("Air", "{voyage.airspeed()} km/h {voyage.throttle.name}")
  }

  styles.line(
    speed
      + gauge(
        "Fuel",
        words.kilograms(voyage.fuel()),
        alarm(voyage.fuel() < 100, voyage.fuel() < 300),
      )
      + gauge("Water", words.kilograms(voyage.hull.total(load => load.water)))
      + gauge("Ice", words.kilograms(voyage.hull.total(load => load.ice)))
  )
}

pub fn log_line(event: Event) -> List<Run> {
  [
    Run { text: " {words.clock(event.tick)} ", style: styles.faint },
    Run { text: event.what.sentence() },
  ]
}

fn show_log(voyage: Voyage, rows: Size) {
  ui.column(height: :fixed(rows), () => {
    for event in voyage.journal.events.last_items(rows) { styles.line(log_line(event)) }
  })
}

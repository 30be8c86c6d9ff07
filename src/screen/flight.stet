// The flight screen: instruments above the ship, and the log below her.
import extra/term_ui as ui
import extra/tui { Run, Style }
import /src/crew { Hand }
import /src/forecast { pressure_height }
import /src/grid { Place }
import /src/happening { Happening }
import /src/journal { Event }
import /src/routes
import /src/voyage { Voyage, longest_drift, ticks_per_minute, ticks_to_burn_out }
import ./desk { Desk }
import ./helm
import ./scene
import ./styles { gauge }
import ./words

// A minute aboard takes a second.
const tick_time = 1s / ticks_per_minute

const hands_per_row = 4

pub fn show(edit voyage: Voyage, edit desk: Desk, rows: Size) {
  show_progress(voyage, desk.is_paused)
  show_instruments(voyage)
  ui.canvas((edit frame) => scene.draw(edit frame, voyage, desk.cursor))
  desk.show_notice_or(describe(voyage, desk.cursor))
  show_crew(voyage)
  show_log(voyage, if voyage.crew.size > hands_per_row { rows / 10 } else { rows / 10 + 1 })
  styles.key_row([
    ("p", "patch"),
    ("f", "fire"),
    ("i", "ice"),
    ("m", "mend"),
    ("v", "vent"),
    ("d", "drop"),
    ("t", "top up"),
    ("< >", "cargo"),
    ("j", "jettison"),
  ])
  styles.key_row([
    ("x", "drain"),
    ("space", "pause"),
    ("+ -", "speed"),
    ("tab", "trouble"),
    ("1-8", "recall"),
    ("s", "save"),
    ("l", "log"),
    ("?", "help"),
  ])

  if helm.handle_keys(edit voyage, edit desk.cursor) is some(answer) { desk.answer = answer }
  if ui.is_pressed(:char(' ')) { desk.is_paused = not desk.is_paused }
  if desk.is_time_running() and ui.every("tick", tick_time) { voyage.advance() }
}

fn describe(voyage: Voyage, place: Place) -> Text {
  part = voyage.design.part_at(place) else return "open sky"
  load = voyage.hull.loads[place]
  damage = voyage.damage[place]
  var facts: List<Text> = [part.title]
  if damage.burnt_out is not none { facts.push("burnt out") }
  if damage.fire is some(fire) {
    facts.push(
      "ON FIRE, {(ticks_to_burn_out(part) - fire.age).ceil_div(ticks_per_minute)} min left"
    )
  }

  if damage.leak is some(leak) {
    facts.push("LEAKING {leak.rate * ticks_per_minute} kg a minute")
  } else if voyage.tear_at(place) is not none {
    facts.push("TORN, and empty")
  }

  if damage.stall is not none { facts.push("STOPPED") }
  for (name, amount) in [
    ("lift", load.gas),
    ("water", load.water),
    ("fuel", load.fuel),
    ("cargo", load.cargo),
    ("bottled gas", load.bottled_gas),
    ("ice", load.ice),
  ] {
    if amount > 0 { facts.push("{name} {words.kilograms(amount)}") }
  }

  facts.join(", ")
}

fn show_crew(voyage: Voyage) {
  for hands in voyage.crew.chunks(hands_per_row) {
    styles.line(hands.flat_map(hand => [
      Run { text: " {hand.person.number()} {hand.person.title} ", style: styles.strong },
      Run {
        text: activity(voyage, hand).pad_end(16 - hand.person.title.size),
        style: if hand.task is none and voyage.is_safe(hand.place) {
          styles.good
        } else {
          styles.warning
        },
      },
    ]))
  }
}

fn activity(voyage: Voyage, hand: Hand) -> Text {
  if not voyage.is_safe(hand.place) { return "TRAPPED" }
  task = hand.task else return "free"
  "{task.order.job.verb} {grid.name_of(task.order.place)}{if task.worked > 0 { "!" } else { "" }}"
}

fn show_progress(voyage: Voyage, is_paused: Bool) {
  var runs: List<Run> = [
    Run {
      text: if is_paused { " PAUSED " } else { "  {words.clock(voyage.tick)}  " },
      style: styles.banner,
    },
    Run { text: " " },
  ]

  // A chart of the weather, with two marks for each leg.
  ship_at = 2 * voyage.distance / routes.leg_length
  for at in 0..2 * voyage.legs.size {
    weather = voyage.legs[at / 2]
    runs.push(match (at - ship_at).sign() {
      -1 => Run { text: "─", style: styles.faint }
      0 => Run { text: "▶", style: styles.strong }
      else => Run { text: "{weather.mark}", style: styles.of_weather(weather) }
    })
  }

  runs.push(Run { text: "⚑ {(voyage.length() - voyage.distance).ceil_div(1000)} km, in " })
  runs.push(Run { text: voyage.weather().title, style: styles.of_weather(voyage.weather()) })
  styles.line(runs)
}

fn alarm(is_serious: Bool, is_worrying: Bool) -> Style {
  if is_serious { styles.danger } else if is_worrying { styles.warning } else { styles.strong }
}

fn show_instruments(voyage: Voyage) {
  settling = voyage.settling_height()
  height_style =
    alarm(settling < 200 or settling > pressure_height, settling < 500 or settling > 1800)
  trim = voyage.hull.balance.trim()
  trim_style = alarm(trim.abs() >= 200, trim.abs() >= 80)
  styles.line(
    gauge("Height", words.meters(voyage.altitude), height_style)
      + gauge("→", if settling > 0 { words.meters(settling) } else { "THE SEA" }, height_style)
      + gauge("Trim", words.trim(voyage.pitch), trim_style)
      + gauge("→", words.trim(trim), trim_style)
  )

  drift_left = (longest_drift - voyage.ticks_adrift).ceil_div(ticks_per_minute)
  speed = if voyage.ticks_adrift > 0 {
    gauge("Adrift", "lost in {drift_left} min", styles.danger)
  } else {
    gauge("Air", "{voyage.airspeed()} km/h {voyage.throttle.name}")
  }

  styles.line(
    speed
      + gauge(
        "Fuel",
        words.kilograms(voyage.fuel()),
        alarm(voyage.fuel() < 100, voyage.fuel() < 300),
      )
      + gauge("Water", words.kilograms(voyage.hull.total(load => load.water)))
      + gauge("Ice", words.kilograms(voyage.hull.total(load => load.ice)))
  )
}

fn event_style(what: Happening) -> Style {
  match what {
    :caught_fire(_, _, _)
      | :burnt_out(_, _)
      | :burst(_, _)
      | :bailed_out(_, _)
      | :turned_back(_, _)
      | :fuel_ran_out => styles.danger
    :torn(_, _)
      | :emptied(_)
      | :stalled(_)
      | :icing_began
      | :downdraft(_)
      | :rose_too_high
      | :top_up_failed(_, _, _) => styles.warning
    else => styles.plain
  }
}

pub fn log_line(event: Event) -> List<Run> {
  [
    Run { text: " {words.clock(event.tick)} ", style: styles.faint },
    Run { text: event.what.sentence(), style: event_style(event.what) },
  ]
}

fn show_log(voyage: Voyage, rows: Size) {
  ui.column(height: :fixed(rows), () => {
    for event in voyage.journal.events.last_items(rows) { styles.line(log_line(event)) }
  })
}

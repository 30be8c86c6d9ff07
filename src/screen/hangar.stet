// The hangar, where the player lays out a ship and reads its forecast.
import extra/term_ui as ui
import extra/tui { Frame, Run }
import /src/company { Company }
import /src/design { Design, Fitting, Part, bottle_weight }
import /src/forecast { Forecast }
import /src/grid { Place }
import /src/routes { Route }
import ./app { App }
import ./styles { Notice, gauge }
import ./tiles { Box, Tile, ink }
import ./words

const blueprint: u8 = 17

pub fn show(edit app: App) {
  show_heading(app.company)
  ui.canvas((edit frame) => draw_plan(edit frame, app.company.design, app.desk.cursor))
  app.desk.show_notice_or(describe(app.company.design.at(app.desk.cursor)))
  show_forecast(app.company.design, app.company.route)
  verdict(app.company).show()
  styles.key_row([
    ("g", "gas"),
    ("h", "helium"),
    ("w", "walk"),
    ("b", "ballast"),
    ("f", "fuel"),
    ("e", "engine"),
    ("c", "cabin"),
    ("k", "hold"),
    ("t", "rack"),
  ])
  styles.key_row([
    ("x", "remove"),
    ("+ -", "fill"),
    ("u", "undo"),
    ("n", "clear"),
    ("r", "route"),
    ("s", "save"),
    ("o", "open"),
    ("?", "help"),
    ("q", "quit"),
  ])
  handle_keys(edit app)
}

fn handle_keys(edit app: App) {
  place = app.desk.cursor
  for part in Part.all {
    if ui.is_pressed(:char(part.key)) { app.redesign(design => design.fit(place, part)) }
  }

  if ui.is_pressed(:char('x')) or ui.is_pressed(:delete) or ui.is_pressed(:backspace) {
    app.redesign(design => design.remove(place))
  }

  if ui.is_pressed(:char('+')) or ui.is_pressed(:char('=')) {
    app.redesign(design => design.change_fill(place, 1))
  }

  if ui.is_pressed(:char('-')) { app.redesign(design => design.change_fill(place, -1)) }
  if ui.is_pressed(:char('n')) { app.redesign(design => design = Design.empty()) }
  if ui.is_pressed(:char('u')) { app.undo() }
  if ui.is_pressed(:char('r')) { app.company.choose_next_route() }
  if ui.is_pressed(:enter) and app.company.can_launch() {
    // allow(slow-guard): this runs once for each voyage.
    app.company.launch(Random.bytes(8).load_le64(0))
    app.desk.is_paused = false
  }
}

fn describe(fitting: Fitting?) -> Text {
  Fitting { part, fill } = fitting else return "empty. Press a part's key to build here."
  contents = words.kilograms(part.measure * fill)
  detail = match part {
    :hydrogen => "lifts {contents} ({fill}/5). Hydrogen burns fast."
    :helium => "lifts {contents} ({fill}/5). Helium can't burn."
    :ballast => "holds {contents} of water ({fill}/5)."
    :fuel => "holds {contents} of fuel ({fill}/5)."
    :hold => "holds {fill.with_noun("crate", "crates")}, {contents}."
    :rack =>
      "{fill}/5 bottles, {words.kilograms(bottle_weight * fill)}, with gas to lift {contents}."
    :walkway => "lets the crew reach whatever it touches."
    :engine => "drives the ship, and burns fuel."
    :cabin => "berths two hands, up to eight in all."
  }

  "{part.title}, {words.pounds(part.price)}, {words.kilograms(part.frame)}; {detail}"
}

fn show_forecast(design: Design, route: Route) {
  outlook = Forecast.of(design)
  styles.line(
    gauge("Lift", words.kilograms(outlook.balance.lift))
      + gauge("Weight", words.kilograms(outlook.balance.weight))
      + gauge("Crew", "{forecast.berths(design).size}")
      + gauge("Fuel for", words.hours(outlook.endurance))
      + gauge("Trip", route.minutes_at(outlook.airspeed).map(words.hours) else "endless")
  )
  styles.line(
    gauge("Floats at", if outlook.height > 0 { words.meters(outlook.height) } else { "no height" })
      + gauge("Trim", words.trim(outlook.trim))
      + gauge("Airspeed", "{outlook.airspeed} km/h")
  )
  if design.has_racks() {
    styles.line(gauge("Bottled gas", words.kilograms(outlook.bottled_gas)))
  }
}

fn show_heading(company: Company) {
  price = company.design.price()
  route = company.route
  styles.line(
    [Run { text: " HANGAR ", style: styles.banner }]
      + gauge(
        "Cost",
        "{words.pounds(price)} of {words.pounds(company.budget)}",
        if price > company.budget { styles.danger } else { styles.strong },
      )
      + gauge("This route pays", "{words.pounds(route.fee)} + {words.pounds(route.rate)} a crate")
  )

  styles.line(
    gauge("Route {Int(route) + 1}/{Route.all.size}", "{route.title}, {route.length() / 1000} km")
      + route.legs().map(leg => Run { text: "{leg.mark}", style: styles.of_weather(leg) })
      + [Run { text: " in any order", style: styles.faint }]
  )
}

// What stops the ship from launching, or else what a prudent captain would want to know first.
fn verdict(company: Company) -> Notice {
  design = company.design
  if forecast.fault_in(design) is some(fault) { return Notice.problem(fault.advice) }
  if design.price() > company.budget {
    return Notice.problem("She's {words.pounds(design.price() - company.budget)} over your budget.")
  }

  if Forecast.of(design).shortfall(company.route) is not none {
    return Notice.caution("Her fuel won't last the crossing at cruise. Enter casts off anyway.")
  }

  if not forecast.out_of_reach(design).is_empty() {
    return Notice.caution("The crew can't reach the parts marked ?. Enter casts off anyway.")
  }

  Notice.news("She's fit to fly. Press Enter to cast off.")
}

fn draw_plan(edit frame: Frame, design: Design, cursor: Place) {
  faint = ink(68, blueprint)
  Box { left: 0, top: 0, width: frame.columns, height: frame.rows }.fill(edit frame, " ", faint)
  first = tiles.first_box(Box { left: 2, top: 1, width: frame.columns - 4, height: frame.rows - 3 })
  for place in 0..grid.place_count {
    box = first.of_place(place)
    name = grid.name_of(place)
    if grid.deck_of(place) == 0 { box.put_centered(edit frame, box.top - 1, name[1..], faint) }
    if grid.column_of(place) == 0 {
      frame.put(box.left - 2, box.top + box.height / 2, name[..1], faint)
    }

    if design.at(place) is some(Fitting { part, fill }) {
      tile = Tile { part, contents: part.measure * fill, has_ladder: design.has_ladder(place) }
      tiles.draw(edit frame, box, tile, blueprint)
    } else {
      box.put_centered(edit frame, box.top + box.height / 2, "·", faint)
    }
  }

  for place in forecast.out_of_reach(design) {
    box = first.of_place(place)
    box.put_centered(edit frame, box.top, "?", ink(231, 160))
  }

  tiles.draw_cursor(edit frame, first.of_place(cursor))

  below = first.top + grid.decks * first.height
  frame.put(first.left, below, "stern", faint)
  frame.put(first.left + grid.columns * first.width - 5, below, "bow ▶", faint)
  total = Forecast.of(design).balance
  mark_center(edit frame, first, below, total.lift_along, total.lift, "▲ lift")
  mark_center(edit frame, first, below + 1, total.weight_along, total.weight, "▼ weight")
}

fn mark_center(edit frame: Frame, first: Box, row: Int, moment: Int, total: Int, mark: Str) {
  if total == 0 { return }
  frame.put(
    first.left + first.width * (2 * moment + total) / (2 * total),
    row,
    mark,
    ink(231, blueprint),
  )
}

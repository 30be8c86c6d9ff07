// The end of a voyage: the pay for a landing, or the inquest into a wreck.
import extra/term_ui as ui
import extra/tui { Run }
import /src/company { Company, Pay }
import /src/forecast { Forecast }
import /src/happening { Ending }
import /src/inquest { Cause, Finding, Harm }
import /src/routes { Route }
import /src/voyage { Voyage, launch_event }
import ./desk { Desk }
import ./scene
import ./styles { gauge }
import ./words

// A longer chain of causes is indented no further, so that its words still fit.
const deepest_indent = 30

// The inquest only has the wreck's picture above it on a screen with this many rows.
const rows_for_picture = 36

pub fn show(company: Company, voyage: Voyage, ending: Ending, desk: Desk, rows: Size) {
  is_landed = ending is :landed
  styles.line([
    Run { text: if is_landed { " LANDFALL " } else { " WRECKED " }, style: styles.banner },
    Run {
      text: " {voyage.route.title}, after {words.clock(voyage.tick)} and {voyage.distance / 1000} km",
    },
  ])

  if is_landed or rows >= rows_for_picture {
    ui.canvas((edit frame) => scene.draw(edit frame, voyage, cursor: none))
  }

  match ending {
    :landed => show_pay(company, voyage)
    :ditched => show_inquest(company, voyage, ending, lift_story(voyage))
    :broke_up => show_inquest(company, voyage, ending, trim_story(voyage))
    :adrift => show_inquest(company, voyage, ending, fuel_story(voyage))
  }

  styles.key_row([
    ("enter", "back to the hangar"),
    ("l", "whole log"),
    ("s", "save"),
    ("o", "open"),
    ("q", "quit"),
  ])
  desk.show_lasting_notices()
}

pub fn handle_keys(edit company: Company) {
  if ui.is_pressed(:enter) { company.settle() }
}

fn show_pay(company: Company, voyage: Voyage) {
  pay = Pay.of(voyage)
  styles.line(
    gauge("Fee", words.pounds(pay.fee))
      + gauge("+ {voyage.crates_aboard().with_noun("crate", "crates")}", words.pounds(pay.freight))
      + gauge("- repairs and rescues", words.pounds(pay.repairs))
      + gauge("=", words.pounds(pay.total()), styles.good)
  )

  ui.label(" You'll have {words.pounds(company.budget + pay.total())} for the refit.")
  if Int(voyage.route) == company.routes_crossed {
    next = Route.all.get(company.routes_crossed + 1)
    ui.label(
      if next is some(route) {
        " A new route is open: {route.title}."
      } else {
        " You have crossed every sea on the chart!"
      },
      style: styles.good,
    )
  }
}

fn show_inquest(company: Company, voyage: Voyage, ending: Ending, circumstances: Str) {
  ui.label(" {ending.sentence}", style: styles.danger)
  ui.text(" {circumstances}")
  if voyage.design.has_racks() { ui.text(" {bottled_gas_story(voyage)}") }
  if ending is :broke_up {
    ui.text(
      " Figures show how much less she'd tilt that way without each cause, stopping at level, and needn't add up."
    )
  }

  ui.panel("Why: each event led to those indented below it", height: :fill, () => {
    ui.scroll("findings", () => {
      for finding in inquest.findings(voyage) { show_finding(voyage, finding) }
    })
  })

  cost = company.cost_of_wreck()
  ui.label(
    " The crew were picked up. The insurers will rebuild her for {if cost > 0 { words.pounds(cost) } else { "nothing" }}."
  )
}

fn lift_story(voyage: Voyage) -> Text {
  (launch, now) = (voyage.hull.account_of(launch_event), voyage.hull.balance)
  var gains = "shed {words.kilograms(inquest.weight_shed(voyage))}"
  if voyage.design.has_racks() {
    gains += ", topped up {words.kilograms(inquest.gas_topped_up(voyage))}"
  }

  "She cast off with {words.kilograms(launch.spare_lift())} of lift to spare, {gains}, and ended with {words.kilograms(now.spare_lift())}."
}

fn trim_story(voyage: Voyage) -> Text {
  (launch, now) = (voyage.hull.account_of(launch_event), voyage.hull.balance)
  "She cast off {words.trim(launch.trim())}, and was settling toward {words.trim(now.trim())}."
}

fn bottled_gas_story(voyage: Voyage) -> Text {
  (unused, lost) = (words.kilograms(voyage.bottled_gas()), voyage.gas_lost_to_fire())
  if lost == 0 { return "{unused} of bottled gas was unused." }
  "{words.kilograms(lost)} of bottled gas was lost to fire, and {unused} was unused."
}

fn fuel_story(voyage: Voyage) -> Text {
  dry = voyage.ran_dry() else return "She had {words.kilograms(voyage.fuel())} of fuel left."
  outlook = Forecast.of(voyage.design)
  minutes = voyage.route.minutes_at(outlook.airspeed)
  trip = minutes.map(length => "a trip of {words.hours(length)}") else "an endless trip"
  "She cast off with {words.kilograms(outlook.fuel)} of fuel. "
    + "The hangar gave fuel for {words.hours(outlook.endurance)} against {trip}. "
    + "The fuel ran out at {words.clock(dry.tick)}, with {dry.distance_left.ceil_div(1000)} km to go."
}

fn show_finding(voyage: Voyage, finding: Finding) {
  branch = if finding.depth == 0 {
    ""
  } else {
    " ".repeat(min(finding.depth, deepest_indent) - 1) + "└"
  }

  // Every time is as wide as the last, or a late one would seem to be indented.
  time = words.clock(finding.cause.tick(voyage)).pad_start(words.clock(voyage.tick).size)
  ui.row(gap: 1, () => {
    ui.label("{time} {branch}".trim_end(), style: styles.faint)
    ui.text(
      sentence(voyage, finding.cause),
      style: if finding.depth == 0 { styles.strong } else { styles.plain },
      width: :fill,
    )
    if finding.harm is some(harm) { ui.label(describe(harm), style: styles.danger) }
  })
}

fn sentence(voyage: Voyage, cause: Cause) -> Text {
  events = voyage.journal.events
  match cause {
    :event(id) => events[id].what.sentence()
    :orders(kind, ids) => {
      (first, last) = (events[ids[0]].tick, events[ids[ids.size - 1]].tick)
      "You had {kind.deed} {ids.size} times, from {words.clock(first)} to {words.clock(last)}."
    }
    :steep_flying(steepest) => {
      angle = words.trim(steepest.pitch)
      if steepest.tipper is some(id) and events[id].what is :throttle_set(_) {
        "Burning fuel tipped her to {angle}, and she lost speed."
      } else {
        "She flew steeply, at worst {angle}."
      }
    }
    :short_of_fuel => "She cast off short of fuel for the trip."
    :endless_trip => "She cast off short of fuel, for a trip that was endless."
    :little_to_spare => "She cast off with too little fuel to spare."
  }
}

fn describe(harm: Harm) -> Text {
  match harm {
    :lift_lost(lift) => "-{words.kilograms(lift)}"
    :dragged(depth) => "-{words.meters(depth)}"
    :tilted(tenths) => words.tilt(tenths)
    :fuel_lost(fuel) => "-{words.kilograms(fuel)} fuel"
    :engine_stopped => "-1 engine"
  }
}

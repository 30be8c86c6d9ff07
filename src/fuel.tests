// What the engines burn, and the inquests of ships that ran dry.
import ./inquest
import ./screen/player { inquest_screen, inquest_text, why }
import ./shipyard { starter_with }

test "each quarter of a minute is paid for at its own setting" {
  var hasty = calm(), thrifty = calm()
  for _ in 0..12 {
    fly_at(edit hasty, [:full, :full, :full, :slow])
    fly_at(edit thrifty, [:slow, :slow, :slow, :full])
  }

  expect hasty.fuel() == 1422 and thrifty.fuel() == 1500 - 42
}

test "part of a kilogram carries over, through changes of setting and through a save" {
  is_saved = each(false, true)
  var ship = Design.starter()
  ship.remove(grid.named("E9"))
  var voyage = calm(ship)
  for quarter in 0..8 * ticks_per_minute {
    fly_at(edit voyage, [if quarter % 2 == 0 { :slow } else { :cruise }])
    if is_saved { voyage = reopened(voyage) }
  }

  expect voyage.fuel() == 1500 - 12
}

test "a setting that was never in force as a minute ended is still blamed for its own quarters" {
  var voyage = calm(starter_with(1, 0, crates: 5), :sound)
  while voyage.fuel() > 0 { fly_at(edit voyage, [:full, :full, :full, :slow]) }
  fly_to_end(edit voyage)

  // Each spell at full took 6 kg at 85 km/h, for which cruise would have needed 3.75 kg at 68.
  // There were 23 of those, and the last had half a kilogram to burn.
  expect why(voyage)[1..]
    == ["0:00 You had the engines set to full 24 times, from 0:00 to 0:23. -52 kg fuel"]
}

test "bursts of full throttle that each waste under a kilogram are still blamed for it all" {
  var voyage = calm(starter_with(3, 3, crates: 5), :banks)
  voyage.legs.push(:clear)  // It's further than forecast, but cruise would get her there.
  while voyage.ending is none {
    fly_at(edit voyage, [if voyage.tick % ticks_per_minute == 0 { :full } else { :cruise }])
    quench_fires(edit voyage)
  }

  // There were 180 bursts, and each wasted three quarters of a kilogram.
  expect why(voyage)
    == ["0:00 You had the engines set to full 180 times, from 0:00 to 2:59. -135 kg fuel"]
}

// Flies a minute at full and a minute at cruise, so many times over.
fn Voyage.fly_in_bursts(edit self, count: Int) {
  for _ in 0..count {
    fly_at(edit self, [Throttle.full; ticks_per_minute])
    fly_at(edit self, [Throttle.cruise; ticks_per_minute])
  }
}

test "the spells at one setting share a line, and the whole log still lists each" {
  var voyage = calm(starter_with(1, 0, crates: 5), :sound)
  voyage.fly_in_bursts(7)
  fly_to_end(edit voyage)
  expect why(voyage) == [
    "0:00 She cast off short of fuel for the trip. -510 kg fuel",
    "0:00 You had the engines set to full 7 times, from 0:00 to 0:12. -21 kg fuel",
  ]
  expect story(voyage).count(line => line == "The engines were set to full.") == 7
}

test "spells are ranked by their total, above a loss that's larger than any one of them" {
  var voyage = calm(starter_with(1, 0, crates: 5), :sound)
  voyage.fly_in_bursts(12)
  burn_away(edit voyage, "E7")
  fly_to_end(edit voyage)
  expect why(voyage).filter(row => row.ends_with("kg fuel"))[1..] == [
    "0:00 You had the engines set to full 12 times, from 0:00 to 0:22. -36 kg fuel",
    "0:24 └ The fuel tank at E7 burned away. -6 kg fuel",
  ]
}

test "each setting has its own line, which leaves out a spell that saved fuel" {
  var voyage = calm(starter_with(1, 0, crates: 5), :sound)
  fly_at(edit voyage, [Throttle.slow; ticks_per_minute])
  voyage.fly_in_bursts(2)

  // Hanging this steeply in a gale, she makes little headway at slow.
  voyage.weather_event = brush_with(edit voyage, :gale)
  voyage.legs[0] = :gale
  for _ in 0..3 {
    for throttle in [Throttle.slow, :cruise] {
      voyage.pitch = 299
      voyage.set_throttle(throttle)
      voyage.tick += 1
      voyage.burn_fuel()
    }
  }

  voyage.legs[0] = :clear
  voyage.pitch = 0
  fly_to_end(edit voyage)
  expect why(voyage).filter(row => row.contains("engines")) == [
    "0:01 You had the engines set to full 2 times, from 0:01 to 0:03. -6 kg fuel",
    "0:05 You had the engines set to slow 3 times, from 0:05 to 0:06. -1 kg fuel",
  ]
}

test "a setting whose spells wasted less than a kilogram in all has no line" {
  var voyage = calm(starter_with(1, 0, crates: 5), :sound)
  fly_at(edit voyage, [:full, :cruise])
  fly_to_end(edit voyage)
  expect why(voyage) == ["0:00 She cast off short of fuel for the trip. -510 kg fuel"]
}

test "spells that set her engines alight only share a line if she ran dry" {
  is_dry = each(true, false)
  var voyage = calm(starter_with(1, 0, crates: 5), :sound)
  for engine in ["E6", "E9"] {
    fly_at(edit voyage, [Throttle.full; ticks_per_minute])
    overheat(edit voyage, engine)
    burn_away(edit voyage, engine)
    fly_at(edit voyage, [Throttle.cruise; ticks_per_minute])
  }

  if is_dry { burn_away(edit voyage, "E7") }
  fly_to_end(edit voyage)
  expect why(voyage).count(row => row.ends_with("-1 engine")) == 2
  expect why(voyage).count(row => row.contains("set to full")) == if is_dry { 1 } else { 2 }
}

// The kilograms that the quarter of a minute that she has just flown should cost.
fn Voyage.fair_cost(self) -> F64 {
  F64(@running_engines().size) * match @throttle {
    :slow => 0.25
    :cruise => 0.5
    :full => 1.0
  }
}

// Level and at cruise, the starter ship makes 69 km/h on 4 kg a minute, or 50 on one engine and 2
// kg.
fn Voyage.fuel_to_cruise(self, meters: Int) -> F64 {
  F64(meters) * match @running_engines().size {
    2 => 4.0 * 60.0 / 69_000.0
    1 => 2.0 * 60.0 / 50_000.0
    else => 0.0
  }
}

test "however the throttle is worked and engines stop, she burns what her quarters cost" (
  seed: u64,
) {
  var voyage = calm(shipyard.thirsty_ship(seed)), rng = random.new(seed)
  var costs = Map<EventId, F64>()
  at_launch = voyage.fuel()
  while voyage.ending is none and voyage.tick < 400 {
    engine = rng.choice(voyage.design.places_of(:engine)) else panic("she has no engine")
    match rng.below(40) {
      0..=15 => voyage.set_throttle(Throttle.all[rng.below(Throttle.all.size)])
      16..=17 => stall(edit voyage, grid.name_of(engine))
      18..=25 => voyage.damage[engine] = Damage {}
      26 => voyage = reopened(voyage)
      else => {}
    }

    voyage.advance()
    if voyage.fuel() == 0 { return }
    costs.get_or_insert(voyage.throttle_event, 0.0) += voyage.fair_cost()
    if voyage.tick % ticks_per_minute != 0 { continue }
    expect 0.0 <= costs.values().sum() - F64(at_launch - voyage.fuel()) < 1.0
    for setting, cost in costs {
      expect (cost + F64(voyage.hull.account_of(setting).weight)).abs() < 1.0
    }
  }
}

test "at one setting, each minute takes a whole minute's fuel, and cruise lasts as forecast" (
  seed: u64,
  throttle: Throttle,
) {
  ship = shipyard.thirsty_ship(seed)
  outlook = Forecast.of(ship)
  burn = ship.places_of(:engine).size * throttle.burn
  var voyage = calm(ship)
  voyage.set_throttle(throttle)
  while voyage.ending is none and voyage.damage.all(damage => damage.fire is none) {
    expect voyage.fuel() == max(outlook.fuel - burn * (voyage.tick / ticks_per_minute), 0)
    voyage.advance()
  }

  if throttle is :cruise and voyage.ran_dry() is some(dry) {
    expect dry.tick == outlook.endurance * ticks_per_minute
  }
}

test "if fire takes a tank partway through a minute, its quarters come out of any other" {
  (forward_tank, left) = each((1, 148), (0, 0))
  var voyage = calm(starter_with(2, forward_tank, crates: 5))
  fly_at(edit voyage, [:slow, :cruise, :cruise, :cruise, :slow, :slow])
  burn_away(edit voyage, "E7")
  fly(edit voyage, 2)
  expect voyage.fuel() == left and voyage.unpaid.is_empty()
}

// This goes by how far she really got in each tick.
test "each setting is judged by the fuel and the distance of its own quarters" (seed: u64) {
  var voyage = calm(), rng = random.new(seed), wasted = Map<EventId, F64>()
  for _ in 0..30 * ticks_per_minute {
    if rng.below(5) == 0 {
      voyage.set_throttle(Throttle.all[rng.below(Throttle.all.size)])
    }

    before = voyage.distance
    voyage.advance()
    wasted.get_or_insert(voyage.throttle_event, 0.0) += voyage.fair_cost()
      - voyage.fuel_to_cruise(voyage.distance - before)
    quench_fires(edit voyage)
  }

  // A tick's distance is in whole meters, hence the margin.
  for setting, fuel in wasted {
    :throttle_set(throttle) = voyage.journal.events[setting].what else panic("it's no setting")
    expect (F64(voyage.grams_beyond_cruise(setting, throttle)) / 1000.0 - fuel).abs() < 0.5
  }
}

test "a ship that cast off short of fuel is told so, and by how much" {
  var voyage = calm(starter_with(1, 0, crates: 5), :sound)
  fly_to_end(edit voyage)
  expect voyage.ending == :adrift and voyage.tick / ticks_per_minute == 97
  expect why(voyage) == ["0:00 She cast off short of fuel for the trip. -510 kg fuel"]

  // She has drifted 5 km nearer since then.
  expect inquest_text(voyage).contains(
    "She cast off with 150 kg of fuel. The hangar gave fuel for 0:38 against a trip of 2:45. The fuel ran out at 0:38, with 118 km to go."
  )
}

test "full throttle is blamed for what it burned beyond cruise" {
  var voyage = calm(starter_with(1, 0, crates: 5), :sound)
  voyage.set_throttle(:full)
  fly_to_end(edit voyage)

  // She makes 85 km/h and not 68, so cruise would have needed 94 kg of her 150.
  expect why(voyage) == [
    "0:00 She cast off short of fuel for the trip. -510 kg fuel",
    "0:00 The engines were set to full. -56 kg fuel",
  ]
}

test "fuel that steep flying wasted is traced back to what tipped her" {
  var voyage = calm(starter_with(3, 3), :banks)
  fly(edit voyage, 20 * ticks_per_minute)
  tear(edit voyage, "B3", :hail)
  fly_to_end(edit voyage)
  expect inquest_text(voyage).contains("fuel for 3:45 against a trip of 3:45")

  // She flew 206 km on her 900 kg. Level, at 69 km/h, that would have taken about 718.
  expect why(voyage) == [
    "0:20 Flew into hail.",
    "0:20 └ Hail tore the cell at B3.",
    "3:41 └ She flew steeply, at worst 13.5° tail down. -180 kg fuel",
  ]
}

test "each tank that burned away is blamed for its fuel, and cruising isn't" {
  var voyage = calm(route: :sound)
  fly(edit voyage, 10 * ticks_per_minute)
  for tank in ["E7", "E8"] { burn_away(edit voyage, tank) }
  voyage.hull.change(grid.named("D7"), launch_event, load => load.frame += 1400)  // Keep her low.
  fly_to_end(edit voyage)
  expect why(voyage) == [
    "0:10 Flew into a thunderstorm.",
    "0:10 └ Lightning set fire to the fuel tank at E7.",
    "0:10 └ The fuel tank at E7 burned away. -730 kg fuel",
    "0:10 └ Lightning set fire to the fuel tank at E8.",
    "0:10 └ The fuel tank at E8 burned away. -730 kg fuel",
  ]
  expect inquest_text(voyage).contains("The fuel ran out at 0:10, with 149 km to go.")
}

test "a ship that drifts with fuel aboard is only told of her engines" {
  var voyage = with_stopped_engines(starter_with(1, 0, crates: 5))
  fly_to_end(edit voyage)
  expect inquest_screen(voyage).has("She had 150 kg of fuel left.")
  expect why(voyage) == [
    "0:00 Flew into freezing fog.",
    "0:00 └ Ice began to build up on the hull.",
    "0:00 └ The engine at E6 iced up and stopped. -1 engine",
    "0:00 └ The engine at E9 iced up and stopped. -1 engine",
  ]
}

test "an endless trip comes first, with no figure" {
  // No ship that may launch is too slow for today's winds, so this one has no engines.
  var ship = starter_with(1, 0, crates: 5)
  for engine in ship.places_of(:engine) { ship.fit(engine, :ballast) }
  var voyage = calm(ship, :sound)
  burn_away(edit voyage, "E7")
  fly_to_end(edit voyage)
  expect inquest_text(voyage).contains("against an endless trip.")
  expect why(voyage)[0] == "0:00 She cast off short of fuel, for a trip that was endless."
  expect why(voyage).last() == "0:00 └ The fuel tank at E7 burned away. -150 kg fuel"
}

test "if nothing wasted her fuel, she had too little to spare" {
  var voyage = calm(starter_with(3, 3, crates: 5), :banks)
  voyage.legs.extend([Weather.clear, Weather.clear, Weather.clear])  // It's further than forecast.

  // Slow saves fuel, so it isn't blamed, and nor is the return to cruise.
  voyage.set_throttle(:slow)
  fly(edit voyage, 10 * ticks_per_minute)
  voyage.set_throttle(:cruise)
  fly_to_end(edit voyage)
  expect why(voyage) == ["0:00 She cast off with too little fuel to spare."]
}

test "a storm is ranked by all the fuel that it cost, and its largest loss comes first" {
  var voyage = calm(starter_with(1, 4, crates: 5), :banks)
  voyage.set_throttle(:full)
  fly(edit voyage, 5 * ticks_per_minute)
  for tank in ["E7", "E8"] { burn_away(edit voyage, tank) }
  fly_to_end(edit voyage)
  expect why(voyage).filter(row => row.ends_with("kg fuel")) == [
    "0:05 └ The fuel tank at E8 burned away. -560 kg fuel",
    "0:05 └ The fuel tank at E7 burned away. -150 kg fuel",
    "0:00 She cast off short of fuel for the trip. -182 kg fuel",
    "0:00 The engines were set to full. -14 kg fuel",
  ]
}

test "steep flying is traced to what tipped her at her steepest, and not to what came later" {
  var voyage = calm(starter_with(1, 1, crates: 5), :sound)
  glaze(edit voyage, "B12", begin_icing(edit voyage), 600)
  fly(edit voyage, 60)
  _ = voyage.chip_ice(grid.named("B12"))

  // A vent tips her less, for far longer. Then a tear tips her more, but the fuel has gone.
  carry_out(edit voyage, order(:vent, "B3"))
  while voyage.fuel() > 0 { voyage.advance() }
  tear(edit voyage, "B3")
  fly_to_end(edit voyage)
  expect why(voyage)[1..] == [
    "0:00 Flew into freezing fog.",
    "0:00 └ Ice began to build up on the hull.",
    "0:13 └ She flew steeply, at worst 9.5° nose down. -19 kg fuel",
  ]
}

test "flying no more steeply than she cast off isn't blamed" {
  var ship = starter_with(1, 1, crates: 5)
  ship.change_fill(grid.named("D11"), -1)
  var voyage = calm(ship, :sound)
  expect voyage.pitch > 20
  carry_out(edit voyage, shift("D5", "D10"))
  fly_to_end(edit voyage)
  expect why(voyage) == ["0:00 She cast off short of fuel for the trip. -400 kg fuel"]
}

test "fuel that's burned from one end tips her, and cruising still has no line" {
  var ship = Design.starter()
  for tank in ship.places_of(:fuel) { ship.fit(tank, :ballast) }
  ship.fit(grid.named("D4"), :fuel)
  ship.change_fill(grid.named("D11"), -1)
  expect forecast.fault_in(ship) is none
  var voyage = calm(ship, :banks)
  fly_to_end(edit voyage)
  expect why(voyage)[1..]
    == ["3:07 Burning fuel tipped her to 11.0° nose down, and she lost speed. -73 kg fuel"]
}

test "fuel that's burned from one end is said to have tipped her at any throttle" {
  var ship = Design.starter()
  for tank in ship.places_of(:fuel) { ship.fit(tank, :ballast) }
  ship.fit(grid.named("D4"), :fuel)
  ship.change_fill(grid.named("D11"), -1)
  var voyage = calm(ship, :maelstrom)
  voyage.set_throttle(:slow)
  fly_to_end(edit voyage)
  expect why(voyage).last() is some(row) and row.contains("Burning fuel tipped her")
}

test "burning fuel isn't said to have tipped a ship that many small vents tipped" {
  var voyage = calm(starter_with(3, 3), :banks)
  for _ in 0..8 {
    for cell in ["A5", "C5"] { carry_out(edit voyage, order(:vent, cell)) }
  }

  for who, cabin in forecast.berths(voyage.design) { voyage.move_hand(who, cabin) }
  fly_to_end(edit voyage)
  unsteadiness = voyage.hull.trim_due_to(voyage.throttle_event)
  for id, event in voyage.journal.events {
    if event.what is :vented(_, _, _) { expect voyage.hull.trim_due_to(id) < unsteadiness }
  }

  [vent, steep] = why(voyage) else panic("there aren't two lines")
  expect vent.contains("vent 75 kg of lift") and steep.contains("└ She flew steeply")
}

test "the throttle isn't said to have tipped a ship that many small vents tipped" {
  var voyage = calm(starter_with(3, 3, crates: 5), :maelstrom)
  voyage.set_throttle(:slow)
  for _ in 0..8 {
    for cell in ["A5", "C5"] { carry_out(edit voyage, order(:vent, cell)) }
  }

  for who, cabin in forecast.berths(voyage.design) { voyage.move_hand(who, cabin) }
  fly_to_end(edit voyage)
  [_, vent, steep] = why(voyage) else panic("there aren't three lines")
  expect vent.contains("vent 75 kg of lift") and steep.contains("└ She flew steeply")
}

test "a cell that split as the fuel burned off is traced back to the climb, and no further" {
  var voyage = calm(starter_with(3, 3), :maelstrom)
  while voyage.damage.all(damage => damage.leak is none) { voyage.advance() }
  fly_to_end(edit voyage)
  expect why(voyage)[1..] == [
    "1:51 She rose past 2,000 m, where the gas swells.",
    "1:57 └ Swelling gas tore the cell at A11.",
    "3:44 └ She flew steeply, at worst 19.2° nose down. -129 kg fuel",
  ]
}

test "stopped engines are only blamed if they stopped before the fuel went" {
  is_stopped_first = each(true, false)
  var voyage = calm(starter_with(5, 0, crates: 5), :sound)
  if not is_stopped_first { burn_away(edit voyage, "E7") }
  fly(edit voyage, 10)
  stall_engines(edit voyage)
  fly(edit voyage, 10)
  if is_stopped_first { burn_away(edit voyage, "E7") }
  voyage.hull.change(grid.named("D7"), launch_event, load => load.frame += 700)  // Keep her low.
  fly_to_end(edit voyage)
  expect why(voyage)[2].contains("The fuel tank at E7 burned away.")
  expect why(voyage).count(row => row.ends_with("-1 engine"))
    == if is_stopped_first { 2 } else { 0 }
}

test "an engine that was already stopped isn't blamed if the other ran until the fuel went" {
  var voyage = calm(starter_with(1, 0, crates: 5), :sound)
  stall(edit voyage, "E6")
  while voyage.fuel() > 0 { voyage.advance() }
  stall(edit voyage, "E9")
  fly_to_end(edit voyage)
  expect voyage.ending == :adrift and not inquest_text(voyage).contains("-1 engine")
}

// This goes by how far she really got in each tick, and knows nothing of why she was slow.
test "the fuel that's blamed is the fuel that didn't carry her anywhere" (
  seed: u64,
  is_restless: Bool,
) {
  var rng = random.new(seed)
  fill = rng.between(1, 3)
  var voyage = calm(starter_with(fill, fill, crates: 5), :maelstrom), needed = 0.0
  while voyage.ending is none {
    if voyage.tick % ticks_per_minute == 0 {
      match rng.below(40) {
        0 => voyage.set_throttle(:full)
        1..=3 => voyage.set_throttle(:cruise)
        4 => voyage.tear_one_of(voyage.design.places(), :gust, brush_with(edit voyage, :gale))
        else => {}
      }
    }

    if is_restless {
      voyage.set_throttle(if rng.below(4) == 0 { :full } else { :cruise })
    }

    before = voyage.distance
    voyage.advance()
    needed += voyage.fuel_to_cruise(voyage.distance - before)
  }

  if voyage.ending != :adrift or voyage.fuel() > 0 { return }
  blamed = inquest.findings(voyage).sum(finding => {
    if finding.harm is some(:fuel_lost(fuel)) { fuel } else { 0 }
  })

  // The hangar said 6:46, which takes 1,624 kg. So she was short by that less what she had, and
  // what she had was either needed or wasted. Fuel is drawn by the minute, hence the margin.
  expect (F64(blamed) - (1624.0 - needed)).abs() <= 8.0
}

// Her tanks are amidships, so no amount of burning would put her out of trim by itself.
test "whatever the throttle, fuel from amidships is never what tipped her" (
  seed: u64,
  first: Throttle,
  is_aft: Bool,
) {
  var voyage = calm(), rng = random.new(seed)
  cells = if is_aft { ["A5", "C5", "A6"] } else { ["A10", "C10", "A9"] }
  voyage.set_throttle(first)

  // A fire could unbalance her tanks, so the test ends at one.
  while voyage.ending is none and voyage.damage.all(damage => damage.fire is none) {
    if voyage.waste.steepest?.tipper is some(id) {
      expect voyage.journal.events[id].what is not :throttle_set(_)
    }

    if rng.below(1000) == 0 {
      voyage.set_throttle(Throttle.all[rng.below(Throttle.all.size)])
    }

    if rng.below(60) == 0 {
      _ = voyage.give(order(:vent, cells[rng.below(3)])) catch _ {}
    }

    voyage.advance()
  }
}

// What's blamed when she's lost adrift. culprits.tests has what steep flying is traced back to.
import ./grid
import ./screen/player { depths, inquest_screen, inquest_text, why }
import ./shipyard { starter_with }
import ./voyage {
  burn_a_quarter_in, burn_away, calm, carry_out, change_load, fly, fly_at, fly_to_end, lengthen,
  order, overheat, quench_fires, set_alight, shift, stage, stall, stall_engines, story,
  ticks_per_minute, with_stopped_engines,
}

// Casting off short

test "a ship that cast off short of fuel is told so, and by how much" {
  var voyage = calm(starter_with(1, 0, crates: 5), :sound)
  fly_to_end(edit voyage)
  expect voyage.ending == :adrift and voyage.tick / ticks_per_minute == 97
  expect why(voyage) == ["0:00 She cast off short of fuel for the trip. -510 kg fuel"]

  // She has drifted 5 km nearer since then.
  expect inquest_text(voyage).contains(
    "She cast off with 150 kg of fuel. The hangar gave fuel for 0:38 against a trip of 2:45. The fuel ran out at 0:38, with 118 km to go."
  )
}

test "an endless trip comes first, with no figure" {
  // No ship that may launch is too slow for today's winds, so this one has no engines.
  var ship = starter_with(1, 0, crates: 5)
  for engine in ship.places_of(:engine) { ship.fit(engine, :ballast) }
  var voyage = calm(ship, :sound)
  burn_away(edit voyage, "E7")
  fly_to_end(edit voyage)
  expect inquest_text(voyage).contains("against an endless trip.")
  expect why(voyage)[0] == "0:00 She cast off short of fuel, for a trip that was endless."
  expect why(voyage).last() == "0:00 └ The fuel tank at E7 burned away. -150 kg fuel"
}

test "if nothing wasted her fuel, she had too little to spare" {
  var voyage = calm(starter_with(3, 3, crates: 5), :banks)
  lengthen(edit voyage, legs: 3)  // It's further than forecast.

  // Slow saves fuel, so it isn't blamed, and nor is the return to cruise.
  voyage.set_throttle(:slow)
  fly(edit voyage, 10 * ticks_per_minute)
  voyage.set_throttle(:cruise)
  fly_to_end(edit voyage)
  expect why(voyage) == ["0:00 She cast off with too little fuel to spare."]
}

// The throttle

test "full throttle is blamed for what it burned beyond cruise" {
  var voyage = calm(starter_with(1, 0, crates: 5), :sound)
  voyage.set_throttle(:full)
  fly_to_end(edit voyage)

  // She makes 85 km/h and not 68, so cruise would have needed 94 kg of her 150.
  expect why(voyage) == [
    "0:00 She cast off short of fuel for the trip. -510 kg fuel",
    "0:00 The engines were set to full. -56 kg fuel",
  ]
}

test "a setting that was never in force as a minute ended is still blamed for its own quarters" {
  var voyage = calm(starter_with(1, 0, crates: 5), :sound)
  while voyage.fuel() > 0 { fly_at(edit voyage, [:full, :full, :full, :slow]) }
  fly_to_end(edit voyage)

  // Each spell at full took 6 kg at 85 km/h, for which cruise would have needed 3.75 kg at 68.
  // There were 23 of those, and the last had half a kilogram to burn.
  expect why(voyage)[1..]
    == ["0:00 You had the engines set to full 24 times, from 0:00 to 0:23. -52 kg fuel"]
}

test "bursts of full throttle that each waste under a kilogram are still blamed for it all" {
  var voyage = calm(starter_with(3, 3, crates: 5), :banks)
  lengthen(edit voyage, legs: 1)  // It's further than forecast, but cruise would get her there.
  while voyage.ending is none {
    fly_at(edit voyage, [if voyage.tick % ticks_per_minute == 0 { :full } else { :cruise }])
    quench_fires(edit voyage)
  }

  // There were 180 bursts, and each wasted three quarters of a kilogram.
  expect why(voyage)
    == ["0:00 You had the engines set to full 180 times, from 0:00 to 2:59. -135 kg fuel"]
}

// Flies a minute at full and a minute at cruise, so many times over.
fn Voyage.fly_in_bursts(edit self, count: Int) {
  for _ in 0..count {
    fly_at(edit self, [Throttle.full; ticks_per_minute])
    fly_at(edit self, [Throttle.cruise; ticks_per_minute])
  }
}

test "the spells at one setting share a line, and the whole log still lists each" {
  var voyage = calm(starter_with(1, 0, crates: 5), :sound)
  voyage.fly_in_bursts(7)
  fly_to_end(edit voyage)
  expect why(voyage) == [
    "0:00 She cast off short of fuel for the trip. -510 kg fuel",
    "0:00 You had the engines set to full 7 times, from 0:00 to 0:12. -21 kg fuel",
  ]
  expect story(voyage).count(line => line == "The engines were set to full.") == 7
}

test "spells are ranked by their total, above a loss that's larger than any one of them" {
  var voyage = calm(starter_with(1, 0, crates: 5), :sound)
  voyage.fly_in_bursts(12)
  burn_away(edit voyage, "E7")
  fly_to_end(edit voyage)
  expect why(voyage).filter(row => row.ends_with("kg fuel"))[1..] == [
    "0:00 You had the engines set to full 12 times, from 0:00 to 0:22. -36 kg fuel",
    "0:24 └ The fuel tank at E7 burned away. -6 kg fuel",
  ]
}

test "each setting has its own line, which leaves out a spell that saved fuel" {
  var voyage = calm(starter_with(1, 0, crates: 5), :sound)
  fly_at(edit voyage, [Throttle.slow; ticks_per_minute])
  voyage.fly_in_bursts(2)

  // Hanging this steeply in a gale, she makes little headway at slow.
  for _ in 0..3 {
    for throttle in [Throttle.slow, :cruise] {
      voyage.set_throttle(throttle)
      burn_a_quarter_in(edit voyage, :gale, pitch: 299)
    }
  }

  fly_to_end(edit voyage)
  expect why(voyage).filter(row => row.contains("engines")) == [
    "0:01 You had the engines set to full 2 times, from 0:01 to 0:03. -6 kg fuel",
    "0:05 You had the engines set to slow 3 times, from 0:05 to 0:06. -1 kg fuel",
  ]
}

test "a setting whose spells wasted less than a kilogram in all has no line" {
  var voyage = calm(starter_with(1, 0, crates: 5), :sound)
  fly_at(edit voyage, [:full, :cruise])
  fly_to_end(edit voyage)
  expect why(voyage) == ["0:00 She cast off short of fuel for the trip. -510 kg fuel"]
}

test "spells that set her engines alight only share a line if she ran dry" {
  is_dry = each(true, false)
  var voyage = calm(starter_with(1, 0, crates: 5), :sound)
  for engine in ["E6", "E9"] {
    fly_at(edit voyage, [Throttle.full; ticks_per_minute])
    overheat(edit voyage, engine)
    burn_away(edit voyage, engine)
    fly_at(edit voyage, [Throttle.cruise; ticks_per_minute])
  }

  if is_dry { burn_away(edit voyage, "E7") }
  fly_to_end(edit voyage)
  expect why(voyage).count(row => row.ends_with("-1 engine")) == 2
  expect why(voyage).count(row => row.contains("set to full")) == if is_dry { 1 } else { 2 }
}

// Steep flying

test "flying no more steeply than she cast off isn't blamed" {
  var ship = starter_with(1, 1, crates: 5)
  ship.change_fill(grid.named("D11"), -1)
  var voyage = calm(ship, :sound)
  expect voyage.pitch > 20
  carry_out(edit voyage, shift("D5", "D10"))
  fly_to_end(edit voyage)
  expect why(voyage) == ["0:00 She cast off short of fuel for the trip. -400 kg fuel"]
}

test "a cell that split as the fuel burned off is traced back to the climb, and no further" {
  var voyage = calm(starter_with(3, 3), :maelstrom)
  while voyage.damage.all(damage => damage.leak is none) { voyage.advance() }
  fly_to_end(edit voyage)
  expect why(voyage)[1..] == [
    "1:51 She rose past 2,000 m, where the gas swells.",
    "1:57 └ Swelling gas tore the cell at A11.",
    "3:44 └ She flew steeply, at worst 19.2° nose down. -129 kg fuel",
  ]
}

// Fire and draining

test "each tank that burned away is blamed for its fuel, and cruising isn't" {
  var voyage = calm(route: :sound)
  fly(edit voyage, 10 * ticks_per_minute)
  for tank in ["E7", "E8"] { burn_away(edit voyage, tank) }
  change_load(edit voyage, "D7", launch_event, load => load.frame += 1400)  // Keep her low.
  fly_to_end(edit voyage)
  expect why(voyage) == [
    "0:10 Flew into a thunderstorm.",
    "0:10 └ Lightning set fire to the fuel tank at E7.",
    "0:10 └ The fuel tank at E7 burned away. -730 kg fuel",
    "0:10 └ Lightning set fire to the fuel tank at E8.",
    "0:10 └ The fuel tank at E8 burned away. -730 kg fuel",
  ]
  expect inquest_text(voyage).contains("The fuel ran out at 0:10, with 149 km to go.")
}

test "a storm is ranked by all the fuel that it cost, and its largest loss comes first" {
  var voyage = calm(starter_with(1, 4, crates: 5), :banks)
  voyage.set_throttle(:full)
  fly(edit voyage, 5 * ticks_per_minute)
  for tank in ["E7", "E8"] { burn_away(edit voyage, tank) }
  fly_to_end(edit voyage)
  expect why(voyage).filter(row => row.ends_with("kg fuel")) == [
    "0:05 └ The fuel tank at E8 burned away. -560 kg fuel",
    "0:05 └ The fuel tank at E7 burned away. -150 kg fuel",
    "0:00 She cast off short of fuel for the trip. -182 kg fuel",
    "0:00 The engines were set to full. -14 kg fuel",
  ]
}

test "a ship that was drained until she couldn't get there is told so, in one line" {
  var voyage = calm(starter_with(3, 3, crates: 5), :sound)
  for tank in ["E7", "E8", "E7", "E8"] { carry_out(edit voyage, order(:drain, tank)) }
  fly_to_end(edit voyage)
  expect voyage.ending == :adrift
  expect why(voyage) == ["0:01 You had fuel drained 4 times, from 0:01 to 0:04. -600 kg fuel"]
  expect inquest_text(voyage).contains("The fuel ran out at 1:15")
}

test "draining is ranked by its total among the other reasons that she ran dry" {
  // The engines have had 2 kg from E8 by the time that it's drained.
  short = "0:00 She cast off short of fuel for the trip. -210 kg fuel"
  (tanks, rows) = each(
    ("E7", "{short}\n0:01 You had Ada drain 150 kg of fuel from E7. -150 kg fuel"),
    ("E7 E8", "0:01 You had fuel drained 2 times, from 0:01 to 0:02. -298 kg fuel\n{short}"),
  )

  var voyage = calm(starter_with(2, 1, crates: 5), :sound)
  for tank in tanks.words() { carry_out(edit voyage, order(:drain, tank)) }
  fly_to_end(edit voyage)
  expect why(voyage).join("\n") == rows
}

test "fuel that's drained from a burning tank isn't blamed on the fire as well" {
  var voyage = calm(starter_with(3, 0, crates: 5), :sound)
  set_alight(edit voyage, "E7")
  stage(edit voyage, :drain, ["E7"], 2)
  burn_away(edit voyage, "E7")
  fly_to_end(edit voyage)
  expect why(voyage).filter(row => row.ends_with("kg fuel")) == [
    "0:01 You had fuel drained 2 times, from 0:01 to 0:02. -300 kg fuel",
    "0:00 She cast off short of fuel for the trip. -222 kg fuel",
    "0:02 └ The fuel tank at E7 burned away. -150 kg fuel",
  ]
}

// Stopped engines

test "drifting with fuel aboard is put down to what stopped each engine" {
  var iced = with_stopped_engines()
  fly_to_end(edit iced)
  expect why(iced) == [
    "0:00 Flew into freezing fog.",
    "0:00 └ Ice began to build up on the hull.",
    "0:00 └ The engine at E6 iced up and stopped. -1 engine",
    "0:00 └ The engine at E9 iced up and stopped. -1 engine",
  ]
  expect depths(iced) == [0, 1, 2, 2]
}

test "a ship that drifts with fuel aboard is only told of her engines" {
  var voyage = with_stopped_engines(starter_with(1, 0, crates: 5))
  fly_to_end(edit voyage)
  expect inquest_screen(voyage).has("She had 150 kg of fuel left.")
  expect why(voyage) == [
    "0:00 Flew into freezing fog.",
    "0:00 └ Ice began to build up on the hull.",
    "0:00 └ The engine at E6 iced up and stopped. -1 engine",
    "0:00 └ The engine at E9 iced up and stopped. -1 engine",
  ]
}

test "stopped engines are only blamed if they stopped before the fuel went" {
  is_stopped_first = each(true, false)
  var voyage = calm(starter_with(5, 0, crates: 5), :sound)
  if not is_stopped_first { burn_away(edit voyage, "E7") }
  fly(edit voyage, 10)
  stall_engines(edit voyage)
  fly(edit voyage, 10)
  if is_stopped_first { burn_away(edit voyage, "E7") }
  change_load(edit voyage, "D7", launch_event, load => load.frame += 700)  // Keep her low.
  fly_to_end(edit voyage)
  expect why(voyage)[2].contains("The fuel tank at E7 burned away.")
  expect why(voyage).count(row => row.ends_with("-1 engine"))
    == if is_stopped_first { 2 } else { 0 }
}

test "an engine that was already stopped isn't blamed if the other ran until the fuel went" {
  var voyage = calm(starter_with(1, 0, crates: 5), :sound)
  stall(edit voyage, "E6")
  while voyage.fuel() > 0 { voyage.advance() }
  stall(edit voyage, "E9")
  fly_to_end(edit voyage)
  expect voyage.ending == :adrift and not inquest_text(voyage).contains("-1 engine")
}

test "if her engines had all stopped, draining is only blamed if it left her dry, and they are too" {
  drains = each(1, 2)
  var voyage = with_stopped_engines(starter_with(2, 0, crates: 5))
  for _ in 0..drains { carry_out(edit voyage, order(:drain, "E7")) }
  fly_to_end(edit voyage)
  expect why(voyage).count(row => row.ends_with("-1 engine")) == 2
  expect why(voyage).find_where(row => row.contains("drain")) == if drains == 2 { 1 } else { none }
}

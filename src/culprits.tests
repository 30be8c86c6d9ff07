// Which event is named for a climb, and for steep flying.
import ./screen/player { inquest_text, why }
import ./shipyard { racked_starter, starter_with }

// A climb

test "dropping too much water sends her up until her cells split" {
  var voyage = calm()

  // After an hour, she has burned more fuel than any one of the drops weighs.
  fly(edit voyage, each(0, 60 * ticks_per_minute))
  for _ in 0..4 {
    for tank in ["D4", "D11"] { _ = voyage.give(order(:drop_water, tank)) }
    fly(edit voyage, 20)
  }

  while voyage.damage.all(damage => damage.leak is none) { voyage.advance() }
  chain = chain_to(voyage, what => what is :torn(_, :pressure))
  expect chain.size == 3 and chain[1].contains("past 2,000 m") and chain[2].contains("drop 200 kg")
}

test "water and crates that are thrown overboard count together toward a climb" {
  var voyage = calm()

  // She burns 280 kg, which is more than either and less than both.
  fly(edit voyage, 70 * ticks_per_minute)
  carry_out(edit voyage, order(:jettison, "D5"))
  carry_out(edit voyage, order(:drop_water, "D11"))
  set_altitude(edit voyage, 2100)
  fly(edit voyage, 1)
  expect chain_to(voyage, what => what is :rose_too_high)[1].contains("drop 200 kg of water")
}

test "draining counts with the water toward a climb, and not with the fuel that's burned" {
  (minutes, drains, drops, cause) = each(
    (70, 1, 0, "set to cruise"),
    (70, 2, 0, "drain 150 kg"),
    (70, 1, 1, "drop 200 kg"),
    (20, 1, 1, "drop 200 kg"),
  )

  var voyage = calm()
  fly(edit voyage, minutes * ticks_per_minute)
  stage(edit voyage, :drain, ["E7"], drains)
  stage(edit voyage, :drop_water, ["D11"], drops)
  set_altitude(edit voyage, 2100)
  fly(edit voyage, 1)
  expect chain_to(voyage, what => what is :rose_too_high)[1].contains(cause)
}

test "a climb is put down to a top-up, if top-ups lightened her most" {
  (drops, cause) = each((0, "top up the cell"), (3, "top up the cell"), (5, "drop 200 kg"))
  var voyage = calm(racked_starter([("A7", 2), ("A8", 2), ("D4", 1), ("D11", max(drops, 1))]))
  stage(edit voyage, :top_up, ["A7", "A8"], 2)
  if drops == 0 { expect voyage.settling_height() == 2193 }
  stage(edit voyage, :drop_water, ["D11"], drops)

  // By then she has burned more fuel than any one top-up lifts.
  change_load(edit voyage, "E7", voyage.throttle_event, load => load.fuel -= 250)
  set_altitude(edit voyage, 2001)
  fly(edit voyage, 1)
  expect chain_to(voyage, what => what is :rose_too_high)[1].contains(cause)
}

// Steep flying

test "fuel that steep flying wasted is traced back to what tipped her" {
  var voyage = calm(starter_with(3, 3), :banks)
  fly(edit voyage, 20 * ticks_per_minute)
  tear(edit voyage, "B3", :hail)
  fly_to_end(edit voyage)
  expect inquest_text(voyage).contains("fuel for 3:45 against a trip of 3:45")

  // She flew 206 km on her 900 kg. Level, at 69 km/h, that would have taken about 718.
  expect why(voyage) == [
    "0:20 Flew into hail.",
    "0:20 └ Hail tore the cell at B3.",
    "3:41 └ She flew steeply, at worst 13.5° tail down. -180 kg fuel",
  ]
}

test "steep flying is traced to what tipped her at her steepest, and not to what came later" {
  var voyage = calm(starter_with(1, 1, crates: 5), :sound)
  glaze(edit voyage, "B12", begin_icing(edit voyage), 600)
  fly(edit voyage, 60)
  _ = voyage.chip_ice(grid.named("B12"))

  // A vent tips her less, for far longer. Then a tear tips her more, but the fuel has gone.
  carry_out(edit voyage, order(:vent, "B3"))
  while voyage.fuel() > 0 { voyage.advance() }
  tear(edit voyage, "B3")
  fly_to_end(edit voyage)
  expect why(voyage)[1..] == [
    "0:00 Flew into freezing fog.",
    "0:00 └ Ice began to build up on the hull.",
    "0:13 └ She flew steeply, at worst 9.5° nose down. -19 kg fuel",
  ]
}

test "steep flying is traced back to the draining that tipped her" {
  var ship = starter_with(5, 5, crates: 5)
  for tank in ["D4", "D11"] { ship.fit(grid.named(tank), :fuel) }
  for tank in ["E7", "E8"] { ship.fit(grid.named(tank), :ballast) }
  var voyage = calm(ship, :maelstrom)
  stage(edit voyage, :drain, ["D4"], 4)
  fly_to_end(edit voyage)
  expect why(voyage) == [
    "0:01 You had fuel drained 4 times, from 0:01 to 0:04. -600 kg fuel",
    "0:14 └ She flew steeply, at worst 7.1° nose down. -44 kg fuel",
    "0:00 She cast off short of fuel for the trip. -124 kg fuel",
  ]
}

test "fuel that's burned from one end tips her, and cruising still has no line" {
  var ship = Design.starter()
  for tank in ship.places_of(:fuel) { ship.fit(tank, :ballast) }
  ship.fit(grid.named("D4"), :fuel)
  ship.change_fill(grid.named("D11"), -1)
  expect forecast.fault_in(ship) is none
  var voyage = calm(ship, :banks)
  fly_to_end(edit voyage)
  expect why(voyage)[1..]
    == ["3:07 Burning fuel tipped her to 11.0° nose down, and she lost speed. -73 kg fuel"]
}

test "fuel that's burned from one end is said to have tipped her at any throttle" {
  var ship = Design.starter()
  for tank in ship.places_of(:fuel) { ship.fit(tank, :ballast) }
  ship.fit(grid.named("D4"), :fuel)
  ship.change_fill(grid.named("D11"), -1)
  var voyage = calm(ship, :maelstrom)
  voyage.set_throttle(:slow)
  fly_to_end(edit voyage)
  expect why(voyage).last() is some(row) and row.contains("Burning fuel tipped her")
}

test "burning fuel isn't said to have tipped a ship that many small vents tipped" {
  var voyage = calm(starter_with(3, 3), :banks)
  for _ in 0..8 {
    for cell in ["A5", "C5"] { carry_out(edit voyage, order(:vent, cell)) }
  }

  for who, cabin in forecast.berths(voyage.design) { voyage.move_hand(who, cabin) }
  fly_to_end(edit voyage)
  unsteadiness = voyage.hull.trim_due_to(voyage.throttle_event)
  for id, event in voyage.journal.events {
    if event.what is :vented(_, _, _) { expect voyage.hull.trim_due_to(id) < unsteadiness }
  }

  [vent, steep] = why(voyage) else panic("there aren't two lines")
  expect vent.contains("vent 75 kg of lift") and steep.contains("└ She flew steeply")
}

test "the throttle isn't said to have tipped a ship that many small vents tipped" {
  var voyage = calm(starter_with(3, 3, crates: 5), :maelstrom)
  voyage.set_throttle(:slow)
  for _ in 0..8 {
    for cell in ["A5", "C5"] { carry_out(edit voyage, order(:vent, cell)) }
  }

  for who, cabin in forecast.berths(voyage.design) { voyage.move_hand(who, cabin) }
  fly_to_end(edit voyage)
  [_, vent, steep] = why(voyage) else panic("there aren't three lines")
  expect vent.contains("vent 75 kg of lift") and steep.contains("└ She flew steeply")
}

// Her tanks are amidships, so no amount of burning would put her out of trim by itself.
test "whatever the throttle, fuel from amidships is never what tipped her" (
  seed: u64,
  first: Throttle,
  is_aft: Bool,
) {
  var voyage = calm(), rng = random.new(seed)
  cells = if is_aft { ["A5", "C5", "A6"] } else { ["A10", "C10", "A9"] }
  voyage.set_throttle(first)

  // A fire could unbalance her tanks, so the test ends at one.
  while voyage.ending is none and voyage.damage.all(damage => damage.fire is none) {
    if voyage.waste.steepest?.tipper is some(id) {
      expect voyage.journal.events[id].what is not :throttle_set(_)
    }

    if rng.below(1000) == 0 {
      voyage.set_throttle(Throttle.all[rng.below(Throttle.all.size)])
    }

    if rng.below(60) == 0 {
      _ = voyage.give(order(:vent, cells[rng.below(3)])) catch _ {}
    }

    voyage.advance()
  }
}

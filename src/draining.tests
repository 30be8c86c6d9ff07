// Fuel that's drained overboard.
import ./mate { Command }
import ./screen/player { answer_to, flight_screen, inquest_text, no_fuel, picked_by, why }
import ./shipyard { starter_with, with_a_third_tank }

fn Voyage.drains(self) -> List<Text> { story(self).filter(line => line.contains(" drain ")) }

test "draining takes a minute beside the tank, and only then does the fuel go" {
  var voyage = with_stopped_engines()
  expect voyage.give(order(:drain, "E7")) == Assignment { who: 0, ticks: 0 }
  fly(edit voyage, 3)
  expect voyage.fuel() == 1500 and voyage.drains() == []
  fly(edit voyage, 1)
  expect load(voyage, "E7").fuel == 600 and load(voyage, "E8").fuel == 750
  expect voyage.drains() == ["You had Ada drain 150 kg of fuel from E7."]

  // She hangs just like a ship that cast off without that fuel.
  expect voyage.hull.balance == Forecast.of(starter_with(4, 5)).balance
}

test "hands who share a tank drain no more than it holds when their work ends" {
  var voyage = calm(starter_with(2, 0, crates: 5))
  fly(edit voyage, ticks_per_minute)
  for _ in 0..3 { _ = voyage.give(order(:drain, "E7")) }
  finish_work(edit voyage)
  expect voyage.drains()
    == ["You had Ada drain 150 kg of fuel from E7.", "You had Bram drain 146 kg of fuel from E7."]
  expect voyage.give(order(:drain, "E7")) fails Refusal.nothing_to_do
}

test "a tank that's alight can be drained, and goes on burning" {
  var voyage = calm(starter_with(1, 5))
  set_alight(edit voyage, "E7")
  carry_out(edit voyage, order(:drain, "E7"))
  expect voyage.drains() == ["You had Ada drain 150 kg of fuel from E7."]
  expect load(voyage, "E7").fuel == 0 and voyage.damage[grid.named("E7")].fire?.age == 4
}

test "nothing is drained from a tank that burns away first" {
  var voyage = calm()
  _ = voyage.give(order(:drain, "E7"))
  fly(edit voyage, 3)
  burn_away(edit voyage, "E7")
  fly(edit voyage, 1)
  expect voyage.drains() == [] and voyage.crew.all(hand => hand.task is none)
}

test "draining the last of the fuel stops her engines at once, and the log says why" {
  var voyage = calm(starter_with(1, 0, crates: 5))
  fly(edit voyage, each(0..ticks_per_minute))
  left = if voyage.tick == 0 { 150 } else { 146 }  // A later order lets one minute be paid for.
  _ = voyage.give(order(:drain, "E7"))
  fly(edit voyage, 3)
  dry = Dry { tick: voyage.tick + 1, distance_left: voyage.length() - voyage.distance }
  fly(edit voyage, 1)
  expect voyage.airspeed() == 0
  expect chain_to(voyage, what => what is :fuel_ran_out)
    == ["The last of the fuel is gone.", "You had Ada drain {left} kg of fuel from E7."]

  fly_to_end(edit voyage)
  expect voyage.ending == :adrift and voyage.ran_dry() == dry
  expect story(voyage).count(line => line == "The last of the fuel is gone.") == 1
}

test "a voyage that's saved at any point in draining a tank carries on just as it would have" {
  (ship, left) = each((Design.starter(), 1500 - 150 - 12), (starter_with(1, 0, crates: 5), 0))
  var voyage = calm(ship)
  fly(edit voyage, 1)
  _ = voyage.give(order(:drain, "E7"))
  fly(edit voyage, each(0..8))
  var loaded = reopened(voyage)
  fly(edit voyage, 12 - voyage.tick)
  fly(edit loaded, 12 - loaded.tick)
  expect loaded.fuel() == left and bytes.encode(loaded) == bytes.encode(voyage)
}

test "however she's drained, what she burns is within a kilogram of what her quarters cost" (
  seed: u64,
) {
  var voyage = calm(shipyard.tanked_ship(seed)), rng = random.new(seed), grams = 0
  at_launch = voyage.fuel()
  while voyage.ending is none and voyage.tick < 200 {
    if rng.below(3) == 0 {
      voyage.set_throttle(if rng.below(2) == 0 { :slow } else { :cruise })
    }

    if rng.below(20) == 0 {
      _ = mate.command(edit voyage, :drain, rng.below(grid.place_count))
    }

    voyage.advance()
    if voyage.fuel() == 0 { return }
    grams += voyage.running_engines().size * if voyage.throttle is :slow { 250 } else { 500 }
    if voyage.tick % ticks_per_minute != 0 { continue }
    drained =
      voyage.journal.events.sum(event => if event.what is :drained(_, _, fuel) { fuel } else { 0 })
    expect at_launch - drained - voyage.fuel() == grams / 1000
  }
}

// The key

test "the cursor's tank is drained, and she rises" {
  var voyage = calm()
  expect answer_to(edit voyage, "x", "E7") == "Ada will drain fuel from E7, and is on the spot."
  expect flight_screen(voyage).contains("1 Ada drain E7")
  fly(edit voyage, ticks_per_minute)
  screen = flight_screen(voyage)
  expect screen.contains("0:01 You had Ada drain 150 kg of fuel from E7.")
  expect screen.contains("Fuel 1,346 kg") and screen.contains("→ 1,261 m")
}

test "of two tanks that would leave her as level, the aft one is drained first, then the other" {
  var voyage = calm()
  expect answer_to(edit voyage, "x") == "Ada will drain fuel from E7, and is on the spot."
  expect answer_to(edit voyage, "x") == "Cleo will drain fuel from E8, and is on the spot."
  fly(edit voyage, ticks_per_minute)
  screen = flight_screen(voyage)
  expect screen.contains("Fuel 1,196 kg") and screen.contains("→ 1,386 m  Trim level  → level")
}

test "a tie between decks goes to the higher tank, even if it's further forward" {
  var ship = starter_with(5, 0)
  ship.fit(grid.named("C8"), :fuel)
  ship.fit(grid.named("C7"), :fuel)
  ship.change_fill(grid.named("C7"), -5)
  var voyage = calm(ship)
  trims = ["C8", "E7"].map(tank => {
    voyage.hull.balance.minus(Balance.at(grid.named(tank), Load { fuel: 150 })).trim().abs()
  })

  expect trims[0] == trims[1] and picked_by(edit voyage, "x") == "C8"
}

test "the tank that best levels her is drained, unless the cursor is on another" {
  (cursor, answer) = each(
    ("C6", "Ada will drain fuel from E5, and is 1 min away."),
    ("E8", "Cleo will drain fuel from E8, and is on the spot."),
  )

  var voyage = calm(with_a_third_tank(2))
  expect flight_screen(voyage).contains("Trim 3.5° tail down")
  expect answer_to(edit voyage, "x", cursor) == answer
}

test "fuel that an earlier order will drain isn't offered again, even at the cursor" {
  var voyage = calm(with_a_third_tank(1))
  expect picked_by(edit voyage, "x", "E5") == "E5"
  expect answer_to(edit voyage, "x", "E5").starts_with("Bram will drain fuel from E7,")
  fly(edit voyage, 3 * ticks_per_minute)
  expect load(voyage, "E5").fuel == 0 and flight_screen(voyage).contains("Fuel 1,338 kg")
}

test "a hand who's recalled drains nothing" {
  var voyage = calm()
  expect answer_to(edit voyage, "x").starts_with("Ada will")
    and answer_to(edit voyage, "1") == "Ada is free."
  fly(edit voyage, ticks_per_minute)
  expect flight_screen(voyage).contains("Fuel 1,496 kg") and voyage.drains() == []
}

test "draining is refused like any order if nobody is free, or there's no way there" {
  var voyage = calm()
  for tank in ["E7", "E8", "E7", "E8"] { expect picked_by(edit voyage, "x") == tank }
  expect picked_by(edit voyage, "x")
    == "Nobody is free to drain fuel from E7. A hand's number recalls them."

  var cut_off = calm(with_a_third_tank(2))
  set_alight(edit cut_off, "D6")
  expect picked_by(edit cut_off, "x", "E5")
    == "No free hand has a safe route to drain fuel from E5."
  expect picked_by(edit cut_off, "x") == "E7"
}

test "once all her fuel is spoken for or gone, there's none left to drain" {
  var voyage = calm(starter_with(2, 0, crates: 5))
  fly(edit voyage, ticks_per_minute)
  for answer in ["E7", "E7", no_fuel] { expect picked_by(edit voyage, "x") == answer }
  voyage.recall(1)
  expect picked_by(edit voyage, "x") == "E7"
  finish_work(edit voyage)
  expect voyage.fuel() == 0 and picked_by(edit voyage, "x", "E7") == no_fuel
}

test "a tank is judged by what it would really lose" {
  var voyage = calm(with_a_third_tank(1))
  voyage.hull.change(grid.named("E5"), voyage.throttle_event, load => load.fuel = 10)

  // Any whole measure from E5 would do more for her trim than one from E7.
  expect voyage.hull.balance.trim() > 0 and picked_by(edit voyage, "x") == "E7"
}

test "the tank is picked for how she'll hang once any order under way is done" {
  (key, cursor, tank) = each(
    ("d", "D4", "E8"),
    ("v", "B12", "E8"),
    ("j", "D5", "E8"),
    (">", "D5", "E8"),
    ("g", "B11", "E8"),
    ("<", "D10", "E7"),
  )

  var voyage = calm()
  expect answer_to(edit voyage, key, cursor).contains(" will ")
  expect picked_by(edit voyage, "x") == tank
}

// This goes by a sister ship that flies on until her hands are done.
test "in any ship, no tank that could be drained would have left her nearer level" (seed: u64) {
  var voyage = calm(shipyard.tanked_ship(seed)), rng = random.new(seed)
  fly(edit voyage, rng.below(200))
  stall_engines(edit voyage)
  for _ in 0..3 {
    what = [Command.drain, :drain, :drop_water, :vent, :jettison, :shift_aft, :go][rng.below(7)]
    _ = mate.command(edit voyage, what, rng.below(grid.place_count))
    fly(edit voyage, rng.below(2))
  }

  var sister = copy voyage
  finish_work(edit sister)
  if sister.ending is not none or sister.journal.events.any(event => event.what is :rose_too_high) {
    return
  }

  choices = voyage.design.places_of(:fuel).filter_map(tank => {
    var loads = copy sister.hull.loads, trial = copy voyage
    if loads[tank].fuel == 0 { return none }
    _ = trial.give(Order { job: :drain, place: tank }) catch _ { return none }
    loads[tank].fuel = max(loads[tank].fuel - 150, 0)
    (Balance.of(loads).trim().abs(), grid.deck_of(tank), grid.column_of(tank))
  })

  reply = mate.command(edit voyage, :drain, voyage.design.places_of(:cabin)[0])
  picked = if reply is :sent(sent, _) { sent.place } else { none }
  expect picked == choices.min().map(((_, deck, column)) => grid.place_at(column, deck))
}

test "dropping water allows for just the fuel that the orders under way will drain" {
  (aft_fuel, tank) = each((150, "D11"), (10, "D4"))
  var ship = with_a_third_tank(1)
  ship.fit(grid.named("E10"), :fuel)
  ship.change_fill(grid.named("E10"), -4)
  var voyage = calm(ship)

  // She's level, with as much in E10 as in E5. Then E8 and E5 are to be drained.
  for name in ["E5", "E10"] {
    voyage.hull.change(grid.named(name), voyage.throttle_event, load => load.fuel = aft_fuel)
  }

  for name in ["E8", "E5"] { expect picked_by(edit voyage, "x", name) == name }
  expect answer_to(edit voyage, "d").contains("will drop water from {tank},")
}

test "venting, jettisoning and topping up allow for draining too" {
  (key, unaided, aided) = each(("v", "A7", "A4"), ("j", "D5", "D10"), ("t", "B3", "B12"))
  var ship = shipyard.racked_starter([("B3", 4), ("B12", 4)])
  ship.fit(grid.named("E10"), :rack)
  var voyage = calm(ship), sister = calm(ship)
  expect answer_to(edit sister, key).contains(" {unaided},")
  for _ in 0..3 { expect picked_by(edit voyage, "x", "E7") == "E7" }
  expect answer_to(edit voyage, key).contains(" {aided},")
}

// Inquests

test "a ship that was drained until she couldn't get there is told so, in one line" {
  var voyage = calm(starter_with(3, 3, crates: 5), :sound)
  for tank in ["E7", "E8", "E7", "E8"] { carry_out(edit voyage, order(:drain, tank)) }
  fly_to_end(edit voyage)
  expect voyage.ending == :adrift
  expect why(voyage) == ["0:01 You had fuel drained 4 times, from 0:01 to 0:04. -600 kg fuel"]
  expect inquest_text(voyage).contains("The fuel ran out at 1:15")
}

test "draining is ranked by its total among the other reasons that she ran dry" {
  // The engines have had 2 kg from E8 by the time that it's drained.
  short = "0:00 She cast off short of fuel for the trip. -210 kg fuel"
  (tanks, rows) = each(
    ("E7", "{short}\n0:01 You had Ada drain 150 kg of fuel from E7. -150 kg fuel"),
    ("E7 E8", "0:01 You had fuel drained 2 times, from 0:01 to 0:02. -298 kg fuel\n{short}"),
  )

  var voyage = calm(starter_with(2, 1, crates: 5), :sound)
  for tank in tanks.words() { carry_out(edit voyage, order(:drain, tank)) }
  fly_to_end(edit voyage)
  expect why(voyage).join("\n") == rows
}

test "fuel that's drained from a burning tank isn't blamed on the fire as well" {
  var voyage = calm(starter_with(3, 0, crates: 5), :sound)
  set_alight(edit voyage, "E7")
  stage(edit voyage, :drain, ["E7"], 2)
  burn_away(edit voyage, "E7")
  fly_to_end(edit voyage)
  expect why(voyage).filter(row => row.ends_with("kg fuel")) == [
    "0:01 You had fuel drained 2 times, from 0:01 to 0:02. -300 kg fuel",
    "0:00 She cast off short of fuel for the trip. -222 kg fuel",
    "0:02 └ The fuel tank at E7 burned away. -150 kg fuel",
  ]
}

test "if her engines had all stopped, draining is only blamed if it left her dry, and they are too" {
  drains = each(1, 2)
  var voyage = with_stopped_engines(starter_with(2, 0, crates: 5))
  for _ in 0..drains { carry_out(edit voyage, order(:drain, "E7")) }
  fly_to_end(edit voyage)
  expect why(voyage).count(row => row.ends_with("-1 engine")) == 2
  expect why(voyage).find_where(row => row.contains("drain")) == if drains == 2 { 1 } else { none }
}

test "a sinking's sum counts drained fuel as shed, and doesn't blame it" {
  var voyage = calm()
  stage(edit voyage, :drain, ["E7", "E8"], 1)
  stage(edit voyage, :vent, ["A7", "A8", "C7"], 8)
  skip_to_the_sea(edit voyage)
  expect inquest_text(voyage)
    .contains("1,360 kg of lift to spare, shed 300 kg, and ended with -140 kg.")
  expect why(voyage) == ["0:03 You had gas vented 24 times, from 0:03 to 0:26. -1,800 kg"]
}

test "a broken keel judges all the draining together" {
  var voyage = calm()
  stage(edit voyage, :vent, ["B3", "A4", "C4"], 10)
  stage(edit voyage, :drain, ["E7", "E8", "E8", "E8"], 1)
  skip_to_the_wreck(edit voyage)
  expect why(voyage)[1..] == ["0:31 You had fuel drained 4 times, from 0:31 to 0:34. +2.2°"]
}

test "draining counts with the water toward a climb, and not with the fuel that's burned" {
  (minutes, drains, drops, cause) = each(
    (70, 1, 0, "set to cruise"),
    (70, 2, 0, "drain 150 kg"),
    (70, 1, 1, "drop 200 kg"),
    (20, 1, 1, "drop 200 kg"),
  )

  var voyage = calm()
  fly(edit voyage, minutes * ticks_per_minute)
  stage(edit voyage, :drain, ["E7"], drains)
  stage(edit voyage, :drop_water, ["D11"], drops)
  voyage.altitude = 2100
  fly(edit voyage, 1)
  expect chain_to(voyage, what => what is :rose_too_high)[1].contains(cause)
}

test "steep flying is traced back to the draining that tipped her" {
  var ship = starter_with(5, 5, crates: 5)
  for tank in ["D4", "D11"] { ship.fit(grid.named(tank), :fuel) }
  for tank in ["E7", "E8"] { ship.fit(grid.named(tank), :ballast) }
  var voyage = calm(ship, :maelstrom)
  stage(edit voyage, :drain, ["D4"], 4)
  fly_to_end(edit voyage)
  expect why(voyage) == [
    "0:01 You had fuel drained 4 times, from 0:01 to 0:04. -600 kg fuel",
    "0:14 └ She flew steeply, at worst 7.1° nose down. -44 kg fuel",
    "0:00 She cast off short of fuel for the trip. -124 kg fuel",
  ]
}

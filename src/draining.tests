// Fuel that's drained overboard.
import ./mate { Command }
import ./screen/player { answer_to, flight_screen, inquest_text, why }
import ./shipyard { starter_with }

fn Voyage.drains(self) -> List<Text> { story(self).filter(line => line.contains(" drain ")) }

test "draining takes a minute beside the tank, and only then does the fuel go" {
  var voyage = with_stopped_engines()
  expect voyage.give(order(:drain, "E7")) == Assignment { who: 0, ticks: 0 }
  fly(edit voyage, 3)
  expect voyage.fuel() == 1500 and voyage.drains() == []
  fly(edit voyage, 1)
  expect load(voyage, "E7").fuel == 600 and load(voyage, "E8").fuel == 750
  expect voyage.drains() == ["You had Ada drain 150 kg of fuel from E7."]

  // She hangs just like a ship that cast off without that fuel.
  expect voyage.hull.balance == Forecast.of(starter_with(4, 5)).balance
}

test "hands who share a tank drain no more than it holds when their work ends" {
  var voyage = calm(starter_with(2, 0, crates: 5))
  fly(edit voyage, ticks_per_minute)
  for _ in 0..3 { _ = voyage.give(order(:drain, "E7")) }
  finish_work(edit voyage)
  expect voyage.drains()
    == ["You had Ada drain 150 kg of fuel from E7.", "You had Bram drain 146 kg of fuel from E7."]
  expect voyage.give(order(:drain, "E7")) fails Refusal.nothing_to_do
}

test "a tank that's alight can be drained, and goes on burning" {
  var voyage = calm(starter_with(1, 5))
  set_alight(edit voyage, "E7")
  carry_out(edit voyage, order(:drain, "E7"))
  expect voyage.drains() == ["You had Ada drain 150 kg of fuel from E7."]
  expect load(voyage, "E7").fuel == 0 and voyage.damage[grid.named("E7")].fire?.age == 4
}

test "nothing is drained from a tank that burns away first" {
  var voyage = calm()
  _ = voyage.give(order(:drain, "E7"))
  fly(edit voyage, 3)
  burn_away(edit voyage, "E7")
  fly(edit voyage, 1)
  expect voyage.drains() == [] and voyage.crew.all(hand => hand.task is none)
}

test "draining the last of the fuel stops her engines at once, and the log says why" {
  var voyage = calm(starter_with(1, 0, crates: 5))
  fly(edit voyage, each(0..ticks_per_minute))
  left = if voyage.tick == 0 { 150 } else { 146 }  // A later order lets one minute be paid for.
  _ = voyage.give(order(:drain, "E7"))
  fly(edit voyage, 3)
  dry = Dry { tick: voyage.tick + 1, distance_left: voyage.length() - voyage.distance }
  fly(edit voyage, 1)
  expect voyage.airspeed() == 0
  expect chain_to(voyage, what => what is :fuel_ran_out)
    == ["The last of the fuel is gone.", "You had Ada drain {left} kg of fuel from E7."]

  fly_to_end(edit voyage)
  expect voyage.ending == :adrift and voyage.ran_dry() == dry
  expect story(voyage).count(line => line == "The last of the fuel is gone.") == 1
}

test "a voyage that's saved at any point in draining a tank carries on just as it would have" {
  (ship, left) = each((Design.starter(), 1500 - 150 - 12), (starter_with(1, 0, crates: 5), 0))
  var voyage = calm(ship)
  fly(edit voyage, 1)
  _ = voyage.give(order(:drain, "E7"))
  fly(edit voyage, each(0..8))
  var loaded = reopened(voyage)
  fly(edit voyage, 12 - voyage.tick)
  fly(edit loaded, 12 - loaded.tick)
  expect loaded.fuel() == left and bytes.encode(loaded) == bytes.encode(voyage)
}

test "however she's drained, what she burns is within a kilogram of what her quarters cost" (
  seed: u64,
) {
  var voyage = calm(shipyard.tanked_ship(seed)), rng = random.new(seed), grams = 0
  at_launch = voyage.fuel()
  while voyage.ending is none and voyage.tick < 200 {
    if rng.below(3) == 0 {
      voyage.set_throttle(if rng.below(2) == 0 { :slow } else { :cruise })
    }

    if rng.below(20) == 0 {
      _ = mate.command(edit voyage, :drain, rng.below(grid.place_count))
    }

    voyage.advance()
    if voyage.fuel() == 0 { return }
    grams += voyage.running_engines().size * if voyage.throttle is :slow { 250 } else { 500 }
    if voyage.tick % ticks_per_minute != 0 { continue }
    drained =
      voyage.journal.events.sum(event => if event.what is :drained(_, _, fuel) { fuel } else { 0 })
    expect at_launch - drained - voyage.fuel() == grams / 1000
  }
}

test "a hand who's recalled drains nothing" {
  var voyage = calm()
  expect answer_to(edit voyage, "x").starts_with("Ada will")
    and answer_to(edit voyage, "1") == "Ada is free."
  fly(edit voyage, ticks_per_minute)
  expect flight_screen(voyage).contains("Fuel 1,496 kg") and voyage.drains() == []
}

// Inquests

test "a ship that was drained until she couldn't get there is told so, in one line" {
  var voyage = calm(starter_with(3, 3, crates: 5), :sound)
  for tank in ["E7", "E8", "E7", "E8"] { carry_out(edit voyage, order(:drain, tank)) }
  fly_to_end(edit voyage)
  expect voyage.ending == :adrift
  expect why(voyage) == ["0:01 You had fuel drained 4 times, from 0:01 to 0:04. -600 kg fuel"]
  expect inquest_text(voyage).contains("The fuel ran out at 1:15")
}

test "draining is ranked by its total among the other reasons that she ran dry" {
  // The engines have had 2 kg from E8 by the time that it's drained.
  short = "0:00 She cast off short of fuel for the trip. -210 kg fuel"
  (tanks, rows) = each(
    ("E7", "{short}\n0:01 You had Ada drain 150 kg of fuel from E7. -150 kg fuel"),
    ("E7 E8", "0:01 You had fuel drained 2 times, from 0:01 to 0:02. -298 kg fuel\n{short}"),
  )

  var voyage = calm(starter_with(2, 1, crates: 5), :sound)
  for tank in tanks.words() { carry_out(edit voyage, order(:drain, tank)) }
  fly_to_end(edit voyage)
  expect why(voyage).join("\n") == rows
}

test "fuel that's drained from a burning tank isn't blamed on the fire as well" {
  var voyage = calm(starter_with(3, 0, crates: 5), :sound)
  set_alight(edit voyage, "E7")
  stage(edit voyage, :drain, ["E7"], 2)
  burn_away(edit voyage, "E7")
  fly_to_end(edit voyage)
  expect why(voyage).filter(row => row.ends_with("kg fuel")) == [
    "0:01 You had fuel drained 2 times, from 0:01 to 0:02. -300 kg fuel",
    "0:00 She cast off short of fuel for the trip. -222 kg fuel",
    "0:02 └ The fuel tank at E7 burned away. -150 kg fuel",
  ]
}

test "if her engines had all stopped, draining is only blamed if it left her dry, and they are too" {
  drains = each(1, 2)
  var voyage = with_stopped_engines(starter_with(2, 0, crates: 5))
  for _ in 0..drains { carry_out(edit voyage, order(:drain, "E7")) }
  fly_to_end(edit voyage)
  expect why(voyage).count(row => row.ends_with("-1 engine")) == 2
  expect why(voyage).find_where(row => row.contains("drain")) == if drains == 2 { 1 } else { none }
}

test "draining counts with the water toward a climb, and not with the fuel that's burned" {
  (minutes, drains, drops, cause) = each(
    (70, 1, 0, "set to cruise"),
    (70, 2, 0, "drain 150 kg"),
    (70, 1, 1, "drop 200 kg"),
    (20, 1, 1, "drop 200 kg"),
  )

  var voyage = calm()
  fly(edit voyage, minutes * ticks_per_minute)
  stage(edit voyage, :drain, ["E7"], drains)
  stage(edit voyage, :drop_water, ["D11"], drops)
  voyage.altitude = 2100
  fly(edit voyage, 1)
  expect chain_to(voyage, what => what is :rose_too_high)[1].contains(cause)
}

test "steep flying is traced back to the draining that tipped her" {
  var ship = starter_with(5, 5, crates: 5)
  for tank in ["D4", "D11"] { ship.fit(grid.named(tank), :fuel) }
  for tank in ["E7", "E8"] { ship.fit(grid.named(tank), :ballast) }
  var voyage = calm(ship, :maelstrom)
  stage(edit voyage, :drain, ["D4"], 4)
  fly_to_end(edit voyage)
  expect why(voyage) == [
    "0:01 You had fuel drained 4 times, from 0:01 to 0:04. -600 kg fuel",
    "0:14 └ She flew steeply, at worst 7.1° nose down. -44 kg fuel",
    "0:00 She cast off short of fuel for the trip. -124 kg fuel",
  ]
}

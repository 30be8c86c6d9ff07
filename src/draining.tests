// Fuel that's drained overboard.
import ./mate { Command }
import ./screen/player { answer_to, flight_screen }
import ./shipyard { starter_with }

fn Voyage.drains(self) -> List<Text> { story(self).filter(line => line.contains(" drain ")) }

test "draining takes a minute beside the tank, and only then does the fuel go" {
  var voyage = with_stopped_engines()
  expect voyage.give(order(:drain, "E7")) == Assignment { who: 0, ticks: 0 }
  fly(edit voyage, 3)
  expect voyage.fuel() == 1500 and voyage.drains() == []
  fly(edit voyage, 1)
  expect load(voyage, "E7").fuel == 600 and load(voyage, "E8").fuel == 750
  expect voyage.drains() == ["You had Ada drain 150 kg of fuel from E7."]

  // She hangs just like a ship that cast off without that fuel.
  expect voyage.hull.balance == Forecast.of(starter_with(4, 5)).balance
}

test "hands who share a tank drain no more than it holds when their work ends" {
  var voyage = calm(starter_with(2, 0, crates: 5))
  fly(edit voyage, ticks_per_minute)
  for _ in 0..3 { _ = voyage.give(order(:drain, "E7")) }
  finish_work(edit voyage)
  expect voyage.drains()
    == ["You had Ada drain 150 kg of fuel from E7.", "You had Bram drain 146 kg of fuel from E7."]
  expect voyage.give(order(:drain, "E7")) fails Refusal.nothing_to_do
}

test "a tank that's alight can be drained, and goes on burning" {
  var voyage = calm(starter_with(1, 5))
  set_alight(edit voyage, "E7")
  carry_out(edit voyage, order(:drain, "E7"))
  expect voyage.drains() == ["You had Ada drain 150 kg of fuel from E7."]
  expect load(voyage, "E7").fuel == 0 and voyage.damage[grid.named("E7")].fire?.age == 4
}

test "nothing is drained from a tank that burns away first" {
  var voyage = calm()
  _ = voyage.give(order(:drain, "E7"))
  fly(edit voyage, 3)
  burn_away(edit voyage, "E7")
  fly(edit voyage, 1)
  expect voyage.drains() == [] and voyage.crew.all(hand => hand.task is none)
}

test "draining the last of the fuel stops her engines at once, and the log says why" {
  var voyage = calm(starter_with(1, 0, crates: 5))
  fly(edit voyage, each(0..ticks_per_minute))
  left = if voyage.tick == 0 { 150 } else { 146 }  // A later order lets one minute be paid for.
  _ = voyage.give(order(:drain, "E7"))
  fly(edit voyage, 3)
  dry = Dry { tick: voyage.tick + 1, distance_left: voyage.length() - voyage.distance }
  fly(edit voyage, 1)
  expect voyage.airspeed() == 0
  expect chain_to(voyage, what => what is :fuel_ran_out)
    == ["The last of the fuel is gone.", "You had Ada drain {left} kg of fuel from E7."]

  fly_to_end(edit voyage)
  expect voyage.ending == :adrift and voyage.ran_dry() == dry
  expect story(voyage).count(line => line == "The last of the fuel is gone.") == 1
}

test "a voyage that's saved at any point in draining a tank carries on just as it would have" {
  (ship, left) = each((Design.starter(), 1500 - 150 - 12), (starter_with(1, 0, crates: 5), 0))
  var voyage = calm(ship)
  fly(edit voyage, 1)
  _ = voyage.give(order(:drain, "E7"))
  fly(edit voyage, each(0..8))
  var loaded = reopened(voyage)
  fly(edit voyage, 12 - voyage.tick)
  fly(edit loaded, 12 - loaded.tick)
  expect loaded.fuel() == left and bytes.encode(loaded) == bytes.encode(voyage)
}

test "however she's drained, what she burns is within a kilogram of what her quarters cost" (
  seed: u64,
) {
  var voyage = calm(shipyard.tanked_ship(seed)), rng = random.new(seed), grams = 0
  at_launch = voyage.fuel()
  while voyage.ending is none and voyage.tick < 200 {
    if rng.below(3) == 0 {
      voyage.set_throttle(if rng.below(2) == 0 { :slow } else { :cruise })
    }

    if rng.below(20) == 0 {
      _ = mate.command(edit voyage, :drain, rng.below(grid.place_count))
    }

    voyage.advance()
    if voyage.fuel() == 0 { return }
    grams += voyage.running_engines().size * if voyage.throttle is :slow { 250 } else { 500 }
    if voyage.tick % ticks_per_minute != 0 { continue }
    drained =
      voyage.journal.events.sum(event => if event.what is :drained(_, _, fuel) { fuel } else { 0 })
    expect at_launch - drained - voyage.fuel() == grams / 1000
  }
}

test "a hand who's recalled drains nothing" {
  var voyage = calm()
  expect answer_to(edit voyage, "x").starts_with("Ada will")
    and answer_to(edit voyage, "1") == "Ada is free."
  fly(edit voyage, ticks_per_minute)
  expect flight_screen(voyage).contains("Fuel 1,496 kg") and voyage.drains() == []
}

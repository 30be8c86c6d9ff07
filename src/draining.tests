// Fuel that's drained overboard. The helpers that aren't here are in voyage.tests.

fn Voyage.drains(self) -> List<Text> { @story().filter(line => line.contains(" drain ")) }

test "draining takes a minute beside the tank, and only then does the fuel go" {
  var voyage = with_stopped_engines(Design.starter())
  expect voyage.give(order(:drain, "E7")) == Assignment { who: 0, ticks: 0 }
  voyage.fly(3)
  expect voyage.fuel() == 1500 and voyage.drains() == []
  voyage.fly(1)
  expect voyage.load("E7").fuel == 600 and voyage.load("E8").fuel == 750
  expect voyage.drains() == ["You had Ada drain 150 kg of fuel from E7."]

  // She hangs just like a ship that cast off without that fuel.
  expect voyage.hull.balance == Forecast.of(starter_with(4, 5)).balance
}

test "hands who share a tank drain no more than it holds when their work ends" {
  var voyage = calm(starter_with(2, 0, crates: 5))
  voyage.fly(ticks_per_minute)
  for _ in 0..3 { _ = voyage.give(order(:drain, "E7")) }
  voyage.finish_work()
  expect voyage.drains()
    == ["You had Ada drain 150 kg of fuel from E7.", "You had Bram drain 146 kg of fuel from E7."]
  expect voyage.give(order(:drain, "E7")) fails Refusal.nothing_to_do
}

test "a tank that's alight can be drained, and goes on burning" {
  var voyage = calm(starter_with(1, 5))
  voyage.set_alight("E7")
  voyage.carry_out(order(:drain, "E7"))
  expect voyage.drains() == ["You had Ada drain 150 kg of fuel from E7."]
  expect voyage.load("E7").fuel == 0 and voyage.damage[grid.named("E7")].fire?.age == 4
}

test "nothing is drained from a tank that burns away first" {
  var voyage = calm()
  _ = voyage.give(order(:drain, "E7"))
  voyage.fly(3)
  voyage.set_alight("E7")
  voyage.burn_down("E7")
  voyage.fly(1)
  expect voyage.drains() == [] and voyage.crew.all(hand => hand.task is none)
}

test "draining the last of the fuel stops her engines at once, and the log says why" {
  var voyage = calm(starter_with(1, 0, crates: 5))
  voyage.fly(each(0..ticks_per_minute))
  left = if voyage.tick == 0 { 150 } else { 146 }  // A later order lets one minute be paid for.
  _ = voyage.give(order(:drain, "E7"))
  voyage.fly(3)
  dry = Dry { tick: voyage.tick + 1, distance_left: voyage.length() - voyage.distance }
  voyage.fly(1)
  expect voyage.airspeed() == 0
  expect voyage.chain_to(what => what is :fuel_ran_out)
    == ["The last of the fuel is gone.", "You had Ada drain {left} kg of fuel from E7."]

  voyage.fly_to_end()
  expect voyage.ending == :adrift and voyage.ran_dry() == dry
  expect voyage.story().count(line => line == "The last of the fuel is gone.") == 1
}

test "a voyage that's saved at any point in draining a tank carries on just as it would have" {
  (ship, left) = each((Design.starter(), 1500 - 150 - 12), (starter_with(1, 0, crates: 5), 0))
  var voyage = calm(ship)
  voyage.fly(1)
  _ = voyage.give(order(:drain, "E7"))
  voyage.fly(each(0..8))
  var loaded = voyage.reopened()
  voyage.fly(12 - voyage.tick)
  loaded.fly(12 - loaded.tick)
  expect loaded.fuel() == left and bytes.encode(loaded) == bytes.encode(voyage)
}

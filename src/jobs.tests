// What a job does to the ship. Topping up, draining and chipping are tested beside their own code.

test "dropping water aft lifts the ship and her tail, and venting aft sinks both" {
  var light = calm(), heavy = calm()
  _ = light.give(order(:drop_water, "D4"))
  _ = heavy.give(order(:vent, "A4"))
  fly(edit light, 100)
  fly(edit heavy, 100)
  expect load(light, "D4").water == 800 and light.altitude > 1300 and light.pitch < 0
  expect load(heavy, "A4").gas == 675 and heavy.settling_height() < 1216 and heavy.pitch > 0
}

test "hands who share a tank take no more than it holds" {
  var ship = Design.starter()
  ship.change_fill(grid.named("D4"), -4)
  var voyage = calm(ship)
  for _ in 0..4 { _ = voyage.give(order(:drop_water, "D4")) }
  fly(edit voyage, 40)
  expect load(voyage, "D4").water == 0 and voyage.crew.all(hand => hand.task is none)
  expect voyage.journal.events.count(event => event.what is :dropped_water(_, _, _)) == 1
}

test "a patch stops the leak, and the gas that was lost stays lost" {
  var voyage = calm()
  tear(edit voyage, "C7")
  picked = voyage.give(order(:patch, "C7"))
  fly(edit voyage, 100)
  expect load(voyage, "C7").gas
    == 750 - Tear.gust.rate * (picked.ticks + Person.ada.ticks_for(:patch))
  expect chain_to(voyage, what => what is :patched(_, _))[1] == "A gust tore the cell at C7."
}

test "a crate's weight travels with its carrier, and ends up tipping the ship" {
  var voyage = calm()
  _ = voyage.give(shift("D5", "D10"))
  fly(edit voyage, 2 * 2 + 4 + 3 * 2)
  expect load(voyage, "D5").cargo == 300 and load(voyage, "D8").cargo == 150
  expect voyage.loose_crates(grid.named("D8")) == 0
  fly(edit voyage, 30)
  expect load(voyage, "D10").cargo == 600 and voyage.crates_aboard() == 6 and voyage.pitch < -20
}

test "a crate that's put down on the way can be picked up again" {
  var voyage = calm()
  _ = voyage.give(shift("D5", "D10"))
  fly(edit voyage, 2 * 2 + 4 + 2)
  voyage.recall(0)
  expect voyage.loose_crates(grid.named("D6")) == 1
  _ = voyage.give(order(:jettison, "D6"))
  fly(edit voyage, 6)
  expect voyage.crates_aboard() == 5 and load(voyage, "D6").cargo == 0
}

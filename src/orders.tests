// Who is sent, how they walk there, and orders that fire interrupts.
import ./mate { Command }
import ./shipyard

test "a hand arrives exactly when promised, and their weight goes with them" {
  var voyage = calm()

  // Ada takes one step aft, two ladders and two more steps.
  expect voyage.give(order(:stand, "B4")) == Assignment { who: 0, ticks: 2 * 7 }
  fly(edit voyage, 13)
  expect whereabouts(voyage) == "B5 D7 D8 D8"
  fly(edit voyage, 1)
  expect whereabouts(voyage) == "B4 D7 D8 D8"
  expect load(voyage, "B4").crew == 80 and load(voyage, "D7").crew == 80
  expect voyage.hull.balance.trim() > 0
}

test "in any ship, whoever is sent arrives just when promised" (seed: u64) {
  var voyage = calm(shipyard.any_ship(seed)), rng = random.new(seed)
  for _ in 0..8 {
    what = [Command.go, :vent, :drop_water, :jettison, :drain][rng.below(5)]
    cursor = rng.choice(voyage.design.places()) else panic("she has no parts")
    :sent(sent, picked) = mate.command(edit voyage, what, cursor) else continue
    stations = stations_for(sent)
    for _ in 0..picked.ticks {
      expect not stations.has(voyage.crew[picked.who].place)
      voyage.advance()
    }

    if voyage.ending is not none { return }
    expect stations.has(voyage.crew[picked.who].place)
    voyage.recall(picked.who)
  }
}

test "an order is refused at once when everyone is busy, until someone is recalled" {
  var voyage = calm()
  for _ in 0..4 { _ = voyage.give(order(:vent, "A4")) }
  expect voyage.give(order(:vent, "A4")) fails Refusal.all_busy
  voyage.recall(2)
  expect voyage.give(order(:vent, "A4")).who == 2
}

test "an order is refused if no walkway leads there, or there's nothing to do" {
  var ship = Design.starter()
  ship.fit(grid.named("A3"), :hydrogen)
  var voyage = calm(ship)
  expect voyage.give(order(:vent, "A3")) fails Refusal.no_safe_route
  expect voyage.give(order(:vent, "D4")) fails Refusal.nothing_to_do
  expect voyage.give(order(:stand, "A1")) fails Refusal.nothing_to_do
}

// Fire in the way

test "the crew go the long way round a fire, and are refused when both ways are blocked" {
  var voyage = calm()
  set_alight(edit voyage, "C6")
  expect voyage.give(order(:stand, "B5")) == Assignment { who: 0, ticks: 2 * 10 }
  set_alight(edit voyage, "C9")
  expect voyage.give(order(:stand, "B5")) fails Refusal.no_safe_route
}

test "nobody is sent for a crate if the way on to its hold is on fire" {
  var voyage = calm()
  set_alight(edit voyage, "D9")
  expect voyage.give(shift("D5", "D10")) fails Refusal.no_safe_route
}

test "a hand who's cut off says so at once, and one who's already aloft takes over" {
  var voyage = calm()
  voyage.move_hand(3, grid.named("B11"))
  expect voyage.give(order(:stand, "B5")).who == 0
  set_alight(edit voyage, "C6")
  set_alight(edit voyage, "C9")
  fly(edit voyage, 1)
  expect chain_to(voyage, what => what is :took_over(_, _)).first_items(3) == [
    "Dov will go to B5 instead.",
    "Ada was cut off, and couldn't go to B5.",
    "Lightning set fire to the walkway at C6.",
  ]
}

test "a hand who's cut off puts down their crate, and nobody is sent on without it" {
  var voyage = calm()
  voyage.move_hand(3, grid.named("D10"))
  _ = voyage.give(shift("D5", "D10"))
  fly(edit voyage, 2 * 2 + 4 + 2)
  set_alight(edit voyage, "D9")
  fly(edit voyage, 1)
  expect story(voyage).last() == "Ada was cut off, and couldn't carry a crate to D10."
  expect voyage.loose_crates(grid.named("D6")) == 1 and voyage.crew.all(hand => hand.task is none)
}

// Who is sent, how they walk there, and orders that fire interrupts.
import ./mate { Command }
import ./screen/player { answer_to, flight_screen }
import ./shipyard

test "a hand who's cut off puts down their crate, and nobody is sent on without it" {
  var voyage = calm()
  voyage.move_hand(3, grid.named("D10"))
  _ = voyage.give(shift("D5", "D10"))
  fly(edit voyage, 2 * 2 + 4 + 2)
  set_alight(edit voyage, "D9")
  fly(edit voyage, 1)
  expect story(voyage).last() == "Ada was cut off, and couldn't carry a crate to D10."
  expect voyage.loose_crates(grid.named("D6")) == 1 and voyage.crew.all(hand => hand.task is none)
}

test "in any ship, whoever is sent arrives just when promised" (seed: u64) {
  var voyage = calm(shipyard.any_ship(seed)), rng = random.new(seed)
  for _ in 0..8 {
    what = [Command.go, :vent, :drop_water, :jettison, :drain][rng.below(5)]
    cursor = rng.choice(voyage.design.places()) else panic("she has no parts")
    :sent(sent, picked) = mate.command(edit voyage, what, cursor) else continue
    stations = stations_for(sent)
    for _ in 0..picked.ticks {
      expect not stations.has(voyage.crew[picked.who].place)
      voyage.advance()
    }

    if voyage.ending is not none { return }
    expect stations.has(voyage.crew[picked.who].place)
    voyage.recall(picked.who)
  }
}

test "a hand who's caught in a fire steps aft, even into a dead end" {
  var voyage = calm()
  voyage.move_hand(0, grid.named("B5"))
  tear(edit voyage, "A8")
  expect answer_to(edit voyage, "p").starts_with("Ada will patch the leak at A8,")
  set_alight(edit voyage, "B5")
  fly(edit voyage, 1)
  expect whereabouts(voyage).starts_with("B4 ")
  expect story(voyage).last_items(2) == [
    "Ada was cut off, and couldn't patch the leak at A8.",
    "Cleo will patch the leak at A8 instead.",
  ]
}

test "hands who have nowhere to step out of a fire read TRAPPED" {
  var voyage = calm()
  for place in ["D7", "D8", "D9"] { set_alight(edit voyage, place) }
  fly(edit voyage, ticks_per_minute)
  screen = flight_screen(voyage)
  for hand in ["Ada free", "Bram free", "Cleo TRAPPED", "Dov TRAPPED"] {
    expect screen.contains(hand)
  }
}

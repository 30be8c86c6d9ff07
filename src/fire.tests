// How fire spreads and ends, and how the crew get away from it. bottles.tests has burning racks.
import ./screen/player { answer_to, flight_screen }

test "a fire that's left alone spreads and destroys cells, and each loss goes back to the spark" {
  var voyage = calm()
  set_alight(edit voyage, "A7")
  fly(edit voyage, 160)
  expect load(voyage, "A7") == Load { frame: 140 }
  chain = chain_to(voyage, what => what is :burnt_out(_, _))
  expect chain.size > 3 and chain[1].starts_with("Fire spread")
  expect chain[chain.size - 2] == "Lightning set fire to the gas cell at A7."
}

test "a fire that's put out in time only costs the gas that it burned" {
  var voyage = calm()
  set_alight(edit voyage, "A7")
  ticks = voyage.give(order(:fight_fire, "A7")).ticks + Person.ada.ticks_for(:fight_fire)
  fly(edit voyage, 200)
  expect voyage.damage.all(damage => damage == Damage {})
    and load(voyage, "A7").gas == 750 - burning_rate * ticks
}

test "helium and water don't burn" {
  var ship = Design.starter()
  ship.fit(grid.named("A7"), :helium)
  var voyage = calm(ship)
  set_alight(edit voyage, "A7")
  set_alight(edit voyage, "D4")
  expect voyage.damage.all(damage => damage.fire is none)
}

test "engines that are kept at full throttle catch fire" {
  var voyage = calm()
  voyage.set_throttle(:full)
  while voyage.ending is none and voyage.running_engines().size == 2 { voyage.advance() }
  expect chain_to(voyage, what => what is :caught_fire(_, :engine, _))[1]
    == "The engines were set to full."
}

// Getting away

test "hands jump out of a burning cabin, and bail out if they're trapped in it" {
  var voyage = calm()
  set_alight(edit voyage, "D7")
  fly(edit voyage, 1)
  expect whereabouts(voyage) == "D6 D6 D8 D8"

  var trapped = calm()
  for place in ["D8", "D7", "D9"] { set_alight(edit trapped, place) }
  fly(edit trapped, 120)
  expect not trapped.crew.any(hand => hand.person is :cleo | :dov) and load(trapped, "D8").crew == 0
}

test "a hand who's caught in a fire steps aft, even into a dead end" {
  var voyage = calm()
  voyage.move_hand(0, grid.named("B5"))
  tear(edit voyage, "A8")
  expect answer_to(edit voyage, "p").starts_with("Ada will patch the leak at A8,")
  set_alight(edit voyage, "B5")
  fly(edit voyage, 1)
  expect whereabouts(voyage).starts_with("B4 ")
  expect story(voyage).last_items(2) == [
    "Ada was cut off, and couldn't patch the leak at A8.",
    "Cleo will patch the leak at A8 instead.",
  ]
}

test "hands who have nowhere to step out of a fire read TRAPPED" {
  var voyage = calm()
  for place in ["D7", "D8", "D9"] { set_alight(edit voyage, place) }
  fly(edit voyage, ticks_per_minute)
  screen = flight_screen(voyage)
  for hand in ["Ada free", "Bram free", "Cleo TRAPPED", "Dov TRAPPED"] {
    expect screen.contains(hand)
  }
}

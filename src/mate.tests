// Which place each key picks. foresight.tests has how that allows for the orders under way.
import ./balance { Balance }
import ./design { Design }
import ./grid
import ./screen/player {
  answer_to, flight_screen, no_fire, no_gas, no_ice, no_leak, no_room, picked_by,
}
import ./shipyard { racked_starter, starter_with, with_a_third_tank }
import ./voyage {
  burn_away, calm, change_load, finish_work, fly, iced, leak_empty, load, record, set_alight, tear,
  ticks_per_minute, with_stopped_engines,
}

// Each crate that a hand has been sent for, and the hold that it's bound for.
fn Voyage.shifts_under_way(self) -> List<Text> {
  @crew.filter_map(hand => {
    sent = (try hand.task).order
    "{grid.name_of(sent.place)} to {grid.name_of(try sent.destination)}"
  })
}

test "water goes from the cursor's tank, or else from whichever keeps her level" {
  var voyage = calm()
  expect picked_by(edit voyage, "d", "D11") == "D11"
  expect picked_by(edit voyage, "d") == "D4"
}

test "gas is vented from the high end" {
  var ship = Design.starter()
  ship.change_fill(grid.named("D11"), -2)
  var voyage = calm(ship)
  expect picked_by(edit voyage, "v") == "B12"
}

test "crates go to the furthest hold, until it's full counting those on their way" {
  var voyage = calm()
  expect picked_by(edit voyage, ">") == "D5" and picked_by(edit voyage, ">", "D10") == "D5"
  expect picked_by(edit voyage, ">") == "No crate has a hold with room forward of it."
  expect picked_by(edit voyage, "<") == "D10"
  expect voyage.shifts_under_way() == ["D5 to D10", "D5 to D10", "D10 to D5"]
}

test "a leak gets one hand, however often the key is pressed" {
  var voyage = shipyard.leaking_voyage()
  expect answer_to(edit voyage, "p").contains("will patch the leak at")
  expect answer_to(edit voyage, "p") == no_leak
}

test "a place that nobody can reach is refused at the cursor, and passed over otherwise" {
  var ship = Design.starter()
  ship.fit(grid.named("D12"), :ballast)
  var voyage = calm(ship)
  expect picked_by(edit voyage, "d", "D12")
    == "No free hand has a safe route to drop water from D12."
  expect picked_by(edit voyage, "d") == "D11"
}

test "a hand is only ever sent to stand at the cursor" {
  var voyage = calm()
  expect picked_by(edit voyage, "g", "A1")
    == "The crew can only stand in walkways, cabins and holds."
  expect picked_by(edit voyage, "g", "B4") == "B4"
}

test "of several holds with room, a crate goes to the furthest" {
  var ship = Design.starter()
  ship.fit(grid.named("D9"), :hold)
  var voyage = calm(ship)
  expect picked_by(edit voyage, ">", "D5") == "D5" and picked_by(edit voyage, "<") == "D10"
  expect voyage.shifts_under_way() == ["D5 to D10", "D10 to D5"]
}

// Leaks, fires, ice and engines

test "the fastest leak is patched first" {
  var voyage = calm()
  tear(edit voyage, "A5", :hail)
  tear(edit voyage, "A7")
  tear(edit voyage, "A9", :lightning)
  for pick in ["A7", "A5", "A9", no_leak] { expect picked_by(edit voyage, "p") == pick }
}

test "live leaks are patched first, unless the cursor is on the empty cell" {
  var voyage = calm(racked_starter())
  leak_empty(edit voyage, "A5")
  tear(edit voyage, "A9", :lightning)
  var pointed = copy voyage
  expect answer_to(edit voyage, "p").contains("at A9")
    and answer_to(edit voyage, "p").contains("at A5")
  expect answer_to(edit pointed, "p", "A5").contains("patch the leak at A5")
}

test "the oldest fire is fought first" {
  var voyage = calm()
  for cell in ["A7", "A9", "A5"] {
    set_alight(edit voyage, cell)
    fly(edit voyage, 1)
  }

  for pick in ["A7", "A9", "A5", no_fire] { expect picked_by(edit voyage, "f") == pick }
}

test "the thickest ice is chipped first" {
  var voyage = iced([("A5", 20), ("A7", 30), ("A9", 10)])
  for pick in ["A7", "A5", "A9", no_ice] { expect picked_by(edit voyage, "i") == pick }
}

test "a ship that's adrift is told how long she has, and each stalled engine gets one hand" {
  var voyage = with_stopped_engines()
  fly(edit voyage, 10 * ticks_per_minute)
  expect flight_screen(voyage).contains("Adrift lost in 50 min")
  expect answer_to(edit voyage, "m").starts_with("Ada will mend the engine at E6,")
  expect answer_to(edit voyage, "m").starts_with("Cleo will mend the engine at E9,")
  expect answer_to(edit voyage, "m") == "No engine is waiting to be mended."
}

// Topping up

test "a cell with room for 100 kg comes before one that would leave her nearer level" {
  (room, chosen) = each((99, "B12"), (100, "B3"))
  var voyage = calm(racked_starter([("B12", 4)]))
  vent = record(edit voyage, :vented(:ada, grid.named("B3"), room))
  change_load(edit voyage, "B3", vent, load => load.gas -= room)
  var pointed = copy voyage
  expect picked_by(edit voyage, "t") == chosen and picked_by(edit pointed, "t", "B3") == "B3"
}

test "a cell that leaked empty can be topped up once it's patched, and the gas stays there" {
  var voyage = calm(racked_starter())
  tear(edit voyage, "A7")
  fly(edit voyage, 10)
  expect picked_by(edit voyage, "t", "A7") == no_room
  while load(voyage, "A7").gas > 0 { voyage.advance() }
  expect picked_by(edit voyage, "t", "A7") == no_room
  expect answer_to(edit voyage, "p").contains("patch the leak at A7")
  finish_work(edit voyage)
  expect picked_by(edit voyage, "t") == "A7"
  finish_work(edit voyage)
  fly(edit voyage, 40)
  expect load(voyage, "A7").gas == 200 and load(voyage, "E5").bottled_gas == 800
}

test "a helium cell is never topped up, and nor is one that's alight or burnt out" {
  var ship = racked_starter([("A7", 3), ("A9", 3), ("D4", 4), ("D11", 4)])
  ship.fit(grid.named("A5"), :helium)
  ship.change_fill(grid.named("A5"), -2)
  var voyage = calm(ship)
  for cell in ["A7", "A9"] { set_alight(edit voyage, cell) }
  burn_away(edit voyage, "A9")
  expect picked_by(edit voyage, "t", each("A5", "A7", "A9", "E5")) == no_room
}

test "a burning rack has no gas to draw on, whether or not a cell has room" {
  var voyage = with_stopped_engines(racked_starter([("B3", each(3, 5))]))
  set_alight(edit voyage, "E5")
  expect picked_by(edit voyage, "t", "B3") == no_gas
}

test "a top-up is refused like any order if nobody is free, or there's no way there" {
  var voyage = calm(racked_starter([("B3", 3)]))
  var busy = copy voyage
  _ = answer_to(edit busy, "vvvv")
  expect picked_by(edit busy, "t").starts_with("Nobody is free to top up the cell at B3.")
  for ladder in ["C6", "C9"] { set_alight(edit voyage, ladder) }
  expect picked_by(edit voyage, "t") == "No free hand has a safe route to top up the cell at B3."
}

// Draining

test "the cursor's tank is drained, and she rises" {
  var voyage = calm()
  expect answer_to(edit voyage, "x", "E7") == "Ada will drain fuel from E7, and is on the spot."
  expect flight_screen(voyage).contains("1 Ada drain E7")
  fly(edit voyage, ticks_per_minute)
  screen = flight_screen(voyage)
  expect screen.contains("0:01 You had Ada drain 150 kg of fuel from E7.")
  expect screen.contains("Fuel 1,346 kg") and screen.contains("→ 1,261 m")
}

test "of two tanks that would leave her as level, the aft one is drained first, then the other" {
  var voyage = calm()
  expect answer_to(edit voyage, "x") == "Ada will drain fuel from E7, and is on the spot."
  expect answer_to(edit voyage, "x") == "Cleo will drain fuel from E8, and is on the spot."
  fly(edit voyage, ticks_per_minute)
  screen = flight_screen(voyage)
  expect screen.contains("Fuel 1,196 kg") and screen.contains("→ 1,386 m  Trim level  → level")
}

test "a tie between decks goes to the higher tank, even if it's further forward" {
  var ship = starter_with(5, 0)
  ship.fit(grid.named("C8"), :fuel)
  ship.fit(grid.named("C7"), :fuel)
  ship.change_fill(grid.named("C7"), -5)
  var voyage = calm(ship)
  trims = ["C8", "E7"].map(tank => {
    voyage.hull.balance.minus(Balance.at(grid.named(tank), Load { fuel: 150 })).trim().abs()
  })

  expect trims[0] == trims[1] and picked_by(edit voyage, "x") == "C8"
}

test "the tank that best levels her is drained, unless the cursor is on another" {
  (cursor, answer) = each(
    ("C6", "Ada will drain fuel from E5, and is 1 min away."),
    ("E8", "Cleo will drain fuel from E8, and is on the spot."),
  )

  var voyage = calm(with_a_third_tank(2))
  expect flight_screen(voyage).contains("Trim 3.5° tail down")
  expect answer_to(edit voyage, "x", cursor) == answer
}

test "draining is refused like any order if nobody is free, or there's no way there" {
  var voyage = calm()
  for tank in ["E7", "E8", "E7", "E8"] { expect picked_by(edit voyage, "x") == tank }
  expect picked_by(edit voyage, "x")
    == "Nobody is free to drain fuel from E7. A hand's number recalls them."

  var cut_off = calm(with_a_third_tank(2))
  set_alight(edit cut_off, "D6")
  expect picked_by(edit cut_off, "x", "E5")
    == "No free hand has a safe route to drain fuel from E5."
  expect picked_by(edit cut_off, "x") == "E7"
}

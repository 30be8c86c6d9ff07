// Racks, and cells that are topped up from them.
import ./screen/player { answer_to, flight_screen, no_leak, picked_by }
import ./shipyard { racked_starter }

// Cells that leaked empty

test "a cell that leaked empty looks torn until it's patched, and the patch is put down to its tear" {
  var voyage = calm(racked_starter())
  leak_empty(edit voyage, "A7")
  expect flight_screen(voyage, "\t").contains("A7: gas cell, TORN, and empty")
  expect flight_screen(voyage).count("TORN") == 1 and not flight_screen(voyage).contains("LEAK")
  expect answer_to(edit voyage, "p").starts_with("Ada will patch the leak at A7")
  expect answer_to(edit voyage, "p") == no_leak
  finish_work(edit voyage)
  expect chain_to(voyage, what => what is :patched(_, _))[1] == "A gust tore the cell at A7."
  expect not flight_screen(voyage).contains("TORN")
  expect answer_to(edit voyage, "p") == no_leak
}

test "with no bottled gas, or in a helium cell, such a tear shows but isn't patched" {
  var helium = racked_starter()
  helium.fit(grid.named("A7"), :helium)
  var voyage = calm(each(racked_starter([("E5", 0)]), Design.starter(), helium))
  leak_empty(edit voyage, "A7")
  expect flight_screen(voyage).contains("TORN")
  expect answer_to(edit voyage, "p", "A7") == no_leak
  expect answer_to(edit voyage, "\t") == "All's well."
}

test "a cell that was launched empty, or has burnt out, isn't torn" {
  var voyage = calm(racked_starter([("A8", 0), ("D4", 0)]))
  leak_empty(edit voyage, "A7")
  burn_away(edit voyage, "A7")
  expect not flight_screen(voyage).contains("TORN")
  expect answer_to(edit voyage, "p") == no_leak
}

test "a hand only goes on patching a cell that empties if there's bottled gas" {
  bottles = each(0, 1)
  var voyage = calm(racked_starter([("E5", bottles)]))
  tear(edit voyage, "A7")
  _ = voyage.give(order(:patch, "A7"))
  while load(voyage, "A7").gas > 0 { voyage.leak_gas(grid.named("A7")) }
  finish_work(edit voyage)
  expect story(voyage).has("Ada patched the cell at A7.") == (bottles > 0)
}

// Topping up

// The gas in this cell, and in the rack at E5.
fn Voyage.gas_in(self, cell: Str) -> (Int, Int) {
  (load(self, cell).gas, load(self, "E5").bottled_gas)
}

test "a top-up takes three minutes beside the cell, and only then moves its gas" {
  var voyage = calm(racked_starter([("B3", 3)]))
  fly(edit voyage, voyage.give(order(:top_up, "B3")).ticks + 3 * ticks_per_minute - 1)
  expect whereabouts(voyage).starts_with("B4") and voyage.gas_in("B3") == (450, 1000)
  weight = voyage.hull.balance.weight
  fly(edit voyage, 1)
  expect voyage.gas_in("B3") == (650, 800) and voyage.hull.balance.weight == weight
  expect story(voyage).last() == "You had Ada top up the cell at B3 with 200 kg of lift."
}

test "a top-up is limited by the cell's room, and by the gas in one rack" {
  var ship = racked_starter([("B3", 4), ("A7", 0), ("E5", 1), ("D4", 1), ("D11", 1)])
  ship.fit(grid.named("E10"), :rack)
  ship.change_fill(grid.named("E10"), -4)
  var voyage = calm(ship)
  stage(edit voyage, :top_up, ["B3"], 2)
  expect voyage.gas_in("B3") == (750, 50)
  stage(edit voyage, :top_up, ["A7"], 2)
  expect voyage.gas_in("A7") == (250, 0) and voyage.bottled_gas() == 0
}

test "gas comes from the fullest rack that isn't alight, then the higher, then the further aft" {
  var ship = racked_starter([("A7", 0), ("A8", 0), ("E5", 4)])
  for rack in ["E10", "D12", "D3"] { ship.fit(grid.named(rack), :rack) }
  var voyage = calm(ship)
  stage(edit voyage, :top_up, ["A7", "A7", "A7", "A8"], 1)
  set_alight(edit voyage, "D12")
  stage(edit voyage, :top_up, ["A8"], 2)
  racks = voyage.journal.events.filter_map(event => {
    if event.what is :topped_up(_, _, flow) { grid.name_of(flow.rack) } else { none }
  })

  expect racks == ["D3", "D12", "E10", "D3", "E5", "E10"]
}

test "if no gas can move when the work ends, none does, and the log says why" {
  (mishap, reason, cause) = each(
    (0, "it was torn", "A gust tore the cell at B3."),
    (1, "it was torn", "A gust tore the cell at B3."),
    (2, "it was on fire", "Lightning set fire to the gas cell at B3."),
    (3, "it had burned away", "The gas cell at B3 burned away."),
    (4, "it was full", "You had Ada top up the cell at B3 with 100 kg of lift."),
    (5, "the only gas was in a burning rack", "Lightning set fire to the bottle rack at E5."),
    (6, "no bottled gas was left", "You had Ada top up the cell at B12 with 100 kg of lift."),
  )

  var voyage = calm(racked_starter([("B3", 3), ("B12", 1), ("E5", 3), ("D4", 4), ("D11", 4)]))
  fly(edit voyage, voyage.give(order(:top_up, "B3")).ticks + 1)
  match mishap {
    0 => tear(edit voyage, "B3")
    1 => leak_empty(edit voyage, "B3")
    2 | 3 => set_alight(edit voyage, "B3")
    4 => stage(edit voyage, :top_up, ["B3"], 2)
    5 => set_alight(edit voyage, "E5")
    else => {
      stage(edit voyage, :top_up, ["B3", "B12"], 2)
      voyage.finish(0, order(:vent, "B3"))
    }
  }

  if mishap == 3 { burn_away(edit voyage, "B3") }
  before = voyage
  finish_work(edit voyage)
  expect voyage.bottled_gas() == before.bottled_gas()
  expect load(voyage, "B3").gas <= load(before, "B3").gas
  expect chain_to(voyage, what => what is :top_up_failed(_, _, _)).first_items(2)
    == ["Ada couldn't top up B3: {reason}.", cause]
}

test "a top-up goes through if the cell is torn and patched again before the work ends" {
  var voyage = calm(racked_starter([("B3", 3)]))
  _ = voyage.give(order(:top_up, "B3"))
  tear(edit voyage, "B3")
  fly(edit voyage, 2)
  voyage.finish(1, order(:patch, "B3"))
  finish_work(edit voyage)
  expect voyage.gas_in("B3") == (450 - 2 * Tear.gust.rate + 200, 800)
}

test "hands who share a cell and a rack move no more than either allows" {
  (bottles, left) = each((5, (750, 700)), (1, (650, 0)))
  var voyage = calm(racked_starter([("C7", 3), ("E5", bottles)]))
  for _ in 0..4 { _ = voyage.give(order(:top_up, "C7")) }
  finish_work(edit voyage)
  expect voyage.gas_in("C7") == left
}

test "a top-up passes to another hand if fire cuts the first one off" {
  var voyage = calm(racked_starter([("B3", 3)]))
  voyage.move_hand(3, grid.named("B11"))
  expect voyage.give(order(:top_up, "B3")).who == 0
  for ladder in ["C6", "C9"] { set_alight(edit voyage, ladder) }
  fly(edit voyage, 1)
  expect story(voyage).last() == "Dov will top up the cell at B3 instead."
}

test "a voyage that's saved at any point in a top-up carries on just as it would have" {
  var voyage = calm(racked_starter([("B3", 3)]))
  _ = voyage.give(order(:top_up, "B3"))
  fly(edit voyage, each(0..28))
  var loaded = reopened(voyage)
  fly(edit voyage, 30)
  fly(edit loaded, 30)
  expect loaded.gas_in("B3") == (650, 800) and bytes.encode(loaded) == bytes.encode(voyage)
}

test "two top-ups fill a cell that was launched part filled" {
  var voyage = with_stopped_engines(racked_starter([("B3", 3)]))
  expect voyage.altitude == 692
  expect answer_to(edit voyage, "t", "B3") == "Ada will top up the cell at B3, and is 4 min away."
  expect flight_screen(voyage).contains("1 Ada top up B3")
  finish_work(edit voyage)
  expect voyage.gas_in("B3") == (650, 800) and voyage.hull.balance.weight == 10_890
  expect picked_by(edit voyage, "t", "B3") == "B3"
  finish_work(edit voyage)
  expect voyage.gas_in("B3") == (750, 700) and voyage.settling_height() == 925
  expect flight_screen(voyage).contains("Bottled gas 700 kg")
}

// Fire

fn with_her_rack_alight(take ship: Design, seed: u64 = 1) -> Voyage {
  var voyage = with_stopped_engines(ship)
  reseed(edit voyage, seed)
  set_alight(edit voyage, "E5")
  voyage
}

test "after 15 minutes a burning rack bursts, and what's beside it is alight" (seed: u64) {
  var voyage = with_her_rack_alight(racked_starter(), seed)
  fly(edit voyage, 15 * ticks_per_minute - 1)
  expect voyage.bottled_gas() == 1000 and voyage.hull.balance.weight == 10_890
  before = voyage
  fly(edit voyage, 1)
  expect load(voyage, "E5") == Load { frame: 100 } and voyage.hull.balance.weight == 10_890 - 150
  expect voyage.gas_lost_to_fire() == 1000
  for place in ["D5", "E6"].map(name => grid.named(name)) {
    fire = voyage.damage[place].fire else panic("it's not alight")
    if before.damage[place].fire is some(earlier) { expect fire.event == earlier.event }
  }
}

test "the log traces a burst's fires to it, and it to the rack's fire" {
  var ship = racked_starter()
  ship.fit(grid.named("E4"), :ballast)
  var voyage = with_her_rack_alight(ship)
  burn_away(edit voyage, "E5")
  expect grid.places_where(place => voyage.damage[place].fire is not none).map(grid.name_of)
    == ["D5", "E6"]
  expect chain_to(voyage, what => what is :caught_fire(_, :hold, _)) == [
    "The burst at E5 set fire to the cargo hold at D5.",
    "The rack at E5 burst, with 1,000 kg of bottled gas.",
    "Lightning set fire to the bottle rack at E5.",
    "Flew into a thunderstorm.",
  ]
}

test "a rack with no gas left burns away with its bottles, and doesn't burst" {
  var voyage = with_her_rack_alight(racked_starter([("E5", 1), ("B3", 3)]))
  fire = voyage.damage[grid.named("E5")].fire.take()
  stage(edit voyage, :top_up, ["B3"], 1)
  voyage.damage[grid.named("E5")].fire = fire
  expect load(voyage, "E5") == Load { frame: 100, bottles: 30 }
  burn_away(edit voyage, "E5")
  expect story(voyage).last() == "The bottle rack at E5 burned away."
  expect load(voyage, "E5") == Load { frame: 100 } and voyage.gas_lost_to_fire() == 0
  expect voyage.damage.all(damage => damage.fire is none)
}

test "a rack that's put out in time keeps all its gas" {
  var voyage = with_her_rack_alight(racked_starter([("B3", 3)]))
  carry_out(edit voyage, order(:fight_fire, "E5"))
  carry_out(edit voyage, order(:top_up, "B3"))
  expect voyage.gas_in("B3") == (650, 800)
}

test "a burst sets the next rack alight, and the gas of both is lost to fire" {
  var ship = racked_starter([("B3", 3)])
  ship.fit(grid.named("E4"), :rack)
  var voyage = with_her_rack_alight(ship)
  burn_away(edit voyage, "E5")
  burn_away(edit voyage, "E4")
  expect voyage.gas_lost_to_fire() == 2000 and voyage.bottled_gas() == 0
  stage(edit voyage, :top_up, ["B3"], 1)
  expect chain_to(voyage, what => what is :top_up_failed(_, _, _))[1].contains("rack at E4 burst")
}

expect chance_to_catch(:rack) == chance_to_catch(:fuel)

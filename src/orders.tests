// Which trouble a key goes to, and orders that fire interrupts.
import ./mate { Command }
import ./screen/player { answer_to, flight_screen, no_fire, no_ice, no_leak, picked_by }
import ./shipyard

test "the fastest leak is patched first" {
  var voyage = calm()
  tear(edit voyage, "A5", :hail)
  tear(edit voyage, "A7")
  tear(edit voyage, "A9", :lightning)
  for pick in ["A7", "A5", "A9", no_leak] { expect picked_by(edit voyage, "p") == pick }
}

test "the oldest fire is fought first" {
  var voyage = calm()
  for cell in ["A7", "A9", "A5"] {
    set_alight(edit voyage, cell)
    fly(edit voyage, 1)
  }

  for pick in ["A7", "A9", "A5", no_fire] { expect picked_by(edit voyage, "f") == pick }
}

test "a leak that will have emptied before it's patched comes after one that won't" {
  var voyage = calm()
  leak_down_to(edit voyage, "A5", 50)
  tear(edit voyage, "A10")
  expect answer_to(edit voyage, "p").starts_with("Ada will patch the leak at A10")
  finish_work(edit voyage)
  expect load(voyage, "A10").gas == 568
}

test "a leak still comes first if it can be saved, or is under the cursor, or is the only one" {
  (gas, cursor, has_another) = each((200, "C6", true), (50, "A5", true), (50, "C6", false))
  var voyage = calm()
  leak_down_to(edit voyage, "A5", gas)
  if has_another { tear(edit voyage, "A10") }
  expect answer_to(edit voyage, "p", cursor).starts_with("Ada will patch the leak at A5")
}

test "a leak is past saving if its last gas goes in the quarter minute that the patch would end" {
  // Ada takes 12 ticks to get there, and 12 to patch it.
  (gas, first) = each((24 * 7, "A10"), (24 * 7 + 1, "A5"))
  var voyage = calm()
  leak_down_to(edit voyage, "A5", gas)
  tear(edit voyage, "A10")
  expect picked_by(edit voyage, "p") == first
}

test "leaks that are past saving go fastest first, and before a cell that has leaked empty" {
  var voyage = calm(shipyard.racked_starter())
  leak_empty(edit voyage, "A4")
  tear(edit voyage, "A5", :hail)
  while load(voyage, "A5").gas > 20 { voyage.leak_gas(grid.named("A5")) }
  leak_down_to(edit voyage, "A6", 20)
  tear(edit voyage, "A7", :lightning)
  for pick in ["A7", "A6", "A5", "A4", no_leak] { expect picked_by(edit voyage, "p") == pick }
}

test "a fire that will have burned away before it's out comes after one that won't" {
  var voyage = calm()
  burning_for(edit voyage, "B12", ticks_to_burn_out(:hydrogen) - 2 * ticks_per_minute)
  set_alight(edit voyage, "A6")
  var pointed = copy voyage
  expect answer_to(edit voyage, "f").starts_with("Ada will fight the fire at A6")
  expect answer_to(edit voyage, "f").contains("will fight the fire at B12")
  expect answer_to(edit pointed, "f", "B12").contains("will fight the fire at B12")
}

test "the thickest ice is chipped first" {
  var voyage = iced([("A5", 20), ("A7", 30), ("A9", 10)])
  for pick in ["A7", "A5", "A9", no_ice] { expect picked_by(edit voyage, "i") == pick }
}

test "ice that an order will knock off isn't offered again, unless that hand is recalled" {
  var voyage = iced([("A11", 100), ("A10", 90), ("A5", 80)])
  cursor = each("C6", "A10")
  expect answer_to(edit voyage, "i").starts_with("Ada will chip the ice at A11")
  expect answer_to(edit voyage, "i", cursor).starts_with("Bram will chip the ice at A5")
  expect answer_to(edit voyage, "i", cursor) == no_ice
  expect answer_to(edit voyage, "1i").starts_with("Ada will chip the ice at A11")
}

test "an order whose own ice has melted will knock none off, so the ice beside it is offered" {
  var voyage = iced([("A11", 1), ("A10", 1)])
  _ = voyage.give(order(:chip_ice, "A11"))
  voyage.remove_ice(0, 1)
  for pick in ["A10", no_ice] { expect picked_by(edit voyage, "i") == pick }
}

test "a hand who's cut off puts down their crate, and nobody is sent on without it" {
  var voyage = calm()
  voyage.move_hand(3, grid.named("D10"))
  _ = voyage.give(shift("D5", "D10"))
  fly(edit voyage, 2 * 2 + 4 + 2)
  set_alight(edit voyage, "D9")
  fly(edit voyage, 1)
  expect story(voyage).last() == "Ada was cut off, and couldn't carry a crate to D10."
  expect voyage.loose_crates(grid.named("D6")) == 1 and voyage.crew.all(hand => hand.task is none)
}

test "in any ship, whoever is sent arrives just when promised" (seed: u64) {
  var voyage = calm(shipyard.any_ship(seed)), rng = random.new(seed)
  for _ in 0..8 {
    what = [Command.go, :vent, :drop_water, :jettison, :drain][rng.below(5)]
    cursor = rng.choice(voyage.design.places()) else panic("she has no parts")
    :sent(sent, picked) = mate.command(edit voyage, what, cursor) else continue
    stations = stations_for(sent)
    for _ in 0..picked.ticks {
      expect not stations.has(voyage.crew[picked.who].place)
      voyage.advance()
    }

    if voyage.ending is not none { return }
    expect stations.has(voyage.crew[picked.who].place)
    voyage.recall(picked.who)
  }
}

// This goes by what the hands then do, and knows nothing of how far a chip reaches.
test "however often i is pressed, nobody walks for nothing, and no ice is passed over" (seed: u64) {
  var voyage = calm(shipyard.any_ship(seed)), rng = random.new(seed)
  icing = begin_icing(edit voyage)
  for place in rng.sample(voyage.exposed_places(), rng.between(1, 8)) {
    glaze(edit voyage, grid.name_of(place), icing, rng.between(1, 99))
  }

  var sent = 0, reply = mate.Reply.needless
  loop {
    cursor = rng.choice(voyage.exposed_places()) else panic("she has no parts")
    reply = mate.command(edit voyage, :chip_ice, cursor)
    if reply is :sent(_, _) { sent += 1 } else { break }
  }

  while voyage.crew.any(hand => hand.task is not none) { voyage.work_the_ship() }
  expect voyage.journal.events.count(event => event.what is :chipped_ice(_, _, _)) == sent
  expect (reply is :needless) == (ice(voyage) == 0)
}

// Gives the order, and plays on with no new harm to see if it's done in time. It's none if nobody
// could be sent.
fn is_done_in_time(take voyage: Voyage, tried: Order) -> Bool? {
  picked = voyage.give(tried) catch _ { return none }
  while voyage.crew[picked.who].task is not none {
    voyage.leak_gas(tried.place)
    if voyage.damage[tried.place].fire is some(fire) {
      part = voyage.design.part_at(tried.place) else panic("there's no part")
      voyage.feed_fire(tried.place)
      if fire.age + 1 == ticks_to_burn_out(part) { return false }
    }

    voyage.work_the_ship()
    if tried.job is :patch and voyage.hull.loads[tried.place].gas == 0 { return false }
  }

  true
}

// The fastest leak or the oldest fire that nobody is seeing to, out of those that can be saved if
// any can.
fn most_pressing(voyage: Voyage, job: crew.Job) -> Place? {
  choices = voyage.design.places().filter_map(place => {
    (damage, tried) = (voyage.damage[place], Order { job, place })
    urgency = try if job is :patch { damage.leak?.rate } else { damage.fire?.age }
    if voyage.crew.any(hand => hand.task?.order == tried) { return none }
    (not try is_done_in_time(voyage, tried), -urgency, place)
  })

  (try choices.min()).2
}

test "p and f go to what the hand would really save, whatever else is under way" (seed: u64) {
  var voyage = calm(shipyard.any_ship(seed)), rng = random.new(seed)
  cells = rng.sample(voyage.design.places_of(:hydrogen), 4)
  for cell in cells {
    if rng.below(4) > 0 and voyage.hull.loads[cell].gas > 0 {
      leak_down_to(
        edit voyage,
        grid.name_of(cell),
        min(rng.between(1, 600), voyage.hull.loads[cell].gas),
      )
    }

    if rng.below(2) == 0 { burning_for(edit voyage, grid.name_of(cell), rng.below(80)) }
  }

  if rng.choice(voyage.design.places_of(:engine)) is some(engine) {
    burning_for(edit voyage, grid.name_of(engine), rng.below(120))
  }

  cabin = voyage.crew[0].place
  for _ in 0..4 {
    for what in [Command.patch, :fight_fire] {
      var pressed = copy voyage
      reply = mate.command(edit pressed, what, cabin)
      chosen: Place? = if reply is :sent(sent, _) { sent.place } else { none }
      expect chosen == most_pressing(voyage, what.job)
    }

    what = [Command.patch, :fight_fire, :vent][rng.below(3)]
    _ = mate.command(edit voyage, what, rng.choice(cells) else return)
  }
}

test "d doesn't allow for crates that are on their way, and x does" {
  var ship = Design.starter()
  ship.change_fill(grid.named("D10"), -1)
  var voyage = calm(ship)
  _ = answer_to(edit voyage, ">>")
  var dropping = copy voyage, draining = copy voyage
  expect answer_to(edit dropping, "d").starts_with("Cleo will drop water from D4,")
  expect answer_to(edit draining, "x").starts_with("Cleo will drain fuel from E8,")
  finish_work(edit voyage)
  expect load(voyage, "D10").cargo == 4 * 150
  expect answer_to(edit voyage, "d").contains("will drop water from D11,")
}

test "a vent is judged as a full 75 kg, even from a cell that has less" {
  var ship = Design.starter()
  ship.fit(grid.named("B12"), :helium)
  var voyage = calm(ship)
  stage(edit voyage, :vent, ["B12"], 9)
  stage(edit voyage, :vent, ["B3"], 10)
  stage(edit voyage, :vent, ["A4"], 1)
  expect load(voyage, "B12").gas == 25 and flight_screen(voyage).contains("→ 1.4° tail down")
  expect answer_to(edit voyage, "v").contains("will vent gas from B12,")
}

test "a hand who's caught in a fire steps aft, even into a dead end" {
  var voyage = calm()
  voyage.move_hand(0, grid.named("B5"))
  tear(edit voyage, "A8")
  expect answer_to(edit voyage, "p").starts_with("Ada will patch the leak at A8,")
  set_alight(edit voyage, "B5")
  fly(edit voyage, 1)
  expect whereabouts(voyage).starts_with("B4 ")
  expect story(voyage).last_items(2) == [
    "Ada was cut off, and couldn't patch the leak at A8.",
    "Cleo will patch the leak at A8 instead.",
  ]
}

test "hands who have nowhere to step out of a fire read TRAPPED" {
  var voyage = calm()
  for place in ["D7", "D8", "D9"] { set_alight(edit voyage, place) }
  fly(edit voyage, ticks_per_minute)
  screen = flight_screen(voyage)
  for hand in ["Ada free", "Bram free", "Cleo TRAPPED", "Dov TRAPPED"] {
    expect screen.contains(hand)
  }
}

test "a ship that's adrift is told how long she has, and each stalled engine gets one hand" {
  var voyage = with_stopped_engines()
  fly(edit voyage, 10 * ticks_per_minute)
  expect flight_screen(voyage).contains("Adrift lost in 50 min")
  expect answer_to(edit voyage, "m").starts_with("Ada will mend the engine at E6,")
  expect answer_to(edit voyage, "m").starts_with("Cleo will mend the engine at E9,")
  expect answer_to(edit voyage, "m") == "No engine is waiting to be mended."
}

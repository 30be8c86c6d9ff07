// What each key allows for: the orders that are under way, and what can't be saved in time.
import ./mate { Command }
import ./screen/player {
  answer_to, flight_screen, no_fuel, no_gas, no_ice, no_leak, no_room, picked_by,
}
import ./shipyard { racked_starter, starter_with, with_a_third_tank }

// Leaks and fires that are past saving

test "a leak that will have emptied before it's patched comes after one that won't" {
  var voyage = calm()
  leak_down_to(edit voyage, "A5", 50)
  tear(edit voyage, "A10")
  expect answer_to(edit voyage, "p").starts_with("Ada will patch the leak at A10")
  finish_work(edit voyage)
  expect load(voyage, "A10").gas == 568
}

test "a leak still comes first if it can be saved, or is under the cursor, or is the only one" {
  (gas, cursor, has_another) = each((200, "C6", true), (50, "A5", true), (50, "C6", false))
  var voyage = calm()
  leak_down_to(edit voyage, "A5", gas)
  if has_another { tear(edit voyage, "A10") }
  expect answer_to(edit voyage, "p", cursor).starts_with("Ada will patch the leak at A5")
}

test "a leak is past saving if its last gas goes in the quarter minute that the patch would end" {
  // Ada takes 12 ticks to get there, and 12 to patch it.
  (gas, first) = each((24 * 7, "A10"), (24 * 7 + 1, "A5"))
  var voyage = calm()
  leak_down_to(edit voyage, "A5", gas)
  tear(edit voyage, "A10")
  expect picked_by(edit voyage, "p") == first
}

test "leaks that are past saving go fastest first, and before a cell that has leaked empty" {
  var voyage = calm(shipyard.racked_starter())
  leak_empty(edit voyage, "A4")
  tear(edit voyage, "A5", :hail)
  while load(voyage, "A5").gas > 20 { voyage.leak_gas(grid.named("A5")) }
  leak_down_to(edit voyage, "A6", 20)
  tear(edit voyage, "A7", :lightning)
  for pick in ["A7", "A6", "A5", "A4", no_leak] { expect picked_by(edit voyage, "p") == pick }
}

test "a fire that will have burned away before it's out comes after one that won't" {
  var voyage = calm()
  burning_for(edit voyage, "B12", ticks_to_burn_out(:hydrogen) - 2 * ticks_per_minute)
  set_alight(edit voyage, "A6")
  var pointed = copy voyage
  expect answer_to(edit voyage, "f").starts_with("Ada will fight the fire at A6")
  expect answer_to(edit voyage, "f").contains("will fight the fire at B12")
  expect answer_to(edit pointed, "f", "B12").contains("will fight the fire at B12")
}

// Gives the order, and plays on with no new harm to see if it's done in time. It's none if nobody
// could be sent.
fn is_done_in_time(take voyage: Voyage, tried: Order) -> Bool? {
  picked = voyage.give(tried) catch _ { return none }
  while voyage.crew[picked.who].task is not none {
    voyage.leak_gas(tried.place)
    if voyage.damage[tried.place].fire is some(fire) {
      part = voyage.design.part_at(tried.place) else panic("there's no part")
      voyage.feed_fire(tried.place)
      if fire.age + 1 == ticks_to_burn_out(part) { return false }
    }

    voyage.work_the_ship()
    if tried.job is :patch and voyage.hull.loads[tried.place].gas == 0 { return false }
  }

  true
}

// The fastest leak or the oldest fire that nobody is seeing to, out of those that can be saved if
// any can.
fn most_pressing(voyage: Voyage, job: Job) -> Place? {
  choices = voyage.design.places().filter_map(place => {
    (damage, tried) = (voyage.damage[place], Order { job, place })
    urgency = try if job is :patch { damage.leak?.rate } else { damage.fire?.age }
    if voyage.crew.any(hand => hand.task?.order == tried) { return none }
    (not try is_done_in_time(voyage, tried), -urgency, place)
  })

  (try choices.min()).2
}

test "p and f go to what the hand would really save, whatever else is under way" (seed: u64) {
  var voyage = calm(shipyard.any_ship(seed)), rng = random.new(seed)
  cells = rng.sample(voyage.design.places_of(:hydrogen), 4)
  for cell in cells {
    if rng.below(4) > 0 and voyage.hull.loads[cell].gas > 0 {
      leak_down_to(
        edit voyage,
        grid.name_of(cell),
        min(rng.between(1, 600), voyage.hull.loads[cell].gas),
      )
    }

    if rng.below(2) == 0 { burning_for(edit voyage, grid.name_of(cell), rng.below(80)) }
  }

  if rng.choice(voyage.design.places_of(:engine)) is some(engine) {
    burning_for(edit voyage, grid.name_of(engine), rng.below(120))
  }

  cabin = voyage.crew[0].place
  for _ in 0..4 {
    for what in [Command.patch, :fight_fire] {
      var pressed = copy voyage
      reply = mate.command(edit pressed, what, cabin)
      chosen: Place? = if reply is :sent(sent, _) { sent.place } else { none }
      expect chosen == most_pressing(voyage, what.job)
    }

    what = [Command.patch, :fight_fire, :vent][rng.below(3)]
    _ = mate.command(edit voyage, what, rng.choice(cells) else return)
  }
}

// Ice that will be knocked off

test "ice that an order will knock off isn't offered again, unless that hand is recalled" {
  var voyage = iced([("A11", 100), ("A10", 90), ("A5", 80)])
  cursor = each("C6", "A10")
  expect answer_to(edit voyage, "i").starts_with("Ada will chip the ice at A11")
  expect answer_to(edit voyage, "i", cursor).starts_with("Bram will chip the ice at A5")
  expect answer_to(edit voyage, "i", cursor) == no_ice
  expect answer_to(edit voyage, "1i").starts_with("Ada will chip the ice at A11")
}

test "an order whose own ice has melted will knock none off, so the ice beside it is offered" {
  var voyage = iced([("A11", 1), ("A10", 1)])
  _ = voyage.give(order(:chip_ice, "A11"))
  voyage.remove_ice(0, 1)
  for pick in ["A10", no_ice] { expect picked_by(edit voyage, "i") == pick }
}

// This goes by what the hands then do, and knows nothing of how far a chip reaches.
test "however often i is pressed, nobody walks for nothing, and no ice is passed over" (seed: u64) {
  var voyage = calm(shipyard.any_ship(seed)), rng = random.new(seed)
  icing = begin_icing(edit voyage)
  for place in rng.sample(voyage.exposed_places(), rng.between(1, 8)) {
    glaze(edit voyage, grid.name_of(place), icing, rng.between(1, 99))
  }

  var sent = 0, reply = mate.Reply.needless
  loop {
    cursor = rng.choice(voyage.exposed_places()) else panic("she has no parts")
    reply = mate.command(edit voyage, :chip_ice, cursor)
    if reply is :sent(_, _) { sent += 1 } else { break }
  }

  while voyage.crew.any(hand => hand.task is not none) { voyage.work_the_ship() }
  expect voyage.journal.events.count(event => event.what is :chipped_ice(_, _, _)) == sent
  expect (reply is :needless) == (ice(voyage) == 0)
}

// Room and gas that top-ups will use

test "room and gas that earlier orders will use aren't offered again, unless they're recalled" {
  (bottles, answers) = each(
    (5, ["B3", "B3", no_room]),
    (2, ["B3", "B3", no_room]),
    (1, ["B3", no_gas, no_gas]),
    (0, [no_gas, no_gas, no_gas]),
  )

  var voyage = calm(racked_starter([("B3", 3), ("E5", bottles)]))
  for answer in answers { expect picked_by(edit voyage, "t", "B3") == answer }
  voyage.recall(0)
  expect picked_by(edit voyage, "t", "B3") == answers[0]
}

test "the cell that leaves her nearest level is topped up, counting the orders under way" {
  var voyage = calm(racked_starter([("B3", 3), ("B12", 3)]))
  expect voyage.pitch == 22 and picked_by(edit voyage, "t") == "B3"
  expect Balance.of(voyage.loads_after_top_ups()).trim() == -7

  // The last 100 kg for B3 ties with 200 kg for B12, so it goes to the cell that's further aft.
  ahead = Balance.of(voyage.loads_after_top_ups())
  expect ahead.plus(Balance.at(grid.named("B3"), Load { gas: 100 })).trim() == -22
  expect ahead.plus(Balance.at(grid.named("B12"), Load { gas: 200 })).trim() == 22
  expect picked_by(edit voyage, "t") == "B3"

  // With room for 200 kg in each, they take turns.
  var emptier = calm(racked_starter([("B3", 2), ("B12", 2), ("D4", 4), ("D11", 4)]))
  expect picked_by(edit emptier, "t") == "B3"
  var pointed = copy emptier
  expect picked_by(edit emptier, "t") == "B12" and picked_by(edit pointed, "t", "B3") == "B3"
}

test "a top-up whose cell has been torn holds back no gas" {
  var voyage = calm(racked_starter([("B3", 3), ("B12", 3), ("E5", 1)]))
  expect picked_by(edit voyage, "t") == "B3" and picked_by(edit voyage, "t") == no_gas
  tear(edit voyage, "B3")
  expect picked_by(edit voyage, "t") == "B12"
}

test "what earlier orders will use is reckoned in the order that they'll end" {
  var ship = racked_starter([("B3", 4), ("C8", 2), ("A7", 3), ("A8", 4), ("E5", 1)])
  ship.fit(grid.named("E10"), :rack)
  ship.change_fill(grid.named("E10"), -4)
  var voyage = calm(ship)
  stage(edit voyage, :top_up, ["A8"], 1)

  // Cleo is on the spot, so she takes the one rack's 200 kg, and leaves Ada the other's 50.
  expect picked_by(edit voyage, "t", "B3") == "B3" and picked_by(edit voyage, "t", "C8") == "C8"
  expect picked_by(edit voyage, "t", "A7") == no_gas
  finish_work(edit voyage)
  expect load(voyage, "B3").gas == 650 and voyage.bottled_gas() == 0
}

// This goes by what the hands then do, and knows nothing of how the mate reckons.
test "in calm air, orders that are given at once use just the room and gas that were reckoned" (
  seed: u64,
) {
  var voyage = with_stopped_engines(shipyard.racked_ship(seed)), rng = random.new(seed)
  for _ in 0..12 {
    _ = mate.command(edit voyage, :top_up, rng.below(grid.place_count))
    fly(edit voyage, rng.below(4))
  }

  reckoned = voyage.loads_after_top_ups()
  finish_work(edit voyage)
  if voyage.ending is not none or voyage.too_high_event is not none { return }
  expect voyage.hull.loads.map(load => (load.gas, load.bottled_gas))
    == reckoned.map(load => (load.gas, load.bottled_gas))
}

// Draining, which allows for every order

test "fuel that an earlier order will drain isn't offered again, even at the cursor" {
  var voyage = calm(with_a_third_tank(1))
  expect picked_by(edit voyage, "x", "E5") == "E5"
  expect answer_to(edit voyage, "x", "E5").starts_with("Bram will drain fuel from E7,")
  fly(edit voyage, 3 * ticks_per_minute)
  expect load(voyage, "E5").fuel == 0 and flight_screen(voyage).contains("Fuel 1,338 kg")
}

test "once all her fuel is spoken for or gone, there's none left to drain" {
  var voyage = calm(starter_with(2, 0, crates: 5))
  fly(edit voyage, ticks_per_minute)
  for answer in ["E7", "E7", no_fuel] { expect picked_by(edit voyage, "x") == answer }
  voyage.recall(1)
  expect picked_by(edit voyage, "x") == "E7"
  finish_work(edit voyage)
  expect voyage.fuel() == 0 and picked_by(edit voyage, "x", "E7") == no_fuel
}

test "a tank is judged by what it would really lose" {
  var voyage = calm(with_a_third_tank(1))
  change_load(edit voyage, "E5", voyage.throttle_event, load => load.fuel = 10)

  // Any whole measure from E5 would do more for her trim than one from E7.
  expect voyage.hull.balance.trim() > 0 and picked_by(edit voyage, "x") == "E7"
}

test "the tank is picked for how she'll hang once any order under way is done" {
  (key, cursor, tank) = each(
    ("d", "D4", "E8"),
    ("v", "B12", "E8"),
    ("j", "D5", "E8"),
    (">", "D5", "E8"),
    ("g", "B11", "E8"),
    ("<", "D10", "E7"),
  )

  var voyage = calm()
  expect answer_to(edit voyage, key, cursor).contains(" will ")
  expect picked_by(edit voyage, "x") == tank
}

// This goes by a sister ship that flies on until her hands are done.
test "in any ship, no tank that could be drained would have left her nearer level" (seed: u64) {
  var voyage = calm(shipyard.tanked_ship(seed)), rng = random.new(seed)
  fly(edit voyage, rng.below(200))
  stall_engines(edit voyage)
  for _ in 0..3 {
    what = [Command.drain, :drain, :drop_water, :vent, :jettison, :shift_aft, :go][rng.below(7)]
    _ = mate.command(edit voyage, what, rng.below(grid.place_count))
    fly(edit voyage, rng.below(2))
  }

  var sister = copy voyage
  finish_work(edit sister)
  if sister.ending is not none or sister.journal.events.any(event => event.what is :rose_too_high) {
    return
  }

  choices = voyage.design.places_of(:fuel).filter_map(tank => {
    var loads = copy sister.hull.loads, trial = copy voyage
    if loads[tank].fuel == 0 { return none }
    _ = trial.give(Order { job: :drain, place: tank }) catch _ { return none }
    loads[tank].fuel = max(loads[tank].fuel - 150, 0)
    (Balance.of(loads).trim().abs(), grid.deck_of(tank), grid.column_of(tank))
  })

  reply = mate.command(edit voyage, :drain, voyage.design.places_of(:cabin)[0])
  picked = if reply is :sent(sent, _) { sent.place } else { none }
  expect picked == choices.min().map(((_, deck, column)) => grid.place_at(column, deck))
}

// The other keys that level her, which only allow for some

test "d doesn't allow for crates that are on their way, and x does" {
  var ship = Design.starter()
  ship.change_fill(grid.named("D10"), -1)
  var voyage = calm(ship)
  _ = answer_to(edit voyage, ">>")
  var dropping = copy voyage, draining = copy voyage
  expect answer_to(edit dropping, "d").starts_with("Cleo will drop water from D4,")
  expect answer_to(edit draining, "x").starts_with("Cleo will drain fuel from E8,")
  finish_work(edit voyage)
  expect load(voyage, "D10").cargo == 4 * 150
  expect answer_to(edit voyage, "d").contains("will drop water from D11,")
}

test "a vent is judged as a full 75 kg, even from a cell that has less" {
  var ship = Design.starter()
  ship.fit(grid.named("B12"), :helium)
  var voyage = calm(ship)
  stage(edit voyage, :vent, ["B12"], 9)
  stage(edit voyage, :vent, ["B3"], 10)
  stage(edit voyage, :vent, ["A4"], 1)
  expect load(voyage, "B12").gas == 25 and flight_screen(voyage).contains("→ 1.4° tail down")
  expect answer_to(edit voyage, "v").contains("will vent gas from B12,")
}

test "venting allows for a top-up that's under way" {
  var voyage = calm(racked_starter([("B3", 3), ("B12", 3)]))
  var untouched = copy voyage
  _ = picked_by(edit voyage, "t")
  expect answer_to(edit untouched, "v").contains("from B12")
    and answer_to(edit voyage, "v").contains("from A4")
}

test "dropping water allows for just the fuel that the orders under way will drain" {
  (aft_fuel, tank) = each((150, "D11"), (10, "D4"))
  var ship = with_a_third_tank(1)
  ship.fit(grid.named("E10"), :fuel)
  ship.change_fill(grid.named("E10"), -4)
  var voyage = calm(ship)

  // She's level, with as much in E10 as in E5. Then E8 and E5 are to be drained.
  for name in ["E5", "E10"] {
    change_load(edit voyage, name, voyage.throttle_event, load => load.fuel = aft_fuel)
  }

  for name in ["E8", "E5"] { expect picked_by(edit voyage, "x", name) == name }
  expect answer_to(edit voyage, "d").contains("will drop water from {tank},")
}

test "venting, jettisoning and topping up allow for draining too" {
  (key, unaided, aided) = each(("v", "A7", "A4"), ("j", "D5", "D10"), ("t", "B3", "B12"))
  var ship = shipyard.racked_starter([("B3", 4), ("B12", 4)])
  ship.fit(grid.named("E10"), :rack)
  var voyage = calm(ship), sister = calm(ship)
  expect answer_to(edit sister, key).contains(" {unaided},")
  for _ in 0..3 { expect picked_by(edit voyage, "x", "E7") == "E7" }
  expect answer_to(edit voyage, key).contains(" {aided},")
}

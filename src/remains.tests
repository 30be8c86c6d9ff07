// A broken keel's figures for shifts and top-ups, which only count for what's still aboard.
import ./inquest { OrderKind }
import ./mate
import ./screen/player { inquest_text, why }
import ./screen/words
import ./shipyard

// Crates that are gone

fn with_two_crates_shifted() -> Voyage {
  var voyage = calm()
  for _ in 0..2 { stage_shift(edit voyage, "D5", "D10") }
  voyage
}

fn Voyage.snap_by_the_bow(edit self) {
  stage(edit self, :vent, ["B12", "A11", "C11"], 10)
  skip_to_the_wreck(edit self)
}

test "crates that were shifted and then thrown overboard aren't blamed" {
  var voyage = with_two_crates_shifted()
  stage(edit voyage, :jettison, ["D10"], 5)
  stage(edit voyage, :jettison, ["D5"], 1)
  voyage.snap_by_the_bow()
  expect inquest_text(voyage).contains("was settling toward 35.2° nose down.")
  expect why(voyage) == ["0:09 You had gas vented 30 times, from 0:09 to 0:38. +35.2°"]
}

test "a hold's own crates go first, and the shifts are blamed for those that are left" {
  (thrown, angle, figure) = each((4, "35.0°", "+3.0°"), (3, "36.4°", "+5.9°"))
  var voyage = with_two_crates_shifted()
  stage(edit voyage, :jettison, ["D10"], thrown)
  voyage.snap_by_the_bow()
  expect inquest_text(voyage).contains("was settling toward {angle} nose down.")
  expect why(voyage)[1..] == ["0:01 You had a crate shifted 2 times, from 0:01 to 0:02. {figure}"]
}

test "a crate's loss is judged by where it was lost, even if it had been shifted there" {
  var voyage = with_two_crates_shifted()
  stage(edit voyage, :jettison, ["D10"], 5)
  stage(edit voyage, :vent, ["B3", "A4", "C4"], 10)
  skip_to_the_wreck(edit voyage)
  expect voyage.fuel() == 1500
  expect inquest_text(voyage).contains("was settling toward 36.6° tail down.")
  expect why(voyage) == [
    "0:08 You had gas vented 30 times, from 0:08 to 0:37. +35.1°",
    "0:03 You had a crate thrown overboard 5 times, from 0:03 to 0:07. +7.5°",
  ]
}

test "crates that were shifted and then burned aren't blamed" {
  var voyage = with_two_crates_shifted()
  burn_away(edit voyage, "D10")
  stage(edit voyage, :vent, ["A10"], 10)
  voyage.snap_by_the_bow()
  expect why(voyage) == ["0:03 You had gas vented 40 times, from 0:03 to 0:42. +46.6°"]
}

test "each crate counts from its own hold, wherever it was put down" {
  var ship = Design.starter()
  ship.fit(grid.named("D9"), :hold)
  var voyage = calm(ship)
  stage_shift(edit voyage, "D5", "D10", stop: "D6")
  stage_shift(edit voyage, "D10", "D5", stop: "D8")
  stage_shift(edit voyage, "D9", "D10")
  (thrown, homes) = each(("D6", [2, 3, 3]), ("D8", [3, 3, 2]))
  stage(edit voyage, :jettison, [thrown], 1)
  loads = voyage.loads_without_shifts()
  expect ship.places_of(:hold).map(hold => loads[hold].cargo / 150) == homes
}

test "crates that two hands exchange at the same time aren't blamed when one hold is emptied" {
  var voyage = calm()
  for way in [shift("D5", "D10"), shift("D10", "D5")] { _ = voyage.give(way) }
  finish_work(edit voyage)
  stage(edit voyage, :jettison, [each("D5", "D10")], 3)
  expect voyage.loads_without_shifts() == voyage.hull.loads
}

// Crates that were put back

// The starter ship, after a crate has been carried aft and back again this many times.
fn after_round_trips(count: Int) -> Voyage {
  var voyage = calm()
  for _ in 0..count {
    carry_out(edit voyage, shift("D10", "D5"))
    carry_out(edit voyage, shift("D5", "D10"))
  }

  voyage
}

fn Voyage.snap_her_keel(edit self) {
  for cell in ["B3", "A4", "C4"] { tear(edit self, cell) }
  fly_to_end(edit self)
  expect @ending == :broke_up
}

test "crates that were put back aren't blamed for a broken keel" {
  var voyage = after_round_trips(each(1, 16))
  voyage.snap_her_keel()
  expect why(voyage)[0].contains("Flew into a gale.")
  expect why(voyage).filter(row => row.contains("crate")) == []
}

// The shifts that are still charged with moving any weight, each with its time.
fn Voyage.shifts_charged(self) -> List<Text> {
  @hull.accounts.filter_map((id, account) => {
    event = @journal.events[id]
    if event.what is not :shifted_crate(_, _, _) or account == Balance {} { return none }
    "{words.clock(event.tick)} {event.what.sentence()}"
  })
}

test "of many shifts, all are counted, and only the one that wasn't undone adds to the figure" {
  var voyage = after_round_trips(3)
  carry_out(edit voyage, shift("D10", "D5"))
  voyage.snap_her_keel()
  expect voyage.shifts_charged() == ["0:26 You had Ada carry a crate from D10 toward D5."]
  expect why(voyage).filter(row => row.contains("crate"))
    == ["0:02 You had a crate shifted 7 times, from 0:02 to 0:26. +2.9°"]
}

test "a return trip undoes the latest shift" {
  var voyage = calm()
  for _ in 0..2 { carry_out(edit voyage, shift("D10", "D5")) }
  carry_out(edit voyage, shift("D5", "D10"))
  expect voyage.shifts_charged() == ["0:02 You had Ada carry a crate from D10 toward D5."]
}

test "steep flying isn't traced to a crate that was put back" {
  var voyage = after_round_trips(1)
  for _ in 0..6 { carry_out(edit voyage, order(:vent, "A5")) }
  fly(edit voyage, 200)
  tipper = voyage.waste.steepest?.tipper else panic("nothing tipped her")
  expect voyage.journal.events[tipper].what is :vented(_, _, _)
}

// This goes by where the crates really are, and knows nothing of who carried them.
test "shifts are charged with just as far as the crates have got" (seed: u64) {
  var ship = shipyard.any_ship(seed), rng = random.new(seed)
  for walkway in ship.places_of(:walkway) {
    if rng.below(6) == 0 { ship.fit(walkway, :hold) }
  }

  var voyage = calm(ship)
  before = voyage.balance_of_cargo()
  while voyage.ending is none and voyage.tick < 300 {
    cursor = rng.below(grid.place_count)
    match rng.below(20) {
      0 => voyage.recall(rng.below(voyage.crew.size))
      1..=2 => _ = mate.command(edit voyage, :shift_aft, cursor)
      3..=4 => _ = mate.command(edit voyage, :shift_forward, cursor)
      else => voyage.advance()
    }

    moved = voyage.balance_of_cargo().minus(before)
    charged = voyage.hull.accounts.filter_map((id, account) => {
      if voyage.journal.events[id].what is :shifted_crate(_, _, _) { account } else { none }
    })

    expect charged.sum(account => account.weight_along.abs()) == moved.weight_along.abs()
    expect charged.sum(account => account.weight_up.abs()) == moved.weight_up.abs()
  }
}

fn Voyage.balance_of_cargo(self) -> Balance {
  Balance.of(@hull.loads.map(load => Load { cargo: load.cargo }))
}

// Gas that's gone

fn with_b3_topped_up() -> Voyage {
  var voyage = calm(shipyard.racked_starter([("B3", 3)]))
  stage(edit voyage, :top_up, ["B3"], 2)
  voyage
}

fn Voyage.snap_a_light_ship_by_the_bow(edit self) {
  stage(edit self, :drop_water, ["D4"], 5)
  stage(edit self, :vent, ["A10"], 10)
  @snap_by_the_bow()
}

test "a cell's own gas goes first, and the top-ups are blamed for what's left" {
  var voyage = with_b3_topped_up()
  stage(edit voyage, :vent, ["B3"], 8)
  voyage.snap_a_light_ship_by_the_bow()
  expect inquest_text(voyage).contains("was settling toward 49.5° nose down.")
  expect why(voyage).first_items(3) == [
    "0:03 You had gas vented 48 times, from 0:03 to 0:55. +38.0°",
    "0:11 You had water dropped 5 times, from 0:11 to 0:15. +14.7°",
    "0:01 You had a cell topped up 2 times, from 0:01 to 0:02. +2.7°",
  ]
}

test "top-ups aren't blamed once their cell is empty, however that came about" {
  var voyage = with_b3_topped_up()
  match each("vented", "leaked", "burned") {
    "vented" => stage(edit voyage, :vent, ["B3"], 10)
    "leaked" => leak_empty(edit voyage, "B3")
    else => burn_away(edit voyage, "B3")
  }

  voyage.snap_a_light_ship_by_the_bow()
  expect inquest_text(voyage).contains("was settling toward 46.8° nose down.")
  expect why(voyage).filter(row => row.contains("topped up")) == []
}

// Drawn voyages

// Follows each crate and each kilogram of gas as it goes, and knows nothing of the accounts.
data Purser {
  // For each place, where each of its crates was at the launch, in the order that they came.
  crates: List<List<Place>>,
  // For each place, what's left of the gas that she cast off with.
  own_gas: List<Size>,
}

fn Purser.of(voyage: Voyage) -> Purser {
  Purser {
    crates: List.filled_by(grid.place_count, at => {
      List.filled(voyage.hull.loads[at].cargo / 150, Place(at))
    }),
    own_gas: voyage.hull.loads.map(load => load.gas),
  }
}

fn Purser.see_carried(edit self, from: Place, to: Place) {
  at = @crates[from].find_last_where(home => home != from) else 0
  home = @crates[from].remove(at)
  @crates[to].push(home)
}

fn Purser.see_losses(edit self, before: Voyage, after: Voyage) {
  for place, now in after.hull.loads {
    @own_gas[place] = max(@own_gas[place] - max(before.hull.loads[place].gas - now.gas, 0), 0)
    while 150 * @crates[place].size > now.cargo {
      _ = @crates[place].remove(@crates[place].find(place) else 0)
    }
  }
}

// What she'd hold if the crates that are aboard had never moved, or with only her own gas.
fn Purser.loads_without(self, kind: OrderKind, voyage: Voyage) -> List<Load> {
  homes = @crates.flat_map(here => here)
  List.filled_by(grid.place_count, place => if kind is :topping_up {
    Load { ..voyage.hull.loads[place], gas: @own_gas[place] }
  } else {
    Load { ..voyage.hull.loads[place], cargo: 150 * homes.count(home => home == place) }
  })
}

// Has one hand shift a crate, and often recalls them on the way.
fn Voyage.shift_any_crate(edit self, edit purser: Purser, edit rng: Rng) {
  what = [mate.Command.shift_aft, :shift_forward][rng.below(2)]
  cursor = rng.choice(grid.places_where(place => @loose_crates(place) > 0)) else return
  :sent(sent, picked) = mate.command(edit self, what, cursor) else return
  while @crew[picked.who].task is some(task) and task.carrying is none { @work_the_ship() }
  for _ in 0..rng.below(40) { @work_the_ship() }
  @recall(picked.who)
  purser.see_carried(sent.place, @crew[picked.who].place)
}

fn Voyage.lose_any_crates(edit self, edit rng: Rng) {
  place = rng.choice(grid.places_where(place => @loose_crates(place) > 0)) else return
  if rng.below(4) > 0 or @hull.loads[place].crew > 0 {
    return stage(edit self, :jettison, [grid.name_of(place)], rng.between(1, @loose_crates(place)))
  }

  burn_away(edit self, grid.name_of(place))
}

fn Voyage.lose_any_gas(edit self, edit rng: Rng) {
  cell = grid.name_of(rng.choice(@design.places_of(:hydrogen)) else return)
  if load(self, cell).gas == 0 { return }
  if rng.below(2) == 0 { return stage(edit self, :vent, [cell], rng.below(10)) }
  tear(edit self, cell)
  leak_for(edit self, cell, rng.below(120))
  stage(edit self, :patch, [cell], 1)
}

test "shifts and top-ups are blamed for just what's still aboard" (seed: u64) {
  var ship = shipyard.racked_ship(seed), rng = random.new(seed)
  for walkway in ship.places_of(:walkway) {
    if rng.below(6) == 0 { ship.fit(walkway, :hold) }
  }

  var voyage = calm(ship), purser = Purser.of(voyage)
  set_altitude(edit voyage, 1000)  // With her extra holds, she may have been too heavy to rise.
  for step in 1..=40 {
    before = voyage
    match rng.below(8) {
      0..=2 => voyage.shift_any_crate(edit purser, edit rng)
      3 => voyage.lose_any_crates(edit rng)
      4 => voyage.lose_any_gas(edit rng)
      else => if rng.choice(ship.places_of(:hydrogen)) is some(cell) {
        stage(edit voyage, :top_up, [grid.name_of(cell)], 1)
      }
    }

    purser.see_losses(before, voyage)
    if step % 10 == 0 {
      for end in [-1, 1] { expect_fair_figures(voyage, purser, end) }
    }
  }
}

// Vents from the stern, or for -1 from the bow, until she snaps.
fn expect_fair_figures(take voyage: Voyage, take purser: Purser, end: Int) {
  before = voyage
  for place in voyage.design.places().sorted_by(place => end * grid.column_of(place)) {
    while voyage.hull.loads[place].gas > 0 and voyage.hull.balance.trim().abs() < breaking_pitch {
      stage(edit voyage, :vent, [grid.name_of(place)], 1)
    }
  }

  if voyage.hull.balance.trim().abs() < breaking_pitch { return }
  skip_to_the_wreck(edit voyage)
  purser.see_losses(before, voyage)
  for kind in [OrderKind.shifting_crates, :topping_up] {
    spared = Balance.of(purser.loads_without(kind, voyage))
    tilt = voyage.hull.balance.trim().abs() - max(voyage.pitch.sign() * spared.trim(), 0)
    expect voyage.figure_for(kind) == if tilt > 0 { tilt } else { none }
  }
}

fn Voyage.figure_for(self, kind: OrderKind) -> Int? {
  line = try inquest.findings(self).first_where(finding => match finding.cause {
    :orders(joined, _) => joined == kind
    :event(id) => match @journal.events[id].what {
      :shifted_crate(_, _, _) => kind is :shifting_crates
      :topped_up(_, _, _) => kind is :topping_up
      else => false
    }
    else => false
  })

  if line.harm is some(:tilted(tilt)) { tilt } else { none }
}

// The inquests of keels that orders broke.
import ./inquest { OrderKind }
import ./mate
import ./screen/player { Player, inquest_screen, inquest_text, why }
import ./shipyard

fn vented_aft() -> Voyage {
  var voyage = calm()
  stage(edit voyage, :vent, ["B3", "A4", "C4"], 10)
  voyage
}

test "water that was dropped evenly is only blamed for what all the drops did together" {
  var voyage = vented_aft()
  stage(edit voyage, :drop_water, ["D4", "D11"], 5)
  skip_to_the_wreck(edit voyage)
  expect inquest_text(voyage).contains("was settling toward 36.1° tail down.")
  expect why(voyage) == [
    "0:01 You had gas vented 30 times, from 0:01 to 0:30. +36.1°",
    "0:31 You had water dropped 10 times, from 0:31 to 0:40. +1.5°",
  ]
}

const about_the_figures = "Figures show how much less she'd tilt that way without each cause, stopping at level, and needn't add up."

test "a broken keel's inquest says what its figures mean, and a sinking's doesn't" {
  var voyage = vented_aft()
  skip_to_the_wreck(edit voyage)
  expect inquest_screen(voyage).has(about_the_figures)

  var sunk = calm()
  stage(edit sunk, :vent, ["A7", "A8"], 10)
  skip_to_the_sea(edit sunk)
  expect not inquest_text(sunk).contains("needn't add up")
}

test "drops that together helped her have no line" {
  var voyage = vented_aft()
  stage(edit voyage, :drop_water, ["D4", "D4", "D11"], 1)
  skip_to_the_wreck(edit voyage)
  expect inquest_text(voyage).contains("was settling toward 32.2° tail down.")
  expect why(voyage) == ["0:01 You had gas vented 30 times, from 0:01 to 0:30. +32.2°"]
}

test "a lone drop that helped to snap her keel is told in full" {
  var voyage = vented_aft()
  stage(edit voyage, :drop_water, ["D11"], 1)
  skip_to_the_wreck(edit voyage)
  expect inquest_text(voyage).contains("was settling toward 37.4° tail down.")
  expect why(voyage) == [
    "0:01 You had gas vented 30 times, from 0:01 to 0:30. +34.8°",
    "0:31 You had Ada drop 200 kg of water from D11. +2.8°",
  ]
}

test "drops that together helped her, but led to a tear, have a line with no figure" {
  var voyage = vented_aft()
  stage(edit voyage, :drop_water, ["D4", "D4", "D11"], 1)
  tear(edit voyage, "A5", :pressure)
  leak_for(edit voyage, "A5", 10)
  skip_to_the_wreck(edit voyage)
  expect why(voyage)[1..] == [
    "0:31 You had water dropped 3 times, from 0:31 to 0:33.",
    "0:33 └ She rose past 2,000 m, where the gas swells.",
    "0:33 └ Swelling gas tore the cell at A5. +1.1°",
  ]
}

test "a cause without which she'd have hung the other way is blamed for her whole angle" {
  var voyage = calm()
  stage(edit voyage, :drop_water, ["D4"], 5)
  expect voyage.hull.balance.trim() == -147
  stage(edit voyage, :vent, ["B3", "A4", "C4", "A5", "C5"], 10)
  skip_to_the_wreck(edit voyage)
  expect inquest_text(voyage).contains("was settling toward 44.7° tail down.")
  expect why(voyage) == ["0:06 You had gas vented 50 times, from 0:06 to 0:55. +44.7°"]
}

test "a trim and a figure past 90° read as over 90°, and all fits the smallest screen" {
  var voyage = vented_aft()
  stage(edit voyage, :vent, ["A5", "C5", "A6", "A7"], 10)
  stage(edit voyage, :drop_water, ["D11"], 5)
  var player = Player.aboard(voyage, (80, 24))
  expect player.screen().contains("Trim level  → over 90° tail down")

  skip_to_the_wreck(edit voyage)
  expect inquest.findings(voyage)[0].harm == :tilted(909)
  rows = inquest_screen(voyage, (80, 24))
  expect rows.has("She cast off level, and was settling toward over 90° tail down.")
  expect rows.join(" ").contains(about_the_figures)
  expect rows.filter(row => row.contains("You had")) == [
    "0:01 You had gas vented 70 times, from 0:01 to 1:10. over 90°",
    "1:11 You had water dropped 5 times, from 1:11 to 1:15. +17.6°",
  ]
}

// Three cells aft lose their gas a kilogram at a time, by vents or by tears.
fn tipped_by_trifles(is_vented: Bool, take ship: Design = Design.starter()) -> Voyage {
  // With her engines stopped, she burns no fuel that could be blamed.
  var voyage = with_stopped_engines(ship)
  hail = brush_with(edit voyage, :hail)
  for cell in ["A4", "C4", "B3"] {
    place = grid.named(cell)
    for _ in 0..740 {
      event = if is_vented {
        voyage.record(:vented(:ada, place, 1))
      } else {
        voyage.record(:torn(place, :hail), hail)
      }

      voyage.hull.change(place, event, load => load.gas -= 1)
    }
  }

  voyage
}

test "vents that are each too small to measure are blamed for what they did together" {
  var voyage = tipped_by_trifles(is_vented: true)
  fly_to_end(edit voyage)
  expect why(voyage) == ["0:00 You had gas vented 2220 times, from 0:00 to 0:00. +34.1°"]
}

test "a keel that's snapped by things too small to measure still has a cause" {
  var voyage = tipped_by_trifles(is_vented: false)
  fly_to_end(edit voyage)
  expect voyage.ending == :broke_up
  expect why(voyage) == ["0:00 Flew into hail.", "0:00 └ Hail tore the cell at B3."]
}

test "if nothing makes a tenth of a degree, the order that turned her hardest stands alone" {
  var voyage = tipped_by_trifles(is_vented: false)
  stage(edit voyage, :drop_water, ["D4", "D4", "D11"], 1)
  skip_to_the_wreck(edit voyage)
  expect why(voyage) == ["0:03 You had Ada drop 200 kg of water from D11."]
}

// Crates and gas that are gone

fn with_two_crates_shifted() -> Voyage {
  var voyage = calm()
  for _ in 0..2 { stage_shift(edit voyage, "D5", "D10") }
  voyage
}

fn Voyage.snap_by_the_bow(edit self) {
  stage(edit self, :vent, ["B12", "A11", "C11"], 10)
  skip_to_the_wreck(edit self)
}

test "crates that were shifted and then thrown overboard aren't blamed" {
  var voyage = with_two_crates_shifted()
  stage(edit voyage, :jettison, ["D10"], 5)
  stage(edit voyage, :jettison, ["D5"], 1)
  voyage.snap_by_the_bow()
  expect inquest_text(voyage).contains("was settling toward 35.2° nose down.")
  expect why(voyage) == ["0:09 You had gas vented 30 times, from 0:09 to 0:38. +35.2°"]
}

test "a hold's own crates go first, and the shifts are blamed for those that are left" {
  (thrown, angle, figure) = each((4, "35.0°", "+3.0°"), (3, "36.4°", "+5.9°"))
  var voyage = with_two_crates_shifted()
  stage(edit voyage, :jettison, ["D10"], thrown)
  voyage.snap_by_the_bow()
  expect inquest_text(voyage).contains("was settling toward {angle} nose down.")
  expect why(voyage)[1..] == ["0:01 You had a crate shifted 2 times, from 0:01 to 0:02. {figure}"]
}

test "a crate's loss is judged by where it was lost, even if it had been shifted there" {
  var voyage = with_two_crates_shifted()
  stage(edit voyage, :jettison, ["D10"], 5)
  stage(edit voyage, :vent, ["B3", "A4", "C4"], 10)
  skip_to_the_wreck(edit voyage)
  expect voyage.fuel() == 1500
  expect inquest_text(voyage).contains("was settling toward 36.6° tail down.")
  expect why(voyage) == [
    "0:08 You had gas vented 30 times, from 0:08 to 0:37. +35.1°",
    "0:03 You had a crate thrown overboard 5 times, from 0:03 to 0:07. +7.5°",
  ]
}

test "crates that were shifted and then burned aren't blamed" {
  var voyage = with_two_crates_shifted()
  burn_away(edit voyage, "D10")
  stage(edit voyage, :vent, ["A10"], 10)
  voyage.snap_by_the_bow()
  expect why(voyage) == ["0:03 You had gas vented 40 times, from 0:03 to 0:42. +46.6°"]
}

fn with_b3_topped_up() -> Voyage {
  var voyage = calm(shipyard.racked_starter([("B3", 3)]))
  stage(edit voyage, :top_up, ["B3"], 2)
  voyage
}

fn Voyage.snap_a_light_ship_by_the_bow(edit self) {
  stage(edit self, :drop_water, ["D4"], 5)
  stage(edit self, :vent, ["A10"], 10)
  @snap_by_the_bow()
}

test "a cell's own gas goes first, and the top-ups are blamed for what's left" {
  var voyage = with_b3_topped_up()
  stage(edit voyage, :vent, ["B3"], 8)
  voyage.snap_a_light_ship_by_the_bow()
  expect inquest_text(voyage).contains("was settling toward 49.5° nose down.")
  expect why(voyage).first_items(3) == [
    "0:03 You had gas vented 48 times, from 0:03 to 0:55. +38.0°",
    "0:11 You had water dropped 5 times, from 0:11 to 0:15. +14.7°",
    "0:01 You had a cell topped up 2 times, from 0:01 to 0:02. +2.7°",
  ]
}

test "top-ups aren't blamed once their cell is empty, however that came about" {
  var voyage = with_b3_topped_up()
  match each("vented", "leaked", "burned") {
    "vented" => stage(edit voyage, :vent, ["B3"], 10)
    "leaked" => leak_empty(edit voyage, "B3")
    else => burn_away(edit voyage, "B3")
  }

  voyage.snap_a_light_ship_by_the_bow()
  expect inquest_text(voyage).contains("was settling toward 46.8° nose down.")
  expect why(voyage).filter(row => row.contains("topped up")) == []
}

test "if nothing makes a tenth of a degree, a crate that's gone still isn't blamed" {
  var voyage = tipped_by_trifles(is_vented: false)
  stage_shift(edit voyage, "D10", "D5")
  stage(edit voyage, :jettison, ["D5"], 4)
  skip_to_the_wreck(edit voyage)
  expect why(voyage) == ["0:00 Flew into hail.", "0:00 └ Hail tore the cell at B3."]
}

test "if nothing makes a tenth of a degree, a top-up only counts for the gas that's left" {
  (lost, cause) = each(
    (100, "You had Ada top up the cell at A8 with 200 kg of lift."),
    (199, "Hail tore the cell at B3."),
    (200, "Hail tore the cell at B3."),
  )

  var ship = shipyard.racked_starter([("A8", 0)])
  ship.fit(grid.named("E10"), :rack)
  var voyage = tipped_by_trifles(is_vented: false, ship: ship)
  stage(edit voyage, :top_up, ["A8"], 1)
  for _ in 0..lost {
    tear = voyage.record(:torn(grid.named("A8"), :hail), brush_with(edit voyage, :hail))
    voyage.hull.change(grid.named("A8"), tear, load => load.gas -= 1)
  }

  skip_to_the_wreck(edit voyage)
  expect why(voyage).last() is some(row) and row.ends_with(cause)
}

test "a keel that only crates that are gone turned is blamed on the loss of one" {
  var ship = Design.drawn(["", "", "", "gggggggggg", "kwwwcwwkef"])
  for (name, steps) in [("E1", 2), ("E8", -3), ("E10", -3)] {
    ship.change_fill(grid.named(name), steps)
  }

  for cell in ship.places_of(:hydrogen) { ship.change_fill(cell, -2) }
  var voyage = with_stopped_engines(ship)
  for _ in 0..5 { stage_shift(edit voyage, "E1", "E8") }
  stage(edit voyage, :jettison, ["E8"], 5)
  voyage.altitude = 1000
  skip_to_the_wreck(edit voyage)
  expect why(voyage) == ["0:06 You had Ada throw a crate overboard from E8."]
}

test "each crate counts from its own hold, wherever it was put down" {
  var ship = Design.starter()
  ship.fit(grid.named("D9"), :hold)
  var voyage = calm(ship)
  stage_shift(edit voyage, "D5", "D10", stop: "D6")
  stage_shift(edit voyage, "D10", "D5", stop: "D8")
  stage_shift(edit voyage, "D9", "D10")
  (thrown, homes) = each(("D6", [2, 3, 3]), ("D8", [3, 3, 2]))
  stage(edit voyage, :jettison, [thrown], 1)
  loads = voyage.loads_without_shifts()
  expect ship.places_of(:hold).map(hold => loads[hold].cargo / 150) == homes
}

test "crates that two hands exchange at the same time aren't blamed when one hold is emptied" {
  var voyage = calm()
  for way in [shift("D5", "D10"), shift("D10", "D5")] { _ = voyage.give(way) }
  finish_work(edit voyage)
  stage(edit voyage, :jettison, [each("D5", "D10")], 3)
  expect voyage.loads_without_shifts() == voyage.hull.loads
}

// The ship after all of these orders that have work to do, leaving out any for the job `spared`.
fn after_orders(ship: Design, orders: [Order], spared: crew.Job?) -> Voyage {
  var voyage = calm(ship)
  for given in orders {
    voyage.tick += ticks_per_minute
    if given.job != spared and voyage.has_work(given) { voyage.finish(0, given) }
  }

  voyage
}

// This goes by a sister ship that never got those orders, and knows nothing of the accounts.
test "a kind of order is blamed for just how much less she'd have hung without it" (seed: u64) {
  var rng = random.new(seed), orders = List<Order>()
  ship = shipyard.any_ship(seed)
  is_aft = rng.below(2) == 0
  for place in ship.places() {
    is_low_end = (grid.column_of(place) < grid.columns / 2) == is_aft
    for _ in 0..rng.below(if is_low_end { 20 } else { 3 }) {
      orders.push(Order { job: :vent, place })
    }

    for _ in 0..rng.below(4) { orders.push(Order { job: :drop_water, place }) }
    for _ in 0..rng.below(3) { orders.push(Order { job: :jettison, place }) }
    for _ in 0..rng.below(4) { orders.push(Order { job: :drain, place }) }
  }

  rng.shuffle(edit orders)
  var voyage = after_orders(ship, orders, none)
  if voyage.hull.balance.trim().abs() < breaking_pitch { return }
  logged = voyage.journal.events.size
  skip_to_the_wreck(edit voyage)

  kinds: List<(crew.Job, Str)> = [
    (:vent, "vent"),
    (:drop_water, "water"),
    (:jettison, "crate"),
    (:drain, "drain"),
  ]
  for (job, word) in kinds {
    sister = after_orders(ship, orders, job)
    tilt =
      voyage.hull.balance.trim().abs() - max(voyage.pitch.sign() * sister.hull.balance.trim(), 0)
    count = logged - sister.journal.events.size
    rows = why(voyage)
    expect rows.count(row => row.contains(word)) == if tilt > 0 { 1 } else { 0 }
    at = rows.find_where(row => row.contains(word)) else continue
    expect inquest.findings(voyage)[at].harm == :tilted(tilt)
    expect rows[at].contains(" {count} times") == (count > 1)
  }
}

// Follows each crate and each kilogram of gas as it goes, and knows nothing of the accounts.
data Purser {
  // For each place, where each of its crates was at the launch, in the order that they came.
  crates: List<List<Place>>,
  // For each place, what's left of the gas that she cast off with.
  own_gas: List<Size>,
}

fn Purser.of(voyage: Voyage) -> Purser {
  Purser {
    crates: List.filled_by(grid.place_count, at => {
      List.filled(voyage.hull.loads[at].cargo / 150, Place(at))
    }),
    own_gas: voyage.hull.loads.map(load => load.gas),
  }
}

fn Purser.see_carried(edit self, from: Place, to: Place) {
  at = @crates[from].find_last_where(home => home != from) else 0
  home = @crates[from].remove(at)
  @crates[to].push(home)
}

fn Purser.see_losses(edit self, before: Voyage, after: Voyage) {
  for place, now in after.hull.loads {
    @own_gas[place] = max(@own_gas[place] - max(before.hull.loads[place].gas - now.gas, 0), 0)
    while 150 * @crates[place].size > now.cargo {
      _ = @crates[place].remove(@crates[place].find(place) else 0)
    }
  }
}

// What she'd hold if the crates that are aboard had never moved, or with only her own gas.
fn Purser.loads_without(self, kind: OrderKind, voyage: Voyage) -> List<Load> {
  homes = @crates.flat_map(here => here)
  List.filled_by(grid.place_count, place => if kind is :topping_up {
    Load { ..voyage.hull.loads[place], gas: @own_gas[place] }
  } else {
    Load { ..voyage.hull.loads[place], cargo: 150 * homes.count(home => home == place) }
  })
}

// Has one hand shift a crate, and often recalls them on the way.
fn Voyage.shift_any_crate(edit self, edit purser: Purser, edit rng: Rng) {
  what = [mate.Command.shift_aft, :shift_forward][rng.below(2)]
  cursor = rng.choice(grid.places_where(place => @loose_crates(place) > 0)) else return
  :sent(sent, picked) = mate.command(edit self, what, cursor) else return
  while @crew[picked.who].task is some(task) and task.carrying is none { @work_the_ship() }
  for _ in 0..rng.below(40) { @work_the_ship() }
  @recall(picked.who)
  purser.see_carried(sent.place, @crew[picked.who].place)
}

fn Voyage.lose_any_crates(edit self, edit rng: Rng) {
  place = rng.choice(grid.places_where(place => @loose_crates(place) > 0)) else return
  if rng.below(4) > 0 or @hull.loads[place].crew > 0 {
    return stage(edit self, :jettison, [grid.name_of(place)], rng.between(1, @loose_crates(place)))
  }

  burn_away(edit self, grid.name_of(place))
}

fn Voyage.lose_any_gas(edit self, edit rng: Rng) {
  cell = grid.name_of(rng.choice(@design.places_of(:hydrogen)) else return)
  if load(self, cell).gas == 0 { return }
  if rng.below(2) == 0 { return stage(edit self, :vent, [cell], rng.below(10)) }
  tear(edit self, cell)
  leak_for(edit self, cell, rng.below(120))
  stage(edit self, :patch, [cell], 1)
}

test "shifts and top-ups are blamed for just what's still aboard" (seed: u64) {
  var ship = shipyard.racked_ship(seed), rng = random.new(seed)
  for walkway in ship.places_of(:walkway) {
    if rng.below(6) == 0 { ship.fit(walkway, :hold) }
  }

  var voyage = calm(ship), purser = Purser.of(voyage)
  voyage.altitude = 1000  // With her extra holds, she may have been too heavy to rise.
  for step in 1..=40 {
    before = voyage
    match rng.below(8) {
      0..=2 => voyage.shift_any_crate(edit purser, edit rng)
      3 => voyage.lose_any_crates(edit rng)
      4 => voyage.lose_any_gas(edit rng)
      else => if rng.choice(ship.places_of(:hydrogen)) is some(cell) {
        stage(edit voyage, :top_up, [grid.name_of(cell)], 1)
      }
    }

    purser.see_losses(before, voyage)
    if step % 10 == 0 {
      for end in [-1, 1] { expect_fair_figures(voyage, purser, end) }
    }
  }
}

// Vents from the stern, or for -1 from the bow, until she snaps.
fn expect_fair_figures(take voyage: Voyage, take purser: Purser, end: Int) {
  before = voyage
  for place in voyage.design.places().sorted_by(place => end * grid.column_of(place)) {
    while voyage.hull.loads[place].gas > 0 and voyage.hull.balance.trim().abs() < breaking_pitch {
      stage(edit voyage, :vent, [grid.name_of(place)], 1)
    }
  }

  if voyage.hull.balance.trim().abs() < breaking_pitch { return }
  skip_to_the_wreck(edit voyage)
  purser.see_losses(before, voyage)
  for kind in [OrderKind.shifting_crates, :topping_up] {
    spared = Balance.of(purser.loads_without(kind, voyage))
    tilt = voyage.hull.balance.trim().abs() - max(voyage.pitch.sign() * spared.trim(), 0)
    expect voyage.figure_for(kind) == if tilt > 0 { tilt } else { none }
  }
}

fn Voyage.figure_for(self, kind: OrderKind) -> Int? {
  line = try inquest.findings(self).first_where(finding => match finding.cause {
    :orders(joined, _) => joined == kind
    :event(id) => match @journal.events[id].what {
      :shifted_crate(_, _, _) => kind is :shifting_crates
      :topped_up(_, _, _) => kind is :topping_up
      else => false
    }
    else => false
  })

  if line.harm is some(:tilted(tilt)) { tilt } else { none }
}

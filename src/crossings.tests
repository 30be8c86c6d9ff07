// Whole crossings, in random ships under random orders, checked against what must always hold.
import bytes
import random { Rng }
import ./balance { Balance }
import ./captain
import ./design { Design }
import ./forecast
import ./grid { Place }
import ./happening { Happening }
import ./inquest { Cause, Harm }
import ./mate
import ./routes { Route }
import ./shipyard
import ./voyage { Dry, Voyage, crate_weight }

fn expect_a_fair_tick(before: Voyage, after: Voyage) {
  var given = [0; grid.place_count], drawn = [0; grid.place_count], drained = [0; grid.place_count]
  for event in after.journal.events[before.journal.events.size..] {
    if event.what is :drained(_, tank, fuel) { drained[tank] += fuel }
    if event.what is :burst(rack, gas) { drawn[rack] += gas }
    if event.what is :topped_up(_, cell, flow) {
      expect after.design.part_at(cell) == :hydrogen and 0 < flow.gas <= 200
      given[cell] += flow.gas
      drawn[flow.rack] += flow.gas
    }
  }

  for place in 0..grid.place_count {
    (was, now) = (before.hull.loads[place], after.hull.loads[place])
    expect now.gas <= min(was.gas + given[place], 750)
    expect now.bottled_gas == was.bottled_gas - drawn[place] and now.bottles <= was.bottles
    expect now.water <= was.water and now.fuel <= was.fuel - drained[place]
    expect now.frame == was.frame and now.crew == 80 * after.crew.count(hand => hand.place == place)
    expect now.cargo % crate_weight == 0 and after.loose_crates(place) >= 0
  }

  expect after.crates_aboard() <= before.crates_aboard()
  for hand in after.crew {
    if not before.crew.any(
      earlier => earlier.person == hand.person and earlier.place == hand.place
    ) {
      damage = after.damage[hand.place]
      expect damage.fire is none
        and damage.burnt_out is none
        and after.design.is_walkable(hand.place)
    }
  }
}

// What could bring an event about, going by the story and not by the code.
fn could_cause(cause: Happening?, effect: Happening) -> Bool {
  match effect {
    :torn(_, :hail) => cause == :entered(:hail)
    :torn(_, :gust) => cause == :entered(:gale)
    :torn(_, :lightning) | :caught_fire(_, _, :lightning) => cause == :entered(:thunder)
    :torn(_, :pressure) => cause == :rose_too_high
    :downdraft(_) => cause is some(:entered(:gale | :thunder))
    :icing_began => cause == :entered(:fog)
    :stalled(_) => cause == :icing_began
    :caught_fire(_, _, :overheating) => cause == :throttle_set(:full)
    :caught_fire(place, _, :spread_from(from)) =>
      is_fire_at(cause, from) and grid.neighbors(place).has(from)
    :caught_fire(place, _, :burst_at(rack)) => cause is some(:burst(burst, gas))
      and burst == rack
      and gas > 0
      and grid.neighbors(place).has(rack)
    :burnt_out(place, _) | :burst(place, _) | :put_out(_, place) => is_fire_at(cause, place)
    :emptied(place) | :patched(_, place) => cause is some(:torn(torn, _)) and torn == place
    :mended(_, place) => cause == :stalled(place)
    :bailed_out(_, place) => cause is some(:burnt_out(burnt, _)) and burnt == place
    :turned_back(_, _) => cause is some(:caught_fire(_, _, _) | :burnt_out(_, _))
    :took_over(_, _) => cause is some(:turned_back(_, _))
    :fuel_ran_out => cause is some(:throttle_set(_) | :drained(_, _, _))
    :rose_too_high => cause is some(
      :throttle_set(_)
        | :dropped_water(_, _, _)
        | :drained(_, _, _)
        | :jettisoned(_, _)
        | :burnt_out(_, _)
        | :bailed_out(_, _)
        | :topped_up(_, _, _)
    )
    :top_up_failed(_, cell, hitch) => match cause {
      some(:torn(at, _)) => hitch is :torn and at == cell
      some(:caught_fire(at, part, _)) =>
        (hitch is :alight and at == cell) or (hitch is :rack_alight and part is :rack)
      some(:burnt_out(at, _)) => hitch is :burnt_out and at == cell
      some(:topped_up(_, at, _)) => hitch is :no_gas or (hitch is :full and at == cell)
      some(:burst(_, _)) => hitch is :no_gas
      else => false
    }
    else => cause is none
  }
}

fn is_fire_at(what: Happening?, place: Place) -> Bool {
  what is some(:caught_fire(at, _, _)) and at == place
}

// What an event could have done to the ship.
fn could_do(what: Happening, account: Balance) -> Bool {
  match what {
    :cast_off => true
    :torn(place, _) | :caught_fire(place, _, _) =>
      account.lift <= 0 and account == lift_at(place, account.lift)
    :vented(_, place, gas) => account == lift_at(place, -gas)
    :topped_up(_, place, flow) => account == lift_at(place, flow.gas)
    :dropped_water(_, place, water) => account == weight_at(place, -water)
    :drained(_, place, fuel) => 0 < fuel <= 150 and account == weight_at(place, -fuel)
    :jettisoned(_, place) => account == weight_at(place, -150)
    :bailed_out(_, place) => account == weight_at(place, -80)
    :burnt_out(place, _) =>
      account == lift_at(place, account.lift).plus(weight_at(place, account.weight))
    :throttle_set(_) => account.lift == 0 and account.weight <= 0
    :icing_began => account.lift == 0 and account.weight >= 0
    :crew_stirred | :shifted_crate(_, _, _) => account.lift == 0 and account.weight == 0
    else => account == Balance {}
  }
}

fn lift_at(place: Place, lift: Int) -> Balance {
  Balance { lift, lift_along: lift * grid.column_of(place), lift_up: lift * grid.level_of(place) }
}

fn weight_at(place: Place, weight: Int) -> Balance {
  Balance {
    weight,
    weight_along: weight * grid.column_of(place),
    weight_up: weight * grid.level_of(place),
  }
}

fn expect_a_true_log(voyage: Voyage) {
  events = voyage.journal.events
  for id, event in events {
    expect could_cause(event.cause.map(cause => events[cause].what), event.what)
    expect could_do(event.what, voyage.hull.account_of(id))
  }

  // A wreck always has something to blame, and each line of the report sits under its cause.
  findings = inquest.findings(voyage)
  blamed = inquest.blames(voyage)
  expect blamed.is_empty() == (voyage.ending == :landed)
  shown = findings.flat_map(finding => parts_of(finding.cause))
  expect Set.of(shown).size == shown.size
  expect blamed.flat_map(blame => parts_of(blame.cause)).all(cause => shown.has(cause))
  for at, finding in findings {
    parts = parts_of(finding.cause)
    against = blamed.filter(blame => blame.cause == finding.cause or parts.has(blame.cause))
    own = against.filter_map(blame => blame.harm)
    expect finding.harm.map(harm => size_of(voyage, harm))
      == if own.is_empty() { none } else { own.sum(harm => size_of(voyage, harm)) }

    if finding.harm is some(:tilted(tilt)) { expect tilt <= voyage.hull.balance.trim().abs() }

    // A line that led to nothing is there because it's blamed, or because a hand was cut off.
    if findings.get(at + 1) is not some(next) or next.depth <= finding.depth {
      expect not against.is_empty()
        or (finding.cause is :event(id) and events[id].what is :turned_back(_, _))
    }

    above = findings[..at].last_where(other => other.depth < finding.depth)
    for cause in parts {
      expect name_of_cause(voyage, cause) == name_of_cause(voyage, parts[0])
      match above {
        some(line) =>
          expect cause_of(voyage, cause) is some(earlier) and parts_of(line.cause).has(earlier)
        none => expect cause_of(voyage, cause) is none
      }
    }
  }

  expect_the_worst_first(voyage)
  expect_the_sums_to_add_up(voyage)
  expect_the_crates_traced(voyage)
  if voyage.ending == :broke_up { expect_orders_judged_together(voyage) }

  // A voyage is held to its claims as it's opened, and no real one may fall foul of that.
  expect bytes.try_decode<Voyage>(bytes.encode(voyage)) is not none
}

fn expect_the_sums_to_add_up(voyage: Voyage) {
  outlook = forecast.Forecast.of(voyage.design)
  topped_up = inquest.gas_topped_up(voyage)
  expect outlook.bottled_gas == topped_up + voyage.bottled_gas() + voyage.gas_lost_to_fire()
  if voyage.ending != :ditched { return }
  losses =
    inquest.findings(voyage).sum(line => if line.harm is some(:lift_lost(lift)) { lift } else { 0 })
  expect outlook.balance.spare_lift() + inquest.weight_shed(voyage) + topped_up - losses
    == voyage.hull.balance.spare_lift()
}

fn parts_of(cause: Cause) -> List<Cause> {
  if cause is :orders(_, ids) { ids.map(id => Cause.event(id)) } else { [cause] }
}

// What the report should put above this. If she was lost adrift, that's never cruising.
fn cause_of(voyage: Voyage, effect: Cause) -> Cause? {
  id = try match effect {
    :event(event) => voyage.journal.events[event].cause
    :steep_flying(steepest) => steepest.tipper
    else => none
  }

  if voyage.ending == :adrift and is_cruising(voyage, :event(id)) { none } else { :event(id) }
}

fn is_cruising(voyage: Voyage, cause: Cause) -> Bool {
  cause is :event(id) and voyage.journal.events[id].what == :throttle_set(:cruise)
}

// What a player would call a first cause. To them, all the orders of a kind are one thing they did.
fn name_of_cause(voyage: Voyage, cause: Cause) -> Text {
  :event(id) = parts_of(cause)[0] else return "{cause}"
  match voyage.journal.events[id].what {
    :vented(_, _, _) => "venting"
    :dropped_water(_, _, _) => "dropping water"
    :drained(_, _, _) => "draining"
    :jettisoned(_, _) => "jettisoning"
    :shifted_crate(_, _, _) => "shifting crates"
    :topped_up(_, _, _) => "topping up"
    :throttle_set(throttle) if voyage.ending == :adrift and voyage.fuel() == 0 => throttle.name
    else => "event {id}"
  }
}

fn size_of(voyage: Voyage, harm: Harm) -> Int {
  match harm {
    :lift_lost(size) | :tilted(size) | :fuel_lost(size) => size
    :dragged(meters) => voyage.hull.balance.lift * meters / 10_000
    :engine_stopped => 1
  }
}

// Each first cause has one tree, whose figures add up to all the harm that it led to, and no tree
// comes after one that did less.
fn expect_the_worst_first(voyage: Voyage) {
  var done = Map<Text, Int>()
  for blame in inquest.blames(voyage) {
    harm = blame.harm else continue
    var first_cause = blame.cause
    while cause_of(voyage, first_cause) is some(earlier) { first_cause = earlier }
    done.get_or_insert(name_of_cause(voyage, first_cause), 0) += size_of(voyage, harm)
  }

  var shown = Map<Text, Int>(), tree = ""
  for at, finding in inquest.findings(voyage) {
    if at == 0 and finding.cause is :endless_trip { continue }
    if finding.depth == 0 {
      tree = name_of_cause(voyage, finding.cause)
      expect not shown.has(tree)
      shown[tree] = 0
    }

    if finding.harm is some(harm) { shown.get_or_insert(tree, 0) += size_of(voyage, harm) }
  }

  expect shown.values().reversed().is_sorted()
  shown.retain((_, size) => size > 0)
  expect shown == done
}

fn has_lost_crates(voyage: Voyage) -> Bool {
  voyage.hull.total(load => load.cargo)
    < forecast.launch_loads(voyage.design).sum(load => load.cargo)
}

fn has_lost_topped_up_gas(voyage: Voyage) -> Bool {
  voyage.design.places().any(place => {
    voyage.hull.loads[place].gas < voyage.journal.events.sum(event => {
      if event.what is :topped_up(_, cell, flow) and cell == place { flow.gas } else { 0 }
    })
  })
}

// However many hands carried them at once, the crates are traced to where they really are.
fn expect_the_crates_traced(voyage: Voyage) {
  aboard = voyage.trace_crates().filter(crate => crate.lost_to is none)
  for place, load in voyage.hull.loads {
    expect crate_weight * aboard.count(crate => crate.place == place) == load.cargo
  }
}

fn expect_orders_judged_together(voyage: Voyage) {
  findings = inquest.findings(voyage)
  events = List.filled_by(voyage.journal.events.size, id => Cause.event(id))
  for kind in [
    "venting", "dropping water", "draining", "jettisoning", "shifting crates", "topping up",
  ] {
    orders = events.filter(event => name_of_cause(voyage, event) == kind)
    var spared = Balance {}
    for id, account in voyage.hull.accounts {
      if not orders.has(:event(id)) { spared = spared.plus(account) }
    }

    // The purser in remains.tests checks these two. If they lost nothing, they're as above.
    if kind == "shifting crates" and has_lost_crates(voyage) {
      spared = Balance.of(voyage.loads_without_shifts())
    }

    if kind == "topping up" and has_lost_topped_up_gas(voyage) {
      spared = Balance.of(voyage.loads_without_top_ups())
    }

    tilt = voyage.hull.balance.trim().abs() - max(voyage.pitch.sign() * spared.trim(), 0)
    line = findings.first_where(finding => orders.has(parts_of(finding.cause)[0]))
    expect line?.harm == if tilt > 0 { Harm.tilted(tilt) } else { none }
    if line is some(finding) { expect parts_of(finding.cause) == orders }
  }
}

// Flies a whole crossing, with these orders before each tick. It checks every tick, when she ran
// dry and the log.
fn checked_crossing(
  take ship: Design,
  route: Route,
  seed: u64,
  give_orders: fn(edit Voyage, edit Rng),
) -> Voyage {
  var voyage = Voyage.launch(ship, route, seed), rng = random.new(seed), dry: Dry? = none
  while voyage.ending is none {
    give_orders(edit voyage, edit rng)
    before = voyage
    voyage.advance()
    expect_a_fair_tick(before, voyage)
    if voyage.fuel() == 0 and dry is none {
      dry = Dry { tick: voyage.tick, distance_left: before.length() - before.distance }
    }
  }

  expect voyage.ran_dry() == dry
  expect_a_true_log(voyage)
  voyage
}

test "whatever is ordered, nothing comes from nowhere and the log is true" (
  seed: u64,
  route: Route,
  is_helped: Bool,
) {
  set_time_limit(120s)
  _ = checked_crossing(shipyard.any_ship(seed), route, seed, (edit voyage, edit rng) => {
    captain.reckless(edit voyage, edit rng)
    if is_helped { captain.sensible(edit voyage) }
  })
}

test "however a ship with racks is topped up, no gas comes from nowhere and the log is true" (
  seed: u64,
  route: Route,
) {
  set_time_limit(120s)
  _ = checked_crossing(shipyard.racked_ship(seed), route, seed, (edit voyage, edit rng) => {
    captain.reckless(edit voyage, edit rng)
    if seed % 2 == 0 { captain.sensible(edit voyage) }
    if rng.below(40) == 0 {
      for _ in 0..4 {
        _ = mate.command(edit voyage, :top_up, rng.below(grid.place_count))
      }
    }
  })
}

test "a ship that runs dry in any weather has a true inquest, which never blames cruising" (
  seed: u64,
  route: Route,
) {
  set_time_limit(120s)
  ship = shipyard.thirsty_ship(seed)
  outlook = forecast.Forecast.of(ship)
  var steepest = 0
  voyage = checked_crossing(ship, route, seed, (edit flying, edit rng) => {
    if flying.fuel() > 0 { steepest = max(steepest, flying.pitch.abs()) }
    if rng.below(4) == 0 { captain.reckless(edit flying, edit rng) }
    captain.sensible(edit flying)
  })

  if voyage.ending != :adrift or voyage.fuel() > 0 { return }
  expect not inquest.findings(voyage).any(finding => is_cruising(voyage, finding.cause))

  // She can't have wasted more than she had, or lost speed unless she got steeper.
  var wasted = 0
  for blame in inquest.blames(voyage) {
    if blame.cause is not :short_of_fuel and blame.harm is some(:fuel_lost(lost)) { wasted += lost }
    if blame.cause is :steep_flying(worst) {
      expect worst.pitch.abs() == steepest > outlook.trim.abs()
    }
  }

  expect wasted <= outlook.fuel
}

test "however a ship is drained, the log is true, and if she ran dry it blames all that went" (
  seed: u64,
  route: Route,
) {
  set_time_limit(120s)
  voyage = checked_crossing(shipyard.tanked_ship(seed), route, seed, (edit flying, edit rng) => {
    captain.sensible(edit flying)
    if rng.below(60) == 0 {
      for _ in 0..3 {
        _ = mate.command(edit flying, :drain, rng.below(grid.place_count))
      }
    }
  })

  if voyage.ending != :adrift or voyage.fuel() > 0 { return }
  drained =
    voyage.journal.events.sum(event => if event.what is :drained(_, _, fuel) { fuel } else { 0 })
  line =
    inquest.findings(voyage).first_where(line => name_of_cause(voyage, line.cause) == "draining")
  expect line?.harm == if drained > 0 { Harm.fuel_lost(drained) } else { none }
}

fn landings(ship: Design, route: Route, is_crewed: Bool) -> Int {
  var count = 0
  for seed in 0..20 {
    var voyage = Voyage.launch(ship, route, u64(seed))
    captain.fly_out(edit voyage, is_crewed)
    expect_a_true_log(voyage)
    if voyage.ending == :landed { count += 1 }
  }

  count
}

// The next four keep the game worth playing. Each flies twenty crossings.

test "the first route forgives a captain who gives orders, and not one who doesn't" {
  expect landings(Design.starter(), :sound, is_crewed: true) == 20
  expect landings(Design.starter(), :sound, is_crewed: false) <= 3
}

test "a rack gets the starter ship across more often" {
  expect landings(shipyard.racked_starter(), :skerries, is_crewed: true)
    > landings(Design.starter(), :skerries, is_crewed: true)
}

test "the last route is beyond the starter ship" {
  expect landings(Design.starter(), :maelstrom, is_crewed: true) == 0
}

test "a large ship can cross the last route, but can't count on it" {
  flagship = Design.drawn([
    ".gggggggggggg.",
    "gwwwwwwwwwwwwg",
    "gggwggggggwggg",
    "gbkwccwwccwkbg",
    "..beffeeffeb..",
  ])

  expect 4 <= landings(flagship, :maelstrom, is_crewed: true) <= 16
}

test "a ship that fills the whole grid, with a full crew, flies like any other" {
  ship = Design.drawn([
    "gggggggggggggg",
    "wwwwwwwwwwwwww",
    "gggwggggggwggg",
    "bbbwggggggwbbb",
    "bfekcckkcckefb",
  ])

  expect forecast.fault_in(ship) is none
  expect landings(ship, :banks, is_crewed: true) > 10
}

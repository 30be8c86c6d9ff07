// Why a ship was lost. The hull's accounts say which events did the harm, and how much, and the log
// says what caused each of those.
part reading, report, lemmas/inquest

import ./balance { Balance }
import ./crew { Order }
import ./engines { Throttle }
import ./forecast { Forecast }
import ./happening { Happening }
import ./hull { Hull }
import ./journal { EventId }
import ./voyage { Crate, Voyage, launch_event }
import ./waste { Steepest }

// Lift and fuel are in kilograms, a drag is in meters, and a tilt is in tenths of a degree.
pub type Harm = lift_lost(Int) | dragged(Int) | tilted(Int) | fuel_lost(Int) | engine_stopped

// The orders that can harm a ship, a little at a time. The throttle's settings are only such orders
// for a ship that was lost adrift with no fuel.
pub table OrderKind | deed: Str {
  venting           | "gas vented"
  dropping_water    | "water dropped"
  draining_fuel     | "fuel drained"
  jettisoning       | "a crate thrown overboard"
  shifting_crates   | "a crate shifted"
  topping_up        | "a cell topped up"
  running_slow      | "the engines set to slow"
  running_full      | "the engines set to full"
}

pub type Cause =
  | event(EventId)
  // There are two or more, the earliest first.
  | orders(OrderKind, List<EventId>)
  | steep_flying(Steepest)
  // These are about the fuel that she cast off with.
  | short_of_fuel
  | endless_trip
  | little_to_spare

// The harm is none if no figure can be put on it.
pub data Blame { cause: Cause, harm: Harm? }

// What directly brought about the wreck. There's nothing unless there has been one.
pub fn blames(voyage: Voyage) -> List<Blame> {
  // Every wreck has a cause, and nothing else has.
  claim if voyage.is_fate_true() { result.is_empty() == (voyage.ending is none | some(:landed)) }
  claim every blame in result {
    match blame.cause {
      :event(_) => true
      :orders(kind, ids) =>
        blame.harm is some(:tilted(_)) and ids == orders_of(voyage, kind) and ids.size >= 2
      else => voyage.ending == :adrift
    }
  }

  // Each kind of wreck is put down to its own kind of cause.
  claim if voyage.ending == :ditched {
    result
      == sinkers(voyage)
        + if voyage.downdraft is some(draft) {
          [Blame { cause: :event(draft.event), harm: :dragged(draft.depth) }]
        } else {
          []
        }
  }

  claim if voyage.ending == :broke_up {
    result == tilters(voyage) or (tilters(voyage).is_empty() and result == greatest_pusher(voyage))
  }

  claim if voyage.ending == :adrift { result == drifters(voyage) }

  // No cause is blamed for more than her whole angle.
  claim every blame in result {
    blame.harm is not some(:tilted(tilt)) or tilt <= voyage.hull.balance.trim().abs()
  }

  // No kind of order is blamed for more tilt than those orders made together, or for less.
  claim if voyage.ending == :broke_up {
    every kind: OrderKind {
      harm_blamed(voyage, :orders(kind), result) == max(tilt_by_orders(voyage, kind), 0)
    }
  }

  ending = voyage.ending else return []
  match ending {
    :landed => []
    :ditched => sinkers(voyage) + downdrafts(voyage)
    :broke_up => {
      tipped = tilters(voyage)
      if tipped.is_empty() { greatest_pusher(voyage) } else { tipped }
    }
    :adrift => drifters(voyage)
  }
}

// Ice that has melted, and weight that has only been moved, leave nothing in an account to blame.
fn sinkers(voyage: Voyage) -> List<Blame> {
  // Whatever is blamed cost the ship just the lift that's stated.
  claim every blame in result {
    blame.cause is :event(event)
      and blame.harm is some(:lift_lost(loss))
      and loss > 0
      and loss == -voyage.hull.account_of(event).spare_lift()
  }

  // Whatever cost her any is blamed.
  claim every event, account in voyage.hull.accounts {
    event == launch_event
      or account.lift >= account.weight
      or result.any(blame => blame.cause is :event(blamed) and blamed == event)
  }

  // So if nothing is, she has no less lift to spare than she cast off with, and no more weight.
  claim if result.is_empty() {
    (launch, now) = (voyage.hull.account_of(launch_event), voyage.hull.balance)
    now.lift - now.weight >= launch.lift - launch.weight and now.weight <= launch.weight
  }

  claim harm_blamed(voyage, none, result) == voyage.hull.accounts.entry_list().sum(entry => {
    if entry.key == launch_event { 0 } else { max(entry.value.weight - entry.value.lift, 0) }
  })

  proof hull.one_account_and_the_rest(voyage.hull, launch_event)
  voyage.hull.accounts.filter_map((event, account) => {
    loss = -account.spare_lift()
    if event != launch_event and loss > 0 {
      Blame { cause: :event(event), harm: :lift_lost(loss) }
    } else {
      none
    }
  })
}

// The spare lift that she has gained since the launch, by burning fuel or losing weight.
pub fn weight_shed(voyage: Voyage) -> Int {
  // A sinking's figures add up, with no kilogram left out or counted twice.
  spec launch = voyage.hull.account_of(launch_event)
  spec now = voyage.hull.balance
  claim launch.lift
      - launch.weight
      + result
      + gas_topped_up(voyage)
      - harm_blamed(voyage, none, sinkers(voyage))
    == now.lift - now.weight

  entries = voyage.hull.accounts.entry_list()
  proof gains_and_losses(voyage, entries)
  proof spare_lift_adds_up(voyage.hull)
  entries.sum(entry => if entry.key == launch_event or is_top_up(voyage, entry.key) {
    0
  } else {
    max(entry.value.lift - entry.value.weight, 0)
  })
}

// The lift that her cells have been given from the racks.
pub fn gas_topped_up(voyage: Voyage) -> Int {
  voyage.hull.accounts.entry_list()
    .sum(entry => if is_top_up(voyage, entry.key) { entry.value.lift } else { 0 })
}

fn is_top_up(voyage: Voyage, id: EventId) -> Bool {
  voyage.journal.events.get(id)?.what is some(:topped_up(_, _, _))
}

fn downdrafts(voyage: Voyage) -> List<Blame> {
  draft = voyage.downdraft else return []
  [Blame { cause: :event(draft.event), harm: :dragged(draft.depth) }]
}

fn tilters(voyage: Voyage) -> List<Blame> { tilting_events(voyage) + tilting_orders(voyage) }

// Each event that isn't an order is judged alone.
fn tilting_events(voyage: Voyage) -> List<Blame> {
  // Whatever is blamed tipped her the way that she hangs, by just the angle that's stated.
  claim every blame in result {
    blame.cause is :event(event)
      and topic_of(voyage, blame.cause) is :single(_)
      and voyage.hull.accounts.has(event)
      and blame.harm is some(:tilted(tilt))
      and 0 < tilt <= voyage.hull.balance.trim().abs()
      and tilt == tilt_by(voyage, event)
  }

  // Whatever tipped her that way is blamed.
  claim every event, _ in voyage.hull.accounts {
    topic_of(voyage, :event(event)) is :orders(_)
      or tilt_by(voyage, event) <= 0
      or result.any(blame => blame.cause == :event(event))
  }

  voyage.hull.accounts.filter_map((event, _) => {
    if kind_of(voyage, voyage.journal.events[event].what) is not none { return none }
    tilt = tilt_by(voyage, event)
    if tilt > 0 { Blame { cause: :event(event), harm: :tilted(tilt) } } else { none }
  })
}

// All the orders of a kind are judged together, so those at one end offset those at the other.
fn tilting_orders(voyage: Voyage) -> List<Blame> {
  // Each blame is of every order of one kind, for just the angle that they made together.
  claim every blame in result {
    topic_of(voyage, blame.cause) is :orders(kind)
      and blame.harm is some(:tilted(tilt))
      and 0 < tilt <= voyage.hull.balance.trim().abs()
      and tilt == tilt_by_orders(voyage, kind)
      and match blame.cause {
        :event(lone) => orders_of(voyage, kind) == [lone]
        :orders(_, ids) => orders_of(voyage, kind) == ids and ids.size >= 2
        else => false
      }
  }

  claim every kind: OrderKind {
    harm_blamed(voyage, :orders(kind), result) == max(tilt_by_orders(voyage, kind), 0)
  }

  var blamed = List<Blame>()
  for done, kind in OrderKind.all {
    invariant every other: OrderKind {
      harm_blamed(voyage, :orders(other), blamed)
        == if Int(other) < done { max(tilt_by_orders(voyage, other), 0) } else { 0 }
    }

    tilt = tilt_by_orders(voyage, kind)
    if tilt <= 0 { continue }
    orders = orders_of(voyage, kind)
    cause: Cause = if orders is [lone] { :event(lone) } else { :orders(kind, orders) }
    blamed.push(Blame { cause, harm: :tilted(tilt) })
  }

  blamed
}

// How much less she'd have tilted with no order of this kind. Shifts and top-ups only count for
// what of theirs is still aboard.
fn tilt_by_orders(voyage: Voyage, kind: OrderKind) -> Int {
  spec spared = match kind {
    :shifting_crates => Balance.of(voyage.loads_without_shifts())
    :topping_up => Balance.of(voyage.loads_without_top_ups())
    else => voyage.hull.balance_without(orders_of(voyage, kind))
  }

  claim if not orders_of(voyage, kind).is_empty() {
    result == steepness(voyage, voyage.hull.balance) - max(steepness(voyage, spared), 0)
  }

  claim result <= voyage.hull.balance.trim().abs()
  claim if orders_of(voyage, kind).is_empty() { result == 0 }

  orders = orders_of(voyage, kind)
  if orders.is_empty() { return 0 }
  rest = match kind {
    :shifting_crates => Balance.of(voyage.loads_without_shifts())
    :topping_up => Balance.of(voyage.loads_without_top_ups())
    else => voyage.hull.balance_without(orders)
  }

  tilt_from(voyage, voyage.hull.balance.trim() - rest.trim())
}

// How much of her angle is due to a swing this far toward the tail. It stops at level, so a swing
// that brought her over from the other side made her whole angle, and no more.
fn tilt_from(voyage: Voyage, swing: Int) -> Int {
  min(voyage.pitch.sign() * swing, voyage.pitch.sign() * voyage.hull.balance.trim())
}

fn orders_of(voyage: Voyage, kind: OrderKind) -> List<EventId> {
  // It has every order of this kind in the log, once, with the earliest first.
  claim every id: EventId {
    result.has(id) == (topic_of(voyage, :event(id)) == :orders(kind))
  }

  claim every at in 1..result.size { result[at - 1] < result[at] }

  var orders = List<EventId>()
  for id, event in voyage.journal.events {
    if kind_of(voyage, event.what) == kind { orders.push(id) }
  }

  orders
}

// An event is to blame by how much less steeply the ship would have hung without it, and the launch
// by the trim that she cast off with.
fn tilt_by(voyage: Voyage, event: EventId) -> Int {
  spec now = voyage.hull.balance
  spec its = voyage.hull.account_of(event)
  claim result
    == if event == launch_event {
      min(steepness(voyage, its), steepness(voyage, now))
    } else {
      steepness(voyage, now) - max(steepness(voyage, now.minus(its)), 0)
    }

  account = voyage.hull.account_of(event)
  trim = if event == launch_event { account.trim() } else { voyage.hull.trim_due_to(event) }
  tilt_from(voyage, trim)
}

// This is for a ship that was tipped by so many small things that none makes a tenth of a degree.
fn greatest_pusher(voyage: Voyage) -> List<Blame> {
  claim every blame in result {
    blame.harm is none
      and blame.cause is :event(event)
      and any id, account in voyage.hull.accounts {
        event == (loss_after(voyage.trace_crates(), id) else id)
          and voyage.pitch.sign() * balance.moment(voyage.hull.balance, account) > 0
      }
  }

  claim if voyage.is_fate_true() and voyage.ending == :broke_up { result.size == 1 }

  proof hull.moments_add_up(voyage.hull)
  prove if voyage.is_fate_true() and voyage.ending == :broke_up {
    any account in voyage.hull.accounts.values() {
      voyage.pitch.sign() * balance.moment(voyage.hull.balance, account) > 0
    }
  } by {
    cases voyage.pitch > 0
  }

  crates = voyage.trace_crates()
  pushers = voyage.hull.accounts.filter_map((event, account) => {
    if push_of(voyage, account) > 0 { event } else { none }
  })

  // Every wreck has a cause. So if she was only turned by shifts of crates that are gone, it's the
  // loss of such a crate.
  hardest = pushers.max_by(event => {
    is_gone = loss_after(crates, event) is not none
    (if is_gone { 0 } else { push_of(voyage, what_remains(voyage, event)) }, is_gone)
  }) else return []

  [Blame { cause: :event(loss_after(crates, hardest) else hardest), harm: none }]
}

fn push_of(voyage: Voyage, change: Balance) -> Int {
  voyage.pitch.sign() * voyage.hull.balance.moment_of(change)
}

// If this is the shift of a crate that's gone, the event that lost it.
fn loss_after(crates: [Crate], event: EventId) -> EventId? {
  crates.first_where(crate => crate.shifts.has(event))?.lost_to
}

// An event's account, or for a top-up, just the gas that's left of it.
fn what_remains(voyage: Voyage, event: EventId) -> Balance {
  if not is_top_up(voyage, event) { return voyage.hull.account_of(event) }
  with_it = Balance.of(voyage.loads_without_top_ups(event + 1))
  with_it.minus(Balance.of(voyage.loads_without_top_ups(event)))
}

// Engines that had all stopped while there was still fuel share the blame for a ship that ran dry.
fn drifters(voyage: Voyage) -> List<Blame> {
  claim if not voyage.is_dry() { result == engine_stoppers(voyage) }
  claim if voyage.is_dry() { fuel_wasters(voyage).is_prefix_of(result) }
  claim every blame in result { blame.cause is not :orders(_, _) }
  claim every blame in result { blame.harm is not some(:tilted(_)) }

  dry = voyage.ran_dry() else return engine_stoppers(voyage)
  first_tick_adrift = voyage.tick - voyage.ticks_adrift + 1
  fuel_wasters(voyage) + if first_tick_adrift < dry.tick { engine_stoppers(voyage) } else { [] }
}

// Why the fuel didn't last.
fn fuel_wasters(voyage: Voyage) -> List<Blame> {
  // There's always a cause, nothing is blamed that cost no fuel, and cruising is never blamed.
  claim result.size > 0
  claim every blame in result { blame.harm is not some(:fuel_lost(fuel)) or fuel > 0 }
  claim every blame in result { blame.harm is none | some(:fuel_lost(_)) }
  claim every blame in result {
    if blame.cause is :event(id) {
      id < voyage.journal.events.size
        and voyage.journal.events[id].what is not :throttle_set(:cruise)
    }
  }

  claim every blame in result { blame.cause is not :orders(_, _) }

  // Each draining is blamed for all the fuel that it took.
  claim every id, event in voyage.journal.events {
    lost = -voyage.hull.account_of(id).weight
    if event.what is :drained(_, _, _) and lost > 0 {
      result.has(Blame { cause: :event(id), harm: :fuel_lost(lost) })
    }
  }

  // Casting off short is blamed just when the hangar warned of it.
  claim result.any(blame => blame.cause is :short_of_fuel | :endless_trip)
    == (Forecast.of(voyage.design).shortfall(voyage.route) is not none)

  var blamed = List<Blame>()
  match Forecast.of(voyage.design).shortfall(voyage.route) {
    some(:endless) => blamed.push(Blame { cause: :endless_trip, harm: none })
    some(:kilograms(fuel)) => blame_for_fuel(edit blamed, :short_of_fuel, fuel)
    none => {}
  }

  spec is_short = blamed.any(blame => blame.cause is :short_of_fuel | :endless_trip)
  for id, event in voyage.journal.events {
    invariant is_short == blamed.any(blame => blame.cause is :short_of_fuel | :endless_trip)

    if event.what is :burnt_out(_, :fuel) | :drained(_, _, _) {
      blame_for_fuel(edit blamed, :event(id), -voyage.hull.account_of(id).weight)
    }
  }

  blamed.extend(wasteful_spells(voyage, :slow))
  blamed.extend(wasteful_spells(voyage, :full))
  if voyage.waste.steepest is some(steepest) {
    fuel = voyage.waste.grams_lost_to_pitch / waste.grams_per_kilogram
    blame_for_fuel(edit blamed, :steep_flying(steepest), fuel)
  }

  if blamed.is_empty() { blamed.push(Blame { cause: :little_to_spare, harm: none }) }
  blamed
}

// Every spell at this setting that wasted fuel, unless that came to less than a kilogram in all.
// Part of a kilogram carries over to the next spell, so a short one may have no figure of its own.
fn wasteful_spells(voyage: Voyage, throttle: Throttle) -> List<Blame> {
  claim every blame in result {
    blame.cause is :event(id)
      and voyage.journal.what(id) == :throttle_set(throttle)
      and (blame.harm is none or (blame.harm is some(:fuel_lost(fuel)) and fuel > 0))
  }

  var spells = List<Blame>(), odd_grams = 0
  for id, event in voyage.journal.events {
    if event.what != :throttle_set(throttle) { continue }
    wasted = voyage.grams_beyond_cruise(id, throttle)
    if wasted <= 0 { continue }
    fuel = (odd_grams + wasted) / waste.grams_per_kilogram
    odd_grams = (odd_grams + wasted) % waste.grams_per_kilogram
    spells.push(Blame { cause: :event(id), harm: if fuel > 0 { :fuel_lost(fuel) } else { none } })
  }

  if spells.any(spell => spell.harm is not none) { spells } else { [] }
}

fn blame_for_fuel(edit blamed: List<Blame>, cause: Cause, fuel: Int) {
  if fuel > 0 { blamed.push(Blame { cause, harm: :fuel_lost(fuel) }) }
}

// A stopped engine is only to blame if all the others have stopped too.
fn engine_stoppers(voyage: Voyage) -> List<Blame> {
  claim if not voyage.are_engines_stopped() { result.is_empty() }

  // Otherwise each engine has one event to blame, which stalled it, set it alight or destroyed it.
  claim if voyage.are_engines_stopped() {
    places = voyage.design.places_of(:engine)
    result.size == places.size and every at, blame in result {
      blame.harm == :engine_stopped
        and blame.cause is :event(id)
        and voyage.damage[places[at]].engine_stopper() == id
        and voyage.journal.what(id)
          is some(:stalled(place) | :caught_fire(place, _, _) | :burnt_out(place, _))
        and place == places[at]
    }
  }

  var blamed = List<Blame>()
  for engine in voyage.design.places_of(:engine) {
    stopper = voyage.damage[engine].engine_stopper() else return []
    blamed.push(Blame { cause: :event(stopper), harm: :engine_stopped })
  }

  blamed
}

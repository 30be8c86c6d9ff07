// Why a ship was lost. The hull's accounts say which events did the harm, and how much, and the log
// says what caused each of those. Each kind of wreck has a part that finds what to blame, and
// report.stet draws that as trees.
part adrift, keel, reading, report, sinking, lemmas/inquest

import ./balance { Balance }
import ./crew { Order }
import ./engines { Throttle }
import ./forecast { Forecast }
import ./happening { Happening }
import ./hull { Hull }
import ./journal { EventId }
import ./voyage { Crate, Voyage, launch_event, loss_after }
import ./waste { Steepest }

// Lift and fuel are in kilograms, a drag is in meters, and a tilt is in tenths of a degree.
pub type Harm = lift_lost(Int) | dragged(Int) | tilted(Int) | fuel_lost(Int) | engine_stopped

// The orders that can harm a ship, a little at a time. The throttle's settings are only such orders
// for a ship that was lost adrift with no fuel.
pub table OrderKind | deed: Str {
  venting           | "gas vented"
  dropping_water    | "water dropped"
  draining_fuel     | "fuel drained"
  jettisoning       | "a crate thrown overboard"
  shifting_crates   | "a crate shifted"
  topping_up        | "a cell topped up"
  running_slow      | "the engines set to slow"
  running_full      | "the engines set to full"
}

fn kind_of(voyage: Voyage, what: Happening) -> OrderKind? {
  match what {
    :vented(_, _, _) => :venting
    :dropped_water(_, _, _) => :dropping_water
    :drained(_, _, _) => :draining_fuel
    :jettisoned(_, _) => :jettisoning
    :shifted_crate(_, _, _) => :shifting_crates
    :topped_up(_, _, _) => :topping_up
    :throttle_set(:slow) if is_lost_dry(voyage) => :running_slow
    :throttle_set(:full) if is_lost_dry(voyage) => :running_full
    else => none
  }
}

fn is_lost_dry(voyage: Voyage) -> Bool { voyage.ending == :adrift and voyage.fuel() == 0 }

fn orders_of(voyage: Voyage, kind: OrderKind) -> List<EventId> {
  // It has every order of this kind in the log, once, with the earliest first.
  claim every id: EventId {
    result.has(id) == (topic_of(voyage, :event(id)) == :orders(kind))
  }

  claim every at in 1..result.size { result[at - 1] < result[at] }

  var orders = List<EventId>()
  for id, event in voyage.journal.events {
    if kind_of(voyage, event.what) == kind { orders.push(id) }
  }

  orders
}

pub type Cause =
  | event(EventId)
  // There are two or more, the earliest first.
  | orders(OrderKind, List<EventId>)
  | steep_flying(Steepest)
  // These are about the fuel that she cast off with.
  | short_of_fuel
  | endless_trip
  | little_to_spare

// The harm is none if no figure can be put on it.
pub data Blame { cause: Cause, harm: Harm? }

// What directly brought about the wreck. There's nothing unless there has been one.
pub fn blames(voyage: Voyage) -> List<Blame> {
  // Every wreck has a cause, and nothing else has.
  claim if voyage.is_fate_true() { result.is_empty() == (voyage.ending is none | some(:landed)) }
  claim every blame in result {
    match blame.cause {
      :event(_) => true
      :orders(kind, ids) =>
        blame.harm is some(:tilted(_)) and ids == orders_of(voyage, kind) and ids.size >= 2
      else => voyage.ending == :adrift
    }
  }

  // Each kind of wreck is put down to its own kind of cause.
  claim if voyage.ending == :ditched {
    result
      == sinkers(voyage)
        + if voyage.downdraft is some(draft) {
          [Blame { cause: :event(draft.event), harm: :dragged(draft.depth) }]
        } else {
          []
        }
  }

  claim if voyage.ending == :broke_up {
    result == tilters(voyage) or (tilters(voyage).is_empty() and result == greatest_pusher(voyage))
  }

  claim if voyage.ending == :adrift { result == drifters(voyage) }

  // No cause is blamed for more than her whole angle.
  claim every blame in result {
    blame.harm is not some(:tilted(tilt)) or tilt <= voyage.hull.balance.trim().abs()
  }

  // No kind of order is blamed for more tilt than those orders made together, or for less.
  claim if voyage.ending == :broke_up {
    every kind: OrderKind {
      harm_blamed(voyage, :orders(kind), result) == max(figure_together(voyage, kind), 0)
    }
  }

  ending = voyage.ending else return []
  match ending {
    :landed => []
    :ditched => sinkers(voyage) + downdrafts(voyage)
    :broke_up => {
      tipped = tilters(voyage)
      if tipped.is_empty() { greatest_pusher(voyage) } else { tipped }
    }
    :adrift => drifters(voyage)
  }
}

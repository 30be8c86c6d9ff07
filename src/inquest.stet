// Why a ship was lost. The hull's accounts say which events did the harm, and how much, and the log
// says what caused each of those.
import ./balance
import ./crew { Order }
import ./journal { EventId }
import ./voyage { Voyage, launch_event }

// Lift and fuel are in kilograms, a drag is in meters, and a tilt is in tenths of a degree.
pub type Harm = lift_lost(Int) | dragged(Int) | tilted(Int) | fuel_lost(Int) | engine_stopped

pub data Blame { event: EventId, harm: Harm }

// The events that directly brought about the wreck. There are none unless there has been one.
pub fn blames(voyage: Voyage) -> List<Blame> {
  ending = voyage.ending else return []
  match ending {
    :landed => []
    :ditched => sinkers(voyage) + downdrafts(voyage)
    :broke_up => tilters(voyage)
    :adrift => fuel_users(voyage) + engine_stoppers(voyage)
  }
}

// Ice that has melted, and weight that has only been moved, leave nothing in an account to blame.
fn sinkers(voyage: Voyage) -> List<Blame> {
  // Whatever is blamed cost the ship just the lift that's stated.
  claim every blame in result {
    blame.harm is :lift_lost(loss)
      and loss > 0
      and loss == -voyage.hull.account_of(blame.event).spare_lift()
  }

  // Whatever cost her any is blamed.
  claim every event, account in voyage.hull.accounts {
    event == launch_event
      or account.lift >= account.weight
      or result.any(blame => blame.event == event)
  }

  voyage.hull.accounts.filter_map((event, account) => {
    loss = -account.spare_lift()
    if event != launch_event and loss > 0 { Blame { event, harm: :lift_lost(loss) } } else { none }
  })
}

fn downdrafts(voyage: Voyage) -> List<Blame> {
  draft = voyage.downdraft else return []
  [Blame { event: draft.event, harm: :dragged(draft.depth) }]
}

// An event is to blame by how much less steeply the ship would have hung without it.
fn tilters(voyage: Voyage) -> List<Blame> {
  total = voyage.hull.balance
  voyage.hull.accounts.filter_map((event, account) => {
    without = if event == launch_event {
      total.trim() - account.trim()
    } else {
      total.minus(account).trim()
    }

    tilt = voyage.pitch.sign() * (total.trim() - without)
    if tilt > 0 { Blame { event, harm: :tilted(tilt) } } else { none }
  })
}

fn fuel_users(voyage: Voyage) -> List<Blame> {
  if voyage.fuel() > 0 { return [] }
  voyage.hull.accounts.filter_map((event, account) => {
    took_fuel = voyage.journal.events[event].what is :throttle_set(_) | :burnt_out(_, :fuel)
    if took_fuel and account.weight < 0 {
      Blame { event, harm: :fuel_lost(-account.weight) }
    } else {
      none
    }
  })
}

// A stopped engine is only to blame if all the others have stopped too.
fn engine_stoppers(voyage: Voyage) -> List<Blame> {
  engines = voyage.design.places_of(:engine)
  stoppers = engines.filter_map(place => voyage.damage[place].engine_stopper())
  if stoppers.size < engines.size { return [] }
  stoppers.map(event => Blame { event, harm: :engine_stopped })
}

// A line of the report. It's caused by the nearest line above it that has one less depth.
pub data Finding { event: EventId, depth: Size, harm: Harm? }

// Traces each blamed event back to its first cause. Chains that share a cause are drawn as one
// tree, and the tree that did the most harm comes first.
pub fn findings(voyage: Voyage) -> List<Finding> {
  blamed = blames(voyage)
  var involved = Set<EventId>(), harm_by_root = Map<EventId, Int>()
  for blame in blamed {
    chain = voyage.journal.chain(blame.event)
    involved.extend(chain)
    harm_by_root.get_or_insert(chain[chain.size - 1], 0) += weight_of(voyage, blame.harm)
  }

  // A fire that kept the crew from one of those troubles had a part in it too.
  for id, event in voyage.journal.events {
    if event.what is :turned_back(_, order)
        and trouble_behind(voyage, order, id) is some(trouble)
        and involved.has(trouble) {
      chain = voyage.journal.chain(id)
      involved.extend(chain)
      _ = harm_by_root.get_or_insert(chain[chain.size - 1], 0)
    }
  }

  var found = List<Finding>()
  in_order = involved.keys().sorted()
  for root in harm_by_root.entry_list().sorted_by(entry => (-entry.value, entry.key)) {
    add_tree(edit found, voyage, in_order, blamed, root.key, 0)
  }

  found
}

fn add_tree(
  edit found: List<Finding>,
  voyage: Voyage,
  involved: [EventId],
  blamed: [Blame],
  event: EventId,
  depth: Size,
) {
  found.push(Finding {
    event,
    depth,
    harm: blamed.first_where(blame => blame.event == event)?.harm,
  })

  for effect in involved {
    if voyage.journal.events[effect].cause == event {
      add_tree(edit found, voyage, involved, blamed, effect, depth + 1)
    }
  }
}

// A number for ranking the harms of one wreck. A downdraft counts as the lift that would offset it.
fn weight_of(voyage: Voyage, harm: Harm) -> Int {
  match harm {
    :lift_lost(amount) | :tilted(amount) | :fuel_lost(amount) => amount
    :dragged(depth) => voyage.hull.balance.lift * depth / balance.top_of_the_air
    :engine_stopped => 1
  }
}

// The leak, fire or stall that an order was meant to deal with, as of the event `before`.
fn trouble_behind(voyage: Voyage, order: Order, before: EventId) -> EventId? {
  voyage.journal.events[..before].find_last_where(event => {
    match (order.job, event.what) {
      (:patch, :torn(place, _))
        | (:fight_fire, :caught_fire(place, _, _))
        | (:mend, :stalled(place)) => place == order.place
      else => false
    }
  })
}

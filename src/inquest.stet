// Why a ship was lost. The hull's accounts say which events did the harm, and how much, and the log
// says what caused each of those.
import ./balance
import ./crew { Order }
import ./happening { Happening }
import ./journal { EventId }
import ./voyage { Voyage, launch_event }

// Lift and fuel are in kilograms, a drag is in meters, and a tilt is in tenths of a degree.
pub type Harm = lift_lost(Int) | dragged(Int) | tilted(Int) | fuel_lost(Int) | engine_stopped

pub data Blame { event: EventId, harm: Harm }

// The events that directly brought about the wreck. There are none unless there has been one.
pub fn blames(voyage: Voyage) -> List<Blame> {
  ending = voyage.ending else return []
  match ending {
    :landed => []
    :ditched => sinkers(voyage) + downdrafts(voyage)
    :broke_up => tilters(voyage)
    :adrift => fuel_users(voyage) + engine_stoppers(voyage)
  }
}

// Ice that has melted, and weight that has only been moved, leave nothing in an account to blame.
fn sinkers(voyage: Voyage) -> List<Blame> {
  // Whatever is blamed cost the ship just the lift that's stated.
  claim every blame in result {
    blame.harm is :lift_lost(loss)
      and loss > 0
      and loss == -voyage.hull.account_of(blame.event).spare_lift()
  }

  // Whatever cost her any is blamed.
  claim every event, account in voyage.hull.accounts {
    event == launch_event
      or account.lift >= account.weight
      or result.any(blame => blame.event == event)
  }

  voyage.hull.accounts.filter_map((event, account) => {
    loss = -account.spare_lift()
    if event != launch_event and loss > 0 { Blame { event, harm: :lift_lost(loss) } } else { none }
  })
}

fn downdrafts(voyage: Voyage) -> List<Blame> {
  draft = voyage.downdraft else return []
  [Blame { event: draft.event, harm: :dragged(draft.depth) }]
}

// An event is to blame by how much less steeply the ship would have hung without it.
fn tilters(voyage: Voyage) -> List<Blame> {
  total = voyage.hull.balance
  voyage.hull.accounts.filter_map((event, account) => {
    without = if event == launch_event {
      total.trim() - account.trim()
    } else {
      total.minus(account).trim()
    }

    tilt = voyage.pitch.sign() * (total.trim() - without)
    if tilt > 0 { Blame { event, harm: :tilted(tilt) } } else { none }
  })
}

fn fuel_users(voyage: Voyage) -> List<Blame> {
  if voyage.fuel() > 0 { return [] }
  voyage.hull.accounts.filter_map((event, account) => {
    took_fuel = voyage.journal.events[event].what is :throttle_set(_) | :burnt_out(_, :fuel)
    if took_fuel and account.weight < 0 {
      Blame { event, harm: :fuel_lost(-account.weight) }
    } else {
      none
    }
  })
}

// A stopped engine is only to blame if all the others have stopped too.
fn engine_stoppers(voyage: Voyage) -> List<Blame> {
  engines = voyage.design.places_of(:engine)
  stoppers = engines.filter_map(place => voyage.damage[place].engine_stopper())
  if stoppers.size < engines.size { return [] }
  stoppers.map(event => Blame { event, harm: :engine_stopped })
}

// The orders that can harm a ship, a little at a time.
pub table OrderKind | deed: Str {
  venting           | "gas vented"
  dropping_water    | "water dropped"
  jettisoning       | "a crate thrown overboard"
  shifting_crates   | "a crate shifted"
}

// What a line of the report is about. `orders` has two or more, the earliest first.
pub type Cause = event(EventId) | orders(OrderKind, List<EventId>)

// A line of the report. It's caused by the nearest line above it that has one less depth.
pub data Finding { cause: Cause, depth: Size, harm: Harm? }

// A first cause, then what that led to, and so on down to the one that did the harm.
data Trail { causes: List<Cause>, harm: Harm? }

// Traces each blamed event back to its first cause. Trails that share a cause are drawn as one
// tree, and the tree that did the most harm comes first.
pub fn findings(voyage: Voyage) -> List<Finding> {
  var trails = blames(voyage).map(blame => {
    Trail { causes: trace_back(voyage, blame.event), harm: blame.harm }
  })

  // A fire that kept the crew from one of those troubles had a part in it too.
  for id, event in voyage.journal.events {
    if event.what is :turned_back(_, order)
        and trouble_behind(voyage, order, id) is some(trouble)
        and trails.any(trail => trail.causes.has(:event(trouble))) {
      trails.push(Trail { causes: trace_back(voyage, id), harm: none })
    }
  }

  for kind in OrderKind.all { join_orders(edit trails, voyage, kind) }

  var found = List<Finding>()
  add_trees(edit found, voyage, trails, 0)
  found
}

fn trace_back(voyage: Voyage, last: EventId) -> List<Cause> {
  voyage.journal.chain(last).reversed().map(id => Cause.event(id))
}

// Makes one cause of all the orders of this kind. Nothing causes an order, so each begins its
// trail.
fn join_orders(edit trails: List<Trail>, voyage: Voyage, kind: OrderKind) {
  var orders = trails.filter_map(trail => {
    :event(id) = trail.causes[0] else return none
    if kind_of(voyage.journal.events[id].what) == kind { id } else { none }
  })

  orders.sort()
  orders.dedup()
  if orders.size < 2 { return }
  for edit trail in trails {
    if trail.causes[0] is :event(id) and orders.has(id) { trail.causes[0] = :orders(kind, orders) }
  }
}

fn kind_of(what: Happening) -> OrderKind? {
  match what {
    :vented(_, _, _) => :venting
    :dropped_water(_, _, _) => :dropping_water
    :jettisoned(_, _) => :jettisoning
    :shifted_crate(_, _, _) => :shifting_crates
    else => none
  }
}

// These trails have the same causes above `depth`. What one cause led to is told in order of time.
fn add_trees(edit found: List<Finding>, voyage: Voyage, trails: [Trail], depth: Size) {
  trees = trails.group_by(trail => copy trail.causes[depth]).entry_list().sorted_by(tree => {
    harm = tree.value.filter_map(trail => trail.harm).sum(harm => weight_of(voyage, harm))
    (if depth == 0 { -harm } else { 0 }, tree.key.first_event())
  })

  for tree in trees {
    own = tree.value.filter(trail => trail.causes.size == depth + 1)
    found.push(Finding { cause: tree.key, depth, harm: total(own.filter_map(trail => trail.harm)) })
    add_trees(
      edit found,
      voyage,
      tree.value.filter(trail => trail.causes.size > depth + 1),
      depth + 1,
    )
  }
}

pub fn Cause.first_event(self) -> EventId {
  match self {
    :event(id) => id
    :orders(_, ids) => ids[0]
  }
}

// Only orders share a line, and they're blamed either for lift or for tilt.
fn total(harms: [Harm]) -> Harm? {
  var sum = try harms.first()
  for harm in harms[1..] {
    sum = match (sum, harm) {
      (:lift_lost(a), :lift_lost(b)) => :lift_lost(a + b)
      (:tilted(a), :tilted(b)) => :tilted(a + b)
      else => panic("one line has harms that don't add up")
    }
  }

  sum
}

// A number for ranking the harms of one wreck. A downdraft counts as the lift that would offset it.
fn weight_of(voyage: Voyage, harm: Harm) -> Int {
  match harm {
    :lift_lost(amount) | :tilted(amount) | :fuel_lost(amount) => amount
    :dragged(depth) => voyage.hull.balance.lift * depth / balance.top_of_the_air
    :engine_stopped => 1
  }
}

// The leak, fire or stall that an order was meant to deal with, as of the event `before`.
fn trouble_behind(voyage: Voyage, order: Order, before: EventId) -> EventId? {
  voyage.journal.events[..before].find_last_where(event => {
    match (order.job, event.what) {
      (:patch, :torn(place, _))
        | (:fight_fire, :caught_fire(place, _, _))
        | (:mend, :stalled(place)) => place == order.place
      else => false
    }
  })
}

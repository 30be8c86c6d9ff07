// Draws what's blamed as trees of causes, with the one that did the most harm first.
part of inquest

// A line of the report. It's caused by the nearest line above it that has one less depth.
pub data Finding { cause: Cause, depth: Size, harm: Harm? }

// A first cause, then what that led to, and so on down to the one that did the harm.
data Trail { causes: List<Cause>, harm: Harm? }

// Traces each blamed event back to its first cause. Trails that share a cause are drawn as one
// tree, and the tree that did the most harm comes first.
pub fn findings(voyage: Voyage) -> List<Finding> {
  var trails = blames(voyage).map(blame => {
    Trail { causes: trace_back(voyage, blame.cause), harm: blame.harm }
  })

  // A fire that kept the crew from one of those troubles had a part in it too.
  for id, event in voyage.journal.events {
    if event.what is :turned_back(_, order)
        and trouble_behind(voyage, order, id) is some(trouble)
        and trails.any(trail => trail.causes.has(:event(trouble))) {
      trails.push(Trail { causes: trace_back(voyage, :event(id)), harm: none })
    }
  }

  for kind in OrderKind.all { join_orders(edit trails, voyage, kind) }

  var found = List<Finding>()
  add_trees(edit found, voyage, trails, 0)
  found
}

fn trace_back(voyage: Voyage, last: Cause) -> List<Cause> {
  match last {
    :event(id) => voyage.journal.chain(id).reversed().map(link => Cause.event(link))
    :steep_flying(Steepest { tipper: some(tipper), .. }) => {
      // Cruising can tip her, or lift her until a cell splits, but is never why she ran dry.
      before = trace_back(voyage, :event(tipper)).filter(cause => {
        cause is not :event(id) or voyage.journal.events[id].what is not :throttle_set(:cruise)
      })

      before + [last]
    }
    else => [last]
  }
}

// Makes one cause of all the orders of this kind. Nothing causes an order, so each begins its
// trail.
fn join_orders(edit trails: List<Trail>, voyage: Voyage, kind: OrderKind) {
  var orders = trails.filter_map(trail => {
    :event(id) = trail.causes[0] else return none
    if kind_of(voyage.journal.events[id].what) == kind { id } else { none }
  })

  orders.sort()
  orders.dedup()
  if orders.size < 2 { return }
  for edit trail in trails {
    if trail.causes[0] is :event(id) and orders.has(id) { trail.causes[0] = :orders(kind, orders) }
  }
}

fn kind_of(what: Happening) -> OrderKind? {
  match what {
    :vented(_, _, _) => :venting
    :dropped_water(_, _, _) => :dropping_water
    :jettisoned(_, _) => :jettisoning
    :shifted_crate(_, _, _) => :shifting_crates
    else => none
  }
}

// These trails have the same causes above `depth`. What one cause led to is told in order of time,
// except that whatever cost the most fuel comes first.
fn add_trees(edit found: List<Finding>, voyage: Voyage, trails: [Trail], depth: Size) {
  trees = trails.group_by(trail => copy trail.causes[depth]).entry_list().sorted_by(tree => {
    ranked =
      tree.value.filter_map(trail => trail.harm).filter(harm => depth == 0 or harm is :fuel_lost(_))
    (
      tree.key is not :endless_trip,
      -ranked.sum(harm => weight_of(voyage, harm)),
      tree.key.first_event(),
    )
  })

  for tree in trees {
    own = tree.value.filter(trail => trail.causes.size == depth + 1)
    found.push(Finding { cause: tree.key, depth, harm: total(own.filter_map(trail => trail.harm)) })
    add_trees(
      edit found,
      voyage,
      tree.value.filter(trail => trail.causes.size > depth + 1),
      depth + 1,
    )
  }
}

// When it began, or for steep flying, when it was at its worst.
pub fn Cause.tick(self, voyage: Voyage) -> Size {
  if self is :steep_flying(steepest) { return steepest.tick }
  voyage.journal.events[@first_event()].tick
}

fn Cause.first_event(self) -> EventId {
  match self {
    :event(id) => id
    :orders(_, ids) => ids[0]
    :steep_flying(_) | :short_of_fuel | :endless_trip | :little_to_spare => launch_event
  }
}

// Only orders share a line, and they're blamed either for lift or for tilt.
fn total(harms: [Harm]) -> Harm? {
  var sum = try harms.first()
  for harm in harms[1..] {
    sum = match (sum, harm) {
      (:lift_lost(a), :lift_lost(b)) => :lift_lost(a + b)
      (:tilted(a), :tilted(b)) => :tilted(a + b)
      else => panic("one line has harms that don't add up")
    }
  }

  sum
}

// A number for ranking the harms of one wreck. A downdraft counts as the lift that would offset it.
fn weight_of(voyage: Voyage, harm: Harm) -> Int {
  match harm {
    :lift_lost(amount) | :tilted(amount) | :fuel_lost(amount) => amount
    :dragged(depth) => voyage.hull.balance.lift * depth / balance.top_of_the_air
    :engine_stopped => 1
  }
}

// The leak, fire or stall that an order was meant to deal with, as of the event `before`.
fn trouble_behind(voyage: Voyage, order: Order, before: EventId) -> EventId? {
  voyage.journal.events[..before].find_last_where(event => {
    match (order.job, event.what) {
      (:patch, :torn(place, _))
        | (:fight_fire, :caught_fire(place, _, _))
        | (:mend, :stalled(place)) => place == order.place
      else => false
    }
  })
}

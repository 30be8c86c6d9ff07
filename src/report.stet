// Draws what's blamed as trees of causes, with the one that did the most harm first.
part of inquest

// A line of the report. It's caused by the nearest line above it that has one less depth.
pub data Finding { cause: Cause, depth: Size, harm: Harm? }

// A first cause, then what that led to, and so on down to the one that did the harm.
data Trail { causes: List<Cause>, harm: Harm? }

// Traces each blamed event back to its first cause. Trails that share a cause are drawn as one
// tree, and the tree that did the most harm comes first.
pub fn findings(voyage: Voyage) -> List<Finding> {
  // Each tree starts from a first cause, and each other line is below what led to it.
  claim is_nested(voyage, result, 0)
  claim every line in result { line.depth > 0 or is_first_cause(voyage, line.cause) }

  // All that's blamed is shown, so every wreck shows a cause.
  claim every blame in blames(voyage) {
    any line in result { stands_for(line.cause, blame.cause) }
  }

  claim if voyage.is_fate_true() and voyage.ending is some(:ditched | :broke_up | :adrift) {
    result.size > 0
  }

  // The figures against each cause add up to what it's blamed for, and so do all of them together.
  claim every topic: Topic? {
    harm_shown(voyage, topic, result) == harm_blamed(voyage, topic, blames(voyage))
  }

  // Each first cause has one tree, as do all the orders of a kind, and the worst comes first.
  claim has_each_topic_once(voyage, tallies(voyage, result))
    and is_worst_first(tallies(voyage, result))

  lines = trees(voyage, trails_of(voyage), 0)

  // The first thing that's blamed has a line.
  prove if blames(voyage).size > 0 {
    any line in lines { trails_of(voyage)[0].causes.last() == line.cause }
  }

  lines
}

// A trail for each thing that's blamed, in the same order, and then for each hand who was cut off.
fn trails_of(voyage: Voyage) -> List<Trail> {
  claim every trail in result { is_true_trail(voyage, trail.causes) }
  claim result.size >= blames(voyage).size and every at, blame in blames(voyage) {
    result[at].harm == blame.harm
      and result[at].causes.last() is some(last)
      and stands_for(last, blame.cause)
  }

  claim every topic: Topic? {
    harm_traced(voyage, topic, result) == harm_blamed(voyage, topic, blames(voyage))
  }

  claim every kind: OrderKind { are_joined(voyage, :orders(kind), result) }

  blamed = blames(voyage)
  var trails = trace_each(voyage, blamed)
  add_hands_cut_off(edit trails, voyage)
  join_each_kind(edit trails, voyage, is_judged_by_tilt(blamed))
  trails
}

// That her keel broke isn't enough to say so. If no cause has a figure, the one event that's named
// may be one order of many, and the rest of its kind mustn't share its line.
fn is_judged_by_tilt(blamed: [Blame]) -> Bool {
  blamed.any(blame => blame.harm is some(:tilted(_)))
}

fn trace_each(voyage: Voyage, blamed: [Blame]) -> List<Trail> {
  var trails = List<Trail>()
  for blame in blamed {
    trails.push(Trail { causes: trace_back(voyage, blame.cause), harm: blame.harm })
  }

  trails
}

// A fire that kept the crew from a trouble in one of these trails had a part in the wreck too.
fn add_hands_cut_off(edit trails: List<Trail>, voyage: Voyage) {
  for id, event in voyage.journal.events {
    if event.what is :turned_back(_, order)
        and trouble_behind(voyage, order, id) is some(trouble)
        and trails.any(trail => trail.causes.has(:event(trouble))) {
      trails.push(Trail { causes: trace_back(voyage, :event(id)), harm: none })
    }
  }
}

// Gives each kind of order one line. A tilt is judged by all the orders of a kind together, so then
// the line counts every one, even if it has no figure. Otherwise it counts those that have a trail.
fn join_each_kind(edit trails: List<Trail>, voyage: Voyage, counts_every_order: Bool) {
  proved require every trail in trails { is_true_trail(voyage, trail.causes) }
  proved require every trail in trails {
    trail.causes[0] is not :orders(kind, ids)
      or (counts_every_order and ids == orders_of(voyage, kind) and ids.size >= 2)
  }

  claim trails.size == (old trails).size and every at, was in old trails {
    now = trails[at]
    now.harm == was.harm
      and now.causes.size == was.causes.size
      and (every step, cause in was.causes { stands_for(now.causes[step], cause) })
      and is_true_trail(voyage, now.causes)
  }

  claim every topic: Topic? {
    harm_traced(voyage, topic, trails) == harm_traced(voyage, topic, old trails)
  }

  claim every kind: OrderKind { are_joined(voyage, :orders(kind), trails) }

  for done, kind in OrderKind.all {
    invariant every other: OrderKind {
      if Int(other) < done {
        are_joined(voyage, :orders(other), trails)
      } else {
        every trail in trails {
          trail.causes[0] is not :orders(joined, ids)
            or joined != other
            or (counts_every_order and ids == orders_of(voyage, other) and ids.size >= 2)
        }
      }
    }

    orders = if counts_every_order {
      orders_of(voyage, kind)
    } else {
      orders_in(trails, voyage, kind)
    }

    join_orders(edit trails, voyage, kind, orders)
  }
}

fn trace_back(voyage: Voyage, last: Cause) -> List<Cause> {
  claim result.last() == last and (result[0] == last or result[0] is :event(_))
  claim if last is not :steep_flying(_) or voyage.ending == :adrift {
    is_true_trail(voyage, result)
  }

  match last {
    :event(id) => chain_to(voyage, id)
    :steep_flying(Steepest { tipper: some(tipper), .. }) => {
      // Cruising can tip her, or lift her until a cell splits, but is never why she ran dry.
      var causes = chain_to(voyage, tipper)
      if causes[0] is :event(first)
          and voyage.journal.events[first].what is :throttle_set(:cruise) {
        _ = causes.remove(0)
      }

      causes + [last]
    }
    else => [last]
  }
}

fn chain_to(voyage: Voyage, last: EventId) -> List<Cause> {
  claim result.last() == :event(last) and is_true_trail(voyage, result)
  claim every cause in result { cause is :event(_) }

  voyage.journal.chain(last).reversed().map(link => Cause.event(link))
}

// The orders of this kind that have a trail, the earliest first. Nothing causes an order, so each
// begins its trail.
fn orders_in(trails: [Trail], voyage: Voyage, kind: OrderKind) -> List<EventId> {
  claim every id in result { topic_of(voyage, :event(id)) == :orders(kind) }
  claim every trail in trails {
    trail.causes.first() is not some(:event(id))
      or topic_of(voyage, :event(id)) != :orders(kind)
      or result.has(id)
  }

  var orders = trails.filter_map(trail => {
    :event(id) = trail.causes[0] else return none
    if kind_of(voyage, voyage.journal.events[id].what) == kind { id } else { none }
  })

  orders.sort()
  orders.dedup()
  orders
}

// Makes one cause of these orders, which are all of this kind.
fn join_orders(edit trails: List<Trail>, voyage: Voyage, kind: OrderKind, orders: List<EventId>) {
  proved require every trail in trails { is_true_trail(voyage, trail.causes) }
  proved require every id in orders { topic_of(voyage, :event(id)) == :orders(kind) }
  proved require every trail in trails {
    topic_of(voyage, trail.causes[0]) != :orders(kind)
      or (trail.causes[0] is :event(id) and orders.has(id))
      or (trail.causes[0] is :orders(_, ids) and ids == orders and ids.size >= 2)
  }

  claim trails.size == (old trails).size and every at, was in old trails {
    now = trails[at]
    now.harm == was.harm
      and now.causes.size == was.causes.size
      and (every step, cause in was.causes { stands_for(now.causes[step], cause) })
      and is_true_trail(voyage, now.causes)
  }

  claim every topic: Topic? {
    harm_traced(voyage, topic, trails) == harm_traced(voyage, topic, old trails)
  }

  claim are_joined(voyage, :orders(kind), trails)
  claim every at, was in old trails {
    trails[at].causes[0] == was.causes[0]
      or (trails[at].causes[0] is :orders(joined, _) and joined == kind)
  }

  if orders.size < 2 { return }
  for edit trail in trails {
    if trail.causes[0] is :event(id) and orders.has(id) { trail.causes[0] = :orders(kind, orders) }
  }

  prove every at, was in old trails {
    trails[at].causes[0]
      == if was.causes[0] is :event(id) and orders.has(id) {
        Cause.orders(kind, orders)
      } else {
        was.causes[0]
      }
  }

  prove every topic: Topic? {
    harm_traced(voyage, topic, trails) == harm_traced(voyage, topic, old trails)
  } by {
    same_shares(voyage, topic, trails, old trails)
  }
}

// The trails that have this cause at some depth, and the harm that ranks them.
data Branch { cause: Cause, trails: List<Trail>, harm: Int }

// What one cause led to is told in order of time, except that whatever cost the most fuel comes
// first.
fn branches(voyage: Voyage, trails: [Trail], depth: Size) -> List<Branch> {
  proved require every trail in trails { trail.causes.size > depth }
  claim every branch in result {
    branch.trails.size > 0 and every trail in branch.trails {
      trails.has(trail) and trail.causes.get(depth) == branch.cause
    }
  }

  claim every trail in trails {
    any branch in result { branch.trails.has(trail) }
  }

  claim every topic: Topic? {
    result.sum(branch => harm_traced(voyage, topic, branch.trails))
      == harm_traced(voyage, topic, trails)
  }

  claim every later in 0..result.size {
    every earlier in 0..later {
      result[earlier].cause != result[later].cause
        and result[later].cause is not :endless_trip
        and (result[earlier].cause is :endless_trip or result[earlier].harm >= result[later].harm)
    }
  }

  claim depth > 0
    or every branch in result { branch.harm == harm_traced(voyage, none, branch.trails) }

  groups = trails.group_by(trail => copy trail.causes[depth])
  var found = groups.entry_list().map(group => {
    Branch { cause: group.key, trails: group.value, harm: ranking_harm(voyage, group.value, depth) }
  })

  prove every topic: Topic? {
    found.sum(branch => harm_traced(voyage, topic, branch.trails))
      == harm_traced(voyage, topic, trails)
  } by {
    branches_add_up(voyage, topic, trails, depth, found)
  }

  found.sort_by(
    branch => (branch.cause is not :endless_trip, -branch.harm, branch.cause.first_event())
  )
  found
}

fn ranking_harm(voyage: Voyage, trails: [Trail], depth: Size) -> Int {
  claim if depth == 0 and every trail in trails { trail.causes.size > 0 } {
    result == harm_traced(voyage, none, trails)
  }

  var sum = 0
  for trail in trails {
    if trail.harm is some(harm) and (depth == 0 or harm is :fuel_lost(_)) {
      sum += weight_of(voyage, harm)
    }
  }

  sum
}

// These trails have the same causes above `depth`.
fn trees(voyage: Voyage, trails: [Trail], depth: Size) -> List<Finding> {
  proved require every trail in trails {
    trail.causes.size > depth and is_true_trail(voyage, trail.causes)
  }

  claim is_nested(voyage, result, depth)
  claim every line in result {
    line.depth > depth or any trail in trails { trail.causes[depth] == line.cause }
  }

  claim every trail in trails {
    any line in result { trail.causes.last() == line.cause }
  }

  claim every topic: Topic? {
    harm_shown(voyage, topic, result) == harm_traced(voyage, topic, trails)
  }

  claim if depth == 0 { is_worst_first(tallies(voyage, result)) }
  claim if depth == 0 and every kind: OrderKind { are_joined(voyage, :orders(kind), trails) } {
    has_each_topic_once(voyage, tallies(voyage, result))
  }

  var found = List<Finding>()
  all = branches(voyage, trails, depth)
  prove if depth == 0 and every kind: OrderKind { are_joined(voyage, :orders(kind), trails) } {
    every later in 0..all.size {
      every earlier in 0..later {
        topic_of(voyage, all[earlier].cause) != topic_of(voyage, all[later].cause)
      }
    }
  } by {
    prove every branch in all {
      trails.has(branch.trails[0]) and branch.trails[0].causes.first() == branch.cause
    }

    prove every a in all {
      every b in all {
        a.cause == b.cause or topic_of(voyage, a.cause) != topic_of(voyage, b.cause)
      }
    } by {
      one_line_for_a_topic(voyage, trails, a.trails[0], b.trails[0])
    }
  }

  for done, branch in all {
    invariant is_nested(voyage, found, depth)
    invariant every line in found {
      line.depth > depth or any trail in trails { trail.causes[depth] == line.cause }
    }

    invariant every at in 0..done {
      every trail in all[at].trails {
        any line in found { trail.causes.last() == line.cause }
      }
    }

    invariant every topic: Topic? {
      harm_shown(voyage, topic, found)
        == all[..done].sum(earlier => harm_traced(voyage, topic, earlier.trails))
    }

    invariant if depth == 0 {
      sums = tallies(voyage, found)
      sums.size == done and every at in 0..done {
        sums[at].cause == all[at].cause and sums[at].harm == all[at].harm
      }
    }

    lines = tree(voyage, branch, depth)
    proof side_by_side(voyage, found, lines, depth)
    proof if depth == 0 { one_more_tree(voyage, found, lines) }
    found.extend(lines)
  }

  found
}

fn tree(voyage: Voyage, branch: Branch, depth: Size) -> List<Finding> {
  proved require every trail in branch.trails {
    trail.causes.get(depth) == branch.cause and is_true_trail(voyage, trail.causes)
  }

  claim is_nested(voyage, result, depth)
  claim result.size > 0
    and result[0].cause == branch.cause
    and every at in 1..result.size { result[at].depth > depth }
  claim every trail in branch.trails {
    any line in result { trail.causes.last() == line.cause }
  }

  claim every topic: Topic? {
    harm_shown(voyage, topic, result) == harm_traced(voyage, topic, branch.trails)
  }

  own = branch.trails.filter(trail => trail.causes.size == depth + 1)
  further = branch.trails.filter(trail => trail.causes.size > depth + 1)
  line = Finding { cause: branch.cause, depth, harm: total(own) }
  below = trees(voyage, further, depth + 1)
  proof one_above(voyage, line, below)
  prove every topic: Topic? {
    harm_traced(voyage, topic, branch.trails)
      == share(voyage, topic, line.cause, line.harm) + harm_traced(voyage, topic, further)
  } by {
    own_and_further(voyage, topic, branch.cause, branch.trails, depth)
  }

  [line] + below
}

// When it began, or for steep flying, when it was at its worst.
pub fn Cause.tick(self, voyage: Voyage) -> Size {
  if self is :steep_flying(steepest) { return steepest.tick }
  voyage.journal.events[@first_event()].tick
}

fn Cause.first_event(self) -> EventId {
  match self {
    :event(id) => id
    :orders(_, ids) => ids[0]
    :steep_flying(_) | :short_of_fuel | :endless_trip | :little_to_spare => launch_event
  }
}

// Only orders share a line, and they're blamed for just one of lift, tilt and fuel.
fn total(trails: [Trail]) -> Harm? {
  claim every lift: Int {
    size_of(lift, result) == trails.sum(trail => size_of(lift, trail.harm))
  }

  claim (result is none) == every trail in trails { trail.harm is none }

  var sum: Harm? = none
  for trail in trails {
    harm = trail.harm else continue
    sum = match (sum, harm) {
      (none, _) => harm
      (some(:lift_lost(a)), :lift_lost(b)) => :lift_lost(a + b)
      (some(:tilted(a)), :tilted(b)) => :tilted(a + b)
      (some(:fuel_lost(a)), :fuel_lost(b)) => :fuel_lost(a + b)
      else => panic("one line has harms that don't add up")
    }
  }

  sum
}

// A number for ranking the harms of one wreck. A downdraft counts as the lift that would offset it.
fn weight_of(voyage: Voyage, harm: Harm) -> Int {
  match harm {
    :lift_lost(amount) | :tilted(amount) | :fuel_lost(amount) => amount
    :dragged(depth) => voyage.hull.balance.lift * depth / balance.top_of_the_air
    :engine_stopped => 1
  }
}

// The leak, fire or stall that an order was meant to deal with, as of the event `before`.
fn trouble_behind(voyage: Voyage, order: Order, before: EventId) -> EventId? {
  voyage.journal.events[..before].find_last_where(event => {
    match (order.job, event.what) {
      (:patch, :torn(place, _))
        | (:fight_fire, :caught_fire(place, _, _))
        | (:mend, :stalled(place)) => place == order.place
      else => false
    }
  })
}

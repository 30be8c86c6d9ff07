// Draws what's blamed as trees of causes, with the one that did the most harm first.
part of inquest

// A line of the report. It's caused by the nearest line above it that has one less depth.
pub data Finding { cause: Cause, depth: Size, harm: Harm? }

// A first cause, then what that led to, and so on down to the one that did the harm.
data Trail { causes: List<Cause>, harm: Harm? }

// What the log gives as the cause of this. Nothing causes an order, or what she cast off with.
spec fn cause_of(voyage: Voyage, effect: Cause) -> EventId? {
  match effect {
    :event(id) => voyage.journal.events.get(id)?.cause
    :steep_flying(steepest) => steepest.tipper
    :orders(_, _) | :short_of_fuel | :endless_trip | :little_to_spare => none
  }
}

// A line stands for its own cause, or for each of the orders that it joins.
spec fn stands_for(line: Cause, cause: Cause) -> Bool {
  line == cause or (line is :orders(_, ids) and cause is :event(id) and ids.has(id))
}

spec fn led_to(voyage: Voyage, above: Cause, below: Cause) -> Bool {
  cause_of(voyage, below) is some(id) and stands_for(above, :event(id))
}

// A trace goes all the way back, except that one from running dry stops short of cruising.
spec fn is_first_cause(voyage: Voyage, cause: Cause) -> Bool {
  cause_of(voyage, cause) is not some(id)
    or (voyage.ending == :adrift and voyage.journal.what(id) == :throttle_set(:cruise))
}

spec fn is_true_trail(voyage: Voyage, causes: [Cause]) -> Bool {
  causes.size > 0
    and is_first_cause(voyage, causes[0])
    and every at in 1..causes.size { led_to(voyage, causes[at - 1], causes[at]) }
}

// The lines start at `depth`. Each that's deeper is one step in from the nearest line above it
// that's further out, and that line led to it.
spec fn is_nested(voyage: Voyage, lines: [Finding], depth: Int) -> Bool {
  (lines.size == 0 or lines[0].depth == depth)
    and (every line in lines { line.depth >= depth })
    and every below in 0..lines.size {
      every above in 0..below {
        if is_parent(lines, above, below) {
          lines[below].depth == lines[above].depth + 1
            and led_to(voyage, lines[above].cause, lines[below].cause)
        }
      }
    }
}

spec fn is_parent(lines: [Finding], above: Int, below: Int) -> Bool {
  0 <= above < below < lines.size
    and lines[above].depth < lines[below].depth
    and every between in above + 1..below { lines[between].depth >= lines[below].depth }
}

// Traces each blamed event back to its first cause. Trails that share a cause are drawn as one
// tree, and the tree that did the most harm comes first.
pub fn findings(voyage: Voyage) -> List<Finding> {
  // Each tree starts from a first cause, and each other line is below what led to it.
  claim is_nested(voyage, result, 0)
  claim every line in result { line.depth > 0 or is_first_cause(voyage, line.cause) }

  // All that's blamed is shown, so every wreck shows a cause.
  claim every blame in blames(voyage) {
    any line in result { stands_for(line.cause, blame.cause) }
  }

  claim if voyage.is_fate_true() and voyage.ending is some(:ditched | :broke_up | :adrift) {
    result.size > 0
  }

  trees(voyage, trails_of(voyage), 0)
}

fn trails_of(voyage: Voyage) -> List<Trail> {
  claim every trail in result { is_true_trail(voyage, trail.causes) }
  claim result.size >= blames(voyage).size and every at, blame in blames(voyage) {
    result[at].harm == blame.harm
      and result[at].causes.last() is some(last)
      and stands_for(last, blame.cause)
  }

  var trails = blames(voyage).map(blame => {
    Trail { causes: trace_back(voyage, blame.cause), harm: blame.harm }
  })

  // A fire that kept the crew from one of those troubles had a part in it too.
  for id, event in voyage.journal.events {
    if event.what is :turned_back(_, order)
        and trouble_behind(voyage, order, id) is some(trouble)
        and trails.any(trail => trail.causes.has(:event(trouble))) {
      trails.push(Trail { causes: trace_back(voyage, :event(id)), harm: none })
    }
  }

  for kind in OrderKind.all { join_orders(edit trails, voyage, kind) }
  trails
}

fn trace_back(voyage: Voyage, last: Cause) -> List<Cause> {
  claim result.last() == last
  claim if last is not :steep_flying(_) or voyage.ending == :adrift {
    is_true_trail(voyage, result)
  }

  match last {
    :event(id) => chain_to(voyage, id)
    :steep_flying(Steepest { tipper: some(tipper), .. }) => {
      // Cruising can tip her, or lift her until a cell splits, but is never why she ran dry.
      var causes = chain_to(voyage, tipper)
      if causes[0] is :event(first)
          and voyage.journal.events[first].what is :throttle_set(:cruise) {
        _ = causes.remove(0)
      }

      causes + [last]
    }
    else => [last]
  }
}

fn chain_to(voyage: Voyage, last: EventId) -> List<Cause> {
  claim result.last() == :event(last) and is_true_trail(voyage, result)
  claim every cause in result { cause is :event(_) }

  voyage.journal.chain(last).reversed().map(link => Cause.event(link))
}

// Makes one cause of all the orders of this kind. Nothing causes an order, so each begins its
// trail.
fn join_orders(edit trails: List<Trail>, voyage: Voyage, kind: OrderKind) {
  proved require every trail in trails { is_true_trail(voyage, trail.causes) }
  claim trails.size == (old trails).size and every at, was in old trails {
    now = trails[at]
    now.harm == was.harm
      and now.causes.size == was.causes.size
      and (every step, cause in was.causes { stands_for(now.causes[step], cause) })
      and is_true_trail(voyage, now.causes)
  }

  var orders = trails.filter_map(trail => {
    :event(id) = trail.causes[0] else return none
    if kind_of(voyage.journal.events[id].what) == kind { id } else { none }
  })

  orders.sort()
  orders.dedup()
  if orders.size < 2 { return }
  for edit trail in trails {
    if trail.causes[0] is :event(id) and orders.has(id) { trail.causes[0] = :orders(kind, orders) }
  }
}

fn kind_of(what: Happening) -> OrderKind? {
  match what {
    :vented(_, _, _) => :venting
    :dropped_water(_, _, _) => :dropping_water
    :jettisoned(_, _) => :jettisoning
    :shifted_crate(_, _, _) => :shifting_crates
    else => none
  }
}

// The trails that have this cause at some depth, and the harm that ranks them.
data Branch { cause: Cause, trails: List<Trail>, harm: Int }

// What one cause led to is told in order of time, except that whatever cost the most fuel comes
// first.
fn branches(voyage: Voyage, trails: [Trail], depth: Size) -> List<Branch> {
  proved require every trail in trails { trail.causes.size > depth }
  claim every branch in result {
    branch.trails.size > 0 and every trail in branch.trails {
      trails.has(trail) and trail.causes.get(depth) == branch.cause
    }
  }

  claim every trail in trails {
    any branch in result { branch.trails.has(trail) }
  }

  groups = trails.group_by(trail => copy trail.causes[depth])
  var found = groups.entry_list().map(group => {
    Branch { cause: group.key, trails: group.value, harm: ranking_harm(voyage, group.value, depth) }
  })

  found.sort_by(
    branch => (branch.cause is not :endless_trip, -branch.harm, branch.cause.first_event())
  )
  found
}

fn ranking_harm(voyage: Voyage, trails: [Trail], depth: Size) -> Int {
  var sum = 0
  for trail in trails {
    if trail.harm is some(harm) and (depth == 0 or harm is :fuel_lost(_)) {
      sum += weight_of(voyage, harm)
    }
  }

  sum
}

// These trails have the same causes above `depth`.
fn trees(voyage: Voyage, trails: [Trail], depth: Size) -> List<Finding> {
  proved require every trail in trails {
    trail.causes.size > depth and is_true_trail(voyage, trail.causes)
  }

  claim is_nested(voyage, result, depth)
  claim every line in result {
    line.depth > depth or any trail in trails { trail.causes[depth] == line.cause }
  }

  claim every trail in trails {
    any line in result { trail.causes.last() == line.cause }
  }

  var found = List<Finding>()
  all = branches(voyage, trails, depth)
  for done, branch in all {
    invariant is_nested(voyage, found, depth)
    invariant every line in found {
      line.depth > depth or any trail in trails { trail.causes[depth] == line.cause }
    }

    invariant every at in 0..done {
      every trail in all[at].trails {
        any line in found { trail.causes.last() == line.cause }
      }
    }

    lines = tree(voyage, branch, depth)
    proof side_by_side(voyage, found, lines, depth)
    found.extend(lines)
  }

  found
}

fn tree(voyage: Voyage, branch: Branch, depth: Size) -> List<Finding> {
  proved require every trail in branch.trails {
    trail.causes.get(depth) == branch.cause and is_true_trail(voyage, trail.causes)
  }

  claim is_nested(voyage, result, depth)
  claim result.size > 0
    and result[0].cause == branch.cause
    and every at in 1..result.size { result[at].depth > depth }
  claim every trail in branch.trails {
    any line in result { trail.causes.last() == line.cause }
  }

  own = branch.trails.filter(trail => trail.causes.size == depth + 1)
  further = branch.trails.filter(trail => trail.causes.size > depth + 1)
  line = Finding { cause: branch.cause, depth, harm: total(own) }
  below = trees(voyage, further, depth + 1)
  proof one_above(voyage, line, below)
  [line] + below
}

proof fn side_by_side(voyage: Voyage, first: [Finding], second: [Finding], depth: Int) {
  require is_nested(voyage, first, depth) and is_nested(voyage, second, depth)
  claim is_nested(voyage, first + second, depth)

  both = first + second
  prove every below in 0..both.size {
    every above in 0..below {
      if is_parent(both, above, below) {
        is_parent(first, above, below) or is_parent(second, above - first.size, below - first.size)
      }
    }
  }
}

proof fn one_above(voyage: Voyage, top: Finding, rest: [Finding]) {
  require is_nested(voyage, rest, top.depth + 1)
  require every line in rest {
    line.depth > top.depth + 1 or led_to(voyage, top.cause, line.cause)
  }

  claim is_nested(voyage, [top] + rest, top.depth)

  both = [top] + rest
  prove every below in 0..both.size {
    every above in 0..below {
      if is_parent(both, above, below) {
        if above == 0 {
          both[below].depth == top.depth + 1
        } else {
          is_parent(rest, above - 1, below - 1)
        }
      }
    }
  }
}

// When it began, or for steep flying, when it was at its worst.
pub fn Cause.tick(self, voyage: Voyage) -> Size {
  if self is :steep_flying(steepest) { return steepest.tick }
  voyage.journal.events[@first_event()].tick
}

fn Cause.first_event(self) -> EventId {
  match self {
    :event(id) => id
    :orders(_, ids) => ids[0]
    :steep_flying(_) | :short_of_fuel | :endless_trip | :little_to_spare => launch_event
  }
}

// Only orders share a line, and they're blamed either for lift or for tilt.
fn total(trails: [Trail]) -> Harm? {
  var sum: Harm? = none
  for trail in trails {
    harm = trail.harm else continue
    sum = match (sum, harm) {
      (none, _) => harm
      (some(:lift_lost(a)), :lift_lost(b)) => :lift_lost(a + b)
      (some(:tilted(a)), :tilted(b)) => :tilted(a + b)
      else => panic("one line has harms that don't add up")
    }
  }

  sum
}

// A number for ranking the harms of one wreck. A downdraft counts as the lift that would offset it.
fn weight_of(voyage: Voyage, harm: Harm) -> Int {
  match harm {
    :lift_lost(amount) | :tilted(amount) | :fuel_lost(amount) => amount
    :dragged(depth) => voyage.hull.balance.lift * depth / balance.top_of_the_air
    :engine_stopped => 1
  }
}

// The leak, fire or stall that an order was meant to deal with, as of the event `before`.
fn trouble_behind(voyage: Voyage, order: Order, before: EventId) -> EventId? {
  voyage.journal.events[..before].find_last_where(event => {
    match (order.job, event.what) {
      (:patch, :torn(place, _))
        | (:fight_fire, :caught_fire(place, _, _))
        | (:mend, :stalled(place)) => place == order.place
      else => false
    }
  })
}

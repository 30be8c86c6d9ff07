// How the claims read an inquest's lines: what's below what, and what the figures come to.
part of inquest

// What the log gives as the cause of this. Nothing causes an order, or what she cast off with.
spec fn cause_of(voyage: Voyage, effect: Cause) -> EventId? {
  match effect {
    :event(id) => voyage.journal.events.get(id)?.cause
    :steep_flying(steepest) => steepest.tipper
    :orders(_, _) | :short_of_fuel | :endless_trip | :little_to_spare => none
  }
}

// A line stands for its own cause, or for each of the orders that it joins.
spec fn stands_for(line: Cause, cause: Cause) -> Bool {
  line == cause or (line is :orders(_, ids) and cause is :event(id) and ids.has(id))
}

spec fn led_to(voyage: Voyage, above: Cause, below: Cause) -> Bool {
  cause_of(voyage, below) is some(id) and stands_for(above, :event(id))
}

// A trace goes all the way back, except that one from running dry stops short of cruising.
spec fn is_first_cause(voyage: Voyage, cause: Cause) -> Bool {
  cause_of(voyage, cause) is not some(id)
    or (voyage.ending == :adrift and voyage.journal.what(id) == :throttle_set(:cruise))
}

spec fn is_true_trail(voyage: Voyage, causes: [Cause]) -> Bool {
  causes.size > 0
    and is_first_cause(voyage, causes[0])
    and every at in 1..causes.size { led_to(voyage, causes[at - 1], causes[at]) }
}

// The lines start at `depth`. Each that's deeper is one step in from the nearest line above it
// that's further out, and that line led to it.
spec fn is_nested(voyage: Voyage, lines: [Finding], depth: Int) -> Bool {
  (lines.size == 0 or lines[0].depth == depth)
    and (every line in lines { line.depth >= depth })
    and every below in 0..lines.size {
      every above in 0..below {
        if is_parent(lines, above, below) {
          lines[below].depth == lines[above].depth + 1
            and led_to(voyage, lines[above].cause, lines[below].cause)
        }
      }
    }
}

spec fn is_parent(lines: [Finding], above: Int, below: Int) -> Bool {
  0 <= above < below < lines.size
    and lines[above].depth < lines[below].depth
    and every between in above + 1..below { lines[between].depth >= lines[below].depth }
}

// The angle of this balance toward the end that she's down by. It's negative for the other end.
spec fn steepness(voyage: Voyage, whole: Balance) -> Int { voyage.pitch.sign() * whole.trim() }

// A figure as a number. A downdraft counts as the lift that would offset it.
spec fn size_of(lift: Int, harm: Harm?) -> Int {
  match harm {
    none => 0
    some(:lift_lost(size) | :tilted(size) | :fuel_lost(size)) => size
    some(:dragged(meters)) => lift * meters / 10_000
    some(:engine_stopped) => 1
  }
}

// To a player, all the orders of a kind are one cause.
type Topic = orders(OrderKind) | single(Cause)

spec fn topic_of(voyage: Voyage, cause: Cause) -> Topic {
  if cause is :orders(kind, _) { return :orders(kind) }
  :event(id) = cause else return :single(cause)
  has_run_dry = voyage.ending == :adrift and voyage.is_dry()
  match voyage.journal.what(id) {
    some(:vented(_, _, _)) => :orders(:venting)
    some(:dropped_water(_, _, _)) => :orders(:dropping_water)
    some(:drained(_, _, _)) => :orders(:draining_fuel)
    some(:jettisoned(_, _)) => :orders(:jettisoning)
    some(:shifted_crate(_, _, _)) => :orders(:shifting_crates)
    some(:topped_up(_, _, _)) => :orders(:topping_up)
    some(:throttle_set(:slow)) if has_run_dry => :orders(:running_slow)
    some(:throttle_set(:full)) if has_run_dry => :orders(:running_full)
    else => :single(cause)
  }
}

// How much of this harm counts toward a topic. All of it counts toward none in particular.
spec fn share(voyage: Voyage, topic: Topic?, cause: Cause, harm: Harm?) -> Int {
  if topic is none or topic == topic_of(voyage, cause) {
    size_of(voyage.hull.balance.lift, harm)
  } else {
    0
  }
}

spec fn harm_shown(voyage: Voyage, topic: Topic?, lines: [Finding]) -> Int {
  lines.sum(line => share(voyage, topic, line.cause, line.harm))
}

spec fn harm_blamed(voyage: Voyage, topic: Topic?, blamed: [Blame]) -> Int {
  blamed.sum(blame => share(voyage, topic, blame.cause, blame.harm))
}

spec fn harm_traced(voyage: Voyage, topic: Topic?, trails: [Trail]) -> Int {
  trails.sum(trail => trail_share(voyage, topic, trail))
}

spec fn trail_share(voyage: Voyage, topic: Topic?, trail: Trail) -> Int {
  if trail.causes.last() is some(last) { share(voyage, topic, last, trail.harm) } else { 0 }
}

// A first cause, and the figures of its own line and of all that's indented below it.
spec data Tally { cause: Cause, harm: Int }

spec fn tallies(voyage: Voyage, lines: [Finding]) -> [Tally] {
  line = lines.last() else return []
  before = tallies(voyage, lines[..lines.size - 1])
  harm = size_of(voyage.hull.balance.lift, line.harm)
  if line.depth == 0 { return before + [Tally { cause: line.cause, harm }] }
  open = before.last() else return []
  before[..before.size - 1] + [Tally { ..open, harm: open.harm + harm }]
}

// Only an endless trip, which has no figure, comes before something that did more harm.
spec fn is_worst_first(all: [Tally]) -> Bool {
  every later in 0..all.size {
    every earlier in 0..later {
      all[later].cause is not :endless_trip
        and (all[earlier].cause is :endless_trip or all[earlier].harm >= all[later].harm)
    }
  }
}

spec fn has_each_topic_once(voyage: Voyage, all: [Tally]) -> Bool {
  every later in 0..all.size {
    every earlier in 0..later {
      topic_of(voyage, all[earlier].cause) != topic_of(voyage, all[later].cause)
    }
  }
}

// Trails that start with the same topic start with the very same line.
spec fn are_joined(voyage: Voyage, topic: Topic, trails: [Trail]) -> Bool {
  every one in trails {
    every other in trails {
      if one.causes.first() is some(a) and other.causes.first() is some(b) {
        a == b or topic_of(voyage, a) != topic or topic_of(voyage, b) != topic
      }
    }
  }
}

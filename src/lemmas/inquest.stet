// The lemmas behind the inquest's claims.
part of inquest

proof fn same_shares(voyage: Voyage, topic: Topic?, a: [Trail], b: [Trail]) {
  require a.size == b.size
  require every at in 0..a.size {
    trail_share(voyage, topic, a[at]) == trail_share(voyage, topic, b[at])
  }

  claim harm_traced(voyage, topic, a) == harm_traced(voyage, topic, b)

  if a.size > 0 { same_shares(voyage, topic, a[..a.size - 1], b[..b.size - 1]) }
}

// Each trail counts in just one branch.
proof fn branches_add_up(
  voyage: Voyage,
  topic: Topic?,
  trails: [Trail],
  depth: Size,
  all: [Branch],
) {
  require every trail in trails { trail.causes.size > depth }
  require every branch in all {
    branch.trails == trails.filter(trail => trail.causes[depth] == branch.cause)
  }

  require every later in 0..all.size {
    every earlier in 0..later { all[earlier].cause != all[later].cause }
  }

  claim all.sum(branch => harm_traced(voyage, topic, branch.trails))
    == harm_in(voyage, topic, trails, depth, all)

  if all.last() is some(last) {
    branches_add_up(voyage, topic, trails, depth, all[..all.size - 1])
  }
}

spec fn harm_in(voyage: Voyage, topic: Topic?, trails: [Trail], depth: Size, all: [Branch]) -> Int {
  trails.sum(trail => {
    if all.any(branch => trail.causes.get(depth) == branch.cause) {
      trail_share(voyage, topic, trail)
    } else {
      0
    }
  })
}

proof fn own_and_further(
  voyage: Voyage,
  topic: Topic?,
  cause: Cause,
  trails: [Trail],
  depth: Size,
) {
  require every trail in trails { trail.causes.get(depth) == cause }

  spec own = trails
    .filter(trail => trail.causes.size == depth + 1)
    .sum(trail => size_of(voyage.hull.balance.lift, trail.harm))
  claim harm_traced(voyage, topic, trails)
    == (if topic is none or topic == topic_of(voyage, cause) { own } else { 0 })
      + harm_traced(voyage, topic, trails.filter(trail => trail.causes.size > depth + 1))

  if trails.size > 0 {
    own_and_further(voyage, topic, cause, trails[..trails.size - 1], depth)
  }
}

proof fn one_more_tree(voyage: Voyage, before: [Finding], lines: [Finding]) {
  require lines.size > 0
    and lines[0].depth == 0
    and every at in 1..lines.size { lines[at].depth > 0 }
  claim tallies(voyage, before + lines)
    == tallies(voyage, before)
      + [Tally { cause: lines[0].cause, harm: harm_shown(voyage, none, lines) }]

  if lines.size > 1 { one_more_tree(voyage, before, lines[..lines.size - 1]) }
}

proof fn one_line_for_a_topic(voyage: Voyage, trails: [Trail], a: Trail, b: Trail) {
  require every kind: OrderKind { are_joined(voyage, :orders(kind), trails) }
  require trails.has(a) and trails.has(b) and a.causes.size > 0 and b.causes.size > 0
  claim a.causes[0] == b.causes[0] or topic_of(voyage, a.causes[0]) != topic_of(voyage, b.causes[0])
}

proof fn side_by_side(voyage: Voyage, first: [Finding], second: [Finding], depth: Int) {
  require is_nested(voyage, first, depth) and is_nested(voyage, second, depth)
  claim is_nested(voyage, first + second, depth)
}

proof fn one_above(voyage: Voyage, top: Finding, rest: [Finding]) {
  require is_nested(voyage, rest, top.depth + 1)
  require every line in rest {
    line.depth > top.depth + 1 or led_to(voyage, top.cause, line.cause)
  }

  claim is_nested(voyage, [top] + rest, top.depth)
}

proof fn gains_and_losses(voyage: Voyage, entries: [MapEntry<EventId, Balance>]) {
  require every entry in entries {
    not is_top_up(voyage, entry.key) or (entry.value.lift >= 0 and entry.value.weight == 0)
  }

  claim entries.sum(entry => entry.value.lift) - entries.sum(entry => entry.value.weight)
    == entries.sum(entry => if entry.key == launch_event {
      entry.value.lift - entry.value.weight
    } else {
      0
    })
      + entries.sum(entry => if is_top_up(voyage, entry.key) { entry.value.lift } else { 0 })
      + entries.sum(entry => if entry.key == launch_event or is_top_up(voyage, entry.key) {
        0
      } else {
        max(entry.value.lift - entry.value.weight, 0)
      })
      - entries.sum(entry => if entry.key == launch_event {
        0
      } else {
        max(entry.value.weight - entry.value.lift, 0)
      })

  if entries.size > 0 { gains_and_losses(voyage, entries[..entries.size - 1]) }
}

proof fn spare_lift_adds_up(aboard: Hull) {
  spec entries = aboard.accounts.entry_list()
  claim aboard.balance.lift == entries.sum(entry => entry.value.lift)
  claim aboard.balance.weight == entries.sum(entry => entry.value.weight)
  claim aboard.account_of(launch_event).lift - aboard.account_of(launch_event).weight
    == entries.sum(entry => if entry.key == launch_event {
      entry.value.lift - entry.value.weight
    } else {
      0
    })
}

// What's blamed when her keel snaps. A cause's figure is how much less she'd have tilted that way
// without it, in tenths of a degree. If no cause has one, the event that pushed hardest is named.
part of inquest

fn tilters(voyage: Voyage) -> List<Blame> { tilting_events(voyage) + tilting_orders(voyage) }

// Each event that isn't an order is judged alone.
fn tilting_events(voyage: Voyage) -> List<Blame> {
  // Whatever is blamed tipped her the way that she hangs, by just the angle that's stated.
  claim every blame in result {
    blame.cause is :event(event)
      and topic_of(voyage, blame.cause) is :single(_)
      and voyage.hull.accounts.has(event)
      and blame.harm is some(:tilted(tilt))
      and 0 < tilt <= voyage.hull.balance.trim().abs()
      and tilt == figure_alone(voyage, event)
  }

  // Whatever tipped her that way is blamed.
  claim every event, _ in voyage.hull.accounts {
    topic_of(voyage, :event(event)) is :orders(_)
      or figure_alone(voyage, event) <= 0
      or result.any(blame => blame.cause == :event(event))
  }

  voyage.hull.accounts.filter_map((event, _) => {
    if kind_of(voyage, voyage.journal.events[event].what) is not none { return none }
    tilt = figure_alone(voyage, event)
    if tilt > 0 { Blame { cause: :event(event), harm: :tilted(tilt) } } else { none }
  })
}

// All the orders of a kind are judged together, so those at one end offset those at the other.
fn tilting_orders(voyage: Voyage) -> List<Blame> {
  // Each blame is of every order of one kind, for just the angle that they made together.
  claim every blame in result {
    topic_of(voyage, blame.cause) is :orders(kind)
      and blame.harm is some(:tilted(tilt))
      and 0 < tilt <= voyage.hull.balance.trim().abs()
      and tilt == figure_together(voyage, kind)
      and match blame.cause {
        :event(lone) => orders_of(voyage, kind) == [lone]
        :orders(_, ids) => orders_of(voyage, kind) == ids and ids.size >= 2
        else => false
      }
  }

  claim every kind: OrderKind {
    harm_blamed(voyage, :orders(kind), result) == max(figure_together(voyage, kind), 0)
  }

  var blamed = List<Blame>()
  for done, kind in OrderKind.all {
    invariant every other: OrderKind {
      harm_blamed(voyage, :orders(other), blamed)
        == if Int(other) < done { max(figure_together(voyage, other), 0) } else { 0 }
    }

    tilt = figure_together(voyage, kind)
    if tilt <= 0 { continue }
    orders = orders_of(voyage, kind)
    cause: Cause = if orders is [lone] { :event(lone) } else { :orders(kind, orders) }
    blamed.push(Blame { cause, harm: :tilted(tilt) })
  }

  blamed
}

// How much less she'd have tilted without this event, stopping at level. The launch answers for the
// trim that she cast off with, up to her whole angle.
fn figure_alone(voyage: Voyage, event: EventId) -> Int {
  spec now = voyage.hull.balance
  spec its = voyage.hull.account_of(event)
  claim result
    == if event == launch_event {
      min(steepness(voyage, its), steepness(voyage, now))
    } else {
      steepness(voyage, now) - max(steepness(voyage, now.minus(its)), 0)
    }

  account = voyage.hull.account_of(event)
  swing = if event == launch_event { account.trim() } else { voyage.hull.trim_due_to(event) }
  stopped_at_level(voyage, swing)
}

// How much less she'd have tilted with no order of this kind, stopping at level. Shifts and top-ups
// only count for what of theirs is still aboard.
fn figure_together(voyage: Voyage, kind: OrderKind) -> Int {
  spec spared = match kind {
    :shifting_crates => Balance.of(voyage.loads_without_shifts())
    :topping_up => Balance.of(voyage.loads_without_top_ups())
    else => voyage.hull.balance_without(orders_of(voyage, kind))
  }

  claim if not orders_of(voyage, kind).is_empty() {
    result == steepness(voyage, voyage.hull.balance) - max(steepness(voyage, spared), 0)
  }

  claim result <= voyage.hull.balance.trim().abs()
  claim if orders_of(voyage, kind).is_empty() { result == 0 }

  orders = orders_of(voyage, kind)
  if orders.is_empty() { return 0 }
  rest = match kind {
    :shifting_crates => Balance.of(voyage.loads_without_shifts())
    :topping_up => Balance.of(voyage.loads_without_top_ups())
    else => voyage.hull.balance_without(orders)
  }

  stopped_at_level(voyage, voyage.hull.balance.trim() - rest.trim())
}

// How much of her angle is due to a swing this far toward the tail. It stops at level, so a swing
// that brought her over from the other side made her whole angle, and no more.
fn stopped_at_level(voyage: Voyage, swing: Int) -> Int {
  min(voyage.pitch.sign() * swing, voyage.pitch.sign() * voyage.hull.balance.trim())
}

// This is for a ship that was tipped by so many small things that none makes a tenth of a degree.
// It names one event, even if that's one order of many.
fn greatest_pusher(voyage: Voyage) -> List<Blame> {
  claim every blame in result {
    blame.harm is none
      and blame.cause is :event(event)
      and any id, account in voyage.hull.accounts {
        event == (loss_after(voyage.trace_crates(), id) else id)
          and voyage.pitch.sign() * balance.moment(voyage.hull.balance, account) > 0
      }
  }

  claim if voyage.is_fate_true() and voyage.ending == :broke_up { result.size == 1 }

  event = hardest_of(voyage, pushers_of(voyage), voyage.trace_crates()) else return []
  [Blame { cause: :event(event), harm: none }]
}

// The events whose accounts turn her the way that she hangs.
fn pushers_of(voyage: Voyage) -> List<EventId> {
  claim every id in result {
    voyage.hull.accounts.get(id) is some(account)
      and voyage.pitch.sign() * balance.moment(voyage.hull.balance, account) > 0
  }

  claim if voyage.is_fate_true() and voyage.ending == :broke_up { result.size > 0 }

  proof hull.moments_add_up(voyage.hull)
  prove if voyage.is_fate_true() and voyage.ending == :broke_up {
    any account in voyage.hull.accounts.values() {
      voyage.pitch.sign() * balance.moment(voyage.hull.balance, account) > 0
    }
  } by {
    cases voyage.pitch > 0
  }

  voyage.hull.accounts.filter_map((event, account) => {
    if push_of(voyage, account) > 0 { event } else { none }
  })
}

// Each of these events counts for just what's still aboard of it.
fn hardest_of(voyage: Voyage, pushers: [EventId], crates: [Crate]) -> EventId? {
  claim (result is none) == pushers.is_empty()
  claim if result is some(event) {
    any id in pushers { event == (loss_after(crates, id) else id) }
  }

  hardest = try pushers.max_by(event => push_of(voyage, voyage.remains_of(event, crates)))
  if push_of(voyage, voyage.remains_of(hardest, crates)) > 0 { return hardest }

  // All that turned her is gone, but every wreck has a cause. So it's the loss of a crate whose
  // shift turned her, if there's one.
  shift = pushers.first_where(event => loss_after(crates, event) is not none) else return hardest
  loss_after(crates, shift)
}

// How hard this change turns her the way that she hangs. Unlike a figure, it isn't rounded.
fn push_of(voyage: Voyage, change: Balance) -> Int {
  voyage.pitch.sign() * voyage.hull.balance.moment_of(change)
}

// What's blamed when her keel snaps.
part of inquest

fn tilters(voyage: Voyage) -> List<Blame> { tilting_events(voyage) + tilting_orders(voyage) }

// Each event that isn't an order is judged alone.
fn tilting_events(voyage: Voyage) -> List<Blame> {
  // Whatever is blamed tipped her the way that she hangs, by just the angle that's stated.
  claim every blame in result {
    blame.cause is :event(event)
      and topic_of(voyage, blame.cause) is :single(_)
      and voyage.hull.accounts.has(event)
      and blame.harm is some(:tilted(tilt))
      and 0 < tilt <= voyage.hull.balance.trim().abs()
      and tilt == tilt_by(voyage, event)
  }

  // Whatever tipped her that way is blamed.
  claim every event, _ in voyage.hull.accounts {
    topic_of(voyage, :event(event)) is :orders(_)
      or tilt_by(voyage, event) <= 0
      or result.any(blame => blame.cause == :event(event))
  }

  voyage.hull.accounts.filter_map((event, _) => {
    if kind_of(voyage, voyage.journal.events[event].what) is not none { return none }
    tilt = tilt_by(voyage, event)
    if tilt > 0 { Blame { cause: :event(event), harm: :tilted(tilt) } } else { none }
  })
}

// All the orders of a kind are judged together, so those at one end offset those at the other.
fn tilting_orders(voyage: Voyage) -> List<Blame> {
  // Each blame is of every order of one kind, for just the angle that they made together.
  claim every blame in result {
    topic_of(voyage, blame.cause) is :orders(kind)
      and blame.harm is some(:tilted(tilt))
      and 0 < tilt <= voyage.hull.balance.trim().abs()
      and tilt == tilt_by_orders(voyage, kind)
      and match blame.cause {
        :event(lone) => orders_of(voyage, kind) == [lone]
        :orders(_, ids) => orders_of(voyage, kind) == ids and ids.size >= 2
        else => false
      }
  }

  claim every kind: OrderKind {
    harm_blamed(voyage, :orders(kind), result) == max(tilt_by_orders(voyage, kind), 0)
  }

  var blamed = List<Blame>()
  for done, kind in OrderKind.all {
    invariant every other: OrderKind {
      harm_blamed(voyage, :orders(other), blamed)
        == if Int(other) < done { max(tilt_by_orders(voyage, other), 0) } else { 0 }
    }

    tilt = tilt_by_orders(voyage, kind)
    if tilt <= 0 { continue }
    orders = orders_of(voyage, kind)
    cause: Cause = if orders is [lone] { :event(lone) } else { :orders(kind, orders) }
    blamed.push(Blame { cause, harm: :tilted(tilt) })
  }

  blamed
}

// How much less she'd have tilted with no order of this kind. Shifts and top-ups only count for
// what of theirs is still aboard.
fn tilt_by_orders(voyage: Voyage, kind: OrderKind) -> Int {
  spec spared = match kind {
    :shifting_crates => Balance.of(voyage.loads_without_shifts())
    :topping_up => Balance.of(voyage.loads_without_top_ups())
    else => voyage.hull.balance_without(orders_of(voyage, kind))
  }

  claim if not orders_of(voyage, kind).is_empty() {
    result == steepness(voyage, voyage.hull.balance) - max(steepness(voyage, spared), 0)
  }

  claim result <= voyage.hull.balance.trim().abs()
  claim if orders_of(voyage, kind).is_empty() { result == 0 }

  orders = orders_of(voyage, kind)
  if orders.is_empty() { return 0 }
  rest = match kind {
    :shifting_crates => Balance.of(voyage.loads_without_shifts())
    :topping_up => Balance.of(voyage.loads_without_top_ups())
    else => voyage.hull.balance_without(orders)
  }

  tilt_from(voyage, voyage.hull.balance.trim() - rest.trim())
}

// How much of her angle is due to a swing this far toward the tail. It stops at level, so a swing
// that brought her over from the other side made her whole angle, and no more.
fn tilt_from(voyage: Voyage, swing: Int) -> Int {
  min(voyage.pitch.sign() * swing, voyage.pitch.sign() * voyage.hull.balance.trim())
}

// An event is to blame by how much less steeply the ship would have hung without it, and the launch
// by the trim that she cast off with.
fn tilt_by(voyage: Voyage, event: EventId) -> Int {
  spec now = voyage.hull.balance
  spec its = voyage.hull.account_of(event)
  claim result
    == if event == launch_event {
      min(steepness(voyage, its), steepness(voyage, now))
    } else {
      steepness(voyage, now) - max(steepness(voyage, now.minus(its)), 0)
    }

  account = voyage.hull.account_of(event)
  trim = if event == launch_event { account.trim() } else { voyage.hull.trim_due_to(event) }
  tilt_from(voyage, trim)
}

// This is for a ship that was tipped by so many small things that none makes a tenth of a degree.
fn greatest_pusher(voyage: Voyage) -> List<Blame> {
  claim every blame in result {
    blame.harm is none
      and blame.cause is :event(event)
      and any id, account in voyage.hull.accounts {
        event == (loss_after(voyage.trace_crates(), id) else id)
          and voyage.pitch.sign() * balance.moment(voyage.hull.balance, account) > 0
      }
  }

  claim if voyage.is_fate_true() and voyage.ending == :broke_up { result.size == 1 }

  proof hull.moments_add_up(voyage.hull)
  prove if voyage.is_fate_true() and voyage.ending == :broke_up {
    any account in voyage.hull.accounts.values() {
      voyage.pitch.sign() * balance.moment(voyage.hull.balance, account) > 0
    }
  } by {
    cases voyage.pitch > 0
  }

  crates = voyage.trace_crates()
  pushers = voyage.hull.accounts.filter_map((event, account) => {
    if push_of(voyage, account) > 0 { event } else { none }
  })

  // Every wreck has a cause. So if she was only turned by shifts of crates that are gone, it's the
  // loss of such a crate.
  hardest = pushers.max_by(event => {
    is_gone = loss_after(crates, event) is not none
    (if is_gone { 0 } else { push_of(voyage, what_remains(voyage, event)) }, is_gone)
  }) else return []

  [Blame { cause: :event(loss_after(crates, hardest) else hardest), harm: none }]
}

fn push_of(voyage: Voyage, change: Balance) -> Int {
  voyage.pitch.sign() * voyage.hull.balance.moment_of(change)
}

// If this is the shift of a crate that's gone, the event that lost it.
fn loss_after(crates: [Crate], event: EventId) -> EventId? {
  crates.first_where(crate => crate.shifts.has(event))?.lost_to
}

// An event's account, or for a top-up, just the gas that's left of it.
fn what_remains(voyage: Voyage, event: EventId) -> Balance {
  if not is_top_up(voyage, event) { return voyage.hull.account_of(event) }
  with_it = Balance.of(voyage.loads_without_top_ups(event + 1))
  with_it.minus(Balance.of(voyage.loads_without_top_ups(event)))
}

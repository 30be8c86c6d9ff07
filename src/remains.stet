// What's still aboard of the gas that was topped up and the crates that were shifted, which is all
// that a broken keel is blamed on. Wherever there's both, what she cast off with is lost first.
part of voyage

// What she'd hold without what's left of the top-ups, or just of those from this event on.
pub fn Voyage.loads_without_top_ups(self, first: EventId = launch_event) -> List<Load> {
  claim result.size == grid.place_count
  claim if first == launch_event {
    every place, load in @hull.loads {
      result[place] == Load { ..load, gas: result[place].gas }
        and result[place].gas == max(load.gas - gas_given_to(@journal, place), 0)
    }
  }

  var loads = copy @hull.loads
  for event in @journal.events[first..] {
    if event.what is :topped_up(_, cell, flow) { loads[cell].gas -= min(loads[cell].gas, flow.gas) }
  }

  loads
}

// What she'd hold if each crate that's still aboard were where she cast off with it.
pub fn Voyage.loads_without_shifts(self) -> List<Load> {
  claim result.size == grid.place_count

  var loads = @hull.loads.map(load => Load { ..load, cargo: 0 })
  for crate in @trace_crates() {
    if crate.lost_to is none { loads[crate.home].cargo += crate_weight }
  }

  loads
}

// What's left of an event's account. The shift of a crate that's gone leaves nothing, and a top-up
// leaves the gas that its cell still has. `crates` is from `trace_crates`.
pub fn Voyage.remains_of(self, event: EventId, crates: [Crate]) -> Balance {
  if loss_after(crates, event) is not none { return Balance {} }
  if @journal.events[event].what is not :topped_up(_, _, _) { return @hull.account_of(event) }
  with_it = Balance.of(@loads_without_top_ups(event + 1))
  with_it.minus(Balance.of(@loads_without_top_ups(event)))
}

// If this is the shift of a crate that's gone, the event that lost it.
pub fn loss_after(crates: [Crate], event: EventId) -> EventId? {
  crates.first_where(crate => crate.shifts.has(event))?.lost_to
}

// `home` is where she cast off with it, and `place` is where it is now, or where it was lost.
pub data Crate { home: Place, place: Place, shifts: List<EventId> = [], lost_to: EventId? = none }

fn Crate.is_at(self, place: Place) -> Bool { @lost_to is none and @place == place }

// Follows every crate through the log. The one that was shifted last comes last.
pub fn Voyage.trace_crates(self) -> List<Crate> {
  var crates = List<Crate>()
  for place, load in forecast.launch_loads(@design) {
    crates.grow_by(load.cargo / crate_weight, Crate { home: place, place })
  }

  for id, event in @journal.events {
    match event.what {
      :shifted_crate(_, from, hold) => {
        var crate = crates.remove(next_to_shift(crates, from))
        crate.place = @shifted_to.get(id) else hold
        crate.shifts.push(id)
        crates.push(crate)
      }
      :jettisoned(_, place) | :burnt_out(place, :walkway | :cabin | :hold) => {
        for _ in 0..-@hull.account_of(id).weight / crate_weight {
          crates[next_to_lose(crates, place)].lost_to = id
        }
      }
      else => {}
    }
  }

  crates
}

// The latest to come is the first to be carried on, so that a return trip undoes a shift.
fn next_to_shift(crates: [Crate], place: Place) -> Size {
  crates.find_last_where(crate => crate.is_at(place) and crate.home != place)
    else next_to_lose(crates, place)
}

// Earlier releases didn't keep where a shift ended, so its crate is taken to have reached its hold.
// If that leaves none here, the last that was shifted must have been put down on the way.
fn next_to_lose(crates: [Crate], place: Place) -> Size {
  crates.find_where(crate => crate.is_at(place) and crate.home == place)
    else crates.find_where(crate => crate.is_at(place))
    else crates.find_last_where(crate => crate.lost_to is none)
    else panic("she has lost more crates than she had")
}

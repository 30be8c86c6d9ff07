// What each job needs, and what it does to the ship.
part of voyage

// The most that one order lets go, in kilograms.
pub const gas_per_vent = 75
pub const water_per_drop = 200

pub const crate_weight = Part.hold.measure

pub fn Voyage.crates_aboard(self) -> Int { @hull.total(load => load.cargo) / crate_weight }

// A crate that's being carried counts as cargo wherever its carrier is, so a hand who stops has
// simply put it down. This counts the others.
pub fn Voyage.loose_crates(self, place: Place) -> Int {
  claim result == @crates_lying_at(place)

  @hull.loads[place].cargo / crate_weight
    - @crew.count(hand => hand.place == place and hand.task?.carrying is not none)
}

// What the claims mean by crates that nobody is carrying.
pub spec fn Voyage.crates_lying_at(self, place: Place) -> Int {
  @hull.loads[place].cargo / 150
    - @crew.count(hand => hand.place == place and hand.task?.carrying is not none)
}

// What the claims mean by an order that has something to do.
pub spec fn Voyage.is_called_for(self, order: Order) -> Bool {
  match order.job {
    :stand | :stow_crate => @design.part_at(order.place) is some(:walkway | :cabin | :hold)
    :patch => @damage[order.place].leak is not none
      or (@design.part_at(order.place) == :hydrogen
        and @tear_at(order.place) is not none
        and any load in @hull.loads { load.bottled_gas > 0 })
    :fight_fire => @damage[order.place].fire is not none
    :mend => @damage[order.place].stall is not none
    :chip_ice => @hull.loads[order.place].ice > 0
    :vent => @hull.loads[order.place].gas > 0
    :drop_water => @hull.loads[order.place].water > 0
    :drain => @hull.loads[order.place].fuel > 0
    :fetch_crate | :jettison => @crates_lying_at(order.place) > 0
    :top_up => @design.part_at(order.place) == :hydrogen
  }
}

// Whether there's anything for this order to do.
pub fn Voyage.has_work(self, order: Order) -> Bool {
  claim result == @is_called_for(order)

  load = @hull.loads[order.place]
  damage = @damage[order.place]
  match order.job {
    :fight_fire => damage.fire is not none
    :stand | :stow_crate => @design.is_walkable(order.place)
    :patch => @needs_a_patch(order.place)
    :chip_ice => load.ice > 0
    :mend => damage.stall is not none
    :fetch_crate | :jettison => @loose_crates(order.place) > 0
    :vent => load.gas > 0
    :drop_water => load.water > 0
    :drain => load.fuel > 0
    // Whether any gas can move is only settled as the work ends.
    :top_up => @design.part_at(order.place) == :hydrogen
  }
}

fn Voyage.finish(edit self, who: Size, order: Order) {
  proved require @is_called_for(order)
  claim @is_no_less_safe(old self)

  person = @crew[who].person
  place = order.place
  match order.job {
    :stand | :stow_crate => {}
    :fetch_crate => {
      hold = order.destination else panic("a crate was fetched with nowhere to take it")
      event = @record(:shifted_crate(person, place, hold))
      @shifted_to[event] = place
      @crew[who].task = Task { order: Order { job: :stow_crate, place: hold }, carrying: event }
    }
    :jettison => {
      event = @record(:jettisoned(person, place))
      @hull.change(place, event, load => load.cargo -= crate_weight)
    }
    :patch => {
      _ = @record(:patched(person, place), @tear_at(place))
      @damage[place].leak = none
    }
    :chip_ice => _ = @record(:chipped_ice(person, place, @chip_ice(place)))
    :mend => _ = @record(:mended(person, place), @damage[place].stall.take())
    :fight_fire => _ = @record(:put_out(person, place), @damage[place].fire.take()?.event)
    :vent => {
      gas = min(@hull.loads[place].gas, gas_per_vent)
      event = @record(:vented(person, place, gas))
      @hull.change(place, event, load => load.gas -= gas)
    }
    :drop_water => {
      water = min(@hull.loads[place].water, water_per_drop)
      event = @record(:dropped_water(person, place, water))
      @hull.change(place, event, load => load.water -= water)
    }
    :drain => @drain(person, place)
    :top_up => @top_up(person, place)
  }
}

// What each job needs, and what it does to the ship.
part of voyage

// The most that one order lets go, in kilograms.
const gas_per_vent = 75
const water_per_drop = 200

// Whether there's anything for this order to do.
fn Voyage.has_work(self, order: Order) -> Bool {
  load = @hull.loads[order.place]
  damage = @damage[order.place]
  match order.job {
    :fight_fire => damage.fire is not none
    :stand => @design.is_walkable(order.place)
    :patch => damage.leak is not none
    :chip_ice => load.ice > 0
    :mend => damage.stall is not none
    :vent => load.gas > 0
    :drop_water => load.water > 0
  }
}

fn Voyage.finish(edit self, who: Size, order: Order) {
  person = @crew[who].person
  place = order.place
  match order.job {
    :stand => {}
    :patch => _ = @record(:patched(person, place), @damage[place].leak.take()?.event)
    :chip_ice => _ = @record(:chipped_ice(person, place, @chip_ice(place)))
    :mend => _ = @record(:mended(person, place), @damage[place].stall.take())
    :fight_fire => _ = @record(:put_out(person, place), @damage[place].fire.take()?.event)
    :vent => {
      gas = min(@hull.loads[place].gas, gas_per_vent)
      event = @record(:vented(person, place, gas))
      @hull.change(place, event, load => load.gas -= gas)
    }
    :drop_water => {
      water = min(@hull.loads[place].water, water_per_drop)
      event = @record(:dropped_water(person, place, water))
      @hull.change(place, event, load => load.water -= water)
    }
  }
}

// Bottled gas, and topping up cells with it.
part of voyage

pub fn Voyage.bottled_gas(self) -> Int {
  claim result >= 0 and (result > 0) == any load in @hull.loads { load.bottled_gas > 0 }

  @hull.total(load => load.bottled_gas)
}

// A cell that leaked empty is only worth patching if it could then be topped up.
fn Voyage.needs_a_patch(self, place: Place) -> Bool {
  @damage[place].leak is not none
    or (@design.part_at(place) == :hydrogen and @tear_at(place) is not none and @bottled_gas() > 0)
}

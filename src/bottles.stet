// Bottled gas, and topping up cells with it.
part of voyage

// In kilograms of lift.
const gas_per_top_up = 200
const cell_capacity = Part.hydrogen.measure * max_fill

pub fn Voyage.bottled_gas(self) -> Int {
  claim result >= 0 and (result > 0) == any load in @hull.loads { load.bottled_gas > 0 }

  @hull.total(load => load.bottled_gas)
}

pub fn Voyage.gas_lost_to_fire(self) -> Int {
  @journal.events.sum(event => if event.what is :burst(_, gas) { gas } else { 0 })
}

// A cell that leaked empty is only worth patching if it could then be topped up.
fn Voyage.needs_a_patch(self, place: Place) -> Bool {
  @damage[place].leak is not none
    or (@design.part_at(place) == :hydrogen and @tear_at(place) is not none and @bottled_gas() > 0)
}

// What the claims mean by a hydrogen cell that isn't torn, alight or burnt out.
pub spec fn Voyage.is_sound_cell(self, cell: Place) -> Bool {
  @design.part_at(cell) == :hydrogen
    and @damage[cell].leak is none
    and @tear_at(cell) is none
    and @damage[cell].fire is none
    and @damage[cell].burnt_out is none
}

pub spec fn Voyage.has_gas_to_draw_on(self, loads: [Load]) -> Bool {
  any rack in 0..grid.place_count { loads[rack].bottled_gas > 0 and @damage[rack].fire is none }
}

// Places are counted from the top deck down, and along each from the stern.
spec fn Voyage.is_fullest_rack(self, rack: Place, loads: [Load]) -> Bool {
  gas = loads[rack].bottled_gas
  gas > 0 and @damage[rack].fire is none and every other in 0..grid.place_count {
    @damage[other].fire is not none
      or loads[other].bottled_gas < gas
      or (loads[other].bottled_gas == gas and rack <= other)
  }
}

// The next three take the loads to judge by, so that the mate can ask what would happen later.

// The fullest rack that has gas and isn't alight. A tie goes to the higher, then the further aft.
pub fn Voyage.rack_to_draw_on(self, loads: [Load]) -> Place? {
  require loads.size == grid.place_count
  claim (result is not none) == @has_gas_to_draw_on(loads)
  claim if result is some(rack) { @is_fullest_rack(rack, loads) }

  racks = grid.places_where(place => loads[place].bottled_gas > 0 and @damage[place].fire is none)
  prove every place in 0..grid.place_count {
    racks.has(place) == (loads[place].bottled_gas > 0 and @damage[place].fire is none)
  }

  racks.min_by(rack => (-loads[rack].bottled_gas, rack))
}

// Only a hydrogen cell that isn't torn, alight or burnt out has any.
pub fn Voyage.room_in(self, cell: Place, loads: [Load]) -> Size {
  if @design.part_at(cell) != :hydrogen or @harm_to_cell(cell) is not none { return 0 }
  cell_capacity - loads[cell].gas
}

// What a top-up of this cell would move, or none if no gas can.
pub fn Voyage.flow_to(self, cell: Place, loads: [Load]) -> Flow? {
  require loads.size == grid.place_count
  claim (result is not none)
    == (@is_sound_cell(cell) and loads[cell].gas < 750 and @has_gas_to_draw_on(loads))
  claim if result is some(flow) {
    @is_fullest_rack(flow.rack, loads)
      and flow.gas == min(min(200, 750 - loads[cell].gas), loads[flow.rack].bottled_gas)
  }

  room = @room_in(cell, loads)
  if room == 0 { return none }
  rack = try @rack_to_draw_on(loads)
  Flow { rack, gas: min(gas_per_top_up, min(room, loads[rack].bottled_gas)) }
}

fn Voyage.top_up(edit self, person: Person, cell: Place) {
  // The cell gains just what the rack loses, and nothing else aboard changes.
  spec due = (old self).flow_to(cell, (old @hull).loads)
  claim every place, was in (old @hull).loads {
    now = @hull.loads[place]
    now == Load { ..was, gas: now.gas, bottled_gas: now.bottled_gas }
      and now.gas - was.gas == (if due is some(flow) and place == cell { flow.gas } else { 0 })
      and was.bottled_gas - now.bottled_gas
        == (if due is some(flow) and place == flow.rack { flow.gas } else { 0 })
  }

  claim @is_no_less_safe(old self)

  flow = @flow_to(cell, @hull.loads) else {
    setback = @harm_to_cell(cell) else @want_of_room_or_gas(cell)
    _ = @record(:top_up_failed(person, cell, setback.hitch), setback.cause)
    return
  }

  event = @record(:topped_up(person, cell, flow))
  @hull.change(flow.rack, event, load => load.bottled_gas -= flow.gas)
  @hull.change(cell, event, load => load.gas += flow.gas)
}

// What keeps gas from moving, and the event behind that.
data Setback { hitch: Hitch, cause: EventId? }

spec fn Voyage.explains(self, setback: Setback, cell: Place) -> Bool {
  cause = if setback.cause is some(id) { @journal.what(id) } else { none }
  could_hinder(cause, cell, setback.hitch)
}

fn Voyage.harm_to_cell(self, cell: Place) -> Setback? {
  claim if result is some(setback) { @explains(setback, cell) }
  claim if @design.part_at(cell) == :hydrogen { (result is none) == @is_sound_cell(cell) }

  damage = @damage[cell]
  if damage.burnt_out is some(cause) { return Setback { hitch: :burnt_out, cause } }
  if damage.fire is some(fire) { return Setback { hitch: :alight, cause: fire.event } }
  Setback { hitch: :torn, cause: try @tear_at(cell) }
}

// Why no gas can move to a cell that's sound.
fn Voyage.want_of_room_or_gas(self, cell: Place) -> Setback {
  claim @explains(result, cell)

  events = @journal.events
  if @hull.loads[cell].gas == cell_capacity {
    cause = events.find_last_where(event => event.what is :topped_up(_, at, _) and at == cell)
    return Setback { hitch: :full, cause }
  }

  for rack, load in @hull.loads {
    if load.bottled_gas > 0 and @damage[rack].fire is some(fire) {
      return Setback { hitch: :rack_alight, cause: fire.event }
    }
  }

  cause = events.find_last_where(event => event.what is :topped_up(_, _, _) | :burst(_, _))
  Setback { hitch: :no_gas, cause }
}

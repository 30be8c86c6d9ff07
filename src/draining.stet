// Draining fuel overboard.
part of voyage

// The most that one order drains, in kilograms.
pub const fuel_per_drain = 150

// What one order would drain from this load.
pub fn drained_from(load: Load) -> Size { min(load.fuel, fuel_per_drain) }

// These loads, less the fuel that the orders under way will drain from them.
pub fn Voyage.less_draining(self, loads: [Load]) -> List<Load> {
  var left = copy loads
  for hand in @crew {
    if hand.task?.order is some(Order { job: :drain, place, .. }) {
      left[place].fuel -= drained_from(left[place])
    }
  }

  left
}

fn Voyage.drain(edit self, person: Person, tank: Place) {
  fuel = drained_from(@hull.loads[tank])
  event = @record(:drained(person, tank, fuel))
  @hull.change(tank, event, load => load.fuel -= fuel)
  if @fuel() == 0 { _ = @record(:fuel_ran_out, event) }
}

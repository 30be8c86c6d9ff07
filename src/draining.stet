// Draining fuel overboard.
part of voyage

// The most that one order drains, in kilograms.
pub const fuel_per_drain = 150

fn Voyage.drain(edit self, person: Person, tank: Place) {
  fuel = min(@hull.loads[tank].fuel, fuel_per_drain)
  event = @record(:drained(person, tank, fuel))
  @hull.change(tank, event, load => load.fuel -= fuel)
  if @fuel() == 0 { _ = @record(:fuel_ran_out, event) }
}

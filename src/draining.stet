// Draining fuel overboard.
part of voyage

// The most that one order drains, in kilograms.
pub const fuel_per_drain = 150

// What one order would drain from this load.
fn drained_from(load: Load) -> Size { min(load.fuel, fuel_per_drain) }

fn Voyage.drain(edit self, person: Person, tank: Place) {
  // The tank loses 150 kg, or all that it holds. No other load changes, and no fire goes out.
  spec due = min((old @hull).loads[tank].fuel, 150)
  claim every place, was in (old @hull).loads {
    @hull.loads[place] == if place == tank { Load { ..was, fuel: was.fuel - due } } else { was }
  }

  claim identical(self, Voyage { ..old self, hull: @hull, journal: @journal })

  // The log gives the hand, the tank and the amount, and says if that left her dry.
  spec logged = (old @journal).events.size
  claim @journal.what(logged) == :drained(person, tank, due)
    and @hull.account_of(logged).weight == -due
  claim @is_dry() == (@journal.what(logged + 1) == :fuel_ran_out)

  fuel = drained_from(@hull.loads[tank])
  event = @record(:drained(person, tank, fuel))
  @hull.change(tank, event, load => load.fuel -= fuel)
  if @fuel() == 0 { _ = @record(:fuel_ran_out, event) }
}

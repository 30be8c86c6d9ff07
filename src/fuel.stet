// Burning fuel.
part of voyage

// The engines draw from the fullest tank, so tanks that balance each other stay in balance.
fn Voyage.burn_fuel(edit self) {
  tanks = @design.places_of(:fuel)
  for _ in 0..@running_engines().size * @throttle.burn {
    tank = tanks.max_by(place => @hull.loads[place].fuel) else panic("engines run without a tank")
    @hull.change(tank, @throttle_event, load => load.fuel -= 1)
    if @fuel() == 0 {
      _ = @record(:fuel_ran_out, @throttle_event)
      return
    }
  }
}

import ./shipyard

// A voyage in clear air all the way, where nothing happens unless a test does it.
fn calm(take ship: Design = Design.starter()) -> Voyage {
  var voyage = Voyage.launch(ship, :maelstrom, 1)
  voyage.legs = List.filled(voyage.legs.size, Weather.clear)
  voyage
}

fn Voyage.fly(edit self, ticks: Int) {
  for _ in 0..ticks { @advance() }
}

fn Voyage.fly_to_end(edit self) {
  while @ending is none { @advance() }
}

test "any ship first flies as forecast" (seed: u64, route: Route) {
  ship = shipyard.any_ship(seed)
  outlook = Forecast.of(ship)
  var voyage = Voyage.launch(ship, route, seed)

  // Until the engines first draw fuel, nothing at all has changed.
  voyage.fly(ticks_per_minute - 1)
  expect (voyage.altitude, voyage.pitch, voyage.airspeed())
    == (outlook.height, outlook.trim, outlook.airspeed)

  // After that, only the fuel has.
  voyage.fly(3 * ticks_per_minute)
  burned = 3 * ship.places_of(:engine).size * Throttle.cruise.burn
  expect voyage.hull.balance.spare_lift() == outlook.balance.spare_lift() + burned
  expect 0 <= voyage.altitude - outlook.height <= 2 * burned
}

test "burning fuel leaves the ship lighter and higher, and still level" {
  var voyage = calm()
  voyage.fly(100 * ticks_per_minute)
  expect voyage.fuel() == 1500 - 400 and voyage.settling_height() == 1466
  expect voyage.altitude > 1450 and voyage.pitch == 0
}

test "a calm crossing ends in a landing, after which nothing moves" {
  var voyage = calm()
  voyage.legs.truncate(2)
  voyage.fly_to_end()
  expect voyage.ending == :landed and voyage.tick / ticks_per_minute == 35
  voyage.fly(10)
  expect voyage.tick / ticks_per_minute == 35
}

test "the fuel lasts as long as forecast, and a ship without any is lost in an hour" {
  var ship = Design.starter()
  for tank in ship.places_of(:fuel) { ship.change_fill(tank, -4) }
  for tank in ship.places_of(:hold) { ship.change_fill(tank, 2) }
  var voyage = calm(ship)
  voyage.fly(Forecast.of(ship).endurance * ticks_per_minute - 1)
  expect voyage.fuel() > 0
  voyage.fly(1)
  expect voyage.fuel() == 0 and voyage.airspeed() == 0
  voyage.fly_to_end()
  expect voyage.ending == :adrift and voyage.tick == (75 + 60) * ticks_per_minute - 1
}

test "full throttle is faster, and burns twice the fuel" {
  var voyage = calm()
  voyage.set_throttle(:full)
  voyage.fly(10 * ticks_per_minute)
  expect voyage.airspeed() == 81 and voyage.fuel() == 1500 - 80
}

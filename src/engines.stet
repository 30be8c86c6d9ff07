// How fast the engines drive a ship, and what they burn.

// `burn` is in kilograms a minute for each engine.
pub table Throttle | power: Int | burn: Int {
  slow             | 60         | 1
  cruise           | 100        | 2
  full             | 160        | 4
}

// Returns kilometers an hour. Each part adds drag, and so does flying at an angle, which takes a
// fiftieth of the speed for each degree. `pitch` is in tenths of a degree.
pub fn airspeed(engines: Int, throttle: Throttle, parts: Int, pitch: Int) -> Int {
  level_speed = (1200 * engines * throttle.power / (parts + 20)).isqrt()
  level_speed * max(500 - pitch.abs(), 0) / 500
}

expect airspeed(2, :cruise, 40, 0) == 63 and airspeed(0, :full, 40, 0) == 0
expect airspeed(2, :cruise, 40, -250) == 31

// The crossings on offer, and their weather.
import random { Rng }

// A crossing is made of legs this many meters long, each with its own weather.
pub const leg_length = 20_000

// The headwind is in kilometers an hour.
pub table Weather | title: Str       | mark: Char | headwind: Int {
  clear           | "clear air"      | '·'        | -5
  gale            | "a gale"         | '≈'        | 18
  hail            | "hail"           | '∴'        | 8
  fog             | "freezing fog"   | '*'        | 0
  thunder         | "a thunderstorm" | '!'        | 10
}

// Each route always has the same amount of each weather, in a new order every time. `fury` scales
// how often that weather does harm, as a percentage. `rate` is paid for each crate delivered.
pub table Route | title: Str          | fee: Int | rate: Int | fury: Int | chart: Str {
  sound         | "Gannet Sound"      | 300      | 30        | 90        | "··≈∴∴*!"
  banks         | "The Herring Banks" | 400      | 50        | 130       | "··≈≈∴∴**!·"
  skerries      | "Widow's Skerries"  | 500      | 70        | 170       | "··≈≈∴∴**!!!·"
  ice_gate      | "The Ice Gate"      | 600      | 100       | 210       | "··≈≈∴∴******!!·"
  maelstrom     | "Cape Maelstrom"    | 800      | 140       | 230       | "··≈≈≈≈∴∴∴***!!!!!·"
}

// A route's legs, sorted by kind. There's one more than its chart has, for the first is always
// clear.
pub fn Route.legs(self) -> List<Weather> {
  charted = @chart.char_list().map(mark => {
    Weather.all.first_where(weather => weather.mark == mark)
      else panic("a chart has an unknown mark")
  })

  [Weather.clear] + charted.sorted_by(weather => Int(weather))
}

// The legs of one voyage. A ship casts off into clear air, and meets weather straight after it.
pub fn Route.draw_legs(self, edit rng: Rng) -> List<Weather> {
  claim result.first() == :clear

  var legs = @legs()
  loop {
    rng.shuffle(edit legs[1..])
    if legs[1] is not :clear { return legs }
  }
}

// In meters.
pub fn Route.length(self) -> Int { @legs().size * leg_length }

// How long the crossing takes at a steady airspeed, or none if some wind is too strong for it.
pub fn Route.minutes_at(self, airspeed: Int) -> Int? {
  legs = @legs()
  if legs.any(leg => leg.headwind >= airspeed) { return none }
  legs.sum(leg => 3600 * leg_length / 1000 / (airspeed - leg.headwind)).ceil_div(60)
}

test "every voyage has its route's weather, and starts in clear air" (seed: u64, route: Route) {
  var rng = random.new(seed)
  legs = route.draw_legs(edit rng)
  expect legs[0] == :clear and legs[1] != :clear
  expect legs.sorted_by(weather => Int(weather)) == route.legs()
}

expect Route.sound.length() == 160_000 and Route.sound.minutes_at(18) is none

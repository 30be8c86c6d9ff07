// Ships for tests to fly.
import random
import ./design { Design, Part }
import ./forecast
import ./grid
import ./voyage { Damage, Voyage }

// The starter ship after many random refits, each of which leaves it fit to fly.
pub fn any_ship(seed: u64) -> Design {
  var rng = random.new(seed), ship = Design.starter()
  for _ in 0..rng.below(80) {
    var refit = ship
    place = rng.below(grid.place_count)
    match rng.below(4) {
      0 => refit.remove(place)
      1 => refit.change_fill(place, -1)
      else => refit.fit(place, Part.all[rng.below(Part.all.size)])
    }

    if forecast.fault_in(refit) is none { ship = refit }
  }

  ship
}

// Any ship, with much of her fuel given up for cargo. She's still fit to fly.
pub fn thirsty_ship(seed: u64) -> Design {
  var rng = random.new(seed), ship = any_ship(seed)
  for _ in 0..rng.between(4, 20) {
    var refit = ship
    if rng.choice(ship.places_of(:fuel)) is some(tank) { refit.change_fill(tank, -1) }
    if rng.choice(ship.places_of(:hold)) is some(hold) { refit.change_fill(hold, 1) }
    if forecast.fault_in(refit) is none { ship = refit }
  }

  ship
}

// Any ship, with racks wherever they fit and room in some of her cells. She's still fit to fly.
pub fn racked_ship(seed: u64) -> Design {
  var rng = random.new(seed), ship = any_ship(seed)
  for _ in 0..40 {
    var refit = ship
    place = rng.below(grid.place_count)
    if ship.at(place) is none { refit.fit(place, :rack) }
    refit.change_fill(place, -rng.below(4))
    if forecast.fault_in(refit) is none { ship = refit }
  }

  ship
}

// Any ship, with part-filled fuel tanks wherever they fit. She's still fit to fly.
pub fn tanked_ship(seed: u64) -> Design {
  var rng = random.new(seed), ship = any_ship(seed)
  for _ in 0..40 {
    var refit = ship
    place = rng.below(grid.place_count)
    if ship.part_at(place) is none | some(:ballast) { refit.fit(place, :fuel) }
    if refit.part_at(place) == :fuel { refit.change_fill(place, -rng.below(5)) }
    if forecast.fault_in(refit) is none { ship = refit }
  }

  ship
}

// The starter ship with a full rack at E5, and then these fills.
pub fn racked_starter(fills: [(Str, Int)] = []) -> Design {
  var ship = Design.starter()
  ship.fit(grid.named("E5"), :rack)
  for (name, fill) in fills { ship.change_fill(grid.named(name), fill - 5) }
  ship
}

// The starter ship in flight, just as she springs her first leak.
pub fn leaking_voyage() -> Voyage {
  for seed in 0..100 {
    var voyage = Voyage.launch(Design.starter(), :sound, u64(seed))
    while voyage.ending is none and voyage.damage.all(damage => damage == Damage {}) {
      voyage.advance()
    }

    if voyage.damage.any(damage => damage.leak is not none) { return voyage }
  }

  panic("no voyage began with a leak")
}

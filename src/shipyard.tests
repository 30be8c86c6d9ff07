// Ships for tests to fly.
import random
import ./design { Design, Part }
import ./forecast
import ./grid
import ./voyage { Damage, Voyage }

// Tries so many refits, and keeps each one that leaves her fit to fly.
fn after_refits(take ship: Design, tries: Int, change: fn(edit Design)) -> Design {
  for _ in 0..tries {
    var refit = ship
    change(edit refit)
    if forecast.fault_in(refit) is none { ship = refit }
  }

  ship
}

// The starter ship after many random refits.
pub fn any_ship(seed: u64) -> Design {
  var rng = random.new(seed)
  tries = rng.below(80)
  after_refits(Design.starter(), tries, (edit ship) => {
    place = rng.below(grid.place_count)
    match rng.below(4) {
      0 => ship.remove(place)
      1 => ship.change_fill(place, -1)
      else => ship.fit(place, Part.all[rng.below(Part.all.size)])
    }
  })
}

// Any ship, with much of her fuel given up for cargo.
pub fn thirsty_ship(seed: u64) -> Design {
  var rng = random.new(seed)
  tries = rng.between(4, 20)
  after_refits(any_ship(seed), tries, (edit ship) => {
    if rng.choice(ship.places_of(:fuel)) is some(tank) { ship.change_fill(tank, -1) }
    if rng.choice(ship.places_of(:hold)) is some(hold) { ship.change_fill(hold, 1) }
  })
}

// Any ship, with racks wherever they fit and room in some of her cells.
pub fn racked_ship(seed: u64) -> Design {
  var rng = random.new(seed)
  after_refits(any_ship(seed), 40, (edit ship) => {
    place = rng.below(grid.place_count)
    if ship.at(place) is none { ship.fit(place, :rack) }
    ship.change_fill(place, -rng.below(4))
  })
}

// Any ship, with part-filled fuel tanks wherever they fit.
pub fn tanked_ship(seed: u64) -> Design {
  var rng = random.new(seed)
  after_refits(any_ship(seed), 40, (edit ship) => {
    place = rng.below(grid.place_count)
    if ship.part_at(place) is none | some(:ballast) { ship.fit(place, :fuel) }
    if ship.part_at(place) == :fuel { ship.change_fill(place, -rng.below(5)) }
  })
}

// The starter ship, with these fills in her tanks and this many crates in each hold.
pub fn starter_with(aft_tank: Int, forward_tank: Int, crates: Int = 3) -> Design {
  var ship = Design.starter()
  ship.change_fill(grid.named("E7"), aft_tank - 5)
  ship.change_fill(grid.named("E8"), forward_tank - 5)
  for hold in ship.places_of(:hold) { ship.change_fill(hold, crates - 3) }
  ship
}

// The starter ship, with a third tank at E5.
pub fn with_a_third_tank(fill: Int) -> Design {
  var ship = Design.starter()
  ship.fit(grid.named("E5"), :fuel)
  ship.change_fill(grid.named("E5"), fill - 5)
  ship
}

// The starter ship with a full rack at E5, and then these fills.
pub fn racked_starter(fills: [(Str, Int)] = []) -> Design {
  var ship = Design.starter()
  ship.fit(grid.named("E5"), :rack)
  for (name, fill) in fills { ship.change_fill(grid.named(name), fill - 5) }
  ship
}

// The starter ship in flight, just as she springs her first leak.
pub fn leaking_voyage() -> Voyage {
  for seed in 0..100 {
    var voyage = Voyage.launch(Design.starter(), :sound, u64(seed))
    while voyage.ending is none and voyage.damage.all(damage => damage == Damage {}) {
      voyage.advance()
    }

    if voyage.damage.any(damage => damage.leak is not none) { return voyage }
  }

  panic("no voyage began with a leak")
}

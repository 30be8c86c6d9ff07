// What the engines burn, and how much of it is counted as wasted.
import ./inquest
import ./shipyard { starter_with }

test "each quarter of a minute is paid for at its own setting" {
  var hasty = calm(), thrifty = calm()
  for _ in 0..12 {
    fly_at(edit hasty, [:full, :full, :full, :slow])
    fly_at(edit thrifty, [:slow, :slow, :slow, :full])
  }

  expect hasty.fuel() == 1422 and thrifty.fuel() == 1500 - 42
}

test "part of a kilogram carries over, through changes of setting and through a save" {
  is_saved = each(false, true)
  var ship = Design.starter()
  ship.remove(grid.named("E9"))
  var voyage = calm(ship)
  for quarter in 0..8 * ticks_per_minute {
    fly_at(edit voyage, [if quarter % 2 == 0 { :slow } else { :cruise }])
    if is_saved { voyage = reopened(voyage) }
  }

  expect voyage.fuel() == 1500 - 12
}

// The kilograms that the quarter of a minute that she has just flown should cost.
fn Voyage.fair_cost(self) -> F64 {
  F64(@running_engines().size) * match @throttle {
    :slow => 0.25
    :cruise => 0.5
    :full => 1.0
  }
}

// Level and at cruise, the starter ship makes 69 km/h on 4 kg a minute, or 50 on one engine and 2
// kg.
fn Voyage.fuel_to_cruise(self, meters: Int) -> F64 {
  F64(meters) * match @running_engines().size {
    2 => 4.0 * 60.0 / 69_000.0
    1 => 2.0 * 60.0 / 50_000.0
    else => 0.0
  }
}

test "however the throttle is worked and engines stop, she burns what her quarters cost" (
  seed: u64,
) {
  var voyage = calm(shipyard.thirsty_ship(seed)), rng = random.new(seed)
  var costs = Map<EventId, F64>()
  at_launch = voyage.fuel()
  while voyage.ending is none and voyage.tick < 400 {
    engine = rng.choice(voyage.design.places_of(:engine)) else panic("she has no engine")
    match rng.below(40) {
      0..=15 => voyage.set_throttle(Throttle.all[rng.below(Throttle.all.size)])
      16..=17 => stall(edit voyage, grid.name_of(engine))
      18..=25 => voyage.damage[engine] = Damage {}
      26 => voyage = reopened(voyage)
      else => {}
    }

    voyage.advance()
    if voyage.fuel() == 0 { return }
    costs.get_or_insert(voyage.throttle_event, 0.0) += voyage.fair_cost()
    if voyage.tick % ticks_per_minute != 0 { continue }
    expect 0.0 <= costs.values().sum() - F64(at_launch - voyage.fuel()) < 1.0
    for setting, cost in costs {
      expect (cost + F64(voyage.hull.account_of(setting).weight)).abs() < 1.0
    }
  }
}

test "at one setting, each minute takes a whole minute's fuel, and cruise lasts as forecast" (
  seed: u64,
  throttle: Throttle,
) {
  ship = shipyard.thirsty_ship(seed)
  outlook = Forecast.of(ship)
  burn = ship.places_of(:engine).size * throttle.burn
  var voyage = calm(ship)
  voyage.set_throttle(throttle)
  while voyage.ending is none and voyage.damage.all(damage => damage.fire is none) {
    expect voyage.fuel() == max(outlook.fuel - burn * (voyage.tick / ticks_per_minute), 0)
    voyage.advance()
  }

  if throttle is :cruise and voyage.ran_dry() is some(dry) {
    expect dry.tick == outlook.endurance * ticks_per_minute
  }
}

test "if fire takes a tank partway through a minute, its quarters come out of any other" {
  (forward_tank, left) = each((1, 148), (0, 0))
  var voyage = calm(starter_with(2, forward_tank, crates: 5))
  fly_at(edit voyage, [:slow, :cruise, :cruise, :cruise, :slow, :slow])
  burn_away(edit voyage, "E7")
  fly(edit voyage, 2)
  expect voyage.fuel() == left and voyage.unpaid.is_empty()
}

// This goes by how far she really got in each tick.
test "each setting is judged by the fuel and the distance of its own quarters" (seed: u64) {
  var voyage = calm(), rng = random.new(seed), wasted = Map<EventId, F64>()
  for _ in 0..30 * ticks_per_minute {
    if rng.below(5) == 0 {
      voyage.set_throttle(Throttle.all[rng.below(Throttle.all.size)])
    }

    before = voyage.distance
    voyage.advance()
    wasted.get_or_insert(voyage.throttle_event, 0.0) += voyage.fair_cost()
      - voyage.fuel_to_cruise(voyage.distance - before)
    quench_fires(edit voyage)
  }

  // A tick's distance is in whole meters, hence the margin.
  for setting, fuel in wasted {
    :throttle_set(throttle) = voyage.journal.events[setting].what else panic("it's no setting")
    expect (F64(voyage.grams_beyond_cruise(setting, throttle)) / 1000.0 - fuel).abs() < 0.5
  }
}

// This goes by how far she really got in each tick, and knows nothing of why she was slow.
test "the fuel that's blamed is the fuel that didn't carry her anywhere" (
  seed: u64,
  is_restless: Bool,
) {
  var rng = random.new(seed)
  fill = rng.between(1, 3)
  var voyage = calm(starter_with(fill, fill, crates: 5), :maelstrom), needed = 0.0
  while voyage.ending is none {
    if voyage.tick % ticks_per_minute == 0 {
      match rng.below(40) {
        0 => voyage.set_throttle(:full)
        1..=3 => voyage.set_throttle(:cruise)
        4 => voyage.tear_one_of(voyage.design.places(), :gust, brush_with(edit voyage, :gale))
        else => {}
      }
    }

    if is_restless {
      voyage.set_throttle(if rng.below(4) == 0 { :full } else { :cruise })
    }

    before = voyage.distance
    voyage.advance()
    needed += voyage.fuel_to_cruise(voyage.distance - before)
  }

  if voyage.ending != :adrift or voyage.fuel() > 0 { return }
  blamed = inquest.findings(voyage).sum(finding => {
    if finding.harm is some(:fuel_lost(fuel)) { fuel } else { 0 }
  })

  // The hangar said 6:46, which takes 1,624 kg. So she was short by that less what she had, and
  // what she had was either needed or wasted. Fuel is drawn by the minute, hence the margin.
  expect (F64(blamed) - (1624.0 - needed)).abs() <= 8.0
}

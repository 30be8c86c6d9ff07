fn ship(loads: [(Str, Load)]) -> Balance {
  var all = List.filled(place_count, Load {})
  for (name, load) in loads { all[grid.named(name)] = load }
  Balance.of(all)
}

fn two_cells(aft_gas: Size, car: Str, car_weight: Size) -> Balance {
  ship([
    ("A6", Load { gas: aft_gas }),
    ("A8", Load { gas: 1000 }),
    (car, Load { frame: car_weight }),
  ])
}

test "a tenth of the lift to spare floats a ship at 1,000 m" {
  expect two_cells(1000, "C7", 1800).float_height() == 1000
  expect two_cells(1000, "C7", 2000).float_height() == 0
  expect two_cells(1000, "C7", 2500).float_height() < 0
}

test "a ship hangs level with its weight under its lift, and dips toward the weight" {
  expect two_cells(1000, "E7", 1800).trim() == 0

  // The weight is 10 m aft of the lift and 32 m below it.
  expect two_cells(1000, "E6", 1800).trim() == 179
  expect two_cells(1000, "E8", 1800).trim() == -179
}

test "a leak aft sinks the tail, and by less if the weight is low" {
  expect two_cells(600, "C7", 1500).trim() == 89
  expect two_cells(600, "E7", 1500).trim() == 44
}

test "a ship is top-heavy unless its lift is above its weight" {
  expect two_cells(1000, "A7", 1800).is_top_heavy()
  expect not two_cells(1000, "B7", 1800).is_top_heavy()
}

test "a ship with nothing in it, or with no gas, still has a height and a trim" {
  expect Balance {}.float_height() == 0 and Balance {}.trim() == 0
  bare = ship([("C7", Load { frame: 90 })])
  expect bare.float_height() == -10_000 and bare.trim() == 0
}

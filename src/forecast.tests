import ./design { Part }

// The starter ship, with these places refitted or emptied.
fn refitted(changes: [(Str, Part?)]) -> Design {
  var design = Design.starter()
  for (name, part) in changes {
    place = grid.named(name)
    if part is some(new) { design.fit(place, new) } else { design.remove(place) }
  }

  design
}

test "the starter ship's forecast matches a sum done by hand" {
  forecast = Forecast.of(Design.starter())
  cells = 16 * 140
  walkways = 12 * 90
  stores = 2 * (100 + 1000) + 2 * (100 + 750) + 2 * (150 + 450)
  expect forecast.balance.lift == 16 * 750
  expect forecast.balance.weight == cells + walkways + stores + 2 * 600 + 2 * 350 + 4 * 80
  expect (forecast.height, forecast.trim, forecast.airspeed, forecast.endurance)
    == (1133, 0, 64, 375)
  expect fault_in(Design.starter()) is none
}

test "each cabin berths two hands, up to eight" {
  expect berths(Design.drawn(["cwc"])) == [0, 0, 2, 2]
  expect berths(Design.drawn(["ccccc"])).size == 8
}

test "each fault is found" {
  expect fault_in(Design.empty()) == :no_crew
  expect fault_in(refitted([("A1", :walkway)])) == :in_pieces
  expect fault_in(refitted([("D7", :walkway), ("D8", :walkway)])) == :no_crew
  expect fault_in(refitted([("E6", none), ("E9", none)])) == :no_engine
  expect fault_in(refitted([("E7", none), ("E8", none)])) == :no_fuel
  expect fault_in(refitted([("A7", none), ("A8", none)])) == :too_heavy
  expect fault_in(refitted([("D4", none), ("D11", none)])) == :too_light
  expect fault_in(Design.drawn(["ggcefgg"])) == :top_heavy
  expect fault_in(refitted([("D11", none), ("D3", :ballast)])) == :tail_heavy
  expect fault_in(refitted([("D4", none), ("D12", :ballast)])) == :nose_heavy
}

test "a part is out of reach unless it touches a way from a cabin" {
  expect out_of_reach(Design.starter()).is_empty()
  expect out_of_reach(Design.drawn(["cwtw"])).map(grid.name_of) == ["A4"]
  expect out_of_reach(Design.drawn(["ggcwewk"])).map(grid.name_of) == ["A1", "A6", "A7"]
}

test "a ship that her first fuel would lift past the pressure height is refused" {
  var ship = Design.starter()
  ship.change_fill(grid.named("D4"), -2)
  ship.change_fill(grid.named("D11"), -3)
  expect Forecast.of(ship).height == 1966 and fault_in(ship) == :too_light
}

// Ice, and the engines that it stalls.

test "ice weighs the ship down, mostly by the bow" {
  var voyage = in_weather(:fog, 1)
  fly(edit voyage, 80)
  expect ice(voyage) == 80 * 11 and voyage.settling_height() < 650 and voyage.pitch < -20
}

test "ice melts in clear air, and in fog that's low enough" {
  var clearing = in_weather(:fog, 1)
  fly(edit clearing, 20)
  var low = copy clearing
  low.altitude = freezing_height - 100
  fly(edit low, 10)
  expect ice(low) == 20 * 11 - 10 * melting_rate

  clearing.legs = List.filled(clearing.legs.size, Weather.clear)
  fly(edit clearing, 110)
  expect ice(clearing) == 0 and clearing.glazes.is_empty()
}

test "chipping clears three columns, and credits the fog that left each part of the ice" {
  var voyage = calm()
  first = begin_icing(edit voyage)
  second = begin_icing(edit voyage)
  glaze(edit voyage, "A10", first, 50)
  glaze(edit voyage, "A11", second, 60)
  glaze(edit voyage, "B12", first, 70)
  glaze(edit voyage, "A9", second, 80)
  expect voyage.chip_ice(grid.named("A11")) == 180
  expect voyage.hull.account_of(first).weight == 0 and voyage.hull.account_of(second).weight == 80
}

test "a stalled engine gives no speed and burns no fuel until it's mended" {
  var voyage = calm()
  stall(edit voyage, "E6")
  fly(edit voyage, 4)
  expect voyage.airspeed() == 45 and voyage.fuel() == 1498
  _ = voyage.give(order(:mend, "E6"))
  fly(edit voyage, 40)
  expect voyage.running_engines().size == 2
}

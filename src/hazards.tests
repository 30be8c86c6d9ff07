// Tears, leaks and downdrafts.

test "a torn cell aft sinks the tail, until it's empty" {
  var voyage = calm()
  tear(edit voyage, "B3")
  fly(edit voyage, 250)
  expect load(voyage, "B3").gas == 0 and voyage.damage[grid.named("B3")].leak is none
  expect voyage.pitch > 100 and voyage.altitude < 800
  expect story(voyage).last() == "The cell at B3 has no gas left."
}

test "hail only tears cells that are open to the sky" (seed: u64) {
  var voyage = in_weather(:hail, seed)
  fly(edit voyage, 150)
  for event in voyage.journal.events {
    if event.what is :torn(place, _) {
      expect grid.name_of(place) is "B3" | "B12" or grid.deck_of(place) == 0
    }
  }
}

test "a downdraft pulls the ship down for a while, and leaves her balance alone" {
  var voyage = calm()
  voyage.weather_event = brush_with(edit voyage, :gale)
  voyage.start_downdraft()
  expect voyage.hull.balance.float_height() == 1133 and voyage.settling_height() < 1000
  fly(edit voyage, 40)
  expect voyage.altitude < 1050
  fly(edit voyage, 40)
  expect voyage.downdraft is none
}

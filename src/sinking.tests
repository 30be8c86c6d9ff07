// What's blamed when she comes down in the sea, and the sum of her lift.
import ./screen/player { depths, inquest_screen, inquest_text, why }
import ./shipyard { racked_starter }
import ./voyage {
  begin_icing, calm, drag_into_the_sea, fly, fly_to_end, glaze, leak_empty, order, set_alight,
  skip_to_the_sea, stage, tear, ticks_per_minute,
}

test "a sinking is put down to the leaks, and not to a fire that was put out or ice that melted" {
  var voyage = calm()
  glaze(edit voyage, "A7", begin_icing(edit voyage), 100)
  set_alight(edit voyage, "D5")
  _ = voyage.give(order(:fight_fire, "D5"))
  fly(edit voyage, 60)
  for cell in ["C7", "C8", "A7"] { tear(edit voyage, cell) }
  fly_to_end(edit voyage)
  expect voyage.ending == :ditched
  expect why(voyage) == [
    "0:15 Flew into a gale.",
    "0:15 └ A gust tore the cell at C7. -750 kg",
    "0:15 └ A gust tore the cell at C8. -750 kg",
    "0:15 └ A gust tore the cell at A7. -750 kg",
  ]
  expect depths(voyage) == [0, 1, 1, 1]
}

test "a downdraft is blamed when it's what puts a low ship in the sea" {
  var voyage = calm()
  drag_into_the_sea(edit voyage)
  fly_to_end(edit voyage)
  expect why(voyage)
    == ["0:00 Flew into a gale.", "0:00 └ A downdraft began to drag her down by 2000 m. -2,000 m"]
}

test "a sinking's sum gives what was topped up, and the gas that was unused isn't lift lost" {
  var voyage = calm(racked_starter([("B3", 3)]))
  fly(edit voyage, 50 * ticks_per_minute)
  stage(edit voyage, :top_up, ["B3"], 2)
  stage(edit voyage, :vent, ["A7", "A8"], 10)
  skip_to_the_sea(edit voyage)
  text = inquest_screen(voyage, (80, 24)).join(" ")
  expect text.contains(
    "She cast off with 810 kg of lift to spare, shed 200 kg, topped up 300 kg, and ended with -190 kg. 700 kg of bottled gas was unused. ╭"
  )
  expect why(voyage) == ["0:53 You had gas vented 20 times, from 0:53 to 1:12. -1,500 kg"]
}

test "a loss is blamed in full, even if it was made good" {
  var voyage = calm(racked_starter())
  leak_empty(edit voyage, "A7")
  stage(edit voyage, :patch, ["A7"], 1)
  stage(edit voyage, :top_up, ["A7"], 4)
  drag_into_the_sea(edit voyage)
  skip_to_the_sea(edit voyage)
  expect inquest_text(voyage).contains("shed 0 kg, topped up 750 kg, and ended with 1,110 kg.")
  expect why(voyage).has("0:00 └ A gust tore the cell at A7. -750 kg")
}

test "a sinking's sum counts drained fuel as shed, and doesn't blame it" {
  var voyage = calm()
  stage(edit voyage, :drain, ["E7", "E8"], 1)
  stage(edit voyage, :vent, ["A7", "A8", "C7"], 8)
  skip_to_the_sea(edit voyage)
  expect inquest_text(voyage)
    .contains("1,360 kg of lift to spare, shed 300 kg, and ended with -140 kg.")
  expect why(voyage) == ["0:03 You had gas vented 24 times, from 0:03 to 0:26. -1,800 kg"]
}

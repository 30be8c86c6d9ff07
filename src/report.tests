// How what's blamed is drawn as trees: which orders share a line, and which hands are in the story.
import ./design { Design }
import ./grid
import ./screen/player { Player, depths, why }
import ./voyage {
  calm, carry_out, drag_into_the_sea, fly_to_end, order, record, reseed, set_alight, set_altitude,
  shift, stall, tear,
}

// Orders of one kind

fn sunk_by_hail_and_vents(count: Int) -> Voyage {
  var voyage = calm()
  for cell in ["A7", "A8"] { tear(edit voyage, cell, :hail) }
  for turn in 0..count {
    set_altitude(edit voyage, 1500)  // This keeps her aloft until the last order.
    carry_out(edit voyage, order(:vent, ["A6", "A9", "A5", "A10"][turn % 4]))
  }

  fly_to_end(edit voyage)
  voyage
}

test "many vents are one cause, which is ranked by their total" {
  hail: List<Text> = [
    "0:00 Flew into hail.",
    "0:00 └ Hail tore the cell at A7. -750 kg",
    "0:00 └ Hail tore the cell at A8. -750 kg",
  ]

  expect why(sunk_by_hail_and_vents(30))
    == ["0:03 You had gas vented 30 times, from 0:03 to 1:30. -2,250 kg"] + hail
  expect why(sunk_by_hail_and_vents(10))
    == hail + ["0:03 You had gas vented 10 times, from 0:03 to 0:30. -750 kg"]
}

test "a lone vent has its own line" {
  var voyage = calm()
  for cell in ["A6", "A7", "A8", "A9"] { tear(edit voyage, cell) }
  carry_out(edit voyage, order(:vent, "A5"))
  fly_to_end(edit voyage)
  expect why(voyage).last() == "0:04 You had Ada vent 75 kg of lift from A5. -75 kg"
}

test "the whole log still lists every vent" {
  count = each(10, 30)
  var player = Player.aboard(sunk_by_hail_and_vents(count), (80, 60))
  expect player.press("l").count("vent 75 kg of lift") == count
}

test "each kind of order has its own line" {
  var ship = Design.starter()
  ship.change_fill(grid.named("D10"), 1)
  var voyage = calm(ship)
  for _ in 0..2 { carry_out(edit voyage, shift("D10", "D5")) }
  for _ in 0..2 { carry_out(edit voyage, order(:jettison, "D10")) }
  for _ in 0..2 { carry_out(edit voyage, order(:drop_water, "D11")) }
  for _ in 0..2 { carry_out(edit voyage, order(:vent, "A4")) }
  tear(edit voyage, "B3")
  fly_to_end(edit voyage)
  expect why(voyage).filter(row => row.contains("You had")) == [
    "0:18 You had water dropped 2 times, from 0:18 to 0:19. +6.6°",
    "0:02 You had a crate shifted 2 times, from 0:02 to 0:08. +6.5°",
    "0:15 You had a crate thrown overboard 2 times, from 0:15 to 0:17. +3.8°",
    "0:23 You had gas vented 2 times, from 0:23 to 0:24. +2.4°",
  ]
}

fn after_dropping_all_her_water(seed: u64) -> Voyage {
  var voyage = calm()
  reseed(edit voyage, seed)
  for _ in 0..5 {
    for tank in ["D4", "D11"] { carry_out(edit voyage, order(:drop_water, tank)) }
  }

  fly_to_end(edit voyage)
  voyage
}

test "a climb that sank her is still traced back to the dropping of water" {
  voyage = after_dropping_all_her_water(0)
  expect voyage.ending == :ditched
  expect why(voyage).first_items(3) == [
    "0:02 You had Ada drop 200 kg of water from D4.",
    "0:45 └ She rose past 2,000 m, where the gas swells.",
    "1:03 └ Swelling gas tore the cell at A11. -750 kg",
  ]
}

test "what any of the orders led to is below their one line" {
  expect why(after_dropping_all_her_water(1)).first_items(3) == [
    "0:02 You had water dropped 10 times, from 0:02 to 0:12. +1.6°",
    "0:45 └ She rose past 2,000 m, where the gas swells.",
    "0:53 └ Swelling gas tore the cell at C10. +9.6°",
  ]

  // Here the drop that's blamed for the climb was from the end that went down.
  expect why(after_dropping_all_her_water(2)).first_items(2) == [
    "0:02 You had water dropped 10 times, from 0:02 to 0:12. +1.9°",
    "0:45 └ She rose past 2,000 m, where the gas swells.",
  ]
}

// Hands who were cut off

test "a fire that kept the crew from a leak is part of the story" {
  var voyage = calm()
  for cell in ["A6", "A7", "A8", "A9"] { tear(edit voyage, cell) }
  _ = voyage.give(order(:patch, "A7"))
  for ladder in ["C6", "C9"] { set_alight(edit voyage, ladder) }
  fly_to_end(edit voyage)
  expect why(voyage).find("0:00 └ Ada was cut off, and couldn't patch the leak at A7.") is some(at)
    and depths(voyage)[at] == 2
}

test "a fire that only kept the crew from a harmless trouble isn't part of the story" {
  var voyage = calm()
  drag_into_the_sea(edit voyage)
  stall(edit voyage, "E6")
  _ = record(edit voyage, :turned_back(:ada, order(:mend, "E6")))
  fly_to_end(edit voyage)
  expect why(voyage)
    == ["0:00 Flew into a gale.", "0:00 └ A downdraft began to drag her down by 2000 m. -2,000 m"]
}

test "a hand who couldn't reach an engine is only in the story if that stall set her adrift" {
  var voyage = calm()
  stall(edit voyage, "E6")  // This one is over before she drifts.
  stall(edit voyage, "E9")
  for engine in ["E6", "E9"] {
    _ = record(edit voyage, :turned_back(:ada, order(:mend, engine)))
  }

  stall(edit voyage, "E6")
  fly_to_end(edit voyage)
  expect why(voyage).filter(row => row.contains("cut off"))
    == ["0:00 Ada was cut off, and couldn't mend the engine at E9."]
}

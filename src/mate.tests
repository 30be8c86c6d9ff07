import ./design { Design }
import ./grid
import ./screen/player { answer_to, no_leak, picked_by }
import ./shipyard
import ./voyage { calm }

// Each crate that a hand has been sent for, and the hold that it's bound for.
fn Voyage.shifts_under_way(self) -> List<Text> {
  @crew.filter_map(hand => {
    sent = (try hand.task).order
    "{grid.name_of(sent.place)} to {grid.name_of(try sent.destination)}"
  })
}

test "water goes from the cursor's tank, or else from whichever keeps her level" {
  var voyage = calm()
  expect picked_by(edit voyage, "d", "D11") == "D11"
  expect picked_by(edit voyage, "d") == "D4"
}

test "gas is vented from the high end" {
  var ship = Design.starter()
  ship.change_fill(grid.named("D11"), -2)
  var voyage = calm(ship)
  expect picked_by(edit voyage, "v") == "B12"
}

test "crates go to the furthest hold, until it's full counting those on their way" {
  var voyage = calm()
  expect picked_by(edit voyage, ">") == "D5" and picked_by(edit voyage, ">", "D10") == "D5"
  expect picked_by(edit voyage, ">") == "No crate has a hold with room forward of it."
  expect picked_by(edit voyage, "<") == "D10"
  expect voyage.shifts_under_way() == ["D5 to D10", "D5 to D10", "D10 to D5"]
}

test "a leak gets one hand, however often the key is pressed" {
  var voyage = shipyard.leaking_voyage()
  expect answer_to(edit voyage, "p").contains("will patch the leak at")
  expect answer_to(edit voyage, "p") == no_leak
}

test "a place that nobody can reach is refused at the cursor, and passed over otherwise" {
  var ship = Design.starter()
  ship.fit(grid.named("D12"), :ballast)
  var voyage = calm(ship)
  expect picked_by(edit voyage, "d", "D12")
    == "No free hand has a safe route to drop water from D12."
  expect picked_by(edit voyage, "d") == "D11"
}

test "a hand is only ever sent to stand at the cursor" {
  var voyage = calm()
  expect picked_by(edit voyage, "g", "A1")
    == "The crew can only stand in walkways, cabins and holds."
  expect picked_by(edit voyage, "g", "B4") == "B4"
}

test "of several holds with room, a crate goes to the furthest" {
  var ship = Design.starter()
  ship.fit(grid.named("D9"), :hold)
  var voyage = calm(ship)
  expect picked_by(edit voyage, ">", "D5") == "D5" and picked_by(edit voyage, "<") == "D10"
  expect voyage.shifts_under_way() == ["D5 to D10", "D10 to D5"]
}

import ./design { Design }
import ./shipyard

fn launched(take ship: Design = Design.starter()) -> Voyage { Voyage.launch(ship, :sound, 1) }

// Gives a command with the cursor at a place, and says what came of it.
fn said(edit voyage: Voyage, what: Command, cursor: Str = "A1") -> Text {
  match command(edit voyage, what, grid.named(cursor)) {
    :sent(order, _) => order.phrase()
      + if order.destination is some(hold) { " to {grid.name_of(hold)}" } else { "" }
    :refused(order, refusal) => "{refusal.name}: {order.phrase()}"
    :needless => "needless"
    :no_bottled_gas => "no bottled gas"
  }
}

test "water goes from the cursor's tank, or else from whichever keeps her level" {
  var voyage = launched()
  expect said(edit voyage, :drop_water, "D11") == "drop water from D11"
  expect said(edit voyage, :drop_water) == "drop water from D4"
}

test "gas is vented from the high end" {
  var ship = Design.starter()
  ship.change_fill(grid.named("D11"), -2)
  var voyage = launched(ship)
  expect said(edit voyage, :vent) == "vent gas from B12"
}

test "crates go to the furthest hold, until it's full counting those on their way" {
  var voyage = launched()
  expect said(edit voyage, :shift_forward) == "shift a crate from D5 to D10"
  expect said(edit voyage, :shift_forward, "D10") == "shift a crate from D5 to D10"
  expect said(edit voyage, :shift_forward) == "needless"
  expect said(edit voyage, :shift_aft) == "shift a crate from D10 to D5"
}

test "a leak gets one hand, however often the key is pressed" {
  var voyage = shipyard.leaking_voyage()
  expect said(edit voyage, :patch).starts_with("patch the leak at")
  expect said(edit voyage, :patch) == "needless"
}

test "a place that nobody can reach is refused at the cursor, and passed over otherwise" {
  var ship = Design.starter()
  ship.fit(grid.named("D12"), :ballast)
  var voyage = launched(ship)
  expect said(edit voyage, :drop_water, "D12") == "no_safe_route: drop water from D12"
  expect said(edit voyage, :drop_water) == "drop water from D11"
}

test "a hand is only ever sent to stand at the cursor" {
  var voyage = launched()
  expect said(edit voyage, :go) == "needless" and said(edit voyage, :go, "B4") == "go to B4"
}

test "of several holds with room, a crate goes to the furthest" {
  var ship = Design.starter()
  ship.fit(grid.named("D9"), :hold)
  var voyage = launched(ship)
  expect said(edit voyage, :shift_forward, "D5") == "shift a crate from D5 to D10"
  expect said(edit voyage, :shift_aft) == "shift a crate from D10 to D5"
}

import ./player { Player, down, left }

test "the instruments first read what the hangar forecast" {
  var player = Player.new()
  hangar = player.press("{left}{left}{down}--")
  expect hangar.contains("Floats at 1,466 m  Trim 5.4° nose down  Airspeed 57 km/h")
  flying = player.press("\r")
  expect flying.contains("Height 1,466 m  → 1,466 m  Trim 5.4° nose down  → 5.4° nose down")
  expect flying.contains("Air 57 km/h")
}

test "a ship that isn't fit to fly stays in the hangar" {
  var player = Player.new()
  expect player.press("n\r").contains("HANGAR")
}

test "time runs unless it's paused" {
  var player = Player.new()
  _ = player.press("\r")
  expect player.wait(3).contains("0:03")
  paused = player.press(" ")
  expect paused.contains("PAUSED") and player.wait(5) == paused
  _ = player.press(" ")
  expect player.wait(1).contains("0:04")
}

test "time stops while the terminal is too small to play in" {
  var player = Player.new()
  _ = player.press("\r")
  player.session.resize((40, 10))
  _ = player.screen()
  _ = player.wait(5)
  expect player.app.voyage?.tick == 0
}

test "the throttle stops at full and at slow" {
  var player = Player.new()
  expect player.press("\r+++").contains("81 km/h full")
  expect player.press("----").contains("49 km/h slow")
}

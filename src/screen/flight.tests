import ./player { Player, down, left, right, up }

test "the instruments first read what the hangar forecast" {
  var player = Player.new()
  hangar = player.press("{left}{left}{down}--")
  expect hangar.contains("Floats at 1,466 m  Trim 5.4° nose down  Airspeed 57 km/h")
  flying = player.press("\r")
  expect flying.contains("Height 1,466 m  → 1,466 m  Trim 5.4° nose down  → 5.4° nose down")
  expect flying.contains("Air 57 km/h")
}

test "a ship that isn't fit to fly stays in the hangar" {
  var player = Player.new()
  expect player.press("n\r").contains("HANGAR")
}

test "time runs unless it's paused" {
  var player = Player.new()
  _ = player.press("\r")
  expect player.wait(3).contains("0:03")
  paused = player.press(" ")
  expect paused.contains("PAUSED") and player.wait(5) == paused
  _ = player.press(" ")
  expect player.wait(1).contains("0:04")
}

test "time stops while the terminal is too small to play in" {
  var player = Player.new()
  _ = player.press("\r")
  player.session.resize((40, 10))
  _ = player.screen()
  _ = player.wait(5)
  expect player.app.company.voyage?.tick == 0
}

test "the keys and the help have draining, and all the keys fit the smallest screen" {
  var player = Player.new((80, 24))
  expect player.press("\r").lines().last_items(2).map(row => row.trim()) == [
    "p patch  f fire  i ice  m mend  v vent  d drop  t top up  < > cargo  j jettison",
    "x drain  space pause  + - speed  tab trouble  1-8 recall  s save  l log  ? help",
  ]
  expect player.press("?").contains("x          drain up to 150 kg of fuel to rise")
}

test "an order that's carried out shows in the log and on the instruments" {
  var player = Player.new()
  _ = player.press("\rd")
  screen = player.wait(3)
  expect screen.contains("You had Ada drop 200 kg of water from D4.")
    and screen.contains("Water 1,800 kg")
}

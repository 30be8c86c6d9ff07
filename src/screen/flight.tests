import random
import /src/design { Design }
import /src/shipyard
import ./player { Player, down, left, right, up }

test "the instruments first read what the hangar forecast" {
  var player = Player.new()
  hangar = player.press("{left}{left}{down}--")
  expect hangar.contains("Floats at 1,466 m  Trim 5.4° nose down  Airspeed 57 km/h")
  flying = player.press("\r")
  expect flying.contains("Height 1,466 m  → 1,466 m  Trim 5.4° nose down  → 5.4° nose down")
  expect flying.contains("Air 57 km/h")
}

test "a ship that isn't fit to fly stays in the hangar" {
  var player = Player.new()
  expect player.press("n\r").contains("HANGAR")
}

test "time runs unless it's paused" {
  var player = Player.new()
  _ = player.press("\r")
  expect player.wait(3).contains("0:03")
  paused = player.press(" ")
  expect paused.contains("PAUSED") and player.wait(5) == paused
  _ = player.press(" ")
  expect player.wait(1).contains("0:04")
}

test "time stops while the terminal is too small to play in" {
  var player = Player.new()
  _ = player.press("\r")
  player.session.resize((40, 10))
  _ = player.screen()
  _ = player.wait(5)
  expect player.app.company.voyage?.tick == 0
}

test "the throttle stops at full and at slow" {
  var player = Player.new()
  expect player.press("\r+++").contains("81 km/h full")
  expect player.press("----").contains("49 km/h slow")
}

test "= opens the throttle, as + does" {
  var player = Player.new()
  expect player.press("\r=").contains("81 km/h full")
}

test "an order is answered at once, even while the game is paused" {
  var player = Player.new()
  screen = player.press("\r d")
  expect screen.contains("Ada will drop water from D4, and is 1 min away.")
  expect screen.contains("1 Ada drop D4") and screen.contains("2 Bram free")
  expect player.press("vvvv").contains("Nobody is free to vent gas from")
  expect player.press("1").contains("1 Ada free")
  expect player.press("f").contains("No fire is waiting to be fought.")
  expect player.wait(5).contains("C6: walkway")
}

test "a refusal that's repeated stays for its own four seconds" {
  var player = Player.new()
  expect player.press("\r vvvvv").contains("Nobody is free")
  player.session.advance(3.7s)
  expect player.screen().contains("Nobody is free") and player.press("v").contains("Nobody is free")
  expect player.wait(3).contains("Nobody is free")
  expect not player.wait(2).contains("Nobody is free")
}

test "whatever came before, an answer stays for just four seconds, or until the next key" (
  seed: u64,
  is_flying: Bool,
) {
  var player = Player.new(), rng = random.new(seed)
  if is_flying { _ = player.press("\r ") }

  // Some are answered in the same words each time, and some not at all.
  keys = ["sa/b\r", "v", "f", "1", "\t", left]
  var key = keys[0]
  for _ in 0..6 {
    if rng.below(2) == 0 { key = keys[rng.below(keys.size)] }
    _ = player.press(key)
    answer = player.app.desk.answer?.text
    for quarters in 1..=rng.below(19) {
      player.session.advance(250ms)
      screen = player.screen()
      if answer is some(words) { expect screen.contains(words) == (quarters < 16) }
    }
  }
}

test "each key gives its own order, and the answer names the hand who was sent" {
  (keys, answer) = each(
    ("<", "Ada will shift a crate from D10, and is 2 min away."),
    (",", "Ada will shift a crate from D10, and is 2 min away."),
    (">", "Ada will shift a crate from D5, and is 1 min away."),
    (".", "Ada will shift a crate from D5, and is 1 min away."),
    ("{down}{left}j", "Ada will jettison a crate from D5, and is 1 min away."),
    ("{right}v", "Ada will vent gas from C7, and is on the spot."),
    ("{right}{right}v", "Cleo will vent gas from C8, and is on the spot."),
    ("x", "Ada will drain fuel from E7, and is on the spot."),
    ("g", "Ada will go to C6, and is 2 min away."),
    ("p", "No leak is waiting for a patch."),
    ("i", "No ice is waiting to be chipped off."),
    ("m", "No engine is waiting to be mended."),
  )

  var player = Player.new()
  expect player.press("\r {keys}").contains(answer)
}

test "the keys and the help have draining, and all the keys fit the smallest screen" {
  var player = Player.new((80, 24))
  expect player.press("\r").lines().last_items(2).map(row => row.trim()) == [
    "p patch  f fire  i ice  m mend  v vent  d drop  t top up  < > cargo  j jettison",
    "x drain  space pause  + - speed  tab trouble  1-8 recall  s save  l log  ? help",
  ]
  expect player.press("?").contains("x          drain up to 150 kg of fuel to rise")
}

test "x removes a part in the hangar, and none in flight" {
  var builder = Player.new(), flier = Player.new()
  expect builder.press("x").contains("Cost £2,170")
  _ = flier.press("\rx")
  expect flier.app.company.design == Design.starter()
    and flier.app.company.voyage?.design == Design.starter()
}

test "the player is told at once if there's no way there" {
  var player = Player.new()
  _ = player.press("{left}{left}{left}{up}{up}g--\r")
  expect player.press("v").contains("No free hand has a safe route to vent gas from A3.")
}

test "an order that's carried out shows in the log and on the instruments" {
  var player = Player.new()
  _ = player.press("\rd")
  screen = player.wait(3)
  expect screen.contains("You had Ada drop 200 kg of water from D4.")
    and screen.contains("Water 1,800 kg")
}

test "a leak is marked on the ship, and Tab finds it" {
  var player = Player.aboard(shipyard.leaking_voyage())
  expect player.screen().contains("LEAK") and not player.screen().contains("LEAKING")
  expect Design.starter().places().any(_ => player.press("\t").contains("LEAKING"))
}

// The keys that work in flight, and their answers. mate.tests has which place a key picks.
import /src/design { Design }
import /src/shipyard
import /src/voyage { begin_icing, calm, glaze, set_alight, stall, tear }
import ./player { Player, down, left, right, up }

test "each key gives its own order, and the answer names the hand who was sent" {
  (keys, answer) = each(
    ("<", "Ada will shift a crate from D10, and is 2 min away."),
    (",", "Ada will shift a crate from D10, and is 2 min away."),
    (">", "Ada will shift a crate from D5, and is 1 min away."),
    (".", "Ada will shift a crate from D5, and is 1 min away."),
    ("{down}{left}j", "Ada will jettison a crate from D5, and is 1 min away."),
    ("{right}v", "Ada will vent gas from C7, and is on the spot."),
    ("{right}{right}v", "Cleo will vent gas from C8, and is on the spot."),
    ("x", "Ada will drain fuel from E7, and is on the spot."),
    ("g", "Ada will go to C6, and is 2 min away."),
    ("p", "No leak is waiting for a patch."),
    ("i", "No ice is waiting to be chipped off."),
    ("m", "No engine is waiting to be mended."),
  )

  var player = Player.new()
  expect player.press("\r {keys}").contains(answer)
}

test "an order is answered at once, even while the game is paused" {
  var player = Player.new()
  screen = player.press("\r d")
  expect screen.contains("Ada will drop water from D4, and is 1 min away.")
  expect screen.contains("1 Ada drop D4") and screen.contains("2 Bram free")
  expect player.press("vvvv").contains("Nobody is free to vent gas from")
  expect player.press("1").contains("1 Ada free")
  expect player.press("f").contains("No fire is waiting to be fought.")
  expect player.wait(5).contains("C6: walkway")
}

test "the player is told at once if there's no way there" {
  var player = Player.new()
  _ = player.press("{left}{left}{left}{up}{up}g--\r")
  expect player.press("v").contains("No free hand has a safe route to vent gas from A3.")
}

test "x removes a part in the hangar, and none in flight" {
  var builder = Player.new(), flier = Player.new()
  expect builder.press("x").contains("Cost £2,170")
  _ = flier.press("\rx")
  expect flier.app.company.design == Design.starter()
    and flier.app.company.voyage?.design == Design.starter()
}

test "the throttle stops at full and at slow" {
  var player = Player.new()
  expect player.press("\r+++").contains("81 km/h full")
  expect player.press("----").contains("49 km/h slow")
}

test "= opens the throttle, as + does" {
  var player = Player.new()
  expect player.press("\r=").contains("81 km/h full")
}

test "a leak is marked on the ship, and Tab finds it" {
  var player = Player.aboard(shipyard.leaking_voyage())
  expect player.screen().contains("LEAK") and not player.screen().contains("LEAKING")
  expect Design.starter().places().any(_ => player.press("\t").contains("LEAKING"))
}

test "Tab goes to each kind of trouble in turn, from the cursor on, and then round again" {
  var voyage = calm()
  tear(edit voyage, "A5")
  glaze(edit voyage, "B12", begin_icing(edit voyage), 100)
  set_alight(edit voyage, "D10")
  stall(edit voyage, "E9")
  var player = Player.aboard(voyage)
  for place in ["D10", "E9", "A5", "B12", "D10"] {
    expect player.press("\t").contains(" {place}: ")
  }
}

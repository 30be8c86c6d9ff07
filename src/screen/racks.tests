// What the screens show of racks, at 80 by 24.
import /src/shipyard
import ./player { Player, down, left, right }

// The cursor stays on the rack.
fn with_a_rack_at_e5() -> Player {
  var player = Player.new()
  _ = player.press("{down}{down}{left}t")
  player
}

test "a rack is in the forecast, and she casts off just so" {
  (keys, gas, weight, height, trim) = each(
    ("", "1,000 kg", "10,890 kg", "925 m", "2.2° tail down"),
    ("---", "400 kg", "10,800 kg", "1,000 m", "1.4° tail down"),
  )

  var player = with_a_rack_at_e5()
  expect player.app.company.design == shipyard.racked_starter()
  hangar = player.press(keys)
  expect hangar.contains("Cost £2,300 of") and hangar.contains("Lift 12,000 kg  Weight {weight}")
  expect hangar.contains("Floats at {height}  Trim {trim}") and hangar.contains("Bottled gas {gas}")

  flying = player.press("\r")
  expect flying.contains("Height {height}  → {height}  Trim {trim}  → {trim}")
  expect flying.contains("Bottled gas {gas}") and flying.contains("bottle rack, bottled gas {gas}")
}

test "a rack's picture shows how full it is, in the hangar and in flight" {
  (keys, bottles, label) =
    each(("", "▮▮▮", "5/5"), ("----", "▮  ", "1/5"), ("------", "   ", "0/5"))
  var player = with_a_rack_at_e5()
  for screen in [player.press("{keys}{left}"), player.press("\r")] {
    expect screen.contains("│{bottles}│") and screen.contains("╰{label}╯")
  }
}

test "the hangar describes a rack, and has its key" {
  var player = Player.new()
  screen = player.press("{right.repeat(8)}t")
  expect screen.contains(
    "C14: bottle rack, £120, 100 kg; 5/5 bottles, 150 kg, with gas to lift 1,000 kg."
  )
  expect screen.contains("k hold  t rack")
  expect player.press("?{down.repeat(20)}").contains("A rack holds up to five bottles")
}

test "a ship with no rack shows no bottled gas" {
  var player = Player.new()
  expect not player.screen().contains("Bottled") and not player.press("\r").contains("Bottled")
}

test "the flight's keys and its help have the top-up" {
  var player = Player.new()
  expect player.press("\r").contains("v vent  d drop  t top up  < > cargo  j jettison")
  expect player.press("t").contains("She has no bottled gas to draw on.")
  expect player.press("?").contains("top up a hydrogen cell from a rack")
}

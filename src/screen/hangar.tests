import ./player { Player, down, left, right, up }

test "the hangar opens on the starter ship and its forecast" {
  var player = Player.new()
  screen = player.screen()
  expect screen.contains("Floats at 1,133 m  Trim level  Airspeed 64 km/h")
  expect screen.contains("C6: walkway") and screen.contains("fit to fly")
}

test "the forecast follows each change, and undo takes it back" {
  var player = Player.new()
  expect player.press("{left}{left}{down}--").contains("Floats at 1,466 m  Trim 5.4° nose down")
  expect player.press("x").contains("Too light")
  expect player.press("n").contains("Cost £0")
  _ = player.press("uuuuu")
  expect player.app.company.design == Design.starter()
}

test "a trim past 90° isn't given a number" {
  var player = Player.new()
  screen = player.press("n{up}{left.repeat(5)}e{right}c{right}g{right}g")
  expect screen.contains("B4: gas cell") and screen.contains("Trim over 90° tail down")
}

test "each part's key builds it under the cursor" {
  part = each(Part.all)
  var player = Player.new()
  expect player.press("{up}{up}{up}{right}{part.key}").contains("A7: {part.title}")
}

test "Backspace and Delete remove a part, as x does" {
  var player = Player.new()
  screen = player.press(each("\x7f", "\x1b[3~"))
  expect screen.contains("C6: empty") and screen.contains("Cost £2,170")
}

test "= fills a part, as + does" {
  var player = Player.new()
  expect player.press("{down}{left}=").contains("D5: cargo hold, £60, 150 kg; holds 4 crates")
}

test "the plan grows to fill the terminal" {
  var player = Player.new((160, 50))
  expect player.screen().contains("▐█████████▌")
}

test "a terminal that's too small is told so" {
  var player = Player.new((79, 24))
  expect player.screen().contains("80 by 24")
}

test "the hangar refuses a ship that's over the budget" {
  var player = Player.new()
  expect player.press("{up}{up}h{right}h\r").contains("She's £100 over your budget.")
}

test "the hangar warns of too little fuel" {
  var player = Player.new()
  _ = player.press("{down}{left}+{right.repeat(5)}+{down}")
  expect player.press("{left}{left}---{left}---").contains("Fuel for 2:30  Trip 2:43")
  expect player.screen().contains("fuel won't last")
}

test "the hangar warns of parts that can't be reached" {
  var player = Player.new()
  expect player.press("{up}{up}{left}{left}{left}g--").contains("can't reach the parts marked ?")
}

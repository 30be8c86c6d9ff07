import /src/captain
import ./player { Player }

// Flies the starter ship to the end of the first route, or of her luck.
fn after_voyage(is_crewed: Bool, size: (Int, Int) = (80, 24)) -> Player {
  var player = Player.new(size)
  player.app.company.launch(1)
  if edit player.app.company.voyage is some(voyage) { captain.fly_out(edit voyage, is_crewed) }

  player
}

test "a landing shows its pay, which the hangar then has for the refit" {
  var player = after_voyage(is_crewed: true)
  screen = player.screen()
  expect screen.contains("Fee £300  + 6 crates £180  - repairs and rescues £0  = £480")
  expect screen.contains("A new route is open: The Herring Banks.")
  expect player.press("\r").contains("Cost £2,180 of £2,780")
  expect player.screen().contains("The Herring Banks")
    and player.press("r").contains("Gannet Sound")
}

test "a wreck shows its chain of causes" {
  var player = after_voyage(is_crewed: false, size: each((80, 24), (120, 50)))
  screen = player.screen()
  expect screen.contains("WRECKED") and screen.contains("She came down in the sea.")
  expect screen.contains("Flew into a thunderstorm.") and screen.contains("└ Lightning set fire to")
  expect player.press("\r").contains("Cost £2,180 of £2,300")
}

test "the figures of a sinking add up" {
  var player = after_voyage(is_crewed: false, size: (120, 120))
  screen = player.screen()
  voyage = player.app.company.voyage else panic("there's no voyage")
  lost =
    inquest.blames(voyage).sum(blame => if blame.harm is some(:lift_lost(lift)) { lift } else { 0 })
  left = voyage.hull.balance.spare_lift()
  expect screen.contains(
    "with 1,360 kg of lift to spare, shed {words.kilograms(left + lost - 1360)}, and ended with {words.kilograms(left)}."
  )
}

test "the answer to a save is shown here too" {
  var player = after_voyage(is_crewed: true)
  expect player.press("sa/b\r").contains("Not saved")
}

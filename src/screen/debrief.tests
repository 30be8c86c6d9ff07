import random
import /src/captain
import /src/design { Design }
import /src/grid { Place }
import /src/shipyard { racked_starter }
import /src/voyage {
  burn_away, calm, drag_into_the_sea, fly, fly_to_end, quench_fires, run_fire_along, skip_ticks,
  skip_to_the_sea, tear, ticks_per_minute, with_stopped_engines,
}
import ./player { Player, depths, inquest_screen, inquest_text, why }

// Flies the starter ship to the end of the first route, or of her luck.
fn after_voyage(is_crewed: Bool, size: (Int, Int) = (80, 24)) -> Player {
  var player = Player.new(size)
  player.app.company.launch(1)
  if edit player.app.company.voyage is some(voyage) { captain.fly_out(edit voyage, is_crewed) }

  player
}

test "a landing shows its pay, which the hangar then has for the refit" {
  var player = after_voyage(is_crewed: true)
  screen = player.screen()
  expect screen.contains("Fee £300  + 6 crates £180  - repairs and rescues £0  = £480")
  expect screen.contains("A new route is open: The Herring Banks.")
  expect player.press("\r").contains("Cost £2,180 of £2,780")
  expect player.screen().contains("The Herring Banks")
    and player.press("r").contains("Gannet Sound")
}

test "a wreck shows its chain of causes" {
  var player = after_voyage(is_crewed: false, size: each((80, 24), (120, 50)))
  screen = player.screen()
  expect screen.contains("WRECKED") and screen.contains("She came down in the sea.")
  expect screen.contains("Flew into a thunderstorm.") and screen.contains("└ Lightning set fire to")
  expect player.press("\r").contains("Cost £2,180 of £2,300")
}

test "the figures of a sinking add up" {
  var player = after_voyage(is_crewed: false, size: (120, 120))
  screen = player.screen()
  voyage = player.app.company.voyage else panic("there's no voyage")
  lost =
    inquest.blames(voyage).sum(blame => if blame.harm is some(:lift_lost(lift)) { lift } else { 0 })
  left = voyage.hull.balance.spare_lift()
  expect screen.contains(
    "with 1,360 kg of lift to spare, shed {words.kilograms(left + lost - 1360)}, and ended with {words.kilograms(left)}."
  )
}

test "the answer to a save is shown here too" {
  var player = after_voyage(is_crewed: true)
  expect player.press("sa/b\r").contains("Not saved")
}

// Bottled gas

test "a ship that's lost adrift is told of her bottled gas, and a ship with no rack isn't" {
  (ship, words) = each(
    (racked_starter(), "of fuel left. 1,000 kg of bottled gas was unused. ╭"),
    (racked_starter([("E5", 0)]), "of fuel left. 0 kg of bottled gas was unused. ╭"),
    (Design.starter(), "of fuel left. ╭"),
  )

  var voyage = with_stopped_engines(ship)
  fly_to_end(edit voyage)
  expect inquest_text(voyage).contains(words)
}

test "an inquest says what bottled gas was lost to fire, which isn't lift lost" {
  var voyage = with_stopped_engines(racked_starter())
  burn_away(edit voyage, "E5")
  drag_into_the_sea(edit voyage)
  skip_to_the_sea(edit voyage)
  expect inquest_screen(voyage, (80, 24))
    .join(" ")
    .contains(
      "shed 150 kg, topped up 0 kg, and ended with 1,260 kg. 1,000 kg of bottled gas was lost to fire, and 0 kg was unused."
    )
  expect why(voyage).all(row => not row.ends_with("kg"))
}

// Indents

// The column at which each row of the panel of causes has its └, or none if it's a first cause.
fn indents_of(voyage: Voyage) -> List<Int?> {
  var player = Player.aboard(voyage, (80, 250))
  rows = player.screen().lines().filter(row => row.starts_with("│") and row.has(':'))
  rows.map(row => row.char_list().find('└'))
}

test "a tear after ten hours isn't drawn below the tear before it" {
  var voyage = calm()
  skip_ticks(edit voyage, 599 * ticks_per_minute)
  tear(edit voyage, "A7")
  fly(edit voyage, 2 * ticks_per_minute)
  for cell in ["A8", "C7"] { tear(edit voyage, cell) }
  fly_to_end(edit voyage)
  [none, some(first), second, third] = indents_of(voyage) else panic("there aren't four lines")
  expect second == first and third == first
}

test "each step of a fire that ran the length of the ship is drawn below the last" {
  var voyage = calm()
  run_fire_along(edit voyage, List.filled_by(10, at => grid.named("B{3 + at}")))
  fly(edit voyage, 1)
  drag_into_the_sea(edit voyage)
  skip_to_the_sea(edit voyage)
  indents = indents_of(voyage).last_items(10).filter_map(indent => indent)
  expect indents == List.filled_by(10, at => indents[0] + at)
}

test "at any hour and any depth up to 30, each line is drawn as far in as it's deep" (seed: u64) {
  var voyage = calm(), rng = random.new(seed)
  for _ in 0..3 {
    skip_ticks(edit voyage, rng.below(7 * 60 * ticks_per_minute))

    // The fire wanders about the ship, and is blamed if it ends in a gas cell.
    var path: List<Place> = [grid.named("B7")]
    for _ in 0..rng.below(28) {
      onward = grid.neighbors(path[path.size - 1]).filter(next => {
        voyage.design.part_at(next) is some(part) and part is not :ballast
      })

      path.push(rng.choice(onward) else break)
    }

    run_fire_along(edit voyage, path)
    fly(edit voyage, 1)
    quench_fires(edit voyage)
  }

  drag_into_the_sea(edit voyage)
  skip_to_the_sea(edit voyage)
  indents = indents_of(voyage)
  first_step = indents[1] else panic("the second line isn't indented")
  expect indents.map(indent => if indent is some(column) { column - first_step + 1 } else { 0 })
    == depths(voyage)
}

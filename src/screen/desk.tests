// How long the answer to a key stays. main.tests has the alert that waits behind it.
import random
import /src/voyage { calm, drag_into_the_sea, set_altitude }
import ./player { Player, left, no_fire }

test "a refusal that's repeated stays for its own four seconds" {
  var player = Player.new()
  expect player.press("\r vvvvv").contains("Nobody is free")
  player.session.advance(3.7s)
  expect player.screen().contains("Nobody is free") and player.press("v").contains("Nobody is free")
  expect player.wait(3).contains("Nobody is free")
  expect not player.wait(2).contains("Nobody is free")
}

test "whatever came before, an answer stays for just four seconds, or until the next key" (
  seed: u64,
  is_flying: Bool,
) {
  var player = Player.new(), rng = random.new(seed)
  if is_flying { _ = player.press("\r ") }

  // Some are answered in the same words each time, and some not at all.
  keys = ["sa/b\r", "v", "f", "1", "\t", left]
  var key = keys[0]
  for _ in 0..6 {
    if rng.below(2) == 0 { key = keys[rng.below(keys.size)] }
    _ = player.press(key)
    answer = player.app.desk.answer?.text
    for quarters in 1..=rng.below(19) {
      player.session.advance(250ms)
      screen = player.screen()
      if answer is some(words) { expect screen.contains(words) == (quarters < 16) }
    }
  }
}

test "the last answer stays on a wreck's screen until any key, and two Enters cast off again" {
  var voyage = calm()
  drag_into_the_sea(edit voyage)
  set_altitude(edit voyage, 10)  // She sinks 5 m in a quarter of a second.
  var player = Player.aboard(voyage)
  player.app.desk.is_paused = false
  expect player.press("f").contains(no_fire)
  screen = player.wait(10)
  expect screen.contains("WRECKED") and screen.contains(no_fire)
  expect player.app.company.voyage?.tick == 2

  cleared = player.press(each("z", " ", "f"))
  expect cleared.contains("WRECKED") and not cleared.contains(no_fire)
  expect player.press("\r").contains("HANGAR")
  expect player.press("\r").contains("0:00 Cast off.") and player.app.company.voyage?.tick == 0
}

// The screens together, as a new player meets them.
import /src/design { Design }
import /src/voyage { Voyage }
import ./player { Player }

// The seed is her weather, and `delay` is how many seconds the player takes to pause.
test "the first crossing in README.md runs as shown, in any weather" (seed: u64) {
  set_time_limit(120s)
  delay = each(0, 1, 5)
  var player = Player.new()
  expect player.screen().contains("Floats at 1,133 m  Trim level  Airspeed 64 km/h")
  expect player.press("\r").contains("160 km, in clear air")
  player.app.company.voyage = Voyage.launch(Design.starter(), :sound, seed)
  _ = player.wait(delay)
  expect player.press(" ").contains("PAUSED")
  expect player.press("f").contains("No fire is waiting to be fought.")
  expect player.press("d").contains("Ada will drop water from D4, and is 1 min away.")
  _ = player.press(" ")
  _ = player.wait(3 + delay)
  screen = player.press(" ")
  expect screen.contains("You had Ada drop 200 kg of water from D4.")
  expect screen.contains("Water 1,800 kg") and screen.contains("nose down")
  expect player.press("d").contains("Cleo will drop water from D11, and is 2 min away.")
}

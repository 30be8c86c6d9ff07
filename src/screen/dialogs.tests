import io
import system { FakeDisk }
import /src/shipyard
import ./player { Player, down, escape }

with Fs, Disk, FileInfo, FileControl = FakeDisk.new()

fn new_player() -> Player {
  io.make_folders("saves")
  Player.new()
}

test "a design is saved under a name and opened again, and opening can be undone" {
  var player = new_player()
  expect player.press("xsQuick one\r").contains(`Saved "Quick one".`)
  saved = player.app.company.design
  expect player.press("no").contains("design  Quick one")
  _ = player.press("\r")
  expect player.app.company.design == saved
  expect player.press("u").contains("Cost £0")
  expect player.press("o{down}\r").contains("Cost £2,180")
}

test "a name that's taken is only replaced after a yes" {
  var player = new_player()
  _ = player.press("sa\r")
  expect player.press("nsa\r").contains(`Replace the saved design "a"?`)
  expect player.press("no\r").contains("Cost £2,180")
  expect player.press("nsa\ryuo\r").contains("Cost £0")
}

test "a voyage is saved in flight, and comes back paused" {
  var player = new_player()
  _ = player.press("\r")
  _ = player.wait(2)
  _ = player.press("sstorm\r")
  _ = player.wait(3)
  screen = player.press("o")
  expect screen.contains("voyage  storm") and not screen.contains("starter ship")
  expect player.press("\r").contains("This replaces your ship")
  expect player.press("y").contains("PAUSED") and player.app.company.voyage?.tick == 8
}

test "time stands still in a dialog, and typing there gives no orders" {
  var player = new_player()
  _ = player.press("\rsdvq")
  _ = player.wait(3)
  expect player.press(escape).contains("1 Ada free") and not player.session.has_quit()
  expect player.app.company.voyage?.tick == 0
}

test "a save or a file that fails says why, and changes nothing" {
  var player = new_player()
  io.save("saves/bad.voyage", "a shopping list")
  expect player.press("xo\ry").contains("Can't open it: the file is damaged")
  expect player.screen().contains("Cost £2,170")
  expect player.press("sa/b\r").contains("Not saved: a name can't have a /")
  Fs.free_bytes = 0
  expect player.press("sa\r").contains("Not saved")
}

test "help is about the screen that it's asked for on" {
  var player = new_player()
  expect player.press("?").contains("helium cell   £170  140 kg")
  _ = player.press(escape)
  expect player.press("\r?").contains("recall that hand")
  expect player.press(down.repeat(20)).contains("Hugo")
}

test "the whole log can be read" {
  var player = new_player()
  expect player.press("\r+-+-+-").count("Cast off.") == 0
  expect player.press("l").contains("0:00 Cast off.")
}

test "no keys, at any size of terminal, upset the game" (
  keys: List<u8>,
  columns: u8,
  rows: u8,
  is_flying: Bool,
) {
  io.make_folders("saves")
  var player = Player.new((70 + columns / 2, 20 + rows / 6))
  if is_flying { player.app.company.voyage = shipyard.leaking_voyage() }
  for key in keys.first_items(60) {
    events = player.session.active_events()
    player.session.send_event(events[key % events.size])
    player.session.advance(250ms)
    _ = player.screen()
  }
}

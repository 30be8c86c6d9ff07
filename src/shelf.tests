import random
import sim
import system { FakeDisk }
import ./balance { Load }
import ./captain
import ./grid
import ./screen/player { Player }
import ./shipyard
import ./voyage { Voyage, finish_work, fly_to_end, order }

with Fs, Disk, FileInfo, FileControl = FakeDisk.new()

fn new_shelf() -> Shelf {
  io.make_folders("saves")
  Shelf { folder: "saves" }
}

fn fly_recklessly(edit company: Company, ticks: Int, seed: u64) {
  var rng = random.new(seed)
  edit voyage = company.voyage else panic("there's no voyage")
  for _ in 0..ticks {
    captain.reckless(edit voyage, edit rng)
    voyage.advance()
  }
}

test "a design comes back as it was saved" (seed: u64) {
  shelf = new_shelf()
  ship = shipyard.any_ship(seed)
  shelf.save_design("Petrel", ship)
  expect shelf.load_design("Petrel") == ship
}

test "a voyage that's loaded carries on exactly as it would have" (
  seed: u64,
  ticks: u8,
  has_a_rack: Bool,
) {
  shelf = new_shelf()
  var company = Company.new()
  if has_a_rack { company.design = shipyard.racked_starter([("B3", 3)]) }
  company.launch(seed)
  fly_recklessly(edit company, 2 * Int(ticks), seed)
  shelf.save_voyage("storm", company)
  var loaded = shelf.load_voyage("storm")
  fly_recklessly(edit company, 100, seed)
  fly_recklessly(edit loaded, 100, seed)
  expect bytes.encode(loaded) == bytes.encode(company)
}

// Several earlier releases wrote these. The first test to open each says which, and what it holds.
const old_saves = embed "old_saves/"

fn old_shelf() -> Shelf {
  shelf = new_shelf()
  for (name, contents) in old_saves { io.save("saves/{name}", contents) }
  shelf
}

fn old_voyage(name: Str) -> Voyage {
  old_shelf().load_voyage(name).voyage else panic("there's no voyage")
}

// The first release wrote "Petrel", "dry" and the game in progress. The ship has 150 kg of fuel,
// and goes to full throttle at 0:00. The game is ten minutes into her voyage, and "dry" is its end.
test "what the first release saved still opens, and flies on as it did then" {
  shelf = old_shelf()
  var game = shelf.resume()
  expect shelf.load_design("Petrel") == game.design

  wreck = shelf.load_voyage("dry").voyage else panic("there's no wreck")
  edit voyage = game.voyage else panic("there's no voyage")
  expect voyage.tick == 40 and wreck.ending == :adrift
  fly_to_end(edit voyage)
  expect voyage.journal.events == wreck.journal.events and voyage.hull.loads == wreck.hull.loads
  expect (voyage.distance, voyage.altitude, voyage.pitch)
    == (wreck.distance, wreck.altitude, wreck.pitch)
}

test "a voyage that the first release saved has a true inquest" {
  (company, throttle_waste) = each((old_shelf().load_voyage("dry"), 55), (old_shelf().resume(), 54))
  var voyage = company.voyage else panic("there's no voyage")
  fly_to_end(edit voyage)
  var player = Player.aboard(voyage)

  // The throttle's figure is an estimate for whatever was burned before the save.
  screen = player.screen().words().list().join(" ")
  expect screen.contains("The fuel ran out at 0:19, with 135 km to go.")
  expect screen.contains("She cast off short of fuel for the trip. -510 kg fuel")
  expect screen.contains("The engines were set to full. -{throttle_waste} kg fuel")
}

// The first and second releases each saved this voyage. She has a fire, a leak, a stalled engine, a
// burnt part, ice and a crate in someone's arms, so opening it meets all that a Voyage claims.
test "a voyage that was saved in the thick of a storm still opens, and ends as it did then" {
  var voyage = old_voyage(each("first_storm", "second_storm"))
  expect voyage.tick == 594
  fly_to_end(edit voyage)
  expect voyage.ending == :ditched and voyage.tick == 789 and voyage.journal.events.size == 121

  // Her last engine stops halfway through a minute, and those releases didn't charge for that half.
  expect (voyage.distance, voyage.hull.balance.lift, voyage.hull.balance.weight)
    == (155_509, 648, 8824 - 2)
}

test "a cell that leaked empty under an earlier release looks torn" {
  var player = Player.aboard(old_voyage(each("first_storm", "second_storm")))
  expect player.screen().contains("TORN")
}

// A release that charged by the minute saved the starter ship after 10¾ minutes at full throttle.
test "a minute that an earlier release left unfinished still costs a whole minute's fuel" {
  var voyage = old_voyage("mid_minute")
  expect voyage.tick == 43 and voyage.fuel() == 1500 - 10 * 8
  voyage.advance()
  expect voyage.fuel() == 1500 - 11 * 8
}

// The last release before fuel could be drained saved this ship, which has a rack.
test "orders that an earlier release left under way are carried out as they were then" {
  var voyage = old_voyage("topping_up")
  expect voyage.tick == 34
  expect voyage.crew.filter_map(hand => hand.task?.order.phrase())
    == ["top up the cell at B3", "drop water from D4"]
  fly_to_end(edit voyage)
  expect voyage.journal.events[4..6].map(event => event.what.sentence()) == [
    "You had Ada top up the cell at B3 with 200 kg of lift.",
    "You had Bram drop 200 kg of water from D4.",
  ]
  expect voyage.ending == :ditched and voyage.tick == 390 and voyage.journal.events.size == 23
  expect (voyage.distance, voyage.hull.balance.lift, voyage.hull.balance.weight)
    == (76_531, 8400, 10_102)
}

// The last release that didn't keep where a crate was put down saved the starter ship. One crate
// from D5 was left at D6 on its way to D10, and the next got there.
test "crates that an earlier release left partway are still where it left them" {
  voyage = old_voyage("shifted")
  expect crates_by_place(voyage.hull.loads) == ["D5 1", "D6 1", "D10 4"]
  expect crates_by_place(voyage.loads_without_shifts()) == ["D5 3", "D10 3"]
}

test "crates that an earlier release shifted stop counting as they're thrown overboard" {
  var voyage = old_voyage("shifted")
  steps: List<(Str, Int, List<Text>)> = [
    ("D10", 3, ["D5 3"]),
    ("D6", 1, ["D5 2"]),
    ("D10", 1, ["D5 1"]),
    ("D5", 1, []),
  ]

  for (place, count, homes) in steps {
    for _ in 0..count { _ = voyage.give(order(:jettison, place)) }

    finish_work(edit voyage)
    expect crates_by_place(voyage.loads_without_shifts()) == homes
  }
}

fn crates_by_place(loads: [Load]) -> List<Text> {
  grid
    .places_where(place => loads[place].cargo > 0)
    .map(place => "{grid.name_of(place)} {loads[place].cargo / 150}")
}

test "a design and a voyage can share a name, and other files aren't listed" {
  shelf = new_shelf()
  shelf.save_voyage("a", Company.new())
  for name in ["b", "a"] { shelf.save_design(name, Design.empty()) }
  io.save("saves/notes.txt", "")
  expect shelf.entries().map(entry => "{entry.kind.name} {entry.name}")
    == ["design a", "design b", "voyage a"]
}

test "a name can't lead out of the folder" {
  expect new_shelf().save_design("../up", Design.empty()) fails io.Error { reason: :invalid, .. }
}

test "a file that's been changed or cut short is refused" (at: u16, is_cut: Bool) {
  shelf = new_shelf()
  shelf.save_design("a", Design.starter())
  var file = io.read("saves/a.design")
  spot = at % file.size
  if is_cut { file.truncate(spot) } else { file[spot] = ~file[spot] }
  io.save("saves/a.design", file)
  expect shelf.load_design("a") fails Damaged {}
}

test "whatever fails during a save, the old design or the new one is there afterward" {
  shelf = new_shelf()
  shelf.save_design("a", Design.starter())
  was_saved = simulate(() => sim.with_crashes(() => {
    shelf.save_design("a", Design.empty()) catch _ { return false }
    true
  }))

  Disk.restart(Sim.below(9))
  found = shelf.load_design("a")
  expect found == Design.empty() or (found == Design.starter() and not was_saved)
}

test "whatever fails while a voyage or the game is saved, the old or the new is there afterward" {
  is_named = each(true, false)
  shelf = new_shelf()
  var flying = Company.new()
  flying.launch(1)
  shelf.save_voyage("a", Company.new())
  shelf.keep(Company.new())
  was_saved = simulate(() => sim.with_crashes(() => {
    (if is_named { shelf.save_voyage("a", flying) } else { shelf.keep(flying) }) catch _ {
      return false
    }

    true
  }))

  Disk.restart(Sim.below(9))
  found = bytes.encode(if is_named { shelf.load_voyage("a") } else { shelf.resume() })
  expect found == bytes.encode(flying) or (found == bytes.encode(Company.new()) and not was_saved)
}

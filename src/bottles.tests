// Racks, and cells that are topped up from them. The helpers that aren't here are in voyage.tests.
import ./screen/player { Player }
import ./shipyard { racked_starter }

// What the game answers to these keys, with the cursor at this place.
fn Voyage.answer_to(edit self, keys: Str, cursor: Str = "C6") -> Text {
  var player = Player.new()
  player.app.company.voyage = self
  player.app.desk.cursor = grid.named(cursor)
  _ = player.press(keys)
  self = player.app.company.voyage else panic("there's no voyage")
  player.app.desk.notice?.text else ""
}

fn Voyage.flight_screen(self, keys: Str = "") -> Text {
  var player = Player.new()
  player.app.company.voyage = self
  _ = player.screen()
  player.press(keys)
}

fn Voyage.finish_work(edit self) {
  while @ending is none and @crew.any(hand => hand.task is not none) { @advance() }
}

fn Voyage.leak_empty(edit self, cell: Str) {
  @tear(cell)
  while @load(cell).gas > 0 { @leak_gas(grid.named(cell)) }
}

// Cells that leaked empty

test "a cell that leaked empty looks torn until it's patched, and the patch is put down to its tear" {
  var voyage = calm(racked_starter())
  voyage.leak_empty("A7")
  expect voyage.flight_screen("\t").contains("A7: gas cell, TORN, and empty")
  expect voyage.flight_screen().count("TORN") == 1 and not voyage.flight_screen().contains("LEAK")
  expect voyage.answer_to("p").starts_with("Ada will patch the leak at A7")
  expect voyage.answer_to("p") == "No leak is waiting for a patch."
  voyage.finish_work()
  expect voyage.chain_to(what => what is :patched(_, _))[1] == "A gust tore the cell at A7."
  expect not voyage.flight_screen().contains("TORN")
  expect voyage.answer_to("p") == "No leak is waiting for a patch."
}

test "with no bottled gas, or in a helium cell, such a tear shows but isn't patched" {
  var helium = racked_starter()
  helium.fit(grid.named("A7"), :helium)
  var voyage = calm(each(racked_starter([("E5", 0)]), Design.starter(), helium))
  voyage.leak_empty("A7")
  expect voyage.flight_screen().contains("TORN")
  expect voyage.answer_to("p", "A7") == "No leak is waiting for a patch."
  expect voyage.answer_to("\t") == "All's well."
}

test "a cell that was launched empty, or has burnt out, isn't torn" {
  var voyage = calm(racked_starter([("A8", 0), ("D4", 0)]))
  voyage.leak_empty("A7")
  voyage.set_alight("A7")
  voyage.burn_down("A7")
  expect not voyage.flight_screen().contains("TORN")
  expect voyage.answer_to("p") == "No leak is waiting for a patch."
}

// Skips to the end of the fire here.
fn Voyage.burn_down(edit self, name: Str) {
  place = grid.named(name)
  part = @design.part_at(place) else panic("there's no part")
  @burn_out(place, part, @damage[place].fire else panic("it's not alight"))
}

test "live leaks are patched first, unless the cursor is on the empty cell" {
  var voyage = calm(racked_starter())
  voyage.leak_empty("A5")
  voyage.tear_one_of([grid.named("A9")], :lightning, voyage.brush_with(:thunder))
  var pointed = copy voyage
  expect voyage.answer_to("p").contains("at A9") and voyage.answer_to("p").contains("at A5")
  expect pointed.answer_to("p", "A5").contains("patch the leak at A5")
}

test "a hand only goes on patching a cell that empties if there's bottled gas" {
  bottles = each(0, 1)
  var voyage = calm(racked_starter([("E5", bottles)]))
  voyage.tear("A7")
  _ = voyage.give(order(:patch, "A7"))
  while voyage.load("A7").gas > 0 { voyage.leak_gas(grid.named("A7")) }
  voyage.finish_work()
  expect voyage.story().has("Ada patched the cell at A7.") == (bottles > 0)
}

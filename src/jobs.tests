// What's blamed for crates that are carried to and fro.
import ./mate
import ./screen/player { why }
import ./screen/words
import ./shipyard

// The starter ship, after a crate has been carried aft and back again this many times.
fn after_round_trips(count: Int) -> Voyage {
  var voyage = calm()
  for _ in 0..count {
    carry_out(edit voyage, shift("D10", "D5"))
    carry_out(edit voyage, shift("D5", "D10"))
  }

  voyage
}

fn Voyage.snap_her_keel(edit self) {
  for cell in ["B3", "A4", "C4"] { tear(edit self, cell) }
  fly_to_end(edit self)
  expect @ending == :broke_up
}

test "crates that were put back aren't blamed for a broken keel" {
  var voyage = after_round_trips(each(1, 16))
  voyage.snap_her_keel()
  expect why(voyage)[0].contains("Flew into a gale.")
  expect why(voyage).filter(row => row.contains("crate")) == []
}

// The shifts that are still charged with moving any weight, each with its time.
fn Voyage.shifts_charged(self) -> List<Text> {
  @hull.accounts.filter_map((id, account) => {
    event = @journal.events[id]
    if event.what is not :shifted_crate(_, _, _) or account == Balance {} { return none }
    "{words.clock(event.tick)} {event.what.sentence()}"
  })
}

test "of many shifts, all are counted, and only the one that wasn't undone adds to the figure" {
  var voyage = after_round_trips(3)
  carry_out(edit voyage, shift("D10", "D5"))
  voyage.snap_her_keel()
  expect voyage.shifts_charged() == ["0:26 You had Ada carry a crate from D10 toward D5."]
  expect why(voyage).filter(row => row.contains("crate"))
    == ["0:02 You had a crate shifted 7 times, from 0:02 to 0:26. +2.9°"]
}

test "a return trip undoes the latest shift" {
  var voyage = calm()
  for _ in 0..2 { carry_out(edit voyage, shift("D10", "D5")) }
  carry_out(edit voyage, shift("D5", "D10"))
  expect voyage.shifts_charged() == ["0:02 You had Ada carry a crate from D10 toward D5."]
}

test "steep flying isn't traced to a crate that was put back" {
  var voyage = after_round_trips(1)
  for _ in 0..6 { carry_out(edit voyage, order(:vent, "A5")) }
  fly(edit voyage, 200)
  tipper = voyage.waste.steepest?.tipper else panic("nothing tipped her")
  expect voyage.journal.events[tipper].what is :vented(_, _, _)
}

// This goes by where the crates really are, and knows nothing of who carried them.
test "shifts are charged with just as far as the crates have got" (seed: u64) {
  var ship = shipyard.any_ship(seed), rng = random.new(seed)
  for walkway in ship.places_of(:walkway) {
    if rng.below(6) == 0 { ship.fit(walkway, :hold) }
  }

  var voyage = calm(ship)
  before = voyage.balance_of_cargo()
  while voyage.ending is none and voyage.tick < 300 {
    cursor = rng.below(grid.place_count)
    match rng.below(20) {
      0 => voyage.recall(rng.below(voyage.crew.size))
      1..=2 => _ = mate.command(edit voyage, :shift_aft, cursor)
      3..=4 => _ = mate.command(edit voyage, :shift_forward, cursor)
      else => voyage.advance()
    }

    moved = voyage.balance_of_cargo().minus(before)
    charged = voyage.hull.accounts.filter_map((id, account) => {
      if voyage.journal.events[id].what is :shifted_crate(_, _, _) { account } else { none }
    })

    expect charged.sum(account => account.weight_along.abs()) == moved.weight_along.abs()
    expect charged.sum(account => account.weight_up.abs()) == moved.weight_up.abs()
  }
}

fn Voyage.balance_of_cargo(self) -> Balance {
  Balance.of(@hull.loads.map(load => Load { cargo: load.cargo }))
}

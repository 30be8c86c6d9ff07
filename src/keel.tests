// What's blamed when her keel snaps. remains.tests has shifts and top-ups of what's since been
// lost.
import random
import ./crew
import ./design { Design }
import ./grid
import ./screen/player { Player, depths, inquest_screen, inquest_text, why }
import ./shipyard { racked_starter }
import ./voyage {
  breaking_pitch, brush_with, calm, carry_out, change_load, fly, fly_to_end, leak_for, order,
  record, set_altitude, skip_to_the_sea, skip_to_the_wreck, stage, stage_shift, tear,
  ticks_per_minute, with_stopped_engines,
}

fn vented_aft() -> Voyage {
  var voyage = calm()
  stage(edit voyage, :vent, ["B3", "A4", "C4"], 10)
  voyage
}

test "water that was dropped evenly is only blamed for what all the drops did together" {
  var voyage = vented_aft()
  stage(edit voyage, :drop_water, ["D4", "D11"], 5)
  skip_to_the_wreck(edit voyage)
  expect inquest_text(voyage).contains("was settling toward 36.1° tail down.")
  expect why(voyage) == [
    "0:01 You had gas vented 30 times, from 0:01 to 0:30. +36.1°",
    "0:31 You had water dropped 10 times, from 0:31 to 0:40. +1.5°",
  ]
}

const about_the_figures = "Figures show how much less she'd tilt that way without each cause, stopping at level, and needn't add up."

test "a broken keel's inquest says what its figures mean, and a sinking's doesn't" {
  var voyage = vented_aft()
  skip_to_the_wreck(edit voyage)
  expect inquest_screen(voyage).has(about_the_figures)

  var sunk = calm()
  stage(edit sunk, :vent, ["A7", "A8"], 10)
  skip_to_the_sea(edit sunk)
  expect not inquest_text(sunk).contains("needn't add up")
}

test "drops that together helped her have no line" {
  var voyage = vented_aft()
  stage(edit voyage, :drop_water, ["D4", "D4", "D11"], 1)
  skip_to_the_wreck(edit voyage)
  expect inquest_text(voyage).contains("was settling toward 32.2° tail down.")
  expect why(voyage) == ["0:01 You had gas vented 30 times, from 0:01 to 0:30. +32.2°"]
}

test "a lone drop that helped to snap her keel is told in full" {
  var voyage = vented_aft()
  stage(edit voyage, :drop_water, ["D11"], 1)
  skip_to_the_wreck(edit voyage)
  expect inquest_text(voyage).contains("was settling toward 37.4° tail down.")
  expect why(voyage) == [
    "0:01 You had gas vented 30 times, from 0:01 to 0:30. +34.8°",
    "0:31 You had Ada drop 200 kg of water from D11. +2.8°",
  ]
}

test "drops that together helped her, but led to a tear, have a line with no figure" {
  var voyage = vented_aft()
  stage(edit voyage, :drop_water, ["D4", "D4", "D11"], 1)
  tear(edit voyage, "A5", :pressure)
  leak_for(edit voyage, "A5", 10)
  skip_to_the_wreck(edit voyage)
  expect why(voyage)[1..] == [
    "0:31 You had water dropped 3 times, from 0:31 to 0:33.",
    "0:33 └ She rose past 2,000 m, where the gas swells.",
    "0:33 └ Swelling gas tore the cell at A5. +1.1°",
  ]
}

test "a cause without which she'd have hung the other way is blamed for her whole angle" {
  var voyage = calm()
  stage(edit voyage, :drop_water, ["D4"], 5)
  expect voyage.hull.balance.trim() == -147
  stage(edit voyage, :vent, ["B3", "A4", "C4", "A5", "C5"], 10)
  skip_to_the_wreck(edit voyage)
  expect inquest_text(voyage).contains("was settling toward 44.7° tail down.")
  expect why(voyage) == ["0:06 You had gas vented 50 times, from 0:06 to 0:55. +44.7°"]
}

test "a trim and a figure past 90° read as over 90°, and all fits the smallest screen" {
  var voyage = vented_aft()
  stage(edit voyage, :vent, ["A5", "C5", "A6", "A7"], 10)
  stage(edit voyage, :drop_water, ["D11"], 5)
  var player = Player.aboard(voyage, (80, 24))
  expect player.screen().contains("Trim level  → over 90° tail down")

  skip_to_the_wreck(edit voyage)
  expect findings(voyage)[0].harm == :tilted(909)
  rows = inquest_screen(voyage, (80, 24))
  expect rows.has("She cast off level, and was settling toward over 90° tail down.")
  expect rows.join(" ").contains(about_the_figures)
  expect rows.filter(row => row.contains("You had")) == [
    "0:01 You had gas vented 70 times, from 0:01 to 1:10. over 90°",
    "1:11 You had water dropped 5 times, from 1:11 to 1:15. +17.6°",
  ]
}

test "a broken keel is put down to what tipped her that way, and not to a leak at the other end" {
  var voyage = calm()
  tear(edit voyage, "A10", :hail)
  for cell in ["B3", "A4", "C4"] { tear(edit voyage, cell) }
  for _ in 0..2 { _ = voyage.give(order(:drop_water, "D11")) }
  fly_to_end(edit voyage)
  expect voyage.ending == :broke_up and voyage.pitch > 0
  rows = why(voyage)
  expect rows.size == depths(voyage).size and rows[0] == "0:00 Flew into a gale."
  expect rows[1].starts_with("0:00 └ A gust tore the cell at B3. +") and rows[1].ends_with("°")
  expect rows.any(row => row.contains("water dropped 2 times") and row.ends_with("°"))
  expect not rows.any(row => row.contains("A10"))
}

test "drops of water that helped to snap her keel are one cause" {
  var voyage = calm()
  fly(edit voyage, 160 * ticks_per_minute)
  for cell in ["A4", "A5", "A6"] { tear(edit voyage, cell) }
  for _ in 0..5 { carry_out(edit voyage, order(:drop_water, "D11")) }
  fly_to_end(edit voyage)
  expect blames(voyage).count(blame => blame.cause is :orders(:dropping_water, _)) == 1
  expect why(voyage) == [
    "2:40 Flew into a gale.",
    "2:40 └ A gust tore the cell at A4. +16.1°",
    "2:40 └ A gust tore the cell at A5. +12.8°",
    "2:40 └ A gust tore the cell at A6. +9.4°",
    "2:42 You had water dropped 5 times, from 2:42 to 2:46. +20.5°",
    "0:00 The engines were set to cruise. +5.1°",
  ]
}

test "top-ups are judged together for a broken keel, and one that moved no gas isn't counted" {
  var voyage = calm(racked_starter([("B12", 3), ("A11", 4), ("D4", 2), ("D11", 2)]))
  stage(edit voyage, :top_up, ["B12", "B12", "A11"], 1)
  stage(edit voyage, :vent, ["B3", "A4", "C4"], 10)
  stage(edit voyage, :top_up, ["A11"], each(0, 1))
  skip_to_the_wreck(edit voyage)
  expect inquest_text(voyage)
    .contains("was settling toward 37.3° tail down. 550 kg of bottled gas was unused.")
  expect why(voyage).first_items(2) == [
    "0:04 You had gas vented 30 times, from 0:04 to 0:33. +34.8°",
    "0:01 You had a cell topped up 3 times, from 0:01 to 0:03. +6.1°",
  ]
}

test "a broken keel judges all the draining together" {
  var voyage = calm()
  stage(edit voyage, :vent, ["B3", "A4", "C4"], 10)
  stage(edit voyage, :drain, ["E7", "E8", "E8", "E8"], 1)
  skip_to_the_wreck(edit voyage)
  expect why(voyage)[1..] == ["0:31 You had fuel drained 4 times, from 0:31 to 0:34. +2.2°"]
}

// The ship after all of these orders that have work to do, leaving out any for the job `spared`.
fn after_orders(ship: Design, orders: [Order], spared: crew.Job?) -> Voyage {
  var voyage = calm(ship)
  for given in orders {
    if given.job != spared and voyage.has_work(given) {
      stage(edit voyage, given.job, [grid.name_of(given.place)], 1)
    }
  }

  voyage
}

// This goes by a sister ship that never got those orders, and knows nothing of the accounts.
test "a kind of order is blamed for just how much less she'd have hung without it" (seed: u64) {
  var rng = random.new(seed), orders = List<Order>()
  ship = shipyard.any_ship(seed)
  is_aft = rng.below(2) == 0
  for place in ship.places() {
    is_low_end = (grid.column_of(place) < grid.columns / 2) == is_aft
    for _ in 0..rng.below(if is_low_end { 20 } else { 3 }) {
      orders.push(Order { job: :vent, place })
    }

    for _ in 0..rng.below(4) { orders.push(Order { job: :drop_water, place }) }
    for _ in 0..rng.below(3) { orders.push(Order { job: :jettison, place }) }
    for _ in 0..rng.below(4) { orders.push(Order { job: :drain, place }) }
  }

  rng.shuffle(edit orders)
  var voyage = after_orders(ship, orders, none)
  if voyage.hull.balance.trim().abs() < breaking_pitch { return }
  logged = voyage.journal.events.size
  skip_to_the_wreck(edit voyage)

  kinds: List<(crew.Job, Str)> = [
    (:vent, "vent"),
    (:drop_water, "water"),
    (:jettison, "crate"),
    (:drain, "drain"),
  ]
  for (job, word) in kinds {
    sister = after_orders(ship, orders, job)
    tilt =
      voyage.hull.balance.trim().abs() - max(voyage.pitch.sign() * sister.hull.balance.trim(), 0)
    count = logged - sister.journal.events.size
    rows = why(voyage)
    expect rows.count(row => row.contains(word)) == if tilt > 0 { 1 } else { 0 }
    at = rows.find_where(row => row.contains(word)) else continue
    expect findings(voyage)[at].harm == :tilted(tilt)
    expect rows[at].contains(" {count} times") == (count > 1)
  }
}

// Causes that are too small to measure

// Three cells aft lose their gas a kilogram at a time, by vents or by tears.
fn tipped_by_trifles(is_vented: Bool, take ship: Design = Design.starter()) -> Voyage {
  // With her engines stopped, she burns no fuel that could be blamed.
  var voyage = with_stopped_engines(ship)
  hail = brush_with(edit voyage, :hail)
  for cell in ["A4", "C4", "B3"] {
    place = grid.named(cell)
    for _ in 0..740 {
      event = if is_vented {
        record(edit voyage, :vented(:ada, place, 1))
      } else {
        record(edit voyage, :torn(place, :hail), hail)
      }

      change_load(edit voyage, cell, event, load => load.gas -= 1)
    }
  }

  voyage
}

test "vents that are each too small to measure are blamed for what they did together" {
  var voyage = tipped_by_trifles(is_vented: true)
  fly_to_end(edit voyage)
  expect why(voyage) == ["0:00 You had gas vented 2220 times, from 0:00 to 0:00. +34.1°"]
}

test "a keel that's snapped by things too small to measure still has a cause" {
  var voyage = tipped_by_trifles(is_vented: false)
  fly_to_end(edit voyage)
  expect voyage.ending == :broke_up
  expect why(voyage) == ["0:00 Flew into hail.", "0:00 └ Hail tore the cell at B3."]
}

test "if nothing makes a tenth of a degree, the order that turned her hardest stands alone" {
  var voyage = tipped_by_trifles(is_vented: false)
  stage(edit voyage, :drop_water, ["D4", "D4", "D11"], 1)
  skip_to_the_wreck(edit voyage)
  expect why(voyage) == ["0:03 You had Ada drop 200 kg of water from D11."]
}

test "if nothing makes a tenth of a degree, a crate that's gone still isn't blamed" {
  var voyage = tipped_by_trifles(is_vented: false)
  stage_shift(edit voyage, "D10", "D5")
  stage(edit voyage, :jettison, ["D5"], 4)
  skip_to_the_wreck(edit voyage)
  expect why(voyage) == ["0:00 Flew into hail.", "0:00 └ Hail tore the cell at B3."]
}

test "if nothing makes a tenth of a degree, a top-up only counts for the gas that's left" {
  (lost, cause) = each(
    (100, "You had Ada top up the cell at A8 with 200 kg of lift."),
    (199, "Hail tore the cell at B3."),
    (200, "Hail tore the cell at B3."),
  )

  var ship = shipyard.racked_starter([("A8", 0)])
  ship.fit(grid.named("E10"), :rack)
  var voyage = tipped_by_trifles(is_vented: false, ship: ship)
  stage(edit voyage, :top_up, ["A8"], 1)
  for _ in 0..lost {
    tear = record(edit voyage, :torn(grid.named("A8"), :hail), brush_with(edit voyage, :hail))
    change_load(edit voyage, "A8", tear, load => load.gas -= 1)
  }

  skip_to_the_wreck(edit voyage)
  expect why(voyage).last() is some(row) and row.ends_with(cause)
}

test "a keel that only crates that are gone turned is blamed on the loss of one" {
  var ship = Design.drawn(["", "", "", "gggggggggg", "kwwwcwwkef"])
  for (name, steps) in [("E1", 2), ("E8", -3), ("E10", -3)] {
    ship.change_fill(grid.named(name), steps)
  }

  for cell in ship.places_of(:hydrogen) { ship.change_fill(cell, -2) }
  var voyage = with_stopped_engines(ship)
  for _ in 0..5 { stage_shift(edit voyage, "E1", "E8") }
  stage(edit voyage, :jettison, ["E8"], 5)
  set_altitude(edit voyage, 1000)
  skip_to_the_wreck(edit voyage)
  expect why(voyage) == ["0:06 You had Ada throw a crate overboard from E8."]
}

import ./shipyard
import ./balance

// A voyage in clear air all the way, where nothing happens unless a test does it.
fn calm(take ship: Design = Design.starter()) -> Voyage {
  var voyage = Voyage.launch(ship, :maelstrom, 1)
  voyage.legs = List.filled(voyage.legs.size, Weather.clear)
  voyage
}

fn Voyage.fly(edit self, ticks: Int) {
  for _ in 0..ticks { @advance() }
}

fn Voyage.fly_to_end(edit self) {
  while @ending is none { @advance() }
}

test "any ship first flies as forecast" (seed: u64, route: Route) {
  ship = shipyard.any_ship(seed)
  outlook = Forecast.of(ship)
  var voyage = Voyage.launch(ship, route, seed)

  // Until the engines first draw fuel, nothing at all has changed.
  voyage.fly(ticks_per_minute - 1)
  expect (voyage.altitude, voyage.pitch, voyage.airspeed())
    == (outlook.height, outlook.trim, outlook.airspeed)

  // After that, only the fuel has.
  voyage.fly(3 * ticks_per_minute)
  burned = 3 * ship.places_of(:engine).size * Throttle.cruise.burn
  expect voyage.hull.balance.spare_lift() == outlook.balance.spare_lift() + burned
  expect 0 <= voyage.altitude - outlook.height <= 2 * burned
}

test "burning fuel leaves the ship lighter and higher, and still level" {
  var voyage = calm()
  voyage.fly(100 * ticks_per_minute)
  expect voyage.fuel() == 1500 - 400 and voyage.settling_height() == 1466
  expect voyage.altitude > 1450 and voyage.pitch == 0
}

test "a calm crossing ends in a landing, after which nothing moves" {
  var voyage = calm()
  voyage.legs.truncate(2)
  voyage.fly_to_end()
  expect voyage.ending == :landed and voyage.tick / ticks_per_minute == 35
  voyage.fly(10)
  expect voyage.tick / ticks_per_minute == 35
}

test "the fuel lasts as long as forecast, and a ship without any is lost in an hour" {
  var ship = Design.starter()
  for tank in ship.places_of(:fuel) { ship.change_fill(tank, -4) }
  for tank in ship.places_of(:hold) { ship.change_fill(tank, 2) }
  var voyage = calm(ship)
  voyage.fly(Forecast.of(ship).endurance * ticks_per_minute - 1)
  expect voyage.fuel() > 0
  voyage.fly(1)
  expect voyage.fuel() == 0 and voyage.airspeed() == 0
  voyage.fly_to_end()
  expect voyage.ending == :adrift and voyage.tick == (75 + 60) * ticks_per_minute - 1
}

test "full throttle is faster, and burns twice the fuel" {
  var voyage = calm()
  voyage.set_throttle(:full)
  voyage.fly(10 * ticks_per_minute)
  expect voyage.airspeed() == 81 and voyage.fuel() == 1500 - 80
}

// Orders

fn order(job: crew.Job, place: Str) -> Order { Order { job, place: grid.named(place) } }

fn Voyage.load(self, place: Str) -> balance.Load { @hull.loads[grid.named(place)] }

fn Voyage.whereabouts(self) -> Text { @crew.map(hand => grid.name_of(hand.place)).join(" ") }

test "a hand arrives exactly when promised, and their weight goes with them" {
  var voyage = calm()

  // Ada takes one step aft, two ladders and two more steps.
  expect voyage.give(order(:stand, "B4")) == Assignment { who: 0, ticks: 2 * 7 }
  voyage.fly(13)
  expect voyage.whereabouts() == "B5 D7 D8 D8"
  voyage.fly(1)
  expect voyage.whereabouts() == "B4 D7 D8 D8"
  expect voyage.load("B4").crew == 80 and voyage.load("D7").crew == 80
  expect voyage.hull.balance.trim() > 0
}

test "dropping water aft lifts the ship and her tail, and venting aft sinks both" {
  var light = calm(), heavy = calm()
  _ = light.give(order(:drop_water, "D4"))
  _ = heavy.give(order(:vent, "A4"))
  light.fly(100)
  heavy.fly(100)
  expect light.load("D4").water == 800 and light.altitude > 1300 and light.pitch < 0
  expect heavy.load("A4").gas == 675 and heavy.settling_height() < 1216 and heavy.pitch > 0
}

test "an order is refused at once when everyone is busy, until someone is recalled" {
  var voyage = calm()
  for _ in 0..4 { _ = voyage.give(order(:vent, "A4")) }
  expect voyage.give(order(:vent, "A4")) fails Refusal.all_busy
  voyage.recall(2)
  expect voyage.give(order(:vent, "A4")).who == 2
}

test "an order is refused if no walkway leads there, or there's nothing to do" {
  var ship = Design.starter()
  ship.fit(grid.named("A3"), :hydrogen)
  var voyage = calm(ship)
  expect voyage.give(order(:vent, "A3")) fails Refusal.no_safe_route
  expect voyage.give(order(:vent, "D4")) fails Refusal.nothing_to_do
  expect voyage.give(order(:stand, "A1")) fails Refusal.nothing_to_do
}

test "hands who share a tank take no more than it holds" {
  var ship = Design.starter()
  ship.change_fill(grid.named("D4"), -4)
  var voyage = calm(ship)
  for _ in 0..4 { _ = voyage.give(order(:drop_water, "D4")) }
  voyage.fly(40)
  expect voyage.load("D4").water == 0 and voyage.crew.all(hand => hand.task is none)
  expect voyage.journal.events.count(event => event.what is :dropped_water(_, _, _)) == 1
}

// The helpers that stage a voyage, and then the tests of how she flies. The helpers are here since
// only this module's tests can reach inside a Voyage, and any other tests can import them.
// shipyard.tests has ships, captain.tests has captains, and screen/player.tests reads the screen.
import ./shipyard

// Voyages to start from

// A voyage in clear air all the way, where nothing happens unless a test does it.
pub fn calm(take ship: Design = Design.starter(), route: Route = :maelstrom) -> Voyage {
  var voyage = Voyage.launch(ship, route, 1)
  voyage.legs = List.filled(voyage.legs.size, Weather.clear)
  voyage
}

// She burns no fuel, so her weight only changes if a test changes it.
pub fn with_stopped_engines(take ship: Design = Design.starter()) -> Voyage {
  var voyage = calm(ship)
  stall_engines(edit voyage)
  voyage
}

// The starter ship, with this much ice in each of these places.
pub fn iced(patches: [(Str, Size)]) -> Voyage {
  var voyage = calm()
  icing = begin_icing(edit voyage)
  for (cell, weight) in patches { glaze(edit voyage, cell, icing, weight) }
  voyage
}

pub fn in_weather(weather: Weather, seed: u64, take ship: Design = Design.starter()) -> Voyage {
  var voyage = Voyage.launch(ship, :banks, seed)
  voyage.weather_event = voyage.record(:entered(weather))
  voyage.legs = List.filled(voyage.legs.size, weather)
  voyage
}

// She's saved, and opened again.
pub fn reopened(voyage: Voyage) -> Voyage {
  bytes.try_decode<Voyage>(bytes.encode(voyage)) else panic("it was refused")
}

// Flying on

pub fn fly(edit voyage: Voyage, ticks: Int) {
  for _ in 0..ticks { voyage.advance() }
}

// Flies a quarter of a minute at each of these settings.
pub fn fly_at(edit voyage: Voyage, settings: [Throttle]) {
  for throttle in settings {
    voyage.set_throttle(throttle)
    voyage.advance()
  }
}

// Burns a quarter minute's fuel as if in this weather and at this pitch, and leaves her level in
// clear air. Nothing else happens.
pub fn burn_a_quarter_in(edit voyage: Voyage, weather: Weather, pitch: Int) {
  voyage.weather_event = brush_with(edit voyage, weather)
  voyage.legs[voyage.leg()] = weather
  voyage.pitch = pitch
  voyage.tick += 1
  voyage.burn_fuel()
  voyage.legs[voyage.leg()] = :clear
  voyage.pitch = 0
}

pub fn fly_to_end(edit voyage: Voyage) {
  while voyage.ending is none { voyage.advance() }
}

pub fn finish_work(edit voyage: Voyage) {
  while voyage.ending is none and voyage.crew.any(hand => hand.task is not none) {
    voyage.advance()
  }
}

// Skips to the tick in which she swings past 30°.
pub fn skip_to_the_wreck(edit voyage: Voyage) {
  voyage.pitch = voyage.hull.balance.trim().sign() * (breaking_pitch - 1)
  voyage.advance()
  expect voyage.ending == :broke_up
}

// Skips to the tick in which she meets the sea.
pub fn skip_to_the_sea(edit voyage: Voyage) {
  voyage.altitude = 1
  voyage.advance()
  expect voyage.ending == :ditched
}

// Giving orders

pub fn order(job: Job, place: Str) -> Order { Order { job, place: grid.named(place) } }

pub fn shift(from: Str, to: Str) -> Order {
  Order { ..order(:fetch_crate, from), destination: grid.named(to) }
}

// Gives an order, and flies until it has been carried out.
pub fn carry_out(edit voyage: Voyage, order: Order) {
  who = voyage.give(order).who
  while voyage.ending is none and voyage.crew[who].task is not none { voyage.advance() }
}

// Does this job so many times at each place, a minute apart. Nobody walks, and no fuel is burned.
pub fn stage(edit voyage: Voyage, job: Job, places: [Str], times: Int) {
  for place in places {
    for _ in 0..times {
      voyage.tick += ticks_per_minute
      voyage.finish(0, order(job, place))
    }
  }
}

// Has a crate carried along its deck toward `to`, and put down at `stop`. Nobody walks.
pub fn stage_shift(edit voyage: Voyage, from: Str, to: Str, stop: Str? = none) {
  voyage.tick += ticks_per_minute
  voyage.finish(0, shift(from, to))
  event = voyage.crew[0].task.take()?.carrying else panic("no crate was picked up")
  var at = grid.named(from)
  end = grid.named(stop else to)
  while at != end {
    next = at + (end - at).sign()
    voyage.move_crate(at, next, event)
    at = next
  }
}

// Doing her harm

// The event of a brief brush with this weather, to be the cause of what a test stages.
pub fn brush_with(edit voyage: Voyage, weather: Weather) -> EventId {
  if voyage.journal.events.find_where(event => event.what == :entered(weather)) is some(id) {
    return id
  }

  event = voyage.record(:entered(weather))
  _ = voyage.record(:entered(:clear))
  event
}

pub fn drag_into_the_sea(edit voyage: Voyage) {
  event = voyage.record(:downdraft(2000), brush_with(edit voyage, :gale))
  voyage.downdraft = Downdraft { event, depth: 2000, ends: 9999 }
}

// What tears it has a true cause in the log, which for pressure is a climb of its own.
pub fn tear(edit voyage: Voyage, cell: Str, by: Tear = :gust) {
  cause = match by {
    :gust => brush_with(edit voyage, :gale)
    :hail => brush_with(edit voyage, :hail)
    :lightning => brush_with(edit voyage, :thunder)
    :pressure => voyage.record(:rose_too_high, voyage.greatest_lightening())
  }

  voyage.tear_one_of([grid.named(cell)], by, cause)
}

// Lets a torn cell leak for so many ticks, while nothing else happens.
pub fn leak_for(edit voyage: Voyage, cell: Str, ticks: Int) {
  for _ in 0..ticks { voyage.leak_gas(grid.named(cell)) }
}

// A gust has torn this cell, and it has this much gas left.
pub fn leak_down_to(edit voyage: Voyage, cell: Str, gas: Size) {
  tear(edit voyage, cell)
  leak = voyage.damage[grid.named(cell)].leak else panic("it isn't torn")
  voyage.hull.change(grid.named(cell), leak.event, load => load.gas = gas)
}

pub fn leak_empty(edit voyage: Voyage, cell: Str) {
  tear(edit voyage, cell)
  while load(voyage, cell).gas > 0 { voyage.leak_gas(grid.named(cell)) }
}

pub fn begin_icing(edit voyage: Voyage) -> EventId {
  voyage.record(:icing_began, brush_with(edit voyage, :fog))
}

// Ice only forms in fog, so this takes a calm voyage into some for a moment.
pub fn glaze(edit voyage: Voyage, place: Str, icing: EventId, weight: Size) {
  voyage.weather_event = brush_with(edit voyage, :fog)
  voyage.legs[voyage.leg()] = :fog
  voyage.add_ice(grid.named(place), icing, weight)
  voyage.legs[voyage.leg()] = :clear
}

pub fn stall(edit voyage: Voyage, name: Str) {
  engine = grid.named(name)
  icing = voyage.icing_event else begin_icing(edit voyage)
  voyage.icing_event = icing
  voyage.damage[engine].stall = voyage.record(:stalled(engine), icing)
}

pub fn stall_engines(edit voyage: Voyage) {
  for engine in voyage.design.places_of(:engine) { stall(edit voyage, grid.name_of(engine)) }
}

pub fn set_alight(edit voyage: Voyage, place: Str) {
  voyage.ignite(grid.named(place), :lightning, brush_with(edit voyage, :thunder))
}

pub fn overheat(edit voyage: Voyage, engine: Str) {
  voyage.ignite(grid.named(engine), :overheating, voyage.throttle_event)
}

// A fire here that has already burned for so many ticks.
pub fn burning_for(edit voyage: Voyage, name: Str, ticks: Size) {
  set_alight(edit voyage, name)
  if edit voyage.damage[grid.named(name)].fire is some(fire) { fire.age = ticks }
}

// A fire that runs along this path, and is put out behind it, so that only its end is blamed.
pub fn run_fire_along(edit voyage: Voyage, path: [Place]) {
  voyage.ignite(path[0], :lightning, brush_with(edit voyage, :thunder))
  for at in 1..path.size {
    fire = voyage.damage[path[at - 1]].fire.take() else panic("it's not alight")
    voyage.ignite(path[at], :spread_from(path[at - 1]), fire.event)
  }
}

// Skips to the end of a fire here, which lightning starts if there isn't one.
pub fn burn_away(edit voyage: Voyage, name: Str) {
  place = grid.named(name)
  if voyage.damage[place].fire is none { set_alight(edit voyage, name) }
  part = voyage.design.part_at(place) else panic("there's no part")
  voyage.burn_out(place, part, voyage.damage[place].fire else panic("it can't burn"))
}

pub fn quench_fires(edit voyage: Voyage) {
  for edit damage in voyage.damage { damage.fire = none }
}

// Changing her by hand

// Moves the clock on, while nothing happens.
pub fn skip_ticks(edit voyage: Voyage, ticks: Size) { voyage.tick += ticks }

pub fn set_altitude(edit voyage: Voyage, meters: Int) { voyage.altitude = meters }

// Adds so many legs of clear air to the crossing.
pub fn lengthen(edit voyage: Voyage, legs: Size) { voyage.legs.grow_by(legs, :clear) }

// Gives her other luck from here on.
pub fn reseed(edit voyage: Voyage, seed: u64) { voyage.rng = random.new(seed) }

pub fn record(edit voyage: Voyage, what: Happening, cause: EventId? = none) -> EventId {
  voyage.record(what, cause)
}

pub fn change_load(edit voyage: Voyage, place: Str, cause: EventId, update: fn(edit Load)) {
  voyage.hull.change(grid.named(place), cause, update)
}

// Looking at her

pub fn load(voyage: Voyage, place: Str) -> Load { voyage.hull.loads[grid.named(place)] }

pub fn ice(voyage: Voyage) -> Int { voyage.hull.total(load => load.ice) }

pub fn whereabouts(voyage: Voyage) -> Text {
  voyage.crew.map(hand => grid.name_of(hand.place)).join(" ")
}

pub fn story(voyage: Voyage) -> List<Text> {
  voyage.journal.events.map(event => event.what.sentence())
}

// The last event that this is true of, then its cause, and so on.
pub fn chain_to(voyage: Voyage, is_wanted: fn(Happening) -> Bool) -> List<Text> {
  last = voyage.journal.events.find_last_where(event => is_wanted(event.what)) else return []
  voyage.journal.chain(last).map(id => voyage.journal.events[id].what.sentence())
}

// How she flies

test "any ship first flies as forecast" (seed: u64, route: Route) {
  ship = shipyard.any_ship(seed)
  outlook = Forecast.of(ship)
  var voyage = Voyage.launch(ship, route, seed)

  // Until the engines first draw fuel, nothing at all has changed.
  fly(edit voyage, ticks_per_minute - 1)
  expect (voyage.altitude, voyage.pitch, voyage.airspeed())
    == (outlook.height, outlook.trim, outlook.airspeed)

  // After that, only the fuel has.
  fly(edit voyage, 3 * ticks_per_minute)
  burned = 3 * ship.places_of(:engine).size * Throttle.cruise.burn
  expect voyage.hull.balance.spare_lift() == outlook.balance.spare_lift() + burned
  expect 0 <= voyage.altitude - outlook.height <= 2 * burned
}

test "burning fuel leaves the ship lighter and higher, and still level" {
  var voyage = calm()
  fly(edit voyage, 100 * ticks_per_minute)
  expect voyage.fuel() == 1500 - 400 and voyage.settling_height() == 1466
  expect voyage.altitude > 1450 and voyage.pitch == 0
}

test "a calm crossing ends in a landing, after which nothing moves" {
  var voyage = calm()
  voyage.legs.truncate(2)
  fly_to_end(edit voyage)
  expect voyage.ending == :landed and voyage.tick / ticks_per_minute == 35
  fly(edit voyage, 10)
  expect voyage.tick / ticks_per_minute == 35
}

test "the fuel lasts as long as forecast, and a ship without any is lost in an hour" {
  var ship = Design.starter()
  for tank in ship.places_of(:fuel) { ship.change_fill(tank, -4) }
  for tank in ship.places_of(:hold) { ship.change_fill(tank, 2) }
  var voyage = calm(ship)
  fly(edit voyage, Forecast.of(ship).endurance * ticks_per_minute - 1)
  expect voyage.fuel() > 0
  fly(edit voyage, 1)
  expect voyage.fuel() == 0 and voyage.airspeed() == 0
  fly_to_end(edit voyage)
  expect voyage.ending == :adrift and voyage.tick == (75 + 60) * ticks_per_minute - 1
}

test "full throttle is faster, and burns twice the fuel" {
  var voyage = calm()
  voyage.set_throttle(:full)
  fly(edit voyage, 10 * ticks_per_minute)
  expect voyage.airspeed() == 81 and voyage.fuel() == 1500 - 80
}

test "a saved voyage whose crew, ice or causes don't agree with the rest of it is refused" {
  var voyage = in_weather(:fog, 1)
  fly(edit voyage, 20)
  expect bytes.try_decode<Voyage>(bytes.encode(voyage)) is not none
  match each(0..6) {
    0 => voyage.crew[0].place = grid.named("B4")
    1 => voyage.glazes[0].weight += 1
    2 => voyage.damage[grid.named("E6")].stall = launch_event
    3 => voyage.unpaid.push(Quarter { ..voyage.this_quarter(), setting: launch_event })
    4 => voyage.hull.change(grid.named("A7"), launch_event, load => load.gas += 1)
    else => voyage.damage.clear()
  }

  expect bytes.try_decode<Voyage>(bytes.encode(voyage)) is none
}

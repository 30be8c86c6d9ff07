// The helpers that stage a voyage, and then the tests of how she flies. The helpers are here since
// only this module's tests can reach inside a Voyage, and any other tests can import them.
// shipyard.tests has ships, captain.tests has captains, and screen/player.tests reads the screen.
import ./company { Pay }
import ./shipyard
import ./balance
import ./screen/player { Player }

// Voyages to start from

// A voyage in clear air all the way, where nothing happens unless a test does it.
pub fn calm(take ship: Design = Design.starter(), route: Route = :maelstrom) -> Voyage {
  var voyage = Voyage.launch(ship, route, 1)
  voyage.legs = List.filled(voyage.legs.size, Weather.clear)
  voyage
}

// She burns no fuel, so her weight only changes if a test changes it.
pub fn with_stopped_engines(take ship: Design = Design.starter()) -> Voyage {
  var voyage = calm(ship)
  stall_engines(edit voyage)
  voyage
}

pub fn iced(patches: [(Str, Size)]) -> Voyage {
  var voyage = calm()
  icing = begin_icing(edit voyage)
  for (cell, weight) in patches { glaze(edit voyage, cell, icing, weight) }
  voyage
}

pub fn in_weather(weather: Weather, seed: u64, take ship: Design = Design.starter()) -> Voyage {
  var voyage = Voyage.launch(ship, :banks, seed)
  voyage.weather_event = voyage.record(:entered(weather))
  voyage.legs = List.filled(voyage.legs.size, weather)
  voyage
}

pub fn reopened(voyage: Voyage) -> Voyage {
  bytes.try_decode<Voyage>(bytes.encode(voyage)) else panic("it was refused")
}

// Flying on

pub fn fly(edit voyage: Voyage, ticks: Int) {
  for _ in 0..ticks { voyage.advance() }
}

// Flies a quarter of a minute at each of these settings.
pub fn fly_at(edit voyage: Voyage, settings: [Throttle]) {
  for throttle in settings {
    voyage.set_throttle(throttle)
    voyage.advance()
  }
}

// Burns a quarter minute's fuel as if in this weather and at this pitch, and leaves her level in
// clear air. Nothing else happens.
pub fn burn_a_quarter_in(edit voyage: Voyage, weather: Weather, pitch: Int) {
  voyage.weather_event = brush_with(edit voyage, weather)
  voyage.legs[voyage.leg()] = weather
  voyage.pitch = pitch
  voyage.tick += 1
  voyage.burn_fuel()
  voyage.legs[voyage.leg()] = :clear
  voyage.pitch = 0
}

pub fn fly_to_end(edit voyage: Voyage) {
  while voyage.ending is none { voyage.advance() }
}

pub fn finish_work(edit voyage: Voyage) {
  while voyage.ending is none and voyage.crew.any(hand => hand.task is not none) {
    voyage.advance()
  }
}

// Skips to the tick in which she swings past 30°.
pub fn skip_to_the_wreck(edit voyage: Voyage) {
  voyage.pitch = voyage.hull.balance.trim().sign() * (breaking_pitch - 1)
  voyage.advance()
  expect voyage.ending == :broke_up
}

// Skips to the tick in which she meets the sea.
pub fn skip_to_the_sea(edit voyage: Voyage) {
  voyage.altitude = 1
  voyage.advance()
  expect voyage.ending == :ditched
}

// Giving orders

pub fn order(job: crew.Job, place: Str) -> Order { Order { job, place: grid.named(place) } }

pub fn shift(from: Str, to: Str) -> Order {
  Order { ..order(:fetch_crate, from), destination: grid.named(to) }
}

// Gives an order, and flies until it has been carried out.
pub fn carry_out(edit voyage: Voyage, order: Order) {
  who = voyage.give(order).who
  while voyage.ending is none and voyage.crew[who].task is not none { voyage.advance() }
}

// Does this job so many times at each place, a minute apart. Nobody walks, and no fuel is burned.
pub fn stage(edit voyage: Voyage, job: crew.Job, places: [Str], times: Int) {
  for place in places {
    for _ in 0..times {
      voyage.tick += ticks_per_minute
      voyage.finish(0, order(job, place))
    }
  }
}

// Has a crate carried along its deck toward `to`, and put down at `stop`. Nobody walks.
pub fn stage_shift(edit voyage: Voyage, from: Str, to: Str, stop: Str? = none) {
  voyage.tick += ticks_per_minute
  voyage.finish(0, shift(from, to))
  event = voyage.crew[0].task.take()?.carrying else panic("no crate was picked up")
  var at = grid.named(from)
  end = grid.named(stop else to)
  while at != end {
    next = at + (end - at).sign()
    voyage.move_crate(at, next, event)
    at = next
  }
}

// Doing her harm

// The event of a brief brush with this weather, to be the cause of what a test stages.
pub fn brush_with(edit voyage: Voyage, weather: Weather) -> EventId {
  if voyage.journal.events.find_where(event => event.what == :entered(weather)) is some(id) {
    return id
  }

  event = voyage.record(:entered(weather))
  _ = voyage.record(:entered(:clear))
  event
}

pub fn drag_into_the_sea(edit voyage: Voyage) {
  event = voyage.record(:downdraft(2000), brush_with(edit voyage, :gale))
  voyage.downdraft = Downdraft { event, depth: 2000, ends: 9999 }
}

// What tears it has a true cause in the log, which for pressure is a climb of its own.
pub fn tear(edit voyage: Voyage, cell: Str, by: Tear = :gust) {
  cause = match by {
    :gust => brush_with(edit voyage, :gale)
    :hail => brush_with(edit voyage, :hail)
    :lightning => brush_with(edit voyage, :thunder)
    :pressure => voyage.record(:rose_too_high, voyage.greatest_lightening())
  }

  voyage.tear_one_of([grid.named(cell)], by, cause)
}

// Lets a torn cell leak for so many ticks, while nothing else happens.
pub fn leak_for(edit voyage: Voyage, cell: Str, ticks: Int) {
  for _ in 0..ticks { voyage.leak_gas(grid.named(cell)) }
}

// A gust has torn this cell, and it has this much gas left.
pub fn leak_down_to(edit voyage: Voyage, cell: Str, gas: Size) {
  tear(edit voyage, cell)
  leak = voyage.damage[grid.named(cell)].leak else panic("it isn't torn")
  voyage.hull.change(grid.named(cell), leak.event, load => load.gas = gas)
}

pub fn leak_empty(edit voyage: Voyage, cell: Str) {
  tear(edit voyage, cell)
  while load(voyage, cell).gas > 0 { voyage.leak_gas(grid.named(cell)) }
}

pub fn begin_icing(edit voyage: Voyage) -> EventId {
  voyage.record(:icing_began, brush_with(edit voyage, :fog))
}

// Ice only forms in fog, so this takes a calm voyage into some for a moment.
pub fn glaze(edit voyage: Voyage, place: Str, icing: EventId, weight: Size) {
  voyage.weather_event = brush_with(edit voyage, :fog)
  voyage.legs[voyage.leg()] = :fog
  voyage.add_ice(grid.named(place), icing, weight)
  voyage.legs[voyage.leg()] = :clear
}

pub fn stall(edit voyage: Voyage, name: Str) {
  engine = grid.named(name)
  icing = voyage.icing_event else begin_icing(edit voyage)
  voyage.icing_event = icing
  voyage.damage[engine].stall = voyage.record(:stalled(engine), icing)
}

pub fn stall_engines(edit voyage: Voyage) {
  for engine in voyage.design.places_of(:engine) { stall(edit voyage, grid.name_of(engine)) }
}

pub fn set_alight(edit voyage: Voyage, place: Str) {
  voyage.ignite(grid.named(place), :lightning, brush_with(edit voyage, :thunder))
}

pub fn overheat(edit voyage: Voyage, engine: Str) {
  voyage.ignite(grid.named(engine), :overheating, voyage.throttle_event)
}

pub fn burning_for(edit voyage: Voyage, name: Str, ticks: Size) {
  set_alight(edit voyage, name)
  if edit voyage.damage[grid.named(name)].fire is some(fire) { fire.age = ticks }
}

// A fire that runs along this path, and is put out behind it, so that only its end is blamed.
pub fn run_fire_along(edit voyage: Voyage, path: [Place]) {
  voyage.ignite(path[0], :lightning, brush_with(edit voyage, :thunder))
  for at in 1..path.size {
    fire = voyage.damage[path[at - 1]].fire.take() else panic("it's not alight")
    voyage.ignite(path[at], :spread_from(path[at - 1]), fire.event)
  }
}

// Skips to the end of a fire here, which lightning starts if there isn't one.
pub fn burn_away(edit voyage: Voyage, name: Str) {
  place = grid.named(name)
  if voyage.damage[place].fire is none { set_alight(edit voyage, name) }
  part = voyage.design.part_at(place) else panic("there's no part")
  voyage.burn_out(place, part, voyage.damage[place].fire else panic("it can't burn"))
}

pub fn quench_fires(edit voyage: Voyage) {
  for edit damage in voyage.damage { damage.fire = none }
}

// Changing her by hand

// Moves the clock on, while nothing happens.
pub fn skip_ticks(edit voyage: Voyage, ticks: Size) { voyage.tick += ticks }

pub fn set_altitude(edit voyage: Voyage, meters: Int) { voyage.altitude = meters }

// Adds so many legs of clear air to the crossing.
pub fn lengthen(edit voyage: Voyage, legs: Size) { voyage.legs.grow_by(legs, :clear) }

// Gives her other luck from here on.
pub fn reseed(edit voyage: Voyage, seed: u64) { voyage.rng = random.new(seed) }

pub fn record(edit voyage: Voyage, what: Happening, cause: EventId? = none) -> EventId {
  voyage.record(what, cause)
}

pub fn change_load(edit voyage: Voyage, place: Str, cause: EventId, update: fn(edit Load)) {
  voyage.hull.change(grid.named(place), cause, update)
}

// Looking at her

pub fn load(voyage: Voyage, place: Str) -> balance.Load { voyage.hull.loads[grid.named(place)] }

pub fn ice(voyage: Voyage) -> Int { voyage.hull.total(load => load.ice) }

pub fn whereabouts(voyage: Voyage) -> Text {
  voyage.crew.map(hand => grid.name_of(hand.place)).join(" ")
}

pub fn story(voyage: Voyage) -> List<Text> {
  voyage.journal.events.map(event => event.what.sentence())
}

// The last event that this is true of, then its cause, and so on.
pub fn chain_to(voyage: Voyage, is_wanted: fn(Happening) -> Bool) -> List<Text> {
  last = voyage.journal.events.find_last_where(event => is_wanted(event.what)) else return []
  voyage.journal.chain(last).map(id => voyage.journal.events[id].what.sentence())
}

// How she flies

test "any ship first flies as forecast" (seed: u64, route: Route) {
  ship = shipyard.any_ship(seed)
  outlook = Forecast.of(ship)
  var voyage = Voyage.launch(ship, route, seed)

  // Until the engines first draw fuel, nothing at all has changed.
  fly(edit voyage, ticks_per_minute - 1)
  expect (voyage.altitude, voyage.pitch, voyage.airspeed())
    == (outlook.height, outlook.trim, outlook.airspeed)

  // After that, only the fuel has.
  fly(edit voyage, 3 * ticks_per_minute)
  burned = 3 * ship.places_of(:engine).size * Throttle.cruise.burn
  expect voyage.hull.balance.spare_lift() == outlook.balance.spare_lift() + burned
  expect 0 <= voyage.altitude - outlook.height <= 2 * burned
}

test "burning fuel leaves the ship lighter and higher, and still level" {
  var voyage = calm()
  fly(edit voyage, 100 * ticks_per_minute)
  expect voyage.fuel() == 1500 - 400 and voyage.settling_height() == 1466
  expect voyage.altitude > 1450 and voyage.pitch == 0
}

test "a calm crossing ends in a landing, after which nothing moves" {
  var voyage = calm()
  voyage.legs.truncate(2)
  fly_to_end(edit voyage)
  expect voyage.ending == :landed and voyage.tick / ticks_per_minute == 35
  fly(edit voyage, 10)
  expect voyage.tick / ticks_per_minute == 35
}

test "the fuel lasts as long as forecast, and a ship without any is lost in an hour" {
  var ship = Design.starter()
  for tank in ship.places_of(:fuel) { ship.change_fill(tank, -4) }
  for tank in ship.places_of(:hold) { ship.change_fill(tank, 2) }
  var voyage = calm(ship)
  fly(edit voyage, Forecast.of(ship).endurance * ticks_per_minute - 1)
  expect voyage.fuel() > 0
  fly(edit voyage, 1)
  expect voyage.fuel() == 0 and voyage.airspeed() == 0
  fly_to_end(edit voyage)
  expect voyage.ending == :adrift and voyage.tick == (75 + 60) * ticks_per_minute - 1
}

test "full throttle is faster, and burns twice the fuel" {
  var voyage = calm()
  voyage.set_throttle(:full)
  fly(edit voyage, 10 * ticks_per_minute)
  expect voyage.airspeed() == 81 and voyage.fuel() == 1500 - 80
}

// Orders

test "a hand arrives exactly when promised, and their weight goes with them" {
  var voyage = calm()

  // Ada takes one step aft, two ladders and two more steps.
  expect voyage.give(order(:stand, "B4")) == Assignment { who: 0, ticks: 2 * 7 }
  fly(edit voyage, 13)
  expect whereabouts(voyage) == "B5 D7 D8 D8"
  fly(edit voyage, 1)
  expect whereabouts(voyage) == "B4 D7 D8 D8"
  expect load(voyage, "B4").crew == 80 and load(voyage, "D7").crew == 80
  expect voyage.hull.balance.trim() > 0
}

test "dropping water aft lifts the ship and her tail, and venting aft sinks both" {
  var light = calm(), heavy = calm()
  _ = light.give(order(:drop_water, "D4"))
  _ = heavy.give(order(:vent, "A4"))
  fly(edit light, 100)
  fly(edit heavy, 100)
  expect load(light, "D4").water == 800 and light.altitude > 1300 and light.pitch < 0
  expect load(heavy, "A4").gas == 675 and heavy.settling_height() < 1216 and heavy.pitch > 0
}

test "an order is refused at once when everyone is busy, until someone is recalled" {
  var voyage = calm()
  for _ in 0..4 { _ = voyage.give(order(:vent, "A4")) }
  expect voyage.give(order(:vent, "A4")) fails Refusal.all_busy
  voyage.recall(2)
  expect voyage.give(order(:vent, "A4")).who == 2
}

test "an order is refused if no walkway leads there, or there's nothing to do" {
  var ship = Design.starter()
  ship.fit(grid.named("A3"), :hydrogen)
  var voyage = calm(ship)
  expect voyage.give(order(:vent, "A3")) fails Refusal.no_safe_route
  expect voyage.give(order(:vent, "D4")) fails Refusal.nothing_to_do
  expect voyage.give(order(:stand, "A1")) fails Refusal.nothing_to_do
}

test "hands who share a tank take no more than it holds" {
  var ship = Design.starter()
  ship.change_fill(grid.named("D4"), -4)
  var voyage = calm(ship)
  for _ in 0..4 { _ = voyage.give(order(:drop_water, "D4")) }
  fly(edit voyage, 40)
  expect load(voyage, "D4").water == 0 and voyage.crew.all(hand => hand.task is none)
  expect voyage.journal.events.count(event => event.what is :dropped_water(_, _, _)) == 1
}

// Leaks and downdrafts

test "a torn cell aft sinks the tail, until it's empty" {
  var voyage = calm()
  tear(edit voyage, "B3")
  fly(edit voyage, 250)
  expect load(voyage, "B3").gas == 0 and voyage.damage[grid.named("B3")].leak is none
  expect voyage.pitch > 100 and voyage.altitude < 800
  expect story(voyage).last() == "The cell at B3 has no gas left."
}

test "a patch stops the leak, and the gas that was lost stays lost" {
  var voyage = calm()
  tear(edit voyage, "C7")
  picked = voyage.give(order(:patch, "C7"))
  fly(edit voyage, 100)
  expect load(voyage, "C7").gas
    == 750 - Tear.gust.rate * (picked.ticks + Person.ada.ticks_for(:patch))
  expect chain_to(voyage, what => what is :patched(_, _))[1] == "A gust tore the cell at C7."
}

test "hail only tears cells that are open to the sky" (seed: u64) {
  var voyage = in_weather(:hail, seed)
  fly(edit voyage, 150)
  for event in voyage.journal.events {
    if event.what is :torn(place, _) {
      expect grid.name_of(place) is "B3" | "B12" or grid.deck_of(place) == 0
    }
  }
}

test "a downdraft pulls the ship down for a while, and leaves her balance alone" {
  var voyage = calm()
  voyage.weather_event = brush_with(edit voyage, :gale)
  voyage.start_downdraft()
  expect voyage.hull.balance.float_height() == 1133 and voyage.settling_height() < 1000
  fly(edit voyage, 40)
  expect voyage.altitude < 1050
  fly(edit voyage, 40)
  expect voyage.downdraft is none
}

// Ice

test "ice weighs the ship down, mostly by the bow" {
  var voyage = in_weather(:fog, 1)
  fly(edit voyage, 80)
  expect ice(voyage) == 80 * 11 and voyage.settling_height() < 650 and voyage.pitch < -20
}

test "ice melts in clear air, and in fog that's low enough" {
  var clearing = in_weather(:fog, 1)
  fly(edit clearing, 20)
  var low = copy clearing
  low.altitude = freezing_height - 100
  fly(edit low, 10)
  expect ice(low) == 20 * 11 - 10 * melting_rate

  clearing.legs = List.filled(clearing.legs.size, Weather.clear)
  fly(edit clearing, 110)
  expect ice(clearing) == 0 and clearing.glazes.is_empty()
}

test "chipping clears three columns, and credits the fog that left each part of the ice" {
  var voyage = calm()
  first = begin_icing(edit voyage)
  second = begin_icing(edit voyage)
  glaze(edit voyage, "A10", first, 50)
  glaze(edit voyage, "A11", second, 60)
  glaze(edit voyage, "B12", first, 70)
  glaze(edit voyage, "A9", second, 80)
  expect voyage.chip_ice(grid.named("A11")) == 180
  expect voyage.hull.account_of(first).weight == 0 and voyage.hull.account_of(second).weight == 80
}

test "a stalled engine gives no speed and burns no fuel until it's mended" {
  var voyage = calm()
  stall(edit voyage, "E6")
  fly(edit voyage, 4)
  expect voyage.airspeed() == 45 and voyage.fuel() == 1498
  _ = voyage.give(order(:mend, "E6"))
  fly(edit voyage, 40)
  expect voyage.running_engines().size == 2
}

// Fire

test "a fire that's left alone spreads and destroys cells, and each loss goes back to the spark" {
  var voyage = calm()
  set_alight(edit voyage, "A7")
  fly(edit voyage, 160)
  expect load(voyage, "A7") == Load { frame: 140 }
  chain = chain_to(voyage, what => what is :burnt_out(_, _))
  expect chain.size > 3 and chain[1].starts_with("Fire spread")
  expect chain[chain.size - 2] == "Lightning set fire to the gas cell at A7."
}

test "a fire that's put out in time only costs the gas that it burned" {
  var voyage = calm()
  set_alight(edit voyage, "A7")
  ticks = voyage.give(order(:fight_fire, "A7")).ticks + Person.ada.ticks_for(:fight_fire)
  fly(edit voyage, 200)
  expect voyage.damage.all(damage => damage == Damage {})
    and load(voyage, "A7").gas == 750 - burning_rate * ticks
}

test "helium and water don't burn" {
  var ship = Design.starter()
  ship.fit(grid.named("A7"), :helium)
  var voyage = calm(ship)
  set_alight(edit voyage, "A7")
  set_alight(edit voyage, "D4")
  expect voyage.damage.all(damage => damage.fire is none)
}

test "the crew go the long way round a fire, and are refused when both ways are blocked" {
  var voyage = calm()
  set_alight(edit voyage, "C6")
  expect voyage.give(order(:stand, "B5")) == Assignment { who: 0, ticks: 2 * 10 }
  set_alight(edit voyage, "C9")
  expect voyage.give(order(:stand, "B5")) fails Refusal.no_safe_route
}

test "a hand who's cut off says so at once, and one who's already aloft takes over" {
  var voyage = calm()
  voyage.move_hand(3, grid.named("B11"))
  expect voyage.give(order(:stand, "B5")).who == 0
  set_alight(edit voyage, "C6")
  set_alight(edit voyage, "C9")
  fly(edit voyage, 1)
  expect chain_to(voyage, what => what is :took_over(_, _)).first_items(3) == [
    "Dov will go to B5 instead.",
    "Ada was cut off, and couldn't go to B5.",
    "Lightning set fire to the walkway at C6.",
  ]
}

test "hands jump out of a burning cabin, and bail out if they're trapped in it" {
  var voyage = calm()
  set_alight(edit voyage, "D7")
  fly(edit voyage, 1)
  expect whereabouts(voyage) == "D6 D6 D8 D8"

  var trapped = calm()
  for place in ["D8", "D7", "D9"] { set_alight(edit trapped, place) }
  fly(edit trapped, 120)
  expect not trapped.crew.any(hand => hand.person is :cleo | :dov) and load(trapped, "D8").crew == 0
}

test "engines that are kept at full throttle catch fire" {
  var voyage = calm()
  voyage.set_throttle(:full)
  while voyage.ending is none and voyage.running_engines().size == 2 { voyage.advance() }
  expect chain_to(voyage, what => what is :caught_fire(_, :engine, _))[1]
    == "The engines were set to full."
}

// Cargo

test "a crate's weight travels with its carrier, and ends up tipping the ship" {
  var voyage = calm()
  _ = voyage.give(shift("D5", "D10"))
  fly(edit voyage, 2 * 2 + 4 + 3 * 2)
  expect load(voyage, "D5").cargo == 300 and load(voyage, "D8").cargo == 150
  expect voyage.loose_crates(grid.named("D8")) == 0
  fly(edit voyage, 30)
  expect load(voyage, "D10").cargo == 600 and voyage.crates_aboard() == 6 and voyage.pitch < -20
}

test "a crate that's put down on the way can be picked up again" {
  var voyage = calm()
  _ = voyage.give(shift("D5", "D10"))
  fly(edit voyage, 2 * 2 + 4 + 2)
  voyage.recall(0)
  expect voyage.loose_crates(grid.named("D6")) == 1
  _ = voyage.give(order(:jettison, "D6"))
  fly(edit voyage, 6)
  expect voyage.crates_aboard() == 5 and load(voyage, "D6").cargo == 0
}

test "nobody is sent for a crate if the way on to its hold is on fire" {
  var voyage = calm()
  set_alight(edit voyage, "D9")
  expect voyage.give(shift("D5", "D10")) fails Refusal.no_safe_route
}

// Inquests. These are here because only this module's tests can stage a wreck.

test "repairs are the price of what burned away, and 50 for each hand who bailed out" {
  var voyage = calm()
  burn_away(edit voyage, "D8")
  expect Pay.of(voyage) == Pay { fee: 800, freight: 6 * 140, repairs: 150 + 2 * 50 }
}

test "a saved voyage whose crew, ice or causes don't agree with the rest of it is refused" {
  var voyage = in_weather(:fog, 1)
  fly(edit voyage, 20)
  expect bytes.try_decode<Voyage>(bytes.encode(voyage)) is not none
  match each(0..6) {
    0 => voyage.crew[0].place = grid.named("B4")
    1 => voyage.glazes[0].weight += 1
    2 => voyage.damage[grid.named("E6")].stall = launch_event
    3 => voyage.unpaid.push(Quarter { ..voyage.this_quarter(), setting: launch_event })
    4 => voyage.hull.change(grid.named("A7"), launch_event, load => load.gas += 1)
    else => voyage.damage.clear()
  }

  expect bytes.try_decode<Voyage>(bytes.encode(voyage)) is none
}

test "Tab goes to each kind of trouble in turn, from the cursor on, and then round again" {
  var voyage = calm()
  tear(edit voyage, "A5")
  glaze(edit voyage, "B12", begin_icing(edit voyage), 100)
  set_alight(edit voyage, "D10")
  stall(edit voyage, "E9")
  var player = Player.aboard(voyage)
  for place in ["D10", "E9", "A5", "B12", "D10"] {
    expect player.press("\t").contains(" {place}: ")
  }
}

test "the last answer stays on a wreck's screen until any key, and two Enters cast off again" {
  refusal = "No fire is waiting to be fought."
  var voyage = calm()
  drag_into_the_sea(edit voyage)
  voyage.altitude = 10  // She sinks 5 m in a quarter of a second.
  var player = Player.aboard(voyage)
  player.app.desk.is_paused = false
  expect player.press("f").contains(refusal)
  screen = player.wait(10)
  expect screen.contains("WRECKED") and screen.contains(refusal)
  expect player.app.company.voyage?.tick == 2

  cleared = player.press(each("z", " ", "f"))
  expect cleared.contains("WRECKED") and not cleared.contains(refusal)
  expect player.press("\r").contains("HANGAR")
  expect player.press("\r").contains("0:00 Cast off.") and player.app.company.voyage?.tick == 0
}

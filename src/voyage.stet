// One crossing, which moves on a tick at a time. It uses no clock and no chance but its own seed,
// so the same orders always give the same voyage.
part bottles, causes, culprits, draining, fire, foresight, fuel, hazards, ice, jobs, orders, remains

import bytes { Bytes }
import random { Rng }
import ./balance { Balance, Load }
import ./crew { Assignment, Hand, Job, Order, Person, Task }
import ./design { Design, Part, max_fill }
import ./engines { Throttle }
import ./forecast { Forecast }
import ./grid { Place }
import ./happening { Ending, Flow, Happening, Hitch, Spark, Tear }
import ./hull { Hull }
import ./journal { Event, EventId, Journal }
import ./paths { Chart }
import ./routes { Route, Weather }
import ./waste { Draw, Steepest, Stint, Waste, grams_per_kilogram }

pub const ticks_per_minute = 4

// The keel snaps at this pitch, in tenths of a degree.
pub const breaking_pitch = 300

// A ship is lost after this many ticks in a row with no engine running.
pub const longest_drift = 60 * ticks_per_minute

// Casting off is always the first event in the log.
pub const launch_event: EventId = 0

pub type Voyage {
  pub readonly design: Design,
  pub readonly route: Route,
  pub readonly legs: List<Weather>,
  pub readonly hull: Hull,
  pub readonly journal: Journal,
  pub readonly crew: List<Hand>,
  pub readonly damage: List<Damage> = List.filled(grid.place_count, Damage {}),
  pub readonly downdraft: Downdraft? = none,
  pub readonly tick: Size = 0,
  // The distance and the altitude are in meters. The pitch is in tenths of a degree, tail down.
  pub readonly distance: Int = 0,
  pub readonly altitude: Int,
  pub readonly pitch: Int,
  pub readonly throttle: Throttle = :cruise,
  pub readonly ticks_adrift: Size = 0,
  pub readonly ending: Ending? = none,
  pub readonly waste: Waste = Waste {},
  // The latest events that set the throttle and the weather.
  throttle_event: EventId,
  weather_event: EventId,
  // The events that began the crew's walking, and the present spells of height and of icing.
  walking_event: EventId? = none,
  too_high_event: EventId? = none,
  icing_event: EventId? = none,
  glazes: List<Glaze> = [],
  // What the engines have burned and the tanks haven't yet given: this minute's quarters so far,
  // and part of a kilogram from before them.
  unpaid: List<Quarter> = [],
  grams_carried: OddGrams = 0,
  // How far each shift has carried its crate. The log only says which hold it set out for.
  shifted_to: Map<EventId, Place> = Map(),
  rng: Rng,
}
  claim @damage.size == grid.place_count
  // Each hand weighs 80 kg, in the place where they are now.
  // allow(slow-guard): there are 70 places and at most 8 hands.
  claim is_crew_weighed(@crew, @hull.loads)
  // Whatever is still going on remembers the event that began it.
  claim every place, damage in @damage { is_damage_explained(@journal, place, damage) }
  claim every hand in @crew {
    hand.task?.carrying is not some(id) or @journal.what(id) is some(:shifted_crate(_, _, _))
  }
  claim every glaze in @glazes { @journal.what(glaze.event) == :icing_began }
  claim every quarter in @unpaid { @journal.what(quarter.setting) is some(:throttle_set(_)) }
  claim @journal.what(launch_event) == :cast_off
    and @journal.what(@throttle_event) == :throttle_set(@throttle)
    and (@walking_event is not some(id) or @journal.what(id) == :crew_stirred)
    and (@icing_event is not some(id) or @journal.what(id) == :icing_began)
    and (@too_high_event is not some(id) or @journal.what(id) == :rose_too_high)
  claim @downdraft is not some(draft) or @journal.what(draft.event) == :downdraft(draft.depth)
  claim weather_at(@legs, @distance) is not some(weather)
    or weather is :clear
    or @journal.what(@weather_event) == :entered(weather)
  // Every cause in the log is one that could have had that effect.
  claim every event in @journal.events { is_fair(@journal, event.cause, event.what) }
  // No event is charged with a change that its kind couldn't make.
  claim every id, account in @hull.accounts {
    id == launch_event or could_do(@journal.what(id), account)
  }
  // All the ice on the hull was left by some spell of icing, and each spell is charged with just
  // the ice of its own that's still there.
  // allow(slow-guard): each of a route's few fog banks glazes at most 14 places.
  claim is_ice_weighed(@glazes, @hull.loads)
  // allow(slow-guard): as above.
  claim is_ice_charged(@glazes, @journal, @hull)
  claim every load in @hull.loads { load.gas <= 750 }
  // Gas never comes from nowhere. A top-up or a burst is logged just before its gas moves.
  claim every method except [record] {
    is_gas_conserved((old @hull).loads, old @journal, @hull.loads, @journal)
  }
  // Nothing comes aboard in flight but ice, and that only in fog that's high enough to freeze.
  claim every method {
    has_gained_nothing((old self).hull.loads, @hull.loads, (old self).is_freezing())
  }
  // Nothing is ever added to what she cast off with, or taken out of the log.
  claim every method {
    @hull.account_of(launch_event) == (old @hull).account_of(launch_event)
      and @design == old @design
      and (old @journal).events.is_prefix_of(@journal.events)
  }
  // Only walking and fleeing move a hand.
  claim every method except [advance, work_the_ship, carry_on, pursue, walk, flee_fire, move_hand] {
    has_nobody_moved(old @crew, @crew)
  }
  // A crate that's carried away and back again leaves nothing to blame. This isn't claimed of
  // every voyage, since earlier releases saved some that it isn't true of.
  claim every method {
    if (old self).do_shifts_agree() { @do_shifts_agree() }
  }
  // This is true of any ship that the hangar lets launch, and so for the whole of her voyage.
  claim every pub method {
    if (old self).is_fate_true() { @is_fate_true() }
  }

spec fn is_crew_weighed(hands: [Hand], loads: [Load]) -> Bool {
  every place, load in loads { load.crew == 80 * hands.count(hand => hand.place == place) }
}

pub Voyage is Bytes

pub fn Voyage.launch(take design: Design, route: Route, seed: u64) -> Voyage {
  // The ship casts off at the height and trim that were forecast, and is in balance there.
  claim result.altitude == Forecast.of(design).height and result.pitch == Forecast.of(design).trim
  claim result.hull.balance == Forecast.of(design).balance
  claim forecast.are_as_designed(design, result.hull.loads)
  claim result.hull.account_of(launch_event) == result.hull.balance
  claim if forecast.fault_in(design) is none { result.is_fate_true() }
  claim result.do_shifts_agree()
  claim result.altitude == result.hull.balance.float_height()
    and result.pitch == result.hull.balance.trim()

  var rng = random.new(seed), journal = Journal.new()
  legs = route.draw_legs(edit rng)
  _ = journal.record(Event { tick: 0, what: :cast_off, cause: none })
  throttle_event = journal.record(Event { tick: 0, what: :throttle_set(:cruise), cause: none })
  hull = Hull.new(forecast.launch_loads(design), launch_event)
  hands = muster(design)
  altitude = hull.balance.float_height()
  pitch = hull.balance.trim()
  Voyage {
    design,
    route,
    legs,
    hull,
    journal,
    crew: hands,
    altitude,
    pitch,
    throttle_event,
    weather_event: launch_event,
    rng,
  }
}

fn muster(design: Design) -> List<Hand> {
  claim every hand in result { hand.task is none }
  claim every place in 0..grid.place_count {
    result.count(hand => hand.place == place) == forecast.hands_berthed_at(design, place)
  }

  var hands = List<Hand>()
  for who, cabin in forecast.berths(design) {
    hands.push(Hand { person: Person.all[who], place: cabin })
  }

  hands
}

fn Voyage.record(edit self, what: Happening, cause: EventId? = none) -> EventId {
  proved require is_fair(@journal, cause, what)

  @journal.record(Event { tick: @tick, what, cause })
}

pub fn Voyage.length(self) -> Int { @legs.size * routes.leg_length }

pub fn Voyage.leg(self) -> Int { @leg_at(@distance) }

fn Voyage.leg_at(self, distance: Int) -> Int { min(distance / routes.leg_length, @legs.size - 1) }

pub fn Voyage.weather(self) -> Weather { @legs[@leg()] }

pub fn Voyage.fuel(self) -> Int {
  claim result >= 0 and (result == 0) == @is_dry()

  @hull.total(load => load.fuel)
}

pub fn Voyage.running_engines(self) -> List<Place> {
  claim result.is_empty() == (@is_dry() or @are_engines_stopped())

  if @fuel() == 0 {
    []
  } else {
    @design.places_of(:engine).filter(place => @damage[place].engine_stopper() is none)
  }
}

pub fn Voyage.airspeed(self) -> Int { @airspeed_at(@throttle, @pitch) }

fn Voyage.airspeed_at(self, throttle: Throttle, pitch: Int) -> Int {
  engines.airspeed(@running_engines().size, throttle, @design.places().size, pitch)
}

// A headwind can hold a ship still, but doesn't blow her backward.
fn ground_speed(airspeed: Int, weather: Weather) -> Size { max(airspeed - weather.headwind, 0) }

fn meters_in_a_tick(airspeed: Int, weather: Weather) -> Int {
  ground_speed(airspeed, weather) * 1000 / (60 * ticks_per_minute)
}

// The height that the ship is rising or sinking toward.
pub fn Voyage.settling_height(self) -> Int {
  @hull.balance.float_height() - (@downdraft?.depth else 0)
}

pub fn Voyage.set_throttle(edit self, throttle: Throttle) {
  if throttle == @throttle or @ending is not none { return }
  @throttle_event = @record(:throttle_set(throttle))
  @throttle = throttle
}

pub fn Voyage.advance(edit self) {
  // Nobody is ever walked into a fire, or into what one has left.
  claim @has_walked_safely(old @crew)

  if @ending is not none { return }
  @tick += 1
  @suffer_hazards()
  @work_the_ship()
  @burn_fuel()
  @altitude = approach(@altitude, @settling_height(), lag: 40, fastest: 5)
  @pitch = approach(@pitch, @hull.balance.trim(), lag: 16, fastest: 2)
  @note_steepness()
  @make_way()

  @ending = @ending_now()
  if @ending is some(ending) { _ = @record(:ended(ending)) }
}

fn Voyage.suffer_hazards(edit self) {
  @suffer_weather()
  @freeze_or_thaw()
  @feel_pressure()
  for place in 0..grid.place_count { @leak_gas(place) }
  @overheat_engines()
  @burn()
}

fn Voyage.work_the_ship(edit self) {
  claim @has_walked_safely(old @crew)

  for who in 0..@crew.size {
    @flee_fire(who)
    @carry_on(who)
  }
}

// One tick's movement toward a balance. It slows as it gets near.
fn approach(now: Int, target: Int, lag: Int, fastest: Int) -> Int {
  require lag >= 1 and fastest >= 1

  // A ship in balance stays put. Any other moves toward its balance, and never past it.
  claim if now == target { result == now }
  claim if now < target { now < result <= target }
  claim if now > target { target <= result < now }

  gap = target - now
  now + gap.sign() * min(gap.abs().ceil_div(lag), fastest)
}

fn Voyage.make_way(edit self) {
  distance = @distance + meters_in_a_tick(@airspeed(), @weather())
  ahead = @legs[@leg_at(distance)]
  if ahead != @weather() { @weather_event = @record(:entered(ahead)) }
  @distance = distance
  @ticks_adrift = if @running_engines().is_empty() { @ticks_adrift + 1 } else { 0 }
}

fn Voyage.ending_now(self) -> Ending? {
  if @distance >= @length() { return :landed }
  if @altitude <= 0 { return :ditched }
  if @pitch.abs() >= breaking_pitch { return :broke_up }
  if @ticks_adrift >= longest_drift { return :adrift }
  none
}

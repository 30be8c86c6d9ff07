// Burning fuel, and keeping track of where it went.
part of voyage

// A quarter of a minute that has been flown, and the event that set the throttle for it.
data Quarter { setting: EventId, draw: Draw }

type OddGrams = Int where 0 <= it < grams_per_kilogram

// What the claims mean by the fuel that isn't yet spent.
spec fn Voyage.grams_left(self) -> Int {
  1000 * @hull.loads.sum(load => load.fuel)
    - @grams_carried
    - @unpaid.sum(quarter => quarter.draw.grams)
}

// Each quarter has its own cost, but the fuel leaves the tanks as the minute ends. So she runs dry
// on a whole minute, as the hangar says.
fn Voyage.burn_fuel(edit self) {
  proved require @tick > 0

  // Each running engine spends a quarter of a minute's fuel, and she's only dry once all is spent.
  spec cost = 250 * (old self).running_engines().size * (old @throttle).burn
  spec left = (old self).grams_left() - cost
  claim if (old @unpaid).size == (@tick - 1) % 4 {
    @unpaid.size == @tick % 4 and if @is_dry() { left <= 0 } else { @grams_left() == left }
  }

  // At a whole minute, the tanks have given all that's spent, to within a kilogram.
  claim if @tick % 4 == 0 {
    0 <= 1000 * @hull.loads.sum(load => load.fuel) - @grams_left() < 1000
  }

  // Earlier releases saved no quarters, so any that this minute lacks cost the same as this one.
  latest = @this_quarter()
  @unpaid.grow_to((@tick - 1) % ticks_per_minute + 1, latest)
  if @tick % ticks_per_minute != 0 { return }
  minute = replace(edit @unpaid, [])
  spec before = @grams_left()
  for done, quarter in minute {
    invariant if @is_dry() {
      before <= minute[..done].sum(paid => paid.draw.grams)
    } else {
      @grams_left() == before - minute[..done].sum(paid => paid.draw.grams)
    }

    @pay_for(quarter)
  }
}

fn Voyage.this_quarter(self) -> Quarter {
  claim result.setting == @throttle_event
  claim result.draw.grams == 250 * @running_engines().size * @throttle.burn

  draw = Draw {
    grams: @running_engines().size * @throttle.burn * grams_per_kilogram / ticks_per_minute,
    throttle: @throttle,
    speed: ground_speed(@airspeed(), @weather()),
    speed_at_cruise: ground_speed(@airspeed_at(:cruise, @pitch), @weather()),
    speed_in_trim: ground_speed(@airspeed_at(@throttle, @launch_balance().trim()), @weather()),
  }

  Quarter { setting: @throttle_event, draw }
}

// The tanks give whole kilograms, and the rest carries over.
fn Voyage.pay_for(edit self, quarter: Quarter) {
  proved require @journal.what(quarter.setting) is some(:throttle_set(_))
  spec left = (old self).grams_left() - quarter.draw.grams
  claim if @is_dry() { left <= 0 } else { @grams_left() == left }

  if @fuel() == 0 { return }
  grams = min(quarter.draw.grams, @fuel() * grams_per_kilogram - @grams_carried)
  owed = @grams_carried + grams
  kilograms = owed / grams_per_kilogram
  @grams_carried = owed % grams_per_kilogram
  @waste.add(quarter.setting, Draw { ..quarter.draw, grams }, kilograms)
  spec before = @grams_left()
  for drawn in 0..kilograms {
    invariant @grams_left() == before - 1000 * drawn

    @draw_a_kilogram(quarter.setting)
  }
}

// The engines draw from the fullest tank, so tanks that balance each other stay in balance.
fn Voyage.draw_a_kilogram(edit self, setting: EventId) {
  proved require @journal.what(setting) is some(:throttle_set(_))
  claim @grams_left() == (old self).grams_left() - 1000

  tanks = @design.places_of(:fuel)
  tank = tanks.max_by(place => @hull.loads[place].fuel) else panic("engines run without a tank")
  @hull.change(tank, setting, load => load.fuel -= 1)
  if @fuel() == 0 { _ = @record(:fuel_ran_out, setting) }
}

fn Voyage.launch_balance(self) -> Balance { @hull.account_of(launch_event) }

fn Voyage.note_steepness(edit self) {
  if @pitch.abs() > (@waste.steepest?.pitch.abs() else 0) and @fuel() > 0 {
    @waste.steepest = Steepest { tick: @tick, pitch: @pitch, tipper: @greatest_tipper() }
  }
}

// The grams that this setting of the throttle burned beyond what cruise would have over the
// same distance. It's negative if the setting saved fuel.
pub fn Voyage.grams_beyond_cruise(self, setting: EventId, throttle: Throttle) -> Int {
  stint = @waste.stints.get(setting) else Stint {}

  // The first release saved no stints, so what was burned under it is judged as if in still air.
  (engine_count, parts) = (@design.places_of(:engine).size, @design.places().size)
  level_speed = engines.airspeed(engine_count, throttle, parts, 0)
  unrecorded = Draw {
    grams: (-@hull.account_of(setting).weight - stint.fuel) * grams_per_kilogram,
    throttle,
    speed: level_speed,
    speed_at_cruise: engines.airspeed(engine_count, :cruise, parts, 0),
    speed_in_trim: level_speed,
  }

  stint.grams_beyond_cruise + unrecorded.grams_beyond_cruise()
}

// When the last of the fuel went, and the meters that she then had to go.
pub data Dry { tick: Size, distance_left: Int }

// This is read from the log, so that it's also known of a voyage that the first release saved.
pub fn Voyage.ran_dry(self) -> Dry? {
  claim (result is none) == (@fuel() > 0)

  if @fuel() > 0 { return none }
  var dry_at: Size = 0
  for id, event in @journal.events {
    if event.what is :fuel_ran_out
        or (event.what is :burnt_out(_, :fuel) and @hull.account_of(id).weight < 0) {
      dry_at = event.tick
    }
  }

  // A tailwind may have carried her on since then.
  var distance_left = @length() - @distance
  for tick in dry_at..=@tick { distance_left += meters_in_a_tick(0, @weather_during(tick)) }
  Dry { tick: dry_at, distance_left }
}

fn Voyage.weather_during(self, tick: Size) -> Weather {
  for event in reverse @journal.events {
    if event.tick < tick and event.what is :entered(weather) { return weather }
  }

  @legs[0]
}

// How high a ship floats and how it hangs, worked out from what's aboard and where it sits. The
// hangar and the flight both ask this module, and neither has any physics of its own.
import ./grid { Place, column_of, level_of, place_count }

// The air thins, so gas loses a hundredth of its lift for every hundredth of this many meters.
pub const top_of_the_air = 10_000
const compartment_length = 10
const deck_height = 8
const tenths_of_a_degree_per_radian = 573

// What a compartment holds, in kilograms. Gas is counted by what it lifts at sea level.
pub data Load {
  gas: Size = 0,
  frame: Size = 0,
  water: Size = 0,
  fuel: Size = 0,
  cargo: Size = 0,
  crew: Size = 0,
  ice: Size = 0,
  // What a rack's bottles weigh, and the gas in them, which neither weighs nor lifts anything.
  bottles: Size = 0,
  bottled_gas: Size = 0,
}

pub fn Load.weight(self) -> Int { @frame + @water + @fuel + @cargo + @crew + @ice + @bottles }

// Total lift and weight, each with its moments about the stern and about the lowest deck. These
// simply add up, so a Balance can also stand for a change, with negative numbers for a loss.
pub data Balance {
  lift: Int = 0,
  lift_along: Int = 0,
  lift_up: Int = 0,
  weight: Int = 0,
  weight_along: Int = 0,
  weight_up: Int = 0,
}

pub fn Balance.at(place: Place, load: Load) -> Balance {
  claim every measure: Measure { result.measure(measure) == share(measure, place, load) }

  Balance {
    lift: load.gas,
    lift_along: load.gas * column_of(place),
    lift_up: load.gas * level_of(place),
    weight: load.weight(),
    weight_along: load.weight() * column_of(place),
    weight_up: load.weight() * level_of(place),
  }
}

// The numbers of a Balance, one at a time, as the claims speak of them.
pub type Measure = lift | lift_along | lift_up | weight | weight_along | weight_up

pub spec fn Balance.measure(self, measure: Measure) -> Int {
  match measure {
    :lift => @lift
    :lift_along => @lift_along
    :lift_up => @lift_up
    :weight => @weight
    :weight_along => @weight_along
    :weight_up => @weight_up
  }
}

// What a load at this place adds to a measure.
pub spec fn share(measure: Measure, place: Int, load: Load) -> Int {
  weight = load.frame + load.water + load.fuel + load.cargo + load.crew + load.ice + load.bottles
  along = place % grid.columns
  up = grid.decks - 1 - place / grid.columns
  match measure {
    :lift => load.gas
    :lift_along => load.gas * along
    :lift_up => load.gas * up
    :weight => weight
    :weight_along => weight * along
    :weight_up => weight * up
  }
}

// What the first `count` places add up to.
pub spec fn sum_of_shares(measure: Measure, loads: [Load], count: Int) -> Int {
  if count <= 0 or count > loads.size { return 0 }
  sum_of_shares(measure, loads, count - 1) + share(measure, count - 1, loads[count - 1])
}

pub spec fn is_sum_of_loads(total: Balance, loads: [Load]) -> Bool {
  every measure: Measure {
    total.measure(measure) == sum_of_shares(measure, loads, loads.size)
  }
}

// Changing one load changes a sum by that load's share alone.
pub proof fn one_load_changed(
  measure: Measure,
  before: [Load],
  after: [Load],
  place: Place,
  count: Size,
) {
  require before.size == after.size and place < before.size and count <= before.size
  require every other in 0..before.size { other == place or before[other] == after[other] }
  claim sum_of_shares(measure, after, count) - sum_of_shares(measure, before, count)
    == if place < count {
      share(measure, place, after[place]) - share(measure, place, before[place])
    } else {
      0
    }

  if count > 0 { one_load_changed(measure, before, after, place, count - 1) }
}

// The balance of a whole ship, which has a load for each place.
pub fn Balance.of(loads: [Load]) -> Balance {
  require loads.size == place_count
  claim is_sum_of_loads(result, loads)
  claim result.lift >= 0 and result.weight >= 0

  var total = Balance {}
  for place in 0..place_count { total = total.plus(Balance.at(place, loads[place])) }

  total
}

pub fn Balance.plus(self, other: Balance) -> Balance {
  Balance {
    lift: @lift + other.lift,
    lift_along: @lift_along + other.lift_along,
    lift_up: @lift_up + other.lift_up,
    weight: @weight + other.weight,
    weight_along: @weight_along + other.weight_along,
    weight_up: @weight_up + other.weight_up,
  }
}

pub fn Balance.minus(self, other: Balance) -> Balance {
  Balance {
    lift: @lift - other.lift,
    lift_along: @lift_along - other.lift_along,
    lift_up: @lift_up - other.lift_up,
    weight: @weight - other.weight,
    weight_along: @weight_along - other.weight_along,
    weight_up: @weight_up - other.weight_up,
  }
}

pub fn Balance.spare_lift(self) -> Int { @lift - @weight }

// The height in meters at which lift equals weight. It's negative for a ship that can't float.
pub fn Balance.float_height(self) -> Int {
  claim if @lift <= @weight { result <= 0 }

  // The thinning gas still bears the weight at this height, and wouldn't one meter higher.
  claim if 0 <= @weight < @lift {
    @lift * (10_000 - result) >= @weight * 10_000 > @lift * (10_000 - result - 1)
  }

  top_of_the_air * @spare_lift() / max(max(@lift, @weight), 1)
}

// How far the center of lift is ahead of the center of weight, in columns times lift times weight.
fn Balance.lead(self) -> Int { @lift_along * @weight - @weight_along * @lift }

// How far the center of lift is above the center of weight, in decks times lift times weight.
fn Balance.hang(self) -> Int { @lift_up * @weight - @weight_up * @lift }

// How hard a part of this balance turns the tail down, about the center of weight. It's in
// kilograms times columns times the whole weight.
pub spec fn moment(whole: Balance, part: Balance) -> Int {
  whole.weight * (part.lift_along - part.weight_along)
    - whole.weight_along * (part.lift - part.weight)
}

pub fn Balance.moment_of(self, part: Balance) -> Int {
  claim result == moment(self, part)

  (part.lift_along - part.weight_along) * @weight - part.spare_lift() * @weight_along
}

// A ship needs its lift at least half a deck above its weight, or it would roll over.
pub fn Balance.is_top_heavy(self) -> Bool { 2 * @hang() < @lift * @weight }

// The angle that the ship hangs at, in tenths of a degree. It's positive when the tail is down.
//
// A ship swings like a pendulum until its weight is below its lift, so low weight steadies it.
// However top-heavy it becomes, its fins hold it as if it hung by one meter.
pub fn Balance.trim(self) -> Int {
  // The end that's down is always the one that the weight is toward, as measured from the lift.
  claim if result > 0 { @weight_along * @lift < @lift_along * @weight }
  claim if result < 0 { @weight_along * @lift > @lift_along * @weight }

  // Its size is 57.3° times how far the lift is ahead of the weight over how far it's above it,
  // rounded toward level. Both distances are in meters, times the lift and the weight.
  spec ahead = 10 * (@lift_along * @weight - @weight_along * @lift).abs()
  spec above = max(8 * (@lift_up * @weight - @weight_up * @lift), @lift * @weight)
  claim if @lift > 0 and @weight > 0 {
    result.abs() * above <= 573 * ahead < (result.abs() + 1) * above
  }

  steadiness = max(deck_height * @hang(), @lift * @weight)
  tenths_of_a_degree_per_radian * compartment_length * @lead() / max(steadiness, 1)
}

// Gaining weight, such as ice, never lifts a ship. So losing weight, such as fuel, never sinks one.
pub proof fn weight_never_lifts(light: Balance, heavy: Balance) {
  require 0 < light.weight <= heavy.weight and 0 <= light.lift == heavy.lift
  claim heavy.float_height() <= light.float_height()
}

// Losing gas never lifts a ship.
pub proof fn leaks_never_lift(full: Balance, leaky: Balance) {
  require 0 <= leaky.lift <= full.lift and 0 < leaky.weight == full.weight
  claim leaky.float_height() <= full.float_height()
}

// A level ship that loses gas aft of its center of weight never goes down by the nose.
pub proof fn leaks_aft_sink_the_tail(level: Balance, place: Place, gas: Size) {
  require level.lead() == 0 and column_of(place) * level.weight < level.weight_along
  claim level.minus(Balance.at(place, Load { gas })).trim() >= 0
}

// Moving weight aft along a deck never raises the tail.
pub proof fn weight_aft_sinks_the_tail(before: Balance, after: Balance) {
  require after == Balance { ..before, weight_along: after.weight_along }
  require before.lift >= 0 and after.weight_along <= before.weight_along
  claim after.trim() >= before.trim()
}

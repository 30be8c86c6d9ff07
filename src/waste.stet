// The fuel that the engines burned for nothing, because of the throttle or the ship's angle. It's
// counted in grams, since a minute may waste less than a kilogram.
import ./engines { Throttle }
import ./journal { EventId }

pub const grams_per_kilogram = 1000

// Fuel that the engines burned in one go, and the speeds over the sea that judge it.
pub data Draw {
  grams: Size,
  throttle: Throttle,
  speed: Size,
  // What she would have made at cruise, and what she would have made at the trim she cast off with.
  speed_at_cruise: Size,
  speed_in_trim: Size,
}

// What cruise would have burned over the same distance.
fn Draw.grams_at_cruise(self) -> Size {
  if @speed == @speed_at_cruise { return @grams * Throttle.cruise.burn / @throttle.burn }

  // If cruise would have made no headway, the setting gets neither blame nor credit.
  if @speed_at_cruise == 0 { return @grams }
  @grams * Throttle.cruise.burn * @speed / (@throttle.burn * @speed_at_cruise)
}

// It's negative if the setting saved fuel.
pub fn Draw.grams_beyond_cruise(self) -> Int {
  claim result <= @grams

  @grams - @grams_at_cruise()
}

// The share of her speed that her angle took, of the fuel that the throttle isn't blamed for.
pub fn Draw.grams_lost_to_pitch(self) -> Size {
  claim if @speed >= @speed_in_trim { result == 0 }

  // No fuel is blamed on both the angle and the throttle.
  claim result + max(@grams_beyond_cruise(), 0) <= @grams

  if @speed >= @speed_in_trim { return 0 }
  grams = min(@grams, @grams_at_cruise())
  grams * (@speed_in_trim - @speed) / @speed_in_trim
}

// The kilograms that were drawn at one setting of the throttle, and how much of that it wasted.
pub data Stint { fuel: Size = 0, grams_beyond_cruise: Int = 0 }

// The ship's steepest moment with fuel aboard, and the event that was then tipping her most.
pub data Steepest { tick: Size, pitch: Int, tipper: EventId? }

pub data Waste {
  // The key is the event that set the throttle.
  stints: Map<EventId, Stint> = Map(),
  grams_lost_to_pitch: Size = 0,
  steepest: Steepest? = none,
}

// `kilograms` is what left the tanks for this draw.
pub fn Waste.add(edit self, setting: EventId, draw: Draw, kilograms: Size) {
  edit stint = @stints.get_or_insert(setting, Stint {})
  stint.fuel += kilograms
  stint.grams_beyond_cruise += draw.grams_beyond_cruise()
  @grams_lost_to_pitch += draw.grams_lost_to_pitch()
}

// The kinds of event in a ship's log, and the words for each.
import ./engines { Throttle }

pub type Happening = cast_off | throttle_set(Throttle)

pub fn Happening.sentence(self) -> Text {
  match self {
    :cast_off => "Cast off."
    :throttle_set(throttle) => "The engines were set to {throttle.name}."
  }
}

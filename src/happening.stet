// The kinds of event in a ship's log, and the words for each.
import ./engines { Throttle }
import ./routes { Weather }

pub type Happening =
  // The voyage
  | cast_off
  | throttle_set(Throttle)
  | entered(Weather)
  | fuel_ran_out
  | ended(Ending)

pub table Ending | sentence: Str {
  landed         | "She made landfall."
  ditched        | "She came down in the sea."
  broke_up       | "She hung so steeply that her keel snapped."
  adrift         | "With no engine running, she was blown out to sea and lost."
}

pub fn Happening.sentence(self) -> Text {
  match self {
    :cast_off => "Cast off."
    :throttle_set(throttle) => "The engines were set to {throttle.name}."
    :entered(weather) => "Flew into {weather.title}."
    :fuel_ran_out => "The last of the fuel is gone."
    :ended(ending) => ending.sentence
  }
}

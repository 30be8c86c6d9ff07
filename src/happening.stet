// The kinds of event in a ship's log, and the words for each.
import ./crew { Person }
import ./engines { Throttle }
import ./grid { Place, name_of }
import ./routes { Weather }

pub type Happening =
  // The voyage
  | cast_off
  | throttle_set(Throttle)
  | entered(Weather)
  | fuel_ran_out
  | ended(Ending)
  // The crew. The numbers are kilograms.
  | crew_stirred
  | vented(Person, Place, Size)
  | dropped_water(Person, Place, Size)

pub table Ending | sentence: Str {
  landed         | "She made landfall."
  ditched        | "She came down in the sea."
  broke_up       | "She hung so steeply that her keel snapped."
  adrift         | "With no engine running, she was blown out to sea and lost."
}

pub fn Happening.sentence(self) -> Text {
  match self {
    :cast_off => "Cast off."
    :throttle_set(throttle) => "The engines were set to {throttle.name}."
    :entered(weather) => "Flew into {weather.title}."
    :fuel_ran_out => "The last of the fuel is gone."
    :ended(ending) => ending.sentence
    :crew_stirred => "The crew began to move about the ship."
    :vented(person, place, gas) =>
      "You had {person.title} vent {gas} kg of lift from {name_of(place)}."
    :dropped_water(person, place, water) =>
      "You had {person.title} drop {water} kg of water from {name_of(place)}."
  }
}

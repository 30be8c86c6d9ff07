// The kinds of event in a ship's log, and the words for each.
import ./crew { Order, Person }
import ./design { Part }
import ./engines { Throttle }
import ./grid { Place, name_of }
import ./routes { Weather }

pub type Happening =
  // The voyage
  | cast_off
  | throttle_set(Throttle)
  | entered(Weather)
  | fuel_ran_out
  | ended(Ending)
  | rose_too_high
  // Damage
  | downdraft(meters: Int)
  | torn(Place, Tear)
  | emptied(Place)
  | icing_began
  | stalled(Place)
  | caught_fire(Place, Part, Spark)
  | burnt_out(Place, Part)
  | burst(Place, gas: Size)
  // The crew. The numbers are kilograms.
  | crew_stirred
  | patched(Person, Place)
  | chipped_ice(Person, Place, Size)
  | mended(Person, Place)
  | put_out(Person, Place)
  | turned_back(Person, Order)
  | took_over(Person, Order)
  | bailed_out(Person, Place)
  | shifted_crate(Person, Place, Place)
  | jettisoned(Person, Place)
  | vented(Person, Place, Size)
  | dropped_water(Person, Place, Size)
  | topped_up(Person, Place, Flow)
  | top_up_failed(Person, Place, Hitch)
  | drained(Person, Place, Size)

// The gas that a top-up moves, in kilograms of lift, and the rack that it comes from.
pub data Flow { rack: Place, gas: Size }

// Why a top-up moved no gas.
pub table Hitch | reason: Str {
  burnt_out     | "it had burned away"
  alight        | "it was on fire"
  torn          | "it was torn"
  full          | "it was full"
  rack_alight   | "the only gas was in a burning rack"
  no_gas        | "no bottled gas was left"
}

pub type Spark = lightning | overheating | spread_from(Place) | burst_at(Place)

// What tore a cell, and the kilograms of lift that then escape in a tick.
pub table Tear | culprit: Str   | rate: Int {
  hail         | "Hail"         | 4
  gust         | "A gust"       | 7
  lightning    | "Lightning"    | 3
  pressure     | "Swelling gas" | 6
}

pub table Ending | sentence: Str {
  landed         | "She made landfall."
  ditched        | "She came down in the sea."
  broke_up       | "She hung so steeply that her keel snapped."
  adrift         | "With no engine running, she was blown out to sea and lost."
}

pub fn Happening.sentence(self) -> Text {
  match self {
    :cast_off => "Cast off."
    :throttle_set(throttle) => "The engines were set to {throttle.name}."
    :entered(weather) => "Flew into {weather.title}."
    :fuel_ran_out => "The last of the fuel is gone."
    :ended(ending) => ending.sentence
    :rose_too_high => "She rose past 2,000 m, where the gas swells."
    :downdraft(meters) => "A downdraft began to drag her down by {meters} m."
    :torn(place, by) => "{by.culprit} tore the cell at {name_of(place)}."
    :emptied(place) => "The cell at {name_of(place)} has no gas left."
    :patched(person, place) => "{person.title} patched the cell at {name_of(place)}."
    :icing_began => "Ice began to build up on the hull."
    :stalled(place) => "The engine at {name_of(place)} iced up and stopped."
    :chipped_ice(person, place, ice) =>
      "{person.title} knocked {ice} kg of ice off around {name_of(place)}."
    :mended(person, place) => "{person.title} restarted the engine at {name_of(place)}."
    :caught_fire(place, part, :lightning) =>
      "Lightning set fire to the {part.title} at {name_of(place)}."
    :caught_fire(place, _, :overheating) =>
      "The engine at {name_of(place)} overheated and caught fire."
    :caught_fire(place, part, :spread_from(from)) =>
      "Fire spread from {name_of(from)} to the {part.title} at {name_of(place)}."
    :caught_fire(place, part, :burst_at(rack)) =>
      "The burst at {name_of(rack)} set fire to the {part.title} at {name_of(place)}."
    :burst(rack, gas) =>
      "The rack at {name_of(rack)} burst, with {gas.with_commas()} kg of bottled gas."
    :burnt_out(place, part) => "The {part.title} at {name_of(place)} burned away."
    :put_out(person, place) => "{person.title} put out the fire at {name_of(place)}."
    :turned_back(person, order) => "{person.title} was cut off, and couldn't {order.phrase()}."
    :took_over(person, order) => "{person.title} will {order.phrase()} instead."
    :bailed_out(person, place) =>
      "{person.title} was trapped at {name_of(place)}, and jumped with a parachute."
    :shifted_crate(person, from, to) =>
      "You had {person.title} carry a crate from {name_of(from)} toward {name_of(to)}."
    :jettisoned(person, place) =>
      "You had {person.title} throw a crate overboard from {name_of(place)}."
    :crew_stirred => "The crew began to move about the ship."
    :vented(person, place, gas) =>
      "You had {person.title} vent {gas} kg of lift from {name_of(place)}."
    :dropped_water(person, place, water) =>
      "You had {person.title} drop {water} kg of water from {name_of(place)}."
    :topped_up(person, place, flow) =>
      "You had {person.title} top up the cell at {name_of(place)} with {flow.gas} kg of lift."
    :top_up_failed(person, place, hitch) =>
      "{person.title} couldn't top up {name_of(place)}: {hitch.reason}."
    :drained(person, place, fuel) =>
      "You had {person.title} drain {fuel} kg of fuel from {name_of(place)}."
  }
}

// The side view's grid of compartments. The stern is on the left, and the top deck comes first.

pub const columns = 14
pub const decks = 5
pub const place_count = columns * decks

// A compartment's position, counted along each deck in turn.
pub type Place = Int where 0 <= it < place_count

pub type Direction = aft | forward | up | down

pub fn place_at(column: Int, deck: Int) -> Place {
  require 0 <= column < columns and 0 <= deck < decks

  deck * columns + column
}

pub fn column_of(place: Place) -> Int { place % columns }

pub fn deck_of(place: Place) -> Int { place / columns }

// How many decks lie below this place.
pub fn level_of(place: Place) -> Int { decks - 1 - deck_of(place) }

// Returns none at the grid's edge.
pub fn step(place: Place, direction: Direction) -> Place? {
  match direction {
    :aft => if column_of(place) > 0 { place - 1 } else { none }
    :forward => if column_of(place) < columns - 1 { place + 1 } else { none }
    :up => if place >= columns { place - columns } else { none }
    :down => if place < place_count - columns { place + columns } else { none }
  }
}

// Side by side on one deck, or one above the other.
pub spec fn are_neighbors(a: Int, b: Int) -> Bool {
  (a / columns == b / columns and (a - b).abs() == 1) or (a - b).abs() == columns
}

pub fn neighbors(place: Place) -> List<Place> {
  claim every other in 0..place_count { result.has(other) == are_neighbors(place, other) }

  Direction.all.filter_map(direction => step(place, direction))
}

pub inline fn places_where(is_wanted: fn(Place) -> Bool) -> List<Place> {
  var found = List<Place>()
  for place in 0..place_count {
    if is_wanted(place) { found.push(place) }
  }

  found
}

// A deck's letter and a column's number, such as B7.
pub fn name_of(place: Place) -> Text { "{Char("ABCDE"[deck_of(place)])}{column_of(place) + 1}" }

// The reverse of `name_of`, for names that are written in the source.
pub fn named(name: Str) -> Place {
  places_where(place => name_of(place) == name).first() else panic("there's no place {name}")
}

expect name_of(0) == "A1" and name_of(place_count - 1) == "E14"
expect neighbors(named("A14")).map(name_of) == ["A13", "B14"]
expect neighbors(named("C1")).map(name_of) == ["C2", "B1", "D1"]

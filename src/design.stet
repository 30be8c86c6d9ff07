// The parts that a ship is built from, and a plan of where they go.
import bytes { Bytes }
import ./grid { Place, place_count }

// `frame` is a part's own weight in kilograms. `measure` is how much one step of its fill adds: the
// lift of its gas or of one bottle's, or the weight of its water, its fuel or one crate.
pub table Part | key: Char | title: Str | price: Int | frame: Int | measure: Int
    | is_walkable: Bool {
  hydrogen | 'g' | "gas cell"     | 60  | 140 | 150 | false
  helium   | 'h' | "helium cell"  | 170 | 140 | 140 | false
  walkway  | 'w' | "walkway"      | 10  | 90  | 0   | true
  ballast  | 'b' | "ballast tank" | 40  | 100 | 200 | false
  fuel     | 'f' | "fuel tank"    | 50  | 100 | 150 | false
  engine   | 'e' | "engine"       | 250 | 600 | 0   | false
  cabin    | 'c' | "cabin"        | 150 | 350 | 0   | true
  hold     | 'k' | "cargo hold"   | 60  | 150 | 150 | true
  rack     | 't' | "bottle rack"  | 120 | 100 | 200 | false
}

// In kilograms, full or empty.
pub const bottle_weight = 30

pub const max_fill = 5
pub type Fill = Int where 0 <= it <= max_fill

pub data Fitting { part: Part, fill: Fill }

// A hold starts part empty, so that there's somewhere to shift cargo to.
pub fn Fitting.new(part: Part) -> Fitting {
  Fitting { part, fill: if part is :hold { 3 } else { max_fill } }
}

pub type Design { fittings: List<Fitting?> } where fittings.size == place_count

pub Design is Bytes { is_saved = true }

pub fn Design.empty() -> Design { Design { fittings: List.filled(place_count, none) } }

// Reads a picture in the source, which has a line for each deck and a part's key for each place.
pub fn Design.drawn(picture: [Str]) -> Design {
  var design = Design.empty()
  for deck, line in picture {
    for column, key in line.char_list() {
      if Part.all.first_where(part => part.key == key) is some(part) {
        design.fit(grid.place_at(column, deck), part)
      }
    }
  }

  design
}

// The ship that a new company owns.
pub fn Design.starter() -> Design {
  Design.drawn([
    "...gggggggg...",
    "..gwwwwwwwwg..",
    "...ggwggwgg...",
    "...bkwccwkb...",
    ".....effe.....",
  ])
}

pub fn Design.at(self, place: Place) -> Fitting? { @fittings[place] }

pub fn Design.part_at(self, place: Place) -> Part? { @fittings[place]?.part }

pub fn Design.places_of(self, part: Part) -> List<Place> {
  claim every place in 0..place_count { result.has(place) == (@part_at(place) == part) }

  grid.places_where(place => @part_at(place) == part)
}

pub fn Design.has_racks(self) -> Bool { not @places_of(:rack).is_empty() }

// How many of this part there are in the places before `end`.
pub spec fn Design.count_before(self, part: Part, end: Int) -> Int {
  @fittings[..end].count(fitting => fitting?.part == part)
}

// Every place that has a part.
pub fn Design.places(self) -> List<Place> {
  claim every place in 0..place_count { result.has(place) == (@at(place) is not none) }

  grid.places_where(place => @at(place) is not none)
}

pub fn Design.fit(edit self, place: Place, part: Part) { @fittings[place] = Fitting.new(part) }

pub fn Design.remove(edit self, place: Place) { @fittings[place] = none }

// Does nothing if the part can't be filled, or is already full or empty.
pub fn Design.change_fill(edit self, place: Place, steps: Int) {
  fitting = @at(place) else return
  if fitting.part.measure == 0 { return }
  fill = Fill.of(fitting.fill + steps) else return
  @fittings[place] = Fitting { part: fitting.part, fill }
}

pub fn Design.price(self) -> Int { @fittings.sum(fitting => fitting?.part.price else 0) }

// Whether every part is joined to every other, side to side or one above another.
pub fn Design.is_one_piece(self) -> Bool {
  places = @places()
  var joined = copy places.first_items(1)
  for searched in 0..places.size {
    place = joined.get(searched) else break
    for next in grid.neighbors(place) {
      if @at(next) is not none { joined.push_unique(next) }
    }
  }

  joined.size == places.size
}

// Whether a ladder leads up from this place. There's one wherever two walkable parts are stacked.
pub fn Design.has_ladder(self, place: Place) -> Bool {
  above = grid.step(place, :up) else return false
  @is_walkable(place) and @is_walkable(above)
}

pub fn Design.is_walkable(self, place: Place) -> Bool { @part_at(place)?.is_walkable else false }

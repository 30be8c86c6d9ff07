// The quickest safe way from anywhere in a ship to a job. A route's effort is one for each step
// along a deck, and two for each ladder.
import ./grid { Direction, Place, are_neighbors, columns, place_count }

spec fn effort_between(a: Int, b: Int) -> Int {
  if a / columns == b / columns { 1 } else { 2 }
}

pub spec fn effort_of(route: [Place]) -> Int {
  if route.size < 2 { return 0 }
  effort_of(route[..route.size - 1]) + effort_between(route[route.size - 2], route[route.size - 1])
}

// The first step from a place, and the effort of the whole way. At a goal, it leads to the goal.
data Way { next: Place, effort: Size }

pub type Chart { pub readonly safe: List<Place>, pub readonly goals: List<Place>, ways: List<Way?> }
  claim @ways.size == place_count and ways_lead_to_goals(@safe, @goals, @ways)
  claim every a in 0..place_count { has_no_shortcut(@safe, @goals, @ways, a) }

spec fn ways_lead_to_goals(safe: [Place], goals: [Place], ways: [Way?]) -> Bool {
  every a in 0..ways.size {
    if ways[a] is some(way) {
      safe.has(a)
        and if way.effort == 0 {
          goals.has(a)
        } else {
          are_neighbors(a, way.next)
            and ways.get(way.next) is some(some(rest))
            and rest.effort + effort_between(a, way.next) <= way.effort
        }
    }
  }
}

spec fn has_no_shortcut(safe: [Place], goals: [Place], ways: [Way?], a: Int) -> Bool {
  if 0 <= a < ways.size and safe.has(a) {
    (if goals.has(a) { ways[a] is some(way) and way.effort == 0 }) and every b in 0..ways.size {
      if are_neighbors(a, b) and ways[b] is some(rest) {
        ways[a] is some(way) and way.effort <= rest.effort + effort_between(a, b)
      }
    }
  }
}

// Improves each place's way from its neighbors' until none can be improved (Bellman-Ford).
pub fn Chart.new(take safe: List<Place>, take goals: List<Place>) -> Chart {
  claim result.safe == safe and result.goals == goals

  var ways: List<Way?> = List.filled(place_count, none)
  loop {
    // Every way found so far is a real one, though it may not yet be the best.
    invariant ways.size == place_count and ways_lead_to_goals(safe, goals, ways)

    var is_settled = true
    for place in 0..place_count {
      invariant if is_settled {
        every a in 0..place { has_no_shortcut(safe, goals, ways, a) }
      }

      if shortcut(safe, goals, ways, place) is some(way) {
        ways[place] = way
        is_settled = false
      }
    }

    if is_settled { return Chart { safe, goals, ways } }
  }
}

// Returns a better way from this place than the one it has, if there is one.
fn shortcut(safe: [Place], goals: [Place], ways: [Way?], place: Place) -> Way? {
  require ways.size == place_count
  claim if result is none { has_no_shortcut(safe, goals, ways, place) }
  claim if result is some(way) {
    safe.has(place)
      and (ways[place] is not some(known) or way.effort < known.effort)
      and if way.effort == 0 {
        goals.has(place)
      } else {
        are_neighbors(place, way.next)
          and ways[way.next] is some(rest)
          and rest.effort + effort_between(place, way.next) == way.effort
      }
  }

  if not safe.has(place) { return none }
  if goals.has(place) {
    return if_better(Way { next: place, effort: 0 }, ways[place])
  }

  for direction in Direction.all {
    next = grid.step(place, direction) else continue
    rest = ways[next] else continue
    way = Way { next, effort: rest.effort + step_effort(place, next) }
    if if_better(way, ways[place]) is some(better) { return better }
  }

  none
}

fn if_better(way: Way, known: Way?) -> Way? {
  if known is some(other) and other.effort <= way.effort { none } else { way }
}

pub fn step_effort(from: Place, to: Place) -> Size {
  claim result == effort_between(from, to)

  if grid.deck_of(from) == grid.deck_of(to) { 1 } else { 2 }
}

// A walk from `start` that stays in safe places, one neighbor after another.
pub spec fn Chart.is_safe_walk(self, start: Place, route: [Place]) -> Bool {
  route.size > 0
    and route[0] == start
    and (every i in 0..route.size { @safe.has(route[i]) })
    and every i in 1..route.size { are_neighbors(route[i - 1], route[i]) }
}

pub spec fn Chart.is_safe_route(self, start: Place, route: [Place]) -> Bool {
  @is_safe_walk(start, route) and @goals.has(route[route.size - 1])
}

// `places` begins with the start and ends at a goal.
pub data Trip { places: List<Place>, effort: Size }

// Returns the quickest safe route from here to any goal, or none if there's no safe route.
pub fn Chart.trip_from(self, start: Place) -> Trip? {
  claim if result is some(trip) {
    @is_safe_route(start, trip.places) and trip.effort == effort_of(trip.places)
  }

  claim every other: List<Place> {
    if @is_safe_route(start, other) { result is some(trip) and trip.effort <= effort_of(other) }
  }

  prove every other: List<Place> {
    if @is_safe_route(start, other) { @ways[start] is some(way) and way.effort <= effort_of(other) }
  } by {
    no_walk_is_quicker(self, start, other)
  }

  first = try @ways[start]
  var places: List<Place> = [start], effort: Size = 0, at = start, way = first
  while way.effort > 0 {
    invariant @is_safe_walk(start, places) and places[places.size - 1] == at and @ways[at] == way
    invariant effort == effort_of(places) and effort + way.effort <= first.effort

    effort += step_effort(at, way.next)
    at = way.next
    places.push(at)
    way = @ways[at] else panic("a way leads nowhere")
  }

  Trip { places, effort }
}

proof fn no_walk_is_quicker(chart: Chart, start: Place, route: [Place]) {
  require chart.is_safe_walk(start, route) and chart.ways[route[route.size - 1]] is not none
  claim chart.ways[start] is some(way)
    and chart.ways[route[route.size - 1]] is some(rest)
    and way.effort <= effort_of(route) + rest.effort

  if route.size > 1 { no_walk_is_quicker(chart, start, route[..route.size - 1]) }
}

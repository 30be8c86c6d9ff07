// In a picture, # is a safe place and G is a safe goal.
fn route(picture: [Str], start: Str) -> (Text, Int)? {
  marked = grid.places_where(place => mark_at(picture, place) is some('#' | 'G'))
  chart = Chart.new(marked, marked.filter(place => mark_at(picture, place) == 'G'))
  trip = try chart.trip_from(grid.named(start))
  (trip.places.map(grid.name_of).join(" "), trip.effort)
}

fn mark_at(picture: [Str], place: Place) -> u8? {
  (try picture.get(grid.deck_of(place))).get(grid.column_of(place))
}

expect route(["G#"], "A1") == ("A1", 0)
expect route(["#.G", "###"], "A1") == ("A1 B1 B2 B3 A3", 6)

test "three steps along a deck beat two ladders" {
  expect route(["###G", "#", "G"], "A1") == ("A1 A2 A3 A4", 3)
}

test "there's no route across a gap, around the grid's edge or out of an unsafe place" {
  expect route(["#.G"], "A1") is none
  expect route([".............#", "G"], "A14") is none
  expect route([".G"], "A1") is none
}

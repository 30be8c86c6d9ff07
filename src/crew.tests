// One long walkway, with the job at its stern end.
fn corridor(gap: Place? = none) -> Chart {
  Chart.new(grid.places_where(place => grid.deck_of(place) == 0 and gap != place), [0])
}

const busy = Task { order: Order { job: :stand, place: 9 } }

test "a quick hand who's further away beats a slow one who's nearer" {
  crew = [Hand { person: :dov, place: 3 }, Hand { person: :ada, place: 5 }]
  expect soonest(crew, corridor()) == Assignment { who: 1, ticks: 10 }
}

test "a tie goes to the first listed" {
  crew = [Hand { person: :dov, place: 2 }, Hand { person: :ada, place: 4 }]
  expect soonest(crew, corridor())?.who == 0
}

test "a hand who's busy or cut off is passed over" {
  crew = [
    Hand { person: :ada, place: 0, task: busy },
    Hand { person: :effie, place: 5 },
    Hand { person: :dov, place: 3 },
  ]

  expect soonest(crew, corridor(gap: 4))?.who == 2
  expect soonest(crew, corridor(gap: 1)) is none
  expect soonest([], corridor()) is none
}

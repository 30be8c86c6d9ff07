// The crew, the jobs that they do, and who gets sent.
import ./grid { Place }
import ./journal { EventId }
import ./paths { Chart }

// `ticks` is how long the work takes once a hand is there. Some can be done from next door.
pub table Job | verb: Str | action: Str             | ticks: Int | reaches: Bool {
  stand       | "go"      | "go to"                 | 0          | false
  patch       | "patch"   | "patch the leak at"     | 24         | true
  fight_fire  | "fire"    | "fight the fire at"     | 24         | true
  chip_ice    | "ice"     | "chip the ice at"       | 28         | true
  mend        | "mend"    | "mend the engine at"    | 32         | true
  fetch_crate | "fetch"   | "shift a crate from"    | 4          | false
  stow_crate  | "carry"   | "carry a crate to"      | 2          | false
  jettison    | "dump"    | "jettison a crate from" | 6          | false
  vent        | "vent"    | "vent gas from"         | 4          | true
  drop_water  | "drop"    | "drop water from"       | 4          | true
  top_up      | "top up"  | "top up the cell at"    | 12         | true
  drain       | "drain"   | "drain fuel from"       | 4          | true
}

// Only `fetch_crate` has a destination, which is the hold to stow the crate in.
pub data Order { job: Job, place: Place, destination: Place? = none }

pub fn Order.phrase(self) -> Text { "{@job.action} {grid.name_of(@place)}" }

// `pace` is the ticks that a step along a deck takes. A hand does their knack in half the time.
pub table Person | title: Str | pace: Size | knack: Job {
  ada            | "Ada"      | 2          | :patch
  bram           | "Bram"     | 3          | :fight_fire
  cleo           | "Cleo"     | 3          | :mend
  dov            | "Dov"      | 4          | :chip_ice
  effie          | "Effie"    | 2          | :fight_fire
  finn           | "Finn"     | 4          | :patch
  greta          | "Greta"    | 2          | :chip_ice
  hugo           | "Hugo"     | 3          | :mend
}

// The key that recalls this hand, and their mark on the screen.
pub fn Person.number(self) -> Int { Int(self) + 1 }

pub fn Person.ticks_for(self, job: Job) -> Int {
  if job == @knack { job.ticks / 2 } else { job.ticks }
}

// `stride` counts the ticks spent on the step that's under way, and `worked` those spent on the
// job.
pub data Task {
  order: Order,
  stride: Size = 0,
  worked: Size = 0,
  // If the hand has a crate in their arms, the event of picking it up.
  carrying: EventId? = none,
}

pub data Hand { person: Person, place: Place, task: Task? = none }

// `who` is a position in the crew, and `ticks` is how long they'll take to get there.
pub data Assignment { who: Size, ticks: Int }

// Picks the free hand who can reach one of the chart's goals first. A tie goes to the first listed.
pub fn soonest(crew: [Hand], chart: Chart) -> Assignment? {
  // The hand who's picked is free, and has a safe route that takes just the time that's promised.
  claim if result is some(picked) {
    picked.who < crew.size
      and crew[picked.who].task is none
      and chart.trip_from(crew[picked.who].place) is some(trip)
      and picked.ticks == crew[picked.who].person.pace * trip.effort
  }

  // If any free hand has any safe route, someone is picked, who gets there sooner or wins the tie.
  claim every who in 0..crew.size {
    every route: List<Place> {
      if crew[who].task is none and chart.is_safe_route(crew[who].place, route) {
        ticks = crew[who].person.pace * paths.effort_of(route)
        result is some(picked)
          and (picked.ticks < ticks or (picked.ticks == ticks and picked.who <= who))
      }
    }
  }

  var best: Assignment? = none
  for who, hand in crew {
    if hand.task is not none { continue }
    trip = chart.trip_from(hand.place) else continue
    ticks = hand.person.pace * trip.effort
    if best is not some(other) or ticks < other.ticks { best = Assignment { who, ticks } }
  }

  best
}

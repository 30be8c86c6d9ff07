// What's blamed when she's lost adrift, with her fuel gone or her engines stopped.
part of inquest

// Engines that had all stopped while there was still fuel share the blame for a ship that ran dry.
fn drifters(voyage: Voyage) -> List<Blame> {
  claim if not voyage.is_dry() { result == engine_stoppers(voyage) }
  claim if voyage.is_dry() { fuel_wasters(voyage).is_prefix_of(result) }
  claim every blame in result { blame.cause is not :orders(_, _) }
  claim every blame in result { blame.harm is not some(:tilted(_)) }

  dry = voyage.ran_dry() else return engine_stoppers(voyage)
  first_tick_adrift = voyage.tick - voyage.ticks_adrift + 1
  fuel_wasters(voyage) + if first_tick_adrift < dry.tick { engine_stoppers(voyage) } else { [] }
}

// Why the fuel didn't last.
fn fuel_wasters(voyage: Voyage) -> List<Blame> {
  // There's always a cause, nothing is blamed that cost no fuel, and cruising is never blamed.
  claim result.size > 0
  claim every blame in result { blame.harm is not some(:fuel_lost(fuel)) or fuel > 0 }
  claim every blame in result { blame.harm is none | some(:fuel_lost(_)) }
  claim every blame in result {
    if blame.cause is :event(id) {
      id < voyage.journal.events.size
        and voyage.journal.events[id].what is not :throttle_set(:cruise)
    }
  }

  claim every blame in result { blame.cause is not :orders(_, _) }

  // Each draining is blamed for all the fuel that it took.
  claim every id, event in voyage.journal.events {
    lost = -voyage.hull.account_of(id).weight
    if event.what is :drained(_, _, _) and lost > 0 {
      result.has(Blame { cause: :event(id), harm: :fuel_lost(lost) })
    }
  }

  // Casting off short is blamed just when the hangar warned of it.
  claim result.any(blame => blame.cause is :short_of_fuel | :endless_trip)
    == (Forecast.of(voyage.design).shortfall(voyage.route) is not none)

  var blamed = List<Blame>()
  match Forecast.of(voyage.design).shortfall(voyage.route) {
    some(:endless) => blamed.push(Blame { cause: :endless_trip, harm: none })
    some(:kilograms(fuel)) => blame_for_fuel(edit blamed, :short_of_fuel, fuel)
    none => {}
  }

  spec is_short = blamed.any(blame => blame.cause is :short_of_fuel | :endless_trip)
  for id, event in voyage.journal.events {
    invariant is_short == blamed.any(blame => blame.cause is :short_of_fuel | :endless_trip)

    if event.what is :burnt_out(_, :fuel) | :drained(_, _, _) {
      blame_for_fuel(edit blamed, :event(id), -voyage.hull.account_of(id).weight)
    }
  }

  blamed.extend(wasteful_spells(voyage, :slow))
  blamed.extend(wasteful_spells(voyage, :full))
  if voyage.waste.steepest is some(steepest) {
    fuel = voyage.waste.grams_lost_to_pitch / waste.grams_per_kilogram
    blame_for_fuel(edit blamed, :steep_flying(steepest), fuel)
  }

  if blamed.is_empty() { blamed.push(Blame { cause: :little_to_spare, harm: none }) }
  blamed
}

// Every spell at this setting that wasted fuel, unless that came to less than a kilogram in all.
// Part of a kilogram carries over to the next spell, so a short one may have no figure of its own.
fn wasteful_spells(voyage: Voyage, throttle: Throttle) -> List<Blame> {
  claim every blame in result {
    blame.cause is :event(id)
      and voyage.journal.what(id) == :throttle_set(throttle)
      and (blame.harm is none or (blame.harm is some(:fuel_lost(fuel)) and fuel > 0))
  }

  var spells = List<Blame>(), odd_grams = 0
  for id, event in voyage.journal.events {
    if event.what != :throttle_set(throttle) { continue }
    wasted = voyage.grams_beyond_cruise(id, throttle)
    if wasted <= 0 { continue }
    fuel = (odd_grams + wasted) / waste.grams_per_kilogram
    odd_grams = (odd_grams + wasted) % waste.grams_per_kilogram
    spells.push(Blame { cause: :event(id), harm: if fuel > 0 { :fuel_lost(fuel) } else { none } })
  }

  if spells.any(spell => spell.harm is not none) { spells } else { [] }
}

fn blame_for_fuel(edit blamed: List<Blame>, cause: Cause, fuel: Int) {
  if fuel > 0 { blamed.push(Blame { cause, harm: :fuel_lost(fuel) }) }
}

// A stopped engine is only to blame if all the others have stopped too.
fn engine_stoppers(voyage: Voyage) -> List<Blame> {
  claim if not voyage.are_engines_stopped() { result.is_empty() }

  // Otherwise each engine has one event to blame, which stalled it, set it alight or destroyed it.
  claim if voyage.are_engines_stopped() {
    places = voyage.design.places_of(:engine)
    result.size == places.size and every at, blame in result {
      blame.harm == :engine_stopped
        and blame.cause is :event(id)
        and voyage.damage[places[at]].engine_stopper() == id
        and voyage.journal.what(id)
          is some(:stalled(place) | :caught_fire(place, _, _) | :burnt_out(place, _))
        and place == places[at]
    }
  }

  var blamed = List<Blame>()
  for engine in voyage.design.places_of(:engine) {
    stopper = voyage.damage[engine].engine_stopper() else return []
    blamed.push(Blame { cause: :event(stopper), harm: :engine_stopped })
  }

  blamed
}

// What the claims mean by blaming the right event. None of this runs in flight.
part of voyage

// Each trouble remembers the event that began it, in this place.
spec fn is_damage_explained(log: Journal, place: Int, damage: Damage) -> Bool {
  (damage.leak is not some(leak)
      or (log.what(leak.event) is some(:torn(at, by)) and at == place and leak.rate == by.rate))
    and (damage.stall is not some(stall) or (log.what(stall) is some(:stalled(at)) and at == place))
    and (damage.fire is not some(fire)
      or (log.what(fire.event) is some(:caught_fire(at, _, _)) and at == place))
    and (damage.burnt_out is not some(end)
      or (log.what(end) is some(:burnt_out(at, _)) and at == place))
}

// Whether an event of this kind could have done this to the ship's lift and weight.
pub spec fn could_do(what: Happening?, account: Balance) -> Bool {
  match what {
    some(:cast_off) => true
    some(:torn(_, _) | :caught_fire(_, _, _) | :vented(_, _, _)) =>
      account.lift <= 0 and account.weight == 0
    some(:throttle_set(_) | :dropped_water(_, _, _) | :jettisoned(_, _) | :bailed_out(_, _)) =>
      account.lift == 0 and account.weight <= 0
    some(:burnt_out(_, _)) => account.lift <= 0 and account.weight <= 0
    some(:icing_began) => account.lift == 0
    some(:crew_stirred | :shifted_crate(_, _, _)) => account.lift == 0 and account.weight == 0
    else => false
  }
}

spec fn is_ice_weighed(glazes: [Glaze], loads: [Load]) -> Bool {
  every place, load in loads {
    load.ice == glazes.sum(glaze => if glaze.place == place { glaze.weight } else { 0 })
  }
}

spec fn is_ice_charged(glazes: [Glaze], log: Journal, aboard: Hull) -> Bool {
  every id, event in log.events {
    if event.what is :icing_began {
      aboard.account_of(id).weight
        == glazes.sum(glaze => if glaze.event == id { glaze.weight } else { 0 })
    }
  }
}

// What the claims mean by blaming the right event. None of this runs in flight.
part of voyage

// Each trouble remembers the event that began it, in this place.
spec fn is_damage_explained(log: Journal, place: Int, damage: Damage) -> Bool {
  (damage.leak is not some(leak)
      or (log.what(leak.event) is some(:torn(at, by)) and at == place and leak.rate == by.rate))
    and (damage.stall is not some(stall) or (log.what(stall) is some(:stalled(at)) and at == place))
    and (damage.fire is not some(fire)
      or (log.what(fire.event) is some(:caught_fire(at, _, _)) and at == place))
    and (damage.burnt_out is not some(end)
      or (log.what(end) is some(:burnt_out(at, _)) and at == place))
}

// Whether an event of this kind could have done this to the ship's lift and weight.
pub spec fn could_do(what: Happening?, account: Balance) -> Bool {
  match what {
    some(:torn(_, _) | :caught_fire(_, _, _) | :vented(_, _, _)) =>
      account.lift <= 0 and account.weight == 0
    some(:throttle_set(_) | :dropped_water(_, _, _) | :jettisoned(_, _) | :bailed_out(_, _)) =>
      account.lift == 0 and account.weight <= 0
    some(:burnt_out(_, _)) => account.lift <= 0 and account.weight <= 0
    some(:topped_up(_, _, flow)) => account.lift == flow.gas and account.weight == 0
    some(:drained(_, _, fuel)) => account.lift == 0 and account.weight == -fuel
    some(:icing_began) => account.lift == 0
    some(:crew_stirred | :shifted_crate(_, _, _)) => account.lift == 0 and account.weight == 0
    else => false
  }
}

spec fn is_ice_weighed(glazes: [Glaze], loads: [Load]) -> Bool {
  every place, load in loads {
    load.ice == glazes.sum(glaze => if glaze.place == place { glaze.weight } else { 0 })
  }
}

spec fn is_ice_charged(glazes: [Glaze], log: Journal, aboard: Hull) -> Bool {
  every id, event in log.events {
    if event.what is :icing_began {
      aboard.account_of(id).weight
        == glazes.sum(glaze => if glaze.event == id { glaze.weight } else { 0 })
    }
  }
}

spec fn Voyage.is_shift(self, id: Int) -> Bool {
  @journal.what(id) is some(:shifted_crate(_, _, _))
}

// Each shift is charged with whole steps of a crate, and none with moving crates one way while
// another is charged with moving them back.
pub spec fn Voyage.do_shifts_agree(self) -> Bool {
  every one, a in @hull.accounts {
    if @is_shift(one) {
      a.weight_along % 150 == 0 and a.weight_up % 150 == 0 and every other, b in @hull.accounts {
        if @is_shift(other) {
          not (a.weight_along < 0 < b.weight_along) and not (a.weight_up < 0 < b.weight_up)
        }
      }
    }
  }
}

// The shifts still agree after a step that undoes part of one, or that opposes none.
proof fn one_step_charged(before: Voyage, after: Voyage, charged: EventId, along: Int, up: Int) {
  spec was = before.hull.account_of(charged)
  spec now = after.hull.account_of(charged)

  require after.journal.events == before.journal.events and before.is_shift(charged)
  require (along == 0 and up.abs() == 1) or (up == 0 and along.abs() == 1)
  require now.weight_along == was.weight_along + 150 * along
    and now.weight_up == was.weight_up + 150 * up
  require every id, account in after.hull.accounts {
    id == charged or before.hull.accounts.get(id) == account
  }

  require along * was.weight_along + up * was.weight_up < 0
    or every id, account in before.hull.accounts {
      not before.is_shift(id) or along * account.weight_along + up * account.weight_up >= 0
    }

  claim if before.do_shifts_agree() { after.do_shifts_agree() } by {
    cases along == 0
    cases along + up > 0
  }
}

// Whether the log may give this as the cause of that. The weather and the player have no cause.
pub spec fn could_lead_to(cause: Happening?, effect: Happening) -> Bool {
  match effect {
    :torn(_, :hail) => cause == :entered(:hail)
    :torn(_, :gust) => cause == :entered(:gale)
    :torn(_, :lightning) | :caught_fire(_, _, :lightning) => cause == :entered(:thunder)
    :torn(_, :pressure) => cause == :rose_too_high
    :downdraft(_) => cause is some(:entered(:gale | :thunder))
    :icing_began => cause == :entered(:fog)
    :stalled(_) => cause == :icing_began
    :caught_fire(_, _, :overheating) => cause == :throttle_set(:full)
    :caught_fire(place, _, :spread_from(from)) =>
      cause is some(:caught_fire(at, _, _)) and at == from and grid.are_neighbors(from, place)
    :caught_fire(place, _, :burst_at(rack)) =>
      cause is some(:burst(at, _)) and at == rack and grid.are_neighbors(rack, place)
    :burnt_out(place, _) | :burst(place, _) | :put_out(_, place) =>
      cause is some(:caught_fire(at, _, _)) and at == place
    :emptied(place) | :patched(_, place) => cause is some(:torn(at, _)) and at == place
    :mended(_, place) => cause == :stalled(place)
    :bailed_out(_, place) => cause is some(:burnt_out(at, _)) and at == place
    :took_over(_, order) => cause is some(:turned_back(_, dropped)) and dropped == order
    :fuel_ran_out => cause is some(:throttle_set(_) | :drained(_, _, _))
    :top_up_failed(_, cell, hitch) => could_hinder(cause, cell, hitch)
    // These two are found by a search, and it's only tested that it finds something.
    :turned_back(_, _) => cause is none | some(:caught_fire(_, _, _) | :burnt_out(_, _))
    :rose_too_high => cause is none
      or cause is some(:throttle_set(_) | :dropped_water(_, _, _) | :jettisoned(_, _))
      or cause is some(:burnt_out(_, _) | :bailed_out(_, _) | :topped_up(_, _, _))
      or cause is some(:drained(_, _, _))
    :cast_off | :throttle_set(_) | :entered(_) | :ended(_) | :crew_stirred => cause is none
    :chipped_ice(_, _, _) | :shifted_crate(_, _, _) | :jettisoned(_, _) => cause is none
    :vented(_, _, _) | :dropped_water(_, _, _) | :topped_up(_, _, _) | :drained(_, _, _) =>
      cause is none
  }
}

spec fn could_hinder(cause: Happening?, cell: Place, hitch: Hitch) -> Bool {
  match hitch {
    :burnt_out => cause is some(:burnt_out(at, _)) and at == cell
    :alight => cause is some(:caught_fire(at, _, _)) and at == cell
    :torn => cause is some(:torn(at, _)) and at == cell
    :rack_alight => cause is some(:caught_fire(_, _, _))
    // These two are found by a search, and it's only tested that it finds something.
    :full => cause is none or (cause is some(:topped_up(_, at, _)) and at == cell)
    :no_gas => cause is none | some(:topped_up(_, _, _) | :burst(_, _))
  }
}

pub spec fn is_fair(log: Journal, cause: EventId?, effect: Happening) -> Bool {
  could_lead_to(if cause is some(id) { log.what(id) } else { none }, effect)
}

spec fn weather_at(legs: [Weather], distance: Int) -> Weather? {
  legs.get(min(distance / routes.leg_length, legs.size - 1))
}

spec fn Voyage.is_freezing(self) -> Bool {
  weather_at(@legs, @distance) == :fog and @altitude >= 400
}

spec fn has_gained_nothing(before: [Load], after: [Load], but_ice: Bool) -> Bool {
  after.size == before.size and every place, now in after {
    was = before[place]
    now.frame == was.frame
      and now.bottles <= was.bottles
      and now.bottled_gas <= was.bottled_gas
      and now.water <= was.water
      and now.fuel <= was.fuel
      and (but_ice or now.ice <= was.ice)
  }
}

// A cell gains no more than the log's top-ups gave it. A rack loses just what those same top-ups
// took from it, and what it burst with.
spec fn is_gas_conserved(before: [Load], old_log: Journal, after: [Load], log: Journal) -> Bool {
  after.size == before.size and every place, now in after {
    was = before[place]
    now.gas - was.gas <= gas_given_to(log, place) - gas_given_to(old_log, place)
      and was.bottled_gas - now.bottled_gas
        == gas_taken_from(log, place) - gas_taken_from(old_log, place)
  }
}

spec fn gas_given_to(log: Journal, place: Int) -> Int {
  log.events.sum(event => match event.what {
    :topped_up(_, cell, flow) if cell == place => flow.gas
    else => 0
  })
}

spec fn gas_taken_from(log: Journal, place: Int) -> Int {
  log.events.sum(event => match event.what {
    :topped_up(_, _, flow) if flow.rack == place => flow.gas
    :burst(rack, gas) if rack == place => gas
    else => 0
  })
}

pub spec fn Voyage.is_dry(self) -> Bool {
  every load in @hull.loads { load.fuel == 0 }
}

pub spec fn Voyage.are_engines_stopped(self) -> Bool {
  every place in 0..grid.place_count {
    damage = @damage[place]
    @design.part_at(place) != :engine
      or damage.stall is not none
      or damage.fire is not none
      or damage.burnt_out is not none
  }
}

// She cast off with an engine and with lift to spare. If she has been wrecked since, what's aboard
// or a downdraft accounts for it.
pub spec fn Voyage.is_fate_true(self) -> Bool {
  (launch, now) = (@hull.account_of(launch_event), @hull.balance)
  (any place in 0..grid.place_count { @design.part_at(place) == :engine })
    and 50 * (launch.lift - launch.weight) >= launch.lift > 0
    and match @ending {
      none => @altitude > 0 and @pitch.abs() < 300
      some(:landed) => @distance >= @legs.size * routes.leg_length
      some(:ditched) =>
        @downdraft is not none or 10_000 * (now.lift - now.weight) < max(now.lift, 1)
      some(:broke_up) => (@pitch >= 300
          and now.weight_along * now.lift < now.lift_along * now.weight)
        or (@pitch <= -300 and now.weight_along * now.lift > now.lift_along * now.weight)
      some(:adrift) => @is_dry() or @are_engines_stopped()
    }
}

// Looking ahead to what the orders under way will do. `best_first`, in mate.stet, says which of
// these each key goes by.
part of voyage

// What she'll hold once the top-ups that are under way have ended, if nothing else changes.
pub fn Voyage.loads_after_top_ups(self) -> List<Load> {
  claim result.size == grid.place_count

  due = @crew.filter_map(hand => {
    task = try hand.task
    if task.order.job is :top_up { (@ticks_left(hand, task), task.order.place) } else { none }
  })

  var loads = copy @hull.loads
  for (_, cell) in due.sorted_by(((ticks, _)) => ticks) {
    flow = @flow_to(cell, loads) else continue
    loads[flow.rack].bottled_gas -= flow.gas
    loads[cell].gas += flow.gas
  }

  loads
}

// The balance that she's expected to have, and the loads that one more top-up or drain would find.
pub data Prospect { balance: Balance, loads: List<Load> }

// Allows for the top-ups that are under way, and for what's being let go overboard. It leaves out
// crates that are being shifted, ice that's being chipped and where the hands will stand.
pub fn Voyage.rough_prospect(self, topped_up: [Load]) -> Prospect {
  var balance = Balance.of(topped_up), loads = copy topped_up
  for order in @crew.filter_map(hand => hand.task?.order) {
    let_go = let_go_by(order.job, loads[order.place])
    balance = balance.minus(Balance.at(order.place, let_go))
    loads[order.place].fuel -= let_go.fuel
  }

  Prospect { balance, loads }
}

// Allows for every order that's under way, by playing them all out with nothing else changing.
pub fn Voyage.full_prospect(self) -> Prospect {
  var later = copy self
  while later.crew.any(hand => hand.task is not none) { later.work_the_ship() }
  Prospect { balance: later.hull.balance, loads: later.hull.loads }
}

// How far from level one more order would then leave her, in tenths of a degree. It leaves out the
// walk of whoever is sent.
pub fn Voyage.angle_after(self, prospect: Prospect, order: Order) -> Int {
  gained = if order.job is :top_up { @flow_to(order.place, prospect.loads)?.gas else 0 } else { 0 }
  prospect.balance.plus(Balance.at(order.place, Load { gas: gained }))
    .minus(Balance.at(order.place, let_go_by(order.job, prospect.loads[order.place])))
    .trim()
    .abs()
}

// What a job is expected to take off the ship. A drain counts for what the tank would really lose,
// and the others for a full measure, even if there's less than that to take.
fn let_go_by(job: Job, load: Load) -> Load {
  match job {
    :drain => Load { fuel: drained_from(load) }
    :vent => Load { gas: gas_per_vent }
    :drop_water => Load { water: water_per_drop }
    :jettison => Load { cargo: crate_weight }
    else => Load {}
  }
}

// Whether this leak will have emptied its cell, or a fire have burned the place away, before the
// hand who'd be sent can finish. It allows for the orders that are under way there, and for no new
// harm.
pub fn Voyage.is_past_saving(self, order: Order) -> Bool {
  require order.job is :patch | :fight_fire

  picked = crew.soonest(@crew, @chart_for(order)) else return false
  ticks = picked.ticks + @crew[picked.who].person.ticks_for(order.job)

  damage = @damage[order.place]
  var gas_lost = ticks * (damage.leak?.rate else 0)
    + gas_per_vent * @ticks_until_done(:vent, order.place).count(left => left <= ticks)
  if damage.fire is some(fire) and @design.part_at(order.place) is some(part) {
    alight = min(ticks, @ticks_until_done(:fight_fire, order.place).min() else ticks)
    if fire.age + alight >= ticks_to_burn_out(part) { return true }
    gas_lost += alight * burning_rate
  }

  order.job is :patch and gas_lost >= @hull.loads[order.place].gas
}

// How long each hand who has this job at this place will take over it.
fn Voyage.ticks_until_done(self, job: Job, place: Place) -> List<Int> {
  @crew.filter_map(hand => {
    task = try hand.task
    if task.order == Order { job, place } { @ticks_left(hand, task) } else { none }
  })
}

// A hand who has just been cut off may yet be relieved, so their task counts as the last to end.
fn Voyage.ticks_left(self, hand: Hand, task: Task) -> Int {
  trip = @chart_for(task.order).trip_from(hand.place) else return Int.max_value()
  walking = hand.person.pace * trip.effort - task.stride
  walking + hand.person.ticks_for(task.order.job) - task.worked
}

// The first mate, who turns one key into an order. If the cursor is on something that the command
// applies to, that's where it goes. Otherwise the mate picks the place that needs it most.
import ./balance { Load }
import ./crew { Assignment, Job, Order }
import ./design { max_fill }
import ./grid { Place, column_of }
import ./voyage { Refusal, Voyage, fuel_per_drain, gas_per_vent, is_same_sheet, water_per_drop }

// screen/helm.stet has the keys for these, and the words for each reply.
pub table Command | job: Job {
  patch           | :patch
  fight_fire      | :fight_fire
  chip_ice        | :chip_ice
  mend            | :mend
  vent            | :vent
  drop_water      | :drop_water
  drain           | :drain
  shift_aft       | :fetch_crate
  shift_forward   | :fetch_crate
  jettison        | :jettison
  top_up          | :top_up
  go              | :stand
}

pub type Reply = sent(Order, Assignment) | refused(Order, Refusal) | needless | no_bottled_gas

// A cell with this much room, in kilograms of lift, is topped up before any with less.
const ample_room = 100

// Throughout, `topped_up` is what she'll hold once the top-ups that are under way have ended.

// Whether there's work here that the hands who already have orders won't see to.
spec fn is_left_to_do(voyage: Voyage, topped_up: [Load], order: Order) -> Bool {
  alike = voyage.crew.count(hand => {
    hand.task is some(task) and task.order.place == order.place and task.order.job == order.job
  })

  takers = voyage.crew.count(hand => {
    hand.task is some(task)
      and task.order.place == order.place
      and task.order.job is :fetch_crate | :jettison
  })

  voyage.is_called_for(order) and match order.job {
    :stand | :stow_crate => true
    :patch | :fight_fire | :mend => alike == 0
    :chip_ice => not will_be_knocked_off(voyage, order.place)
    :vent => voyage.hull.loads[order.place].gas > alike * 75
    :drop_water => voyage.hull.loads[order.place].water > alike * 200
    :drain => voyage.hull.loads[order.place].fuel > alike * 150
    :fetch_crate | :jettison => voyage.crates_lying_at(order.place) > takers
    :top_up => voyage.has_gas_to_draw_on(topped_up)
      and voyage.is_sound_cell(order.place)
      and topped_up[order.place].gas < 750
  }
}

// Chipping clears its own column and the one on either side, unless its own ice has already gone.
spec fn will_be_knocked_off(voyage: Voyage, ice: Place) -> Bool {
  any hand in voyage.crew {
    hand.task is some(task)
      and task.order.job is :chip_ice
      and voyage.hull.loads[task.order.place].ice > 0
      and -1 <= column_of(task.order.place) - column_of(ice) <= 1
  }
}

// A hold that's still there, with room for a crate besides those that are on their way.
spec fn can_take_a_crate(voyage: Voyage, hold: Place) -> Bool {
  coming = voyage.crew.count(hand => {
    hand.task is some(task)
      and (task.order.destination == hold or task.order == Order { job: :stow_crate, place: hold })
  })

  voyage.design.part_at(hold) == :hold
    and voyage.damage[hold].burnt_out is none
    and voyage.crates_lying_at(hold) + coming < 5
}

// Whether the order does what the command asks, and still needs doing.
spec fn fits(voyage: Voyage, topped_up: [Load], what: Command, order: Order) -> Bool {
  order.job == what.job and is_left_to_do(voyage, topped_up, order) and match order.destination {
    none => what is not :shift_aft | :shift_forward
    some(hold) => can_take_a_crate(voyage, hold)
      and ((what is :shift_aft and column_of(hold) < column_of(order.place))
        or (what is :shift_forward and column_of(hold) > column_of(order.place)))
  }
}

// A command means the cursor's place if it fits there. If not, any but `go` may mean any part.
spec fn could_mean(
  voyage: Voyage,
  topped_up: [Load],
  what: Command,
  cursor: Place,
  order: Order,
) -> Bool {
  fits(voyage, topped_up, what, order)
    and (order.place == cursor
      or (what is not :go and voyage.design.at(order.place) is not none and every other: Order {
        other.place != cursor or not fits(voyage, topped_up, what, other)
      }))
}

// If nobody can get to the most pressing place, the next is tried. A refusal is about the first.
pub fn command(edit voyage: Voyage, what: Command, cursor: Place) -> Reply {
  spec expected = (old voyage).loads_after_top_ups()

  // The order is one that was meant, and goes to the free hand who can get there soonest.
  claim if result is :sent(order, picked) {
    could_mean(old voyage, expected, what, cursor, order)
      and (old voyage).is_soonest(order, picked)
      and voyage.has_only_sent(old voyage, picked.who, order)
  }

  // Otherwise nothing changes, and there's a true reason against every order that it could mean.
  claim if result is not :sent(_, _) {
    identical(voyage, old voyage) and every order: Order {
      if could_mean(old voyage, expected, what, cursor, order) {
        result is :refused(_, _) and (old voyage).is_impossible(order)
      }
    }
  }

  // The reason that the player is given is true.
  claim if result is :refused(order, refusal) {
    could_mean(old voyage, expected, what, cursor, order)
      and (old voyage).is_true_refusal(order, refusal)
  }

  claim (result is :no_bottled_gas)
    == (what is :top_up and not (old voyage).has_gas_to_draw_on(expected))

  topped_up = voyage.loads_after_top_ups()
  if what is :top_up and voyage.rack_to_draw_on(topped_up) is none { return :no_bottled_gas }

  var reply = Reply.needless
  orders = candidates(voyage, topped_up, what, cursor)
  for tried, order in orders {
    invariant identical(voyage, old voyage)
      and if tried == 0 { reply is :needless } else { reply is :refused(_, _) }
    invariant every at in 0..tried { (old voyage).is_impossible(orders[at]) }

    picked = voyage.give(order) catch refusal {
      if reply is :needless { reply = :refused(order, refusal) }
      continue
    }

    return :sent(order, picked)
  }

  reply
}

// The orders that a command could mean, the best first.
fn candidates(voyage: Voyage, topped_up: [Load], what: Command, cursor: Place) -> List<Order> {
  claim every order: Order {
    result.has(order) == could_mean(voyage, topped_up, what, cursor, order)
  }

  at_cursor = orders_at(voyage, topped_up, what, cursor)
  if what is :go or not at_cursor.is_empty() { return at_cursor }
  everywhere = voyage.design.places().flat_map(place => orders_at(voyage, topped_up, what, place))
  prove every order: Order {
    everywhere.has(order)
      == (voyage.design.at(order.place) is not none and fits(voyage, topped_up, what, order))
  }

  best_first(voyage, topped_up, what.job, everywhere)
}

// Sorts the orders for one job. A tie goes to the higher place, then the one further aft. Each job
// looks only as far ahead as it says here, and foresight.stet has what those ways allow for.
fn best_first(
  voyage: Voyage,
  topped_up: [Load],
  job: Job,
  take orders: List<Order>,
) -> List<Order> {
  claim every order: Order { result.has(order) == orders.has(order) }

  match job {
    :stand | :stow_crate | :mend => orders
    :patch => orders.sorted_by(order => {
      (voyage.is_past_saving(order), -(voyage.damage[order.place].leak?.rate else 0))
    })
    :fight_fire => orders.sorted_by(order => {
      (voyage.is_past_saving(order), -(voyage.damage[order.place].fire?.age else 0))
    })
    :chip_ice => orders.sorted_by(order => -voyage.hull.loads[order.place].ice)
    :fetch_crate => orders.sorted_by(order => -columns_carried(order))
    :vent | :drop_water | :jettison => {
      prospect = voyage.rough_prospect(topped_up)
      orders.sorted_by(order => voyage.angle_after(prospect, order))
    }
    :top_up => {
      prospect = voyage.rough_prospect(topped_up)
      orders.sorted_by(order => {
        is_nearly_full = voyage.room_in(order.place, topped_up) < ample_room
        (is_nearly_full, voyage.angle_after(prospect, order))
      })
    }
    :drain => {
      prospect = voyage.full_prospect()
      orders.sorted_by(order => voyage.angle_after(prospect, order))
    }
  }
}

fn columns_carried(shift: Order) -> Int {
  (column_of(shift.destination else shift.place) - column_of(shift.place)).abs()
}

fn orders_at(voyage: Voyage, topped_up: [Load], what: Command, place: Place) -> List<Order> {
  claim every order: Order {
    result.has(order) == (order.place == place and fits(voyage, topped_up, what, order))
  }

  order = Order { job: what.job, place }
  if not is_waiting(voyage, topped_up, order) { return [] }
  if what is not :shift_aft | :shift_forward { return [order] }

  direction = if what is :shift_aft { -1 } else { 1 }
  holds = voyage.design.places_of(:hold).filter(hold => {
    (column_of(hold) - column_of(place)).sign() == direction and has_room(voyage, hold)
  })

  shifts = holds.map(hold => Order { ..order, destination: hold })
  prove every shift in shifts {
    shift.place == place and fits(voyage, topped_up, what, shift)
  }

  shifts.sorted_by(shift => -columns_carried(shift))
}

inline fn count_under_way(voyage: Voyage, is_counted: fn(Order) -> Bool) -> Int {
  voyage.crew.count(hand => hand.task is some(task) and is_counted(task.order))
}

// Whether there's work here beyond what has been ordered already.
fn is_waiting(voyage: Voyage, topped_up: [Load], order: Order) -> Bool {
  claim result == is_left_to_do(voyage, topped_up, order)

  if not voyage.has_work(order) { return false }
  alike = count_under_way(voyage, other => other.place == order.place and other.job == order.job)
  load = voyage.hull.loads[order.place]
  match order.job {
    :stand | :stow_crate => true
    :patch | :fight_fire | :mend => alike == 0
    :chip_ice => count_under_way(voyage, other => {
      other.job is :chip_ice and voyage.has_work(other) and is_same_sheet(other.place, order.place)
    }) == 0
    :vent => load.gas > alike * gas_per_vent
    :drop_water => load.water > alike * water_per_drop
    :drain => load.fuel > alike * fuel_per_drain
    :fetch_crate | :jettison => voyage.loose_crates(order.place)
      > count_under_way(voyage, other => {
        other.place == order.place and other.job is :fetch_crate | :jettison
      })
    :top_up => voyage.flow_to(order.place, topped_up) is not none
  }
}

fn has_room(voyage: Voyage, hold: Place) -> Bool {
  claim if voyage.design.part_at(hold) == :hold { result == can_take_a_crate(voyage, hold) }

  coming = count_under_way(voyage, order => {
    order.destination == hold or order == Order { job: :stow_crate, place: hold }
  })

  voyage.damage[hold].burnt_out is none and voyage.loose_crates(hold) + coming < max_fill
}

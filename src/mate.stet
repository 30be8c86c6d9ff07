// The first mate, who turns one key into an order. If the cursor is on something that the command
// applies to, that's where it goes. Otherwise the mate picks the place that needs it most.
import ./balance { Balance, Load }
import ./crew { Assignment, Job, Order }
import ./design { max_fill }
import ./grid { Place, column_of }
import ./voyage { Refusal, Voyage, crate_weight, gas_per_vent, water_per_drop }

pub table Command | key: Char | job: Job     | if_needless: Str {
  patch           | 'p'       | :patch       | "No leak is waiting for a patch."
  fight_fire      | 'f'       | :fight_fire  | "No fire is waiting to be fought."
  chip_ice        | 'i'       | :chip_ice    | "No ice is waiting to be chipped off."
  mend            | 'm'       | :mend        | "No engine is waiting to be mended."
  vent            | 'v'       | :vent        | "There's no gas to vent."
  drop_water      | 'd'       | :drop_water  | "There's no water left to drop."
  shift_aft       | ','       | :fetch_crate | "No crate has a hold with room aft of it."
  shift_forward   | '.'       | :fetch_crate | "No crate has a hold with room forward of it."
  jettison        | 'j'       | :jettison    | "There's no crate to throw overboard."
  go              | 'g'       | :stand       | "The crew can only stand in walkways, cabins and holds."
}

pub type Reply = sent(Order, Assignment) | refused(Order, Refusal) | needless

// If nobody can get to the most pressing place, the next is tried. A refusal is about the first.
pub fn command(edit voyage: Voyage, what: Command, cursor: Place) -> Reply {
  var reply = Reply.needless
  for order in candidates(voyage, what, cursor) {
    picked = voyage.give(order) catch refusal {
      if reply is :needless { reply = :refused(order, refusal) }
      continue
    }

    return :sent(order, picked)
  }

  reply
}

// The orders that a command could mean, the best first.
fn candidates(voyage: Voyage, what: Command, cursor: Place) -> List<Order> {
  at_cursor = orders_at(voyage, what, cursor)
  if what is :go or not at_cursor.is_empty() { return at_cursor }
  everywhere = voyage.design.places().flat_map(place => orders_at(voyage, what, place))
  everywhere.sorted_by(order => rank(voyage, order))
}

fn orders_at(voyage: Voyage, what: Command, place: Place) -> List<Order> {
  order = Order { job: what.job, place }
  if not is_waiting(voyage, order) { return [] }
  if what is not :shift_aft | :shift_forward { return [order] }

  direction = if what is :shift_aft { -1 } else { 1 }
  holds = voyage.design.places_of(:hold).filter(hold => {
    (column_of(hold) - column_of(place)).sign() == direction and has_room(voyage, hold)
  })

  holds.map(hold => Order { ..order, destination: hold }).sorted_by(shift => rank(voyage, shift))
}

fn orders_under_way(voyage: Voyage) -> List<Order> {
  voyage.crew.filter_map(hand => hand.task?.order)
}

// Whether there's work here beyond what has been ordered already.
fn is_waiting(voyage: Voyage, order: Order) -> Bool {
  if not voyage.has_work(order) { return false }
  here = orders_under_way(voyage).filter(other => other.place == order.place)
  alike = here.count(other => other.job == order.job)
  load = voyage.hull.loads[order.place]
  match order.job {
    :stand | :stow_crate => true
    :patch | :fight_fire | :chip_ice | :mend => alike == 0
    :vent => load.gas > alike * gas_per_vent
    :drop_water => load.water > alike * water_per_drop
    :fetch_crate | :jettison =>
      voyage.loose_crates(order.place) > here.count(other => other.job is :fetch_crate | :jettison)
  }
}

fn has_room(voyage: Voyage, hold: Place) -> Bool {
  coming = orders_under_way(voyage).count(order => {
    order.destination == hold or order == Order { job: :stow_crate, place: hold }
  })

  voyage.damage[hold].burnt_out is none and voyage.loose_crates(hold) + coming < max_fill
}

// The lower the rank, the better the order. Gas and weight go from wherever best levels the ship.
fn rank(voyage: Voyage, order: Order) -> Int {
  damage = voyage.damage[order.place]
  match order.job {
    :stand | :stow_crate | :mend => 0
    :patch => -(damage.leak?.rate else 0)
    :fight_fire => -(damage.fire?.age else 0)
    :chip_ice => -voyage.hull.loads[order.place].ice
    :fetch_crate => -(column_of(order.destination else order.place) - column_of(order.place)).abs()
    :vent | :drop_water | :jettison => {
      var after = voyage.hull.balance.minus(let_go_by(order))
      for other in orders_under_way(voyage) { after = after.minus(let_go_by(other)) }
      after.trim().abs()
    }
  }
}

// What an order takes off the ship, if there's a full measure there to take.
fn let_go_by(order: Order) -> Balance {
  Balance.at(order.place, match order.job {
    :vent => Load { gas: gas_per_vent }
    :drop_water => Load { water: water_per_drop }
    :jettison => Load { cargo: crate_weight }
    else => Load {}
  })
}

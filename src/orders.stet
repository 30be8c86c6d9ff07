// Giving orders, and walking the crew to them.
part of voyage

pub type Refusal = nothing_to_do | all_busy | no_safe_route

// What the claims mean by a safe place: a walkway, cabin or hold that isn't on fire or burnt out.
pub spec fn Voyage.is_harmless(self, place: Place) -> Bool {
  @design.part_at(place) is some(:walkway | :cabin | :hold)
    and @damage.get(place) is some(damage)
    and damage.fire is none
    and damage.burnt_out is none
}

// Every hand is where they were before.
spec fn has_nobody_moved(before: [Hand], after: [Hand]) -> Bool {
  every hand in after {
    any was in before { was.person == hand.person and was.place == hand.place }
  }
}

// Every hand is where they were before, or else somewhere harmless.
pub spec fn Voyage.has_walked_safely(self, before: [Hand]) -> Bool {
  every hand in @crew {
    @is_harmless(hand.place)
      or any was in before { was.person == hand.person and was.place == hand.place }
  }
}

// What the crew do never makes a place harmful.
spec fn Voyage.is_no_less_safe(self, before: Voyage) -> Bool {
  every place in 0..grid.place_count { not before.is_harmless(place) or @is_harmless(place) }
}

pub fn Voyage.is_safe(self, place: Place) -> Bool {
  claim result == @is_harmless(place)

  @design.is_walkable(place) and @damage[place].fire is none and @damage[place].burnt_out is none
}

// Where a hand can do a job from. Crates need them on the spot, and the rest can be done from next
// door.
pub spec fn can_work_from(order: Order, place: Place) -> Bool {
  place == order.place
    or (order.job is :patch | :fight_fire | :chip_ice | :mend | :vent | :drop_water | :top_up
        | :drain
      and grid.are_neighbors(order.place, place))
}

// A walk through harmless places, one neighbor after another, to where the job can be done.
pub spec fn Voyage.is_safe_route(self, start: Place, order: Order, route: [Place]) -> Bool {
  route.size > 0
    and route[0] == start
    and (every i in 0..route.size { @is_harmless(route[i]) })
    and (every i in 1..route.size { grid.are_neighbors(route[i - 1], route[i]) })
    and can_work_from(order, route[route.size - 1])
}

// The hand is free and has a safe route that takes just the time that's promised. No free hand has
// a quicker one, or one as quick and a lower number.
pub spec fn Voyage.is_soonest(self, order: Order, picked: Assignment) -> Bool {
  @crew.get(picked.who) is some(sent)
    and sent.task is none
    and (any route: List<Place> {
      @is_safe_route(sent.place, order, route)
        and picked.ticks == sent.person.pace * paths.effort_of(route)
    })
    and every who, hand in @crew {
      every route: List<Place> {
        if hand.task is none and @is_safe_route(hand.place, order, route) {
          ticks = hand.person.pace * paths.effort_of(route)
          picked.ticks < ticks or (picked.ticks == ticks and picked.who <= who)
        }
      }
    }
}

// Whether this is a true reason not to send anybody.
pub spec fn Voyage.is_true_refusal(self, order: Order, refusal: Refusal) -> Bool {
  match refusal {
    :nothing_to_do => not @is_called_for(order)
    :all_busy => every hand in @crew { hand.task is not none }
    :no_safe_route => @is_undeliverable(order) or @is_out_of_reach(order)
  }
}

pub spec fn Voyage.is_impossible(self, order: Order) -> Bool {
  not @is_called_for(order) or @is_undeliverable(order) or @is_out_of_reach(order)
}

spec fn Voyage.is_out_of_reach(self, order: Order) -> Bool {
  every hand in @crew {
    every route: List<Place> {
      hand.task is not none or not @is_safe_route(hand.place, order, route)
    }
  }
}

spec fn Voyage.is_undeliverable(self, order: Order) -> Bool {
  order.destination is some(hold) and every route: List<Place> {
    not @is_safe_route(order.place, Order { job: :stow_crate, place: hold }, route)
  }
}

// The one hand has the order, and nothing else about the voyage has changed.
pub spec fn Voyage.has_only_sent(self, before: Voyage, who: Size, order: Order) -> Bool {
  before.crew.get(who) is some(hand)
    and @crew == before.crew.with_item_at(who, Hand { ..hand, task: Task { order } })
    and identical(self, Voyage { ..before, crew: @crew })
}

// The safe ways to wherever this order can be carried out from.
fn Voyage.chart_for(self, order: Order) -> Chart {
  claim every place in 0..grid.place_count { result.safe.has(place) == @is_harmless(place) }
  claim every place in 0..grid.place_count {
    result.goals.has(place) == can_work_from(order, place)
  }

  Chart.new(grid.places_where(place => @is_safe(place)), stations_for(order))
}

// The places that an order can be carried out from.
fn stations_for(order: Order) -> List<Place> {
  if order.job.reaches { [order.place] + grid.neighbors(order.place) } else { [order.place] }
}

// Sends the free hand who can get there soonest, or fails at once with the reason that nobody can.
pub fn Voyage.give(edit self, order: Order) -> Assignment {
  claim if succeeds {
    (old self).is_called_for(order)
      and not (old self).is_undeliverable(order)
      and (old self).is_soonest(order, result)
      and @has_only_sent(old self, result.who, order)
  }

  claim if fails refusal { (old self).is_true_refusal(order, refusal) }
  claim if fails { identical(self, old self) }

  if not @has_work(order) { fail Refusal.nothing_to_do }
  if not @can_deliver(order) { fail Refusal.no_safe_route }
  picked = crew.soonest(@crew, @chart_for(order)) else {
    fail if @crew.any(hand => hand.task is none) { Refusal.no_safe_route } else { Refusal.all_busy }
  }

  @crew[picked.who].task = Task { order }
  picked
}

// Nobody is sent for a crate that they couldn't then carry safely to its destination.
fn Voyage.can_deliver(self, order: Order) -> Bool {
  claim result == not @is_undeliverable(order)

  hold = order.destination else return true
  @chart_for(Order { job: :stow_crate, place: hold }).trip_from(order.place) is not none
}

// Frees a hand from their job, where they stand.
pub fn Voyage.recall(edit self, who: Size) {
  require who < @crew.size

  @crew[who].task = none
}

fn Voyage.carry_on(edit self, who: Size) {
  claim @has_walked_safely(old @crew) and @is_no_less_safe(old self)

  task = @crew[who].task else return
  if @has_work(task.order) { @pursue(who, task.order) } else { @recall(who) }
}

// The route is worked out afresh at each tick, since a fire may have started or gone out.
fn Voyage.pursue(edit self, who: Size, order: Order) {
  proved require @crew.get(who)?.task?.order == order and @is_called_for(order)
  claim @has_walked_safely(old @crew) and @is_no_less_safe(old self)

  match @next_move(@crew[who].place, order) {
    :step_to(next) => @walk(who, next)
    :arrived => @work(who)
    :cut_off => @turn_back(who, order)
  }
}

type Move = step_to(Place) | arrived | cut_off

fn Voyage.next_move(self, start: Place, order: Order) -> Move {
  claim if result is :step_to(next) { @is_harmless(next) and grid.are_neighbors(start, next) }
  claim if result is :arrived { @is_harmless(start) and can_work_from(order, start) }
  claim if result is :cut_off {
    every route: List<Place> { not @is_safe_route(start, order, route) }
  }

  trip = @chart_for(order).trip_from(start) else return :cut_off
  if trip.places.size > 1 { :step_to(trip.places[1]) } else { :arrived }
}

fn Voyage.walk(edit self, who: Size, next: Place) {
  proved require @is_harmless(next)
  proved require @crew.get(who) is some(hand) and grid.are_neighbors(hand.place, next)
  claim @has_walked_safely(old @crew) and @is_no_less_safe(old self)

  needed = @crew[who].person.pace * paths.step_effort(@crew[who].place, next)
  edit task = @crew[who].task else return
  task.stride += 1
  if task.stride >= needed { @move_hand(who, next) }
}

fn Voyage.work(edit self, who: Size) {
  proved require @crew.get(who)?.task is some(task) and @is_called_for(task.order)
  claim @is_no_less_safe(old self)

  person = @crew[who].person
  edit task = @crew[who].task else return
  task.worked += 1
  if task.worked < person.ticks_for(task.order.job) { return }
  order = task.order
  @recall(who)
  @finish(who, order)
}

// Fire has cut this hand off, so the order goes to whoever else is free and can still get there.
fn Voyage.turn_back(edit self, who: Size, order: Order) {
  claim @is_no_less_safe(old self)

  @recall(who)
  turned_back = @record(:turned_back(@crew[who].person, order), @obstacle(@crew[who].place, order))
  if order.job is :stow_crate { return }  // The crate stays where it was put down.
  relief = @give(order) catch _ { return }
  _ = @record(:took_over(@crew[relief.who].person, order), turned_back)
}

// The first fire, or what it left, on the route that would be quickest in an undamaged ship.
fn Voyage.obstacle(self, start: Place, order: Order) -> EventId? {
  claim if result is some(id) {
    @journal.what(id) is some(:caught_fire(_, _, _) | :burnt_out(_, _))
  }

  undamaged = Chart.new(grid.places_where(place => @design.is_walkable(place)), stations_for(order))
  blocked = try (try undamaged.trip_from(start)).places.first_where(place => not @is_safe(place))
  @damage[blocked].fire?.event else @damage[blocked].burnt_out
}

// This is the only way that a hand changes place.
fn Voyage.move_hand(edit self, who: Size, to: Place) {
  proved require @is_harmless(to)
  proved require @crew.get(who) is some(hand)
    and (hand.task?.carrying is none or grid.are_neighbors(hand.place, to))
  claim @has_walked_safely(old @crew) and @is_no_less_safe(old self)

  // All walking shares one account, so a hand who goes and comes back is blamed for nothing.
  walking = @walking_event else @record(:crew_stirred)
  @walking_event = walking
  if @crew[who].task?.carrying is some(shift) { @move_crate(@crew[who].place, to, shift) }
  @hull.change(@crew[who].place, walking, load => load.crew -= forecast.hand_weight)
  @hull.change(to, walking, load => load.crew += forecast.hand_weight)
  @crew[who].place = to
  if edit @crew[who].task is some(task) { task.stride = 0 }
}

// Takes a crate one step, as part of this shift. If the step undoes an earlier shift, it comes off
// that one's account instead, so a crate that's carried away and back again is blamed for nothing.
fn Voyage.move_crate(edit self, from: Place, to: Place, shift: EventId) {
  proved require @journal.what(shift) is some(:shifted_crate(_, _, _))
  proved require grid.are_neighbors(from, to)
  claim identical(self, Voyage { ..old self, hull: @hull, shifted_to: @shifted_to })

  @shifted_to[shift] = to
  charged = @shift_undone_by(from, to) else shift
  @hull.change(from, charged, load => load.cargo -= crate_weight)
  @hull.change(to, charged, load => load.cargo += crate_weight)

  spec was = (old @hull).account_of(charged)
  spec along = grid.column_of(to) - grid.column_of(from)
  spec up = grid.level_of(to) - grid.level_of(from)
  prove (along == 0 and up.abs() == 1) or (up == 0 and along.abs() == 1)
  prove @hull.account_of(charged).weight_along == was.weight_along + 150 * along
  prove @hull.account_of(charged).weight_up == was.weight_up + 150 * up
  proof one_step_charged(old self, self, charged, along, up)
}

// The latest shift that's still charged with moving crates the opposite way to this step.
fn Voyage.shift_undone_by(self, from: Place, to: Place) -> EventId? {
  claim if result is some(id) { @is_shift(id) and is_opposed(@hull.account_of(id), from, to) }

  claim if result is none {
    every id, account in @hull.accounts { not (@is_shift(id) and is_opposed(account, from, to)) }
  }

  for id, event in reverse @journal.events {
    if event.what is :shifted_crate(_, _, _) and is_opposed(@hull.account_of(id), from, to) {
      return id
    }
  }

  none
}

fn is_opposed(moved: Balance, from: Place, to: Place) -> Bool {
  along = grid.column_of(to) - grid.column_of(from)
  up = grid.level_of(to) - grid.level_of(from)
  along * moved.weight_along + up * moved.weight_up < 0
}

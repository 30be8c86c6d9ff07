// Giving orders, and walking the crew to them.
part of voyage

pub type Refusal = nothing_to_do | all_busy | no_safe_route

pub fn Voyage.is_safe(self, place: Place) -> Bool {
  @design.is_walkable(place) and @damage[place].fire is none and @damage[place].burnt_out is none
}

// The safe ways to wherever this order can be carried out from.
fn Voyage.chart_for(self, order: Order) -> Chart {
  claim every place in 0..grid.place_count { result.safe.has(place) == @is_safe(place) }

  Chart.new(grid.places_where(place => @is_safe(place)), stations_for(order))
}

// The places that an order can be carried out from.
fn stations_for(order: Order) -> List<Place> {
  if order.job.reaches { [order.place] + grid.neighbors(order.place) } else { [order.place] }
}

// Sends the free hand who can get there soonest, or fails at once with the reason that nobody can.
pub fn Voyage.give(edit self, order: Order) -> Assignment {
  claim if succeeds {
    crew.soonest(old @crew, (old self).chart_for(order)) == result
      and @crew[result.who].task == Task { order }
  }

  claim fails
    == (not (old self).has_work(order)
      or crew.soonest(old @crew, (old self).chart_for(order)) is none)
  claim if fails { identical(self, old self) }

  if not @has_work(order) { fail Refusal.nothing_to_do }
  picked = crew.soonest(@crew, @chart_for(order)) else {
    fail if @crew.any(hand => hand.task is none) { Refusal.no_safe_route } else { Refusal.all_busy }
  }

  @crew[picked.who].task = Task { order }
  picked
}

// Frees a hand from their job, where they stand.
pub fn Voyage.recall(edit self, who: Size) {
  require who < @crew.size

  @crew[who].task = none
}

// The route is worked out afresh at each tick, since the ship may have changed.
fn Voyage.carry_on(edit self, who: Size) {
  hand = @crew[who]
  task = hand.task else return
  if not @has_work(task.order) { return @recall(who) }
  trip = @chart_for(task.order).trip_from(hand.place) else return @turn_back(who, task.order)

  if trip.places.get(1) is some(next) {
    if task.stride + 1 < hand.person.pace * paths.step_effort(hand.place, next) {
      @crew[who].task = Task { ..task, stride: task.stride + 1 }
    } else {
      @move_hand(who, next)
      @crew[who].task = Task { ..task, stride: 0 }
    }
  } else if task.worked + 1 < hand.person.ticks_for(task.order.job) {
    @crew[who].task = Task { ..task, worked: task.worked + 1 }
  } else {
    @recall(who)
    @finish(who, task.order)
  }
}

// Fire has cut this hand off, so the order goes to whoever else is free and can still get there.
fn Voyage.turn_back(edit self, who: Size, order: Order) {
  @recall(who)
  turned_back = @record(:turned_back(@crew[who].person, order), @obstacle(@crew[who].place, order))
  relief = @give(order) catch _ { return }
  _ = @record(:took_over(@crew[relief.who].person, order), turned_back)
}

// The first fire, or what it left, on the route that would be quickest in an undamaged ship.
fn Voyage.obstacle(self, start: Place, order: Order) -> EventId? {
  undamaged = Chart.new(grid.places_where(place => @design.is_walkable(place)), stations_for(order))
  blocked = try (try undamaged.trip_from(start)).places.first_where(place => not @is_safe(place))
  @damage[blocked].fire?.event else @damage[blocked].burnt_out
}

// This is the only way that a hand changes place.
fn Voyage.move_hand(edit self, who: Size, to: Place) {
  proved require @is_safe(to)

  // All walking shares one account, so a hand who goes and comes back is blamed for nothing.
  walking = @walking_event else @record(:crew_stirred)
  @walking_event = walking
  @hull.change(@crew[who].place, walking, load => load.crew -= forecast.hand_weight)
  @hull.change(to, walking, load => load.crew += forecast.hand_weight)
  @crew[who].place = to
}

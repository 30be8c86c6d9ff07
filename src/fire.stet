// Fire: how it starts, spreads and ends, and how the crew get away from it.
part of voyage

// Above this height in meters, lightning strikes twice as often.
pub const lightning_height = 1200

// A fire has to burn for this many ticks before it can spread.
const ticks_to_take_hold = 32

// The kilograms of lift that a burning cell loses in a tick.
const burning_rate = 6

pub data Fire { event: EventId, age: Size = 0 }

// The chance in a thousand, each tick, that a part catches from a fire beside it.
table chance_to_catch(part: Part) -> Int {
  :helium                                => 0
  :ballast                               => 0
  :hydrogen or :fuel or :rack            => 16
  :walkway or :engine or :cabin or :hold => 10
}

pub table ticks_to_burn_out(part: Part) -> Int {
  :rack     => 60
  :hydrogen => 80
  else      => 120
}

fn Voyage.can_catch_fire(self, place: Place) -> Bool {
  part = @design.part_at(place) else return false
  chance_to_catch(part) > 0 and @damage[place].fire is none and @damage[place].burnt_out is none
}

fn Voyage.ignite(edit self, place: Place, by: Spark, cause: EventId) {
  proved require every part: Part { is_fair(@journal, cause, :caught_fire(place, part, by)) }

  part = @design.part_at(place) else return
  if not @can_catch_fire(place) { return }
  @damage[place].fire = Fire { event: @record(:caught_fire(place, part, by), cause) }
}

fn Voyage.strike_lightning(edit self) {
  proved require @journal.what(@weather_event) == :entered(:thunder)

  place = @rng.choice(@exposed_places()) else return
  if @design.part_at(place) == :helium {
    @tear_one_of([place], :lightning, @weather_event)
  } else {
    @ignite(place, :lightning, @weather_event)
  }
}

fn Voyage.overheat_engines(edit self) {
  if @throttle is not :full { return }
  for engine in @running_engines() {
    if @happens(2) { @ignite(engine, :overheating, @throttle_event) }
  }
}

// A fire that starts during this doesn't burn until the next tick.
fn Voyage.burn(edit self) {
  for place in grid.places_where(place => @damage[place].fire is not none) { @burn_at(place) }
}

fn Voyage.burn_at(edit self, place: Place) {
  fire = @damage[place].fire else return
  part = @design.part_at(place) else panic("there's a fire where there's no part")
  @feed_fire(place)
  if fire.age >= ticks_to_take_hold { @spread_fire(place, fire) }
  if fire.age + 1 >= ticks_to_burn_out(part) { @burn_out(place, part, fire) }
}

fn Voyage.feed_fire(edit self, place: Place) {
  fire = @damage[place].fire else return
  @damage[place].fire = Fire { ..fire, age: fire.age + 1 }
  @hull.change(place, fire.event, load => load.gas -= min(load.gas, burning_rate))
}

fn Voyage.spread_fire(edit self, from: Place, fire: Fire) {
  proved require @journal.what(fire.event) is some(:caught_fire(at, _, _)) and at == from

  for next in grid.neighbors(from) {
    part = @design.part_at(next) else continue
    if @happens(chance_to_catch(part)) { @ignite(next, :spread_from(from), fire.event) }
  }
}

fn Voyage.burn_out(edit self, place: Place, part: Part, fire: Fire) {
  proved require @journal.what(fire.event) is some(:caught_fire(at, _, _)) and at == place

  if @hull.loads[place].bottled_gas > 0 { @burst(place, fire) }
  event = @record(:burnt_out(place, part), fire.event)
  @damage[place] = Damage { burnt_out: event }
  @abandon(place, event)
  @gut(place, event)
}

fn Voyage.abandon(edit self, place: Place, cause: EventId) {
  proved require @journal.what(cause) is some(:burnt_out(at, _)) and at == place
  claim @hull.loads[place].crew == 0

  while @crew.find_where(hand => hand.place == place) is some(who) { @bail_out(who, cause) }
}

// Only the girders are left, with any ice that's on them.
fn Voyage.gut(edit self, place: Place, cause: EventId) {
  proved require @journal.what(cause) is some(:burnt_out(_, _))
  proved require @hull.loads[place].crew == 0 and @hull.loads[place].bottled_gas == 0

  @hull.change(place, cause, load => load = Load { frame: load.frame, ice: load.ice })
}

// The gas that's lost neither weighed nor lifted anything, so it adds nothing to the fire's
// account.
fn Voyage.burst(edit self, rack: Place, fire: Fire) {
  proved require @journal.what(fire.event) is some(:caught_fire(at, _, _)) and at == rack
  claim @hull.loads[rack].bottled_gas == 0

  event = @record(:burst(rack, @hull.loads[rack].bottled_gas), fire.event)
  @hull.change(rack, fire.event, load => load.bottled_gas = 0)
  for next in grid.neighbors(rack) {
    invariant @hull.loads[rack].bottled_gas == 0

    @ignite(next, :burst_at(rack), event)
  }
}

fn Voyage.bail_out(edit self, who: Size, cause: EventId) {
  proved require @journal.what(cause) is some(:burnt_out(at, _)) and @crew.get(who)?.place == at

  Hand { person, place, .. } = @crew[who]
  jump = @record(:bailed_out(person, place), cause)
  @hull.change(place, jump, load => load.crew -= forecast.hand_weight)
  _ = @crew.remove(who)
}

// A hand who's caught in a fire jumps to any safe place beside it, and is trapped if there's none.
fn Voyage.flee_fire(edit self, who: Size) {
  claim @has_walked_safely(old @crew) and @is_no_less_safe(old self)

  if @is_safe(@crew[who].place) { return }
  for refuge in grid.neighbors(@crew[who].place) {
    if @is_safe(refuge) { return @move_hand(who, refuge) }
  }
}

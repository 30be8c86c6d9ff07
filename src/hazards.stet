// What the weather and too great a height do to a ship, and the damage that she carries.
part of voyage

// `rate` is the kilograms of lift that escape in a tick.
pub data Leak { event: EventId, rate: Int }

// What's wrong with one compartment. Each trouble remembers the event that began it.
pub data Damage {
  leak: Leak? = none,
  stall: EventId? = none,
  fire: Fire? = none,
  burnt_out: EventId? = none,
}

// The event that keeps an engine here from running, if any does.
pub fn Damage.engine_stopper(self) -> EventId? { @burnt_out else @stall else @fire?.event }

// Sinking air, which holds the ship `depth` meters below her float height until the tick `ends`.
pub data Downdraft { event: EventId, depth: Int, ends: Int }

// Whether something happens in this tick, given its chance in a thousand.
fn Voyage.happens(edit self, chance: Int) -> Bool { @rng.below(1000) < chance }

fn Voyage.weather_brings(edit self, chance: Int) -> Bool { @happens(chance * @route.fury / 100) }

fn Voyage.suffer_weather(edit self) {
  if @downdraft is some(draft) and @tick >= draft.ends { @downdraft = none }
  match @weather() {
    :clear | :fog => {}
    :gale => {
      if @weather_brings(18) { @tear_one_of(@design.places(), :gust, @weather_event) }
      if @weather_brings(12) { @start_downdraft() }
    }
    :hail => if @weather_brings(40) { @tear_one_of(@exposed_places(), :hail, @weather_event) }
    :thunder => {
      if @weather_brings(if @altitude > lightning_height { 30 } else { 15 }) { @strike_lightning() }
      if @weather_brings(10) { @start_downdraft() }
    }
  }
}

// The highest part in each column.
fn Voyage.exposed_places(self) -> List<Place> {
  @design.places().filter(place => {
    every deck in 0..grid.deck_of(place) {
      @design.at(grid.place_at(grid.column_of(place), deck)) is none
    }
  })
}

fn Voyage.start_downdraft(edit self) {
  proved require @journal.what(@weather_event) is some(:entered(:gale | :thunder))

  if @downdraft is not none { return }
  depth = 50 * @rng.between(3, 8) + @route.fury
  event = @record(:downdraft(depth), @weather_event)
  @downdraft = Downdraft { event, depth, ends: @tick + @rng.between(40, 80) }
}

// Tears one of these places, if any is a cell that has gas in it and isn't torn already.
fn Voyage.tear_one_of(edit self, places: [Place], by: Tear, cause: EventId) {
  proved require every place: Place { is_fair(@journal, cause, :torn(place, by)) }

  whole = places.filter(place => @hull.loads[place].gas > 0 and @damage[place].leak is none)
  place = @rng.choice(whole) else return
  @damage[place].leak = Leak { event: @record(:torn(place, by), cause), rate: by.rate }
}

fn Voyage.leak_gas(edit self, place: Place) {
  leak = @damage[place].leak else return
  @hull.change(place, leak.event, load => load.gas -= min(load.gas, leak.rate))
  if @hull.loads[place].gas == 0 {
    @damage[place].leak = none
    _ = @record(:emptied(place), leak.event)
  }
}

// The event that tore this cell, if it's still torn. For one that has leaked empty it's read from
// the log, so that it's also known of a voyage that an earlier release saved.
pub fn Voyage.tear_at(self, place: Place) -> EventId? {
  claim if result is some(id) { @journal.what(id) is some(:torn(at, _)) and at == place }

  if @damage[place].leak is some(leak) { return leak.event }
  if @hull.loads[place].gas > 0 or @damage[place].burnt_out is not none { return none }
  latest = try @journal.events.last_where(event => {
    event.what is :emptied(at) | :patched(_, at) and at == place
  })

  if latest.what is :emptied(_) { latest.cause } else { none }
}

fn Voyage.feel_pressure(edit self) {
  if @altitude <= forecast.pressure_height {
    @too_high_event = none
    return
  }

  too_high = @too_high_event else @record(:rose_too_high, @greatest_lightening())
  @too_high_event = too_high
  if @happens(30) { @tear_one_of(@design.places(), :pressure, too_high) }
}

// Ice, which builds up in freezing fog and melts anywhere else.
part of voyage

// Below this height in meters, even fog is too warm to freeze.
pub const freezing_height = 400

// In kilograms a tick, for the whole ship.
const icing_rate = 9
const melting_rate = 2

// The ice that one bank of fog has left on one compartment. Ice is kept apart in this way so that
// what melts or is chipped off comes off the right account.
data Glaze { place: Place, event: EventId, weight: Size }

fn Voyage.freeze_or_thaw(edit self) {
  if @weather() is not :fog or @altitude < freezing_height {
    @icing_event = none
    return @melt()
  }

  icing = @icing_event else @record(:icing_began, @weather_event)
  @icing_event = icing

  // The bow meets the fog first, so the further forward of two places gets the ice.
  place = @rng.sample(@exposed_places(), 2).max_by(place => grid.column_of(place)) else return
  @add_ice(place, icing, icing_rate * @route.fury / 100)
  if @weather_brings(8) and @rng.choice(@running_engines()) is some(engine) {
    @damage[engine].stall = @record(:stalled(engine), icing)
  }
}

fn Voyage.add_ice(edit self, place: Place, event: EventId, weight: Size) {
  proved require @journal.what(event) == :icing_began and @is_freezing()

  @hull.change(place, event, load => load.ice += weight)
  if @glazes.find_where(glaze => glaze.place == place and glaze.event == event) is some(at) {
    @glazes[at].weight += weight
  } else {
    @glazes.push(Glaze { place, event, weight })
  }
}

fn Voyage.remove_ice(edit self, at: Size, weight: Size) {
  @hull.change(@glazes[at].place, @glazes[at].event, load => load.ice -= weight)
  @glazes[at].weight -= weight
  if @glazes[at].weight == 0 { _ = @glazes.remove(at) }
}

fn Voyage.melt(edit self) {
  for _ in 0..melting_rate {
    thickest = @glazes.find_max_by(glaze => glaze.weight) else return
    @remove_ice(thickest, 1)
  }
}

// Ice comes off in sheets, which take that of the columns on either side too.
pub fn is_same_sheet(chipped: Place, other: Place) -> Bool {
  (grid.column_of(other) - grid.column_of(chipped)).abs() <= 1
}

// Returns the weight that came off.
fn Voyage.chip_ice(edit self, place: Place) -> Size {
  var total: Size = 0
  for at in reverse 0..@glazes.size {
    glaze = @glazes[at]
    if is_same_sheet(place, glaze.place) {
      total += glaze.weight
      @remove_ice(at, glaze.weight)
    }
  }

  total
}

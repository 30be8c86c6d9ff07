// What the hangar says about a design: how it will fly, or why it can't.
import ./balance { Balance, Load }
import ./design { Design, Fitting }
import ./engines { Throttle }
import ./grid { Place, place_count }
import ./paths { Chart }
import ./routes { Route }

pub const max_crew = 8
pub const hand_weight = 80
const berths_per_cabin = 2

// Heights are in meters. Above the pressure height, the gas swells until its cells split.
pub const lowest_launch = 200
pub const pressure_height = 2000

// A ship rises as she burns fuel, so she has to start well below the pressure height.
const highest_launch = 1800

// In tenths of a degree.
const steepest_launch = 80

// The cabin that each hand starts in.
pub fn berths(design: Design) -> List<Place> {
  var all = design.places_of(:cabin).flat_map(cabin => List.filled(berths_per_cabin, cabin))
  all.truncate(max_crew)
  all
}

fn load_of(fitting: Fitting) -> Load {
  frame = fitting.part.frame
  contents = fitting.part.measure * fitting.fill
  match fitting.part {
    :hydrogen | :helium => Load { frame, gas: contents }
    :ballast => Load { frame, water: contents }
    :fuel => Load { frame, fuel: contents }
    :hold => Load { frame, cargo: contents }
    :walkway | :engine | :cabin => Load { frame }
  }
}

// What's in each place when the ship casts off.
pub fn launch_loads(design: Design) -> List<Load> {
  claim result.size == place_count

  var loads = List.filled(place_count, Load {})
  for place in 0..place_count {
    if design.at(place) is some(fitting) { loads[place] = load_of(fitting) }
  }

  for cabin in berths(design) { loads[cabin].crew += hand_weight }
  loads
}

pub data Forecast {
  balance: Balance,
  height: Int,
  trim: Int,
  fuel: Int,
  // These are at cruising power. The burn is in kilograms a minute, and the endurance in minutes.
  airspeed: Int,
  burn: Int,
  endurance: Int,
}

pub fn Forecast.of(design: Design) -> Forecast {
  loads = launch_loads(design)
  balance = Balance.of(loads)
  engine_count = design.places_of(:engine).size
  burn = engine_count * Throttle.cruise.burn
  fuel = loads.sum(load => load.fuel)
  Forecast {
    balance,
    height: balance.float_height(),
    trim: balance.trim(),
    fuel,
    airspeed: engines.airspeed(engine_count, :cruise, design.places().size, balance.trim()),
    burn,
    endurance: if burn == 0 { 0 } else { fuel.ceil_div(burn) },
  }
}

// How much more fuel a trip needs. An endless one has a wind that she can't beat.
pub type Shortfall = kilograms(Positive) | endless
pub type Positive = Int where it > 0

// The hangar warns of this, and the inquest blames it.
pub fn Forecast.shortfall(self, route: Route) -> Shortfall? {
  minutes = route.minutes_at(@airspeed) else return :endless
  if minutes > @endurance { :kilograms(minutes * @burn - @fuel) } else { none }
}

pub table Fault | advice: Str {
  in_pieces     | "Some parts aren't joined to the rest."
  no_crew       | "She needs a cabin for her crew."
  no_engine     | "She needs an engine."
  no_fuel       | "She needs a fuel tank with fuel in it."
  too_heavy     | "Too heavy: she must float at 200 m or more. Add gas, or lighten her."
  too_light     | "Too light: she must float at 1,800 m or less. Add weight, or less gas."
  top_heavy     | "Top-heavy: put the gas above the weight."
  tail_heavy    | "Tail-heavy: she must hang within 8° of level. Move weight forward."
  nose_heavy    | "Nose-heavy: she must hang within 8° of level. Move weight aft."
}

// Returns the first reason that the design can't fly, or none if it can.
pub fn fault_in(design: Design) -> Fault? {
  forecast = Forecast.of(design)
  if not design.is_one_piece() { return :in_pieces }
  if berths(design).is_empty() { return :no_crew }
  if design.places_of(:engine).is_empty() { return :no_engine }
  if forecast.endurance == 0 { return :no_fuel }
  if forecast.height < lowest_launch { return :too_heavy }
  if forecast.height > highest_launch { return :too_light }
  if forecast.balance.is_top_heavy() { return :top_heavy }
  if forecast.trim > steepest_launch { return :tail_heavy }
  if forecast.trim < -steepest_launch { return :nose_heavy }
  none
}

// The parts that no hand could walk to, or work on from next door, even with nothing on fire.
pub fn out_of_reach(design: Design) -> List<Place> {
  chart = Chart.new(grid.places_where(place => design.is_walkable(place)), berths(design))
  design.places().filter(place => {
    ([place] + grid.neighbors(place)).all(station => chart.trip_from(station) is none)
  })
}

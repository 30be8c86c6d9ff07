// What the hangar says about a design: how it will fly, or why it can't.
import ./balance { Balance, Load }
import ./design { Design, Fitting, bottle_weight }
import ./engines { Throttle }
import ./grid { Place, place_count }
import ./paths { Chart }
import ./routes { Route }

pub const max_crew = 8
pub const hand_weight = 80
const berths_per_cabin = 2

// Heights are in meters. Above the pressure height, the gas swells until its cells split.
pub const lowest_launch = 200
pub const pressure_height = 2000

// A ship rises as she burns fuel, so she has to start well below the pressure height.
const highest_launch = 1800

// In tenths of a degree.
const steepest_launch = 80

// Each of the first four cabins berths two hands.
pub spec fn hands_berthed_at(design: Design, place: Place) -> Int {
  if design.part_at(place) == :cabin and design.count_before(:cabin, place) < 4 { 2 } else { 0 }
}

// The cabin that each hand starts in.
pub fn berths(design: Design) -> List<Place> {
  claim every place in 0..place_count {
    result.count(berth => berth == place) == hands_berthed_at(design, place)
  }

  var all = List<Place>()
  for place in 0..place_count {
    invariant all.size == 2 * min(design.count_before(:cabin, place), 4)
    invariant every other in 0..place_count {
      all.count(berth => berth == other)
        == if other < place { hands_berthed_at(design, other) } else { 0 }
    }

    if design.part_at(place) == :cabin and all.size < max_crew {
      all.extend([place; berths_per_cabin])
    }
  }

  all
}

// A place holds its part's frame and filling, and any hands who berth there. It holds nothing else.
pub spec fn is_as_designed(design: Design, place: Place, load: Load) -> Bool {
  fitting = design.at(place) else return load == Load {}
  contents = fitting.fill * fitting.part.measure
  load.frame == fitting.part.frame
    and load.gas == (if fitting.part is :hydrogen | :helium { contents } else { 0 })
    and load.water == (if fitting.part is :ballast { contents } else { 0 })
    and load.fuel == (if fitting.part is :fuel { contents } else { 0 })
    and load.cargo == (if fitting.part is :hold { contents } else { 0 })
    and load.bottles == (if fitting.part is :rack { 30 * fitting.fill } else { 0 })
    and load.bottled_gas == (if fitting.part is :rack { contents } else { 0 })
    and load.crew == 80 * hands_berthed_at(design, place)
    and load.ice == 0
}

pub spec fn are_as_designed(design: Design, loads: [Load]) -> Bool {
  loads.size == place_count
    and every place in 0..place_count { is_as_designed(design, place, loads[place]) }
}

fn load_of(fitting: Fitting) -> Load {
  frame = fitting.part.frame
  contents = fitting.part.measure * fitting.fill
  match fitting.part {
    :hydrogen | :helium => Load { frame, gas: contents }
    :ballast => Load { frame, water: contents }
    :fuel => Load { frame, fuel: contents }
    :hold => Load { frame, cargo: contents }
    :rack => Load { frame, bottles: bottle_weight * fitting.fill, bottled_gas: contents }
    :walkway | :engine | :cabin => Load { frame }
  }
}

// What's in each place when the ship casts off.
pub fn launch_loads(design: Design) -> List<Load> {
  claim are_as_designed(design, result)

  cabins = berths(design)
  var loads = List.filled(place_count, Load {})
  for place in 0..place_count {
    fitting = design.at(place) else continue
    hands = cabins.count(cabin => cabin == place)
    loads[place] = Load { ..load_of(fitting), crew: hands * hand_weight }
  }

  loads
}

pub data Forecast {
  balance: Balance,
  height: Int,
  trim: Int,
  fuel: Int,
  bottled_gas: Int,
  // These are at cruising power. The burn is in kilograms a minute, and the endurance in minutes.
  airspeed: Int,
  burn: Int,
  endurance: Int,
}

pub fn Forecast.of(design: Design) -> Forecast {
  // The forecast is of the ship that was designed.
  claim balance.is_sum_of_loads(result.balance, launch_loads(design))
  claim result.height == result.balance.float_height() and result.trim == result.balance.trim()
  claim result.balance.lift >= 0 and result.balance.weight >= 0
  claim result.fuel == launch_loads(design).sum(load => load.fuel)

  // The endurance ends with the minute in which the last of the fuel is drawn.
  claim if result.burn > 0 {
    (result.endurance - 1) * result.burn < result.fuel <= result.endurance * result.burn
  }

  loads = launch_loads(design)
  total = Balance.of(loads)
  engine_count = design.places_of(:engine).size
  burn = engine_count * Throttle.cruise.burn
  fuel = loads.sum(load => load.fuel)
  Forecast {
    balance: total,
    height: total.float_height(),
    trim: total.trim(),
    fuel,
    bottled_gas: loads.sum(load => load.bottled_gas),
    airspeed: engines.airspeed(engine_count, :cruise, design.places().size, total.trim()),
    burn,
    endurance: if burn == 0 { 0 } else { fuel.ceil_div(burn) },
  }
}

// How much more fuel a trip needs. An endless one has a wind that she can't beat.
pub type Shortfall = kilograms(Positive) | endless
pub type Positive = Int where it > 0

// The hangar warns of this, and the inquest blames it.
pub fn Forecast.shortfall(self, route: Route) -> Shortfall? {
  minutes = route.minutes_at(@airspeed) else return :endless
  if minutes > @endurance { :kilograms(minutes * @burn - @fuel) } else { none }
}

pub table Fault | advice: Str {
  in_pieces     | "Some parts aren't joined to the rest."
  no_crew       | "She needs a cabin for her crew."
  no_engine     | "She needs an engine."
  no_fuel       | "She needs a fuel tank with fuel in it."
  too_heavy     | "Too heavy: she must float at 200 m or more. Add gas, or lighten her."
  too_light     | "Too light: she must float at 1,800 m or less. Add weight, or less gas."
  top_heavy     | "Top-heavy: put the gas above the weight."
  tail_heavy    | "Tail-heavy: she must hang within 8° of level. Move weight forward."
  nose_heavy    | "Nose-heavy: she must hang within 8° of level. Move weight aft."
}

// Returns the first reason that the design can't fly, or none if it can.
pub fn fault_in(design: Design) -> Fault? {
  claim (result is none)
    == (design.is_one_piece()
      and berths(design).size > 0
      and design.places_of(:engine).size > 0
      and Forecast.of(design).fuel > 0
      and 200 <= Forecast.of(design).height <= 1800
      and Forecast.of(design).trim.abs() <= 80
      and not Forecast.of(design).balance.is_top_heavy())

  // So she has an engine, and a fiftieth of her lift to spare.
  claim if result is none {
    total = Forecast.of(design).balance
    (any place in 0..place_count { design.part_at(place) == :engine })
      and 50 * (total.lift - total.weight) >= total.lift > 0
  }

  forecast = Forecast.of(design)
  if not design.is_one_piece() { return :in_pieces }
  if berths(design).is_empty() { return :no_crew }
  if design.places_of(:engine).is_empty() { return :no_engine }
  prove design.part_at(design.places_of(:engine)[0]) == :engine
  if forecast.endurance == 0 { return :no_fuel }
  if forecast.height < lowest_launch { return :too_heavy }
  if forecast.height > highest_launch { return :too_light }
  if forecast.balance.is_top_heavy() { return :top_heavy }
  if forecast.trim > steepest_launch { return :tail_heavy }
  if forecast.trim < -steepest_launch { return :nose_heavy }
  none
}

// The parts that no hand could walk to, or work on from next door, even with nothing on fire.
pub fn out_of_reach(design: Design) -> List<Place> {
  chart = Chart.new(grid.places_where(place => design.is_walkable(place)), berths(design))
  design.places().filter(place => {
    ([place] + grid.neighbors(place)).all(station => chart.trip_from(station) is none)
  })
}

// The player's airship company: its money, its ship and the routes that it has earned.
import bytes { Bytes }
import ./design { Design }
import ./forecast
import ./routes { Route }
import ./voyage { Voyage }

pub const starting_budget = 2300

// The cost of fishing one hand out of the sea.
const rescue_fee = 50

pub type Company {
  // The most that the ship may cost. A part that's removed is refunded in full.
  pub readonly budget: Int = starting_budget,
  // How many of the routes have been crossed. Each one opens the next.
  pub readonly routes_crossed: Size = 0,
  pub readonly route: Route = :sound,
  pub design: Design = Design.starter(),
  pub voyage: Voyage? = none,
}
  // No run of wrecks can leave the company unable to afford the starter ship.
  claim @budget >= starting_budget

pub Company is Bytes { is_saved = true }

pub fn Company.new() -> Company { Company {} }

pub fn Company.open_routes(self) -> List<Route> {
  Route.all.filter(route => Int(route) <= @routes_crossed)
}

pub fn Company.choose_next_route(edit self) {
  open = @open_routes()
  @route = open[(Int(@route) + 1) % open.size]
}

pub fn Company.can_launch(self) -> Bool {
  @voyage is none and @design.price() <= @budget and forecast.fault_in(@design) is none
}

pub fn Company.launch(edit self, seed: u64) {
  require @can_launch()
  claim @voyage is some(launched) and launched.design == @design and launched.is_fate_true()

  @voyage = Voyage.launch(@design, @route, seed)
}

// What a landing earns. Repairs come out of the freight, and never out of the fee.
pub data Pay { fee: Size, freight: Size, repairs: Size }

pub fn Pay.of(voyage: Voyage) -> Pay {
  claim result.fee == voyage.route.fee

  burnt = voyage.design.places().filter(place => voyage.damage[place].burnt_out is not none)
  rebuilding = burnt.sum(place => voyage.design.part_at(place)?.price else 0)
  rescues = rescue_fee * (forecast.berths(voyage.design).size - voyage.crew.size)
  freight = voyage.crates_aboard() * voyage.route.rate
  Pay { fee: voyage.route.fee, freight, repairs: min(rebuilding + rescues, freight) }
}

pub fn Pay.total(self) -> Int { @fee + @freight - @repairs }

// The insurers rebuild a wreck, and charge a tenth of the budget for it if there's that much to
// spare.
pub fn Company.cost_of_wreck(self) -> Int { min(@budget / 10, @budget - starting_budget) }

// Closes the books on a voyage that has ended, and goes back to the hangar.
pub fn Company.settle(edit self) {
  // A landing always pays at least its fee. Nothing else ever pays.
  claim if old @voyage is some(flown) and flown.ending == :landed {
    @budget >= old @budget + flown.route.fee and @budget > old @budget
  } else {
    @budget <= old @budget
  }

  // A voyage that has been paid for is gone, so it can't be paid for again.
  claim @budget == old @budget or @voyage is none

  flown = @voyage else return
  ending = flown.ending else return
  if ending is :landed {
    @budget += Pay.of(flown).total()
    if Int(flown.route) == @routes_crossed {
      @routes_crossed += 1
      @route = Route.all.get(@routes_crossed) else @route
    }
  } else {
    @budget -= @cost_of_wreck()
  }

  @voyage = none
}

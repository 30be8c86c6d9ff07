import ./captain
import ./grid
import ./voyage { burn_away, calm }

fn Company.fly(edit self, is_crewed: Bool, seed: u64 = 1) {
  @launch(seed)
  edit voyage = @voyage else panic("it didn't launch")
  captain.fly_out(edit voyage, is_crewed)
}

test "a new company can fly its starter ship, on the first route only" {
  var company = Company.new()
  company.choose_next_route()
  expect company.can_launch() and company.route == :sound
}

test "a ship that's over the budget can't be launched" {
  var company = Company.new()
  for name in ["A7", "A8"] { company.design.fit(grid.named(name), :helium) }
  expect forecast.fault_in(company.design) is none and not company.can_launch()
}

test "a landing pays its fee and freight once, and opens the next route" {
  var company = Company.new()
  company.fly(is_crewed: true)
  company.settle()
  company.settle()
  expect company.budget == 2300 + 300 + 6 * 30 and company.route == :banks

  // Flying the first route again pays again, but opens nothing more.
  company.choose_next_route()
  company.fly(is_crewed: true)
  company.settle()
  expect company.budget == 2300 + 2 * 480 and company.open_routes() == [:sound, :banks]
}

test "a voyage that's under way can't be settled" {
  var company = Company.new()
  company.launch(1)
  company.settle()
  expect company.voyage is not none and company.budget == 2300 and not company.can_launch()
}

test "a wreck costs a tenth of the budget, but never the starter ship" {
  (before, after) = each((4000, 3600), (2400, 2300), (2300, 2300))
  var company = Company { budget: before }
  company.fly(is_crewed: false)
  company.settle()
  expect company.budget == after and company.routes_crossed == 0 and company.can_launch()
}

test "burnt parts and rescues come out of the freight" {
  var company = Company.new()
  company.fly(is_crewed: false)
  flown = company.voyage else panic("there's no voyage")
  expect flown.damage.count(damage => damage.burnt_out is not none) > 3
  pay = Pay.of(flown)
  expect pay.repairs == pay.freight and pay.total() == 300
}

test "repairs are the price of what burned away, and 50 for each hand who bailed out" {
  var voyage = calm()
  burn_away(edit voyage, "D8")
  expect Pay.of(voyage) == Pay { fee: 800, freight: 6 * 140, repairs: 150 + 2 * 50 }
}

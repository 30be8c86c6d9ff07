// What's aboard a ship in flight. Nothing in it can change without naming the event to blame, and
// each event has an account of all that it has done to the ship's balance.
import ./balance { Balance, Load }
import ./grid { Place, place_count }
import ./journal { EventId }

pub type Hull {
  pub readonly loads: List<Load>,
  pub readonly balance: Balance,
  pub readonly accounts: Map<EventId, Balance>,
}
  // The balance that the ship flies by is that of what's aboard now, where it is now.
  claim @loads.size == place_count and balance.is_sum_of_loads(@balance, @loads)
  // The accounts explain all of it.
  claim is_sum_of_accounts(@balance, @accounts)

// The balance isn't saved. It's worked out again, and the saved accounts have to add up to it.
pub Hull is StandIn {
  fn stand_in(self) -> (List<Load>, Map<EventId, Balance>) { (@loads, @accounts) }

  fn from_stand_in(take saved: (List<Load>, Map<EventId, Balance>)) -> Hull? {
    (loads, accounts) = take saved
    if loads.size != place_count { return none }
    total = Balance.of(loads)
    if total != sum_of(accounts.values()) { return none }
    Hull { loads, balance: total, accounts }
  }
}

fn sum_of(accounts: [Balance]) -> Balance {
  Balance {
    lift: accounts.sum(account => account.lift),
    lift_along: accounts.sum(account => account.lift_along),
    lift_up: accounts.sum(account => account.lift_up),
    weight: accounts.sum(account => account.weight),
    weight_along: accounts.sum(account => account.weight_along),
    weight_up: accounts.sum(account => account.weight_up),
  }
}

spec fn is_sum_of_accounts(total: Balance, accounts: Map<EventId, Balance>) -> Bool {
  total.lift == accounts.values().sum(account => account.lift)
    and total.lift_along == accounts.values().sum(account => account.lift_along)
    and total.lift_up == accounts.values().sum(account => account.lift_up)
    and total.weight == accounts.values().sum(account => account.weight)
    and total.weight_along == accounts.values().sum(account => account.weight_along)
    and total.weight_up == accounts.values().sum(account => account.weight_up)
}

// All that the ship starts with goes on the account of its launch.
pub fn Hull.new(take loads: List<Load>, launch: EventId) -> Hull {
  require loads.size == place_count
  claim result.loads == loads and result.balance == Balance.of(loads)
  claim every id: EventId {
    result.accounts.get(id) == if id == launch { result.balance } else { none }
  }

  total = Balance.of(loads)
  var accounts = Map<EventId, Balance>()
  accounts[launch] = total
  Hull { loads, balance: total, accounts }
}

pub fn Hull.account_of(self, event: EventId) -> Balance { @accounts.get(event) else Balance {} }

// How much further tail down she hangs than she would without this event, in tenths of a degree.
pub fn Hull.trim_due_to(self, event: EventId) -> Int {
  @balance.trim() - @balance.minus(@account_of(event)).trim()
}

// What her balance would be if none of these events had happened.
pub fn Hull.balance_without(self, events: [EventId]) -> Balance {
  claim every measure: balance.Measure {
    result.measure(measure)
      == @balance.measure(measure) - events.sum(event => @account_of(event).measure(measure))
  }

  claim if events.is_empty() { result == @balance }

  var rest = @balance
  for event in events { rest = rest.minus(@account_of(event)) }
  rest
}

pub fn Hull.set_load(edit self, place: Place, load: Load, cause: EventId) {
  claim every other in 0..place_count {
    @loads[other] == if other == place { load } else { (old @loads)[other] }
  }

  // No other event gets the blame. Since the accounts add up, this one gets all of it.
  claim every other: EventId {
    other == cause or @account_of(other) == (old self).account_of(other)
  }

  claim every other: EventId {
    @accounts.has(other) == (other == cause or (old @accounts).has(other))
  }

  claim @account_of(cause).lift - (old self).account_of(cause).lift
    == load.gas - (old @loads)[place].gas
  claim @account_of(cause).weight - (old self).account_of(cause).weight
    == load.weight() - (old @loads)[place].weight()

  change = Balance.at(place, load).minus(Balance.at(place, @loads[place]))
  account = @account_of(cause).plus(change)
  @balance = @balance.plus(change)
  @accounts[cause] = account
  @loads[place] = load
  prove every measure: balance.Measure {
    @balance.measure(measure) == balance.sum_of_shares(measure, @loads, place_count)
  } by {
    balance.one_load_changed(measure, old @loads, @loads, place, place_count)
  }
}

pub fn Hull.change(edit self, place: Place, cause: EventId, update: fn(edit Load)) {
  var load = copy @loads[place]
  update(edit load)
  @set_load(place, load, cause)
}

pub fn Hull.total(self, amount: fn(Load) -> Int) -> Int { @loads.sum(load => amount(load)) }

// If no other event has cost her any spare lift, or given her weight, one account bounds the whole.
pub proof fn one_account_and_the_rest(hull: Hull, one: EventId) {
  spec its = hull.account_of(one)
  claim if every id, account in hull.accounts {
    id == one or account.weight <= min(account.lift, 0)
  } {
    hull.balance.lift - hull.balance.weight >= its.lift - its.weight
      and hull.balance.weight <= its.weight
  }
}

// If a ship is out of trim, some event has turned her that way.
pub proof fn moments_add_up(hull: Hull) {
  spec whole = hull.balance
  claim hull.accounts.values().sum(account => balance.moment(whole, account))
    == whole.lift_along * whole.weight - whole.weight_along * whole.lift

  moments_of(whole, hull.accounts.values())
}

proof fn moments_of(whole: Balance, accounts: [Balance]) {
  claim accounts.sum(account => balance.moment(whole, account))
    == whole.weight * (
      accounts.sum(account => account.lift_along) - accounts.sum(account => account.weight_along)
    )
      - whole.weight_along * (
        accounts.sum(account => account.lift) - accounts.sum(account => account.weight)
      )

  if accounts.size > 0 { moments_of(whole, accounts[..accounts.size - 1]) }
}

test "each event's account holds its own changes, net of those that it took back" {
  var hull = Hull.new(List.filled(place_count, Load { gas: 100 }), 0)
  hull.change(grid.named("A3"), 1, load => load.gas -= 30)
  hull.change(grid.named("E2"), 2, load => load.ice += 50)
  hull.change(grid.named("E2"), 2, load => load.ice -= 40)
  expect hull.account_of(1) == Balance { lift: -30, lift_along: -60, lift_up: -120 }
  expect hull.account_of(2) == Balance { weight: 10, weight_along: 10 }
  expect hull.balance.spare_lift() == 7000 - 40
}

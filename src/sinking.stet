// What's blamed when she comes down in the sea, and the sum of her lift that goes with it.
part of inquest

// Ice that has melted, and weight that has only been moved, leave nothing in an account to blame.
fn sinkers(voyage: Voyage) -> List<Blame> {
  // Whatever is blamed cost the ship just the lift that's stated.
  claim every blame in result {
    blame.cause is :event(event)
      and blame.harm is some(:lift_lost(loss))
      and loss > 0
      and loss == -voyage.hull.account_of(event).spare_lift()
  }

  // Whatever cost her any is blamed.
  claim every event, account in voyage.hull.accounts {
    event == launch_event
      or account.lift >= account.weight
      or result.any(blame => blame.cause is :event(blamed) and blamed == event)
  }

  // So if nothing is, she has no less lift to spare than she cast off with, and no more weight.
  claim if result.is_empty() {
    (launch, now) = (voyage.hull.account_of(launch_event), voyage.hull.balance)
    now.lift - now.weight >= launch.lift - launch.weight and now.weight <= launch.weight
  }

  claim harm_blamed(voyage, none, result) == voyage.hull.accounts.entry_list().sum(entry => {
    if entry.key == launch_event { 0 } else { max(entry.value.weight - entry.value.lift, 0) }
  })

  proof hull.one_account_and_the_rest(voyage.hull, launch_event)
  voyage.hull.accounts.filter_map((event, account) => {
    loss = -account.spare_lift()
    if event != launch_event and loss > 0 {
      Blame { cause: :event(event), harm: :lift_lost(loss) }
    } else {
      none
    }
  })
}

// The spare lift that she has gained since the launch, by burning fuel or losing weight.
pub fn weight_shed(voyage: Voyage) -> Int {
  // A sinking's figures add up, with no kilogram left out or counted twice.
  spec launch = voyage.hull.account_of(launch_event)
  spec now = voyage.hull.balance
  claim launch.lift
      - launch.weight
      + result
      + gas_topped_up(voyage)
      - harm_blamed(voyage, none, sinkers(voyage))
    == now.lift - now.weight

  entries = voyage.hull.accounts.entry_list()
  proof gains_and_losses(voyage, entries)
  proof spare_lift_adds_up(voyage.hull)
  entries.sum(entry => if entry.key == launch_event or is_top_up(voyage, entry.key) {
    0
  } else {
    max(entry.value.lift - entry.value.weight, 0)
  })
}

// The lift that her cells have been given from the racks.
pub fn gas_topped_up(voyage: Voyage) -> Int {
  voyage.hull.accounts.entry_list()
    .sum(entry => if is_top_up(voyage, entry.key) { entry.value.lift } else { 0 })
}

fn is_top_up(voyage: Voyage, id: EventId) -> Bool {
  voyage.journal.events.get(id)?.what is some(:topped_up(_, _, _))
}

fn downdrafts(voyage: Voyage) -> List<Blame> {
  draft = voyage.downdraft else return []
  [Blame { cause: :event(draft.event), harm: :dragged(draft.depth) }]
}

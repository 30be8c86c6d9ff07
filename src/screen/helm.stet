// The keys that work in flight, and what the game says back.
import extra/term_ui as ui
import /src/crew { Order }
import /src/engines { Throttle }
import /src/grid { Place }
import /src/mate { Command, Reply }
import /src/voyage { Voyage, ticks_per_minute }
import ./styles { Notice }

// Any one of these keys gives the command.
table keys_for(what: Command) -> Str {
  :patch         => "p"
  :fight_fire    => "f"
  :chip_ice      => "i"
  :mend          => "m"
  :vent          => "v"
  :drop_water    => "d"
  :drain         => "x"
  :shift_aft     => "<,"
  :shift_forward => ">."
  :jettison      => "j"
  :top_up        => "t"
  :go            => "g"
}

// Returns what to tell the player, if a key called for an answer.
pub fn handle_keys(edit voyage: Voyage, edit cursor: Place) -> Notice? {
  for what in Command.all {
    for key in keys_for(what).chars {
      if ui.is_pressed(:char(key)) { return give(edit voyage, what, cursor) }
    }
  }

  for who in 0..voyage.crew.size {
    person = voyage.crew[who].person
    if ui.is_pressed(:char(Char(u8('0' + person.number())))) {
      voyage.recall(who)
      return Notice.news("{person.title} is free.")
    }
  }

  if ui.is_pressed(:char('+')) or ui.is_pressed(:char('=')) { move_throttle(edit voyage, 1) }
  if ui.is_pressed(:char('-')) { move_throttle(edit voyage, -1) }
  if ui.is_pressed(:tab) {
    cursor = next_trouble(voyage, cursor) else return Notice.news("All's well.")
  }

  none
}

fn give(edit voyage: Voyage, what: Command, cursor: Place) -> Notice {
  reply = mate.command(edit voyage, what, cursor)
  match reply {
    :sent(order, picked) => {
      minutes = picked.ticks.ceil_div(ticks_per_minute)
      distance = if minutes == 0 { "is on the spot" } else { "is {minutes} min away" }
      Notice.news("{voyage.crew[picked.who].person.title} will {order.phrase()}, and {distance}.")
    }
    :refused(order, :all_busy) =>
      Notice.problem("Nobody is free to {order.phrase()}. A hand's number recalls them.")
    :refused(order, :no_safe_route) =>
      Notice.problem("No free hand has a safe route to {order.phrase()}.")
    :refused(_, :nothing_to_do) | :needless => Notice.problem(why_needless(what))
    :no_bottled_gas => Notice.problem("She has no bottled gas to draw on.")
  }
}

table why_needless(what: Command) -> Str {
  :patch         => "No leak is waiting for a patch."
  :fight_fire    => "No fire is waiting to be fought."
  :chip_ice      => "No ice is waiting to be chipped off."
  :mend          => "No engine is waiting to be mended."
  :vent          => "There's no gas to vent."
  :drop_water    => "There's no water left to drop."
  :drain         => "There's no fuel left to drain."
  :shift_aft     => "No crate has a hold with room aft of it."
  :shift_forward => "No crate has a hold with room forward of it."
  :jettison      => "There's no crate to throw overboard."
  :top_up        => "No cell can take any gas."
  :go            => "The crew can only stand in walkways, cabins and holds."
}

fn move_throttle(edit voyage: Voyage, steps: Int) {
  if Throttle.all.get(Int(voyage.throttle) + steps) is some(next) { voyage.set_throttle(next) }
}

fn next_trouble(voyage: Voyage, cursor: Place) -> Place? {
  troubled = grid.places_where(place => {
    damage = voyage.damage[place]
    damage.fire is not none
      or voyage.has_work(Order { job: :patch, place })
      or damage.stall is not none
      or voyage.hull.loads[place].ice > 0
  })

  troubled.first_where(place => place > cursor) else troubled.first()
}

// Picking the one event to name for a climb, and for steep flying. Many may have had a part, so
// it's picked there and then, by what the accounts show.
part of voyage

type Lightening = thrown_overboard | lost_to_fire | topped_up | fuel_burned

// No other kind of event can leave her with more lift to spare.
fn lightening_by(what: Happening) -> Lightening? {
  match what {
    :dropped_water(_, _, _) | :drained(_, _, _) | :jettisoned(_, _) => :thrown_overboard
    :burnt_out(_, _) | :bailed_out(_, _) => :lost_to_fire
    :topped_up(_, _, _) => :topped_up
    :throttle_set(_) => :fuel_burned  // Fuel is charged to the setting that it was burned at.
    else => none
  }
}

// The spare lift that one event has given her.
data Gain { event: EventId, kind: Lightening?, lift: Int }

// What has done most to lighten the ship. Events of a kind count together, so that many small drops
// of water outweigh a little fuel, and the largest of that kind is named.
fn Voyage.greatest_lightening(self) -> EventId? {
  claim if result is some(id) {
    id != launch_event and @hull.accounts.get(id) is some(account) and account.lift > account.weight
  }

  claim is_fair(@journal, result, :rose_too_high)

  gains = @hull.accounts.filter_map((event, account) => {
    if event == launch_event or account.spare_lift() <= 0 { return none }
    Gain { event, kind: lightening_by(@journal.events[event].what), lift: account.spare_lift() }
  })

  greatest = try gains.max_by(gain => {
    (gains.sum(other => if other.kind == gain.kind { other.lift } else { 0 }), gain.lift)
  })

  greatest.event
}

// The event since the launch that's doing most to tip her the way that she hangs.
fn Voyage.greatest_tipper(self) -> EventId? {
  launch = @launch_balance()
  tilts = @hull.accounts.filter_map((id, account) => {
    if id == launch_event { return none }

    // Burning fuel also leaves her less steady, which makes any other tilt worse. It isn't
    // charged with that, or it would outweigh each of the small things that really tipped her.
    trim = if @journal.events[id].what is :throttle_set(_) {
      launch.plus(account).trim() - launch.trim()
    } else {
      @hull.trim_due_to(id)
    }

    tilt = @pitch.sign() * trim
    if tilt > 0 { (id, tilt) } else { none }
  })

  tilts.max_by(((_, tilt)) => tilt).map(((id, _)) => id)
}

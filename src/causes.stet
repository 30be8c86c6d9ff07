// What the claims mean by blaming the right event. None of this runs in flight.
part of voyage

// Each trouble remembers the event that began it, in this place.
spec fn is_damage_explained(log: Journal, place: Int, damage: Damage) -> Bool {
  (damage.leak is not some(leak) or (log.what(leak.event) is some(:torn(at, _)) and at == place))
    and (damage.stall is not some(stall) or (log.what(stall) is some(:stalled(at)) and at == place))
    and (damage.fire is not some(fire)
      or (log.what(fire.event) is some(:caught_fire(at, _, _)) and at == place))
    and (damage.burnt_out is not some(end)
      or (log.what(end) is some(:burnt_out(at, _)) and at == place))
}

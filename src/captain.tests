// Captains for tests, who use only the keys that a player has.
import random { Rng }
import ./grid
import ./engines { Throttle }
import ./mate { Command }
import ./voyage { Voyage }

// Looks up every three seconds, and does the obvious.
pub fn sensible(edit voyage: Voyage) {
  if voyage.tick % 12 != 0 { return }
  height = voyage.settling_height()
  trim = voyage.hull.balance.trim()
  wishes: List<(Command, Bool)> = [
    (:fight_fire, true),
    (:fight_fire, true),
    (:drop_water, height < 450),
    (:patch, true),
    (:patch, true),
    (:top_up, height < 900),
    (:mend, true),
    (:chip_ice, voyage.hull.total(load => load.ice) > 150),
    (:vent, height > 1850),
    (:shift_forward, trim > 50),
    (:shift_aft, trim < -50),
    (:jettison, height < 200 and voyage.hull.total(load => load.water) == 0),
  ]

  for (what, is_wanted) in wishes {
    if is_wanted { _ = mate.command(edit voyage, what, 0) }
  }
}

// Flies to the end, with the sensible captain's orders or with none.
pub fn fly_out(edit voyage: Voyage, is_crewed: Bool) {
  while voyage.ending is none {
    if is_crewed { sensible(edit voyage) }
    voyage.advance()
  }
}

// Presses any key, with the cursor anywhere.
pub fn reckless(edit voyage: Voyage, edit rng: Rng) {
  match rng.below(100) {
    0 => voyage.set_throttle(Throttle.all[rng.below(Throttle.all.size)])
    1 => if voyage.crew.size > 0 { voyage.recall(rng.below(voyage.crew.size)) }
    2..=11 => _ = mate.command(
      edit voyage,
      Command.all[rng.below(Command.all.size)],
      rng.below(grid.place_count),
    )
    else => {}
  }
}

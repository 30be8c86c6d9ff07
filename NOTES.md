# Notes

## Rules that must always hold
1. **Lift and trim come only from what's aboard and where it sits.** Losing gas aft sinks the tail,
   ice pulls the ship down, and burning fuel lets it rise.
2. **The ship first flies as the hangar said it would.**
3. **My order goes to the free hand who can get there soonest, or I'm told at once why nobody can.**
4. **Nobody is ever walked into a fire,** or through a compartment that has burnt out.
5. **After a wreck, the log blames what really did it.** Every kilogram gained, lost or moved is
   put down to an event, and every event to the earlier one that caused it. Every wreck has a cause,
   and the one that did the most harm comes first. A sinking's figures add up, with no kilogram
   counted twice: what she cast off with, plus what she shed and topped up, less her losses, is what
   she ended with. No kind of order is blamed for more tilt than those orders made together.
   No cause of a broken keel is blamed for more than her whole angle, or for shifting or topping up
   what's no longer aboard.
6. **Every crossing that I finish pays, once,** and no wreck leaves me unable to fly again.
7. **What I save comes back exactly as it was,** even partway through a top-up or draining a tank,
   and a failed save never destroys an earlier one. What an earlier release saved still opens.
8. **However I work the throttle, at each whole minute the fuel burned is within a kilogram of what
   my quarter minutes cost,** until she runs dry.
9. **Gas never comes from nowhere.** What the cells gain in flight is just what the racks gave them,
   and no cell holds more than 750 kg.

## Other rules
These are the ones that neither SPEC.md nor README.md gives.

### The hangar and money
- A ship can launch if she's in one piece and within the budget, has a cabin, an engine and fuel,
  floats between 200 m and 1,800 m, hangs within 8° of level, and isn't top-heavy. Too little fuel,
  or a part that the crew can't reach, only gets a warning.
- Repairs and rescues come out of a landing's freight, and never out of its fee. Gas, bottles,
  water, fuel and cargo are refilled for nothing.
- A wreck doesn't end the game. It costs a tenth of the budget, but never takes that below the
  £2,300 that a company starts with.

### The crew
- A ladder takes twice as long as a step. A hand is picked by arrival alone, whoever would do the
  work faster. Hands stay where their last job left them.
- If fire cuts a hand off, the log says so and the order passes to another free hand, if one can get
  there. A hand who's cut off or recalled while carrying a crate puts it down where they are.
- A hand who's caught in a fire steps to the first safe place out of aft, forward, up and down. With
  nowhere to step, they can't take orders, and bail out when it burns away. They're back for the
  next voyage.

### Which place a key picks
- A leak or fire is past saving if, as things stand, its cell will have emptied or its place burned
  away by the quarter minute in which the hand who'd be sent would finish. That counts a leaking
  cell's fire, and any venting or firefighting that's under way there. Those that are past saving
  also go fastest or oldest first.
- If the only ice is what an order under way will knock off, `i` says that no ice is waiting.
- `v`, `d`, `j`, `t` and `x` judge her trim to a tenth of a degree, and leave out the walk of whoever
  is sent. A tie goes to the higher place, then the one further aft. All five allow for the venting,
  dropping, jettisoning, topping up and draining that are under way. A top-up or a drain counts for
  what would really move. Except in `x`, the others count for a full measure, even if there's less.

### Leaks and fire
- A torn cell leaks until it's patched or empty. One that leaked empty looks torn on any ship. Tab
  and `p` only go to it if it's a hydrogen cell and some bottled gas is left, even in a burning rack.
- A fire can spread after 8 minutes, and destroys a gas cell in 20 and any other part but a rack in
  30. Helium cells and ballast tanks don't burn. Lightning tears a helium cell instead.
- A rack catches fire as readily as a fuel tank, and loses no gas until it burns away, with its
  bottles. Its burst sets fire to each part that can burn to either side, above or below.

### Topping up and draining
- A top-up takes the same time whoever does it, and its gas moves as it ends. A hand who has been
  sent goes on whatever becomes of the cell or the racks. If no gas can move at the end, the log
  says why, and an inquest doesn't count that order.
- Unless the cursor is on a cell with room, `t` takes cells with room for 100 kg first. What earlier
  top-ups will use is judged as things stand, in the order that they're due to end, so one whose
  cell has since been torn holds back no gas. If there's neither gas to draw on nor a cell to take
  it, the refusal is for want of gas.
- Draining takes the same time whoever does it, and its fuel goes as it ends. If the tank is empty
  before then, the hand is freed and nothing is logged, as with water. What earlier orders will
  drain is judged by what the tanks hold now.

### Fuel
- A quarter minute is paid for by the engines that drove her in it. The fuel leaves the tanks in
  whole kilograms, and the rest carries over, through changes of setting and through a save. So the
  engines only run her dry on a whole minute, which at cruise is the one that the hangar gave.
- If fire or draining takes the last of the fuel before a minute is paid for, it's blamed for all
  that was in the tank, and that minute's quarters cost nothing.
- If an earlier release saved her partway through a minute, the quarters that it didn't keep cost
  the same as the next one that she flies.
- A ship is lost after an hour with no engine running. A headwind never blows her backward.

### Any inquest
- A climb past 2,000 m is put down to one event: the largest of whichever kind has lightened the
  ship most, out of weight thrown overboard, fuel burned, parts lost to fire and top-ups. Fuel
  that's drained is weight thrown overboard.
- The kinds of order are venting, dropping water, draining fuel, jettisoning, shifting crates and
  topping up. A line for two or more gives their number and their first and last times. Unless her
  keel broke, it counts those that are blamed, even if only for what they led to, such as a climb.
- A figure of more than 90.0° has no plus sign. A trim reads "over 90°" on every screen, but she
  flies by its true size, and causes are ranked by theirs.
- A first cause is ranked by all the harm that's indented below it, along with its own.
- A chain of causes is indented for its first 30 steps, and no further, so that its words still fit.
- The sinking of a ship with racks gives what was topped up, even if that's nothing. Losses are
  blamed in full, even if they were made good. Unused bottled gas includes any in a rack that's
  still burning, and gas lost to fire is only mentioned if there was some. Neither is lift lost.

### A broken keel
- A cause is blamed if its figure is at least a tenth of a degree, and is ranked by that figure even
  if it stopped at level. A kind of order that makes less only has a line if it led to something
  that's blamed. A kind's line counts every one of its orders. The inquest says in one sentence what
  its figures mean, and that they needn't add up.
- If nothing makes a tenth of a degree, the one event that turned her hardest is named, with no
  figure. That may be one order of many. If only shifts of crates that are gone turned her, it's the
  loss of such a crate.
- Once what she cast off with in a place is gone, what was sent there earliest is lost first. A
  shift takes the crate that was last sent to that place, before any that she cast off with there,
  and a crate that's back where it began counts as one that she cast off with.
- A crate's step that undoes an earlier shift comes off the latest such shift, whichever crate that
  moved. So crates that end up where they began are blamed for nothing, as with the crew's walking.

### A ship that's lost adrift
- An engine that stalled and then burned away is blamed on the fire. Engines that had all stopped
  before fire took the fuel are listed after the fuel.
- If she had no fuel, the inquest says what she cast off with, the hangar's two times, when the fuel
  ran out and how far she then had to go. Its causes are in kilograms of fuel, and one that cost less
  than a kilogram is left out.
  - Casting off short is the forecast trip's fuel at cruise, less what she had. An endless trip has
    no figure, and nor does having too little to spare.
  - Each tank that burned away is blamed for its fuel.
  - A setting of the throttle is blamed for what its own quarters burned beyond what cruise would
    have over the same distance, going by her speed over the sea, wind included. While cruise would
    have made no headway, a setting that does is neither blamed nor credited. Every spell that
    wasted any counts in its setting's line, so long as that setting wasted a kilogram in all.
  - Flying more steeply than she cast off is blamed for the fuel that the lost speed wasted. The
    throttle is blamed first, and steep flying for its share of the rest. At any throttle, burning
    fuel is only what tipped her as far as it would have by itself. If it tipped her most, the line
    for steep flying says so.

### The screen and saves
- Every answer to a key stays for its own four seconds, unless a later key replaces or clears it.
  Word of a failed autosave waits until the answer has gone. Once a voyage has ended, both are shown
  and neither times out. A key then clears the answer, or if there's none, the other.
- Time stops while a dialog is open or the terminal is too small. A loaded voyage starts paused.
- A saved voyage holds the whole company, so opening one also puts back its money and its ship.
- The game in progress is kept every 15 seconds and at exit. If that file is damaged, the game
  won't start until it's removed. Only one game at a time can use a folder of saves.

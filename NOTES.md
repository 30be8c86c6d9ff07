# Notes

## Rules that must always hold
1. **Lift and trim come only from what's aboard and where it sits.** Losing gas aft sinks the tail,
   ice pulls the ship down, and burning fuel lets it rise.
2. **The ship first flies as the hangar said it would.**
3. **My order goes to the free hand who can get there soonest, or I'm told at once why nobody can.**
4. **Nobody is ever walked into a fire,** or through a compartment that has burnt out.
5. **After a wreck, the log blames what really did it.** Every kilogram gained, lost or moved is
   put down to an event, and every event to the earlier one that caused it. Every wreck has a cause,
   and the one that did the most harm comes first. A sinking's figures add up, with no kilogram
   counted twice: what she cast off with, plus what she shed and topped up, less her losses, is what
   she ended with. No kind of order is blamed for more tilt than those orders made together.
   No cause of a broken keel is blamed for more than her whole angle, or for shifting or topping up
   what's no longer aboard.
6. **Every crossing that I finish pays, once,** and no wreck leaves me unable to fly again.
7. **What I save comes back exactly as it was,** even partway through a top-up or draining a tank,
   and a failed save never destroys an earlier one. What an earlier release saved still opens.
8. **However I work the throttle, at each whole minute the fuel burned is within a kilogram of what
   my quarter minutes cost,** until she runs dry.
9. **Gas never comes from nowhere.** What the cells gain in flight is just what the racks gave them,
   and no cell holds more than 750 kg.

## Other rules
The owner has settled the first seventeen.
- An order that nobody is free for is refused, and isn't queued.
- A safe route is one that enters nothing on fire or burnt out.
- A wreck costs money, and doesn't end the game.
- Steep flying is traced through one event, and README.md gives that limit.
- What an earlier release flew is judged by what that release kept.
- An engine that stalled and then burned away is blamed on the fire.
- When she's both steep and at full throttle, the throttle is blamed first, and steep flying for its
  share of the rest, so no fuel is counted twice.
- The trace of steep flying stops short of cruising. If fuel burned from an off-center tank tipped
  her most, the line for steep flying says so itself.
- Engines that had all stopped before fire took the fuel are listed after the fuel.
- A spell at the throttle that wasted under a kilogram still counts in its setting's line, so long
  as that setting wasted a kilogram in all.
- A top-up whose cell has since been torn holds back no gas from later orders.
- `v`, `d`, `j` and `t` needn't look as far ahead as `x`. They don't count crates being shifted, ice
  being chipped or where those hands will stand.
- If she's drained dry and lost adrift, the draining is blamed before any engines that had already
  stopped. The `x` that takes the last of the fuel gives no warning.
- In a broken keel's inquest, a throttle setting's line stands for the fuel burned at it.
- A hand who's caught in a fire steps to the first safe place out of aft, forward, up and down, even
  if that's a dead end.
- The last answer to a key stays on a wreck's screen until the next key.
- A second Enter at a voyage's end casts off again.
- A ship can launch if she's in one piece and within the budget, has a cabin, an engine and fuel,
  floats between 200 m and 1,800 m, hangs within 8° of level, and isn't top-heavy.
- Too little fuel, or a part that the crew can't reach, only gets a warning.
- A torn cell leaks until it's patched or empty. One that leaked empty is still torn, and looks it
  on any ship. If it's a hydrogen cell and any bottled gas is left, even in a burning rack, Tab
  stops at it and `p` patches it, after live leaks unless the cursor is on it.
- A top-up takes three minutes beside the cell, whoever does it. As it ends, the cell gains the
  least of 200 kg, its room below 750 kg, and the gas in the fullest rack that isn't alight. A tie
  goes to the higher rack, then the one further aft.
- Only a hydrogen cell that isn't torn, alight or burnt out can be topped up. A hand who has been
  sent goes on whatever becomes of the cell or the racks. If no gas can move at the end, the log
  says why, and an inquest doesn't count that order.
- Unless the cursor is on a cell with room, cells with room for 100 kg are topped up first, and then
  the rest. Of either, it's the one that leaves her nearest level once the orders under way are
  done, to a tenth of a degree. A tie goes to the higher cell, then the one further aft. Venting,
  dropping water and jettisoning allow for top-ups under way too.
- Room or gas that earlier top-ups will use isn't offered again. That's judged as things stand, in
  the order that they're due to end.
- If there's neither gas to draw on nor a cell to take it, the refusal is for want of gas.
- Draining takes one minute beside the tank, whoever does it. As it ends, the tank loses 150 kg, or
  all that it holds if that's less. A tank that's alight can be drained, and goes on burning. If the
  tank is empty before then, the hand is freed and nothing is logged, as with water.
- Unless the cursor's tank has fuel to drain, `x` is for the one that leaves her nearest level once
  the orders under way are done, to a tenth of a degree. That goes by what the tank would really
  lose, and leaves out the walk of whoever is sent. A tie goes to the higher tank, then the one
  further aft. Venting, dropping water, jettisoning and topping up allow for draining under way.
- Fuel that earlier orders will drain isn't offered again. That's judged by what the tanks hold now,
  and none is kept back for the engines, so she can be drained dry.
- A leak or fire is past saving if, as things stand, its cell will have emptied or its place burned
  away by the quarter minute in which the hand who'd be sent would finish. That counts a leaking
  cell's fire, and any venting or firefighting that's under way there. Unless the cursor is on one,
  `p` and `f` take those after the ones that can be saved, and cells that have leaked empty last. In
  each group, the fastest leak or the oldest fire is first.
- Chipping clears the ice of its own column and the one on either side. Ice that an order under way
  will knock off isn't offered again, even under the cursor. If there's no other, the refusal says
  that no ice is waiting.
- A fire can spread after 8 minutes, and destroys a rack in 15, a gas cell in 20 and anything else
  in 30. Helium cells and ballast tanks don't burn. Lightning tears a helium cell instead.
- A rack catches fire as readily as a fuel tank, and loses no gas until it burns away, with its
  bottles. If it still has gas, it then bursts, and sets fire to each part that can burn to either
  side, above or below.
- A ladder takes twice as long as a step. When two hands would arrive together, the lower number
  goes. The choice is by arrival alone, whoever would do the work faster.
- If fire cuts a hand off, the log says so and the order passes to another free hand, if one can get
  there. A hand who's cut off or recalled while carrying a crate puts it down where they are.
- A hand who's caught in a fire with nowhere to step can't take orders, and bails out when it burns
  away. They're back for the next voyage.
- Hands stay where their last job left them, and their weight counts there.
- A ship is lost after an hour with no engine running. A headwind never blows her backward.
- A climb past 2,000 m is put down to one event: the largest of whichever kind has lightened the
  ship most, out of weight thrown overboard, fuel burned, parts lost to fire and top-ups. Fuel
  that's drained is weight thrown overboard.
- A broken keel is blamed on each cause without which she'd have hung at least a tenth of a degree
  less steeply. All the orders of a kind are judged together, and their line counts every one of
  them. If together they make less than that, they have no figure, and only have a line if they led
  to something that's blamed. Any other event is judged alone.
- A broken keel's figure stops at level. If without the cause she'd have hung the other way, its
  figure is her whole angle, and it's ranked by that.
- A broken keel's inquest says in one sentence what its figures mean, and that they needn't add up.
- If nothing makes a tenth of a degree, a broken keel is blamed on the one event that turned her
  hardest, with no figure. That may be one order of many. If only shifts of crates that are gone
  turned her, it's the loss of such a crate.
- For a broken keel, shifts and top-ups count only for the crates and gas of theirs that are still
  aboard, however the rest were lost. Their lines still count every order. Where a place held both,
  what she cast off with there is lost first, and then what was sent there earliest.
- A shift takes the crate that was last sent to that place, before any that she cast off with there.
  A crate that's back where it began counts as one that she cast off with.
- A crate's step that undoes an earlier shift comes off the latest such shift, whichever crate that
  moved. So crates that end up where they began are blamed for nothing, as with the crew's walking.
- An inquest ranks each first cause by all the harm that's indented below it, along with its own.
- A trim or a cause's figure of more than 90.0° reads "over 90°" on every screen, with no plus sign.
  She still flies by the true size, and causes are ranked by it.
- A chain of causes is indented for its first 30 steps, and no further, so that its words still fit.
- Orders of one kind are one cause. The kinds are venting, dropping water, draining fuel,
  jettisoning, shifting crates and topping up, and if she was lost adrift with no fuel, each setting
  of the throttle. Two or more make one line, with their number and their first and last times.
  Unless her keel broke, the line counts those that are blamed, even if only for what they led to,
  such as a climb, and gives their total. The whole log still lists each.
- The sinking of a ship with racks gives what was topped up, even if that's nothing. Losses are
  blamed in full, even if they were made good.
- Any inquest of a ship with racks says how much bottled gas was unused, which includes any in a
  rack that's still burning, and how much was lost to fire, if any was. Neither is lift lost.
- The inquest of a ship that's lost adrift with no fuel says what she cast off with, the hangar's
  two times, when the fuel ran out and how far she then had to go. Its causes are these, in
  kilograms of fuel, the largest first. One that cost less than a kilogram is left out.
  - Casting off short, if the hangar warned of it: the forecast trip's fuel at cruise, less what she
    had. For an endless trip it comes first, with no figure.
  - Each tank that burned away.
  - Draining, for all the fuel that was drained.
  - Each setting of the throttle, for what its own quarters burned beyond what cruise would have
    over the same distance. While cruise would have made no headway, a setting that does is neither
    blamed nor credited. All the spells at one setting that wasted any are blamed together, and
    ranked by their total, however little each one wasted.
  - Flying more steeply than she cast off, for the fuel that the lost speed wasted. At any
    throttle, burning fuel is only what tipped her as far as it would have by itself.
  - If there's none of those, casting off with too little to spare, with no figure.
- Each quarter minute costs a quarter of a minute's fuel, at the setting and with the engines that
  drove her in it. It's judged by her speed over the sea in that quarter, wind included.
- The fuel leaves the tanks as each minute ends, in whole kilograms, and the rest carries over,
  through changes of setting and through a save. So the engines only run her dry on a whole minute,
  which at cruise is the one that the hangar gave.
- If fire or draining takes the last of the fuel before a minute is paid for, it's blamed for all
  that was in the tank, and that minute's quarters cost nothing.
- If an earlier release saved her partway through a minute, the quarters that it didn't keep cost
  the same as the next one that she flies.
- Repairs and rescues come out of a landing's freight, and never out of its fee. Gas, bottles,
  water, fuel and cargo are refilled for nothing.
- A wreck costs a tenth of the budget, but never takes it below the £2,300 that a company starts with.
- Every answer to a key stays for its own four seconds, unless a later key replaces or clears it.
  Word of a failed autosave waits until the answer has gone.
- Time stops while a dialog is open or the terminal is too small. A loaded voyage starts paused.
- A saved voyage holds the whole company, so opening one also puts back its money and its ship.
- A saved voyage whose weights or causes don't agree with each other is refused as damaged.
- The game in progress is kept every 15 seconds and at exit. If that file is damaged, the game
  won't start until it's removed. Only one game at a time can use a folder of saves.

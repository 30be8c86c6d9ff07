# Airship Storm Crossing

This is a survival game for the terminal. You lay out an airship compartment by compartment, and
then get her across a stormy sea, sending her crew after leaks, fires and ice. Each landing pays for
a refit and opens the next of five routes. After a wreck, an inquest shows what caused it.

## Building and running it
You need Stet, and a terminal of 80 by 24 or larger.

    stet build        # writes tmp/main
    tmp/main          # plays, and keeps saves in ~/.local/share/airship
    tmp/main saves    # keeps them in the folder "saves" instead

Press `?` for help and `q` to quit. The game resumes where you left it.

## A first crossing
A new game opens in the hangar, on a starter ship that's ready to fly. The stern is on the left, and
a place such as D4 is named by its deck and its column. The weather is different each time, but a
crossing always begins with about 17 seconds of clear air, so these steps always go the same way.

| What you do | What the screen then says |
|-|-|
| Run `tmp/main saves`, with no such folder yet. | `Floats at 1,133 m  Trim level  Airspeed 64 km/h` |
| Press Enter to cast off. | `160 km, in clear air` |
| Press Space at once, to pause. | `PAUSED` |
| Press `f` to fight a fire. | `No fire is waiting to be fought.` |
| Press `d` to drop water. | `Ada will drop water from D4, and is 1 min away.` |
| Press Space, count three seconds, and press Space again. | `You had Ada drop 200 kg of water from D4.` and `Water 1,800 kg` |
| Her tail is lighter, so her trim now reads `nose down`. Press `d` to level her. | `Cleo will drop water from D11, and is 2 min away.` |

Press Space to fly on. A second is a minute aboard, so the crossing takes about three minutes. Stay
out of the sea, under 2,000 m and within 30° of level, with an engine running. The arrows on the
instruments point to the height and trim that she's settling toward.

When the log tells of a tear, a fire, ice or a stopped engine, press `p`, `f`, `i` or `m`. If she
sinks low, drop water, and if she climbs high, vent gas with `v`. You can give orders while the game
is paused. When the voyage ends, Enter takes you back to the hangar.

## The keys
In the hangar, the arrows move the cursor, and the forecast below the plan follows every change.

| Key | What it does in the hangar |
|-|-|
| `g` `h` | Build a gas cell, which holds hydrogen, or a helium cell |
| `w` `c` `k` | Build a walkway, a cabin or a cargo hold |
| `b` `f` `e` `t` | Build a ballast tank, a fuel tank, an engine or a bottle rack |
| `x`, Backspace or Delete | Remove the part |
| `+` or `=`, and `-` | Fill the part, or empty it, by one step |
| `u` `n` | Undo, or clear the plan |
| `r` | Pick a route |
| `s` `o` | Save the design, or open a design or a voyage |
| Enter | Cast off |

In flight, an order is for the cursor's place if it fits there, and otherwise for the place that
needs it most. It goes to the free hand who can get there soonest without entering anything that's
on fire or burnt out. If nobody can, it's refused at once, and isn't queued.

| Key | What it does in flight |
|-|-|
| `p` `f` `i` `m` | Patch a leak, fight a fire, chip off ice or mend an engine |
| `v` `d` `j` | Vent gas, drop water or jettison a crate |
| `x` | Drain fuel overboard |
| `t` | Top up a cell with bottled gas |
| `<` `>`, or `,` `.` | Carry a crate aft or forward |
| `g` | Go and stand at the cursor |
| `1` to `8` | Recall that hand |
| `+` or `=`, and `-` | Open or close the throttle |
| Arrows and Tab | Move the cursor, or jump it to the next trouble |
| Space | Pause, or fly on |
| `l` | Show the whole log |
| `s` `o` | Save the voyage, or open one |

## What's proved, and what's only tested
Stet proves these of the game's rules. [The proofs in full](#the-proofs-in-full) says just how far
each one goes.
- Her lift, weight and balance are always the sums of what's aboard and where it sits, and she casts
  off at the height and trim that the hangar forecast.
- An order goes to the free hand who can get there soonest by a safe route, and a refusal gives a
  true reason. Nobody is walked into a fire.
- No water, fuel or bottled gas comes aboard in flight, and a cell gains no more gas than its
  top-ups gave it.
- Every wreck of a ship that this release launched shows a cause, and a sinking's figures add up.
- A landing pays at least its fee, and only once.

The weather, how fire spreads, the crew's timing, which place needs an order most, saving and
loading, the keys and the screens are only tested. Random ships fly whole crossings under random
orders, and every cause in their logs is checked against the story. Saving is tried under crashes
and disk faults, and saves from earlier releases are opened and flown on.

## Fine points and limits
You don't need these to start playing. NOTES.md has the rules that are finer still.

### Which place a key picks
- `p` and `f` go for the fastest leak or the oldest fire. One that will have emptied or burned away
  before the hand can finish comes after those that can be saved.
- `i` clears its own column and the one on either side. Ice that an order under way will knock off
  isn't offered again, even under the cursor.
- `v`, `d`, `j` and `t` pick the place that best levels her. They don't allow for crates that are on
  their way, ice that's being chipped or where the hands will stand.
- `x` picks the tank that leaves her nearest level once all the orders under way are done, unless
  the cursor is on a tank with fuel to drain.

### In flight
- A hand who's caught in a fire steps aft if that's safe, even into a dead end.
- Each quarter minute costs fuel at its own throttle setting, and the gauge drops as the minute ends.
- Pressing Enter twice at the end of a voyage casts off again, with no refit.

### Draining fuel
Draining lightens her without costing a crate. It takes a minute beside the tank, which then loses
150 kg, or all that it holds if that's less. A burning tank can be drained, and goes on burning.
Nothing is kept back for the engines, and the last `x` gives no warning, so watch the gauge.

### Bottled gas
Bottled gas brings lost lift back. A rack costs £120, weighs 100 kg and holds up to five bottles.
Each weighs 30 kg, full or empty, and has hydrogen for 200 kg of lift, which lifts nothing until
it's in a cell. Nobody can walk through a rack. The gas that's left shows in the forecast, and above
the ship in flight.
- A top-up takes three minutes beside the cell, and gives it up to 200 kg from the fullest rack that
  isn't alight. A cell holds 750 kg. It has to be a hydrogen cell that isn't torn, alight or burnt out.
- A cell that leaked empty reads TORN. While there's bottled gas, `p` patches it, after live leaks.
- A rack that burns for 15 minutes is gone. If it has gas, it bursts and sets fire to what's beside it.

### Reading an inquest
The inquest draws a wreck's causes as trees, with the one that did the most harm first. Your orders
of one kind, such as venting, share a line, and `l` still lists each. For a sinking, that line has
their total. Any angle past 90.0° reads "over 90°". If she had racks, the inquest says how much
bottled gas was unused or lost to fire, and a sinking's sum gives what was topped up.

For a broken keel, each figure is how much less she'd have tilted that way without that cause, or
with none of those orders, so the figures needn't add up.
- A figure stops at level. If she'd otherwise have hung the other way, it's her whole angle.
- Shifts and top-ups only count for the crates and gas of theirs that are still aboard, though their
  lines count every order. Where a hold or a cell had both, what she cast off with there counts as
  going first. A crate's loss is judged by where it was lost, even if it had been shifted there.
- A line such as "The engines were set to cruise" stands for the fuel burned at that setting.

If she was lost adrift with no fuel, the inquest blames casting off short, fire, draining, your
throttle settings and steep flying, or else having too little to spare. All the draining shares a
line, with its total, and so do all the blamed spells at one setting. Draining her dry is blamed
ahead of her engines, even if they had already stopped.

### The inquest's limits
- Steep flying is traced back through only one event: the one that was tipping her most when she was
  at her steepest before the fuel ran out. Others may have tipped her too, or for longer.
- The part of a saved voyage that an earlier release flew is judged by what that release kept. A
  crate that it carried away and back can still be blamed.
- The first release didn't save what her fuel was wasted on, so for what it flew, the throttle's
  figure is for still air, and steep flying isn't counted.
- An earlier release didn't save where a shift was cut short. If such a voyage loses crates, the
  inquest can be wrong about which ones went.

## The proofs in full
These are proved of the game's rules. Throughout, it's only tested that each key gives the right
command, that the screens show the right words and numbers, and that a hand arrives when promised,
works for the right time and then does what was ordered. Whatever isn't listed is only tested.

### Lift and trim
- The lift, the weight and the balance that a ship flies by are always the sums of what her
  compartments hold and where they are. Her float height is the one at which the lift bears the
  weight, and extra weight or lost gas never raises it.
- She trims down by the end that the weight is toward. While she has any gas, the angle is 57.3°
  times how far the lift is ahead of the weight over how far it's above it, which counts as at least
  a meter. How she moves toward her height and trim is only tested.
- The forecast and the launch are both of the ship that was designed. Each place holds its part's
  frame and filling, two hands if it's one of the first four cabins, and nothing else. She casts off
  at exactly the forecast height and trim, and is in balance there. The forecast's speed, its time
  for the trip, its warning that the fuel won't last, and that she goes on as forecast, are only
  tested.
- Each hand always weighs 80 kg in the place where they are. That a crate goes with its carrier is
  only tested.
- No compartment gains water, fuel or bottled gas in flight.
- Ice only forms in fog at 400 m or higher. All the ice on the hull is put down to spells of icing,
  each for just its own ice that's still there. How fast ice forms and melts, where it forms and what
  chipping takes off are only tested.

### Bottled gas
- No cell gains more gas in flight than the top-ups in the log gave it. Each rack loses just what
  those top-ups took from it, and what it burst with. No cell ever holds more than 750 kg.
- A top-up moves gas just when the cell is hydrogen, has room and isn't torn, alight or burnt out,
  and some rack has gas and isn't alight. The cell gains the least of 200 kg, its room and the gas in
  the fullest such rack, and that rack loses as much. A tie goes to the higher rack, then the one
  further aft. No other load changes.
- A top-up is only ordered for such a cell, and only with room and gas that earlier top-ups won't
  use. It's refused for want of gas just when there's no such gas. Working out what those earlier
  top-ups will use is only tested.
- It's only tested that a cell that leaked empty still counts as torn. So are the reason that the
  log gives when no gas moves, how a rack burns and what its burst sets alight.

### Fuel
- A quarter minute costs a quarter of a minute's fuel for each running engine, at the throttle's
  setting, and the engines only run her dry once all her fuel is spent. At each whole minute, the
  tanks have given all that's spent, to within a kilogram. This leaves out the first quarter after
  opening an earlier release's save, which also pays for those that the release didn't keep.
- It's only tested that every quarter is paid for just once, and that she runs dry when the hangar
  said. So are how many engines count as running, what a minute costs at each setting and which
  setting a kilogram is put down to.
- Draining a tank takes 150 kg from it, or all that it holds if that's less. No other load changes,
  and no fire goes out. The log gives the hand, the tank and the amount, and says so if that left her
  dry.
- Draining is only ordered for a tank that will still have fuel once each earlier order has taken
  its 150 kg. Which tank leaves her nearest level is only tested.

### Orders
- A command, such as patching, gives an order of that kind for work that nobody is seeing to yet.
  Ice is being seen to if a hand is on the way to chip ice in its column or the next, or is at it.
  The order is for the cursor's place if it fits there. Which other place needs it most, and so
  what's past saving, is only tested.
- The order goes to a free hand with a safe route to that place, or to next door for a job that can
  be done from there. No free hand could get there sooner by any safe route, a tie goes to the lower
  number, and nothing else changes.
- If nobody is sent, nothing changes and the reason is true. No free hand could then have safely
  carried out any order that the command could mean.
- After each quarter minute, every hand who moved in it is in a walkway, cabin or hold that isn't on
  fire or burnt out.

### The log
- Each event has an account of the lift and weight that it added, took away or moved. Every change
  to her load is on one account, and together they add up to her balance. No account shows a gain or
  loss that its kind of event couldn't make: a tear only loses gas, and walking only moves weight.
- No shift of a crate is charged with moving weight one way while another is charged with moving it
  back. Which of several shifts a return trip undoes is only tested.
- Every cause comes before its effect, and is of a kind and in a place that could have had it: hail
  for a tear by hail, or a fire next door for one that spread. Which of several such events is
  named or charged is only tested. So is that the log gives any cause at all for a climb, for a hand
  who turned back, or for a top-up that found no room or no gas.

### The inquest
- Every wreck of a ship that the hangar let launch shows at least one cause.
- A sinking is blamed on any downdraft, and on each event that cost her spare lift, for just what
  its account shows. What she cast off with, plus what she shed and topped up, less those losses, is
  what she ended with. The figures for bottled gas that was unused or lost to fire are only tested.
- A broken keel is blamed on each cause without which she'd have tilted less that way, and on none
  for more than her whole angle. What's proved is that the figure is just how much less she'd tilt,
  stopping at level, with that cause's account undone and all else left as it is. All the orders of
  a kind are one cause, and the launch is blamed for any trim that way.
- For top-ups, what's undone is all that they gave each cell, or the gas that it still has if that's
  less. For shifts, each crate that's still aboard is put back where it began. Finding those crates
  and where they began, and that nothing else is moved, are only tested.
- That isn't always how she'd really have hung, since any other cause is blamed in full even if a
  later one offset it.
- If no cause has a figure, the keel is blamed on an event that turned her that way, or on the loss
  of a crate whose shift did. That this one turned her hardest, and that it's never a shift or a
  top-up of what's gone, are only tested.
- Drifting with fuel aboard is blamed on one event for each engine, which is the stall, the fire or
  the burning away that keeps it stopped. Whether engines share the blame for a ship that also ran
  dry is only tested.
- If she was lost adrift with no fuel, each draining is blamed for all the fuel that it took, and
  casting off short is blamed just when the forecast said that the fuel wouldn't last. Cruising is
  never blamed for fuel, and no figure is 0 kg. In any one quarter minute, the throttle and steep
  flying together are charged with no more fuel than was burned. The sizes of the other figures, and
  picking what tipped her, are only tested.
- All that's blamed is shown, and each line is placed below the cause that the log gives for it.
  Each tree starts from a first cause, or just short of cruising if she was lost adrift. Each first
  cause has one tree, as do all the orders of a kind, and all the spells at one setting if she was
  lost adrift with no fuel.
- The figures against each cause add up to what it's blamed for. The trees are in order of their
  totals, the largest first, except that an endless trip comes before all the rest.
- It's only tested that a cause has only one line in a tree, and that nothing else is shown. So are
  the order of a tree's lines, their indents, and the count and times on a line of orders.

### Money
- Settling a landing adds at least the route's fee to the budget, and ends that voyage, so it can't
  be paid for twice. The budget never falls below what a company starts with. The freight, the
  repairs and the cost of a wreck are only tested.

### What's checked as the game runs
- A voyage that's opened is refused unless its accounts, its crew's weight, its ice and its log keep
  the rules above, and no cell is overfull. Three aren't checked then, and so are only proved of a
  voyage that this release has flown from its launch: that a wreck shows a cause, that no two shifts
  are charged with opposite moves, and that the racks hold what the log leaves them.
- An index or a sum that isn't proved safe is checked, and so is that only like harms share a line.
  The proofs are about the calls that pass those checks.

## The code
src/ has the rules, which know nothing of the screen. Start at voyage.stet for a crossing, mate.stet
for how a command becomes an order, and inquest.stet for what a wreck is blamed on. The terms that
the claims use are in causes.stet and reading.stet. src/screen/ draws the game and reads the keys.

Run `stet test` for the tests, and `stet prove` for the proofs. A rule in x.stet is tested in
x.tests, and crossings.tests flies whole crossings. The tests share helpers from four files:
- voyage.tests stages a voyage, with its weather, damage and orders.
- shipyard.tests has ships.
- captain.tests has captains who give orders.
- screen/player.tests presses keys and reads the screen.

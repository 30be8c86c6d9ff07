# Airship Storm Crossing

Lay out an airship compartment by compartment, and then get her across a stormy sea, sending her
crew after leaks, fires and ice. Each landing pays for a refit and opens the next of five routes.

    stet build        # writes tmp/main
    tmp/main          # plays, and keeps saves in ~/.local/share/airship
    tmp/main saves    # keeps them in the folder "saves" instead

It needs a terminal of 80 by 24 or larger. Press `?` for help and `q` to quit. The game resumes
where you left it.

## Playing
**In the hangar,** move with the arrows and build with `g` gas cell, `h` helium cell, `w` walkway,
`b` ballast, `f` fuel, `e` engine, `c` cabin and `k` cargo hold. `x` removes a part, and `+` and `-`
fill it. The forecast below the plan follows every change. `r` picks a route, and Enter casts off.
The starter ship is ready to fly.

**In flight,** a second is a minute aboard, and Space pauses. Stay out of the sea, under 2,000 m and
within 30° of level, with an engine running.

| Key | Order |
|-|-|
| `p` `f` `i` `m` | Patch a leak, fight a fire, chip off ice, mend an engine |
| `v` `d` `j` | Vent gas, drop water, jettison a crate |
| `<` `>` | Carry a crate aft or forward |
| `g` | Go and stand at the cursor |
| `1` to `8` | Recall that hand |
| `+` `-` | Throttle |

An order is for the cursor's place if it fits there, and otherwise for the place that needs it most.
Tab moves the cursor to the next trouble, and `l` shows the log.

`s` saves the design in the hangar, or the voyage in flight, and `o` opens one.

**After a wreck,** the inquest draws its causes as trees, with the one that did the most harm first.
Your orders of one kind, such as venting, share a line with their total, and `l` still lists each.
If she was lost adrift with no fuel, it blames casting off short, fire, your throttle settings and
steep flying, or else having too little to spare. It has two limits:
- Steep flying is traced back through only one event: the one that was tipping her most when she was
  at her steepest before the fuel ran out. Others may have tipped her too, or for longer.
- The first release didn't save what her fuel was wasted on. For the part of a voyage that was flown
  in it, the throttle's figure is worked out for still air, and steep flying isn't counted.

## What's proved
- The lift, the weight and the balance that a ship flies by are always the sums of what her
  compartments hold and where they are. Her float height is the one at which the lift bears the
  weight, and extra weight or lost gas never raises it. The end that she trims down by is the one
  that the weight is toward. The size of that angle, and her movement toward both, are only tested.
- A ship casts off at exactly the height and trim of her forecast, and is in balance there. That the
  screens show those numbers, and that she goes on as forecast, is only tested.
- An order goes to a free hand with a safe route, and no free hand could get there sooner by any
  safe route. If there's work to do and any free hand has a safe route, it isn't refused, unless
  it's for a crate that couldn't then be delivered. Which place a key means, and which compartments
  a job can be done from, are only tested.
- Each step that a hand takes is into a walkway, cabin or hold that isn't on fire or burnt out.
- Every change to a ship's load is on the account of one event, and the accounts add up to her
  balance. Every cause comes before its effect. Each loss of lift that a sinking is blamed on is
  just what that event's account shows, and none is left out. That each change and each event names
  the right cause is only tested. So are adding orders up into one line, the order of the lines, and
  the blame for a broken keel or stopped engines.
- The search for why a ship ran dry always finds a cause. It never blames cruising for fuel, gives no
  figure of nothing, and blames casting off short just when the forecast falls short. In any one
  minute, the throttle and steep flying together are blamed for no more fuel than was drawn. The
  sizes of the figures, and tracing them back, are only tested.
- Settling a landing adds at least the route's fee to the budget, and ends that voyage, so it can't
  be paid for twice. The budget never falls below what a company starts with.

## What's only tested
Everything else: the weather, fire and ice, the crew's timing, saving and loading, and the screens.
Random ships fly whole crossings under random orders, and every cause in their logs is checked
against the story. Saving is tried under crashes and disk faults. An index or a sum that isn't
proved safe is checked as the game runs.

## The code
src/ has the rules, which know nothing of the screen: start at voyage.stet. src/screen/ draws them
and reads the keys. NOTES.md lists the rules that the spec left open.

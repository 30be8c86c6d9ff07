# Notes

## Open questions about the spec
- **Must an order wait when everyone is busy?** The spec only says that the game speaks up at once
  if nobody can get there. An order that nobody is free for is refused too, and isn't queued.
- **What is a safe route?** Here, one that never enters a compartment that's on fire or burnt out.
- **Does a wreck end the game?** Here it doesn't. It costs money, and the ship is rebuilt.

## Rules that must always hold
1. **Lift and trim come only from what's aboard and where it sits.** Losing gas aft sinks the tail,
   ice pulls the ship down, and burning fuel lets it rise.
2. **The ship first flies as the hangar said it would.**
3. **My order goes to the free hand who can get there soonest, or I'm told at once why nobody can.**
4. **Nobody is ever walked into a fire,** or through a compartment that has burnt out.
5. **After a wreck, the log blames what really did it.** Every kilogram gained, lost or moved is
   put down to an event, and every event to the earlier one that caused it.
6. **Every crossing that I finish pays, once,** and no wreck leaves me unable to fly again.
7. **What I save comes back exactly as it was,** and a failed save never destroys an earlier one.

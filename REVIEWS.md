# Reviews

## 2027-01-07, at bffb95a

### What was tried
- 8,000 crossings in random ships, under sensible and heavy random orders, saved and reopened on the
  way. There was no panic, no changed save and no flight screen cut short at 80 by 24. About 60 of
  their inquests were read.
- 15,000 voyages saved by five earlier releases. All opened, and flew on to the end.
- The built program, with odd names for saves, files that were cut short, empty or of the wrong
  kind, a linked folder, a folder moved in play, a second game, and the terminal closed partway
  through a drain. Each worked, or was refused with a reason.
- No bug was found in draining. "In calm air" below means staged in a test, with `calm()`.

### Bug: a broken keel is blamed on orders for crates or gas that are no longer aboard
**Input.** Cast off in the starter ship. Press `>` twice, and wait for both crates to reach D10.
Throw all six crates overboard with `j`. Vent B12, A11 and C11 empty, with ten `v` at each. She
snaps nose down before 1:00, unless the weather takes gas from aft. That happened in three of four
runs of the built program.

**Right answer.** The shifts have no line. No crate is aboard, so she'd have hung the same without
them. README.md says that a figure is how much less steeply she'd have hung "with none of those
orders", and rule 5 of NOTES.md says that no kind is blamed for more tilt than its orders made.

**What it did.** It gave "You had a crate shifted 2 times" +6.6° to +7.5°, above real causes. In
calm air the figure is +6.5° of 37.7°, while a sister ship that's spared the two `>` hangs at 36.9°.
The 0.8° between them comes from where the hands stand, and the fuel burned.

Two more inputs give the same kind of answer, both in calm air:
- Add a rack at E5 and fill B3 to 3/5. Top up B3 twice. Then tear B3, B12, A11, C11 and A10, and drop
  water five times from D4 and three from D11. B3 leaks empty, yet the top-ups are blamed for +5.9°
  of 39.0°. Without them she hangs at 39.6°.
- Shift two crates to D10, let that hold burn away, and tear B12, A11, C11 and A10. The shifts are
  blamed for +6.6° of 47.5°. Without them she hangs at 43.9°, which is 3.6° less.

### For the owner to decide
The first four are gaps that README.md or NOTES.md names. Their figures are from calm air.
1. **Steep flying can be put down to a minor cause, with the main one left out.** Give the starter
   ship tanks at 3/5 and 2/5, and four crates in each hold. Vent B12 and A11 eight times each, four
   hands at a time. She flies 27° nose down and runs dry. The only cause shown is "The crew began to
   move about the ship", which made 6.7°. Venting isn't mentioned. Should the orders of a kind count
   together here, as they do for a keel?
2. **Draining is blamed first for a ship whose engines had already stopped.** Both engines stall at
   0:00, and she's drained dry from 0:38 to 0:47. She's lost at 1:00, as she would have been anyway,
   but the top line is "You had fuel drained 10 times", with -1,500 kg.
3. **`d` doesn't allow for crates on their way.** Give the starter ship two crates in D10, and press
   `>`, `>` and `d` at once. It picks D4, and she ends 8.0° nose down. Once the crates have arrived
   it picks D11, and she ends 3.5° nose down.
4. **The `x` that takes the last of the fuel is answered like any other.** Ten of them leave the
   starter ship dry at 0:10, with no way back. Should the answer warn of that?
5. **A keel that burning fuel broke reads as "The engines were set to cruise."** That was the top
   line of 19 of the 2,252 random broken keels, once with +30.5°. Nothing says that fuel was burned,
   though the line for steep flying does.
6. **The last answer to a key stays on the wreck's screen** until the next key, as in "Bram will
   patch the leak at B12, and is on the spot."

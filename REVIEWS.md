# Reviews

## 2027-01-07, at bffb95a

### What was tried
- 8,000 crossings in random ships, under sensible and heavy random orders, saved and reopened on the
  way. There was no panic, no changed save and no flight screen cut short at 80 by 24. About 60 of
  their inquests were read.
- 15,000 voyages saved by five earlier releases. All opened, and flew on to the end.
- The built program, with odd names for saves, files that were cut short, empty or of the wrong
  kind, a linked folder, a folder moved in play, a second game, and the terminal closed partway
  through a drain. Each worked, or was refused with a reason.
- No bug was found in draining. "In calm air" below means staged in a test, with `calm()`.

### Bug: a broken keel is blamed on orders for crates or gas that are no longer aboard
**Input.** Cast off in the starter ship. Press `>` twice, and wait for both crates to reach D10.
Throw all six crates overboard with `j`. Vent B12, A11 and C11 empty, with ten `v` at each. She
snaps nose down before 1:00, unless the weather takes gas from aft. That happened in three of four
runs of the built program.

**Right answer.** The shifts have no line. No crate is aboard, so she'd have hung the same without
them. README.md says that a figure is how much less steeply she'd have hung "with none of those
orders", and rule 5 of NOTES.md says that no kind is blamed for more tilt than its orders made.

**What it did.** It gave "You had a crate shifted 2 times" +6.6° to +7.5°, above real causes. In
calm air the figure is +6.5° of 37.7°, while a sister ship that's spared the two `>` hangs at 36.9°.
The 0.8° between them comes from where the hands stand, and the fuel burned.

Two more inputs give the same kind of answer, both in calm air:
- Add a rack at E5 and fill B3 to 3/5. Top up B3 twice. Then tear B3, B12, A11, C11 and A10, and drop
  water five times from D4 and three from D11. B3 leaks empty, yet the top-ups are blamed for +5.9°
  of 39.0°. Without them she hangs at 39.6°.
- Shift two crates to D10, let that hold burn away, and tear B12, A11, C11 and A10. The shifts are
  blamed for +6.6° of 47.5°. Without them she hangs at 43.9°, which is 3.6° less.

### For the owner to decide
The first four are gaps that README.md or NOTES.md names. Their figures are from calm air.
1. **Steep flying can be put down to a minor cause, with the main one left out.** Give the starter
   ship tanks at 3/5 and 2/5, and four crates in each hold. Vent B12 and A11 eight times each, four
   hands at a time. She flies 27° nose down and runs dry. The only cause shown is "The crew began to
   move about the ship", which made 6.7°. Venting isn't mentioned. Should the orders of a kind count
   together here, as they do for a keel?
2. **Draining is blamed first for a ship whose engines had already stopped.** Both engines stall at
   0:00, and she's drained dry from 0:38 to 0:47. She's lost at 1:00, as she would have been anyway,
   but the top line is "You had fuel drained 10 times", with -1,500 kg.
3. **`d` doesn't allow for crates on their way.** Give the starter ship two crates in D10, and press
   `>`, `>` and `d` at once. It picks D4, and she ends 8.0° nose down. Once the crates have arrived
   it picks D11, and she ends 3.5° nose down.
4. **The `x` that takes the last of the fuel is answered like any other.** Ten of them leave the
   starter ship dry at 0:10, with no way back. Should the answer warn of that?
5. **A keel that burning fuel broke reads as "The engines were set to cruise."** That was the top
   line of 19 of the 2,252 random broken keels, once with +30.5°. Nothing says that fuel was burned,
   though the line for steep flying does.
6. **The last answer to a key stays on the wreck's screen** until the next key, as in "Bram will
   patch the leak at B12, and is on the spot."

## 2027-01-07, a second review, at 7262f4e
The code is as it was for the review above, so its bug and its six questions still stand.

### What was tried
- 4,000 crossings on all five routes, with no orders, sensible ones, random ones and both. Each broken
  keel's figures were compared with her angle, and over 20 inquests were read.
- 40 companies of 12 voyages each, settled through the screen. The pay and the cost of a wreck were
  always what the screen had said. All 220 long inquests scrolled to their last line at 80 by 24.
- Which leak, fire and ice the mate picks, and which way a hand steps out of a fire.
- The built program, with both pages of help, Ctrl-Z and `fg`, keys pressed twice, and a key held
  down at sizes up to 400 by 120. It kept time at 30 keys a second.

### Bug 1: a broken keel's figure is too large if she'd otherwise have hung the other way
**Input.** Cast off in the starter ship. Drop water five times from D4. Then vent B3, A4, C4, A5 and
C5 empty, with ten `v` at each. She snaps tail down at about 0:53.

**Right answer.** The screen says "Figures show how much less she'd tilt without each cause", and
README.md says "how much less steeply she'd have hung". In calm air she's settling toward 50.4° tail
down, and a sister ship that's spared the venting hangs 16.7° nose down. That's about 34° less steep.
No figure can be more than her whole angle, since she can't hang less steeply than level.

**What it did.** It gave the venting +62.7° of 50.4°. Four runs of the built program gave +65.3° of
40.2°, +77.3° of 56.2°, +76.8° of 41.7° and +65.0° of 53.6°.

It can even blame a cause without which she'd have hung no less steeply, which NOTES.md doesn't
allow for. In calm air, have gusts tear B12, A11, C11 and A10. Vent B3, A4, C4, A5, C5, A6 and A7
empty, four hands at a time. She snaps at 0:46, settling toward 47.2° tail down, and the venting's
figure is "over 90°". With no venting she snaps sooner, at 0:38, settling toward 48.1° nose down.

Of 990 random broken keels, 111 had a figure more than 1° above her whole angle, and in 14 it was at
least twice her angle. Some had no orders at all. The figure seems to be how far the cause swung her,
through level, and a test in causes.tests expects that. So the owner may want the figure kept and the
words changed. But the ticket in c7fe85b complained of just such a figure, +104.0° of 67.9°.

### Bug 2, a small one: a refusal that's repeated can vanish before it can be read
**Input.** Cast off, pause, and press `v` five times. The fifth is refused, with "Nobody is free to
vent gas from…". Wait just under four seconds, and press `v` again.

**Right answer.** The second refusal stays up for four seconds, as the first does. SPEC.md says that
if nobody can go, the game says so, and a player who's waiting for a free hand will try again.

**What it did.** It went four seconds after the first press. In the built program it showed for 2.0 s
after a wait of 2 s, and for 0.3 s after a wait of 3.7 s. Nothing else says that the order was
refused. "No engine is waiting to be mended" went early in the same way.

### For the owner to decide
The first is a gap that README.md names. The first three were staged in calm air.
1. **`p` and `f` can pick a place that's past saving, over one that isn't.** Gusts have torn A5, which
   has 50 kg left, and A10, which has 750 kg. `p` sends Ada to A5, which is empty before she gets
   there. With B12 two minutes from burning away and A6 just alight, `f` sends her to B12, four minutes
   off. Should the mate pass over what can't be reached in time?
2. **A second `i` can be for ice that the first will knock off.** With 100 kg at A11, 90 kg at A10 and
   80 kg at A5, `i` twice sends Ada to A11 and Cleo to A10. Ada clears both, Cleo is freed with nothing
   logged, and A5 keeps its ice. README.md says that an order is for work that nobody is seeing to.
3. **A hand steps aft out of a fire, even into a dead end.** Ada is at B5, on her way to patch A8, when
   B5 catches fire. She steps to B4 and is "cut off", though B6 was safe and on her way. The same
   fire at B10 puts her at B9, and she goes on to A7.
4. **Enter pressed twice at a voyage's end casts off again,** with no chance to refit or pick a route.
   There's no way back to the hangar but to finish that voyage, open an earlier save or start a new
   company.

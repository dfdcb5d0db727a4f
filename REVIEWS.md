# Reviews

## 2027-01-09, at c548bea
I found one bug, in how the rivals sail. I found no panic, no wrong score and no race without an end.

### What I tried
- **The built program, on a terminal:** whole regattas with skips, T and Q over a table, paging at
  40 by 12, resizing from 0 by 0 to 600 by 200, bad seeds and the largest, a hangup, and Ctrl-Z and
  back. Also function keys, Alt keys, a paste, keys in one burst, and 300 steering keys at about 30
  a second, at sizes up to 480 by 130. A pause still showed within 0.15 s.
- **34,800 heats, through a caller that isn't committed:** every level, on clean and fouled water,
  with a player who steers well, taps in turn or at random, holds a key or never moves. The rivals
  always came to an end, at the latest by 4:11. In the 10,800 that I checked for it, no boat left
  the water or went over 1.24 cells a tick, where the proof of staying afloat allows three.

### Bug: a rival that's turned round or blocked can stop racing for 20 or 30 seconds
Both inputs are at 80 by 24 in full color, and I saw both in the built program.

1. **Input:** `--seed 310`. Press 2 and Enter, and nothing else.
   **What it did:** Moss is turned round at 0:06, and sails the wrong way, bow first, until 0:28. It
   goes back over the start line and loses a third of a lap. It stays at 115 drops until 0:25. By
   0:24 the player, who hasn't pressed a key, is 3rd and Moss is 4th.
2. **Input:** `--seed 405`. Press 3 and Enter, and nothing else.
   **What it did:** Ruby leads on the last lap, and runs into the player's drifting boat at 0:32. It
   stays against it until 1:04, with 53 drops and without using one, and falls from 1st to 3rd.

**The right answer:** a rival that has drops uses them within a few seconds, to turn back or to get
past. SPEC.md has rivals choose routes, and NOTES.md has gentler ones only spend their drops more
slowly. These are keen and ruthless rivals that make no attempt to follow any route. The player
gets a place, and in a regatta points, for nothing.

**How often,** over seeds 0 to 1599 at each level: with a player who never moves, some rival fell
back a quarter of a lap or more in 1% of races. With one who holds ← from the start, it was 8% of
heats. The worst first heat was `--seed 128` at gentle with ← held, where Moss lost 0.73 of a lap.

### For the owner to decide
These do as README.md or NOTES.md says, but could hurt a player.
- **One Enter too many loses a regatta's result.** In heat 4, with the rivals still racing, I pressed
  Enter twice, 0.15 s apart. The first skipped the wait, and the second started a new regatta. The
  final table can't be had back. Enter is also what one would press just as the last rival finishes.
  Q asks before it leaves that table, but Enter and T don't.
- **Alt+T, Alt+R and Alt+Q each throw away a single race in mid-race, without asking.** So does a
  slip onto Space and then T or R. NOTES.md names Alt+T and Alt+Q, but not Alt+R, which restarts.
- **T asks first in an unfinished regatta,** where its ticket has it go straight to the title. That's
  the open question in NOTES.md. It works as described there, and is the safer choice.
- **On a small terminal, the rivals see more of the film than the player.** At 40 by 12 the basin
  has nine rows of characters, while they still read all 40 rows of cells.

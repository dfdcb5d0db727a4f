# Reviews
These say what each review found at the time. All three of their bugs have since been fixed, and the
owner has settled their other points. README.md and NOTES.md say what holds today.

## 2027-01-09, at c548bea
I found one bug, in how the rivals sail. I found no panic, no wrong score and no race without an end.

### What I tried
- **The built program, on a terminal:** whole regattas with skips, T and Q over a table, paging at
  40 by 12, resizing from 0 by 0 to 600 by 200, bad seeds and the largest, a hangup, and Ctrl-Z and
  back. Also function keys, Alt keys, a paste, keys in one burst, and 300 steering keys at about 30
  a second, at sizes up to 480 by 130. A pause still showed within 0.15 s.
- **34,800 heats, through a caller that isn't committed:** every level, on clean and fouled water,
  with a player who steers well, taps in turn or at random, holds a key or never moves. The rivals
  always came to an end, at the latest by 4:11. In the 10,800 that I checked for it, no boat left
  the water or went over 1.24 cells a tick, where the proof of staying afloat allows three.

### Bug: a rival that's turned round or blocked can stop racing for 20 or 30 seconds
Both inputs are at 80 by 24 in full color, and I saw both in the built program.

1. **Input:** `--seed 310`. Press 2 and Enter, and nothing else.
   **What it did:** Moss is turned round at 0:06, and sails the wrong way, bow first, until 0:28. It
   goes back over the start line and loses a third of a lap. It stays at 115 drops until 0:25. By
   0:24 the player, who hasn't pressed a key, is 3rd and Moss is 4th.
2. **Input:** `--seed 405`. Press 3 and Enter, and nothing else.
   **What it did:** Ruby leads on the last lap, and runs into the player's drifting boat at 0:32. It
   stays against it until 1:04, with 53 drops and without using one, and falls from 1st to 3rd.

**The right answer:** a rival that has drops uses them within a few seconds, to turn back or to get
past. SPEC.md has rivals choose routes, and NOTES.md has gentler ones only spend their drops more
slowly. These are keen and ruthless rivals that make no attempt to follow any route. The player
gets a place, and in a regatta points, for nothing.

**How often,** over seeds 0 to 1599 at each level: with a player who never moves, some rival fell
back a quarter of a lap or more in 1% of races. With one who holds ← from the start, it was 8% of
heats. The worst first heat was `--seed 128` at gentle with ← held, where Moss lost 0.73 of a lap.

### For the owner to decide
These do as README.md or NOTES.md says, but could hurt a player.
- **One Enter too many loses a regatta's result.** In heat 4, with the rivals still racing, I pressed
  Enter twice, 0.15 s apart. The first skipped the wait, and the second started a new regatta. The
  final table can't be had back. Enter is also what one would press just as the last rival finishes.
  Q asks before it leaves that table, but Enter and T don't.
- **Alt+T, Alt+R and Alt+Q each throw away a single race in mid-race, without asking.** So does a
  slip onto Space and then T or R. NOTES.md names Alt+T and Alt+Q, but not Alt+R, which restarts.
- **T asks first in an unfinished regatta,** where its ticket has it go straight to the title. That's
  the open question in NOTES.md. It works as described there, and is the safer choice.
- **On a small terminal, the rivals see more of the film than the player.** At 40 by 12 the basin
  has nine rows of characters, while they still read all 40 rows of cells.

## 2027-01-09, a second review, at 508223a
I looked where the first review didn't, and found two more bugs, both on particular terminals. I
found no panic and no race without an end. The first review's bug is still there.

### What I tried
- **The built program:** on a terminal that stalls, or takes 1 to 100 KB a second; under about 60
  settings of TERM, COLORTERM, TMUX and NO_COLOR; with pipes for its input and output; and at 40 to
  64 columns. Also other terminals' codes for keys, an arrow that arrives in two parts, and a heat
  left running for 11 minutes, in which the clock kept time and memory stayed under 4 MB.
- **28,782 heats of regattas, through a caller that isn't committed:** about half in plain
  characters, with a player who steers well, stops partway or spends every drop at once. All ended,
  at the latest by 4:30. In all four heats, rivals at a higher level were faster on average, and
  Ruby kept nearest the island. The longest that a rival went without a drop was 44 seconds.
- **Fouled water, left for an hour of the game's time:** after ten minutes only the faintest shade
  was left, as NOTES.md says.

### Bug: on a stalled or very slow terminal, the race runs on unseen, and can't be paused
Both inputs are at 80 by 24 in full color, with `--seed 3`, then 3 and Enter. I ran the built
program on a pseudo-terminal, and held back the reading of its output, as a bad link would.

1. **Input:** at 0:02, the terminal takes no output for 80 seconds. Press Space 3 seconds into that.
   **What it did:** it paused only when the terminal came back, at 1:21.55. All three rivals had
   finished by then. Q also left the clock running, in a stall of 20 seconds. In a regatta, the
   same stall costs a heat that can't be restarted.
2. **Input:** from 0:02, the terminal takes 4,000 bytes a second.
   **What it did:** the clock ran at about nine tenths of full speed, and the frames jumped from
   0:02.15 to 0:05.70, 0:09.15 and 0:12.80. At 11,520 bytes a second it ran at three quarters, in
   jumps of up to 2 seconds. At 50,000 it slowed to a quarter, as it should. So here, the slower
   the terminal, the faster the race.

**The right answer:** the clock stays near 0:02 in the first, and crawls in the second. NOTES.md
says "On a terminal that can't keep up, the whole race slows down, and its clock with it", and
README.md says "You can always pause a countdown or your race". The test "on a slow terminal, the
race slows down and skips nothing" doesn't catch this.

### Bug: a 256-color terminal whose TERM begins with "screen" gets plain characters
**Input:** `env -u TMUX TERM=screen-256color tmp/main --seed 3`, at 80 by 24 with NO_COLOR unset.
Press 3 and Enter. It's the same with `screen.xterm-256color`, and with COLORTERM=truecolor. Those
names are what a player has in GNU screen, or over ssh from a tmux that uses them.

**What it did:** it drew the six plain marks, and so ran another race. At 0:30.05, Ruby had 56 drops
left, Moss 73 and Gold 78.

**The right answer:** the picture in color, with 54, 66 and 77 drops, as with `xterm-256color`.
`tput colors` says 256 for both names, and README.md says "With 256 colors, the film has the same 16
shades, and a seed gives the same race". Setting TMUX to any word brings the colors back.

### For the owner to decide
- **A narrow terminal cuts off the lines above and below the basin.** At 40 by 12, a size that the
  ticket uses, there's no "to spare" or "short", no 4th boat and no key to the film. At 46 columns
  the 3rd boat's 120 drops read "Moss 12", with no sign of a cut. README.md says that the top line
  tells whether your drops will last, and NOTES.md that these lines give every boat's place. But
  README.md also advises 80 by 24, where it all fits.
- **An arrow key that arrives in two parts pauses the race.** With 0.1 s between its Esc and the
  rest, as a poor link might leave, ← paused and dropped nothing. With 0.02 s it worked.

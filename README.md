# The Soap Boat Regatta

This is a racing game for one player, in a terminal. You race a paper boat three laps round a basin
against three rivals, on drops of soap. A drop moves you because the cleaner water ahead pulls
harder, but it leaves a film that robs later drops, yours and theirs. A dripping tap and a drain
slowly rinse the basin. You win by saving clean water for yourself and fouling your rivals' line.

## Running it
Build the game and start it from this folder. It's best in a full-color terminal of at least 80 by
24, and grows to fill a larger one.

    stet build
    tmp/main

Each run draws the lanes anew. To get the same draw and the same rivals' timing each time, add
`--seed` and a whole number from 0 to 4294967295.

## Playing a race
Press Enter at the title, and wait for "Go!". You're the white boat, and the race goes
counterclockwise. Tap ← and → in turn to go straight, about twice a second, and tap one of them
again to turn its way. Dark blue water is clean, and pink is thick with soap.

Everyone has 120 drops and no refills, and the top line says whether yours will last. You're out if
you haven't finished six seconds after your last drop. Ruby likes the short inside line, Moss goes
looking for clean water, and Gold cuts in to foul whoever is behind.

| Key | What it does |
|-|-|
| ← or A | Drops soap on the left of the stern, which pushes you on and turns you left |
| → or D | Drops soap on the right, which pushes you on and turns you right |
| 1, 2, 3 | Chooses gentle, keen or ruthless rivals, before a single race or a regatta |
| M | Switches between a single race and a regatta, wherever the level can be chosen |
| Enter | Starts a race or the next heat, and carries on from a pause. In a regatta, it also skips the wait for the rivals. At the final table, it asks first |
| Space, P or Esc | Pauses, or carries on from a pause |
| R | Starts a new race, while a single race is paused |
| Page Up, Page Down | Scrolls a box that's too tall for the terminal, which says so |
| T | Goes back to the title, from a pause or the results. In an unfinished regatta, it asks first |
| Q | Quits. In a countdown or a race, and all through a regatta, it stops the clock and asks first |
| Y, N | Answers any of those questions. Space, P, Esc and Enter also mean no |
| Ctrl-C | Quits at once |

### An example
This example turns the colors off, so that your screen can match this page. Run it at 80 by 24.

    NO_COLOR=1 tmp/main --seed 3

Press 3 for ruthless rivals, and then Enter. The countdown begins:

```
 Lap 1/3   1st   0:00.00   Drops 120 ████████████████████ 0 to spare
              ####################################################
         #####                                                    #####
      ####                                                            ####
    ###                                                                  ###
   ##                                                                      ##
  ##                                                                        ##
 ##                                                                          ##
##                                                                            ##
#                ##############################################                #
#              ###                                            ###              #
#         O    ##                  Ready... 3                  ##          T   #
#              ###                                            ###              #
#                ##############################################                #
##                            |                                               ##
 ##                      R →  |                                              ##
  ##                      M → |                                             ##
   ##                         |                                            ##
    ###                   G → |                                          ###
      ####         You >   Y →|                                       ####
         #####                |                                   #####
              ####################################################
 1st You  120     2nd Gold 120     3rd Moss 120     4th Ruby 120
 ← → or A D drop   Space pause   Q quit     clean  ..::░░░▒▒▒▒▓▓▓▓ soapy
```

Each boat is its initial, with an arrow for its bow. T is the tap, O is the drain, and the bars are
the start and finish line. When the island says "Go!", press A and then D. Your boat moves off, soap
spreads behind it, and the top line says "Drops 118". Now press Q. The clock stops, and a box asks
"Quit this race?". Press Y to quit, or N to race on.

## A regatta
Press M before you start, and you race four heats on the same water. The first is the race that a
single race would have been. In each later one, every boat starts one lane farther out, and the
outermost takes the innermost, so everyone has each lane once. You all get 120 drops for each heat,
but nobody changes the water: what you foul in one heat is still there at the next "Go!".

Finishers get 5, 3, 2 and 1 points, and a boat that's out gets none. Boats rank by their total, then
by heats won, and then by their place in the latest heat. The table says which ties were broken, and
how.

A heat counts once its last boat is finished or out. If you're done before that, watch the rivals
race on, or press Enter to skip to the same result. The water then stands still, and Enter starts
the next heat. M and the level keys do nothing until the final table, and R does nothing at all.
To give a regatta up and choose again, press T in a pause or after a heat, and then Y. At the final
table, Enter asks "Leave this table?", and Y starts what you've chosen.

## Other terminals
With 256 colors, the film has the same 16 shades as in full color, and a seed gives the same race.
With fewer, or with NO_COLOR set, it's drawn in six plain marks. The rivals then know only which
mark each cell has, so a seed may give another race than in color.

On any terminal, rivals see the film under boats, signs and fittings. They also see each cell where
a small terminal, or one plain character, blends several.

A narrow terminal leaves things out of the lines above and below the basin, and never cuts a word or
a number short. From 40 columns up, they always have your drops, the clock, the heat if there is
one, and all four boats in order with their drops. A box that's too tall for the basin covers them.

- The top line's gauge shrinks and then goes. Below about 50 columns, "to spare" or "short" goes
  too, with its number. After that go your lap and place, and then whatever is last.
- The line of boats loses "1st" to "4th" below 55 columns, and boats from the back below 39.
- The last line loses the key to the film below 72 columns, and keys from the right below 39.

On a terminal that's slow or has stalled, the race waits for each frame to be taken, and doesn't
catch up afterward. But the game can't see past a link that soaks up its output, as ssh or tmux may:
the race runs on unseen until that link is full, and for good if it never fills. Even a local
terminal soaks up a little. At 80 by 24, that's about a fifth of a second of racing in color, or two
seconds in plain marks, and it's more on a smaller screen or in a countdown.

A poor link can also deliver an arrow key in two parts. The first is then read as Esc, and pauses
the race. A and D don't have that trouble.

## What's proved
A rule that's proved holds in every game, within the limits given here. One that's only tested held
in the games that the tests play. `stet prove` checks the proofs, and `stet test --scripts` runs the
tests.

The proofs are about the game behind the screen. For all of the rules below, it's only tested that
each key does its job and that the screen shows what the game holds. The rules also leave out two
things:

- Ctrl-C, or closing the terminal, ends the game at any time, and nothing is saved.
- Alt with a letter counts as Esc and then that letter, since a terminal sends both the same way. So
  in a single race, Alt+Q, Alt+R and Alt+T pause, and then leave the race without asking. In an
  unfinished regatta, Alt+Q and Alt+T ask, and Alt+R only pauses.

### Water and boats
- **Soap.** All the soap ever dropped is on the water, or has left through the drain. Where the
  drain lies, and that the basin mostly clears, are only tested.
- **Thrust.** An even film under a boat neither pulls nor turns it. Only the water's pull and shoves
  from other boats drive it, in the same way whether it's first, last, finished or out. How those
  become motion is only tested, and so is that coasting, walls and shoves add no speed.
- **Fouled water.** As a drop lands, it pushes no harder on soapier water than on cleaner water, so
  long as it misses the bow. That it does miss is only tested. So is its push as it spreads, which
  is less on fouled water overall, but not for every drop.
- **Drops.** Every boat starts with the same number, and pays one for each that falls. A boat can
  drop just when it's racing, has a drop left and has had a quarter of a second to refill. A drop
  falls only for your key or a rival's own choice, and lands at that boat's stern. Where the stern
  is, and that your key isn't lost or repeated, are only tested.
- **Staying afloat.** The middle of a boat stays on the water, if it moves at most three cells each
  way in a twentieth of a second, and isn't shoved by a boat within a tenth of a cell. That boats
  start on the water and never go that fast, and such close shoves, are only tested.

### A race
- **Rivals.** They're shown the boats and the film's shades, and never the exact soap. None sees
  another's drop early. In plain characters, they can tell two shades apart just when the marks
  differ, and only the cleanest shade looks like clean water. How soap becomes a shade is only
  tested.
- **No idle rivals.** A racing rival that has drops never goes more than five seconds without using
  one. The rest of their sailing is only tested, such as that they turn back, get past a boat in the
  way and seldom run out.
- **Finishing.** A boat finishes, and is timed, just when it has gone three laps. Going backward
  counts against it. It's out if it hasn't finished six seconds after its last drop. Neither result
  changes later. Working out how far round a boat is from where it floats, and that boats start
  behind the line, are only tested.
- **Standings.** Each boat is listed once. Finishers come first, by their time, and on equal times
  by how far they're past the line. The rest follow by how far they've got.
- **Waiting.** The results come up just when you're finished or out. You can always pause a
  countdown or your race, and nothing moves in a pause, in a countdown or at the title. That the
  race carries on afterward, and that every rival ends up finished or out, are only tested.
- **Quitting.** In a countdown, while you're racing and all through a regatta, Q stops the clock and
  asks. Only a yes then quits, however often you press Q or steer, and a no leaves the game as it
  was. At the title, and in a single race's pause and results, Q quits at once.
- **The title.** T goes there from a pause or the results. In an unfinished regatta, it stops the
  clock and needs a yes first. Anywhere else it does nothing. Your level and kind of race are kept,
  and the next start has clean water, 120 drops each, no points and no waiting key. T uses up no
  draw of lanes. That each start uses one, that no other key does, and that the title shows the next
  start's lanes, are only tested.

### A regatta
- **Its water.** It starts clean. All the soap from every heat is on the water or has been drained.
  Nothing changes the water from the end of a heat to the next "Go!".
- **Heats.** Until the fourth has ended, only a yes to the question throws a regatta away, and no
  key restarts a heat or changes the level. Each heat counts once, as it ended. Skipping the wait
  gives the same result as waiting, and lingering afterward changes nothing. Each later heat has the
  same rivals, with every boat moved on by one lane. Where the lanes lie, and that the first heat is
  the single race of the same draw, are only tested.
- **The final table.** Only T, or a yes to a question, leaves it. Enter just asks, however often you
  press it, and a yes then starts what you've chosen, on clean water and with no points.
- **Points.** The table has each boat once, with 5, 3, 2 or 1 for each finish and 0 for being out.
  Finishing sooner always earns more, and only a finisher wins a heat. Boats rank by their total,
  then by heats won, and then by their place in the latest heat.

## What else is only tested
It's only tested that races can be won, that higher levels are harder, that lanes are drawn by lot,
and that the race waits for a slow terminal. All of the screen is only tested too. That includes
which picture each terminal gets, that the film's 16 colors differ, which boats the results give a
place, the side in a wrong-way call, the notes on ties, what a narrow terminal leaves out, and how
boxes wrap and page.

## What's checked at run time
The game checks the indexes and sums that the compiler couldn't prove safe, and that a boat's
position and heading are numbers. The proofs are about calls that return, and don't rule out a panic
there.

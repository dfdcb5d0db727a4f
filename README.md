# The Soap Boat Regatta

A terminal game. Race a paper boat three laps round a basin against three rivals, on drops of soap.
A drop moves you because the cleaner water ahead pulls harder, but it leaves a film that robs later
drops, yours and theirs. A dripping tap and a drain slowly rinse the basin.

    stet build
    tmp/main            # a new draw of lanes each time
    tmp/main --seed 3   # the same draw each time

It's best in a full-color terminal of at least 80 by 24, and grows to fill a larger one. With 256
colors, the film has the same 16 shades, and a seed gives the same race. With fewer, or with
NO_COLOR set, it's drawn in six plain marks. The rivals then know only which mark each cell has, so
a seed may give another race than in color.

Rivals do still see the film under boats, signs and fittings. They also see each cell where a small
terminal, or one plain character, blends several.

| Key | What it does |
|-|-|
| ← or A | Drops soap on the left of the stern, which pushes you on and turns you left |
| → or D | The same on the right |
| 1, 2, 3 | Chooses gentle, keen or ruthless rivals, before a single race or a regatta |
| M | Switches between a single race and a regatta, wherever the level can be chosen |
| Enter | Starts a race or the next heat. In a regatta, it also skips the wait for the rivals |
| Space, P or Esc | Pauses. While a single race is paused, R starts a new one |
| Page Up, Page Down | Scrolls a box that's too tall for the terminal, which says so |
| T | Goes back to the title, from a pause or the results. In an unfinished regatta, it asks first |
| Q | Quits. In a countdown or a race, and all through a regatta, it stops the clock and asks first |
| Y, N | Answers either question. Space, P, Esc and Enter carry on too |
| Ctrl-C | Quits at once |

You're the white boat, and the race goes counterclockwise. Tap left and right in turn to go
straight, about twice a second. Dark blue water is clean, and pink is thick with soap. Everyone has
120 drops and no refills, and the top line says whether yours will last. Ruby likes the short inside
line, Moss goes looking for clean water, and Gold cuts in to foul whoever is behind.

## A regatta
Press M before you start, and you race four heats on the same water. The first is the race that a
single race would have been. In each later one, every boat starts one lane farther out, and the
outermost takes the innermost, so everyone has each lane once. You all get 120 drops for each heat,
but nobody changes the water: what you foul in one heat is still there at the next "Go!".

Finishers get 5, 3, 2 and 1 points, and a boat that's out gets none. Boats rank by their total, then
by heats won, and then by their place in the latest heat. The table says which ties were broken, and
how.

A heat counts once its last boat is finished or out. If you're done before that, watch the rivals
race on, or press Enter to skip to the same result. The water then stands still, and Enter starts
the next heat. M and the level keys do nothing until the final table, and R does nothing at all.
To give a regatta up and choose again, press T in a pause or after a heat, and then Y.

## What's proved
Each of these is followed by where its proof stops.

- **Soap.** All the soap ever dropped is on the water or has been drained. Spreading and the tap's
  flow lose none, and all that counts as drained came from the drain's cells. Which cells those are,
  and that the basin mostly clears, are only tested.
- **Thrust.** A film that's even under a hull pulls it neither ahead, sideways nor round. In a race,
  a boat is moved only by that pull and by shoves, in the same way whatever its place or status. How
  a pull or a shove becomes motion is only tested, and so is that coasting, walls and shoves add no
  speed.
- **Fouled water.** As a drop lands, it adds no more to the pull ahead on soapier water than on
  cleaner water, if none of it lands under the bow. Added soap always takes some tension from clean
  water, and none from saturated water. That a drop misses the bow is only tested. So is what it
  does as it spreads, which is less on fouled water overall, but not for every drop.
- **Drops.** Every boat starts with the same number. A release costs that boat one and the others
  none, lands at its stern, and works just when the boat is racing, has a drop left and has had a
  quarter of a second to refill. Every drop on the water was paid for, and falls only for the
  player's waiting key or that rival's own choice. That a key isn't lost, repeated or taken for the
  other side is only tested.
- **Rivals.** In every tick, they're shown the film of the race's own water, and the boats, as they
  were before anyone's drop. Their code isn't handed the water itself. In plain characters, two
  shades are alike to them just when they have the same mark, and only the cleanest shade has clean
  water's mark. That each terminal gets the right picture, that the screen draws the same film,
  that its 16 colors differ, and that rivals choose good routes from it, are only tested.
- **Finishing.** A boat is finished just when it has three laps of progress, and is timed in that
  tick. It's out just when it's short of that six seconds after its last drop. Neither result
  changes later. Progress follows the boat's place on the lap, forward or back. Working out that
  place from its position, and that boats start behind the line, are only tested.
- **Standings.** They list each boat once: finishers by their time, and in the same tick by how far
  they're past the line, and then the rest by their progress.
- **Staying afloat.** A boat whose middle is on the water stays so after a step of up to three cells
  each way, or after a shove between boats that are at least a tenth of a cell apart. That boats
  start on the water and never go that fast, and shoves between closer boats, are only tested.
- **Waiting.** The game is at its results just when the player is finished or out. The race stands
  still during the title, the countdown and a pause. The player can always pause the countdown or
  their race. That it carries on afterward, and that the rivals all come to an end, are only tested.
- **Quitting.** In a countdown or a race, and anywhere in a regatta, a request to quit stops the
  clock and asks. No number of those and of drops quits, and only a yes to the question does. A no
  leaves the game just as it was. At the title, and in a single race's pause and results, a request
  quits at once. Which key means which, that a box keeps its page, and that the program then exits,
  are only tested.
- **The title.** From a pause or the results, a request for the title leads there at once, except in
  an unfinished regatta, where it stops the clock and takes a yes. The game is then as if just
  opened at the next draw, with the same level, kind of race and colors. A start from the title
  takes that draw, with clean water, 120 drops each, no points and no waiting key. A request changes
  nothing at the title, in a countdown, in the player's race or at a question. That T is the key,
  that the boxes offer it, that the title is on its first page, and that its lanes are the next
  start's at every level, are only tested.
- **A regatta's water.** It starts clean. All the soap that the boats have dropped, in any of its
  heats, is on the water or has been drained. Nothing changes the water from the end of a heat to
  the end of the next countdown.
- **Heats.** Until the fourth has ended, only a yes to the question throws a regatta away, and no
  command restarts a heat or changes the level. Each heat is recorded once, as it ended, and counts
  only from then. Skipping the wait gives just the heat that waiting would have, and lingering
  afterward changes nothing. Each later heat has the same rivals, with every boat one lane farther
  out. That the first is the single race of the same draw, and that a skip comes to an end, are only
  tested.
- **Points.** For the heats that it's given, the table has each boat once, with 5, 3, 2 or 1 for
  each finish and 0 for being out, and only a finisher wins a heat. It's in order of total, heats
  won and place in the latest heat. Finishing sooner always earns more. That the box shows this
  table, its winner and its tie-breaks is only tested.

## What else is only tested
That races can be won, the levels, the draw of lanes, and the screen and its keys. That includes
which boats the results give a place, the side in a wrong-way call, and how boxes wrap and page.

## What's checked at run time
Indexes and sums that the compiler couldn't prove safe, and that a boat's position and heading are
numbers. The proofs are about calls that return, and don't rule out a panic there.

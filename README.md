# The Soap Boat Regatta

A terminal game. Race a paper boat three laps round a basin against three rivals, on drops of soap.
A drop moves you because the cleaner water ahead pulls harder, but it leaves a film that robs later
drops, yours and theirs. A dripping tap and a drain slowly rinse the basin.

    stet build
    tmp/main            # a new draw of lanes each time
    tmp/main --seed 3   # the same draw each time

It's best in a terminal of at least 80 by 24 with 256 colors, and grows to fill a larger one. With
fewer colors, or with NO_COLOR set, it draws in plain characters.

| Key | What it does |
|-|-|
| ← or A | Drops soap on the left of the stern, which pushes you on and turns you left |
| → or D | The same on the right |
| 1, 2, 3 | Chooses gentle, keen or ruthless rivals, before a race |
| Enter | Starts a race |
| Space, P or Esc | Pauses. While paused, R starts a new race |
| Q | Quits |

You're the white boat, and the race goes counterclockwise. Tap left and right in turn to go
straight, about twice a second. Dark blue water is clean, and pink is thick with soap. Everyone has
120 drops and no refills, and the top line says whether yours will last. Ruby likes the short inside
line, Moss goes looking for clean water, and Gold cuts in to foul whoever is behind.

## What's proved
- All the soap ever dropped is on the water or has been drained. Spreading and the tap's flow lose
  none, and draining takes it only from the drain's cells.
- An even film of any thickness pulls a hull neither ahead, sideways nor round.
- The same added soap never takes more tension from soapy water than from cleaner water. It always
  takes some from clean water, and none from saturated water.
- Every boat starts with the same number of drops. A release costs that boat one and the others
  none, and every drop on the water was paid for.
- No boat is marked as finished with less than three laps of progress. Working out progress from a
  boat's position is only tested.
- The standings list each boat once: finishers by their time, and then the rest by their progress.

## What's only tested
How a pull becomes motion, that a whole drop does less on fouled water, that boats stay on the
water, that races end and can be won, the rivals' routes, and the screen and its keys. The code that
steers a rival is given only the film that's drawn and the boats, and never the water itself.
Indexes and sums that the compiler couldn't prove safe are checked at run time.

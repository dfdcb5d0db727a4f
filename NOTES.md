# Notes

## Rules that must always hold
1. Soap gets into the water only as a boat's drop, and leaves it only through the drain. That holds across all the heats of a regatta.
2. Only a difference in soap around my hull pulls my boat. An even film gives no thrust, however thick it is.
3. As it lands, a drop never pushes harder on soapy water than on clean water. Over their whole lives, drops do less on fouled water overall, though not each one.
4. Every boat starts each race or heat with the same number of drops, and pays one for each that it releases.
5. Rivals know no more about the water than the film that I can see. With any number of colors, two shades of film that are drawn alike are alike to the rivals, and visible soap never looks like clean water. README.md gives the limits.
6. A racing rival that has drops never goes more than five seconds without using one.
7. Nobody finishes without going three times round the basin, and whoever finishes earlier places higher.
8. No boat leaves the water, and I can't be left waiting for a race that never ends.
9. Each heat is scored once, from how it ended. Skipping the wait or lingering over a box never changes a time, a point or the water.
10. A slip never costs me a race or a regatta. No number of presses of Q and the steering keys quits a race that I'm still in, and T never disturbs a countdown or a race that I'm steering. Nothing but Y to a question, or Ctrl-C, throws away an unfinished regatta, and no number of presses of Enter throws away its final table.
11. Nothing of what I left for the title reaches the next start: no soap, no points and no waiting key.
12. A terminal that can't keep up holds the whole race back, and its clock with it. The race never catches up afterward, and a pause or a Q pressed meanwhile takes effect from about where I last saw it. README.md gives the limit.

## Other rules

### Water and boats
- The flow from the tap to the drain carries soap, and no boats.
- Each single race starts on clean water. A faint trace of soap may then stay for good, where the flow is weakest.
- A key that finds the dropper full always falls. The last key pressed while it refills is kept, and released when it's full. Steering keys are ignored in a countdown and a pause.
- A wall slows a boat and turns it along the wall. Boats shove each other aside, even those that are finished or out.

### A race
- Lanes are drawn by lot, and the outer ones start slightly ahead. A regatta takes one draw, as a single race does.
- A boat's place on the course is that of its middle. That's what has to cross the line, and its bow or stern may overhang a wall.
- There's no time limit, and the rivals race on behind my results.
- Two boats finish on equal times if they do so in the same twentieth of a second. If they're also level to a ten-thousandth of a lap, the order is You, Ruby, Moss, Gold.
- Rivals at every level have the same boat and drops. Gentler ones only spend them more slowly.
- At every level, a rival that's turned round drops about twice a second until it has turned back. One that runs into a slow or idle boat drops about once a second, and steers round it on the side with more room.

### A regatta
- Between heats the tap stands still with the water, and carries on from the same point of its drip.
- In a tie-break, boats that were out of the latest heat are placed behind its finishers, by how far they got. So there's always one winner, even with no points.

### Keys
- The questions that Q, T and Enter ask all work alike. The box says what Y will do, and no key but an answer changes it. A no goes back to the same moment, the same box and the same page of it, and does nothing else. Y and N do nothing unless a question is up.
- Whether Q or T asks, and whether it says "Quit this race?" or "Quit this regatta?", goes by what I'm in, whatever M has chosen for next. Quitting by Q has exit status 0.
- Every pause and every box of results offers "T title". The title is then as it is when the game opens, on its first page. The level and the choice of M always stay as I last set them.

### The screen
- With 256 colors, the film's 16 shades are 16 different colors, each lighter than the last, from dark blue to pink, with no green or grey. All four boats stand out on each, and the key shows the same colors.
- A TERM that begins with "screen" and ends with "-256color" gets at least the 256-color picture, unless NO_COLOR is set. On any terminal, an empty NO_COLOR counts as unset.
- In plain characters, the shades that share a mark all count as the middle one, both to the rivals and where a character blends cells. The warning of thick soap comes at the same soap on every terminal.
- The call of "Wrong way!" names the side and keys for the shorter turn from where the bow points now. Dead astern, it says left.
- Until a race or heat has ended, its results give a place only to finishers, and list the others by how far they've got. The lines above and below the basin give running places throughout.
- In those lines, a boat's name is shown with its drops or not at all, and so is the key to the film with its two words. A shrunken gauge still stands for all 120 drops, and it goes when fewer than five cells are left for it.
- A box wraps its lines, and keeps a key with its meaning where there's room. If it's too tall, it says that Page Down shows more, until its last page.

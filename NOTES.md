# Notes

## Rules that must always hold
1. Soap leaves the water only through the drain, and gets into it only as a boat's drop.
2. Only a difference in soap around my hull pulls my boat. An even film gives no thrust, however thick it is.
3. As it lands, a drop never pushes harder on soapy water than on clean water. Over their whole lives, drops do less on fouled water overall, though not each one.
4. Every boat starts each race or heat with the same number of drops, and pays one for each that it releases.
5. Rivals know no more about the water than the film that I can see. With any number of colors, two shades of film that are drawn alike are alike to the rivals, and visible soap never looks like clean water. README.md gives the limits.
6. Nobody finishes without going three times round the basin, and whoever finishes earlier places higher.
7. No boat leaves the water, and I can't be left waiting for a race that never ends.
8. No number of presses of Q and the steering keys quits a race that I'm still in.
9. All through a regatta, every bit of soap dropped in any heat is on the water or has gone down the drain.
10. Each heat is scored once, from how it ended. Skipping the wait or lingering over a box never changes a time, a point or the water.
11. Nothing but Y to the question, or Ctrl-C, throws away an unfinished regatta.
12. A slip onto T never disturbs a countdown or a race that I'm steering.
13. Nothing of what I left for the title reaches the next start: no soap, no points and no waiting key.
14. No number of presses of Enter throws away a regatta's final table.
15. A racing rival that has drops never goes more than five seconds without using one.
16. A terminal that stops taking the picture holds the race back with it. README.md gives the limit.

## Other rules
- A drop turns the boat toward its own side.
- The flow from the tap to the drain carries soap, and no boats.
- There are no refills. A boat with no drops left may still glide over the line, but six seconds after its last drop it's out of the race.
- A faint trace of soap may stay for good, where the flow is weakest. Each single race and each regatta starts on clean water.
- A key that finds the dropper full always falls. The dropper then takes a quarter of a second to fill. The last key pressed meanwhile is kept, and released when it's full.
- Drops are ignored during the countdown and a pause. A pause holds the countdown too.
- In a single race or its countdown, Q stops the clock as a pause does, and asks "Quit this race?". Y quits, with exit status 0. N, Space, P, Esc or Enter carries on from the same moment. Q again, R, T and the steering keys do nothing there, and Y and N do nothing elsewhere.
- At the title, and in a single race's pause and results, Q quits at once, even if M has chosen a regatta for next. Ctrl-C does so everywhere.
- From a regatta's first countdown through its final table, Q stops the clock and asks "Quit this regatta?", with the same answers, even if M has chosen a single race for next. A no goes back to the same moment, the same box and the same page of it, and does nothing else.
- Every pause and every box of results offers "T title". In a single race, and at a regatta's final table, T goes there at once. It does nothing at the title, in a countdown or while I'm racing.
- In the pauses and results of an unfinished regatta, T stops the clock and asks "Quit this regatta?", as Q does, but Y then goes to the title. The box says which Y will do, and neither Q nor T changes that once it's up.
- At a regatta's final table, Enter asks "Leave this table?", and Y starts what I've chosen. A no goes back to the same table and page, and does nothing else. Other keys do what they do under the other questions.
- After T, the title is as it is when the game opens, on its first page, but with the level and the choice of M that I last set. Going there uses up no draw, and the boats behind it stand in the lanes of the next start.
- Alt with a letter counts as Esc and then that letter, since a terminal sends both the same way. So in a single race, Alt+Q pauses and then quits without asking, and Alt+T pauses and then goes to the title. In an unfinished regatta both ask.
- With 256 colors, the film's 16 shades are 16 different colors, each lighter than the last, from dark blue to pink, with no green or grey. All four boats stand out on each, and the key shows the same colors.
- A TERM that begins with "screen" and ends with "-256color" gets at least the 256-color picture, unless NO_COLOR is set. An empty NO_COLOR counts as unset, as on every terminal.
- In plain characters, the shades that share a mark all count as the middle one, both to the rivals and where a character blends cells. The warning of thick soap comes at the same soap on every terminal.
- Lanes are drawn by lot, and the outer ones start slightly ahead.
- A boat's place on the course is that of its middle. That's what has to cross the line, and its bow or stern may overhang a wall.
- Going backward takes progress off again.
- Of two boats that finish in the same twentieth of a second, the one that's farther past the line wins. If they're level to a ten-thousandth of a lap, the order is You, Ruby, Moss, Gold.
- A wall slows a boat and turns it along the wall. Boats shove each other aside without gaining speed, even those that are finished or out.
- Rivals at every level have the same boat and drops. Gentler ones only spend them more slowly.
- At every level, a rival that's turned round drops about twice a second until it has turned back. One that runs into a slow or idle boat drops about once a second, and steers round it on the side with more room.
- There's no time limit. The results appear when the player finishes or is out, and the rivals race on behind them.
- Until a race or heat has ended, its results give a place only to finishers. The others are still listed by how far they've got, and the lines above and below the basin still give every boat's running place, or on a narrow terminal its order.
- The call of "Wrong way!" names the side and keys for the shorter turn from where the bow points now. Dead astern, it says left.
- In the lines above and below the basin, a boat's name is shown with its drops or not at all, and so is the key to the film with its two words. A shrunken gauge still stands for all 120 drops, and it goes when fewer than five cells are left for it.
- A box wraps its lines, and keeps a key with its meaning where there's room. If it's too tall, it says that Page Down shows more, until its last page.
- A regatta takes one draw, as a single race does. The level and the choice of M stay for the next start.
- Between heats the tap stands still with the water, and carries on from the same point of its drip.
- In a regatta's tie-break, boats that were out of the latest heat are placed behind its finishers, by how far they got. So there's always one winner, even with no points.
- On a terminal that can't keep up, the whole race slows down, and its clock with it. It never catches up afterward, and a pause or a Q pressed meanwhile takes effect from about where I last saw it.

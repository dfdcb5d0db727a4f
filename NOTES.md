# Notes

## Open questions
The brief leaves these open. Each has the answer that the game gives today.
- **Does "never pushes harder" (rule 3) cover a drop's whole life?** It holds as the drop lands. Added up over the next three quarters of a second, a drop usually does much less on soapy water, but not always. Soap that reaches the bow brakes a boat, and brakes it less if the bow is in soap already. Soap nearby also changes how the drop spreads. Of 7,200 drops tried in twelve races, about one in twenty did more than on clean water, nearly all by under 1% and the worst by 19%. Ruling that out would take different physics.
- **Which way does a drop turn the boat?** Toward its own side. A drop on the left lets the cleaner water pull the stern to the right, so the bow swings left.
- **Does the flow from the tap to the drain carry boats?** No, only soap. Otherwise a boat could get round on an even film.
- **What if a boat runs out of drops?** There are no refills. It may still glide over the line, but six seconds after its last drop it's out of the race.
- **How finely do rivals see the film?** In the 16 shades that a full-color terminal of 80 by 24 shows. One that's smaller or has fewer colors shows the player less, and the rivals aren't handicapped to match, so rule 5 falls short there. With 256 colors the player sees 10 shades, and the faintest soap looks like clean water. In plain characters they see 6. They also see the few cells that a boat, the spout, the drain or a sign covers on the screen.
- **Should the basin ever come quite clean?** It doesn't. Soap moves in whole units, so where the flow is weakest a faint trace stays for good. After one race, that was five drops' worth, in the faintest shade, on 6% of the water. Each race starts on clean water anyway.
- **Should Q ask before it ends a race?** It quits at once, though it's next to the steering key A.

## Rules that must always hold
1. Soap leaves the water only through the drain, and gets into it only as a boat's drop.
2. Only a difference in soap around my hull pulls my boat. An even film gives no thrust, however thick it is.
3. A drop never pushes harder on soapy water than on clean water.
4. Every boat starts with the same number of drops, and pays one for each that it releases.
5. Rivals know no more about the water than the film that I can see.
6. Nobody finishes without going three times round the basin, and whoever finishes earlier places higher.
7. No boat leaves the water, and I can't be left waiting for a race that never ends.

## Other rules
- A key that finds the dropper full always falls. The dropper then takes a quarter of a second to fill. The last key pressed meanwhile is kept, and released when it's full.
- Drops are ignored during the countdown and a pause. A pause holds the countdown too.
- Alt with a letter counts as Esc and then that letter, since a terminal sends both the same way.
- Lanes are drawn by lot, and the outer ones start slightly ahead.
- A boat's place on the course is that of its middle. That's what has to cross the line, and its bow or stern may overhang a wall.
- Going backward takes progress off again.
- Of two boats that finish in the same twentieth of a second, the one that's farther past the line wins. If they're level to a ten-thousandth of a lap, the order is You, Ruby, Moss, Gold.
- A wall slows a boat and turns it along the wall. Boats shove each other aside without gaining speed, even those that are finished or out.
- Rivals at every level have the same boat and drops. Gentler ones only spend them more slowly.
- There's no time limit. The results appear when the player finishes or is out, and the rivals race on behind them.
- On a terminal that can't keep up, the whole race slows down, and its clock with it.

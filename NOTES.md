# Notes

## Open questions
The brief leaves these open. Each has the answer that the game gives today.
- **Which way does a drop turn the boat?** Toward its own side. A drop on the left lets the cleaner water pull the stern to the right, so the bow swings left.
- **Does the flow from the tap to the drain carry boats?** No, only soap. Otherwise a boat could get round on an even film.
- **What if a boat runs out of drops?** There are no refills. It glides for a few seconds, and is then out of the race.

## Rules that must always hold
1. Soap leaves the water only through the drain, and gets into it only as a boat's drop.
2. Only a difference in soap around my hull pulls my boat. An even film gives no thrust, however thick it is.
3. A drop never pushes harder on soapy water than on clean water.
4. Every boat starts with the same number of drops, and pays one for each that it releases.
5. Rivals know no more about the water than the film that I can see.
6. Nobody finishes without going three times round the basin, and whoever finishes earlier places higher.
7. No boat leaves the water, and I can't be left waiting for a race that never ends.

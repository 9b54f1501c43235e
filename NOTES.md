# Notes

## Rules that must always hold
1. No water appears or vanishes: each keeper's ration is all in the jar, the pool, the ice, the air
   or the straw.
2. No heat appears or vanishes: what a pool holds is what came in, less what went out.
3. Ice grows only in a cell that has lost enough heat to pay for every gram of it.
4. Everyone gets the same weather and the same ration, so the same habits make the same harvest.
5. The heaviest harvest is the one that's circled. Each loser copies exactly one of the winner's
   habits, and the leftmost winner changes nothing.
6. Every note in the margin reports something that really happened. Each theft and experiment in it
   is among the keeper's habits the next night, and no other habit changes. It says "Can't keep my"
   just when that dawn takes the keeper's kept habit, and "Keeping my" only when it doesn't.
7. From night 2 on, no two keepers start a night working alike. They work alike if all four habits
   match, or if both flood and only their rests differ.
8. Each total is exactly the sum of the kilos that the keeper's scales showed. The champions are just
   those with the heaviest total above zero.
9. Notes never touch each other, the running log or the page's edge.
10. A run never removes a file that the user has made, renamed or changed.
11. The film shows what the stills do.

## Other rules

### The night
- The sun rises at 06:00, and the harvests are weighed at 08:30, so that a wall has sun to hold off.
- A pool is ten metres square, in cells of a metre, so a ration is 1500 L.
- A round of pouring takes an hour, whatever the layer. Water stays in the cell where it's poured.
- The specks of dust where ice starts are in the same places in every pool.

### The contest
- Harvests are rounded down to the kilo. Everyone with the heaviest wins, that counts among their
  nights won, and the losers copy the leftmost. If nobody has a kilo, nobody wins and nobody copies.
- A loser copies the habit that the two sets of books make look most costly. That guess may be bad,
  and a stolen rest may even lie unused under a flood.
- After the thefts of every dawn, the winners take a turn from left to right, and then the others do.
  Anyone who works like someone whose turn was earlier experiments, by changing one habit.
- The ideas are: wall 1 m lower, layer 1 mm thinner, rest 60 minutes shorter, the other bed, wall 1 m
  taller, layer 1 mm thicker, rest 60 minutes longer. A keeper goes round them, starting after the one
  that they last used. They take the first that's in range, spares the habit just stolen and any kept
  one, and leaves them working like nobody else. If none does, they go round again with doubled steps.
  Only if that leaves no idea do they try both rounds again without sparing the kept habit.
- Spaces at either end and invisible marks don't make a keeper's name differ from a rival's, but
  capitals do.

### The notes in the margin
- A loser's note has the shortfall, any grudge, any "Keeping my", any excuse, the theft and any
  experiment, in that order. "Keeping my" is written only where a theft was passed over. "Can't keep
  my" comes just before the sentence of the theft or experiment that takes the habit.
- The amounts in excuses are rounded down. A wall's share of the sky is that of the model's ten rows,
  which is 8% for a 2 m wall. "Morning melted" is the most ice that the pool held from sunrise on,
  less what's weighed, so ice that's still growing in the shade offsets it.
- A winner's parting shot, such as "Obviously.", is temper and not a report.

### The pages
- An entry of the running log appears when the page's clock reaches its time.
- Until the scales have settled, nobody is circled, no note is begun, and no card's total takes in
  the harvest.
- A card shows a theft in the victim's ink. An experiment and a kept habit's underline, which stays
  all night, are in the keeper's own. The rest is marked as unused if the keeper floods that night.
- Water looks wet in the sun too. Only a dry bed turns the color of sand.
- A line never breaks between a figure and its unit, or inside "Air +3.7°C".
- A word that the notebook's alphabet can't spell is set in one of the viewer's fonts.
- The closing page's four lines are equally thick. Where they coincide, they take turns on top.
- A viewer that can't play the film shows the finished page of the film's first night.

### The folder
- The stills that the last run saved in the folder, with `season.svg`, are cleared before any new page
  is saved, and a page that's brought from another notebook isn't one of them. A run that's stopped
  leaves the earlier film, beside whatever pages it has saved of the new season.
- A run waits while another is saving in the same folder, and then replaces its notebook.

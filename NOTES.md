# Notes

## Open questions about the spec
- **When is "dawn"?** A wall can only hold off the sun if the sun gets a turn. So the sun rises at
  06:00 and the harvests are weighed at 08:30.
- **Does the user's keeper get a fifth pool?** The spec has four pools, so no: they take a rival's.
- **Who wins a tie?** Everyone with the heaviest harvest, to the kilo that the scales show. If
  nobody has a kilo of ice, nobody wins and nobody copies.

## Rules that must always hold
1. No water appears or vanishes: each keeper's ration is all in the jar, the pool, the ice, the air
   or the straw.
2. No heat appears or vanishes: what a pool holds is what came in, less what went out.
3. Ice grows only in a cell that has lost enough heat to pay for every gram of it.
4. Everyone gets the same weather and the same ration, so the same habits make the same harvest.
   Keeping a habit gives no edge on the night.
5. The heaviest harvest is the one that's circled. Each loser copies exactly one of the winner's
   habits, and the leftmost winner changes nothing.
6. Every note in the margin reports something that really happened. Each theft and experiment in it
   is among the keeper's habits the next night, and no other habit changes. It says "Keeping my" only
   of a habit that the keeper still has the next night. It says "Can't keep my" just when that dawn
   takes the keeper's kept habit, and then never says "Keeping my" too.
7. From night 2 on, no two keepers start a night working alike. They work alike if all four habits
   match, or if both flood and only their rests differ.
8. Each total is exactly the sum of the kilos that the keeper's scales showed. The champions are just
   those with the heaviest total above zero.
9. Notes never touch each other, the log or the page's edge.
10. A run never removes a file that the user has made, renamed or changed. It does save over the
    names that it makes itself.
11. The film shows what the stills do.

## Other rules
- A pool is ten metres square, in cells of a metre, and a ration is 1500 L. Every night starts with
  a dry pool and a full jar.
- A round of pouring takes an hour, whatever the layer. Water stays in the cell where it's poured.
- Ice starts at three specks of dust, in the same places in every pool, and creeps from cell to
  cell. Water that it hasn't reached supercools, and freezes by itself between -4 and -5 °C.
- Harvests, and the amounts in excuses, are rounded down.
- "Morning melted" is the most ice that the pool held from sunrise on, less what's weighed. So ice
  that's still growing in the shade offsets it.
- A wall's share of the sky is that of the model's ten rows, rounded down: 8% for a 2 m wall.
- An entry of the running log appears when the page's clock reaches its time. Nobody is circled, and
  no note is begun, until the scales have settled.
- In a tie, the losers copy the leftmost winner.
- A loser copies the habit that the two sets of books make look most costly. That guess may be bad.
- After the thefts of every dawn, the winners take a turn from left to right, and then the others do.
  Anyone who works like someone whose turn was earlier experiments, by changing one habit.
- The ideas are: wall 1 m lower, layer 1 mm thinner, rest 60 minutes shorter, the other bed, wall 1 m
  taller, layer 1 mm thicker, rest 60 minutes longer. A keeper goes round them, starting after the one
  that they last used. They take the first that's in range, spares the habit just stolen, and leaves
  them working like nobody else. If none does, they go round again with doubled steps.
- A stolen rest may lie unused under a flood.
- A keeper with `--keep` passes over that habit to steal the one that they blame next most, and passes
  over ideas that would change it, at single and then doubled steps. Only if that leaves no idea do
  they go round again without sparing it.
- "Keeping my 6 m wall." comes after any grudge and before the excuse, and only where a theft was
  passed over. It's left out if that dawn's experiment changes the habit after all.
- "Can't keep my 6 m wall." comes just before the sentence of the theft or experiment that takes it.
- A card underlines the kept habit in the keeper's ink, all night.
- A card shows a theft in the victim's ink and an experiment in the keeper's own. It marks the rest as
  unused if the keeper floods that night. Its total takes in the harvest once the scales have settled.
- The season's result goes heaviest first, with ties from left to right. "Won" counts dead heats.
- The closing page's four lines are equally thick. Where they coincide, they take turns on top.
- A viewer that can't play the film shows the finished page of the film's first night.
- A line never breaks between a figure and its unit, or inside "Air +3.7°C".
- Water looks wet in the sun too. Only a dry bed turns the color of sand.
- A winner's parting shot, such as "Obviously.", is temper and not a report.
- A keeper entered under a rival's name takes that rival's pool, so no two share a name. Spaces
  at either end and invisible marks don't make a name different, but capitals do.
- A word that the notebook's alphabet can't spell is set in one of the viewer's fonts.
- A run removes only stills that the last run in that folder saved. So a page that's brought from
  another notebook stays, even under its own name.
- The earlier stills, with `season.svg`, are cleared before any new page is saved. A run that's stopped
  leaves the earlier film, beside whatever pages it has saved of the new season.
- A run waits while another is saving in the same folder, and then replaces its notebook.

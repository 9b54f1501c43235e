# Notes

## Open questions about the spec
- **When is "dawn"?** A wall can only hold off the sun if the sun gets a turn. So the sun rises at
  06:00 and the harvests are weighed at 08:30.
- **Does the user's keeper get a fifth pool?** The spec has four pools, so no: they take a rival's.
- **Who wins a tie?** Everyone with the heaviest harvest, to the kilo that the scales show. If
  nobody has a kilo of ice, nobody wins and nobody copies.
- **What should a run that's stopped, or runs out of disk, leave behind?** It leaves the earlier
  film, beside whatever stills it has saved of the new season. It could instead remove that film at
  the start, or keep the whole earlier notebook until the new one is ready.
- **May a run save over the user's own `film.svg` or `dawn-1.svg`?** It does, without asking. It
  could instead refuse that folder.
- **Is "Morning melted" the pool's loss, or all that melted?** It's the loss, so ice that's still
  growing in the shade offsets it. A note can say 88 kg when the cells melted 116.
- **Is a wall's share of the sky the model's, or the exact one?** It's the model's ten rows, rounded
  down. So a 2 m wall is said to hide 8%, where geometry gives 9.01%.
- **Is "shirin" the rival Shirin?** No: capitals count, so those two can compete.

## Rules that must always hold
1. No water appears or vanishes: each keeper's ration is all in the jar, the pool, the ice, the air
   or the straw.
2. No heat appears or vanishes: what a pool holds is what came in, less what went out.
3. Ice grows only in a cell that has lost enough heat to pay for every gram of it.
4. Everyone gets the same weather and the same ration, so the same habits make the same harvest.
5. The heaviest harvest is the one that's circled. Each loser copies exactly one of the winner's
   habits, and a winner changes nothing.
6. Every note in the margin reports something that really happened.

## Other rules
- A pool is ten metres square, in cells of a metre, and a ration is 1500 L. Every night starts with
  a dry pool and a full jar.
- A round of pouring takes an hour, whatever the layer. Water stays in the cell where it's poured.
- Ice starts at three specks of dust, in the same places in every pool, and creeps from cell to
  cell. Water that it hasn't reached supercools, and freezes by itself between -4 and -5 °C.
- Harvests, and the amounts in excuses, are rounded down.
- "Morning melted" is the most ice that the pool held from sunrise on, less what's weighed.
- An entry of the running log appears when the page's clock reaches its time. Nobody is circled, and
  no note is begun, until the scales have settled.
- In a tie, the losers copy the leftmost winner.
- A loser copies the habit that the two sets of books make look most costly. That guess may be bad.
- Nobody invents a habit, so a long season ends in dead heats, often from the fifth or sixth night.
- A winner's parting shot, such as "Obviously.", is temper and not a report.
- A keeper entered under a rival's name takes that rival's pool, so no two share a name. Spaces
  at either end and invisible marks don't make a name different.
- A word that the notebook's alphabet can't spell is set in one of the viewer's fonts.
- A run first removes the folder's `dawn-N.svg` and `frames/frame-N-N.svg` files, but only those that
  begin as the notebook's own do. It saves over whatever has the name of a file that it makes, and
  leaves all other files alone.
- A run waits while another is saving in the same folder, and then replaces its notebook.

# Notes

## Open questions about the spec
- **When is "dawn"?** A wall can only hold off the sun if the sun gets a turn. So the sun rises at
  06:00 and the harvests are weighed at 08:30.
- **Does the user's keeper get a fifth pool?** The spec has four pools, so no: they take a rival's.
- **Who wins a tie?** Everyone with the heaviest harvest, to the kilo that the scales show. If
  nobody has a kilo of ice, nobody wins and nobody copies.

## Rules that must always hold
1. No water appears or vanishes: each keeper's ration is all in the jar, the pool, the ice, the air
   or the straw.
2. No heat appears or vanishes: what a pool holds is what came in, less what went out.
3. Ice grows only in a cell that has lost enough heat to pay for every gram of it.
4. Everyone gets the same weather and the same ration, so the same habits make the same harvest.
5. The heaviest harvest is the one that's circled. Each loser copies exactly one of the winner's
   habits, and a winner changes nothing.
6. Every note in the margin reports something that really happened.

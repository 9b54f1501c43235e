# Ice Before Sunrise

Four rival keepers freeze desert pools under the night sky, in a lab notebook that plays as a film.
Heat rises as pencil ticks and blue needles creep across the graph paper. At dawn the ice is
weighed, the winner is circled, and each loser steals one habit, with a curt note in the margin.
Anyone who's left working like a rival experiments, and the heaviest total makes the champion.

    stet build
    tmp/main

That prints four nights' results and the season's, and saves these in `notebook/`, or in a folder
that you name:

- `film.svg` plays by itself in a browser, at 27 seconds and about 3 MB a night. It holds the closing
  page for 15 seconds, and then loops. **It has at most 10 nights:** a longer season's film has the
  last 10, and then the whole season's closing page. Every night is still printed and saved as stills.
- `dawn-1.svg` and so on are the finished pages.
- `season.svg` is the closing page: the running totals, how far each was behind the leader, who won
  each night, and the champions.
- `frames/` has every 15th frame as a still. `--every 1` saves them all, for 10 frames a second. The
  closing page's frames are numbered as the night after the last.

A run saves over any files with those names, even if you've changed them. It clears away the earlier
run's other stills, but only those that are just as that run saved them, under the same names. It
knows them by the checksums in `.ice-before-sunrise-stills`, a hidden file in the folder. Stills that
were saved before the program kept that file can't be told from yours, so they stay until you remove
them.

## Enter a keeper

    tmp/main my-season --keeper Ada --layer 2 --rest 30 --wall 4 --bed straw --nights 5 --seed 7

| Habit | Range | What's at stake |
|-|-|-|
| `--layer` | 1 to 15 mm a round | The ration is 15 mm. Water that waits in the jar cools, but can't freeze. |
| `--rest` | 0 to 870 minutes between rounds | Rest too long, and the pool freezes dry with water to spare. |
| `--wall` | 0 to 6 m | It holds off the morning sun and the wind, and hides the cold sky. |
| `--bed` | clay or straw | Straw keeps out the ground's warmth, and drinks. |

Your keeper takes the last pool, and steals, is robbed and experiments like anyone else. The first
night is clear, the second is cloudy, and the seed deals the rest.

### Keep a habit

    tmp/main --keeper Ada --wall 6 --keep wall

`--keep` takes `layer`, `rest`, `wall` or `bed`, and needs a `--keeper`. Where your keeper would have
stolen that habit, they write "Keeping my 6 m wall." and steal the one that they blame next most.
Their experiments pass over it too. Rivals may still steal it from them. Their card underlines it.

**The contest's rules come first, so a kept habit can still go.** Every loser has to copy something,
so if it's all that differs from the winner's, your keeper takes the winner's. That's common, as the
keepers grow alike: above, it happens at the third dawn. And no two keepers may work alike, so a
flooder who has no other idea left experiments with it. Either way, they write
"Can't keep my 6 m wall." and then keep the new one.

## How sure is it?

**Proved,** for every keeper and all weather, of any night that runs to its end:

- Water balances to the gram and heat to the joule, in each cell, and in each pool with its jar. A
  night starts with a full jar and a dry pool, and no keeper pours more than the jar holds.
- No cell holds a gram of ice unless it has lost, overall, the 334 J that freezing it takes.
- A pool has three specks of dust. A cell with no speck, no ice and no icy neighbor stays liquid down
  to -4 °C, and no water is left without ice below -5 °C. Both are to a thousandth of a degree.
- All the pools of a night are run from the same weather and ration, and the same habits make the
  same harvest in any pool, whether or not one is kept.
- The winners are just those with the heaviest harvest above zero. Each loser starts the next night
  with one of the leftmost winner's habits in place of a different one.
- An experiment changes one habit, which is never the one just stolen. Only thefts and experiments
  change habits, and the leftmost winner changes nothing.
- From night 2 on, no two keepers start a night working alike. With four keepers, there's always an
  idea left for one who has to experiment.
- A kept habit can be lost in only two ways. A theft can replace it, if it's all that differed from
  the winner's. An experiment can, if the keeper floods or has just stolen a flood.
- A keeper decides to write "Keeping my" only of their kept habit, and still has it the next night.
- A keeper decides to write "Can't keep my" just when that dawn changes their kept habit, and then
  never "Keeping my" too.
- Each total is the sum of that keeper's harvests, and so is each running total up to its night. The
  champions are just those with the heaviest total above zero. The result has every keeper, heaviest
  first, with ties from left to right.
- The facts behind the margin's notes agree with the night's record: who won and by how much, each
  excuse and each grudge. The morning's melt is counted from the most ice there was from sunrise on.
  One excuse's figure is only tested: the share of the sky that a wall hides.
- An excuse's words quote its figure, and no other number.
- The running log has who was first to each milestone that anyone reached, in order of time.
- A run picks a file to remove only if its name is `season.svg`, or is `dawn-` or `frame-`, then digits
  and dashes, then `.svg`. It removes it only after finding the checksum that's listed for that name.
  Working out checksums and keeping the list are only tested. Files that it saves over aren't covered.

Apart from an excuse's figure, nothing is proved of how those facts are worded, printed or drawn.

**Only tested:**

- Who experiments, and which idea they pick, against a plain model and twelve whole seasons. That
  includes a flooder's giving up a kept habit only when no other idea is left.
- That a keeper who passes over a theft, and still has the habit, does write "Keeping my".
- That "Can't keep my" does get written, with the lost habit, just before what replaces it.
- The count of nights won.
- The rest of the wording, each line in the terminal, and that the options reach the season.
- The words on the page. Tests read the handwriting back from its ink, and check the heading, the
  cards with their corrections, underlines and totals, the scales, whose note is under each name, and
  that an entry of the log appears when the clock reaches its time. They can't tell whether a letter
  is well shaped.
- That the longest notes keep clear of each other, the log and the edge, and that a figure stays with
  its unit. Words in the viewer's fonts aren't measured.
- The closing page's lines, dots, figures and circles, for 1 to 100 nights. The lines are equally
  thick, and level keepers all show.
- The pictures: the circle, needles, water, ticks, sunlight, walls, straw, jars and charts agree with
  the record in sample frames, and the film shows what the stills do. Sunlit water is blue. Of the
  sky and the keepers' poses, only a little is checked.
- That a film of 10 nights, once loaded, shows at least 100 of each night's 145 frames before the
  weighing, and never freezes for a second. `slow/play_film.py` plays it in Chromium, and isn't part
  of the gate. No other browser has been tried.
- That ice does start at the specks and creep.
- That an earlier run's untouched stills do get removed, and that files you've made, copied, renamed
  or changed don't.
- That a run that stops partway leaves none of those untouched stills beside its own.
- That two runs in one folder take turns.
- That a rival's name takes that rival's pool, even with spaces around it or invisible marks in it.
- Which habit a loser blames most or next most, which excuse goes with it, and the forecast.
- The rates at which heat flows, which are textbook formulas tuned for a good contest, and no guide
  to making real ice.

**Checked as it runs:** that the options are in range, and that each flow of heat is a finite number.
It isn't proved that a run never stops on a failed check.

## The code

In `src/`, a `cell` keeps the books, `physics` says what flows, and a `pool` lives through a `night`.
Then `blame`, `verdict` and `running_log` write the margin, `experiment` keeps the keepers apart, `season`
carries out their changes, and `standings` adds up the result.
`notebook/` only draws, and its `reading.tests` reads a drawing back for the tests.

# Ice Before Sunrise

This command plays a contest between four ice keepers, and draws it as a lab notebook that plays as
a film. Each keeper freezes a shallow desert pool under the night sky, behind a wall that shades it
from the morning sun. Heat rises as pencil ticks, and blue needles creep across the graph paper.

At dawn the ice is weighed and the winner is circled. Each loser steals one of the winner's habits,
with a curt note in the margin, and anyone who's left working like a rival tries an experiment. The
heaviest total over the season makes the champion. You can watch the four rivals, or enter a keeper
of your own.

## Run a season

Build the program with `stet build`, which writes `tmp/main`. Then play a season of two nights:

```console
$ tmp/main --nights 2
Night 1: clear and still
   555 kg  Bahram: 15 mm flood, 90 min rests, 2 m wall, clay bed
             47 kg short. 938 L just lying there, wet. Taking Shirin's 1 mm layers.
  (602 kg) Shirin: 1 mm layers, nonstop rounds, 4 m wall, clay bed
             Won by 29 kg. Obviously.
   573 kg  Kaveh: 5 mm layers, 240 min rests, 6 m wall, clay bed
             29 kg short. My wall hid 21% of the sky. Fine. Copying Shirin's 4 m wall.
   464 kg  Golnar: 2 mm layers, 120 min rests, 1 m wall, straw bed
             138 kg short. Morning melted 155 kg. Stealing Shirin's 4 m wall.

Night 2: cloudy
    74 kg  Bahram: 1 mm layers, 90 min rests, 2 m wall, clay bed
             66 kg short. Warm ground leaked in 51 MJ. Taking Golnar's straw bed.
    52 kg  Shirin: 1 mm layers, nonstop rounds, 4 m wall, clay bed
             88 kg short. Beaten with MY 4 m wall! Warm ground leaked in 49 MJ. Borrowing Golnar's straw bed.
    50 kg  Kaveh: 5 mm layers, 240 min rests, 4 m wall, clay bed
             90 kg short. Warm ground leaked in 47 MJ. Fine. Copying Golnar's straw bed.
  (140 kg) Golnar: 2 mm layers, 120 min rests, 4 m wall, straw bed
             Won by 66 kg. Tea, anyone?

The season
  (654 kg) Shirin: won 1 of 2
   629 kg  Bahram: won 0 of 2
   623 kg  Kaveh: won 0 of 2
   604 kg  Golnar: won 1 of 2

Open notebook/film.svg in a browser to watch.
```

Each keeper has a line with their harvest and their four habits, and then their note. Parentheses
mark the winner. The season's result goes heaviest first, with ties from left to right.

`--nights`, or `-n`, says how many nights to play, and is 4 unless you give it. The first night is
always clear and the second cloudy. `--seed` chooses the rest of the weather, and is 1 by default.
The same command always makes the same notebook.

### What it saves

The pictures go in `notebook/`, or in a folder that you name.

- `film.svg` plays by itself in a browser, at 27 seconds and about 3 MB a night. It holds the closing
  page for 15 seconds, and then loops. A season of more than 10 nights has only its last 10 in the
  film, though every night is printed, saved as stills and counted on the closing page.
- `dawn-1.svg` and so on are each night's finished page.
- `season.svg` is the closing page. It shows the running totals, how far each keeper was behind the
  leader, who won each night, and the champions.
- `frames/` has every 15th frame as a still, with a name like `frame-01-015.svg`. `--every 1` saves
  them all, for 10 frames a second. The closing page's frames are numbered as the night after the
  last. From 99 nights on, these names stop sorting in order, since `frame-100-000.svg` comes before
  `frame-11-000.svg`.

A run saves over any files with the names that it needs, even if you've changed them. It clears away
the earlier run's other stills, but only those that are just as that run saved them, under the same
names. It knows them by the checksums in a hidden file in the folder, `.ice-before-sunrise-stills`.
Stills that were saved before the program kept that file stay until you remove them.

## Enter a keeper

Give your keeper a name with `--keeper`, and choose any of their habits:

```console
$ tmp/main my-season --nights 1 --keeper Ada --layer 2 --rest 30 --wall 4 --bed straw
Night 1: clear and still
   555 kg  Bahram: 15 mm flood, 90 min rests, 2 m wall, clay bed
             195 kg short. 938 L just lying there, wet. Taking Ada's 2 mm layers.
   602 kg  Shirin: 1 mm layers, nonstop rounds, 4 m wall, clay bed
             148 kg short. Warm ground leaked in 81 MJ. Borrowing Ada's straw bed.
   573 kg  Kaveh: 5 mm layers, 240 min rests, 6 m wall, clay bed
             177 kg short. Warm ground leaked in 77 MJ. Fine. Copying Ada's straw bed.
  (750 kg) Ada: 2 mm layers, 30 min rests, 4 m wall, straw bed
             Won by 148 kg. Eyes on your own pools.

The season
  (750 kg) Ada: won 1 of 1
   602 kg  Shirin: won 0 of 1
   573 kg  Kaveh: won 0 of 1
   555 kg  Bahram: won 0 of 1

Open my-season/film.svg in a browser to watch.
```

| Habit | Range | Default | What's at stake |
|-|-|-|-|
| `--layer` | 1 to 15 mm a round | 3 | The ration is 15 mm. Water that waits in the jar cools, but can't freeze. |
| `--rest` | 0 to 870 minutes between rounds | 60 | Rest too long, and the pool freezes dry with water to spare. |
| `--wall` | 0 to 6 m | 3 | It holds off the morning sun and the wind, and hides the cold sky. |
| `--bed` | clay or straw | clay | Straw keeps out the ground's warmth, and drinks. |

There are always four pools. Your keeper takes the last, or the pool of the rival whose name you
give them. They steal, are robbed and experiment like anyone else.

### Keep a habit

`--keep` names a habit that your keeper holds on to, which is `layer`, `rest`, `wall` or `bed`:

    tmp/main --keeper Ada --wall 6 --keep wall

Where Ada would have stolen the winner's wall, she writes "Keeping my 6 m wall." and steals the habit
that she blames next most. Her experiments pass over it too, and her card underlines it. Rivals may
still steal it from her.

The contest's rules come first, so a kept habit can still go. Every loser has to copy something, so
if the wall is all that differs from the winner's, she takes the winner's. That's common as the
keepers grow alike, and here it happens at the third dawn. No two keepers may work alike either, so
one who floods the pool with all 15 mm, and has no other idea left, experiments with the kept habit.
Either way, she writes "Can't keep my 6 m wall." and then keeps the new one.

## What is proved, and what is only tested

The proofs hold for every keeper and all weather, of any night that runs to its end. It isn't proved
that every night does. The program checks as it runs that the options are in range and that each flow
of heat is a finite number, and would stop if a check failed. To run the proofs and the tests, use
`stet prove` and `stet test --scripts`.

**Water, heat and ice.** It's proved that water balances to the gram and heat to the joule, in each
cell and in each pool with its jar. A night starts with a full jar and a dry pool, and nobody pours
more than the jar holds. No cell holds a gram of ice unless it has lost, overall, the 334 J that
freezing it takes. A pool has three specks of dust. A cell with no speck, no ice and no icy neighbor
stays liquid down to -4 °C, and no water is left without ice below -5 °C, both to a thousandth of a
degree.

It's only tested that ice does start at the specks and creep. So are the forecast and the rates at
which heat flows, which are textbook formulas tuned for a good contest, and no guide to real ice.

**The contest.** It's proved that a night's pools share one weather and one ration, and that the same
habits make the same harvest in any pool, whether or not one is kept. The winners are just those with
the heaviest harvest above zero. Each loser takes one of the leftmost winner's habits in place of a
different one, and that winner changes nothing. An experiment changes one habit, never the one just
stolen, and nothing else changes a habit. From night 2 on, no two keepers start a night working alike,
and one who has to experiment always has an idea left. A kept habit is lost only to a theft when it's
all that differed, or to an experiment when the keeper floods or has just stolen a flood.

Which habit a loser blames, who experiments and which idea they pick are only tested. The tests compare
the experiments with a plain model, which includes that a flooder gives up a kept habit only as a last
resort, and they compare whole printouts with those in `test/seasons/`.

**The result.** It's proved that each total and running total is the sum of that keeper's harvests,
that the champions are just those with the heaviest total above zero, and that the result has every
keeper in the right order. The count of nights won is only tested.

**The notes and the running log.** It's proved that the facts behind a note agree with the night's
record: who won and by how much, each excuse and each grudge. An excuse's words quote its figure and
no other number. A keeper decides to write "Can't keep my" just when that dawn changes their kept
habit, and "Keeping my" only of a kept habit that they still have the next night. The running log has
who was first to each milestone that anyone reached, in order of time.

The rest of the wording is only tested, including that those two sentences do get written, and in the
right place. So are the choice of excuse, the share of the sky that a wall hides, and each printed
line. It's also only tested that the options reach the season, and that a rival's name takes that
rival's pool.

**The files.** It's proved that a run picks a file to remove only if its name is `season.svg`, or is
`dawn-` or `frame-`, then digits and dashes, then `.svg`. It removes it only after finding the checksum
that's listed for that name. That doesn't cover the files that it saves over.

Working out the checksums and keeping the list are only tested. The tests check that untouched stills
go and yours stay, that a stopped run leaves none of those untouched stills beside its own, and that
two runs in one folder take turns.

**The pictures.** Nothing is proved of them. Tests read the handwriting back from its ink, though they
can't tell whether a letter is well shaped, and they don't measure words in the viewer's fonts. They
check that the longest notes fit, that sample frames and the closing page agree with the record, and
that the film shows what the stills do. Little is checked of the sky or the keepers' poses.

`slow/play_film.py` plays a film of 10 nights in Chromium, and has to be run by hand. It checks that
the loaded film shows at least 100 of each night's 145 frames before the weighing, and never freezes
for a second. No other browser has been tried.

## The code

In `src/`, a `cell` keeps the books, `physics` says what flows, and a `pool` lives through a `night`.
At dawn, `blame` and `verdict` decide the thefts, and `experiment` keeps the keepers apart. `season`
carries out those changes and records each night as a `page`, and `standings` adds up the result.
`margin_note`, `running_log` and `printout` put all that into words.

`src/notebook/` draws. `night_page` and `closing_page` each make a `reel`, and `timeline` says which
moment each frame shows. `film` joins the reels into one file, and `stills`, in `src/`, saves their
single frames. `reading.tests` reads a drawing back for the tests.

[NOTES.md](NOTES.md) has the rules that must always hold, and the finer rules of the contest.

-n 2 --keeper Shirin --layer 15 --rest 0 --wall 6 --bed straw --every 1000
Night 1: clear and still
   555 kg  Bahram: 15 mm flood, 90 min rests, 2 m wall, clay bed
             138 kg short. Morning melted 99 kg. Taking Shirin's 6 m wall.
  (693 kg) Shirin: 15 mm flood, nonstop rounds, 6 m wall, straw bed
             Won by 120 kg. Eyes on your own pools.
   573 kg  Kaveh: 5 mm layers, 240 min rests, 6 m wall, clay bed
             120 kg short. Warm ground leaked in 77 MJ. Fine. Copying Shirin's straw bed.
   464 kg  Golnar: 2 mm layers, 120 min rests, 1 m wall, straw bed
             229 kg short. Morning melted 155 kg. Stealing Shirin's 6 m wall.

Night 2: cloudy
    38 kg  Bahram: 15 mm flood, 90 min rests, 6 m wall, clay bed
             84 kg short. Warm ground leaked in 35 MJ. Taking Shirin's straw bed. Experiment: 5 m wall.
  (122 kg) Shirin: 15 mm flood, nonstop rounds, 6 m wall, straw bed
             Won by 2 kg. Next.
   120 kg  Kaveh: 5 mm layers, 240 min rests, 6 m wall, straw bed
             2 kg short. Fine. Copying Shirin's 15 mm flood. Experiment: clay bed.
   117 kg  Golnar: 2 mm layers, 120 min rests, 6 m wall, straw bed
             5 kg short. 500 L still in the jar. Stealing Shirin's 15 mm flood. Experiment: 4 m wall.

The season
  (815 kg) Shirin: won 2 of 2
   693 kg  Kaveh: won 0 of 2
   593 kg  Bahram: won 0 of 2
   581 kg  Golnar: won 0 of 2

Open notebook/film.svg in a browser to watch.

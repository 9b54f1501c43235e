--seed 578 --keeper Ada --layer 6 --rest 90 --wall 0 --bed straw --keep wall --every 1000
Night 1: clear and still
   552 kg  Bahram: 15 mm flood, 90 min rests, 2 m wall, clay bed
             55 kg short. Warm ground leaked in 71 MJ. Taking Ada's straw bed.
   604 kg  Shirin: 1 mm layers, nonstop rounds, 4 m wall, clay bed
             3 kg short. My wall hid 16% of the sky. Borrowing Ada's open horizon.
   569 kg  Kaveh: 5 mm layers, 240 min rests, 6 m wall, clay bed
             38 kg short. My wall hid 21% of the sky. Fine. Copying Ada's open horizon.
  (607 kg) Ada: 6 mm layers, 90 min rests, open horizon, straw bed
             Won by 3 kg. Eyes on your own pools.

Night 2: cloudy
  (114 kg) Bahram: 15 mm flood, 90 min rests, 2 m wall, straw bed
             Won by 49 kg. Tea, anyone?
     9 kg  Shirin: 1 mm layers, nonstop rounds, open horizon, clay bed
             105 kg short. Warm ground leaked in 44 MJ. Borrowing Bahram's straw bed.
     9 kg  Kaveh: 5 mm layers, 240 min rests, open horizon, clay bed
             105 kg short. Warm ground leaked in 41 MJ. Fine. Copying Bahram's straw bed.
    65 kg  Ada: 6 mm layers, 90 min rests, open horizon, straw bed
             49 kg short. Beaten with MY straw bed! Keeping my open horizon. Stealing Bahram's 15 mm flood.

Night 3: bitter cold
 (1022 kg) Bahram: 15 mm flood, 90 min rests, 2 m wall, straw bed
             Won by 49 kg. Tea, anyone?
   881 kg  Shirin: 1 mm layers, nonstop rounds, open horizon, straw bed
             141 kg short. Morning melted 171 kg. Borrowing Bahram's 2 m wall.
   939 kg  Kaveh: 5 mm layers, 240 min rests, open horizon, straw bed
             83 kg short. Morning melted 176 kg. Fine. Copying Bahram's 2 m wall.
   973 kg  Ada: 15 mm flood, 90 min rests, open horizon, straw bed
             49 kg short. Morning melted 137 kg. Can't keep my open horizon. Stealing Bahram's 2 m wall. Experiment: 14 mm layers.

Night 4: a dry wind
  (352 kg) Bahram: 15 mm flood, 90 min rests, 2 m wall, straw bed
             Won by 3 kg. Next.
   328 kg  Shirin: 1 mm layers, nonstop rounds, 2 m wall, straw bed
             24 kg short. 50 L still in the jar. Borrowing Bahram's 15 mm flood. Experiment: 1 m wall.
   346 kg  Kaveh: 5 mm layers, 240 min rests, 2 m wall, straw bed
             6 kg short. Fine. Copying Bahram's 15 mm flood. Experiment: clay bed.
   349 kg  Ada: 14 mm layers, 90 min rests, 2 m wall, straw bed
             3 kg short. Stealing Bahram's 15 mm flood. Can't keep my 2 m wall. Experiment: 3 m wall.

The season
 (2040 kg) Bahram: won 3 of 4
  1994 kg  Ada: won 1 of 4
  1863 kg  Kaveh: won 0 of 4
  1822 kg  Shirin: won 0 of 4

Open notebook/film.svg in a browser to watch.

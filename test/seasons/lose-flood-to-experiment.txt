--seed 89 --keeper Golnar --layer 15 --rest 120 --wall 4 --bed straw --keep layer --every 1000
Night 1: clear and still
   550 kg  Bahram: 15 mm flood, 90 min rests, 2 m wall, clay bed
             180 kg short. Warm ground leaked in 73 MJ. Taking Golnar's straw bed.
   598 kg  Shirin: 1 mm layers, nonstop rounds, 4 m wall, clay bed
             132 kg short. Warm ground leaked in 83 MJ. Borrowing Golnar's straw bed.
   568 kg  Kaveh: 5 mm layers, 240 min rests, 6 m wall, clay bed
             162 kg short. Warm ground leaked in 79 MJ. Fine. Copying Golnar's straw bed.
  (730 kg) Golnar: 15 mm flood, 120 min rests, 4 m wall, straw bed
             Won by 132 kg. Obviously.

Night 2: cloudy
  (171 kg) Bahram: 15 mm flood, 90 min rests, 2 m wall, straw bed
             Won by 5 kg. Obviously.
   166 kg  Shirin: 1 mm layers, nonstop rounds, 4 m wall, straw bed
             5 kg short. My wall hid 16% of the sky. Borrowing Bahram's 2 m wall.
   156 kg  Kaveh: 5 mm layers, 240 min rests, 6 m wall, straw bed
             15 kg short. My wall hid 21% of the sky. Fine. Copying Bahram's 2 m wall.
   165 kg  Golnar: 15 mm flood, 120 min rests, 4 m wall, straw bed
             6 kg short. Beaten with MY straw bed! My wall hid 16% of the sky. Stealing Bahram's 2 m wall. Experiment: clay bed.

Night 3: a dry wind
  (381 kg) Bahram: 15 mm flood, 90 min rests, 2 m wall, straw bed
             Won by 3 kg. Next.
   367 kg  Shirin: 1 mm layers, nonstop rounds, 2 m wall, straw bed
             14 kg short. 50 L still in the jar. Borrowing Bahram's 15 mm flood. Experiment: 1 m wall.
   378 kg  Kaveh: 5 mm layers, 240 min rests, 2 m wall, straw bed
             3 kg short. Fine. Copying Bahram's 15 mm flood. Experiment: clay bed.
   286 kg  Golnar: 15 mm flood, 120 min rests, 2 m wall, clay bed
             95 kg short. Warm ground leaked in 56 MJ. Stealing Bahram's straw bed. Experiment: 3 m wall.

Night 4: bitter cold
   996 kg  Bahram: 15 mm flood, 90 min rests, 2 m wall, straw bed
             87 kg short. Beaten with MY 15 mm flood! Straw drank 428 L. Taking Kaveh's clay bed. Experiment: 1 m wall.
   977 kg  Shirin: 15 mm flood, nonstop rounds, 1 m wall, straw bed
             106 kg short. Morning melted 101 kg. Borrowing Kaveh's 2 m wall.
 (1083 kg) Kaveh: 15 mm flood, 240 min rests, 2 m wall, clay bed
             Won by 68 kg. Obviously.
  1015 kg  Golnar: 15 mm flood, 120 min rests, 3 m wall, straw bed
             68 kg short. My wall hid 12% of the sky. Stealing Kaveh's 2 m wall. Can't keep my 15 mm flood. Experiment: 14 mm layers.

The season
 (2196 kg) Golnar: won 1 of 4
  2185 kg  Kaveh: won 1 of 4
  2108 kg  Shirin: won 0 of 4
  2098 kg  Bahram: won 2 of 4

Open notebook/film.svg in a browser to watch.

-n 6 --seed 6 --keeper Ada --layer 15 --rest 0 --wall 0 --bed straw --every 1000
Night 1: clear and still
   545 kg  Bahram: 15 mm flood, 90 min rests, 2 m wall, clay bed
             45 kg short. 948 L just lying there, wet. Taking Shirin's 1 mm layers.
  (590 kg) Shirin: 1 mm layers, nonstop rounds, 4 m wall, clay bed
             Won by 3 kg. Tea, anyone?
   560 kg  Kaveh: 5 mm layers, 240 min rests, 6 m wall, clay bed
             30 kg short. My wall hid 21% of the sky. Fine. Copying Shirin's 4 m wall.
   587 kg  Ada: 15 mm flood, nonstop rounds, open horizon, straw bed
             3 kg short. Morning melted 231 kg. Stealing Shirin's 4 m wall.

Night 2: cloudy
    68 kg  Bahram: 1 mm layers, 90 min rests, 2 m wall, clay bed
             93 kg short. 900 L still in the jar. Taking Ada's 15 mm flood.
    74 kg  Shirin: 1 mm layers, nonstop rounds, 4 m wall, clay bed
             87 kg short. Beaten with MY 4 m wall! Warm ground leaked in 43 MJ. Borrowing Ada's straw bed.
    74 kg  Kaveh: 5 mm layers, 240 min rests, 4 m wall, clay bed
             87 kg short. Warm ground leaked in 40 MJ. Fine. Copying Ada's straw bed.
  (161 kg) Ada: 15 mm flood, nonstop rounds, 4 m wall, straw bed
             Won by 87 kg. Obviously.

Night 3: bitter cold
 (1087 kg) Bahram: 15 mm flood, 90 min rests, 2 m wall, clay bed
             Won by 27 kg. Do take notes.
  1036 kg  Shirin: 1 mm layers, nonstop rounds, 4 m wall, straw bed
             51 kg short. My wall hid 16% of the sky. Borrowing Bahram's 2 m wall.
  1060 kg  Kaveh: 5 mm layers, 240 min rests, 4 m wall, straw bed
             27 kg short. My wall hid 16% of the sky. Fine. Copying Bahram's 2 m wall.
  1021 kg  Ada: 15 mm flood, nonstop rounds, 4 m wall, straw bed
             66 kg short. Beaten with MY 15 mm flood! My wall hid 16% of the sky. Stealing Bahram's 2 m wall.

Night 4: broken cloud
   175 kg  Bahram: 15 mm flood, 90 min rests, 2 m wall, clay bed
             140 kg short. Beaten with MY 2 m wall! Warm ground leaked in 79 MJ. Taking Ada's straw bed. Experiment: 1 m wall.
   304 kg  Shirin: 1 mm layers, nonstop rounds, 2 m wall, straw bed
             11 kg short. 50 L still in the jar. Borrowing Ada's 15 mm flood. Experiment: clay bed.
   310 kg  Kaveh: 5 mm layers, 240 min rests, 2 m wall, straw bed
             5 kg short. Fine. Copying Ada's 15 mm flood. Experiment: 3 m wall.
  (315 kg) Ada: 15 mm flood, nonstop rounds, 2 m wall, straw bed
             Won by 5 kg. Next.

Night 5: a dry wind
   430 kg  Bahram: 15 mm flood, 90 min rests, 1 m wall, straw bed
             90 kg short. Morning melted 173 kg. Taking Kaveh's 3 m wall. Experiment: 14 mm layers.
   384 kg  Shirin: 15 mm flood, nonstop rounds, 2 m wall, clay bed
             136 kg short. Warm ground leaked in 55 MJ. Borrowing Kaveh's straw bed.
  (520 kg) Kaveh: 15 mm flood, 240 min rests, 3 m wall, straw bed
             Won by 39 kg. Eyes on your own pools.
   481 kg  Ada: 15 mm flood, nonstop rounds, 2 m wall, straw bed
             39 kg short. Beaten with MY 15 mm flood! Morning melted 104 kg. Stealing Kaveh's 3 m wall. Experiment: 14 mm layers.

Night 6: clear and still
   685 kg  Bahram: 14 mm layers, 90 min rests, 3 m wall, straw bed
             1 kg short. Taking Kaveh's 15 mm flood. Experiment: clay bed.
   658 kg  Shirin: 15 mm flood, nonstop rounds, 2 m wall, straw bed
             28 kg short. Morning melted 91 kg. Borrowing Kaveh's 3 m wall. Experiment: 13 mm layers.
  (686 kg) Kaveh: 15 mm flood, 240 min rests, 3 m wall, straw bed
             Dead heat at 686 kg. Hm.
  (686 kg) Ada: 14 mm layers, nonstop rounds, 3 m wall, straw bed
             Dead heat at 686 kg. Hm.

The season
 (3251 kg) Ada: won 3 of 6
  3210 kg  Kaveh: won 2 of 6
  3046 kg  Shirin: won 1 of 6
  2990 kg  Bahram: won 1 of 6

Open notebook/film.svg in a browser to watch.

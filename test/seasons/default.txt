--every 1000
Night 1: clear and still
   555 kg  Bahram: 15 mm flood, 90 min rests, 2 m wall, clay bed
             47 kg short. 938 L just lying there, wet. Taking Shirin's 1 mm layers.
  (602 kg) Shirin: 1 mm layers, nonstop rounds, 4 m wall, clay bed
             Won by 29 kg. Obviously.
   573 kg  Kaveh: 5 mm layers, 240 min rests, 6 m wall, clay bed
             29 kg short. My wall hid 21% of the sky. Fine. Copying Shirin's 4 m wall.
   464 kg  Golnar: 2 mm layers, 120 min rests, 1 m wall, straw bed
             138 kg short. Morning melted 155 kg. Stealing Shirin's 4 m wall.

Night 2: cloudy
    74 kg  Bahram: 1 mm layers, 90 min rests, 2 m wall, clay bed
             66 kg short. Warm ground leaked in 51 MJ. Taking Golnar's straw bed.
    52 kg  Shirin: 1 mm layers, nonstop rounds, 4 m wall, clay bed
             88 kg short. Beaten with MY 4 m wall! Warm ground leaked in 49 MJ. Borrowing Golnar's straw bed.
    50 kg  Kaveh: 5 mm layers, 240 min rests, 4 m wall, clay bed
             90 kg short. Warm ground leaked in 47 MJ. Fine. Copying Golnar's straw bed.
  (140 kg) Golnar: 2 mm layers, 120 min rests, 4 m wall, straw bed
             Won by 66 kg. Tea, anyone?

Night 3: broken cloud
   227 kg  Bahram: 1 mm layers, 90 min rests, 2 m wall, straw bed
             236 kg short. 900 L still in the jar. Taking Kaveh's 5 mm layers.
   452 kg  Shirin: 1 mm layers, nonstop rounds, 4 m wall, straw bed
             11 kg short. 50 L still in the jar. Borrowing Kaveh's 5 mm layers.
  (463 kg) Kaveh: 5 mm layers, 240 min rests, 4 m wall, straw bed
             Won by 11 kg. Next.
   439 kg  Golnar: 2 mm layers, 120 min rests, 4 m wall, straw bed
             24 kg short. Beaten with MY straw bed! 500 L still in the jar. Stealing Kaveh's 5 mm layers.

Night 4: bitter cold
  1025 kg  Bahram: 5 mm layers, 90 min rests, 2 m wall, straw bed
             45 kg short. Morning melted 54 kg. Taking Kaveh's 4 m wall.
  1029 kg  Shirin: 5 mm layers, nonstop rounds, 4 m wall, straw bed
             41 kg short. 28 L just lying there, wet. Borrowing Kaveh's 240 min rests. Experiment: 3 m wall.
 (1070 kg) Kaveh: 5 mm layers, 240 min rests, 4 m wall, straw bed
             Won by 19 kg. Eyes on your own pools.
  1051 kg  Golnar: 5 mm layers, 120 min rests, 4 m wall, straw bed
             19 kg short. 20 L just lying there, wet. Stealing Kaveh's 240 min rests. Experiment: 4 mm layers.

The season
 (2156 kg) Kaveh: won 2 of 4
  2135 kg  Shirin: won 1 of 4
  2094 kg  Golnar: won 1 of 4
  1881 kg  Bahram: won 0 of 4

Open notebook/film.svg in a browser to watch.

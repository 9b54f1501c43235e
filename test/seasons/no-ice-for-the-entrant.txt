'my season' -n 4 --seed=-7 --keeper 'بی بی' --layer 1 --rest 870 --wall 0 --bed straw --every 1000
Night 1: clear and still
   540 kg  Bahram: 15 mm flood, 90 min rests, 2 m wall, clay bed
             37 kg short. 953 L just lying there, wet. Taking Shirin's 1 mm layers.
  (577 kg) Shirin: 1 mm layers, nonstop rounds, 4 m wall, clay bed
             Won by 29 kg. Obviously.
   548 kg  Kaveh: 5 mm layers, 240 min rests, 6 m wall, clay bed
             29 kg short. My wall hid 21% of the sky. Fine. Copying Shirin's 4 m wall.
     0 kg  بی بی: 1 mm layers, 870 min rests, open horizon, straw bed
             577 kg short. Morning melted 51 kg. Stealing Shirin's 4 m wall.

Night 2: cloudy
   (58 kg) Bahram: 1 mm layers, 90 min rests, 2 m wall, clay bed
             Won by 3 kg. Next.
    55 kg  Shirin: 1 mm layers, nonstop rounds, 4 m wall, clay bed
             3 kg short. Beaten with MY 1 mm layers! My wall hid 16% of the sky. Borrowing Bahram's 2 m wall.
    52 kg  Kaveh: 5 mm layers, 240 min rests, 4 m wall, clay bed
             6 kg short. 1447 L just lying there, wet. Fine. Copying Bahram's 1 mm layers.
     0 kg  بی بی: 1 mm layers, 870 min rests, 4 m wall, straw bed
             58 kg short. My wall hid 16% of the sky. Stealing Bahram's 2 m wall.

Night 3: broken cloud
   182 kg  Bahram: 1 mm layers, 90 min rests, 2 m wall, clay bed
             43 kg short. Beaten with MY 1 mm layers! Morning melted 93 kg. Taking Kaveh's 4 m wall.
   175 kg  Shirin: 1 mm layers, nonstop rounds, 2 m wall, clay bed
             50 kg short. Morning melted 95 kg. Borrowing Kaveh's 4 m wall.
  (225 kg) Kaveh: 1 mm layers, 240 min rests, 4 m wall, clay bed
             Won by 43 kg. Obviously.
     0 kg  بی بی: 1 mm layers, 870 min rests, 2 m wall, straw bed
             225 kg short. Stealing Kaveh's 4 m wall.

Night 4: a dry wind
  (327 kg) Bahram: 1 mm layers, 90 min rests, 4 m wall, clay bed
             Won by 25 kg. Obviously.
   302 kg  Shirin: 1 mm layers, nonstop rounds, 4 m wall, clay bed
             25 kg short. 1133 L just lying there, wet. Borrowing Bahram's 90 min rests. Experiment: 3 m wall.
   240 kg  Kaveh: 1 mm layers, 240 min rests, 4 m wall, clay bed
             87 kg short. Beaten with MY 4 m wall! 1200 L still in the jar. Fine. Copying Bahram's 90 min rests. Experiment: 5 m wall.
     2 kg  بی بی: 1 mm layers, 870 min rests, 4 m wall, straw bed
             325 kg short. 1400 L still in the jar. Stealing Bahram's 90 min rests.

The season
 (1109 kg) Shirin: won 1 of 4
  1107 kg  Bahram: won 2 of 4
  1065 kg  Kaveh: won 1 of 4
     2 kg  بی بی: won 0 of 4

Open my season/film.svg in a browser to watch.

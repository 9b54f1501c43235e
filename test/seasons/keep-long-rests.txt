-n 3 --keeper Ada --layer 1 --rest 600 --wall 3 --keep rest --every 1000
Night 1: clear and still
   555 kg  Bahram: 15 mm flood, 90 min rests, 2 m wall, clay bed
             47 kg short. 938 L just lying there, wet. Taking Shirin's 1 mm layers.
  (602 kg) Shirin: 1 mm layers, nonstop rounds, 4 m wall, clay bed
             Won by 29 kg. Obviously.
   573 kg  Kaveh: 5 mm layers, 240 min rests, 6 m wall, clay bed
             29 kg short. My wall hid 21% of the sky. Fine. Copying Shirin's 4 m wall.
   137 kg  Ada: 1 mm layers, 600 min rests, 3 m wall, clay bed
             465 kg short. Keeping my 600 min rests. Morning melted 59 kg. Stealing Shirin's 4 m wall.

Night 2: cloudy
   (74 kg) Bahram: 1 mm layers, 90 min rests, 2 m wall, clay bed
             Won by 8 kg. Next.
    52 kg  Shirin: 1 mm layers, nonstop rounds, 4 m wall, clay bed
             22 kg short. Beaten with MY 1 mm layers! 1397 L just lying there, wet. Borrowing Bahram's 90 min rests.
    50 kg  Kaveh: 5 mm layers, 240 min rests, 4 m wall, clay bed
             24 kg short. 1449 L just lying there, wet. Fine. Copying Bahram's 1 mm layers.
    66 kg  Ada: 1 mm layers, 600 min rests, 4 m wall, clay bed
             8 kg short. Keeping my 600 min rests. My wall hid 16% of the sky. Stealing Bahram's 2 m wall.

Night 3: broken cloud
   281 kg  Bahram: 1 mm layers, 90 min rests, 2 m wall, clay bed
             17 kg short. Beaten with MY 90 min rests! Morning melted 72 kg. Taking Shirin's 4 m wall. Experiment: 30 min rests.
  (298 kg) Shirin: 1 mm layers, 90 min rests, 4 m wall, clay bed
             Won by 17 kg. Next.
   246 kg  Kaveh: 1 mm layers, 240 min rests, 4 m wall, clay bed
             52 kg short. 1200 L still in the jar. Fine. Copying Shirin's 90 min rests. Experiment: 3 m wall.
   112 kg  Ada: 1 mm layers, 600 min rests, 2 m wall, clay bed
             186 kg short. Keeping my 600 min rests. Morning melted 75 kg. Stealing Shirin's 4 m wall.

The season
  (952 kg) Shirin: won 2 of 3
   910 kg  Bahram: won 1 of 3
   869 kg  Kaveh: won 0 of 3
   315 kg  Ada: won 0 of 3

Open notebook/film.svg in a browser to watch.

--keeper Ada --wall 6 --keep wall --every 1000
Night 1: clear and still
   555 kg  Bahram: 15 mm flood, 90 min rests, 2 m wall, clay bed
             47 kg short. 938 L just lying there, wet. Taking Shirin's 1 mm layers.
  (602 kg) Shirin: 1 mm layers, nonstop rounds, 4 m wall, clay bed
             Won by 29 kg. Obviously.
   573 kg  Kaveh: 5 mm layers, 240 min rests, 6 m wall, clay bed
             29 kg short. My wall hid 21% of the sky. Fine. Copying Shirin's 4 m wall.
   558 kg  Ada: 3 mm layers, 60 min rests, 6 m wall, clay bed
             44 kg short. Keeping my 6 m wall. 939 L just lying there, wet. Stealing Shirin's 1 mm layers.

Night 2: cloudy
   (74 kg) Bahram: 1 mm layers, 90 min rests, 2 m wall, clay bed
             Won by 22 kg. Do take notes.
    52 kg  Shirin: 1 mm layers, nonstop rounds, 4 m wall, clay bed
             22 kg short. Beaten with MY 1 mm layers! 1397 L just lying there, wet. Borrowing Bahram's 90 min rests.
    50 kg  Kaveh: 5 mm layers, 240 min rests, 4 m wall, clay bed
             24 kg short. 1449 L just lying there, wet. Fine. Copying Bahram's 1 mm layers.
    42 kg  Ada: 1 mm layers, 60 min rests, 6 m wall, clay bed
             32 kg short. Keeping my 6 m wall. 707 L just lying there, wet. Stealing Bahram's 90 min rests.

Night 3: broken cloud
   281 kg  Bahram: 1 mm layers, 90 min rests, 2 m wall, clay bed
             17 kg short. Beaten with MY 90 min rests! Morning melted 72 kg. Taking Shirin's 4 m wall. Experiment: 30 min rests.
  (298 kg) Shirin: 1 mm layers, 90 min rests, 4 m wall, clay bed
             Won by 17 kg. Next.
   246 kg  Kaveh: 1 mm layers, 240 min rests, 4 m wall, clay bed
             52 kg short. 1200 L still in the jar. Fine. Copying Shirin's 90 min rests. Experiment: 3 m wall.
   270 kg  Ada: 1 mm layers, 90 min rests, 6 m wall, clay bed
             28 kg short. My wall hid 21% of the sky. Can't keep my 6 m wall. Stealing Shirin's 4 m wall. Experiment: straw bed.

Night 4: bitter cold
  (937 kg) Bahram: 1 mm layers, 30 min rests, 4 m wall, clay bed
             Won by 354 kg. Tea, anyone?
   583 kg  Shirin: 1 mm layers, 90 min rests, 4 m wall, clay bed
             354 kg short. Beaten with MY 4 m wall! 900 L still in the jar. Borrowing Bahram's 30 min rests. Experiment: 5 m wall.
   549 kg  Kaveh: 1 mm layers, 90 min rests, 3 m wall, clay bed
             388 kg short. 900 L still in the jar. Fine. Copying Bahram's 30 min rests.
   460 kg  Ada: 1 mm layers, 90 min rests, 4 m wall, straw bed
             477 kg short. 900 L still in the jar. Stealing Bahram's 30 min rests.

The season
 (1847 kg) Bahram: won 2 of 4
  1535 kg  Shirin: won 2 of 4
  1418 kg  Kaveh: won 0 of 4
  1330 kg  Ada: won 0 of 4

Open notebook/film.svg in a browser to watch.

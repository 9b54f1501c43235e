-n 2 --keeper Shirin --layer 15 --rest 0 --wall 2 --bed clay --every 1000
Night 1: clear and still
   555 kg  Bahram: 15 mm flood, 90 min rests, 2 m wall, clay bed
             18 kg short. Morning melted 99 kg. Taking Kaveh's 6 m wall.
   555 kg  Shirin: 15 mm flood, nonstop rounds, 2 m wall, clay bed
             18 kg short. Morning melted 99 kg. Borrowing Kaveh's 6 m wall. Experiment: 14 mm layers.
  (573 kg) Kaveh: 5 mm layers, 240 min rests, 6 m wall, clay bed
             Won by 18 kg. Obviously.
   464 kg  Golnar: 2 mm layers, 120 min rests, 1 m wall, straw bed
             109 kg short. Morning melted 155 kg. Stealing Kaveh's 6 m wall.

Night 2: cloudy
    38 kg  Bahram: 15 mm flood, 90 min rests, 6 m wall, clay bed
             79 kg short. 1457 L just lying there, wet. Taking Golnar's 2 mm layers.
    38 kg  Shirin: 14 mm layers, nonstop rounds, 6 m wall, clay bed
             79 kg short. 1457 L just lying there, wet. Borrowing Golnar's 2 mm layers.
    32 kg  Kaveh: 5 mm layers, 240 min rests, 6 m wall, clay bed
             85 kg short. Beaten with MY 6 m wall! Warm ground leaked in 46 MJ. Fine. Copying Golnar's straw bed.
  (117 kg) Golnar: 2 mm layers, 120 min rests, 6 m wall, straw bed
             Won by 79 kg. Do take notes.

The season
  (605 kg) Kaveh: won 1 of 2
   593 kg  Bahram: won 0 of 2
   593 kg  Shirin: won 0 of 2
   581 kg  Golnar: won 1 of 2

Open notebook/film.svg in a browser to watch.

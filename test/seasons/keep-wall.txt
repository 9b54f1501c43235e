-n 3 --keeper Kaveh --layer 5 --rest 240 --wall 6 --bed clay --keep wall --every 1000
Night 1: clear and still
   555 kg  Bahram: 15 mm flood, 90 min rests, 2 m wall, clay bed
             47 kg short. 938 L just lying there, wet. Taking Shirin's 1 mm layers.
  (602 kg) Shirin: 1 mm layers, nonstop rounds, 4 m wall, clay bed
             Won by 29 kg. Obviously.
   573 kg  Kaveh: 5 mm layers, 240 min rests, 6 m wall, clay bed
             29 kg short. Keeping my 6 m wall. 923 L just lying there, wet. Fine. Copying Shirin's 1 mm layers.
   464 kg  Golnar: 2 mm layers, 120 min rests, 1 m wall, straw bed
             138 kg short. Morning melted 155 kg. Stealing Shirin's 4 m wall.

Night 2: cloudy
    74 kg  Bahram: 1 mm layers, 90 min rests, 2 m wall, clay bed
             66 kg short. Warm ground leaked in 51 MJ. Taking Golnar's straw bed.
    52 kg  Shirin: 1 mm layers, nonstop rounds, 4 m wall, clay bed
             88 kg short. Beaten with MY 4 m wall! Warm ground leaked in 49 MJ. Borrowing Golnar's straw bed.
    44 kg  Kaveh: 1 mm layers, 240 min rests, 6 m wall, clay bed
             96 kg short. 1200 L still in the jar. Fine. Copying Golnar's 2 mm layers.
  (140 kg) Golnar: 2 mm layers, 120 min rests, 4 m wall, straw bed
             Won by 66 kg. Tea, anyone?

Night 3: broken cloud
   227 kg  Bahram: 1 mm layers, 90 min rests, 2 m wall, straw bed
             225 kg short. 900 L still in the jar. Taking Shirin's nonstop rounds.
  (452 kg) Shirin: 1 mm layers, nonstop rounds, 4 m wall, straw bed
             Won by 13 kg. Tea, anyone?
   273 kg  Kaveh: 2 mm layers, 240 min rests, 6 m wall, clay bed
             179 kg short. Warm ground leaked in 92 MJ. Fine. Copying Shirin's straw bed.
   439 kg  Golnar: 2 mm layers, 120 min rests, 4 m wall, straw bed
             13 kg short. Beaten with MY straw bed! 500 L still in the jar. Stealing Shirin's nonstop rounds.

The season
 (1106 kg) Shirin: won 2 of 3
  1043 kg  Golnar: won 1 of 3
   890 kg  Kaveh: won 0 of 3
   856 kg  Bahram: won 0 of 3

Open notebook/film.svg in a browser to watch.

-n 2 --keeper Kaveh --layer 1 --rest 0 --wall 6 --every 1000
Night 1: clear and still
   555 kg  Bahram: 15 mm flood, 90 min rests, 2 m wall, clay bed
             47 kg short. 938 L just lying there, wet. Taking Shirin's 1 mm layers.
  (602 kg) Shirin: 1 mm layers, nonstop rounds, 4 m wall, clay bed
             Won by 39 kg. Obviously.
   563 kg  Kaveh: 1 mm layers, nonstop rounds, 6 m wall, clay bed
             39 kg short. My wall hid 21% of the sky. Fine. Copying Shirin's 4 m wall. Experiment: straw bed.
   464 kg  Golnar: 2 mm layers, 120 min rests, 1 m wall, straw bed
             138 kg short. Morning melted 155 kg. Stealing Shirin's 4 m wall.

Night 2: cloudy
    74 kg  Bahram: 1 mm layers, 90 min rests, 2 m wall, clay bed
             66 kg short. Warm ground leaked in 51 MJ. Taking Golnar's straw bed.
    52 kg  Shirin: 1 mm layers, nonstop rounds, 4 m wall, clay bed
             88 kg short. Beaten with MY 4 m wall! Warm ground leaked in 49 MJ. Borrowing Golnar's straw bed.
   135 kg  Kaveh: 1 mm layers, nonstop rounds, 4 m wall, straw bed
             5 kg short. 822 L just lying there, wet. Fine. Copying Golnar's 120 min rests.
  (140 kg) Golnar: 2 mm layers, 120 min rests, 4 m wall, straw bed
             Won by 5 kg. Next.

The season
  (698 kg) Kaveh: won 0 of 2
   654 kg  Shirin: won 1 of 2
   629 kg  Bahram: won 0 of 2
   604 kg  Golnar: won 1 of 2

Open notebook/film.svg in a browser to watch.

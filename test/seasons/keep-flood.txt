-n 2 --keeper Bahram --layer 15 --rest 90 --wall 2 --bed clay --keep layer --every 1000
Night 1: clear and still
   555 kg  Bahram: 15 mm flood, 90 min rests, 2 m wall, clay bed
             47 kg short. Keeping my 15 mm flood. Morning melted 99 kg. Taking Shirin's 4 m wall.
  (602 kg) Shirin: 1 mm layers, nonstop rounds, 4 m wall, clay bed
             Won by 29 kg. Obviously.
   573 kg  Kaveh: 5 mm layers, 240 min rests, 6 m wall, clay bed
             29 kg short. My wall hid 21% of the sky. Fine. Copying Shirin's 4 m wall.
   464 kg  Golnar: 2 mm layers, 120 min rests, 1 m wall, straw bed
             138 kg short. Morning melted 155 kg. Stealing Shirin's 4 m wall.

Night 2: cloudy
    61 kg  Bahram: 15 mm flood, 90 min rests, 4 m wall, clay bed
             79 kg short. Keeping my 15 mm flood. Warm ground leaked in 36 MJ. Taking Golnar's straw bed.
    52 kg  Shirin: 1 mm layers, nonstop rounds, 4 m wall, clay bed
             88 kg short. Beaten with MY 4 m wall! Warm ground leaked in 49 MJ. Borrowing Golnar's straw bed.
    50 kg  Kaveh: 5 mm layers, 240 min rests, 4 m wall, clay bed
             90 kg short. Warm ground leaked in 47 MJ. Fine. Copying Golnar's straw bed.
  (140 kg) Golnar: 2 mm layers, 120 min rests, 4 m wall, straw bed
             Won by 79 kg. Do take notes.

The season
  (654 kg) Shirin: won 1 of 2
   623 kg  Kaveh: won 0 of 2
   616 kg  Bahram: won 0 of 2
   604 kg  Golnar: won 1 of 2

Open notebook/film.svg in a browser to watch.

-n 1 --keeper ' Shirin ' --every 1000
Night 1: clear and still
   555 kg  Bahram: 15 mm flood, 90 min rests, 2 m wall, clay bed
             33 kg short. 938 L just lying there, wet. Taking Shirin's 3 mm layers.
  (588 kg) Shirin: 3 mm layers, 60 min rests, 3 m wall, clay bed
             Won by 15 kg. Eyes on your own pools.
   573 kg  Kaveh: 5 mm layers, 240 min rests, 6 m wall, clay bed
             15 kg short. My wall hid 21% of the sky. Fine. Copying Shirin's 3 m wall.
   464 kg  Golnar: 2 mm layers, 120 min rests, 1 m wall, straw bed
             124 kg short. Morning melted 155 kg. Stealing Shirin's 3 m wall.

The season
  (588 kg) Shirin: won 1 of 1
   573 kg  Kaveh: won 0 of 1
   555 kg  Bahram: won 0 of 1
   464 kg  Golnar: won 0 of 1

Open notebook/film.svg in a browser to watch.

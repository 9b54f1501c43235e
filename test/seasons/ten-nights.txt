-n 10 --every 1000
Night 1: clear and still
   555 kg  Bahram: 15 mm flood, 90 min rests, 2 m wall, clay bed
             47 kg short. 938 L just lying there, wet. Taking Shirin's 1 mm layers.
  (602 kg) Shirin: 1 mm layers, nonstop rounds, 4 m wall, clay bed
             Won by 29 kg. Obviously.
   573 kg  Kaveh: 5 mm layers, 240 min rests, 6 m wall, clay bed
             29 kg short. My wall hid 21% of the sky. Fine. Copying Shirin's 4 m wall.
   464 kg  Golnar: 2 mm layers, 120 min rests, 1 m wall, straw bed
             138 kg short. Morning melted 155 kg. Stealing Shirin's 4 m wall.

Night 2: cloudy
    74 kg  Bahram: 1 mm layers, 90 min rests, 2 m wall, clay bed
             66 kg short. Warm ground leaked in 51 MJ. Taking Golnar's straw bed.
    52 kg  Shirin: 1 mm layers, nonstop rounds, 4 m wall, clay bed
             88 kg short. Beaten with MY 4 m wall! Warm ground leaked in 49 MJ. Borrowing Golnar's straw bed.
    50 kg  Kaveh: 5 mm layers, 240 min rests, 4 m wall, clay bed
             90 kg short. Warm ground leaked in 47 MJ. Fine. Copying Golnar's straw bed.
  (140 kg) Golnar: 2 mm layers, 120 min rests, 4 m wall, straw bed
             Won by 66 kg. Tea, anyone?

Night 3: broken cloud
   227 kg  Bahram: 1 mm layers, 90 min rests, 2 m wall, straw bed
             236 kg short. 900 L still in the jar. Taking Kaveh's 5 mm layers.
   452 kg  Shirin: 1 mm layers, nonstop rounds, 4 m wall, straw bed
             11 kg short. 50 L still in the jar. Borrowing Kaveh's 5 mm layers.
  (463 kg) Kaveh: 5 mm layers, 240 min rests, 4 m wall, straw bed
             Won by 11 kg. Next.
   439 kg  Golnar: 2 mm layers, 120 min rests, 4 m wall, straw bed
             24 kg short. Beaten with MY straw bed! 500 L still in the jar. Stealing Kaveh's 5 mm layers.

Night 4: bitter cold
  1025 kg  Bahram: 5 mm layers, 90 min rests, 2 m wall, straw bed
             45 kg short. Morning melted 54 kg. Taking Kaveh's 4 m wall.
  1029 kg  Shirin: 5 mm layers, nonstop rounds, 4 m wall, straw bed
             41 kg short. 28 L just lying there, wet. Borrowing Kaveh's 240 min rests. Experiment: 3 m wall.
 (1070 kg) Kaveh: 5 mm layers, 240 min rests, 4 m wall, straw bed
             Won by 19 kg. Eyes on your own pools.
  1051 kg  Golnar: 5 mm layers, 120 min rests, 4 m wall, straw bed
             19 kg short. 20 L just lying there, wet. Stealing Kaveh's 240 min rests. Experiment: 4 mm layers.

Night 5: a dry wind
   405 kg  Bahram: 5 mm layers, 90 min rests, 4 m wall, straw bed
             16 kg short. 588 L just lying there, wet. Taking Golnar's 4 mm layers.
   391 kg  Shirin: 5 mm layers, 240 min rests, 3 m wall, straw bed
             30 kg short. Morning melted 73 kg. Borrowing Golnar's 4 m wall.
   416 kg  Kaveh: 5 mm layers, 240 min rests, 4 m wall, straw bed
             5 kg short. Beaten with MY 240 min rests! 578 L just lying there, wet. Fine. Copying Golnar's 4 mm layers. Experiment: 3 m wall.
  (421 kg) Golnar: 4 mm layers, 240 min rests, 4 m wall, straw bed
             Won by 5 kg. Next.

Night 6: clear and still
   681 kg  Bahram: 4 mm layers, 90 min rests, 4 m wall, straw bed
             17 kg short. 325 L just lying there, wet. Taking Shirin's 240 min rests.
  (698 kg) Shirin: 5 mm layers, 240 min rests, 4 m wall, straw bed
             Won by 17 kg. Next.
   650 kg  Kaveh: 4 mm layers, 240 min rests, 3 m wall, straw bed
             48 kg short. 300 L still in the jar. Fine. Copying Shirin's 5 mm layers.
   666 kg  Golnar: 4 mm layers, 240 min rests, 4 m wall, straw bed
             32 kg short. Beaten with MY 4 m wall! 300 L still in the jar. Stealing Shirin's 5 mm layers. Experiment: 180 min rests.

Night 7: cloudy
  (181 kg) Bahram: 4 mm layers, 240 min rests, 4 m wall, straw bed
             Won by 2 kg. Do take notes.
   179 kg  Shirin: 5 mm layers, 240 min rests, 4 m wall, straw bed
             2 kg short. Beaten with MY 240 min rests! 827 L just lying there, wet. Borrowing Bahram's 4 mm layers. Experiment: clay bed.
   174 kg  Kaveh: 5 mm layers, 240 min rests, 3 m wall, straw bed
             7 kg short. Morning melted 22 kg. Fine. Copying Bahram's 4 m wall.
   179 kg  Golnar: 5 mm layers, 180 min rests, 4 m wall, straw bed
             2 kg short. 827 L just lying there, wet. Stealing Bahram's 4 mm layers.

Night 8: broken cloud
  (374 kg) Bahram: 4 mm layers, 240 min rests, 4 m wall, straw bed
             Won by 3 kg. Next.
   226 kg  Shirin: 4 mm layers, 240 min rests, 4 m wall, clay bed
             148 kg short. Warm ground leaked in 91 MJ. Borrowing Bahram's straw bed. Experiment: 5 m wall.
   371 kg  Kaveh: 5 mm layers, 240 min rests, 4 m wall, straw bed
             3 kg short. 634 L just lying there, wet. Fine. Copying Bahram's 4 mm layers. Experiment: 180 min rests.
   368 kg  Golnar: 4 mm layers, 180 min rests, 4 m wall, straw bed
             6 kg short. 637 L just lying there, wet. Stealing Bahram's 240 min rests. Experiment: clay bed.

Night 9: a dry wind
   433 kg  Bahram: 4 mm layers, 240 min rests, 4 m wall, straw bed
             3 kg short. Beaten with MY straw bed! Morning melted 22 kg. Taking Shirin's 5 m wall. Experiment: 3 mm layers.
  (436 kg) Shirin: 4 mm layers, 240 min rests, 5 m wall, straw bed
             Won by 3 kg. Tea, anyone?
   424 kg  Kaveh: 4 mm layers, 180 min rests, 4 m wall, straw bed
             12 kg short. Morning melted 22 kg. Fine. Copying Shirin's 5 m wall.
   341 kg  Golnar: 4 mm layers, 240 min rests, 4 m wall, clay bed
             95 kg short. Warm ground leaked in 62 MJ. Stealing Shirin's straw bed.

Night 10: bitter cold
   659 kg  Bahram: 3 mm layers, 240 min rests, 5 m wall, straw bed
             423 kg short. 600 L still in the jar. Taking Kaveh's 4 mm layers.
   876 kg  Shirin: 4 mm layers, 240 min rests, 5 m wall, straw bed
             206 kg short. Beaten with MY 5 m wall! 300 L still in the jar. Borrowing Kaveh's 180 min rests. Experiment: 5 mm layers.
 (1082 kg) Kaveh: 4 mm layers, 180 min rests, 5 m wall, straw bed
             Won by 206 kg. Next.
   876 kg  Golnar: 4 mm layers, 240 min rests, 4 m wall, straw bed
             206 kg short. 300 L still in the jar. Stealing Kaveh's 180 min rests.

The season
 (5273 kg) Kaveh: won 3 of 10
  4945 kg  Golnar: won 2 of 10
  4941 kg  Shirin: won 3 of 10
  4614 kg  Bahram: won 2 of 10

Open notebook/film.svg in a browser to watch.

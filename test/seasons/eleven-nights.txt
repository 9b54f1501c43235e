long -n 11 --seed 3 --every 1000
Night 1: clear and still
   523 kg  Bahram: 15 mm flood, 90 min rests, 2 m wall, clay bed
             39 kg short. 970 L just lying there, wet. Taking Shirin's 1 mm layers.
  (562 kg) Shirin: 1 mm layers, nonstop rounds, 4 m wall, clay bed
             Won by 28 kg. Tea, anyone?
   534 kg  Kaveh: 5 mm layers, 240 min rests, 6 m wall, clay bed
             28 kg short. My wall hid 21% of the sky. Fine. Copying Shirin's 4 m wall.
   452 kg  Golnar: 2 mm layers, 120 min rests, 1 m wall, straw bed
             110 kg short. Morning melted 155 kg. Stealing Shirin's 4 m wall.

Night 2: cloudy
    45 kg  Bahram: 1 mm layers, 90 min rests, 2 m wall, clay bed
             101 kg short. Warm ground leaked in 43 MJ. Taking Golnar's straw bed.
    36 kg  Shirin: 1 mm layers, nonstop rounds, 4 m wall, clay bed
             110 kg short. Beaten with MY 4 m wall! Warm ground leaked in 42 MJ. Borrowing Golnar's straw bed.
    31 kg  Kaveh: 5 mm layers, 240 min rests, 4 m wall, clay bed
             115 kg short. Warm ground leaked in 40 MJ. Fine. Copying Golnar's straw bed.
  (146 kg) Golnar: 2 mm layers, 120 min rests, 4 m wall, straw bed
             Won by 101 kg. Tea, anyone?

Night 3: broken cloud
   225 kg  Bahram: 1 mm layers, 90 min rests, 2 m wall, straw bed
             220 kg short. 900 L still in the jar. Taking Kaveh's 5 mm layers.
   430 kg  Shirin: 1 mm layers, nonstop rounds, 4 m wall, straw bed
             15 kg short. 50 L still in the jar. Borrowing Kaveh's 5 mm layers.
  (445 kg) Kaveh: 5 mm layers, 240 min rests, 4 m wall, straw bed
             Won by 15 kg. Do take notes.
   427 kg  Golnar: 2 mm layers, 120 min rests, 4 m wall, straw bed
             18 kg short. Beaten with MY straw bed! 500 L still in the jar. Stealing Kaveh's 5 mm layers.

Night 4: bitter cold
  1024 kg  Bahram: 5 mm layers, 90 min rests, 2 m wall, straw bed
             46 kg short. Morning melted 53 kg. Taking Kaveh's 4 m wall.
  1027 kg  Shirin: 5 mm layers, nonstop rounds, 4 m wall, straw bed
             43 kg short. 29 L just lying there, wet. Borrowing Kaveh's 240 min rests. Experiment: 3 m wall.
 (1070 kg) Kaveh: 5 mm layers, 240 min rests, 4 m wall, straw bed
             Won by 20 kg. Do take notes.
  1050 kg  Golnar: 5 mm layers, 120 min rests, 4 m wall, straw bed
             20 kg short. 20 L just lying there, wet. Stealing Kaveh's 240 min rests. Experiment: 4 mm layers.

Night 5: a dry wind
   443 kg  Bahram: 5 mm layers, 90 min rests, 4 m wall, straw bed
             23 kg short. 551 L just lying there, wet. Taking Golnar's 4 mm layers.
   438 kg  Shirin: 5 mm layers, 240 min rests, 3 m wall, straw bed
             28 kg short. Morning melted 58 kg. Borrowing Golnar's 4 m wall.
   458 kg  Kaveh: 5 mm layers, 240 min rests, 4 m wall, straw bed
             8 kg short. Beaten with MY 240 min rests! 537 L just lying there, wet. Fine. Copying Golnar's 4 mm layers. Experiment: 3 m wall.
  (466 kg) Golnar: 4 mm layers, 240 min rests, 4 m wall, straw bed
             Won by 8 kg. Eyes on your own pools.

Night 6: clear and still
   757 kg  Bahram: 4 mm layers, 90 min rests, 4 m wall, straw bed
             17 kg short. 249 L just lying there, wet. Taking Shirin's 240 min rests.
  (774 kg) Shirin: 5 mm layers, 240 min rests, 4 m wall, straw bed
             Won by 17 kg. Next.
   694 kg  Kaveh: 4 mm layers, 240 min rests, 3 m wall, straw bed
             80 kg short. 300 L still in the jar. Fine. Copying Shirin's 5 mm layers.
   710 kg  Golnar: 4 mm layers, 240 min rests, 4 m wall, straw bed
             64 kg short. Beaten with MY 4 m wall! 300 L still in the jar. Stealing Shirin's 5 mm layers. Experiment: 180 min rests.

Night 7: cloudy
  (205 kg) Bahram: 4 mm layers, 240 min rests, 4 m wall, straw bed
             Won by 4 kg. Tea, anyone?
   201 kg  Shirin: 5 mm layers, 240 min rests, 4 m wall, straw bed
             4 kg short. Beaten with MY 240 min rests! 805 L just lying there, wet. Borrowing Bahram's 4 mm layers. Experiment: clay bed.
   199 kg  Kaveh: 5 mm layers, 240 min rests, 3 m wall, straw bed
             6 kg short. Morning melted 23 kg. Fine. Copying Bahram's 4 m wall.
   194 kg  Golnar: 5 mm layers, 180 min rests, 4 m wall, straw bed
             11 kg short. 813 L just lying there, wet. Stealing Bahram's 4 mm layers.

Night 8: broken cloud
   401 kg  Bahram: 4 mm layers, 240 min rests, 4 m wall, straw bed
             2 kg short. Beaten with MY 4 m wall! 300 L still in the jar. Taking Kaveh's 5 mm layers. Experiment: 3 m wall.
   251 kg  Shirin: 4 mm layers, 240 min rests, 4 m wall, clay bed
             152 kg short. Warm ground leaked in 92 MJ. Borrowing Kaveh's straw bed.
  (403 kg) Kaveh: 5 mm layers, 240 min rests, 4 m wall, straw bed
             Won by 2 kg. Tea, anyone?
   400 kg  Golnar: 4 mm layers, 180 min rests, 4 m wall, straw bed
             3 kg short. Stealing Kaveh's 5 mm layers.

Night 9: bitter cold
  1040 kg  Bahram: 5 mm layers, 240 min rests, 3 m wall, straw bed
             15 kg short. Morning melted 33 kg. Taking Kaveh's 4 m wall. Experiment: 4 mm layers.
   861 kg  Shirin: 4 mm layers, 240 min rests, 4 m wall, straw bed
             194 kg short. 300 L still in the jar. Borrowing Kaveh's 5 mm layers. Experiment: 5 m wall.
 (1055 kg) Kaveh: 5 mm layers, 240 min rests, 4 m wall, straw bed
             Won by 14 kg. Eyes on your own pools.
  1041 kg  Golnar: 5 mm layers, 180 min rests, 4 m wall, straw bed
             14 kg short. 25 L just lying there, wet. Stealing Kaveh's 240 min rests. Experiment: clay bed.

Night 10: a dry wind
  (534 kg) Bahram: 4 mm layers, 240 min rests, 4 m wall, straw bed
             Won by 4 kg. Tea, anyone?
   528 kg  Shirin: 5 mm layers, 240 min rests, 5 m wall, straw bed
             6 kg short. My wall hid 19% of the sky. Borrowing Bahram's 4 m wall.
   530 kg  Kaveh: 5 mm layers, 240 min rests, 4 m wall, straw bed
             4 kg short. Beaten with MY 4 m wall! 465 L just lying there, wet. Fine. Copying Bahram's 4 mm layers. Experiment: 180 min rests.
   434 kg  Golnar: 5 mm layers, 240 min rests, 4 m wall, clay bed
             100 kg short. Warm ground leaked in 62 MJ. Stealing Bahram's straw bed. Experiment: 5 m wall.

Night 11: clear and still
   672 kg  Bahram: 4 mm layers, 240 min rests, 4 m wall, straw bed
             38 kg short. Beaten with MY 4 m wall! 300 L still in the jar. Taking Shirin's 5 mm layers. Experiment: 180 min rests.
  (710 kg) Shirin: 5 mm layers, 240 min rests, 4 m wall, straw bed
             Dead heat at 710 kg. Hm.
  (710 kg) Kaveh: 4 mm layers, 180 min rests, 4 m wall, straw bed
             Dead heat at 710 kg. Hm.
   699 kg  Golnar: 5 mm layers, 240 min rests, 5 m wall, straw bed
             11 kg short. My wall hid 19% of the sky. Stealing Shirin's 4 m wall. Experiment: 6 mm layers.

The season
 (6129 kg) Kaveh: won 5 of 11
  6019 kg  Golnar: won 2 of 11
  5869 kg  Bahram: won 2 of 11
  5818 kg  Shirin: won 3 of 11

Open long/film.svg in a browser to watch the last 10 nights.

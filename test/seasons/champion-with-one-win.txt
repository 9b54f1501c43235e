-n 5 --seed 7 --keeper Ada --layer 2 --rest 30 --wall 4 --bed straw --every 1000
Night 1: clear and still
   515 kg  Bahram: 15 mm flood, 90 min rests, 2 m wall, clay bed
             201 kg short. 978 L just lying there, wet. Taking Ada's 2 mm layers.
   567 kg  Shirin: 1 mm layers, nonstop rounds, 4 m wall, clay bed
             149 kg short. Warm ground leaked in 81 MJ. Borrowing Ada's straw bed.
   534 kg  Kaveh: 5 mm layers, 240 min rests, 6 m wall, clay bed
             182 kg short. Warm ground leaked in 77 MJ. Fine. Copying Ada's straw bed.
  (716 kg) Ada: 2 mm layers, 30 min rests, 4 m wall, straw bed
             Won by 149 kg. Do take notes.

Night 2: cloudy
    65 kg  Bahram: 2 mm layers, 90 min rests, 2 m wall, clay bed
             88 kg short. Warm ground leaked in 44 MJ. Taking Shirin's straw bed.
  (153 kg) Shirin: 1 mm layers, nonstop rounds, 4 m wall, straw bed
             Won by 8 kg. Tea, anyone?
   132 kg  Kaveh: 5 mm layers, 240 min rests, 6 m wall, straw bed
             21 kg short. 875 L just lying there, wet. Fine. Copying Shirin's 1 mm layers.
   145 kg  Ada: 2 mm layers, 30 min rests, 4 m wall, straw bed
             8 kg short. Beaten with MY straw bed! 862 L just lying there, wet. Stealing Shirin's 1 mm layers.

Night 3: a dry wind
   358 kg  Bahram: 2 mm layers, 90 min rests, 2 m wall, straw bed
             47 kg short. Morning melted 108 kg. Taking Shirin's 4 m wall.
  (405 kg) Shirin: 1 mm layers, nonstop rounds, 4 m wall, straw bed
             Won by 14 kg. Obviously.
   107 kg  Kaveh: 1 mm layers, 240 min rests, 6 m wall, straw bed
             298 kg short. 1200 L still in the jar. Fine. Copying Shirin's nonstop rounds.
   391 kg  Ada: 1 mm layers, 30 min rests, 4 m wall, straw bed
             14 kg short. 500 L still in the jar. Stealing Shirin's nonstop rounds. Experiment: 3 m wall.

Night 4: bitter cold
   878 kg  Bahram: 2 mm layers, 90 min rests, 4 m wall, straw bed
             160 kg short. 300 L still in the jar. Taking Shirin's nonstop rounds.
 (1038 kg) Shirin: 1 mm layers, nonstop rounds, 4 m wall, straw bed
             Won by 10 kg. Eyes on your own pools.
  1028 kg  Kaveh: 1 mm layers, nonstop rounds, 6 m wall, straw bed
             10 kg short. My wall hid 21% of the sky. Fine. Copying Shirin's 4 m wall. Experiment: clay bed.
  1014 kg  Ada: 1 mm layers, nonstop rounds, 3 m wall, straw bed
             24 kg short. Morning melted 29 kg. Stealing Shirin's 4 m wall. Experiment: 60 min rests.

Night 5: broken cloud
   347 kg  Bahram: 2 mm layers, nonstop rounds, 4 m wall, straw bed
             21 kg short. 659 L just lying there, wet. Taking Shirin's 1 mm layers. Experiment: 3 m wall.
  (368 kg) Shirin: 1 mm layers, nonstop rounds, 4 m wall, straw bed
             Won by 21 kg. Do take notes.
   204 kg  Kaveh: 1 mm layers, nonstop rounds, 4 m wall, clay bed
             164 kg short. Warm ground leaked in 96 MJ. Fine. Copying Shirin's straw bed. Experiment: 5 m wall.
   297 kg  Ada: 1 mm layers, 60 min rests, 4 m wall, straw bed
             71 kg short. 750 L still in the jar. Stealing Shirin's nonstop rounds. Experiment: clay bed.

The season
 (2563 kg) Ada: won 1 of 5
  2531 kg  Shirin: won 4 of 5
  2163 kg  Bahram: won 0 of 5
  2005 kg  Kaveh: won 0 of 5

Open notebook/film.svg in a browser to watch.

-n 5 --seed 20 --keeper Ada --layer 4 --rest 60 --wall 3 --bed clay --keep layer --every 1000
Night 1: clear and still
   534 kg  Bahram: 15 mm flood, 90 min rests, 2 m wall, clay bed
             46 kg short. 959 L just lying there, wet. Taking Shirin's 1 mm layers.
  (580 kg) Shirin: 1 mm layers, nonstop rounds, 4 m wall, clay bed
             Won by 23 kg. Tea, anyone?
   550 kg  Kaveh: 5 mm layers, 240 min rests, 6 m wall, clay bed
             30 kg short. My wall hid 21% of the sky. Fine. Copying Shirin's 4 m wall.
   557 kg  Ada: 4 mm layers, 60 min rests, 3 m wall, clay bed
             23 kg short. Keeping my 4 mm layers. Morning melted 49 kg. Stealing Shirin's 4 m wall.

Night 2: cloudy
  (122 kg) Bahram: 1 mm layers, 90 min rests, 2 m wall, clay bed
             Won by 19 kg. Tea, anyone?
    98 kg  Shirin: 1 mm layers, nonstop rounds, 4 m wall, clay bed
             24 kg short. Beaten with MY 1 mm layers! My wall hid 16% of the sky. Borrowing Bahram's 2 m wall.
   103 kg  Kaveh: 5 mm layers, 240 min rests, 4 m wall, clay bed
             19 kg short. 1395 L just lying there, wet. Fine. Copying Bahram's 1 mm layers.
    99 kg  Ada: 4 mm layers, 60 min rests, 4 m wall, clay bed
             23 kg short. Keeping my 4 mm layers. 1399 L just lying there, wet. Stealing Bahram's 90 min rests.

Night 3: broken cloud
   230 kg  Bahram: 1 mm layers, 90 min rests, 2 m wall, clay bed
             41 kg short. Beaten with MY 90 min rests! 900 L still in the jar. Taking Ada's 4 mm layers.
   225 kg  Shirin: 1 mm layers, nonstop rounds, 2 m wall, clay bed
             46 kg short. Morning melted 89 kg. Borrowing Ada's 4 m wall.
   244 kg  Kaveh: 1 mm layers, 240 min rests, 4 m wall, clay bed
             27 kg short. 1200 L still in the jar. Fine. Copying Ada's 4 mm layers.
  (271 kg) Ada: 4 mm layers, 90 min rests, 4 m wall, clay bed
             Won by 27 kg. Obviously.

Night 4: bitter cold
  1167 kg  Bahram: 4 mm layers, 90 min rests, 2 m wall, clay bed
             44 kg short. Morning melted 61 kg. Taking Shirin's 4 m wall.
 (1211 kg) Shirin: 1 mm layers, nonstop rounds, 4 m wall, clay bed
             Won by 20 kg. Eyes on your own pools.
  1125 kg  Kaveh: 4 mm layers, 240 min rests, 4 m wall, clay bed
             86 kg short. 300 L still in the jar. Fine. Copying Shirin's nonstop rounds.
  1191 kg  Ada: 4 mm layers, 90 min rests, 4 m wall, clay bed
             20 kg short. Beaten with MY 4 m wall! Keeping my 4 mm layers. Stealing Shirin's nonstop rounds. Experiment: 3 m wall.

Night 5: a dry wind
   348 kg  Bahram: 4 mm layers, 90 min rests, 4 m wall, clay bed
             10 kg short. Taking Kaveh's nonstop rounds. Experiment: 3 m wall.
   342 kg  Shirin: 1 mm layers, nonstop rounds, 4 m wall, clay bed
             16 kg short. Beaten with MY nonstop rounds! 50 L still in the jar. Borrowing Kaveh's 4 mm layers. Experiment: straw bed.
  (358 kg) Kaveh: 4 mm layers, nonstop rounds, 4 m wall, clay bed
             Won by 10 kg. Do take notes.
   334 kg  Ada: 4 mm layers, nonstop rounds, 3 m wall, clay bed
             24 kg short. Morning melted 66 kg. Stealing Kaveh's 4 m wall. Experiment: 60 min rests.

The season
 (2456 kg) Shirin: won 2 of 5
  2452 kg  Ada: won 1 of 5
  2401 kg  Bahram: won 1 of 5
  2380 kg  Kaveh: won 1 of 5

Open notebook/film.svg in a browser to watch.

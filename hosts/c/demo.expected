06:55:00  held: quiet hours
07:00:00  run: food from north
07:00:33  held: blockage suspected in north
07:01:33  run: food from main
07:02:06  run: food from south
07:02:15    open inlet 4
07:03:02  run: paper from south
07:03:11    open inlet 5
07:03:58  run: other from main
07:04:07    open inlet 6
07:04:44  held: blockage suspected in north
07:15:00  the crew has cleared north
07:15:00  run: paper from north
07:15:09    open inlet 2
07:15:56  run: food from yard
07:16:05    open inlet 3
07:17:02  run: food from north
07:17:11    open inlet 1
07:17:24    open inlet 0
food: 1600 litres
paper: 800 litres
other: 400 litres

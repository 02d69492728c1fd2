........................................
........................................
===============================.........
#............:................:.........
#............:................:.........
#............:................:.........
#............#................#.........
#............#................#.......G.
#.B..........#................#.......G.
#............#................#.......G.
#............#.........=================
#............#.........=================
#............#.........=================
#...==..@....#.........=================
========================================

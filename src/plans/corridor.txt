...........................................................................
..........................................................==========.......
..........................................................#........:.......
..........................................................#........:.......
..........................................................#........#......G
..........................................................#........#......G
===========================================================........#......G
#...........#...........#..........:...........#...............============
#...........#...........#..........:...........#...............============
#.B.........#...........#..........#...........#...............============
#...........D...........D..........#...........D...............============
#...........D...........D....==....#...........D..........=================
#.......@...D...........D....==....#....==.....D..........=================
===========================================================================

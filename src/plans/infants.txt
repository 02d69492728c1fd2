.......................................
.......................................
===============================........
#............:................:........
#............:................:........
#............:................:........
#............#................#........
#............#................#.......G
#.B..........#................#.......G
#............#................#.......G
#............#.........================
#............#.........================
#............#.........================
#...==..@....#.........================
=======================================

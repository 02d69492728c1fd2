..=========..........................................................
..#.......#..........................................................
..#...B...#..........................................................
===.......=================================================..........
#...............#.............:...............#...........#..........
#...............D.............#...............d...........#..........
#...............D.....==......#.....==........d...........#..........
#...........@...D.....==......#.....==........d...........#..........
===::::==============================================.....=..........
===::::==============================================.....=..........
#.............:..............#.............::.............#..........
#.............#..............D.............::.............#..........
#.............#......==......D.............::.............#..........
#.............#......==......D.............::.............#..........
=.......===================================================..........
=.......=========================================.........:.........G
#..................#...............:......................:.........G
#..................D...............#......................#.........G
#..................D...............#..................===============
#..........==......D.......==......#..................===============
=====================================================================

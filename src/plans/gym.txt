=========================================================........
#.......................................................:........
#.......................................................:........
#.......................................................:........
#.......................................................:........
#.......................................................#.......G
#.B.....................................................#.......G
#.......................................................#.......G
#.......@...........................................=============
===============...........========..................=============
===============...........========..................=============
=================.........========.........=====....=============
=================.........========..................=============
===================.......========..................=============
===================.......========..................=============
=====================.....========...===............=============
=====================.....========..................=============
=================================================================

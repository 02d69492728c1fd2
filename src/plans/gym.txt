=========================================================.........
#.......................................................:.........
#.......................................................:.........
#.......................................................:.........
#.......................................................:.........
#.......................................................#.......G.
#.B.....................................................#.......G.
#.......................................................#.......G.
#.......@...........................................==============
===============...........========..................==============
===============...........========..................==============
=================.........========.........=====....==============
=================.........========..................==============
===================.......========..................==============
===================.......========..................==============
=====================.....========...===............==============
=====================.....========..................==============
==================================================================

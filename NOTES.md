# Notes

## Open questions about the spec
- **Who works the doors?** The spec only says that closed doors delay the sound. Here the player can
  open and shut them, and opening one lets out at once the sound that it was holding.
- **Does sound cross walls?** If it did, it would go round every door. Here it softens the walls and
  floors that it touches, and stops there. Grilles are walls that let it through.
- **What does it mean to carry a jump?** Here a player who is in the air inside a ring drifts the way
  that the ring is going, at the ring's speed, on top of their own.

## Rules that must always hold
1. A cell goes soft when the sound's quickest route reaches it, and stays soft for a fixed number of
   ticks.
2. A closed door delays the sound, and never stops it for good.
3. I'm never left inside anything hard, and never pass through it.
4. If a wall hardens round me, I'm put back on the side that I came in from, and lose only time.
5. Every school can be escaped, from wherever I've got to.
6. My best escape is never lost or replaced by a slower one, and its ghost runs just as I ran.

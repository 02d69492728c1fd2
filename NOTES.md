# Notes

## Open question
- Is an escape a new best if its save fails? For now it is, if it beats every one that this game
  knows: it's the best on the top line, R races it, and the screen says that it couldn't be saved.
  But another game may have saved a quicker one, which the file would then keep.

## Rules that must always hold
1. A cell goes soft when the sound's quickest route reaches it, and stays soft for a fixed number of
   ticks.
2. A closed door delays the sound, and never stops it for good.
3. I'm never left inside anything hard, and never pass through it.
4. If a wall hardens round me, I'm put back on the side that I came in from, and lose only time.
5. Each of the four schools can be escaped, from wherever I've got to. One of my own is played only
   if the search finds a way out, and finds no dead end.
6. My best escape is never lost or replaced by a slower one, and its ghost runs just as I ran.
7. A file of good ghosts is never set aside.
8. The bytes of a damaged file are never lost, even if the save fails halfway, and nothing that was
   set aside is ever overwritten.
9. A time to beat is a real escape. The same keys, pressed by me at the same ticks, reach the gate
   in just that time.
10. A ghost appears only in the school that it ran in.
11. Watching never counts as my escape, and saves nothing.
12. The same marks always get the same verdict and time. Plan files are only read.
13. A door never opens by itself, and never swings shut sooner than 3 seconds after I last opened
    it.
14. A door that swings shut treats the sound just as if I'd shut it myself at that moment.
15. I'm out on the first tick that I get into a gate, from whatever side.
16. An escape is called a new best only if it becomes my best.

## Other rules that a player would notice
- A tick is 50 ms. Times are counted in ticks, so a slow terminal slows the game and costs no time.
- The clock and the bell wait for the first move, and P does nothing until then. Any move ends a
  pause.
- The player works the doors, and only across open air. Opening one lets out at once the sound that
  it was holding.
- A door that I open swings shut 60 ticks later, unless I'm in its way. Each opening starts a new
  count for that door. One that's drawn open has no count until I've shut it and opened it again.
- A door swings shut at the end of its tick, so sound that gets to it on that very tick is through,
  and I'm in the doorway if I do.
- A door that swings shut just under my feet is a landing like any other.
- Sound softens the walls and floors that it touches, and stops there. Grilles let it through.
- Whoever is in the air inside a ring drifts the way that it's going, at its speed, on top of their
  own.
- Sound takes 4 ticks to the next cell, and 6 to a diagonal one.
- A cell hears each stroke once, so a thin floor may soften from the room below before the ring in
  your own room gets there.
- Only walls, grilles and shut doors can be squeezed through, and only sideways. You don't fall or
  jump while you're in one. Their tops bounce like floors.
- A ring doesn't move someone who is standing, and doesn't carry anyone into a wall.
- Where two rings overlap, the one from the later stroke carries you.
- Getting to a ledge level with its top is a landing like any other.
- In a tick I move across, and then up or down. I and my ghost end in the first gate cell that
  either move gets to.
- A jump counts up to 3 ticks after leaving a ledge, or before landing.
- A door can't be worked from a doorway, or from inside a wall.
- The player is always on the screen, if it has room for any of the school.
- As the screen narrows, a run's top line loses its title, then the bell's meter, then the best, and
  last the word "time". Only the title is ever cut short, while there's room for my time's figures.
- A menu that's too short for everything drops its banner first.
- An escape that ties with the best leaves the old ghost in place.
- An escape is measured against the quickest other one that the game knows, including any that its
  save finds in the file. The line that says so waits for that save.
- A game looks for other games' bests only as it starts, and as it saves an escape that beats the
  best that it knows. The ghost that I race doesn't change during a run.
- A ghost belongs to a plan's marks. It's saved under them, or under the school's old name if
  they're the marks of one of the four. Bests for schools that aren't in the menu are kept.
- The chosen school is always in sight in the menu, with its best and its time to beat. A long title
  is cut short to make room for them.
- If any plan file is refused, the game doesn't start, and exits with 2. Each such file gets one
  line on standard error, with one fault.
- A plan with no way out is refused for that, and not for a dead end.
- A title keeps a dot at the start of the file's name, and shows a control character as �.
- A plan file may begin with a byte-order mark. An empty line before its last marks is a fault.
- A place counts as stood on even if the search only ran across it.
- After an escape, the result against the time to beat takes the place of the keys for moving.
- A plan file that's a folder, a named pipe or a device is refused without being read.
- While I watch, only P ends a pause. The pupil then waits at the gate until R, Esc or Q.
- A saved trail is believed, and an old best is kept even if the physics have changed since.
  So an old ghost may run through a door that's now shut, or through a gate.
- A ghost file that can't be opened is reported and never overwritten, and the game can still be
  played. If a best escape still can't be saved at the end, the program says why and exits with 1.
- A ghosts.json that's a folder, a named pipe or a device counts as one that can't be opened.
- A file is damaged if its bytes can be read but aren't ghosts, as when it has a field that this
  version doesn't know. Nothing is salvaged from it, and only a save touches it.
- A damaged file stays as it is, and the save fails, if its bytes can't be kept, if it's damaged in
  a new way during the save, or if it's a link to a file that was set aside.
- Two games that meet one damaged file both keep their bests. They may each keep a copy of it, and
  so may each try of a save that fails.
- Only the screen after the escape gives the old file's new name. The retry at the end doesn't.

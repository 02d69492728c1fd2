# Notes

## Rules that must always hold
1. A cell goes soft when the sound's quickest route reaches it, and stays soft for a fixed number of
   ticks.
2. A closed door delays the sound, and never stops it for good. One that swings shut treats the
   sound just as if I'd shut it myself at that moment.
3. A door never opens by itself, and never swings shut sooner than 3 seconds after I last opened it.
4. I'm never left inside anything hard, and never pass through it. If a wall hardens round me, I'm
   put back on the side that I came in from, and lose only time.
5. I'm out on the first tick that I get into a gate, from whatever side.
6. Each built-in school can be escaped, from wherever I've got to. One of my own is played only if
   the search finds a way out, and finds no dead end.
7. The same marks always get the same verdict and time. Plan files are only read.
8. A time to beat is a real escape. The same keys, pressed by me at the same ticks, reach the gate
   in just that time.
9. Watching never counts as my escape, and saves nothing.
10. My best escape is never lost or replaced by a slower one. Its ghost runs just as I ran, and only
    in the school that I ran in.
11. An escape is called a new best only if it becomes my best. One that beats all that this game
    knows does, even if its save fails.
12. A file of good ghosts is never set aside. The bytes of a damaged one are never lost, even if the
    save fails halfway, and nothing that was set aside is ever overwritten.

## Other rules that a player would notice

### The clock
- Times are counted in ticks, so a slow terminal slows the game and costs no time.
- The bell waits with the clock for my first move, and P does nothing until then.
- Any move ends a pause in my own run. While I watch, only P, R, Esc and Q do anything, and the
  pupil waits at the gate.

### Sound and doors
- Sound takes 4 ticks to the next cell, and 6 to a diagonal one. A cell hears each stroke once, so a
  thin floor may soften from the room below before the ring in my own room gets there.
- A door can't be worked from a doorway, or from inside a wall.
- A door swings shut at the end of its tick, so sound that gets to it on that very tick is through,
  and I'm in the doorway if I do.

### Moving
- In a tick I move across, and then up or down. I and my ghost end in the first gate cell that
  either move gets to.
- A ring adds its own speed to mine, or nine tenths of it if it's going diagonally, but never
  carries me into a wall. Where two overlap, the one from the later stroke carries me.
- Only walls, grilles and shut doors can be squeezed through, and only sideways. I don't fall or
  jump while I'm in one. Their tops bounce like floors.
- It's a landing like any other if I get to a ledge level with its top, or if a door swings shut
  just under my feet.
- A jump counts up to 3 ticks after leaving a ledge, or before landing.

### The screen
- I'm always on the screen, if it has room for any of the school.
- As the screen narrows, a run's top line loses its title, then the bell's meter, then the best, and
  last the word "time". Only the title is ever cut short, while there's room for my time's figures.
- After an escape, the result against the time to beat takes the place of the keys for moving.
- The chosen school is always in sight in the menu, and a short menu drops its banner first. From 34
  columns up its best and its time to beat are whole, and a long title is cut short to make room for
  them. A ★ needs two columns more, and a time of 1000 seconds or more needs one for each extra
  figure.

### Bests and the ghost file
- An escape is measured against the quickest other one that the game knows, including any that its
  save finds in the file. The line that says so waits for that save. A tie leaves the old ghost.
- A game looks for other games' bests only as it starts, and as it saves an escape that beats the
  best that it knows. The ghost that I race doesn't change during a run.
- A ghost is saved under its plan's marks, or under a built-in school's name if the marks are that
  school's. Bests for schools that aren't in the menu are kept.
- An old best is kept even if the physics have changed since, so its ghost may run through a door
  that's now shut, or through a gate.
- A ghost file that can't be opened, or is a folder, a named pipe or a device, is reported and never
  overwritten, and the game can still be played. If a best escape still can't be saved at the end,
  the program says why and exits with 1.
- A file is damaged if its bytes can be read but aren't ghosts, as when it has a field that this
  version doesn't know. Nothing is salvaged from it, and only a save touches it.
- A damaged file stays as it is, and the save fails, if its bytes can't be kept, if it's damaged in
  a new way during the save, or if it's a link to a file that was set aside.
- Two games that meet one damaged file both keep their bests. They may each keep a copy of it, and
  so may each try of a save that fails.
- Only the screen after the escape gives the old file's new name. The retry at the end doesn't.

### Plan files
- A plan file may begin with a byte-order mark. An empty line before its last marks is a fault. A
  folder, a named pipe or a device is refused without being read.
- A plan with no way out is refused for that, and not for a dead end. A place counts as stood on
  even if the search only ran across it.
- A title keeps a dot at the start of the file's name, and shows a control character as �.

# The Jelly Bell

A terminal game. Escape a school whose bell sends out rings that briefly turn walls and floors to
jelly. There are four schools, and you can draw more. Each has a time to beat, and your best escape
runs beside you as a ghost.

    stet build && tmp/main [PLAN...]

It looks best in a color terminal of at least 80 by 24.

## Playing

| Key | |
|-|-|
| ← → | Run. You keep going until you press ↓ or turn round. |
| ↓ | Stop. |
| Space or ↑ | Jump. |
| D | Open or shut the nearest door within three cells, across open air. Of two as near, it's the one that you face. |
| R, P, Esc, Q | Restart, pause, go to the menu, quit. |
| W | In the menu, watch the time to beat. R then begins a run of your own. |

You face the way of your last ← or → in this run, even if you've stopped, and left before either.

The bell strikes every 4 seconds, and whatever a ring reaches is jelly for 1.2 seconds.

- **Floors** go green. Jump off one, or land on it, and you go six cells up in place of two.
- **Walls** go pink. Run into one to squeeze through. If it sets first, you're put back.
- **Rings** carry you along while you're in the air. You can also outrun them.
- **Shut doors** hold the sound for 2 seconds. Walls and floors stop it, and grilles (`≡≡`) don't.
- **Doors are on springs.** One that you open swings shut 3 seconds later by the run's clock,
  however far off you are, and D opens it again for another 3. It waits while you're in its doorway,
  or in a wall that you went into from there. A door that starts open is propped until you shut it.

A school's **time to beat** is the quickest escape that the game's search found, pressing one key
every 4 ticks (0.2 seconds) and working no door. The menu has a ★ where your best equals or beats
it.

Ghosts are saved in `~/.local/state/jelly-bell/ghosts.json`, or in `$XDG_STATE_HOME/jelly-bell` if
that variable is set. Delete the file to start again. An edited file isn't checked against the
schools, so any ghost in it is believed. A ghosts.json that links outside its folder is refused.

If the file is damaged, the menu says so. Your next best escape sets it aside in the same folder, as
`ghosts.damaged-1.json` or under the lowest number that's free, and saves every best that the game
holds in a new one.

## Drawing a school

Save this as shed.txt, and run `tmp/main shed.txt`.

```
#B...#....
#..@.#...G
==========
```

A plan is the school seen from the side: up to 30 equal lines of up to 100 marks. Windows line ends
and empty last lines are fine. Beyond its edges everything is hard, and never turns to jelly.

| Mark | |
|-|-|
| `.` | Air. |
| `#` | Wall. Sound only softens the layer that it touches, so `##` needs a ring on each side. |
| `:` | Grille, a wall that lets the sound through. |
| `=` | Floor. |
| `D` `d` | A shut door, a door that's propped open. Marks above one another are one door, and must agree. |
| `B` `@` | The bell and the start. There's one of each. |
| `G` | A gate. There's at least one. |

**Mind the corners.** Sound gets between two solid cells that meet only at a corner, though you
can't. So a sloping wall, a roof without its corners, or a door that meets its wall only at a corner
lets a ring through with no delay. Fill in the corner to stop it.

Give as many files as you like. They're only read, and their schools follow the four, each titled
with its file's name. If any is refused, the game prints one fault for each such file and exits
with 2.

A best belongs to a plan's marks, whatever the file is called. Changing a mark makes a new school
with no ghost, and changing it back brings the old ghost back. No best is ever cleared away.

### Is it fair?

The game searches each plan from the start, with the doors left as drawn. It refuses one if it finds
no way out, or finds a dead end: a place that it can get to and stand on, but not get out from.
Big School takes about a second. A plan that would take over ten or so, such as a corridor that
winds through all 30 lines, is refused as too intricate. Work is counted and not timed, so the same
marks get the same verdict and time on any machine.

The search can't try everything.

- It presses keys only on every fourth tick. Of pupils in the same quarter of a cell, moving much
  alike at the same point of the bell's stroke, it follows only the first. So it may miss a quicker
  escape, or a way that takes fine timing, and refuse a plan that you could get out of.
- For the same reasons it may miss a way into a dead end, and accept a plan that has one.
- It never works a door. It won't find a way out that needs that, nor a dead end that you get into
  by it. If a plan has a door, a refusal for no way out or for a dead end says so.
- It tries each place from the middle of the cell, once the sound has spread through the school. It
  takes any landing on a place that leads out as good enough. Being kept in the air for ever isn't
  seen as a dead end.

If you do get stuck, R starts again.

## What's proved

These rules are about the game's logic, and count time in ticks. The clock's speed of 20 ticks a
second, which key is which and what the screen shows are only tested. The proofs assume that each
school's plan can be read.

**Sound,** in any school, and whenever the doors are worked. src/sound.stet says what a route is.

- The bell strikes every 80 ticks. A solid cell is jelly if and only if some stroke's quickest route
  got to it in the last 24 ticks. So no ring is lost, early or late.
- A shut door holds the sound for 40 ticks, or until it's opened, and never stops it.
- Working a door changes that door and no other, and leaves the rings and you as they were.
- A door is worked only along your row, within three cells, with nothing but air between. If you're
  in open air and there's such a door, one is in reach. It's the nearest, and of two as near, the
  one that you face. Your own run begins facing left, and only ← and → turn you.

**Springs**

- A door never opens by itself. It swings shut 60 ticks after you last opened it. If you're then in
  its doorway, or in a wall that would put you back there, it shuts as soon as you're clear.
- One that's drawn open has no count until you've shut it and opened it again. A pause stops every
  count, and a new run has its doors as they're drawn, with none running.
- A door swings shut once that tick's sound has moved, and leaves the rings as they were, just as
  when you shut it. So all of the above about sound holds with the springs.
- A door that shuts just under your feet stops your fall, and throws you up again if it's jelly. How
  high, and that a hard one doesn't, are only tested.

**Moving**

- Walls, grilles, floors, shut doors and everything outside the school are solid. You're never
  inside anything hard, in a floor or outside the school. Unless you're being put back, you move at
  most a cell across and then a cell up or down in a tick, through nothing hard.
- If either of those moves takes you into a gate, you're out on that tick, and end in that cell.
- A wall that hardens round you puts you back in the last open cell that you were in. The run goes
  on, and no door changes unless it's due to swing shut.
- In the air, a ring adds its own speed to yours, or nine tenths of it if it's going diagonally.
  Where two rings overlap, the later one carries you. The proof leaves out a move that something
  solid blocks, or that takes you into a wall.
- A jump leaves jelly at the speed of a bounce, and hard ground at that of a plain jump. However you
  come down on something, jelly bounces you and anything else ends your fall. How high those speeds
  take you is only tested.

Those last two rules are proved of a single step, and stop once you're in a gate. That you keep your
speed from one step to the next is only tested.

**The clock and the keys**

- Running, stopping, jumping and working a door each do their own job and no other, and the next
  tick moves you by them. You keep running until you turn or stop, and a jump is used once.
- In your own run, the clock waits for your first move. Only P pauses it, and only P or a move
  starts it again.
- Short of quitting, you leave a run only by R or Esc, or by Enter once you're out. R starts the
  same school again, and Esc goes to the menu.
- Watching begins only with W in the menu, and lasts until R, Esc or quitting. P pauses it and
  starts it again, and no other key affects it. What you see is played by the keys of the time to
  beat, at most one in any 4 ticks. Watching changes no ghost, and calls for no save.

**Your own schools**

- If a file is refused, the game exits with 2, without taking over the screen or saving.
- A file's time to beat is checked each time that it's loaded: its keys are pressed in a real run,
  which has to reach the gate in just that time. The four's are only tested, in the same way.

**Ghosts**

- A run records where you are at each tick, and no key changes that record.
- When you get out, that record becomes the school's ghost if and only if it's the first or the
  quickest there. A save is then due. No other school's ghost changes.
- An escape that beats the time that it's measured against is the school's best in this game. Any
  other is measured against that best, counting any that a save reports from the file. That it
  reports them all, the words on the screen, and that they wait for the save are only tested.
- Two schools share a best if and only if their plans have the same marks. Getting the marks from a
  file, and that the four keep their old ghosts, are only tested.
- A new run races its school's best. No key, tick or save drops a best or replaces it with a slower
  one, and no key or tick cancels a save that's due.
- A save writes, for each school, the quicker of the file's ghost and the game's, or the file's if
  they tie. Nothing else writes to a file.
- Loading gives the ghosts that the file holds, and doesn't read what it finds to be a pipe or a
  device. That the game starts with those ghosts is only tested.
- Only bytes that aren't ghosts are set aside. A save writes over them only after it has saved those
  very bytes as a new file, which replaces nothing. That file's name and folder are only tested.

## What's only tested

- Reading a plan and reporting its faults, and that none of the four's plans changes unless its name
  does.
- The search and its verdicts. That the four are fair, and that their times to beat are the ones
  that it finds. test/plans.sh gives the built game the largest plans, and files that aren't plans.
- Gravity, and how early or late a jump can be pressed.
- That a soft wall can be got through, how fast, and only by pushing.
- That each of the four has a way out from every cell that you can stand on, at five key presses a
  second, with its doors left in every possible way. A second search, which only the tests have,
  starts from the middle of a cell, once the rings have settled and no door is due to swing shut.
  Other starts, such as mid-air, inside a wall or holding a door open, are only sampled, by random
  play. The same search finds no way out without the jelly, however the doors are left.
- That a due save is made at once, and a failed one tried again at the end. That saving and loading
  use the same file, and cope with games that save at once and with a failing disk. That a damaged
  file does get set aside, and that its bytes outlast a power cut at any step.
- That a best from an earlier version is still loaded, and its ghost runs as it did.
- The screens and keys, including that the ghost is drawn where you were at the same tick, and that
  you and the chosen school are always on the screen. Of that, only the arithmetic of the camera and
  of the menu's scrolling is proved. test/run.stet plays the built game to the gate, meets its
  ghost, and plays with a named pipe for a ghost file.

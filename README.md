# The Jelly Bell

A terminal game. Escape a school whose bell sends out rings that briefly turn walls and floors to
jelly. There are four schools, and your best escape from each runs beside you as a ghost.

    stet build && tmp/main

It looks best in a color terminal of at least 80 by 24.

## Playing

| Key | |
|-|-|
| ← → | Run. You keep going until you press ↓ or turn round. |
| ↓ | Stop. |
| Space or ↑ | Jump. |
| D | Open or shut a door within three cells, across open air. |
| R, P, Esc, Q | Restart, pause, go to the menu, quit. |

The bell strikes every 4 seconds, and whatever a ring reaches is jelly for 1.2 seconds.

- **Floors** go green. Jump off one, or land on it, and you go six cells up in place of two.
- **Walls** go pink. Run into one to squeeze through. If it sets first, you're put back.
- **Rings** carry you along while you're in the air. You can also outrun them.
- **Shut doors** hold the sound for 2 seconds. Walls and floors stop it, and grilles (`≡≡`) don't.

Ghosts are saved in `~/.local/state/jelly-bell/ghosts.json`, or in `$XDG_STATE_HOME/jelly-bell` if
that variable is set. Delete the file to start again. An edited file isn't checked against the
schools, so any ghost in it is believed. A ghosts.json that links outside its folder is refused.

If the file is damaged, the menu says so. Your next best escape sets it aside in the same folder, as
`ghosts.damaged-1.json` or under the lowest number that's free, and saves every best that the game
holds in a new one.

## What's proved

**Sound,** in any school, and whenever the doors are worked. src/sound.stet says what a route is.

- The bell strikes every 80 ticks. A solid cell is jelly if and only if some stroke's quickest route
  got to it in the last 24 ticks. So no ring is lost, early or late.
- A shut door holds the sound for 40 ticks, or until it's opened, and never stops it.
- Working a door changes that door and no other, and leaves the rings and you as they were.
- A door is worked only along your row, within three cells, with nothing but air between. If you're
  in open air and there's such a door, one is in reach. That it's the nearer of two is only tested.

**Moving**

- Walls, grilles, floors, shut doors and everything outside the school are solid. You're never
  inside anything hard, in a floor or outside the school. Unless you're being put back, you move at
  most a cell across and then a cell up or down in a tick, through nothing hard.
- A wall that hardens round you puts you back in the last open cell that you were in. The run goes
  on, and no door changes.
- In the air, a ring adds its own speed to yours, whichever way it's going, and of two rings it's the
  later stroke's. Diagonally that's rounded down, by a tenth. The proof leaves out a move that
  something solid blocks, or that takes you into a wall.
- A jump leaves jelly at the speed of a bounce, and hard ground at that of a plain jump. However you
  come down on something, jelly bounces you and anything else ends your fall. How high those speeds
  take you is only tested.

**The clock and the keys**

- Running, stopping, jumping and working a door each do their own job and no other, and the next
  tick moves you by them. A run lasts until you turn or stop, and a jump is used once.
- The clock waits for your first move. Only P pauses it, and only P or a move starts it again.
- A run is given up only by R or Esc, or by Enter once you're out. R starts the same level again,
  and Esc goes to the menu. Which key is which is only tested.

**Ghosts**

- Each tick of a run adds your position to its trail, and no key changes the trail, short of ending
  the run. When you reach the gate, that very trail becomes the level's ghost if and only if it's
  the level's first or quickest. If it is, a save becomes due. No other level's ghost changes.
- A new run's rival is its level's best. No key, tick or save drops a best or replaces it with a
  slower one, and no key or tick cancels a save that's due.
- A save writes, for each level, the quicker of the file's ghost and the game's, or the file's if
  they tie. Nothing else writes to a file. Loading gives the ghosts that the file holds, and doesn't
  read what it finds to be a pipe or a device.
- Only bytes that aren't ghosts are set aside. A save writes over them only after it has saved those
  very bytes as a new file, which replaces nothing. That file's name and folder are only tested.
- The proofs about the game as a whole assume that the four plans can be read, which is tested.

## What's only tested

- Reading a plan, and that a level's plan doesn't change unless its name does.
- Gravity, how early or late a jump can be pressed, and that reaching the gate is an escape.
- That a soft wall can be got through, how fast, and only by pushing.
- That each school has a way out from every cell that you can stand on, at five key presses a
  second, with its doors left in every possible way. That search starts from the middle of a cell,
  once the rings have settled. Other starts, such as mid-air or inside a wall, are only sampled, by
  random play. The same search finds no way out without the jelly, however the doors are left.
- That a due save is made at once, and a failed one tried again at the end. That saving and loading
  use the same file, and cope with games that save at once and with a failing disk. That a damaged
  file does get set aside, and that its bytes outlast a power cut at any step.
- The screens and keys, including that the ghost is drawn where you were at the same tick, and that
  you're always on the screen. Of that, only the camera's arithmetic is proved. test/run.stet plays
  the built game to the gate, meets its ghost, and plays with a named pipe for a ghost file.

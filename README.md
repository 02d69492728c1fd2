# The Jelly Bell

A terminal game. Escape a school whose bell sends out rings that briefly turn walls and floors to
jelly. There are four schools, and your best escape from each runs beside you as a ghost.

    stet build && tmp/main

It looks best in a color terminal of at least 80 by 24.

## Playing

| Key | |
|-|-|
| ← → | Run. You keep going until you press another arrow. |
| ↓ | Stop. |
| Space or ↑ | Jump. |
| D | Open or shut a door within three cells. |
| R, P, Esc, Q | Restart, pause, go to the menu, quit. |

The bell strikes every 4 seconds, and whatever a ring reaches is jelly for 1.2 seconds.

- **Floors** go green. Jump off one, or land on it, and you go six cells up in place of two.
- **Walls** go pink. Run into one to squeeze through. If it sets first, you're put back.
- **Rings** carry you along while you're in the air. You can also outrun them.
- **Shut doors** hold the sound for 2 seconds. Walls and floors stop it, and grilles (`≡≡`) don't.

Ghosts are saved in `~/.local/state/jelly-bell/ghosts.json`, or in `$XDG_STATE_HOME/jelly-bell` if
that variable is set. Delete the file to start again.

## What's proved

- A ring reaches each cell just when the first sound from a neighboring cell gets there. A shut
  door holds it for 40 ticks, or until it's opened. A ring keeps a cell soft for exactly 24 ticks.
  Striking the bell on time, moving every ring on and dropping only spent ones are only tested.
- You're never inside anything hard. Unless you're being put back, you move at most a cell across
  and a cell up or down in a tick, through nothing hard. Which tiles are solid is only tested.
- A wall that hardens round you puts you back in the last open cell that you were in, and changes
  no door.
- Each tick adds your position to the run's trail. An escape that's offered as a ghost is kept if
  and only if it's the level's first or quickest, and while the game runs, no best is dropped or
  replaced by a slower one. Offering the trail, and drawing it, are only tested.

## What's only tested

- Whole routes of sound, against a plain search, in random schools with doors that swing.
- Running, jumping, bouncing, squeezing and being carried.
- That each school has a way out from every cell that you can stand on, at five key presses a
  second and with its doors as they start. The same search finds no way out without the jelly.
- Saving, including games that save at once, a failing disk and a damaged file.
- The screens and keys. test/run.stet plays the built game to the gate, and then meets its ghost.

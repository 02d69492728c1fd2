# The Jelly Bell

The Jelly Bell is a game for the terminal. You're in a school, seen from the side, and you have to
get to its gate. The school's bell sends out rings of sound that briefly turn walls and floors to
jelly, so that you can squeeze through a wall or bounce off a floor. Four schools are built in, and
you can draw more. Each has a time to beat, and your best escape runs beside you as a ghost.

## Your first escape

Run these commands in this folder. They build the game, draw a small school, and start the game with
that school in its menu. It looks best in a color terminal of at least 80 by 24.

```sh
stet build
cat > tmp/shed.txt <<END
#B...#....
#..@.#...G
==========
END
tmp/main tmp/shed.txt
```

Press ↑ to choose "shed", Enter to open it, and → to run. You stop at the wall until the first ring
softens it, and then you squeeze through to the gate. The screen says "Out in 1.65s!".

Press R to race your ghost, or Esc to go back to the menu and try The Infants. To play just the
built-in schools, run `tmp/main` with no file.

## Playing

| Key | What it does |
|-|-|
| ← → | Run. You keep going until you press ↓ or turn round. |
| ↓ | Stop. |
| Space or ↑ | Jump. |
| D | Open or shut the nearest door within three cells, across open air. |
| R, P, Esc, Q | Restart, pause, go to the menu, or quit. |
| Enter | After an escape, go on to the next school, or to the menu after the last. |
| W | In the menu, watch the time to beat. R then begins a run of your own. |

The clock starts at your first move, and ticks 20 times a second. The bell strikes every 4 seconds,
and whatever a ring reaches is jelly for 1.2 seconds.

- **Floors** go green. Jump off one, or land on it, and you go six cells up in place of two.
- **Walls** go pink. Run into one to squeeze through. If it sets first, you're put back.
- **Rings** carry you along while you're in the air. You can also outrun them.
- **Shut doors** hold the sound for 2 seconds, or until you open them. Walls and floors stop it, and
  grilles (`≡≡`) let it through.
- **Doors are on springs.** Each time that you open one, it swings shut 3 seconds later by the run's
  clock. It waits while you're in its doorway, or in a wall that you went into from there. A door
  that starts open is propped until you shut it.

If two doors are equally near, D works the one that you face. You face the way of your last ← or →
in this run, and left before either.

A school's time to beat is the quickest escape that the game's own search found. The menu shows a ★
where your best equals or beats it.

Ghosts are saved in `~/.local/state/jelly-bell/ghosts.json`, or in `$XDG_STATE_HOME/jelly-bell` if
that variable is set. Delete the file to start again. Any ghost in it is believed, even if you edit
it, but the file can't be a link that leads out of its folder. If it's damaged, the menu says so.
Your next best escape then sets it aside as `ghosts.damaged-1.json`, or under the lowest number
that's free, and saves the game's bests in a new file.

## Drawing a school

A plan, such as the shed above, is a text file of up to 30 equal lines of up to 100 marks. Windows
line ends and empty last lines are fine. Everything beyond its edges is hard, and stays so.

| Mark | What it draws |
|-|-|
| `.` | Air. |
| `#` | A wall. Sound only softens the layer that it touches, so `##` needs a ring on each side. |
| `:` | A grille, which is a wall that lets the sound through. |
| `=` | A floor. |
| `D` `d` | A shut door, and an open one. Marks above one another are one door, and must agree. |
| `B` `@` | The bell and the start. A plan has one of each. |
| `G` | A gate. A plan has at least one. |

Sound gets between two solid cells that meet only at a corner, though you can't. So fill in the
corners of a sloping wall, a roof or a door frame, unless you want a ring to get through.

Give the game as many files as you like. Their schools come after the built-in ones, each titled
with its file's name. A best belongs to a plan's marks, whatever the file is called. Changing a mark
makes a new school with no ghost, and changing it back brings the old ghost back.

The game searches each plan before it starts. It refuses one if it finds no way out, or finds a dead
end, which is a place that you can get to and stand on, but not get out from. It also refuses one
that would take more than about ten seconds to search. If any file is refused, the game prints one
fault for each such file on standard error, a line to each, and exits with 2.

The search can't try everything, so it may miss a quicker escape, refuse a plan that you could get
out of, or accept one where you can get stuck. If you do, R starts again.

- It presses a key only on every fourth tick, and of positions that are much alike it tries one.
- It never works a door. A refusal for no way out or for a dead end says so, if the plan has one.
- It tries each place from the middle of its cell, once the sound has spread through the school, and
  is content with any landing on a place that leads out. It doesn't see being kept in the air for
  ever as a dead end.

## What's proved

`stet prove` shows that these rules hold in any school, whatever you do. They're about the game's
logic, and count time in ticks. The proofs assume that each school's plan can be read.

- **Sound.** A solid cell is jelly for just the 24 ticks after a stroke's quickest route reaches it.
  A shut door delays the sound, and never stops it.
- **Moving.** You're never inside anything hard, and never pass through it. A wall that sets round
  you puts you back in the last open cell that you were in. You're out on the first tick that you
  get into a gate.
- **Doors.** In open air, D works the nearest door in reach, and no other. A door never opens by
  itself. It swings shut 60 ticks after you last opened it, or as soon after that as you're clear.
- **The clock.** It waits for your first move, and only P pauses it. Running, stopping, jumping and
  working a door each do their own job and no other.
- **Watching.** What you watch is played by the keys of the time to beat. It changes no ghost, and
  calls for no save.
- **Ghosts.** A run records where you are at each tick, and that record becomes the school's ghost
  if it's the first escape there or the quickest. No key, tick or save drops a best or replaces it
  with a slower one. Two schools share a best only if their plans have the same marks.
- **Saving.** A save writes the quicker of the file's ghost and the game's for each school. Only a
  damaged file is set aside, and it's written over only once its bytes are saved as a new file.
- **Your own schools.** If a file is refused, the game exits without taking over the screen or
  saving. A file's time to beat is checked each time that it's loaded, by pressing its keys in a
  real run.

## What's only tested

`stet test --scripts` tries the rest on chosen and generated cases.

- Tests check what the screen shows, which key is which, and how fast the clock goes.
- They check gravity, the height and timing of a jump, and squeezing through a wall. A ring's push
  and a bounce are proved for a single step, with some exceptions, but a whole flight is not.
- They check how a plan is read, which fault is reported, and the search with its verdicts.
- They check that each built-in school needs the jelly, has a way out from every cell that you can
  stand on, and has a real time to beat.
- They check that a save is made when it's due, and that the next game starts with its ghosts. That
  includes games that save at once, a failing disk, a power cut, and ghosts from older versions.

# Reviews

## 2027-01-07, at c893401

One bug, which is in the gate. I found none in the springs or the ghost file.

### Bug: you can fall through a gate without getting out

Save this as drop.txt, open it, and press → and nothing else.

    @.B...G
    ===...G
    ======.
    ======.
    =======

- **Right answer:** I'm out in 0.65s. The only way into the shaft is through the gate, and README.md
  says that reaching the gate is an escape.
- **What it did:** I went from line 2, column 6 to line 3, column 7, and fell to the bottom of the
  shaft with the clock still running.

It also makes the game refuse a fair plan, such as this one.

    B@..G
    ====.
    ====.
    ====.

- **Right answer:** it's accepted. Nobody can get to the shaft without reaching the gate first, and
  places that can't be got to don't matter.
- **What it did:** it exited with 2, and said "line 4, column 5: a dead end: you can get here, and
  the search found no way out again". So did a gate three cells high, at the end of a ledge over a
  deep drop. With the top of the shaft drawn as `G` or `=`, the plan above is accepted.

### For the owner to decide

README.md or NOTES.md allows each of these. I saw each in the built game.

1. **A spring can shut you in for good, in a school that's called fair.** In the plan below, press D
   and →. You drop into the hole, and at 3.00s the door shuts over your head. It can't be worked or
   squeezed through from below, so only R helps, and nothing says so. The search never works a
   door, so it misses this, and any other dead end that you get into by opening one.

       B.G.@D
       =====.
       ======

2. **A door stays open for as long as you stand in it,** where the ticket says 3 seconds. In the
   porch, it was still open at 5.20s and had let the second ring through. This is the open question
   in NOTES.md.
3. **A school that needs a door opened is refused,** as having no way out. An example is `B.@.DD.G`
   over a floor. The message doesn't say that doors weren't tried.
4. **A time to beat can be far from the quickest.** It's 4.65s for the plan below, which can be done
   in 1.45s with one key every 4 ticks and no door. That was the only one of 1,403 that was over a
   second out.

       ...@.
       .....
       .....
       ..#..
       .=#==
       .B#..
       ..#G.
       ..===
       =====

### What I tried

- **The built game, in a terminal:** the porch with a pause, R, a held door, watching and a new
  best. Held keys, and resizing from 1 by 1 to 300 by 90.
- **Ghosts:** two games in one school, one plan given twice, a file cut short during a game, links
  to the file and its folders, and odd or missing HOME and XDG_STATE_HOME. Every best was saved, or
  the game said that it couldn't be.
- **Plan files:** empty, ragged, UTF-16, odd line ends and odd names, and the ghost file as a plan.
  Ten of 100 columns, with mazes and walls of doors, each had a verdict within 8 seconds.
- **Springs:** ten runs of random keys in each of 2,663 small random plans, against a separate count
  for each door. The doors always agreed, and nobody was left in anything hard or put back wrongly.
- **Verdicts:** a search that merges no pupils finished on 1,509 of those plans, and agreed on all.
  One with a key at every tick finished on 212 refused plans, and agreed too. Neither found a pupil
  kept in the air for ever. Both use the game's physics, so they share the bug above.

## 2027-01-07, a second review, at 05bbb23

The gate bug above is still there, and it's wider than was known: it happens in all four schools.
I found one small new bug, in a message. I saw both in the built game.

### Bug: you can also rise through a gate without getting out, in each of the four

In The Infants, press → to start, Space at 4.40s, Space at 7.00s, ← at 7.40s and → at 8.00s.

- **Right answer:** I'm out in 8.20s. On that tick I move across into the top cell of the gate, and
  reaching the gate is an escape.
- **What it did:** I was beside the gate's top cell at 8.15s, and above it at 8.20s, with the clock
  still running. I was out only when I fell back in, at 9.30s, and that was my time.

README.md names only a gate with air below it. Air above it is enough too, and each of the four has
that. Here are keys for the other three, where ↑ is a jump.

| School | Keys, and the clock in seconds | Right | It gave |
|-|-|-|-|
| The Gym | ← 0, → 4.8, ↑ 6.6, ↑ 9.0, ↑ 10.6, ↓ 12.2, → 12.6 | 12.75s | 13.85s |
| The Long Corridor | → 0, ↑ 9.6, ↑ 17.8, ↓ 20.8, ↑ 21.6, → 21.8 | 21.85s | 22.95s |
| Big School | → 0, ↑ 3.0, ↑ 7.8, ↓ 15.0, ↑ 17.0, → 17.2 | 17.25s | 18.35s |

### Bug: with two games open, a slower escape is called a new best

In porch.txt, from TICKET.md, get out in 1.75s with → alone. Open a second game on the same file,
and leave it in the menu. In the first, press R, then D and → together, get out in 0.85s, and quit.
Now in the second, start the porch, press D, and press → at 0.20s.

- **Right answer:** "Out in 1.05s, 0.20s off your best", or at least no word of a new best, since
  this escape isn't kept.
- **What it did:** it said "Out in 1.05s, a new best by 0.70s!", while the top line of the same
  screen said "best 0.85s". The file rightly kept 0.85s, so nothing is lost.

### For the owner to decide

1. **Sound gets between two solid cells that meet only at a corner,** though the pupil can't.
   README.md says that walls stop it and shut doors hold it, and nothing mentions corners. Below,
   the last floor goes soft at 2.20s, with the door shut or with `#` in its place. Move the top `#`
   one column right, and it's 4.00s with the door, and the wall stops the ring. So a sloping wall or
   a roof without its corners leaks, which could surprise whoever draws one.

       B..#......
       ..@.D....G
       ==========

2. **Midway between two doors, D always works the left one,** whichever way you were going. Below,
   open the first door and stop between the two. D shuts and opens the one behind you, and there's
   nowhere on this side from which to open the one ahead. No rule says how a tie goes.

       B.#.#..
       .@D.D.G
       =======

3. **On a narrow screen, a run's times are cut before the bell's meter is dropped.** They're whole
   at 50 columns. At 44 the top line reads `bell ██░░░░…   time   0.…   best   0.…`.

### What I tried

- **Verdicts, against physics and sound written again in another language:** 984 random plans, of
  ledges, pits and one-cell shafts, up to 22 by 13. A search that merges no pupils agreed on all.
  One with a key at every tick finished on 963, and agreed too. Of those, 681 were accepted plans,
  which the last review didn't try this way, and none hid a dead end. Neither search works a door,
  and both copy the gate bug.
- **Large, ordinary plans:** the four mirrored, under a taller sky, and with their doors all open or
  all shut. Platforms and storeys up to 100 by 30. Each was accepted within 2 seconds.
- **Long runs:** with a faster clock in a scratch copy, 52 minutes in the porch didn't slow the
  game, and the ghost was saved. In the real game, a ghost of 5 million ticks loaded and ran well.
- **The terminal:** the clock's real speed, Ctrl-Z and `fg`, a stopped process, closing the terminal
  just after an escape, other terminals' codes for keys, a paste, and plain TERM and LANG settings.
- **Files:** ghost files with a repeated school, deep nesting, huge numbers or a byte-order mark,
  and a save that hits a limit on file size. Each was read, set aside or left whole, as it should
  be. Titles with quotes, wide characters and bytes that aren't UTF-8.

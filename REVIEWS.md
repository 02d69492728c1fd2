# Reviews

## 2027-01-07, at c893401

One bug, which is in the gate. I found none in the springs or the ghost file.

### Bug: you can fall through a gate without getting out

Save this as drop.txt, open it, and press → and nothing else.

    @.B...G
    ===...G
    ======.
    ======.
    =======

- **Right answer:** I'm out in 0.65s. The only way into the shaft is through the gate, and README.md
  says that reaching the gate is an escape.
- **What it did:** I went from line 2, column 6 to line 3, column 7, and fell to the bottom of the
  shaft with the clock still running.

It also makes the game refuse a fair plan, such as this one.

    B@..G
    ====.
    ====.
    ====.

- **Right answer:** it's accepted. Nobody can get to the shaft without reaching the gate first, and
  places that can't be got to don't matter.
- **What it did:** it exited with 2, and said "line 4, column 5: a dead end: you can get here, and
  the search found no way out again". So did a gate three cells high, at the end of a ledge over a
  deep drop. With the top of the shaft drawn as `G` or `=`, the plan above is accepted.

### For the owner to decide

README.md or NOTES.md allows each of these. I saw each in the built game.

1. **A spring can shut you in for good, in a school that's called fair.** In the plan below, press D
   and →. You drop into the hole, and at 3.00s the door shuts over your head. It can't be worked or
   squeezed through from below, so only R helps, and nothing says so. The search never works a
   door, so it misses this, and any other dead end that you get into by opening one.

       B.G.@D
       =====.
       ======

2. **A door stays open for as long as you stand in it,** where the ticket says 3 seconds. In the
   porch, it was still open at 5.20s and had let the second ring through. This is the open question
   in NOTES.md.
3. **A school that needs a door opened is refused,** as having no way out. An example is `B.@.DD.G`
   over a floor. The message doesn't say that doors weren't tried.
4. **A time to beat can be far from the quickest.** It's 4.65s for the plan below, which can be done
   in 1.45s with one key every 4 ticks and no door. That was the only one of 1,403 that was over a
   second out.

       ...@.
       .....
       .....
       ..#..
       .=#==
       .B#..
       ..#G.
       ..===
       =====

### What I tried

- **The built game, in a terminal:** the porch with a pause, R, a held door, watching and a new
  best. Held keys, and resizing from 1 by 1 to 300 by 90.
- **Ghosts:** two games in one school, one plan given twice, a file cut short during a game, links
  to the file and its folders, and odd or missing HOME and XDG_STATE_HOME. Every best was saved, or
  the game said that it couldn't be.
- **Plan files:** empty, ragged, UTF-16, odd line ends and odd names, and the ghost file as a plan.
  Ten of 100 columns, with mazes and walls of doors, each had a verdict within 8 seconds.
- **Springs:** ten runs of random keys in each of 2,663 small random plans, against a separate count
  for each door. The doors always agreed, and nobody was left in anything hard or put back wrongly.
- **Verdicts:** a search that merges no pupils finished on 1,509 of those plans, and agreed on all.
  One with a key at every tick finished on 212 refused plans, and agreed too. Neither found a pupil
  kept in the air for ever. Both use the game's physics, so they share the bug above.

# Reviews

## 2027-01-07, of 2bc27a0
No bug found.

### What I tried
- **Runs:** the autopilot lost no bone in 3,000 layouts of each act. In 15,000 runs with random keys,
  no bone got through a flat or sank into the boards, and drawing in clear of the flats always
  gathered the bones. All 1,024 sets of lost bones reach a dance, and so does a run that's left for
  three hours with the strings wide.
- **Beginning again:** 30 sessions of mixed keys, with about 1,000 restarts, some doubled, as a
  capital or in a pause. Each kept the act and "Takings". Keys and time did nothing in a window that
  was too small. A better try after "The End" added just the difference, from 500 to 552.
- **The built game on a terminal:** a run and a dance by the clock, a held key, Ctrl-Z and `fg`, a
  window shrunk to 1 by 1 and back, `NO_COLOR`, and closing the terminal during play.

### For the owner to decide
None of these breaks a written rule, but each can cost a player something.
1. **`r` after a cheer takes back the pass.** The coins stay, but the act has to meet its target
   again before the show goes on, and there's no way back to the card. The ticket says both that `r`
   works "whenever I like" and that it "costs me nothing else". NOTES.md has the rule, but its open
   question asks only about the pay. Should an act that has been passed stay passed?
2. **A bone can be lost out of sight, past the left edge.** With `Game.new(7)`, press Space, ← and
   Enter, and then nothing. At tick 1,314 the boards say "The scenery snags the left shin!", though
   neither that flat nor the shin is on the screen. It can happen from the puppet's mark too, in
   act 4. In 10,000 runs with random keys, the flat had wholly left the stage in about 1 snag in 20,
   and the hook in about 1 theft in 200. Should scenery that has left the stage still take bones?
3. **One stray key ends a show, and nothing is saved.** `q` is next to `w` and `a`, and quits without
   asking. Enter skips the last dance, and a second Enter clears "The End" and the takings, so a
   double press loses the final score before it can be read.

### What's called proved
I made two slips in a copy, and all 119 claims were still proved: a tick that marks a cue as missed
before any arrow, and an act 5 whose dance never starts. The program has neither, but README.md
could be read as ruling them out by proof. It now says that those parts are only tested.

# Reviews

## 2027-01-07, of 2bc27a0
No bug found.

### What I tried
- **Runs:** the autopilot lost no bone in 3,000 layouts of each act. In 15,000 runs with random keys,
  no bone got through a flat or sank into the boards, and drawing in clear of the flats always
  gathered the bones. All 1,024 sets of lost bones reach a dance, and so does a run that's left for
  three hours with the strings wide.
- **Beginning again:** 30 sessions of mixed keys, with about 1,000 restarts, some doubled, as a
  capital or in a pause. Each kept the act and "Takings". Keys and time did nothing in a window that
  was too small. A better try after "The End" added just the difference, from 500 to 552.
- **The built game on a terminal:** a run and a dance by the clock, a held key, Ctrl-Z and `fg`, a
  window shrunk to 1 by 1 and back, `NO_COLOR`, and closing the terminal during play.

### For the owner to decide
None of these breaks a written rule, but each can cost a player something.
1. **`r` after a cheer takes back the pass.** The coins stay, but the act has to meet its target
   again before the show goes on, and there's no way back to the card. The ticket says both that `r`
   works "whenever I like" and that it "costs me nothing else". NOTES.md has the rule, but its open
   question asks only about the pay. Should an act that has been passed stay passed?
2. **A bone can be lost out of sight, past the left edge.** With `Game.new(7)`, press Space, ← and
   Enter, and then nothing. At tick 1,314 the boards say "The scenery snags the left shin!", though
   neither that flat nor the shin is on the screen. It can happen from the puppet's mark too, in
   act 4. In 10,000 runs with random keys, the flat had wholly left the stage in about 1 snag in 20,
   and the hook in about 1 theft in 200. Should scenery that has left the stage still take bones?
3. **One stray key ends a show, and nothing is saved.** `q` is next to `w` and `a`, and quits without
   asking. Enter skips the last dance, and a second Enter clears "The End" and the takings, so a
   double press loses the final score before it can be read.

### What's called proved
I made two slips in a copy, and all 119 claims were still proved: a tick that marks a cue as missed
before any arrow, and an act 5 whose dance never starts. The program has neither, but README.md
could be read as ruling them out by proof. It now says that those parts are only tested.

## 2027-01-07, a second review, of 51c7c26
No bug found.

### What I tried
- **What's seen against what happens:** in 1,500 runs with random keys, every crash, and every snag
  on a flat that was still in sight, came within two pixels of the flat as it's drawn. No bone hung
  on two ribbons in sight, or on one after it was won back. About 4,000 bones were won back, and 24
  were grazed and missed, by an overlap of three pixels at most. No lost bone was left on the stage
  for a dance.
- **The figures on the screen:** in 300 random dances, "Dance", "Coins", "Takings" and the verdict
  agreed with the pay.
- **One key alone:** in 2,000 runs that repeat just Space or one arrow, at four rates, none passed
  an act, and each reached its dance.
- **Odd keys, in the built game:** function keys and keypad codes that end in a letter of play, Alt
  with `q`, a paste, a terminal's replies, a mouse report, bytes that aren't UTF-8, Ctrl-S and
  Ctrl-D. None quit the show or moved the puppet. The keypad's Enter and the arrows' other codes work.
- **Odd terminals:** five other values of `TERM`, no terminal, and four signals, each of which put
  the terminal back. Act 1 takes its usual 45 seconds in a window of 400 by 120, and in a flood of
  keys. After SIGSTOP it goes on from where it was.

### For the owner to decide
1. **A ribbon can pass through the skull and give nothing back.** With `Game.new(1)`, press Enter and
   then nothing. At tick 606 the pelvis's green ribbon runs through the middle of the skull, and the
   pelvis stays lost. README.md says that only a ribbon's end counts, and that looks deliberate. But
   rule 9 in NOTES.md says "A connected bone that touches a ribbon wins back the bone on it". Should
   the rule say "a ribbon's end", or should the whole ribbon count?
2. **The show plays on while the terminal is frozen.** I stopped reading its output for eight
   seconds in a run, as a stalled remote login would, and the run ended just 0.6 seconds late. So
   scenery goes by unseen. Should it pause? A run also writes about 200 kB a second. At 50 kB a
   second, act 1's run hadn't ended after 100 seconds.
3. **A delayed ← steers right.** If its first byte comes 60 ms or more before the rest, as it might
   on a poor link, its last byte is read as the key `D`. At 40 ms it steers left.
4. **In 16 colors, the header's gold is the same as its ivory.** With `TERM=xterm`, "Dance 35" and
   "Dance 17" against "Target 25" are both bright yellow, and "Dance 2" is bright red on red. The
   figures are right, and README.md says only that the game "looks best in 256 colors".

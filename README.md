# Bones on Strings

Bones on Strings is a game for the terminal. You work a skeleton marionette on a stage, where
scenery rolls toward it from the right. The skeleton is too large for most of the gaps, so you pull
its strings wide to scatter the bones, steer them through, and draw the strings in to join them
again. Then it has to dance for coins with whichever bones made it past.

## Build it and try it
You need Stet, and a terminal of at least 80 by 24 that shows Unicode. Run these commands in this
folder:

    stet build
    tmp/main

The skeleton stands on the left. The card on the right is the *playbill*, which opens each of the
show's five acts. It says "Act 1: The Churchyard" and "Earn 25 coins to go on." The wooden strip
under the skeleton's feet is called the *boards*, and messages appear there. Now try these keys:

1. Press Space. The bones scatter, and the last line begins "Space draw in".
2. Press Space again, and they snap together.
3. Press Enter. The playbill goes, and the scenery starts to roll.
4. Press `p` to pause. The boards say "Intermission. The audience will wait."
5. Press `r` to begin the act again. The playbill comes back.
6. Press `q`. The boards say "Press q again to quit.", and a second `q` does so.

## How to play
Each go at an act is a *try*, and has four parts. On the playbill, the scenery stands still and you
can practice. In the *run*, you get past the scenery. The *dance* starts when that has all gone by
and you've drawn the strings in. Last comes the *verdict*, a card that says whether you've earned
the act's *target*. If you have, the act is *passed*, and its coins go into your *takings*, which
are your score. If you haven't, the try is a *flop*, which pays nothing, and you can try as often as
you like. The last act's verdict says "The End" once that act is passed. Nothing is saved when you
quit.

### The keys
| Key | With the strings drawn in | With the strings wide |
|-|-|-|
| Space | Scatter the bones | Draw them in |
| ← → (or `a` `d`, `h` `l`) | Walk | Steer |
| ↑ (or `w`, `k`) | Jump, and press again in midair to flap | Raise the bones |
| ↓ (or `s`, `j`) | | Lower them |

| Key | What it does |
|-|-|
| Enter | It begins a run, skips a dance, ends a pause or goes on from a verdict. It's ignored for the first two seconds of "The End", so that you can read your score, and after that it starts a new show. |
| `p` | It pauses a run or a dance, or ends the pause. |
| `r` | It begins the act again, at any time. |
| `q` | It asks whether to quit, and pauses a run or a dance. A second `q` quits. Any other key in these two tables takes the question down, and does its usual job. |

Capital letters work too. Ctrl-C quits at once.

### The run
Each bone is in one of three states. It's *attached*, and white, if it's joined to the skull through
its neighbors. It *dangles*, and is blue, if it hangs loose on its own string. It's *snagged*, and
red, if you've lost it. A bone can rejoin only its own neighbor, so a hand whose arm is gone dangles
with nothing to rejoin, and turns gray.

- **Scatter for the gaps.** A *flat* is a wall of scenery with a gap in it. If a joined skeleton
  runs into one, that's a *crash*, which throws the strings wide and loses the bone that hit.
  Dangling bones that miss the gap snag on the flat, unless you steer to it quickly. A gravestone is
  a low flat, which you can jump.
- **Steer around the red hooks, or draw in.** A hook steals only a dangling bone. A flat or a hook
  that has left the stage takes nothing.
- **Win bones back.** A lost bone comes round again, in green, at the end of a hanging thread called
  a *ribbon*. Touch the green bone with the skull or another attached bone. Touching the thread does
  nothing.

### The dance
The skeleton dances each move that it has the bones for, and each move pays its price. A whole
skeleton's moves come to 100 coins. Your bones also decide how you can jump. The line under the
boards shows the jumps and moves that you have left.

| Bones that must be attached | Jump | Dance move, and its price |
|-|-|-|
| The skull | | Nod 2 |
| The ribcage | | Rattle 5 |
| The pelvis | Bounce | Sway 8 |
| Both upper arms | | Shrug 5 |
| A hand | | Wave 10 |
| Both hands | Flap, even in midair | Jazz hands 15 |
| Both thighs | | Knock 10 |
| A shin | Hop | Kick 10 |
| Both shins | Leap | Can-can 15 |
| Every bone | | Macabre 20 |

You can earn up to 52 more coins in *tips*. The puppet goes back to its *mark*, the place where it
first stood, and a patch of the boards lights up under it. After a wait of two seconds, the
*count-in*, the moves begin. Each lasts two *beats* of 0.6 seconds, and in each beat an arrow called
a *cue* slides through the light. The cues are new at each try, and act 1 has only ← and →. The
light is 12, 10, 8, 8 and 6 columns wide in acts 1 to 5.

- **Press each cue's arrow, or its letter, while it's in the light.** That's a hit, ✓. Only your
  first arrow in a beat counts, so mashing is no use. A wrong or badly timed one is a miss, ✗, and
  makes the puppet stumble, which costs no bone. A cue that leaves the light unanswered is a miss
  too.
- **Hit both of a move's cues for a tip** of half its price, rounded up. The *tally*, the card that
  lists the moves, shows it as "10 +5". The move pays its price whether you hit or miss.
- **Tips count toward the target,** and go into the takings with the rest. If you skip the dance,
  you keep the tips that you've earned, and the other moves pay just their price.
- **Watch the *header*,** which is the top line. "Dance" is the price of your moves, with the tips
  so far. It's white if that meets the target, yellow if the tips that you could still earn would
  get it there, and red otherwise.

### Trying again
`r` brings back the act's playbill, with a whole skeleton, no tips, and new heights for the gaps and
hooks. The run or dance that you give up pays nothing, but you keep your takings. If you play an act
again after you've passed it, only your best try is paid. The act stays passed, so Enter goes on
even from a flop.

## Terminals and slow links
The game looks best in 256 colors. It can also be played in 16, or in none if you set `NO_COLOR=1`.
If the window is too small, the show stands still and only `q` and Ctrl-C work. Both then quit at
once.

The show doesn't wait for a frozen terminal, and it slows down on a link that can't carry its
output. That's about 250 kB a second at 80 by 24, and a very large window needs more.

A terminal sends an arrow as several bytes, such as Esc, `[` and `D`. If a poor link delivers them
more than about 50 ms apart, that arrow does nothing. The letter that comes next after Esc and `[`,
or Esc and `O`, is never taken for a key of the game, however late it is.

## What's proved
`stet prove` shows that these rules hold however the game is played. They hold after every key and
every *tick*, which is the game's step of a thirtieth of a second. The name of a key stands here for
the job that it does in the game.

**Bones**
- Each bone is attached, dangling or snagged, and every attached bone has an unbroken chain to the
  skull. A bone rejoins only if it dangles and its own neighbor is attached.
- Only a crash, a flat or a hook costs a bone. None is lost on the playbill or in a dance, and none
  to a flat or a hook that has left the stage.
- Only the skull is attached while the strings are wide. A joint parts only when they go wide, by
  Space or a crash, and a crash itself snags one bone at most.
- A hook steals one bone at most, which it touches and which was already dangling before that tick.
- Within a try, a snagged bone comes back only from the end of a ribbon. It does so whenever an
  attached bone touches it there as the scenery rolls, however it was lost.
- A jump from the boards is the first of Leap, Hop, Bounce and Flap that you have the bones for. A
  jump in midair is always a Flap, and needs both hands.

**The dance**
- The dance never starts before the scenery has rolled the act's full distance, with the strings
  wide, or while a bone that could rejoin is left out. Unless you give it up by `r`, a run ends only
  in a dance, and there's no verdict without one.
- Its moves and their prices follow the table above. Without tips, a dance earns the sum of those
  prices, and only a whole skeleton's comes to 100.
- An arrow hits a cue just if it's the right one, the cue is in the light and still unanswered, and
  the dance isn't paused. No arrow after the first in a beat can hit.
- A move is tipped half its price, rounded up, just when you have its bones and hit both its cues,
  and only once. Every dance starts with no tips, and none is taken back before the next try.
- A dance never earns less than skipping all of it. With the same cues hit, fewer attached bones
  never earn more.
- No pose of a dance, a stumble or a verdict puts an attached or dangling bone below the boards.

**The show**
- If a try's prices and tips meet the act's target, both go into the takings. Any other try pays
  nothing. Each act is paid once, for its best try.
- `r` keeps you in the same act, and neither adds a coin to the takings nor takes one away. Nothing
  lowers the takings until a new show starts, and none starts until "The End" has been up for two
  seconds.
- An act that has been passed stays passed. Enter goes on from its verdict, even after a later flop,
  and never goes on from an act that hasn't been passed.
- Every new try, by Enter or by `r`, begins on the playbill with a whole skeleton and the strings
  drawn in. No pause, tip, crash, stumble or news of a bone is left from the last one.
- Only a run or a dance can be paused, and nothing on the stage or in the dance changes until it
  goes on or you press `r`. The Enter that ends a pause doesn't skip.
- Asking whether to quit pauses a run or a dance, and changes nothing else. Time doesn't take the
  question down, and anything else that you do in the game does.

## What's only tested
The proofs don't cover the keyboard or the screen. Apart from the poses above, they don't cover
where things are either. They take the game's word for whether a bone touches a flat, a hook or a
ribbon, how long it has been pressed on a flat, whether it's near enough to rejoin, and whether the
puppet is standing. `stet test --scripts` checks those things and the ones below, on chosen and
random cases.

- **Movement.** Tests cover steering, swinging, the heights of jumps, swaying gaps, bobbing hooks
  and the times for a snag and a crash. They check that hooks do steal, that lost bones are hung on
  ribbons, and that drawing in gathers the bones within a second if no flat is in the way.
- **Fair runs.** Random play checks that no bone gets through a flat except by its gap, that none
  sinks into the boards from the playbill to the verdict, and that hooks wait after a crash. It also
  checks that whatever takes a bone is on the screen, and that a bone returns from behind a flat
  that has left the stage.
- **The acts.** Tests check each act's scenery, that it rolls, and that each try has new heights. An
  autopilot that presses five keys a second plays 20 layouts of each act, and some random ones,
  without losing a bone. It isn't proved that every layout can be played that way.
- **The dance.** Tests check that it does start, that each try has new cues, and that a cue stays
  unanswered until you press an arrow or it leaves the light. They cover the count-in, the pace,
  which arrows the cues are, the stumbles and the tips that could still be earned. Dances with
  random keys are compared with a plain model of the rules.
- **The keys.** Tests check which key does which job, that it takes a second `q` to quit, that `r`
  puts the puppet on its mark, and what happens in a window that's too small. Every capital is
  compared with its small letter in each part of a try. Random keys check that an arrow that comes
  in parts does nothing.
- **The screen.** Tests check that flats, hooks, bones, cues and the light are drawn where they are,
  and that a flat or a hook has left the stage just when none of it is drawn. They cover the bones'
  colors, the header and its color, the cards, the line of jumps and moves, and that each act has
  its own backdrop and a snagged bone has no string. Random play checks that no card hides an
  attached or dangling bone, and that a pause changes no cell of the stage. The screen is also read
  back in 16 colors and in none.

Nothing checks how the backdrops, the textures and the strings look. Indexes and arithmetic are
checked as the game runs, where they aren't proved.

# Bones on Strings

A terminal game. A skeleton marionette scatters to slip through rolling scenery, and then has to
dance with whichever bones made it past.

    stet build
    tmp/main

It needs a terminal of at least 80 by 24, with Unicode, and looks best in 256 colors. The show
doesn't wait for a frozen terminal, and slows down on a link that can't carry about 250 kB a second.

| Key | Strings drawn in | Strings wide |
|-|-|-|
| Space | Scatter the bones | Draw them in |
| ← → (or `a` `d`, `h` `l`) | Walk | Steer |
| ↑ (or `w`, `k`) | Jump, and again to flap | Raise the bones |
| ↓ (or `s`, `j`) | | Lower them |

In a dance, the arrows and their letters answer the cues. Enter begins an act, skips a dance or goes
on, `p` pauses a run or a dance, and `r` begins the act again. Capitals work too.

`q` asks whether to quit, and pauses a run or a dance. A second `q` quits, and any other key of play
takes the question down and does its usual job. Ctrl-C quits at once, and so does `q` in a window
that's too small. Enter does nothing for the first two seconds of "The End".

On a poor link, an arrow's bytes can come in parts. If they're more than about 50 ms apart, that
arrow does nothing. The letter that comes next after Esc and `[`, or Esc and `O`, is never a letter
of play, however late it is.

## How to play
- **Scatter for gaps.** A joined skeleton that runs into the scenery loses the bone that hit. Loose
  bones that miss a gap snag, unless you steer to it quickly.
- **Steer around the red hooks, or draw in.** They steal only loose bones. A flat or a hook that has
  left the stage takes nothing.
- **Keep the chain.** Bones are white if they're attached, blue if they dangle and red if they're
  snagged. A gray one dangles with nothing to rejoin, like a hand whose arm is gone.
- **Win bones back.** Lost ones come round again in green. Touch one with the skull or a joined bone.
  Only the green bone counts, and not the thread that it hangs by.
- **Dance.** Each of the five acts pays for the moves that you can still do, up to 100 coins and 52
  more in tips. Earn the act's target to keep the coins and go on. The line under the stage shows
  the jumps and moves that you have left.
- **Try again.** At any time, `r` brings back the act's playbill, with a whole skeleton and new
  heights and cues. The run or dance that you give up pays nothing, but you keep your takings. If you
  play an act again after it has been paid, only your best try counts. The act stays passed, so
  Enter goes on even from a flop.

| Needs, connected to the skull | Jump | Dance moves, and their coins |
|-|-|-|
| Nothing more | | Nod 2 |
| The ribcage | | Rattle 5 |
| The pelvis | Bounce | Sway 8 |
| Both upper arms | | Shrug 5 |
| A hand | | Wave 10 |
| Both hands | Flap, even in midair | Jazz hands 15 |
| Both thighs | | Knock 10 |
| A shin | Hop | Kick 10 |
| Both shins | Leap | Can-can 15 |
| Every bone | | Macabre 20 |

## Cues and tips
After a count-in of two seconds, arrows slide along the boards through a light under the puppet's
mark. These are the cues. Each move that you have the bones for has two, one in each beat of 0.6
seconds. They're new at each try, and act 1 has only ← and →. The light is 12, 10, 8, 8 and 6
columns wide in acts 1 to 5.

- **Press each arrow in the light.** Only your first arrow in a beat counts, so mashing is no use.
  The right one in the light is a hit, ✓. Any other is a miss, ✗, and makes the puppet stumble,
  which costs no bone. A cue that leaves the light unanswered is a miss too.
- **Hit both of a move's cues for a tip** of half its price, rounded up. The tally shows it as
  "10 +5". The move pays its price whether you hit or miss.
- **Tips count toward the target,** and go into the takings with the pay. A flop keeps neither, and
  every try starts with no tips. If you skip, you keep the tips that you've earned, and the other
  moves pay just their price.
- **Watch the header.** "Dance" is the price of your moves, with the tips so far. It's white if that
  meets the target, yellow if the tips that you could still earn would get it there, and red
  otherwise.

## What's proved
These hold after every tick and every key, however the game is played. A tick is a thirtieth of a
second, and a try is one go at an act, from its opening card, the playbill, to its verdict.

**Bones**
- Each bone is attached, dangling or snagged, and every attached bone has an unbroken chain to the
  skull. A bone rejoins only if it dangles and its own neighbor is connected.
- Only a crash, a flat (a wall of scenery) or a hook costs a bone. None is lost on the playbill or in
  a dance, and none to a flat or a hook that has left the stage. That a piece has left just when none
  of it is drawn is only tested.
- Only the skull is attached while the strings are wide. A joint parts only when they go wide, by
  Space or a crash, and a crash itself snags one bone at most.
- A hook steals just one bone, which it touches and which was already dangling before that tick. It
  never takes a joined one.
- Within a try, a snagged bone comes back only from the end of a ribbon, where it hangs in green. It
  does so whenever a connected bone touches it there during a run, however it was lost.
- Your jump from the boards is the highest that the table above allows. A jump in midair is always a
  flap, and needs both hands.

**The dance**
- The dance never starts before the scenery has rolled the act's full distance, with the strings
  wide, or while a bone that could rejoin is left out. Unless you give it up by `r`, a run ends only
  in a dance, and there's no verdict without one. That the dance does start is only tested.
- Its moves and their prices follow the table above. An act's pay is the sum of those prices, and
  only a whole skeleton's comes to 100.
- An arrow hits a cue just if it's the right one, the cue is in the light and still unanswered, and
  the dance isn't paused. No arrow after the first in a beat can hit. That a cue stays unanswered
  until you press an arrow or it leaves the light is only tested.
- A move is tipped half its price, rounded up, just when you have its bones and hit both its cues,
  and only once. Every dance starts with no tips, and none is taken back before the next try.
- A dance never earns less than skipping all of it. With the same cues hit, fewer connected bones
  never earn more.
- No pose of a dance, a stumble or a verdict puts an attached or dangling bone below the boards.

**The show**
- If a try's pay and tips meet the act's target, both go into the takings. Any other try pays
  nothing. Each act is paid once, for its best try.
- `r` keeps you in the same act, and neither adds a coin to the takings nor takes one away. Nothing
  lowers the takings until a new show starts, and none starts until the last verdict has been up for
  two seconds.
- An act that has been passed stays passed. Enter goes on from its verdict, even after a later flop,
  and never goes on from an act that hasn't been passed.
- Every new try, by Enter or by `r`, begins on the playbill with a whole skeleton and the strings
  drawn in, and with no pause, tips, news, crash or stumble.
- Only a run or a dance can be paused, and nothing on the stage or in the dance changes until it goes
  on or you press `r`. The Enter that ends a pause doesn't skip.
- Asking whether to quit pauses a run or a dance, and changes nothing else. Time doesn't take the
  question down, and anything else that you do in the game does. That it takes a second `q` to quit
  is only tested.

**Where the proofs stop**
- They don't cover the keyboard or the screen, such as where a cue, the light or a bone is drawn.
- Apart from the poses above, they don't cover where things are. They take the game's word for
  whether a bone touches a flat, a hook or a ribbon, how long it has been pressed on a flat, whether
  it's near enough to rejoin, and whether the puppet is standing.
- It's only tested that bones do rejoin when you draw the strings in, that hooks do steal, and that
  lost bones are hung on ribbons.

## What's only tested
- **Movement:** steering, swinging, the heights of jumps, swaying gaps and bobbing hooks, what
  touches what, the times for a snag and a crash, ribbons, and that drawing in gathers the bones
  within a second if no flat is in the way. Random play checks that no bone gets through a flat
  except by its gap, that none sinks into the boards from the playbill to the verdict, that hooks
  wait after a crash, that whatever takes a bone is on the screen, and that a bone returns from
  behind a flat that has left the stage.
- **The acts:** their pieces, and that each try has new heights. An autopilot that presses five keys
  a second plays 20 layouts of each act, and some generated ones, without losing a bone. It isn't
  proved that every layout can be played that way.
- **The dance:** its count-in and pace, which arrows the cues are and that each try has new ones, when
  and how the puppet stumbles, and the tips that could still be earned, which color the header.
  Dances with random keys are compared with a plain model of the rules.
- **Beginning again:** that `r` is the key, that it does nothing in a window that's too small, and
  that it puts the puppet on its mark with new heights and cues. Random shows with restarts check
  the takings against the sum of each act's best try.
- **The keys and the screen:** that flats, hooks and bones are drawn where they are, the bones'
  colors, the jumps and moves under the stage, the header, the cards, each act's backdrop and that
  a snagged bone has no string. Random play checks that no card hides an attached or dangling bone,
  and that a pause changes no cell of the stage. Every capital is compared with its small letter in
  each part of the show. Random keys check that no single key of play quits, and that a code that
  comes in parts does nothing. Frames are read back in 16 colors, to check the header and that no
  text has its background's color. The look of the backdrops, the textures and the strings isn't
  checked.

Indexes and arithmetic are checked at run time where they aren't proved.

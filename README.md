# Bones on Strings

A terminal game. A skeleton marionette scatters to slip through rolling scenery, and then has to
dance with whichever bones made it past.

    stet build
    tmp/main

It needs a terminal of at least 80 by 24, with Unicode, and looks best in 256 colors.

| Key | Strings drawn in | Strings wide |
|-|-|-|
| Space | Scatter the bones | Draw them in |
| ← → (or `a` `d`, `h` `l`) | Walk | Steer |
| ↑ (or `w`, `k`) | Jump, and again to flap | Raise the bones |
| ↓ (or `s`, `j`) | | Lower them |

Enter begins an act or goes on, `p` pauses and `q` quits.

## How to play
- **Scatter for gaps.** A joined skeleton that runs into the scenery loses the bone that hit. Loose
  bones that miss a gap snag, unless you steer to it quickly.
- **Steer around the red hooks, or draw in.** They steal only loose bones.
- **Keep the chain.** Bones are white if they're attached, blue if they dangle and red if they're
  snagged. A gray one dangles with nothing to rejoin, like a hand whose arm is gone.
- **Win bones back.** Lost ones come round again in green. Touch one with the skull or a joined bone.
- **Dance.** Each of the five acts pays for the moves that you can still do, up to 100 coins. Earn
  the act's target to go on. The line under the stage shows the jumps and moves that you have left.

| Needs, connected to the skull | Jump | Dance moves, and their coins |
|-|-|-|
| Nothing more | | Nod 2 |
| The ribcage | | Rattle 5 |
| The pelvis | Bounce | Sway 8 |
| Both upper arms | | Shrug 5 |
| A hand | | Wave 10 |
| Both hands | Flap, even in midair | Jazz hands 15 |
| Both thighs | | Knock 10 |
| A shin | Hop | Kick 10 |
| Both shins | Leap | Can-can 15 |
| Every bone | | Macabre 20 |

## What's proved
- Each bone is attached, dangling or snagged, and every attached bone has an unbroken chain to the
  skull. A bone rejoins only if it dangles and its own neighbor is connected.
- The dance never starts while a bone that could rejoin is left out.
- Which jump is chosen on the boards, and which moves are in the dance, follow the table above. A
  jump in midair is always one that the connected bones allow.
- An act's pay is the sum of those moves. Fewer connected bones never pay more, and only a whole
  skeleton earns 100. An act that meets its target carries its pay into the next act's takings,
  once, and any other pays nothing.
- When a hook steals, it takes one dangling bone, and every joined bone stays joined.

## What's only tested
All that depends on where things are: swinging, the heights of jumps, what touches what, ribbons,
and that drawing in gathers the bones within a second. So are the keys and the screen, including the
final total. An autopilot that presses five keys a second plays 20 layouts of each act without
losing a bone, but it isn't proved that every layout can be played that way. Indexes and arithmetic
are checked at run time where they aren't proved.

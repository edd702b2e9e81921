# Notes

## Open questions
- The spec doesn't say whether the skull can be lost. Here it can't: it always counts as attached, so there's always something to rejoin.
- It doesn't say whether hooks can steal a joined bone. Here they take only dangling ones, which is the reason to draw the strings in.
- It doesn't say how soon hooks can take the bones that a crash has parted. Here they wait half a second, until Space works again. With a shorter wait, tripping on a gravestone would often cost the ribcage before the player could do anything.
- It doesn't say whether losses last beyond an act, or how a show is lost. Here each act starts with a whole skeleton, and has to earn a target, or be played again. So a dance that misses its target pays nothing, though the spec says that each dance pays. The other way is to pay it and go on.
- It doesn't say where the cards go. Here they stay on the right, so the playbill and the pause card hide a puppet that has walked there. They could move to the other side.

## Rules that must always hold
1. Every bone is attached, dangling or snagged, and just one of those.
2. A bone rejoins only its proper neighbor, and only when that neighbor is connected to the skull. No bone stays attached beyond a missing one.
3. Drawing the strings in gives me back every bone that can rejoin, and never one that's snagged.
4. I can do just the jumps and dance moves that my connected bones allow.
5. The dance pays once for each move that I can still do, and for no other. Losing a bone never earns me more.
6. A hook never takes a joined bone, even at the moment of a crash.
7. I can get through every act without losing a bone, though most gaps are too small for the whole skeleton.
8. Only the skull is attached while the strings are wide.
9. Until the next try, a snagged bone comes back only by a ribbon.
10. A bone gets past a flat only through its gap, and the gap is where I see it.
11. No bone sinks into the boards during a run, even on a low hook.

## Other rules
- A flat snags at most two dangling bones, each after it has been pressed there for 0.6 seconds. The others, and the skull, are dragged through the gap.
- A crash throws the strings wide. For half a second after it, Space is ignored and hooks take nothing. If only the skull hit, no bone is lost by the crash itself.
- Landing on a gravestone is a crash.
- A hook holds one bone. It can take a bone that dangles with nothing to rejoin, even while the strings are drawn in.
- A skeleton stands on the lowest bone that it can gather, so one without legs is shorter.
- Up makes the highest jump that's available. There's one flap in midair for each time in the air, and it's ignored while the skeleton is already rising faster. Only landing with the strings drawn in gives it back.
- Ribbons come in threes, twice in an act, and carry the lost bones that are nearest to the skull, of those that have rolled out of sight. A bone that's missed can come round again.
- The news shows only the latest loss or rescue, for three seconds.
- When the scenery has gone by, the dance waits until the player draws the strings in. Skipping the dance doesn't change its pay.
- An act's pieces come in a fixed order, and their heights are new at each try. There's no limit on tries, and a failed one pays nothing.
- The show stands still while the window is too small. Nothing is saved between runs.

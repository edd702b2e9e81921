# Notes

## Open questions
- The spec doesn't say whether the skull can be lost. Here it can't: it always counts as attached, so there's always something to rejoin.
- It doesn't say whether hooks can steal a joined bone. Here they take only dangling ones, which is the reason to draw the strings in.
- It doesn't say whether losses last beyond an act, or how a show is lost. Here each act starts with a whole skeleton, and has to earn a target, or be played again.

## Rules that must always hold
1. Every bone is attached, dangling or snagged, and just one of those.
2. A bone rejoins only its proper neighbor, and only when that neighbor is connected to the skull. No bone stays attached beyond a missing one.
3. Drawing the strings in gives me back every bone that can rejoin, and never one that's snagged.
4. I can do just the jumps and dance moves that my connected bones allow.
5. The dance pays once for each move that I can still do, and for no other. Losing a bone never earns me more.
6. A hook never takes a joined bone.
7. I can get through every act without losing a bone, though most gaps are too small for the whole skeleton.

# Notes

## Open questions
None.

## Rules that must always hold
1. Every bone is attached, dangling or snagged, and just one of those.
2. A bone rejoins only its proper neighbor, and only when that neighbor is connected to the skull. No bone stays attached beyond a missing one.
3. Drawing the strings in gives me back every bone that can rejoin, and never one that's snagged.
4. I can do just the jumps and dance moves that my connected bones allow.
5. The dance pays once for each move that I can still do, hit or miss, and for no other. With the same cues hit, losing a bone never earns me more. A dance whose pay and tips miss its act's target adds nothing to the takings.
6. A hook takes only a dangling bone, and never a joined one, even at the moment of a crash.
7. I can get through every act without losing a bone, though most gaps are too small for the whole skeleton.
8. Only the skull is attached while the strings are wide.
9. Each try starts with a whole skeleton. Until the next, a snagged bone comes back only by a ribbon. A connected bone that touches the green bone at a ribbon's end wins it back, whatever lost that bone. The ribbon's thread doesn't count.
10. A bone gets past a flat only through its gap, and the gap is where I see it.
11. No bone sinks into the boards, from the playbill to the verdict, even on a low hook.
12. The skull can't be lost.
13. No card ever hides a bone that's attached or dangling.
14. A capital letter does just what its small letter does.
15. A move is tipped just when I have its bones and hit both its cues, and only once.
16. Dancing badly never pays less than skipping the whole dance.
17. A cue can be hit just while I see it in the light.
18. A try that's begun by r starts as any other does: whole, unpaused and with no tips.
19. r never costs me a coin of my takings, and "Takings" reads the same after it as before.
20. An act is paid once in a show, for its best try.
21. While the stage is on the screen, no single key of play quits.
22. Only scenery that I can see takes a bone.
23. An act that I've passed stays passed until a new show starts.

## Other rules
- A flat snags at most two dangling bones, each after it has been pressed there for 0.6 seconds. The others, and the skull, are dragged through the gap.
- A flat or a hook has left the stage when its last column has. Nothing crashes into it after that. A loose bone that a flat was holding back goes through the gap at once, and returns on its string.
- A crash throws the strings wide. For half a second after it, Space is ignored and hooks take nothing. If only the skull hit, no bone is lost by the crash itself.
- Landing on a gravestone is a crash.
- A hook holds one bone. It can take a bone that dangles with nothing to rejoin, even while the strings are drawn in.
- A skeleton stands on the lowest bone that it can gather, so one without legs is shorter.
- A bare skull is drawn in front of the other bones. It lifts off the boards to do its Nod, and rests on them for the verdict.
- Up makes the highest jump that's available. There's one flap in midair for each time in the air, and it's ignored while the skeleton is already rising faster. Only landing with the strings drawn in gives it back.
- Ribbons come in threes, twice in an act, and carry the lost bones that are nearest to the skull, of those that have rolled out of sight. A bone that's missed can come round again.
- The news shows only the latest loss or rescue, for three seconds.
- When the scenery has gone by, the dance waits until the player draws the strings in.
- Arrows do nothing in the count-in. A beat is 18 ticks. A cue slides a column a tick, and is in the light for the middle of its beat. The light can be seen with colors off.
- A beat's first arrow is a miss, and makes the puppet stumble, even if its cue has already left the light and turned to ✗. A stumble lasts 0.4 seconds, and runs on into the verdict if that comes first.
- "Coins" counts a tip at the second hit, and the price when the move ends.
- For the header's color, a lost bone counts as lost until it's won back, and at the verdict there are no more tips to earn.
- An act's pieces come in a fixed order, and their heights are new at each try.
- Each act has a target, and is played again until a dance has met it. There's no limit on tries, so the card for a miss says "These coins aren't kept."
- r brings up the playbill of the act in the header, from any part of the show, even the last verdict. A run or a dance that's given up pays nothing, and its tips, news, crash, stumble and pause go with it.
- Once an act is passed, its playbill says "Passed. Your best is 100.", with my best try's coins. A later try that meets the target says "Only your best try is paid." One that misses it is booed and unpaid, but its card names the next act, or gives "The End". The header's color goes by this try alone.
- The playbill, the tally and the verdict keep their places on the right. Attached and dangling bones stand in front of them, in their usual colors. Strings, scenery and snagged bones stay behind.
- A run, a count-in or a dance can be paused. A pause has no card. The stage and the tally look just as they did, and the boards say "Intermission. The audience will wait." in place of any news, or of the cues and their light. The Enter that ends a pause doesn't skip the dance.
- "Press q again to quit." takes the place of any other words on the boards. It stays up, however long I wait, until a key of play takes it down. The pause that it began goes on until p, Enter or r ends it.
- In the first two seconds of "The End", Enter only takes down the question about quitting. r and q work at once. The two seconds start afresh each time that the card comes up.
- The letter that ends a slow code is dropped even if digits, semicolons or another [ come before it, as they do for Ctrl with an arrow. Any other key ends the wait for that letter, and does its usual job.
- The show stands still while the window is too small, and no key of play works, not even r. Nothing is saved between runs.

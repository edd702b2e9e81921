# Notes
README.md explains the game's words.

## Open questions
None.

## Rules that must always hold
1. Every bone is attached, dangling or snagged, and just one of those. The skull is always attached, and it's the only bone that is while the strings are wide.
2. A bone rejoins only its proper neighbor, and only when that neighbor is connected to the skull. No bone stays attached beyond a missing one. Drawing the strings in gives me back every bone that can rejoin, and never one that's snagged.
3. I can do just the jumps and dance moves that my connected bones allow.
4. Only scenery that I can see takes a bone. A hook takes only a dangling one, even at the moment of a crash.
5. A bone gets past a flat only through its gap, and the gap is where I see it.
6. I can get through every act without losing a bone, though most gaps are too small for the whole skeleton.
7. Every try starts whole, unpaused and with no tips, whether Enter or r began it. Until the next, a snagged bone comes back only when a connected bone touches it at a ribbon's end, and then it always does, whatever lost it.
8. A dance pays once for each move that I can still do, hit or miss, and for no other. It tips a move once, just when I hit both its cues too. So dancing badly never pays less than skipping, and with the same cues hit, losing a bone never earns me more.
9. A cue can be hit just while I see it in the light.
10. An act is paid once in a show, for its best try, and a try whose pay and tips miss the target adds nothing. Until a new show starts, a passed act stays passed, and r leaves "Takings" just as it was.
11. No bone sinks into the boards, from the playbill to the verdict, even on a low hook.
12. No card ever hides a bone that's attached or dangling.
13. A capital letter does just what its small letter does.
14. While the stage is on the screen, no single key in README.md's tables quits. It takes two q's.

## Other rules
**The run**
- A flat snags at most two dangling bones, each after it has been pressed there for 0.6 seconds. The others, and the skull, are dragged through the gap.
- A flat or a hook has left the stage when its last column has. Nothing crashes into it after that. A loose bone that a flat was holding back goes through the gap at once, and returns on its string.
- For half a second after a crash, Space is ignored and hooks take nothing. If only the skull hit, no bone is lost by the crash itself. Landing on a gravestone is a crash too.
- A hook can take a bone that dangles with nothing to rejoin, even while the strings are drawn in.
- A skeleton stands on the lowest bone that it can gather, so one without legs is shorter.
- There's one flap in midair for each time in the air, and it's ignored while the skeleton is already rising faster. Only landing with the strings drawn in gives it back.
- An act's pieces come in a fixed order.
- Ribbons come in threes, twice in an act, and carry the lost bones that are nearest to the skull, of those that have rolled out of sight. A bone that's missed can come round again.

**The dance**
- Arrows do nothing in the count-in. A cue slides a column a tick, and is in the light for the middle of its beat. The light can be seen with colors off.
- A beat's first arrow is a miss, and makes the puppet stumble, even if its cue has already left the light and turned to ✗. A stumble lasts 0.4 seconds, and runs on into the verdict if that comes first.
- A bare skull is drawn in front of the other bones. It lifts off the boards to do its Nod, and rests on them for the verdict.

**The header, the cards and the boards**
- The header's color goes by this try alone, even in an act that's passed. A lost bone counts as lost until it's won back, and at the verdict there are no more tips to earn.
- The tally's "Coins" counts a tip at the second hit, and the price when the move ends.
- A flop's card says "These coins aren't kept."
- Once an act is passed, its playbill says "Passed. Your best is 100.", with my best try's coins. A later try that meets the target says "Only your best try is paid." One that misses it is booed, but its card names the next act, or gives "The End".
- Strings, scenery and snagged bones go behind a card.
- The news on the boards shows only the latest loss or rescue, for three seconds.
- A pause, which can come in the count-in too, leaves the stage and the tally in view. Its message takes the place of any news, or of the cues and their light.
- "Press q again to quit." takes the place of any other words on the boards. When a key takes it down, the pause that it began goes on until p, Enter or r ends it.

**The keys**
- In the first two seconds of "The End", Enter only takes down the question about quitting. The two seconds start afresh each time that the card comes up.
- The letter that ends a slow code is dropped even if digits, semicolons or another [ come before it, as they do for Ctrl with an arrow. Any other key ends the wait for that letter, and does its usual job.

# Notes
README.md defines the words that are used here.

## Rules that must always hold
1. Within a run, each instant is published once, in order, and none is skipped in silence. A reader of a trend likewise gets each second once and in order, and misses none unless a `gap` or an `error` says so.
2. Every station is accounted for at every instant: its own report for that instant is there, or it's listed as absent. A silent station can't hold up the others.
3. An angle that wraps around the circle is never treated as a jump, at a station or across a `joined` corridor. A glitch with a step of over 90° never leaves a turn behind.
4. A station that reports a bad clock is never evidence that the grid has split, or of where a disturbance began. No movement of an angle across a bad clock frame is evidence of either, going by the order in which the station's frames arrive.
5. A split is announced only when stations have really slipped apart, and its sides part two that have slipped over 90°. Slip that nobody saw never counts.
6. A station is never in two groups, and a grid that has never split never shows two, whichever stations come and go.
7. A pause in good reports never ends a split. An island that's still slipping is never shown as part of the rest because its reports paused or its clocks were bad.
8. A station that's new or back from a pause is never shown in a group that it has been slipping against ever since. If it holds steady against its known side, it's never placed on another.
9. A station that may have been disturbed first, out of sight, is never left out of both `first` and `unseen`.
10. A corridor's numbers come only from good reports of both ends at that very instant. No other instant adds to a trend's `angle` or `slip`, or has an `alarm` or a `cleared`.
11. A corridor's `alarm` and `cleared` events alternate.
12. A damaged datagram or a slow reader can't stop the collector, or change what others see.

## Other rules that a user would notice
### Instants and frames
- A run begins after the time at which it started, so it repeats no instant unless the clock was also set back. Instants that are still waiting at a shutdown aren't published.
- An instant is published as soon as it has come, all earlier ones are out and every station has reported. Otherwise it's published within about 10 ms of the end of its wait, even if nobody reported.
- A frame belongs to the nearest instant, and its angle is carried there at its own frequency. It's late if that instant has been published, and early if that's over a second ahead of the server's clock. Both are counted and dropped.
- A station's first frame for an instant stands, unless another reports a bad clock before that instant is published.
- A bad clock's numbers aren't shown. If its instant has been published, or its timestamp is well ahead or out of range, its frame goes to the unpublished instant nearest its arrival. But it's late if that instant went out early and is still within its wait, and its station has been listed as `bad_clock` then or since. It loses its station even if it's counted as a duplicate, late or early.
- A frame with an unknown flag counts as damaged. So does one with a number out of range, unless it's a known station's bad clock frame. A datagram of over 1,500 bytes is dropped uncounted.

### Glitches
- After readings that are about half a turn out for up to a tenth of a second, the way back is taken as undoing them, so `unwrapped` gains no turn.
- A glitch lasts from its first wild reading to its last, so frames that are lost before or after it don't make it longer. Its steps are measured beyond what the reported frequency explains. If that changes meanwhile, its course may go by the frequency at the start, the middle or the end of each step, or ignore the glitch's own frequencies.
- Once a glitch with a step of over 90° has ended, its readings count neither toward the 100 ms of a split, nor toward where a station's slip or balance counts from, nor in choosing who speaks for a group. They still keep a station from holding steady against another group.

### Groups and differences
- A snapshot's groups have only the stations with a good report at that instant, so an island of one drops out when its frame is lost. Events don't flicker that way.
- Ids start from 1, also after a `gap`. In a split, the side with the first station in the grid file keeps the group's id, even if that station was only waiting. In a rejoining, the older id is kept.
- A group's reference is its first member in the grid file. While that one has no good report, the group has no `reference` or `difference`, until it leaves the group and the next takes over.
- A difference begins with no delay, and its whole turns are those that make the median of the last 0.4 seconds' worth of differences the short way around. If the two stations have seldom been seen together, it goes by their difference less any slip. So a difference may begin past 180° if that reading is wild or has just moved, and it may grow past 180° later.

### Splits
- Slow movement is forgiven through lost frames too, except at an instant when only one station of the group is seen.
- The 100 ms of a split are counted for a pair of stations, at their *meetings*, which are the instants when both are seen. So lost frames delay a split, and don't start the count again, unless one of the two is meanwhile seen to come back to a third station. A split waits for its sides to stay the same for 100 ms as well, but for no more than 300 ms in all.
- In choosing a split's sides, two stations have kept pace if their meetings in the last second span half of it, and their differences stay within 1.5° a second for that time. A tenth of a second of wild readings is excused if they stayed together on balance. If that leaves no sides to choose, it's only excused once it's over.
- If several choices of sides part no such stations, the widest gap is cut if it's one of them. Otherwise the two stations that have been too far apart for longest are parted, and any that kept pace with neither side go with those that have moved most nearly as far.
- A `split` names the waiting stations among its sides, and a `rejoined` doesn't.

### Placing
- A station that's new, was lost, or was unseen at the instant of a split is first judged within three seconds. It then waits on the group of the station that it has kept closest pace with, unless it brings back a side or is kept on its known side.
- Its slip counts from the median of its last 0.2 seconds' worth of differences from the station that it's placed beside. If the two met just twice in two seconds, and those differences are over 3° apart, they aren't compared.
- It's left for the next judgment if it holds steady against nobody and can't be compared with all of a group, unless it was seen to stay with one of them. Its slip doesn't count until then. A wild reading may also leave it waiting until the next judgment.
- A station has moved against a group on balance if it has moved against at least half of the stations shown there. Each pair counts from when both were in sight, or from about the split that one of them missed. Each end of that is the median of three meetings a tenth of a second apart, if there were enough.
- A station is kept on its known side, if that's in sight, while it holds steady against a station shown there, or a station of the other group does (the closest, or the first once it's waiting), or neither can be compared with one. For that, half a second of meetings is enough, and a glitch is excused as in choosing a split's sides. One that holds steady against nobody also waits on its known side if that was in sight too briefly to compare it with.
- A waiting station is placed in another group if it keeps pace with that one and not with its own, unless it's kept on its known side. While a side that it may be on is unseen, it has to hold steady against the other group. During a split, it stays in no group while no group at all is shown.
- A station that waits on none of the groups shown only begins to wait on the closest once it can be compared with each of them. It begins with no slip, unless it has stayed with a station that's there already, whose slip it then shares. If that isn't its known side, and it's lost or placed again before it's shown, it counts as a new station. Otherwise, to wait on another group doesn't cost a station its known side, unless it's shown there or its own side splits meanwhile.
- If some of a side's stations come back still slipping, and others steady against another group, the first keep the side. The others are placed as if it had stayed in sight, and there's no `rejoined`. But if one is steady against the other end of a wide corridor, the steady ones keep the side, and the slipping ones wait on it.
- If no group is in sight, the first station in the grid file that can be placed founds one, and the others are judged against it. The same goes for a side of a split whose stations were all waiting. On a whole grid, the founder may be a station that was waiting, and its group has a new id. During a split, a group that a new station founds counts as another side, until it rejoins.
- A station's side is guessed if it holds steady against nobody while a side that it could be on is unseen. A new station could be on any, and one that was unseen at a split on either of those two. The latter is shown as the side that's out of sight, or as its last group if both are. If each side that it couldn't be compared with is shown by stations that it may be slipping against, it joins any group that it keeps pace with. A guess lasts until the station holds steady against one whose side is known, or a side comes back, and then it's placed again.

### Rejoining
- Of the stations that may speak for a group, the one that was seen most often does, and the first in the grid file if they tie. One that's there by a guess never speaks, and if only such stations have held steady against half of the others, nobody does.
- A station of either side is left out of a rejoining, and judged afresh, unless it was seen to stay within 1.5° a second of the other side's speaker, on balance over those two seconds. A group's stations that are out of sight rejoin with it.
- A corridor's sightings are its ends' meetings since either was last lost. Wild readings count, and "most" means over half.
- A standoff lasts through a pause at either end, unless the two groups are seen to move against each other. An end that comes back isn't placed beside a station on the other end's side, unless the corridor is seen to be wide no longer. Outside a standoff, an end that's in no group prevents no rejoining, except at the judgment that brings its side back into sight, if it came back too late to be placed then.

### Disturbances
- A station that comes into sight counts as calm only if every station was calm when it was last seen. Otherwise it's among the `unseen` of any disturbance until it has been calm for two seconds. For `unseen`, it also counts as lost until its first report, after a start or a `gap` too.
- A jolt across missing frames is measured at whichever end's frequency is nearer nominal. It never begins a disturbance, and isn't among the `arrivals`.

### Corridors, trends and readers
- A corridor may have a station's name. An angle of exactly its limit isn't over it.
- A corridor's turns and counts also begin afresh if, while it's `unseen`, an end is lost or the ends are in different groups.
- A trend has no line for the second in which the server started. Its reader gets every `gap` that's published after the command, even one that ends before its first second.
- If an end is lost or there's a `gap` within a second, a trend takes the angle to have made the whole turns that best fit that second's median `slip`.
- An unknown command or a line of over 64 bytes closes the connection, and so does a minute of silence outside `watch`, `events`, `corridor` and `trend`.

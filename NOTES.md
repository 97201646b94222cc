# Notes

## Rules that must always hold
1. Within a run, each instant is published once, in order, and none is skipped in silence.
2. Every station is accounted for at every instant: its own report for that instant is there, or it's listed as absent. A silent station can't hold up the others.
3. An angle that wraps around the circle is never treated as a jump, and a glitch with a step of over 90° never leaves a turn behind.
4. A station that reports a bad clock is never evidence that the grid has split, or of where a disturbance began. No movement of an angle across a bad clock frame is evidence of either, going by the order in which the station's frames arrive.
5. A split is announced only when stations have really slipped apart, and its sides part two that have slipped over 90°. A station is never in two groups.
6. A damaged datagram or a slow reader can't stop the collector, or change what others see.
7. A pause in good reports never ends a split. An island that's still slipping is never shown as part of the rest because its reports paused or its clocks were bad.
8. A grid that has never split never shows two groups, whichever stations come and go.
9. A station that's new or back from a pause is never shown in a group that it has been slipping against ever since.
10. Slip that nobody saw never counts toward a split.
11. A corridor's `alarm` and `cleared` events alternate, and neither comes while an end is silent or has a bad clock.
12. A corridor's numbers come only from good reports of both ends at that very instant.
13. While a corridor is `joined`, wrapping around the circle is never a jump.
14. A reader of a trend gets each second once and in order, and misses none unless a `gap` or an `error` says so.
15. An instant at which an end is silent or has a bad clock adds nothing to a trend's `angle` or `slip`.
16. A station that holds steady against its known side is never placed on another after a pause.
17. A station that may have been disturbed first, out of sight, is never left out of both `first` and `unseen`.

## Other rules that a user would notice
- "In step" means the thresholds that README.md lists, which the owner has confirmed.
- Nothing is saved. A new run begins after the time at which it started, so it repeats no instant unless the clock was also set back. The instants that pass while the server is down are never published.
- There's no sign-in. Anyone who can reach the ports can read, or pose as a station, so both belong on a private network.
- An instant is published as soon as it has come, all earlier ones are out and every station has reported. Otherwise it's published within about 10 ms of the end of its wait, even if nobody reported.
- A frame belongs to the nearest instant, and its angle is carried there at its own frequency.
- A frame is late if its instant has been published, and early if that's over a second ahead of the server's clock. Both are counted and dropped.
- A station's first frame for an instant stands, unless another reports a bad clock before that instant is published.
- A bad clock's numbers aren't shown. If its instant has been published, or its timestamp is well ahead or out of range, its frame goes to the unpublished instant nearest its arrival. But it's late if that instant went out early and is still within its wait, and its station has been listed as `bad_clock` then or since.
- A bad clock frame that's counted as a duplicate, late or early still loses its station.
- A frame with an unknown flag counts as damaged. So does one with a number out of range, unless it's a known station's bad clock frame. A datagram of over 1,500 bytes is dropped uncounted.
- Frames that overflow the socket's buffer are lost uncounted, and their stations are absent. At full size, that takes a stall of about a tenth of a second.
- After readings that are about half a turn out for up to a tenth of a second, the way back is taken as undoing them, so `unwrapped` gains no turn.
- A glitch lasts from its first wild reading to its last, so frames that are lost before or after it don't make it longer. Its steps are measured beyond what the reported frequency explains.
- Once a glitch with a step of over 90° has ended, its readings count neither toward the 100 ms of a split, nor toward where a station's slip or balance counts from, nor in choosing who speaks for a group.
- If the frequency changes during a glitch, its course may go by the frequency at the start, the middle or the end of each step, or ignore the glitch's own frequencies.
- A station that's new, back from such a silence, or unseen at the instant of a split is first judged within three seconds. It then waits on the group of the station that it has kept closest pace with, unless it brings back a side of a split, as README.md describes, or is kept on its known side.
- A station is kept on its known side, if that's in sight, while it holds steady against a station shown there, or a station of the other group does (the closest, or the first once it's waiting), or neither can be compared with one. For that, half a second of meetings is enough, and a glitch is excused as in choosing a split's sides.
- To wait on another group doesn't cost a station its known side, unless it's shown there or its own side splits meanwhile.
- A station's slip counts from the median of its last 0.2 seconds' worth of differences from the station that it's placed beside. If the two were seen together just twice in two seconds, and those differences are over 3° apart, they aren't compared. A wild reading may leave it waiting until the next judgment.
- A station has moved against a group on balance if it has moved against at least half of the stations shown there. Each pair counts from when both were in sight, or from about the split that one of them missed. Each end of that is the median of three meetings a tenth of a second apart, if there were enough.
- If no group is in sight, the first station in the grid file that can be placed founds one, and the others are judged against it. The same goes for a side of a split whose stations were all waiting.
- During a split, a waiting station stays in no group while no group at all is shown.
- A waiting station is placed in another group if it keeps pace with that one and not with its own. It's never shown away from a known side that it's kept on. While a side that it may be on is unseen, it has to hold steady against the other group.
- Of the stations that may speak for a group, the one that was seen most often does, and the first in the grid file if they tie. If only stations that are there by a guess have held steady against half of the others, nobody speaks.
- A glitch keeps a station from holding steady against another group, so an island of one with a glitch every two seconds is never announced as `rejoined`.
- A `split` names the waiting stations among its sides, and a `rejoined` doesn't. A station of either side is left out of a rejoining, and judged afresh, unless it was seen to stay within 1.5° a second of the other side's speaker, on balance over those two seconds.
- A station that holds steady against nobody, and can't be compared with all of a group, is left for the next judgment unless it was seen to stay with one of them. Its slip doesn't count until then.
- If some of a side's stations come back still slipping, and others steady against another group, the first keep the side, unless a wide corridor shows that the others weren't reconnected. The others are placed as if it had stayed in sight, and there's no `rejoined`.
- A returning station that holds steady against nobody also waits on its own side if that was in sight too briefly to compare it with.
- A station that was unseen at a split could be on either side. If it holds steady against nobody and one of those sides is out of sight, it's shown as that side, or as its last group if both are. If each side that it couldn't be compared with is shown by stations that it may be slipping against, it joins any group that it keeps pace with.
- That's a guess, and so is the place of a new station that holds steady against nobody while a side is out of sight. Such a station can't make its group rejoin. It's placed again once it holds steady against a station whose side is known, or a side comes back. A group that this leaves empty is `out_of_sight`.
- A station that waits on none of the groups shown only begins to wait on the closest once it can be compared with each of them. It begins with no slip, unless it has stayed with a station that's there already, whose slip it then shares. If that isn't its known side, and it's lost or placed again before it's shown, it counts as a new station.
- If the group that a station slipped against goes out of sight on a whole grid, the station founds a new one, so a later split has new ids.
- A group that a new station founds while every side is out of sight counts as another side, until it rejoins.
- When a group rejoins another, so do its stations that are out of sight.
- A split that began before the server could see it is announced after a further 90°, and one slower than about 4 to 8 mHz is never announced. A station that slips that slowly may wait in no group for good, and so may one that's always lost again before it has slipped 90°.
- The 100 ms of a split are counted for a pair of stations, at the instants when both are seen. So lost frames delay a split, and don't start the count again, unless one of the two is meanwhile seen to come back to a third station.
- A split waits for its sides to stay the same for 100 ms as well, but for no more than 300 ms in all.
- In choosing a split's sides, two stations have kept pace if their meetings in the last second span half of it, and their differences stay within 1.5° a second for that time. A tenth of a second of wild readings is excused if they stayed together on balance. If that leaves no sides to choose, it's only excused once it's over.
- If several choices of sides part no such stations, the widest gap is cut if it's one of them. Otherwise the two stations that have been too far apart for longest are parted, and any that kept pace with neither side go with those that have moved most nearly as far.
- Slow movement is forgiven through lost frames too, except at an instant when only one station of the group is seen.
- A snapshot's groups have only the stations with a good report at that instant, so an island of one drops out when its frame is lost. Events don't flicker that way.
- In a split, the side with the first station in the grid file keeps the group's id, even if that station was only waiting. In a rejoining, the older id is kept.
- A group's reference is its first member in the grid file. While that one has no good report, the group has no `reference` or `difference`, until it leaves the group and the next takes over.
- A difference begins with no delay, and its whole turns are those that make the median of the last 0.4 seconds' worth of differences the short way around. If the two stations have seldom been seen together, it goes by their difference less any slip. So a difference may begin past 180° if that reading is wild or has just moved, and it may grow past 180° later.
- A corridor may have a station's name. An angle of exactly its limit isn't over it.
- A corridor's turns and counts also begin afresh if, while it's `unseen`, an end is lost or the ends are in different groups.
- In a rejoining, a corridor's sightings are the instants at which both ends had good reports, since either was last lost. Wild readings count, and "most" means over half.
- Once a corridor has prevented a rejoining, it goes on doing so through a pause at either end, unless the two groups are seen to move against each other. An end that comes back isn't placed beside a station on the other end's side, unless the corridor is seen to be wide no longer. So an end that never comes back hides a reconnection that nobody saw, or that was approached at under 1.5° a second, until a restart.
- Otherwise an end that's in no group prevents no rejoining, except at the judgment that brings its side back into sight, if it came back too late to be placed then.
- If a side comes back with a wide corridor's end steady against the other end, its steady stations keep the side, and any that are slipping wait on it.
- A trend has no line for the second in which the server started. Its reader gets every `gap` that's published after the command, even one that ends before its first second.
- If an end is lost or there's a `gap` within a second, a trend takes the angle to have made the whole turns that best fit that second's median `slip`.
- A station that comes into sight counts as calm only if every station was calm when it was last seen. Otherwise it's among the `unseen` of any disturbance until it has been calm for two seconds.
- For a disturbance's `unseen`, a station counts as lost until its first report, also after a start or a `gap`.
- A jolt across missing frames is measured at whichever end's frequency is nearer nominal. It never begins a disturbance, and isn't among the `arrivals`.
- After a `gap`, grouping starts again, with ids from 1. A gap is sent to readers of `events` too.
- If the server's clock is set back, nothing is published until it has caught up. After a large correction, restart the server.
- Instants that are still waiting at a shutdown aren't published.
- An unknown command or a line of over 64 bytes closes the connection, and so does a minute of silence outside `watch`, `events`, `corridor` and `trend`.

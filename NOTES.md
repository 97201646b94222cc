# Notes

## Open questions about the spec
- **Should a station be shown as connected when nothing says otherwise?** It is today, until it has slipped a further 90°, in these cases, which rule 7 might be meant to cover:
  - It broke away from its group, or began to, while it had no good reports, so no split was ever seen.
  - It's new, and its island is out of sight.
  - It was out of sight while the rest of its side rejoined, but wasn't reconnected itself.

## Rules that must always hold
1. Within a run, each instant is published once, in order, and none is skipped in silence.
2. Every station is accounted for at every instant: its own report for that instant is there, or it's listed as absent. A silent station can't hold up the others.
3. An angle that wraps around the circle is never treated as a jump.
4. A station that reports a bad clock is never evidence that the grid has split, or of where a disturbance began.
5. A split is announced only when stations have really slipped apart, and a station is never in two groups.
6. A damaged datagram or a slow reader can't stop the collector, or change what others see.
7. A pause in good reports never ends a split. An island that's still slipping is never shown as part of the rest because its reports paused or its clocks were bad.
8. A grid that has never split never shows two groups, whichever stations come and go.

## Other rules that a user would notice
- "In step" means the thresholds that README.md lists, which the owner has confirmed.
- Nothing is saved. A new run begins after the time at which it started, so it repeats no instant unless the clock was also set back. The instants that pass while the server is down are never published.
- There's no sign-in. Anyone who can reach the ports can read, or pose as a station, so both belong on a private network.
- An instant is published as soon as it has come, all earlier ones are out and every station has reported. Otherwise it's published within about 10 ms of the end of its wait, even if nobody reported.
- A frame belongs to the nearest instant, and its angle is carried there at its own frequency.
- A frame is late if its instant has been published, and early if that's over a second ahead of the server's clock. Both are counted and dropped.
- A station's first frame for an instant stands, unless another reports a bad clock before that instant is published.
- A bad clock's numbers aren't shown. If its timestamp isn't near the present, its frame goes to the instant at which it arrived.
- A frame with a number out of range or an unknown flag counts as damaged. A datagram of over 1,500 bytes is dropped uncounted.
- Frames that overflow the socket's buffer are lost uncounted, and their stations are absent. At full size, that takes a stall of about a tenth of a second.
- After half a second without a good report, a station leaves its group, and its `unwrapped` angle starts again from the angle that it reports.
- A station that's new, back from such a silence, or unseen at the instant of a split is in no group for up to three seconds. It then joins the station that it has kept closest pace with, unless it brings back a side of a split, as README.md describes.
- If some of a side's stations come back still slipping, and others steady against another group, the first keep the side. The others are placed as if it had stayed in sight, and there's no `rejoined`.
- A returning station that holds steady against nobody also goes back to its side if that was in sight too briefly to compare it with.
- A station that was unseen at a split could be on either side. If it holds steady against nobody and one of those sides is out of sight, it's shown as that side, or as its last group if both are. If each side that it couldn't be compared with has a station that it may be slipping against, it waits in no group, for however long that lasts.
- That's a guess, and so is the place of a new station that holds steady against nobody while a side is out of sight. Such a station can't make its group rejoin. It's placed again once it holds steady against a station whose side is known, or a side comes back. A group that this leaves empty is `out_of_sight`.
- A group that a new station founds while every side is out of sight counts as another side, until it rejoins.
- When a group rejoins another, so do its stations that are out of sight.
- Stations are taken to be connected until they're seen to slip. So a split that began before the server could see it is announced after a further 90°, and one slower than about 4 to 8 mHz is never announced.
- A snapshot's groups have only the stations with a good report at that instant, so an island of one drops out when its frame is lost. Events don't flicker that way.
- In a split, the side with the first station in the grid file keeps the group's id. In a rejoining, the older id is kept.
- A group's reference is its first member in the grid file. While that one has no good report, the group has no `reference` or `difference`, until it leaves the group and the next takes over.
- A difference begins as the short way around, and may then grow past 180°.
- After a `gap`, grouping starts again, with ids from 1. A gap is sent to readers of `events` too.
- If the server's clock is set back, nothing is published until it has caught up. After a large correction, restart the server.
- Instants that are still waiting at a shutdown aren't published.
- An unknown command or a line of over 64 bytes closes the connection, and so does a minute of silence outside `watch` and `events`.

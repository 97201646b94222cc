# Notes

## Open questions about the spec
- **What does "in step" mean?** The spec gives no numbers. Here a group splits when its stations have slipped 90° against each other, and two groups rejoin when they hold steady against each other. A grid's own engineers should confirm the thresholds, which README.md lists.
- **Does "once" hold across restarts?** Nothing is saved. An instant is never published before the server's clock reaches it, and a new run begins after the time at which it started. So a restart repeats no instant unless the clock was also set back. The instants that pass while the server is down are never published.
- **Who may send and read?** The spec names no sign-in, so there's none. Anyone who can reach the ports can read, or pose as a station. Keep both on a private network.

## Rules that must always hold
1. Each instant is published once, in order, and none is skipped in silence.
2. Every station is accounted for at every instant: its own report for that instant is there, or it's listed as absent. A silent station can't hold up the others.
3. An angle that wraps around the circle is never treated as a jump.
4. A station that reports a bad clock is never evidence that the grid has split, or of where a disturbance began.
5. A split is announced only when stations have really slipped apart, and a station is never in two groups.
6. A damaged datagram or a slow reader can't stop the collector, or change what others see.

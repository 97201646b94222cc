# Reviews

## 2027-01-08, at e2fe4a5
I found five bugs, and saw each in the built server over real sockets. None is in `trend` itself.

### What I tried
- The trend ticket's cases 2 to 6, gaps made by stopping the process, odd commands, half-closed connections and bad grid files. All were right.
- 12,000 drawn runs through the monitor, by a caller that isn't committed: whole grids, two and three islands, wide corridors and reconnections, with pauses, bad clocks, glitches, noise and lost frames. There was no panic. Bugs 2 to 5 came from these.
- 9,000 seconds of trends against the true average, at 10 to 120 reports a second, with slips of up to 5 Hz, wraps and lost ends. All agreed, give or take turns.
- 24 runs at full size, with up to 256 islands, 512 trend readers, or readers that catch up or send 5,000 commands at once. One run lost 40 of 430,080 frames, and three repeats of it lost none, so I don't count that.

### Bugs, worst first
Each uses the ticket's setup: the sample grid with the corridor `tie`, ashford at 170° and each next station 9° less. In bugs 2, 3 and 5, east runs at 50.100 Hz from 5 s to 10 s. So it splits off at 7.72 s, and from 10 s the islands keep pace with `tie` at -171°. The times of judgments vary by two seconds with when the server started.

**1. A bad clock splits a whole grid if the server is held up for a fifth of a second.**
- Input: dunmore's frame at 6 s reports a bad clock, and its angle is 120° ahead from that frame on. Every frame is sent on time. The server gets SIGSTOP at 5.98 s and SIGCONT at 6.2 s, which stands for a busy host.
- Right: dunmore is `bad_clock` at 6 s, and there's no `split`, as happens without the stop. SPEC.md and rule 4 say that a bad clock is never evidence of one.
- Seen: dunmore is `absent` at 6 s, `split` puts it in a group of its own at 6.12 s, and it's `bad_clock` at 6.2 s, where its frame was good. There were still two groups when the run ended at 30 s. The known fault in NOTES.md needs a `wait_ms` of over 100 and a lone flagged frame. This is at 100, and ten flagged frames in a row do it too, with a stop until 6.5 s.

**2. One wild reading while a corridor's end is silent rejoins islands that are 171° apart.**
- Input: dunmore is silent from 16 s until 24 s. Eastgate's one frame at 19 s is 5° ahead.
- Right: two groups throughout, as happens without that reading, or if it's 120° out. README.md says that once a corridor has prevented a rejoining, a pause at its ends doesn't undo that, and so does rule 7. NOTES.md excepts groups that are seen to move, but neither did, and fernhill shows it.
- Seen: `rejoined` at 21.72 s, and one group from then on. Once dunmore is back, `tie` is `joined` at -171°.

**3. A wide corridor's own end returns to the wrong island, and the islands then rejoin.**
- Input: dunmore is silent from 9 s until 10 s.
- Right: two groups, with dunmore in the east. `tie` is seen, and wide, at every instant at which the islands keep pace, and by rule 7 a pause never ends a split.
- Seen: dunmore is in ashford's group at 11.72 s, with `tie` `joined` at -171°, and `rejoined` comes at 13.72 s. The known fault of a station in the wrong island leaves out a wide corridor's end, and doesn't mention ending the split.

**4. One wild reading puts another station on the wrong side of a split, for up to 14 seconds.**
- Input: eastgate and fernhill run at 50.020 Hz from 5 s. Eastgate is silent from 16 s until 17 s. Fernhill's one frame at 18 s is 120° ahead.
- Right: one `split` at 20.9 s with eastgate and fernhill `ahead`, as happens without that reading. README.md says that a glitch doesn't change a split's sides.
- Seen: that `split` has eastgate `behind` and fernhill alone `ahead`. With a judgment at 20.72 s, eastgate is also shown in ashford's group until 34.48 s, slipping against it at 7.2° a second, against rule 9. Then come a second `split`, and a `rejoined` of eastgate and fernhill, which never parted.

**5. A step of about half a turn splits stations that moved together.**
- Input: at 16 s the islands are reconnected out of phase. From then on dunmore's angle is 178° ahead, and eastgate's and fernhill's are 182° ahead.
- Right: one `rejoined` and no new `split`, as happens with 168° and 172°. East's stations moved just 4° against each other (rules 3 and 5).
- Seen: a `split` of dunmore from the other two at 16.1 s, three groups until 19.72 s, and then two `rejoined`. It takes steps on both sides of 180°, so it should be rare.

### Known gaps, for the owner to decide
README.md or NOTES.md allows each of these. I tried them, and they could mislead or hinder a control room.
- **A restart hides a split whose islands keep pace.** A server that starts with `tie` at -171° shows one group. The only sign is the corridor's alarm.
- **Islands that keep pace at 81° are announced as `rejoined`,** though `tie`'s limit is 30°. The alarm follows half a second later.
- **An island whose clocks flicker is never announced.** With east at 50.100 Hz and flagging one frame every two seconds, there was no `split` or `alarm` in 35 seconds. East was just in no group.
- **A station returns to the wrong island,** as the owner knows. With the islands keeping pace, eastgate was silent for a second and came back in ashford's group.
- **A long stop of the server can disconnect a reader that was keeping up.** After 22 seconds at 10 reports a second, a `trend` reader got an `error` and no `gap`.

# Reviews
Since these were written, bugs 1 and 3 of the first review have been fixed, with its gap about a station that returns to the wrong island. So have bugs 1, 2, 4 and 6 of the second. The owner hasn't asked for the rest.

## 2027-01-08, at e2fe4a5
I found five bugs, and saw each in the built server over real sockets. None is in `trend` itself.

### What I tried
- The trend ticket's cases 2 to 6, gaps made by stopping the process, odd commands, half-closed connections and bad grid files. All were right.
- 12,000 drawn runs through the monitor, by a caller that isn't committed: whole grids, two and three islands, wide corridors and reconnections, with pauses, bad clocks, glitches, noise and lost frames. There was no panic. Bugs 2 to 5 came from these.
- 9,000 seconds of trends against the true average, at 10 to 120 reports a second, with slips of up to 5 Hz, wraps and lost ends. All agreed, give or take turns.
- 24 runs at full size, with up to 256 islands, 512 trend readers, or readers that catch up or send 5,000 commands at once. One run lost 40 of 430,080 frames, and three repeats of it lost none, so I don't count that.

### Bugs, worst first
Each uses the ticket's setup: the sample grid with the corridor `tie`, ashford at 170° and each next station 9° less. In bugs 2, 3 and 5, east runs at 50.100 Hz from 5 s to 10 s. So it splits off at 7.72 s, and from 10 s the islands keep pace with `tie` at -171°. The times of judgments vary by two seconds with when the server started.

**1. A bad clock splits a whole grid if the server is held up for a fifth of a second.**
- Input: dunmore's frame at 6 s reports a bad clock, and its angle is 120° ahead from that frame on. Every frame is sent on time. The server gets SIGSTOP at 5.98 s and SIGCONT at 6.2 s, which stands for a busy host.
- Right: dunmore is `bad_clock` at 6 s, and there's no `split`, as happens without the stop. SPEC.md and rule 4 say that a bad clock is never evidence of one.
- Seen: dunmore is `absent` at 6 s, `split` puts it in a group of its own at 6.12 s, and it's `bad_clock` at 6.2 s, where its frame was good. There were still two groups when the run ended at 30 s. The known fault in NOTES.md needs a `wait_ms` of over 100 and a lone flagged frame. This is at 100, and ten flagged frames in a row do it too, with a stop until 6.5 s.

**2. One wild reading while a corridor's end is silent rejoins islands that are 171° apart.**
- Input: dunmore is silent from 16 s until 24 s. Eastgate's one frame at 19 s is 5° ahead.
- Right: two groups throughout, as happens without that reading, or if it's 120° out. README.md says that once a corridor has prevented a rejoining, a pause at its ends doesn't undo that, and so does rule 7. NOTES.md excepts groups that are seen to move, but neither did, and fernhill shows it.
- Seen: `rejoined` at 21.72 s, and one group from then on. Once dunmore is back, `tie` is `joined` at -171°.

**3. A wide corridor's own end returns to the wrong island, and the islands then rejoin.**
- Input: dunmore is silent from 9 s until 10 s.
- Right: two groups, with dunmore in the east. `tie` is seen, and wide, at every instant at which the islands keep pace, and by rule 7 a pause never ends a split.
- Seen: dunmore is in ashford's group at 11.72 s, with `tie` `joined` at -171°, and `rejoined` comes at 13.72 s. The known fault of a station in the wrong island leaves out a wide corridor's end, and doesn't mention ending the split.

**4. One wild reading puts another station on the wrong side of a split, for up to 14 seconds.**
- Input: eastgate and fernhill run at 50.020 Hz from 5 s. Eastgate is silent from 16 s until 17 s. Fernhill's one frame at 18 s is 120° ahead.
- Right: one `split` at 20.9 s with eastgate and fernhill `ahead`, as happens without that reading. README.md says that a glitch doesn't change a split's sides.
- Seen: that `split` has eastgate `behind` and fernhill alone `ahead`. With a judgment at 20.72 s, eastgate is also shown in ashford's group until 34.48 s, slipping against it at 7.2° a second, against rule 9. Then come a second `split`, and a `rejoined` of eastgate and fernhill, which never parted.

**5. A step of about half a turn splits stations that moved together.**
- Input: at 16 s the islands are reconnected out of phase. From then on dunmore's angle is 178° ahead, and eastgate's and fernhill's are 182° ahead.
- Right: one `rejoined` and no new `split`, as happens with 168° and 172°. East's stations moved just 4° against each other (rules 3 and 5).
- Seen: a `split` of dunmore from the other two at 16.1 s, three groups until 19.72 s, and then two `rejoined`. It takes steps on both sides of 180°, so it should be rare.

### Known gaps, for the owner to decide
README.md or NOTES.md allows each of these. I tried them, and they could mislead or hinder a control room.
- **A restart hides a split whose islands keep pace.** A server that starts with `tie` at -171° shows one group. The only sign is the corridor's alarm.
- **Islands that keep pace at 81° are announced as `rejoined`,** though `tie`'s limit is 30°. The alarm follows half a second later.
- **An island whose clocks flicker is never announced.** With east at 50.100 Hz and flagging one frame every two seconds, there was no `split` or `alarm` in 35 seconds. East was just in no group.
- **A station returns to the wrong island,** as the owner knows. With the islands keeping pace, eastgate was silent for a second and came back in ashford's group.
- **A long stop of the server can disconnect a reader that was keeping up.** After 22 seconds at 10 reports a second, a `trend` reader got an `error` and no `gap`.

## 2027-01-08, a second review, at 8b7a7d0
I looked where the review above didn't, and found six more bugs. I saw each in the built server over real sockets.

### What I tried
- Where a disturbance is said to begin, with lost frames, bad clocks, a glitch before it and a second one after it. Bugs 2 and 3 came from these.
- Bad clock frames with odd numbers or a slow link, and steps that a grid survives followed by a split or a rejoining. The other bugs are there.
- 30,000 drawn runs of repeated splits, pauses and dead stations, by a caller that isn't committed, to see how each ends. They had 2 to 9 stations, at 50 and 60 Hz. There was no panic. All ended with the right groups, but for 951 that I didn't judge because a corridor was still wide, and five in which a corridor's end had died (see the gaps). One had a needless `split`, which led to bug 5.
- Frames that are reordered, up to 0.9 s early or between instants, and empty or oversized datagrams in a backlog. Also a reader that keeps resuming with `watch N` through the simulator's scenes, and a second server on either port. All were right.
- Five minutes at full size, with 3,000 readers that hang up. None of 9,216,000 frames was lost, and memory stayed at about 170 MB. In 13 other full size scenes, through that caller, the slowest instant took 58 ms.

### Bugs, worst first
Each uses the same setup as above.

**1. A `split` names a connected station as the island, and shows the real island as connected.**
- Input: birchley's angle is 60° ahead from 6 s on, as after a line trips. By itself that causes no `split`. East runs at 49.980 Hz from 7 s.
- Right: one `split`, of east from the other three, as happens with a step of 40°. Birchley is never more than 60° from where it began against ashford and coldwater, and keeps exact pace with them after 6 s (rule 5). README.md says that splits are found with the right sides.
- Seen: a `split` at 14.6 s with birchley alone `ahead`. East stays in ashford's group, slipping at 7.2° a second, until a second `split` at 22.88 s. Birchley has `rejoined` at 24.44 s. With east at 49.900 Hz, the same happens at 8.06 s, 9.72 s and 10.44 s. No frame is lost or wild.

**2. One lost or flagged frame makes a `disturbance` name the wrong station, with no warning.**
- Input: dunmore's angle is 20° ahead from 6 s on. The others' are 5° ahead, coldwater's from 6.06 s and the rest from 6.08 s to 6.14 s. Dunmore's one frame at 5.98 s, or at 6 s, is lost.
- Right: dunmore is `first`, as happens without the loss, or at least `unseen`. README.md says that `unseen` has the stations that might have been first.
- Seen: `"first":["coldwater"],"unseen":[]` at 6.06 s. The `spread` leaves dunmore out altogether, though it moved first and furthest. With 5% of frames lost, about one jolt in ten would meet such a loss.
- Also: dunmore drops to 49.900 Hz at 6 s, coldwater at 6.1 s and the rest at 6.2 s. If dunmore's one frame at 5.98 s or 6 s reports a bad clock, the same wrong answer comes at 6.1 s.

**3. A second disturbance is said to begin at the stations that it reached last.**
- Input: angles step 5° ahead, dunmore's at 6 s, coldwater's at 6.2 s and the rest at 6.5 s. They step a further 20° in the same order, at 8.2 s, 8.4 s and 8.7 s. No frame is lost.
- Right: a second `disturbance` with dunmore `first`, as happens if the second steps are 0.4 s later. Dunmore had been calm for 2.2 s, and README.md asks for two.
- Seen: `"first":["ashford","birchley","eastgate","fernhill"],"unseen":[]` at 8.7 s. The 20° jolts at dunmore and coldwater are in no event.

**4. A station that reports a bad clock splits a whole grid, if that frame's numbers are out of range.**
- Input: dunmore's frame at 6 s reports a bad clock, with a good checksum, and its angle is 120° behind from that frame on. That frame gives 33.333 Hz, which is what losing 120° in 20 ms comes to.
- Right: no `split`, as happens if it gives 50.000 Hz. NOTES.md lets the frame count as damaged, but SPEC.md and rule 4 make no exception for it. README.md says that a station is listed as `bad_clock` however far out its clock is.
- Seen: dunmore is `absent` at 6 s and never `bad_clock`. A `split` comes at 6.12 s, and there were still two groups at 30 s. A frequency of 0 or a time of all ones does the same. Fernhill flagging 15 frames in a row at 0 Hz also brought a `split`.

**5. A rejoining is followed at once by a false `split`, of a station that's standing still.**
- Input: east runs at 50.100 Hz from 5 s to 15 s. From 12 s, while they're apart, birchley is 60° ahead and fernhill is 60° behind, which each island survives. From 15 s to 19 s, fernhill settles back at 2° a second.
- Right: one `rejoined` and no new `split`, as happens if fernhill doesn't settle. No angle moves by over 8° after the reconnection at 15 s (rule 5).
- Seen: `rejoined` at 18.58 s, a `split` of birchley from the other five at 18.7 s, and another `rejoined` at 20.58 s.

**6. A link with a delay of 50 ms is enough for a bad clock to split a whole grid.**
- Input: every frame arrives 50 ms after its instant, well within the wait. Dunmore's frame at 6 s reports a bad clock and is stamped 140 ms ahead. Its angle is 120° behind from that frame on.
- Right: no `split`, as happens without the delay (SPEC.md and rule 4).
- Seen: a `split` at 6.12 s, `bad_clock` at 6.14 s, and still two groups at 30 s. It looks like the known fault in NOTES.md, but that's said to need a `wait_ms` of over 100. This is at 100, and unlike bug 1 of the review above, the server isn't held up.

### Known gaps, for the owner to decide
README.md or NOTES.md allows each of these. I tried them, and they could mislead a control room.
- **A steady fall in frequency raises no event.** The whole grid fell at 40 mHz a second to below 48.4 Hz, with no `disturbance`.
- **A small glitch takes the blame for a real disturbance.** One reading at ashford was 3° out, and 1.5 s later a drop of 100 mHz spread from dunmore. The only `disturbance` had ashford `first`.
- **A slow slip through a whole turn leaves an alarm that doesn't clear.** East ran at 49.996 Hz for 250 s, with no `split`, and then kept pace at its first angles. `tie` stayed at 369° and in alarm.
- **A dead corridor end hides a reconnection, even if another corridor shows it.** With `tie` at -171°, east went silent, was reconnected, and came back without dunmore. There were still two groups 34 s later, with a second corridor from coldwater to eastgate `apart` at 18° and no slip.

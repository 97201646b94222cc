# Grid Phase Concentrator
This server tells a power grid's control room when parts of the grid have stopped turning together.

In a connected grid, the alternating voltage keeps nearly the same rhythm everywhere. An instrument at each substation, or *station*, reports its frequency and its *angle*, which is its position within that rhythm, many times a second. The server collects those reports over UDP and lines them up in time. People and programs in the control room connect over TCP as *readers*. They see the differences between the stations' angles, which stations still turn together, where a disturbance appeared first, and alarms and trends for the pairs of stations that they have chosen to watch.

## Try it
Run this in bash, from the project's folder. It builds the program, starts the server and six simulated instruments, and prints the server's events for 17 seconds.

    stet build
    tmp/main serve --grid grid.json --frames 127.0.0.1:4713 --readers 127.0.0.1:4714 &
    server=$!
    sleep 1
    tmp/main simulate --grid grid.json --to 127.0.0.1:4713 --scene split &
    exec 3<>/dev/tcp/127.0.0.1/4714; echo events >&3; timeout 17 cat <&3
    kill $server

The server first prints `readers on 127.0.0.1:4714`. Seven events follow, each on a line of JSON.

1. After four seconds, dunmore, eastgate and fernhill begin to run fast, and a `disturbance` names them.
2. Within a second, a `split` says that they have broken away. A `spread` then says how far the disturbance got.
3. At eight seconds they return to the others' frequency, which is another `disturbance` and `spread`.
4. Two to four seconds after they return, `rejoined` says that the grid is whole again.
5. The instruments stop at 15 seconds, and the grid goes `out_of_sight`.

The split looks like this, with your own instant and time:

    {"type":"event","instant":89970093245,"time":"2027-01-08T09:51:04.900Z","event":{"kind":"split","behind":["ashford","birchley","coldwater"],"ahead":["dunmore","eastgate","fernhill"]}}

To see every station's numbers, send `watch` in place of `events`. The simulator's other scenes are `steady`, `trip` (a generator is lost) and `bad-clock`, and `--loss 5` drops 5% of its frames.

## How it reads the grid
Each report comes in a *frame*, and belongs to an *instant*, such as one of 50 in a second. The server publishes a *snapshot* of every instant, once and in order, and lists the stations that were absent. It follows each angle around the circle, so the *unwrapped* angle goes from 179° to 181°, and doesn't jump to -179°.

Stations that turn together are a *group*. Their angles differ, but they *keep pace*, which means that the differences move by at most 1.5° a second. Stations that move faster than that against each other are *slipping*, as they do when part of the grid has been cut off as an *island*. Once they have slipped over 90°, the server announces a *split*, and each of its two *sides* becomes a group. So more than one group means that the grid is split.

The server looks for splits at every instant. It decides all else about groups at a *judgment*, which comes every two seconds and goes by the angles in those two seconds. Two stations have *held steady* if they were seen together across at least one of those seconds, and all of their differences were within 1.5° a second for that time. Two groups that have held steady are announced as *rejoined*.

A station is *lost* after half a second of silence. It's also lost at once if it reports a bad clock, since a wrong clock looks just like a wrong angle. A lost station leaves its group, and its unwrapped angle starts again from its next good report.

A station that's new, or back from being lost, is *placed* at a judgment. If it keeps pace with a group, it's shown there. If it's slipping, it *waits on* a group instead. It's then shown in no group, but its slip against that one counts toward a split. [Pauses and placing](#pauses-and-placing) has the finer rules.

A *glitch* is up to a tenth of a second of wild readings, after which the angle is back within 4° of the course that its frequency gives. If any step into, through or out of it is over 90°, it counts as no turn and no slip. Its readings are published as they come, and then the unwrapped angle returns to its course, even if that takes back a turn.

Read the [limits](#limits) before you rely on any of this.

## The grid file
[grid.json](grid.json) is a sample. It gives `nominal_hz` (50 or 60), `reports_per_second` (10 to 120), `wait_ms` (10 to 2000, how long an instant waits for missing stations), and up to 256 `stations`, each with an `id` and a `name`. It may also list [`corridors`](#corridors), which are the pairs of stations to watch.

## Frames
A datagram holds one frame of 26 bytes. Numbers are big-endian.

| Offset | Size | Field |
|-|-|-|
| 0 | 3 | `GPC` |
| 3 | 1 | 1 if the station's clock is bad, and otherwise 0 |
| 4 | 2 | The station's id |
| 6 | 8 | The time, in microseconds since 1970 UTC, before the year 10000 |
| 14 | 4 | The frequency in millihertz, from 40000 to 70000 |
| 18 | 4 | The angle in thousandths of a degree, signed, from -180000 to 179999 |
| 22 | 4 | The CRC-32 (as in zlib) of the bytes before it |

The angle is measured against a wave at the nominal frequency that's locked to UTC. A known station's frame that reports a bad clock, and has a good checksum, counts as a bad clock whatever its time, frequency and angle.

A reading that arrived before a station's bad clock frame is never measured against one that arrived after it, whatever their timestamps. If the frame isn't listed between the two, the station is also lost at the later one's instant, though that reading is shown.

## Readers
Send a command on a line. Each message that comes back is a line of JSON with a `type`.

| Command | Reply |
|-|-|
| `latest` | The newest instant |
| `watch` | Every instant from now on |
| `watch N` | Every instant from number N on, beginning with the whole `gap` if N is in one. The last 20 seconds are kept |
| `events` | The last 1,000 events, and then each new one, with its instant and time |
| `corridor NAME` | For every instant from now on, a `corridor` with the `instant`, the `time` and that corridor's members from the snapshot. An unknown name gets an `error`, and the connection closes |
| `trend NAME` | A `trend` for each whole second from now on, with that corridor's [averages](#trends). An unknown name is treated as in `corridor` |
| `status` | Counts of accepted, duplicate, late and early frames for each station, and of damaged frames and unknown ids |
| `grid` | The grid file's settings |

`watch`, `events`, `corridor` and `trend` include any `gap`. They go on until the connection closes, with a `heartbeat` after five quiet seconds. A reader that falls behind what's kept gets an `error` and is disconnected.

### Snapshots
This `snapshot` is shown on several lines. Instant N is N / `reports_per_second` seconds after 1970 began. Angles are in degrees.

    {"type":"snapshot","instant":89966829616,"time":"2027-01-07T15:43:12.320Z",
     "absent":["coldwater","eastgate"],"bad_clock":["fernhill"],
     "stations":[{"name":"ashford","frequency":50.098,"angle":32.462,"unwrapped":392.462,"difference":0.000},
                 {"name":"birchley","frequency":50.098,"angle":22.475,"unwrapped":382.475,"difference":-9.987},
                 {"name":"dunmore","frequency":50.500,"angle":-43.601,"unwrapped":676.399,"difference":0.000}],
     "groups":[{"id":1,"reference":"ashford","stations":["ashford","birchley"]},
               {"id":2,"reference":"dunmore","stations":["dunmore"]}],
     "events":[]}

`unwrapped` counts whole turns, and `difference` is the station's angle from its group's `reference`.

If the server falls over ten seconds behind, as when its clock is set forward, a `gap` with `first` and `last` stands for a run of instants at which every station was absent.

### Events
| An event's `kind` | When | It has |
|-|-|-|
| `split` | Stations of a group, or waiting on it, have slipped over 90° against each other for over 100 ms. Movement of 1.5° a second is forgiven | The stations `behind` and `ahead` |
| `rejoined` | A judgment finds that two groups have held steady against each other, and no [wide corridor](#corridors) keeps them apart | Both `sides`, less any station that's still slipping |
| `out_of_sight` | A group's last station is lost, or was only there by a guess and has moved | The `group` |
| `disturbance` | A station that was calm for two seconds has a frequency 25 mHz from its recent average, or a jolt of 2° | The stations that were `first`, and the `unseen` ones that might have been |
| `spread` | The disturbance has reached no new station for two seconds | The instant it `began`, and the `arrivals` in order |
| `alarm` | A corridor that's not in alarm has been `joined` and over its limit, either way, for half a second's worth of instants in a row, rounded up | The `corridor` and its `angle` |
| `cleared` | A corridor in alarm has been `joined` and at least 2° inside its limit for five seconds' worth of instants in a row, or is `apart` | The `corridor`, and the `reason`, which is `within` or `apart` |

A station is among a disturbance's `first` or `unseen` if, in the two seconds before, it was lost or its angle jolted across missing frames. To miss a frame and come back on course isn't enough, unless that was at the disturbance's instant or the one before. Movement across a bad clock frame never makes a station `first`.

A split's sides go by who is slipping, and always part two stations that have slipped over 90°. If they can also be chosen so as to part no two stations that were seen to keep pace over the last second, they are. Otherwise the group is cut at the widest gap in how far its stations have moved.

One station speaks for each group in a rejoining. In the two seconds judged, it has to have held steady against at least half of the others shown there, unless none of them has.

## Corridors
A *corridor* is a pair of stations whose difference in angle is watched, such as the two ends of a power line. The grid file may name up to 64. Each has a name of its own, formed as a station's is, two different stations as its *ends*, and a `limit` of 5 to 180 whole degrees:

    "corridors":[{"name":"tie","from":"coldwater","to":"dunmore","limit":30}]

If there are any, each snapshot lists them in that order:

    "corridors":[{"name":"tie","alarm":false,"state":"joined","angle":16.200,"slip":0.004}]

| `state` | The first that applies |
|-|-|
| `unseen` | An end has no good report at this instant, so there's no `angle` or `slip` |
| `unplaced` | An end is in no group |
| `apart` | The ends are in different groups |
| `joined` | They're in the same group |

`angle` and `slip` are the angle and the frequency at `from`, less those at `to`. The angle is the short way around, from -180° to below 180°, except while `joined`. Then it counts whole turns as a `difference` does, whatever becomes of the group's reference, and begins afresh after being `unplaced` or `apart`.

An `unseen` instant pauses the count toward an `alarm` or a `cleared`. A lost end, a `gap`, or an `unplaced` or `apart` instant starts it again. An alarm stands until it's cleared, also through a `gap`, and only a restart forgets it. A snapshot's `alarm` includes that instant's events, which follow its other events in the corridors' order.

Two groups stay two if a corridor has an end in each and is *wide*: over both its limit and 90°, the short way, at most of its sightings in the two seconds judged. That includes a side that's coming back into sight. Once a corridor has prevented a rejoining, the two groups are in a *standoff*, and a pause at its ends doesn't undo that.

### Trends
`trend NAME` sends a line for each whole UTC second, as soon as its last instant is published. It begins with the first second of which no instant has been published yet.

    {"type":"trend","name":"tie","first":89966829600,"last":89966829649,"time":"2027-01-07T15:43:12.000Z",
     "state":"joined","alarm":false,"seen":50,"angle":9.000,"slip":0.000}

`first` and `last` are the second's instants, and `time` is that of the first. `state` and `alarm` are as at the last. `seen` counts the instants at which the corridor wasn't `unseen`. `angle` and `slip` are the averages of its values at those, wild ones included, to the nearest thousandth, with halves rounded away from zero. Both are left out if `seen` is 0.

**A wrap isn't averaged as a jump.** If the corridor's angle wraps within a second, or drops its whole turns as it stops being `joined`, it's followed through that as `unwrapped` is. So 179° and -179° average -180°, and not 0°. Such an average goes the short way, unless the corridor was `joined` when it was last seen in that second, and then it has that instant's turns.

A second that has no instant outside a `gap` gets no line. In any other, a gap's instants count as `unseen`, with the alarm as it stood. If a gap takes the end of such a second, that second's line comes just before the `gap`.

## Pauses and placing
A station that's among a snapshot's `stations` but in no group hasn't been placed yet, so nothing is known to connect it to the others. It has no `difference`, is no group's `reference`, and has no say in a rejoining. Any station that's new, back from a pause or left out of a rejoining, also after a start or a `gap`, is like that for up to three seconds. It goes on waiting while it's slipping against the group, which means that both of these hold:
- It hasn't held steady against any station that's shown there.
- On balance, its angle against them has moved by over 1.5° for each second since it came into sight.

At the first judgment that finds it no longer slipping, it's placed with no event, so a station that only swings is soon placed. If it slips on, a `split` is announced. So **one group with stations outside it may be a split that hasn't been confirmed yet.**

A station may be slipping against every group that's shown, and waiting on none of them, as when its side is out of sight. At the next judgment, it begins to wait on the one that it has kept closest pace with, and its slip counts from then.

A pause in good reports, however long, doesn't end a split. If a side goes `out_of_sight`, the first of its stations to return bring it back within three seconds, with its old id and no new `split`. If it has held steady against another group, `rejoined` is announced. A returning station whose side is known, and which holds steady against that side, goes back there, even if it holds steady against another group too. The side of a station that missed the split itself may have to be guessed, as [NOTES.md](NOTES.md) describes.

## Limits
### A split can be missed, or seem to end
- An island that keeps pace with the rest looks connected, unless a wide corridor between them is in sight. Islands that keep pace 81° apart are announced as `rejoined`, even across a corridor whose limit is 30°, and only its alarm follows.
- One wild reading, while a wide corridor's end is silent, can rejoin islands that are far apart.
- A `gap` or a restart forgets the groups. If a split is still going on, only one side is in a group until they have slipped a further 90°. If its islands keep pace, they're shown as one group, and the only sign is a corridor's alarm.
- A clock that keeps flickering may leave its station in no group for good, so an island of such stations is never announced. The same goes for any station that's always lost again before it has slipped 90°.
- A slip that's slower than about 4 to 8 mHz is never announced, and a station that comes back slipping that slowly may wait for good. If the slip adds up to a whole turn, a corridor across it keeps that turn, and its alarm doesn't clear.

### A split can be false, or outlast a reconnection
- A bad clock frame that's lost or overtaken on the way may not prevent a `split`.
- An angle that goes right around in steps of 90° or less has really turned, however quickly, and can cause a `split`.
- A lasting step of about 180° can briefly split stations that moved together.
- A rejoining can be followed by a brief false `split` while a station settles.
- If a wide corridor's end never comes back, a reconnection that nobody saw, or that was approached at under 1.5° a second, stays hidden until a restart. That's so even if another corridor shows it.
- An island of one station that has a glitch every two seconds is never announced as `rejoined`.

### A station can be put on the wrong side
- A step in the last second before a split may decide its sides.
- While two islands keep pace, a station that's new or missed the split may be placed in the wrong one.
- In a group of two, neither station can be outvoted, so the one that speaks for it can rejoin alone.

### A disturbance can be missed or misplaced
- A steady fall in frequency, such as 40 mHz a second across the whole grid, raises no event however far it goes.
- A wild reading of a few degrees is a disturbance, and takes the blame for a real one that follows within two seconds.
- A second disturbance, while the first is still spreading, can be said to begin where it arrived last.

### The server needs care
- It has no sign-in. Anyone who can reach its ports can read, or pose as a station, so keep both on a private network.
- It saves nothing, and never publishes the instants that pass while it's down.
- It needs a well-set clock. If that's set back, nothing is published until it has caught up, so restart the server after a large correction.
- If the server is held up for over 20 seconds, a reader that was keeping up can get an `error` and be disconnected, with no `gap`.
- Frames that overflow the socket's buffer are lost uncounted, and their stations are absent. At full size, which is 256 stations at 120 reports a second, that takes a stall of about a tenth of a second.
- At full size, frames can be lost if half of the stations return to a standoff at once with over 1° of noise.

## What's proved
`stet prove --thorough` proves the following for every input. The claims about whole runs are in src/rules/, and each covers the time from a start or a `gap` to the next. Those about groups go by the unwrapped angles, so a turn that's miscounted, outside the cases below, passes for real slip.

- **Once and in order.** In one run, each instant or gap that's released begins just where the last one ended. None is released before its time, and once its wait is over, no silent station can hold it back. Each one's line is added to the readers' history, which nothing else adds to. A stream other than `trend` sends each line that it fetches once, and then fetches the one that follows it. The proof stops where a line is handed to the connection.
- **Absent stations.** A released instant holds just the reports that were accepted for it, and no station is called absent before the wait is over. Its line of JSON lists each station exactly once: as `absent`, as `bad_clock`, or with the frequency and angle of its own aligned report. A gap lists every station as absent.
- **Wraparound.** An unwrapped angle is always the aligned report's angle plus whole turns. Unless a bad clock frame came between two readings, the turns are counted exactly in these cases, wherever the angle crosses the seam, except if this step or one of the last few was over 90° from what the frequency explains, and so may be part of a glitch:
  - A move of up to 90° between consecutive instants, within 2 Hz of nominal.
  - A move across up to half a second of lost frames, at any frequency, if the frequencies at both ends explain it to within 170°.
- **Glitches.** Take a station at a steady frequency, whose last few readings kept to one course. A glitch of any angles at consecutive instants leaves no turn in the reading that ends it, if it has a step of over 90°. One wild angle leaves none whatever its size.
- **Differences.** A `difference` is between two stations of one group that both have good reports, and is that of their unwrapped angles plus whole turns. At first they make the two stations' usual difference the short way around. Those turns then stay the same, also through lost frames, until the reference changes or one of the two is lost.
- **Bad clocks.** A station that's listed as `bad_clock` is lost at that instant. Only a station with a good report at that very instant is shown in a group, on a side of a split, or as first to be disturbed. Whatever becomes of a bad clock frame once it's taken, an angle is never followed from a reading that was taken before it to one that was taken after it, or back. The station is lost there instead. That every bad clock frame is taken, in the order of its arrival, is only tested.
- **No false split.** If the stations' unwrapped angles keep exactly the same differences, no split is announced, whichever of them come and go. That holds though a lost station comes back at any new angle, and though the differences at one instant of the run are wild, which means over 3° out. On any grid, a split is only announced once the server has counted over 90° of slip between two stations that are in one group or waiting to join it.
- **Groups.** No station is shown in two groups. Until a split has been announced, there's at most one group and no `rejoined`.
- **Islands stay apart.** Take any stations that were all lost at once or are new, and that have slipped against each of the others ever since, by over 1.5° a second between any two sightings. None of them is shown in a group with any of the others, whatever pauses follow. That says nothing of an island of which only some stations paused, or once noise or a wild reading has made any two sightings seem in step. On any grid, a waiting station is only shown in a group where nobody else is, or where it was found to keep pace with a station that's shown.
- **Rejoining.** `rejoined` is announced only if a station on each of its sides has held steady against the other in the last two seconds, at sightings that span at least a second. Its sides were shown in two different groups, which become one. It names no lost station, and none that has slipped against all of the other side between every two sightings in those two seconds.
- **Wide corridors.** No `rejoined` names one end of a wide corridor on each of its sides. That's only part of keeping two islands apart: it doesn't cover an end that's silent, in no group, or placed in the wrong one.
- **A corridor's numbers.** It has numbers just when both ends have good reports at that very instant. They're the differences of those reports, give or take whole turns of the angle, which is the short way unless it's `joined`. While it's `joined`, the angle is the difference of the unwrapped angles plus turns that stay the same, also through lost frames, until an end is lost or the ends are `unplaced` or in different groups.
- **Alarms.** A corridor's `alarm` and `cleared` alternate, also across a `gap`, and neither comes unless both ends have good reports. Each comes just when its rule above says.
- **Trends.** A `trend` stream takes its corridor's instants and gaps once each, in order. From the first whole second on, each second's message is made once, as its last instant is taken, and before the `gap` if that's in one. The only seconds without a message have no instant outside a gap. The proof stops before those messages are written to the connection.
- **A trend's numbers.** `state`, `seen` and `slip` are exactly as described, and so is `alarm` unless a gap takes the second's end. An instant at which an end is `absent` or `bad_clock` isn't counted. If the second has no gap and neither end is lost in it, `angle` is the average difference of the ends' unwrapped angles, to the nearest thousandth, give or take whole turns.
- **Damaged datagrams.** No bytes can make the frame decoder panic.

## What's only tested
`stet test --thorough --scripts` checks the following on chosen and random inputs, but none of it is proved.

- **Events do come.** The proofs about groups only say what can't happen. The tests check that real splits and rejoinings are found, with the right sides, and that every island that slips far enough ends as a group.
- **Noise and glitches.** Swings, load changes, noise and glitches cause no split, even if glitches recur or overlap. A glitch leaves no turn behind after lost frames or another glitch, or while the frequency changes. No wild reading or glitch decides two stations' usual difference, which is a recent one, or the turns of a `difference`.
- **Splits.** A split takes 100 ms, and a glitch neither changes its sides nor hides a slip. Its sides part two stations that have slipped over 90°, and none that have just kept pace, whatever steps they survived before. Slip that nobody saw isn't counted once stations have moved or split.
- **Placing.** An island comes back with its id, and a returning station goes back to its known side while two islands keep pace. A station has to keep pace with most of a group, and not just one member, and one that only swings is soon placed. The right stations speak for a group and are its reference.
- **Frames.** The checksum catches damage. The angle of a frame that's between two instants is carried to the nearest one. A station is listed as `bad_clock` however far out its clock or its numbers are, even if it flags just one frame.
- **Disturbances.** They're noticed at the right time and place, with the right stations `unseen`.
- **Corridors.** They're read from the grid file, and a `joined` one begins the short way, whatever glitches there are. A wide corridor keeps a returning side apart, and no run of pauses then lets it rejoin.
- **Trends.** A trend's lines are sent, with the right `time`, and the right `alarm` if a gap takes the second's end. Its `angle` is the plain average unless there's a wrap, has the right turns and rounding of halves, and is right in a second with a gap or a lost end.
- **Readers.** A snapshot has all of its instant's groups, corridors and events, under the names given here, and the `events` and `corridor` streams have the right lines. Streams begin where they should, lines are kept for as long as they should be, and a slow reader holds nobody up. That instants enter the readers' history in order is also checked on every call.
- **The whole server.** Its sockets work, a restart repeats no instant, and grouping starts again after a gap. No run of valid reports makes the collector panic.
- **Full size.** test/full_size.py runs 256 stations and 64 corridors at 120 reports a second, with a reader of each trend. When measured by hand, that lost no frame, and took a tenth to a third of one core, and up to 180 MB.

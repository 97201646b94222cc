// Plays the sample grid's datagrams through a collector, on a simulated clock.
import crc
import random
import ./angle { degree }
import ./frame { Frame }
import ./grid { Rate, WaitMs }
import ./intake { Tally }
import ./stories/rig {
  Story, ashford, dunmore, each_head_start, east, fernhill, just_tie, names, sample_grid,
  steady_frame, west,
}
import ./timeline
import ./trend { Second, Trend }

with Intake = Tally(sample_grid())

// Times are from the first frame.
data Setup {
  rate: Rate = 50,
  wait_ms: WaitMs = 100,
  head_start: Duration = 0s,               // how long the server has been up
  delay: Duration = 0s,                    // of every link
  stops: List<(Duration, Duration)> = [],  // from when and until when the server is held up
}

// `send` is given a station, the time, and the frame that a sound instrument would send then. It
// returns the datagram, if there is one.
fn collect(setup: Setup, length: Duration, send: fn(Size, Duration, Frame) -> List<u8>?) -> Story {
  grid = Grid { ..sample_grid(just_tie, setup.rate), wait_ms: setup.wait_ms }
  start = Moment.from_seconds(Clock.now().seconds() + 5)
  end = start + length + 1ms * setup.wait_ms + 100ms
  _ = tasks.sleep(start - setup.head_start - Clock.now())
  var collector = Collector(grid, Aligner(grid, Clock.now())), sent = 0
  var story = Story(grid, timeline.of(grid).time_of(collector.aligner.next) - start)
  while tasks.sleep(poll_interval) is :woke and Clock.now() < end {
    elapsed = Clock.now() - start
    if setup.stops.any(((from, until)) => from < elapsed < until) { continue }
    while 1s * sent / setup.rate + setup.delay <= elapsed {
      time = 1s * sent / setup.rate
      for station in 0..6 {
        bytes = send(station, time, steady_frame(station, start + time)) else continue
        collector.take_datagram(bytes)
      }

      sent += 1
    }

    while collector.aligner.publish(Clock.now()) is some(:row(row)) {
      story.add(row, collector.monitor.observe(row))
    }
  }

  story
}

// The frame of a clock that's out by `error`, which has put the angle so many degrees ahead.
fn Frame.stepped(self, error: Duration, degrees: Int, is_flagged: Bool) -> Frame {
  Frame {
    ..self,
    time: @time + error,
    has_bad_clock: is_flagged,
    angle: angle.wrap(@angle + degrees * degree),
  }
}

fn Story.times_flagged(self, station: Size) -> List<Duration> {
  times = List.filled_by(@snapshots.size, at => @time_at(at))
  times.filter(time => @shown_at(time).bad_clock.has(names[station]))
}

// A step of the angle may well put a corridor over its limit, but it causes nothing else.
fn Story.expect_calm(self) {
  expect @events_where(event => event is not (:alarm(_) | :cleared(_) | :out_of_sight(_))) == []
}

// It includes the instant at `last`.
fn Story.expect_whole(self, from: Duration, last: Duration, stations: List<Size>) {
  @expect_groups(from, last + 20ms, [(1, stations)])
}

test "a flagged step is listed in its place, and is no split, though the server is held up" {
  (count, until) = each((1, 6.2s), (10, 6.5s))
  story = collect(
    Setup { head_start: each_head_start(), stops: [(5.98s, until)] },
    13s,
    (station, time, sound) => {
      if station != dunmore or time < 6s { return sound.encode() }
      sound.stepped(0s, 120, is_flagged: time < 6s + 20ms * count).encode()
    },
  )

  expect story.times_flagged(dunmore) == List.filled_by(count, at => 6s + 20ms * at)
  story.expect_calm()
  story.expect_whole(10s, 13s, west + east)
}

test "a clock that steps back among the instants that are waiting is no split or disturbance" {
  step_at = 7s + 100ms * each(0..20)
  story = collect(Setup { wait_ms: 2_000 }, 16s, (station, time, sound) => {
    if station == ashford { return none }
    if station != fernhill or time < step_at { return sound.encode() }
    sound.stepped(-1.5s, 120, is_flagged: time == step_at).encode()
  })

  expect story.times_flagged(fernhill) == [step_at - 1.5s]
  story.expect_calm()
  story.expect_whole(13s, 16s, west[1..] + east)
}

type Delay = Int where 0 <= it <= 300

// Each flagged frame has any timestamp, and leaves its clock and its angle anywhere. The last one
// sets the clock right.
test "no flagged step is ever measured, whatever the timestamps, the wait and the delays" (
  wait_ms: WaitMs,
  delay_ms: Delay,
  are_faulty: [Bool; 6],
  has_silent_station: Bool,
  seed: Int,
) {
  var rng = random.new(seed), errors = [0ms; 6], steps = [0; 6]
  stops = List.filled_by(rng.below(4), _ => {
    from = 1ms * rng.below(9_000)
    (from, from + 1ms * rng.below(1_500))
  })

  setup = Setup { rate: 10, wait_ms, delay: 1ms * min(delay_ms, wait_ms - 10), stops }
  story = collect(setup, 15s, (station, time, sound) => {
    if has_silent_station and station == ashford { return none }
    is_flagged = are_faulty[station] and (time == 9s or (time < 9s and rng.chance(0.03)))
    if not is_flagged {
      return sound.stepped(errors[station], steps[station], false).encode()
    }

    errors[station] = if time == 9s { 0ms } else { draw_error(edit rng) }
    steps[station] = rng.below(360)
    stamp_error = if rng.chance(0.5) { errors[station] } else { draw_error(edit rng) }
    sound.stepped(stamp_error, steps[station], true).encode()
  })

  story.expect_calm()
  expect story.snapshots.last() is some(shown)
    and shown.groups is [group]
    and group.stations == names[Int(has_silent_station)..]
}

fn draw_error(edit rng: random.Rng) -> Duration {
  1ms * rng.between(-100, 100) * [0, 1, 5, 25][rng.below(4)]
}

// Dunmore's flagged frame is stamped 140 ms ahead, so the readings after it come before its
// listing.
fn collect_misplaced_flag(head_start: Duration) -> Story {
  collect(Setup { head_start, delay: 50ms }, 13s, (station, time, sound) => {
    if station != dunmore or time < 6s { return sound.encode() }
    sound.stepped(if time == 6s { 140ms } else { 0s }, -120, is_flagged: time == 6s).encode()
  })
}

test "a station that's lost to a flag that's listed elsewhere still has its readings shown" {
  story = collect_misplaced_flag(head_start: 0s)
  expect story.times_flagged(dunmore) == [6.14s]
  shown = story.shown_at(6.02s)
  expect shown.groups.all(group => not group.stations.has("dunmore"))
  expect (shown.stations[dunmore].unwrapped, shown.stations[dunmore].difference) == (23.0, none)
  expect (shown.corridors[0].state, shown.corridors[0].angle) == (:unplaced, 129.0)
  story.expect_calm()
  story.expect_whole(10s, 13s, west + east)
}

test "a trend leaves out just the instant that a flag missed, and the one where it's listed" {
  story = collect_misplaced_flag(each_head_start())
  var trend = Trend(50, story.shown_at(6s).instant), ended: Second? = none
  for analysis in story.during(6s, 7s) { ended = trend.add(analysis.corridors[0]) }
  line = messages.second(sample_grid(), 0, ended else panic("the second is over")).line()
  expect line.ends_with(`"seen":48,"angle":129.000,"slip":0.000}` + "\n")
}

// Overwrites part of a frame, and mends the checksum.
fn Frame.encode_with(self, at: Size, part: [u8]) -> List<u8> {
  var bytes = @encode()
  for offset, byte in part { bytes[at + offset] = byte }
  bytes.truncate(frame.size - 4)
  bytes.put_be32(crc.crc32(0, bytes))
  bytes
}

test "a flagged frame counts as a bad clock, though its frequency or its time is out of range" {
  (at, part) = each<(Size, List<u8>)>(
    (14, copy u32(33_333).be_bytes()),
    (14, [0, 0, 0, 0]),
    (6, List.filled(8, u8(0xff))),
  )
  story = collect(Setup { head_start: each_head_start() }, 13s, (station, time, sound) => {
    if station != dunmore or time < 6s { return sound.encode() }
    stepped = sound.stepped(0s, -120, is_flagged: time == 6s)
    if time == 6s { stepped.encode_with(at, part) } else { stepped.encode() }
  })

  expect Intake.current().damaged == 0
  expect story.times_flagged(dunmore) is [time] and 6s <= time <= if at == 6 { 6.1s } else { 6s }
  story.expect_calm()
  story.expect_whole(10s, 13s, west + east)
}

type Flags = u8 where it <= 3
type Harm = flipped | cut | padded | misnamed

// Any number that's given takes the place of a sound one.
test "a known station's intact flag is always heard, and any other damage is counted" (
  is_known: Bool,
  flags: Flags,
  micros: u64?,
  frequency: u32?,
  angle: i32?,
  harm: Harm?,
) {
  story = collect(Setup { rate: 10 }, 1s, (station, time, sound) => {
    if station != dunmore or time != 500ms { return none }
    var bytes = List<u8>()
    bytes.extend(if harm == :misnamed { "GPD" } else { "GPC" })
    bytes.push(flags)
    bytes.put_be16(if is_known { sound.station_id } else { 99 })
    bytes.put_be64(micros else u64(sound.time.micros()))
    bytes.put_be32(frequency else 50_000)
    bytes.put_be32(u32.wrap(angle else 0))
    bytes.put_be32(crc.crc32(0, bytes) ^ u32(Int(harm == :flipped)))
    if harm == :cut { bytes.truncate(frame.size - 1) }
    if harm == :padded { bytes.push(0) }
    bytes
  })

  is_heard = is_known and flags == 1 and harm is none
  is_in_range = (micros else 0) < 253_402_300_800_000_000
    and 40_000 <= (frequency else 50_000) <= 70_000
    and -180_000 <= (angle else 0) < 180_000
  is_sound = harm is none and flags <= 1 and is_in_range
  expect story.times_flagged(dunmore).size == Int(is_heard)
  expect Intake.current().damaged == Int(not is_heard and not is_sound)
  expect Intake.current().unknown_station == Int(is_sound and not is_known)
}

import ./frame { Phasor }
import ./grid { Station }

// Instant n is at n tenths of a second, and waits for a quarter of a second.
fn new_aligner() -> Aligner {
  stations = [Station { id: 1, name: "a" }, Station { id: 2, name: "b" }]
  Aligner(Grid { nominal_hz: 50, reports_per_second: 10, wait_ms: 250, stations }, at(0))
}

fn at(ms: Int) -> Moment { Moment.from_ms(ms) }

fn frame_at(ms: Int, angle: Int = 0, has_bad_clock: Bool = false) -> Content {
  if has_bad_clock { return :bad_clock(at(ms)) }
  :good(Phasor { time: at(ms), frequency: 50_000, angle })
}

fn good(angle: Int) -> Report { :good(Reading { frequency: 50_000, angle }) }

fn row(instant: Instant, a: Report, b: Report) -> Publication {
  :row(Row { instant, reports: [a, b] })
}

test "a complete instant is published as soon as it has come" {
  var aligner = new_aligner()
  expect aligner.offer(0, frame_at(100, 1), at(90)) == :accepted
  expect aligner.offer(1, frame_at(101, 2), at(90)) == :accepted
  expect aligner.publish(at(99)) is none
  expect aligner.publish(at(100)) == row(1, good(1), good(2))
  expect aligner.publish(at(100)) is none
}

test "a complete instant waits its turn behind one with a silent station" {
  var aligner = new_aligner()
  for station in 0..2 { _ = aligner.offer(station, frame_at(200, 2), at(200)) }
  _ = aligner.offer(1, frame_at(100, 1), at(210))
  expect aligner.publish(at(349)) is none
  expect aligner.publish(at(350)) == row(1, :absent, good(1))
  expect aligner.publish(at(350)) == row(2, good(2), good(2))
  expect aligner.offer(0, frame_at(100), at(351)) == :late
}

test "the first report stands, unless its clock turns out to be bad" {
  var aligner = new_aligner()
  for station in 0..2 { _ = aligner.offer(station, frame_at(100, 1), at(100)) }
  expect aligner.offer(0, frame_at(100, 2), at(100)) == :duplicate
  expect aligner.offer(1, frame_at(100, 2, has_bad_clock: true), at(100)) == :accepted
  expect aligner.offer(1, frame_at(100, 3), at(100)) == :duplicate
  expect aligner.publish(at(100)) == row(1, good(1), :bad_clock)
}

test "a report from the future is refused, and a bad clock's goes by its arrival" {
  var aligner = new_aligner()
  expect aligner.offer(0, frame_at(1_100), at(100)) == :accepted
  expect aligner.offer(0, frame_at(1_200), at(100)) == :early
  expect aligner.offer(1, frame_at(9_000_000, has_bad_clock: true), at(110)) == :accepted
  expect aligner.publish(at(350)) == row(1, :absent, :bad_clock)
}

test "a clock that's set forward makes gaps around what was reported" {
  var aligner = new_aligner()
  _ = aligner.offer(0, frame_at(50_000, 1), at(100_000))
  expect aligner.publish(at(100_000)) == :gap(1, 499)
  expect aligner.publish(at(100_000)) == row(500, good(1), :absent)
  expect aligner.publish(at(100_000)) == :gap(501, 997)
  expect aligner.publish(at(100_000)) is none
}

type Offset = Int where -15 <= it <= 15
type Step = send(is_first: Bool, tenths: Offset) | pass(u8) | set_clock(seconds: Offset)

test "instants come once and in order, with just what was accepted" (steps: List<Step>) {
  var aligner = new_aligner(), now = 0, next = 1, accepted = Map<(Int, Int), Int>()
  for number, step in steps {
    match step {
      :send(is_first, tenths) => {
        (instant, station) = (max(now / 100 + tenths, 0), if is_first { 0 } else { 1 })
        outcome = aligner.offer(station, frame_at(instant * 100, number), at(now))
        is_open = next <= instant <= now / 100 + 10
        expect (outcome is :accepted) == (is_open and not accepted.has((instant, station)))
        if outcome is :accepted { accepted[(instant, station)] = number }
      }
      :pass(ms) => now += ms
      :set_clock(seconds) => now = max(now + seconds * 1_000, 0)
    }

    while aligner.publish(at(now)) is some(publication) {
      expect publication.first() == next
      next = publication.last() + 1
      if publication is :row(Row { instant, reports }) {
        for station, sent in reports {
          expect sent.reading()?.angle == accepted.swap_remove((instant, station))
        }
      }
    }

    expect next * 100 + 250 > now
    expect accepted.all((key, _) => key.0 >= next)
  }
}

test "a bad clock's frame is never refused as early, however long the wait" (ahead: u16) {
  var aligner = Aligner { ..new_aligner(), wait: 2s }
  expect aligner.offer(0, frame_at(160 + Int(ahead), has_bad_clock: true), at(160)) == :accepted
}

test "a bad clock's frame is listed though the instant nearest its arrival is out" {
  var aligner = Aligner { ..new_aligner(), wait: 20ms }
  expect aligner.publish(at(130)) == row(1, :absent, :absent)
  expect aligner.offer(0, frame_at(9_000_000, has_bad_clock: true), at(130)) == :accepted
  expect aligner.publish(at(220)) == row(2, :bad_clock, :absent)
}

test "a bad clock that's slow by about the wait is listed" {
  var aligner = new_aligner()
  expect aligner.publish(at(360)) == row(1, :absent, :absent)
  expect aligner.offer(0, frame_at(140, has_bad_clock: true), at(360)) == :accepted
}

type ClockError = Int where -3_000 <= it <= 3_000
type Delay = Int where 0 <= it < 100

test "a station that keeps reporting a bad clock is listed so, wherever its clock is" (
  wait_ms: grid.WaitMs,
  error: ClockError,
  delay: Delay,
) {
  var aligner = Aligner { ..new_aligner(), wait: Duration.from_ms(wait_ms) }
  for tenths in 30..80 {
    now = tenths * 100 + delay
    while aligner.publish(at(now)) is some(:row(Row { instant, reports })) {
      expect instant < 40 or reports[0] is :bad_clock
    }

    _ = aligner.offer(0, frame_at(now + error, has_bad_clock: true), at(now))
  }
}

test "a clock that steps back to an instant that went out early is listed as bad" {
  var aligner = new_aligner()
  for station in 0..2 { _ = aligner.offer(station, frame_at(100), at(100)) }
  expect aligner.publish(at(100)) == row(1, good(0), good(0))
  expect aligner.offer(0, frame_at(107, has_bad_clock: true), at(200)) == :accepted
  expect aligner.publish(at(450)) == row(2, :bad_clock, :absent)
}

test "a late copy of a bad clock's frame spoils no other instant" {
  var aligner = new_aligner()
  flagged = frame_at(100, has_bad_clock: true)
  for station in 0..2 { _ = aligner.offer(station, flagged, at(100)) }
  expect aligner.publish(at(100)) == row(1, :bad_clock, :bad_clock)
  expect aligner.offer(0, flagged, at(110)) == :late
}

test "a station that reports a bad clock just once is listed so, wherever its clock is" (
  wait_ms: grid.WaitMs,
  error: ClockError,
  delay: Delay,
) {
  var aligner = Aligner { ..new_aligner(), wait: Duration.from_ms(wait_ms) }, listings = 0
  for tenths in 1..80 {
    (time, now) = (tenths * 100, tenths * 100 + delay)
    sent = if tenths == 40 { frame_at(time + error, has_bad_clock: true) } else { frame_at(time) }
    _ = aligner.offer(0, sent, at(now))
    _ = aligner.offer(1, frame_at(time), at(now))
    while aligner.publish(at(now)) is some(:row(Row { reports, .. })) {
      if reports[0] is :bad_clock { listings += 1 }
    }
  }

  expect listings == 1
}

test "a bad clock's frame begins a new era, even if it's dropped" {
  var aligner = new_aligner()
  flagged = frame_at(100, has_bad_clock: true)
  expect [aligner.offer(0, flagged, at(100)), aligner.offer(0, flagged, at(100))]
    == [:accepted, :duplicate]
  for station in 0..2 { _ = aligner.offer(station, frame_at(200), at(200)) }
  expect aligner.publish(at(350)) == row(1, :bad_clock, :absent)
  expect aligner.publish(at(350))
    == row(2, :good(Reading { frequency: 50_000, angle: 0, era: 2 }), good(0))
}

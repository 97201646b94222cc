// Relates instants to the clock, and frequency to angle.
import ./frame { Millihertz }
import ./grid { Grid, NominalHertz, Rate }

const micros_per_second = 1_000_000

// Instants are numbered from the start of 1970, and each whole second is one of them.
pub type Instant = Int

pub data Timeline { nominal_hz: NominalHertz, rate: Rate }

pub fn of(grid: Grid) -> Timeline {
  Timeline { nominal_hz: grid.nominal_hz, rate: grid.reports_per_second }
}

// Rounds up to a whole microsecond, so the instant has come by the time that's returned.
pub fn Timeline.time_of(self, instant: Instant) -> Moment {
  micros = instant.mul_div(micros_per_second, @rate, :ceiling) else panic("no clock reaches that")
  Moment.checked_from_micros(micros) else panic("no clock reaches that")
}

// The last instant that has come by `time`.
pub fn Timeline.latest_by(self, time: Moment) -> Instant {
  claim result * micros_per_second <= time.micros() * @rate < (result + 1) * micros_per_second

  time.micros().mul_div(@rate, micros_per_second, :floor) else panic("it's less than the time")
}

pub fn Timeline.nearest_to(self, time: Moment) -> Instant {
  claim 2 * (result * micros_per_second - time.micros() * @rate).abs() <= micros_per_second

  time.micros().mul_div(@rate, micros_per_second, :half_up) else panic("it's less than the time")
}

// How many whole instants fit in `duration`.
pub fn Timeline.count_in(self, duration: Duration) -> Int {
  duration.micros() * @rate / micros_per_second
}

// The most instants that something which lasts for `duration` can touch.
pub fn Timeline.most_in(self, duration: Duration) -> Int {
  (duration.micros() * @rate).ceil_div(micros_per_second)
}

pub fn Timeline.duration_of(self, instants: Int) -> Duration { 1s * instants / @rate }

// How far `frequency` is above the nominal one, in millihertz.
pub fn Timeline.deviation(self, frequency: Millihertz) -> Int { frequency - @nominal_hz * 1_000 }

// An angle is measured against a wave at the nominal frequency, so it stands still at that
// frequency, and gains a turn a second for each hertz above it.
pub fn Timeline.angle_gained(self, frequency: Millihertz, duration: Duration) -> Int {
  @deviation(frequency) * 360 * duration.micros() / micros_per_second
}

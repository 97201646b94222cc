// Notices disturbances, and the order in which they reach the stations.
import ./angle { degree }
import ./timeline { Instant, Timeline }
import ./track { Sample, Sight, are_seen }

// A station is upset when its frequency is this many millihertz from its recent average…
const frequency_threshold = 25
const averaging_time = 500ms

// …or when its angle moves this much more in one instant than its frequency explains.
const jolt_threshold = 2 * degree

// A station has to be calm for this long before it can be upset anew, and a disturbance has spread
// once it has reached no new station for this long.
const calm_time = 2s

pub data Arrival { station: Size, instant: Instant }

pub type Notice =
  // All of `first` were upset at the same instant. The `unseen` had no good report then or just
  // before, aren't known to have been calm, or could lately have been upset out of sight. So it
  // might have begun at one of them.
  | began(first: List<Size>, unseen: List<Size>)
  | spread(arrivals: List<Arrival>)

// One station's recent past.
data Sensor {
  last: Sample,
  average: Int,  // in microhertz
  last_upset: Instant?,
  has_been_calm: Bool,   // since it came into sight
  last_hidden: Instant,  // when it was last lost, or found to have jolted across missing frames
  is_lost: Bool = false,
}

// A station that comes into sight while there's unrest may have been upset all along.
fn Sensor.new(sample: Sample, is_all_calm: Bool) -> Sensor {
  Sensor {
    last: sample,
    average: sample.frequency * 1_000,
    last_upset: if is_all_calm { none } else { sample.instant },
    has_been_calm: is_all_calm,
    last_hidden: sample.instant - 1,
  }
}

// Whether it would have been noticed if the station had been upset before this instant.
fn Sensor.was_watched_until(self, instant: Instant, timeline: Timeline) -> Bool {
  @has_been_calm
    and @last.instant == instant - 1
    and instant - @last_hidden > timeline.count_in(calm_time)
}

fn Sensor.is_calm_at(self, instant: Instant, timeline: Timeline) -> Bool {
  @last_upset is not some(upset) or instant - upset > timeline.count_in(calm_time)
}

// Returns true if the station has just become upset, after being calm.
fn Sensor.take_sample(edit self, sample: Sample, timeline: Timeline) -> Bool {
  // The average keeps up through lost frames, as if the frequency had changed evenly.
  (instants, change) = (sample.instant - @last.instant, sample.frequency - @last.frequency)
  for missed in 1..instants {
    @average_in(@last.frequency + change * missed / instants, timeline)
  }

  // Across lost frames the frequency isn't known well enough to be sure of a jolt.
  has_jolted = is_jolt(@last, sample, timeline)
  if has_jolted and instants > 1 { @last_hidden = sample.instant }

  departure = sample.frequency * 1_000 - @average
  is_upset = departure.abs() >= frequency_threshold * 1_000 or (has_jolted and instants == 1)
  was_calm = @is_calm_at(sample.instant, timeline)

  @last = sample
  @average_in(sample.frequency, timeline)
  if was_calm { @has_been_calm = true }
  if is_upset { @last_upset = sample.instant }
  is_upset and was_calm
}

fn Sensor.average_in(edit self, frequency: Int, timeline: Timeline) {
  @average += (frequency * 1_000 - @average) / timeline.count_in(averaging_time)
}

fn is_jolt(last: Sample, sample: Sample, timeline: Timeline) -> Bool {
  // To take back a glitch's turn is no jolt.
  angle.wrap(last.departure(sample, timeline)).abs() >= jolt_threshold
}

pub type Detector {
  timeline: Timeline,
  sensors: List<Sensor?>,
  arrivals: List<Arrival> = [],  // of the disturbance that's still spreading, if there is one
}

pub fn Detector.new(timeline: Timeline, station_count: Size) -> Detector {
  Detector { timeline, sensors: List.filled<Sensor?>(station_count, none) }
}

// Call this at every instant, with a sight for each station.
pub fn Detector.update(edit self, instant: Instant, sights: [Sight]) -> Notice? {
  claim if result is some(:began(first, _)) { are_seen(first, sights) }

  var onsets = List<Size>(), unseen = List<Size>()
  for station, sight in sights {
    was_watched = @sensors[station] is some(sensor) and sensor.was_watched_until(instant, @timeline)
    if sight is not :seen(_) or not was_watched { unseen.push(station) }
    if @sense(station, sight) { onsets.push(station) }
  }

  is_new = @arrivals.is_empty()
  for station in onsets {
    if not @arrivals.any(arrival => arrival.station == station) {
      @arrivals.push(Arrival { station, instant })
    }
  }

  latest = (try @arrivals.last()).instant
  if is_new {
    return :began(onsets, unseen.filter(station => not onsets.has(station)))
  }

  if instant - latest < @timeline.count_in(calm_time) { return none }
  :spread(replace(edit @arrivals, []))
}

fn Detector.sense(edit self, station: Size, sight: Sight) -> Bool {
  match sight {
    :seen(sample) => {
      if edit @sensors[station] is some(sensor) and not sensor.is_lost {
        return sensor.take_sample(sample, @timeline)
      }

      @sensors[station] = Sensor(sample, @is_all_calm())
    }
    :missed => {}
    :lost | :restarted(_) => if edit @sensors[station] is some(sensor) { sensor.is_lost = true }
  }

  false
}

// Whether every station was calm when it was last seen.
fn Detector.is_all_calm(self) -> Bool {
  @sensors.all(
    each => each is not some(sensor) or sensor.is_calm_at(sensor.last.instant, @timeline)
  )
}

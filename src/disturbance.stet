// Notices disturbances, and the order in which they reach the stations.
import ./angle { degree }
import ./timeline { Instant, Timeline }
import ./track { Sample, Sight, are_seen }

// A station is upset when its frequency is this many millihertz from its recent average…
const frequency_threshold = 25
const averaging_time = 500ms

// …or when its angle moves this much more in one instant than its frequency explains.
const jolt_threshold = 2 * degree

// A station has to be calm for this long before it can be upset anew, and a disturbance has spread
// once it has reached no new station for this long.
const calm_time = 2s

pub data Arrival { station: Size, instant: Instant }

pub type Notice =
  // All of `first` were upset at the same instant. The `unseen` had no good report then or just
  // before, so it might have begun at one of them.
  | began(first: List<Size>, unseen: List<Size>)
  | spread(arrivals: List<Arrival>)

// One station's recent past.
data Sensor {
  last: Sample,
  average: Int,  // in microhertz
  last_upset: Instant? = none,
}

// Returns true if the station has just become upset, after being calm.
fn Sensor.take_sample(edit self, sample: Sample, timeline: Timeline) -> Bool {
  departure = sample.frequency * 1_000 - @average
  is_upset = departure.abs() >= frequency_threshold * 1_000 or is_jolt(@last, sample, timeline)
  was_calm = @last_upset is not some(upset) or sample.instant - upset > timeline.count_in(calm_time)

  @last = sample
  @average += departure / timeline.count_in(averaging_time)
  if is_upset { @last_upset = sample.instant }
  is_upset and was_calm
}

// Across lost frames the frequency isn't known well enough to tell.
fn is_jolt(last: Sample, sample: Sample, timeline: Timeline) -> Bool {
  if sample.instant != last.instant + 1 { return false }
  expected = last.expected_angle(sample.instant, sample.frequency, timeline)
  (sample.angle - expected).abs() >= jolt_threshold
}

pub type Detector {
  timeline: Timeline,
  sensors: List<Sensor?>,
  arrivals: List<Arrival> = [],  // of the disturbance that's still spreading, if there is one
}

pub fn Detector.new(timeline: Timeline, station_count: Size) -> Detector {
  Detector { timeline, sensors: List.filled<Sensor?>(station_count, none) }
}

// Call this at every instant, with a sight for each station.
pub fn Detector.update(edit self, instant: Instant, sights: [Sight]) -> Notice? {
  claim if result is some(:began(first, _)) { are_seen(first, sights) }

  var onsets = List<Size>(), unseen = List<Size>()
  for station, sight in sights {
    if sight is not :seen(_) or @sensors[station]?.last.instant != instant - 1 {
      unseen.push(station)
    }

    if @sense(station, sight) { onsets.push(station) }
  }

  is_new = @arrivals.is_empty()
  for station in onsets {
    if not @arrivals.any(arrival => arrival.station == station) {
      @arrivals.push(Arrival { station, instant })
    }
  }

  latest = (try @arrivals.last()).instant
  if is_new {
    return :began(onsets, unseen.filter(station => not onsets.has(station)))
  }

  if instant - latest < @timeline.count_in(calm_time) { return none }
  :spread(replace(edit @arrivals, []))
}

fn Detector.sense(edit self, station: Size, sight: Sight) -> Bool {
  match sight {
    :seen(sample) => {
      if edit @sensors[station] is some(sensor) { return sensor.take_sample(sample, @timeline) }
      @sensors[station] = Sensor { last: sample, average: sample.frequency * 1_000 }
    }
    :missed => {}
    :lost => @sensors[station] = none
  }

  false
}

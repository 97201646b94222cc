// What a station reported for one instant.
import ./angle { Angle }
import ./frame { Millihertz, Phasor }
import ./timeline { Instant, Timeline }

// How many bad clock frames had arrived from a station before a reading did. The clock may have
// stepped at any of those, so readings of different eras can't be measured against each other.
pub type Era = Int

pub data Reading { frequency: Millihertz, angle: Angle, era: Era = 0 }

// An angle is measured against the station's clock, and an error of 1 ms is 18° at 50 Hz. So
// `bad_clock` holds no numbers, and no later step can mistake them for evidence.
pub type Report = absent | bad_clock | good(Reading)

pub fn Reading.new(phasor: Phasor, era: Era, timeline: Timeline) -> Reading {
  claim result.era == era

  // The frequency is the frame's own, and so is the angle of a frame that's exactly on its instant.
  claim result.frequency == phasor.frequency
  claim if phasor.time.micros() * timeline.rate % 1_000_000 == 0 { result.angle == phasor.angle }

  // Carry the angle from the frame's own time to the instant's, so that stations can be compared.
  until_instant = timeline.time_of(timeline.nearest_to(phasor.time)) - phasor.time
  gained = timeline.angle_gained(phasor.frequency, until_instant)
  Reading { frequency: phasor.frequency, angle: angle.wrap(phasor.angle + gained), era }
}

pub fn Report.reading(self) -> Reading? {
  match self {
    :good(reading) => reading
    :absent | :bad_clock => none
  }
}

// The positions of the stations that have each kind of report.
pub data Roll { absent: List<Size> = [], bad_clock: List<Size> = [], good: List<Size> = [] }

// Each station is in its own list once, and nothing else is in any.
pub spec fn Roll.is_of(self, reports: [Report]) -> Bool {
  every station: Size {
    sent = reports.get(station)
    @absent.count_of(station) == Int(sent is some(:absent))
      and @bad_clock.count_of(station) == Int(sent is some(:bad_clock))
      and @good.count_of(station) == Int(sent is some(:good(_)))
  }
}

pub fn call_roll(reports: [Report]) -> Roll {
  claim result.is_of(reports)

  var roll = Roll {}
  for station, report in reports {
    match report {
      :absent => roll.absent.push(station)
      :bad_clock => roll.bad_clock.push(station)
      :good(_) => roll.good.push(station)
    }
  }

  roll
}

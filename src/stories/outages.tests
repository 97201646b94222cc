// Islands and outages, for the tests that draw them.
import random
import ../monitor { Analysis }
import ./rig { Conduct }

// Each island breaks away fast, and then goes on slipping at a pace of its own.
pub table Island | breaking: Int | slipping: Int {
  mainland       | 0             | 0
  fast           | 500           | 20
  slow           | -800          | -6
}

pub fn count_islands(stations: [Size], islands: [Island]) -> Int {
  Set.of(stations.map(station => islands[station])).size
}

pub fn expect_only_own_islands(analysis: Analysis, islands: [Island]) {
  for group in analysis.groups { expect count_islands(group.stations, islands) == 1 }
  for station, difference in analysis.differences {
    expect islands[station] == islands[difference?.reference else continue]
  }

  for change in analysis.changes {
    match change {
      :split(behind, ahead) => expect count_islands(behind + ahead, islands) > 1
      :rejoined(older, newer) => expect count_islands(older + newer, islands) == 1
      :out_of_sight(_) => {}
    }
  }
}

pub type Health = good | absent | bad_clock | patchy
pub type Pause = Int where 1 <= it <= 30
pub data Outage { instants: Pause, healths: [Health; 6], dark: List<Island> }

pub fn Outage.conduct(self, station: Size, island: Island, edit rng: random.Rng) -> Conduct {
  is_absent = match @healths[station] {
    :good | :bad_clock => false
    :absent => true
    :patchy => rng.chance(0.5)
  }

  Conduct {
    deviation: island.slipping,
    is_silent: is_absent or @dark.has(island),
    has_bad_clock: @healths[station] is :bad_clock,
  }
}

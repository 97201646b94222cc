// When a disturbance is noticed, and which stations are named as first or as unseen.
import random
import ../angle { degree }
import ../disturbance { Notice }
import ../grid { Rate }
import ./outages { Island, Outage }
import ./rig {
  Conduct, Story, ashford, coldwater, dunmore, fernhill, opposed_field, play, sample_field, swing,
}

fn Story.disturbances(self) -> List<(Duration, Notice)> {
  var found = List<(Duration, Notice)>()
  for at, analysis in @analyses {
    if analysis.notice is some(notice) and notice is :began(_, _) {
      found.push((20ms * at, notice))
    }
  }

  found
}

test "a slow ramp is no disturbance at a station that gets only one frame in five through" {
  story = play(opposed_field(), 10s, (station, time) => Conduct {
    deviation: time.ms() * 15 / 1_000,
    is_silent: station == fernhill and time.ms() % 100 != 0,
  })

  expect story.analyses.filter_map(analysis => analysis.notice) == []
}

test "a swing that never dies down is one disturbance, whichever stations come and go" (
  swingers: [Bool; 6],
  are_late: [Bool; 6],
  outages: List<Outage>,
  seed: Int,
) {
  var field = opposed_field(10), rng = random.new(seed), notices = List<Notice>()

  // It's so violent that any two frames in a row show it. The first station sees it begin.
  deviations = List.filled_by(6, at => if at == 0 or swingers[at] { 200 } else { 0 })
  for at in 0..60 {
    analysis = field.step(station => Conduct {
      deviation: if at < 30 { 0 } else { deviations[station] * (at % 7 - 3) },
      is_silent: station > 0 and are_late[station],
    })

    if analysis.notice is some(notice) { notices.push(notice) }
  }

  expect notices is [:began(_, _), :spread(_)]
  for outage in outages {
    for _ in 0..outage.instants {
      at = field.instant
      analysis = field.step(station => Conduct {
        ..outage.conduct(station, Island.all[station / 2], edit rng),
        deviation: deviations[station] * (at % 7 - 3),
      })

      expect analysis.notice is none
    }
  }
}

test "a station whose clock was bad in a long swing isn't where a new disturbance began" {
  story = play(opposed_field(), 25s, (station, time) => Conduct {
    deviation: if time < 5s { 0 } else { 4 * swing(time) },
    has_bad_clock: station == fernhill and 15s <= time < 16s,
  })

  expect story.during(10s, 25s).filter_map(analysis => analysis.notice) == []
}

test "a station that has just come back to a calm grid can be the first to be disturbed" {
  story = play(opposed_field(), 8s, (station, time) => Conduct {
    deviation: if station == fernhill and time >= 7s { -50 } else { 0 },
    is_silent: station == fernhill and 5s <= time < 6.5s,
  })

  expect story.analyses.filter_map(analysis => analysis.notice) == [:began([fernhill], [])]
}

// Ashford is never calm, so nothing says that fernhill was.
test "a station that isn't known to have been calm is named as one that might have been first" {
  story = play(opposed_field(), 8s, (station, time) => Conduct {
    deviation: match station {
      0 => 4 * swing(time)
      5 => if time >= 7s { -50 } else { 0 }
      else => if time >= 7.1s { -50 } else { 0 }
    },
    is_silent: station == fernhill and 5s <= time < 6.5s,
  })

  expect story.during(5s, 8s).filter_map(analysis => analysis.notice)
    == [:began([1, 2, 3, 4], [fernhill])]
}

// Dunmore moves first and furthest, and one station's frame is lost.
fn play_jolt(lossy: Size, lost_at: Duration) -> Story {
  reached_at = [6.08s, 6.1s, 6.06s, 6s, 6.12s, 6.14s]
  play(sample_field([]), 12s, (station, time) => Conduct {
    is_silent: station == lossy and time == lost_at,
    error: Int(time >= reached_at[station]) * (if station == dunmore { 20 } else { 5 }) * degree,
  })
}

test "a station that jolted across a lost frame might have been first" {
  story = play_jolt(dunmore, each(5.98s, 6s))
  expect story.disturbances() == [(6.06s, :began([coldwater], [dunmore]))] and story.changes == []
}

test "a station that lost a frame and came back on course isn't unseen" {
  expect play_jolt(ashford, 5.8s).disturbances() == [(6s, :began([dunmore], []))]
}

test "a station whose frequency dropped across a bad clock frame might have been first" {
  (flagged_at, reached_at) = (each(5.98s, 6s), [6.2s, 6.2s, 6.1s, 6s, 6.2s, 6.2s])
  story = play(sample_field([]), 12s, (station, time) => Conduct {
    deviation: if time >= reached_at[station] { -100 } else { 0 },
    has_bad_clock: station == dunmore and time == flagged_at,
  })

  expect story.disturbances() == [(6.1s, :began([coldwater], [dunmore]))] and story.changes == []
}

type Hiding = lost_frames | silence | flagged
type Earlier = Int where 2 <= it <= 30

// The station is hidden, and has good reports again so many tenths of a second before another is
// disturbed.
test "a station is unseen just if it could have been disturbed out of sight in the last two seconds" (
  rate: Rate,
  hiding: Hiding,
  has_moved: Bool,
  tenths: Earlier,
  seed: Int,
) {
  var field = opposed_field(rate), rng = random.new(seed), notices = List<Notice>()
  hidden = rng.below(6)
  disturbed = (hidden + rng.between(1, 5)) % 6
  length = match hiding {
    :lost_frames => rng.between(1, rate / 2 - 1)
    :silence => rng.between(rate / 2, rate)
    :flagged => rng.between(1, 3)
  }

  (back_at, deviation) = (7 * rate - tenths * rate / 10, rng.between(-500, 500))
  move = Int(has_moved) * rng.between(2_100, 357_900)
  for at in 0..=7 * rate {
    analysis = field.step(station => {
      is_hidden = station == hidden and back_at - length <= at < back_at
      Conduct {
        deviation,
        is_silent: is_hidden and hiding is not :flagged,
        has_bad_clock: is_hidden,
        error: rng.between(-20, 20)
          + Int(station == hidden and at >= back_at) * move
          + Int(station == disturbed and at == 7 * rate) * 5 * degree,
      }
    })

    if analysis.notice is some(notice) { notices.push(notice) }
  }

  // A jolt is timed by the reading that shows it, and a loss by its last instant.
  is_unseen = if hiding is :lost_frames {
    has_moved and back_at >= 5 * rate
  } else {
    back_at - 1 >= 5 * rate
  }

  expect notices == [:began([disturbed], if is_unseen { [hidden] } else { [] })]
}

import ./track { Sample }

fn seen(angle: Int) -> Sight { :seen(Sample { instant: 0, frequency: 50_000, angle }) }

// The first station stands still, and the second does what `sight_at` says.
fn full_window(sight_at: fn(Int) -> Sight) -> Window {
  var window = Window(Timeline { nominal_hz: 50, rate: 10 }, 2)
  for at in 0..20 {
    expect not window.is_full()
    window.record([seen(0), sight_at(at)])
  }

  expect window.is_full()
  window
}

test "the pace is how fast two stations move apart, however many frames are lost" {
  kept = each(1, 2, 3)
  window = full_window(at => if (19 - at) % kept == 0 { seen(at * 100) } else { :missed })
  expect window.compare(1, 0) == Comparison { pace: 1_000, difference: 1_900 }
  expect window.compare(0, 1) == Comparison { pace: 1_000, difference: -1_900 }
}

test "a station that goes away and comes back wasn't steady" {
  expect full_window(at => seen(if at == 9 { 1_900 } else { 0 })).compare(1, 0)?.pace == 1_000
}

test "what came before a station was lost doesn't count" {
  expect full_window(at => if at == 8 { :lost } else { seen(0) }).compare(1, 0)?.pace == 0
  expect full_window(at => if at == 9 { :lost } else { seen(0) }).compare(1, 0) is none
}

type Step = Int where -400 <= it <= 400

test "two stations are steady just when their pace is ordinary" (step: Step, misses: [Bool; 20]) {
  window = full_window(at => if misses[at] { :missed } else { seen(at * step) })
  expect window.is_steady(1, 0) == (window.compare(1, 0) is not none and step.abs() <= 150)
}

test "the usual difference is a recent one, and never a wild one" {
  (wild_at, error) = (each(0..20), each(-120_000, 120_000))
  window = full_window(at => seen(at * 100 + if at == wild_at { error } else { 0 }))
  expect window.usual_difference(1, 0) is some(usual) and 1_700 <= usual <= 1_900
}

type Wobble = Int where -4_000 <= it <= 4_000

test "two stations that can be compared have a usual difference" (wobbles: [Wobble?; 4]) {
  window =
    full_window(at => if at % 6 == 0 { wobbles[at / 6].map(seen) else :missed } else { :missed })
  expect window.compare(1, 0) is none or window.usual_difference(1, 0) is not none
}

test "a tenth of a second of wild readings is outvoted at every rate" {
  rate = each(10..=120)
  var window = Window(Timeline { nominal_hz: 50, rate }, 2)
  for age in reverse 0..2 * rate {
    window.record([seen(0), seen(if 1s * age / rate < 100ms { 120_000 } else { 0 })])
  }

  expect window.usual_difference(1, 0) == 0
}

test "no glitch changes whether a station stays with another" {
  (wild_at, error, step) = (each(0..20), each(-13_000, 13_000), each(0, 700))
  window = full_window(at => seen(at * step + Int(at == wild_at) * error))
  expect window.is_steady_on_balance(1, 0) == (step == 0)
}

type Jitter = Int where -1_600 <= it <= 1_600

test "two stations that are steady are nearly steady" (jitters: [Jitter?; 20]) {
  window = full_window(at => jitters[at].map(seen) else :missed)
  expect window.is_nearly_steady(1, 0, :any_glitch) or not window.is_steady(1, 0)
}

test "one wild reading leaves two stations nearly steady just when their pace is ordinary" {
  (step, wild_at, error) = (each(0, 150, -151, 700), each(0..20), each(0, 5_000, -60_000))
  window = full_window(at => seen(at * step + Int(at == wild_at) * error))
  expect window.is_nearly_steady(1, 0, :any_glitch) == (step.abs() <= 150)
}

test "a swing isn't nearly steady, and nor is less than half a second" {
  expect not full_window(at => seen((at - 10).abs() * 500)).is_nearly_steady(1, 0, :any_glitch)
  expect full_window(at => if at < 14 { :lost } else { seen(0) })
    .is_nearly_steady(1, 0, :any_glitch)
  expect not full_window(at => if at < 15 { :lost } else { seen(0) })
    .is_nearly_steady(1, 0, :any_glitch)
}

test "the last second reaches back into the earlier window" {
  (earlier, size) = (full_window(at => seen(at)), each(0..20))
  var window = copy earlier
  window.clear()
  for at in 20..20 + size { window.record([seen(0), seen(at)]) }
  second = window.last_second(earlier, [seen(0), seen(20 + size)])
  expect second.last_differences(1, 0, 20) == List.filled_by(11, age => 20 + size - age)
}

type Pace = Int where 0 <= it <= 3_000

test "a comparison is only given up if its pace is over the most that's wanted" (
  jitters: [Jitter?; 20],
  max_pace: Pace,
) {
  window = full_window(at => jitters[at].map(seen) else :missed)
  (whole, hasty) = (window.compare(1, 0), window.compare(1, 0, max_pace: max_pace))
  expect hasty == whole or (hasty is none and whole is some(found) and found.pace > max_pace)
}

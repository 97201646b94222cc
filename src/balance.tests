import ./track { Sample, Sight }

const line = Timeline { nominal_hz: 50, rate: 10 }

// The first station stands still, and the second is at these angles. Without one, it's missed.
fn balance_after(instants: Int, angle_at: fn(Int) -> Int?, lost_at: Int? = none) -> Balance {
  var balance = Balance(line, 2), window = Window(line, 2)
  for at in 0..instants {
    if at == lost_at { balance.restart(1) }
    window.record([sight(0), if at == lost_at { :lost } else { sight(angle_at(at)) }])
    if window.is_full() {
      balance.add(window)
      window.clear()
    }
  }

  balance
}

fn sight(angle: Int?) -> Sight {
  :seen(Sample { instant: 0, frequency: 50_000, angle: angle else return :missed })
}

test "a station has moved if it gained or lost over 1.5° a second, however many frames are lost" {
  (step, kept) = (each(-151, -150, 0, 150, 151), each(1, 3))
  balance =
    balance_after(each(20, 100), at => if at % kept == 0 { 70_000 + at * step } else { none })
  expect balance.has_moved(0, 1) == (step.abs() > 150)
  expect balance.has_moved(1, 0) == (step.abs() > 150)
}

test "a swing comes to nothing, and one step is outweighed in time" {
  expect balance_after(40, at => min(at, 39 - at) * 1_000).has_moved(0, 1) == false
  expect balance_after(60, at => Int(at >= 3) * 10_000).has_moved(0, 1) == true
  expect balance_after(80, at => Int(at >= 3) * 10_000).has_moved(0, 1) == false
}

test "neither the movement nor the time before a station was lost counts" {
  expect balance_after(60, at => if at < 45 { 0 } else { 80_000 }, lost_at: 45).has_moved(0, 1)
    == false
  expect balance_after(200, at => max(at - 185, 0) * 200, lost_at: 185).has_moved(0, 1) == true
}

test "one meeting says nothing" {
  expect balance_after(40, at => if at == 5 { 0 } else { none }).has_moved(0, 1) is none
}

test "no glitch hides a slip, or makes one up" {
  (start, step) = (each(0..20), each(0, 700))
  (wild_at, error) = (each(start..60), each(-1, 1) * 700 * (60 - start))
  balance = balance_after(60, at => {
    if at < start { none } else { at * step + Int(at == wild_at) * error }
  })

  expect balance.has_moved(0, 1) == (step > 0)
}

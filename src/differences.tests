import ./angle { degree }
import ./track { Sample }

fn seen(degrees: Int) -> Sight {
  :seen(Sample { instant: 0, frequency: 50_000, angle: degrees * degree })
}

fn Gauge.degrees(edit self, reference: Size?, sights: [Sight]) -> Int? {
  (try @measure(0, reference, sights, other => angle_of(sights[0]) - angle_of(sights[other]))).angle
    / degree
}

fn angle_of(sight: Sight) -> Int { sight.sample()?.angle else panic("it was seen") }

test "a difference begins as the short way around, and then never jumps" {
  var gauge = Gauge()
  expect gauge.degrees(1, [seen(170), seen(720)]) == 170
  expect gauge.degrees(1, [seen(180), seen(721)]) == 179
  expect gauge.degrees(1, [seen(185), :missed]) is none
  expect gauge.degrees(1, [seen(190), seen(722)]) == 188
}

test "a station that changes or loses its reference is paired afresh" {
  var gauge = Gauge()
  expect gauge.degrees(1, [seen(10), seen(720), seen(-355)]) == 10
  expect gauge.degrees(2, [seen(10), seen(720), seen(-355)]) == 5
  expect gauge.degrees(none, [seen(10), seen(720), seen(-355)]) is none
  expect gauge.degrees(2, [seen(10), seen(720), seen(5)]) == 5
}

test "a difference takes its turns from the usual one, and not from its first reading" {
  var gauge = Gauge()
  expect gauge.measure(0, 1, [seen(-184), seen(720)], _ => -729 * degree)?.angle == -184 * degree
  expect gauge.degrees(1, [seen(-9), seen(720)]) == -9
}

// Each station's angle relative to its group's reference station.
import ./angle
import ./track { Sight }

// Two unwrapped angles may have counted their turns from different times. `correction` is the whole
// turns that brought them within half a turn when they were paired. It then stays fixed, so a
// difference that grows past 180° doesn't jump.
data Pairing { reference: Size, correction: Int }

pub data Difference { reference: Size, angle: Int }

pub type Gauge { pairing: Pairing? = none }

pub fn Gauge.new() -> Gauge { Gauge {} }

// Call this at every instant. Returns none unless the station and its reference were both seen.
pub fn Gauge.measure(edit self, station: Size, reference: Size?, sights: [Sight]) -> Difference? {
  if @pairing?.reference != reference { @pairing = none }

  other = try reference
  raw = (try sights[station].sample()).angle - (try sights[other].sample()).angle
  pairing = @pairing else Pairing { reference: other, correction: angle.wrap(raw) - raw }
  @pairing = pairing
  Difference { reference: other, angle: raw + pairing.correction }
}

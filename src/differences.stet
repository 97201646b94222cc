// Each station's angle relative to its group's reference station.
import ./angle { half_turn, turn }
import ./track { Sight }

// Two unwrapped angles may have counted their turns from different times. `correction` is the whole
// turns that brought their usual difference within half a turn when they were paired. It then stays
// fixed, so a difference that grows past 180° doesn't jump.
data Pairing { reference: Size, correction: Int }

fn Pairing.new(reference: Size, usual: Int) -> Pairing {
  Pairing { reference, correction: angle.wrap(usual) - usual }
}

pub data Difference { reference: Size, angle: Int }

pub type Gauge { pairing: Pairing? = none }
  claim if @pairing is some(paired) { paired.correction % turn == 0 }

pub spec fn Gauge.correction(self, reference: Int) -> Int? {
  if @pairing is some(paired) and paired.reference == reference { paired.correction } else { none }
}

// A difference is that of the two unwrapped angles, give or take whole turns. Those make the
// `usual` one the short way around at first, and are then the same as at the last measurement.
pub spec fn is_measured(
  difference: Difference,
  station: Int,
  sights: [Sight],
  usual: Int,
  was: Gauge,
  gauge: Gauge,
) -> Bool {
  sights.get(station) is some(:seen(own))
    and sights.get(difference.reference) is some(:seen(other))
    and gauge.correction(difference.reference) is some(turns)
    and turns % turn == 0
    and difference.angle == own.angle - other.angle + turns
    and match was.correction(difference.reference) {
      some(earlier) => turns == earlier
      none => -half_turn <= usual + turns < half_turn
    }
}

pub fn Gauge.new() -> Gauge { Gauge {} }

// Call this at every instant. Returns none unless the station and its reference were both seen.
// `usual_from` gives the station's usual difference from another, which no wild reading decides.
pub fn Gauge.measure(
  edit self,
  station: Size,
  reference: Size?,
  sights: [Sight],
  usual_from: fn(Size) -> Int,
) -> Difference? {
  claim (result is not none)
    == (reference is some(other) and sights[station] is :seen(_) and sights[other] is :seen(_))
  claim if result is some(difference) {
    difference.reference == reference
      and is_measured(difference, station, sights, usual_from(difference.reference), old self, self)
  }

  claim if result is none and reference is some(other) {
    @correction(other) == (old self).correction(other)
  }

  // The turns are kept through lost frames, for just as long as the reference is the same.
  claim every other: Size {
    if other != reference {
      @correction(other) is none
    } else if (old self).correction(other) is some(turns) {
      @correction(other) == turns
    }
  }

  if @pairing?.reference != reference { @pairing = none }

  other = try reference
  raw = (try sights[station].sample()).angle - (try sights[other].sample()).angle
  pairing = @pairing else Pairing(other, usual_from(other))
  @pairing = pairing
  Difference { reference: other, angle: raw + pairing.correction }
}

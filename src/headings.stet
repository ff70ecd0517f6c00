// The choice of a fixed, two-way turbine's heading, from the energy that it gets at each.
import ./bearing { Bearing, half_turn, north }

// The bound also rules out NaN, which would win the search, since nothing is above it.
pub type Amount = F64 where it >= 0.0

// There's an amount for each tenth of a degree up to 180°, after which they repeat.
pub data ByHeading { amounts: List<Amount> } where amounts.size == half_turn

pub fn ByHeading.at(self, heading: Bearing) -> F64 { @amounts[heading.tenths % half_turn] }

// Returns the best axis by its end on the flood's side.
pub fn ByHeading.best(self, floodward: Bearing) -> Bearing {
  claim every other: Bearing { @at(other) <= @at(result) }

  // In a tie, the axis that comes first clockwise from north wins.
  claim every other: Bearing {
    if other.tenths < result.tenths % 1800 { @at(other) < @at(result) }
  }

  claim result.angle_to(floodward) <= 900

  var best = 0
  for heading, amount in @amounts {
    if amount > @amounts[best] { best = heading }
  }

  north.turned(best).end_nearer(floodward)
}

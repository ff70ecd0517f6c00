// The energy that flows through an ideal turbine at each heading. It's fixed, works both ways and
// has no power curve. The real one that --turbine describes is in forecast.stet.
import math
import ./bearing { Bearing, full_turn, half_turn, north }
import ./headings { Amount, ByHeading }
import ./record { Record }
import ./spacing

const seawater_density = 1025.0  // kg/m³

// Energies are in kilowatt-hours for each square metre of rotor, over the time covered.
pub type Energy {
  by_heading: ByHeading,
  // What a turbine would capture if it always turned to face the flow.
  pub readonly available: F64,
}

pub fn Energy.new(measured: Record) -> Energy {
  // Adding up each bearing's energy first makes it cheap to try every heading.
  hours = spacing.hours_per_reading(measured.steps())
  var by_bearing = List.filled(full_turn, 0.0)
  for i, reading in measured.readings {
    kilowatts = 0.5 * seawater_density * reading.speed.powi(3) / 1000.0
    by_bearing[reading.toward.tenths] += kilowatts * hours[i]
  }

  share_at_angle = List.filled_by(full_turn, tenths => north.turned(tenths).unit().y.abs().powi(3))
  amounts = List.filled_by(half_turn, heading => {
    var captured = 0.0
    for toward, energy in by_bearing {
      captured += energy * share_at_angle[(toward - heading).abs()]
    }

    Amount.of(captured) else panic("no speed, time or share is negative")
  })

  Energy { by_heading: ByHeading { amounts }, available: math.sum(by_bearing) }
}

pub fn Energy.at(self, heading: Bearing) -> F64 { @by_heading.at(heading) }

// Returns the best axis by its end on the flood's side, or none if the water never moves.
pub fn Energy.best_heading(self, floodward: Bearing) -> Bearing? {
  claim (result is none) == (@available == 0.0)
  claim if result is some(best) {
    every other: Bearing { @at(other) <= @at(best) }
  }

  // In a tie, the axis that comes first clockwise from north wins.
  claim if result is some(best) {
    every other: Bearing {
      if other.tenths < best.tenths % 1800 { @at(other) < @at(best) }
    }
  }

  claim if result is some(best) { best.angle_to(floodward) <= 900 }

  if @available == 0.0 { none } else { @by_heading.best(floodward) }
}

// Predicts a year's current from the fit, and finds a real turbine's best heading in it.
import parallel
import ./bearing { Bearing, Vector, half_turn, north }
import ./calendar { Year }
import ./fit { Fit }
import ./headings { Amount, ByHeading }
import ./power_curve { PowerCurve }
import ./production { Production }
import ./record { Record }
import ./trust { Trust }

// The turbine that the user has in mind, and the year to run it for.
pub data Plan { curve: PowerCurve, year: Year }

// Other modules can't make or change one, so there's no yield without `Trust`.
pub type Forecast {
  pub readonly plan: Plan,
  pub readonly trust: Trust,
  pub readonly yields: ByHeading,  // In MWh.
  pub readonly heading: Bearing?,
  pub readonly production: Production,
}

fn Plan.predict(self, measured: Record, found: Fit) -> List<Vector> {
  List.filled_by(calendar.step_count(@year), step => {
    found.at(calendar.time_of_step(@year, step) - measured.start())
  })
}

fn Plan.run(self, flows: [Vector], heading: Bearing) -> Production {
  claim result.year == @year
  claim every power in result.powers { 0.0 <= power <= @curve.greatest }

  axis = heading.unit()
  Production { year: @year, powers: flows.map(flow => @curve.power(flow, axis)) }
}

// Both ends of an axis go by the eastward one, so that rounding can't tell them apart.
fn eastward(heading: Bearing) -> Bearing { north.turned(heading.tenths % half_turn) }

fn Plan.yield_at(self, flows: [Vector], tenths: Int) -> Amount {
  Amount.of(@run(flows, north.turned(tenths)).total()) else panic("no power is negative")
}

// No heading yields more than the user is told, and that's the yield of the one recommended.
pub spec fn Forecast.is_best(self, floodward: Bearing) -> Bool {
  total = @production.total()
  (every other: Bearing { @yields.at(other) <= total }) and match @heading {
    none => total == 0.0
    some(best) => total > 0.0
      and @yields.at(best) == total
      and best.angle_to(floodward) <= 900
      and every other: Bearing {
        if other.tenths < best.tenths % 1800 { @yields.at(other) < total }
      }
  }
}

// It's for the user's year, at powers from zero to the greatest of the user's curve.
pub spec fn Forecast.keeps_to(self, plan: Plan) -> Bool {
  identical(@plan, plan)
    and @production.year == plan.year
    and every power in @production.powers { 0.0 <= power <= plan.curve.greatest }
}

pub fn Forecast.new(plan: Plan, measured: Record, found: Fit, floodward: Bearing) -> Forecast {
  claim succeeds == trust.is_enough(measured, found)
  claim if succeeds { result.is_best(floodward) and result.keeps_to(plan) }

  // The yields that the best is compared with are each worked out in full.
  claim if succeeds {
    every other: Bearing {
      result.yields.at(other) == plan.run(plan.predict(measured, found), eastward(other)).total()
    }
  }

  trusted = Trust(measured, found)
  flows = plan.predict(measured, found)

  // A curve may be flat or fall, so the yield can have many peaks, and every heading is tried.
  yields = ByHeading {
    amounts: parallel.filled_by(half_turn, tenths => plan.yield_at(flows, tenths)),
  }

  best = yields.best(floodward)
  Forecast {
    plan,
    trust: trusted,
    heading: if yields.at(best) > 0.0 { best } else { none },
    production: plan.run(flows, eastward(best)),
    yields,
  }
}

pub fn Forecast.capacity_factor(self) -> F64 { @production.mean_power() / @plan.curve.greatest }

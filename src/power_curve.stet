// What a real turbine makes from the flow that it stands in.
import ./bearing { Vector }
import ./sheet { Invalid }
import ./speeds { Speed, max_speed }

const max_kilowatts = 100_000.0

pub type Kilowatts = F64 where 0.0 <= it <= max_kilowatts

data Row { speed: Speed, power: Kilowatts }

// The rows are in order of strictly rising speed.
pub type PowerCurve { rows: List<Row>, pub readonly greatest: Kilowatts }
  where rows.size >= 2 and greatest > 0.0
  claim every row in @rows { row.power <= @greatest }
  claim any row in @rows { row.power == @greatest }

fn parse_power(text: Str) -> Kilowatts? { Kilowatts.of(try text.to_float()) }

pub fn parse(text: Str) -> PowerCurve {
  var rows = List<Row>()
  sheet.each_row(text, ["speed", "kw"], (line, cells) => {
    speed = speeds.parse(cells[0], line, most: max_speed)
    if rows.last() is some(before) and speed <= before.speed {
      fail Invalid.at(line, "the speed must be above that of the row before")
    }

    power = parse_power(cells[1])
      else fail Invalid.at(line, "the power must be from 0 to {max_kilowatts} kW")
    rows.push(Row { speed, power })
  })

  if rows.size < 2 {
    fail Invalid { message: "a power curve needs at least two rows" }
  }

  var greatest: Kilowatts = 0.0
  for row in rows {
    if row.power > greatest { greatest = row.power }
  }

  if greatest == 0.0 {
    fail Invalid { message: "a power curve needs a power above zero" }
  }

  PowerCurve { rows, greatest }
}

// Returns the power of a two-way turbine in this flow. `axis` is a unit vector along its heading.
pub fn PowerCurve.power(self, flow: Vector, axis: Vector) -> Kilowatts {
  claim 0.0 <= result <= @greatest

  if without_rounding_error(flow.length()) > @rows[@rows.size - 1].speed { return 0.0 }
  @at(without_rounding_error(flow.dot(axis).abs()))
}

// A steady 2 m/s is fitted as a hair more or less, which mustn't decide whether a turbine that
// starts or stops at 2 m/s is running.
fn without_rounding_error(speed: F64) -> F64 { (speed * 1e9).round() / 1e9 }

fn PowerCurve.at(self, speed: F64) -> Kilowatts {
  next = @rows.partition_point(row => row.speed <= speed)
  slower = @rows.get(next - 1) else return 0.0
  faster = @rows.get(next) else return slower.power
  share = (speed - slower.speed) / (faster.speed - slower.speed)

  // This form is exact where the curve is flat, so that headings tie there. Elsewhere its rounding
  // could carry it just past a row's power.
  power = slower.power + share * (faster.power - slower.power)
  power.clamp(min(slower.power, faster.power), max(slower.power, faster.power))
}

// Speeds in metres a second, and their limits.
import ./sheet { Invalid }

// The limit for a power curve or an option.
pub const max_speed = 50.0

// A faster reading is taken to be a spike or a logger's code for a missing value, such as 9.99 or
// 32.767, whose cube could decide the turbine's heading by itself.
pub const max_reading_speed = 9.0

pub type Speed = F64 where 0.0 <= it <= max_speed
pub type ReadingSpeed = F64 where 0.0 <= it <= max_reading_speed

pub fn parse(cell: Str, line: Int, most: Speed) -> Speed {
  claim if succeeds { result <= most }

  if cell.to_float() is some(speed) and 0.0 <= speed <= most { return speed }
  fail Invalid.at(line, "the speed must be from 0 to {most} metres a second")
}

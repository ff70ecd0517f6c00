// Compass bearings, and the only code that converts between them and east and north.
import vectors { Vec2, vec2 }

// x points east and y points north. A velocity is in metres a second.
pub type Vector = Vec2<F64>

// Angles are whole tenths of a degree, so that the ones on the chart add up exactly.
pub const quarter_turn = 900
pub const half_turn = 1800
pub const full_turn = 3600

type Tenths = Int where 0 <= it < full_turn

// Where the water is going, clockwise from north.
pub type Bearing { pub readonly tenths: Tenths }

pub const north = Bearing { tenths: 0 }

// Returns the degrees without their sign, as in "057.9".
pub fn Bearing.digits(self) -> Text { "{(@tenths / 10).zero_pad(3)}.{@tenths % 10}" }

pub Bearing is Shown {
  fn text(self) -> Text { "{@digits()}°" }
}

pub fn angle_text(tenths: Size) -> Text { "{tenths / 10}.{tenths % 10}°" }

pub Bearing is FromText {
  misfit = "must be a bearing from 0 to 360"

  fn read(text: Str) -> Bearing? {
    degrees = try text.trim_suffix("°").to_float()
    if 0.0 <= degrees <= 360.0 { Bearing.from_degrees(degrees) } else { none }
  }
}

pub fn Bearing.from_degrees(degrees: F64) -> Bearing {
  north.turned((degrees * 10.0).round().to_int() else panic("an angle is within a few turns"))
}

// Returns where water with this velocity is going.
pub fn Bearing.of_flow(velocity: Vector) -> Bearing {
  Bearing.from_degrees(velocity.x.atan2(velocity.y).to_degrees())
}

// Returns the velocity of water that goes this way at one metre a second.
pub fn Bearing.unit(self) -> Vector {
  radians = (F64(@tenths) / 10.0).to_radians()
  vec2(radians.sin(), radians.cos())
}

// Turns clockwise, or anticlockwise if `tenths` is negative.
pub fn Bearing.turned(self, tenths: Int) -> Bearing {
  claim (@tenths + tenths - result.tenths) % 3600 == 0

  Bearing { tenths: (@tenths + tenths).floor_mod(full_turn) }
}

pub fn Bearing.opposite(self) -> Bearing {
  claim (result.tenths - @tenths).abs() == 1800

  @turned(half_turn)
}

// Returns the shortest turn that leads to `other`, with clockwise positive.
pub fn Bearing.turn_to(self, other: Bearing) -> Int {
  claim @turned(result) == other and -1800 <= result < 1800

  (other.tenths - @tenths + half_turn).floor_mod(full_turn) - half_turn
}

pub fn Bearing.angle_to(self, other: Bearing) -> Int {
  spec apart = (other.tenths - @tenths).abs()
  claim result == min(apart, 3600 - apart)

  @turn_to(other).abs()
}

// Takes this bearing as one end of an axis, and returns the end that's nearer to `target`.
pub fn Bearing.end_nearer(self, target: Bearing) -> Bearing {
  claim result == self or result == @opposite()
  claim result.angle_to(target) <= 900

  if @angle_to(target) <= quarter_turn { self } else { @opposite() }
}

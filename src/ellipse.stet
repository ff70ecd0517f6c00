// The path that one rhythm's velocity traces.
import math { tau }
import ./bearing { Bearing, Vector }

// The velocities at the start of a cycle, and a quarter of a cycle later.
pub data Ellipse { cosine: Vector, sine: Vector }

pub fn Ellipse.at(self, radians: F64) -> Vector {
  @cosine.scale(radians.cos()) + @sine.scale(radians.sin())
}

// Returns a point in the cycle at which the flow is fastest. The other is half a cycle later.
pub fn Ellipse.peak(self) -> F64 {
  (2.0 * @cosine.dot(@sine)).atan2(@cosine.length_squared() - @sine.length_squared()) / 2.0
}

// The greatest speed, which is the semi-major axis.
pub fn Ellipse.major(self) -> F64 { @at(@peak()).length() }

// The least speed, which is the semi-minor axis.
pub fn Ellipse.minor(self) -> F64 { @at(@peak() + tau / 4.0).length() }

// Returns one of the two ways that the water goes at its greatest speed.
pub fn Ellipse.axis(self) -> Bearing { Bearing.of_flow(@at(@peak())) }

// Whether the flow swings from north through east, as seen from above.
pub fn Ellipse.is_clockwise(self) -> Bool { @cosine.cross(@sine) < 0.0 }

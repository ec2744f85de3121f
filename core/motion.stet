// Rigid motions, and moving points by them.

import ./matrix { Matrix, Vector }
import ./wide { Wide, widen }

// A turn about the origin, and then a shift.
pub data Motion { rotation: Matrix, translation: Vector }

pub inline fn Motion.apply(self, point: Vector) -> Vector { @apply_scaled(point, 1.0) }

internal inline fn Motion.apply_scaled(self, point: Vector, scale: F32) -> Vector {
  // A point that's this near is far less than a step of the largest F32, so nothing can overflow.
  // Testing the point costs half as much as testing the answer.
  scaled = point * scale
  if scaled.length_squared() < 1e38 { return @rotation.apply(scaled) + @translation }
  @apply_wide(point.to_f64() * F64(scale))
}

// A far point can be turned past the largest F32, and then shifted back.
fn Motion.apply_wide(self, point: Wide) -> Vector {
  claim never panics
  claim identical(result, (widen(@rotation).apply(point) + @translation.to_f64()).to_f32())

  // This is a List on purpose. With only arithmetic here, the compiler would work out both answers
  // for every point, and ordinary ones would take nearly four times as long.
  parts = List.filled_by(3, axis => @rotation.columns[axis].to_f64() * point.component(axis))
  (parts[0] + parts[1] + parts[2] + @translation.to_f64()).to_f32()
}

// The plain version of `align`: one group at a time, and one number at a time. It rounds a motion
// in the same places as the package, so their answers are equal. Its factors come from `decompose`,
// which decompose.tests checks, and ties.tests checks both versions' limits without either.

import jacobi3 { Alignment, Matrix, Motion, Vector }
import vectors { Vec3, vec3 }

type Wide = Vec3<F64>

const resolution = 1e-6

data Side { center: Wide, offsets: List<Wide>, reach: F64, width: F64, spread: F64 }

fn describe(points: [Vector]) -> Side {
  count = F64(points.size)
  var total = Wide.zero()
  for point in points { total += point.to_f64() }
  center = total * (1.0 / count)
  offsets = points.map(point => point.to_f64() - center)
  [x, y, z] = products(offsets, offsets)
  spread = x.x + y.y + z.z
  minors = x.cross(y).z + y.cross(z).x + z.cross(x).y
  finest = F64(F32.smallest_normal())
  reach = (spread + count * (center.length_squared() + finest * finest)).sqrt()
  width = if minors > 0.0 { (minors / spread).sqrt() } else { 0.0 }
  Side { center, offsets, reach, width, spread: spread.sqrt() }
}

fn Side.distance_from(self, axis: Wide) -> F64 {
  @offsets.sum(offset => offset.cross(axis).length_squared()).sqrt()
}

// The columns of the sum of `to[i] * transposed(from[i])`.
// allow(deep-input): each level halves the lists.
fn products(from: [Wide], to: [Wide]) -> [Wide; 3] {
  claim terminates

  if from.size > 256 {
    half = from.size / 2
    (a, b) = (products(from[..half], to[..half]), products(from[half..], to[half..]))
    return [a[0] + b[0], a[1] + b[1], a[2] + b[2]]
  }

  var sums = [Wide.zero(); 3]
  for i, point in to {
    for j, edit sum in sums {
      factor = from[i].component(j)
      sum.x = point.x.mul_add(factor, sum.x)
      sum.y = point.y.mul_add(factor, sum.y)
      sum.z = point.z.mul_add(factor, sum.z)
    }
  }

  sums
}

fn widen(m: Matrix) -> [Wide; 3] {
  [m.columns[0].to_f64(), m.columns[1].to_f64(), m.columns[2].to_f64()]
}

fn narrowed(columns: [Wide]) -> Matrix {
  Matrix { columns: [columns[0].to_f32(), columns[1].to_f32(), columns[2].to_f32()] }
}

fn apply(m: [Wide; 3], v: Wide) -> Wide { m[0] * v.x + m[1] * v.y + m[2] * v.z }

// The points have to be finite.
pub fn align(from_points: [Vector], to_points: [Vector]) -> Alignment {
  if from_points.size < 3 { return :collinear }
  (from, to) = (describe(from_points), describe(to_points))
  if from.width <= resolution * from.reach or to.width <= resolution * to.reach {
    return :collinear
  }

  covariance = products(from.offsets, to.offsets)
  size = covariance.sum(column => column.length_squared()).sqrt()
  if size == 0.0 { return :ambiguous }
  narrow = narrowed(covariance.map(column => column * (1.0 / size)))
  factors = jacobi3.decompose([narrow])[0]

  (u, v) = (widen(factors.u), widen(factors.v))
  (second, third) = (apply(covariance, v[1]), apply(covariance, v[2]))
  along = u[1].dot(second) + u[2].dot(third)
  across = u[2].dot(second) - u[1].dot(third)
  firmness = (along * along + across * across).sqrt()
  levers = from.reach * to.distance_from(u[0]) + to.reach * from.distance_from(v[0])
  if firmness <= resolution * levers / 2.0 { return :ambiguous }

  (cos, sin) = (along / firmness, across / firmness)
  rolled = [u[0], u[1] * cos + u[2] * sin, u[2] * cos - u[1] * sin]
  lengthwise = u[0].dot(apply(covariance, v[0]))
  (least, most) = (lengthwise + rolled[2].dot(third), lengthwise + rolled[1].dot(second))
  (a, b) = (resolution * from.reach * to.spread / 2.0, resolution * to.reach * from.spread / 2.0)
  if least <= a + b { return :ambiguous }
  if 4.0 * firmness <= (a + b).powi(2) / least - (a - b).powi(2) / most { return :ambiguous }

  rows = widen(factors.v.transposed())
  rotation = narrowed(rows.map(row => apply(rolled, row)))
  translation = to.center - apply(widen(rotation), from.center)
  :aligned(Motion { rotation, translation: translation.to_f32() })
}

// Finds the rigid motion that best aligns matched points, by Kabsch's method: its rotation is the
// one that's nearest to the points' covariance.

import ./batches
import ./matrix { Matrix, Vector }
import ./moments { Cloud, Group, Moments, Wide }
import ./problem { Problem }
import ./svd { Decomposition }

// A turn about the origin, and then a shift.
pub data Motion { rotation: Matrix, translation: Vector }

pub fn Motion.apply(self, point: Vector) -> Vector { @rotation.apply(point) + @translation }

pub type Alignment =
  | aligned(Motion)
  // One side's points lie along a line, so any turn about that line fits equally well. That
  // includes every group of fewer than three points.
  | collinear
  // Neither side is a line, but several rotations still tie, as between a cube and its mirror
  // image.
  | ambiguous

// A distance counts as zero if it's within this share of the points' distance from the origin.
// That's about eight steps of an F32, which allows for points that came from a short calculation.
const resolution = 1e-6

// A core takes this many groups at a time, so that their sums and factors stay in the cache.
const part_size = 128

pub fn align(groups: [Group]) -> List<Alignment> fails Problem {
  batches.in_parts(groups, part_size, Alignment.collinear, align_into)
}

simd fn align_into(offset: Size, groups: [Group], edit out: [Alignment]) fails Problem {
  var summaries = List<Moments>(), covariances = List<Matrix>()
  for group in groups {
    summary = Moments.of(group)
    covariances.push(narrow_covariance(summary))
    summaries.push(summary)
  }

  factors = svd.decompose(covariances) catch _ { panic("no narrowed entry is much above 1") }
  for i, summary in summaries {
    if not summary.is_finite() { fail :not_finite(offset + i) }
    out[i] = solve(summary, factors[i])
    if out[i] is :aligned(motion) and not motion.translation.is_finite() {
      fail :too_large(offset + i)
    }
  }
}

// Scales the covariance to fit in F32s, which doesn't change its nearest rotation. If it's zero, or
// its group is about to be refused, any matrix will do.
inline fn narrow_covariance(summary: Moments) -> Matrix {
  [x, y, z] = summary.covariance
  size = (x.length_squared() + y.length_squared() + z.length_squared()).sqrt()
  if not summary.is_finite() or size == 0.0 { return Matrix.identity() }
  scale = 1.0 / size
  Matrix { columns: [(x * scale).to_f32(), (y * scale).to_f32(), (z * scale).to_f32()] }
}

inline fn is_line(cloud: Cloud) -> Bool { cloud.width <= resolution * cloud.reach }

inline fn solve(summary: Moments, factors: Decomposition) -> Alignment {
  (from, to) = (summary.from, summary.to)
  if is_line(from) or is_line(to) { return :collinear }

  // The covariance holds squares of lengths, so for a shape that's a thousand times as long as it
  // is wide, F32s give only its long axis. The roll about that axis is found again from the F64s.
  // A roll by an angle scores `cos * along + sin * across`.
  (u, v) = (widen(factors.u), widen(factors.v))
  (second, third) = (apply(summary.covariance, v[1]), apply(summary.covariance, v[2]))
  along = u[1].dot(second) + u[2].dot(third)
  across = u[2].dot(second) - u[1].dot(third)

  // No turn matters less than this roll. If rounding the points could account for all that it
  // matters, then there's a tie.
  firmness = (along * along + across * across).sqrt()
  if firmness <= resolution * (from.reach * to.width + to.reach * from.width) / 2.0 {
    return :ambiguous
  }

  (cos, sin) = (along / firmness, across / firmness)
  rolled = [u[0], u[1] * cos + u[2] * sin, u[2] * cos - u[1] * sin]
  [x, y, z] = widen(factors.v.transposed())
  rotation = Matrix {
    columns: [apply(rolled, x).to_f32(), apply(rolled, y).to_f32(), apply(rolled, z).to_f32()],
  }

  // This uses the rotation as it was rounded, so that the centers meet even far from the origin.
  translation = to.center - apply(widen(rotation), from.center)
  :aligned(Motion { rotation, translation: translation.to_f32() })
}

inline fn widen(m: Matrix) -> [Wide; 3] {
  [m.columns[0].to_f64(), m.columns[1].to_f64(), m.columns[2].to_f64()]
}

inline fn apply(columns: [Wide; 3], v: Wide) -> Wide {
  columns[0] * v.x + columns[1] * v.y + columns[2] * v.z
}

// Finds the rigid motion that best aligns matched points, by Kabsch's method: its rotation is the
// one that's nearest to the points' covariance.

import vectors { vec3 }
import ./batches
import ./lanes { Lane, width }
import ./matrix { Matrix, Vector }
import ./moments { Cloud, Group, Moments, Sums, Wide }
import ./problem { Problem, most_items }
import ./svd
import ./sweeps

// A turn about the origin, and then a shift.
pub data Motion { rotation: Matrix, translation: Vector }

pub fn Motion.apply(self, point: Vector) -> Vector { @rotation.apply(point) + @translation }

pub type Alignment =
  | aligned(Motion)
  // One side's points lie along a line, so any turn about that line fits equally well. That
  // includes every group of fewer than three points.
  | collinear
  // Neither side is a line, but several rotations still tie, as between a cube and its mirror
  // image.
  | ambiguous

// A distance counts as zero if it's within this share of the points' distance from the origin.
// That's about eight steps of an F32, which allows for points that came from a short calculation.
const resolution = 1e-6

// A core takes this many groups at a time. Their sums and factors stay in its cache.
const part_blocks = 4
const part_size = part_blocks * width

pub fn align(groups: [Group]) -> List<Alignment> fails Problem {
  claim if succeeds { result.size == groups.size }

  batches.in_parts(groups, part_size, Alignment.collinear, align_into)
}

simd fn align_into(offset: Size, groups: [Group], edit out: [Alignment]) fails Problem {
  require out.size == groups.size, groups.size <= part_size, offset + groups.size <= most_items

  var tile = [sweeps.empty; part_blocks]
  var summaries = [Summaries {}; part_blocks]
  var sums = Sums.zero()
  edit blocks = tile[..groups.size.ceil_div(width)]
  for i, edit block in blocks {
    // Spare lanes keep an earlier group's sums, and their answers aren't used.
    for lane, group in groups.chunk_up_to(i, width) { sums.set(lane, group) }
    sums.each((lane, moments) => {
      summaries[i].set(lane, moments)
      block.matrix.set(lane, narrow_covariance(moments))
    })
  }

  sweeps.factor<svd.OneSided>(edit blocks, i => out.prefetch(i))
  for i, edit block in blocks {
    var verdicts = [u32(0); width]
    for lane in 0..width { block.matrix.set(lane, svd.directions(block, lane)) }
    for lane in 0..width {
      (motion, is_firm) = solve(summaries[i], lane, block.matrix.get(lane), block.axes.get(lane))
      block.matrix.set(lane, motion.rotation)
      block.values.set(lane, motion.translation)
      verdicts[lane] = u32(is_firm)
    }

    for lane, edit answer in out.chunk_up_to(i, width) {
      index = offset + i * width + lane
      if not summaries[i].tie[lane].is_finite() { fail :not_finite(index) }
      if summaries[i].is_line[lane] != 0 {
        answer = :collinear
      } else if verdicts[lane] == 0 {
        answer = :ambiguous
      } else {
        translation = block.values.get(lane)
        if not translation.is_finite() { fail :too_large(index) }
        answer = :aligned(Motion { rotation: block.matrix.get(lane), translation })
      }
    }
  }
}

// What `solve` needs of each lane's moments.
type Summaries {
  // Five vectors: the covariance's columns, and the centers of `from` and `to`.
  vectors: [F64; 15 * width] = [0.0; 15 * width],
  // How firm a roll could seem from rounding alone. It's finite just when all the points are.
  tie: [F64; width] = [0.0; width],
  is_line: [u32; width] = [0; width],
}

inline fn Summaries.vector(self, n: Int, lane: Lane) -> Wide {
  at = 3 * n * width + lane
  vec3(@vectors[at], @vectors[at + width], @vectors[at + 2 * width])
}

inline fn Summaries.set_vector(edit self, n: Int, lane: Lane, v: Wide) {
  at = 3 * n * width + lane
  @vectors[at] = v.x
  @vectors[at + width] = v.y
  @vectors[at + 2 * width] = v.z
}

inline fn Summaries.set(edit self, lane: Lane, moments: Moments) {
  (from, to) = (moments.from, moments.to)
  @set_vector(0, lane, moments.covariance[0])
  @set_vector(1, lane, moments.covariance[1])
  @set_vector(2, lane, moments.covariance[2])
  @set_vector(3, lane, from.center)
  @set_vector(4, lane, to.center)
  @tie[lane] = resolution * (from.reach * to.width + to.reach * from.width) * 0.5
  @is_line[lane] = u32(is_line(from) | is_line(to))
}

inline fn is_line(cloud: Cloud) -> Bool { cloud.width <= resolution * cloud.reach }

// Scales the covariance to fit in F32s, which doesn't change its nearest rotation. If it's zero or
// isn't finite, this has NaNs, and so is never turned. Its group is then a tie, a line or refused.
inline fn narrow_covariance(moments: Moments) -> Matrix {
  [x, y, z] = moments.covariance
  size = (x.length_squared() + y.length_squared() + z.length_squared()).sqrt()
  scale = 1.0 / size
  Matrix { columns: [(x * scale).to_f32(), (y * scale).to_f32(), (z * scale).to_f32()] }
}

// Returns the best motion, given the covariance's factors, and whether no other is as good.
inline fn solve(summaries: Summaries, lane: Lane, left: Matrix, right: Matrix) -> (Motion, Bool) {
  covariance = [summaries.vector(0, lane), summaries.vector(1, lane), summaries.vector(2, lane)]

  // The covariance holds squares of lengths, so for a shape that's a thousand times as long as it
  // is wide, F32s give only its long axis. The roll about that axis is found again from the F64s.
  // A roll by an angle scores `cos * along + sin * across`.
  (u, v) = (widen(left), widen(right))
  (second, third) = (apply(covariance, v[1]), apply(covariance, v[2]))
  along = u[1].dot(second) + u[2].dot(third)
  across = u[2].dot(second) - u[1].dot(third)
  firmness = (along * along + across * across).sqrt()
  (cos, sin) = (along / firmness, across / firmness)
  rolled = [u[0], u[1] * cos + u[2] * sin, u[2] * cos - u[1] * sin]
  [x, y, z] = widen(right.transposed())
  rotation = Matrix {
    columns: [apply(rolled, x).to_f32(), apply(rolled, y).to_f32(), apply(rolled, z).to_f32()],
  }

  // This uses the rotation as it was rounded, so that the centers meet even far from the origin.
  translation = summaries.vector(4, lane) - apply(widen(rotation), summaries.vector(3, lane))

  // No turn matters less than the roll. If rounding the points could account for all that it
  // matters, then there's a tie.
  (Motion { rotation, translation: translation.to_f32() }, firmness > summaries.tie[lane])
}

inline fn widen(m: Matrix) -> [Wide; 3] {
  [m.columns[0].to_f64(), m.columns[1].to_f64(), m.columns[2].to_f64()]
}

inline fn apply(columns: [Wide; 3], v: Wide) -> Wide {
  columns[0] * v.x + columns[1] * v.y + columns[2] * v.z
}

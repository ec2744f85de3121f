// The singular value decomposition, by one-sided Jacobi sweeps.
//
// Each rotation turns two columns of B = A * V until they're at right angles, which cancels one
// off-diagonal entry of transposed(B) * B. Once all three pairs have settled, the columns' lengths
// are the stretches and their directions are U. Working on B, and not on its square, keeps small
// stretches from being lost to rounding.

import vectors { Axis, vec3 }
import ./lanes { Angles, Lane, Matrices, Row, Scale, Vectors, choose, dot, larger, width, zeros }
import ./matrix { Matrix, Vector }
import ./problem { Problem }

// The matrix is `u * diagonal(stretches) * transposed(v)`.
pub data Decomposition {
  // A rotation, whose columns are where the principal axes end up.
  u: Matrix,
  // How far each principal axis is stretched, with x >= y >= |z|. A matrix that mirrors space has
  // a negative z.
  stretches: Vector,
  // A rotation, whose columns are the principal axes before the matrix is applied.
  v: Matrix,
  // How many singular values are more than `rank_tolerance` times the largest.
  rank: u8,
  // How many sweeps turned this matrix.
  sweeps: u8,
}

// Returns them from largest to smallest.
pub fn Decomposition.singular_values(self) -> Vector { @stretches.abs() }

// Returns `u * transposed(v)`, which is the turn that's left once the stretch is taken out.
pub fn Decomposition.nearest_rotation(self) -> Matrix { @u.times(@v.transposed()) }

pub simd fn decompose(matrices: [Matrix]) -> List<Decomposition> fails Problem {
  var out = List<Decomposition>(), block = Block {}
  out.reserve(matrices.size)
  for batch in matrices.chunks(width) {
    block.factor(batch)
    for lane in 0..batch.size {
      if not block.is_finite(lane) { fail :not_finite(out.size) }
      if not block.stretches.x[lane].is_finite() { fail :too_large(out.size) }
      out.push(block.decomposition(lane))
    }
  }

  out
}

pub simd fn nearest_rotations(matrices: [Matrix]) -> List<Matrix> fails Problem {
  var out = List<Matrix>(), block = Block {}, rotations = Matrices.zero()
  out.reserve(matrices.size)
  for batch in matrices.chunks(width) {
    block.factor(batch)
    for lane in 0..width {
      rotations.set(lane, block.u.get(lane).times(block.v.get(lane).transposed()))
    }

    for lane in 0..batch.size {
      if not block.is_finite(lane) { fail :not_finite(out.size) }
      out.push(rotations.get(lane))
    }
  }

  out
}

type Block {
  // This is B until the sweeps end, and then U.
  u: Matrices = Matrices.zero(),
  v: Matrices = Matrices.zero(),
  stretches: Vectors = Vectors {},
  // The square of the length that's negligible beside each matrix.
  limit: Row = zeros,
  largest_entry: Row = zeros,
  rank: [u32; width] = [0; width],
  sweeps: [u32; width] = [0; width],
}

inline fn Block.factor(edit self, batch: [Matrix]) {
  require batch.size <= width

  @load(batch)
  @settle()
  @sort(0, 1)
  @sort(0, 2)
  @sort(1, 2)
  @split()
}

// Spare lanes get a matrix of zeros, which has nothing to settle.
inline fn Block.load(edit self, batch: [Matrix]) {
  require batch.size <= width

  if batch.size < width { @u = Matrices.zero() }
  for lane, m in batch { @u.set(lane, m) }
  @v = Matrices.identity()
  @sweeps = [0; width]
  for lane in 0..width {
    [x, y, z] = @u.get(lane).columns
    @largest_entry[lane] = larger(larger(lanes.largest(x), lanes.largest(y)), lanes.largest(z))
    scale = Scale.for_largest(@largest_entry[lane])
    (a, b, c) = (scale.apply(x), scale.apply(y), scale.apply(z))
    @u.set(lane, Matrix { columns: [a, b, c] })
    @limit[lane] = (dot(a, a) + dot(b, b) + dot(c, c)) * (lanes.settled * lanes.settled)
  }
}

// A NaN or an infinity in any entry reaches the limit, and then that lane is never turned.
inline fn Block.is_finite(self, lane: Lane) -> Bool { @limit[lane].is_finite() }

inline fn Block.settle(edit self) {
  for _ in 0..lanes.max_sweeps {
    var any_unsettled: u32 = 0
    for lane in 0..width {
      [a, b, c] = @u.get(lane).columns
      limit = @limit[lane]
      unsettled = u32(leans(a, b, limit) | leans(a, c, limit) | leans(b, c, limit))
      @sweeps[lane] = @sweeps[lane] +% unsettled
      any_unsettled |= unsettled
    }

    if any_unsettled == 0 { return }
    @rotate(0, 1)
    @rotate(0, 2)
    @rotate(1, 2)
  }

  panic("the Jacobi sweeps didn't settle")
}

// Whether the shorter column reaches along the longer one by more than a negligible length.
inline fn leans(a: Vector, b: Vector, limit: F32) -> Bool {
  dot(a, b) * dot(a, b) > limit * larger(dot(a, a), dot(b, b))
}

inline fn Block.rotate(edit self, p: Axis, q: Axis) {
  var angles = Angles {}
  for lane in 0..width {
    (a, b) = (@u.column(p, lane), @u.column(q, lane))
    angles.set(lane, dot(a, a), dot(b, b), dot(a, b), leans(a, b, @limit[lane]))
  }

  @u.turn(p, q, angles)
  @v.turn(p, q, angles)
}

// Puts the longer of two columns first.
inline fn Block.sort(edit self, p: Axis, q: Axis) {
  for lane in 0..width {
    (a, b) = (@u.column(p, lane), @u.column(q, lane))
    is_shorter = dot(a, a) < dot(b, b)
    @u.exchange(p, q, lane, is_shorter)
    @v.exchange(p, q, lane, is_shorter)
  }
}

// A column whose squared length is below this is too near underflow to give a direction.
const vanishing: F32 = 1e-30

// Splits B's sorted columns into directions and lengths. The third direction is the cross product
// of the others, so U is never a mirror image, and any mirroring goes to the third stretch.
inline fn Block.split(edit self) {
  for lane in 0..width {
    [a, b, c] = @u.get(lane).columns
    [v0, v1, v2] = @v.get(lane).columns
    first = unit(choose(dot(a, a) > vanishing, a, v0))

    // A matrix that flattens space to a line may leave no second direction. One of V's is then
    // used, so that no turn is made up. The two can't both be near the first.
    spare = choose(dot(first, v1).abs() < 0.7, v1, v2)
    across = without(b, first)
    has_direction = dot(across, across) > larger(0.25 * dot(b, b), vanishing)
    second = unit(choose(has_direction, across, without(spare, first)))
    third = first.cross(second)
    @u.set(lane, Matrix { columns: [first, second, third] })

    last = dot(c, c).sqrt()
    stretches =
      vec3(dot(a, a).sqrt(), dot(b, b).sqrt(), if dot(third, c) < 0.0 { -last } else { last })
    @rank[lane] = lanes.rank(stretches)
    @stretches.set(lane, Scale.for_largest(@largest_entry[lane]).undo(stretches))
  }
}

inline fn unit(v: Vector) -> Vector { v * (1.0 / dot(v, v).sqrt()) }

// Removes the part of v that lies along a unit vector.
inline fn without(v: Vector, direction: Vector) -> Vector { v - direction * dot(v, direction) }

inline fn Block.decomposition(self, lane: Lane) -> Decomposition {
  Decomposition {
    u: @u.get(lane),
    stretches: @stretches.get(lane),
    v: @v.get(lane),
    rank: u8(@rank[lane]),
    sweeps: u8(@sweeps[lane]),
  }
}

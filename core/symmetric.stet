// The eigenvectors of symmetric matrices, by two-sided Jacobi sweeps. Each rotation is applied to
// both the rows and the columns, and cancels one off-diagonal entry of the matrix itself.

import vectors { Axis, vec3 }
import ./lanes { Angles, Lane, Matrices, Row, Scale, Vectors, dot, larger, width, zeros }
import ./matrix { Matrix, Vector }
import ./problem { Problem }

pub data Symmetric { xx: F32, yy: F32, zz: F32, xy: F32, xz: F32, yz: F32 }

// Returns the mean of a matrix and its transpose, which is the matrix itself if that's symmetric.
pub fn Symmetric.part_of(m: Matrix) -> Symmetric {
  [a, b, c] = m.columns
  Symmetric {
    xx: a.x,
    yy: b.y,
    zz: c.z,
    xy: mean(a.y, b.x),
    xz: mean(a.z, c.x),
    yz: mean(b.z, c.y),
  }
}

fn mean(a: F32, b: F32) -> F32 { F32((F64(a) + F64(b)) / 2.0) }

pub fn Symmetric.to_matrix(self) -> Matrix {
  Matrix.from_rows([@xx, @xy, @xz], [@xy, @yy, @yz], [@xz, @yz, @zz])
}

// The matrix is `axes * diagonal(values) * transposed(axes)`.
pub data PrincipalAxes {
  // A rotation, whose columns are the eigenvectors.
  axes: Matrix,
  // The eigenvalue of each axis, with x >= y >= z.
  values: Vector,
  // How many values are more than `rank_tolerance` times the largest, ignoring their signs.
  rank: u8,
  // How many sweeps turned this matrix.
  sweeps: u8,
}

pub simd fn principal_axes(matrices: [Symmetric]) -> List<PrincipalAxes> fails Problem {
  var out = List<PrincipalAxes>(), block = Block {}
  out.reserve(matrices.size)
  for batch in matrices.chunks(width) {
    block.load(batch)
    block.settle()
    block.finish()
    for lane in 0..batch.size {
      // A NaN or an infinity in any entry reaches the limit, and then that lane is never turned.
      if not block.limit[lane].is_finite() { fail :not_finite(out.size) }
      values = block.values.get(lane)
      if not lanes.largest(values).is_finite() { fail :too_large(out.size) }
      (rank, sweeps) = (u8(block.rank[lane]), u8(block.sweeps[lane]))
      out.push(PrincipalAxes { axes: block.axes.get(lane), values, rank, sweeps })
    }
  }

  out
}

type Block {
  // Only one triangle of this is used, through `at` and `put`.
  matrix: Matrices = Matrices.zero(),
  axes: Matrices = Matrices.zero(),
  values: Vectors = Vectors {},
  // The entry that's negligible beside each matrix.
  limit: Row = zeros,
  largest_entry: Row = zeros,
  rank: [u32; width] = [0; width],
  sweeps: [u32; width] = [0; width],
}

inline fn Block.at(self, i: Axis, j: Axis, lane: Lane) -> F32 {
  @matrix.entry(min(i, j), max(i, j), lane)
}

inline fn Block.put(edit self, i: Axis, j: Axis, lane: Lane, value: F32) {
  @matrix.set_entry(min(i, j), max(i, j), lane, value)
}

inline fn Block.diagonal(self, lane: Lane) -> Vector {
  vec3(@at(0, 0, lane), @at(1, 1, lane), @at(2, 2, lane))
}

inline fn Block.off_diagonal(self, lane: Lane) -> Vector {
  vec3(@at(0, 1, lane), @at(0, 2, lane), @at(1, 2, lane))
}

inline fn Block.set(edit self, lane: Lane, diagonal: Vector, off_diagonal: Vector) {
  @put(0, 0, lane, diagonal.x)
  @put(1, 1, lane, diagonal.y)
  @put(2, 2, lane, diagonal.z)
  @put(0, 1, lane, off_diagonal.x)
  @put(0, 2, lane, off_diagonal.y)
  @put(1, 2, lane, off_diagonal.z)
}

// Spare lanes get a matrix of zeros, which has nothing to settle.
inline fn Block.load(edit self, batch: [Symmetric]) {
  require batch.size <= width

  if batch.size < width { @matrix = Matrices.zero() }
  for lane, m in batch { @set(lane, vec3(m.xx, m.yy, m.zz), vec3(m.xy, m.xz, m.yz)) }
  @axes = Matrices.identity()
  @sweeps = [0; width]
  for lane in 0..width {
    @largest_entry[lane] =
      larger(lanes.largest(@diagonal(lane)), lanes.largest(@off_diagonal(lane)))
    scale = Scale.for_largest(@largest_entry[lane])
    (on, off) = (scale.apply(@diagonal(lane)), scale.apply(@off_diagonal(lane)))
    @set(lane, on, off)
    @limit[lane] = (dot(on, on) + 2.0 * dot(off, off)).sqrt() * lanes.settled
  }
}

inline fn Block.settle(edit self) {
  for _ in 0..lanes.max_sweeps {
    var any_unsettled: u32 = 0
    for lane in 0..width {
      unsettled = u32(lanes.largest(@off_diagonal(lane)) > @limit[lane])
      @sweeps[lane] = @sweeps[lane] +% unsettled
      any_unsettled |= unsettled
    }

    if any_unsettled == 0 { return }
    @rotate(0, 1, 2)
    @rotate(0, 2, 1)
    @rotate(1, 2, 0)
  }

  panic("the Jacobi sweeps didn't settle")
}

// Cancels the entry between axes p and q, by turning them about axis r.
inline fn Block.rotate(edit self, p: Axis, q: Axis, r: Axis) {
  var angles = Angles {}
  for lane in 0..width {
    (pp, qq, pq) = (@at(p, p, lane), @at(q, q, lane), @at(p, q, lane))
    (pr, qr) = (@at(p, r, lane), @at(q, r, lane))
    is_needed = pq.abs() > @limit[lane]
    angles.set(lane, pp, qq, pq, is_needed)
    (cos, sin) = (angles.cos[lane], angles.sin[lane])
    shift = sin * (2.0 * cos * pq - sin * (qq - pp))
    @put(p, p, lane, pp - shift)
    @put(q, q, lane, qq + shift)
    @put(p, q, lane, if is_needed { 0.0 } else { pq })
    @put(p, r, lane, cos * pr - sin * qr)
    @put(q, r, lane, cos * qr + sin * pr)
  }

  @axes.turn(p, q, angles)
}

inline fn Block.finish(edit self) {
  @sort(0, 1)
  @sort(0, 2)
  @sort(1, 2)
  for lane in 0..width {
    @rank[lane] = lanes.rank(@diagonal(lane))
    @values.set(lane, Scale.for_largest(@largest_entry[lane]).undo(@diagonal(lane)))
  }
}

// Puts the greater of two eigenvalues first.
inline fn Block.sort(edit self, p: Axis, q: Axis) {
  for lane in 0..width {
    (pp, qq) = (@at(p, p, lane), @at(q, q, lane))
    @put(p, p, lane, if pp < qq { qq } else { pp })
    @put(q, q, lane, if pp < qq { pp } else { qq })
    @axes.exchange(p, q, lane, pp < qq)
  }
}

// The singular value decomposition, by one-sided Jacobi sweeps.
//
// Each rotation turns two columns of B = A * V until they're at right angles, which cancels one
// off-diagonal entry of transposed(B) * B. Once all three pairs have settled, the columns' lengths
// are the stretches and their directions are U. Working on B, and not on its square, keeps small
// stretches from being lost to rounding.

import vectors { vec3 }
import ./batches { Job, are_answered, is_each_answered, is_first_fault }
import ./lanes { Lane, Matrices, Order, Pointing, Scale, choose, dot, larger, turned, width }
import ./matrix { Matrix, Plane, Vector, yz }
import ./plain { Factors, Kind, State }
import ./problem { Problem, most_items }
import ./sweeps { Block, Method, Slot, Sweep }
import ./tiles { Call, part_size }

// The matrix is `u * diagonal(stretches) * transposed(v)`.
pub data Decomposition {
  // A rotation, whose columns are where the principal axes end up.
  u: Matrix,
  // How far each principal axis is stretched, with x >= y >= |z|. A matrix that mirrors space has
  // a negative z.
  stretches: Vector,
  // A rotation, whose columns are the principal axes before the matrix is applied. The first and
  // last each have their largest coordinate positive.
  v: Matrix,
  // How many singular values are more than `rank_tolerance` times the largest.
  rank: u8,
  // How many sweeps turned this matrix.
  sweeps: u8,
}

// Returns them from largest to smallest.
pub fn Decomposition.singular_values(self) -> Vector { @stretches.abs() }

// Returns `u * transposed(v)`, which is the turn that's left once the stretch is taken out.
pub fn Decomposition.nearest_rotation(self) -> Matrix { @u.times(@v.transposed()) }

const zero = Matrix.diagonal(Vector.zero())
const blank = Decomposition { u: zero, stretches: Vector.zero(), v: zero, rank: 0, sweeps: 0 }

pub fn decompose(matrices: [Matrix]) -> List<Decomposition> fails Problem {
  claim if succeeds { is_each_answered<Decompose>(matrices, result) }
  claim if fails problem { is_first_fault<Decompose>(matrices, 0, problem) }

  batches.in_parts<Decompose>(matrices, part_size, blank, decompose_into)
}

pub fn nearest_rotations(matrices: [Matrix]) -> List<Matrix> fails Problem {
  claim if succeeds { is_each_answered<Nearest>(matrices, result) }
  claim if fails problem { is_first_fault<Nearest>(matrices, 0, problem) }

  batches.in_parts<Nearest>(matrices, part_size, zero, nearest_into)
}

simd fn decompose_into(offset: Size, matrices: [Matrix], edit out: [Decomposition]) fails Problem {
  require out.size == matrices.size, offset + matrices.size <= most_items
  claim if succeeds { are_answered<Decompose>(matrices, out, 0, matrices.size) }
  claim if fails problem { is_first_fault<Decompose>(matrices, offset, problem) }

  tiles.answer<OneSided, Decompose>(offset, matrices, edit out)
}

simd fn nearest_into(offset: Size, matrices: [Matrix], edit out: [Matrix]) fails Problem {
  require out.size == matrices.size, offset + matrices.size <= most_items
  claim if succeeds { are_answered<Nearest>(matrices, out, 0, matrices.size) }
  claim if fails problem { is_first_fault<Nearest>(matrices, offset, problem) }

  tiles.answer<OneSided, Nearest>(offset, matrices, edit out)
}

// Returns U and V for one block of matrices.
pub simd fn rotations(matrices: Matrices) -> (Matrices, Matrices) {
  claim every lane in 0..width {
    identical(result.0.get(lane), plain.decompose(matrices.get(lane)).u)
      and identical(result.1.get(lane), plain.decompose(matrices.get(lane)).v)
  }

  var tile = [Block { matrix: matrices }]
  sweeps.factor<OneSided>(edit tile, _ => {})

  var left = Matrices.zero()
  for lane in 0..width {
    invariant every k in 0..lane { identical(left.get(k), plain.decompose(matrices.get(k)).u) }

    left.set(lane, directions(tile[0], lane))
  }

  (left, tile[0].axes)
}

pub spec fn factors_of(found: Decomposition) -> Factors {
  Factors {
    u: found.u,
    values: found.stretches,
    v: found.v,
    rank: found.rank,
    sweeps: found.sweeps,
  }
}

pub type Decompose {}

pub Decompose is Job {
  Item = Matrix
  Answer = Decomposition

  spec fn is_finite(m: Matrix) -> Bool { plain.is_finite(m) }
  spec fn is_too_large(m: Matrix) -> Bool { not plain.decompose(m).values.is_finite() }
  spec fn is_answer(m: Matrix, found: Decomposition) -> Bool {
    identical(factors_of(found), plain.pointed(plain.decompose(m)))
  }
}

Decompose is Call<OneSided> {
  spec fn start(m: Matrix) -> State { plain.start_one_sided(m) }

  spec fn is_finished(slot: Slot, m: Matrix) -> Bool {
    factors = Factors {
      u: slot.matrix,
      values: slot.values,
      v: slot.axes,
      rank: slot.rank,
      sweeps: slot.sweeps,
    }

    identical(factors, plain.pointed(plain.decompose(m)))
      and slot.largest_entry.is_finite() == plain.is_finite(m)
  }

  inline fn put(edit block: Block, lane: Lane, m: Matrix) { block.matrix.set(lane, m) }

  // Splits the columns into U and the stretches. Any mirroring goes to the last stretch.
  inline fn finish(edit block: Block, lane: Lane) {
    (u, values) = (directions(block, lane), block.values.get(lane))
    is_mirror = dot(u.columns[2], block.matrix.column(2, lane)) < 0.0
    last = values.z.sqrt()
    block.set_values(lane, vec3(values.x, values.y.sqrt(), if is_mirror { -last } else { last }))

    // U's columns are reversed along with V's, so the product is the same.
    v = block.axes.get(lane)
    pointing = Pointing.of(v)
    block.matrix.set(lane, pointing.apply(u))
    block.axes.set(lane, pointing.apply(v))
  }

  inline fn fits(block: Block, lane: Lane) -> Bool { lanes.is_finite(block.values.get(lane)) }

  inline fn get(block: Block, lane: Lane, edit found: Decomposition) {
    found.u = block.matrix.get(lane)
    found.stretches = block.values.get(lane)
    found.v = block.axes.get(lane)
    found.rank = u8(block.rank[lane])
    found.sweeps = u8(block.sweeps[lane])
  }
}

pub type Nearest {}

pub Nearest is Job {
  Item = Matrix
  Answer = Matrix

  spec fn is_finite(m: Matrix) -> Bool { plain.is_finite(m) }
  spec fn is_too_large(_m: Matrix) -> Bool { false }
  spec fn is_answer(m: Matrix, found: Matrix) -> Bool {
    identical(found, plain.nearest_rotation(m))
  }
}

Nearest is Call<OneSided> {
  spec fn start(m: Matrix) -> State { plain.start_one_sided(m) }

  spec fn is_finished(slot: Slot, m: Matrix) -> Bool {
    identical(slot.matrix, plain.nearest_rotation(m))
      and slot.largest_entry.is_finite() == plain.is_finite(m)
  }

  inline fn put(edit block: Block, lane: Lane, m: Matrix) { block.matrix.set(lane, m) }

  // Replaces the matrix with `u * transposed(v)`.
  inline fn finish(edit block: Block, lane: Lane) {
    block.matrix.set(lane, directions(block, lane).times(block.axes.get(lane).transposed()))
  }

  inline fn fits(_block: Block, _lane: Lane) -> Bool { true }

  inline fn get(block: Block, lane: Lane, edit found: Matrix) { found = block.matrix.get(lane) }
}

// A block's `matrix` is B, and its `axes` are V.
pub type OneSided {}

pub OneSided is Method {
  spec fn kind() -> Kind { :one_sided }

  spec fn start(entries: Matrix) -> State { plain.start_one_sided(entries) }

  spec fn state(slot: Slot, pending: Plane) -> State {
    slot.state(pending, slot.turn().of_columns(slot.matrix, pending))
  }

  spec fn is_sorted(slot: Slot, state: State) -> Bool {
    sorted = plain.sort_one_sided(state)
    (second, third) = (sorted.matrix.columns[1], sorted.matrix.columns[2])
    identical(slot.matrix, Matrix { columns: [plain.first_direction(sorted), second, third] })
      and identical(slot.axes, sorted.axes)
      and identical(slot.values, Vector { ..sorted.keys, x: sorted.keys.x.sqrt() })
      and identical(slot.largest_entry, state.largest_entry)
      and slot.sweeps == state.sweeps
  }

  // The limit is the square of the length that's negligible beside the matrix.
  inline fn prepare(edit block: Block, lane: Lane) {
    [x, y, z] = block.matrix.get(lane).columns
    largest = larger(larger(lanes.largest(x), lanes.largest(y)), lanes.largest(z))
    scale = Scale.for_largest(largest)
    (a, b, c) = (scale.apply(x), scale.apply(y), scale.apply(z))
    block.matrix.set(lane, Matrix { columns: [a, b, c] })
    is_finite = lanes.is_finite(x) & lanes.is_finite(y) & lanes.is_finite(z)
    block.largest_entry[lane] = if is_finite { largest } else { F32.infinity() }
    block.limit[lane] = (dot(a, a) + dot(b, b) + dot(c, c)) * (lanes.settled * lanes.settled)
    block.reset(lane)
  }

  inline fn needs_sweep(block: Block, lane: Lane) -> Bool {
    turn = block.turn(lane)
    [a, b, c] = turned(block.matrix.get(lane), yz, turn).columns
    limit = block.limit[lane]
    leans(a, b, limit) | leans(a, c, limit) | leans(b, c, limit)
  }

  inline fn advance(edit block: Block, lane: Lane, pending: Plane, next: Plane, sweep: Sweep) {
    (p, q) = (pending.p, pending.q)
    turn = block.turn(lane)
    m = turned(block.matrix.get(lane), pending, turn)
    (a, b) = (m.columns[next.p], m.columns[next.q])
    block.matrix.set_column(p, lane, m.columns[p])
    block.matrix.set_column(q, lane, m.columns[q])
    block.aim(lane, dot(b, b) - dot(a, a), dot(a, b), leans(a, b, block.limit[lane]), sweep)
    v = turned(block.axes.get(lane), pending, turn)
    block.axes.set_column(p, lane, v.columns[p])
    block.axes.set_column(q, lane, v.columns[q])
  }

  // Applies the last rotation, and puts the longest column first. That becomes U's first direction,
  // and `values` gets its length, and the squares of the others'.
  inline fn sort(edit block: Block, lane: Lane) {
    turn = block.turn(lane)
    m = turned(block.matrix.get(lane), yz, turn)
    [x, y, z] = m.columns
    order = Order.of(vec3(dot(x, x), dot(y, y), dot(z, z)))
    length = order.sorted.x.sqrt()
    [a, b, c] = order.apply(m).columns
    v = order.apply(turned(block.axes.get(lane), yz, turn))
    block.axes.set(lane, v)
    first = choose(order.sorted.x > vanishing, a * (1.0 / length), v.columns[0])
    block.matrix.set(lane, Matrix { columns: [first, b, c] })
    block.values.set(lane, Vector { ..order.sorted, x: length })
  }
}

// Whether the shorter column reaches along the longer one by more than a negligible length.
inline fn leans(a: Vector, b: Vector, limit: F32) -> Bool {
  dot(a, b) * dot(a, b) > limit * larger(dot(a, a), dot(b, b))
}

// A column whose squared length is below this is too near underflow to give a direction.
const vanishing: F32 = 1e-30

// Returns U, from a sorted block. Its third direction is the cross product of the others, so it's
// never a mirror image.
pub inline fn directions(block: Block, lane: Lane) -> Matrix {
  claim every state: State {
    if OneSided.is_sorted(block.slot(lane), state) {
      identical(result, plain.directions(plain.sort_one_sided(state)))
    }
  }

  [first, b, _] = block.matrix.get(lane).columns
  [_, v1, v2] = block.axes.get(lane).columns

  // A matrix that flattens space to a line may leave no second direction. One of V's is then
  // used, so that no turn is made up. The two can't both be near the first.
  spare = choose(dot(first, v1).abs() < 0.7, v1, v2)
  across = without(b, first)
  has_direction = dot(across, across) > larger(0.25 * block.values.y[lane], vanishing)
  second = unit(choose(has_direction, across, without(spare, first)))
  Matrix { columns: [first, second, first.cross(second)] }
}

inline fn unit(v: Vector) -> Vector { v * (1.0 / dot(v, v).sqrt()) }

// Removes the part of v that lies along a unit vector.
inline fn without(v: Vector, direction: Vector) -> Vector { v - direction * dot(v, direction) }

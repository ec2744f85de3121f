// The eigenvectors of symmetric matrices, by two-sided Jacobi sweeps. Each rotation is applied to
// both the rows and the columns, and cancels one off-diagonal entry of the matrix itself.

import vectors { vec3 }
import ./batches { Job, are_answered, is_each_answered, is_first_fault }
import ./lanes { Lane, Order, Pointing, Scale, dot, larger, turned }
import ./matrix { Matrix, Plane, Vector, yz }
import ./plain { Factors, Kind, State }
import ./problem { Problem, most_items }
import ./sweeps { Block, Method, Slot, Sweep }
import ./tiles { Call, part_size }

pub data Symmetric { xx: F32, yy: F32, zz: F32, xy: F32, xz: F32, yz: F32 }

// Returns the mean of a matrix and its transpose, which is the matrix itself if that's symmetric.
pub fn Symmetric.part_of(m: Matrix) -> Symmetric {
  [a, b, c] = m.columns
  Symmetric {
    xx: a.x,
    yy: b.y,
    zz: c.z,
    xy: mean(a.y, b.x),
    xz: mean(a.z, c.x),
    yz: mean(b.z, c.y),
  }
}

fn mean(a: F32, b: F32) -> F32 { F32((F64(a) + F64(b)) / 2.0) }

pub fn Symmetric.to_matrix(self) -> Matrix {
  Matrix.from_rows([@xx, @xy, @xz], [@xy, @yy, @yz], [@xz, @yz, @zz])
}

// The matrix is `axes * diagonal(values) * transposed(axes)`.
pub data PrincipalAxes {
  // A rotation, whose columns are the eigenvectors. The first and last each have their largest
  // coordinate positive.
  axes: Matrix,
  // The eigenvalue of each axis, with x >= y >= z.
  values: Vector,
  // How many values are more than `rank_tolerance` times the largest, ignoring their signs.
  rank: u8,
  // How many sweeps turned this matrix.
  sweeps: u8,
}

const blank = PrincipalAxes {
  axes: Matrix.diagonal(Vector.zero()),
  values: Vector.zero(),
  rank: 0,
  sweeps: 0,
}

pub fn principal_axes(matrices: [Symmetric]) -> List<PrincipalAxes> fails Problem {
  claim if succeeds { is_each_answered<Axes>(matrices, result) }
  claim if fails problem { is_first_fault<Axes>(matrices, 0, problem) }

  batches.in_parts<Axes>(matrices, part_size, blank, principal_axes_into)
}

simd fn principal_axes_into(offset: Size, matrices: [Symmetric], edit out: [PrincipalAxes])
    fails Problem {
  require out.size == matrices.size, offset + matrices.size <= most_items
  claim if succeeds { are_answered<Axes>(matrices, out, 0, matrices.size) }
  claim if fails problem { is_first_fault<Axes>(matrices, offset, problem) }

  tiles.answer<TwoSided, Axes>(offset, matrices, edit out)
}

pub spec fn factors_of(found: PrincipalAxes) -> Factors {
  Factors {
    u: found.axes,
    values: found.values,
    v: found.axes,
    rank: found.rank,
    sweeps: found.sweeps,
  }
}

pub type Axes {}

pub Axes is Job {
  Item = Symmetric
  Answer = PrincipalAxes

  spec fn is_finite(m: Symmetric) -> Bool { plain.is_finite(m.to_matrix()) }

  spec fn is_too_large(m: Symmetric) -> Bool {
    not plain.principal_axes(m.to_matrix()).values.is_finite()
  }

  spec fn is_answer(m: Symmetric, found: PrincipalAxes) -> Bool {
    identical(factors_of(found), plain.pointed(plain.principal_axes(m.to_matrix())))
  }
}

Axes is Call<TwoSided> {
  spec fn start(m: Symmetric) -> State { plain.start_two_sided(m.to_matrix()) }

  spec fn is_finished(slot: Slot, m: Symmetric) -> Bool {
    factors = Factors {
      u: slot.axes,
      values: slot.values,
      v: slot.axes,
      rank: slot.rank,
      sweeps: slot.sweeps,
    }

    identical(factors, plain.pointed(plain.principal_axes(m.to_matrix())))
      and slot.largest_entry.is_finite() == plain.is_finite(m.to_matrix())
  }

  inline fn put(edit block: Block, lane: Lane, m: Symmetric) {
    block.matrix.set_column(0, lane, vec3(m.xx, m.yy, m.zz))
    block.matrix.set_column(1, lane, vec3(m.yz, m.xz, m.xy))
  }

  inline fn finish(edit block: Block, lane: Lane) {
    axes = block.axes.get(lane)
    block.axes.set(lane, Pointing.of(axes).apply(axes))
  }

  inline fn fits(block: Block, lane: Lane) -> Bool { lanes.is_finite(block.values.get(lane)) }

  inline fn get(block: Block, lane: Lane, edit found: PrincipalAxes) {
    found.axes = block.axes.get(lane)
    found.values = block.values.get(lane)
    found.rank = u8(block.rank[lane])
    found.sweeps = u8(block.sweeps[lane])
  }
}

// A symmetric matrix, as a block holds it in its first two columns. `across[r]` is the entry
// between the two axes other than r.
data Entries { diagonal: [F32; 3], across: [F32; 3] }

inline fn entries(block: Block, lane: Lane) -> Entries {
  (on, off) = (block.matrix.column(0, lane), block.matrix.column(1, lane))
  Entries { diagonal: [on.x, on.y, on.z], across: [off.x, off.y, off.z] }
}

spec fn unpacked(held: Matrix) -> Matrix { plain.symmetric(held.columns[0], held.columns[1]) }

spec fn Entries.to_matrix(self) -> Matrix {
  (on, off) = (@diagonal, @across)
  plain.symmetric(vec3(on[0], on[1], on[2]), vec3(off[0], off[1], off[2]))
}

spec fn turned_both_sides(slot: Slot, plane: Plane) -> Matrix {
  (m, turn) = (unpacked(slot.matrix), slot.turn())
  if turn.is_needed { plain.turn_both_sides(m, plane, turn.cos, turn.sin) } else { m }
}

// Returns a lane's matrix after its pending rotation, which cancels the entry in that plane.
inline fn rotated(block: Block, lane: Lane, plane: Plane) -> Entries {
  claim if block.slot(lane).turn().is_valid() {
    identical(result.to_matrix(), turned_both_sides(block.slot(lane), plane))
  }

  (p, q, r) = (plane.p, plane.q, plane.r)
  turn = block.turn(lane)
  var m = entries(block, lane)
  (pp, qq) = (m.diagonal[p], m.diagonal[q])
  (pq, pr, qr) = (m.across[r], m.across[q], m.across[p])
  (cos, sin) = (turn.cos, turn.sin)
  shift = sin * (2.0 * cos * pq - sin * (qq - pp))
  prove identical(qq - -shift, qq + shift)
  prove identical(cos * qr - -sin * pr, cos * qr + sin * pr)
  prove every x: F32 { identical(x - 0.0, x) and identical(1.0 * x, x) }
  m.diagonal[p] = pp - turn.only_if_needed(shift)
  m.diagonal[q] = qq - turn.only_if_needed(-shift)
  m.across[r] = if turn.is_needed { 0.0 } else { pq }
  m.across[q] = cos * pr - turn.only_if_needed(sin * qr)
  m.across[p] = cos * qr - turn.only_if_needed(-sin * pr)
  m
}

type TwoSided {}

TwoSided is Method {
  spec fn kind() -> Kind { :two_sided }

  spec fn start(held: Matrix) -> State { plain.start_two_sided(unpacked(held)) }

  spec fn state(slot: Slot, pending: Plane) -> State {
    slot.state(pending, turned_both_sides(slot, pending))
  }

  spec fn is_sorted(slot: Slot, state: State) -> Bool {
    sorted = plain.sort_two_sided(state)
    identical(slot.axes, sorted.axes)
      and identical(slot.values, plain.unscaled(sorted.keys, state.largest_entry))
      and identical(slot.largest_entry, state.largest_entry)
      and slot.rank == plain.rank(sorted.keys)
      and slot.sweeps == state.sweeps
  }

  // The limit is the entry that's negligible beside the matrix.
  inline fn prepare(edit block: Block, lane: Lane) {
    (diagonal, across) = (block.matrix.column(0, lane), block.matrix.column(1, lane))
    largest = larger(lanes.largest(diagonal), lanes.largest(across))
    scale = Scale.for_largest(largest)
    (on, off) = (scale.apply(diagonal), scale.apply(across))
    block.matrix.set_column(0, lane, on)
    block.matrix.set_column(1, lane, off)
    is_finite = lanes.is_finite(diagonal) & lanes.is_finite(across)
    block.largest_entry[lane] = if is_finite { largest } else { F32.infinity() }
    in_order = vec3(off.z, off.y, off.x)
    block.limit[lane] = (dot(on, on) + 2.0 * dot(in_order, in_order)).sqrt() * lanes.settled
    block.reset(lane)
  }

  inline fn needs_sweep(block: Block, lane: Lane) -> Bool {
    [a, b, c] = rotated(block, lane, yz).across
    limit = block.limit[lane]
    (a.abs() > limit) | (b.abs() > limit) | (c.abs() > limit)
  }

  inline fn advance(edit block: Block, lane: Lane, pending: Plane, next: Plane, sweep: Sweep) {
    (p, q) = (pending.p, pending.q)
    turn = block.turn(lane)
    m = rotated(block, lane, pending)
    block.matrix.set_entry(0, p, lane, m.diagonal[p])
    block.matrix.set_entry(0, q, lane, m.diagonal[q])
    block.matrix.set_column(1, lane, vec3(m.across[0], m.across[1], m.across[2]))
    (gap, pq) = (m.diagonal[next.q] - m.diagonal[next.p], m.across[next.r])
    block.aim(lane, gap, pq, pq.abs() > block.limit[lane], sweep)
    axes = turned(block.axes.get(lane), pending, turn)
    block.axes.set_column(p, lane, axes.columns[p])
    block.axes.set_column(q, lane, axes.columns[q])
  }

  // Applies the last rotation, and puts the greatest eigenvalue first.
  inline fn sort(edit block: Block, lane: Lane) {
    turn = block.turn(lane)
    [x, y, z] = rotated(block, lane, yz).diagonal
    order = Order.of(vec3(x, y, z))
    block.axes.set(lane, order.apply(turned(block.axes.get(lane), yz, turn)))
    block.set_values(lane, order.sorted)
  }
}

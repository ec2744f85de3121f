// Runs Jacobi sweeps over a tile, which is several blocks of matrices.
//
// A rotation is one long chain of two square roots and a division, and the processor can't look far
// enough ahead to overlap many of those. So the chain is cut into stages, and each pass of a loop
// runs every stage on a different block. The last stage, which applies the rotation, is joined to
// the first stage of the next one. That's why a block always has a rotation pending. Between
// sweeps, it's in the plane yz.

import ./lanes { Lane, Matrices, Rank, Row, Scale, Turn, Vectors, width, zeros }
import ./matrix { Matrix, Plane, Vector, xy, xz, yz }
import ./plain { Kind, State }

// The hardest of a billion test matrices took 4 sweeps, so reaching this many is a bug.
const max_sweeps = 30

pub type Sweep = u32 where it <= max_sweeps

// A problem for each lane.
pub data Block {
  // The matrix that's being turned, scaled so that its largest entry is near 1.
  matrix: Matrices = Matrices.zero(),
  // The product of the rotations so far.
  axes: Matrices = Matrices.zero(),
  // The pending rotation's sine and cosine are `rise` and `run`, times `scale`.
  rise: Row = zeros,
  run: Row = zeros,
  scale: Row = zeros,
  // 1 if the pending rotation is needed, and 0 if it has to leave the lane as it is.
  is_needed: [u32; width] = [0; width],
  // What's negligible beside the matrix. A NaN or an infinity in any entry reaches the limit, and
  // then that lane is never turned.
  limit: Row = zeros,
  // It's infinite if any entry is a NaN or an infinity.
  largest_entry: Row = zeros,
  // The stretches or eigenvalues, once the sweeps have ended.
  values: Vectors = Vectors {},
  rank: [Rank; width] = [0; width],
  sweeps: [Sweep; width] = [0; width],
}

pub const empty = Block {}

// All that a block holds in one lane.
pub spec data Slot {
  matrix: Matrix,
  axes: Matrix,
  rise: F32,
  run: F32,
  scale: F32,
  is_needed: Bool,
  limit: F32,
  largest_entry: F32,
  values: Vector,
  rank: Int,
  sweeps: Int,
}

pub spec fn Block.slot(self, lane: Lane) -> Slot {
  opaque
  Slot {
    matrix: @matrix.get(lane),
    axes: @axes.get(lane),
    rise: @rise[lane],
    run: @run[lane],
    scale: @scale[lane],
    is_needed: @is_needed[lane] != 0,
    limit: @limit[lane],
    largest_entry: @largest_entry[lane],
    values: @values.get(lane),
    rank: @rank[lane],
    sweeps: @sweeps[lane],
  }
}

pub spec fn changes_only(lane: Lane, before: Block, now: Block) -> Bool {
  every other in 0..width {
    other == lane or identical(now.slot(other), before.slot(other))
  }
}

pub spec fn is_untouched_from(lane: Int, before: Block, now: Block) -> Bool {
  every later in 0..width {
    later < lane or identical(now.slot(later), before.slot(later))
  }
}

pub spec fn Slot.turn(self) -> Turn {
  Turn { is_needed: @is_needed, cos: @run * @scale, sin: @rise * @scale }
}

// The plain version's state, given what the pending rotation will make of the matrix.
pub spec fn Slot.state(self, pending: Plane, turned: Matrix) -> State {
  axes = @turn().of_columns(@axes, pending)
  State { matrix: turned, axes, limit: @limit, largest_entry: @largest_entry, sweeps: @sweeps }
}

// The two stages that follow `aim`.
pub spec fn Slot.halved(self) -> Slot {
  opaque
  Slot { ..self, run: @run.abs() + @hypotenuse() }
}

pub spec fn Slot.scaled(self) -> Slot {
  opaque
  Slot { ..self, scale: 1.0 / @hypotenuse() }
}

spec fn Slot.hypotenuse(self) -> F32 { @run.mul_add(@run, @rise * @rise).sqrt() }

// Whether a lane will be in this state once its pending rotation is applied.
pub spec fn holds<M: Method>(slot: Slot, pending: Plane, state: State) -> Bool {
  slot.turn().is_valid() and identical(M.state(slot, pending), state)
}

// Whether a lane has made one of the plain version's steps.
pub spec fn steps<M: Method>(
  before: Slot,
  now: Slot,
  pending: Plane,
  next: Plane,
  sweep: Int,
) -> Bool {
  opaque
  if before.turn().is_valid() {
    holds<M>(now, next, plain.step(M.kind(), M.state(before, pending), next, sweep))
  } else {
    true
  }
}

// Starts a lane with no turns made, and one pending that changes nothing.
pub inline fn Block.reset(edit self, lane: Lane) {
  spec was = (old self).slot(lane)
  spec started = Slot { ..was, axes: Matrix.identity(), is_needed: false, sweeps: 0 }

  claim changes_only(lane, old self, self)
  claim identical(@slot(lane), Slot { ..started, rise: 0.0, run: 1.0, scale: 1.0 })
  claim @slot(lane).turn().is_valid()

  @axes.set(lane, identity)
  (@rise[lane], @run[lane], @scale[lane]) = (0.0, 1.0, 1.0)
  @is_needed[lane] = 0
  @sweeps[lane] = 0
  prove @slot(lane).turn().cos == 1.0
}

const identity = Matrix.identity()

// The pending rotation.
pub inline fn Block.turn(self, lane: Lane) -> Turn {
  scale = @scale[lane]
  Turn { is_needed: @is_needed[lane] != 0, cos: @run[lane] * scale, sin: @rise[lane] * scale }
}

// Starts on the smaller turn that makes [[pp, pq], [pq, pp + gap]] diagonal. If none is needed, the
// cosine will be exactly 1 and the sine 0, so a lane that has settled is left as it is.
pub inline fn Block.aim(edit self, lane: Lane, gap: F32, pq: F32, is_needed: Bool, sweep: Sweep) {
  spec was = (old self).slot(lane)
  spec counted = Slot { ..was, is_needed, sweeps: if is_needed { sweep } else { was.sweeps } }

  claim changes_only(lane, old self, self)
  claim identical(@slot(lane), Slot { ..counted, rise: @rise[lane], run: @run[lane] })
  claim @slot(lane).halved().scaled().turn().follows(gap, pq)

  run = if is_needed { gap } else { 1.0 }
  twice = if is_needed { pq + pq } else { 0.0 }
  @run[lane] = run
  @rise[lane] = if run < 0.0 { -twice } else { twice }
  @is_needed[lane] = u32(is_needed)
  @sweeps[lane] = if is_needed { sweep } else { @sweeps[lane] }
  proof no_turn_is_valid(@slot(lane))
}

proof fn no_turn_is_valid(slot: Slot) {
  spec ready = slot.halved().scaled()

  claim if slot.run == 1.0 and slot.rise == 0.0 { identical(ready.turn().cos, F32(1.0)) }

  if slot.run == 1.0 and slot.rise == 0.0 { prove ready.turn().cos == 1.0 }
}

// `aim` leaves twice the angle.
inline fn Block.halve_angles(edit self) {
  claim every lane in 0..width { identical(@slot(lane), (old self).slot(lane).halved()) }

  for lane in 0..width { @run[lane] = @run[lane].abs() + @hypotenuse(lane) }
}

inline fn Block.find_scales(edit self) {
  claim every lane in 0..width { identical(@slot(lane), (old self).slot(lane).scaled()) }

  for lane in 0..width { @scale[lane] = 1.0 / @hypotenuse(lane) }
}

inline fn Block.hypotenuse(self, lane: Lane) -> F32 {
  @run[lane].mul_add(@run[lane], @rise[lane] * @rise[lane]).sqrt()
}

// Records a lane's rank and values, given the values of its scaled matrix.
pub inline fn Block.set_values(edit self, lane: Lane, scaled: Vector) {
  @rank[lane] = lanes.rank(scaled)
  @values.set(lane, Scale.for_largest(@largest_entry[lane]).undo(scaled))
}

// What differs between the two decompositions. Each function does one lane's share of a loop.
pub trait Method {
  spec kind() -> Kind

  // The plain version's first state, for a matrix as it was put in a lane.
  spec start(entries: Matrix) -> State
    claim result.sweeps == 0

  // The plain version's state, once a lane's pending rotation is applied.
  spec state(slot: Slot, pending: Plane) -> State

  // Whether a lane has this last state, with its axes in order.
  spec is_sorted(slot: Slot, state: State) -> Bool

  // Scales the matrix that has been put in a lane, sets its limit and resets the lane.
  prepare(edit block: Block, lane: Lane)
    claim changes_only(lane, old block, block)
    claim holds<Self>(block.slot(lane), yz, Self.start((old block).slot(lane).matrix))

  // Whether a lane will need another sweep once its pending rotation is applied.
  needs_sweep(block: Block, lane: Lane) -> Bool
    claim if block.slot(lane).turn().is_valid() {
      result == not plain.is_settled(Self.kind(), Self.state(block.slot(lane), yz))
    }

  // Applies the pending rotation, and calls `aim` for the next.
  advance(edit block: Block, lane: Lane, pending: Plane, next: Plane, sweep: Sweep)
    claim changes_only(lane, old block, block)
    claim steps<Self>(
      (old block).slot(lane),
      block.slot(lane).halved().scaled(),
      pending,
      next,
      sweep,
    )

  // Applies the last rotation, and puts the axes in order.
  sort(edit block: Block, lane: Lane)
    claim changes_only(lane, old block, block)
    claim if (old block).slot(lane).turn().is_valid() {
      Self.is_sorted(block.slot(lane), Self.state((old block).slot(lane), yz))
    }
}

// Factors the matrices that have been put in a tile. Memory would be idle during the sweeps, so
// they call `prefetch` with 0, 2, 4 and so on. Three sweeps get a little past the number of lanes.
// Items are small enough that fetching every other one brings in nearly all of their lines.
pub inline fn factor<M: Method>(edit tile: [Block], prefetch: fn(Int)) {
  claim every i in 0..tile.size {
    every lane in 0..width {
      is_factored<M>(tile[i].slot(lane), (old tile)[i].slot(lane).matrix)
    }
  }

  for i, edit block in tile {
    invariant every j in 0..i { is_prepared<M>((old tile)[j], tile[j]) }
    invariant every j in i..tile.size { identical(tile[j], (old tile)[j]) }

    prepare<M>(edit block)
  }

  settle<M>(edit tile, prefetch)

  spec settled = tile
  for i, edit block in tile {
    invariant every j in 0..i { is_sorted<M>(settled[j], tile[j]) }
    invariant every j in i..tile.size { identical(tile[j], settled[j]) }

    sort<M>(edit block)
  }
}

// Whether a lane has what the plain version makes of the matrix that was put in it.
pub spec fn is_factored<M: Method>(slot: Slot, entries: Matrix) -> Bool {
  M.is_sorted(slot, plain.settle(M.kind(), M.start(entries)))
}

spec fn is_prepared<M: Method>(before: Block, now: Block) -> Bool {
  every lane in 0..width {
    holds<M>(now.slot(lane), yz, M.start(before.slot(lane).matrix))
  }
}

inline fn prepare<M: Method>(edit block: Block) {
  claim is_prepared<M>(old block, block)

  for lane in 0..width {
    invariant every k in 0..lane {
      holds<M>(block.slot(k), yz, M.start((old block).slot(k).matrix))
    }

    invariant is_untouched_from(lane, old block, block)

    M.prepare(edit block, lane)
  }
}

spec fn sorts<M: Method>(before: Slot, now: Slot) -> Bool {
  not before.turn().is_valid() or M.is_sorted(now, M.state(before, yz))
}

spec fn is_sorted<M: Method>(before: Block, now: Block) -> Bool {
  every lane in 0..width { sorts<M>(before.slot(lane), now.slot(lane)) }
}

inline fn sort<M: Method>(edit block: Block) {
  claim is_sorted<M>(old block, block)

  for lane in 0..width {
    invariant is_untouched_from(lane, old block, block)

    M.sort(edit block, lane)
  }
}

// Sweeping a block that has settled changes nothing, so only those at the ends are left out.
inline fn settle<M: Method>(edit tile: [Block], prefetch: fn(Int)) {
  proved require every i in 0..tile.size {
    every lane in 0..width {
      tile[i].slot(lane).turn().is_valid() and M.state(tile[i].slot(lane), yz).sweeps == 0
    }
  }

  claim every i in 0..tile.size {
    every lane in 0..width {
      holds<M>(
        tile[i].slot(lane),
        yz,
        plain.settle(M.kind(), M.state((old tile)[i].slot(lane), yz)),
      )
    }
  }

  var start = 0, end = tile.size, fetched = 0
  for sweep in u32(1)..=max_sweeps {
    invariant every i in 0..tile.size {
      every lane in 0..width {
        is_on_course<M>((old tile)[i].slot(lane), tile[i].slot(lane), sweep - 1)
      }
    }

    invariant every i in 0..tile.size { start <= i < end or has_settled<M>(tile[i]) }

    while start < end and is_settled<M>(tile[start]) { start += 1 }

    if start == end { return }
    while end - 1 > start and is_settled<M>(tile[end - 1]) { end -= 1 }

    spec before = tile
    sweep_once<M>(edit tile[start..end], sweep, n => prefetch(fetched + 2 * n))
    fetched += 2 * 3 * (end - start)
    prove every i in 0..tile.size {
      every lane in 0..width {
        is_on_course<M>((old tile)[i].slot(lane), tile[i].slot(lane), sweep)
      }
    } by {
      stays_on_course<M>((old tile)[i].slot(lane), before[i].slot(lane), tile[i].slot(lane), sweep)
    }
  }

  panic("the Jacobi sweeps didn't settle")
}

// Whether a lane that began as `first` is where the plain version is after `done` sweeps.
spec fn is_on_course<M: Method>(first: Slot, now: Slot, done: Int) -> Bool {
  (kind, state) = (M.kind(), M.state(now, yz))
  last = plain.settle(kind, M.state(first, yz))
  now.turn().is_valid()
    and identical(plain.settle_within(kind, state, max_sweeps - done), last)
    and (state.sweeps == done or plain.is_settled(kind, state))
}

proof fn stays_on_course<M: Method>(first: Slot, before: Slot, now: Slot, sweep: Int) {
  spec state = M.state(before, yz)

  require 1 <= sweep <= max_sweeps, is_on_course<M>(first, before, sweep - 1)
  require is_swept<M>(before, now, sweep)
    or (identical(before, now) and plain.is_settled(M.kind(), state))

  claim is_on_course<M>(first, now, sweep)
}

spec fn has_settled<M: Method>(block: Block) -> Bool {
  every lane in 0..width { plain.is_settled(M.kind(), M.state(block.slot(lane), yz)) }
}

inline fn is_settled<M: Method>(block: Block) -> Bool {
  claim if every lane in 0..width { block.slot(lane).turn().is_valid() } {
    result == has_settled<M>(block)
  }

  not lanes.any_lane(lane => M.needs_sweep(block, lane))
}

spec fn is_swept<M: Method>(before: Slot, now: Slot, sweep: Int) -> Bool {
  not before.turn().is_valid()
    or holds<M>(now, yz, plain.sweep(M.kind(), M.state(before, yz), sweep))
}

// Calls `prefetch` with 0, 1, 2 and so on, once for each block in each plane.
inline fn sweep_once<M: Method>(edit blocks: [Block], sweep: Sweep, prefetch: fn(Int)) {
  claim every i in 0..blocks.size {
    every lane in 0..width {
      is_swept<M>((old blocks)[i].slot(lane), blocks[i].slot(lane), sweep)
    }
  }

  count = blocks.size
  rotate<M>(edit blocks, yz, xy, sweep, i => prefetch(i))
  rotate<M>(edit blocks, xy, xz, sweep, i => prefetch(count + i))
  rotate<M>(edit blocks, xz, yz, sweep, i => prefetch(2 * count + i))
}

// Each stage runs this many blocks behind the one before, so that its input is ready.
const lag = 2

// What's left of a rotation for a block that the first stage passed this many blocks ago.
spec fn finished(slot: Slot, behind: Int) -> Slot {
  if behind <= lag {
    slot.halved().scaled()
  } else if behind <= 2 * lag {
    slot.scaled()
  } else {
    slot
  }
}

inline fn rotate<M: Method>(
  edit blocks: [Block],
  pending: Plane,
  next: Plane,
  sweep: Sweep,
  prefetch: fn(Int),
) {
  claim every i in 0..blocks.size {
    every lane in 0..width {
      steps<M>((old blocks)[i].slot(lane), blocks[i].slot(lane), pending, next, sweep)
    }
  }

  for i in 0..blocks.size + 2 * lag {
    invariant every j in i..blocks.size { identical(blocks[j], (old blocks)[j]) }
    invariant every j in 0..min(i, blocks.size) {
      every lane in 0..width {
        steps<M>(
          (old blocks)[j].slot(lane),
          finished(blocks[j].slot(lane), i - j),
          pending,
          next,
          sweep,
        )
      }
    }

    if lag <= i < blocks.size + lag { blocks[i - lag].halve_angles() }
    if 2 * lag <= i { blocks[i - 2 * lag].find_scales() }
    if i < blocks.size {
      advance<M>(edit blocks[i], pending, next, sweep)
      prefetch(i)
    }
  }
}

inline fn advance<M: Method>(edit block: Block, pending: Plane, next: Plane, sweep: Sweep) {
  claim every lane in 0..width {
    steps<M>((old block).slot(lane), block.slot(lane).halved().scaled(), pending, next, sweep)
  }

  for lane in 0..width {
    invariant is_untouched_from(lane, old block, block)

    M.advance(edit block, lane, pending, next, sweep)
  }
}

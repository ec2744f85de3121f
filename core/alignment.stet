// Finds the rigid motion that best aligns matched points, by Kabsch's method: its rotation is the
// one that's nearest to the points' covariance.

import vectors { vec3 }
import ./batches { Job, are_answered, is_each_answered, is_first_fault }
import ./lanes { Lane, width }
import ./matrix { Matrix, Plane, Vector, yz }
import ./moments { Cloud, Group, Moments, Sums, Totals }
import ./plain
import ./problem { Problem, most_items }
import ./svd { OneSided }
import ./sweeps { Block }
import ./wide { Wide, WideMatrix, widen }

// A turn about the origin, and then a shift.
pub data Motion { rotation: Matrix, translation: Vector }

pub inline fn Motion.apply(self, point: Vector) -> Vector { @apply_scaled(point, 1.0) }

internal inline fn Motion.apply_scaled(self, point: Vector, scale: F32) -> Vector {
  // A point that's this near is far less than a step of the largest F32, so nothing can overflow.
  // Testing the point costs half as much as testing the answer.
  scaled = point * scale
  if scaled.length_squared() < 1e38 { return @rotation.apply(scaled) + @translation }
  @apply_wide(point.to_f64() * F64(scale))
}

// A far point can be turned past the largest F32, and then shifted back.
fn Motion.apply_wide(self, point: Wide) -> Vector {
  claim never panics
  claim identical(result, (widen(@rotation).apply(point) + @translation.to_f64()).to_f32())

  // This is a List on purpose. With only arithmetic here, the compiler would work out both answers
  // for every point, and ordinary ones would take nearly four times as long.
  parts = List.filled_by(3, axis => @rotation.columns[axis].to_f64() * point.component(axis))
  (parts[0] + parts[1] + parts[2] + @translation.to_f64()).to_f32()
}

pub type Alignment =
  | aligned(Motion)
  // One side's points lie along a line, so any turn about that line fits equally well. That
  // includes every group of fewer than three points.
  | collinear
  // Neither side is a line, but several rotations still tie, as between a cube and its mirror
  // image.
  | ambiguous

// A distance counts as zero if it's within this share of the points' distance from the origin.
// That's about eight steps of an F32, which allows for points that came from a short calculation.
const resolution = 1e-6

// A core takes this many groups at a time. Their sums and factors stay in its cache.
const part_blocks = 4
const part_size = part_blocks * width

pub fn align(groups: [Group]) -> List<Alignment> fails Problem {
  claim if succeeds { is_each_answered<Align>(groups, result) }
  claim if fails problem { is_first_fault<Align>(groups, 0, problem) }

  batches.in_parts<Align>(groups, part_size, Alignment.collinear, align_into)
}

// What a group would get by itself. This shares its sums and `solve` with the tuned code, and takes
// its factors from the plain version.
pub spec fn alone(group: Group) -> Alignment {
  opaque

  claim if result is :aligned(motion) and motion.translation.is_finite() {
    plain.is_finite(motion.rotation)
  }

  moments = moments_of(group)
  factors = plain.decompose(narrow_covariance(moments.covariance))
  verdict(group.from.size, moments, factors.u, factors.v)
}

// What a group of `count` matches gets, given its moments and their covariance's factors.
pub spec fn verdict(count: Size, moments: Moments, u: Matrix, v: Matrix) -> Alignment {
  if is_too_few(count) or has_line(moments) { return :collinear }

  solution = solve(moments, u, v)
  if solution.is_tie { :ambiguous } else { :aligned(solution.motion) }
}

pub type Align {}

pub Align is Job {
  Item = Group
  Answer = Alignment

  spec fn is_finite(group: Group) -> Bool { group.is_finite_before(group.from.size) }

  spec fn is_too_large(group: Group) -> Bool {
    alone(group) is :aligned(motion) and not motion.translation.is_finite()
  }

  spec fn is_answer(group: Group, found: Alignment) -> Bool {
    identical(found, alone(group)) and (group.from.size >= 3 or found is :collinear)
  }
}

simd fn align_into(offset: Size, groups: [Group], edit out: [Alignment]) fails Problem {
  require out.size == groups.size, groups.size <= part_size, offset + groups.size <= most_items
  claim if succeeds { are_answered<Align>(groups, out, 0, groups.size) }
  claim if fails problem { is_first_fault<Align>(groups, offset, problem) }

  var tile = [sweeps.empty; part_blocks]
  var moments = [MomentsByLane {}; part_blocks]
  var sums = Sums.zero()
  edit blocks = tile[..groups.size.ceil_div(width)]
  for i, edit block in blocks {
    invariant every j in 0..i {
      is_loaded(blocks[j], moments[j], groups.chunk_up_to(j, width))
    }

    load(edit block, edit moments[i], edit sums, groups.chunk_up_to(i, width))
  }

  sweeps.factor<OneSided>(edit blocks, i => out.prefetch(i))

  for i, edit block in blocks {
    invariant are_answered<Align>(groups, out, 0, min(i * width, groups.size))

    unload(
      edit block,
      moments[i],
      offset + i * width,
      groups.chunk_up_to(i, width),
      edit out.chunk_up_to(i, width),
    )
  }
}

spec fn moments_of(group: Group) -> Moments { Totals.of(group).moments() }

spec fn are_moments(moments: Moments, group: Group) -> Bool {
  identical(moments, moments_of(group)) and moments.is_finite() == Align.is_finite(group)
}

spec fn covariance_of(group: Group) -> Matrix { narrow_covariance(moments_of(group).covariance) }

spec fn is_loaded(block: Block, moments: MomentsByLane, groups: [Group]) -> Bool {
  every lane in 0..min(width, groups.size) {
    are_moments(moments.get(lane), groups[lane])
      and identical(block.slot(lane).matrix, covariance_of(groups[lane]))
  }
}

spec fn is_factored(block: Block, moments: MomentsByLane, groups: [Group]) -> Bool {
  every lane in 0..min(width, groups.size) {
    are_moments(moments.get(lane), groups[lane])
      and sweeps.is_factored<OneSided>(block.slot(lane), covariance_of(groups[lane]))
  }
}

// Spare lanes keep an earlier group's sums, and their answers aren't used.
inline fn load(edit block: Block, edit moments: MomentsByLane, edit sums: Sums, groups: [Group]) {
  require groups.size <= width
  claim is_loaded(block, moments, groups)

  for lane, group in groups {
    invariant every k in 0..lane { are_moments(sums.at(k).moments(), groups[k]) }

    sums.set(lane, Totals.of(group))
  }

  side_by_side = sums.side_by_side()
  for lane in 0..width {
    invariant every k in 0..lane {
      identical(moments.get(k), sums.at(k).moments())
        and identical(block.matrix.get(k), narrow_covariance(sums.at(k).moments().covariance))
    }

    found = side_by_side.get(lane).moments()
    moments.set(lane, found)
    block.matrix.set(lane, narrow_covariance(found.covariance))
  }
}

// Takes a factored block's answers, or fails for its first bad group. Lane 0 holds group `first`.
inline fn unload(
  edit block: Block,
  moments: MomentsByLane,
  first: Size,
  groups: [Group],
  edit out: [Alignment],
) fails Problem {
  require out.size == groups.size <= width, first + out.size <= most_items
  proved require is_factored(block, moments, groups)
  claim if succeeds { are_answered<Align>(groups, out, 0, groups.size) }
  claim if fails problem { is_first_fault<Align>(groups, first, problem) }

  findings = find_motions(edit block, moments)
  prove every lane in 0..groups.size { is_solved(block, findings, lane, groups[lane]) }
  take_answers(block, findings, first, groups, edit out)
}

// For each lane, these are 1 or 0.
data Findings {
  is_finite: [u32; width] = [0; width],
  has_line: [u32; width] = [0; width],
  is_tie: [u32; width] = [0; width],
}

spec fn motion_in(block: Block, lane: Lane) -> Motion {
  Motion { rotation: block.matrix.get(lane), translation: block.values.get(lane) }
}

// Whether a lane has what follows from these moments, and their covariance's factors.
spec fn is_found(
  block: Block,
  findings: Findings,
  lane: Lane,
  moments: Moments,
  u: Matrix,
  v: Matrix,
) -> Bool {
  solution = solve(moments, u, v)
  identical(motion_in(block, lane), solution.motion)
    and (findings.is_finite[lane] != 0) == moments.is_finite()
    and (findings.has_line[lane] != 0) == has_line(moments)
    and (findings.is_tie[lane] != 0) == solution.is_tie
}

// Whether a lane has all that its group's answer needs.
spec fn is_solved(block: Block, findings: Findings, lane: Lane, group: Group) -> Bool {
  found: Alignment = if is_too_few(group.from.size) or findings.has_line[lane] != 0 {
    :collinear
  } else if findings.is_tie[lane] != 0 {
    :ambiguous
  } else {
    :aligned(motion_in(block, lane))
  }

  identical(found, alone(group)) and (findings.is_finite[lane] != 0) == Align.is_finite(group)
}

// Leaves each lane's motion in its matrix and values.
inline fn find_motions(edit block: Block, moments: MomentsByLane) -> Findings {
  claim every lane in 0..width {
    (u, v) = (svd.directions(old block, lane), (old block).axes.get(lane))
    is_found(block, result, lane, moments.get(lane), u, v)
  }

  for lane in 0..width {
    invariant every k in 0..lane { identical(block.matrix.get(k), svd.directions(old block, k)) }
    invariant every k in lane..width { identical(block.matrix.get(k), (old block).matrix.get(k)) }

    block.matrix.set(lane, svd.directions(block, lane))
  }

  spec turned = block
  var findings = Findings {}
  for lane in 0..width {
    invariant every k in 0..lane {
      is_found(block, findings, k, moments.get(k), turned.matrix.get(k), turned.axes.get(k))
    }

    invariant every k in lane..width { identical(block.matrix.get(k), turned.matrix.get(k)) }

    own = moments.get(lane)
    solution = solve(own, block.matrix.get(lane), block.axes.get(lane))
    block.matrix.set(lane, solution.motion.rotation)
    block.values.set(lane, solution.motion.translation)
    findings.is_finite[lane] = u32(own.is_finite())
    findings.has_line[lane] = u32(has_line(own))
    findings.is_tie[lane] = u32(solution.is_tie)
  }

  findings
}

inline fn take_answers(
  block: Block,
  findings: Findings,
  first: Size,
  groups: [Group],
  edit out: [Alignment],
) fails Problem {
  require out.size == groups.size <= width, first + out.size <= most_items
  proved require every lane in 0..groups.size { is_solved(block, findings, lane, groups[lane]) }
  claim if succeeds { are_answered<Align>(groups, out, 0, groups.size) }
  claim if fails problem { is_first_fault<Align>(groups, first, problem) }

  for lane, edit answer in out {
    invariant are_answered<Align>(groups, out, 0, lane)

    if findings.is_finite[lane] == 0 { fail :not_finite(first + lane) }
    if is_too_few(groups[lane].from.size) or findings.has_line[lane] != 0 {
      answer = :collinear
    } else if findings.is_tie[lane] != 0 {
      answer = :ambiguous
    } else {
      translation = block.values.get(lane)
      if not translation.is_finite() { fail :too_large(first + lane) }
      answer = :aligned(Motion { rotation: block.matrix.get(lane), translation })
    }
  }
}

// The moments of a block of groups, with one in each lane.
type MomentsByLane {
  // Nine vectors: the covariance's columns, and three for each cloud.
  vectors: [F64; 27 * width] = [0.0; 27 * width],
  from_reach: [F64; width] = [0.0; width],
  to_reach: [F64; width] = [0.0; width],
}

inline fn MomentsByLane.vector(self, n: Int, lane: Lane) -> Wide {
  at = 3 * n * width + lane
  vec3(@vectors[at], @vectors[at + width], @vectors[at + 2 * width])
}

inline fn MomentsByLane.set_vector(edit self, n: Int, lane: Lane, v: Wide) {
  at = 3 * n * width + lane
  @vectors[at] = v.x
  @vectors[at + width] = v.y
  @vectors[at + 2 * width] = v.z
}

inline fn MomentsByLane.cloud(self, n: Int, lane: Lane, reach: F64) -> Cloud {
  Cloud { center: @vector(n, lane), reach, on: @vector(n + 1, lane), off: @vector(n + 2, lane) }
}

inline fn MomentsByLane.set_cloud(edit self, n: Int, lane: Lane, cloud: Cloud) {
  @set_vector(n, lane, cloud.center)
  @set_vector(n + 1, lane, cloud.on)
  @set_vector(n + 2, lane, cloud.off)
}

inline fn MomentsByLane.get(self, lane: Lane) -> Moments {
  Moments {
    covariance: WideMatrix { columns: [@vector(0, lane), @vector(1, lane), @vector(2, lane)] },
    from: @cloud(3, lane, @from_reach[lane]),
    to: @cloud(6, lane, @to_reach[lane]),
  }
}

inline fn MomentsByLane.set(edit self, lane: Lane, moments: Moments) {
  claim identical(@get(lane), moments)
  claim every other in 0..width {
    other == lane or identical(@get(other), (old self).get(other))
  }

  @set_vector(0, lane, moments.covariance.columns[0])
  @set_vector(1, lane, moments.covariance.columns[1])
  @set_vector(2, lane, moments.covariance.columns[2])
  @set_cloud(3, lane, moments.from)
  @set_cloud(6, lane, moments.to)
  (@from_reach[lane], @to_reach[lane]) = (moments.from.reach, moments.to.reach)
}

// Fewer than three points always lie along a line.
pub inline fn is_too_few(count: Size) -> Bool { count < 3 }

// Whether either side's points lie along a line.
pub inline fn has_line(moments: Moments) -> Bool { is_line(moments.from) | is_line(moments.to) }

inline fn is_line(cloud: Cloud) -> Bool { cloud.is_thinner_than(resolution * cloud.reach) }

// Scales the covariance to fit in F32s, which doesn't change its nearest rotation. If it's zero or
// isn't finite, this has NaNs, and so is never turned. Its group is then a tie, a line or refused.
pub inline fn narrow_covariance(covariance: WideMatrix) -> Matrix {
  covariance.normalized().rounded()
}

pub data Solution {
  motion: Motion,
  // How firmly the points hold the turn that matters least, which is the roll about the first axis.
  roll_firmness: F64,
  // Whether other rotations are as good, within rounding.
  is_tie: Bool,
}

// Finds the best motion, given the covariance's factors.
pub inline fn solve(moments: Moments, left: Matrix, right: Matrix) -> Solution {
  claim if result.motion.translation.is_finite() { plain.is_finite(result.motion.rotation) }

  (covariance, from, to) = (moments.covariance, moments.from, moments.to)

  // The covariance holds squares of lengths, so for a shape that's a thousand times as long as it
  // is wide, F32s give only its long axis. The roll about that axis is found again from the F64s.
  (u, v) = (widen(left), widen(right))
  pulls = covariance.times(v)
  BestTurn { axes: rolled, firmness } = best_turn(u, pulls, yz)
  rotation = rolled.times(v.transposed()).rounded()

  // There's a tie if rounding the points could account for all that some turn matters. No turn
  // matters less than the roll, and `tilt` is the least that one across it does. But a shape can be
  // long in a direction that its match ignores, and then that turn may be the noisier one.
  lengthwise = u.columns[0].dot(pulls.columns[0])
  tilt = lengthwise + rolled.columns[2].dot(pulls.columns[2])
  is_firm = (firmness
      > noise(moments, from.distance_from(v.columns[0]), to.distance_from(u.columns[0])))
    & (tilt > noise(moments, from.spread(), to.spread()))
    & (firmness
      > lost_by_tilting(moments, tilt, lengthwise + rolled.columns[1].dot(pulls.columns[1])))
  motion = Motion { rotation, translation: shift(rotation, from.center, to.center) }
  Solution { motion, roll_firmness: firmness, is_tie: not is_firm }
}

// `firmness` is how well the two axes that were turned now agree with their pulls.
pub data BestTurn { axes: WideMatrix, firmness: F64 }

// Turns two axes in their plane until they agree best with their pulls. A turn by an angle scores
// `cos * along + sin * across`.
pub inline fn best_turn(axes: WideMatrix, pulls: WideMatrix, plane: Plane) -> BestTurn {
  (p, q) = (plane.p, plane.q)
  (a, b) = (axes.columns[p], axes.columns[q])
  along = a.dot(pulls.columns[p]) + b.dot(pulls.columns[q])
  across = b.dot(pulls.columns[p]) - a.dot(pulls.columns[q])
  firmness = (along * along + across * across).sqrt()
  (cos, sin) = (along / firmness, across / firmness)
  var turned = axes
  turned.columns[p] = a * cos + b * sin
  turned.columns[q] = b * cos - a * sin
  BestTurn { axes: turned, firmness }
}

// The translation that brings a turned `start` to `end`. It uses the rotation as it was rounded, so
// that the two meet even far from the origin.
pub inline fn shift(rotation: Matrix, start: Wide, end: Wide) -> Vector {
  claim if result.is_finite() { plain.is_finite(rotation) } by {
    [a, b, c] = rotation.columns
    row_is_finite(vec3(a.x, b.x, c.x), start, end.x)
    row_is_finite(vec3(a.y, b.y, c.y), start, end.y)
    row_is_finite(vec3(a.z, b.z, c.z), start, end.z)
  }

  (end - widen(rotation).apply(start)).to_f32()
}

// A NaN or an infinity in a row of the rotation would reach the translation.
proof fn row_is_finite(row: Vector, start: Wide, end: F64) {
  spec x = F64(row.x) * start.x
  spec y = F64(row.y) * start.y
  spec z = F64(row.z) * start.z

  claim if F32(end - (x + y + z)).is_finite() { row.is_finite() }

  if F32(end - (x + y + z)).is_finite() {
    factor_is_finite(row.x, start.x)
    factor_is_finite(row.y, start.y)
    factor_is_finite(row.z, start.z)
  }
}

proof fn factor_is_finite(a: F32, b: F64) {
  claim if (F64(a) * b).is_finite() { a.is_finite() }
}

// How much a turn could seem to matter from rounding alone, given each side's distance from its
// axis.
inline fn noise(moments: Moments, from_distance: F64, to_distance: F64) -> F64 {
  resolution * (moments.from.reach * to_distance + moments.to.reach * from_distance) * 0.5
}

// Rounding can also tilt the roll's axis, and the roll about the new one may matter less. With the
// stretches x >= y >= |z|, putting a and b in the covariance between the first two axes lowers y by
// about (a + b)^2 / 4(x - y) - (a - b)^2 / 4(x + y). Near a tie, x - y is the least that a tilt
// matters, and x + y is the most.
inline fn lost_by_tilting(moments: Moments, least: F64, most: F64) -> F64 {
  (a, b) = (noise(moments, 0.0, moments.to.spread()), noise(moments, moments.from.spread(), 0.0))
  ((a + b) * (a + b) / least - (a - b) * (a - b) / most) * 0.25
}

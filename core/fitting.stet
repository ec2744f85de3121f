// Fits groups of measured points, and says how good each fit is.

import math { pi }
import parallel
import ./alignment
import ./lanes { width }
import ./matrix { Matrix, Vector }
import ./measured { MeasuredGroup, Refusal }
import ./moments { Group, Moments }
import ./motion { Motion }
import ./plain
import ./promises { agrees, has_no_options, is_screened, is_sound }
import ./refining
import ./solving { Solution, factor, narrow_covariance }
import ./strays
import ./uniqueness { has_line, is_too_few }
import ./wide { WideMatrix, widen }

// A match's miss is the distance from its moved point to its partner. "The sum" is the weighted sum
// of the kept matches' squared misses, and no other fit has a smaller one.
pub data Fit {
  rotation: Matrix,
  translation: Vector,
  // It's positive, and exactly 1 unless the group has scaling.
  scale: F32,
  // The positions of the matches that were dropped, increasing. They count hidden matches too.
  dropped: List<Size>,
  // The root of the weighted mean of the squared kept misses.
  error: F32,
  worst_miss: F32,
  // How far the moved points can turn, about the loosest axis through their weighted center, before
  // the sum doubles. It's in radians, and is pi if even a half turn doesn't double it.
  play: F32,
}

// Scales a point, turns it, and then shifts it.
pub inline fn Fit.apply(self, point: Vector) -> Vector {
  Motion { rotation: @rotation, translation: @translation }.apply_scaled(point, @scale)
}

pub type FitResult =
  | fitted(Fit)
  // One side's kept points lie along a line.
  | collinear
  // Neither side is a line, but several rotations tie. Either their error is within the limit, or
  // no more may be dropped.
  | ambiguous
  // A kept match misses by more than the limit, and no more may be dropped.
  | no_fit
  | refused(Refusal)

// What a group would get by itself, from the plain version's factors.
pub spec fn alone(group: MeasuredGroup) -> FitResult {
  opaque
  factors = plain.decompose(narrow_covariance(group.moments().covariance))
  fit_group(group, group.moments(), factors.u, factors.v)
}

pub spec fn is_answer(group: MeasuredGroup, found: FitResult) -> Bool {
  opaque
  identical(found, alone(group))
    and is_screened(group, found)
    and (found is :refused(_) or is_sound(group, found))
    and if has_no_options(group) {
      agrees(found, alignment.alone(Group { from: group.from, to: group.to }))
    }
}

pub fn fit_all(groups: [MeasuredGroup]) -> List<FitResult> {
  claim result.size == groups.size
  claim every i, found in result { is_answer(groups[i], found) }

  var out = List.filled(groups.size, FitResult.collinear)
  parallel.each_index(groups.size.ceil_div(width), k => {
    fit_block(groups.chunk_up_to(k, width), edit out.chunk_up_to(k, width))
  })

  out
}

// The groups' covariances are factored side by side.
fn fit_block(groups: [MeasuredGroup], edit out: [FitResult]) {
  require out.size == groups.size <= width
  claim every i, found in out { is_answer(groups[i], found) }

  moments = groups.map(group => group.moments())
  (u, v) = factor(moments)
  for lane, group in groups {
    invariant every i in 0..lane { is_answer(groups[i], out[i]) }

    out[lane] = fit_group(group, moments[lane], u.get(lane), v.get(lane))
  }
}

// `u` and `v` are the factors of the group's covariance.
fn fit_group(group: MeasuredGroup, moments: Moments, u: Matrix, v: Matrix) -> FitResult {
  claim is_screened(group, result)
  claim result is :refused(_) or is_sound(group, result)
  claim if has_no_options(group) {
    agrees(result, alignment.verdict(group.from.size, moments, u, v))
  }

  if group.refusal() is some(why) { return :refused(why) }

  match attempt(group, moments, u, v, dropped_count: 0) {
    :settled(found) => found
    :over_limit(worst) => drop_strays(group, worst)
  }
}

// A match is dropped by hiding it. The rest are then summed afresh, so it leaves no trace.
fn drop_strays(group: MeasuredGroup, first_worst: Size) -> FitResult {
  proved require group.is_shown(first_worst), group.allows(0.0), group.limit is not none
  claim is_sound(group, result)

  var worst = first_worst, weights = group.weight_list(), dropped = List<Size>()
  for count in 0..min(group.limit?.most_dropped else 0, group.shown_count() - 3) {
    // The suspect is a kept match, and each pass hides exactly one more.
    invariant worst < weights.size and weights[worst] != 0.0
    invariant dropped.size == count
    invariant weights.count(weight => weight != 0.0) + count == group.shown_count()
    invariant every position in dropped {
      group.is_shown(position) and dropped.count_of(position) == 1
    }

    invariant every i in 0..weights.size {
      (weights[i] != 0.0) == (group.is_shown(i) and not dropped.has(i))
    }

    stray = strays.find(MeasuredGroup { ..group, weights }, worst)
    weights[stray] = 0.0
    dropped.push(stray)

    rest = MeasuredGroup { ..group, weights }
    moments = rest.moments()
    (u, v) = factor([moments])
    match attempt(rest, moments, u.get(0), v.get(0), dropped.size) {
      :settled(:fitted(fit)) => {
        positions = in_order(dropped)
        proof promises.dropping_is_hiding(group, rest, fit, positions)
        return :fitted(Fit { ..fit, dropped: positions })
      }

      :settled(found) => return found
      :over_limit(position) => worst = position
    }
  }

  :no_fit
}

fn in_order(positions: [Size]) -> List<Size> {
  proved require every position in positions { positions.count_of(position) == 1 }
  claim is_permutation(result, positions)
  claim every k in 1..result.size { result[k - 1] < result[k] }

  positions.sorted()
}

// `over_limit` has the position of the match that misses by the most.
type Attempt = settled(FitResult) | over_limit(Size)

// Fits all the matches that aren't hidden.
simd fn attempt(
  group: MeasuredGroup,
  moments: Moments,
  u: Matrix,
  v: Matrix,
  dropped_count: Size,
) -> Attempt {
  claim if result is :settled(found) { is_sound(group, found) } else { group.limit is not none }
  claim if result is :settled(:fitted(fit)) { fit.dropped.is_empty() }
  claim if result is :over_limit(worst) and group.allows(0.0) { group.is_shown(worst) }
  claim if has_no_options(group) {
    result is :settled(found) and agrees(found, alignment.verdict(group.from.size, moments, u, v))
  }

  if is_too_few(group.shown_count()) or has_line(moments) { return :settled(:collinear) }

  solution = solving.solve(moments, u, v)
  if solution.is_tie {
    may_drop = dropped_count < (group.limit?.most_dropped else 0) and group.shown_count() > 3
    return if may_drop { judge_tie(group, moments, u, v) } else { :settled(:ambiguous) }
  }

  // A group with no weights keeps `align`'s rotation, unless that misses its limit.
  found = judge(group, moments, solution)
  may_refine = group.weights is not none or found is :over_limit(_)
  if may_refine and refining.is_hinge(group, moments, solution.roll_firmness) {
    judge_hinge(group, moments, u, v)
  } else {
    found
  }
}

fn judge_hinge(group: MeasuredGroup, moments: Moments, u: Matrix, v: Matrix) -> Attempt {
  proved require group.shown_count() >= 3
  claim if result is :settled(found) { is_sound(group, found) } else { group.limit is not none }
  claim if result is :settled(:fitted(fit)) { fit.dropped.is_empty() }
  claim if result is :over_limit(worst) and group.allows(0.0) { group.is_shown(worst) }

  judge(group, moments, refining.solve_hinge(group, moments, u, v))
}

// A stray can make a tie, so one only stands if its error is within the limit. All of the rotations
// that tie have the same error, so any one of them will do.
fn judge_tie(group: MeasuredGroup, moments: Moments, u: Matrix, v: Matrix) -> Attempt {
  claim if result is :over_limit(worst) and group.allows(0.0) { group.is_shown(worst) }

  rotation = refining.best_rotation(moments.covariance, u, v)
  misses = measure_wide(group, moments, rotation, slack: 0.0)
  if group.allows(misses.worst_square) or group.allows(misses.sum / misses.weight) {
    :settled(:ambiguous)
  } else {
    :over_limit(misses.worst)
  }
}

// Completes the fit that has this solution's rotation, and holds it to the limit.
inline fn judge(group: MeasuredGroup, moments: Moments, solution: Solution) -> Attempt {
  proved require group.shown_count() >= 3,
    if solution.motion.translation.is_finite() { plain.is_finite(solution.motion.rotation) }
  claim if result is :settled(found) { is_sound(group, found) } else { group.limit is not none }
  claim if result is :settled(:fitted(fit)) { fit.dropped.is_empty() }
  claim if result is :over_limit(worst) and group.allows(0.0) { group.is_shown(worst) }
  claim if has_no_options(group) {
    result is :settled(found) and agrees(found, :aligned(solution.motion))
  }

  rigid = solution.motion
  scale = if group.has_scaling { F32(best_scale(moments, widen(rigid.rotation))) } else { 1.0 }
  motion = if group.has_scaling { after_scaling(moments, rigid.rotation, scale) } else { rigid }
  misses = measure(group, (from, to) => squared_miss(motion, scale, from, to))
  fit = Fit {
    rotation: motion.rotation,
    translation: motion.translation,
    scale,
    dropped: [],
    error: F32((misses.sum / misses.weight).sqrt()),
    worst_miss: rounded_up(misses.worst_square.sqrt()),
    play: play(misses.sum, F64(scale) * solution.roll_firmness),
  }

  if not fit.is_in_range() { return judge_out_of_range(group, moments, rigid.rotation) }
  prove promises.is_in_range(group, fit)
  prove if group.allows(misses.worst_square) { promises.meets_limit(group, fit) }
  if group.allows(misses.worst_square) { :settled(:fitted(fit)) } else { :over_limit(misses.worst) }
}

// README.md promises that a rotation is this accurate.
const rotation_tolerance = 4e-6

// A fit that F32s can't hold is only refused if it would be the result. It can't be applied, so its
// misses are found in F64, less what its rotation's rounding could explain.
fn judge_out_of_range(group: MeasuredGroup, moments: Moments, rotation: Matrix) -> Attempt {
  claim if result is :over_limit(worst) and group.allows(0.0) { group.is_shown(worst) }

  misses = measure_wide(group, moments, widen(rotation), slack: rotation_tolerance)
  if group.allows(misses.worst_square) {
    :settled(:refused(:out_of_range))
  } else {
    :over_limit(misses.worst)
  }
}

// The misses of the best fit that has this rotation, in F64. Each is let off the share `slack` of
// its moved point's distance from the center.
fn measure_wide(
  group: MeasuredGroup,
  moments: Moments,
  rotation: WideMatrix,
  slack: F64,
) -> Misses {
  claim identical(result.worst_square, 0.0) or group.is_shown(result.worst)

  scale = if group.has_scaling { best_scale(moments, rotation) } else { 1.0 }
  measure(group, (from, to) => {
    moved = rotation.apply(from.to_f64() - moments.from.center) * scale
    miss = (moved - (to.to_f64() - moments.to.center)).length()
    max(miss - slack * moved.length(), 0.0).powi(2)
  })
}

// It's positive for any group that isn't a tie.
inline fn best_scale(moments: Moments, rotation: WideMatrix) -> F64 {
  rotation.agreement(moments.covariance) / moments.from.spread_squared()
}

// The motion that brings the scaled center to its partner.
inline fn after_scaling(moments: Moments, rotation: Matrix, scale: F32) -> Motion {
  start = moments.from.center * F64(scale)
  Motion { rotation, translation: solving.shift(rotation, start, moments.to.center) }
}

inline fn Fit.is_in_range(self) -> Bool {
  F32.smallest_normal() <= @scale <= F32.max_value()
    and @translation.is_finite()
    and @error.is_finite()
    and @worst_miss.is_finite()
    and @play.is_finite()
}

// The point is moved just as `Fit.apply` will move it, so that its rounding is counted too.
inline fn squared_miss(motion: Motion, scale: F32, from: Vector, to: Vector) -> F64 {
  (motion.apply_scaled(from, scale).to_f64() - to.to_f64()).length_squared()
}

data Misses { sum: F64 = 0.0, weight: F64 = 0.0, worst: Size = 0, worst_square: F64 = 0.0 }

inline fn measure(group: MeasuredGroup, square_of: pure fn(Vector, Vector) -> F64) -> Misses {
  claim identical(result.worst_square, 0.0) or group.is_shown(result.worst)
  claim result.worst_square.is_nan() or every i in 0..group.from.size {
    if group.is_shown(i) { square_of(group.from[i], group.to[i]) <= result.worst_square }
  }

  var misses = Misses {}
  for i, point in group.from {
    invariant misses.worst_square.is_nan() or every j in 0..i {
      if group.is_shown(j) { square_of(group.from[j], group.to[j]) <= misses.worst_square }
    }

    weight = F64(group.weight(i))
    if weight == 0.0 { continue }

    square = square_of(point, group.to[i])
    misses.sum += weight * square
    misses.weight += weight
    if square > misses.worst_square or square.is_nan() {
      (misses.worst, misses.worst_square) = (i, square)
    }
  }

  misses
}

inline fn rounded_up(x: F64) -> F32 {
  nearest = F32(x)
  if F64(nearest) < x { nearest.nextafter(F32.infinity()) } else { nearest }
}

// A roll by an angle adds `4 * firmness * sin(angle / 2)^2` to the sum.
inline fn play(sum: F64, firmness: F64) -> F32 {
  share = sum / (4.0 * firmness)
  F32(if share < 1.0 { 2.0 * share.sqrt().asin() } else { pi })
}

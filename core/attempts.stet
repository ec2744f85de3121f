// Fits the matches of a group that aren't hidden, and holds that fit to the group's limit.

import ./alignment
import ./fits { Fit, FitResult }
import ./matrix { Matrix }
import ./measured { MeasuredGroup }
import ./moments { Moments }
import ./motion { Motion }
import ./plain
import ./promises { agrees, has_no_options, is_sound }
import ./quality { measure, measure_wide, play, rounded_up, squared_miss }
import ./refining
import ./solving { Solution, best_scale }
import ./uniqueness { has_line, is_too_few }
import ./wide { widen }

// `over_limit` has the position of the match that misses by the most.
pub type Attempt = settled(FitResult) | over_limit(Size)

// Fits all the matches that aren't hidden.
pub simd fn attempt(
  group: MeasuredGroup,
  moments: Moments,
  u: Matrix,
  v: Matrix,
  dropped_count: Size,
) -> Attempt {
  claim if result is :settled(found) { is_sound(group, found) } else { group.limit is not none }
  claim if result is :settled(:fitted(fit)) { fit.dropped.is_empty() }
  claim if result is :over_limit(worst) and group.allows(0.0) { group.is_shown(worst) }
  claim if has_no_options(group) {
    result is :settled(found) and agrees(found, alignment.verdict(group.from.size, moments, u, v))
  }

  if is_too_few(group.shown_count()) or has_line(moments) { return :settled(:collinear) }

  solution = solving.solve(moments, u, v)
  if solution.is_tie {
    may_drop = dropped_count < (group.limit?.most_dropped else 0) and group.shown_count() > 3
    return if may_drop { judge_tie(group, moments, u, v) } else { :settled(:ambiguous) }
  }

  // A group with no weights keeps `align`'s rotation, unless that misses its limit.
  found = judge(group, moments, solution)
  may_refine = group.weights is not none or found is :over_limit(_)
  if may_refine and refining.is_hinge(group, moments, solution.roll_firmness) {
    judge_hinge(group, moments, u, v)
  } else {
    found
  }
}

fn judge_hinge(group: MeasuredGroup, moments: Moments, u: Matrix, v: Matrix) -> Attempt {
  proved require group.shown_count() >= 3
  claim if result is :settled(found) { is_sound(group, found) } else { group.limit is not none }
  claim if result is :settled(:fitted(fit)) { fit.dropped.is_empty() }
  claim if result is :over_limit(worst) and group.allows(0.0) { group.is_shown(worst) }

  judge(group, moments, refining.solve_hinge(group, moments, u, v))
}

// A stray can make a tie, so one only stands if its error is within the limit. All of the rotations
// that tie have the same error, so any one of them will do.
fn judge_tie(group: MeasuredGroup, moments: Moments, u: Matrix, v: Matrix) -> Attempt {
  claim if result is :over_limit(worst) and group.allows(0.0) { group.is_shown(worst) }

  rotation = refining.best_rotation(moments.covariance, u, v)
  misses = measure_wide(group, moments, rotation, slack: 0.0)
  if group.allows(misses.worst_square) or group.allows(misses.sum / misses.weight) {
    :settled(:ambiguous)
  } else {
    :over_limit(misses.worst)
  }
}

// Completes the fit that has this solution's rotation, and holds it to the limit.
inline fn judge(group: MeasuredGroup, moments: Moments, solution: Solution) -> Attempt {
  proved require group.shown_count() >= 3,
    if solution.motion.translation.is_finite() { plain.is_finite(solution.motion.rotation) }
  claim if result is :settled(found) { is_sound(group, found) } else { group.limit is not none }
  claim if result is :settled(:fitted(fit)) { fit.dropped.is_empty() }
  claim if result is :over_limit(worst) and group.allows(0.0) { group.is_shown(worst) }
  claim if has_no_options(group) {
    result is :settled(found) and agrees(found, :aligned(solution.motion))
  }

  rigid = solution.motion
  scale = if group.has_scaling { F32(best_scale(moments, widen(rigid.rotation))) } else { 1.0 }
  motion = if group.has_scaling { after_scaling(moments, rigid.rotation, scale) } else { rigid }
  misses = measure(group, (from, to) => squared_miss(motion, scale, from, to))
  fit = Fit {
    rotation: motion.rotation,
    translation: motion.translation,
    scale,
    dropped: [],
    error: F32((misses.sum / misses.weight).sqrt()),
    worst_miss: rounded_up(misses.worst_square.sqrt()),
    play: play(misses.sum, F64(scale) * solution.roll_firmness),
  }

  if not fit.is_in_range() { return judge_out_of_range(group, moments, rigid.rotation) }
  prove promises.is_in_range(group, fit)
  prove if group.allows(misses.worst_square) { promises.meets_limit(group, fit) }
  if group.allows(misses.worst_square) { :settled(:fitted(fit)) } else { :over_limit(misses.worst) }
}

// README.md promises that a rotation is this accurate.
const rotation_tolerance = 4e-6

// A fit that F32s can't hold is only refused if it would be the result. It can't be applied, so its
// misses are found in F64, less what its rotation's rounding could explain.
fn judge_out_of_range(group: MeasuredGroup, moments: Moments, rotation: Matrix) -> Attempt {
  claim if result is :over_limit(worst) and group.allows(0.0) { group.is_shown(worst) }

  misses = measure_wide(group, moments, widen(rotation), slack: rotation_tolerance)
  if group.allows(misses.worst_square) {
    :settled(:refused(:out_of_range))
  } else {
    :over_limit(misses.worst)
  }
}

// The motion that brings the scaled center to its partner.
inline fn after_scaling(moments: Moments, rotation: Matrix, scale: F32) -> Motion {
  start = moments.from.center * F64(scale)
  Motion { rotation, translation: solving.shift(rotation, start, moments.to.center) }
}

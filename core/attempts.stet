// Fits the matches of a group that aren't hidden, and holds that fit to the group's limit.

import ./alignment { Alignment }
import ./fits { Fit, FitResult }
import ./matrix { Matrix }
import ./measured { MeasuredGroup }
import ./moments { Moments }
import ./motion { Motion }
import ./plain
import ./promises { has_no_options }
import ./quality { measure, measure_wide, play, rounded_up, squared_miss }
import ./refining
import ./solving { Solution, best_scale }
import ./uniqueness { has_line, is_too_few }
import ./wide { widen }

// `over_limit` has the position of the match that misses by the most.
pub type Attempt = settled(FitResult) | over_limit(Size)

// What every attempt owes: a result that keeps `fit`'s promises, or else a match to suspect.
pub spec fn Attempt.is_sound_for(self, group: MeasuredGroup) -> Bool {
  match self {
    :settled(found) => promises.is_sound(group, found)
      and if found is :fitted(fit) { fit.dropped.is_empty() }
    :over_limit(worst) => group.limit is not none
      and if group.allows_exact_fit() { group.is_shown(worst) }
  }
}

pub spec fn Attempt.agrees_with(self, verdict: Alignment) -> Bool {
  self is :settled(found) and promises.agrees(found, verdict)
}

// `dropped_count` is how many of the hidden matches were dropped.
pub simd fn attempt(
  group: MeasuredGroup,
  moments: Moments,
  u: Matrix,
  v: Matrix,
  dropped_count: Size,
) -> Attempt {
  claim result.is_sound_for(group)
  claim if has_no_options(group) {
    result.agrees_with(alignment.verdict(group.from.size, moments, u, v))
  }

  if is_too_few(group.shown_count()) or has_line(moments) { return :settled(:collinear) }

  solution = solving.solve(moments, u, v)
  if solution.is_tie {
    if group.drops_left(dropped_count) <= 0 { return :settled(:ambiguous) }
    return tie_if_within_limit(group, moments, u, v)
  }

  if refining.is_hinge(group, moments, solution.roll_firmness) {
    return attempt_hinge(group, moments, u, v, solution)
  }

  fit_if_within_limit(group, moments, solution)
}

// A hinge is solved again more finely. But one with no weights keeps `align`'s rotation, which is
// that of `coarse`, unless it misses its limit.
simd fn attempt_hinge(
  group: MeasuredGroup,
  moments: Moments,
  u: Matrix,
  v: Matrix,
  coarse: Solution,
) -> Attempt {
  proved require can_complete(group, coarse)
  claim result.is_sound_for(group)
  claim if has_no_options(group) { result.agrees_with(:aligned(coarse.motion)) }

  if group.weights is none and fit_if_within_limit(group, moments, coarse) is :settled(found) {
    return :settled(found)
  }

  fit_if_within_limit(group, moments, refining.solve_hinge(group, moments, u, v))
}

spec fn can_complete(group: MeasuredGroup, solution: Solution) -> Bool {
  group.shown_count() >= 3
    and if solution.motion.translation.is_finite() { plain.is_finite(solution.motion.rotation) }
}

// Completes the fit that has this solution's rotation.
inline fn fit_if_within_limit(
  group: MeasuredGroup,
  moments: Moments,
  solution: Solution,
) -> Attempt {
  proved require can_complete(group, solution)
  claim result.is_sound_for(group)
  claim if has_no_options(group) { result.agrees_with(:aligned(solution.motion)) }

  rigid = solution.motion
  scale = if group.has_scaling { F32(best_scale(moments, widen(rigid.rotation))) } else { 1.0 }
  motion = if group.has_scaling { after_scaling(moments, rigid.rotation, scale) } else { rigid }
  misses = measure(group, (from, to) => squared_miss(motion, scale, from, to))
  fit = Fit {
    rotation: motion.rotation,
    translation: motion.translation,
    scale,
    dropped: [],
    error: F32((misses.sum / misses.weight).sqrt()),
    worst_miss: rounded_up(misses.worst_square.sqrt()),
    play: play(misses.sum, F64(scale) * solution.roll_firmness),
  }

  if not fit.is_in_range() {
    return refusal_if_within_limit(group, moments, rigid.rotation)
  }

  prove promises.is_in_range(group, fit)
  prove if group.allows(misses.worst_square) { promises.meets_limit(group, fit) }
  if group.allows(misses.worst_square) { :settled(:fitted(fit)) } else { :over_limit(misses.worst) }
}

// The motion that brings the scaled center to its partner.
inline fn after_scaling(moments: Moments, rotation: Matrix, scale: F32) -> Motion {
  start = moments.from.center * F64(scale)
  Motion { rotation, translation: solving.shift(rotation, start, moments.to.center) }
}

// A stray can make a tie, so one only stands if its error is within the limit. All of the rotations
// that tie have the same error, so any one of them will do.
fn tie_if_within_limit(group: MeasuredGroup, moments: Moments, u: Matrix, v: Matrix) -> Attempt {
  claim result.is_sound_for(group)

  rotation = refining.best_rotation(moments.covariance, u, v)
  misses = measure_wide(group, moments, rotation, slack: 0.0)
  if group.allows(misses.worst_square) or group.allows(misses.sum / misses.weight) {
    :settled(:ambiguous)
  } else {
    :over_limit(misses.worst)
  }
}

// README.md promises that a rotation is this accurate.
const rotation_tolerance = 4e-6

// A fit that F32s can't hold is only refused if it would be the result. It can't be applied, so its
// misses are found in F64, less what its rotation's rounding could explain.
fn refusal_if_within_limit(group: MeasuredGroup, moments: Moments, rotation: Matrix) -> Attempt {
  claim result.is_sound_for(group)

  misses = measure_wide(group, moments, widen(rotation), slack: rotation_tolerance)
  if group.allows(misses.worst_square) {
    :settled(:refused(:out_of_range))
  } else {
    :over_limit(misses.worst)
  }
}

// Checks on generated groups that a fit is the best one, and reports its quality truly.

import jacobi3 { FitResult, Group, Limit, MeasuredGroup, Vector }
import math { pi }
import random { Rng }
import vectors { vec3 }
import ./calls { fit_one }
import ./fit_checks
import ./measure
import ./reference { Wide }
import ./samples
import ./sample_groups

test "a group with no options gets align's verdict and motion" (seed: Int) {
  var rng = random.new(seed)
  matches = List.filled_by(40, _ => sample_groups.any_matches(edit rng))
  alignments = jacobi3.align(matches.map(pair => Group { from: pair.0, to: pair.1 }))
  for i, found in jacobi3.fit(matches.map(pair => MeasuredGroup { from: pair.0, to: pair.1 })) {
    match alignments[i] {
      :collinear => expect found == :collinear
      :ambiguous => expect found == :ambiguous
      :aligned(motion) => {
        :fitted(fit) = found else panic("an aligned group got {found}")
        expect (fit.rotation, fit.translation) == (motion.rotation, motion.translation)
        expect matches[i].0.all(point => fit.apply(point) == motion.apply(point))
      }
    }
  }
}

// Whether the best scale, by the reference, can take one center so far from the other that an F32
// can't shift it back.
fn is_scaled_out_of_reach(group: MeasuredGroup) -> Bool {
  kept = fit_checks.shown(group)
  offsets = fit_checks.centered(kept)
  score = reference.best_score(fit_checks.covariance(offsets))
  scale = score / fit_checks.mean(offsets, m => m.from.length_squared())
  (start, end) = (fit_checks.center(kept, m => m.from), fit_checks.center(kept, m => m.to))
  group.has_scaling and scale * start.length() + end.length() > F32.max_value()
}

fn check_batch(seed: Int) {
  var rng = random.new(seed)
  made = List.filled_by(20, _ => sample_groups.any_measurement(edit rng))
  groups = made.map(measurement => measurement.group())
  for i, found in jacobi3.fit(groups) {
    expect found == fit_one(groups[i])
    if found is :refused(why) {
      expect why == :out_of_range and is_scaled_out_of_reach(groups[i])
    }

    if found is :fitted(fit) { expect fit_checks.fault(groups[i], fit) == none }
  }
}

test "a fit is the best one, reports what I'd measure, and ignores the rest of its batch" (
  seed: Int,
) {
  check_batch(seed)
}

test "a small, far shape that's scaled up can need a translation that's out of range" {
  check_batch(85899345929)
}

test "whole weights make the same lines and ties as repeating each match that often" (seed: Int) {
  var rng = random.new(seed)
  for _ in 0..10 {
    (from, to) = sample_groups.any_matches(edit rng)
    counts = from.map(_ => rng.below(4))
    repeated = List.filled_by(from.size, i => i).flat_map(i => List.filled(counts[i], i))
    (many_from, many_to) = (repeated.map(i => from[i]), repeated.map(i => to[i]))
    unit = samples.any_magnitude(edit rng)
    found = fit_one(MeasuredGroup { from, to, weights: counts.map(count => F32(count) * unit) })
    match jacobi3.align([Group { from: many_from, to: many_to }])[0] {
      :collinear => expect found == :collinear
      :ambiguous => expect found == :ambiguous
      :aligned(_) => expect found is :fitted(_)
    }
  }
}

test "equal weights give the same result as none" (seed: Int) {
  var rng = random.new(seed)
  for _ in 0..10 {
    (from, to) = sample_groups.any_matches(edit rng)

    // A power of four changes no rounding, even under a square root.
    weights = List.filled(from.size, F32(1.0).ldexp(2 * rng.between(-74, 63)))
    expect fit_one(MeasuredGroup { from, to, weights }) == fit_one(MeasuredGroup { from, to })
  }
}

// Turns a point about a unit axis through the origin.
fn turned(point: Wide, axis: Wide, angle: F64) -> Wide {
  along = axis * axis.dot(point)
  along + (point - along) * angle.cos() + axis.cross(point) * angle.sin()
}

test "a turn by the play doubles the sum about the loosest axis, and does no less about others" (
  seed: Int,
) {
  var rng = random.new(seed)
  extent = vec3(F32(1.0), F32(F64(10.0).pow(-2.0 * rng.float())), 0.01)
  (turn, noise) = (samples.any_rotation(edit rng), F32(F64(10.0).pow(-2.0 * rng.float())))
  from = List.filled_by(rng.between(5, 12), _ => samples.any_vector(edit rng).times(extent))
  to = from.map(point => turn.apply(point * 1.1) + samples.any_vector(edit rng) * noise)
  weights = from.map(_ => F32(0.1 + rng.float()))
  group = MeasuredGroup { from, to, weights, has_scaling: rng.chance(0.5) }
  :fitted(fit) = fit_one(group) else return

  moved = fit_checks.centered(fit_checks.shown(group).map(m => {
    fit_checks.Match { ..m, from: fit.apply(m.from.to_f32()).to_f64() }
  }))

  // A turn matters least about the greatest axis of the moved points' covariance.
  [x, y, z] = fit_checks.covariance(moved)
  pulls =
    jacobi3.Symmetric.part_of(jacobi3.Matrix { columns: [x.to_f32(), y.to_f32(), z.to_f32()] })
  loosest = measure.column(jacobi3.principal_axes([pulls])[0].axes, 0)
  others = List.filled_by(20, _ => samples.any_vector(edit rng).to_f64().normalize_or_zero())
  growths = ([loosest] + others).map(axis => {
    sum = fit_checks.mean(moved, m => (turned(m.from, axis, fit.play) - m.to).length_squared())
    sum / F64(fit.error).powi(2)
  })

  expect if fit.play == F32(pi) { growths[0] < 2.001 } else { growths[0].is_near(2.0, 0.001) }
  expect growths.all(growth => growth > growths[0] - 0.001)
}

test "the tightest limit that a group meets is its worst miss" (seed: Int) {
  var rng = random.new(seed)
  for _ in 0..10 {
    made = sample_groups.any_measurement(edit rng)
    :fitted(fit) = fit_one(made.group()) else continue
    (enough, less) =
      (Limit { distance: fit.worst_miss }, Limit { distance: fit.worst_miss.nextafter(0.0) })
    expect fit_one(MeasuredGroup { ..made.group(), limit: enough }) == :fitted(fit)
    if less != enough {
      expect fit_one(MeasuredGroup { ..made.group(), limit: less }) == :no_fit
    }
  }
}

test "multiplying the weights by any number only changes the rounding" (seed: Int) {
  var rng = random.new(seed)
  from = List.filled_by(rng.between(8, 20), _ => samples.any_vector(edit rng))
  var to = from.map(point => vec3(point.y, point.z, point.x) + samples.any_vector(edit rng) * 0.01)
  to[rng.below(to.size)].x += 3.0
  weights = from.map(_ => F32(0.5 + rng.float()))
  limit = Limit { distance: 0.2, most_dropped: 1 }
  group = MeasuredGroup { from, to, weights, has_scaling: rng.chance(0.5), limit }

  factor = samples.power_of_ten(edit rng, -37.0, 38.0)
  multiplied = weights.map(weight => weight * factor)
  :fitted(a) = fit_one(group) else panic("no fit")
  :fitted(b) = fit_one(MeasuredGroup { ..group, weights: multiplied }) else panic("no fit")
  expect a.dropped == b.dropped
  expect from.all(point => (a.apply(point) - b.apply(point)).length() < 2e-5)
  expect vec3(a.error - b.error, a.worst_miss - b.worst_miss, a.play - b.play).length() < 2e-5
}

// A power of two that's often at one end of an F32's range.
fn any_extreme(edit rng: Rng) -> F32 {
  F32(1.0).ldexp([-149, -135, -126, 0, 126, 127, rng.between(-149, 127)][rng.below(7)])
}

fn extreme_points(edit rng: Rng, count: Size) -> List<Vector> {
  size = any_extreme(edit rng)
  List.filled_by(
    count,
    _ => (vec3(rng.float(), rng.float(), rng.float()) * 3.9 - 1.95).to_f32() * size,
  )
}

test "numbers at the ends of an F32's range get a true fit, or a reason" (seed: Int) {
  var rng = random.new(seed)
  for _ in 0..20 {
    count = rng.between(3, 12)
    (from, to) = (extreme_points(edit rng, count), extreme_points(edit rng, count))
    weights = from.map(_ => any_extreme(edit rng))
    var group = MeasuredGroup { from, to, weights, has_scaling: rng.chance(0.5) }
    if rng.chance(0.5) {
      group.limit = Limit { distance: any_extreme(edit rng), most_dropped: 9 }
    }

    found = fit_one(group)
    if found is :fitted(fit) { expect fit_checks.fault(group, fit) == none }
    if found is :refused(why) {
      expect why == :out_of_range
      expect group.has_scaling or (from + to).any(point => point.max_abs_component() > 4e37)
    }
  }
}

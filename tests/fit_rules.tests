// Checks `fit` on generated groups.

import jacobi3 { FitResult, Group, MeasuredGroup }
import random
import ./fit_checks
import ./samples

test "a group with no options gets align's verdict and motion" (seed: Int) {
  var rng = random.new(seed)
  matches = List.filled_by(40, _ => samples.any_matches(edit rng))
  alignments = jacobi3.align(matches.map(pair => Group { from: pair.0, to: pair.1 }))
  for i, found in jacobi3.fit(matches.map(pair => MeasuredGroup { from: pair.0, to: pair.1 })) {
    match alignments[i] {
      :collinear => expect found == :collinear
      :ambiguous => expect found == :ambiguous
      :aligned(motion) => {
        :fitted(fit) = found else panic("an aligned group got {found}")
        expect (fit.rotation, fit.translation) == (motion.rotation, motion.translation)
        expect matches[i].0.all(point => fit.apply(point) == motion.apply(point))
      }
    }
  }
}

fn fit_one(group: MeasuredGroup) -> FitResult { jacobi3.fit([group])[0] }

test "a fit is the best one, reports what I'd measure, and ignores the rest of its batch" (
  seed: Int,
) {
  var rng = random.new(seed)
  made = List.filled_by(20, _ => samples.any_measurement(edit rng))
  groups = made.map(measurement => measurement.group())
  for i, found in jacobi3.fit(groups) {
    expect found == fit_one(groups[i])
    expect found is not :refused(_)
    if found is :fitted(fit) { expect fit_checks.fault(groups[i], fit) == none }
  }
}

test "whole weights make the same lines and ties as repeating each match that often" (seed: Int) {
  var rng = random.new(seed)
  for _ in 0..10 {
    (from, to) = samples.any_matches(edit rng)
    counts = from.map(_ => rng.below(4))
    repeated = List.filled_by(from.size, i => i).flat_map(i => List.filled(counts[i], i))
    (many_from, many_to) = (repeated.map(i => from[i]), repeated.map(i => to[i]))
    unit = samples.any_magnitude(edit rng)
    found = fit_one(MeasuredGroup { from, to, weights: counts.map(count => F32(count) * unit) })
    match jacobi3.align([Group { from: many_from, to: many_to }])[0] {
      :collinear => expect found == :collinear
      :ambiguous => expect found == :ambiguous
      :aligned(_) => expect found is :fitted(_)
    }
  }
}

test "equal weights give the same result as none" (seed: Int) {
  var rng = random.new(seed)
  for _ in 0..10 {
    (from, to) = samples.any_matches(edit rng)

    // A power of four changes no rounding, even under a square root.
    weights = List.filled(from.size, F32(1.0).ldexp(2 * rng.between(-74, 63)))
    expect fit_one(MeasuredGroup { from, to, weights }) == fit_one(MeasuredGroup { from, to })
  }
}

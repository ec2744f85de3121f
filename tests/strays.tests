// Checks which matches are dropped, against a slow model of the rules for strays.

import jacobi3 { Fit, FitResult, Limit, MeasuredGroup, Vector }
import random
import vectors { vec3 }
import ./fit_checks { mean }
import ./reference
import ./samples { Measurement }

fn fit_one(group: MeasuredGroup) -> FitResult { jacobi3.fit([group])[0] }

fn hiding(made: Measurement, position: Int) -> Measurement {
  var rest = copy made
  rest.weights[position] = 0.0
  rest
}

// The least and the most that the best fit's sum could be, by Horn's method and its rounding.
fn least_sum(made: Measurement) -> (F64, F64) {
  offsets = fit_checks.centered(fit_checks.shown(made.group()))
  from = mean(offsets, m => m.from.length_squared())
  to = mean(offsets, m => m.to.length_squared())
  score = reference.best_score(fit_checks.covariance(offsets))
  scale = if not made.has_scaling { 1.0 } else if from > 0.0 { score / from } else { 0.0 }
  squares = scale * scale * from + to
  (least, total) = (squares - 2.0 * scale * score, offsets.sum(m => m.weight))
  ((least - 2e-14 * squares) * total, (least + 2e-14 * squares) * total)
}

// Whether the rules can lead to this result. The best fit of the kept matches comes from `fit` with
// no limit, which fit_rules.tests checks.
fn is_allowed(found: FitResult, made: Measurement, limit: Limit, dropped: List<Size>) -> Bool {
  kept = fit_checks.shown(made.group())
  best = fit_one(made.group())
  :fitted(fit) = best else return found == best
  if kept.all(m => fit_checks.miss(fit, m) <= limit.distance) {
    return found == :fitted(Fit { ..fit, dropped: dropped.sorted() })
  }

  if kept.size == 3 or dropped.size == limit.most_dropped { return found == :no_fit }

  sums = kept.map(m => (m.position, least_sum(hiding(made, m.position))))
  sums.any(((position, (low, _))) => {
    sums.all(((_, (_, high))) => low <= high)
      and is_allowed(found, hiding(made, position), limit, dropped + [position])
  })
}

test "strays are dropped as the rules say, and leave no trace in the fit" (seed: Int) {
  var rng = random.new(seed)
  cases = List.filled_by(20, _ => samples.any_strays(edit rng))
  groups = cases.map(((made, limit)) => MeasuredGroup { ..made.group(), limit })
  for i, found in jacobi3.fit(groups) {
    expect is_allowed(found, cases[i].0, cases[i].1, [])
    if found is :fitted(fit) { expect fit_checks.fault(groups[i], fit) == none }
  }
}

// Every other drop leaves a sum that's far under rounding, so this needs each to an F64's
// precision.
test "the one stray in an exact copy is dropped, however little it weighs" (seed: Int) {
  var rng = random.new(seed)
  for _ in 0..10 {
    from: List<Vector> = List.filled_by(rng.between(5, 20), _ => {
      (samples.any_vector(edit rng) * 100.0).map(x => x.round())
    })

    stray = rng.below(from.size)
    var to = from.map(point => vec3(point.y, point.z, point.x + 7.0))
    var weights = from.map(_ => F32(1.0))
    to[stray].x += 1.0
    weights[stray] = samples.power_of_ten(edit rng, -44.0, -20.0)
    limit = Limit { distance: 0.1, most_dropped: 1 }
    found = fit_one(MeasuredGroup { from, to, weights, has_scaling: rng.chance(0.5), limit })
    expect found is :fitted(fit) and fit.dropped == [stray]
  }
}

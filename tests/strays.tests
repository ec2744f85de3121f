// Checks which matches are dropped from generated groups, against a slow model of the rules.

import jacobi3 { Fit, FitResult, Limit, MeasuredGroup, Vector }
import random
import vectors { vec3 }
import ./calls { fit_one }
import ./fit_checks { mean }
import ./reference
import ./samples
import ./sample_groups { Measurement }

fn hiding(made: Measurement, position: Int) -> Measurement {
  var rest = copy made
  rest.weights[position] = 0.0
  rest
}

fn counted_equally(made: Measurement) -> Measurement {
  Measurement { ..made, weights: made.weights.map(weight => if weight == 0.0 { 0.0 } else { 1.0 }) }
}

// The least and the most that the best fit's sum could be, by Horn's method and its rounding.
fn least_sum(made: Measurement) -> (F64, F64) {
  offsets = fit_checks.centered(fit_checks.shown(made.group()))
  from = mean(offsets, m => m.from.length_squared())
  to = mean(offsets, m => m.to.length_squared())
  score = reference.best_score(fit_checks.covariance(offsets))
  scale = if not made.has_scaling { 1.0 } else if from > 0.0 { score / from } else { 0.0 }
  squares = scale * scale * from + to
  (least, total) = (squares - 2.0 * scale * score, offsets.sum(m => m.weight))
  ((least - 2e-14 * squares) * total, (least + 2e-14 * squares) * total)
}

// Whether the rules can lead to this result. The best fit of the kept matches comes from `fit` with
// no limit, which fit_rules.tests checks.
fn is_allowed(found: FitResult, made: Measurement, limit: Limit, dropped: List<Size>) -> Bool {
  kept = fit_checks.shown(made.group())
  may_drop = kept.size > 3 and dropped.size < limit.most_dropped
  match fit_one(made.group()) {
    :fitted(fit) if kept.all(m => fit_checks.miss(fit, m) <= limit.distance) =>
      return found == :fitted(Fit { ..fit, dropped: dropped.sorted() })
    :fitted(_) => if not may_drop { return found == :no_fit }
    :ambiguous if may_drop => {
      (low, high) = least_sum(made)
      allowed = F64(limit.distance).powi(2) * kept.sum(m => m.weight)
      if low <= allowed and found == :ambiguous { return true }
      if high <= allowed { return false }
    }

    other => return found == other
  }

  sums = kept.map(m => (m.position, least_sum(counted_equally(hiding(made, m.position)))))
  sums.any(((position, (low, _))) => {
    sums.all(((_, (_, high))) => low <= high)
      and is_allowed(found, hiding(made, position), limit, dropped + [position])
  })
}

fn check_against_model(cases: [(Measurement, Limit)]) {
  groups = cases.map(((made, limit)) => MeasuredGroup { ..made.group(), limit })
  for i, found in jacobi3.fit(groups) {
    expect is_allowed(found, cases[i].0, cases[i].1, [])
    if found is :fitted(fit) { expect fit_checks.fault(groups[i], fit) == none }
  }
}

test "strays are dropped as the rules say, and leave no trace in the fit" (seed: Int) {
  var rng = random.new(seed)
  check_against_model(List.filled_by(20, _ => sample_groups.any_strays(edit rng)))
}

test "a tie loses a match just when its error is over the limit and one may be dropped" (
  seed: Int,
) {
  var rng = random.new(seed)
  check_against_model(List.filled_by(5, _ => {
    made = sample_groups.any_tie(edit rng)
    error = (least_sum(made).1 / made.weights.sum(weight => F64(weight))).sqrt()
    gap = F64(samples.power_of_ten(edit rng, -6.0, 0.0)) * if rng.chance(0.5) { 1.0 } else { -1.0 }
    (made, Limit { distance: F32(error * (1.0 + gap)), most_dropped: rng.below(3) })
  }))
}

test "a lost marker is dropped wherever it's reported, unless it makes a line" (seed: Int) {
  var rng = random.new(seed)
  for _ in 0..20 {
    (made, lost) = sample_groups.any_lost_marker(edit rng)
    :fitted(wanted) = fit_one(hiding(made, lost).group()) else panic("the rest have no fit")
    limit = Limit { distance: wanted.worst_miss, most_dropped: rng.between(1, 3) }
    found = fit_one(MeasuredGroup { ..made.group(), limit })
    if fit_one(made.group()) == :collinear {
      expect found == :collinear
    } else {
      expect found == :fitted(Fit { ..wanted, dropped: [lost] })
    }
  }
}

// The limit is the tightest that the good matches meet, so losing the stray is just enough.
test "a noisy copy loses its one stray and nothing else, whatever the weights are" (seed: Int) {
  var rng = random.new(seed)
  for _ in 0..20 {
    (turn, noise) = (samples.any_rotation(edit rng), samples.power_of_ten(edit rng, -6.0, -2.5))
    from = List.filled_by(rng.between(8, 20), _ => samples.any_vector(edit rng))
    stray = rng.below(from.size)
    var to = from.map(point => turn.apply(point) + samples.any_vector(edit rng) * noise)
    to[stray] += samples.any_vector(edit rng).normalize_or_zero() * noise * 100.0
    weights = sample_groups.any_weights(edit rng, from.size)
    made = Measurement { from, to, weights, has_scaling: rng.chance(0.5) }

    :fitted(wanted) = fit_one(hiding(made, stray).group()) else continue
    :fitted(whole) = fit_one(made.group()) else continue
    if whole.worst_miss <= wanted.worst_miss { continue }
    limit = Limit { distance: wanted.worst_miss, most_dropped: rng.between(1, 5) }
    expect fit_one(MeasuredGroup { ..made.group(), limit })
      == :fitted(Fit { ..wanted, dropped: [stray] })
  }
}

test "the one stray in an exact copy is dropped, however little it weighs" (seed: Int) {
  var rng = random.new(seed)
  for _ in 0..10 {
    from: List<Vector> = List.filled_by(rng.between(5, 20), _ => {
      (samples.any_vector(edit rng) * 100.0).map(x => x.round())
    })

    stray = rng.below(from.size)
    var to = from.map(point => vec3(point.y, point.z, point.x + 7.0))
    var weights = from.map(_ => F32(1.0))
    to[stray].x += 1.0
    weights[stray] = samples.power_of_ten(edit rng, -44.0, -20.0)
    limit = Limit { distance: 0.1, most_dropped: 1 }
    found = fit_one(MeasuredGroup { from, to, weights, has_scaling: rng.chance(0.5), limit })
    expect found is :fitted(fit) and fit.dropped == [stray]
  }
}

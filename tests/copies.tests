// An exact copy that's no line or tie gets its fit and loses no match, if its limit follows
// README.md's advice.

import jacobi3 { MeasuredGroup }
import random
import ./fit_checks
import ./sample_groups { Measurement }

test "an exact copy meets the advised limit, whatever its weights and scale are" (seed: Int) {
  var rng = random.new(seed)
  for _ in 0..20 {
    (made, scale) = sample_groups.any_exact_copy(edit rng)
    expect fit_checks.is_copy_fitted(made.group(), fit_checks.advised_limit(made.group(), scale))
  }
}

test "a rounded copy meets it too, once it's widened for uneven weights as advised" (seed: Int) {
  var rng = random.new(seed)
  for _ in 0..20 {
    (exact, scale) = sample_groups.any_exact_copy(edit rng)
    factor = F32(0.5 + rng.float())
    (from, to) = (exact.from.map(p => p * factor), exact.to.map(p => p * factor))
    made = Measurement { ..exact, from, to }
    lightest = made.weights.min() else panic("there are no weights")
    widening = max(made.weights.sum() / lightest / 400.0, 1.0).sqrt()

    // An infinite limit would be refused.
    distance = min(fit_checks.advised_limit(made.group(), scale) * widening, F32.max_value())
    expect fit_checks.is_copy_fitted(made.group(), distance)
  }
}

// An exact copy that's no line or tie gets its fit and loses no match, if its limit follows
// README.md's advice.

import jacobi3 { MeasuredGroup }
import random { Rng }
import ./fit_checks
import ./samples { Measurement }

// Half of them have a line of heavy matches.
fn any_copy(edit rng: Rng) -> Measurement {
  (on_line, off_line) = (rng.between(2, 4), rng.between(1, 4))
  (from, to) = samples.any_exact_copy(edit rng, on_line, off_line)
  var weights = samples.any_weights(edit rng, from.size)
  if rng.chance(0.5) {
    for edit weight in weights[..on_line] { weight = samples.power_of_ten(edit rng, 6.0, 13.0) }
  }

  Measurement { from, to, weights, has_scaling: false }
}

test "an exact copy meets the advised limit, whatever its weights are" (seed: Int) {
  var rng = random.new(seed)
  for _ in 0..20 {
    made = any_copy(edit rng)
    expect fit_checks.is_copy_fitted(made.group(), fit_checks.advised_limit(made.group()))
  }
}

test "a rounded copy meets it too, once it's widened for uneven weights as advised" (seed: Int) {
  var rng = random.new(seed)
  for _ in 0..20 {
    var made = any_copy(edit rng)
    factor = F32(0.5 + rng.float())
    (made.from, made.to) = (made.from.map(p => p * factor), made.to.map(p => p * factor))
    lightest = made.weights.min() else panic("there are no weights")
    widening = max(made.weights.sum() / lightest / 400.0, 1.0).sqrt()

    // An infinite limit would be refused.
    distance = min(fit_checks.advised_limit(made.group()) * widening, F32.max_value())
    expect fit_checks.is_copy_fitted(made.group(), distance)
  }
}

// An exact copy that's no line or tie gets its fit and loses no match, if its limit follows
// README.md's advice.

import jacobi3 { MeasuredGroup }
import random
import ./fit_checks
import ./samples

test "an exact copy meets the advised limit, whatever its weights are" (seed: Int) {
  var rng = random.new(seed)
  for _ in 0..20 {
    (on_line, off_line) = (rng.between(2, 4), rng.between(1, 4))
    (from, to) = samples.any_exact_copy(edit rng, on_line, off_line)
    var weights = samples.any_weights(edit rng, from.size)
    if rng.chance(0.5) {
      for edit weight in weights[..on_line] { weight = samples.power_of_ten(edit rng, 6.0, 13.0) }
    }

    expect fit_checks.is_copy_fitted(MeasuredGroup { from, to, weights })
  }
}

// Checks `fit` on generated groups.

import jacobi3 { Group, MeasuredGroup }
import random
import ./samples

test "a group with no options gets align's verdict and motion" (seed: Int) {
  var rng = random.new(seed)
  matches = List.filled_by(40, _ => samples.any_matches(edit rng))
  alignments = jacobi3.align(matches.map(pair => Group { from: pair.0, to: pair.1 }))
  for i, found in jacobi3.fit(matches.map(pair => MeasuredGroup { from: pair.0, to: pair.1 })) {
    match alignments[i] {
      :collinear => expect found == :collinear
      :ambiguous => expect found == :ambiguous
      :aligned(motion) => {
        :fitted(fit) = found else panic("an aligned group got {found}")
        expect (fit.rotation, fit.translation) == (motion.rotation, motion.translation)
        expect matches[i].0.all(point => fit.apply(point) == motion.apply(point))
      }
    }
  }
}

// Finds the match whose removal leaves the least sum of squared misses, after refitting. Every kept
// match counts equally, since a light stray would hardly show in a weighted sum. A group's least
// sum follows from its moments, so each match is tried by taking its share out of those.

import ./lanes { Matrices, width }
import ./measured { MeasuredGroup }
import ./moments { Moments }
import ./refining { best_agreement }
import ./solving { narrow_covariance }
import ./svd
import ./wide { WideMatrix }

// `suspect` is the match that misses by the most, and is chosen unless another is better by more
// than rounding.
pub simd fn find(weighted: MeasuredGroup, suspect: Size) -> Size {
  proved require weighted.is_shown(suspect)
  claim weighted.is_shown(result)

  var ones = weighted.weight_list()
  for edit weight in ones {
    weight = if weight == 0.0 { 0.0 } else { 1.0 }
  }

  group = MeasuredGroup { ..weighted, weights: ones }
  (whole, total) = (group.moments(), F64(group.shown_count()))
  var stray = suspect, least = F64.infinity()
  var rests = [Rest {}; width], covariances = Matrices.zero()
  for first in 0..group.from.size by width {
    count = min(width, group.from.size - first)
    for lane in 0..count {
      rests[lane] = without(group, whole, total, first + lane)
      covariances.set(lane, narrow_covariance(rests[lane].covariance))
    }

    (u, v) = svd.rotations(covariances)
    var scores = [0.0; width]
    for lane in 0..width {
      scores[lane] = best_agreement(rests[lane].covariance, u.get(lane), v.get(lane))
    }

    for lane, rest in rests[..count] {
      i = first + lane
      doubt = if i == suspect { -rounding } else { rounding }
      sum = rest.least_sum(scores[lane], group.has_scaling, doubt)
      if group.weight(i) != 0.0 and sum < least { (stray, least) = (i, sum) }
    }
  }

  stray
}

// A least sum is a small difference, and may be off by this share of the sums that it came from.
const rounding = 16.0 * F64.epsilon()

// The moments of all the matches but one. `from` and `to` are the squares of the sides' spreads.
data Rest { covariance: WideMatrix = WideMatrix.zero(), from: F64 = 0.0, to: F64 = 0.0 }

inline fn Rest.of(moments: Moments) -> Rest {
  (from, to) = (moments.from.spread_squared(), moments.to.spread_squared())
  Rest { covariance: moments.covariance, from, to }
}

// The group has `total` matches that weigh 1, and the others are hidden.
inline fn without(group: MeasuredGroup, whole: Moments, total: F64, i: Size) -> Rest {
  require i < group.from.size

  all = Rest.of(whole)
  if group.weight(i) == 0.0 { return all }

  // The centers move away from the match, so it takes more than its own weight with it.
  share = total / (total - 1.0)
  (a, b) = (group.from[i].to_f64() - whole.from.center, group.to[i].to_f64() - whole.to.center)
  ([x, y, z], pull) = (all.covariance.columns, b * share)
  rest = Rest {
    covariance: WideMatrix { columns: [x - pull * a.x, y - pull * a.y, z - pull * a.z] },
    from: all.from - share * a.length_squared(),
    to: all.to - share * b.length_squared(),
  }

  // If the match held nearly all of a sum, what's left is mostly rounding, so the rest are summed
  // afresh. Only a few matches can be like that.
  if rest.from > 0.125 * all.from and rest.to > 0.125 * all.to { return rest }

  var weights = group.weight_list()
  weights[i] = 0.0
  Rest.of(MeasuredGroup { ..group, weights }.moments())
}

// `score` is the covariance's best agreement. `doubt` is the share of rounding to add.
inline fn Rest.least_sum(self, score: F64, has_scaling: Bool, doubt: F64) -> F64 {
  if not has_scaling { return (@from + @to) * (1.0 + doubt) - 2.0 * score }
  @to * (1.0 + doubt) - if @from > 0.0 { score * score / @from } else { 0.0 }
}

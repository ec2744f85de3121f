// Judges a fit in F64, straight from the definitions. `fault` calls only `Fit.apply`.

import jacobi3 { Fit, Limit, MeasuredGroup }
import vectors { Vec3 }
import ./measure

type Wide = Vec3<F64>

pub data Match { position: Size, from: Wide, to: Wide, weight: F64 }

// The matches that aren't hidden.
pub fn shown(group: MeasuredGroup) -> List<Match> {
  all = List.filled_by(group.from.size, i => {
    weight = if group.weights is some(weights) { F64(weights[i]) } else { 1.0 }
    Match { position: i, from: group.from[i].to_f64(), to: group.to[i].to_f64(), weight }
  })

  all.filter(m => m.weight != 0.0)
}

pub fn mean(matches: [Match], value: fn(Match) -> F64) -> F64 {
  matches.sum(m => m.weight * value(m)) / matches.sum(m => m.weight)
}

pub fn center(matches: [Match], point: fn(Match) -> Wide) -> Wide {
  var total = Wide.zero()
  for m in matches { total += point(m) * m.weight }
  total / matches.sum(m => m.weight)
}

// The same matches, with each side measured from its center.
pub fn centered(matches: [Match]) -> List<Match> {
  (start, end) = (center(matches, m => m.from), center(matches, m => m.to))
  matches.map(m => Match { ..m, from: m.from - start, to: m.to - end })
}

// The columns of the mean of `to * transposed(from)`.
pub fn covariance(offsets: [Match]) -> [Wide; 3] {
  [
    center(offsets, m => m.to * m.from.x),
    center(offsets, m => m.to * m.from.y),
    center(offsets, m => m.to * m.from.z),
  ]
}

pub fn miss(fit: Fit, m: Match) -> F64 { (fit.apply(m.from.to_f32()).to_f64() - m.to).length() }

// Names the first part of a fit that's wrong.
pub fn fault(group: MeasuredGroup, fit: Fit) -> Text? {
  kept = shown(group).filter(m => not fit.dropped.has(m.position))
  if not fit.dropped.is_sorted() or kept.size + fit.dropped.size != shown(group).size {
    return "the dropped positions"
  }

  offsets = centered(kept)
  if not measure.is_rotation(fit.rotation) { return "the rotation's shape" }
  if not measure.is_nearest(fit.rotation, covariance(offsets)) { return "the rotation" }

  // At the best scale, the misses don't pull outward or inward on the whole.
  scale = F64(fit.scale)
  moved = offsets.map(m => Match { ..m, from: measure.apply(fit.rotation, m.from * scale) })
  pull = mean(moved, m => (m.to - m.from).dot(m.from)) / mean(moved, m => m.from.length_squared())
  is_best = if group.has_scaling {
    scale > 0.0 and pull.abs() <= measure.tolerance
  } else {
    scale == 1.0
  }

  if not is_best { return "the scale" }

  (start, end) = (center(kept, m => m.from * scale), center(kept, m => m.to))
  shift = end - measure.apply(fit.rotation, start)
  reach = mean(kept, m => scale * m.from.length() + m.to.length())
  allowed = 1e-7 * shift.length() + 1e-12 * reach + measure.smallest_step
  if not (fit.translation.to_f64() - shift).length() <= allowed { return "the translation" }

  error = mean(kept, m => miss(fit, m).powi(2)).sqrt()
  if not is_rounded(fit.error, error) { return "the error" }

  worst = kept.map(m => miss(fit, m)).max() else return "the kept matches"
  if not (is_rounded(fit.worst_miss, worst) and worst <= fit.worst_miss) { return "the worst miss" }
  if group.limit is some(limit) and worst > limit.distance { return "a miss beyond the limit" }
  if fit.dropped.size > (group.limit?.most_dropped else 0) { return "the number dropped" }
  none
}

fn is_rounded(found: F32, exact: F64) -> Bool {
  F64(found).is_near(exact, 1.2e-7 * exact + measure.smallest_step)
}

// The least limit that README.md advises for an exact copy.
pub fn advised_limit(group: MeasuredGroup, scale: F64 = 1.0) -> F32 {
  distances =
    shown(group).flat_map(m => [scale * max(m.from.length(), 1e-37), max(m.to.length(), 1e-37)])
  F32(4e-6 * (distances.max() else 0.0))
}

// Whether a copy gets a true fit within this distance, and loses no match though it may. A line or
// a tie has to stay one.
pub fn is_copy_fitted(group: MeasuredGroup, distance: F32) -> Bool {
  limited = MeasuredGroup { ..group, limit: Limit { distance, most_dropped: 1 } }
  found = jacobi3.fit([group, limited])
  if found[0] is :collinear | :ambiguous { return found[1] == found[0] }
  found[1] is :fitted(fit) and fit.dropped.is_empty() and fault(limited, fit) is none
}

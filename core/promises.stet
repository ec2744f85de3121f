// What `fit` owes its caller, in terms of what the caller can see. It's never built.

import ./alignment { Alignment }
import ./fits { Fit, FitResult }
import ./measured { MeasuredGroup, Refusal }
import ./motion { Motion }
import ./plain

// Whether a group is refused for the first thing that's wrong with its numbers, if anything is.
pub spec fn is_screened(group: MeasuredGroup, found: FitResult) -> Bool {
  if found is :refused(why) {
    is_first_fault(group, why)
  } else {
    is_good_before(group, group.from.size)
  }
}

pub spec fn is_first_fault(group: MeasuredGroup, why: Refusal) -> Bool {
  match why {
    :bad_limit => has_bad_limit(group)
    :bad_weight(i) => is_good_before(group, i) and has_bad_weight(group, i)
    :bad_coordinate(i) =>
      is_good_before(group, i) and not has_bad_weight(group, i) and has_bad_coordinate(group, i)
    :out_of_range => is_good_before(group, group.from.size)
  }
}

pub spec fn is_good_before(group: MeasuredGroup, end: Int) -> Bool {
  not has_bad_limit(group) and every i in 0..end {
    not has_bad_weight(group, i) and not has_bad_coordinate(group, i)
  }
}

spec fn has_bad_limit(group: MeasuredGroup) -> Bool {
  group.limit is some(limit) and (limit.distance < 0.0 or not limit.distance.is_finite())
}

spec fn has_bad_weight(group: MeasuredGroup, i: Int) -> Bool {
  group.weights is some(weights)
    and 0 <= i < weights.size
    and (weights[i] < 0.0 or not weights[i].is_finite())
}

spec fn has_bad_coordinate(group: MeasuredGroup, i: Int) -> Bool {
  group.is_shown(i) and not (group.from[i].is_finite() and group.to[i].is_finite())
}

// Whether every kept match lands within the limit. Squares are compared, in F64.
pub spec fn meets_limit(group: MeasuredGroup, fit: Fit) -> Bool {
  limit = group.limit else return true
  every i in 0..group.from.size {
    if group.is_shown(i) and not fit.dropped.has(i) {
      (fit.apply(group.from[i]).to_f64() - group.to[i].to_f64()).length_squared()
        <= F64(limit.distance) * F64(limit.distance)
    }
  }
}

// A fit that meets the limit with some matches hidden also meets it with those dropped.
pub proof fn dropping_is_hiding(
  group: MeasuredGroup,
  rest: MeasuredGroup,
  fit: Fit,
  dropped: List<Size>,
) {
  require identical((rest.from, rest.to, rest.limit), (group.from, group.to, group.limit))
  require every i in 0..group.from.size {
    if group.is_shown(i) and not dropped.has(i) { rest.is_shown(i) }
  }

  require fit.dropped.is_empty(), meets_limit(rest, fit)
  claim meets_limit(group, Fit { ..fit, dropped })
}

pub spec fn is_in_range(group: MeasuredGroup, fit: Fit) -> Bool {
  plain.is_finite(fit.rotation)
    and fit.translation.is_finite()
    and fit.error.is_finite()
    and fit.worst_miss.is_finite()
    and fit.play.is_finite()
    and fit.scale.is_finite()
    and if group.has_scaling { fit.scale >= F32.smallest_normal() } else { fit.scale == 1.0 }
}

pub spec fn are_drops_allowed(group: MeasuredGroup, dropped: [Size]) -> Bool {
  dropped.size <= (group.limit?.most_dropped else 0)
    and dropped.size + 3 <= shown_count(group)
    and (every position in dropped { group.is_shown(position) })
    and every k in 1..dropped.size { dropped[k - 1] < dropped[k] }
}

spec fn shown_count(group: MeasuredGroup) -> Int {
  weights = group.weights else return group.from.size
  weights.count(weight => weight != 0.0)
}

// All that's promised of a group whose numbers are good.
pub spec fn is_sound(group: MeasuredGroup, found: FitResult) -> Bool {
  match found {
    :fitted(fit) =>
      meets_limit(group, fit) and is_in_range(group, fit) and are_drops_allowed(group, fit.dropped)
    :no_fit => group.limit is not none
    :refused(why) => why is :out_of_range
    :collinear | :ambiguous => true
  }
}

pub spec fn has_no_options(group: MeasuredGroup) -> Bool {
  group.weights is none and not group.has_scaling and group.limit is none
}

// Whether a result has this verdict and motion, or else is a refusal.
pub spec fn agrees(found: FitResult, verdict: Alignment) -> Bool {
  match found {
    :fitted(fit) => verdict is :aligned(motion)
      and identical(motion, Motion { rotation: fit.rotation, translation: fit.translation })
    :collinear => verdict is :collinear
    :ambiguous => verdict is :ambiguous
    :no_fit => false
    :refused(_) => true
  }
}

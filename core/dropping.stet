// Drops a group's strays one at a time, until the rest meet its limit.

import ./attempts { attempt }
import ./fits { Fit, FitResult }
import ./measured { MeasuredGroup }
import ./promises { is_sound }
import ./solving { factor }
import ./strays

// A match is dropped by hiding it. The rest are then summed afresh, so it leaves no trace.
pub fn drop_strays(group: MeasuredGroup, first_worst: Size) -> FitResult {
  proved require group.is_shown(first_worst), group.allows_exact_fit(), group.limit is not none
  claim is_sound(group, result)

  var worst = first_worst, weights = group.weight_list(), dropped = List<Size>()
  for count in 0..group.drops_left(dropped_count: 0) {
    // The suspect is a kept match, and each pass hides exactly one more.
    invariant worst < weights.size and weights[worst] != 0.0
    invariant dropped.size == count
    invariant weights.count(weight => weight != 0.0) + count == group.shown_count()
    invariant every position in dropped {
      group.is_shown(position) and dropped.count_of(position) == 1
    }

    invariant every i in 0..weights.size {
      (weights[i] != 0.0) == (group.is_shown(i) and not dropped.has(i))
    }

    stray = strays.find(MeasuredGroup { ..group, weights }, worst)
    weights[stray] = 0.0
    dropped.push(stray)

    rest = MeasuredGroup { ..group, weights }
    moments = rest.moments()
    (u, v) = factor([moments])
    match attempt(rest, moments, u.get(0), v.get(0), dropped.size) {
      :settled(:fitted(fit)) => {
        positions = in_order(dropped)
        proof promises.dropping_is_hiding(group, rest, fit, positions)
        return :fitted(Fit { ..fit, dropped: positions })
      }

      :settled(found) => return found
      :over_limit(position) => worst = position
    }
  }

  :no_fit
}

fn in_order(positions: [Size]) -> List<Size> {
  proved require every position in positions { positions.count_of(position) == 1 }
  claim is_permutation(result, positions)
  claim every k in 1..result.size { result[k - 1] < result[k] }

  positions.sorted()
}

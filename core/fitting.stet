// Fits a batch of measured groups. `fit_group` has the steps from a group to its result.

import parallel
import ./alignment
import ./attempts { attempt }
import ./dropping { drop_strays }
import ./fits { FitResult }
import ./lanes { width }
import ./matrix { Matrix }
import ./measured { MeasuredGroup }
import ./moments { Group, Moments }
import ./plain
import ./promises { agrees, has_no_options, is_screened, is_sound }
import ./solving { factor, narrow_covariance }

// What a group would get by itself, from the plain version's factors.
pub spec fn alone(group: MeasuredGroup) -> FitResult {
  opaque
  factors = plain.decompose(narrow_covariance(group.moments().covariance))
  fit_group(group, group.moments(), factors.u, factors.v)
}

pub spec fn is_answer(group: MeasuredGroup, found: FitResult) -> Bool {
  opaque
  identical(found, alone(group))
    and is_screened(group, found)
    and (found is :refused(_) or is_sound(group, found))
    and if has_no_options(group) {
      agrees(found, alignment.alone(Group { from: group.from, to: group.to }))
    }
}

pub fn fit_all(groups: [MeasuredGroup]) -> List<FitResult> {
  claim result.size == groups.size
  claim every i, found in result { is_answer(groups[i], found) }

  var out = List.filled(groups.size, FitResult.collinear)
  parallel.each_index(groups.size.ceil_div(width), k => {
    fit_block(groups.chunk_up_to(k, width), edit out.chunk_up_to(k, width))
  })

  out
}

// The groups' covariances are factored side by side.
fn fit_block(groups: [MeasuredGroup], edit out: [FitResult]) {
  require out.size == groups.size <= width
  claim every i, found in out { is_answer(groups[i], found) }

  moments = groups.map(group => group.moments())
  (u, v) = factor(moments)
  for lane, group in groups {
    invariant every i in 0..lane { is_answer(groups[i], out[i]) }

    out[lane] = fit_group(group, moments[lane], u.get(lane), v.get(lane))
  }
}

// `u` and `v` are the factors of the group's covariance.
fn fit_group(group: MeasuredGroup, moments: Moments, u: Matrix, v: Matrix) -> FitResult {
  claim is_screened(group, result)
  claim result is :refused(_) or is_sound(group, result)
  claim if has_no_options(group) {
    agrees(result, alignment.verdict(group.from.size, moments, u, v))
  }

  if group.refusal() is some(why) { return :refused(why) }

  match attempt(group, moments, u, v, dropped_count: 0) {
    :settled(found) => found
    :over_limit(worst) => drop_strays(group, worst)
  }
}

// Breaks batches of three-by-three matrices into rotations and stretches.
//
// Each call returns one result for each item, in order, and a result doesn't depend on what else is
// in the batch. A call that fails names the first item that's at fault.

pub module

must only panic explicitly

import ./core/alignment
import ./core/axis_rules { is_pointed, only_reverses, pointing_works }
import ./core/fits
import ./core/fitting
import ./core/lanes
import ./core/matrix
import ./core/measured
import ./core/moments
import ./core/motion
import ./core/plain
import ./core/problem
import ./core/promises
import ./core/svd
import ./core/symmetric

// A point or a direction. It's std's `Vec3<F32>`, which `vectors.vec3(x, y, z)` makes.
pub type Vector = matrix.Vector
pub type Matrix = matrix.Matrix
pub type Decomposition = svd.Decomposition
pub type Symmetric = symmetric.Symmetric
pub type PrincipalAxes = symmetric.PrincipalAxes
pub type Group = moments.Group
pub type Alignment = alignment.Alignment
pub type Motion = motion.Motion
pub type MeasuredGroup = measured.MeasuredGroup
pub type Limit = measured.Limit
pub type FitResult = fits.FitResult
pub type Fit = fits.Fit
pub type Refusal = measured.Refusal
pub type Problem = problem.Problem

// A singular value counts toward the rank if it's more than this share of the largest.
pub const rank_tolerance: F32 = lanes.rank_tolerance

// Breaks each matrix into a rotation, a stretch along the axes, and another rotation.
pub fn decompose(matrices: [Matrix]) -> List<Decomposition> fails Problem {
  claim succeeds == every m in matrices { can_decompose(m) }
  claim if succeeds { result.size == matrices.size }
  claim if succeeds {
    every i, found in result {
      identical(svd.factors_of(found), plain.pointed(plain.decompose(matrices[i])))
        and found.stretches.is_finite()
        and found.rank <= 3
    }
  }

  claim if succeeds {
    every i, found in result {
      is_pointed(found.v) and only_reverses(plain.decompose(matrices[i]), svd.factors_of(found))
    }
  } by {
    pointing_works(plain.decompose(matrices[i]))
  }

  claim if fails :not_finite(i) { i < matrices.size and not is_finite(matrices[i]) }
  claim if fails :too_large(i) {
    i < matrices.size and is_finite(matrices[i]) and not can_decompose(matrices[i])
  }

  claim if fails why {
    every m in matrices.first_items(why.index()) { can_decompose(m) }
  }

  tested claim if succeeds {
    result.all(found => is_right_handed(found.u) and is_right_handed(found.v))
  }

  svd.decompose(matrices)
}

// Returns the rotation that's nearest to each matrix, by the sum of the squared differences of
// their entries. It's never a mirror image, even if the matrix is. Where several are equally near,
// as for a matrix of rank 0 or 1, it's one of them.
pub fn nearest_rotations(matrices: [Matrix]) -> List<Matrix> fails Problem {
  claim succeeds == every m in matrices { is_finite(m) }
  claim if succeeds { result.size == matrices.size }
  claim if succeeds {
    every i, rotation in result { identical(rotation, plain.nearest_rotation(matrices[i])) }
  }

  claim if fails why {
    why is :not_finite(i) and i == matrices.find_where(m => not is_finite(m))
  }

  tested claim if succeeds { result.all(rotation => is_right_handed(rotation)) }

  svd.nearest_rotations(matrices)
}

// Returns the eigenvectors and eigenvalues of each symmetric matrix, such as a covariance, an
// inertia tensor or a stress. Unlike singular values, these keep their signs.
pub fn principal_axes(matrices: [Symmetric]) -> List<PrincipalAxes> fails Problem {
  claim succeeds == every m in matrices { has_axes(m) }
  claim if succeeds { result.size == matrices.size }
  claim if succeeds {
    every i, found in result {
      swept = plain.principal_axes(matrices[i].to_matrix())
      identical(symmetric.factors_of(found), plain.pointed(swept))
        and found.values.is_finite()
        and found.rank <= 3
    }
  }

  claim if succeeds {
    every i, found in result {
      swept = plain.principal_axes(matrices[i].to_matrix())
      is_pointed(found.axes) and only_reverses(swept, symmetric.factors_of(found))
    }
  } by {
    pointing_works(plain.principal_axes(matrices[i].to_matrix()))
  }

  claim if fails :not_finite(i) { i < matrices.size and not is_finite(matrices[i].to_matrix()) }
  claim if fails :too_large(i) {
    i < matrices.size and is_finite(matrices[i].to_matrix()) and not has_axes(matrices[i])
  }

  claim if fails why {
    every m in matrices.first_items(why.index()) { has_axes(m) }
  }

  tested claim if succeeds { result.all(found => is_right_handed(found.axes)) }

  symmetric.principal_axes(matrices)
}

// Finds, for each group, the rotation and translation that bring its `from` points nearest to its
// `to` points, by the sum of their squared distances. If no single motion is best, it says why.
pub fn align(groups: [Group]) -> List<Alignment> fails Problem {
  claim succeeds == every group in groups { can_align(group) }
  claim if succeeds { result.size == groups.size }
  claim if succeeds {
    every i, found in result {
      identical(found, alignment.alone(groups[i]))
        and (groups[i].from.size >= 3 or found is :collinear)
        and if found is :aligned(motion) {
          is_finite(motion.rotation) and motion.translation.is_finite()
        }
    }
  }

  claim if fails :not_finite(i) { i < groups.size and not has_finite_points(groups[i]) }
  claim if fails :too_large(i) {
    i < groups.size and has_finite_points(groups[i]) and not can_align(groups[i])
  }

  claim if fails why {
    every group in groups.first_items(why.index()) { can_align(group) }
  }

  tested claim if succeeds {
    every found in result {
      if found is :aligned(motion) { is_right_handed(motion.rotation) }
    }
  }

  alignment.align(groups)
}

// Finds each group's best fit, and says how good it is. It never fails, since a bad group's refusal
// is just that group's result.
pub fn fit(groups: [MeasuredGroup]) -> List<FitResult> {
  claim result.size == groups.size
  claim every i, found in result { identical(found, fitting.alone(groups[i])) }
  claim every i, found in result { promises.is_screened(groups[i], found) }
  claim every i, found in result { found is not :no_fit or groups[i].limit is not none }
  claim every i, found in result {
    if found is :fitted(best) {
      promises.meets_limit(groups[i], best)
        and promises.is_in_range(groups[i], best)
        and promises.are_drops_allowed(groups[i], best.dropped)
    }
  }

  tested claim every found in result {
    if found is :fitted(best) { is_right_handed(best.rotation) }
  }

  fitting.fit_all(groups)
}

spec fn is_finite(m: Matrix) -> Bool {
  every column in m.columns { column.is_finite() }
}

spec fn can_decompose(m: Matrix) -> Bool { is_finite(m) and plain.decompose(m).values.is_finite() }

spec fn has_axes(m: Symmetric) -> Bool {
  is_finite(m.to_matrix()) and plain.principal_axes(m.to_matrix()).values.is_finite()
}

spec fn has_finite_points(group: Group) -> Bool {
  (every point in group.from { point.is_finite() })
    and every point in group.to { point.is_finite() }
}

spec fn can_align(group: Group) -> Bool {
  has_finite_points(group)
    and not (alignment.alone(group) is :aligned(motion) and not motion.translation.is_finite())
}

// A rotation's determinant is 1, and a mirror image's is -1.
spec fn is_right_handed(m: Matrix) -> Bool {
  m.columns[0].cross(m.columns[1]).dot(m.columns[2]).is_near(1.0, 1e-5)
}

// Breaks batches of three-by-three matrices into rotations and stretches.
//
// Each call returns one result for each item, in order, and a result doesn't depend on what else is
// in the batch.

pub module

must only panic explicitly

import ./core/alignment
import ./core/lanes
import ./core/matrix
import ./core/moments
import ./core/problem
import ./core/svd
import ./core/symmetric

// A point or a direction. It's std's `Vec3<F32>`, which `vectors.vec3(x, y, z)` makes.
pub type Vector = matrix.Vector
pub type Matrix = matrix.Matrix
pub type Decomposition = svd.Decomposition
pub type Symmetric = symmetric.Symmetric
pub type PrincipalAxes = symmetric.PrincipalAxes
pub type Group = moments.Group
pub type Alignment = alignment.Alignment
pub type Motion = alignment.Motion
pub type Problem = problem.Problem

// A singular value counts toward the rank if it's more than this share of the largest.
pub const rank_tolerance: F32 = lanes.rank_tolerance

// Breaks each matrix into a rotation, a stretch along the axes, and another rotation.
pub fn decompose(matrices: [Matrix]) -> List<Decomposition> fails Problem {
  claim if succeeds { result.size == matrices.size }
  tested claim if succeeds {
    result.all(found => is_right_handed(found.u) and is_right_handed(found.v))
  }

  svd.decompose(matrices)
}

// Returns the rotation that's nearest to each matrix, by the sum of the squared differences of
// their entries. It's never a mirror image, even if the matrix is. Where several are equally near,
// as for a matrix of rank 0 or 1, it's one of them.
pub fn nearest_rotations(matrices: [Matrix]) -> List<Matrix> fails Problem {
  claim if succeeds { result.size == matrices.size }
  tested claim if succeeds { result.all(rotation => is_right_handed(rotation)) }

  svd.nearest_rotations(matrices)
}

// Returns the eigenvectors and eigenvalues of each symmetric matrix, such as a covariance, an
// inertia tensor or a stress. Unlike singular values, these keep their signs.
pub fn principal_axes(matrices: [Symmetric]) -> List<PrincipalAxes> fails Problem {
  claim if succeeds { result.size == matrices.size }
  tested claim if succeeds { result.all(found => is_right_handed(found.axes)) }

  symmetric.principal_axes(matrices)
}

// Finds, for each group, the rotation and translation that bring its `from` points nearest to its
// `to` points, by the sum of their squared distances. If no single motion is best, it says why.
pub fn align(groups: [Group]) -> List<Alignment> fails Problem {
  claim if succeeds { result.size == groups.size }
  tested claim if succeeds {
    every i, found in result {
      if found is :aligned(motion) {
        is_right_handed(motion.rotation) and groups[i].from.size >= 3
      }
    }
  }

  alignment.align(groups)
}

// A rotation's determinant is 1, and a mirror image's is -1.
spec fn is_right_handed(m: Matrix) -> Bool {
  m.columns[0].cross(m.columns[1]).dot(m.columns[2]).is_near(1.0, 1e-5)
}

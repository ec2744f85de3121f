// The package's calls on one item at a time.

import jacobi3 {
  Alignment, FitResult, Group, Matrix, MeasuredGroup, PrincipalAxes, Symmetric, Vector,
}

pub fn axes_of(m: Matrix) -> PrincipalAxes { jacobi3.principal_axes([Symmetric.part_of(m)])[0] }

pub fn align_one(from: [Vector], to: [Vector]) -> Alignment {
  jacobi3.align([Group { from, to }])[0]
}

pub fn fit_one(group: MeasuredGroup) -> FitResult { jacobi3.fit([group])[0] }

// An item's answer doesn't depend on its place in the batch, or on what else is there. These say so
// without naming the plain version. `identical` tells -0 from 0.

import ./core/promises
import ./jacobi3 { Group, Matrix, MeasuredGroup, Symmetric }

pub proof fn decompose_ignores_the_rest(a: [Matrix], i: Size, b: [Matrix], j: Size) {
  require i < a.size, j < b.size, identical(a[i], b[j])
  claim if jacobi3.decompose(a) returns x and jacobi3.decompose(b) returns y {
    identical(x[i], y[j])
  }
}

pub proof fn nearest_rotations_ignores_the_rest(a: [Matrix], i: Size, b: [Matrix], j: Size) {
  require i < a.size, j < b.size, identical(a[i], b[j])
  claim if jacobi3.nearest_rotations(a) returns x and jacobi3.nearest_rotations(b) returns y {
    identical(x[i], y[j])
  }
}

pub proof fn principal_axes_ignores_the_rest(a: [Symmetric], i: Size, b: [Symmetric], j: Size) {
  require i < a.size, j < b.size, identical(a[i], b[j])
  claim if jacobi3.principal_axes(a) returns x and jacobi3.principal_axes(b) returns y {
    identical(x[i], y[j])
  }
}

pub proof fn align_ignores_the_rest(a: [Group], i: Size, b: [Group], j: Size) {
  require i < a.size, j < b.size, identical(a[i], b[j])
  claim if jacobi3.align(a) returns x and jacobi3.align(b) returns y { identical(x[i], y[j]) }
}

pub proof fn fit_ignores_the_rest(a: [MeasuredGroup], i: Size, b: [MeasuredGroup], j: Size) {
  require i < a.size, j < b.size, identical(a[i], b[j])
  claim if jacobi3.fit(a) returns x and jacobi3.fit(b) returns y { identical(x[i], y[j]) }
}

// Nor does it depend on which call is made, if the group has no options and isn't refused.
pub proof fn fit_agrees_with_align(a: [MeasuredGroup], i: Size, b: [Group], j: Size) {
  require i < a.size, j < b.size, promises.has_no_options(a[i])
  require identical(b[j], Group { from: a[i].from, to: a[i].to })
  claim if jacobi3.fit(a) returns x and jacobi3.align(b) returns y { promises.agrees(x[i], y[j]) }
}

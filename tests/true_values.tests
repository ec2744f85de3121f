// Holds the matrix calls to the F64 reference, so that a slip which the plain versions share with
// the package is still caught.

import jacobi3 { Matrix, Symmetric }
import random
import vectors { vec3 }
import ./measure
import ./reference { Wide, widen }
import ./samples

fn is_close(found: jacobi3.Vector, wanted: Wide) -> Bool {
  (found.to_f64() - wanted).length()
    <= measure.tolerance * wanted.length() + 2.0 * measure.smallest_step
}

test "stretches and ranks are the true ones" (seed: Int) {
  matrices = samples.matrices(seed, 40)
  for i, found in jacobi3.decompose(matrices) {
    wanted = reference.stretches(widen(matrices[i]))
    expect is_close(found.stretches, wanted)
    expect reference.is_rank(found.rank, wanted)
  }
}

test "eigenvalues and ranks are the true ones" (seed: Int) {
  matrices = samples.symmetric_matrices(seed, 40)
  for i, found in jacobi3.principal_axes(matrices) {
    wanted = reference.eigenvalues(widen(matrices[i].to_matrix()))
    expect is_close(found.values, wanted)
    expect reference.is_rank(found.rank, wanted)
  }
}

// A matrix is diagonal but for one entry, which is this share of its size.
fn leaning(seed: Int, p: Int, q: Int, share: F32) -> Matrix {
  var rng = random.new(seed)
  scale = F32(1.0).ldexp(rng.between(-90, 120))
  var rows: [[F32; 3]; 3] = [[0.0; 3]; 3]
  for k in 0..3 { rows[k][k] = F32(0.5 + rng.float()) }
  (rows[p][p], rows[q][q]) = (max(rows[p][p], rows[q][q]), min(rows[p][p], rows[q][q]))
  rows[p][q] = share * vec3(rows[0][0], rows[1][1], rows[2][2]).length()
  samples.scaled(Matrix.from_rows(rows[0], rows[1], rows[2]), scale)
}

test "a matrix has settled just when its entries are within 2e-7 of its size" (seed: Int) {
  for (p, q) in [(0, 1), (0, 2), (1, 2), (1, 0), (2, 0), (2, 1)] {
    for (share, sweeps) in [(F32(1.9e-7), 0), (-1.9e-7, 0), (2.1e-7, 1), (-2.1e-7, 1)] {
      expect jacobi3.decompose([leaning(seed, p, q, share)])[0].sweeps == sweeps

      // Its symmetric part has half of the entry on each side.
      both_sides = Symmetric.part_of(leaning(seed, p, q, 2.0 * share))
      expect jacobi3.principal_axes([both_sides])[0].sweeps == sweeps
    }
  }
}

test "the sweeps stop only once the axes are at right angles, and soon" (seed: Int) {
  matrices = samples.matrices(seed, 100)
  for i, found in jacobi3.decompose(matrices) {
    ends = found.v.columns.map(axis => measure.apply(matrices[i], axis.to_f64()))
    for (p, q) in [(0, 1), (0, 2), (1, 2)] {
      expect ends[p].dot(ends[q]).abs() <= 1e-6 * measure.size(matrices[i]).powi(2)
    }

    expect found.sweeps <= 5
  }

  expect jacobi3.principal_axes(samples.symmetric_matrices(seed, 100))
    .all(found => found.sweeps <= 5)
}

test "a matrix is too large only if its true stretch is, and then it always is" (seed: Int) {
  var rng = random.new(seed)
  m = samples.any_rotation(edit rng).times(Matrix.diagonal(samples.any_stretches(edit rng)))
  huge = samples.scaled(samples.scaled(m, F32.max_value()), F32(0.9 + 0.3 * rng.float()))
  if huge.columns.any(column => not column.is_finite()) { return }

  most = F64(F32.max_value())
  stretch = reference.stretches(widen(huge)).x
  if stretch < most * (1.0 - 1e-6) { expect jacobi3.decompose([huge]) succeeds }
  if stretch > most * (1.0 + 1e-6) { expect jacobi3.decompose([huge]) fails :too_large(0) }

  part = Symmetric.part_of(huge)
  value = reference.eigenvalues(widen(part.to_matrix())).max_abs_component()
  if value < most * (1.0 - 1e-6) { expect jacobi3.principal_axes([part]) succeeds }
  if value > most * (1.0 + 1e-6) { expect jacobi3.principal_axes([part]) fails :too_large(0) }
}

import jacobi3 { Matrix, PrincipalAxes, Symmetric }
import vectors { vec3 }
import ./calls { axes_of }
import ./measure { bits }
import ./plain
import ./samples

fn check_batch(matrices: [Symmetric]) {
  results = jacobi3.principal_axes(matrices)
  expect results.size == matrices.size
  for i, found in results {
    m = matrices[i].to_matrix()
    expect measure.multiplies_back(m, found.axes, found.values, found.axes)
    expect measure.is_rotation(found.axes)
    expect measure.is_pointed(found.axes)
    expect found.values.x >= found.values.y >= found.values.z

    wanted = plain.principal_axes(m)
    expect (Int(found.rank), Int(found.sweeps)) == (wanted.rank, wanted.sweeps)
    expect bits([found.values]) == bits([wanted.stretches])
    expect bits(found.axes.columns) == bits(wanted.v.columns)
  }
}

test "hard matrices multiply back, and agree with the plain version" (seed: Int, count: u8) {
  check_batch(samples.symmetric_matrices(seed, count))
}

fn check_unless_refused(m: Symmetric) {
  if m.to_matrix().columns.any(column => not column.is_finite()) {
    expect jacobi3.principal_axes([m]) fails :not_finite(0)
  } else if not plain.principal_axes(m.to_matrix()).stretches.is_finite() {
    expect jacobi3.principal_axes([m]) fails :too_large(0)
  } else {
    check_batch([m])
  }
}

test "any entries are decomposed, or refused for a true reason" (m: Symmetric, seed: Int) {
  check_unless_refused(m)
  huge = samples.scaled(samples.matrices(seed, 1)[0], F32.max_value())
  check_unless_refused(Symmetric.part_of(huge))
}

test "every matrix of halves from -1 to 1 with a whole diagonal gets its exact rank" {
  matrices = samples.sign_matrices().map(m => Symmetric.part_of(m))
  check_batch(matrices)
  for i, found in jacobi3.principal_axes(matrices) {
    expect found.rank == measure.exact_rank(matrices[i].to_matrix())
  }
}

test "not even the sign of a zero depends on how long a neighbor is swept" {
  slow = Symmetric { xx: 1.0, yy: 5.0, zz: 10.0, xy: 3.0, xz: 5.0, yz: 7.0 }
  for m in samples.signed_zeros() { check_batch([slow, Symmetric.part_of(m)]) }
}

test "a pure shear has equal and opposite values, along the diagonals" {
  found = axes_of(Matrix.from_rows([0.0, 3.0, 0.0], [1.0, 0.0, 0.0], [0.0, 0.0, 0.0]))
  expect (found.values.to_f64() - vec3(2.0, 0.0, -2.0)).length() < 1e-6
  expect measure.column(found.axes, 0).cross(vec3(1.0, 1.0, 0.0)).length() < 1e-6
  expect found.rank == 2 and found.sweeps == 1
}

test "the first NaN or infinity is reported" {
  var matrices = samples.symmetric_matrices(3, 70)
  index = each(0, 32, 68)
  bad = each(F32.nan(), F32.infinity())
  if each(true, false) { matrices[index].xx = bad } else { matrices[index].xz = bad }
  matrices[69].yz = bad
  expect jacobi3.principal_axes(matrices) fails :not_finite(index)
}

test "a batch of several parts keeps its order, and reports its first fault" {
  var matrices = samples.symmetric_matrices(4, 1300)
  check_batch(matrices)
  index = each(511, 512, 800, 1298)
  most = F32.max_value()
  matrices[1299].xx = F32.nan()
  matrices[index] = Symmetric { xx: -most, yy: -most, zz: 0.0, xy: most, xz: 0.0, yz: 0.0 }
  expect jacobi3.principal_axes(matrices) fails :too_large(index)
}

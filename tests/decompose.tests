import jacobi3 { Decomposition, Matrix }
import vectors { vec3 }
import ./measure { bits }
import ./plain
import ./samples

fn decompose_one(m: Matrix) -> Decomposition { jacobi3.decompose([m])[0] }

fn check_batch(matrices: [Matrix]) {
  results = jacobi3.decompose(matrices)
  expect results.size == matrices.size
  for i, m in matrices {
    found = results[i]
    expect measure.multiplies_back(m, found.u, found.stretches, found.v)
    expect measure.is_rotation(found.u) and measure.is_rotation(found.v)
    expect measure.is_pointed(found.v)
    expect found.stretches.x >= found.stretches.y >= found.stretches.z.abs()

    wanted = plain.decompose(m)
    expect (Int(found.rank), Int(found.sweeps)) == (wanted.rank, wanted.sweeps)
    expect bits([found.singular_values()]) == bits([wanted.stretches.abs()])
    expect bits(found.v.columns) == bits(wanted.v.columns)
  }
}

test "hard matrices multiply back, and agree with the plain version" (seed: Int, count: u8) {
  check_batch(samples.matrices(seed, count))
}

fn check_unless_refused(m: Matrix) {
  if m.columns.any(column => not column.is_finite()) {
    expect jacobi3.decompose([m]) fails :not_finite(0)
  } else if not plain.decompose(m).stretches.is_finite() {
    expect jacobi3.decompose([m]) fails :too_large(0)
  } else {
    check_batch([m])
  }
}

test "any entries are decomposed, or refused for a true reason" (m: Matrix, seed: Int) {
  check_unless_refused(m)
  check_unless_refused(samples.scaled(samples.matrices(seed, 1)[0], F32.max_value()))
}

test "every matrix of -1, 0 and 1 gets its exact rank and handedness" {
  matrices = samples.sign_matrices()
  check_batch(matrices)
  for i, found in jacobi3.decompose(matrices) {
    expect found.rank == measure.exact_rank(matrices[i])
    if found.rank == 3 {
      expect (found.stretches.z < 0.0) == (measure.determinant(matrices[i]) < 0.0)
    }
  }
}

test "a result doesn't depend on its lane or its neighbors" {
  matrices = samples.matrices(7, each(0, 1, 15, 16, 17, 31, 32, 33, 64, 65, 256, 257))
  expect jacobi3.decompose(matrices) == matrices.map(m => decompose_one(m))
}

fn all_bits(found: Decomposition) -> List<u32> {
  bits(found.u.columns) + bits([found.stretches]) + bits(found.v.columns)
}

test "not even the sign of a zero depends on how long a neighbor is swept" {
  slow = Matrix.from_rows([1.0, 2.0, 3.0], [4.0, 5.0, 6.0], [7.0, 8.0, 10.0])
  for m in samples.signed_zeros() {
    expect all_bits(jacobi3.decompose([slow, m])[1]) == all_bits(decompose_one(m))
    beside = jacobi3.nearest_rotations([slow, m])[1]
    expect bits(beside.columns) == bits(jacobi3.nearest_rotations([m])[0].columns)
  }
}

test "a matrix is still swept when the blocks on both sides of it have settled" {
  var matrices = List.filled(80, Matrix.identity())
  for i in each([0], [40], [79], [20, 70]) {
    matrices[i] = Matrix.from_rows([1.0, 2.0, 3.0], [4.0, 5.0, 6.0], [7.0, 8.0, 10.0])
  }

  check_batch(matrices)
}

test "a diagonal matrix needs no sweeps, and its stretches are exact" {
  found = decompose_one(Matrix.diagonal(vec3(2.0, -7.0, 3.0)))
  expect found.stretches == vec3(7.0, 3.0, -2.0)
  expect found.singular_values() == vec3(7.0, 3.0, 2.0)
  expect found.v.columns[0] == vec3(0.0, 1.0, 0.0)
  expect found.rank == 3 and found.sweeps == 0
}

test "a shear stretches by the golden ratio, and takes one sweep" {
  found = decompose_one(Matrix.from_rows([1.0, 1.0, 0.0], [0.0, 1.0, 0.0], [0.0, 0.0, 1.0]))
  expect (found.stretches.to_f64() - vec3(1.618034, 1.0, 0.618034)).length() < 1e-6
  expect found.sweeps == 1
}

test "a matrix of rank 1 has one stretch, and still gets two true rotations" {
  found = decompose_one(Matrix.from_rows([2.0, 3.0, -6.0], [4.0, 6.0, -12.0], [4.0, 6.0, -12.0]))
  expect found.rank == 1
  expect (found.stretches.to_f64() - vec3(21.0, 0.0, 0.0)).length() < 1e-5
  expect (measure.column(found.v, 0) - vec3(-2.0, -3.0, 6.0) / 7.0).length() < 1e-6
  expect (measure.column(found.u, 0) - vec3(-1.0, -2.0, -2.0) / 3.0).length() < 1e-6
  expect measure.is_rotation(found.u) and measure.is_rotation(found.v)
}

test "the zero matrix has rank 0, and no turn" {
  found = decompose_one(Matrix.diagonal(vec3(0.0, 0.0, 0.0)))
  expect found.rank == 0 and found.u == Matrix.identity() and found.v == Matrix.identity()
}

test "the rank counts what's above the tolerance, at any scale" {
  scale = F32(1.0).ldexp(each(-100, 0, 127))
  edge = jacobi3.rank_tolerance
  expect decompose_one(Matrix.diagonal(vec3(1.0, edge * 1.01, edge) * scale)).rank == 2
}

test "the first NaN or infinity is reported" {
  var matrices = samples.matrices(3, 70)
  index = each(0, 31, 32, 68)
  bad = each(F32.nan(), F32.infinity(), -F32.infinity())
  matrices[index].columns[each(0..3)] = each(vec3(bad, 1.0, 0.0), vec3(0.0, 0.0, bad))
  matrices[69].columns[0].y = bad
  expect jacobi3.decompose(matrices) fails :not_finite(index)
}

test "a batch of several parts keeps its order, and reports its first fault" {
  var matrices = samples.matrices(4, 1300)
  check_batch(matrices)
  index = each(511, 512, 800, 1298)
  matrices[1299].columns[0].x = F32.nan()
  matrices[index].columns[0] = vec3(F32.max_value(), F32.max_value(), 0.0)
  expect jacobi3.decompose(matrices) fails :too_large(index)
  expect jacobi3.nearest_rotations(matrices) fails :not_finite(1299)
}

test "a matrix is too large only if its stretch is" {
  most = F32.max_value()
  largest = Matrix.diagonal(vec3(most, most, -most))
  expect decompose_one(largest).stretches == vec3(most, most, -most)

  beyond = Matrix.from_rows([most, most, 0.0], [0.0, 0.0, 0.0], [0.0, 0.0, 0.0])
  expect jacobi3.decompose([largest, beyond]) fails :too_large(1)
}

expect "{jacobi3.Problem.not_finite(4)}" == "item 4 has a number that isn't finite"
expect "{jacobi3.Problem.too_large(0)}" == "the answer for item 0 is too large for an F32"

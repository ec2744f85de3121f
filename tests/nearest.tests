import jacobi3 { Matrix }
import random
import vectors { vec3 }
import ./measure
import ./samples

fn nearest(m: Matrix) -> Matrix { jacobi3.nearest_rotations([m])[0] }

fn is_nearest(rotation: Matrix, m: Matrix) -> Bool {
  measure.is_nearest(rotation, m.columns.map(column => column.to_f64()))
}

test "the check refuses a rotation that's only a turning point" {
  m = Matrix.diagonal(vec3(3.0, 2.0, -1.0))
  expect is_nearest(Matrix.identity(), m)
  expect not is_nearest(Matrix.diagonal(vec3(1.0, -1.0, -1.0)), m)
}

fn check_batch(matrices: [Matrix]) {
  rotations = jacobi3.nearest_rotations(matrices)
  expect rotations == jacobi3.decompose(matrices).map(found => found.nearest_rotation())
  for i, m in matrices {
    expect measure.is_rotation(rotations[i])
    expect is_nearest(rotations[i], m)
  }
}

test "no rotation is nearer, and it's never a mirror image" (seed: Int, count: u8) {
  check_batch(samples.matrices(seed, count))
}

test "every matrix of -1, 0 and 1 gets a nearest rotation" { check_batch(samples.sign_matrices()) }

test "a turn is recovered from a shape that was flattened or turned inside out" (seed: Int) {
  var rng = random.new(seed)
  turn = samples.any_rotation(edit rng)
  m = turn.times(Matrix.diagonal(vec3(3.0, 2.0, each(1.0, 0.0, -1.0))))
  expect measure.distance(nearest(m), turn) < 1e-5
}

test "a pure stretch has no turn, even if it leaves only a line or a point" {
  expect nearest(Matrix.diagonal(vec3(each(0.0, 2.0), each(0.0, 5.0), each(0.0, 3.0))))
    == Matrix.identity()
}

test "a pure stretch of any size has no turn, though a 1 may be rounded down" (seed: Int) {
  var rng = random.new(seed)
  for _ in 0..20 {
    amounts = samples.any_stretches(edit rng).abs() * samples.any_magnitude(edit rng)
    [x, y, z] = nearest(Matrix.diagonal(amounts)).columns
    on = vec3(x.x, y.y, z.z)
    expect Matrix { columns: [x, y, z] } == Matrix.diagonal(on)
    expect (on - 1.0).max_abs_component() <= F32.epsilon()
  }
}

test "a matrix whose stretch is too large for an F32 still has a nearest rotation" {
  m = Matrix.from_rows([1.0, -1.0, 0.0], [1.0, 1.0, 0.0], [0.0, 0.0, 1.0])
  expect measure.distance(nearest(samples.scaled(m, F32.max_value())), nearest(m)) < 1e-6
}

test "a NaN is reported" {
  var matrices = samples.matrices(5, 40)
  matrices[35].columns[1].z = F32.nan()
  expect jacobi3.nearest_rotations(matrices) fails :not_finite(35)
}

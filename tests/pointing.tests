// Which way the first and last principal axes point.

import jacobi3 { Matrix, PrincipalAxes, Symmetric, Vector }
import vectors { vec3 }
import ./calls { axes_of }
import ./samples

const flat = Matrix.from_rows([5.0, -1.0, 0.0], [-1.0, 1.0, 2.0], [0.0, 2.0, 5.0])
const flat_first: Vector = vec3(-0.4082, 0.4082, 0.8165)
const flat_last: Vector = vec3(0.1826, 0.9129, -0.3651)

// The wanted numbers have four decimal places.
fn is_near(found: Vector, wanted: Vector) -> Bool { (found - wanted).length() < 1e-4 }

fn has_ends(axes: Matrix, first: Vector, last: Vector) -> Bool {
  is_near(axes.columns[0], first) and is_near(axes.columns[2], last)
}

test "a level patch's normal points up, whichever axis that is" {
  (long, wide, up) = each((0, 1, 2), (1, 0, 2), (0, 2, 1), (2, 0, 1), (1, 2, 0), (2, 1, 0))
  unit = Matrix.identity().columns
  found = axes_of(Matrix.diagonal(unit[long] * 4.0 + unit[wide]))
  expect has_ends(found.axes, unit[long], unit[up])
}

test "a flat shape's long direction and normal have their largest coordinates positive" {
  found = axes_of(flat)
  expect is_near(found.values, vec3(6.0, 5.0, 0.0)) and found.rank == 2
  expect has_ends(found.axes, flat_first, flat_last)
}

test "a negative value's axis is pointed like any other" {
  found = axes_of(Matrix.from_rows([4.0, -1.0, -2.0], [-1.0, 0.0, -4.0], [-2.0, -4.0, 4.0]))
  expect is_near(found.values, vec3(7.0, 4.0, -3.0))
  expect has_ends(found.axes, vec3(-0.4082, -0.4082, 0.8165), vec3(0.2673, 0.8018, 0.5345))
}

test "axes that already point the right way are left alone" {
  found = axes_of(Matrix.from_rows([130.0, 6.0, -30.0], [6.0, 93.0, -24.0], [-30.0, -24.0, 71.0]))
  expect is_near(found.values, vec3(147.0, 98.0, 49.0))
  expect has_ends(found.axes, vec3(F32(6.0), 2.0, -3.0) / 7.0, vec3(F32(2.0), 3.0, 6.0) / 7.0)
}

test "the earliest of equally large coordinates decides" {
  round = Symmetric { xx: 2.0, yy: 2.0, zz: 2.0, xy: 0.0, xz: 0.0, yz: 0.0 }
  r: F32 = 0.7071
  (m, first, last) = each(
    (Symmetric { ..round, xy: 1.0 }, vec3(r, r, 0.0), vec3(r, -r, 0.0)),
    (Symmetric { ..round, xz: 1.0 }, vec3(r, 0.0, r), vec3(r, 0.0, -r)),
    (Symmetric { ..round, yz: 1.0 }, vec3(0.0, r, r), vec3(0.0, r, -r)),
    (Symmetric { ..round, xy: -1.0 }, vec3(r, -r, 0.0), vec3(r, r, 0.0)),
  )

  found = jacobi3.principal_axes([m])[0]
  expect is_near(found.values, vec3(3.0, 2.0, 1.0))
  expect has_ends(found.axes, first, last)
}

test "a slowly turning axis flips when another coordinate becomes the largest" {
  before = Matrix.from_rows([2.01, -1.0, 0.0], [-1.0, 1.99, 0.0], [0.0, 0.0, 0.0])
  after = Matrix.from_rows([1.99, -1.0, 0.0], [-1.0, 2.01, 0.0], [0.0, 0.0, 0.0])
  expect has_ends(axes_of(before).axes, vec3(0.7106, -0.7036, 0.0), vec3(0.0, 0.0, 1.0))
  expect has_ends(axes_of(after).axes, vec3(-0.7036, 0.7106, 0.0), vec3(0.0, 0.0, 1.0))
}

test "a huge shape and a tiny one point the same way" {
  batch = [F32(1e30), 1e-30].map(size => Symmetric.part_of(samples.scaled(flat, size)))
  expect has_ends(jacobi3.principal_axes(batch)[each(0, 1)].axes, flat_first, flat_last)
}

test "a decomposition's axes are pointed before the matrix is applied" {
  turned = Matrix.from_rows([0.0, -2.0, 0.0], [3.0, 0.0, 0.0], [0.0, 0.0, 1.0])
  found = jacobi3.decompose([turned, Matrix.diagonal(Vector.zero())])
  expect found[0].stretches == vec3(3.0, 2.0, 1.0) and found[1].rank == 0
  expect has_ends(found[each(0, 1)].v, vec3(1.0, 0.0, 0.0), vec3(0.0, 0.0, 1.0))
}

test "a reversed axis takes the middle one and u with it, and a mirror keeps its negative stretch" {
  found = jacobi3.decompose([Matrix.diagonal(vec3(3.0, -1.0, 2.0))])[0]
  expect found.v == Matrix.from_rows([1.0, 0.0, 0.0], [0.0, 0.0, 1.0], [0.0, -1.0, 0.0])
  expect found.u == found.v and found.stretches == vec3(3.0, 2.0, -1.0)
}

// Shows each of the package's calls on a few small examples.

import jacobi3 { Alignment, Group, Limit, Matrix, MeasuredGroup, Symmetric, Vector }
import vectors { vec3 }

fn show(v: Vector) -> Text { "({v.x.to_fixed(3)}, {v.y.to_fixed(3)}, {v.z.to_fixed(3)})" }

// How far a rotation turns about its axis.
fn degrees(rotation: Matrix) -> Text {
  [x, y, z] = rotation.columns
  twice_sin = vec3(y.z - z.y, z.x - x.z, x.y - y.x).length()
  "{twice_sin.atan2(x.x + y.y + z.z - 1.0).to_degrees().to_fixed(1)} degrees"
}

// How three cells of a soft body have been deformed.
fn deformations() -> List<Text> {
  names = ["sheared", "crushed", "inside out"]
  cells = [
    Matrix.from_rows([1.0, 1.0, 0.0], [0.0, 1.0, 0.0], [0.0, 0.0, 1.0]),
    Matrix.from_rows([0.0, -2.0, 0.0], [1.5, 0.0, 0.0], [0.0, 0.0, 0.0]),
    Matrix.from_rows([1.0, 0.0, 0.0], [0.0, 1.2, 0.0], [0.0, 0.0, -0.5]),
  ]

  var lines = List<Text>()
  for i, found in jacobi3.decompose(cells) {
    turn = degrees(found.nearest_rotation())
    lines.push("{names[i]}: stretches {show(found.stretches)}, rank {found.rank}, turns {turn}")
  }

  lines
}

fn strongest_pull() -> Text {
  stress = Symmetric { xx: 2.0, yy: 2.0, zz: -4.0, xy: 1.0, xz: 0.0, yz: 0.0 }
  found = jacobi3.principal_axes([stress])[0]
  "stress: values {show(found.values)}, pulls most along {show(found.axes.columns[0])}"
}

fn describe(alignment: Alignment) -> Text {
  match alignment {
    :aligned(motion) => "turned {degrees(motion.rotation)}, moved {show(motion.translation)}"
    :collinear => "its markers are in a line, so it has no unique alignment"
    :ambiguous => "several motions fit it equally well"
  }
}

// Where two objects have gone, from three markers on each.
fn tracked_objects() -> List<Text> {
  before: List<Vector> = [
    vec3(0.0, 0.0, 0.0),
    vec3(2.0, 0.0, 0.0),
    vec3(0.0, 1.0, 0.0),
    vec3(0.0, 0.0, 0.0),
    vec3(1.0, 1.0, 1.0),
    vec3(3.0, 3.0, 3.0),
  ]

  after: List<Vector> = before.map(p => vec3(5.0 - p.y, 6.0 + p.x, 7.0 + p.z))
  found = jacobi3.align([
    Group { from: before[..3], to: after[..3] },
    Group { from: before[3..], to: after[3..] },
  ])

  ["tray: {describe(found[0])}", "wand: {describe(found[1])}"]
}

// Where a box has gone, though marker 1 wasn't seen and marker 4 was seen in the wrong place.
fn measured_box() -> Text {
  from: List<Vector> = List.filled_by(8, n => vec3(F32(n % 2), F32(n / 2 % 2), F32(n / 4)))
  var to: List<Vector> = from.map(p => vec3(5.0 - p.y, 6.0 + p.x, 7.0 + p.z))
  to[1].x = F32.nan()
  to[4].z += 0.5

  weights = to.map(point => if point.is_finite() { F32(1.0) } else { 0.0 })
  limit = Limit { distance: 0.01, most_dropped: 2 }
  match jacobi3.fit([MeasuredGroup { from, to, weights, limit }])[0] {
    :fitted(fit) =>
      "box: turned {degrees(fit.rotation)}, dropped {fit.dropped}, error {fit.error.to_fixed(3)}"
    :collinear | :ambiguous => "box: it has no unique fit"
    :no_fit => "box: too many of its markers are astray"
    :refused(why) => "box: {why}"
  }
}

fn report() -> Text {
  (deformations() + [strongest_pull()] + tracked_objects() + [measured_box()]).join("\n")
}

fn main() { Console.print(report()) }

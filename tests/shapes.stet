// The small shapes, and the turn, that the worked examples are made of.

import jacobi3 { Matrix, Vector }
import vectors { vec3 }

// Takes (x, y, z) to (-y, x, z).
pub const quarter_turn = Matrix.from_rows([0.0, -1.0, 0.0], [1.0, 0.0, 0.0], [0.0, 0.0, 1.0])

pub fn quarter_turned(points: [Vector]) -> List<Vector> { points.map(p => quarter_turn.apply(p)) }

// The corners of the cube from (0, 0, 0) to (1, 1, 1).
pub const cube: List<Vector> = List.filled_by(8, n => vec3(F32(n % 2), F32(n / 2 % 2), F32(n / 4)))

// The two ends of the x axis, and then of the y axis.
pub const cross: List<Vector> = [
  vec3(1.0, 0.0, 0.0),
  vec3(-1.0, 0.0, 0.0),
  vec3(0.0, 1.0, 0.0),
  vec3(0.0, -1.0, 0.0),
]

// The two ends of each axis.
pub fn star(extent: Vector) -> List<Vector> {
  Matrix.diagonal(extent).columns.flat_map(point => [point, -point])
}

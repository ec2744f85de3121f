// Times each call on batches of 10,000.

import jacobi3 { Group, Limit, Matrix, MeasuredGroup, Motion, Symmetric, Vector }
import random { Rng }
import vectors { vec3 }
import extra/timing

const batch_size = 10_000

fn any_vector(edit rng: Rng) -> Vector { vec3(rng.normal(), rng.normal(), rng.normal()).to_f32() }

fn any_matrix(edit rng: Rng) -> Matrix {
  Matrix { columns: [any_vector(edit rng), any_vector(edit rng), any_vector(edit rng)] }
}

fn main() {
  var rng = random.new(1), matrices = List<Matrix>()
  for _ in 0..batch_size { matrices.push(any_matrix(edit rng)) }
  tensors = matrices.map(m => Symmetric.part_of(m))

  var points = List<Vector>()
  for _ in 0..batch_size * 64 { points.push(any_vector(edit rng)) }
  moved = points.map(point => vec3(point.y, point.z, point.x) + vec3(F32(1.0), 2.0, 3.0))
  small = List.filled_by(batch_size, i => Group { from: points.chunk(i, 8), to: moved.chunk(i, 8) })
  large =
    List.filled_by(batch_size, i => Group { from: points.chunk(i, 64), to: moved.chunk(i, 64) })
  motion = Motion {
    rotation: jacobi3.nearest_rotations([any_matrix(edit rng)])[0],
    translation: any_vector(edit rng),
  }

  seen = moved.map(point => point + any_vector(edit rng) * 0.01)
  var strayed = copy seen
  for i in 0..batch_size { strayed[8 * i + rng.below(8)].x += 1.0 }
  weights = points.map(_ => F32(0.5 + rng.float()))
  measured = List.filled_by(batch_size, i => MeasuredGroup {
    from: points.chunk(i, 8),
    to: seen.chunk(i, 8),
  })

  measured_large = List.filled_by(batch_size, i => MeasuredGroup {
    from: points.chunk(i, 64),
    to: seen.chunk(i, 64),
  })

  limit = Limit { distance: 0.1, most_dropped: 2 }
  with_options = List.filled_by(batch_size, i => MeasuredGroup {
    ..measured[i],
    weights: weights.chunk(i, 8),
    has_scaling: true,
    limit,
  })

  with_strays =
    List.filled_by(batch_size, i => MeasuredGroup { ..with_options[i], to: strayed.chunk(i, 8) })

  sizes = timing.inputs_with_size([batch_size], "item", size => size)
  report = timing.run((edit bench) => {
    bench.time("decompose", sizes, size => jacobi3.decompose(matrices[..size]))
    bench.time("nearest_rotations", sizes, size => jacobi3.nearest_rotations(matrices[..size]))
    bench.time("principal_axes", sizes, size => jacobi3.principal_axes(tensors[..size]))
    bench.time("align, 8 points", sizes, size => jacobi3.align(small[..size]))
    bench.time("align, 64 points", sizes, size => jacobi3.align(large[..size]))
    bench.time("fit, 8 points", sizes, size => jacobi3.fit(measured[..size]))
    bench.time("fit, 64 points", sizes, size => jacobi3.fit(measured_large[..size]))
    bench.time("fit, 8 with all options", sizes, size => jacobi3.fit(with_options[..size]))
    bench.time("fit, 8 with a stray", sizes, size => jacobi3.fit(with_strays[..size]))
    bench.time("Motion.apply", sizes, size => points[..size].map(point => motion.apply(point)))
  })

  Console.print(report.text())
}

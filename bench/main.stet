// Times each call on batches of 10,000.

import jacobi3 { Matrix, Symmetric, Vector }
import random { Rng }
import vectors { vec3 }
import extra/timing

const batch_size = 10_000

fn any_vector(edit rng: Rng) -> Vector { vec3(rng.normal(), rng.normal(), rng.normal()).to_f32() }

fn any_matrix(edit rng: Rng) -> Matrix {
  Matrix { columns: [any_vector(edit rng), any_vector(edit rng), any_vector(edit rng)] }
}

fn main() {
  var rng = random.new(1), matrices = List<Matrix>()
  for _ in 0..batch_size { matrices.push(any_matrix(edit rng)) }
  tensors = matrices.map(m => Symmetric.part_of(m))

  sizes = timing.inputs_with_size([batch_size], "item", size => size)
  report = timing.run((edit bench) => {
    bench.time("decompose", sizes, size => jacobi3.decompose(matrices[..size]))
    bench.time("nearest_rotations", sizes, size => jacobi3.nearest_rotations(matrices[..size]))
    bench.time("principal_axes", sizes, size => jacobi3.principal_axes(tensors[..size]))
  })

  Console.print(report.text())
}

// Makes numbers, vectors and matrices of the kinds that are hard to decompose, which plain random
// entries seldom are. sample_groups.stet makes groups of points from them.

import jacobi3 { Matrix, Symmetric, Vector }
import random { Rng }
import vectors { vec3 }

pub fn any_vector(edit rng: Rng) -> Vector {
  vec3(rng.normal(), rng.normal(), rng.normal()).to_f32()
}

pub fn any_rotation(edit rng: Rng) -> Matrix {
  x = any_vector(edit rng).to_f64().normalize_or_zero()
  y = x.cross(any_vector(edit rng).to_f64()).normalize_or_zero()
  Matrix { columns: [x.to_f32(), y.to_f32(), x.cross(y).to_f32()] }
}

// Favors stretches that are tied, nearly tied, negative, tiny or zero.
pub fn any_stretches(edit rng: Rng) -> Vector {
  vec3(any_stretch(edit rng), any_stretch(edit rng), any_stretch(edit rng))
}

fn any_stretch(edit rng: Rng) -> F32 {
  small = F64(10.0).pow(-9.0 * rng.float())
  amount = [0.0, 1.0, 1.0 + small, small, rng.float()][rng.below(5)]
  F32(if rng.chance(0.25) { -amount } else { amount })
}

pub fn scaled(m: Matrix, factor: F32) -> Matrix {
  Matrix { columns: [m.columns[0] * factor, m.columns[1] * factor, m.columns[2] * factor] }
}

// A power of two, from the smallest F32 up to nearly the largest.
pub fn any_magnitude(edit rng: Rng) -> F32 { F32(1.0).ldexp(rng.between(-149, 122)) }

pub fn power_of_ten(edit rng: Rng, low: F64, high: F64) -> F32 {
  F32(F64(10.0).pow(low + (high - low) * rng.float()))
}

fn with_entries(edit rng: Rng, entry: fn(edit Rng) -> F32) -> Matrix {
  var m = Matrix.identity()
  for edit column in m.columns {
    column = vec3(entry(edit rng), entry(edit rng), entry(edit rng))
  }

  m
}

pub fn any_matrix(edit rng: Rng) -> Matrix {
  kind = rng.below(5)
  if kind == 0 { return with_entries(edit rng, any_magnitude) }

  m = match kind {
    1 => with_entries(edit rng, (edit source) => F32(source.normal()))
    2 => with_entries(edit rng, any_stretch)
    else => {
      stretch = Matrix.diagonal(any_stretches(edit rng))
      any_rotation(edit rng).times(stretch).times(any_rotation(edit rng))
    }
  }

  if rng.chance(0.25) { scaled(m, any_magnitude(edit rng)) } else { m }
}

pub fn matrices(seed: Int, count: Size) -> List<Matrix> {
  var rng = random.new(seed), out = List<Matrix>()
  for _ in 0..count { out.push(any_matrix(edit rng)) }
  out
}

pub fn symmetric_matrices(seed: Int, count: Size) -> List<Symmetric> {
  var rng = random.new(seed), out = List<Symmetric>()
  for _ in 0..count {
    turn = any_rotation(edit rng)
    stretch = turn.times(Matrix.diagonal(any_stretches(edit rng))).times(turn.transposed())
    out.push(Symmetric.part_of(if rng.chance(0.5) { stretch } else { any_matrix(edit rng) }))
  }

  out
}

// All 19,683 matrices whose entries are -1, 0 or 1.
pub fn sign_matrices() -> List<Matrix> {
  columns = List.filled_by(27, n => vec3(F32(n % 3 - 1), F32(n / 3 % 3 - 1), F32(n / 9 - 1)))
  List.filled_by(27 * 27 * 27, n => {
    Matrix { columns: [columns[n % 27], columns[n / 27 % 27], columns[n / 729]] }
  })
}

// Matrices with each mix of 0 and -0 off the diagonal, or on it.
pub fn signed_zeros() -> List<Matrix> {
  List.filled_by(64, n => n).flat_map(n => {
    z = List.filled_by(6, k => if (n >> k) % 2 == 0 { F32(0.0) } else { -0.0 })
    [
      Matrix.from_rows([2.0, z[0], z[1]], [z[2], -3.0, z[3]], [z[4], z[5], 1.0]),
      Matrix.from_rows([z[0], 2.0, z[1]], [-1.0, z[2], z[3]], [z[4], z[4], z[5]]),
    ]
  })
}

// Three-by-three matrices, with the few operations that it takes to use their factors.

import vectors { Axis, Vec3, vec3 }

pub type Vector = Vec3<F32>

// Acts on column vectors, so `columns[0]` is where it sends the x axis.
pub data Matrix { columns: [Vector; 3] }

// Takes the entries as they're written on paper.
pub fn Matrix.from_rows(top: [F32; 3], middle: [F32; 3], bottom: [F32; 3]) -> Matrix {
  Matrix {
    columns: [
      vec3(top[0], middle[0], bottom[0]),
      vec3(top[1], middle[1], bottom[1]),
      vec3(top[2], middle[2], bottom[2]),
    ],
  }
}

pub fn Matrix.diagonal(entries: Vector) -> Matrix {
  Matrix.from_rows([entries.x, 0.0, 0.0], [0.0, entries.y, 0.0], [0.0, 0.0, entries.z])
}

pub fn Matrix.identity() -> Matrix { Matrix.diagonal(vec3(1.0, 1.0, 1.0)) }

pub inline fn Matrix.apply(self, v: Vector) -> Vector {
  @columns[0] * v.x + @columns[1] * v.y + @columns[2] * v.z
}

// Returns the product, which applies `other` first.
pub inline fn Matrix.times(self, other: Matrix) -> Matrix {
  [x, y, z] = other.columns
  Matrix { columns: [@apply(x), @apply(y), @apply(z)] }
}

// For a rotation, this is also its inverse.
pub inline fn Matrix.transposed(self) -> Matrix {
  [a, b, c] = @columns
  Matrix { columns: [vec3(a.x, b.x, c.x), vec3(a.y, b.y, c.y), vec3(a.z, b.z, c.z)] }
}

// The plane of axes p and q. A turn in it is about axis r.
pub data Plane { p: Axis, q: Axis, r: Axis } where p < q, p + q + r == 3

pub const xy = Plane { p: 0, q: 1, r: 2 }
pub const xz = Plane { p: 0, q: 2, r: 1 }
pub const yz = Plane { p: 1, q: 2, r: 0 }

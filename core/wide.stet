// Vectors and matrices of F64s, for the steps that F32s would round too coarsely.

import vectors { Vec3, vec3 }
import ./matrix { Matrix }

pub type Wide = Vec3<F64>

// Like a Matrix, it acts on column vectors.
pub data WideMatrix { columns: [Wide; 3] }

pub inline fn WideMatrix.zero() -> WideMatrix { WideMatrix { columns: [Wide.zero(); 3] } }

pub inline fn widen(m: Matrix) -> WideMatrix {
  [x, y, z] = m.columns
  WideMatrix { columns: [x.to_f64(), y.to_f64(), z.to_f64()] }
}

pub inline fn WideMatrix.rounded(self) -> Matrix {
  [x, y, z] = @columns
  Matrix { columns: [x.to_f32(), y.to_f32(), z.to_f32()] }
}

pub inline fn WideMatrix.apply(self, v: Wide) -> Wide {
  @columns[0] * v.x + @columns[1] * v.y + @columns[2] * v.z
}

// Returns the product, which applies `other` first.
pub inline fn WideMatrix.times(self, other: WideMatrix) -> WideMatrix {
  [x, y, z] = other.columns
  WideMatrix { columns: [@apply(x), @apply(y), @apply(z)] }
}

pub inline fn WideMatrix.transposed(self) -> WideMatrix {
  [a, b, c] = @columns
  WideMatrix { columns: [vec3(a.x, b.x, c.x), vec3(a.y, b.y, c.y), vec3(a.z, b.z, c.z)] }
}

// Scales it so that the squares of its entries add up to 1.
pub inline fn WideMatrix.normalized(self) -> WideMatrix {
  [x, y, z] = @columns
  scale = 1.0 / (x.length_squared() + y.length_squared() + z.length_squared()).sqrt()
  WideMatrix { columns: [x * scale, y * scale, z * scale] }
}

// The sum of the products of two matrices' entries. The best rotation agrees most with the
// covariance.
pub inline fn WideMatrix.agreement(self, other: WideMatrix) -> F64 {
  [x, y, z] = other.columns
  @columns[0].dot(x) + @columns[1].dot(y) + @columns[2].dot(z)
}

// The rotation whose first column is along `first`, and whose second is nearest to `second`.
pub inline fn WideMatrix.frame(first: Wide, second: Wide) -> WideMatrix {
  x = unit(first)
  z = unit(x.cross(second))
  WideMatrix { columns: [x, z.cross(x), z] }
}

inline fn unit(v: Wide) -> Wide { v * (1.0 / v.length_squared().sqrt()) }

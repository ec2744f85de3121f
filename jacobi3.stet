// Breaks batches of three-by-three matrices into rotations and stretches.

pub module

import ./core/matrix

// A point or a direction. It's std's `Vec3<F32>`, which `vectors.vec3(x, y, z)` makes.
pub type Vector = matrix.Vector
pub type Matrix = matrix.Matrix

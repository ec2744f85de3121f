// The plain version of a group's sums, which moments.stet is proved to match bit for bit. It takes
// one match at a time, and each sum by its name. It's never built.

import vectors { Vec3, vec3 }
import ./matrix { Vector }

type Wide = Vec3<F64>

// A longer group is summed in halves.
const longest_run = 256

// The mean of the points, or 0 if there are none.
pub spec fn center(points: [Vector]) -> Wide {
  count = F64(points.size)
  total(points, points.size) * if count > 0.0 { 1.0 / count } else { 0.0 }
}

// The sum of the first points.
pub spec fn total(points: [Vector], count: Int) -> Wide {
  decreases count

  if not 0 < count <= points.size { return vec3(0.0, 0.0, 0.0) }
  total(points, count - 1) + points[count - 1].to_f64()
}

// The sums of one side's products xx, yy and zz, and xy, yz and zx.
pub spec data Scatter { on: Wide, off: Wide }

// The covariance has the columns of the sum of `to[i] * transposed(from[i])`.
pub spec data ProductSums { from: Scatter, to: Scatter, covariance: [Wide; 3] }

// The sums of products, with each side measured from the point that's given.
pub spec fn product_sums(from: [Vector], to: [Vector], start: Wide, end: Wide) -> ProductSums {
  require from.size == to.size
  decreases from.size

  if from.size <= longest_run { return run(from, to, start, end, from.size) }

  half = from.size / 2
  joined(
    product_sums(from[..half], to[..half], start, end),
    product_sums(from[half..], to[half..], start, end),
  )
}

// The same for the first matches, in one run.
pub spec fn run(from: [Vector], to: [Vector], start: Wide, end: Wide, count: Int) -> ProductSums {
  decreases count

  if not 0 < count <= min(from.size, to.size) {
    zero = vec3(0.0, 0.0, 0.0)
    flat = Scatter { on: zero, off: zero }
    return ProductSums { from: flat, to: flat, covariance: [zero, zero, zero] }
  }

  before = run(from, to, start, end, count - 1)
  with_match(before, from[count - 1].to_f64() - start, to[count - 1].to_f64() - end)
}

pub spec fn with_match(sums: ProductSums, a: Wide, b: Wide) -> ProductSums {
  ProductSums {
    from: with_point(sums.from, a),
    to: with_point(sums.to, b),
    covariance: [
      plus_product(sums.covariance[0], b, vec3(a.x, a.x, a.x)),
      plus_product(sums.covariance[1], b, vec3(a.y, a.y, a.y)),
      plus_product(sums.covariance[2], b, vec3(a.z, a.z, a.z)),
    ],
  }
}

spec fn with_point(sums: Scatter, v: Wide) -> Scatter {
  Scatter { on: plus_product(sums.on, v, v), off: plus_product(sums.off, v, vec3(v.y, v.z, v.x)) }
}

spec fn plus_product(sum: Wide, a: Wide, b: Wide) -> Wide {
  vec3(a.x.mul_add(b.x, sum.x), a.y.mul_add(b.y, sum.y), a.z.mul_add(b.z, sum.z))
}

pub spec fn joined(a: ProductSums, b: ProductSums) -> ProductSums {
  ProductSums {
    from: Scatter { on: a.from.on + b.from.on, off: a.from.off + b.from.off },
    to: Scatter { on: a.to.on + b.to.on, off: a.to.off + b.to.off },
    covariance: [
      a.covariance[0] + b.covariance[0],
      a.covariance[1] + b.covariance[1],
      a.covariance[2] + b.covariance[2],
    ],
  }
}

// Holds the moments of a block of groups, so that `align` can work on all of them at once.
//
// Groups are summed one at a time into `PackedMomentsByGroup`. That's transposed into
// `PackedMomentsByLane`, and then all the lanes are unpacked together into `MomentsByLane`.

import vectors { vec3 }
import ./lanes { Lane, width }
import ./moments { Cloud, Moments, PackedMoments, Pair, Products, nothing }
import ./wide { Wide, WideMatrix }

// Laid out so that each group's vectors are stored whole.
pub type PackedMomentsByGroup {
  total_weights: [F64; width] = [0.0; width],
  centers: [Pair; width] = [nothing; width],
  squares: [Pair; width] = [nothing; width],
  near: [Pair; width] = [nothing; width],
  far: [Pair; width] = [nothing; width],
}

pub inline fn PackedMomentsByGroup.zero() -> PackedMomentsByGroup { PackedMomentsByGroup {} }

pub spec fn PackedMomentsByGroup.at(self, lane: Lane) -> PackedMoments {
  products = Products { squares: @squares[lane], near: @near[lane], far: @far[lane] }
  PackedMoments { total_weight: @total_weights[lane], centers: @centers[lane], products }
}

pub inline fn PackedMomentsByGroup.set(edit self, lane: Lane, packed: PackedMoments) {
  claim identical(@at(lane), packed)
  claim every other in 0..width { other == lane or identical(@at(other), (old self).at(other)) }

  @total_weights[lane] = packed.total_weight
  @centers[lane] = packed.centers
  @squares[lane] = packed.products.squares
  @near[lane] = packed.products.near
  @far[lane] = packed.products.far
}

// Laid out so that a vector holds the same number for every group.
pub type PackedMomentsByLane {
  total_weights: [F64; width],
  centers: Pairs,
  squares: Pairs,
  near: Pairs,
  far: Pairs,
}

pub inline fn PackedMomentsByGroup.by_lane(self) -> PackedMomentsByLane {
  claim every lane in 0..width { identical(result.get(lane), @at(lane)) }

  PackedMomentsByLane {
    total_weights: @total_weights,
    centers: transposed(@centers),
    squares: transposed(@squares),
    near: transposed(@near),
    far: transposed(@far),
  }
}

pub inline fn PackedMomentsByLane.get(self, lane: Lane) -> PackedMoments {
  products = Products {
    squares: pair_in(@squares, lane),
    near: pair_in(@near, lane),
    far: pair_in(@far, lane),
  }

  PackedMoments { total_weight: @total_weights[lane], centers: pair_in(@centers, lane), products }
}

// A pair for each group, with one group in each lane.
type Pairs = [[F64; width]; 8]

inline fn transposed(pairs: [Pair; width]) -> Pairs {
  claim every lane in 0..width { identical(pair_in(result, lane), pairs[lane]) }

  var out: Pairs = [[0.0; width]; 8]
  for k in 0..8 {
    invariant every j in 0..k {
      every lane in 0..width { identical(out[j][lane], pairs[lane][j]) }
    }

    for lane in 0..width { out[k][lane] = pairs[lane][k] }
  }

  out
}

inline fn pair_in(rows: Pairs, lane: Lane) -> Pair {
  [
    rows[0][lane],
    rows[1][lane],
    rows[2][lane],
    rows[3][lane],
    rows[4][lane],
    rows[5][lane],
    rows[6][lane],
    rows[7][lane],
  ]
}

// What's kept of each lane's group while its covariance is factored.
pub type MomentsByLane {
  // Nine vectors: the covariance's columns, and three for each cloud.
  vectors: [F64; 27 * width] = [0.0; 27 * width],
  from_reach: [F64; width] = [0.0; width],
  to_reach: [F64; width] = [0.0; width],
}

pub inline fn MomentsByLane.zero() -> MomentsByLane { MomentsByLane {} }

inline fn MomentsByLane.vector(self, n: Int, lane: Lane) -> Wide {
  at = 3 * n * width + lane
  vec3(@vectors[at], @vectors[at + width], @vectors[at + 2 * width])
}

inline fn MomentsByLane.set_vector(edit self, n: Int, lane: Lane, v: Wide) {
  at = 3 * n * width + lane
  @vectors[at] = v.x
  @vectors[at + width] = v.y
  @vectors[at + 2 * width] = v.z
}

inline fn MomentsByLane.cloud(self, n: Int, lane: Lane, reach: F64) -> Cloud {
  Cloud { center: @vector(n, lane), reach, on: @vector(n + 1, lane), off: @vector(n + 2, lane) }
}

inline fn MomentsByLane.set_cloud(edit self, n: Int, lane: Lane, cloud: Cloud) {
  @set_vector(n, lane, cloud.center)
  @set_vector(n + 1, lane, cloud.on)
  @set_vector(n + 2, lane, cloud.off)
}

pub inline fn MomentsByLane.get(self, lane: Lane) -> Moments {
  Moments {
    covariance: WideMatrix { columns: [@vector(0, lane), @vector(1, lane), @vector(2, lane)] },
    from: @cloud(3, lane, @from_reach[lane]),
    to: @cloud(6, lane, @to_reach[lane]),
  }
}

pub inline fn MomentsByLane.set(edit self, lane: Lane, moments: Moments) {
  claim identical(@get(lane), moments)
  claim every other in 0..width {
    other == lane or identical(@get(other), (old self).get(other))
  }

  @set_vector(0, lane, moments.covariance.columns[0])
  @set_vector(1, lane, moments.covariance.columns[1])
  @set_vector(2, lane, moments.covariance.columns[2])
  @set_cloud(3, lane, moments.from)
  @set_cloud(6, lane, moments.to)
  (@from_reach[lane], @to_reach[lane]) = (moments.from.reach, moments.to.reach)
}

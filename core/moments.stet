// Sums a group of matched points down to the few numbers that decide its alignment. The sums are
// F64s, which hold any product of F32s without overflow, and keep a thin shape's width from being
// lost beside its length.

import vectors { Vec3, vec3 }
import ./matrix { Vector }

pub type Wide = Vec3<F64>

// `from[i]` is matched with `to[i]`. The points are borrowed, so they can be slices of long lists.
pub data Group { from: [Vector], to: [Vector] } where from.size == to.size

// The shape of one side of a group. Its lengths are roots of sums of squares over all its points.
pub data Cloud {
  center: Wide,
  // The distance from the origin, which sets how much the coordinates have been rounded.
  reach: F64,
  // The distance from the line that fits best. It's exact in the limit of a thin cloud, and never
  // too low by more than a factor of the root of 2.
  width: F64,
}

pub data Moments {
  from: Cloud,
  to: Cloud,
  // The columns of the sum of `to[i] * transposed(from[i])`, with each measured from its center.
  covariance: [Wide; 3],
}

// A match as one vector: the x, y and z of `from` and then of `to`, each followed by a spare lane.
type Pair = [F64; 8]
const to_lane = 4

// Item [i][j] is the sum of lane i times lane j, over matches that are measured from their centers.
type Products = [Pair; 7]

pub inline fn Moments.of(group: Group) -> Moments {
  count = F64(group.from.size)
  var centers: Pair = [0.0; 8]
  for i in 0..group.from.size {
    pair = pair_at(group, i)
    for lane in 0..8 { centers[lane] += pair[lane] }
  }

  share = if count > 0.0 { 1.0 / count } else { 0.0 }
  for lane in 0..8 { centers[lane] *= share }
  sums = if group.from.size <= longest_run {
    sum_run(group, centers)
  } else {
    sum_halves(group, centers)
  }

  Moments {
    from: cloud(sums, centers, count, 0),
    to: cloud(sums, centers, count, to_lane),
    covariance: [side(sums[0], to_lane), side(sums[1], to_lane), side(sums[2], to_lane)],
  }
}

// Finite F32s can't overflow these sums, so this is whether every coordinate was finite.
pub fn Moments.is_finite(self) -> Bool { (@from.reach + @to.reach).is_finite() }

inline fn pair_at(group: Group, i: Int) -> Pair {
  (from, to) = (group.from[i], group.to[i])
  narrow: [F32; 8] = [from.x, from.y, from.z, 0.0, to.x, to.y, to.z, 0.0]
  var pair: Pair = [0.0; 8]
  for lane in 0..8 { pair[lane] = F64(narrow[lane]) }
  pair
}

inline fn side(pair: Pair, first: Int) -> Wide {
  vec3(pair[first], pair[first + 1], pair[first + 2])
}

inline fn sum_run(group: Group, centers: Pair) -> Products {
  var sums: Products = [[0.0; 8]; 7]
  for i in 0..group.from.size {
    var pair = pair_at(group, i)
    for lane in 0..8 { pair[lane] -= centers[lane] }
    for row in 0..7 {
      if row != 3 {
        factor = pair[row]
        for lane in 0..8 {
          sums[row][lane] = pair[lane].mul_add(factor, sums[row][lane])
        }
      }
    }
  }

  sums
}

// A longer group is summed in halves. In one long run, rounding would add up until a line of a
// million points seemed to have a width.
const longest_run = 256

// allow(deep-input): each level halves the group, so there are fewer than 50.
simd fn sum_halves(group: Group, centers: Pair) -> Products {
  claim terminates
  decreases group.from.size

  if group.from.size <= longest_run { return sum_run(group, centers) }

  half = group.from.size / 2

  var sums = sum_halves(Group { from: group.from[..half], to: group.to[..half] }, centers)
  rest = sum_halves(Group { from: group.from[half..], to: group.to[half..] }, centers)
  for row in 0..7 {
    for lane in 0..8 { sums[row][lane] += rest[row][lane] }
  }

  sums
}

// F32s are rounded no more finely below this than they are at it.
const finest = F64(F32.smallest_normal())

// Describes the side whose lanes start at `first`. If its scatter matrix has the eigenvalues
// a >= b >= c, its squared width is b + c. That's estimated as (ab + bc + ca) / (a + b + c), which
// needs no decomposition.
inline fn cloud(sums: Products, centers: Pair, count: F64, first: Int) -> Cloud {
  (x, y, z) = (side(sums[first], first), side(sums[first + 1], first), side(sums[first + 2], first))
  spread = x.x + y.y + z.z
  minors = x.cross(y).z + y.cross(z).x + z.cross(x).y
  center = side(centers, first)
  Cloud {
    center,
    reach: (spread + count * (center.length_squared() + finest * finest)).sqrt(),
    width: if minors > 0.0 { (minors / spread).sqrt() } else { 0.0 },
  }
}

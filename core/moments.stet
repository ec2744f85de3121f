// Sums a group of matched points down to the few numbers that decide its alignment. The sums are
// F64s, which hold any product of F32s without overflow, and keep a thin shape's width from being
// lost beside its length.

import vectors { Vec3, vec3 }
import ./lanes { Lane }
import ./matrix { Vector }

pub type Wide = Vec3<F64>

// `from[i]` is matched with `to[i]`. The points are borrowed, so they can be slices of long lists.
pub data Group { from: [Vector], to: [Vector] } where from.size == to.size

// The shape of one side of a group. Its lengths are roots of sums of squares over all its points.
pub data Cloud {
  center: Wide,
  // The distance from the origin, which sets how much the coordinates have been rounded.
  reach: F64,
  // The distance from the line that fits best. It's exact in the limit of a thin cloud, and never
  // too low by more than a factor of the root of 2.
  width: F64,
}

pub data Moments {
  from: Cloud,
  to: Cloud,
  // The columns of the sum of `to[i] * transposed(from[i])`, with each measured from its center.
  covariance: [Wide; 3],
}

// A match as one vector: the x, y and z of `from` and then of `to`, and then the two x's again.
type Pair = [F64; 8]
const nothing: Pair = [0.0; 8]

// Sums over matches that are measured from their centers. Six coordinates have 21 products, and
// these three vectors have them all.
data Products {
  // Each lane times itself.
  squares: Pair = nothing,
  // Each lane times the one that `near_lanes` names. Most of these are on the same side.
  near: Pair = nothing,
  // Each lane times the one that `far_lanes` names, which is on the other side.
  far: Pair = nothing,
}

const near_lanes = [1, 2, 0, 4, 5, 3, 4, 1]
const far_lanes = [3, 4, 5, 2, 2, 1, 5, 0]

// The sums for a block of groups.
pub type Sums {
  counts: [F64; lanes.width] = [0.0; lanes.width],
  centers: [Pair; lanes.width] = [nothing; lanes.width],
  squares: [Pair; lanes.width] = [nothing; lanes.width],
  near: [Pair; lanes.width] = [nothing; lanes.width],
  far: [Pair; lanes.width] = [nothing; lanes.width],
}

pub inline fn Sums.zero() -> Sums { Sums {} }

pub inline fn Sums.set(edit self, lane: Lane, group: Group) {
  count = F64(group.from.size)
  share = if count > 0.0 { 1.0 / count } else { 0.0 }
  var centers = nothing
  each_pair(group, (pair, is_new) => {
    for k in 0..8 {
      centers[k] += if is_new { pair[k] } else { 0.0 }
    }
  })

  for k in 0..8 { centers[k] *= share }
  @counts[lane] = count
  @centers[lane] = centers
  products = if group.from.size <= longest_run {
    sum_run(group, centers)
  } else {
    sum_halves(group, centers)
  }

  @squares[lane] = products.squares
  @near[lane] = products.near
  @far[lane] = products.far
}

// Visits each lane's moments.
pub inline fn Sums.each(self, visit: fn(Lane, Moments)) {
  (centers, squares) = (transposed(@centers), transposed(@squares))
  (near, far) = (transposed(@near), transposed(@far))
  for lane in 0..lanes.width {
    count = @counts[lane]
    visit(lane, Moments {
      from: cloud(count, side(centers, 0, lane), side(squares, 0, lane), side(near, 0, lane)),
      to: cloud(count, side(centers, 3, lane), side(squares, 3, lane), side(near, 3, lane)),
      covariance: [
        vec3(far[0][lane], near[6][lane], far[6][lane]),
        vec3(near[7][lane], far[1][lane], far[5][lane]),
        vec3(far[3][lane], far[4][lane], far[2][lane]),
      ],
    })
  }
}

// A pair for each group, with one group in each lane.
type Pairs = [[F64; lanes.width]; 8]

inline fn transposed(pairs: [Pair; lanes.width]) -> Pairs {
  var out: Pairs = [[0.0; lanes.width]; 8]
  for k in 0..8 {
    for lane in 0..lanes.width { out[k][lane] = pairs[lane][k] }
  }

  out
}

inline fn side(pairs: Pairs, first: Int, lane: Lane) -> Wide {
  vec3(pairs[first][lane], pairs[first + 1][lane], pairs[first + 2][lane])
}

// Points are fetched this far ahead. Past the end of a group, that finds the next ones, if they are
// slices of one list.
const ahead = 400

// Visits the matches in order. They're loaded two at a time, so the last but one may come twice.
// The second time, it isn't new, and mustn't be counted.
inline fn each_pair(group: Group, visit: fn(Pair, Bool)) {
  (from, to) = (group.from, group.to)
  if from.size < 3 {
    for i, a in from {
      b = to[i]
      visit([F64(a.x), F64(a.y), F64(a.z), F64(b.x), F64(b.y), F64(b.z), F64(a.x), F64(b.x)], true)
    }

    return
  }

  for i in 0..from.size - 2 by 2 {
    from.prefetch(i + ahead)
    to.prefetch(i + ahead)
    (a, b) = (eight(from[i..i + 3], 0), eight(to[i..i + 3], 0))
    visit(paired(a, b, 0), true)
    visit(paired(a, b, 3), true)
  }

  (a, b) = (eight(from[from.size - 3..], 1), eight(to[from.size - 3..], 1))
  visit(paired(a, b, 2), from.size % 2 == 0)
  visit(paired(a, b, 5), true)
}

// Returns eight coordinates in a row, from coordinate `first` of three points. It's one load.
inline fn eight(points: [Vector], first: Int) -> [F64; 8] {
  require points.size == 3, 0 <= first <= 1

  var wide = nothing
  for k in 0..8 {
    wide[k] = F64(points[(first + k) / 3].component((first + k) % 3))
  }

  wide
}

inline fn paired(from: [F64; 8], to: [F64; 8], x: Int) -> Pair {
  [from[x], from[x + 1], from[x + 2], to[x], to[x + 1], to[x + 2], from[x], to[x]]
}

inline fn sum_run(group: Group, centers: Pair) -> Products {
  var squares = nothing, near = nothing, far = nothing
  each_pair(group, (pair, is_new) => {
    var offset = nothing
    for k in 0..8 {
      offset[k] = if is_new { pair[k] - centers[k] } else { 0.0 }
    }

    for k in 0..8 {
      squares[k] = offset[k].mul_add(offset[k], squares[k])
      near[k] = offset[k].mul_add(offset[near_lanes[k]], near[k])
      far[k] = offset[k].mul_add(offset[far_lanes[k]], far[k])
    }
  })

  Products { squares, near, far }
}

// A longer group is summed in halves. In one long run, rounding would add up until a line of a
// million points seemed to have a width.
const longest_run = 256

// allow(deep-input): each level halves the group, so there are fewer than 50.
simd fn sum_halves(group: Group, centers: Pair) -> Products {
  claim terminates
  decreases group.from.size

  if group.from.size <= longest_run { return sum_run(group, centers) }

  half = group.from.size / 2

  var sums = sum_halves(Group { from: group.from[..half], to: group.to[..half] }, centers)
  rest = sum_halves(Group { from: group.from[half..], to: group.to[half..] }, centers)
  for k in 0..8 {
    sums.squares[k] += rest.squares[k]
    sums.near[k] += rest.near[k]
    sums.far[k] += rest.far[k]
  }

  sums
}

// F32s are rounded no more finely below this than they are at it.
const finest = F64(F32.smallest_normal())

// Describes a side from its scatter matrix, whose entries are xx, yy and zz, and xy, yz and zx. If
// that has the eigenvalues a >= b >= c, the squared width is b + c. That's estimated as
// (ab + bc + ca) / (a + b + c), which needs no decomposition.
inline fn cloud(count: F64, center: Wide, on: Wide, off: Wide) -> Cloud {
  spread = on.x + on.y + on.z
  pairs = on.times(vec3(on.y, on.z, on.x)) - off.times(off)
  minors = pairs.x + pairs.y + pairs.z
  Cloud {
    center,
    reach: (spread + count * (center.length_squared() + finest * finest)).sqrt(),
    width: if minors > 0.0 { (minors / spread).sqrt() } else { 0.0 },
  }
}

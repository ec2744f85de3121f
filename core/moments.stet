// Sums a group of matched points down to the few numbers that decide its alignment. The sums are
// F64s, which hold any product of F32s without overflow, and keep a thin shape's width from being
// lost beside its length.
//
// A `Group` is summed into `PackedMoments`, which are unpacked into `Moments`. Each is for one
// group, and moment_lanes.stet holds them for a block of groups.

import vectors { vec3 }
import ./matrix { Vector }
import ./plain_sums { ProductSums, Scatter }
import ./wide { Wide, WideMatrix }

// `from[i]` is matched with `to[i]`. The points are borrowed, so they can be slices of long lists.
pub data Group { from: [Vector], to: [Vector] } where from.size == to.size

// The shape of one side of a group. Its lengths are roots of sums of squares over all its points.
pub data Cloud {
  center: Wide,
  // The distance from the origin, which sets how much the coordinates have been rounded.
  reach: F64,
  // The scatter matrix's entries xx, yy and zz, and xy, yz and zx.
  on: Wide,
  off: Wide,
}

// The distance from the center.
pub inline fn Cloud.spread(self) -> F64 { @spread_squared().sqrt() }

pub inline fn Cloud.spread_squared(self) -> F64 { @on.x + @on.y + @on.z }

// Whether it's within this distance of the line that fits best. If the scatter matrix has the
// eigenvalues a >= b >= c, the squared distance is b + c. That's estimated as (ab + bc + ca) over
// (a + b + c), which needs no decomposition. The distance is then exact in the limit of a thin
// cloud, and never too low by more than a factor of the root of 2.
pub inline fn Cloud.is_thinner_than(self, width: F64) -> Bool {
  pairs = @on.times(vec3(@on.y, @on.z, @on.x)) - @off.times(@off)
  pairs.x + pairs.y + pairs.z <= width * width * (@on.x + @on.y + @on.z)
}

// The distance from a line through the center. The axis's length only has to be near 1.
pub inline fn Cloud.distance_from(self, axis: Wide) -> F64 {
  (x, y, z) = (axis.x, axis.y, axis.z)
  squares = @on.dot(vec3(y * y + z * z, z * z + x * x, x * x + y * y))
  square = squares - 2.0 * @off.dot(vec3(x * y, y * z, z * x))
  if square > 0.0 { square.sqrt() } else { 0.0 }
}

// All that one group's best motion depends on.
pub data Moments {
  from: Cloud,
  to: Cloud,
  // The sum of `to[i] * transposed(from[i])`, with each measured from its center.
  covariance: WideMatrix,
}

// The centers are finite just when all of the group's points are.
pub inline fn Moments.is_finite(self) -> Bool {
  is_finite_point(@from.center) & is_finite_point(@to.center)
}

// Unlike the vector's own method, this has no branches.
inline fn is_finite_point(v: Wide) -> Bool { v.x.is_finite() & v.y.is_finite() & v.z.is_finite() }

// A match as one vector: the x, y and z of `from` and then of `to`, and then the two x's again.
pub type Pair = [F64; 8]
pub const nothing: Pair = [0.0; 8]

// Sums over matches that are measured from their centers. Six coordinates have 21 products, and
// these three vectors have them all.
pub data Products {
  // Each lane times itself.
  squares: Pair = nothing,
  // Each lane times the one that `near_lanes` names. Most of these are on the same side.
  near: Pair = nothing,
  // Each lane times the one that `far_lanes` names, which is on the other side.
  far: Pair = nothing,
}

const near_lanes = [1, 2, 0, 4, 5, 3, 4, 1]
const far_lanes = [3, 4, 5, 2, 2, 1, 5, 0]

// One group's moments, in the vectors that they're summed in. Each match counts by its weight,
// which is 1 if the group has none.
pub data PackedMoments { total_weight: F64, centers: Pair, products: Products }

pub inline fn PackedMoments.of(group: Group) -> PackedMoments {
  claim result.total_weight == F64(group.from.size)
  claim result.unpacked().is_finite() == group.is_finite_before(group.from.size)
  claim is_plain(result.unpacked(), group)

  centers = find_centers(group)
  products = if group.from.size <= longest_run {
    sum_run(group, centers)
  } else {
    sum_halves(group, weights: none, centers)
  }

  PackedMoments { total_weight: F64(group.from.size), centers, products }
}

// A match whose weight is 0 isn't read. Weights of 1 give the same bits as `PackedMoments.of`.
//
// The two loops over the matches, here and in `sum_weighted_run`, are apart from those for a group
// with no weights. Those load two matches at a time and never branch, which `align`'s speed depends
// on, and their proofs count every match once. These have to skip a hidden one, as it may be a NaN.
//
// No weight has to be scaled, since even the square of a product of three F32s fits in an F64.
pub inline fn PackedMoments.weighted(group: Group, weights: [F32]) -> PackedMoments {
  require weights.size == group.from.size

  var total_weight = 0.0, sums = nothing
  for i, weight in weights {
    if weight == 0.0 { continue }
    pair = pair_at(group, i)
    total_weight += F64(weight)
    for k in 0..8 { sums[k] += F64(weight) * pair[k] }
  }

  centers = mean(sums, total_weight)
  products = if group.from.size <= longest_run {
    sum_weighted_run(group, weights, centers)
  } else {
    sum_halves(group, weights, centers)
  }

  PackedMoments { total_weight, centers, products }
}

// Whether the centers and the sums of products are the plain version's.
spec fn is_plain(found: Moments, group: Group) -> Bool {
  (start, end) = (plain_sums.center(group.from), plain_sums.center(group.to))
  identical((found.from.center, found.to.center), (start, end))
    and identical(found.product_sums(), plain_sums.product_sums(group.from, group.to, start, end))
}

spec fn Moments.product_sums(self) -> ProductSums {
  ProductSums {
    from: Scatter { on: @from.on, off: @from.off },
    to: Scatter { on: @to.on, off: @to.off },
    covariance: @covariance.columns,
  }
}

spec fn Products.by_name(self) -> ProductSums {
  PackedMoments { total_weight: 0.0, centers: nothing, products: self }.unpacked().product_sums()
}

// Whether a pair holds these two points, with its spare lanes filled in.
spec fn is_pair(pair: Pair, from: Wide, to: Wide) -> Bool {
  identical(pair, [from.x, from.y, from.z, to.x, to.y, to.z, from.x, to.x])
}

pub spec fn Group.is_finite_before(self, end: Int) -> Bool {
  every i in 0..min(end, @from.size) { @from[i].is_finite() and @to[i].is_finite() }
}

spec fn Group.has_match(self, i: Int, pair: Pair) -> Bool {
  0 <= i < @from.size and is_pair(pair, @from[i].to_f64(), @to[i].to_f64())
}

spec fn is_finite(pair: Pair) -> Bool {
  every k in 0..6 { pair[k].is_finite() }
}

// A sum of F32s never passes this, since adding one to it changes nothing.
spec fn is_bounded(sum: F64) -> Bool { not sum.is_finite() or sum.abs() <= 1e56 }

// What's known of the sums of a group's first matches.
spec fn are_sums(sums: Pair, group: Group, count: Int) -> Bool {
  opaque
  (every k in 0..6 { is_bounded(sums[k]) })
    and is_finite(sums) == group.is_finite_before(count)
    and is_pair(sums, plain_sums.total(group.from, count), plain_sums.total(group.to, count))
}

// The centers are finite just when all the points are.
inline fn find_centers(group: Group) -> Pair {
  claim is_finite(result) == group.is_finite_before(group.from.size)
  claim is_pair(result, plain_sums.center(group.from), plain_sums.center(group.to))

  var sums = nothing
  spec var seen = 0
  each_pair(group, (pair, is_new) => {
    // Each match is new once, and they come in order.
    invariant are_sums(sums, group, seen)

    spec before = sums
    sums = added(sums, pair, is_new)
    proof stay_sums(group, seen, before, pair, is_new)
    spec seen += Int(is_new)
  })

  mean(sums, F64(group.from.size))
}

inline fn added(sums: Pair, pair: Pair, is_new: Bool) -> Pair {
  claim every k in 0..8 {
    identical(result[k], if is_new { sums[k] + pair[k] } else { sums[k] })
  }

  var out = sums
  for k in 0..8 {
    out[k] = if is_new { out[k] + pair[k] } else { out[k] }
  }

  out
}

proof fn stay_sums(group: Group, count: Int, sums: Pair, pair: Pair, is_new: Bool) {
  require are_sums(sums, group, count), not is_new or group.has_match(count, pair)
  claim are_sums(added(sums, pair, is_new), group, count + Int(is_new))

  (a, b) = if is_new {
    (group.from[count], group.to[count])
  } else {
    (Vector.zero(), Vector.zero())
  }

  adding(sums[0], a.x)
  adding(sums[1], a.y)
  adding(sums[2], a.z)
  adding(sums[3], b.x)
  adding(sums[4], b.y)
  adding(sums[5], b.z)
  prove is_finite(added(sums, pair, is_new))
    == (is_finite(sums) and a.is_finite() and b.is_finite())
  prove group.is_finite_before(count + Int(is_new))
    == (group.is_finite_before(count) and a.is_finite() and b.is_finite())
}

proof fn adding(sum: F64, x: F32) {
  require is_bounded(sum)
  claim is_bounded(sum + F64(x))
  claim (sum + F64(x)).is_finite() == (sum.is_finite() and x.is_finite())

  if sum.is_finite() and x.is_finite() {
    prove F64(x).abs() <= 1e39
    prove (sum + F64(x)).abs() <= 1e56
  }
}

inline fn mean(sums: Pair, total_weight: F64) -> Pair {
  claim if total_weight == 0.0 or total_weight >= 1.0 {
    every k in 0..8 {
      not is_bounded(sums[k]) or result[k].is_finite() == sums[k].is_finite()
    }
  }

  share = if total_weight > 0.0 { 1.0 / total_weight } else { 0.0 }
  var out = sums
  for k in 0..8 { out[k] *= share }
  out
}

pub inline fn PackedMoments.unpacked(self) -> Moments {
  (squares, near, far) = (@products.squares, @products.near, @products.far)
  Moments {
    from: cloud(@total_weight, side(@centers, 0), side(squares, 0), side(near, 0)),
    to: cloud(@total_weight, side(@centers, 3), side(squares, 3), side(near, 3)),
    covariance: WideMatrix {
      columns: [
        vec3(far[0], near[6], far[6]),
        vec3(near[7], far[1], far[5]),
        vec3(far[3], far[4], far[2]),
      ],
    },
  }
}

inline fn side(pair: Pair, first: Int) -> Wide {
  vec3(pair[first], pair[first + 1], pair[first + 2])
}

// Points are fetched this far ahead. Past the end of a group, that finds the next ones, if they are
// slices of one list.
const ahead = 400

// Visits the matches in order. They're loaded two at a time, so the last but one may come twice.
// The second time, it isn't new, and mustn't be counted.
inline fn each_pair(group: Group, visit: fn(Pair, Bool)) {
  (from, to) = (group.from, group.to)
  if from.size < 3 {
    for i in 0..from.size { visit(pair_at(group, i), true) }
    return
  }

  for i in 0..from.size - 2 by 2 {
    from.prefetch(i + ahead)
    to.prefetch(i + ahead)
    (a, b) = (eight(from[i..i + 3], 0), eight(to[i..i + 3], 0))
    visit(paired(a, b, 0), true)
    visit(paired(a, b, 3), true)
  }

  (a, b) = (eight(from[from.size - 3..], 1), eight(to[from.size - 3..], 1))
  visit(paired(a, b, 2), from.size % 2 == 0)
  visit(paired(a, b, 5), true)
}

inline fn pair_at(group: Group, i: Size) -> Pair {
  require i < group.from.size

  (a, b) = (group.from[i].to_f64(), group.to[i].to_f64())
  [a.x, a.y, a.z, b.x, b.y, b.z, a.x, b.x]
}

// Returns eight coordinates in a row, from coordinate `first` of three points. It's one load.
inline fn eight(points: [Vector], first: Int) -> [F64; 8] {
  require points.size == 3, 0 <= first <= 1
  claim every k in 0..8 {
    identical(result[k], F64(points[(first + k) / 3].component((first + k) % 3)))
  }

  var wide = nothing
  for k in 0..8 {
    wide[k] = F64(points[(first + k) / 3].component((first + k) % 3))
  }

  wide
}

inline fn paired(from: [F64; 8], to: [F64; 8], x: Int) -> Pair {
  [from[x], from[x + 1], from[x + 2], to[x], to[x + 1], to[x + 2], from[x], to[x]]
}

// Whether these are the plain version's sums for all of a group.
spec fn is_whole_group(products: Products, group: Group, centers: Pair) -> Bool {
  identical(
    products.by_name(),
    plain_sums.product_sums(group.from, group.to, side(centers, 0), side(centers, 3)),
  )
}

// The same for its first matches, in one run.
spec fn is_run(products: Products, group: Group, centers: Pair, count: Int) -> Bool {
  opaque
  identical(
    products.by_name(),
    plain_sums.run(group.from, group.to, side(centers, 0), side(centers, 3), count),
  )
}

inline fn sum_run(group: Group, centers: Pair) -> Products {
  proved require group.from.size <= longest_run,
    is_pair(centers, side(centers, 0), side(centers, 3))
  claim is_whole_group(result, group, centers)

  var sums = Products {}
  spec var seen = 0
  each_pair(group, (pair, is_new) => {
    // The sums are the plain version's for the matches that have been new so far.
    invariant is_run(sums, group, centers, seen)

    spec before = sums
    sums = sums.with_match(pair, centers, is_new)
    proof stays_run(group, centers, seen, before, pair, is_new)
    spec seen += Int(is_new)
  })

  sums
}

inline fn sum_weighted_run(group: Group, weights: [F32], centers: Pair) -> Products {
  require weights.size == group.from.size

  var sums = Products {}
  for i, weight in weights {
    if weight != 0.0 {
      sums = sums.with_match(pair_at(group, i), centers, true, F64(weight))
    }
  }

  sums
}

inline fn Products.with_match(
  self,
  pair: Pair,
  centers: Pair,
  is_new: Bool,
  weight: F64? = none,
) -> Products {
  var offset = nothing
  for k in 0..8 { offset[k] = pair[k] - centers[k] }

  var squares = @squares, near = @near, far = @far
  for k in 0..8 {
    pull = if weight is some(given) { given * offset[k] } else { offset[k] }
    squares[k] = if is_new { pull.mul_add(offset[k], squares[k]) } else { squares[k] }
    near[k] = if is_new { pull.mul_add(offset[near_lanes[k]], near[k]) } else { near[k] }
    far[k] = if is_new { pull.mul_add(offset[far_lanes[k]], far[k]) } else { far[k] }
  }

  Products { squares, near, far }
}

proof fn stays_run(
  group: Group,
  centers: Pair,
  count: Int,
  sums: Products,
  pair: Pair,
  is_new: Bool,
) {
  require is_run(sums, group, centers, count), not is_new or group.has_match(count, pair)
  require is_pair(centers, side(centers, 0), side(centers, 3))
  claim is_run(sums.with_match(pair, centers, is_new), group, centers, count + Int(is_new))
}

// A longer group is summed in halves. In one long run, rounding would add up until a line of a
// million points seemed to have a width.
const longest_run = 256

// allow(deep-input): each level halves the group, so there are fewer than 50.
simd fn sum_halves(group: Group, weights: [F32]?, centers: Pair) -> Products {
  require if weights is some(given) { given.size == group.from.size }
  proved require weights is not none or is_pair(centers, side(centers, 0), side(centers, 3))
  claim if weights is none { is_whole_group(result, group, centers) }
  claim terminates
  decreases group.from.size

  if group.from.size <= longest_run {
    given = weights else return sum_run(group, centers)
    return sum_weighted_run(group, given, centers)
  }

  half = group.from.size / 2
  first = Group { from: group.from[..half], to: group.to[..half] }
  rest = Group { from: group.from[half..], to: group.to[half..] }
  sum_halves(first, weights.map(given => given[..half]), centers)
    .plus(sum_halves(rest, weights.map(given => given[half..]), centers))
}

inline fn Products.plus(self, rest: Products) -> Products {
  var sums = self
  for k in 0..8 {
    sums.squares[k] += rest.squares[k]
    sums.near[k] += rest.near[k]
    sums.far[k] += rest.far[k]
  }

  sums
}

// F32s are rounded no more finely below this than they are at it.
const finest = F64(F32.smallest_normal())

inline fn cloud(total_weight: F64, center: Wide, on: Wide, off: Wide) -> Cloud {
  reach = (on.x + on.y + on.z + total_weight * (center.length_squared() + finest * finest)).sqrt()
  Cloud { center, reach, on, off }
}

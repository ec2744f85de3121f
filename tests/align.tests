import jacobi3 { Alignment, Group, Matrix, Motion, Vector }
import random { Rng }
import vectors { vec3 }
import ./calls { align_one }
import ./measure
import ./plain_align
import ./reference { center }
import ./samples
import ./shapes { cross, cube, quarter_turn }

// Points that are spread by `extent` along three random axes, about `offset` from the origin.
fn cloud(edit rng: Rng, count: Size, extent: Vector, offset: F32) -> List<Vector> {
  corners: List<Vector> = [vec3(1.0, 0.0, 0.0), vec3(-1.0, 0.0, 0.0), vec3(0.0, 1.0, 1.0)]
  var points = copy corners.first_items(count)
  while points.size < count { points.push(samples.any_vector(edit rng)) }
  moved(points.map(point => point.times(extent)), any_motion(edit rng, offset))
}

fn any_motion(edit rng: Rng, offset: F32) -> Motion {
  translation = samples.any_vector(edit rng).normalize_or_zero() * offset
  Motion { rotation: samples.any_rotation(edit rng), translation }
}

fn moved(points: [Vector], motion: Motion) -> List<Vector> { points.map(p => motion.apply(p)) }

fn farthest(points: [Vector]) -> F64 {
  points.map(point => point.to_f64().length()).max() else panic("there are no points")
}

// A motion is the best just when it takes one center to the other, and its rotation is the nearest
// to the covariance.
fn check_is_best(motion: Motion, from: [Vector], to: [Vector]) {
  (start, end) = (center(from), center(to))
  expect measure.is_rotation(motion.rotation)
  expect measure.is_nearest(motion.rotation, reference.covariance(from, to))
  miss = measure.apply(motion.rotation, start) + motion.translation.to_f64() - end
  expect miss.length() <= 1e-7 * motion.translation.to_f64().length() + 1e-12 * farthest(from)
}

// Checks that each point of a rigid copy is reached, to within the rounding of the coordinates.
fn check_copy(from: [Vector], to: [Vector]) {
  :aligned(motion) = align_one(from, to) else panic("a rigid copy wasn't aligned")
  check_is_best(motion, from, to)
  allowed = measure.tolerance * max(farthest(from), farthest(to))
  for i, point in moved(from, motion) { expect (point - to[i]).to_f64().length() <= allowed }
}

const triangle: List<Vector> = [vec3(0.0, 0.0, 0.0), vec3(2.0, 0.0, 0.0), vec3(0.0, 1.0, 0.0)]

test "a triangle's quarter turn and shift are found" {
  to: List<Vector> = [vec3(5.0, 6.0, 7.0), vec3(5.0, 8.0, 7.0), vec3(4.0, 6.0, 7.0)]
  :aligned(motion) = align_one(triangle, to) else panic("not aligned")
  expect measure.distance(motion.rotation, quarter_turn) < 1e-6
  expect (motion.translation - to[0]).length() < 1e-6
}

test "a rigid copy is aligned, at any scale, flat or solid, near or far" (seed: Int, extra: u8) {
  var rng = random.new(seed)
  scale = F32(1.0).ldexp(rng.between(-100, 100))
  for offset in [F32(0.0), 1.0, 1e4] {
    extent: Vector = vec3(1.0, 1.0, F32(rng.below(2)))
    from = cloud(edit rng, 3 + Int(extra), extent * scale, offset * scale)
    check_copy(from, moved(from, any_motion(edit rng, offset * scale)))
  }
}

test "a thin rod is aligned, and so is its roll" (seed: Int, extra: u8) {
  var rng = random.new(seed)
  for width in [F32(1e-2), 1e-3, 1e-4, 1e-5] {
    from = cloud(edit rng, 3 + Int(extra), vec3(1.0, width, width), 0.0)
    check_copy(from, moved(from, any_motion(edit rng, 0.0)))
  }
}

test "noisy and mirrored copies get the best true rotation" (seed: Int, extra: u8) {
  var rng = random.new(seed)
  from = cloud(edit rng, 4 + Int(extra), vec3(3.0, 2.0, 1.0), 5.0)
  for hand in [F32(1.0), -1.0] {
    var to = moved(from, any_motion(edit rng, 5.0))
    for edit point in to { point = point * hand + samples.any_vector(edit rng) * 0.1 }
    :aligned(motion) = align_one(from, to) else panic("not aligned")
    check_is_best(motion, from, to)
  }
}

test "a line on either side has no unique alignment, however it was rounded" (
  seed: Int,
  count: u8,
) {
  var rng = random.new(seed)
  scale = F32(1.0).ldexp(rng.between(-100, 100))
  solid = cloud(edit rng, count, vec3(scale, scale, scale), 0.0)
  for offset in [F32(0.0), 1.0, 1e3, 1e6] {
    line = cloud(edit rng, count, vec3(scale, 0.0, 0.0), offset * scale)
    expect align_one(line, moved(line, any_motion(edit rng, offset * scale))) == :collinear
    expect align_one(line, solid) == :collinear
    expect align_one(solid, line) == :collinear
  }
}

test "fewer than three points, or one point repeated, lie along a line" {
  count = each(0..3)
  expect align_one(triangle[..count], triangle[..count]) == :collinear
  expect align_one(triangle, [triangle[count]; 3]) == :collinear
}

test "a line among the very smallest F32s is still a line" {
  line: List<Vector> = List.filled_by(9, i => (vec3(1.0, 0.37, 0.61) * (F64(i) * 1e-43)).to_f32())
  expect align_one(line, line) == :collinear
}

test "a million points on a line don't add up to a width" {
  set_time_limit(120s)
  step: Vector = each(vec3(0.1, 0.7, 0.3), vec3(0.9, 0.6, 1.3), vec3(1.7, -1.1, 0.0))
  stops = each([F32(1.0), 2.0, 4.0], [F32(-1.0), 0.0, 1.0], [F32(-1.0), 1.0, 1.0])
  line = List.filled_by(1_000_000, i => step * stops[i % 3])
  expect align_one(line, line) == :collinear
}

test "a group that's summed in halves is aligned" {
  var rng = random.new(1)
  from = cloud(edit rng, each(256, 257, 1031), vec3(1.0, 2.0, 3.0), 10.0)
  var to = moved(from, any_motion(edit rng, 10.0))
  for edit point in to { point += samples.any_vector(edit rng) }
  :aligned(motion) = align_one(from, to) else panic("not aligned")
  check_is_best(motion, from, to)
}

test "a square post and its mirror image are a tie" (seed: Int) {
  var rng = random.new(seed)
  for length in [F32(1.0), 3.0, 1e3] {
    post = cube.map(corner => Vector { ..corner, x: corner.x * length })
    for offset in [F32(0.0), 100.0] {
      from = moved(post.map(p => p - vec3(length / 2.0, 0.5, 0.5)), any_motion(edit rng, offset))
      mirrored = moved(from.map(point => -point), any_motion(edit rng, offset))
      expect align_one(from, mirrored) == :ambiguous
    }
  }
}

test "matches that agree only along one axis are a tie" {
  expect align_one(cross, [cross[0], cross[1], cross[2], cross[2]]) == :ambiguous
}

test "a result doesn't depend on the other groups" {
  var rng = random.new(2)
  from = cloud(edit rng, 310, vec3(1.0, 1.0, 1.0), 0.0)
  to = cloud(edit rng, 310, vec3(1.0, 1.0, 1.0), 0.0)
  groups = List.filled_by(each(0, 1, 128, 300), i => {
    Group { from: from[i..i + i % 7], to: to[i..i + i % 7] }
  })

  expect jacobi3.align(groups) == groups.map(group => align_one(group.from, group.to))
}

test "groups of every size and shape get the plain version's answers" (seed: Int) {
  var rng = random.new(seed), from = List<List<Vector>>(), to = List<List<Vector>>()
  for count in List.filled_by(20, n => n) + [rng.between(20, 256), rng.between(257, 600)] {
    scale = F32(1.0).ldexp(rng.between(-140, 100))
    offset = scale * F32(rng.below(3))
    points = cloud(edit rng, count, samples.any_stretches(edit rng) * scale, offset)
    noise = scale * samples.any_stretches(edit rng).x
    shaken = points.map(point => point + samples.any_vector(edit rng) * noise)
    to.push(moved(shaken, any_motion(edit rng, offset)))
    from.push(points)
  }

  groups = List.filled_by(from.size, i => Group { from: from[i], to: to[i] })
  expect jacobi3.align(groups) == groups.map(group => plain_align.align(group.from, group.to))
}

test "matches that don't agree along any axis are a tie" {
  (x, y) = (triangle[1], triangle[2])
  expect align_one([x, -x, y, -y, x, -x], [x, x, y, y, -x, -x]) == :ambiguous
}

test "a NaN or an infinity is found at any point of a short group" {
  count = each(1..=6)
  good = List.filled_by(count, i => triangle[i % 3])
  var bad = copy good
  value = each(F32.nan(), F32.infinity())
  bad[each(0..count)] = each(vec3(value, 0.0, 0.0), vec3(0.0, value, 0.0), vec3(0.0, 0.0, value))
  expect align_one(bad, good) fails :not_finite(0)
  expect align_one(good, bad) fails :not_finite(0)
}

test "any points get a finite motion, a reason or a true refusal" (
  matches: List<(Vector, Vector)>,
) {
  (from, to) = (matches.map(pair => pair.0), matches.map(pair => pair.1))
  is_finite = (from + to).all(point => point.is_finite())
  alignment = align_one(from, to) catch problem {
    expect problem == if is_finite { :too_large(0) } else { :not_finite(0) }

    // No shift is longer than the way from one center to the origin, and on to the other.
    expect not is_finite or center(from).length() + center(to).length() > 0.999 * F32.max_value()
    return
  }

  expect is_finite
  expect alignment == plain_align.align(from, to)
  if alignment is :aligned(motion) { check_is_best(motion, from, to) }
}

test "the first group with a NaN or an infinity is reported" {
  var bad = copy triangle
  bad[2].z = each(F32.nan(), F32.infinity())
  var groups = List.filled(200, Group { from: triangle, to: triangle })
  groups[150] = each(Group { from: bad, to: triangle }, Group { from: triangle, to: bad })
  groups[151] = Group { from: bad, to: bad }
  expect jacobi3.align(groups) fails :not_finite(150)
}

test "a translation beyond the largest F32 is refused" {
  shift: Vector = vec3(0.0, 0.0, 3e38)
  from = triangle.map(point => point * 1e37 - shift)
  expect align_one(from, from) is :aligned(_)
  expect align_one(from, triangle.map(point => point * 1e37 + shift)) fails :too_large(0)
}

test "a motion moves its own points, even if they're past the largest F32 on the way" {
  from: List<Vector> = [
    vec3(2.5e38, 2.5e38, 0.0),
    vec3(2.5e38, 2e38, 0.0),
    vec3(2e38, 2.5e38, 1e38),
  ]

  // They're turned to x = 3.5e38, 3.2e38 and 3.1e38, and then shifted back by 2e38.
  to: List<Vector> = [
    vec3(1.5e38, 0.5e38, 0.0),
    vec3(1.2e38, 0.1e38, 0.0),
    vec3(1.1e38, 0.8e38, 1e38),
  ]
  check_copy(from, to)
}

test "a copy anywhere in the range of an F32 is reached, or refused if its shift won't fit" (
  seed: Int,
) {
  var rng = random.new(seed)
  most = F64(F32.max_value())
  for _ in 0..20 {
    start = vec3(rng.float(), rng.float(), rng.float()) * 1.8 - 0.9
    end = vec3(rng.float(), rng.float(), rng.float()) * 1.8 - 0.9
    turn = samples.any_rotation(edit rng)
    shape = cloud(edit rng, 3, vec3(0.05, 0.05, 0.05), 0.0).map(point => point.to_f64())
    from = shape.map(point => ((start + point) * most).to_f32())
    to = shape.map(point => ((end + measure.apply(turn, point)) * most).to_f32())
    shift = (end - measure.apply(turn, start)).max_abs_component()
    if shift < 1.0 - 1e-4 { check_copy(from, to) }
    if shift > 1.0 + 1e-4 { expect align_one(from, to) fails :too_large(0) }
  }
}

test "a moved point is right at any size, and infinite only if it won't fit" (seed: Int) {
  var rng = random.new(seed)
  most = F32.max_value()
  for exponent in -149..=127 {
    size = F32(1.0).ldexp(exponent)
    point = (vec3(rng.float(), rng.float(), rng.float()) * 3.9 - 1.95).to_f32() * size
    var motion = any_motion(edit rng, size)
    if rng.chance(0.5) { motion.translation = vec3(most, -most, 0.0) }

    exact = measure.apply(motion.rotation, point.to_f64()) + motion.translation.to_f64()
    found = motion.apply(point)
    expect found.is_finite() == exact.to_f32().is_finite()
    if found.is_finite() {
      allowed = 3e-7 * (point.to_f64().length() + exact.length()) + 3.0 * measure.smallest_step
      expect (found.to_f64() - exact).length() <= allowed
    }
  }
}

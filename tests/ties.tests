// When a group is a line or a tie, judged by the F64 reference and by shapes that are made to tie.

import jacobi3 { Alignment, Group, Motion, Vector }
import random { Rng }
import vectors { vec3 }
import ./calls { align_one }
import ./measure
import ./reference
import ./samples { power_of_ten }

// Turns and shifts the points in F64, so that each is rounded only once.
fn placed(edit rng: Rng, points: [Vector], offset: F32) -> List<Vector> {
  (turn, shift) = (samples.any_rotation(edit rng), samples.any_vector(edit rng) * offset)
  points.map(point => (measure.apply(turn, point.to_f64()) + shift.to_f64()).to_f32())
}

// Sixteen points at a box's corners. Each coordinate follows one of 15 patterns of signs, and two
// different patterns have nothing in common, so the covariance of two such shapes is known exactly.
fn box(patterns: [Int; 3], extent: Vector) -> List<Vector> {
  List.filled_by(16, n => {
    signs = patterns.map(pattern => F32(1 - 2 * ((n & pattern).count_ones() % 2)))
    vec3(signs[0], signs[1], signs[2]).times(extent)
  })
}

test "points are a line just when they're within about a millionth of one" (seed: Int) {
  var rng = random.new(seed)
  for _ in 0..10 {
    (count, offset) = (rng.between(3, 20), power_of_ten(edit rng, -1.0, 4.0))
    thickness = power_of_ten(edit rng, -6.5, -5.0) * (1.0 + offset)
    extent = vec3(1.0, thickness, thickness * F32(rng.float()))
    rod = placed(
      edit rng,
      List.filled_by(count, _ => samples.any_vector(edit rng).times(extent)),
      offset,
    )
    solid = List.filled_by(count, i => if i < 3 {
      jacobi3.Matrix.identity().columns[i]
    } else {
      samples.any_vector(edit rng)
    })

    share = reference.width(rod) / reference.reach(rod)
    for found in [align_one(rod, solid), align_one(solid, rod)] {
      if share < 0.99e-6 { expect found == :collinear }
      if share > 1.42e-6 { expect found != :collinear }
    }
  }
}

test "shapes that tie are never aligned, however long they are and however they're rounded" (
  seed: Int,
) {
  var rng = random.new(seed)
  for _ in 0..10 {
    (long, offset) = (power_of_ten(edit rng, 0.0, 5.0), power_of_ten(edit rng, -1.0, 2.0))
    from = placed(edit rng, box([1, 2, 4], vec3(long, 1.0, 1.0)), offset)
    ties = [
      box([1, 2, 4], vec3(long, 1.0, -1.0)),  // A mirror image.
      box([1, 8, 9], vec3(long, 1.0, 1.0)),   // Only the long axes agree.
      box([8, 2, 9], vec3(long, 1.0, 1.0)),   // Only one short axis agrees.
      box([8, 9, 10], vec3(long, 1.0, 1.0)),  // No axis agrees.
    ]

    for to in ties {
      expect align_one(from, placed(edit rng, to, offset)) is not :aligned(_)
    }
  }
}

test "a rotation that's returned isn't decided by how the points were rounded" (seed: Int) {
  var rng = random.new(seed)
  for _ in 0..20 {
    (from, to) = any_boxes(edit rng)
    :aligned(motion) = align_one(from, to) else continue
    if align_one(nudged(edit rng, from), nudged(edit rng, to)) is :aligned(other) {
      expect measure.distance(motion.rotation, other.rotation) < 0.5
    }
  }
}

// Moves each coordinate by up to a step of an F32.
fn nudged(edit rng: Rng, points: [Vector]) -> List<Vector> {
  points.map(point => point.map(x => F32(F64(x) * (1.0 + 1e-7 * (2.0 * rng.float() - 1.0)))))
}

// Two boxes of any proportions, which agree along some of their axes.
fn any_boxes(edit rng: Rng) -> (List<Vector>, List<Vector>) {
  extent = vec3(power_of_ten(edit rng, 0.0, 5.0), power_of_ten(edit rng, 0.0, 1.0), 1.0)
  other = if rng.chance(0.5) { extent } else { samples.any_stretches(edit rng) }
  patterns = [1, 2, 4].map(pattern => if rng.chance(0.7) { pattern } else { pattern + 8 })
  hand = vec3(F32(1.0), 1.0, if rng.chance(0.5) { 1.0 } else { -1.0 })
  offset = power_of_ten(edit rng, -1.0, 2.0)
  to = box([patterns[0], patterns[1], patterns[2]], other.times(hand))
  (placed(edit rng, box([1, 2, 4], extent), offset), placed(edit rng, to, offset))
}

// Moving each side by a millionth of its reach changes the covariance by at most `slack`.
test "a tie is reported only if a millionth's change to the points could make one" (seed: Int) {
  var rng = random.new(seed)
  for _ in 0..20 {
    (from, to) = any_boxes(edit rng)
    slack = 1e-6 * (
      reference.reach(from) * reference.spread(to) + reference.reach(to) * reference.spread(from)
    )
    if align_one(from, to) == :ambiguous { expect reference.firmness(from, to) <= slack }
  }
}

test "a mirrored post is a tie only while it's square to within a few millionths" (seed: Int) {
  var rng = random.new(seed)
  length = power_of_ten(edit rng, 0.2, 3.0)
  for (excess, is_tie) in [(F32(0.3e-6), true), (F32(2e-6), false)] {
    extent: Vector = vec3(length, 1.0 + excess * (length + 1.0), 1.0)
    from = placed(edit rng, box([1, 2, 4], extent), 0.0)
    found = align_one(from, placed(edit rng, box([1, 2, 4], -extent), 0.0))
    expect if is_tie { found == :ambiguous } else { found is :aligned(_) }
  }
}

fn summed(a: [Vector], b: [Vector]) -> List<Vector> { List.filled_by(a.size, i => a[i] + b[i]) }

test "rods that barely agree along their length are a tie if bending them a little makes one" {
  (thin, bend) = (F32(1.0).ldexp(-17), F32(1.0).ldexp(-25))
  from = box([1, 2, 4], vec3(1.0, thin, thin))
  to = summed(box([8, 2, 4], vec3(1.0, thin, thin)), box([1, 0, 0], vec3(thin, 0.0, 0.0)))

  // Each point moves by 3e-8 of its distance from the origin.
  bent_from = summed(from, box([0, 8, 0], vec3(0.0, bend, 0.0)))
  bent_to = summed(to, box([0, 1, 0], vec3(0.0, bend, 0.0)))
  expect reference.firmness(bent_from, bent_to) < 1e-4 * reference.firmness(from, to)

  expect align_one(from, to) == :ambiguous
}

// Bends a side along y, by `share` of its distance from the origin, in step with one of the other
// side's coordinates.
fn bent(edit rng: Rng, points: [Vector], pattern: Int, share: F32, shift: Vector) -> List<Vector> {
  distance = F32(reference.reach(points.map(point => point + shift)) / 4.0)
  amount = share * distance * [F32(1.0), -1.0, 0.0][rng.below(3)]
  summed(points, box([0, if rng.chance(0.8) { pattern } else { 2 }, 0], vec3(0.0, amount, 0.0)))
}

fn any_shift(edit rng: Rng) -> Vector {
  vec3(if rng.chance(0.5) { 0.0 } else { power_of_ten(edit rng, 0.0, 5.0) }, 0.0, 0.0)
}

// Two flat shapes are bent, and are given the depths that make the bent ones tie, by the reference.
// What's returned is that tie with the bends taken out again.
fn any_near_tie(edit rng: Rng, share: F32) -> (List<Vector>, List<Vector>) {
  (from_shift, to_shift) = (any_shift(edit rng), any_shift(edit rng))
  from = box([1, 2, 0], vec3(1.0, min(power_of_ten(edit rng, -5.5, 2.0), 1.0), 0.0))
  agreed = vec3(power_of_ten(edit rng, -6.0, 0.0), power_of_ten(edit rng, -5.5, -1.0), 0.0)
  to = summed(box([1, 2, 0], agreed), box([8, 0, 0], vec3(1.0, 0.0, 0.0)))

  bent_from = bent(edit rng, from, 8, share, from_shift)
  bent_to = bent(edit rng, to, 1, share, to_shift)
  covariance = reference.covariance(bent_from, bent_to)
  second = reference.stretches(covariance).y
  depth = F32((second.abs() / 16.0).sqrt())
  (up, down) = (box([0, 0, 4], vec3(0.0, 0.0, depth)), box([0, 0, 4], vec3(0.0, 0.0, -depth)))

  // Flat shapes that are each other's mirror image tie with a depth that isn't mirrored.
  to_depth = if covariance[0].cross(covariance[1]).z > 0.0 { down } else { up }
  expect reference.firmness(summed(bent_from, up), summed(bent_to, to_depth))
    <= 1e-6 * second.abs() + 1e-13

  (summed(from, up).map(p => p + from_shift), summed(to, to_depth).map(p => p + to_shift))
}

test "a tie is still reported once it has been moved by less than a millionth" (seed: Int) {
  var rng = random.new(seed)
  for _ in 0..20 {
    (from, to) = any_near_tie(edit rng, 4e-7)
    expect align_one(from, to) is not :aligned(_)
    expect align_one(to, from) is not :aligned(_)
  }
}

test "matches that barely agree are aligned if a tie is several millionths away" {
  // It takes bends of 5e-6 to make these tie.
  thin = F32(1.0).ldexp(-12)
  from = box([1, 2, 4], vec3(1.0, thin, thin))
  to = summed(box([8, 2, 4], vec3(1.0, thin, thin)), box([1, 0, 0], vec3(thin, 0.0, 0.0)))
  expect align_one(from, to) is :aligned(_)

  // Bending the far cube would tilt the motion, but the rod is too fine to let that undo the roll.
  cube = box([1, 2, 4], vec3(1.0, 1.0, 1.0)).map(point => point + vec3(F32(1e5), 0.0, 0.0))
  rod = box([1, 2, 4], vec3(1.0, 1e-5, 1e-5))
  expect align_one(cube, rod) is :aligned(_)
  expect align_one(rod, cube) is :aligned(_)
}

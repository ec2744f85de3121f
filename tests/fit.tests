// Worked examples of `fit`, by subject. The generated groups are in fit_rules.tests for a fit's own
// rules, in strays.tests for drops, and in copies.tests for the safe limit.

import jacobi3 { Fit, FitResult, Limit, Matrix, MeasuredGroup, Refusal, Vector }
import math { pi }
import sim
import tasks
import vectors { vec3 }
import ./calls { align_one, fit_one }
import ./fit_checks
import ./measure
import ./shapes { cross, cube, quarter_turn, quarter_turned, star }

fn fitted(group: MeasuredGroup) -> Fit {
  found = fit_one(group)
  :fitted(fit) = found else panic("expected a fit, and got {found}")
  fit
}

fn limited(group: MeasuredGroup, distance: F32, most_dropped: Size = 0) -> MeasuredGroup {
  MeasuredGroup { ..group, limit: Limit { distance, most_dropped } }
}

fn times(points: [Vector], factor: F32) -> List<Vector> { points.map(point => point * factor) }

fn check_motion(fit: Fit, rotation: Matrix, translation: Vector) {
  expect measure.distance(fit.rotation, rotation) < 1e-6
  expect (fit.translation - translation).length() < 1e-6
}

fn check_quality(fit: Fit, error: F32, worst_miss: F32, play: F32) {
  expect fit.error.is_near(error, 5e-5)
  expect fit.worst_miss.is_near(worst_miss, 5e-5)
  expect fit.play.is_near(play, 5e-5)
}

// The first marker wasn't seen.
const markers: List<Vector> = [
  vec3(9.0, 9.0, 9.0),
  vec3(0.0, 0.0, 0.0),
  vec3(2.0, 0.0, 0.0),
  vec3(0.0, 1.0, 0.0),
]

const sightings: List<Vector> = [
  vec3(F32.nan(), F32.nan(), F32.nan()),
  vec3(5.0, 6.0, 7.0),
  vec3(5.0, 8.0, 7.0),
  vec3(4.0, 6.0, 7.0),
]

// --- The fit and its quality ---

test "a cross that has doubled misses by 1" {
  fit = fitted(MeasuredGroup { from: cross, to: times(cross, 2.0) })
  check_motion(fit, Matrix.identity(), Vector.zero())
  expect fit.scale == 1.0
  check_quality(fit, error: 1.0, worst_miss: 1.0, play: 1.0472)
}

// For a cross that has grown k times, a half turn adds 8k to a sum of 4(k - 1)^2.
test "the play is pi if no turn doubles the sum" {
  expect fitted(MeasuredGroup { from: cross, to: times(cross, 3.7) }).play < 3.1
  expect fitted(MeasuredGroup { from: cross, to: times(cross, 3.8) }).play == F32(pi)
}

// --- Weights ---

test "heavier matches pull harder, however large or small the weights are" {
  unit = each(F32(1.0), 1e38, 1e-45)
  raised = cross.map(point => Vector { ..point, z: point.x.abs() })
  weights = [3.0 * unit, 3.0 * unit, unit, unit]
  fit = fitted(MeasuredGroup { from: cross, to: raised, weights })
  check_motion(fit, Matrix.identity(), vec3(0.0, 0.0, 0.75))
  check_quality(fit, error: 0.4330, worst_miss: 0.75, play: 0.8957)
}

test "a hidden marker is ignored, and each group in the batch gets its own result" {
  choices: [[F32; 4]; 4] = [
    [1.0, 1.0, 1.0, 1.0],
    [0.0, 1.0, -1.0, 1.0],
    [0.0, 1.0, 1.0, 0.0],
    [0.0, 1.0, 1.0, 1.0],
  ]

  found = jacobi3.fit(List.filled_by(4, i => MeasuredGroup {
    from: markers,
    to: sightings,
    weights: choices[i],
  }))

  expect found[..3] == [:refused(:bad_coordinate(0)), :refused(:bad_weight(2)), :collinear]
  :fitted(fit) = found[3] else panic("the last group has no fit")
  expect fit.dropped == []
  check_motion(fit, quarter_turn, vec3(5.0, 6.0, 7.0))
  check_quality(fit, error: 0.0, worst_miss: 0.0, play: 0.0)
}

const hinged: [[Vector; 4]; 2] = [
  [vec3(-5.0, -5.0, 3.0), vec3(2.0, 4.0, -5.0), vec3(0.0, 2.0, -2.0), vec3(-3.0, -4.0, 1.0)],
  [vec3(4.0, -2.0, 4.0), vec3(-5.0, 5.0, -2.0), vec3(2.0, 0.0, 3.0), vec3(0.0, 5.0, -1.0)],
]

test "an exact copy with a hinge gets its motion, with or without a limit" {
  (from, heavy, distance) =
    each((hinged[0], F32(1e9), F32(0.0002)), (hinged[1], F32(1e11), F32(0.01)))
  group = MeasuredGroup { from, to: quarter_turned(from), weights: [heavy, heavy, 1.0, 1.0] }
  fit = fitted(each(limited(group, distance, 0), limited(group, distance, 1), group))
  expect fit.dropped == [] and fit.worst_miss < 2e-6
  check_motion(fit, quarter_turn, Vector.zero())
}

test "a hinge's error and worst miss follow its scale, and its play doesn't" {
  (scale, has_scaling) = each((F32(1.0), false), (F32(3.0), true))
  to = times(cross[..2] + times(cross[2..], 2.0), scale)
  fit = fitted(MeasuredGroup { from: cross, to, weights: [1e9, 1e9, 1.0, 1.0], has_scaling })
  check_motion(fit, Matrix.identity(), Vector.zero())
  expect fit.scale.is_near(scale, 1e-6)
  expect fit.error.is_near(if has_scaling { 9.487e-5 } else { 3.162e-5 }, 5e-9)
  expect fit.worst_miss.is_near(scale, 1e-6) and fit.play.is_near(0.7227, 5e-5)
}

// --- Scaling ---

test "with scaling, a cross that has doubled fits exactly" {
  fit = fitted(MeasuredGroup { from: cross, to: times(cross, 2.0), has_scaling: true })
  check_motion(fit, Matrix.identity(), Vector.zero())
  expect fit.scale.is_near(2.0, 1e-6)
  check_quality(fit, error: 0.0, worst_miss: 0.0, play: 0.0)
}

test "a fit scales a point, then turns it, and then shifts it" {
  fit = fitted(MeasuredGroup {
    from: markers[1..],
    to: times(sightings[1..], 2.0),
    has_scaling: true,
  })

  expect (fit.apply(vec3(1.0, 2.0, 3.0)) - vec3(F32(6.0), 14.0, 20.0)).length() < 1e-5
}

test "a mirror image gets a true rotation and a positive scale, or is a tie" {
  (from, to) = (star(vec3(3.0, 2.0, 1.0)), star(vec3(3.0, 2.0, -1.0)))
  fit = fitted(MeasuredGroup { from, to, has_scaling: true })
  check_motion(fit, Matrix.identity(), Vector.zero())
  expect fit.scale.is_near(6.0 / 7.0, 1e-6)
  check_quality(fit, error: 1.1127, worst_miss: 13.0 / 7.0, play: 1.2893)

  (even, mirrored) = (star(vec3(1.0, 1.0, 1.0)), star(vec3(1.0, 1.0, -1.0)))
  expect fit_one(MeasuredGroup { from: even, to: mirrored, has_scaling: true }) == :ambiguous
}

test "a fit moves its own points, even if scaling takes them past the largest F32" {
  from = cross.map(point => point + vec3(F32(4.0), 0.0, 0.0))
  to = cross.map(point => (point + vec3(F32(1.0), 0.0, 0.0)) * 1e38)
  fit = fitted(MeasuredGroup { from, to, has_scaling: true })
  expect (fit.apply(from[0]) - to[0]).max_abs_component() < 1e32
}

// --- Limits ---

test "a limit that's met changes nothing, one that isn't gives no fit, and a bad one is refused" {
  doubled = times(cross, 2.0)
  group = MeasuredGroup { from: cross, to: doubled }
  expect fitted(limited(group, 1.5, 4)) == fitted(group)
  expect fit_one(limited(group, 0.01, 4)) == :no_fit
  expect fit_one(limited(group, -1.0, 4)) == :refused(:bad_limit)
}

test "a miss may equal the limit, and it includes the fit's own rounding" {
  group = MeasuredGroup { from: cross, to: cross }
  fit = fitted(group)
  miss = (fit.apply(cross[0]) - cross[0]).length()
  expect 0.0 < miss < 1e-6
  expect fit_one(limited(group, miss)) == :fitted(fit)
  expect fit_one(limited(group, each(miss.nextafter(0.0), 0.0, -0.0))) == :no_fit
}

test "an exact copy that's scaled from kilometers to meters meets the advised limit" {
  from: List<Vector> = [
    vec3(2001.0, 0.0, 1.0),
    vec3(2001.0, 1.0, 1.0),
    vec3(2000.0, 0.0, 0.0),
    vec3(2001.0, 0.0, 0.0),
  ]
  to: List<Vector> = [
    vec3(600.0, 800.0, 1000.0),
    vec3(-200.0, 1400.0, 1000.0),
    vec3(0.0, 0.0, 0.0),
    vec3(600.0, 800.0, 0.0),
  ]
  group = MeasuredGroup { from, to, has_scaling: true }
  fit = fitted(limited(group, fit_checks.advised_limit(group, scale: 1000.0), 1))
  expect fit.dropped == []
  expect fit.scale.is_near(1000.0, 1e-3)
  turn = Matrix.from_rows([0.6, -0.8, 0.0], [0.8, 0.6, 0.0], [0.0, 0.0, 1.0])
  expect measure.distance(fit.rotation, turn) < 1e-6
}

// --- Drops ---

test "a stray is dropped, though another match misses by more" {
  from = markers + [vec3(F32(0.0), 0.0, 3.0)]
  to = sightings + [vec3(F32(5.0), 6.0, 5.0)]
  weights = [F32(0.0), 1.0, 1.0, 1.0, 1.0]
  group = MeasuredGroup { from, to, weights }
  loose = fitted(group)
  expect loose.error.is_near(0.7854, 5e-5) and loose.worst_miss.is_near(1.0791, 5e-5)
  expect (loose.apply(from[1]) - to[1]).length().is_near(1.0791, 5e-5)

  fit = fitted(limited(group, 0.01, 1))
  expect fit.dropped == [4]
  check_motion(fit, quarter_turn, vec3(5.0, 6.0, 7.0))
  check_quality(fit, error: 0.0, worst_miss: 0.0, play: 0.0)
  expect fit_one(limited(group, 0.01, 0)) == :no_fit
}

test "two strays are dropped from a scaled copy that has a hidden match" {
  var to = cube.map(p => vec3(5.0 - 2.0 * p.y, 6.0 + 2.0 * p.x, 7.0 + 2.0 * p.z))
  var weights = [F32(1.0); 8]
  (to[1].x, weights[1]) = (F32.nan(), 0.0)
  to[2].z += 0.5
  to[7].z += 30.0
  group = MeasuredGroup { from: cube, to, weights, has_scaling: true }
  expect fit_one(limited(group, 0.01, 1)) == :no_fit

  fit = fitted(limited(group, 0.01, each(2, 5)))
  expect fit.dropped == [2, 7]
  check_motion(fit, quarter_turn, vec3(5.0, 6.0, 7.0))
  expect fit.scale.is_near(2.0, 1e-6) and fit.error < 1e-6
}

// The last point has swung about the line through the first two, so it only disagrees with the
// third. Dropping either of them leaves an exact copy.
test "of two equal choices, the one that misses by more is dropped" {
  from: List<Vector> = [
    vec3(0.0, 0.0, -9.0),
    vec3(0.0, 0.0, 9.0),
    vec3(5.0, 0.0, 0.0),
    vec3(0.0, 5.0, 0.0),
  ]
  to = from[..3] + [vec3(F32(3.0), 4.0, 0.0)]
  var weights = [F32(1.0); 4]
  light = each(2, 3)
  weights[light] = 0.5
  limit = Limit { distance: 0.01, most_dropped: 1 }
  found = fit_one(MeasuredGroup { from, to, weights, has_scaling: each(false, true), limit })
  expect found is :fitted(fit) and fit.dropped == [light]
}

test "a stray is found whether it has nearly all of the weight or next to none" {
  from = [Vector.zero()] + star(vec3(3.0, 2.0, 1.0))
  var to = from.map(point => point + cross[0]), weights = [F32(1.0); 7]
  (to[0], weights[0]) = (Vector.zero(), each(1e-45, 1e-20, 1e20, 3e38))
  has_scaling = each(false, true)
  expect fitted(limited(MeasuredGroup { from, to, weights, has_scaling }, 0.01, 1)).dropped == [0]
}

test "a doubtful marker that's a stray is dropped alone" {
  bumpy = cube.map(p => {
    is_odd = [F32(1.0), 3.0].has(p.x + p.y + p.z)
    Vector { ..p, z: if is_odd { p.z + 0.01 } else { p.z - 0.01 } }
  })

  (from, to) = (cube + [vec3(F32(0.5), 0.5, 0.5)], bumpy + [vec3(F32(0.5), 0.5, 0.6)])
  weights = List.filled(8, F32(1.0)) + [each(F32(0.01), 1e-6, 1.0, 100.0)]
  fit = fitted(limited(MeasuredGroup { from, to, weights }, 0.03, each(1, 5)))
  expect fit.dropped == [8]
  check_motion(fit, Matrix.identity(), Vector.zero())
  expect fit.error.is_near(0.01, 1e-6) and fit.worst_miss.is_near(0.01, 1e-6)
}

test "a stray beside a hinge is dropped alone" {
  from: List<Vector> = [
    vec3(5.0, -5.0, -4.0),
    vec3(-2.0, 3.0, -2.0),
    vec3(1.0, 3.0, 0.0),
    vec3(1.0, -1.0, -3.0),
    vec3(4.0, 5.0, -3.0),
  ]

  (heavy, offset) = each((F32(1e9), F32(0.1)), (F32(1e7), F32(0.01)))
  var to = quarter_turned(from)
  to[4].z += offset
  weights = [heavy, heavy, 1.0, 1.0, 1.0]
  fit = fitted(limited(MeasuredGroup { from, to, weights }, 0.001, each(1, 2)))
  expect fit.dropped == [4]
  check_motion(fit, quarter_turn, Vector.zero())
}

test "a stray is dropped even if it puts the first fit out of range" {
  shape = star(vec3(3.0, 2.0, 1.0))
  from = times(shape, 1e-20)
  var to = times(shape, 1e18)
  to[2] = to[2] * 100.0
  group = MeasuredGroup { from, to, has_scaling: true }
  expect fit_one(group) == :refused(:out_of_range)
  expect fitted(limited(group, 1e15, 1)).dropped == [2]
}

// --- Lines and ties ---

test "an empty batch has no results, and an empty group is a line" {
  expect jacobi3.fit([]) == []
  expect fit_one(MeasuredGroup { from: [], to: [] }) == :collinear
}

test "a group that's all hidden is a line" {
  expect fit_one(MeasuredGroup { from: markers, to: sightings, weights: [0.0; 4] }) == :collinear
}

test "a line stays a line if the match that's off it weighs next to nothing" {
  group = MeasuredGroup { from: cross, to: cross }
  expect fit_one(MeasuredGroup { ..group, weights: [1.0, 1.0, 1e-12, 0.0] }) == :collinear
  expect fit_one(MeasuredGroup { ..group, weights: [1.0, 1.0, 1e-11, 0.0] }) is :fitted(_)
}

test "a line is the result before any drop" {
  from: List<Vector> = List.filled_by(4, i => vec3(F32(i), 0.0, 0.0))
  to = from[..3] + [vec3(F32(3.0), 5.0, 0.0)]
  expect fit_one(limited(MeasuredGroup { from, to }, 0.01, 1)) == :collinear
}

test "a drop can leave a line" {
  line: List<Vector> = List.filled_by(3, i => vec3(F32(i), 0.0, 0.0))
  (from, to) = (line + [cross[2]], line + [cross[2] * 5.0])
  expect fit_one(limited(MeasuredGroup { from, to }, 0.01, 1)) == :collinear
}

test "a drop can leave a tie" {
  from = star(vec3(1.0, 1.0, 1.0)) + [vec3(F32(1.0), 2.0, 3.0)]
  to = star(vec3(1.0, 1.0, -1.0)) + [vec3(F32(20.0), 0.0, 0.0)]
  expect fit_one(limited(MeasuredGroup { from, to }, 3.0, 0)) == :no_fit
  expect fit_one(limited(MeasuredGroup { from, to }, 3.0, 4)) == :ambiguous
}

test "a tie stays if its error is within the limit, or if no match may be dropped" {
  (from, to) = (star(vec3(1.0, 1.0, 1.0)), star(vec3(1.0, 1.0, -1.0)))
  group = MeasuredGroup { from, to }
  expect fit_one(group) == :ambiguous
  expect fit_one(limited(group, each(1.5, 1.155), 2)) == :ambiguous
  expect fit_one(limited(group, 0.01, 0)) == :ambiguous
}

// The least error is 0.9428 with scaling, and 1.1547 without.
test "a tie's error counts its scale" {
  (from, to) = (star(vec3(1.0, 1.0, 1.0)), star(vec3(1.0, 1.0, -1.0)))
  scaled = MeasuredGroup { from, to, has_scaling: true }
  expect fit_one(limited(scaled, each(1.0, 0.9429), 1)) == :ambiguous
  expect fit_one(limited(scaled, each(0.9, 0.9427), 1)) == :no_fit
  expect fit_one(limited(MeasuredGroup { from, to }, each(1.0, 1.1546), 1)) == :no_fit
}

test "a far stray that makes a tie is dropped, if a drop is allowed" {
  middle: Vector = vec3(10000.0, 0.0, 0.0)
  from = cube.map(p => middle + p * 2.0 - 1.0) + [middle]
  group = MeasuredGroup { from, to: from[..8] + [Vector { ..middle, z: 10000.0 }] }
  expect fit_one(limited(group, 0.1, 0)) == :ambiguous

  fit = fitted(limited(group, 0.1, 1))
  expect fit.dropped == [8]
  expect measure.distance(fit.rotation, Matrix.identity()) < 1e-6

  // A step of an F32 is 0.001 out there.
  expect fit.translation.length() < 0.002 and fit.error < 0.001
}

test "a stray or a heavy match makes a line or a tie sooner far from the origin" {
  (distance, offset, strayed, weight) = each(
    (F32(0.0), F32(1e7), FitResult.collinear, F32(1e13)),
    (F32(1e3), F32(1e5), FitResult.ambiguous, F32(1e7)),
    (F32(1e4), F32(1e4), FitResult.ambiguous, F32(1e5)),
  )

  middle = cross[0] * distance
  from = cube.map(p => middle + p * 2.0 - 1.0) + [middle]
  expect fit_one(MeasuredGroup { from, to: from[..8] + [Vector { ..middle, z: offset }] })
    == strayed

  far = cross.map(point => middle + point)
  expect fit_one(MeasuredGroup { from: far, to: far, weights: [weight, 1.0, 1.0, 1.0] })
    == :collinear
}

test "a line or a tie comes before a shift that won't fit, as it does for align" {
  line: List<Vector> = [vec3(-1e37, 0.0, 0.0), Vector.zero(), vec3(1e37, 0.0, 0.0)]
  (even, mirrored) = (star(vec3(1e37, 1e37, 1e37)), star(vec3(1e37, 1e37, -1e37)))
  up: Vector = vec3(0.0, 0.0, 3e38)

  (low_line, high_line) = (line.map(p => p - up), line.map(p => p + up))
  expect align_one(low_line, high_line) == :collinear
  expect fit_one(MeasuredGroup { from: low_line, to: high_line }) == :collinear

  (low_star, high_star) = (even.map(p => p - up), mirrored.map(p => p + up))
  expect align_one(low_star, high_star) == :ambiguous
  expect fit_one(MeasuredGroup { from: low_star, to: high_star }) == :ambiguous
}

// --- Refusals ---

test "a refusal says what's wrong" {
  expect "{Refusal.bad_limit}" == "the limit is negative or isn't finite"
  expect "{Refusal.bad_weight(2)}" == "match 2 has a weight that's negative or isn't finite"
  expect "{Refusal.bad_coordinate(7)}" == "match 7 has a coordinate that isn't finite"
  expect "{Refusal.out_of_range}" == "the fit is out of an F32's range"
}

test "a bad limit is refused before a bad match, and even with no matches" {
  (bad, size) = (each(F32(-1e-45), F32.nan(), F32.infinity()), each(0, 4))
  group = MeasuredGroup { from: markers[..size], to: sightings[..size] }
  expect fit_one(limited(group, bad)) == :refused(:bad_limit)
}

test "the first bad match is refused, for its weight before its coordinates" {
  bad = each(F32(-1e-45), F32.nan(), F32.infinity())
  group = MeasuredGroup { from: markers, to: sightings }
  expect fit_one(MeasuredGroup { ..group, weights: [bad, 1.0, 1.0, 1.0] })
    == :refused(:bad_weight(0))
  expect fit_one(MeasuredGroup { ..group, weights: [1.0, bad, 1.0, 1.0] })
    == :refused(:bad_coordinate(0))
  expect fit_one(MeasuredGroup { ..group, weights: [-0.0, 1.0, 1.0, bad] })
    == :refused(:bad_weight(3))
}

test "a bad coordinate is named, even in a line, and spoils only its own group" {
  var bad = copy cross
  bad[1].y = each(F32.nan(), F32.infinity())
  bad[3].x = F32.nan()
  good = MeasuredGroup { from: cross, to: cross }
  var groups = List.filled(40, good)
  groups[17] = each(
    MeasuredGroup { from: bad, to: cross },
    MeasuredGroup { from: cross, to: bad },
    MeasuredGroup { from: bad[..2], to: bad[..2] },
  )

  var wanted = List.filled(40, FitResult.fitted(fitted(good)))
  wanted[17] = :refused(:bad_coordinate(1))
  expect jacobi3.fit(groups) == wanted
}

test "a translation, a miss or a moved point beyond the largest F32 is out of range" {
  shift: Vector = vec3(3e38, 0.0, 0.0)
  (low, high) = (cross.map(p => p * 1e37 - shift), cross.map(p => p * 1e37 + shift))
  square = cross.map(p => vec3(p.x + p.y, p.x - p.y, 0.0) * 3e38)
  expect fit_one(MeasuredGroup { from: low, to: low }) is :fitted(_)
  expect fit_one(MeasuredGroup { from: square, to: square }) is :fitted(_)

  expect fit_one(MeasuredGroup { from: low, to: high }) == :refused(:out_of_range)
  expect fit_one(MeasuredGroup { from: cross, to: square }) == :refused(:out_of_range)
  expect fit_one(MeasuredGroup { from: times(cross, 1e38), to: high }) == :refused(:out_of_range)
}

fn scaled_cross(from: F32, to: F32) -> FitResult {
  fit_one(MeasuredGroup { from: times(cross, from), to: times(cross, to), has_scaling: true })
}

test "a scale that would overflow, or be subnormal or 0, is out of range" {
  expect scaled_cross(1e-30, 1e30) == :refused(:out_of_range)
  expect scaled_cross(1e30, 1e-30) == :refused(:out_of_range)

  expect scaled_cross(1e-20, 3.4e18) is :fitted(_)
  expect scaled_cross(1e-20, 3.5e18) == :refused(:out_of_range)
  expect scaled_cross(1e20, 1.2e-18) is :fitted(_)
  expect scaled_cross(1e20, 1.1e-18) == :refused(:out_of_range)
}

test "a fit that's out of range is refused only if it meets the limit" {
  (tiny, huge) = (times(markers[1..], 1e-30), times(sightings[1..], 1e30))
  group = MeasuredGroup { from: tiny, to: huge, has_scaling: true }
  expect fit_one(limited(group, 0.01)) == :refused(:out_of_range)

  bent = [huge[0], huge[1], huge[2] * 2.0]
  expect fit_one(limited(MeasuredGroup { ..group, to: bent }, 0.01)) == :no_fit
  expect fit_one(limited(MeasuredGroup { ..group, to: bent }, 1e32)) == :refused(:out_of_range)
}

test "the wrong number of weights panics, as sides of unequal size do" {
  (size, weights) = (each(0, 3, 5), [F32(1.0); 5])
  sim.allow_panics(1)
  expect tasks.isolated(() => {
    fit_one(MeasuredGroup { from: cross, to: cross, weights: weights[..size] })
  }) fails tasks.StopReport { .. }
}

// Makes groups of matched points, of the kinds that are hard to align or to fit.

import jacobi3 { Limit, Matrix, MeasuredGroup, Vector }
import random { Rng }
import vectors { vec3 }
import ./samples { any_magnitude, any_rotation, any_stretches, any_vector, power_of_ten }
import ./shapes { cube }

// Points of any scale and shape, and a moved copy that may be noisy or mirrored.
pub fn any_matches(edit rng: Rng) -> (List<Vector>, List<Vector>) {
  count = if rng.below(100) == 0 { rng.between(200, 1100) } else { rng.below(20) }
  scale = F32(1.0).ldexp(rng.between(-145, 120))
  shape = any_rotation(edit rng).times(Matrix.diagonal(any_stretches(edit rng)))
  (turn, shift) = (any_rotation(edit rng), any_vector(edit rng))
  (hand, noise) = (F32(1 - 2 * rng.below(2)), any_stretches(edit rng).x)
  from = List.filled_by(count, _ => shape.apply(any_vector(edit rng)) + shift)
  to = from.map(point => turn.apply(point * hand + any_vector(edit rng) * noise))
  (from.map(point => point * scale), to.map(point => point * scale))
}

// What a MeasuredGroup borrows.
pub data Measurement { from: List<Vector>, to: List<Vector>, weights: List<F32>, has_scaling: Bool }

pub fn Measurement.group(self) -> MeasuredGroup {
  MeasuredGroup { from: @from, to: @to, weights: @weights, has_scaling: @has_scaling }
}

// Weights of any size, which may be far apart. Some hide a match, which then has a NaN.
pub fn any_measurement(edit rng: Rng) -> Measurement {
  (from, to) = any_matches(edit rng)
  (unit, range) = (any_magnitude(edit rng), [0.0, 1.0, 12.0][rng.below(3)])
  weights = from.map(_ => unit * F32(F64(10.0).pow(-range * rng.float())))
  var made = Measurement { from, to, weights, has_scaling: rng.chance(0.5) }
  if made.has_scaling {
    factor = F32(F64(10.0).pow(-20.0 * rng.float()))
    edit side = if rng.chance(0.5) { made.from } else { made.to }
    for edit point in side { point = point * factor }
  }

  for i, edit weight in made.weights {
    if rng.chance(0.15) { (weight, made.to[i].y) = (0.0, F32.nan()) }
  }

  made
}

// Weights that are all far apart, or all 1 but for a few that are much lighter or heavier.
pub fn any_weights(edit rng: Rng, count: Size) -> List<F32> {
  if rng.chance(0.25) {
    return List.filled_by(count, _ => power_of_ten(edit rng, -6.0, 6.0))
  }

  var weights = List.filled(count, F32(1.0))
  unusual = power_of_ten(edit rng, -12.0, 12.0)
  for _ in 0..rng.between(1, 3) { weights[rng.below(count)] = unusual }
  weights
}

// A noisy copy of a shape that may be thin, with a few strays that may be barely off or wild. The
// limit is near the noise.
pub fn any_strays(edit rng: Rng) -> (Measurement, Limit) {
  count = if rng.chance(0.9) { rng.between(3, 9) } else { rng.between(15, 35) }
  (size, noise) = (power_of_ten(edit rng, -20.0, 20.0), power_of_ten(edit rng, -6.5, 0.0))
  extent = vec3(1.0, power_of_ten(edit rng, -5.0, 1.0), any_stretches(edit rng).x)
  shape = any_rotation(edit rng).times(Matrix.diagonal(extent))
  shift = any_vector(edit rng) * power_of_ten(edit rng, -2.0, 2.0)
  (turn, has_scaling) = (any_rotation(edit rng), rng.chance(0.5))
  scale = if has_scaling { power_of_ten(edit rng, -5.0, 5.0) } else { 1.0 }

  var from = List.filled_by(count, _ => shape.apply(any_vector(edit rng)) + shift)
  var to = from.map(point => turn.apply(point) + any_vector(edit rng) * noise)
  for _ in 0..rng.below(4) {
    edit side = if rng.chance(0.3) { from } else { to }
    at = rng.below(count)
    side[at] += any_vector(edit rng) * noise * power_of_ten(edit rng, 0.5, 6.0)
  }

  range = [0.0, 1.0, 8.0][rng.below(3)]
  weights = from.map(_ => if rng.chance(0.1) { 0.0 } else { power_of_ten(edit rng, 0.0, range) })
  made = Measurement {
    from: from.map(point => point * size),
    to: to.map(point => point * size * scale),
    weights,
    has_scaling,
  }

  distance = size * scale * noise * power_of_ten(edit rng, 0.0, 1.0)
  (made, Limit { distance, most_dropped: rng.below(5) })
}

// A cube that's up to 50,000 sides from the origin, and a moved copy. One marker is lost, and is
// reported at the origin or somewhere far off. That often makes a tie.
pub fn any_lost_marker(edit rng: Rng) -> (Measurement, Size) {
  place = any_vector(edit rng).normalize_or_zero() * power_of_ten(edit rng, 3.0, 4.7)
  (turn, lost, start) = (any_rotation(edit rng), rng.below(8), place * F32(rng.below(2)))
  var made = Measurement {
    from: cube.map(corner => corner + start),
    to: cube.map(corner => turn.apply(corner) + place),
    weights: cube.map(_ => F32(0.5 + rng.float())),
    has_scaling: rng.chance(0.5),
  }

  far_off = any_vector(edit rng) * power_of_ten(edit rng, 3.0, 7.0)
  edit side = if rng.chance(0.3) { made.from } else { made.to }
  side[lost] = if rng.chance(0.5) and side[lost].length() > 100.0 { Vector.zero() } else { far_off }
  (made, lost)
}

// The ends of three axes, whose partners are a mirror image or agree along one axis or none. It
// may instead be a group with a lost marker, which is only sometimes a tie.
pub fn any_tie(edit rng: Rng) -> Measurement {
  if rng.chance(0.25) { return any_lost_marker(edit rng).0 }

  (long, size) = (power_of_ten(edit rng, 0.0, 4.0), power_of_ten(edit rng, -20.0, 20.0))
  axes = Matrix.diagonal(vec3(long, 1.0, 1.0) * size).columns
  [x, y, z] = axes
  ends = [[x, -x, y, -y, -z, z], [x, -x, y, y, z, z], [x, x, y, y, z, z]][rng.below(3)]
  turn = if rng.chance(0.25) { Matrix.identity() } else { any_rotation(edit rng) }
  (lengthwise, across) = (power_of_ten(edit rng, 0.0, 2.0), power_of_ten(edit rng, -2.0, 0.0))
  has_scaling = rng.chance(0.5)
  scale = if has_scaling { power_of_ten(edit rng, -5.0, 5.0) } else { 1.0 }
  Measurement {
    from: axes.flat_map(axis => [axis, -axis]),
    to: ends.map(end => turn.apply(end) * scale),
    weights: [lengthwise, lengthwise, across, across, across, across],
    has_scaling,
  }
}

fn whole_vector(edit rng: Rng, most: Int) -> Vector {
  vec3(F32(rng.between(-most, most)), F32(rng.between(-most, most)), F32(rng.between(-most, most)))
}

// A rotation times a whole number, and that number. Its entries are whole, since it comes from a
// quaternion whose parts are.
fn any_whole_turn(edit rng: Rng) -> (Matrix, F32) {
  (axis, w) = (whole_vector(edit rng, 3), F32(rng.between(1, 3)))
  var turn = Matrix.identity()
  for edit e in turn.columns {
    e = e * (w * w - axis.length_squared()) + (axis * axis.dot(e) + axis.cross(e) * w) * 2.0
  }

  (turn, w * w + axis.length_squared())
}

// Whole points, a copy that has no rounding at all, and its scale. Either side may be far from the
// origin. The first few points lie along a line, and are often heavy.
pub fn any_exact_copy(edit rng: Rng) -> (Measurement, F64) {
  (direction, length) = (whole_vector(edit rng, 9), [3, 30, 3000][rng.below(3)])
  (on_line, width) = (rng.between(2, 4), [1, 5, 100][rng.below(3)])
  points = List.filled_by(on_line, _ => direction * F32(rng.between(-length, length)))
    + List.filled_by(rng.between(1, 4), _ => whole_vector(edit rng, width))

  var weights = any_weights(edit rng, points.size)
  if rng.chance(0.5) {
    for edit weight in weights[..on_line] { weight = power_of_ten(edit rng, 6.0, 13.0) }
  }

  ((turn, factor), has_scaling) = (any_whole_turn(edit rng), rng.chance(0.5))
  (start, end) = (any_whole_shift(edit rng), any_whole_shift(edit rng))
  exponent = rng.between(-140, 100)
  from_size = F32(1.0).ldexp(exponent)
  (from_factor, to_size) = if has_scaling {
    (F32(1.0), F32(1.0).ldexp((exponent + rng.between(-60, 60)).clamp(-140, 100)))
  } else {
    (factor, from_size)
  }

  made = Measurement {
    from: points.map(point => (point * from_factor + start) * from_size),
    to: points.map(point => (turn.apply(point) + end) * to_size),
    weights,
    has_scaling,
  }

  (made, F64(factor * to_size) / F64(from_factor * from_size))
}

fn any_whole_shift(edit rng: Rng) -> Vector {
  most = [0, 0, 100, 100_000][rng.below(4)]
  whole_vector(edit rng, most)
}

// Times the frames of a simulation. Each has 20,000 deformations to decompose, 20,000 whose nearest
// rotations are wanted, 20,000 symmetric tensors and 5,000 groups of points to align.
//
// It prints a digest of every answer, so two builds can be compared, and logs the times.

import jacobi3 { Group, Matrix, Symmetric, Vector }
import random { Rng }
import vectors { vec3 }

const matrix_count = 20_000
const group_count = 5_000

// The run cycles through this many frames, so that the processor can't learn one by heart.
const distinct_frames = 4

type Frame {
  deformations: List<Matrix>,
  shapes: List<Matrix>,
  tensors: List<Symmetric>,
  from: List<Vector>,
  to: List<Vector>,
  // Where each group's points start, and then where the last group's end.
  bounds: List<Int>,
}

fn any_vector(edit rng: Rng) -> Vector { vec3(rng.normal(), rng.normal(), rng.normal()).to_f32() }

fn any_rotation(edit rng: Rng) -> Matrix {
  x = any_vector(edit rng).to_f64().normalize_or_zero()
  y = x.cross(any_vector(edit rng).to_f64()).normalize_or_zero()
  Matrix { columns: [x.to_f32(), y.to_f32(), x.cross(y).to_f32()] }
}

fn any_stretches(edit rng: Rng) -> Vector {
  vec3(rng.float(), rng.float(), rng.float()).map(x => 0.5 + 1.5 * x).to_f32()
}

fn along_any_axes(edit rng: Rng, amounts: Vector) -> Matrix {
  axes = any_rotation(edit rng)
  axes.times(Matrix.diagonal(amounts)).times(axes.transposed())
}

// One in ten is at rest, pressed flat or inside out.
fn any_deformation(edit rng: Rng) -> Matrix {
  var stretches = any_stretches(edit rng)
  match rng.below(30) {
    0 => return Matrix.identity()
    1 => stretches.z = 0.0
    2 => stretches.z = -stretches.z
    else => {}
  }

  any_rotation(edit rng).times(along_any_axes(edit rng, stretches))
}

// Half are stresses, which have either sign, and half are covariances.
fn any_tensor(edit rng: Rng) -> Symmetric {
  amounts = any_vector(edit rng)
  values = if rng.chance(0.5) { amounts * 1e5 } else { amounts.times(amounts) }
  Symmetric.part_of(along_any_axes(edit rng, values))
}

fn Frame.add_group(edit self, edit rng: Rng) {
  count = if rng.below(20) == 0 { rng.between(50, 500) } else { rng.between(3, 16) }
  is_line = rng.below(50) == 0
  (center, direction) = (any_vector(edit rng) * 5.0, any_vector(edit rng))
  (turn, shift) = (any_rotation(edit rng), any_vector(edit rng))
  for _ in 0..count {
    point = center + if is_line { direction * F32(rng.normal()) } else { any_vector(edit rng) }
    @from.push(point)
    @to.push(turn.apply(point) + shift + any_vector(edit rng) * 0.01)
  }

  @bounds.push(@from.size)
}

fn Frame.new(seed: Int) -> Frame {
  var rng = random.new(seed)
  var frame = Frame {
    deformations: List.filled_by(matrix_count, _ => any_deformation(edit rng)),
    shapes: List.filled_by(matrix_count, _ => any_deformation(edit rng)),
    tensors: List.filled_by(matrix_count, _ => any_tensor(edit rng)),
    from: [],
    to: [],
    bounds: [0],
  }

  for _ in 0..group_count { frame.add_group(edit rng) }
  frame
}

fn Frame.groups(self) -> List<Group> {
  List.filled_by(group_count, i => {
    (start, end) = (@bounds[i], @bounds[i + 1])
    Group { from: @from[start..end], to: @to[start..end] }
  })
}

// Numbers print exactly, so this changes if any answer does, but for the sign of a zero.
fn digest<T: Shown>(answers: [T]) -> Text {
  var hash: u32 = 0x811c_9dc5
  for answer in answers {
    for byte in "{answer}".bytes { hash = (hash ^ u32(byte)) *% 0x0100_0193 }
  }

  hash.hex(8)
}

// Makes a call, and adds its time to `total`.
fn timed<T: Owned>(edit total: Duration, call: fn() -> List<T> fails jacobi3.Problem) -> List<T> {
  start = Clock.monotonic()
  answers = call()
  total += Clock.monotonic() - start
  answers
}

fn main() {
  frame_count = Env.args().first()?.to_int() else 2_000
  frames = List.filled_by(distinct_frames, seed => Frame.new(seed))
  groups = frames.map(frame => frame.groups())
  var times = [0s; 4]
  for n in 0..frame_count {
    frame = frames[n % distinct_frames]
    factors = timed(edit times[0], () => jacobi3.decompose(frame.deformations))
    rotations = timed(edit times[1], () => jacobi3.nearest_rotations(frame.shapes))
    axes = timed(edit times[2], () => jacobi3.principal_axes(frame.tensors))
    motions = timed(edit times[3], () => jacobi3.align(groups[n % distinct_frames]))
    if n == frame_count - 1 {
      Console.print("{digest(factors)} {digest(rotations)} {digest(axes)} {digest(motions)}")
    }
  }

  [a, b, c, d] = times.map(time => time.micros() / frame_count) else panic("there are four calls")
  Log.line("us a frame: decompose {a}, nearest {b}, axes {c}, align {d}, all {a + b + c + d}")
}

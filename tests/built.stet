// Tests run on one thread and a lane at a time. test/built.sh builds this program, which puts the
// real vector code through hard batches on several cores. It panics at a wrong answer, and prints a
// digest of every bit of the others.

import jacobi3 { Alignment, Group, Limit, Matrix, MeasuredGroup, Problem, Symmetric, Vector }
import random { Rng }
import vectors { vec3 }
import ./fit_checks
import ./measure { bits }
import ./plain
import ./plain_align
import ./samples
import ./shapes
import ./sample_groups

// Neither is a whole number of blocks.
const matrix_count = 100_003
const group_count = 10_007

fn check(is_right: Bool, what: Str, index: Int) {
  if not is_right { panic("{what} is wrong for item {index}") }
}

type Digest { hash: u32 = 0x811c_9dc5 }

fn Digest.add(edit self, vectors: [Vector]) {
  for word in bits(vectors) { @hash = (@hash ^ word).rotate_left(5) *% 0x0100_0193 }
}

fn check_factors(edit digest: Digest, matrices: [Matrix]) {
  rotations = jacobi3.nearest_rotations(matrices)
  for i, found in jacobi3.decompose(matrices) {
    (m, wanted) = (matrices[i], plain.decompose(matrices[i]))
    check(found.rank == wanted.rank and found.sweeps == wanted.sweeps, "a count", i)
    check(bits(found.v.columns) == bits(wanted.v.columns), "v", i)
    check(found.singular_values() == wanted.stretches.abs(), "a stretch", i)
    check(measure.multiplies_back(m, found.u, found.stretches, found.v), "the product", i)
    check(measure.is_rotation(found.u) and measure.is_rotation(found.v), "a rotation", i)
    check(measure.is_pointed(found.v), "an axis's sign", i)
    check(bits(rotations[i].columns) == bits(found.nearest_rotation().columns), "the turn", i)
    check(measure.is_nearest(rotations[i], m.columns.map(v => v.to_f64())), "the nearest", i)
    digest.add(found.u.columns)
    digest.add([found.stretches])
  }
}

fn check_axes(edit digest: Digest, matrices: [Symmetric]) {
  for i, found in jacobi3.principal_axes(matrices) {
    m = matrices[i].to_matrix()
    wanted = plain.principal_axes(m)
    check(found.rank == wanted.rank and found.sweeps == wanted.sweeps, "a count", i)
    check(bits(found.axes.columns) == bits(wanted.v.columns), "an axis", i)
    check(bits([found.values]) == bits([wanted.stretches]), "a value", i)
    check(measure.multiplies_back(m, found.axes, found.values, found.axes), "the product", i)
    check(measure.is_rotation(found.axes), "the rotation", i)
    check(measure.is_pointed(found.axes), "an axis's sign", i)
    digest.add(found.axes.columns)
  }
}

fn check_alignments(edit digest: Digest, groups: [Group]) {
  found = jacobi3.align(groups)
  for i, alignment in found {
    check(alignment == plain_align.align(groups[i].from, groups[i].to), "the alignment", i)
    if alignment is :aligned(motion) {
      check(measure.is_rotation(motion.rotation), "the rotation", i)
      digest.add(motion.rotation.columns)
      digest.add([motion.translation])
    }
  }

  if not (found.has(:collinear) and found.has(:ambiguous)) { panic("a kind of answer is missing") }
}

fn check_fits(edit digest: Digest, groups: [MeasuredGroup]) {
  for i, found in jacobi3.fit(groups) {
    check(found == jacobi3.fit([groups[i]])[0], "the result in a batch", i)
    :fitted(fit) = found else continue
    if fit_checks.fault(groups[i], fit) is some(what) { check(false, what, i) }
    digest.add(fit.rotation.columns)
    digest.add([fit.translation, vec3(fit.error, fit.worst_miss, fit.play)])
    digest.add([vec3(fit.scale, F32(fit.dropped.size), F32(fit.dropped.sum()))])
  }
}

// Hard groups of every kind, mixed with refused ones.
fn check_mixed_fits(edit digest: Digest, edit rng: Rng) {
  weighted = List.filled_by(group_count, _ => sample_groups.any_measurement(edit rng))
  strayed = List.filled_by(group_count, _ => sample_groups.any_strays(edit rng))
  var groups = List<MeasuredGroup>()
  for i, (made, limit) in strayed {
    groups.push(MeasuredGroup { ..made.group(), limit })
    groups.push(weighted[i].group())
    groups.push(MeasuredGroup { ..weighted[i].group(), weights: none })
  }

  check_fits(edit digest, groups)
}

fn check_large_fits(edit digest: Digest, edit rng: Rng) {
  from = List.filled_by(1_000_000, _ => samples.any_vector(edit rng))
  weights = from.map(_ => F32(0.5 + rng.float()))
  turn = samples.any_rotation(edit rng)
  var to = from.map(point => turn.apply(point * 3.0))
  to[999_999].x += 100.0
  to[0].y += 0.1
  to[500_000].z += 1e-4

  limit = Limit { distance: 5e-5, most_dropped: 5 }
  group = MeasuredGroup { from, to, weights, has_scaling: true, limit }
  found = jacobi3.fit([group])[0]
  check(found is :fitted(fit) and fit.dropped == [0, 500_000, 999_999], "a large group's strays", 0)
  check_fits(edit digest, [group])

  line: List<Vector> = List.filled_by(from.size, i => vec3(F32(0.9), 0.6, 1.3) * F32(i % 3 - 1))
  equal = List.filled(from.size, F32(0.7))
  check(
    jacobi3.fit([MeasuredGroup { from: line, to: line, weights: equal }]) == [:collinear],
    "a long line",
    0,
  )
}

// With no weights, a million matches at the ends of a hinge still outweigh the one beside it.
fn check_crowded_hinge() {
  end: Vector = vec3(455.0, 824.0, 445.0)
  var from = List.filled_by(1_000_000, i => if i % 2 == 0 { end } else { -end })
  from.push(vec3(-1.0, 0.0, -1.0))
  group = MeasuredGroup { from, to: shapes.quarter_turned(from) }
  limit = Limit { distance: fit_checks.advised_limit(group) }
  check(jacobi3.fit([MeasuredGroup { ..group, limit }])[0] is :fitted(_), "a crowded hinge", 0)
}

// Spoils some items all over a batch, and expects the first to be named. Most lie just before or
// after the start of a part, so that a later one is often found sooner.
fn check_refusals<T: Copy>(
  edit rng: Rng,
  good: [T],
  not_finite: fn(edit Rng) -> T,
  too_large: T?,
  call: fn([T]) -> Size fails Problem,
) {
  for _ in 0..300 {
    var items = copy good, first = good.size, wanted: Problem? = none
    for _ in 0..rng.between(1, 12) {
      at = (256 * rng.below(good.size / 256 + 2) + rng.between(-20, 20)).clamp(0, good.size - 1)
      large = if rng.chance(0.5) { too_large } else { none }
      items[at] = large else not_finite(edit rng)
      if at <= first {
        (first, wanted) = (at, if large is none { :not_finite(at) } else { :too_large(at) })
      }
    }

    var found: Problem? = none
    _ = call(items) catch problem {
      found = problem
      0
    }

    check(found == wanted, "the refusal", first)
  }
}

// Three vectors, of which one entry is a NaN or an infinity.
fn spoiled(edit rng: Rng) -> [Vector; 3] {
  var entries = [F32(1.0), 2.0, 3.0], vectors = Matrix.identity().columns
  entries[rng.below(3)] = [F32.nan(), F32.infinity(), -F32.infinity()][rng.below(3)]
  vectors[rng.below(3)] = vec3(entries[0], entries[1], entries[2])
  vectors
}

fn check_matrix_refusals(edit rng: Rng, matrices: [Matrix], tensors: [Symmetric]) {
  huge = Matrix { columns: [vec3(3e38, 3e38, 3e38); 3] }
  check_refusals(edit rng, matrices, spoiled_matrix, huge, items => jacobi3.decompose(items).size)
  check_refusals(
    edit rng,
    matrices,
    spoiled_matrix,
    none,
    items => jacobi3.nearest_rotations(items).size,
  )
  check_refusals(
    edit rng,
    tensors,
    (edit source) => Symmetric.part_of(spoiled_matrix(edit source)),
    Symmetric.part_of(huge),
    items => jacobi3.principal_axes(items).size,
  )
}

fn spoiled_matrix(edit rng: Rng) -> Matrix { Matrix { columns: spoiled(edit rng) } }

// The items are positions in a list of groups, which ends with the bad ones.
fn check_group_refusals(edit rng: Rng, good: [Group]) {
  triangle = Matrix.identity().columns
  shift: Vector = vec3(0.0, 0.0, 3e38)
  (low, high) = (triangle.map(p => p * 1e37 - shift), triangle.map(p => p * 1e37 + shift))
  bad = List.filled_by(20, _ => spoiled(edit rng))
  var groups = copy good
  groups.push(Group { from: low, to: high })
  for points in bad {
    groups.push(Group { from: points, to: triangle })
    groups.push(Group { from: triangle, to: points })
  }

  check_refusals(
    edit rng,
    List.filled_by(good.size, i => i),
    (edit source) => good.size + 1 + source.below(2 * bad.size),
    good.size,
    positions => jacobi3.align(positions.map(i => groups[i])).size,
  )
}

fn main() {
  var rng = random.new(1), digest = Digest {}
  matrices = samples.matrices(2, matrix_count) + samples.signed_zeros()
  tensors = samples.symmetric_matrices(3, matrix_count)
    + samples.signed_zeros().map(m => Symmetric.part_of(m))
  matches = List.filled_by(group_count, _ => sample_groups.any_matches(edit rng))
  groups = matches.map(pair => Group { from: pair.0, to: pair.1 })

  check_factors(edit digest, matrices)
  check_axes(edit digest, tensors)
  check_alignments(edit digest, groups)
  check_matrix_refusals(edit rng, matrices[..5001], tensors[..5001])
  check_group_refusals(edit rng, groups[..2001])
  check_mixed_fits(edit digest, edit rng)
  check_large_fits(edit digest, edit rng)
  check_crowded_hinge()
  Console.print(digest.hash.hex(8))
}

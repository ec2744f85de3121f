# jacobi3

Breaks thousands of three-by-three matrices into rotations and stretches, and aligns groups of matched points. It runs Jacobi sweeps side by side, with a matrix in each SIMD lane, until each has settled, and shares a large batch among the cores. Its numbers are F32s.

Add it to a program with `stet add PATH/TO/THIS/FOLDER local/jacobi3`.

```stet
import local/jacobi3 { Group, Matrix, Vector }
import vectors { vec3 }

fn main() {
  // A quarter turn of a shape that's stretched by 3 and 2, and pressed flat.
  flat = Matrix.from_rows([0.0, -2.0, 0.0], [3.0, 0.0, 0.0], [0.0, 0.0, 0.0])
  for found in jacobi3.decompose([flat]) {
    Console.print("rank {found.rank}, stretched by {found.stretches.x}")  // rank 2, stretched by 3
  }

  from: List<Vector> = [vec3(0.0, 0.0, 0.0), vec3(2.0, 0.0, 0.0), vec3(0.0, 1.0, 0.0)]
  to: List<Vector> = [vec3(5.0, 6.0, 7.0), vec3(5.0, 8.0, 7.0), vec3(4.0, 6.0, 7.0)]
  for alignment in jacobi3.align([Group { from, to }]) {
    match alignment {
      :aligned(motion) => Console.print("x moves by {motion.translation.x.to_fixed(1)}")  // 5.0
      :collinear | :ambiguous => Console.print("no unique alignment")
    }
  }
}
```

Pass all your matrices in one call, since one alone costs nearly as much as 32. demo/main.stet is a longer example, which `stet build demo/main.stet -o tmp/demo` builds.

| Call | What it returns for each item |
|-|-|
| `decompose(matrices)` | Rotations `u` and `v`, and `stretches`, so that the matrix is `u * diagonal(stretches) * transposed(v)`. The columns of `v` are its principal axes. The result also has `rank`, `sweeps`, `singular_values()` and `nearest_rotation()`. |
| `nearest_rotations(matrices)` | Just the nearest rotation. |
| `principal_axes(symmetric_matrices)` | A rotation `axes` whose columns are the eigenvectors, their `values` from greatest to least, `rank` and `sweeps`. |
| `align(groups)` | `:aligned(motion)`, with the least-squares `rotation` and `translation` from `from` to `to`. It's `:collinear` if either side's points lie along a line, and `:ambiguous` for any other tie, such as a cube with its mirror image. |

- **Mirrors.** Every returned rotation is right-handed. Stretches go from largest to smallest in size, and a matrix that mirrors space gets a negative last one. Below rank 3, that sign is only rounding.
- **Accuracy.** The factors multiply back to within 4e-6 of the matrix's Frobenius norm, plus one step of the smallest F32. A rotation's columns are orthonormal to within 4e-6. The worst errors in 100 million hard matrices of each kind were 1.2e-6.
- **Rank** counts the singular values that are more than 2e-6 (`rank_tolerance`) times the largest.
- **Lines.** Points lie along a line if their root-mean-square distance from it is within about a millionth of their distance from the origin, since F32s can't say much more. Fewer than three points always do.
- **Bad input.** A call fails with `:not_finite(index)` for a NaN or an infinity, and with `:too_large(index)` if an answer won't fit in an F32. It panics to make a `Group` whose two sides differ in size.

## Speed
bench/frames.stet times the frames of a simulation. These are its mean times for a frame, on a shared 2.1 GHz Xeon, where they vary by a fifth or so.

| Call | Items | Four cores | One core | Four cores, without AVX-512 |
|-|-|-:|-:|-:|
| `decompose` | 20,000 | 0.38 ms | 0.8 ms | 0.45 ms |
| `nearest_rotations` | 20,000 | 0.25 ms | 0.65 ms | 0.32 ms |
| `principal_axes` | 20,000 | 0.26 ms | 0.6 ms | 0.30 ms |
| `align` | 5,000 groups, of 113,000 points in all | 0.31 ms | 0.95 ms | 0.46 ms |

bench/main.stet times each call alone. A call with one item takes 1 or 2 us.

A batch of more than 256 matrices or 64 groups is shared among the cores, unless `STET_CORES` is 1. The answers are the same on any number. Each group is summed on one core, however large it is. Besides the list that it returns, a call only needs about 30 KB of stack on each core.

Entries that are subnormal, or some twenty orders of magnitude apart within one matrix, can make a batch ten times slower.

## What's proved and what's tested
**Proved:** that a call which succeeds returns as many results as it was given items, and that the recursion which sums a large group ends. Nothing about the numerical results is proved.

**Tested,** on generated matrices that favor ties, lost ranks and extreme scales, and on all 19,683 matrices of -1, 0 and 1:
- The factors multiply back, and no rotation is a mirror image, as measured in F64.
- Ranks and sweep counts equal those of the plain version in tests/plain.tests, wherever a matrix is in its batch. For the small whole matrices, ranks also equal the exact ones.
- Nearest rotations and alignments meet the conditions for being the best, by a check that uses no decomposition.
- Alignments equal those of the plain version in tests/plain_align.tests.
- The built code gives a frame the same answers on one core and on four, with and without AVX-512 (test/frames.sh).
- Rounded lines of up to a million points are reported as lines, and rods 100,000 times as long as they're wide are still aligned.

**Checked on every call:** that the input is finite, that the answer fits, and that the sweeps settle. It would panic after 30, and no matrix has been seen to need more than 4.

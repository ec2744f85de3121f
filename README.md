# jacobi3

Breaks thousands of three-by-three matrices into rotations and stretches, and aligns groups of matched points. It runs Jacobi sweeps side by side, with a matrix in each SIMD lane, until each has settled, and shares a large batch among the cores. Its numbers are F32s.

Add it to a program with `stet add PATH/TO/THIS/FOLDER local/jacobi3`.

```stet
import local/jacobi3 { Group, Matrix, Vector }
import vectors { vec3 }

fn main() {
  // A quarter turn of a shape that's stretched by 3 and 2, and pressed flat.
  flat = Matrix.from_rows([0.0, -2.0, 0.0], [3.0, 0.0, 0.0], [0.0, 0.0, 0.0])
  for found in jacobi3.decompose([flat]) {
    Console.print("rank {found.rank}, stretched by {found.stretches.x}")  // rank 2, stretched by 3
  }

  from: List<Vector> = [vec3(0.0, 0.0, 0.0), vec3(2.0, 0.0, 0.0), vec3(0.0, 1.0, 0.0)]
  to: List<Vector> = [vec3(5.0, 6.0, 7.0), vec3(5.0, 8.0, 7.0), vec3(4.0, 6.0, 7.0)]
  for alignment in jacobi3.align([Group { from, to }]) {
    match alignment {
      :aligned(motion) => Console.print("x moves by {motion.translation.x.to_fixed(1)}")  // 5.0
      :collinear | :ambiguous => Console.print("no unique alignment")
    }
  }
}
```

Pass all your matrices in one call, since one alone costs nearly as much as 32. demo/main.stet is a longer example, which `stet build demo/main.stet -o tmp/demo` builds.

| Call | What it returns for each item |
|-|-|
| `decompose(matrices)` | Rotations `u` and `v`, and `stretches`, so that the matrix is `u * diagonal(stretches) * transposed(v)`. The columns of `v` are its principal axes. The result also has `rank`, `sweeps`, `singular_values()` and `nearest_rotation()`. |
| `nearest_rotations(matrices)` | Just the nearest rotation. |
| `principal_axes(symmetric_matrices)` | A rotation `axes` whose columns are the eigenvectors, their `values` from greatest to least, `rank` and `sweeps`. |
| `align(groups)` | `:aligned(motion)`, with the least-squares `rotation` and `translation` from `from` to `to`. It's `:collinear` if either side's points lie along a line, and `:ambiguous` for any other tie, such as a cube with its mirror image. |

- **Mirrors.** Every returned rotation is right-handed. Stretches go from largest to smallest in size, and a matrix that mirrors space gets a negative last one. Below rank 3, that sign is only rounding.
- **Accuracy.** The factors multiply back to within 4e-6 of the matrix's Frobenius norm, plus one step of the smallest F32. A rotation's columns are orthonormal to within 4e-6. A search for the worst errors, through about a billion matrices, found 1.6e-6.
- **Nearest** is measured beside the whole matrix too. For one of rank 1, the roll about its long axis can be anything, even if the matrix is symmetric. Only `decompose` gives the rank that warns of this.
- **Rank** counts the singular values that are more than 2e-6 (`rank_tolerance`) times the largest.
- **Lines.** Points lie along a line if their root-mean-square distance from it is within about a millionth of their distance from the origin, since F32s can't say much more. So keep small shapes near the origin: a triangle 16 across is a line if it's 5,000,000 away. Fewer than three points always do.
- **Bad input.** A call fails with `:not_finite(index)` for a NaN or an infinity, and with `:too_large(index)` if an answer won't fit in an F32. It panics to make a `Group` whose two sides differ in size.

## Speed
bench/frames.stet times the frames of a simulation. These are its mean times for a frame, on a shared 2.1 GHz Xeon, where they vary by a fifth or so.

| Call | Items | Four cores | One core | Four cores, without AVX-512 |
|-|-|-:|-:|-:|
| `decompose` | 20,000 | 0.38 ms | 0.8 ms | 0.45 ms |
| `nearest_rotations` | 20,000 | 0.25 ms | 0.65 ms | 0.32 ms |
| `principal_axes` | 20,000 | 0.26 ms | 0.6 ms | 0.30 ms |
| `align` | 5,000 groups, of 113,000 points in all | 0.31 ms | 0.95 ms | 0.46 ms |

bench/main.stet times each call alone. A call with one item takes 1 or 2 us.

A batch of more than 256 matrices or 64 groups is shared among the cores, unless `STET_CORES` is 1. The answers are the same on any number. Each group is summed on one core, however large it is. Besides the list that it returns, a call only needs about 40 KB of stack on each core.

Entries that are subnormal, or some twenty orders of magnitude apart within one matrix, can make a batch ten times slower.

## What's proved and what's tested
**Proved,** for every batch, by the claims in jacobi3.stet, proved.stet and core/moments.stet. They cover the calls that return or fail.
- **Each item gets its own answer,** in order. No bit of it depends on the item's place or on what else is in the batch, not even the sign of a zero.
- **The tuned sweeps equal a plain version's.** Factors, ranks, sweep counts and nearest rotations are bit for bit those of core/plain.stet, which takes one matrix at a time, and shares only `Matrix`'s and `Symmetric`'s own methods with the code. A rank is at most 3. That the plain version's answers are accurate is only tested.
- **A refusal names the first bad item, and a batch with none is answered.** `:not_finite` means that the item does hold a NaN or an infinity. `:too_large` means that it doesn't, and that its stretches, eigenvalues or translation didn't come out finite. That this happens only when the true ones are too large, or within rounding of it, is only tested. `nearest_rotations` never fails with `:too_large`.
- **No stretch, eigenvalue or translation that's returned is a NaN or an infinity,** because each is checked on every call. Nor is any entry of a motion's rotation, since it would reach the translation. That the other calls' rotations are finite is only tested.
- **A group of fewer than three points is never aligned.** Any answer for it is `:collinear`. Finding longer lines, and ties, is only tested.
- **Each match in a group is summed once.** The centers and the sums of products are bit for bit those of core/plain_sums.stet, which takes one match at a time.
- **A group gets the answer that it would get alone,** from those sums and the plain version's factors. That claim shares the rest of `align`'s arithmetic with the code, so it doesn't say that the motion is the best.
- **No index, conversion or integer sum can panic,** and the recursion that sums a large group ends.

**Only tested,** on generated input that favors ties, lost ranks and extreme scales. The matrix calls also get all 19,683 matrices of -1, 0 and 1.
- The factors multiply back, and every rotation is a true one and no mirror image, as measured in F64.
- Nearest rotations and alignments meet the conditions for being the best, by a check that uses no decomposition.
- Ranks, sweep counts, axes, singular values, eigenvalues and alignments equal those of a second plain version, in tests/plain.stet and tests/plain_align.stet, which scales matrices and sums points in its own way. For the small whole matrices, ranks also equal the exact ones.
- Stretches, eigenvalues, ranks, lines and ties agree with an F64 reference that uses no sweeps (tests/reference.tests). A matrix counts as settled when it's within 2e-7 of its size.
- Shapes that are made to tie are never aligned, even once they're bent by 4e-7 to hide it, and nudging the points by a rounding step doesn't swing a rotation that's returned.
- A rigid copy's motion takes each point to its match, anywhere in the range of an F32.
- Rounded lines of up to a million points are reported as lines, and rods 100,000 times as long as they're wide are still aligned.
- The built code, with real lanes and threads, gives the same bits on one core and on four, with and without AVX-512. That's on 200,000 hard matrices and 10,000 hard groups, and it names the first bad item when several parts of a batch fail (test/built.sh). An ordinary frame still gets the answers that it had before any tuning (test/frames.sh).

**Checked on every call, and not proved:** that the sweeps settle. This is the one `panic` that `stet add` mentions. It would come at the 30th sweep, and no matrix has been seen to need more than 4.

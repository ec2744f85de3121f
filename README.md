# jacobi3

Breaks thousands of three-by-three matrices into rotations and stretches, aligns groups of matched points, and fits measured ones. It runs Jacobi sweeps side by side, with a matrix in each SIMD lane, until each has settled, and shares a large batch among the cores. Its numbers are F32s.

Add it to a program with `stet add PATH/TO/THIS/FOLDER local/jacobi3`.

```stet
import local/jacobi3 { Group, Matrix, Vector }
import vectors { vec3 }

fn main() {
  // A quarter turn of a shape that's stretched by 3 and 2, and pressed flat.
  flat = Matrix.from_rows([0.0, -2.0, 0.0], [3.0, 0.0, 0.0], [0.0, 0.0, 0.0])
  for found in jacobi3.decompose([flat]) {
    Console.print("rank {found.rank}, stretched by {found.stretches.x}")  // rank 2, stretched by 3
  }

  from: List<Vector> = [vec3(0.0, 0.0, 0.0), vec3(2.0, 0.0, 0.0), vec3(0.0, 1.0, 0.0)]
  to: List<Vector> = [vec3(5.0, 6.0, 7.0), vec3(5.0, 8.0, 7.0), vec3(4.0, 6.0, 7.0)]
  for alignment in jacobi3.align([Group { from, to }]) {
    match alignment {
      :aligned(motion) => Console.print("x moves by {motion.translation.x.to_fixed(1)}")  // 5.0
      :collinear | :ambiguous => Console.print("no unique alignment")
    }
  }
}
```

Pass all your matrices in one call, since one alone costs nearly as much as 32. demo/main.stet is a longer example, which `stet build demo/main.stet -o tmp/demo` builds.

| Call | What it returns for each item |
|-|-|
| `decompose(matrices)` | Rotations `u` and `v`, and `stretches`, so that the matrix is `u * diagonal(stretches) * transposed(v)`. The columns of `v` are its principal axes. The result also has `rank`, `sweeps`, `singular_values()` and `nearest_rotation()`. |
| `nearest_rotations(matrices)` | Just the nearest rotation. |
| `principal_axes(symmetric_matrices)` | A rotation `axes` whose columns are the eigenvectors, their `values` from greatest to least, `rank` and `sweeps`. |
| `align(groups)` | `:aligned(motion)`, with the least-squares `rotation` and `translation` from `from` to `to`. It's `:collinear` if either side's points lie along a line, and `:ambiguous` for any other tie, such as a cube with its mirror image. |
| `fit(measured_groups)` | The same for measured points, with weights, a scale, dropped strays and the fit's quality. See [Fitting measured points](#fitting-measured-points). |

- **Mirrors.** Every returned rotation is right-handed. Stretches go from largest to smallest in size, and a matrix that mirrors space gets a negative last one. Below rank 3, that sign is only rounding.
- **Which way the axes point.** In `axes` and in `v`, the first and last columns each have their largest coordinate positive, for every matrix. "Largest" ignores signs, and is judged on the returned numbers. If several are exactly as large, the earliest of x, y and z decides. The middle column points whichever way makes a rotation, and `u`'s columns follow `v`'s.
- **A slowly turning axis can still flip,** when another of its coordinates becomes the largest: (0.71, -0.70, 0) is followed by (-0.70, 0.71, 0). The middle axis flips with it. Where two coordinates are nearly as large, rounding can decide.
- **Accuracy.** The factors multiply back to within 4e-6 of the matrix's Frobenius norm, plus one step of the smallest F32. A rotation's columns are orthonormal to within 4e-6. A search for the worst errors, through about a billion matrices, found 1.6e-6.
- **Nearest** is measured beside the whole matrix too. For one of rank 1, the roll about its long axis can be anything, even if the matrix is symmetric. Only `decompose` gives the rank that warns of this.
- **Rank** counts the singular values that are more than 2e-6 (`rank_tolerance`) times the largest.
- **Lines.** Points lie along a line if their root-mean-square distance from it is within about a millionth of their distance from the origin, since F32s can't say much more. So keep small shapes near the origin: a triangle 16 across is a line if it's 5,000,000 away. Fewer than three points always do.
- **Bad input.** Any call but `fit` fails with `:not_finite(index)` for a NaN or an infinity, and with `:too_large(index)` if an answer won't fit in an F32. It panics to make a group whose two sides, or whose weights, differ in size.

## Fitting measured points
```stet
limit = Limit { distance: 0.01, most_dropped: 2 }
for found in jacobi3.fit([MeasuredGroup { from, to, weights, limit }]) {
  match found {
    :fitted(fit) => Console.print("dropped {fit.dropped}, error {fit.error}, play {fit.play}")
    :collinear | :ambiguous => Console.print("no unique fit")
    :no_fit => Console.print("too many strays")
    :refused(why) => Console.print("{why}")
  }
}
```

| Option | What it does |
|-|-|
| `weights` | Gives each match a weight, which is otherwise 1. A weight of 0 hides its match, even if that has a NaN. |
| `has_scaling` | Also finds one positive scale, which is otherwise exactly 1. |
| `limit` | Gives the `distance` that a kept match may miss by, and the `most_dropped` to meet it. |

`fit.apply(point)` scales a point, turns it and then shifts it. A match's *miss* is the distance from there to its partner, rounding and all. A match is *kept* unless it's hidden or dropped. The best fit has the least weighted sum of squared kept misses.

| A fit's field | What it is |
|-|-|
| `rotation`, `translation`, `scale` | The best fit. |
| `dropped` | The dropped matches' positions, increasing. They count from 0, and count hidden matches too. |
| `error` | The root of the weighted mean of the squared kept misses. |
| `worst_miss` | The worst kept miss. |
| `play` | How far the moved points can turn about their loosest axis before the sum doubles, in radians. It's pi if it never does. A noisy wand has a small error, but a large play. |

- **A safe limit** leaves room for rounding, on top of your noise: `4e-6 * max(scale * a, b)`. There `a` and `b` are the farthest that a kept `from` and `to` point are from the origin, or 1e-37 if that's more. So points 2,000 out that are scaled by 1,000 need a limit of 8, however near their partners are to the origin. To use less, move `from` near the origin first. An exact copy meets the safe limit whatever its weights, unless it's a line, a tie or out of range.
- **Uneven weights magnify noise.** A small error in a heavy match can swing the best fit, and the light matches with it. The most that it can grow is the root of the *unevenness*, which is the total kept weight over the lightest. Rounding your points to F32s is such an error. The safe limit covers that up to an unevenness of 400. Beyond it, multiply the limit by `sqrt(unevenness / 400)` to cover the worst case, which is a short hinge with a light match far from it.
- **Strays.** While a kept match misses by more than the limit, one match is dropped, and the rest are fitted again. It's the one whose removal leaves the least sum with every kept match counted equally, whatever it weighs. If only three are left, or no more may be dropped, it's `:no_fit`.
- **Ties.** A stray can make a tie. So if even a tie's least error is over the limit, and a match may still be dropped, one is dropped in the same way. An error within rounding of the limit may go either way. Any other tie is `:ambiguous`.
- **Lines come first.** If the kept matches are a line, that's the result, before any drop and after each. So hide a lost marker, and don't park it at 1e30.
- **A stray or a heavy match makes a line or a tie sooner far from the origin.** Both are judged with the weights, and beside the points' distance from the origin. These are enough to do it, for a shape that's 2 across:

  | Its distance from the origin | A stray that's this far off | One match that's this many times heavier |
  |-:|-|-|
  | 0 | 1e7 makes a line | 1e13 makes a line |
  | 1,000 | 1e5 makes a tie | 1e7 makes a line |
  | 10,000 | 1e4 makes a tie | 1e5 makes a line |

- **Refusals** spoil only their own group. In order, they're `:bad_limit` if it's negative or isn't finite, `:bad_weight(position)` or `:bad_coordinate(position)` for the first bad match, and `:out_of_range` if a fit's number or a moved kept point would overflow, or the scale would be subnormal or 0.

## Speed
bench/frames.stet times the frames of a simulation. These are its mean times for a frame, on a shared 2.1 GHz Xeon, where they vary by a fifth or so.

| Call | Items | Four cores | One core | Four cores, without AVX-512 |
|-|-|-:|-:|-:|
| `decompose` | 20,000 | 0.38 ms | 0.8 ms | 0.45 ms |
| `nearest_rotations` | 20,000 | 0.25 ms | 0.65 ms | 0.32 ms |
| `principal_axes` | 20,000 | 0.26 ms | 0.6 ms | 0.30 ms |
| `align` | 5,000 groups, of 113,000 points in all | 0.31 ms | 0.95 ms | 0.46 ms |

bench/main.stet times each call alone. A call with one item takes 1 or 2 us. These are its times for 10,000 items, on an AMD EPYC that's two or three times as fast as that Xeon.

| Call | Four cores | One core |
|-|-:|-:|
| `align`, 8 points each | 0.15 ms | 0.5 ms |
| `fit`, 8 points each | 0.6 ms | 2.4 ms |
| `fit`, 64 points each | 1.9 ms | 7.4 ms |
| `fit`, 8 points with all three options | 0.65 ms | 2.7 ms |
| The same, with a stray to drop from every group | 4.7 ms | 18 ms |
| `Motion.apply` | | 5.5 us |

Each drop tries every match of its group, at about 70 ns apiece. So it takes 0.7 s to drop 10 of a million, or 1,000 of 10,000. Applying a motion or a fit takes five times as long for a point beyond 1e19, which is moved in F64 and needs a small allocation.

A batch of more than 256 matrices or 64 groups (16 for `fit`) is shared among the cores, unless `STET_CORES` is 1. The answers are the same on any number. Each group is summed on one core, however large it is. Besides the list that it returns, a call only needs about 40 KB of stack on each core. `fit` also takes 4 KB of heap there, and 12 bytes for each match of a group that it drops from.

Entries that are subnormal, or some twenty orders of magnitude apart within one matrix, can make a batch ten times slower.

## What's proved and what's tested
No proof says that an answer is accurate. That the factors multiply back, that a rotation is never a mirror image, and that a motion or a fit is the best are only tested.

The proofs cover every batch, unless the call panics because its sweeps don't settle (see the last paragraph). Their claims are in jacobi3.stet, proved.stet, core/axis_rules.stet, core/moments.stet and core/promises.stet.

**Proved of all five calls:**
- **Each item gets its own answer,** in order. No bit of it depends on the item's place or on what else is in the batch, not even the sign of a zero.
- **No index, conversion or integer sum can panic,** and the recursion that sums a large group ends.

**Proved of every call but `fit`:**
- **Factors, ranks, sweep counts and nearest rotations equal a plain version's,** bit for bit. That's core/plain.stet, which takes one matrix at a time and has its own copy of the sweeps. A decomposition's methods, `nearest_rotation()` and `singular_values()`, are only tested.
- **The first and last axes have their largest coordinates positive,** with the earliest deciding a tie. The proof leaves out an axis that's zero or isn't finite. That there's never such an axis is only tested.
- **Pointing the axes only changes signs.** It reverses two axes or none, and the same columns of `u`. So each axis stays on its line, and no value, stretch, rank or sweep count changes.
- **A failure names the first bad item, and a batch with none is answered.** `:not_finite` means that the item does hold a NaN or an infinity. `:too_large` means that it doesn't, and that its stretches, eigenvalues or translation didn't come out finite. That this happens only when the true ones are too large, or within rounding of it, is only tested. `nearest_rotations` never fails with `:too_large`.
- **No stretch, eigenvalue or motion has a NaN or an infinity.** This is checked on every call. That the rotations from the three matrix calls are finite is only tested.
- **A group of fewer than three points is never aligned.** Any answer for it is `:collinear`. Finding longer lines, and ties, is only tested.
- **`align` counts each match once.** Its centers and sums are bit for bit those of core/plain_sums.stet, which takes one match at a time. Getting the right motion from them is only tested.

**Proved of `fit`:**
- **Every kept match lands within the limit,** when it's moved by `fit.apply` and the distance is measured in F64. This is checked on every call. That `apply` moves a point as the fit's scale, rotation and translation say is only tested.
- **No number in a fit is a NaN or an infinity,** and its scale is positive and not subnormal. These are checked on every call too. Without scaling, the scale is exactly 1.
- **A bad limit is refused, or else the first bad match,** with its position and the right reason. A group with neither can only be refused as out of range.
- **The dropped positions increase,** none is hidden, there are no more than the limit allows, and at least three matches are kept. Which matches are dropped is only tested.
- **Only a group with a limit gets `:no_fit`.**
- **A group with no options gets `align`'s verdict and motion,** bit for bit, unless it's refused.

None of these says that a good group gets a fit. That `:collinear`, `:ambiguous`, `:no_fit` and `:out_of_range` are given only when they should be is only tested. So is that each match counts by its weight, and that hidden and dropped matches have no pull.

**Only tested,** on generated input that favors ties, lost ranks and extreme scales. The matrix calls also get all 19,683 matrices of -1, 0 and 1.
- The factors multiply back, and every rotation is a true one and no mirror image, as measured in F64.
- Nearest rotations and alignments meet the conditions for being the best, by a check that uses no decomposition.
- Ranks, sweep counts, axes, singular values, eigenvalues and alignments equal those of a second plain version, in tests/plain.stet and tests/plain_align.stet, which scales matrices and sums points in its own way. For the small whole matrices, ranks also equal the exact ones.
- Stretches, eigenvalues, ranks, lines and ties agree with an F64 reference that uses no sweeps (tests/reference.tests). A matrix counts as settled when it's within 2e-7 of its size.
- Shapes that are made to tie are never aligned, even once they're bent by 4e-7 to hide it, and nudging the points by a rounding step doesn't swing a rotation that's returned.
- A rigid copy's motion takes each point to its match, anywhere in the range of an F32.
- A moved point is accurate at any size, and is infinite only if it won't fit.
- A fit meets the conditions for being the best over its kept matches, and its error, worst miss and play are what's measured by moving the points.
- Strays are dropped as in a slow model that refits without each match in turn (tests/strays.tests), and the fit is the same as if they'd been hidden. A noisy copy with one clear stray loses just that, with weights up to 1e12 apart.
- A tie loses a match just when its error is over the limit and one may be dropped. A marker that's lost far from the origin is dropped, unless it makes a line.
- An exact copy meets the safe limit and loses no match, at any scale, and with any weights that leave it no line or tie. So does a rounded one, once the limit is widened for its weights (tests/copies.tests).
- Whole weights make the same lines and ties as repeated matches do, and multiplying the weights only changes the rounding.
- Rounded lines of up to a million points are reported as lines, and rods 100,000 times as long as they're wide are still aligned.
- The built code, with real lanes and threads, gives the same bits on one core and on four, with and without AVX-512. That's on 200,000 hard matrices, 10,000 hard groups to align, 30,000 to fit and a few of a million matches, and it names the first bad item when several parts of a batch fail (test/built.sh). An ordinary frame still gets the answers that it had before any tuning, but for the signs that pointing the axes changed (test/frames.sh).

**Checked on every call, and not proved:** that the sweeps settle. This is the one `panic` that `stet add` mentions. It would come at the 30th sweep, and no matrix has been seen to need more than 4.

# jacobi3

jacobi3 is a Stet package for graphics and simulation code. It tells you how each of thousands of three-by-three matrices turns and stretches space, and finds the motion that best aligns one set of points with another. It uses Jacobi sweeps, which are rounds of small rotations that repeat until a matrix has settled. Its numbers are F32s.

## Decomposing matrices
Add the package to a program with `stet add PATH/TO/THIS/FOLDER local/jacobi3`. Then put this in src/main.stet, and run it with `stet run src/main.stet`.

```stet
import local/jacobi3 { Matrix }

fn main() {
  // This stretches a shape by 3 and 2, presses it flat, and gives it a quarter turn.
  flat = Matrix.from_rows([0.0, -2.0, 0.0], [3.0, 0.0, 0.0], [0.0, 0.0, 0.0])
  for found in jacobi3.decompose([flat, Matrix.identity()]) {
    stretches = found.stretches
    Console.print("rank {found.rank}, stretches {stretches.x}, {stretches.y} and {stretches.z}")
  }
}
```
```text
rank 2, stretches 3, 2 and 0
rank 3, stretches 1, 1 and 1
```

Each call takes a batch, and returns a result for each item, in order. Pass all your items in one call, since one matrix alone costs nearly as much as 32. demo/main.stet is a longer example.

| Call | What it returns for each item |
|-|-|
| `decompose(matrices)` | Rotations `u` and `v`, and `stretches`, so that the matrix is `u * diagonal(stretches) * transposed(v)`. The columns of `v` are its principal axes. There's also `rank`, `sweeps`, `singular_values()` and `nearest_rotation()`. |
| `nearest_rotations(matrices)` | Just the nearest rotation. |
| `principal_axes(symmetric_matrices)` | A rotation `axes` whose columns are the eigenvectors, their `values` from greatest to least, `rank` and `sweeps`. |
| `align(groups)` | The least-squares `rotation` and `translation` from a group's `from` points to its `to` points. |
| `fit(measured_groups)` | The same for measured points, with weights, a scale, dropped strays and the fit's quality. |

## Aligning points
A group matches `from[i]` with `to[i]`. It has no one best motion if either side lies along a line, or if several rotations tie, as for a cube and its mirror image.

```stet
import local/jacobi3 { Group, Vector }
import vectors { vec3 }

fn main() {
  from: List<Vector> = [vec3(0.0, 0.0, 0.0), vec3(2.0, 0.0, 0.0), vec3(0.0, 1.0, 0.0)]
  to: List<Vector> = [vec3(5.0, 6.0, 7.0), vec3(5.0, 8.0, 7.0), vec3(4.0, 6.0, 7.0)]
  match jacobi3.align([Group { from, to }])[0] {
    :aligned(motion) => Console.print("x shifts by {motion.translation.x.to_fixed(1)}")
    :collinear => Console.print("the points lie along a line")
    :ambiguous => Console.print("several rotations tie")
  }
}
```
```text
x shifts by 5.0
```

## Fitting measured points
Use `fit` when some points may be missing, doubtful or wrong.

```stet
import local/jacobi3 { Limit, MeasuredGroup, Vector }
import vectors { vec3 }

fn main() {
  // A cube's corners are doubled, turned and shifted. Corner 1 isn't seen, and corner 4 strays.
  from: List<Vector> = List.filled_by(8, n => vec3(F32(n % 2), F32(n / 2 % 2), F32(n / 4)))
  var to = from.map(p => vec3(5.0 - 2.0 * p.y, 6.0 + 2.0 * p.x, 7.0 + 2.0 * p.z))
  to[1].x = F32.nan()
  to[4].z += 0.5

  weights: List<F32> = [1.0, 0.0, 1.0, 1.0, 1.0, 1.0, 1.0, 1.0]
  limit = Limit { distance: 0.01, most_dropped: 2 }
  match jacobi3.fit([MeasuredGroup { from, to, weights, has_scaling: true, limit }])[0] {
    :fitted(fit) => Console.print("scale {fit.scale.to_fixed(1)}, dropped {fit.dropped}")
    :collinear | :ambiguous => Console.print("no unique fit")
    :no_fit => Console.print("too many strays")
    :refused(why) => Console.print("{why}")
  }
}
```
```text
scale 2.0, dropped [4]
```

You can leave out any of the three options.
- `weights` gives each match a weight, which is otherwise 1. A weight of 0 hides its match, even if that has a NaN.
- `has_scaling` also finds one positive scale, which is otherwise exactly 1.
- `limit` gives the `distance` that a kept match may miss by, and how many may be dropped to meet it. Choose a [safe limit](#fits).

`fit.apply(point)` scales a point, turns it and then shifts it. A match's *miss* is the distance from there to its partner, rounding and all. A match is *kept* unless it's hidden or dropped. The best fit has the least weighted sum of squared kept misses.

| A fit's field | What it is |
|-|-|
| `rotation`, `translation`, `scale` | The best fit. |
| `dropped` | The dropped matches' positions, increasing. They count from 0, and count hidden matches too. |
| `error` | The root of the weighted mean of the squared kept misses. |
| `worst_miss` | The worst kept miss. |
| `play` | How far the moved points can turn about their loosest axis before the sum doubles, in radians, or pi if it never does. A noisy wand has a small error, but a large play. |

## What's proved and what's tested
**These are proved** of every batch whose sweeps settle:
- No bit of an item's answer depends on the rest of its batch, and no index, conversion or integer sum can panic.
- The three matrix calls return the same bits as a plain version that takes one matrix at a time, including ranks and sweep counts. `align`'s sums also equal a plain version's, so each match counts once.
- The first and last axes have their largest coordinates positive, unless they're zero or aren't finite. Pointing them that way only changes signs.
- Bad input is reported for the first item or match that's at fault, with the right reason. Good input can only fail as `:too_large`, or be refused as `:out_of_range`.
- `align` never aligns fewer than three points. With no options, `fit` gives `align`'s verdict and motion, unless it refuses the group.
- `fit` drops no hidden match and no more than you allow, lists them in order, and keeps at least three. Only a group with a limit gets `:no_fit`, and only one with scaling gets a scale other than 1.

**These are checked on every call:**
- Every kept match lands within the limit when `fit.apply` moves it. No stretch, eigenvalue, motion or fit has a NaN or an infinity, and a scale is positive and not subnormal. It's proved that no answer escapes these checks.
- The sweeps settle. This isn't proved, and is the one `panic` that `stet add` mentions. It would come at the 30th sweep, and no matrix has been seen to need more than 4.

**These are only tested,** since no proof says that an answer is accurate:
- The factors multiply back, and every rotation is finite, true and no mirror image.
- A rotation, a motion or a fit is the best one. Each match counts by its weight, and hidden and dropped ones have no pull.
- Lines, ties, `:no_fit` and answers out of range are reported just when they should be. The right matches are dropped, and an exact copy meets the safe limit.
- A fit's error, worst miss and play are right, and so are the methods, such as `apply` and `singular_values`.
- The built code gives the same bits on one core and on four, with and without AVX-512.

The claims are in jacobi3.stet, proved.stet, core/axis_rules.stet, core/moments.stet and core/promises.stet. The tests favor ties, lost ranks and extreme scales, and compare the answers with slow models and an F64 reference. `stet prove --thorough` and `stet test --thorough --scripts` run them all.

## Limits and advice
### Bad input
- Any call but `fit` fails for the first bad item of its batch. It's `:not_finite(index)` for a NaN or an infinity, and `:too_large(index)` if the answer won't fit in an F32. `nearest_rotations` takes any finite matrix.
- `fit` never fails, and a refusal spoils only its own group. The first reason is `:bad_limit`, for one that's negative or isn't finite. Next is `:bad_weight(position)` or `:bad_coordinate(position)`, for the first bad match. Last is `:out_of_range`, if a fit's number or a moved kept point would overflow, or the scale would be subnormal or 0.
- It panics to make a group whose two sides, or whose weights, differ in size.

### Matrices
- **Accuracy.** The factors multiply back to within 4e-6 of the matrix's Frobenius norm, plus one step of the smallest F32. A rotation's columns are orthonormal to within 4e-6. A matrix counts as settled when it's within 2e-7 of its size.
- **Rank** counts the singular values that are more than 2e-6 (`rank_tolerance`) times the largest.
- **Mirrors.** Stretches go from largest to smallest in size, and a matrix that mirrors space gets a negative last one. Below rank 3, that sign is only rounding.
- **Nearest** is measured beside the whole matrix. At rank 1, the roll about the long axis can be anything, even if the matrix is symmetric. Only `decompose` gives the rank that warns of this.
- **Axes.** In `axes` and `v`, the first and last columns each have their largest coordinate positive. That's judged on the returned numbers, ignoring signs, and the earliest of x, y and z wins a tie. The middle column points whichever way makes a rotation, and `u`'s columns follow `v`'s.
- **A slowly turning axis can still flip,** and the middle one with it, when another coordinate becomes the largest: (0.71, -0.70, 0) is followed by (-0.70, 0.71, 0). Where two are nearly as large, rounding can decide.

### Lines and ties
Points lie along a line if their root-mean-square distance from it is within about a millionth of their distance from the origin. Fewer than three always do. So keep small shapes near the origin: a triangle 16 across is a line if it's 5,000,000 away.

`fit` judges lines and ties with the weights, so whole weights count as repeated matches do. A line is the result as soon as the kept matches make one, before any drop or after it. So hide a lost marker, and don't park it at 1e30. Each of these is enough to spoil a shape that's 2 across:

| Its distance from the origin | A stray that's this far off | One match that's this many times heavier |
|-:|-|-|
| 0 | 1e7 makes a line | 1e13 makes a line |
| 1,000 | 1e5 makes a tie | 1e7 makes a line |
| 10,000 | 1e4 makes a tie | 1e5 makes a line |

### Fits
- **A safe limit** adds `4e-6 * max(scale * a, b)` to your noise, since even an exact copy seldom meets a limit of 0. There `a` and `b` are the farthest that a kept `from` and `to` point are from the origin, or 1e-37 if that's more. So points 2,000 out that are scaled by 1,000 need a limit of 8. To use less, move `from` near the origin first. An exact copy meets the safe limit whatever its weights, unless it's a line, a tie or out of range.
- **Uneven weights magnify noise,** including the rounding of your points to F32s. An error in a heavy match can grow by up to the root of the *unevenness*, which is the total kept weight over the lightest. The safe limit covers rounding up to an unevenness of 400. Beyond that, multiply it by `sqrt(unevenness / 400)`.
- **Strays** are dropped one at a time, while a kept match misses by more than the limit. The one that goes is the one whose removal leaves the least sum, with every kept match counted equally. If only three are left, or no more may be dropped, it's `:no_fit`.
- **A stray can make a tie.** So a tie also loses a match, if its least error is over the limit and one may be dropped. An error within rounding of the limit may go either way. Any other tie is `:ambiguous`.

## Speed
The package works on a matrix in each SIMD lane. It shares a batch of more than 256 matrices or 64 groups (16 for `fit`) among the cores, unless `STET_CORES` is 1. Each group is summed on one core, however large it is.

| Call | Items | Four cores | One core |
|-|-|-:|-:|
| `decompose` | 20,000 | 0.38 ms | 0.8 ms |
| `nearest_rotations` | 20,000 | 0.25 ms | 0.65 ms |
| `principal_axes` | 20,000 | 0.26 ms | 0.6 ms |
| `align` | 5,000 groups, of 113,000 points in all | 0.31 ms | 0.95 ms |
| `fit` | 10,000 groups of 8 | 0.6 ms | 2.4 ms |
| `fit` | 10,000 groups of 64 | 1.9 ms | 7.4 ms |
| `fit`, with all three options | 10,000 groups of 8, each with a stray | 4.7 ms | 18 ms |

The first four rows are from bench/frames.stet on a shared 2.1 GHz Xeon, where four cores take up to half as long again without AVX-512. The others are from bench/main.stet on an AMD EPYC that's two or three times as fast.

- A call with one item takes 1 or 2 us.
- Each drop tries every match of its group, at about 70 ns apiece. So it takes 0.7 s to drop 10 of a million, or 1,000 of 10,000.
- Entries that are subnormal, or some twenty orders of magnitude apart within one matrix, can make a batch ten times slower.
- Applying a motion or a fit to a point beyond 1e19 takes five times as long, and needs a small allocation.
- Besides its results, a call needs about 40 KB of stack on each core. `fit` also takes 4 KB of heap there, and 12 bytes for each match of a group that it drops from.

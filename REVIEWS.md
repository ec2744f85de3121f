# Reviews

## 2027-01-07, of commit 37df67a
One bug was found, in `fit` with very uneven weights. None was found in the other calls, or in the way that the axes point.

### What was tried
All of it ran on built code, from callers that aren't committed. The reference was Horn's quaternion method, which shares nothing with the package.
- **20 million matrices** went through all three matrix calls, in batches of up to 5,000. They had ties, near ties, lost ranks and mirrors, at sizes from 1e-45 to 1e37. The factors multiplied back to within 1.1e-6, and rotations were true to within 1.7e-6. Order, ranks, nearest rotations and pointing were right, and none took more than 4 sweeps.
- **1.2 million groups** went through `fit`, against a 128-bit model that refits without each match. They had rods, flat shapes, repeated points, mirrors, strays, hidden NaNs and scaling, with weights up to 1e12 apart and sizes from 1e-42 to 1e38. Every fit's error was the least to within rounding.
- **Exact copies in whole numbers** had one, two or three heavy matches, with and without a stray. That found the bug.
- The ticket's six cases, bad items in two parts of one batch, `align` on groups of 0 to 3 points, and `fit` on rods of a million points.

ARM, wasm and builds without AVX-512 weren't tried.

### Bug: with two very heavy matches, an exact copy is told that it has no fit
Two matches are given a large weight, as if to pin a hinge. `to` is `from` after an exact quarter turn about z.

| `from` | `to` | Weight |
|-|-|-|
| (-5, -5, 3) | (5, -5, 3) | 1e9 |
| (2, 4, -5) | (-4, 2, -5) | 1e9 |
| (0, 2, -2) | (-2, 0, -2) | 1 |
| (-3, -4, 1) | (4, -3, 1) | 1 |

The limit is 0.0002, with 0, 1 or 2 drops allowed, and there's no scaling.

- **The right answer** is the quarter turn, with nothing dropped, since it misses by 0. README.md says to leave a limit room for "a few millionths of your coordinates", and this leaves 40 millionths of the largest. `fit` doesn't count the group as a line or a tie.
- **The program gives** `:no_fit`. With no limit, it gives a fit whose worst miss is 0.00044. With no weights, the worst miss is 6e-7.

It grows with the weights. Take (4, -2, 4), (-5, 5, -2), (2, 0, 3), (0, 5, -1) through the same turn, with weights 1e11, 1e11, 1, 1. The worst miss is 0.025. A limit of 0.01 gives `:no_fit`, or `:collinear` if a drop is allowed.

Of 300,000 such copies at each weight, the share that missed by more than 5e-5 was none at 1e8, 0.3% at 1e9, 15% at 1e10 and half at 1e11. The weighted error stays within rounding, and `worst_miss` tells the truth.

### For the owner to decide
Each of these was seen. The written rules allow it, but it could hurt a user.
1. **Beside two heavy matches, a good match can be dropped before the stray.** Take (5, -5, -4), (-2, 3, -2), (1, 3, 0), (1, -1, -3), (4, 5, -3) through the same turn, and add 0.1 to the last partner's z. Use weights 1e9, 1e9, 1, 1, 1 and a limit of 0.001. Dropping position 4 leaves an exact copy, and hiding it gives a worst miss of 1e-6. But one allowed drop gives `:no_fit`, and two drop positions 2 and 4. The sums differ by about as much as rounding the heavy points would make, so they may count as "equal within rounding". A stray of 0.01 was missed in the same way at weights of 1e7. Should that count as equal?
2. **Dropping a share of a large group takes quadratic time.** With a tenth of the matches astray, 10,000 took 0.8 s, 40,000 took 14 s and 100,000 took 79 s. README.md gives the cost of each drop. Is `fit` meant for scans of that size?
3. **Far from the origin, a stray or a heavy match spoils a group much sooner than the documents' examples say.** Should they warn of that?
   - README.md warns of a stray that's "millions of times farther out". Take the corners and center of a cube 2 across, at (10000, 0, 0), matched with themselves. If the center's partner is 10,000 off in z, the result is `:ambiguous`, though a drop is allowed.
   - NOTES.md warns of a match that outweighs the rest "a trillion times". For (1001, 0, 0), (999, 0, 0), (1000, 1, 0), (1000, -1, 0) matched with themselves, a first weight of 1e7 already gives `:collinear`.

## 2027-01-07, a second review, of commit 08d22ed
The code is as the first review saw it, and its bug is still there. This one looked where that one didn't, and found one more small bug, in `fit` with a large scale.

### What was tried
The callers aren't committed. They got the package by `stet add`, and README.md's first example prints what it says. The reference for groups was Horn's method in 128 bits.
- **Other builds.** tests/built.stet prints the same digest as native code, as Wasm and as JavaScript. The next two trials gave the same bits with and without AVX-512.
- **12 million matrices** had random bits, rows and columns up to 1e25 apart, triangles, near permutations, signed zeros or subnormal entries. The factors multiplied back to within 1.2e-6, plus a step. Order, pointing, a mirror's sign and a decomposition's two methods were right. A diagonal matrix with no negative entry got the identity, in 0 sweeps.
- **300,000 groups went straight to `align`, and 900,000 to `fit`.** They were rods, plates and clusters with one far point, up to a million sizes from the origin, with ordinary weights or none. Lines ended at 1.0 to 1.4 millionths, and no copy without noise was called a tie. Where noise outweighed rounding, the play was right to 0.02%. Reversing the matches and multiplying the weights changed no verdict.
- **231,000 groups with strays** had markers swapped, repeated, left at the origin or thrown far off. Their drops were all the reference's. Another 9,000 were too close to call, and ties were taken from `fit` itself.
- **Large groups:** strays among 300,000 matches, and lines of up to 10 million points with just two off the line. Repeated points, extreme sizes and extreme weights didn't slow the drops by more than a quarter or so.
- Calls from inside a parallel loop and from 50 tasks at once, empty batches, an empty group, and entries at the largest F32.

ARM wasn't tried.

### Bug: an exact copy that's scaled up gets no fit, or loses a good match
Points in kilometers, far from their origin, are matched with local points in meters. `to` is exactly `from` less (2000, 0, 0), times 1000, and turned about z with a cosine of 0.6.

| `from` | `to` |
|-|-|
| (2001, 0, 1) | (600, 800, 1000) |
| (2001, 1, 1) | (-200, 1400, 1000) |
| (2000, 0, 0) | (0, 0, 0) |
| (2001, 0, 0) | (600, 800, 0) |

There's scaling, a limit of 0.02 and no weights.

- **The right answer** is a fit with a scale of 1000 and nothing dropped. README.md says to leave a limit room for "a few millionths of your coordinates", and this leaves 10 millionths of the largest on either side.
- **The program gives** `:no_fit`. If a drop is allowed, it drops position 2, which is a perfect match. With no limit, the worst miss is 0.125, or 62 millionths. With 2000 taken off each x of `from`, it's 0.0002.

Of 95,000 such copies of four whole points, 6% got `:no_fit`. `worst_miss` tells the truth. It may be the README's advice that's wrong: measured against the coordinates of `from` after scaling, no copy in the trials above had a worst miss more than 1.4 millionths from the true one.

### For the owner to decide
The written rules allow both of these, but they could hurt a user.
1. **Giving a doubtful marker a low weight can stop it from being dropped.** It still has to meet the limit, but dropping a good match lowers the sum more. Match a unit cube's corners with themselves, but raise the partner by 0.01 in z where x + y + z is odd, and lower it by 0.01 elsewhere. Add the center, with its partner 0.1 too high, and set a limit of 0.03.
   - If the center weighs 1 or 0.1, it alone is dropped, and the error is 0.01.
   - If it weighs 0.01, up to four drops give `:no_fit`. Five drop it and four good corners, and report an error of 3e-9.
   - Among random groups of nine, with noise of 0.005 and such a stray, one allowed drop gave `:no_fit` in 86% at a weight of 0.01, and in none at 0.1. Should a drop prefer a match that's over the limit, or should README.md warn of this?
2. **A lost marker that's reported as (0, 0, 0) can make a tie, though a drop is allowed.** This adds to the first review's third point. A cube 0.1 across was turned at random and moved along x, and one corner's partner was set to the origin. The result was `:ambiguous` for 1 turn in 20,000 at a distance of 10, for 0.7% at 1,000, and for 7% at 10,000. README.md only warns of `:collinear`, for a stray that's millions of times farther out.

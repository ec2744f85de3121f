# Notes

## Open questions about the spec
None.

## Rules that must always hold
1. The factors that I get multiply back to my matrix, within tolerance, however large, small or flat it is.
2. A rotation that I get is a true rotation, and never a mirror image.
3. My matrix or group gets its own result, whatever else is in the batch. A matrix's rank and sweep count are the plain version's, and a refusal from `fit` spoils only its own group.
4. What I get is the best, but for rounding. No rotation is nearer to my matrix, and no motion or fit of the kind I asked for suits my kept matches better. So hidden and dropped matches have no pull.
5. If my kept points lie along one line, I'm told that they have no unique alignment, and I don't get a guess.
6. No factor, motion or fit that I get has a NaN or an infinity. If I pass one in, I'm told where it is, unless it's a coordinate of a hidden match.
7. The first and last principal axes that I get lie along the lines that the sweeps found, and each has its largest coordinate positive. If several are exactly as large, the earliest of x, y and z decides.
8. When I apply the fit that I got, every kept match lands within my limit. Its error and worst miss are what I'd measure myself, within rounding.
9. Multiplying all my weights by one positive number changes nothing but rounding. Which match is dropped next doesn't depend on my kept matches' weights at all, but for choices that are equal within rounding.
10. My group with no options gets `align`'s verdict and motion from `fit`, unless it's refused.
11. While a match may still be dropped, I'm not given a tie whose error is over my limit by more than rounding.
12. An exact copy that's no line or tie gets its fit and loses no match, if my limit and weights follow README.md's advice.

## Other rules
- A sweep is counted only if it turned the matrix, so a diagonal matrix takes 0.
- Where several rotations are equally near a matrix, one of them is returned with no warning. A diagonal matrix with no negative entry gets the identity, even if it flattens space, though a 1 may be rounded to just under it.
- `Motion.apply` and `Fit.apply` give an infinity only if the moved point won't fit in an F32. Short of that, they round as F32 arithmetic does. `Matrix.apply` and `Matrix.times` are plain F32 arithmetic, and can overflow partway.
- A group counts as a tie if moving each side's points by about half a millionth of their distance from the origin could make it one, whichever turn is the one that ties.
- A fit on the way that's out of range refuses its group only if its kept matches are within the limit, give or take rounding. Otherwise a match is dropped, or there's no fit.
- A weight or a limit of -0 counts as 0.
- A worst miss is rounded up, so the same group passes with it as the limit.
- A group with no weights gets `align`'s rotation if that meets its limit. If it doesn't, and the group has over 2,000 matches that are nearly all on one line, a finer one is tried before any drop.
- Among drops that are equal within rounding, the match that misses the weighted fit by the most is preferred. For a tie, that's under one of the fits that tie.

# Notes

## Open questions about the spec
- **Which precision?** The spec names none. Everything is F32, as graphics code keeps its data, which also fills a vector with twice as many matrices.
- **Whose principal axes?** They could be a general matrix's axes of stretch, or a symmetric matrix's eigenvectors. The package gives both.
- **Where does a mirror go?** A mirroring matrix isn't a product of rotations and positive stretches. Its smallest stretch is negative, so that both of its rotations stay true ones.
- **Should a nearest rotation that isn't unique be reported?** `nearest_rotations` returns one with no warning, where `align` says `:ambiguous`. Rows (1, 0, 0), (0, 1e-7, 9e-8) and (0, 9e-8, 1e-7) get a roll of 42 degrees, which is as near as the identity to within rounding. The alternative is a case that callers have to match.
- **How thin is a line?** It's judged by the distance from the origin, so a triangle 16 across is `:collinear` at 5,000,000, where an F32's step is 0.5. A tighter limit would give a guess for some lines that were rounded more than once. The alternative is a limit that the caller passes.
- **Should one bad item fail its batch?** It does, so a caller has to mend it and call again. The alternative is a result or a problem for each item.

## Rules that must always hold
1. The factors that I get multiply back to my matrix, within tolerance, however large, small or flat it is.
2. A rotation that I get is a true rotation, and never a mirror image.
3. My matrix's rank and sweep count are the plain version's, whatever else is in the batch.
4. No rotation is nearer to my matrix than the one that I get, and no rigid motion aligns my points better, by more than rounding.
5. If my points lie along one line, I'm told that they have no unique alignment, and I don't get a guess.
6. No factor or motion that I get has a NaN or an infinity. If I pass one in, I'm told where it is.

## Other rules
- A failure names the first bad item of its batch.
- A sweep is counted only if it turned the matrix, so a diagonal matrix takes 0.
- Where several rotations are equally near a matrix, one of them is returned with no warning. A diagonal matrix with no negative entry gets the identity, even if it flattens space, though a 1 may be rounded to just under it.
- `nearest_rotations` takes any finite matrix, even one that `decompose` refuses as too large.
- `Motion.apply` gives an infinity only if the moved point won't fit in an F32. `Matrix.apply` and `Matrix.times` are plain F32 arithmetic, and can overflow partway.
- Every point in a group has the same weight, and a motion never scales.
- A group counts as a tie if moving each side's points by about half a millionth of their distance from the origin could make it one, whichever turn is the one that ties.

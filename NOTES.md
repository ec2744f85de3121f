# Notes

## Open questions about the spec
- **Which precision?** The spec names none. Everything is F32, as graphics code keeps its data, which also fills a vector with twice as many matrices.
- **Whose principal axes?** They could be a general matrix's axes of stretch, or a symmetric matrix's eigenvectors. The package gives both.
- **Where does a mirror go?** A mirroring matrix isn't a product of rotations and positive stretches. Its smallest stretch is negative, so that both of its rotations stay true ones.

## Rules that must always hold
1. The factors that I get multiply back to my matrix, within tolerance, however large, small or flat it is.
2. A rotation that I get is a true rotation, and never a mirror image.
3. My matrix's rank and sweep count are the plain version's, whatever else is in the batch.
4. No rotation is nearer to my matrix than the one that I get, and no rigid motion aligns my points better.
5. If my points lie along one line, I'm told that they have no unique alignment, and I don't get a guess.
6. I never get a NaN or an infinity. If I pass one in, I'm told where it is.

## Other rules
- One bad item fails its whole batch, and the failure names the first one.
- A sweep is counted only if it turned the matrix, so a diagonal matrix takes 0.
- Where several rotations are equally near a matrix, one of them is returned with no warning. A diagonal matrix with no negative entry gets the identity, even if it flattens space, though a 1 may be rounded to just under it.
- `nearest_rotations` takes any finite matrix, even one that `decompose` refuses as too large.
- Every point in a group has the same weight, and a motion never scales.
- A group counts as a tie if moving its points by about a millionth of their distance from the origin could make it one, whichever turn is the one that ties.

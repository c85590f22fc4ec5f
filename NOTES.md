# Notes

## Open questions
- SPEC.md gives no sizes. The package sets no limit, and is timed on dimensions in the thousands.
- SPEC.md doesn't say which side matrices act on. Vectors are rows here, and `v` goes to `v * g`.
- SPEC.md speaks of groups, but splitting doesn't need inverses, so singular matrices are accepted.

## Rules that must always hold
1. Every sum, product and reduction is exactly what the plain, schoolbook method gives.
2. Every subspace that I'm given is preserved by every one of my matrices.
3. The pieces' dimensions add up to the dimension that I started with.
4. The change of basis is invertible, and really turns my matrices into the pieces that I'm given.
5. A piece is called irreducible only with a proof that I can check. Otherwise it's undecided.
6. Evidence that is wrong or malformed is refused, and never accepted or crashed on.

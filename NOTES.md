# Notes

## Open questions
- SPEC.md gives no sizes. The package sets no limit, and is timed on dimensions in the thousands.
- SPEC.md doesn't say which side matrices act on. Vectors are rows here, and `v` goes to `v * g`.
- SPEC.md speaks of groups, but splitting doesn't need inverses, so singular matrices are accepted.
- SPEC.md asks for "a proof of irreducibility". That's taken to be a certificate that `check` accepts.
  Must `check`'s reductions and spins be proved too, which are only tested today?
- SPEC.md gives no speeds. Is it acceptable that reducing a tall matrix can take 30 times as long when
  its equal rows come in long runs?

## Rules that must always hold
1. Every sum, product and reduction is exactly what the plain, schoolbook method gives.
2. Every subspace that I'm given is preserved by every one of my matrices.
3. The pieces' dimensions add up to the dimension that I started with.
4. The change of basis is invertible, and really turns my matrices into the pieces that I'm given.
5. A piece is called irreducible only with a proof that I can check. Otherwise it's undecided.
6. `check` refuses evidence that is wrong or malformed, and never accepts it or crashes on it.

## Other rules
- Pieces come in the order of a chain of subspaces, smallest first. Another seed may give another order.
- A seed gives the same result on any number of cores. Another version of the package may give another
  order, basis and certificates for it, and each version's `check` accepts the other's.
- The pieces needn't be a direct sum, so the blocks below the diagonal may not be zero.
- A piece of dimension 1 always gets a certificate, even with no attempts. Dimension 0 has no pieces.
- "Irreducible" means over the given field. Such a piece may still split over a larger one.
- Equal pieces are listed separately, and aren't matched with each other.
- Only `check` looks for flaws. On evidence that it would refuse, `is_complete` and `dimensions` repeat
  what they're told, and `subspace` may panic.
- `check` accepts an undecided piece whether or not it could be split.

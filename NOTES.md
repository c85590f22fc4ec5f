# Notes

## Open questions
None.

## Rules that must always hold
1. Every sum, product and reduction is exactly what the plain, schoolbook method gives, in any order of
   rows or columns.
2. A split is true. Its change of basis is invertible, and really turns my matrices into its pieces. Their
   dimensions add up to the original, and every subspace that I'm given is preserved by all my matrices.
3. A piece is called irreducible only with a proof that I can check, which is a certificate that `check`
   accepts. Otherwise it's undecided.
4. No check accepts evidence that is wrong or malformed, and no call crashes on it.
5. Pieces are called the same, or different, only when they are, and with evidence that I can check. In
   one catalogue, two pieces share a name just when they're the same, whatever their seeds or bases.
6. After picking, each piece's matrices are exactly its old ones at the places that I listed. The basis,
   and the pieces' order and dimensions, are as they were.
7. A split whose pieces don't add up to its basis is never picked, added or passed by a tally's check.
8. A seed gives the same result on any number of cores.

## Other rules
- There's no limit on sizes, and singular matrices are accepted.
- Pieces come in the order of a chain of subspaces, smallest first. Another seed, or another version of
  the package, may give another order, basis and certificates. Each version's `check` accepts the other's.
- The pieces needn't be a direct sum, so the blocks below the diagonal may not be zero.
- "Irreducible" means over the given field. Such a piece may still split over a larger one.
- A split lists equal pieces separately. A comparison or a catalogue matches them.
- A piece of dimension 1 always gets a certificate, even with no attempts.
- A split of dimension 0 has no pieces. It has a field but no count of matrices, so it fits a catalogue
  with any count.
- On evidence that a check would refuse, looking up a kind and printing a tally repeat what they're told.
- Picking blames the first bad place in the list, before any certificate. A false certificate fails it
  even if the fault is only in a matrix that's left out.
- Picking, adding and a tally's check blame a bad piece before a basis that doesn't fit.

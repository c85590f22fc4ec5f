# Notes

## Open questions
None.

## Rules that must always hold
1. Every sum, product and reduction is exactly what the plain, schoolbook method gives, in any order of
   rows or columns.
2. Every subspace that I'm given is preserved by every one of my matrices.
3. The pieces' dimensions add up to the dimension that I started with.
4. The change of basis is invertible, and really turns my matrices into the pieces that I'm given.
5. A piece is called irreducible only with a proof that I can check. Otherwise it's undecided.
6. No check accepts evidence that is wrong or malformed, and no call crashes on it.
7. Pieces are called the same, or different, only when they are, and with evidence that I can check.
8. In one catalogue, two pieces share a name just when they're the same, whatever their seeds or bases.
9. Picking a split's matrices leaves its basis, and its pieces' order and dimensions, as they were.
10. After picking, each piece's matrices are exactly its old ones at the places that I listed.
11. A split whose pieces don't add up to its basis is never picked, added or passed by a tally's check.
12. A seed gives the same result on any number of cores.

## Other rules
- There's no limit on sizes, and singular matrices are accepted.
- A certificate that `check` accepts counts as a proof of irreducibility.
- Pieces come in the order of a chain of subspaces, smallest first. Another seed may give another order.
- Another version of the package may give another order, basis and certificates for a seed, and each
  version's `check` accepts the other's.
- The pieces needn't be a direct sum, so the blocks below the diagonal may not be zero.
- A piece of dimension 1 always gets a certificate, even with no attempts. Dimension 0 has no pieces.
- "Irreducible" means over the given field. Such a piece may still split over a larger one.
- A split lists equal pieces separately. A comparison or a catalogue matches them.
- On evidence that a check would refuse, `is_complete`, `dimensions`, looking up a kind and printing a
  tally repeat what they're told. `subspace` fails if the pieces or rows that it needs aren't there.
- `check` accepts an undecided piece whether or not it could be split.
- A false certificate, or a field or count that doesn't fit, fails a comparison even if a piece is
  undecided. "Same" and "different" are refused for an undecided piece, even with true evidence.
- A split of dimension 0 has a field but no count of matrices, so it fits a catalogue with any count.
- Picking, adding and a tally's check look at the basis's and inverse's sizes and fields, after the
  pieces, but not at their entries. Whether the pieces make up the original is for the split's own check.
- Picking blames the first bad place in the list, before any certificate. A false certificate fails it
  even if the fault is only in a matrix that's left out.
- A tall or wide matrix takes at most a few times as long to reduce as it would with its rows or
  columns shuffled. A chain of small pieces takes at most a few times as long to split as its transposes.

# Reviews

## 2027-01-08, at 8871df0

One bug, which is about time. I saw no wrong answer and no panic. Times are for an optimized build, on
four cores with AVX-512.

### Bug: reducing a tall matrix takes minutes in one order of rows, and under a second in another

**Input.** A map from the ordered pairs of 1,000 points to the points, listed by first point:

```stet
Matrix.filled_by(:gf3, 1000000, 1000, (r, c) => Int(c == r / 1000 * 37 % 1000)).rank()
```

**Right answer.** 1,000, in about a second. The same rows in another order, `c == r * 37 % 1000`,
take 0.35 s.

**What it did.** It gave 1,000 after 180 s, and after 197 s in another run. Over GF(2) it took 84 s, and
over GF(13) 36 s. Without the `* 37`, GF(3) took 39 s.

NOTES.md allows "30 times as long" when equal rows come in long runs. This is 500 times, and it also
happens with no two rows equal. Take a row for each unordered pair of 2,000 points, with a 1 in the columns
of its two points, over GF(2). The rank is 1,999.
- In the order {0,1}, {0,2}, {0,3} and so on, `rank` takes 0.36 s.
- In the order {0,1}, {0,2}, {1,2}, {0,3}, which `for b in 0..n { for a in 0..b { … } }` gives, it takes 75 s.

`echelon_form`, and `null_space` of the transpose, do the same: 8 s against 0.04 s for 1,000 points.

### For the owner to decide

These are gaps that README.md or NOTES.md names. "The triangle" is README.md's example, modulo 5.
- **Picking can take a certificate away,** though the ticket says that a certified piece stays certified.
  Picking `[0]` from the triangle gives `1a + 2?`, with no failure. The plane really is reducible then, so
  I think that's right. It's the open question in NOTES.md.
- **A tally's check can pass on a damaged catalogue.** In the example's catalogue of 1a, 1b and 2a, add 1
  to 1a's trace, and add the triangle again. It tallies as `1c + 2a`, where 1c is the same as 1a, and
  `tally.check` accepts. Only `known.check()` refuses. The ticket settled that `add` needn't check first.
- **A split that has lost a piece tallies as complete.** Without its last piece, the triangle's split
  passes `pick`, `add` and `tally.check` as `2a`. Only `found.check(whole)` refuses, and that needs the
  original matrices, which someone who picks may not have.
- **Some pieces whose matrices don't commute are slow too,** and README.md only warns of those that do. A
  dihedral group's 10,067 points over GF(13) took 52 s to split, 42 s to check and 40 s to add. The
  symmetric group's took 15 s, 7 s and 7 s, and picking just its cycle took 48 s.

### What I tried

- About 175,000 representations of dimension up to 1,600, in all six fields, with one to five matrices.
  They were nested sums, repeats, extensions, tensor products and transposes, with singular matrices and
  twisted pieces over larger fields among them. Each was split in two bases with two seeds, and then
  tallied, compared and picked. No split left a piece undecided, both tallies always agreed, and each
  picked piece's verdict agreed with a fresh split of it.
- Groups and modules of dimension about 2,000, in their own basis and a random one: elementary abelian,
  Heisenberg, dihedral and affine groups, wreath products and Kronecker modules. Also S400 by its 399
  neighboring swaps. Each split took under a second.
- About 110,000 reductions of matrices that were built from a known echelon form, with zero, sparse and
  repeated rows, at sizes around the edges of words and strips. All were exact.
- The least and greatest Int as an entry, seed and place; 0, 1 and 2^56 attempts; and certificates whose
  polynomial is empty, constant, padded, scaled or a million long.
- README.md's example, from another project that added the package.

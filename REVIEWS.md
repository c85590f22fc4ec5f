# Reviews

## 2027-01-08, at 8871df0

One bug, which is about time. I saw no wrong answer and no panic. Times are for an optimized build, on
four cores with AVX-512.

### Bug: reducing a tall matrix takes minutes in one order of rows, and under a second in another

**Input.** A map from the ordered pairs of 1,000 points to the points, listed by first point:

```stet
Matrix.filled_by(:gf3, 1000000, 1000, (r, c) => Int(c == r / 1000 * 37 % 1000)).rank()
```

**Right answer.** 1,000, in about a second. The same rows in another order, `c == r * 37 % 1000`,
take 0.35 s.

**What it did.** It gave 1,000 after 180 s, and after 197 s in another run. Over GF(2) it took 84 s, and
over GF(13) 36 s. Without the `* 37`, GF(3) took 39 s.

NOTES.md allows "30 times as long" when equal rows come in long runs. This is 500 times, and it also
happens with no two rows equal. Take a row for each unordered pair of 2,000 points, with a 1 in the columns
of its two points, over GF(2). The rank is 1,999.
- In the order {0,1}, {0,2}, {0,3} and so on, `rank` takes 0.36 s.
- In the order {0,1}, {0,2}, {1,2}, {0,3}, which `for b in 0..n { for a in 0..b { … } }` gives, it takes 75 s.

`echelon_form`, and `null_space` of the transpose, do the same: 8 s against 0.04 s for 1,000 points.

### For the owner to decide

These are gaps that README.md or NOTES.md names. "The triangle" is README.md's example, modulo 5.
- **Picking can take a certificate away,** though the ticket says that a certified piece stays certified.
  Picking `[0]` from the triangle gives `1a + 2?`, with no failure. The plane really is reducible then, so
  I think that's right. It's the open question in NOTES.md.
- **A tally's check can pass on a damaged catalogue.** In the example's catalogue of 1a, 1b and 2a, add 1
  to 1a's trace, and add the triangle again. It tallies as `1c + 2a`, where 1c is the same as 1a, and
  `tally.check` accepts. Only `known.check()` refuses. The ticket settled that `add` needn't check first.
- **A split that has lost a piece tallies as complete.** Without its last piece, the triangle's split
  passes `pick`, `add` and `tally.check` as `2a`. Only `found.check(whole)` refuses, and that needs the
  original matrices, which someone who picks may not have.
- **Some pieces whose matrices don't commute are slow too,** and README.md only warns of those that do. A
  dihedral group's 10,067 points over GF(13) took 52 s to split, 42 s to check and 40 s to add. The
  symmetric group's took 15 s, 7 s and 7 s, and picking just its cycle took 48 s.

### What I tried

- About 175,000 representations of dimension up to 1,600, in all six fields, with one to five matrices.
  They were nested sums, repeats, extensions, tensor products and transposes, with singular matrices and
  twisted pieces over larger fields among them. Each was split in two bases with two seeds, and then
  tallied, compared and picked. No split left a piece undecided, both tallies always agreed, and each
  picked piece's verdict agreed with a fresh split of it.
- Groups and modules of dimension about 2,000, in their own basis and a random one: elementary abelian,
  Heisenberg, dihedral and affine groups, wreath products and Kronecker modules. Also S400 by its 399
  neighboring swaps. Each split took under a second.
- About 110,000 reductions of matrices that were built from a known echelon form, with zero, sparse and
  repeated rows, at sizes around the edges of words and strips. All were exact.
- The least and greatest Int as an entry, seed and place; 0, 1 and 2^56 attempts; and certificates whose
  polynomial is empty, constant, padded, scaled or a million long.
- README.md's example, from another project that added the package.

## 2027-01-08, at e62d6a4

A second review, of what the first didn't try. One new bug, which is also about time. I saw no wrong
answer. Times are for an optimized build, on four cores.

### Bug: splitting a chain of small pieces takes minutes, and its transpose takes seconds

**Input.** Two invertible matrices over GF(13). `a` has irreducible blocks of sizes 1, 2, 3 and so on down
its diagonal, and `b` is the identity with one more entry to tie each block to the next.

```stet
fn irreducible(size: Size, edit rng: random.Rng) -> Matrix {
  loop {
    var m = Matrix.filled_by(:gf13, size, size, (r, c) => Int(c == r + 1))
    for c in 0..size { m.set(size - 1, c, rng.below(13)) }
    if m.rank() == size and meataxe.split(Representation.new([m])).pieces.size == 1 { return m }
  }
}

fn chain(blocks: Size) -> List<Matrix> {
  n = blocks * (blocks + 1) / 2
  var a = Matrix.zero(:gf13, n, n), b = Matrix.identity(:gf13, n), at = 0, rng = random.new(1)
  for size in 1..=blocks {
    m = irreducible(size, edit rng)
    for r in 0..size {
      for c in 0..size { a.set(at + r, at + c, m.get(r, c)) }
    }

    if size < blocks { b.set(at, at + size, 1) }
    at += size
  }

  [a, b]
}
```

Call `meataxe.split(Representation.new(chain(110)))`, whose dimension is 6,105.

**Right answer.** Certified pieces of dimensions 1 to 110, in a few seconds. The two matrices' transposes
split in 2.9 s, and the same blocks without the ties in 5 s.

**What it did.** It gave those pieces after 207 s, and a chain of other random blocks took 221 s.
- `chain(90)`, of dimension 4,095, took 59 to 66 s with seeds 0, 1 and 2, and its transposes about 1 s.
  README.md's splits of that size take under half a second.
- With 90 blocks, GF(11) took 64 s and GF(7) 35 s. GF(5) took 4 s, and GF(2) and GF(3) under a second.

README.md warns that a piece whose matrices commute has a slow proof, but that isn't where this time goes.
`found.check(whole)` checks all 110 certificates in 0.05 s.

### For the owner to decide

- **A wide matrix's rank takes longer in one order of columns,** though NOTES.md only names tall ones.
  `Matrix.filled_by(:gf13, n, n * n, (r, c) => Int(r == c / n)).rank()` took 56 s for n = 2,000, against
  4.9 s with `c % n`. For n = 1,000 it was 3.8 s against 0.6 s.
- **A split with a wrong basis passes every call but its own check.** Exchange `basis` and `inverse` in
  README.md's triangle, as a slip in loading it might. `pick`, `add` and `tally.check` accept it, and the
  picked split's `subspace(1)` isn't preserved. NOTES.md says that picking doesn't check the basis.
- **A matrix with no rows loses its width when it's saved** by `to_rows` and `from_rows`. The triangle's
  `subspace(0)` is 0 by 3 and comes back 0 by 0, so multiplying it by `turn` then panics.

### What I tried

- Every pair of 2 by 2 matrices over GF(2), GF(3) and GF(5), every pair of 3 by 3 over GF(2), and six more
  such sets: 794,504 representations, with a catalogue for each set. None was undecided, and each count of
  kinds of the full dimension agreed with a formula or with a separate brute force.
- About 345,000 forged certificates for reducible matrices, with real null vectors. All were refused.
- About 19,000 true certificates that the search didn't make, through `compare`, `add` and `pick`.
- 127 inputs, most of dimension 2,000 to 4,400, each also transposed: Sylow subgroups, SL2's symmetric
  powers, projective lines, 400 transvections, and chains, stars and trees of pieces, with up to 4,096
  kinds. None was left undecided, and no split took over 8 s.
- S363 on its 65,703 pairs over GF(2), which is over 2^32 entries a matrix. It gave `1a + 362a + 65340a`.
- Builds with `--no-avx512`, `--min`, `--dev` and `--js`, 64 cores, and 48 splits at once. Each gave the
  usual results. For `--dev` and `--js` I only compared dimension 552.

# meataxe

A Stet package that splits a group's representation into smaller pieces, with evidence that can be
checked. You give it square matrices over GF(2), GF(3), GF(5), GF(7), GF(11) or GF(13). It returns
the smaller matrices, the change of basis that reveals them, and for each piece either a proof that
it's irreducible or the verdict "undecided". The method is Parker's MeatAxe. It also tells which pieces
are the same, and keeps a catalogue of them, whose names carry over from one example to the next.

Add it to your project with `stet add PATH/TO/THIS/FOLDER local/meataxe`, and then:

```stet
import local/meataxe { Catalogue, Matrix, Representation }

fn main() {
  // The symmetries of a triangle's corners, modulo 5.
  flip = Matrix.from_rows(:gf5, [[0, 1, 0], [1, 0, 0], [0, 0, 1]])
  turn = Matrix.from_rows(:gf5, [[0, 1, 0], [0, 0, 1], [1, 0, 0]])
  whole = Representation.new([flip, turn])

  found = meataxe.split(whole)
  for piece in found.pieces {
    match piece.verdict {
      :irreducible(_) => Console.print("irreducible, of dimension {piece.action.dimension}")
      :undecided => Console.print("undecided, of dimension {piece.action.dimension}")
    }
  }

  // The pieces' matrices are on the diagonal, with zeros above them.
  Console.print("{found.basis.times(turn).times(found.inverse)}")

  // A catalogue is for one field and one count of matrices.
  var known = Catalogue.new(:gf5, 2)
  tally = known.add(found)
  Console.print("{tally}")  // 1a + 2a

  // Negating the flip gives a new line, and the same plane in another basis.
  later = known.add(meataxe.split(Representation.new([flip.scaled(-1), turn])))
  Console.print("{later}")  // 1b + 2a
  for kind in known.kinds { Console.print(kind.name) }  // 1a, 1b, 2a

  // A split of the same matrices in another order fits once they're picked in the catalogue's.
  exchanged = meataxe.split(Representation.new([turn, flip]))
  Console.print("{known.add(meataxe.pick(exchanged, [1, 0]))}")  // 1a + 2a

  known.check()
  tally.check(found, known)
}
```

demo/main.stet is a longer example. Build it with `stet build demo/main.stet -o tmp/demo`.

## Calls

Vectors are rows, and a matrix `g` takes `v` to `v * g`. Entries wrap around the prime, so -1 is fine.

| Call | What it does |
|-|-|
| `Field.of_order(p)` | Returns the field, such as `:gf5`, or none if `p` isn't a prime below 16. |
| `Matrix.from_rows`, `filled_by`, `zero`, `identity` | Make a matrix. `from_rows` fails on rows of different lengths, and makes a 0 by 0 matrix of an empty list. |
| `get`, `set`, `to_rows`, `row_range` | Read and change one. |
| `times`, `plus`, `scaled`, `add_scaled`, `transposed` | Arithmetic. Sizes or fields that don't fit are a panic. |
| `echelon_form`, `rank`, `null_space`, `inverse` | Reductions. `inverse` is none for a singular matrix. |
| `Representation.new(matrices)` | Fails unless there's at least one, and all are square, of one size and over one field. |
| `split(whole, Options { seed, attempts })` | Returns a `Decomposition`. The same seed gives the same result. A piece is undecided after `attempts` random combinations, 100 by default. |
| `found.pieces` | Each has its matrices in `action.generators`, in the original order, and a `verdict`. To search an undecided piece further, split its `action` with another seed. |
| `found.subspace(k)` | A basis of the preserved subspace that the first `k` pieces make up. Fails if there aren't `k` pieces, or the basis has too few rows. |
| `found.dimensions()`, `found.is_complete()` | The pieces' dimensions, and whether all are irreducible. |
| `found.check(whole)` | Checks a decomposition from any source, and fails with the `Flaw` that it finds. Call it first on one that `split` didn't give you, since the calls above take it on trust. |
| `pick(found, places)` | Returns the split for the matrices at those places, counted from 0: `[1, 2, 0]` moves the first of three to the end, and `[1, 2]` leaves it out. A place may be repeated. Fails with `Unpickable` on an empty list, a place that's negative or that some piece lacks, a false certificate, or a split that doesn't add up, and says which. |
| `certificate.check(action)` | Checks one proof of irreducibility. |
| `compare(first, second)` | For two pieces, returns `:same(T)`, `:different(steps)`, or `:undecided` if either piece is. Fails on a false certificate, different fields or different counts of matrices, and says which. |
| `comparison.check(first, second)` | Checks a comparison from any source, and both certificates. |
| `Catalogue.new(field, matrix_count)` | An empty catalogue. |
| `known.add(found)` | Names the split's certified pieces, adds the new kinds, and returns a `Tally`. On a false certificate, the wrong field or count, or a split that doesn't add up, it fails with a `Refusal` and changes nothing. |
| `known.kinds`, `known.get(name)` | Each kind has a `name` and a certified `piece`. They're listed by dimension, and then as they were named: a to z, then aa, ab and so on. |
| `known.check()` | Checks a catalogue's names and certificates, and that no two kinds are the same. Call it first on one from elsewhere, since `add` takes its certificates and traces on trust. |
| `tally.matches` | For each piece of the split, its kind's `name`, and the T from the piece to that kind in `basis`. It's none for an undecided piece. |
| `tally.counts`, `tally.undecided`, `tally.is_complete()` | The count of each kind that occurs, the undecided pieces, and whether there are none. A tally prints as `1a^2 + 11a + 11b + 30?`, or as `0`. |
| `tally.check(found, known)` | Checks a tally from any source, with the split's certificates and the evidence for each kind that it names. It still passes after the catalogue grows. |

A split *adds up* if its basis and inverse are both square, of the size that its pieces' dimensions add up
to, and over the pieces' field. With no pieces, they're 0 by 0, over one field. `pick`, `add` and
`tally.check` refuse any other with a `Misfit`, so they notice a lost piece without the original matrices.

`pick` keeps the basis, its inverse, and the pieces' order and dimensions, so saved subspaces still match.
An undecided piece stays undecided. A certified piece stays certified, perhaps with a new certificate,
**unless leaving a matrix out has made it reducible.** Then it's undecided: a triangle's `1a + 2a` becomes
`1a + 2?` for the flip alone. That can't happen if the matrices that you keep generate the same group.

## The evidence

Splits, comparisons, catalogues and tallies are plain data, whose fields are all public. To save one,
write out its fields. `Representation.new` rebuilds a representation from its matrices. No check searches,
and no check's answer depends on random numbers.

To save a matrix, write out its `field`, its `columns` and `to_rows()`. **The rows alone aren't enough:**
an empty list can't tell a width, so `from_rows` would turn a matrix with no rows, such as
`found.subspace(0)`, into a 0 by 0 one. This works for every shape:

```stet
(field, columns, rows) = (matrix.field, matrix.columns, matrix.to_rows())
rebuilt = if rows.is_empty() { Matrix.zero(field, 0, columns) } else { Matrix.from_rows(field, rows) }
```

A certificate is plain data for Norton's test: how to build one combination of the matrices, a
polynomial, and two vectors. The top of src/certificate.stet says why that's a proof, and is enough
to write a checker of your own. The rest takes only the following.

**Steps** build a combination A of a piece's matrices. A starts as zero, and each step turns it into
`(A + left) * (A + right) + added`. Each of those three is a sum, given as a weight for each matrix and
then one for the identity, all below the prime. The piece's *traces* are the sums of A's diagonal, modulo
the prime, after each step. A change of basis doesn't change them.

**A comparison** needs pieces with one field, one count of matrices and no false certificate. It's
`:undecided` just when either piece is.
- `:same(T)` is true if T is invertible, and `T * a * inverse(T)` equals b for each matrix a of the first
  piece and the b in its place in the second.
- `:different(steps)` is true if the dimensions differ, or the steps give the pieces different traces.

**A catalogue** has one list of `steps`. It's true if all of these hold:
- each kind has the catalogue's field and count of matrices, and a true certificate;
- the dimensions never decrease, and each dimension's kinds have its names in order, with none skipped;
- each kind's `traces` are its piece's, for that many of the first steps;
- any two kinds of one dimension have `traces` that differ in a place that both lists have.

Adding may lengthen `steps` and an earlier kind's `traces`, so save the whole catalogue again afterward.

**A tally** is true for a true catalogue if all of these hold:
- the split adds up, and has the catalogue's field and count of matrices, and no empty piece or false
  certificate;
- `matches` has an entry for each piece, which is none just for the undecided ones;
- each other entry names a kind, and its `basis` is a T from the piece to that kind's piece;
- `counts` has just the names that occur, in the catalogue's order, with how often each does;
- `undecided` has the index and dimension of each undecided piece, in the split's order.

## What's proved and what's tested

### Proved

These hold in every field and size. Unless a line says otherwise, they're about calls that end without a
panic. They take on trust that a loop which is shared among cores gives a plain loop's result.

**It isn't proved that a certified piece is irreducible.** That's only tested. Below, a "true" certificate
just means one that `Certificate.check` accepts.

**Matrices.**
- Every entry is below the prime, and `==` and `is_zero` agree with the entries.
- `get` never panics on a place inside the matrix, and `set` changes that one entry.
- `zero`, `identity`, `from_rows`, `to_rows` and `row_range` give the right entries. `from_rows` refuses
  just the ragged lists, and names a row whose length is wrong.
- `plus`, `scaled`, `add_scaled`, `transposed` and `times` give the schoolbook's answer, entry by entry.
  Wrapping, negating and inverting a single entry are exact.
- `Representation.new` accepts just the lists that the table describes, or else names the first matrix
  at fault. Every representation's matrices, including a piece's, have its dimension and field.

**`Decomposition.check`** accepts when all of these hold, and only then:
- the fields and sizes fit, no piece is empty, and the pieces' dimensions add up to the original;
- `basis * inverse` is the identity, by the schoolbook's sums;
- by those sums again, `basis * g * inverse` has the pieces' matrices on its diagonal and zeros above
  them, for every input matrix `g`;
- every piece that's called irreducible has a true certificate.

It never blames a true certificate. Which other `Flaw` it gives, and for which piece, is only tested.

`subspace(k)` is the rows of the basis that belong to the first `k` pieces, and fails just when those
pieces or rows aren't there. Your matrices preserve it because of the zeros above the diagonal, but that
step of ordinary linear algebra isn't proved here. `dimensions` and `is_complete` agree with the pieces.

**`Certificate.check`** says `:malformed` just when a size, a field or an entry doesn't fit. It accepts
the rest just when the package's own routines find that Norton's conditions hold:
- the polynomial is irreducible;
- its value at the combination has a null space whose dimension is the polynomial's degree;
- that value sends the vector to zero, and its transpose sends the covector to zero;
- the vector's spin and the covector's are each the whole space.

Most of those routines are only tested: building the combination, evaluating the polynomial, telling
whether it's irreducible, finding the null space's dimension, and both spins. A vector's *spin* is the
smallest subspace that holds it and that the matrices preserve. The covector's uses their transposes.

Both checks test sizes and fields first, by code that never panics, and evidence that fails there never
reaches their arithmetic.

**Comparisons, catalogues and tallies.** Here "the same" means that some invertible T turns one piece's
matrices into the other's, by the schoolbook's sums (src/sameness.stet). These proofs don't rely on
reductions or spins to tell whether two pieces are the same.
- If `Comparison.check` accepts "same", its T is such a matrix. If it accepts "different", there is none.
  It accepts neither for an undecided piece, and "undecided" only for one.
- `compare` fails just on different fields, different counts or a false certificate.
- `Catalogue.check` accepts just the catalogues that are described above. In those, no two kinds are the
  same, or share a name.
- If `Tally.check` accepts, the split adds up, just the certified pieces have names, each T takes its
  piece to the kind of that name, and the tally is complete just when the split is. Two pieces, from any
  such tallies of one catalogue, share a name just when they're the same. That stays so as a true
  catalogue grows.
- `add` refuses just a split that doesn't add up, or has the wrong field or count of matrices, an empty
  piece or a false certificate, or a catalogue that's malformed. It doesn't look for false certificates
  or traces in the catalogue. A refusal changes nothing, and `add` never changes an earlier kind's name
  or piece.
- A new catalogue is true, and `add` keeps a true one true. What's said above of an accepted tally then
  holds for the one that `add` returns.

Adding up is only about sizes and fields, so a split with wrong entries in its basis, or a piece swapped
for another of its dimension, can still have a tally that's accepted. Only `found.check(whole)` shows that
the pieces make up your matrices.

**`pick`** fails just on an empty list, a place that's negative or that some piece lacks, a false
certificate, or a split that doesn't add up. Otherwise:
- the basis, its inverse, and the pieces' order and dimensions are as before;
- each piece's matrices are exactly its old ones at those places;
- an undecided piece stays undecided, and every certificate in the result is true;
- if the split met `check`'s conditions for some matrices, the result meets them for those at the places;
- picking every place once, in order, gives an equal split. For any other list, even a reordering, which
  pieces stay certified is only tested.

What an entry means is defined in src/cell.stet and src/layout.stet, and the longer lemmas are in
src/proofs/.

### Checked on every call

- `split` checks each certificate as it's made, and the rest of its answer at the end, and would panic
  rather than return an answer that fails. It's proved that this leaves out none of `check`'s tests: on
  whatever `split` returns, `check` ends, doesn't panic, and accepts. The search itself isn't proved.
- `compare` checks its answer in the same way, and it's proved that `Comparison.check` doesn't refuse it.
  `add` checks each T that it searched for, which is what its proof relies on.
- `pick` checks each certificate that it carries over or searches for, which is what its proof relies on.
- A reduction checks that the entries it makes are below the prime and inside the matrix, but not that
  they're right.

### Only tested

- **Reductions.** `echelon_form`, `rank`, `null_space` and `inverse` are compared with a schoolbook
  version (src/plain.tests) in every field, and on tall and wide matrices in several orders. A wrong one
  couldn't get a false basis past `check`, but could get a false certificate past it.
- **What a reduction costs.** test/orders.sh times tall and wide matrices against the same rows or columns
  in another order.
- **Irreducibility.** Spins are compared with plain ones, and have to stop at subspaces that are hidden
  in large representations. The test of a polynomial is compared with trial division and with Ben-Or's
  method. `Certificate.check` is compared with a second checker (src/plain_check.tests) that shares none
  of its arithmetic, and verdicts are compared with brute force in small dimensions.
- **`filled_by`'s entries.** Their proof doesn't cover a function that edits something, such as one that
  draws random numbers.
- **That calls end, and don't panic.** The checks, `subspace`, `pick`, `compare` and `add` are tried on
  evidence that's damaged at random.
- **That certified pieces are always decided.** The searches for a T and for steps draw combinations from
  fixed seeds, and never give up. src/isomorphism.stet and src/traces.stet say why some combination
  works. Their answers, and whole catalogues, are compared with solving for all of T's entries at once.
- **That picking keeps a piece certified if it's still irreducible.** The search has a fixed seed, and goes
  on until it has a certificate or a preserved subspace. Its verdicts are compared with brute force.
- **The rest of a tally:** its counts, its list of undecided pieces and its text. `Tally.check` works out
  the first two with the same code as `add`, so it wouldn't catch a slip in that code. test/tallies.sh
  tries all three on M24, M11 and S7.
- **That true comparisons and tallies are accepted,** even after the catalogue grows, and which reason
  `pick`, `compare`, `add` and the checks give for a failure.
- **The same result on any number of cores.** test/cores.sh compares splits, picks and tallies on 1, 2, 3,
  4 and 7 cores. On each, it also compares optimized arithmetic with the schoolbook's, around the sizes
  where the method changes.
- **Other versions' evidence.** `check` accepts what two earlier versions gave, which is kept in
  versions/saved/. Add to that with versions/save.stet before you change the search. No earlier `check`
  is run on today's evidence: the second checker stands in for them.
- **What a split costs.** src/splitting.tests limits the cost of all the cuts, where many lines are tied
  to a large piece, and for chains of small pieces in several orders. test/chains.sh times a chain against
  its transposes. test/memory.sh runs splits and checks, of forged evidence too, in the memory that 40 of
  their matrices would take.
- **The search succeeds.** The claims would let `split` leave everything undecided. It's tried on
  symmetric, cyclic, dihedral and Mathieu groups, tensor products and random layered matrices.
  test/large.stet checks whole splits with plain arithmetic, in a dimension that you can choose.

To run it all, use `stet prove --thorough` and `stet test --thorough --scripts`.

## Speed

An entry takes one bit in GF(2), two in GF(3), and four otherwise. Products add up precomputed rows
with vector instructions, and skip the zeros of a sparse matrix. Elimination is mostly products. The
search cuts near the middle where it can, and splits both sides at once.

Large jobs use every core, and `STET_CORES=1` keeps a program to one. To make a large matrix, use
`filled_by` or `from_rows`, which are several times faster than a `set` for each entry.

These times are for four cores of an EPYC with AVX-512, and vary by a quarter from run to run. A
split's time includes its check. On one core they took up to five times as long, and without AVX-512
up to three times.

| Milliseconds | Dimension | GF(2) | GF(3) | GF(13) |
|-|-:|-:|-:|-:|
| Dense product | 4,000 | 2.4 | 7.5 | 37 |
| Dense rank | 4,000 | 2.6 | 5.9 | 21 |
| Dense inverse | 4,000 | 5.6 | 14 | 54 |
| Splitting M24's triples | 2,024 | 15 | 52 | 88 |
| Splitting S7's regular representation, into hundreds of pieces | 5,040 | 100 | 200 | 380 |
| Proving two dense matrices irreducible | 4,000 | 32 | 78 | 370 |
| Splitting two dense matrices into halves | 4,000 | 32 | 140 | 440 |
| Splitting a cyclic group's points, in a random basis | 2,000 | 21 | 57 | 170 |
| Splitting a dihedral group's points, in a random basis | 2,000 | 53 | 78 | 190 |

The order of a tall or wide matrix's rows and columns seldom changes a reduction's time by more than three
times. A large matrix of very low rank can take about ten times as long if its pivots are far apart. A chain
of small pieces splits in about three times as long with its smallest piece last as with it first.

A piece whose matrices all commute is slower, since its proof takes about twice the square root of its
dimension in products. So a cyclic group's 4,019 points, which over GF(13) are a line and one other
piece, take seconds.

Adding a split, checking its tally and checking the catalogue each take from a small part of the split's
time, for hundreds of small pieces or kinds, to about three times as long, for one large piece.
bench/tallies.stet times them. Each `add` and each tally's check also goes through the list of kinds,
at about 0.1 ms for a thousand.

Picking covers about the same range. It checks each certificate before and after, and only searches where
a matrix that's left out has spoiled one.

The S7 split takes about 50 MB over GF(2), and 100 MB over GF(13). To time your own machine, run
`stet build bench/workshop.stet -o tmp/workshop && tmp/workshop gf2 gf3 gf13`. bench/main.stet times
other shapes, in the dimension that you give it.

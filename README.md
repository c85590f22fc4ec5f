# meataxe

This Stet package splits a group's representation into smaller pieces. You give it square matrices whose
entries wrap around a prime below sixteen: 2, 3, 5, 7, 11 or 13. The numbers modulo 5 are called the field
GF(5), or `:gf5` in code. The package finds subspaces that all of your matrices preserve, and returns the
smaller matrices and the change of basis that reveals them.

Each piece comes with a certificate that it's irreducible, which means that it can't be split further, or
else it's called "undecided". You can check every answer yourself. The package can also tell which pieces
are the same, and give them names that carry over from one example to the next. The method is Parker's
MeatAxe.

## Splitting a representation

Add the package to your project with `stet add PATH/TO/THIS/FOLDER local/meataxe`. Then put this in
src/main.stet, and run it with `stet run src/main.stet`.

```stet
import local/meataxe { Matrix, Representation }

fn main() {
  // The symmetries of a triangle's corners, modulo 5.
  flip = Matrix.from_rows(:gf5, [[0, 1, 0], [1, 0, 0], [0, 0, 1]])
  turn = Matrix.from_rows(:gf5, [[0, 1, 0], [0, 0, 1], [1, 0, 0]])
  found = meataxe.split(Representation.new([flip, turn]))

  for piece in found.pieces {
    match piece.verdict {
      :irreducible(_) => Console.print("irreducible, of dimension {piece.action.dimension}")
      :undecided => Console.print("undecided, of dimension {piece.action.dimension}")
    }
  }

  Console.print("The turn in the new basis:")
  Console.print("{found.basis.times(turn).times(found.inverse)}")
}
```

It prints:

```text
irreducible, of dimension 2
irreducible, of dimension 1
The turn in the new basis:
4 1 0
4 0 0
1 0 1
```

The triangle has split into a plane and a line. In the new basis, each of your matrices has the pieces'
matrices down its diagonal and zeros above them. Here the turn acts on the plane as the 2 by 2 block at the
top left, and on the line as 1. A piece keeps those blocks in `piece.action.generators`, in the order of
your matrices.

Vectors are rows, so a matrix `g` takes `v` to `v * g`. You may write any integer as an entry, such as -1.

The search is random, but the same seed always gives the same result. If it leaves a piece undecided, split
that piece's `action` with another seed, as in `meataxe.split(piece.action, meataxe.Options { seed: 1 })`.

## What you can rely on

- **Arithmetic is proved.** Sums, products and transposes are exactly what the schoolbook's method gives.
- **Every split is checked before you get it,** and `split` would panic rather than return one that fails.
  It's proved that a split which passes has pieces whose dimensions add up to the original, and an
  invertible basis that turns your matrices into those pieces, with zeros above them.
- **It's only tested that a certified piece is irreducible.** Each certificate is checked, but that check
  uses routines that aren't proved.
- **Reductions are only tested.** They are `rank`, `echelon_form`, `null_space` and `inverse`.
- **It's only tested that the search succeeds,** and that calls end without a panic.
- **"Same" and "different" are proved right** whenever their check accepts them, and `compare` checks each
  answer that it gives.

[What's proved and what's tested](#whats-proved-and-whats-tested) gives the exact statements.

## Speed

A representation with a few thousand dimensions usually splits in under a second. **Any one large piece
can be slow,** though. On 4,019 points modulo 13, a split took 2.4 s for the symmetric group, 5.1 s for the
dihedral group and 6.0 s for the cyclic group. A piece whose matrices all commute is among the slowest,
since its proof takes about twice the square root of its dimension in products.

The times below are for four cores of an EPYC with AVX-512, and vary by a quarter from run to run. A
split's time includes its check. On one core they took up to five times as long, and without AVX-512
up to three times.

| Milliseconds | Dimension | GF(2) | GF(3) | GF(13) |
|-|-:|-:|-:|-:|
| Dense product | 4,000 | 2.4 | 7.5 | 37 |
| Dense rank | 4,000 | 2.6 | 5.9 | 21 |
| Dense inverse | 4,000 | 5.6 | 14 | 54 |
| Splitting M24's triples | 2,024 | 15 | 52 | 88 |
| Splitting S7's regular representation, into hundreds of pieces | 5,040 | 100 | 200 | 380 |
| Proving two dense matrices irreducible | 4,000 | 32 | 78 | 370 |
| Splitting two dense matrices into halves | 4,000 | 32 | 140 | 440 |
| Splitting a cyclic group's points, in a random basis | 2,000 | 21 | 57 | 170 |
| Splitting a dihedral group's points, in a random basis | 2,000 | 53 | 78 | 190 |

Large jobs use every core, and `STET_CORES=1` keeps a program to one. To make a large matrix, use
`filled_by` or `from_rows`, which are several times faster than a `set` for each entry.

An entry takes one bit modulo 2, two bits modulo 3, and four otherwise. The split of S7 in the table takes
about 50 MB over GF(2), and 100 MB over GF(13).

The order of a tall or wide matrix's rows and columns seldom changes a reduction's time by more than three
times. But a large matrix of very low rank can take about ten times as long if its pivots are far apart. A
chain of small pieces can take about three times as long to split as its transposes, which have the pieces
in the other order.

Adding a split to a catalogue, checking its tally, checking the catalogue and picking each take a small
part of the split's time if there are hundreds of small pieces. For one large piece, each can take about
three times as long as the split. Picking only searches again where leaving a matrix out has spoiled a
certificate. Each `add` and each tally's check also goes through the list of kinds, which takes about
0.1 ms for a thousand.

To time your own machine, run
`stet build bench/workshop.stet -o tmp/workshop && tmp/workshop gf2 gf3 gf13`.

## Naming the pieces

A catalogue gives each kind of piece a name, such as 2a, and remembers it. Adding a split returns a tally,
which says how often each kind occurs.

```stet
import local/meataxe { Catalogue, Matrix, Representation }

fn main() {
  flip = Matrix.from_rows(:gf5, [[0, 1, 0], [1, 0, 0], [0, 0, 1]])
  turn = Matrix.from_rows(:gf5, [[0, 1, 0], [0, 0, 1], [1, 0, 0]])

  // A catalogue is for one field and one count of matrices.
  var known = Catalogue.new(:gf5, 2)
  triangle = meataxe.split(Representation.new([flip, turn]))
  Console.print("triangle: {known.add(triangle)}")

  // Negating the flip gives a new line, and the same plane in another basis.
  negated = meataxe.split(Representation.new([flip.scaled(-1), turn]))
  Console.print("negated: {known.add(negated)}")

  // A split of the same matrices in another order fits once they're picked in the catalogue's.
  exchanged = meataxe.split(Representation.new([turn, flip]))
  Console.print("picked: {known.add(meataxe.pick(exchanged, [1, 0]))}")

  Console.print("kinds: {known.kinds.map(kind => kind.name).join(", ")}")
}
```

It prints:

```text
triangle: 1a + 2a
negated: 1b + 2a
picked: 1a + 2a
kinds: 1a, 1b, 2a
```

`pick` reorders a split's matrices, or leaves some out, without splitting again. It keeps the basis, its
inverse, and the pieces' order and dimensions, so any subspaces that you've saved still match. An undecided
piece stays undecided. A certified piece stays certified, perhaps with a new certificate, **unless leaving a
matrix out has made it reducible.** Then it's undecided, so the triangle's `1a + 2a` becomes `1a + 2?` for
the flip alone. That can't happen if the matrices that you keep generate the same group.

## Calls

### Matrices

| Call | What it does |
|-|-|
| `Field.of_order(p)` | Returns the field, such as `:gf5`, or none if `p` isn't a prime below 16. |
| `Matrix.from_rows`, `filled_by`, `zero`, `identity` | These make a matrix. `from_rows` fails on rows of different lengths, and makes a 0 by 0 matrix of an empty list. |
| `get`, `set`, `to_rows`, `row_range` | These read and change a matrix. |
| `times`, `plus`, `scaled`, `add_scaled`, `transposed` | These do arithmetic, and panic on sizes or fields that don't fit. |
| `echelon_form`, `rank`, `null_space`, `inverse` | These are the reductions. `inverse` is none for a singular matrix. |

### Splits

| Call | What it does |
|-|-|
| `Representation.new(matrices)` | Fails unless there's at least one, and all are square, of one size and over one field. |
| `split(whole, Options { seed, attempts })` | Returns a `Decomposition`. The same seed gives the same result. A piece is undecided after `attempts` random combinations, 100 by default. |
| `found.pieces` | Each has its matrices in `action.generators`, in the original order, and a `verdict`. To search an undecided piece further, split its `action` with another seed. |
| `found.subspace(k)` | Returns a basis of the preserved subspace that the first `k` pieces make up. Fails if there aren't `k` pieces, or the basis has too few rows. |
| `found.dimensions()`, `found.is_complete()` | These return the pieces' dimensions, and whether all are irreducible. |
| `found.check(whole)` | Checks a decomposition from any source, and fails with the `Flaw` that it finds. Call it first on one that `split` didn't give you, since the calls above take it on trust. |
| `pick(found, places)` | Returns the split for the matrices at those places, counted from 0: `[1, 2, 0]` moves the first of three to the end, and `[1, 2]` leaves it out. A place may be repeated. Fails with `Unpickable` on an empty list, a place that's negative or that some piece lacks, a false certificate, or a split that doesn't add up, and says which. |
| `certificate.check(action)` | Checks one proof of irreducibility. |

A split *adds up* if its basis and inverse are both square, of the size that its pieces' dimensions add up
to, and over the pieces' field. `pick`, `add` and `tally.check` refuse any other with a `Misfit`, so they
notice a lost piece without the original matrices.

### Comparisons and catalogues

| Call | What it does |
|-|-|
| `compare(first, second)` | For two pieces, returns `:same(T)`, `:different(steps)`, or `:undecided` if either piece is. T is a change of basis that turns the first into the second, and the steps build a combination of matrices whose traces tell them apart. Fails on a false certificate, different fields or different counts of matrices, and says which. |
| `comparison.check(first, second)` | Checks a comparison from any source, and both certificates. |
| `Catalogue.new(field, matrix_count)` | Returns an empty catalogue. |
| `known.add(found)` | Names the split's certified pieces, adds the new kinds, and returns a `Tally`. On a false certificate, the wrong field or count, or a split that doesn't add up, it fails with a `Refusal` and changes nothing. |
| `known.kinds`, `known.get(name)` | Each kind has a `name` and a certified `piece`. They're listed by dimension, and then as they were named: a to z, then aa, ab and so on. |
| `known.check()` | Checks a catalogue's names and certificates, and that no two kinds are the same. Call it first on one from elsewhere, since `add` takes its certificates and traces on trust. |
| `tally.matches` | For each piece of the split, this has its kind's `name`, and the T from the piece to that kind in `basis`. It's none for an undecided piece. |
| `tally.counts`, `tally.undecided`, `tally.is_complete()` | These give the count of each kind that occurs, the undecided pieces, and whether there are none. A tally prints as `1a^2 + 11a + 11b + 30?`, or as `0`. |
| `tally.check(found, known)` | Checks a tally from any source, with the split's certificates and the evidence for each kind that it names. It still passes after the catalogue grows. |

## Saving and checking the evidence

Splits, comparisons, catalogues and tallies are plain data, whose fields are all public. To save one, write
out its fields. `Representation.new` rebuilds a representation from its matrices. When you load one, call
its `check`. To write a checker of your own, read [EVIDENCE.md](EVIDENCE.md), which says when each is true.

To save a matrix, write out its `field`, its `columns` and `to_rows()`. **The rows alone aren't enough:**
an empty list can't tell a width, so `from_rows` would turn a matrix with no rows, such as
`found.subspace(0)`, into a 0 by 0 one. This works for every shape:

```stet
(field, columns, rows) = (matrix.field, matrix.columns, matrix.to_rows())
rebuilt = if rows.is_empty() { Matrix.zero(field, 0, columns) } else { Matrix.from_rows(field, rows) }
```

## What's proved and what's tested

### Proved

These hold in every field and size. Unless a line says otherwise, they're about calls that end without a
panic. They take on trust that a loop which is shared among cores gives a plain loop's result.

**It isn't proved that a certified piece is irreducible.** That's only tested. Below, a "true" certificate
just means one that `Certificate.check` accepts.

**Matrices.**
- Every entry is below the prime, and `==` and `is_zero` agree with the entries.
- `get` never panics on a place inside the matrix, and `set` changes that one entry.
- `zero`, `identity`, `from_rows`, `to_rows` and `row_range` give the right entries. `from_rows` refuses
  just the ragged lists, and names a row whose length is wrong.
- `plus`, `scaled`, `add_scaled`, `transposed` and `times` give the schoolbook's answer, entry by entry.
  Wrapping, negating and inverting a single entry are exact.
- `Representation.new` accepts just the lists that the table describes, or else names the first matrix
  at fault. Every representation's matrices, including a piece's, have its dimension and field.

**`Decomposition.check`** accepts when all of these hold, and only then:
- the fields and sizes fit, no piece is empty, and the pieces' dimensions add up to the original;
- `basis * inverse` is the identity, by the schoolbook's sums;
- by those sums again, `basis * g * inverse` has the pieces' matrices on its diagonal and zeros above
  them, for every input matrix `g`;
- every piece that's called irreducible has a true certificate.

It never blames a true certificate. Which other `Flaw` it gives, and for which piece, is only tested.

`subspace(k)` is the rows of the basis that belong to the first `k` pieces, and fails just when those
pieces or rows aren't there. Your matrices preserve it because of the zeros above the diagonal, but that
step of ordinary linear algebra isn't proved here. `dimensions` and `is_complete` agree with the pieces.

**`Certificate.check`** says `:malformed` just when a size, a field or an entry doesn't fit. It accepts
the rest just when the package's own routines find that Norton's conditions hold:
- the polynomial is irreducible;
- its value at the combination has a null space whose dimension is the polynomial's degree;
- that value sends the vector to zero, and its transpose sends the covector to zero;
- the vector's spin and the covector's are each the whole space.

Most of those routines are only tested: building the combination, evaluating the polynomial, telling
whether it's irreducible, finding the null space's dimension, and both spins. [EVIDENCE.md](EVIDENCE.md)
explains these terms.

Both checks test sizes and fields first, by code that never panics, and evidence that fails there never
reaches their arithmetic.

**Comparisons, catalogues and tallies.** Here "the same" means that some invertible T turns one piece's
matrices into the other's, by the schoolbook's sums (src/sameness.stet). These proofs don't rely on
reductions or spins to tell whether two pieces are the same.
- If `Comparison.check` accepts "same", its T is such a matrix. If it accepts "different", there is none.
  It accepts neither for an undecided piece, and "undecided" only for one.
- `compare` fails just on different fields, different counts or a false certificate.
- `Catalogue.check` accepts just the catalogues that EVIDENCE.md calls true. In those, no two kinds are the
  same, or share a name.
- If `Tally.check` accepts, the split adds up, just the certified pieces have names, each T takes its
  piece to the kind of that name, and the tally is complete just when the split is. Two pieces, from any
  such tallies of one catalogue, share a name just when they're the same. That stays so as a true
  catalogue grows.
- `add` refuses just a split that doesn't add up, or has the wrong field or count of matrices, an empty
  piece or a false certificate, or a catalogue that's malformed. It doesn't look for false certificates
  or traces in the catalogue. A refusal changes nothing, and `add` never changes an earlier kind's name
  or piece.
- A new catalogue is true, and `add` keeps a true one true. What's said above of an accepted tally then
  holds for the one that `add` returns.

Adding up is only about sizes and fields, so a split with wrong entries in its basis, or a piece swapped
for another of its dimension, can still have a tally that's accepted. Only `found.check(whole)` shows that
the pieces make up your matrices.

**`pick`** fails just on an empty list, a place that's negative or that some piece lacks, a false
certificate, or a split that doesn't add up. Otherwise:
- the basis, its inverse, and the pieces' order and dimensions are as before;
- each piece's matrices are exactly its old ones at those places;
- an undecided piece stays undecided, and every certificate in the result is true;
- if the split met `check`'s conditions for some matrices, the result meets them for those at the places;
- picking every place once, in order, gives an equal split. For any other list, even a reordering, which
  pieces stay certified is only tested.

What an entry means is defined in src/cell.stet and src/layout.stet, and the longer lemmas are in
src/proofs/.

### Checked on every call

- `split` checks each certificate as it's made, and the rest of its answer at the end, and would panic
  rather than return an answer that fails. It's proved that this leaves out none of `check`'s tests: on
  whatever `split` returns, `check` ends, doesn't panic, and accepts. The search itself isn't proved.
- `compare` checks its answer in the same way, and it's proved that `Comparison.check` doesn't refuse it.
  `add` checks each T that it searched for, which is what its proof relies on.
- `pick` checks each certificate that it carries over or searches for, which is what its proof relies on.
- A reduction checks that the entries it makes are below the prime and inside the matrix, but not that
  they're right.

### Only tested

- **Reductions.** `echelon_form`, `rank`, `null_space` and `inverse` are compared with a schoolbook
  version (src/plain.tests) in every field, and on tall and wide matrices in several orders. A wrong one
  couldn't get a false basis past `check`, but could get a false certificate past it.
- **What a reduction costs.** test/orders.sh times tall and wide matrices against the same rows or columns
  in another order.
- **Irreducibility.** Spins are compared with plain ones, and have to stop at subspaces that are hidden
  in large representations. The test of a polynomial is compared with trial division and with Ben-Or's
  method. `Certificate.check` is compared with a second checker (src/plain_check.tests) that shares none
  of its arithmetic, and verdicts are compared with brute force in small dimensions.
- **`filled_by`'s entries.** Their proof doesn't cover a function that edits something, such as one that
  draws random numbers.
- **That calls end, and don't panic.** The checks, `subspace`, `pick`, `compare` and `add` are tried on
  evidence that's damaged at random.
- **That certified pieces are always decided.** The searches for a T and for steps draw combinations from
  fixed seeds, and never give up. src/isomorphism.stet and src/traces.stet say why some combination
  works. Their answers, and whole catalogues, are compared with solving for all of T's entries at once.
- **That picking keeps a piece certified if it's still irreducible.** The search has a fixed seed, and goes
  on until it has a certificate or a preserved subspace. Its verdicts are compared with brute force.
- **The rest of a tally:** its counts, its list of undecided pieces and its text. `Tally.check` works out
  the first two with the same code as `add`, so it wouldn't catch a slip in that code. test/tallies.sh
  tries all three on M24, M11 and S7.
- **That true comparisons and tallies are accepted,** even after the catalogue grows, and which reason
  `pick`, `compare`, `add` and the checks give for a failure.
- **The same result on any number of cores.** test/cores.sh compares splits, picks and tallies on 1, 2, 3,
  4 and 7 cores. On each, it also compares optimized arithmetic with the schoolbook's, around the sizes
  where the method changes.
- **Other versions' evidence.** `check` accepts what two earlier versions gave, which is kept in
  versions/saved/. Add to that with versions/save.stet before you change the search. No earlier `check`
  is run on today's evidence: the second checker stands in for them.
- **What a split costs.** src/splitting.tests limits the cost of all the cuts, where many lines are tied
  to a large piece, and for chains of small pieces in several orders. test/chains.sh times a chain against
  its transposes. test/memory.sh runs splits and checks, of forged evidence too, in the memory that 40 of
  their matrices would take.
- **The search succeeds.** The claims would let `split` leave everything undecided. It's tried on
  symmetric, cyclic, dihedral and Mathieu groups, tensor products and random layered matrices.
  test/large.stet checks whole splits with plain arithmetic, in a dimension that you can choose.

To run it all, use `stet prove --thorough` and `stet test --thorough --scripts`. The second also runs this
page's two examples, and compares what they print with what's shown.

## For the next programmer

Products add up precomputed rows with vector instructions, and skip the zeros of a sparse matrix.
Elimination is mostly products. The search cuts near the middle where it can, and splits both sides at once.
NOTES.md has the rules that every change has to keep.

| Folder | What's in it |
|-|-|
| src/ | The package, with each module's tests beside it. Start at splitting.stet for the search, and at matrix.stet for arithmetic. |
| tests/ | The tests of the package's calls, with a file for each subject. |
| test/ | The scripts that `stet test --scripts` runs. Most build and run a program from checks/. |
| checks/ | The full-size checks, which need an optimized build. |
| bench/ | The benchmarks. workshop.stet made the table above, main.stet times other shapes in the dimension that you give it, and tallies.stet times catalogues. |
| inputs/ | The groups and matrices that the full-size programs share. |
| versions/ | The evidence that earlier versions gave, and the program that saves it. |
| demo/ | A longer example, which you can run with `stet run demo/main.stet`. |
| proofs/ | The proofs that the prover has saved. |

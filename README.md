# meataxe

A Stet package that splits a group's representation into smaller pieces, with evidence that can be
checked. You give it square matrices over GF(2), GF(3), GF(5), GF(7), GF(11) or GF(13). It returns
the smaller matrices, the change of basis that reveals them, and for each piece either a proof that
it's irreducible or the verdict "undecided". The method is Parker's MeatAxe.

Add it to your project with `stet add PATH/TO/THIS/FOLDER local/meataxe`, and then:

```stet
import local/meataxe { Matrix, Representation }

fn main() {
  // The symmetries of a triangle's corners, modulo 5.
  flip = Matrix.from_rows(:gf5, [[0, 1, 0], [1, 0, 0], [0, 0, 1]])
  turn = Matrix.from_rows(:gf5, [[0, 1, 0], [0, 0, 1], [1, 0, 0]])
  whole = Representation.new([flip, turn])

  found = meataxe.split(whole)
  for piece in found.pieces {
    match piece.verdict {
      :irreducible(_) => Console.print("irreducible, of dimension {piece.action.dimension}")
      :undecided => Console.print("undecided, of dimension {piece.action.dimension}")
    }
  }

  // The pieces' matrices are on the diagonal, with zeros above them.
  Console.print("{found.basis.times(turn).times(found.inverse)}")
}
```

demo/main.stet is a longer example. Build it with `stet build demo/main.stet -o tmp/demo`.

## Calls

Vectors are rows, and a matrix `g` takes `v` to `v * g`. Entries wrap around the prime, so -1 is fine.

| Call | What it does |
|-|-|
| `Field.of_order(p)` | Returns the field, such as `:gf5`, or none if `p` isn't a prime below 16. |
| `Matrix.from_rows`, `filled_by`, `zero`, `identity` | Make a matrix. `from_rows` fails on rows of different lengths. |
| `get`, `set`, `to_rows`, `row_range` | Read and change one. |
| `times`, `plus`, `scaled`, `add_scaled`, `transposed` | Arithmetic. Sizes or fields that don't fit are a panic. |
| `echelon_form`, `rank`, `null_space`, `inverse` | Reductions. `inverse` is none for a singular matrix. |
| `Representation.new(matrices)` | Fails unless there's at least one, and all are square, of one size and over one field. |
| `split(whole, Options { seed, attempts })` | Returns a `Decomposition`. The same seed gives the same result. A piece is undecided after `attempts` random combinations, 100 by default. |
| `found.pieces` | Each has its matrices in `action.generators`, in the original order, and a `verdict`. To search an undecided piece further, split its `action` with another seed. |
| `found.subspace(k)` | A basis of the preserved subspace that the first `k` pieces make up. |
| `found.dimensions()`, `found.is_complete()` | The pieces' dimensions, and whether all are irreducible. |
| `found.check(whole)` | Checks a decomposition from any source, and fails with the `Flaw` that it finds. |
| `certificate.check(action)` | Checks one proof of irreducibility. |

A certificate is plain data for Norton's test: how to build one combination of the matrices, a
polynomial, and two vectors. The top of src/certificate.stet says why that's a proof, and is enough
to write a checker of your own.

## What's proved and what's tested

**Checked on every call.** `split` checks each certificate as it's made, and the rest of its answer at
the end, and would panic rather than return an answer that fails. It's proved that this leaves out none
of `check`'s tests, so `check` never refuses what `split` returns. It's also proved that nothing gets
past `check` unless:
- the pieces' dimensions add up to the original;
- `basis.times(inverse)` is the identity;
- in that basis, every input matrix has the pieces' matrices on its diagonal and zeros above them, so
  each reported subspace is preserved;
- every piece that's called irreducible has a certificate that `Certificate.check` accepts.

Those proofs speak of the package's own `times` and `identity`, and of its ways to cut out a block and
to see that one is zero. The answers of those four are only tested.

**Proved.** Wrapping, negating and inverting a single entry are exact. `Representation.new` accepts
exactly the lists that the table describes, and every representation's matrices, including a piece's,
have its dimension and field.

**Only tested.**
- A matrix holds the entries that it was given. `from_rows` and `filled_by` wrap many at a time, by
  other code than the one that's proved.
- Sums, products, transposes and reductions equal a schoolbook version's (src/plain.tests), in every
  field. test/large.stet checks whole splits with plain arithmetic, in a dimension that you can choose.
- A certificate is accepted only for an irreducible piece. That rests on Norton's theorem, and is
  compared with brute force in small dimensions. Factoring is compared with trial division.
- `check` refuses malformed evidence without a panic, and `subspace` returns the right rows.
- The search succeeds. It's tried on symmetric, cyclic, dihedral and Mathieu groups, tensor products
  and random layered matrices.

## Speed

An entry takes one bit in GF(2), two in GF(3), and four otherwise. Products add up precomputed rows
with vector instructions, and skip the zeros of a sparse matrix. Elimination is mostly products. The
search cuts near the middle where it can, and splits both sides at once.

Large jobs use every core, and `STET_CORES=1` keeps a program to one. To make a large matrix, use
`filled_by` or `from_rows`, which are several times faster than a `set` for each entry.

These times are for four cores of an EPYC with AVX-512, and vary by a quarter from run to run. A
split's time includes its check. On one core they took up to five times as long, and without AVX-512
up to three times.

| Milliseconds | Dimension | GF(2) | GF(3) | GF(13) |
|-|-:|-:|-:|-:|
| Dense product | 4,000 | 2.4 | 7.5 | 37 |
| Dense rank | 4,000 | 2.6 | 5.9 | 21 |
| Dense inverse | 4,000 | 5.6 | 14 | 54 |
| Splitting M24's triples | 2,024 | 15 | 52 | 88 |
| Splitting S7's regular representation, into hundreds of pieces | 5,040 | 100 | 200 | 380 |
| Proving two dense matrices irreducible | 4,000 | 32 | 78 | 370 |
| Splitting two dense matrices into halves | 4,000 | 32 | 140 | 440 |
| Splitting a cyclic group's points, in a random basis | 2,000 | 21 | 57 | 170 |
| Splitting a dihedral group's points, in a random basis | 2,000 | 53 | 78 | 190 |

The S7 split takes about 50 MB over GF(2), and 100 MB over GF(13). To time your own machine, run
`stet build bench/workshop.stet -o tmp/workshop && tmp/workshop gf2 gf3 gf13`. bench/main.stet times
other shapes, in the dimension that you give it.

# meataxe

A Stet package that splits a group's representation into smaller pieces, with evidence that can be
checked. You give it square matrices over GF(2), GF(3), GF(5), GF(7), GF(11) or GF(13). It returns
the smaller matrices, the change of basis that reveals them, and for each piece either a proof that
it's irreducible or the verdict "undecided". The method is Parker's MeatAxe.

Add it to your project with `stet add PATH/TO/THIS/FOLDER local/meataxe`, and then:

```stet
import local/meataxe { Matrix, Representation }

fn main() {
  // The symmetries of a triangle's corners, modulo 5.
  flip = Matrix.from_rows(:gf5, [[0, 1, 0], [1, 0, 0], [0, 0, 1]])
  turn = Matrix.from_rows(:gf5, [[0, 1, 0], [0, 0, 1], [1, 0, 0]])
  whole = Representation.new([flip, turn])

  found = meataxe.split(whole)
  for piece in found.pieces {
    match piece.verdict {
      :irreducible(_) => Console.print("irreducible, of dimension {piece.action.dimension}")
      :undecided => Console.print("undecided, of dimension {piece.action.dimension}")
    }
  }

  // The pieces' matrices are on the diagonal, with zeros above them.
  Console.print("{found.basis.times(turn).times(found.inverse)}")
}
```

demo/main.stet is a longer example. Build it with `stet build demo/main.stet -o tmp/demo`.

## Calls

Vectors are rows, and a matrix `g` takes `v` to `v * g`. Entries wrap around the prime, so -1 is fine.

| Call | What it does |
|-|-|
| `Field.of_order(p)` | Returns the field, such as `:gf5`, or none if `p` isn't a prime below 16. |
| `Matrix.from_rows`, `filled_by`, `zero`, `identity` | Make a matrix. `from_rows` fails on rows of different lengths. |
| `get`, `set`, `to_rows`, `row_range` | Read and change one. |
| `times`, `plus`, `scaled`, `add_scaled`, `transposed` | Arithmetic. Sizes or fields that don't fit are a panic. |
| `echelon_form`, `rank`, `null_space`, `inverse` | Reductions. `inverse` is none for a singular matrix. |
| `Representation.new(matrices)` | Fails unless there's at least one, and all are square, of one size and over one field. |
| `split(whole, Options { seed, attempts })` | Returns a `Decomposition`. The same seed gives the same result. A piece is undecided after `attempts` random combinations, 100 by default. |
| `found.pieces` | Each has its matrices in `action.generators`, in the original order, and a `verdict`. To search an undecided piece further, split its `action` with another seed. |
| `found.subspace(k)` | A basis of the preserved subspace that the first `k` pieces make up. |
| `found.dimensions()`, `found.is_complete()` | The pieces' dimensions, and whether all are irreducible. |
| `found.check(whole)` | Checks a decomposition from any source, and fails with the `Flaw` that it finds. |
| `certificate.check(action)` | Checks one proof of irreducibility. |

A certificate is plain data for Norton's test: how to build one combination of the matrices, a
polynomial, and two vectors. The top of src/certificate.stet says why that's a proof, and is enough
to write a checker of your own.

## What's proved and what's tested

**Checked on every call.** `split` runs `check` on its own answer, and would panic rather than return
one that fails. It's proved that nothing gets past that check unless:
- the pieces' dimensions add up to the original;
- `basis.times(inverse)` is the identity;
- in that basis, every input matrix has the pieces' matrices on its diagonal and zeros above them, so
  each reported subspace is preserved;
- every piece that's called irreducible has a certificate that `Certificate.check` accepts.

Those proofs speak of the package's own `times`, `identity` and `get`, whose answers are only tested.

**Proved.** Wrapping, negating and inverting a single entry are exact. `Representation.new` accepts
exactly the lists that the table describes, and every representation's matrices, including a piece's,
have its dimension and field.

**Only tested.**
- Sums, products, transposes and reductions equal a schoolbook version's (src/plain.tests), in every
  field. test/large.stet checks whole splits with plain arithmetic, in a dimension that you can choose.
- A certificate is accepted only for an irreducible piece. That rests on Norton's theorem, and is
  compared with brute force in small dimensions. Factoring is compared with trial division.
- `check` refuses malformed evidence without a panic, and `subspace` returns the right rows.
- The search succeeds. It's tried on symmetric, cyclic and Mathieu groups, tensor products and random
  layered matrices.

## Speed

An entry takes a bit in GF(2), and a byte otherwise. Products add up precomputed 64-byte tiles with
vector instructions, and elimination is mostly products. These times are for dense matrices on one
core of a Xeon with AVX-512. Without AVX-512, products took up to a third longer. A split's time
includes its check.

| Dimension 2,000 | GF(2) | GF(3) | GF(13) |
|-|-:|-:|-:|
| Product | 1.8 ms | 25 ms | 44 ms |
| Rank | 4.7 ms | 30 ms | 37 ms |
| Splitting into two halves | 0.09 s | 0.7 s | 1.1 s |
| Splitting one chain of 2,000 lines | 0.3 s | 2.0 s | 2.1 s |
| Splitting the symmetric group's points | 0.4 s | 2.7 s | 4.6 s |
| Splitting the cyclic group's points, into about 60 pieces | 0.4 s | 16 s | 27 s |

The last is slow because unlike pieces come off one at a time. In dimension 8,000, two halves take
2 s over GF(2), and 58 s and 1 GB over GF(13). To time your own machine, run
`stet build bench/main.stet -o tmp/bench && tmp/bench 2000`.

# Writing your own checker

Splits, comparisons, catalogues and tallies are plain data, whose fields are all public. This page says when
each of them is true, which is all that you need to check one without the package. README.md says how to
save them. src/plain_check.tests is such a checker, though it takes sizes and fields for granted.

Vectors are rows, a matrix `g` takes `v` to `v * g`, and all arithmetic is modulo the prime. No check
searches, and no check's answer depends on random numbers.

## A split

A split has a `basis`, its `inverse` and a list of `pieces`. Each piece has its matrices in
`action.generators`, and a `verdict`, which is either `:undecided` or `:irreducible` with a certificate.

A split *adds up* if its basis and inverse are both square, of the size that its pieces' dimensions add up
to, and over the pieces' field. With no pieces, they're 0 by 0, over one field.

It's true of your matrices if all of these hold:
- It adds up, and its basis has your matrices' size and field.
- No piece is empty, and each has as many matrices as you gave.
- `basis * inverse` is the identity.
- For each of your matrices `g`, `basis * g * inverse` has the pieces' matrices in that place down its
  diagonal, in the pieces' order, and zeros above them.
- Every certificate is true of its piece.

## Steps

Steps build a combination A of a piece's matrices. A starts as zero, and each step turns it into
`(A + left) * (A + right) + added`. Each of those three is a sum, given as a weight for each matrix and
then one for the identity, all below the prime. The piece's *traces* are the sums of A's diagonal, modulo
the prime, after each step. A change of basis doesn't change them.

## A certificate

A certificate is the data for Norton's test. Its `steps` build a combination A, and its `polynomial` lists
the coefficients of a polynomial f, with the constant first. Zeros at the end of that list don't count. It's
true of a piece if all of these hold:
- The steps fit the piece, every coefficient is below the prime, and `vector` and `covector` are each one
  row of the piece's dimension and field.
- f is irreducible.
- The null space of f(A) has f's degree as its dimension.
- f(A) sends `vector` to zero, and the transpose of f(A) sends `covector` to zero.
- The spin of `vector` is the whole space, and so is that of `covector`.

A vector's *spin* is the smallest subspace that holds it and that the piece's matrices preserve. The
covector's uses their transposes. The top of src/certificate.stet says why these conditions prove that the
piece is irreducible.

## A comparison

A comparison needs pieces with one field, one count of matrices and no false certificate. It's
`:undecided` just when either piece is.
- `:same(T)` is true if T is invertible, and `T * a * inverse(T)` equals b for each matrix a of the first
  piece and the b in its place in the second.
- `:different(steps)` is true if the dimensions differ, or the steps give the pieces different traces.

## A catalogue

A catalogue has one list of `steps`. It's true if all of these hold:
- each kind has the catalogue's field and count of matrices, and a true certificate;
- the dimensions never decrease, and each dimension's kinds have its names in order, with none skipped. A
  name is the dimension and then a to z, aa, ab and so on, as in `2a`;
- each kind's `traces` are its piece's, for that many of the first steps;
- any two kinds of one dimension have `traces` that differ in a place that both lists have.

Adding may lengthen `steps` and an earlier kind's `traces`, so save the whole catalogue again afterward.

## A tally

A tally is true for a true catalogue if all of these hold:
- the split adds up, and has the catalogue's field and count of matrices, and no empty piece or false
  certificate;
- `matches` has an entry for each piece, which is none just for the undecided ones;
- each other entry names a kind, and its `basis` is a T from the piece to that kind's piece;
- `counts` has just the names that occur, in the catalogue's order, with how often each does;
- `undecided` has the index and dimension of each undecided piece, in the split's order.

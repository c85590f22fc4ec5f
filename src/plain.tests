// Schoolbook linear algebra on lists of integers, for the tests to compare the package with. It
// calls none of the package's code.
import random { Rng }

pub type Rows = List<List<Int>>

pub fn random_rows(edit rng: Rng, prime: Int, rows: Size, columns: Size) -> Rows {
  List.filled_by(rows, _ => List.filled_by(columns, _ => rng.below(prime)))
}

// Returns `a + factor * b`.
pub fn row_sum(prime: Int, a: [Int], factor: Int, b: [Int]) -> List<Int> {
  List.filled_by(a.size, at => (a[at] + factor * b[at]).floor_mod(prime))
}

pub fn sum(prime: Int, a: Rows, factor: Int, b: Rows) -> Rows {
  List.filled_by(a.size, row => row_sum(prime, a[row], factor, b[row]))
}

pub fn identity(size: Size) -> Rows {
  List.filled_by(size, row => List.filled_by(size, column => Int(row == column)))
}

pub fn transposed(a: Rows) -> Rows {
  List.filled_by(a[0].size, column => a.map(row => row[column]))
}

pub fn product(prime: Int, a: Rows, b: Rows) -> Rows {
  a.map(row => List.filled_by(b[0].size, column => {
    var total = 0
    for inner, entry in row { total += entry * b[inner][column] }
    total % prime
  }))
}

// A symmetric matrix is a list of rows, and each row may stop at the diagonal.
import math

pub fn add_times(edit totals: [F64], factor: F64, amounts: [F64]) {
  require totals.size == amounts.size

  for at, amount in amounts { totals[at] += factor * amount }
}

// Adds `factor` times the product of `amounts` with its own transpose, to rows that stop at the
// diagonal.
pub fn add_square(edit matrix: [List<F64>], factor: F64, amounts: [F64]) {
  for at, edit row in matrix { add_times(edit row, factor * amounts[at], amounts[..at + 1]) }
}

// Returns the rows of the lower triangle that gives `matrix` when multiplied by its transpose.
pub fn cholesky(matrix: [List<F64>]) -> List<List<F64>> {
  var rows = List<List<F64>>()
  for at, entries in matrix {
    var row = List<F64>()
    for column, earlier in rows {
      row.push((entries[column] - math.dot(row, earlier[..column])) / earlier[column])
    }

    row.push((entries[at] - math.dot(row, row)).sqrt())
    rows.push(row)
  }

  rows
}

// Returns the amounts that `matrix` multiplies to give `products`.
pub fn solve(matrix: [List<F64>], products: [F64]) -> List<F64> {
  factor = cholesky(matrix)
  var amounts = List<F64>()
  for at, row in factor {
    amounts.push((products[at] - math.dot(row[..at], amounts)) / row[at])
  }

  for at, row in reverse factor {
    amounts[at] /= row[at]
    solved = amounts[at]
    add_times(edit amounts[..at], -solved, row[..at])
  }

  amounts
}

expect solve([[4.0], [2.0, 10.0]], [8.0, 22.0]) == [1.0, 2.0]

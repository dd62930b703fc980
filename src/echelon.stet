// Puts vectors in triangular form, in which sums of them can be worked out a column at a time.
import big { Integer }
import ./numbers { quotient }
import ./vectors { Step, Vector }

// Returns a pivot for each of the first `columns` columns. Of the sums of `rows` that are 0 before
// a column, its pivot is one with the smallest positive entry there, which divides the column's
// modulus. That entry is the modulus itself if all those sums have 0 there.
pub fn pivots(rows: [Vector], moduli: [Integer], columns: Size) -> List<Vector> {
  var rest = rows.map(row => vectors.reduced(row, moduli))
  var found = List<Vector>()
  for column in 0..columns {
    // Starting from the modulus leaves in `rest` the multiples of the pivot that wrap round to 0.
    var pivot = vectors.single(moduli.size, column, moduli[column])
    for edit row in rest {
      if row[column].is_zero() { continue }
      Step.clearing(pivot[column], row[column]).apply_to_all(edit pivot, edit row, moduli)
    }

    found.push(pivot)
  }

  found
}

// Takes multiples of the pivots from `from` on off a vector. That leaves its entries below theirs
// if `rounding` is `:floor`, and within half of theirs from 0 if it's to the nearest.
pub fn reduce(edit vector: Vector, by: [Vector], from: Size, moduli: [Integer], rounding: Round) {
  for column in from..by.size {
    times =
      vector[column].div_rounded(by[column][column], rounding) else panic("a pivot is never 0")
    vectors.add_multiple(edit vector, times.neg(), by[column], moduli)
  }
}

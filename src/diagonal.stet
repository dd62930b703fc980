// Diagonalizes a door's equations, so that each has one unknown and can be solved alone.
//
// Adding one row to another gives a new weighted total of the dials, and adding one column to
// another gives a new combination of the buttons. In the end each combination moves one total.
import big { Integer }
import ./door { Counts, Door }
import ./equations { Equations }
import ./numbers { bezout, divides, gcd, modulo, quotient, whole }
import ./totals { Total }
import ./vectors { Step, Vector }

pub type Diagonal {
  // Modulo `modulus`, combinations[i] adds entries[i] to the total with weights[i], and nothing to
  // the others. The totals past the last entry can't be moved, and the combinations past it move
  // nothing.
  entries: List<Integer>,
  weights: List<Vector>,
  combinations: List<Counts>,
  modulus: Integer,

  cycles: List<Integer>,  // Counts are kept below their buttons' cycles.
}

pub fn Diagonal.of(door: Door) -> Diagonal {
  Equations { rows: first_rows, modulus } = take Equations.of(door)
  width = door.buttons.size
  row_moduli = List.filled(width + door.dials.size, modulus)
  cycles = door.cycles()

  var rows = first_rows, entries = List<Integer>()
  var combinations = List.filled_by(width, button => vectors.single(width, button, whole(1)))
  for at in 0..min(rows.size, width) {
    (pivot_row, pivot_column) = find_pivot(rows, at, width) else break
    rows.swap(at, pivot_row)
    for edit row in rows { row.swap(at, pivot_column) }
    combinations.swap(at, pivot_column)

    // Clearing the row can refill the column, but only by making the pivot smaller, so this ends.
    loop {
      clear_column(edit rows, at, row_moduli)
      clear_row(edit rows, edit combinations, at, modulus, cycles)
      if rows[at + 1..].all(row => row[at].is_zero()) { break }
    }

    entries.push(rows[at][at])
  }

  Diagonal { entries, weights: rows.map(row => copy row[width..]), combinations, modulus, cycles }
}

// Finds an entry that isn't 0 among the rows and columns from `at` on.
fn find_pivot(rows: [Vector], at: Size, width: Size) -> (Int, Int)? {
  for row in at..rows.size {
    for column in at..width {
      if not rows[row][column].is_zero() { return (row, column) }
    }
  }

  none
}

fn clear_column(edit rows: List<Vector>, at: Size, moduli: [Integer]) {
  for below in at + 1..rows.size {
    if rows[below][at].is_zero() { continue }
    step = Step.clearing(rows[at][at], rows[below][at])
    rows.edit_two(at, below, (pivot, row) => step.apply_to_all(edit pivot, edit row, moduli))
  }
}

fn clear_row(
  edit rows: List<Vector>,
  edit combinations: List<Counts>,
  at: Size,
  modulus: Integer,
  cycles: [Integer],
) {
  for right in at + 1..combinations.size {
    if rows[at][right].is_zero() { continue }
    step = Step.clearing(rows[at][at], rows[at][right])
    for edit row in rows[at..] {
      row.edit_two(at, right, (x, y) => step.apply(edit x, edit y, modulus))
    }

    combinations.edit_two(at, right, (xs, ys) => step.apply_to_all(edit xs, edit ys, cycles))
  }
}

fn Diagonal.entry(self, at: Size) -> Integer {
  if at < @entries.size { @entries[at] } else { whole(0) }
}

// Either one solution, or every total that the buttons can't bring to its value at the goal.
pub type Outcome = solved(Counts) | blocked(List<Total>)

pub fn Diagonal.solve(self, start: [Int], goal: [Int]) -> Outcome {
  var counts = vectors.zeros(@cycles.size), obstacles = List<Total>()
  for at, weights in @weights {
    total = Total { weights, modulus: copy @modulus }
    gap = total.remainder_at(goal).sub(total.remainder_at(start))

    // The buttons can move this total by any multiple of `stride.gcd`, and by nothing else.
    stride = bezout(@entry(at), @modulus)
    if not divides(stride.gcd, gap) {
      obstacles.push(Total { weights, modulus: stride.gcd })
    } else if not gap.is_zero() {
      times = quotient(gap, stride.gcd).mul(stride.of_a)
      vectors.add_multiple(edit counts, times, @combinations[at], @cycles)
    }
  }

  if obstacles.is_empty() { :solved(counts) } else { :blocked(obstacles) }
}

// How often a combination has to be repeated to bring its total back to where it was.
fn Diagonal.period(self, at: Size) -> Integer { quotient(@modulus, gcd(@entry(at), @modulus)) }

// Totals that no button alters, all by one modulus. Their multiples add up to every other such
// total.
pub fn Diagonal.steady_totals(self) -> List<Total> {
  totals = List.filled_by(@weights.size, at => {
    period = @period(at)
    weights = @weights[at].map(weight => modulo(weight.mul(period), @modulus))
    Total { weights, modulus: copy @modulus }
  })

  totals.filter(total => total.weights.any(weight => not weight.is_zero()))
}

// With the buttons' cycles, these add up to all the combinations that change nothing.
pub fn Diagonal.idle_combinations(self) -> List<Counts> {
  List.filled_by(@combinations.size, at => {
    period = @period(at)
    vectors.reduced(@combinations[at].map(count => count.mul(period)), @cycles)
  })
}

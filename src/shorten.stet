// Makes a solution shorter by adding combinations that change nothing. This is for doors that are
// too large to search, where the equations' first solution can have billions of presses too many.
import big { Integer }
import ./diagonal { Diagonal }
import ./door { Counts, Door }
import ./idle { proposed_basis }
import ./lattice { Lattice }
import ./numbers { is_less, quotient, sum, whole }
import ./vectors { Vector }

// These bound the time that's spent. Past them, a solution is only less short.
const most_buttons_balanced = 48
const most_descents = 100

// `at_least` is a length that no solution is below.
pub fn shorten(door: Door, diagonal: Diagonal, counts: [Integer], at_least: Integer) -> Counts {
  if sum(counts) == at_least { return copy counts }
  cycles = door.cycles()
  descend(balance_busiest(door, counts), proposed_basis(diagonal, cycles), cycles)
}

// Shares the work of the most pressed buttons among them.
fn balance_busiest(door: Door, counts: [Integer]) -> Counts {
  var ranked = List.filled_by(counts.size, button => button)
  ranked.sort_with((a, b) => is_less(counts[b], counts[a]))
  busiest = ranked.first_items(most_buttons_balanced)

  part = Door { ..door, buttons: busiest.map(button => door.buttons[button]) }
  balanced = balance(busiest.map(button => counts[button]), part)

  var all = copy counts
  for at, button in busiest { all[button] = balanced[at] }
  all
}

// Looks for the solution that's nearest to pressing every button `aim` times, for larger and larger
// aims. With too small an aim some counts come out negative, and each then costs a full cycle.
fn balance(counts: [Integer], door: Door) -> Counts {
  cycles = door.cycles()
  lattice = Lattice.reduced(proposed_basis(Diagonal.of(door), cycles).reversed())
  var best = copy counts, aim = whole(0), last = Counts()
  while is_less(aim.mul_int(counts.size), sum(best).mul_int(2)) {
    nearest = lattice.shrink(best.map(count => count.sub(aim))).map(miss => miss.add(aim))
    aim = aim.add(quotient(aim, whole(8))).add_int(1)

    // Thousands of aims in a row can have the same nearest solution.
    if nearest == last { continue }
    candidate = descend(vectors.reduced(nearest, cycles), lattice.basis, cycles)
    if is_less(sum(candidate), sum(best)) { best = candidate }
    last = nearest
  }

  best
}

// Adds and subtracts idle combinations for as long as that saves presses.
fn descend(counts: [Integer], idle: [Vector], cycles: [Integer]) -> Counts {
  var best = copy counts, length = sum(counts)
  for _ in 0..most_descents {
    before = copy length
    for combination in idle {
      for direction in [1, -1] {
        // A step that helps is tried again at twice the size.
        var times = whole(direction)
        loop {
          var next = copy best
          vectors.add_multiple(edit next, times, combination, cycles)
          if not is_less(sum(next), length) { break }
          length = sum(next)
          best = next
          times = times.mul_int(2)
        }
      }
    }

    if length == before { break }
  }

  best
}

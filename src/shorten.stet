// Makes a solution shorter by adding combinations that change nothing. This is for doors that are
// too large to search, where the equations' first solution can have billions of presses too many.
import big { Integer }
import ./diagonal { Diagonal }
import ./door { Counts, Door }
import ./idle { proposed_basis }
import ./lattice { Lattice }
import ./numbers { add_product, is_less, quotient, sum, whole }
import ./vectors { Vector }

// These bound the time that's spent. Past them, a solution is only less short.
const most_buttons_balanced = 48
const most_descents = 100
const most_effort = 400_000_000  // For all of a door's descents, which then take a few seconds.

// Even a small number takes time to work on, which is counted as this many more 64-bit limbs. It's
// a rough figure, but changing it can change the solution of a door that spends all of its effort.
const effort_per_number = 4

// `balance` raises its aim by an eighth each time, so it tries about six aims for each doubling.
// Finer steps would take longer, and coarser ones would pass over more short solutions.
const aim_growth_divisor = 8

// `at_least` is a length that no solution is below.
pub fn shorten(door: Door, diagonal: Diagonal, counts: [Integer], at_least: Integer) -> Counts {
  if sum(counts) == at_least { return copy counts }
  var effort = Effort { left: most_effort }
  shorten_with(door, diagonal, counts, edit effort)
}

fn shorten_with(door: Door, diagonal: Diagonal, counts: [Integer], edit effort: Effort) -> Counts {
  cycles = door.cycles()
  balanced = balance_busiest(door, counts, edit effort)
  descend(balanced, proposed_basis(diagonal, cycles), cycles, edit effort)
}

// This counts arithmetic and not time, so that a door always gets the same report.
type Effort { left: Int }

fn Effort.is_spent(self) -> Bool { @left <= 0 }

// Working on a number takes longer for each 64 bits that it has.
fn Effort.spend_on(edit self, number: Integer) {
  @left -= effort_per_number + number.magnitude.limbs.size
}

// Shares the work of the most pressed buttons among them.
fn balance_busiest(door: Door, counts: [Integer], edit effort: Effort) -> Counts {
  var ranked = List.filled_by(counts.size, button => button)
  ranked.sort_with((a, b) => is_less(counts[b], counts[a]))
  busiest = ranked.first_items(most_buttons_balanced)

  part = Door { ..door, buttons: busiest.map(button => door.buttons[button]) }
  balanced = balance(busiest.map(button => counts[button]), part, edit effort)

  var all = copy counts
  for at, button in busiest { all[button] = balanced[at] }
  all
}

// Looks for the solution that's nearest to pressing every button `aim` times, for larger and larger
// aims. With too small an aim some counts come out negative, and each then costs a full cycle.
// Once the effort is spent, the aim doubles each time, and there are no more descents.
fn balance(counts: [Integer], door: Door, edit effort: Effort) -> Counts {
  cycles = door.cycles()
  lattice = Lattice.reduced(proposed_basis(Diagonal.of(door), cycles).reversed())
  var best = copy counts, aim = whole(0), last = Counts()
  while is_less(aim.mul_int(counts.size), sum(best).mul_int(2)) {
    nearest = lattice.shrink(best.map(count => count.sub(aim))).map(miss => miss.add(aim))
    growth = if effort.is_spent() { copy aim } else { quotient(aim, whole(aim_growth_divisor)) }
    aim = aim.add(growth).add_int(1)

    // Thousands of aims in a row can have the same nearest solution.
    if nearest == last { continue }
    candidate = descend(vectors.reduced(nearest, cycles), lattice.basis, cycles, edit effort)
    if is_less(sum(candidate), sum(best)) { best = candidate }
    last = nearest
  }

  best
}

// Adds and subtracts idle combinations for as long as that saves presses, and there's effort left.
fn descend(counts: [Integer], idle: [Vector], cycles: [Integer], edit effort: Effort) -> Counts {
  var descent = Descent { counts, cycles }
  for _ in 0..most_descents {
    before = copy descent.counts
    for combination in idle {
      for direction in [1, -1] { descent.follow(combination, direction, edit effort) }
    }

    if descent.counts == before { break }
  }

  descent.counts
}

// Each count is kept from 0 to below its button's cycle, and wraps round at either end.
type Descent { counts: Counts, cycles: List<Integer> }

// A step that helps is tried again at twice the size.
fn Descent.follow(edit self, combination: [Integer], direction: Int, edit effort: Effort) {
  if not @try_step(whole(direction), combination, edit effort) { return }

  // Until a count wraps round, the steps all help or all don't. There can be a thousand of them, so
  // they're taken as one: 2 + 4 + 8 is 16 - 2.
  var times = whole(2 * direction)
  doublings = @room_for(combination, direction, edit effort).add_int(2).magnitude.bit_length() - 1
  after_leap = whole(direction).shl(doublings)
  if doublings > 1 and @try_step(after_leap.sub(times), combination, edit effort) {
    times = after_leap
  }

  while @try_step(times, combination, edit effort) { times = times.mul_int(2) }
}

// How often a combination can be added in this direction before a count wraps round.
fn Descent.room_for(self, combination: [Integer], direction: Int, edit effort: Effort) -> Integer {
  var least: Integer? = none
  for at, entry in combination {
    if entry.is_zero() { continue }
    effort.spend_on(@cycles[at])
    is_rising = entry.sign() == direction
    room = if is_rising { @cycles[at].sub(@counts[at]).sub_int(1) } else { copy @counts[at] }
    steps = quotient(room, entry.abs())
    if least is some(fewer) and is_less(fewer, steps) { continue }
    least = steps
  }

  least else panic("a combination that helped isn't empty")
}

// Adds a multiple of a combination if that saves presses, and returns whether it did.
fn Descent.try_step(
  edit self,
  times: Integer,
  combination: [Integer],
  edit effort: Effort,
) -> Bool {
  if effort.is_spent() { return false }
  effort.spend_on(times)
  var moved = List<(Size, Integer)>(), saved = whole(0)
  for at, entry in combination {
    if entry.is_zero() { continue }
    effort.spend_on(@cycles[at])
    count = add_product(@counts[at], times, entry, @cycles[at])
    saved = saved.add(@counts[at]).sub(count)
    moved.push((at, count))
  }

  if saved.sign() <= 0 { return false }
  for (at, count) in take moved { @counts[at] = count }
  true
}

// The combinations of presses that change nothing, and how many positions that leaves to reach.
//
// A button's period is the fewest presses of it that later buttons can undo. So each position that
// can be reached has just one way to it that presses every button less than its period.
part proofs/idle

import big { Integer }
import ./counting { Numbers, are_exactly, is_below, multiplied, values }
import ./diagonal { Diagonal }
import ./door { Counts, Door, Play, can_be_pressed, follows, idle_is_back_at_start, presses_for }
import ./echelon
import ./numbers { divides, quotient, whole }
import ./planner
import ./totals { Total }

pub type Idle {
  pub readonly door: Door,
  pub readonly cycles: List<Integer>,

  // basis[i] presses button i for its period, and no earlier button.
  pub readonly basis: List<Counts>,
}
  claim @cycles.size == @door.buttons.size and @basis.size == @door.buttons.size
  claim every button in 0..@basis.size { is_sound(@door, button, @cycles[button], @basis[button]) }
  claim every counts in @basis { changes_nothing(@door, counts) }

pub fn Idle.of(door: Door, diagonal: Diagonal) -> Idle {
  claim identical(result.door, door)
  claim every counts in result.basis { changes_nothing(door, counts) }

  cycles = door.cycles()
  basis = proposed_basis(diagonal, cycles)
  totals = planner.totals_in_order(door)
  Idle.checked(door, cycles, basis, totals) else panic("the idle combinations are wrong")
}

// This isn't checked, so it's only for callers whose own answers are.
pub fn proposed_basis(diagonal: Diagonal, cycles: [Integer]) -> List<Counts> {
  pivots = echelon.pivots(diagonal.idle_combinations(), cycles, cycles.size)
  List.filled_by(pivots.size, button => {
    var counts = copy pivots[button]
    echelon.reduce(edit counts, pivots, button + 1, cycles, :floor)
    counts
  })
}

// Each button's combination shows that its period is no longer, and its total that it's no shorter.
fn Idle.checked(door: Door, cycles: [Integer], basis: [Counts], totals: [Total]) -> Idle? {
  claim if result is some(idle) { identical(idle.door, door) }

  size = door.buttons.size
  if cycles.size != size or basis.size != size or totals.size != size { return none }
  for button, counts in basis {
    invariant every done in 0..button {
      is_sound(door, done, cycles[done], basis[done]) and changes_nothing(door, basis[done])
    }

    if not check_changes_nothing(door, counts) { return none }
    period = counts[button]
    if period.sign() <= 0 or counts[..button].any(count => not count.is_zero()) { return none }
    if not check_cycle(door, button, cycles[button]) { return none }
    if not divides(period, cycles[button]) { return none }
    if not check_period(door, button, period, totals[button]) { return none }
  }

  Idle { door, cycles, basis }
}

fn check_changes_nothing(door: Door, counts: [Integer]) -> Bool {
  claim if result {
    counts.size == door.buttons.size and changes_nothing(door, counts)
  }

  claim if result { door.is_idle(values(counts)) }

  if not door.leads_to(counts, door.start()) { return false }
  proof turns_whole_laps(door, counts)
  true
}

fn check_cycle(door: Door, button: Size, cycle: Integer) -> Bool {
  require button < door.buttons.size
  claim if result { is_whole_laps(door, button, cycle.value()) }

  cycle.sign() > 0 and every at, dial in door.dials {
    divides(whole(dial.size), cycle.mul_int(door.buttons[button].turns[at]))
  }
}

// The total has to be one that no later button alters, and that this one takes round just once in a
// period. Then it has a different remainder after each smaller number of presses.
fn check_period(door: Door, button: Size, period: Integer, total: Total) -> Bool {
  require button < door.buttons.size
  claim if result { tells_apart(door, button, period.value()) }

  if period.to_int() == 1 { return true }
  if not total.check_fits(door) { return false }
  for later in button + 1..door.buttons.size {
    if not total.remainder_at(door.buttons[later].turns).is_zero() { return false }
  }

  stride = total.remainder_at(door.buttons[button].turns)
  if stride.mul(period).compare(total.modulus) != 0 { return false }
  proof total_tells_apart(door, button, period.value(), total)
  true
}

pub spec fn changes_nothing(door: Door, counts: [Integer]) -> Bool {
  every play: Play {
    if follows(play.presses, counts) {
      every dial in 0..door.dials.size { door.replay(play.presses, dial) == door.dials[dial].start }
    }
  }
}

pub spec fn reaches_exactly(door: Door, count: Int) -> Bool {
  are_exactly(count, position => door.can_reach(position))
}

// How many positions can be reached.
pub fn Idle.reachable(self) -> Integer {
  claim reaches_exactly(@door, result.value())

  periods = List.filled_by(@basis.size, button => @basis[button][button])
  prove values(periods) == @periods()
  proof count_positions(self)
  counting.product(periods)
}

// With the buttons' cycles, these add up to every combination that changes nothing.
pub fn Idle.mixtures(self) -> List<Counts> {
  claim every counts in result { @basis.has(counts) }

  var found = List<Counts>()
  for button, counts in @basis {
    if counts[button] != @cycles[button] { found.push(counts) }
  }

  found
}

// How many combinations change nothing, not counting the empty one or any that has a full cycle.
pub fn Idle.count(self) -> Integer {
  var count = whole(1)
  for button, cycle in @cycles { count = count.mul(quotient(cycle, @basis[button][button])) }
  count.sub_int(1)
}

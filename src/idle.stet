// The combinations of presses that change nothing, and how many positions that leaves to reach.
//
// A button's period is the fewest presses of it that later buttons can undo. So each position that
// can be reached has just one way to it that presses every button less than its period.
part proofs/idle, proofs/mixtures

import big { Integer }
import ./counting { Numbers, are_exactly, is_below, multiplied, values }
import ./diagonal { Diagonal }
import ./door { Counts, Door, Play, can_be_pressed, follows, idle_is_back_at_start, presses_for }
import ./echelon
import ./numbers { divides, quotient, whole }
import ./planner
import ./totals { Total }

pub type Idle {
  pub readonly door: Door,
  pub readonly cycles: List<Integer>,

  // basis[i] presses button i for its period, and no earlier button.
  pub readonly basis: List<Counts>,
}
  claim @cycles.size == @door.buttons.size and @basis.size == @door.buttons.size
  claim every button in 0..@basis.size { is_sound(@door, button, @cycles[button], @basis[button]) }
  claim every counts in @basis { changes_nothing(@door, counts) }

pub fn Idle.of(door: Door, diagonal: Diagonal) -> Idle {
  claim identical(result.door, door)
  claim every counts in result.basis { changes_nothing(door, counts) }

  cycles = door.cycles()
  basis = proposed_basis(diagonal, cycles)
  totals = planner.totals_in_order(door)
  Idle.checked(door, cycles, basis, totals) else panic("the idle combinations are wrong")
}

// This isn't checked, so it's only for callers whose own answers are.
pub fn proposed_basis(diagonal: Diagonal, cycles: [Integer]) -> List<Counts> {
  pivots = echelon.pivots(diagonal.idle_combinations(), cycles, cycles.size)
  List.filled_by(pivots.size, button => {
    var counts = copy pivots[button]
    echelon.reduce(edit counts, pivots, button + 1, cycles, :floor)
    counts
  })
}

// Each button's combination shows that its period is no longer, and its total that it's no shorter.
fn Idle.checked(door: Door, cycles: [Integer], basis: [Counts], totals: [Total]) -> Idle? {
  claim if result is some(idle) { identical(idle.door, door) }

  size = door.buttons.size
  if cycles.size != size or basis.size != size or totals.size != size { return none }
  for button, counts in basis {
    if not check_changes_nothing(door, counts) { return none }
    period = counts[button]
    if period.sign() <= 0 or counts[..button].any(count => not count.is_zero()) { return none }
    if not check_cycle(door, button, cycles[button]) { return none }
    if not divides(period, cycles[button]) { return none }
    if not check_period(door, button, period, totals[button]) { return none }
  }

  Idle { door, cycles, basis }
}

fn check_changes_nothing(door: Door, counts: [Integer]) -> Bool {
  claim if result {
    counts.size == door.buttons.size and changes_nothing(door, counts)
  }

  claim if result { door.is_idle(values(counts)) }

  if not door.leads_to(counts, door.start()) { return false }
  proof turns_whole_laps(door, counts)
  true
}

fn check_cycle(door: Door, button: Size, cycle: Integer) -> Bool {
  require button < door.buttons.size
  claim if result { is_whole_laps(door, button, cycle.value()) }

  cycle.sign() > 0 and every at, dial in door.dials {
    divides(whole(dial.size), cycle.mul_int(door.buttons[button].turns[at]))
  }
}

// The total has to be one that no later button alters, and that this one takes round just once in a
// period. Then it has a different remainder after each smaller number of presses.
fn check_period(door: Door, button: Size, period: Integer, total: Total) -> Bool {
  require button < door.buttons.size
  claim if result { tells_apart(door, button, period.value()) }

  if period.to_int() == 1 { return true }
  if not total.check_fits(door) { return false }
  for later in button + 1..door.buttons.size {
    if not total.remainder_at(door.buttons[later].turns).is_zero() { return false }
  }

  stride = total.remainder_at(door.buttons[button].turns)
  if stride.mul(period).compare(total.modulus) != 0 { return false }
  proof total_tells_apart(door, button, period.value(), total)
  true
}

// Whether a player can make these presses, and they leave every dial where it started.
pub spec fn changes_nothing(door: Door, counts: [Integer]) -> Bool {
  (every count in counts { count.value() >= 0 }) and every play: Play {
    if follows(play.presses, counts) {
      every dial in 0..door.dials.size { door.replay(play.presses, dial) == door.dials[dial].start }
    }
  }
}

pub spec fn reaches_exactly(door: Door, count: Int) -> Bool {
  are_exactly(count, position => door.can_reach(position))
}

// How many positions can be reached.
pub fn Idle.reachable(self) -> Integer {
  claim reaches_exactly(@door, result.value())

  periods = List.filled_by(@basis.size, button => @basis[button][button])
  proof count_positions(self)
  counting.product(periods)
}

// Whether the presses are what you get by repeating and adding up the lines, and then dropping or
// adding full cycles.
pub spec fn Idle.is_sum_of(self, lines: [Counts], presses: [Int]) -> Bool {
  any repeats: Numbers {
    repeats.items.size == lines.size
      and (every times in repeats.items { times >= 0 })
      and every button in 0..@cycles.size {
        presses.count_of(button).floor_mod(@cycle(button))
          == added_up(lines, repeats.items, button).floor_mod(@cycle(button))
      }
  }
}

spec fn Idle.cycle(self, button: Int) -> Int {
  claim result > 0

  if 0 <= button < @cycles.size { max(@cycles[button].value(), 1) } else { 1 }
}

// How often a button is pressed when each line is repeated its number of times.
spec fn added_up(lines: [Counts], repeats: [Int], button: Int) -> Int {
  last = repeats.last() else return 0
  earlier = repeats[..repeats.size - 1]
  added_up(lines, earlier, button) + last * count_in(lines, earlier.size, button)
}

spec fn count_in(lines: [Counts], line: Int, button: Int) -> Int {
  is_there = 0 <= line < lines.size and 0 <= button < lines[line].size
  if is_there { lines[line][button].value() } else { 0 }
}

// With the buttons' cycles, these add up to every combination that changes nothing.
pub fn Idle.mixtures(self) -> List<Counts> {
  claim every counts in result { @basis.has(counts) }
  claim every play: Play {
    if @door.position_after(play.presses) == @door.start() { @is_sum_of(result, play.presses) }
  } by {
    none_is_left_out(self, play.presses)
  }

  var found = List<Counts>()
  for button, counts in @basis {
    invariant found == @mixtures_before(button)

    if counts[button].compare(@cycles[button]) != 0 { found.push(counts) }
  }

  found
}

// Whether a player can press the buttons this often, each less than its cycle, and change nothing.
spec fn Idle.is_counted(self, counts: [Int]) -> Bool {
  is_below(counts, values(@cycles)) and any play: Play {
    @door.tally(play.presses) == counts and @door.position_after(play.presses) == @door.start()
  }
}

pub spec fn Idle.has_exactly(self, count: Int) -> Bool {
  are_exactly(count, counts => @is_counted(counts))
}

// How many combinations change nothing, not counting the empty one or any that has a full cycle.
pub fn Idle.count(self) -> Integer {
  claim @has_exactly(result.value() + 1)

  factors = List.filled_by(@cycles.size, at => quotient(@cycles[at], @basis[at][at]))
  prove every at in 0..@cycles.size { factors[at].value() == @periods_per_cycle()[at] } by {
    line_is_sound(self, at)
  }

  proof count_combinations(self)
  counting.product(factors).sub_int(1)
}

// A full cycle of one button changes nothing.
pub proof fn cycle_changes_nothing(idle: Idle, button: Int, presses: [Int]) {
  require 0 <= button < idle.cycles.size, presses.size == idle.cycles[button].value()
  require every pressed in presses { pressed == button }
  claim idle.door.position_after(presses) == idle.door.start()

  prove every at, dial in idle.door.dials { idle.door.replay(presses, at) == dial.start } by {
    door.replay_is_a_sum(idle.door, presses, at)
    prove idle.door.turned(presses, at) == presses.size * idle.door.turn(button, at)
    numbers.remainder_is_kept(dial.start, idle.door.turned(presses, at), dial.size)
  }
}

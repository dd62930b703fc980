// Finds the smallest change to one wire that opens a door. Whatever it passes over has been ruled
// out by a proved check.
part proofs/one_wire

import big { Integer }
import ./counting { values }
import ./diagonal { Diagonal }
import ./door { Counts, Dial, Door, Play, can_be_pressed, follows, presses_for }
import ./door { replay_by_tally, replay_is_a_sum, turns_add_up }
import ./echelon
import ./idle { Idle, line_comes_out }
import ./numbers { divides, quotient, whole }
import ./totals { Total }

// A change to one wire that's larger than this isn't small, so it isn't looked for.
const most_steps = 1000

// The button is to turn the dial `step` further.
pub data Change { button: Size, dial: Size, step: Int }

// Whether `rewired` is the door after this change. Whole laps of the dial make no difference.
pub spec fn Change.makes(self, door: Door, rewired: Door) -> Bool {
  rewired.dials == door.dials
    and rewired.buttons.size == door.buttons.size
    and every button in 0..door.buttons.size {
      every at, dial in door.dials {
        further = rewired.turn(button, at) - door.turn(button, at)
        if button == @button and at == @dial {
          (further - @step).floor_mod(dial.size) == 0
        } else {
          further == 0
        }
      }
    }
}

spec fn Change.is_on(self, door: Door) -> Bool {
  @button < door.buttons.size and @dial < door.dials.size and @step != 0
}

spec fn Change.is_allowed(self, door: Door, kept: [Text]) -> Bool {
  @is_on(door) and door.may_rewire(@button, kept)
}

spec fn Change.is_useless(self, door: Door) -> Bool {
  every rewired: Door {
    every play: Play {
      not (@makes(door, rewired) and rewired.is_opened_by(play.presses))
    }
  }
}

spec fn Change.distance(self) -> Int { max(@step, -@step) }

// Fewer steps come first. Ties go to the earliest dial, then the earliest button, then forward.
spec fn Change.comes_before(self, other: Change) -> Bool {
  if @distance() != other.distance() { return @distance() < other.distance() }
  if @dial != other.dial { return @dial < other.dial }
  if @button != other.button { return @button < other.button }
  @step > other.step
}

// Whether this change is allowed, and every earlier one that's allowed leaves the door impossible.
pub spec fn Change.is_first(self, door: Door, kept: [Text]) -> Bool {
  @is_allowed(door, kept) and every other: Change {
    if other.is_allowed(door, kept) and other.comes_before(self) { other.is_useless(door) }
  }
}

// Whether every change of fewer steps leaves the door impossible, even one to a kept button.
pub spec fn Change.is_smallest(self, door: Door) -> Bool {
  every other: Change {
    if other.is_on(door) and other.distance() < @distance() { other.is_useless(door) }
  }
}

// Whether every allowed change of up to 1,000 steps to one wire leaves the door impossible.
pub spec fn is_not_enough(door: Door, kept: [Text]) -> Bool {
  every change: Change {
    if change.is_allowed(door, kept) and change.distance() <= 1000 { change.is_useless(door) }
  }
}

// The door has to be impossible. The buttons that are named in `kept` are left alone.
pub fn first_change(door: Door, diagonal: Diagonal, kept: [Text]) -> Change? {
  claim if result is some(change) { change.is_first(door, kept) } else { is_not_enough(door, kept) }

  left_out = dials_left_out(door, diagonal)
  var best: Change? = none, limit = most_steps
  for dial in 0..door.dials.size {
    // Every change to an earlier dial that would come before `best` has been ruled out.
    invariant is_best_so_far(door, kept, best, limit, dial, 0)

    if limit == 0 { break }
    if left_out[dial] { continue }
    ways = Ways.ignoring(door, dial)
    for button in 0..door.buttons.size {
      invariant is_best_so_far(door, kept, best, limit, dial, button)

      if kept.has(door.buttons[button].name) { continue }
      step = ways.smallest_step(door, dial, button, limit) else continue
      best = Change { button, dial, step }
      limit = step.abs() - 1
    }
  }

  proof nothing_comes_first(door, kept, best, limit)
  best
}

// Whether any button would do with fewer steps than this change, which has to open the door.
pub fn Change.is_outdone(self, door: Door, diagonal: Diagonal) -> Bool {
  claim result or @is_smallest(door)

  smallest = first_change(door, diagonal, []) else panic("this change would do")
  smallest.step.abs() < @step.abs()
}

// For each dial, whether a total leaves it out, and so would still be in the way if it was rewired.
fn dials_left_out(door: Door, diagonal: Diagonal) -> List<Bool> {
  claim are_left_out(door, result)

  :blocked(obstacles) = diagonal.solve(door.start(), door.goal()) else panic("the door opens")
  var left_out = List.filled(door.dials.size, false)
  for total in obstacles { leave_out(edit left_out, door, total) }

  // Those usually cover most dials. Each of the rest needs a total that's made for it.
  steady = diagonal.steady_totals()
  for dial in 0..door.dials.size {
    if not left_out[dial] and obstacle_without(door, dial, steady) is some(total) {
      leave_out(edit left_out, door, total)
    }
  }

  left_out
}

// Marks the dials that make no difference to an obstacle's remainder.
fn leave_out(edit left_out: List<Bool>, door: Door, obstacle: Total) {
  proved require are_left_out(door, left_out)
  claim are_left_out(door, left_out)

  var is_checked = false
  for dial in 0..door.dials.size {
    invariant if is_checked { obstacle.fits(door) and obstacle.blocks(door) }

    if left_out[dial] or not divides(obstacle.modulus, obstacle.weights[dial]) { continue }
    if not is_checked and not obstacle.shows_impossible(door) { panic("a total is no obstacle") }
    is_checked = true
    proof total_stays_in_the_way(door, dial, obstacle)
    left_out[dial] = true
  }
}

// Looks for a sum of the steady totals in which the dial's weights cancel, and whose remainder is
// different at the goal. There's one just if the other dials can't all be put on their goals.
fn obstacle_without(door: Door, dial: Size, steady: [Total]) -> Total? {
  modulus = steady[0].modulus
  to_goal = door.dials.map(each => each.goal - each.start)
  rows: List<List<Integer>> =
    steady.map(total => [total.weights[dial], total.at(to_goal)] + total.weights)

  sum = echelon.pivots(rows, List.filled(rows[0].size, modulus), 2)[1]
  if divides(modulus, sum[1]) { none } else { Total { weights: copy sum[2..], modulus } }
}

// All the ways to put every dial but one on its goal, as far as that one can tell them apart:
// `first`, plus any sum of the lines of `idle`.
type Ways {
  first: Counts,
  idle: Idle,

  // How far each of those turns the dial whose wire is to change.
  first_turns: Integer,
  idle_turns: List<Integer>,
}

// This solves the door again, so it's slow. The dial can't be one that a total leaves out.
fn Ways.ignoring(door: Door, dial: Size) -> Ways {
  claim result.are_for(door, dial)

  rest = simplified_for(door, dial)
  diagonal = Diagonal.of(rest)
  :solved(first) = diagonal.solve(rest.start(), rest.goal()) else panic("a total leaves it out")
  if not rest.leads_to(first, rest.goal()) { panic("the other dials miss their goals") }
  proof first_is_a_way(rest, first)
  idle = Idle.of(rest, diagonal)
  idle_turns = idle.basis.map(counts => how_far(door, counts, dial))
  prove every line, counts in idle.basis {
    idle_turns[line].value() == door.turned_by(values(counts), door.buttons.size, dial)
  }

  Ways { first, idle, first_turns: how_far(door, first, dial), idle_turns }
}

// A door with smaller numbers, on which to look for the ways to set every dial but this one. This
// dial gets one position, so that it's always on its goal. Each other dial's size shrinks to the
// part that has only primes of this dial's size.
//
// No rescue is lost. Each new size divides the old one, so presses that set the other dials of the
// real door set them here too. `others_open_the_rest` proves that.
//
// Nor is a false one gained. No total leaves this dial out, so some presses set the parts that were
// dropped. Those parts share no prime with what's left or with this dial, so by the Chinese
// remainder theorem they can be set without disturbing either. That isn't proved, but the rewired
// door is solved afresh before it's reported.
fn simplified_for(door: Door, dial: Size) -> Door {
  require dial < door.dials.size
  claim is_simplified_for(result, door, dial)

  dials = List.filled_by(door.dials.size, at => {
    other = door.dials[at]
    size = if at == dial { 1 } else { shared_part(other.size, door.dials[dial].size) }
    Dial { name: other.name, size, start: other.start % size, goal: other.goal % size }
  })

  Door { dials, buttons: door.buttons }
}

// The largest divisor of `size` that has only primes of `other`.
fn shared_part(size: Int, other: Int) -> Int {
  require size > 0, other > 0
  claim result > 0 and size.floor_mod(result) == 0

  var part = 1, rest = size
  while rest.gcd(other) > 1 {
    invariant part > 0 and rest > 0 and part * rest == size

    common = rest.gcd(other)
    part *= common
    rest /= common
  }

  part
}

fn how_far(door: Door, counts: [Integer], dial: Size) -> Integer {
  require counts.size == door.buttons.size, dial < door.dials.size
  claim result.value() == door.turned_by(values(counts), counts.size, dial)

  var turned = whole(0)
  for button, count in counts {
    turned = turned.add(count.mul_int(door.buttons[button].turns[dial]))
  }

  turned
}

// The smallest change to how far this button turns the dial that lets one of the ways put that on
// its goal too.
fn Ways.smallest_step(self, door: Door, dial: Size, button: Size, limit: Int) -> Int? {
  proved require @are_for(door, dial), button < door.buttons.size
  claim if result is some(step) { step != 0 and -limit <= step <= limit }
  claim if result is some(step) {
    miss_up_to(door, button, dial, max(step, -step) - 1)
      and (step > 0 or misses(door, button, dial, -step))
  } else {
    miss_up_to(door, button, dial, limit)
  }

  size = door.dials[dial].size
  span = @span(whole(size), button)
  if not @rules_out(door, dial, button, span, 0) { panic("the door opens") }

  farthest = min(limit, size / 2)
  for done in 0..farthest {
    if not @rules_out(door, dial, button, span, done + 1) { return done + 1 }
    if not @rules_out(door, dial, button, span, -done - 1) { return -done - 1 }
  }

  proof if farthest < limit { half_a_lap_is_enough(door, button, dial, limit) }
  none
}

// Only two numbers matter of an idle line: how far it turns the dial, and how often it presses the
// button. Every line's pair is a sum of multiples of (turns, presses) and (0, spare_presses).
type Span { turns: Int, presses: Int, spare_presses: Int }

fn Ways.span(self, size: Integer, button: Size) -> Span {
  claim @is_spanned_by(button, result)

  pairs: List<List<Integer>> =
    List.filled_by(@idle.basis.size, line => [@idle_turns[line], @idle.basis[line][button]])
  sums = echelon.pivots(pairs, [size, size], 2)
    .map(sum => sum.map(entry => entry.to_int() else panic("it's at most the size")))
  span = Span { turns: sums[0][0], presses: sums[0][1], spare_presses: sums[1][1] }
  for line, counts in @idle.basis {
    if not span.has(@idle_turns[line], counts[button]) { panic("an idle line was left out") }
  }

  span
}

fn Span.has(self, turns: Integer, presses: Integer) -> Bool {
  claim if result { @spans(turns.value(), presses.value()) }

  sums = quotient(turns, whole(@turns))
  divides(whole(@turns), turns)
    and divides(whole(@spare_presses), presses.sub(sums.mul_int(@presses)))
}

// A change by `step` turns the dial `step` further for each press of the button. It's of no use if
// the idle lines then move the dial in strides, and `first` doesn't miss by a whole number of
// those.
fn Ways.rules_out(self, door: Door, dial: Size, button: Size, span: Span, step: Int) -> Bool {
  proved require @are_for(door, dial), button < door.buttons.size, @is_spanned_by(button, span)
  claim if result { misses(door, button, dial, step) }

  Dial { size, start, goal, .. } = door.dials[dial]
  by_sum = Int((i128(span.presses) * step + span.turns).floor_mod(size))
  by_spare = Int((i128(span.spare_presses) * step).floor_mod(size))
  stride = size.gcd(by_sum).gcd(by_spare)
  miss = whole(goal - start).sub(@first_turns).sub(@first[button].mul_int(step))
  if divides(whole(stride), miss) { return false }

  proof {
    numbers.divisor_carries_over(by_sum, size.gcd(by_sum), stride)
    numbers.divisor_carries_over(span.turns + span.presses * step, size, stride)
    numbers.divisor_carries_over(span.spare_presses * step, size, stride)
    strides_miss(self, door, dial, button, span, step, stride)
  }

  true
}

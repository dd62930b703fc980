// Proposes a small change to the wiring of an impossible door.
import big { Integer }
import ./diagonal { Diagonal }
import ./door { Button, Counts, Dial, Door }
import ./echelon
import ./idle { Idle }
import ./numbers { centered, divides, gcd, whole }
import ./totals { Total }

// A change to one wire that's larger than this isn't small, so it isn't looked for.
const most_steps = 1000

// When several wires have to change, each button that's tried costs an elimination.
const most_buttons_tried = 32

// One button is to turn each dial by `steps` more. If `is_smallest`, that's a change to one wire,
// and no change of fewer steps to one wire would do.
pub data Rewiring { button: Size, steps: List<Int>, is_smallest: Bool }

// The door has to be impossible, and to have a button.
pub fn propose(door: Door, diagonal: Diagonal) -> Rewiring {
  :blocked(obstacles) = diagonal.solve(door.start(), door.goal()) else panic("the door opens")
  one_wire(door, obstacles) else several_wires(door)
}

pub fn Rewiring.applied_to(self, door: Door) -> Door {
  claim result.dials == door.dials and result.buttons.size == door.buttons.size
  claim every other in 0..door.buttons.size {
    other == @button or result.buttons[other] == door.buttons[other]
  }

  button = door.buttons[@button]
  turns = List.filled_by(door.dials.size, dial => {
    turn = button.turns[dial]
    if @steps[dial] == 0 { turn } else { Int((i128(turn) + @steps[dial]) % door.dials[dial].size) }
  })

  var buttons = door.buttons
  buttons[@button] = Button { name: button.name, turns }
  Door { dials: door.dials, buttons }
}

fn one_wire(door: Door, obstacles: [Total]) -> Rewiring? {
  var best: Rewiring? = none, limit = most_steps
  for dial in 0..door.dials.size {
    if limit == 0 { break }

    // A total that leaves this dial out would still be in the way.
    if obstacles.any(total => divides(total.modulus, total.weights[dial])) { continue }
    ways = Ways.ignoring(door, dial) else continue
    for button in 0..door.buttons.size {
      step = ways.smallest_step(button, limit) else continue
      steps = List.filled_by(door.dials.size, at => if at == dial { step } else { 0 })
      best = Rewiring { button, steps, is_smallest: true }
      limit = step.abs() - 1
    }
  }

  best
}

// Some presses, and how far they turn the dial whose wire is to change.
type Effect { counts: Counts, turned: Integer }

// All the ways to put every dial but one on its goal: `first`, plus any sum of `idle`.
type Ways { dial: Dial, first: Effect, idle: List<Effect> }

fn Ways.ignoring(door: Door, dial: Size) -> Ways? {
  // A dial with one position is always on its goal.
  var dials = door.dials
  dials[dial] = Dial { name: dials[dial].name, size: 1, start: 0, goal: 0 }
  rest = Door { dials, buttons: door.buttons }

  diagonal = Diagonal.of(rest)
  :solved(first) = diagonal.solve(rest.start(), rest.goal()) else return none
  Ways {
    dial: door.dials[dial],
    first: Effect.of(door, first, dial),
    idle: Idle.of(rest, diagonal).basis.map(counts => Effect.of(door, counts, dial)),
  }
}

fn Effect.of(door: Door, counts: [Integer], dial: Size) -> Effect {
  turns =
    List.filled_by(counts.size, button => counts[button].mul_int(door.buttons[button].turns[dial]))
  Effect { counts, turned: numbers.sum(turns) }
}

// The smallest change to how far this button turns the dial that lets one of the ways put that on
// its goal too. A change by `step` turns it `step` further for each press of the button.
fn Ways.smallest_step(self, button: Size, limit: Int) -> Int? {
  size = whole(@dial.size)
  miss = whole(@dial.goal - @dial.start).sub(@first.turned)

  // Only these two numbers matter of an idle combination, so two sums stand for them all.
  pairs: List<List<Integer>> = @idle.map(effect => [effect.turned, effect.counts[button]])
  sums = echelon.pivots(pairs, [size, size], 2)
  for distance in 1..=min(limit, @dial.size / 2) {
    for step in [distance, -distance] {
      var stride = copy size
      for pair in sums { stride = gcd(stride, pair[0].add(pair[1].mul_int(step))) }
      if divides(stride, miss.sub(@first.counts[button].mul_int(step))) { return step }
    }
  }

  none
}

fn several_wires(door: Door) -> Rewiring {
  choices =
    List.filled_by(min(door.buttons.size, most_buttons_tried), button => finish_with(door, button))
  choices.min_by(
    choice => (
      choice.steps.count(step => step != 0),
      choice.steps.map(step => step.abs()).max() else 0,
    )
  ) else panic("a door has a button")
}

// Rewires a button so that one press of it does whatever the other buttons can't. That always
// works.
fn finish_with(door: Door, button: Size) -> Rewiring {
  sizes = door.dials.map(dial => whole(dial.size))
  var others = door.buttons.map(each => each.turns.map(turn => whole(turn)))
  own = others.remove(button)

  var left =
    List.filled_by(sizes.size, at => whole(door.dials[at].goal - door.dials[at].start).sub(own[at]))
  echelon.reduce(edit left, echelon.pivots(others, sizes, sizes.size), 0, sizes, :half_even)
  steps = List.filled_by(
    sizes.size,
    at => centered(left[at], sizes[at]).to_int() else panic("it's below the size"),
  )
  Rewiring { button, steps, is_smallest: false }
}

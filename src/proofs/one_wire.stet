// Why the changes that `first_change` passes over leave the door impossible.
part of one_wire

// Whether these counts put every dial but one on its goal.
spec fn sets_others(door: Door, dial: Int, counts: [Int]) -> Bool {
  every at, other in door.dials {
    at == dial or door.left_by(counts, door.buttons.size)[at] == other.goal
  }
}

spec fn others_miss(door: Door, dial: Int) -> Bool {
  every play: Play { not sets_others(door, dial, door.tally(play.presses)) }
}

spec fn are_left_out(door: Door, marks: [Bool]) -> Bool {
  marks.size == door.dials.size and every dial, is_marked in marks {
    if is_marked { others_miss(door, dial) }
  }
}

// How far the counts turn the dial once its wire is changed.
spec fn turned_after(door: Door, button: Int, dial: Int, step: Int, counts: [Int]) -> Int {
  door.turned_by(counts, door.buttons.size, dial) + step * (counts.get(button) else 0)
}

spec fn hits(door: Door, button: Int, dial: Int, step: Int, counts: [Int]) -> Bool {
  0 <= dial < door.dials.size
    and sets_others(door, dial, counts)
    and (door.dials[dial].start + turned_after(door, button, dial, step, counts)).floor_mod(
      door.dials[dial].size
    ) == door.dials[dial].goal
}

spec fn misses(door: Door, button: Int, dial: Int, step: Int) -> Bool {
  every play: Play { not hits(door, button, dial, step, door.tally(play.presses)) }
}

spec fn miss_up_to(door: Door, button: Int, dial: Int, distance: Int) -> Bool {
  every step in -distance..=distance { misses(door, button, dial, step) }
}

// Of the wires before this dial and button, `best` has the first change that isn't known to miss.
spec fn is_best_so_far(
  door: Door,
  kept: [Text],
  best: Change?,
  limit: Int,
  dial: Int,
  button: Int,
) -> Bool {
  (if best is some(found) {
    found.is_allowed(door, kept) and found.is_before(dial, button) and limit == found.distance() - 1
  } else {
    limit == 1000
  })
    and every other: Change {
      if other.is_allowed(door, kept) and other.is_before(dial, button) and other.beats(best) {
        misses(door, other.button, other.dial, other.step)
      }
    }
}

spec fn Change.is_before(self, dial: Int, button: Int) -> Bool {
  @dial < dial or (@dial == dial and @button < button)
}

spec fn Change.beats(self, best: Change?) -> Bool {
  if best is some(found) { @comes_before(found) } else { @distance() <= 1000 }
}

// Whether `rest` is the door with one position on this dial, and a divisor of its size on each
// other.
spec fn is_simplified_for(rest: Door, door: Door, dial: Int) -> Bool {
  opaque
  rest.buttons == door.buttons
    and rest.dials.size == door.dials.size
    and 0 <= dial < door.dials.size
    and rest.dials[dial].size == 1
    and every at, part in rest.dials {
      own = door.dials[at]
      own.size.floor_mod(part.size) == 0
        and part.start == own.start.floor_mod(part.size)
        and part.goal == own.goal.floor_mod(part.size)
    }
}

spec fn Ways.are_for(self, door: Door, dial: Int) -> Bool {
  size = door.buttons.size
  is_simplified_for(@idle.door, door, dial)
    and @first.size == size
    and @idle.door.left_by(values(@first), size) == @idle.door.goal()
    and @first_turns.value() == door.turned_by(values(@first), size, dial)
    and @idle_turns.size == @idle.basis.size
    and every line, counts in @idle.basis {
      @idle_turns[line].value() == door.turned_by(values(counts), size, dial)
    }
}

spec fn Span.spans(self, turns: Int, presses: Int) -> Bool {
  @turns > 0
    and @spare_presses > 0
    and turns.floor_mod(@turns) == 0
    and (presses - turns.floor_div(@turns) * @presses).floor_mod(@spare_presses) == 0
}

spec fn Ways.is_spanned_by(self, button: Int, span: Span) -> Bool {
  every line, counts in @idle.basis {
    line < @idle_turns.size
      and 0 <= button < counts.size
      and span.spans(@idle_turns[line].value(), counts[button].value())
  }
}

// `further` is how much further the other door's button turns this dial. Its others turn it alike.
proof fn turned_further(
  door: Door,
  other: Door,
  button: Int,
  further: Int,
  counts: [Int],
  done: Int,
  dial: Int,
) {
  require 0 <= done <= counts.size, 0 <= button
  require every each in 0..done {
    other.turn(each, dial) == door.turn(each, dial) + if each == button { further } else { 0 }
  }

  claim other.turned_by(counts, done, dial)
    == door.turned_by(counts, done, dial) + if button < done { further * counts[button] } else { 0 }

  if done > 0 {
    turned_further(door, other, button, further, counts, done - 1, dial)
  }
}

proof fn opening_hits(door: Door, change: Change, rewired: Door, presses: [Int]) {
  require change.is_on(door), change.makes(door, rewired), rewired.is_opened_by(presses)
  claim hits(door, change.button, change.dial, change.step, door.tally(presses))

  Change { button, dial, step } = change
  counts = door.tally(presses)
  size = counts.size
  replay_by_tally(rewired, presses)
  prove every at, each in door.dials { rewired.left_by(counts, size)[at] == each.goal }

  prove every at, each in door.dials {
    at == dial or door.left_by(counts, size)[at] == each.goal
  } by {
    turned_further(door, rewired, button, 0, counts, size, at)
  }

  further = rewired.turn(button, dial) - door.turn(button, dial)
  turned_further(door, rewired, button, further, counts, size, dial)
}

proof fn a_miss_is_useless(door: Door, change: Change) {
  require change.is_on(door), misses(door, change.button, change.dial, change.step)
  claim change.is_useless(door)

  prove every rewired: Door {
    every play: Play {
      if change.makes(door, rewired) { not rewired.is_opened_by(play.presses) }
    }
  } by {
    opening_hits(door, change, rewired, play.presses)
  }
}

proof fn nothing_comes_first(door: Door, kept: [Text], best: Change?, limit: Int) {
  require is_best_so_far(door, kept, best, limit, door.dials.size, 0)
  claim if best is some(change) { change.is_first(door, kept) } else { is_not_enough(door, kept) }

  prove every other: Change {
    if other.is_allowed(door, kept) and other.beats(best) { other.is_useless(door) }
  } by {
    a_miss_is_useless(door, other)
  }
}

proof fn weigh_all_but_one(total: Total, a: [Int], b: [Int], dial: Int, done: Int) {
  require 0 <= done <= a.size, a.size == b.size, a.size == total.weights.size, 0 <= dial < a.size
  require every at in 0..a.size { at == dial or a[at] == b[at] }
  claim total.weigh(a, done)
    == total.weigh(b, done)
      + if dial < done { (a[dial] - b[dial]) * total.weights[dial].value() } else { 0 }

  if done > 0 { weigh_all_but_one(total, a, b, dial, done - 1) }
}

proof fn total_stays_in_the_way(door: Door, dial: Int, total: Total) {
  require total.blocks(door), 0 <= dial < door.dials.size, total.weights.size == door.dials.size
  require total.weights[dial].value().floor_mod(total.modulus.value()) == 0
  claim others_miss(door, dial)

  prove every play: Play { not sets_others(door, dial, door.tally(play.presses)) } by {
    end = door.position_after(play.presses)
    goal = door.goal()
    weight = total.weights[dial].value()
    replay_by_tally(door, play.presses)
    weigh_all_but_one(total, end, goal, dial, end.size)
    numbers.multiples_add_up(0, end[dial] - goal[dial], weight, total.modulus.value())
    numbers.remainder_is_kept(
      total.weigh(goal, end.size),
      (end[dial] - goal[dial]) * weight,
      total.modulus.value(),
    )
  }
}

proof fn others_open_the_rest(door: Door, dial: Int, rest: Door, counts: [Int]) {
  require is_simplified_for(rest, door, dial), counts.size == door.buttons.size
  require sets_others(door, dial, counts)
  claim rest.left_by(counts, counts.size) == rest.goal()

  prove every at, part in rest.dials { rest.left_by(counts, counts.size)[at] == part.goal } by {
    own = door.dials[at]
    turned = door.turned_by(counts, counts.size, at)
    numbers.reduce_before_adding(own.start, turned, part.size)
    numbers.divisor_carries_over(own.start + turned, own.size, part.size)
  }
}

proof fn first_is_a_way(rest: Door, first: [Integer]) {
  require first.size == rest.buttons.size, every count in first { count.value() >= 0 }
  require every play: Play {
    if follows(play.presses, first) { rest.is_opened_by(play.presses) }
  }

  claim rest.left_by(values(first), first.size) == rest.goal()

  play = Play { presses: presses_for(values(first)) }
  can_be_pressed(rest, values(first))
  prove follows(play.presses, first)
}

proof fn line_moves_in_strides(span: Span, turns: Int, presses: Int, step: Int, stride: Int) {
  require stride > 0, span.spans(turns, presses)

  spec by_sum = span.turns + span.presses * step
  spec by_spare = span.spare_presses * step

  require by_sum.floor_mod(stride) == 0, by_spare.floor_mod(stride) == 0

  claim (turns + step * presses).floor_mod(stride) == 0

  // The line is a sum of the span's two pairs, and each of those moves the dial by whole strides.
  sums = turns.floor_div(span.turns)
  spares = (presses - sums * span.presses).floor_div(span.spare_presses)
  prove turns == sums * span.turns
  prove presses == sums * span.presses + spares * span.spare_presses
  prove turns + step * presses == sums * by_sum + spares * by_spare
  numbers.multiples_add_up(0, sums, by_sum, stride)
  numbers.multiples_add_up(sums * by_sum, spares, by_spare, stride)
}

// What's true of each idle line is true of any idle counts, since those are sums of the lines.
proof fn idle_moves_in_strides(
  idle: Idle,
  door: Door,
  button: Int,
  dial: Int,
  step: Int,
  stride: Int,
  counts: [Int],
  line: Int,
) {
  require stride > 0, counts.size == idle.basis.size, counts.size == door.buttons.size
  require 0 <= button < counts.size, 0 <= line <= counts.size
  require idle.door.is_idle(counts), every earlier in 0..line { counts[earlier] == 0 }
  require every each in idle.basis {
    turned_after(door, button, dial, step, values(each)).floor_mod(stride) == 0
  }

  decreases counts.size - line
  claim turned_after(door, button, dial, step, counts).floor_mod(stride) == 0

  if line == counts.size {
    turns_add_up(door, counts, counts, 1, counts, counts.size, dial)
    return
  }

  rest = idle.without_line(counts, line)
  own = values(idle.basis[line])
  times = idle.times_in(counts, line)
  line_comes_out(idle, counts, line, rest)
  idle_moves_in_strides(idle, door, button, dial, step, stride, rest, line + 1)
  turns_add_up(door, counts, rest, times, own, counts.size, dial)
}

proof fn strides_miss(
  ways: Ways,
  door: Door,
  dial: Int,
  button: Int,
  span: Span,
  step: Int,
  stride: Int,
) {
  require ways.are_for(door, dial),
    0 <= button < door.buttons.size,
    ways.is_spanned_by(button, span)
  require stride > 0, door.dials[dial].size.floor_mod(stride) == 0
  require (span.turns + span.presses * step).floor_mod(stride) == 0
  require (span.spare_presses * step).floor_mod(stride) == 0

  spec by_first = turned_after(door, button, dial, step, values(ways.first))

  require (door.dials[dial].goal - door.dials[dial].start - by_first).floor_mod(stride) != 0

  claim misses(door, button, dial, step)

  rest = ways.idle.door
  first = values(ways.first)
  size = first.size

  // Each idle line moves the dial by whole strides, because both of the span's pairs do.
  prove every line, counts in ways.idle.basis {
    turned_after(door, button, dial, step, values(counts)).floor_mod(stride) == 0
  } by {
    line_moves_in_strides(span, ways.idle_turns[line].value(), counts[button].value(), step, stride)
  }

  prove every play: Play { not hits(door, button, dial, step, door.tally(play.presses)) } by {
    counts = door.tally(play.presses)
    extra = range_list(0, size).map(at => counts[at] - first[at])
    others_open_the_rest(door, dial, rest, counts)
    prove every at, each in rest.dials {
      rest.turned_by(extra, size, at).floor_mod(each.size) == 0
    } by {
      turns_add_up(rest, counts, first, 1, extra, size, at)
      numbers.remainder_is_kept(
        each.start + rest.turned_by(first, size, at),
        rest.turned_by(extra, size, at),
        each.size,
      )
    }

    idle_moves_in_strides(ways.idle, door, button, dial, step, stride, extra, 0)
    turns_add_up(door, counts, first, 1, extra, size, dial)
    by_extra = turned_after(door, button, dial, step, extra)
    prove turned_after(door, button, dial, step, counts) == by_first + by_extra
    laps = (door.dials[dial].start + by_first + by_extra).floor_div(door.dials[dial].size)
    numbers.multiples_add_up(by_extra, -laps, door.dials[dial].size, stride)
  }
}

// A longer step does the same as one of at most half a lap.
proof fn half_a_lap_is_enough(door: Door, button: Int, dial: Int, limit: Int) {
  require 0 <= dial < door.dials.size, miss_up_to(door, button, dial, door.dials[dial].size / 2)
  claim miss_up_to(door, button, dial, limit)

  size = door.dials[dial].size
  prove every step in -limit..=limit { misses(door, button, dial, step) } by {
    laps = (step + size / 2).floor_div(size)
    short = step - laps * size
    prove misses(door, button, dial, short)
  }
}

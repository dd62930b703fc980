// Why the combinations that pass `Idle.checked` account for every position that can be reached.
part of idle

spec fn is_whole_laps(door: Door, button: Int, cycle: Int) -> Bool {
  cycle > 0
    and every at, dial in door.dials { (cycle * door.turn(button, at)).floor_mod(dial.size) == 0 }
}

// If two ways to one position agree on the earlier buttons, and press this one less than its
// period, they agree on this one too.
spec fn tells_apart(door: Door, button: Int, period: Int) -> Bool {
  every a: Numbers {
    every b: Numbers {
      if are_rivals(door, button, period, a.items, b.items) { a.items[button] == b.items[button] }
    }
  }
}

spec fn are_rivals(door: Door, button: Int, period: Int, a: [Int], b: [Int]) -> Bool {
  size = door.buttons.size
  0 <= button < size
    and a.size == size
    and b.size == size
    and (every earlier in 0..button { a[earlier] == b[earlier] })
    and 0 <= a[button] < period
    and 0 <= b[button] < period
    and door.left_by(a, size) == door.left_by(b, size)
}

spec fn is_sound(door: Door, button: Int, cycle: Integer, counts: [Integer]) -> Bool {
  0 <= button < counts.size
    and counts.size == door.buttons.size
    and door.is_idle(values(counts))
    and (every earlier in 0..button { counts[earlier].value() == 0 })
    and counts[button].value() > 0
    and cycle.value().floor_mod(counts[button].value()) == 0
    and is_whole_laps(door, button, cycle.value())
    and tells_apart(door, button, counts[button].value())
}

proof fn turns_whole_laps(door: Door, counts: [Integer]) {
  require counts.size == door.buttons.size, changes_nothing(door, counts)
  claim door.is_idle(values(counts))

  play = Play { presses: presses_for(values(counts)) }
  can_be_pressed(door, values(counts))
  prove follows(play.presses, counts)
}

// Up to the button, the total is what the earlier ones left. After it, the total stays as it is.
proof fn total_after(door: Door, button: Int, total: Total, counts: [Int], done: Int) {
  require total.fits(door),
    0 <= button < done <= door.buttons.size,
    counts.size == door.buttons.size
  require every later in button + 1..door.buttons.size {
    total.remainder(door.buttons[later].turns) == 0
  }

  claim total.remainder(door.left_by(counts, done))
    == (
      total.remainder(door.left_by(counts, button))
        + counts[button] * total.remainder(door.buttons[button].turns)
    ).floor_mod(total.modulus.value())

  last = done - 1
  from = door.left_by(counts, last)
  to = door.left_by(counts, done)
  prove every dial in 0..door.dials.size {
    to[dial] == (from[dial] + counts[last] * door.turn(last, dial)).floor_mod(door.dials[dial].size)
  } by {
    numbers.reduce_before_adding(
      door.dials[dial].start + door.turned_by(counts, last, dial),
      counts[last] * door.turn(last, dial),
      door.dials[dial].size,
    )
  }

  totals.press_adds(total, door, from, last, counts[last], to)
  if last > button { total_after(door, button, total, counts, last) }
}

proof fn strides_differ(from: Int, stride: Int, period: Int, a: Int, b: Int) {
  require stride > 0, 0 <= a < period, 0 <= b < period
  require (from + a * stride).floor_mod(stride * period)
    == (from + b * stride).floor_mod(stride * period)
  claim a == b
}

proof fn total_tells_apart(door: Door, button: Int, period: Int, total: Total) {
  require total.fits(door), 0 <= button < door.buttons.size
  require total.remainder(door.buttons[button].turns) * period == total.modulus.value()
  require every later in button + 1..door.buttons.size {
    total.remainder(door.buttons[later].turns) == 0
  }

  claim tells_apart(door, button, period)

  prove every a: Numbers {
    every b: Numbers {
      if are_rivals(door, button, period, a.items, b.items) { a.items[button] == b.items[button] }
    }
  } by {
    prove every dial in 0..door.dials.size {
      door.left_by(a.items, button)[dial] == door.left_by(b.items, button)[dial]
    }

    total_after(door, button, total, a.items, door.buttons.size)
    total_after(door, button, total, b.items, door.buttons.size)
    strides_differ(
      total.remainder(door.left_by(a.items, button)),
      total.remainder(door.buttons[button].turns),
      period,
      a.items[button],
      b.items[button],
    )
  }
}

spec fn Idle.periods(self) -> [Int] {
  claim result.size == @basis.size
  claim every button in 0..@basis.size { result[button] == count_in(@basis, button, button) }

  range_list(0, @basis.size).map(button => count_in(@basis, button, button))
}

spec fn Idle.sum(self, repeats: [Int]) -> [Int] {
  claim result.size == @basis.size
  claim every button in 0..@basis.size { result[button] == added_up(@basis, repeats, button) }

  range_list(0, @basis.size).map(button => added_up(@basis, repeats, button))
}

// Some counts, with full cycles dropped.
spec fn Idle.wrapped(self, counts: [Int]) -> [Int] {
  claim result.size == counts.size
  claim every button, count in counts { result[button] == count.floor_mod(@cycle(button)) }

  range_list(0, counts.size).map(button => counts[button].floor_mod(@cycle(button)))
}

// How often each of the first `done` lines of the basis can be taken out of some counts.
spec fn Idle.repeats_in(self, counts: [Int], done: Int) -> [Int] {
  claim result.size == max(done, 0)

  if done <= 0 { return [] }
  last = done - 1
  earlier = @repeats_in(counts, last)
  left = ((counts.get(last) else 0) - added_up(@basis, earlier, last)).floor_mod(@cycle(last))
  earlier + [left.floor_div(max(count_in(@basis, last, last), 1))]
}

// What's left when all those have been taken out, and full cycles too.
spec fn Idle.left_of(self, counts: [Int]) -> [Int] {
  claim result.size == counts.size
  claim every button, count in counts {
    result[button]
      == (count - added_up(@basis, @repeats_in(counts, counts.size), button)).floor_mod(
        @cycle(button)
      )
  }

  repeats = @repeats_in(counts, counts.size)
  range_list(0, counts.size)
    .map(button => (counts[button] - added_up(@basis, repeats, button)).floor_mod(@cycle(button)))
}

proof fn line_is_sound(idle: Idle, line: Int) {
  require 0 <= line < idle.basis.size
  claim count_in(idle.basis, line, line) > 0 and idle.cycle(line) == idle.cycles[line].value()
  claim idle.cycle(line).floor_mod(count_in(idle.basis, line, line)) == 0
  claim every earlier in 0..line { count_in(idle.basis, line, earlier) == 0 }
  claim is_whole_laps(idle.door, line, idle.cycle(line))
  claim tells_apart(idle.door, line, count_in(idle.basis, line, line))
}

proof fn whole_periods_go(count: Int, period: Int, cycle: Int) {
  require period > 0, cycle > 0, cycle.floor_mod(period) == 0
  claim 0 <= count.floor_mod(cycle).floor_div(period) < cycle.floor_div(period)
  claim (count - count.floor_mod(cycle).floor_div(period) * period).floor_mod(cycle) < period
}

proof fn less_than_a_period_is_left(idle: Idle, counts: [Int], done: Int, button: Int) {
  require 0 <= button < done <= counts.size, counts.size == idle.basis.size
  claim (counts[button] - added_up(idle.basis, idle.repeats_in(counts, done), button)).floor_mod(
    idle.cycle(button)
  ) < idle.periods()[button]
  claim 0
    <= idle.repeats_in(counts, done)[button]
    < idle.cycle(button).floor_div(max(idle.periods()[button], 1))

  last = done - 1
  earlier = idle.repeats_in(counts, last)
  line_is_sound(idle, last)
  if button < last {
    less_than_a_period_is_left(idle, counts, last, button)
  } else {
    whole_periods_go(
      counts[last] - added_up(idle.basis, earlier, last),
      idle.periods()[last],
      idle.cycle(last),
    )
  }
}

proof fn sums_are_idle(idle: Idle, repeats: [Int], dial: Int) {
  require repeats.size <= idle.basis.size, 0 <= dial < idle.door.dials.size
  claim idle.door.turned_by(idle.sum(repeats), idle.basis.size, dial)
      .floor_mod(idle.door.dials[dial].size)
    == 0

  size = idle.basis.size
  sum = idle.sum(repeats)
  if repeats.last() is some(last) {
    earlier = repeats[..repeats.size - 1]
    line = values(idle.basis[earlier.size])
    prove is_sound(idle.door, earlier.size, idle.cycles[earlier.size], idle.basis[earlier.size])
    sums_are_idle(idle, earlier, dial)
    door.turns_add_up(idle.door, sum, idle.sum(earlier), last, line, size, dial)
  } else {
    door.turns_add_up(idle.door, sum, sum, 1, sum, size, dial)
  }
}

proof fn cycles_turn_nothing(idle: Idle, counts: [Int], done: Int, dial: Int) {
  require 0 <= done <= counts.size, counts.size == idle.basis.size, 0 <= dial < idle.door.dials.size
  claim (
    idle.door.turned_by(counts, done, dial) - idle.door.turned_by(idle.wrapped(counts), done, dial)
  ).floor_mod(idle.door.dials[dial].size) == 0

  if done > 0 {
    last = done - 1
    cycles_turn_nothing(idle, counts, last, dial)
    before = idle.door.turned_by(counts, last, dial)
      - idle.door.turned_by(idle.wrapped(counts), last, dial)
    cycles = counts[last].floor_div(idle.cycle(last))
    per_cycle = idle.cycle(last) * idle.door.turn(last, dial)
    prove counts[last] == idle.wrapped(counts)[last] + cycles * idle.cycle(last)
    numbers.multiples_add_up(before, cycles, per_cycle, idle.door.dials[dial].size)
  }
}

// Any counts lead to the same position as some that are below the periods.
proof fn what_is_left_goes_as_far(idle: Idle, counts: [Int]) {
  require counts.size == idle.basis.size
  claim is_below(idle.left_of(counts), idle.periods())
  claim idle.door.left_by(idle.left_of(counts), counts.size)
    == idle.door.left_by(counts, counts.size)

  size = counts.size
  left = idle.left_of(counts)
  repeats = idle.repeats_in(counts, size)
  prove every button in 0..size { 0 <= left[button] < idle.periods()[button] } by {
    less_than_a_period_is_left(idle, counts, size, button)
  }

  rest = range_list(0, size).map(button => counts[button] - idle.sum(repeats)[button])
  prove left == idle.wrapped(rest)
  prove every at, dial in idle.door.dials {
    idle.door.left_by(left, size)[at] == idle.door.left_by(counts, size)[at]
  } by {
    door.turns_add_up(idle.door, counts, rest, 1, idle.sum(repeats), size, at)
    sums_are_idle(idle, repeats, at)
    cycles_turn_nothing(idle, rest, size, at)
    by_left = idle.door.turned_by(left, size, at)
    by_rest = idle.door.turned_by(rest, size, at)
    numbers.remainder_is_kept(dial.start + by_left, by_rest - by_left, dial.size)
    numbers.remainder_is_kept(
      dial.start + by_rest,
      idle.door.turned_by(idle.sum(repeats), size, at),
      dial.size,
    )
  }
}

// Counts that are below the periods all lead to different positions.
proof fn one_way_to_each(idle: Idle, a: [Int], b: [Int], done: Int) {
  require is_below(a, idle.periods()), is_below(b, idle.periods()), 0 <= done <= a.size
  require idle.door.left_by(a, a.size) == idle.door.left_by(b, a.size)
  claim every button in 0..done { a[button] == b[button] }

  if done > 0 {
    last = done - 1
    one_way_to_each(idle, a, b, last)
  }
}

proof fn count_positions(idle: Idle) {
  claim reaches_exactly(idle.door, multiplied(idle.periods()))

  size = idle.basis.size
  periods = idle.periods()
  prove every a: Numbers {
    if is_below(a.items, periods) { idle.door.can_reach(idle.door.left_by(a.items, size)) }
  } by {
    can_be_pressed(idle.door, a.items)
  }

  prove every a: Numbers {
    every b: Numbers {
      if is_below(a.items, periods)
          and is_below(b.items, periods)
          and idle.door.left_by(a.items, size) == idle.door.left_by(b.items, size) {
        a.items == b.items
      }
    }
  } by {
    one_way_to_each(idle, a.items, b.items, size)
  }

  prove every play: Play {
    any a: Numbers {
      is_below(a.items, periods)
        and idle.door.left_by(a.items, size) == idle.door.position_after(play.presses)
    }
  } by {
    door.replay_by_tally(idle.door, play.presses)
    what_is_left_goes_as_far(idle, idle.door.tally(play.presses))
  }

  counting.count_by_pairing(
    periods,
    counts => idle.door.left_by(counts, size),
    position => idle.door.can_reach(position),
  )
}

// Idle counts that press no earlier button press this one for a whole number of its periods. So its
// line can be taken out that many times, which leaves idle counts that start later.
pub proof fn line_comes_out(idle: Idle, counts: [Int], line: Int, rest: [Int]) {
  require counts.size == idle.basis.size, 0 <= line < counts.size, idle.door.is_idle(counts)
  require every earlier in 0..line { counts[earlier] == 0 }
  require rest == idle.without_line(counts, line)
  claim idle.door.is_idle(rest) and every button in 0..=line { rest[button] == 0 }

  size = counts.size
  zeros = idle.sum([])
  own = values(idle.basis[line])
  times = idle.times_in(counts, line)
  line_is_sound(idle, line)
  prove is_sound(idle.door, line, idle.cycles[line], idle.basis[line])
  prove every at, dial in idle.door.dials {
    idle.door.turned_by(rest, size, at).floor_mod(dial.size) == 0
  } by {
    door.turns_add_up(idle.door, rest, counts, -times, own, size, at)
  }

  prove every dial in 0..idle.door.dials.size { idle.door.turned_by(zeros, size, dial) == 0 } by {
    door.turns_add_up(idle.door, zeros, zeros, 1, zeros, size, dial)
  }

  idle_is_back_at_start(idle.door, zeros)
  idle_is_back_at_start(idle.door, rest)
  first = Numbers { items: rest }
  second = Numbers { items: zeros }
  prove 0 <= rest[line] < own[line]
  prove are_rivals(idle.door, line, count_in(idle.basis, line, line), first.items, second.items)
}

pub spec fn Idle.times_in(self, counts: [Int], line: Int) -> Int {
  (counts.get(line) else 0).floor_div(max(count_in(@basis, line, line), 1))
}

pub spec fn Idle.without_line(self, counts: [Int], line: Int) -> [Int] {
  claim result.size == counts.size
  claim every button, count in counts {
    result[button] == count - @times_in(counts, line) * count_in(@basis, line, button)
  }

  range_list(0, counts.size)
    .map(button => counts[button] - @times_in(counts, line) * count_in(@basis, line, button))
}

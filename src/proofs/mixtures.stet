// Why no combination that changes nothing is left out, and none is counted twice.
part of idle

// How often each line of the basis can be repeated before its button has had a full cycle.
spec fn Idle.periods_per_cycle(self) -> [Int] {
  claim result.size == @basis.size
  claim every line in 0..@basis.size {
    result[line] == @cycle(line).floor_div(max(@periods()[line], 1))
  }

  range_list(0, @basis.size).map(line => @cycle(line).floor_div(max(@periods()[line], 1)))
}

// What's left of them is below the periods and leads to the start, as no presses at all do. There's
// only one such way, so nothing is left.
proof fn idle_presses_are_a_sum(idle: Idle, presses: [Int]) {
  require idle.door.position_after(presses) == idle.door.start()

  spec counts = idle.door.tally(presses)
  spec repeats = idle.repeats_in(counts, counts.size)
  claim is_below(repeats, idle.periods_per_cycle())
  claim idle.wrapped(idle.sum(repeats)) == idle.wrapped(counts)

  size = counts.size
  zeros = idle.sum([])
  door.replay_by_tally(idle.door, presses)
  what_is_left_goes_as_far(idle, counts)
  prove every dial in 0..idle.door.dials.size { idle.door.turned_by(zeros, size, dial) == 0 } by {
    door.turns_add_up(idle.door, zeros, zeros, 1, zeros, size, dial)
  }

  one_way_to_each(idle, idle.left_of(counts), zeros, size)
  prove every line in 0..size { 0 <= repeats[line] < idle.periods_per_cycle()[line] } by {
    less_than_a_period_is_left(idle, counts, size, line)
  }

  prove every button in 0..size {
    idle.wrapped(idle.sum(repeats))[button] == idle.wrapped(counts)[button]
  } by {
    sum = idle.sum(repeats)[button]
    prove idle.left_of(counts)[button] == 0
    numbers.remainder_is_kept(sum, counts[button] - sum, idle.cycle(button))
  }
}

spec fn Idle.is_mixture(self, line: Int) -> Bool { count_in(@basis, line, line) != @cycle(line) }

spec fn Idle.mixtures_before(self, done: Int) -> [Counts] {
  claim every counts in result { @basis.has(counts) }

  if not (0 < done <= @basis.size) { return [] }
  earlier = @mixtures_before(done - 1)
  if @is_mixture(done - 1) { earlier + [@basis[done - 1]] } else { earlier }
}

// Of how often each line of the basis is repeated, this keeps the figures for the mixtures.
spec fn Idle.for_mixtures(self, repeats: [Int]) -> [Int] {
  last = repeats.last() else return []
  earlier = @for_mixtures(repeats[..repeats.size - 1])
  if @is_mixture(repeats.size - 1) { earlier + [last] } else { earlier }
}

proof fn unused_line_adds_nothing(lines: [Counts], more: [Counts], repeats: [Int], button: Int) {
  require repeats.size <= lines.size
  claim added_up(lines + more, repeats, button) == added_up(lines, repeats, button)

  if not repeats.is_empty() {
    unused_line_adds_nothing(lines, more, repeats[..repeats.size - 1], button)
  }
}

// A line that's a full cycle is repeated 0 times, so the mixtures are enough.
proof fn mixtures_are_enough(idle: Idle, repeats: [Int], button: Int) {
  require repeats.size <= idle.basis.size
  require every line, times in repeats { 0 <= times < idle.periods_per_cycle()[line] }

  spec mixtures = idle.mixtures_before(repeats.size)
  claim idle.for_mixtures(repeats).size == mixtures.size
  claim every times in idle.for_mixtures(repeats) { times >= 0 }
  claim added_up(mixtures, idle.for_mixtures(repeats), button)
    == added_up(idle.basis, repeats, button)

  if repeats.last() is some(times) {
    line = repeats.size - 1
    earlier = idle.for_mixtures(repeats[..line])
    mixtures_are_enough(idle, repeats[..line], button)
    if idle.is_mixture(line) {
      unused_line_adds_nothing(idle.mixtures_before(line), [idle.basis[line]], earlier, button)
    } else {
      prove times == 0
    }
  }
}

proof fn none_is_left_out(idle: Idle, presses: [Int]) {
  require idle.door.position_after(presses) == idle.door.start()
  claim idle.is_sum_of(idle.mixtures_before(idle.basis.size), presses)

  size = idle.basis.size
  counts = idle.door.tally(presses)
  all = idle.repeats_in(counts, size)
  repeats = Numbers { items: idle.for_mixtures(all) }
  idle_presses_are_a_sum(idle, presses)
  mixtures_are_enough(idle, all, 0)
  prove every button in 0..size {
    presses.count_of(button).floor_mod(idle.cycle(button))
      == added_up(idle.mixtures_before(size), repeats.items, button).floor_mod(idle.cycle(button))
  } by {
    mixtures_are_enough(idle, all, button)
    prove idle.wrapped(idle.sum(all))[button] == idle.wrapped(counts)[button]
  }
}

// No line after a button's own presses it.
proof fn own_line_is_last(idle: Idle, repeats: [Int], button: Int) {
  require 0 <= button < repeats.size <= idle.basis.size
  claim added_up(idle.basis, repeats, button)
    == added_up(idle.basis, repeats[..button], button) + repeats[button] * idle.periods()[button]

  last = repeats.size - 1
  if button < last { own_line_is_last(idle, repeats[..last], button) }
}

proof fn sums_differ(idle: Idle, a: [Int], b: [Int], done: Int) {
  require is_below(a, idle.periods_per_cycle()), is_below(b, idle.periods_per_cycle())
  require idle.wrapped(idle.sum(a)) == idle.wrapped(idle.sum(b)), 0 <= done <= a.size
  claim a[..done] == b[..done]

  if done > 0 {
    last = done - 1
    sums_differ(idle, a, b, last)
    own_line_is_last(idle, a, last)
    own_line_is_last(idle, b, last)
    prove idle.periods()[last] * idle.periods_per_cycle()[last] == idle.cycle(last)
  }
}

proof fn sums_are_counted(idle: Idle, repeats: [Int]) {
  require repeats.size == idle.basis.size
  claim idle.is_counted(idle.wrapped(idle.sum(repeats)))

  size = repeats.size
  sum = idle.sum(repeats)
  counts = idle.wrapped(sum)
  prove every button in 0..size { 0 <= counts[button] < values(idle.cycles)[button] }

  prove every at, dial in idle.door.dials {
    idle.door.turned_by(counts, size, at).floor_mod(dial.size) == 0
  } by {
    sums_are_idle(idle, repeats, at)
    cycles_turn_nothing(idle, sum, size, at)
  }

  can_be_pressed(idle.door, counts)
}

proof fn count_combinations(idle: Idle) {
  claim idle.has_exactly(multiplied(idle.periods_per_cycle()))

  size = idle.basis.size
  limits = idle.periods_per_cycle()
  prove every a: Numbers {
    if is_below(a.items, limits) { idle.is_counted(idle.wrapped(idle.sum(a.items))) }
  } by {
    sums_are_counted(idle, a.items)
  }

  prove every a: Numbers {
    every b: Numbers {
      if is_below(a.items, limits)
          and is_below(b.items, limits)
          and idle.wrapped(idle.sum(a.items)) == idle.wrapped(idle.sum(b.items)) {
        a.items == b.items
      }
    }
  } by {
    sums_differ(idle, a.items, b.items, size)
  }

  prove every play: Play {
    if is_below(idle.door.tally(play.presses), values(idle.cycles))
        and idle.door.position_after(play.presses) == idle.door.start() {
      any a: Numbers {
        is_below(a.items, limits)
          and idle.wrapped(idle.sum(a.items)) == idle.door.tally(play.presses)
      }
    }
  } by {
    counts = idle.door.tally(play.presses)
    idle_presses_are_a_sum(idle, play.presses)
    prove idle.wrapped(counts) == counts
  }

  counting.count_by_pairing(
    limits,
    repeats => idle.wrapped(idle.sum(repeats)),
    counts => idle.is_counted(counts),
  )
}

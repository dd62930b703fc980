// How to reason about how often each button is pressed, in place of the presses themselves.
part of door

// How far a dial is turned by the counts of the first `done` buttons. A count may be negative.
pub spec fn Door.turned_by(self, counts: [Int], done: Int, dial: Int) -> Int {
  if done <= 0 { return 0 }
  @turned_by(counts, done - 1, dial) + (counts.get(done - 1) else 0) * @turn(done - 1, dial)
}

// Where those counts leave the dials.
pub spec fn Door.left_by(self, counts: [Int], done: Int) -> [Int] {
  claim result.size == @dials.size
  claim every at, dial in @dials {
    result[at] == (dial.start + @turned_by(counts, done, at)).floor_mod(dial.size)
  }

  range_list(0, @dials.size)
    .map(at => (@dials[at].start + @turned_by(counts, done, at)).floor_mod(@dials[at].size))
}

// Whether the counts turn every dial by whole laps.
pub spec fn Door.is_idle(self, counts: [Int]) -> Bool {
  every at, dial in @dials {
    @turned_by(counts, @buttons.size, at).floor_mod(dial.size) == 0
  }
}

pub proof fn idle_is_back_at_start(door: Door, counts: [Int]) {
  claim door.is_idle(counts) == (door.left_by(counts, door.buttons.size) == door.start())
}

proof fn tally_turns_as_far(door: Door, presses: [Int], done: Int, dial: Int) {
  require 0 <= done <= door.buttons.size
  claim door.turned_by(door.tally(presses), done, dial)
    == turned_by_first(door, presses, done, dial)

  if done > 0 {
    tally_turns_as_far(door, presses, done - 1, dial)
    one_more_button(door, presses, done - 1, dial)
  }
}

pub proof fn replay_by_tally(door: Door, presses: [Int]) {
  claim door.position_after(presses) == door.left_by(door.tally(presses), door.buttons.size)

  prove every dial in 0..door.dials.size {
    door.replay(presses, dial) == door.left_by(door.tally(presses), door.buttons.size)[dial]
  } by {
    replay_is_a_sum(door, presses, dial)
    tally_turns_as_far(door, presses, door.buttons.size, dial)
    prove turned_by_first(door, presses, door.buttons.size, dial) == door.turned(presses, dial)
  }
}

spec fn repeated(button: Int, times: Int) -> [Int] {
  if times <= 0 { [] } else { repeated(button, times - 1) + [button] }
}

proof fn count_repeated(button: Int, times: Int, other: Int) {
  require times >= 0
  claim repeated(button, times).count_of(other) == if other == button { times } else { 0 }

  if times > 0 { count_repeated(button, times - 1, other) }
}

// Presses each button its number of times, one button after another.
pub spec fn presses_for(counts: [Int]) -> [Int] {
  last = counts.last() else return []
  presses_for(counts[..counts.size - 1]) + repeated(counts.size - 1, last)
}

proof fn count_presses_for(counts: [Int], button: Int) {
  require every count in counts { count >= 0 }
  claim presses_for(counts).count_of(button) == (counts.get(button) else 0)

  if counts.last() is some(last) {
    count_presses_for(counts[..counts.size - 1], button)
    count_repeated(counts.size - 1, last, button)
  }
}

// Any counts can really be pressed, so a claim about the plays that follow them isn't empty.
pub proof fn can_be_pressed(door: Door, counts: [Int]) {
  require counts.size == door.buttons.size, every count in counts { count >= 0 }
  claim door.tally(presses_for(counts)) == counts
  claim door.position_after(presses_for(counts)) == door.left_by(counts, door.buttons.size)

  prove every button in 0..counts.size {
    presses_for(counts).count_of(button) == counts[button]
  } by {
    count_presses_for(counts, button)
  }

  replay_by_tally(door, presses_for(counts))
}

// `sum` is `a` plus `times` lots of `b`.
pub proof fn turns_add_up(
  door: Door,
  sum: [Int],
  a: [Int],
  times: Int,
  b: [Int],
  done: Int,
  dial: Int,
) {
  require 0 <= done <= sum.size, a.size == sum.size, b.size == sum.size
  require every button in 0..done { sum[button] == a[button] + times * b[button] }
  claim door.turned_by(sum, done, dial)
    == door.turned_by(a, done, dial) + times * door.turned_by(b, done, dial)

  if done > 0 { turns_add_up(door, sum, a, times, b, done - 1, dial) }
}

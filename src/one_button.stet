// Finds the shortest way to open a door by pressing just one button.
part proofs/one_button

import big { Integer }
import ./door { Counts, Door, Play, replay_is_a_sum }
import ./numbers { bezout, divides, is_less, modulo, quotient, sum, whole }
import ./vectors

// Keeps a solution unless one button alone takes fewer presses. Ties go to the earliest button.
pub fn improved(door: Door, counts: [Integer]) -> Counts {
  claim door.one_button_needs(result.sum(count => count.value()))

  var best = copy counts, length = sum(counts)
  for button in 0..door.buttons.size {
    invariant length.value() == best.sum(count => count.value())
    invariant every play: Play {
      every done in 0..button {
        if door.is_opened_with(done, play.presses) { play.presses.size >= length.value() }
      }
    }

    presses = fewest_presses(door, button) else continue
    if is_less(presses, length) {
      best = vectors.single(door.buttons.size, button, presses)
      length = sum(best)
    }
  }

  best
}

// Returns none if this button can't open the door alone.
fn fewest_presses(door: Door, button: Size) -> Integer? {
  require button < door.buttons.size
  claim every play: Play {
    if door.is_opened_with(button, play.presses) {
      result is some(fewest) and play.presses.size >= fewest.value()
    }
  }

  var presses = Series { first: whole(0), period: whole(1) }
  for at, dial in door.dials {
    invariant every play: Play {
      if door.is_opened_with(button, play.presses) { presses.has(play.presses.size) }
    }

    prove every play: Play {
      if door.is_opened_with(button, play.presses) {
        covers(play.presses.size, door.turn(button, at), dial.goal - dial.start, dial.size)
      }
    } by {
      opening_covers(door, button, play.presses, at)
    }

    presses =
      try presses.narrowed(door.buttons[button].turns[at], dial.goal - dial.start, dial.size)
  }

  presses.first
}

// The numbers of presses that set the dials so far: `first`, and any number of periods more.
type Series { first: Integer, period: Integer }
  claim 0 <= @first.value() < @period.value()

// Those of the numbers that turn a dial as far as `distance`, give or take whole laps.
fn Series.narrowed(self, turn: Int, distance: Int, size: Int) -> Series? {
  require size > 0
  claim every play: Play {
    if @has(play.presses.size) and covers(play.presses.size, turn, distance, size) {
      result is some(fewer) and fewer.has(play.presses.size)
    }
  }

  // Each period turns the dial by one stride, so it can only close a gap of whole `common.gcd`s.
  lap = whole(size)
  stride = modulo(@period.mul_int(turn), lap)
  gap = modulo(whole(distance).sub(@first.mul_int(turn)), lap)
  common = bezout(stride, lap)
  cycle = quotient(lap, common.gcd)
  periods = modulo(quotient(gap, common.gcd).mul(common.of_a), cycle)
  prove every play: Play {
    count = play.presses.size
    if @has(count) and covers(count, turn, distance, size) {
      gap.value().floor_mod(common.gcd.value()) == 0
        and count.floor_mod(@period.value() * cycle.value())
          == @first.value() + @period.value() * periods.value()
    }
  } by {
    periods_close_the_gap(self, play.presses.size, turn, distance, size)
    one_way_to_close(
      play.presses.size.floor_div(@period.value()),
      stride.value(),
      gap.value(),
      size,
      common.gcd.value(),
      common.of_a.value(),
      common.of_b.value(),
    )
    remainder_by_product(play.presses.size, @period.value(), cycle.value())
  }

  if not divides(common.gcd, gap) { return none }
  Series { first: @first.add(@period.mul(periods)), period: @period.mul(cycle) }
}

// Why narrowing a series, a dial at a time, never loses a number of presses that opens the door.
part of one_button

spec fn Series.has(self, count: Int) -> Bool { count.floor_mod(@period.value()) == @first.value() }

// Whether this many turns go as far as `distance`, give or take whole laps.
spec fn covers(count: Int, turn: Int, distance: Int, size: Int) -> Bool {
  (count * turn - distance).floor_mod(size) == 0
}

proof fn opening_covers(door: Door, button: Int, presses: [Int], at: Int) {
  require door.is_opened_with(button, presses), 0 <= at < door.dials.size

  spec dial = door.dials[at]

  claim covers(presses.size, door.turn(button, at), dial.goal - dial.start, dial.size)

  replay_is_a_sum(door, presses, at)
  prove door.turned(presses, at) == presses.size * door.turn(button, at)
}

// A number in the series covers the distance only if its periods' strides close the gap.
proof fn periods_close_the_gap(series: Series, count: Int, turn: Int, distance: Int, size: Int) {
  require size > 0, series.has(count), covers(count, turn, distance, size)

  spec period = series.period.value()
  spec first = series.first.value()

  claim covers(
    count.floor_div(period),
    (period * turn).floor_mod(size),
    (distance - first * turn).floor_mod(size),
    size,
  )
}

// Strides close a gap only if it's a multiple of their gcd with the size, and then only once a
// cycle.
proof fn one_way_to_close(
  periods: Int,
  stride: Int,
  gap: Int,
  size: Int,
  gcd: Int,
  of_stride: Int,
  of_size: Int,
) {
  require size > 0, gcd > 0, covers(periods, stride, gap, size)
  require gcd == of_stride * stride + of_size * size
  require stride.floor_mod(gcd) == 0, size.floor_mod(gcd) == 0
  claim gap.floor_mod(gcd) == 0
  claim periods.floor_mod(size.floor_div(gcd))
    == (gap.floor_div(gcd) * of_stride).floor_mod(size.floor_div(gcd))

  cycle = size.floor_div(gcd)
  step = stride.floor_div(gcd)
  laps = (periods * stride - gap).floor_div(size)
  prove size == cycle * gcd and stride == step * gcd
  prove gap.floor_div(gcd) == periods * step - laps * cycle
  prove gcd == (of_stride * step + of_size * cycle) * gcd

  // So `of_stride` undoes a step, give or take whole cycles.
  prove of_stride * step + of_size * cycle == 1
}

// A remainder by a product, from the remainder and the quotient by one of its factors.
proof fn remainder_by_product(count: Int, period: Int, cycle: Int) {
  require period > 0, cycle > 0
  claim count.floor_mod(period * cycle)
    == count.floor_mod(period) + period * count.floor_div(period).floor_mod(cycle)
}

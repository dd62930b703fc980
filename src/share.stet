// The share of a door's positions that can be reached.
import big { Integer }
import ./counting { multiplied, values }
import ./door { Door }
import ./idle { Idle, reaches_exactly }
import ./numbers { divides, quotient, whole }

pub data Share { reachable: Integer, positions: Integer, one_in: Integer }

pub spec fn Share.is_exact(self, door: Door) -> Bool {
  reaches_exactly(door, @reachable.value())
    and @positions.value() == multiplied(door.dials.map(dial => dial.size))
    and @one_in.value() * @reachable.value() == @positions.value()
}

pub fn Share.of(idle: Idle) -> Share {
  claim result.is_exact(idle.door)

  reachable = idle.reachable()
  sizes = idle.door.dials.map(dial => whole(dial.size))
  prove values(sizes) == idle.door.dials.map(dial => dial.size)
  positions = counting.product(sizes)

  // The positions fall into classes of one size, so the share is always 1 in a whole number.
  if not divides(reachable, positions) { panic("the share isn't 1 in a whole number") }
  Share { reachable, positions, one_in: quotient(positions, reachable) }
}

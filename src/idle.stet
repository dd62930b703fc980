// The combinations of presses that change nothing.
import big { Integer }
import ./diagonal { Diagonal }
import ./door { Counts, Door, Play, follows }
import ./echelon
import ./numbers { quotient, whole }

pub type Idle {
  pub readonly cycles: List<Integer>,

  // basis[i] presses button i as few times as it can, but at least once, and no earlier button.
  pub readonly basis: List<Counts>,
}

pub fn Idle.of(door: Door, diagonal: Diagonal) -> Idle {
  claim every counts in result.basis { changes_nothing(door, counts) }

  cycles = door.cycles()
  pivots = echelon.pivots(diagonal.idle_combinations(), cycles, cycles.size)
  basis = List.filled_by(pivots.size, button => {
    var counts = copy pivots[button]
    echelon.reduce(edit counts, pivots, button + 1, cycles, :floor)
    counts
  })

  for counts in basis {
    if not door.leads_to(counts, door.start()) { panic("an idle combination moves a dial") }
  }

  Idle { cycles, basis }
}

pub spec fn changes_nothing(door: Door, counts: [Integer]) -> Bool {
  every play: Play {
    if follows(play.presses, counts) {
      every dial in 0..door.dials.size { door.replay(play.presses, dial) == door.dials[dial].start }
    }
  }
}

// With the buttons' cycles, these add up to every combination that changes nothing.
pub fn Idle.mixtures(self) -> List<Counts> {
  claim every counts in result { @basis.has(counts) }

  var found = List<Counts>()
  for button, counts in @basis {
    if counts[button] != @cycles[button] { found.push(counts) }
  }

  found
}

// How many combinations change nothing, not counting the empty one or any that has a full cycle.
pub fn Idle.count(self) -> Integer {
  var count = whole(1)
  for button, cycle in @cycles { count = count.mul(quotient(cycle, @basis[button][button])) }
  count.sub_int(1)
}

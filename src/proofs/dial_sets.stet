// Why the sets of one size leave out no choice of that many dials.
part of dial_sets

// This lets `every` range over all the choices.
spec data Choice { items: List<Bool> }

// One of the sets that has all the dials of `part`.
pub spec fn covering(sets: [DialSet], dials: Int, size: Int, part: [Bool]) -> [Bool] {
  require cover_all(sets, dials, size), part.size == dials, part.count(is_in => is_in) <= size
  claim covers(result, part) and any set in sets { set == result }

  prove any set in sets { covers(set, Choice { items: part }.items) }

  sets.first_where(set => covers(set, part)) else []
}

// Whether each of the `rests` is among the sets, with or without one more dial before it.
spec fn extend(sets: [DialSet], has_first: Bool, rests: [DialSet]) -> Bool {
  every rest in rests {
    any set in sets { set == [has_first] + rest }
  }
}

proof fn rest_is_covered(
  sets: [DialSet],
  has_first: Bool,
  rests: [DialSet],
  size: Int,
  part: [Bool],
) {
  require part.size > 0, has_first or not part[0], part[1..].count(is_in => is_in) <= size
  require cover_all(rests, part.size - 1, size), extend(sets, has_first, rests)
  claim any set in sets { covers(set, part) }
}

proof fn first_dial_is_in_or_out(
  sets: [DialSet],
  dials: Int,
  size: Int,
  ins: [DialSet],
  outs: [DialSet],
) {
  require 0 < size <= dials
  require cover_all(ins, dials - 1, size - 1), extend(sets, true, ins)
  require size == dials or (cover_all(outs, dials - 1, size) and extend(sets, false, outs))
  claim cover_all(sets, dials, size)

  prove every part: Choice {
    if part.items.size == dials and part.items.count(is_in => is_in) <= size {
      any set in sets { covers(set, part.items) }
    }
  } by {
    if part.items[0] or size == dials {
      rest_is_covered(sets, true, ins, size - 1, part.items)
    } else {
      rest_is_covered(sets, false, outs, size, part.items)
    }
  }
}

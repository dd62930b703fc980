// Lists the sets of a door's dials, for the searches that try them all.
part proofs/dial_sets

// For each dial, whether it's in the set.
pub type DialSet = List<Bool>

pub spec fn covers(set: [Bool], part: [Bool]) -> Bool {
  set.size == part.size and every dial, is_in in part { set[dial] or not is_in }
}

// Whether any `size` of the dials, or any fewer, are all in one of the sets.
pub spec fn cover_all(sets: [DialSet], dials: Int, size: Int) -> Bool {
  every part: Choice {
    if part.items.size == dials and part.items.count(is_in => is_in) <= size {
      any set in sets { covers(set, part.items) }
    }
  }
}

// The sets of `size` of the dials, in file order as in a dictionary.
pub fn of_size(dials: Size, size: Size) -> List<DialSet> {
  require size <= dials
  claim every set in result { set.size == dials }
  claim cover_all(result, dials, size)

  if size == 0 { return [List.filled(dials, false)] }

  // These are the sets of the later dials that go with the first, and those that go without it.
  ins = of_size(dials - 1, size - 1)
  outs: List<DialSet> = if size < dials { of_size(dials - 1, size) } else { [] }
  sets: List<DialSet> = ins.map(rest => [true] + rest) + outs.map(rest => [false] + rest)
  proof first_dial_is_in_or_out(sets, dials, size, ins, outs)
  sets
}

// Lists the sets of a door's dials, for the searches that try them all.

// For each dial, whether it's in the set.
pub type DialSet = List<Bool>

// The sets of `size` of the dials, in file order as in a dictionary.
pub fn of_size(dials: Size, size: Size) -> List<DialSet> {
  require size <= dials

  if size == 0 { return [List.filled(dials, false)] }
  with_first: List<DialSet> = of_size(dials - 1, size - 1).map(rest => [true] + rest)
  if size == dials { return with_first }
  with_first + of_size(dials - 1, size).map(rest => [false] + rest)
}

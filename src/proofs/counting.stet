// Why the lists that are below some limits are as many as the product of the limits.
part of counting

// The list that an odometer shows after `number` steps, if its wheels have these sizes.
spec fn reading(number: Int, limits: [Int]) -> [Int] {
  last = limits.last() else return []
  if last <= 0 { return [] }
  reading(number.floor_div(last), limits[..limits.size - 1]) + [number.floor_mod(last)]
}

spec fn steps_to(list: [Int], limits: [Int]) -> Int {
  if limits.is_empty() or list.size != limits.size { return 0 }
  last = limits.size - 1
  steps_to(list[..last], limits[..last]) * limits[last] + list[last]
}

proof fn readings_differ(number: Int, limits: [Int]) {
  require every limit in limits { limit > 0 }
  require 0 <= number < multiplied(limits)
  claim is_below(reading(number, limits), limits)
  claim steps_to(reading(number, limits), limits) == number

  if limits.last() is some(last) {
    earlier = limits[..limits.size - 1]
    readings_differ(number.floor_div(last), earlier)
  }
}

proof fn every_list_is_read(list: [Int], limits: [Int]) {
  require is_below(list, limits)
  claim 0 <= steps_to(list, limits) < multiplied(limits)
  claim reading(steps_to(list, limits), limits) == list

  if not limits.is_empty() {
    last = limits.size - 1
    every_list_is_read(list[..last], limits[..last])
  }
}

pub proof fn product_is_positive(factors: [Int]) {
  require every factor in factors { factor > 0 }
  claim multiplied(factors) > 0

  if not factors.is_empty() { product_is_positive(factors[..factors.size - 1]) }
}

// `pair` matches the lists below the limits, one to one, with the lists that pass.
pub proof fn count_by_pairing(limits: [Int], pair: fn([Int]) -> [Int], passes: fn([Int]) -> Bool) {
  require every limit in limits { limit > 0 }
  require every a: Numbers {
    if is_below(a.items, limits) { passes(pair(a.items)) }
  }

  require every a: Numbers {
    every b: Numbers {
      if is_below(a.items, limits)
          and is_below(b.items, limits)
          and pair(a.items) == pair(b.items) {
        a.items == b.items
      }
    }
  }

  require every list: Numbers {
    if passes(list.items) {
      any a: Numbers { is_below(a.items, limits) and pair(a.items) == list.items }
    }
  }

  claim are_exactly(multiplied(limits), passes)

  count = multiplied(limits)
  product_is_positive(limits)
  lines = Lists { items: range_list(0, count).map(number => pair(reading(number, limits))) }
  prove every i in 0..count { passes(lines.items[i]) } by { readings_differ(i, limits) }

  prove every i in 0..count {
    every j in 0..i { lines.items[i] != lines.items[j] }
  } by {
    readings_differ(i, limits)
    readings_differ(j, limits)
  }

  prove every a: Numbers {
    if is_below(a.items, limits) { lines.items.has(pair(a.items)) }
  } by {
    every_list_is_read(a.items, limits)
    prove lines.items[steps_to(a.items, limits)] == pair(a.items)
  }
}

// `mirror` matches the lists that pass one test with those that pass the other, and undoes itself.
pub proof fn count_by_mirror(
  count: Int,
  mirror: fn([Int]) -> [Int],
  known: fn([Int]) -> Bool,
  passes: fn([Int]) -> Bool,
) {
  require are_exactly(count, known)
  require every list: Numbers {
    if known(list.items) {
      passes(mirror(list.items)) and mirror(mirror(list.items)) == list.items
    }
  }

  require every list: Numbers {
    if passes(list.items) {
      known(mirror(list.items)) and mirror(mirror(list.items)) == list.items
    }
  }

  claim are_exactly(count, passes)

  prove every lines: Lists {
    if lines.items.size == count and are_written(lines.items, known) { are_exactly(count, passes) }
  } by {
    mirrored = lines.items.map(line => mirror(line))

    prove every list: Numbers {
      if passes(list.items) { mirrored.has(list.items) }
    } by {
      prove lines.items.has(Numbers { items: mirror(list.items) }.items)
    }

    count_by_writing(mirrored, passes)
  }
}

// Whether the lines are the lists that pass the test, each once.
spec fn are_written(lines: [List<Int>], passes: fn([Int]) -> Bool) -> Bool {
  lines.all_distinct(line => line)
    and (every line in lines { passes(line) })
    and every list: Numbers {
      if passes(list.items) { lines.has(list.items) }
    }
}

pub proof fn count_by_writing(lines: [List<Int>], passes: fn([Int]) -> Bool) {
  require lines.all_distinct(line => line), every line in lines { passes(line) }
  require every list: Numbers {
    if passes(list.items) { lines.has(list.items) }
  }

  claim are_exactly(lines.size, passes)
}

proof fn filter_stays_distinct(lines: [List<Int>], keeps: fn([Int]) -> Bool) {
  require lines.all_distinct(line => line)
  claim lines.filter(line => keeps(line)).all_distinct(line => line)

  if not lines.is_empty() { filter_stays_distinct(lines[..lines.size - 1], keeps) }
}

// Each list that passes `whole` passes just one of `part` and `rest`.
pub proof fn count_the_rest(
  count: Int,
  whole: fn([Int]) -> Bool,
  fewer: Int,
  part: fn([Int]) -> Bool,
  rest: fn([Int]) -> Bool,
) {
  require are_exactly(count, whole), are_exactly(fewer, part)
  require every list: Numbers {
    whole(list.items) == (part(list.items) or rest(list.items))
      and not (part(list.items) and rest(list.items))
  }

  claim are_exactly(count - fewer, rest)

  prove every all: Lists {
    every few: Lists {
      if all.items.size == count
          and are_written(all.items, whole)
          and few.items.size == fewer
          and are_written(few.items, part) {
        are_exactly(count - fewer, rest)
      }
    }
  } by {
    inside = all.items.filter(line => part(line))
    outside = all.items.filter(line => rest(line))
    prove every line in all.items {
      part(line) != rest(line) and (if part(line) { few.items.has(line) })
    }

    filter_stays_distinct(all.items, part)

    // Each of these holds all of the other's lines, so they're as long as each other.
    pigeonhole(inside, line => line, few.items)
    pigeonhole(few.items, line => line, inside)
    count_by_writing(outside, rest)
  }
}

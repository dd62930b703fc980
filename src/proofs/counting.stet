// Why the lists that are below some limits are as many as the product of the limits.
part of counting

// The list that an odometer shows after `number` steps, if its wheels have these sizes.
spec fn reading(number: Int, limits: [Int]) -> [Int] {
  last = limits.last() else return []
  if last <= 0 { return [] }
  reading(number.floor_div(last), limits[..limits.size - 1]) + [number.floor_mod(last)]
}

spec fn steps_to(list: [Int], limits: [Int]) -> Int {
  if limits.is_empty() or list.size != limits.size { return 0 }
  last = limits.size - 1
  steps_to(list[..last], limits[..last]) * limits[last] + list[last]
}

proof fn readings_differ(number: Int, limits: [Int]) {
  require every limit in limits { limit > 0 }
  require 0 <= number < multiplied(limits)
  claim is_below(reading(number, limits), limits)
  claim steps_to(reading(number, limits), limits) == number

  if limits.last() is some(last) {
    earlier = limits[..limits.size - 1]
    readings_differ(number.floor_div(last), earlier)
  }
}

proof fn every_list_is_read(list: [Int], limits: [Int]) {
  require is_below(list, limits)
  claim 0 <= steps_to(list, limits) < multiplied(limits)
  claim reading(steps_to(list, limits), limits) == list

  if not limits.is_empty() {
    last = limits.size - 1
    every_list_is_read(list[..last], limits[..last])
  }
}

pub proof fn product_is_positive(factors: [Int]) {
  require every factor in factors { factor > 0 }
  claim multiplied(factors) > 0

  if not factors.is_empty() { product_is_positive(factors[..factors.size - 1]) }
}

// `pair` matches the lists below the limits, one to one, with the lists that pass.
pub proof fn count_by_pairing(limits: [Int], pair: fn([Int]) -> [Int], passes: fn([Int]) -> Bool) {
  require every limit in limits { limit > 0 }
  require every a: Numbers {
    if is_below(a.items, limits) { passes(pair(a.items)) }
  }

  require every a: Numbers {
    every b: Numbers {
      if is_below(a.items, limits)
          and is_below(b.items, limits)
          and pair(a.items) == pair(b.items) {
        a.items == b.items
      }
    }
  }

  require every list: Numbers {
    if passes(list.items) {
      any a: Numbers { is_below(a.items, limits) and pair(a.items) == list.items }
    }
  }

  claim are_exactly(multiplied(limits), passes)

  count = multiplied(limits)
  product_is_positive(limits)
  lines = Lists { items: range_list(0, count).map(number => pair(reading(number, limits))) }
  prove every i in 0..count { passes(lines.items[i]) } by { readings_differ(i, limits) }

  prove every i in 0..count {
    every j in 0..i { lines.items[i] != lines.items[j] }
  } by {
    readings_differ(i, limits)
    readings_differ(j, limits)
  }

  prove every a: Numbers {
    if is_below(a.items, limits) { lines.items.has(pair(a.items)) }
  } by {
    every_list_is_read(a.items, limits)
    prove lines.items[steps_to(a.items, limits)] == pair(a.items)
  }
}

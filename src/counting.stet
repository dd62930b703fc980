// What it means to count lists of numbers exactly, such as positions or combinations of presses.
part proofs/counting

import big { Integer }

// These let `every` and `any` range over numbers and lists of any size.
pub spec data Numbers { items: List<Int> }
spec data Lists { items: List<List<Int>> }

// Whether the lists that pass the test can be written down, each once, in just `count` lines.
pub spec fn are_exactly(count: Int, passes: fn([Int]) -> Bool) -> Bool {
  any lines: Lists {
    lines.items.size == count
      and (every i in 0..count {
        every j in 0..i { lines.items[i] != lines.items[j] }
      })
      and (every line in lines.items { passes(line) })
      and every list: Numbers {
        if passes(list.items) { lines.items.has(list.items) }
      }
  }
}

pub spec fn values(numbers: [Integer]) -> [Int] {
  claim result.size == numbers.size and every at, number in numbers { result[at] == number.value() }

  numbers.map(number => number.value())
}

// Whether each number is from 0 up to its limit, and short of it.
pub spec fn is_below(numbers: [Int], limits: [Int]) -> Bool {
  numbers.size == limits.size and every at in 0..limits.size { 0 <= numbers[at] < limits[at] }
}

pub spec fn multiplied(factors: [Int]) -> Int {
  last = factors.last() else return 1
  multiplied(factors[..factors.size - 1]) * last
}

pub fn product(factors: [Integer]) -> Integer {
  claim result.value() == multiplied(values(factors))

  var total = Integer.from_int(1)
  for factor in factors { total = total.mul(factor) }

  total
}

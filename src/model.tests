// A slow and obvious model of a door for the tests, which presses one button at a time.
import big { Integer }
import random
import ./door { Button, Dial, Door }

// Makes a door whose dials start at 0, from each dial's size and goal, and each button's turns.
pub fn door_of(dials: [(Int, Int)], turns: [List<Int>]) -> Door {
  Door {
    dials: List.filled_by(dials.size, i => Dial {
      name: "d{i}",
      size: dials[i].0,
      start: 0,
      goal: dials[i].1,
    }),
    buttons: List.filled_by(turns.size, i => Button { name: "b{i}", turns: turns[i] }),
  }
}

// The sizes share factors, and many turns are 0, so about half of these doors are impossible.
pub fn small_door(seed: u64) -> Door {
  var rng = random.new(seed), dials = List<Dial>(), buttons = List<Button>()
  for index in 0..=rng.below(3) {
    size = rng.choice([1, 2, 2, 3, 4, 4, 5, 6, 6, 8, 9, 12]) else panic("the list isn't empty")
    dials.push(Dial { name: "d{index}", size, start: rng.below(size), goal: rng.below(size) })
  }

  for index in 0..=rng.below(4) {
    turns = dials.map(_ => if rng.below(4) == 0 { 0 } else { rng.below(27) - 13 })
    buttons.push(Button { name: "b{index}", turns })
  }

  Door { dials, buttons }
}

pub fn wholes(numbers: [Int]) -> List<Integer> { numbers.map(n => Integer.from_int(n)) }

pub fn ints(numbers: [Integer]) -> List<Int> {
  numbers.map(n => n.to_int() else panic("{n} is too large for the model"))
}

pub fn start_of(door: Door) -> List<Int> { door.dials.map(dial => dial.start) }
pub fn goal_of(door: Door) -> List<Int> { door.dials.map(dial => dial.goal) }

pub fn press_once(door: Door, from: [Int], button: Button) -> List<Int> {
  List.filled_by(
    from.size,
    i => Int((i128(from[i]) + button.turns[i]).floor_mod(door.dials[i].size)),
  )
}

pub fn replay(door: Door, counts: [Int]) -> List<Int> {
  var position = start_of(door)
  for index, button in door.buttons {
    for _ in 0..counts[index] { position = press_once(door, position, button) }
  }

  position
}

// The fewest presses that reach each position that can be reached, by a breadth-first search.
pub fn distances(door: Door) -> Map<List<Int>, Int> {
  var found = Map.of_pairs([(start_of(door), 0)]), queue = Deque<List<Int>>()
  queue.push_back(start_of(door))
  while queue.pop_front() is some(position) {
    for button in door.buttons {
      next = press_once(door, position, button)
      if found.has(next) { continue }
      found[next] = found[position] + 1
      queue.push_back(next)
    }
  }

  found
}

pub fn can_open(door: Door) -> Bool { distances(door).has(goal_of(door)) }

// Every way that the dials can point, in the order of a dictionary.
fn all_positions(door: Door) -> List<List<Int>> {
  var positions: List<List<Int>> = [[]]
  for dial in door.dials {
    positions = positions.flat_map(earlier => List.filled_by(dial.size, at => earlier + [at]))
  }

  positions
}

// The starts that take 0 presses, then 1, and so on. Each is tried by pressing forward from it.
pub fn starts_by_presses(door: Door) -> List<List<List<Int>>> {
  var rows = List<List<List<Int>>>(), left = all_positions(door), row = Set.of([goal_of(door)])
  while not row.is_empty() {
    rows.push(row.keys())
    left.retain(start => not row.has(start))
    row = Set.of(
      left.filter(start => door.buttons.any(button => row.has(press_once(door, start, button))))
    )
  }

  rows
}

// The rows that fit in the limit, and always the first.
pub fn rows_within(rows: [List<List<Int>>], limit: Int) -> List<List<List<Int>>> {
  var kept = copy rows
  while kept.size > 1 and kept.sum(row => row.size) > limit { _ = kept.pop() }
  kept
}

// The names of some of a door's buttons, but never all of them, and in any order.
pub fn some_buttons(door: Door, seed: u64) -> List<Text> {
  var rng = random.new(~seed), names = door.buttons.map(button => button.name)
  rng.shuffle(edit names)
  copy names[..rng.below(names.size)]
}

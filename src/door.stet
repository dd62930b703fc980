// A door, and what pressing its buttons does.

// A dial has the positions 0 to size - 1, and goes round from the last to the first.
pub data Dial { name: Text, size: Int, start: Int, goal: Int }
  where 0 <= start < size, 0 <= goal < size

// A press turns each dial by its entry in `turns`, and backward if that's negative.
pub data Button { name: Text, turns: List<Int> }

pub data Door { dials: List<Dial>, buttons: List<Button> }
  where every button in buttons { button.turns.size == dials.size }

// Where each dial points.
pub type Position = List<Int>

pub fn Door.start(self) -> Position { @dials.map(dial => dial.start) }
pub fn Door.goal(self) -> Position { @dials.map(dial => dial.goal) }

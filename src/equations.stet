// A door as whole-number equations, whose unknowns are how often each button is pressed.
import big { Integer }
import ./door { Door }
import ./numbers { lcm, modulo, quotient, whole }
import ./vectors { Vector }

// A row has what each button adds to a weighted total, and then that total's weight for each dial.
// Adding rows together keeps that true, so every row always says which total it's about.
pub data Equations { rows: List<Vector>, modulus: Integer }

// There's a row for each dial, scaled so that all the rows have the same modulus.
pub fn Equations.of(door: Door) -> Equations {
  var modulus = whole(1)
  for dial in door.dials { modulus = lcm(modulus, whole(dial.size)) }

  rows = List.filled_by(door.dials.size, dial => {
    weight = modulo(quotient(modulus, whole(door.dials[dial].size)), modulus)
    door.buttons.map(button => modulo(weight.mul_int(button.turns[dial]), modulus))
      + vectors.single(door.dials.size, dial, weight)
  })

  Equations { rows, modulus }
}

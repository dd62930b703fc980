// Lists of whole numbers in which each entry has a modulus, and the steps of elimination on them.
import big { Integer }
import ./numbers { add_product, bezout, divides, modulo, quotient, whole }

pub type Vector = List<Integer>

pub fn zeros(size: Size) -> Vector { List.filled(size, whole(0)) }

// All zeros, but for `value` at one index.
pub fn single(size: Size, index: Size, value: Integer) -> Vector {
  var vector = zeros(size)
  vector[index] = value
  vector
}

pub fn reduced(vector: [Integer], moduli: [Integer]) -> Vector {
  List.filled_by(vector.size, at => modulo(vector[at], moduli[at]))
}

pub fn add_multiple(edit vector: Vector, times: Integer, other: [Integer], moduli: [Integer]) {
  if times.is_zero() { return }
  for at, entry in other {
    if not entry.is_zero() {
      vector[at] = add_product(vector[at], times, entry, moduli[at])
    }
  }
}

// A way to replace two numbers with combinations of them. Each can be undone in whole numbers, so
// applying one to two equations or to two unknowns loses no solution and adds none.
pub type Step =
  | add(times: Integer)                                  // (x, y) to (x, y + times * x)
  | mix(a: Integer, b: Integer, c: Integer, d: Integer)  // (x, y) to (a x + b y, c x + d y)

// The step that takes `pivot`, which is positive, and `entry` to their gcd and 0.
pub fn Step.clearing(pivot: Integer, entry: Integer) -> Step {
  if divides(pivot, entry) { return :add(quotient(entry, pivot).neg()) }
  common = bezout(pivot, entry)
  :mix(common.of_a, common.of_b, quotient(entry, common.gcd).neg(), quotient(pivot, common.gcd))
}

pub fn Step.apply(self, edit x: Integer, edit y: Integer, modulus: Integer) {
  match self {
    :add(times) => if not x.is_zero() { y = add_product(y, times, x, modulus) }
    :mix(a, b, c, d) => if not (x.is_zero() and y.is_zero()) {
      new_x = modulo(a.mul(x).add(b.mul(y)), modulus)
      y = modulo(c.mul(x).add(d.mul(y)), modulus)
      x = new_x
    }
  }
}

pub fn Step.apply_to_all(self, edit xs: Vector, edit ys: Vector, moduli: [Integer]) {
  for at, modulus in moduli { @apply(edit xs[at], edit ys[at], modulus) }
}

// Whole numbers of any size. A door with a few dozen dial sizes already outgrows 64 bits.
import big { Integer }

pub fn whole(n: Int) -> Integer { Integer.from_int(n) }

pub fn modulo(n: Integer, modulus: Integer) -> Integer {
  proved require modulus.value() > 0
  claim result.value() == n.value().floor_mod(modulus.value())

  division = n.div_rem_floor(modulus) else panic("a modulus is never 0")
  proof remainder_is_unique(
    n.value(),
    modulus.value(),
    division.quotient.value(),
    division.remainder.value(),
  )
  division.remainder
}

pub proof fn remainder_is_unique(n: Int, modulus: Int, quotient: Int, remainder: Int) {
  require 0 <= remainder < modulus, n == quotient * modulus + remainder
  claim n.floor_mod(modulus) == remainder
}

pub proof fn multiple_is_ignored(n: Int, times: Int, modulus: Int) {
  require modulus > 0
  claim (n + times * modulus).floor_mod(modulus) == n.floor_mod(modulus)

  remainder_is_unique(
    n + times * modulus,
    modulus,
    n.floor_div(modulus) + times,
    n.floor_mod(modulus),
  )
}

pub proof fn reduce_before_adding(a: Int, b: Int, modulus: Int) {
  require modulus > 0
  claim (a.floor_mod(modulus) + b).floor_mod(modulus) == (a + b).floor_mod(modulus)

  multiple_is_ignored(a.floor_mod(modulus) + b, a.floor_div(modulus), modulus)
}

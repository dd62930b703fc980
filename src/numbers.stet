// Whole numbers of any size. A door with a few dozen dial sizes already outgrows 64 bits.
import big { Integer }

pub fn whole(n: Int) -> Integer { Integer.from_int(n) }

pub fn modulo(n: Integer, modulus: Integer) -> Integer {
  require modulus.sign() > 0
  claim result.value() == n.value().floor_mod(modulus.value())

  division = n.div_rem_floor(modulus) else panic("a modulus is never 0")
  division.remainder
}

// Elimination spends most of its time here, so the usual case avoids big numbers.
pub fn add_product(n: Integer, a: Integer, b: Integer, modulus: Integer) -> Integer {
  require modulus.sign() > 0
  claim result.value() == (n.value() + a.value() * b.value()).floor_mod(modulus.value())

  if (n.to_int(), a.to_int(), b.to_int(), modulus.to_int())
      is (some(x), some(y), some(z), some(m)) {
    return whole(Int((i128(y) * z + x).floor_mod(m)))
  }

  modulo(n.add(a.mul(b)), modulus)
}

// Divides, and rounds down.
pub fn quotient(n: Integer, divisor: Integer) -> Integer {
  claim if divisor.value() > 0 { result.value() == n.value().floor_div(divisor.value()) }

  (n.div_rem_floor(divisor) else panic("a divisor is never 0")).quotient
}

// The remainder that's nearest to 0, such as -1 in place of 5 by 6.
pub fn centered(n: Integer, modulus: Integer) -> Integer {
  remainder = modulo(n, modulus)
  if is_less(modulus, remainder.mul_int(2)) { remainder.sub(modulus) } else { remainder }
}

pub fn sum(terms: [Integer]) -> Integer {
  claim result.value() == terms.sum(term => term.value())

  var total = whole(0)
  for term in terms { total = total.add(term) }
  total
}

pub fn is_less(a: Integer, b: Integer) -> Bool { a.compare(b) < 0 }

pub fn divides(divisor: Integer, n: Integer) -> Bool {
  claim divisor.value() > 0 and result == (n.value().floor_mod(divisor.value()) == 0)

  modulo(n, divisor).is_zero()
}

pub fn gcd(a: Integer, b: Integer) -> Integer { a.magnitude.gcd(b.magnitude).to_integer() }

pub fn lcm(a: Integer, b: Integer) -> Integer { quotient(a, gcd(a, b)).mul(b) }

// The greatest common divisor of a and b, as `of_a * a + of_b * b`.
pub data Bezout { gcd: Integer, of_a: Integer, of_b: Integer }

spec fn Bezout.is_sum_of(self, a: Integer, b: Integer) -> Bool {
  @gcd.value() == @of_a.value() * a.value() + @of_b.value() * b.value()
}

// Euclid's algorithm, for numbers that aren't negative.
pub fn bezout(a: Integer, b: Integer) -> Bezout {
  claim result.is_sum_of(a, b)
  claim if a.value() >= 0 and b.value() > 0 {
    result.gcd.value() > 0
      and a.value().floor_mod(result.gcd.value()) == 0
      and b.value().floor_mod(result.gcd.value()) == 0
  }

  var last = Bezout { gcd: a, of_a: whole(1), of_b: whole(0) }
  var next = Bezout { gcd: b, of_a: whole(0), of_b: whole(1) }
  spec var in_a = (1, 0), in_b = (0, 1)
  while not next.gcd.is_zero() {
    invariant last.is_sum_of(a, b) and next.is_sum_of(a, b)
    invariant if a.value() >= 0 and b.value() > 0 {
      last.gcd.value() >= 0 and next.gcd.value() >= 0
    }

    // Whatever divides the two numbers that are left divides a and b.
    invariant a.value() == in_a.0 * last.gcd.value() + in_a.1 * next.gcd.value()
    invariant b.value() == in_b.0 * last.gcd.value() + in_b.1 * next.gcd.value()

    times = quotient(last.gcd, next.gcd)
    spec in_a = (in_a.0 * times.value() + in_a.1, in_a.0)
    spec in_b = (in_b.0 * times.value() + in_b.1, in_b.0)
    last = Bezout {
      gcd: last.gcd.sub(times.mul(next.gcd)),
      of_a: last.of_a.sub(times.mul(next.of_a)),
      of_b: last.of_b.sub(times.mul(next.of_b)),
    }

    swap(edit last, edit next)
  }

  last
}

pub proof fn multiple_is_ignored(n: Int, times: Int, modulus: Int) {
  require modulus > 0
  claim (n + times * modulus).floor_mod(modulus) == n.floor_mod(modulus)
}

pub proof fn reduce_before_adding(a: Int, b: Int, modulus: Int) {
  require modulus > 0
  claim (a.floor_mod(modulus) + b).floor_mod(modulus) == (a + b).floor_mod(modulus)
}

pub proof fn remainder_is_kept(n: Int, added: Int, modulus: Int) {
  require modulus > 0
  claim ((n + added).floor_mod(modulus) == n.floor_mod(modulus)) == (added.floor_mod(modulus) == 0)
}

pub proof fn multiples_add_up(a: Int, times: Int, b: Int, modulus: Int) {
  require modulus > 0, a.floor_mod(modulus) == 0, b.floor_mod(modulus) == 0
  claim (a + times * b).floor_mod(modulus) == 0
}

// Taking a remainder by a multiple of the divisor first makes no difference.
pub proof fn divisor_carries_over(n: Int, multiple: Int, divisor: Int) {
  require multiple > 0, divisor > 0, multiple.floor_mod(divisor) == 0
  claim n.floor_mod(multiple).floor_mod(divisor) == n.floor_mod(divisor)
}

pub proof fn reduce_before_multiplying(n: Int, a: Int, b: Int, multiple: Int, divisor: Int) {
  require multiple > 0, divisor > 0, multiple.floor_mod(divisor) == 0
  claim (n + a.floor_mod(multiple) * b).floor_mod(divisor) == (n + a * b).floor_mod(divisor)
}

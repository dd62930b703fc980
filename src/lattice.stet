// Finds short sums of whole-number vectors, by the LLL algorithm.
//
// This is de Weger's version, which needs no fractions. It's algorithm 2.6.7 in Cohen's "A Course
// in Computational Algebraic Number Theory", whose d and λ are `volumes` and `shadows` here.
import big { Integer }
import ./numbers { is_less, quotient, whole }
import ./vectors { Vector }

pub type Lattice {
  pub readonly basis: List<Vector> = [],

  // volumes[n] is the squared volume that the first n vectors span.
  volumes: List<Integer>,

  // shadows[i][j] / volumes[j + 1] is how far vector i reaches along the part of an earlier vector
  // j that's at right angles to all those before it.
  shadows: List<Vector> = [],
}

// Returns a basis of short vectors with the same sums as these, which have to be independent.
pub fn Lattice.reduced(basis: [Vector]) -> Lattice {
  var lattice = Lattice { volumes: [whole(1)] }
  for vector in basis { lattice.add(vector) }
  lattice
}

// Adds the sum of the basis to a vector that leaves it shortest, or nearly so.
pub fn Lattice.shrink(self, vector: [Integer]) -> Vector {
  var shrunk = copy vector, shadow = @shadow_of(vector)
  @size_reduce(edit shrunk, edit shadow)
  shrunk
}

fn Lattice.add(edit self, vector: [Integer]) {
  shadow = @shadow_of(vector)
  @volumes.push(@orthogonal_product(dot(vector, vector), shadow, shadow))
  @shadows.push(shadow)
  @basis.push(vector)

  var at = @basis.size - 1
  while 0 < at < @basis.size {
    var shrunk = copy @basis[at], shrunk_shadow = copy @shadows[at]
    @size_reduce(edit shrunk, edit shrunk_shadow)
    @basis[at] = shrunk
    @shadows[at] = shrunk_shadow

    // Two vectors change places if that takes at least a tenth off the volume between them.
    overlap = @shadows[at][at - 1]
    swapped =
      quotient(@volumes[at + 1].mul(@volumes[at - 1]).add(overlap.mul(overlap)), @volumes[at])
    if is_less(swapped.mul_int(10), @volumes[at].mul_int(9)) {
      @swap_with_previous(at, swapped)
      at = max(at - 1, 1)
    } else {
      at += 1
    }
  }
}

fn Lattice.shadow_of(self, vector: [Integer]) -> Vector {
  var shadow = List<Integer>()
  for at, other in @basis {
    shadow.push(@orthogonal_product(dot(vector, other), shadow, @shadows[at]))
  }

  shadow
}

// Takes out of two vectors' dot product what lies along the vectors that their shadows cover.
fn Lattice.orthogonal_product(self, product: Integer, a: [Integer], b: [Integer]) -> Integer {
  var rest = copy product
  for at in 0..a.size {
    rest = quotient(@volumes[at + 1].mul(rest).sub(a[at].mul(b[at])), @volumes[at])
  }

  rest
}

// Takes off a vector the nearest multiple of each of the basis vectors that its shadow covers.
fn Lattice.size_reduce(self, edit vector: Vector, edit shadow: Vector) {
  for at in reverse 0..shadow.size {
    times = shadow[at].div_rounded(@volumes[at + 1], :half_even) else panic("a volume is never 0")
    if times.is_zero() { continue }
    for i, entry in @basis[at] { vector[i] = vector[i].sub(times.mul(entry)) }
    for i, entry in @shadows[at] { shadow[i] = shadow[i].sub(times.mul(entry)) }
    shadow[at] = shadow[at].sub(times.mul(@volumes[at + 1]))
  }
}

fn Lattice.swap_with_previous(edit self, at: Size, new_volume: Integer) {
  @basis.swap(at - 1, at)
  overlap = @shadows[at].pop() else panic("a later vector has a shadow on the one before")
  @shadows.swap(at - 1, at)
  @shadows[at].push(overlap)

  for edit shadow in @shadows[at + 1..] {
    on_second = copy shadow[at]
    shadow[at] =
      quotient(@volumes[at + 1].mul(shadow[at - 1]).sub(overlap.mul(on_second)), @volumes[at])
    shadow[at - 1] =
      quotient(new_volume.mul(on_second).add(overlap.mul(shadow[at])), @volumes[at + 1])
  }

  @volumes[at] = new_volume
}

fn dot(a: [Integer], b: [Integer]) -> Integer {
  numbers.sum(List.filled_by(a.size, at => a[at].mul(b[at])))
}

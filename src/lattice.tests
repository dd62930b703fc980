import random
import ./model { ints, wholes }

test "a skewed basis of the whole grid is straightened" {
  lattice = Lattice.reduced([wholes([1_000_001, 1_000_000]), wholes([1_000_000, 999_999])])
  expect lattice.basis.all(vector => dot(vector, vector) == whole(1))
  expect ints(lattice.shrink(wholes([12_345, -678]))) == [0, 0]
}

test "reducing keeps the lattice, and its own figures right" (seed: u64) {
  var rng = random.new(seed)
  size = Size(1 + rng.below(6))
  triangular = List.filled_by(size, row => wholes(List.filled_by(size, column => {
    if column < row { 0 } else { 1 + rng.below(1000) }
  })))

  lattice = Lattice.reduced(triangular)
  var determinant = whole(1)
  for at, vector in triangular {
    determinant = determinant.mul(vector[at])
    expect lattice.shrink(vector) == vectors.zeros(size)
  }

  expect lattice.volumes[size] == determinant.mul(determinant)
  for at, vector in lattice.basis {
    expect lattice.shadow_of(vector)[..at] == lattice.shadows[at]
  }
}

import ./large_model { sets_of_dials }
import ./model { door_of }

test "the sets of each size come as in a dictionary" {
  dials = each(0, 1, 2, 5, 12)
  sets = sets_of_dials(door_of(List.filled(dials, (2, 0)), []))
  for size in 0..=dials {
    expected = sets.filter(set => set.size == size)
    expect of_size(dials, size) == expected.map(set => List.filled_by(dials, dial => set.has(dial)))
  }
}

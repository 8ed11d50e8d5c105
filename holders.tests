import ./crossing { crossings }

type Item = Size where it <= 7

fn holders_of(sets: [Set<Size>]) -> Holders {
  require sets.all(set => set.all(item => item < 8))

  var holders = Holders.new(8)
  for rank in 0..sets.size { holders.add(sets, rank) }
  holders
}

test "a set goes under the innermost one that contains it, or starts a tree if it crosses one" {
  sets: List<Set<Size>> = [Set.of([0, 1, 2, 3]), Set.of([0, 1]), Set.of([1, 0]), Set.of([1, 2])]
  holders = holders_of(sets)
  expect holders.parents == [none, 0, 1, none]
  expect holders.innermost[..4] == [[2], [2, 3], [0, 3], [0]]

  var clues = Clues.new(5)
  overlaps = holders.overlaps(edit clues, sets + [Set<Size>.of([0, 2])], 4)
  expect overlaps.map(overlap => overlap.rank) == [2, 1, 3]
}

// The speed of all_conflicts rests on this.
test "an item is only in many trees if many pairs cross" (drawn: List<List<Item>>) {
  sets = drawn.map(items => Set.of(items.map(item => Size(item)))).sorted_by(set => -set.size)
  pair_count = crossings(sets, 8).size
  for listed in holders_of(sets).innermost {
    expect listed.size * (listed.size - 1) / 2 <= pair_count
  }
}

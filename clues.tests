test "an item that took long to find is remembered for both sets, and tried early the next time" {
  sets: List<Set<Size>> = [Set.of([0, 1, 2, 3, 4]), Set.of([0, 1, 2, 3]), Set.of([0, 1, 2])]
  var clues = Clues.new(sets.size)
  expect clues.find_outside(sets, 0, 1) == 4
  expect clues.by_rank == [[4], [4], []]
  expect clues.find_outside(sets, 0, 2) == 4

  // Set 1 lacks its clue, so that shows nothing here.
  expect clues.find_outside(sets, 1, 2) == 3
  expect clues.find_outside(sets, 1, 0) is none
}

test "a set that many others cross doesn't collect a clue from each" {
  sets = List.filled_by(101, at => Set<Size>.of([0, at + 1]))
  var clues = Clues.new(sets.size)
  for rank in 0..100 { expect clues.find_outside(sets, rank, 100) == rank + 1 }
  expect clues.by_rank[100].size == 1
}

// The groups have to fit, and are numbered in this order.
fn forest_of(groups: [List<Size>]) -> Forest {
  var forest = Forest.new(12)
  for items in groups { _ = forest.graft_all(forest.cut(Set.of(items))) }
  forest
}

fn mend_of(groups: [List<Size>], items: [Size]) -> Mend {
  best_mend(forest_of(groups), Set.of(items))
}

test "a group is taken whole if the set has more than half of it" {
  expect mend_of([[0, 1, 2]], [0, 1, 3, 4])
    == Mend { place: none, piece: Piece { items: [3, 4], groups: [0], size: 5 }, changes: 1 }
}

test "half of a group is dropped, since that adds nothing" {
  expect mend_of([[0, 1]], [0, 2, 3])
    == Mend { place: none, piece: Piece { items: [2, 3], size: 2 }, changes: 1 }
}

test "a mend can be deep in the tree, and counts the items beneath a group's children" {
  groups: List<List<Size>> = [[0, 1, 2, 3, 4, 5, 6, 7, 8, 9], [0, 1, 2, 3, 4], [0, 1], [2, 3]]
  expect mend_of(groups, [0, 1, 2, 5, 6, 10])
    == Mend { place: 0, piece: Piece { items: [5, 6], groups: [1], size: 7 }, changes: 3 }
}

test "of equally small mends, the one with the fewest additions is taken" {
  expect mend_of([[0, 1, 2, 3]], [0, 1, 2, 4])
    == Mend { place: 0, piece: Piece { items: [0, 1, 2], size: 3 }, changes: 1 }
}

test "a tie goes to the mend that keeps the lowest item" {
  expect mend_of([[0, 1], [2, 3]], [2, 0]).piece.items == [0]
  expect mend_of([[0, 1], [2, 3]], [0, 2]).piece.items == [0]
}

test "a set doesn't climb to groups that are twice its size" {
  forest = forest_of([[0, 1, 2, 3], [0, 1, 2], [0]])
  expect reached(forest, Set<Size>.of([0, 4])) == [2, 1]
}

// Adds a set, and returns the group of each of its pieces.
fn Forest.add(edit self, items: [Size]) -> List<Size> {
  require items.all(item => item < @homes.size)

  var groups = List<Size>()
  for parent, piece in @cut(Set.of(items)) { groups.push(@graft(parent, piece)) }
  groups
}

fn Forest.parents(self) -> List<Size?> { @groups.map(group => group.parent) }

test "a set goes between the groups that it contains and the one that contains it" {
  var forest = Forest.new(6)
  expect forest.add([0, 1]) == [0]
  expect forest.add([0, 1, 2, 3, 4]) == [1]
  expect forest.add([2, 1, 0]) == [2]
  expect forest.parents() == [2, none, 1]
  expect forest.homes == [0, 0, 2, 1, 1, none]
}

test "a set that's already a group gets that group" {
  var forest = Forest.new(3)
  expect forest.add([0]) == [0] and forest.add([0, 1, 2]) == [1]
  expect forest.add([2, 0, 1]) == [1] and forest.add([0]) == [0]
  expect forest.groups.size == 2
}

test "a set is cut at the borders that it crosses, and keeps the groups that it contains" {
  var forest = Forest.new(5)
  _ = forest.add([0, 1])
  _ = forest.add([2, 3])
  pieces = forest.cut(Set<Size>.of([1, 2, 3, 4]))
  expect pieces.size == 2
  expect pieces[0] == Piece { items: [1], size: 1 }
  expect pieces[none] == Piece { items: [4], groups: [1], size: 3 }
}

test "an empty set has no pieces" { expect Forest.new(2).cut(Set<Size>()).is_empty() }

test "the oldest crossed group may be above the pieces, but doesn't contain the set" {
  var forest = Forest.new(7)
  expect forest.add([0, 1, 2, 3, 4, 5]) == [0]
  expect forest.add([0, 1, 2]) == [1]
  expect forest.add([0, 1]) == [2]
  expect forest.add([3, 4]) == [3]
  expect forest.oldest_crossed(forest.cut(Set<Size>.of([3, 0]))) == 1
  expect forest.oldest_crossed(forest.cut(Set<Size>.of([2, 0]))) == 2
  expect forest.oldest_crossed(forest.cut(Set<Size>.of([3, 0, 6]))) == 0
  expect forest.oldest_crossed(forest.cut(Set<Size>.of([3, 4, 5]))) is none
}

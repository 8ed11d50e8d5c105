test "an item has one number, however often it's listed" {
  catalog = Catalog<Text>.new([
    NamedSet { name: "a", items: ["x", "y", "x"] },
    NamedSet { name: "b", items: ["z", "y"] },
  ])
  expect catalog.items.keys() == ["x", "y", "z"]
  expect catalog.members.map(set => set.keys()) == [[0, 1], [2, 1]]
}

test "sets are ranked by priority, and then by position" {
  priorities = [0, Int.min_value(), 5, 0, Int.max_value()]
  sets =
    List.filled_by(5, at => NamedSet<Int> { name: "{at}", items: [], priority: priorities[at] })
  expect Catalog.new(sets).ranking == [4, 2, 0, 3, 1]
}

test "a name can't be used twice" {
  set = NamedSet<Int> { name: "a", items: [1] }
  expect Catalog.new([set, set]) fails DuplicateName { name: "a" }
}

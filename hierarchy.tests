// A set whose items are the words of a text.
fn set(name: Str, items: Str, priority: Int = 0) -> NamedSet<Text> {
  NamedSet { name, items: items.words().map(word => "{word}"), priority }
}

test "a conflict names an item in both sets and one in each alone" {
  conflicts = all_conflicts([set("chess", "ann bo"), set("choir", "bo cy", 1)])
  expect conflicts == [
    Conflict<Text> {
      stronger: "choir",
      weaker: "chess",
      in_both: "bo",
      only_in_stronger: "cy",
      only_in_weaker: "ann",
    },
  ]
  expect "{conflicts[0]}"
    == "chess crosses choir: bo is in both, ann only in chess, and cy only in choir"
}

test "nested, identical, disjoint and empty sets don't conflict" {
  sets = [set("a", "x y"), set("b", "x"), set("c", "y x y"), set("d", "z"), set("e", "")]
  expect all_conflicts(sets).is_empty()
}

test "a repeated name is refused" {
  sets = [set("a", "x"), set("b", "y"), set("a", "z")]
  expect all_conflicts(sets) fails DuplicateName { name: "a" }
  expect arrange(sets) fails DuplicateName { name: "a" }
}

test "each set is under the smallest one that contains it, and each item at its deepest group" {
  tree = arrange([set("staff", "ann bo cy di"), set("web", "ann"), set("dev", "ann bo cy")])
  expect tree.roots == [0] and tree.unplaced.is_empty()
  expect tree.groups == [
    Group<Text> { names: ["staff"], parent: none, children: [2], items: ["di"], size: 4 },
    Group<Text> { names: ["web"], parent: 2, children: [], items: ["ann"], size: 1 },
    Group<Text> { names: ["dev"], parent: 0, children: [1], items: ["bo", "cy"], size: 3 },
  ]
  expect tree.group_of("ann") == 1 and tree.group_of("zed") is none
  expect tree.members(0) == ["di", "bo", "cy", "ann"]
}

test "identical sets share a group" {
  tree = arrange([set("a", "x y"), set("b", "y x x", 1)])
  expect tree.groups.map(group => group.names) == [["b", "a"]]
  expect tree.outcomes["a"] == :kept(0) and tree.outcomes["b"] == :kept(0)
}

test "the weaker of two sets that cross is set aside, and the later one in a tie" {
  tree = arrange([set("a", "x y"), set("b", "y z", 1)])
  expect tree.outcomes["a"] is :set_aside(conflict) and conflict.stronger == "b"
  expect tree.unplaced == ["x"] and tree.group_of("x") is none
  expect arrange([set("a", "x y"), set("b", "y z")]).outcomes["b"] is :set_aside(_)
}

test "a set that was set aside is in nobody's way" {
  sets = [set("a", "w x"), set("b", "x y"), set("c", "y z")]
  expect arrange(sets).outcomes["c"] is :kept(_)
  expect all_conflicts(sets).map(conflict => conflict.weaker) == ["b", "c"]
}

test "an empty set has no group, and no sets make an empty tree" {
  tree = arrange([set("a", "")])
  expect tree.outcomes["a"] is :empty and tree.groups.is_empty()
  expect arrange(List<NamedSet<Text>>()).outcomes.is_empty()
}

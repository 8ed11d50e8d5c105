import ./tests/helpers { pieces_of, set }

test "a conflict names an item in both sets and one in each alone" {
  conflicts = all_conflicts([set("chess", "ann bo"), set("choir", "bo cy", priority: 1)])
  expect conflicts == [
    Conflict<Text> {
      stronger: "choir",
      weaker: "chess",
      in_both: "bo",
      only_in_stronger: "cy",
      only_in_weaker: "ann",
    },
  ]
  expect "{conflicts[0]}"
    == "chess crosses choir: bo is in both, ann only in chess, and cy only in choir"
}

test "nested, identical, disjoint and empty sets don't conflict" {
  sets = [set("a", "x y"), set("b", "x"), set("c", "y x y"), set("d", "z"), set("e", "")]
  expect all_conflicts(sets).is_empty()
}

test "a repeated name is refused" {
  sets = [set("a", "x"), set("b", "y"), set("a", "z")]
  expect all_conflicts(sets) fails DuplicateName { name: "a" }
  expect arrange(sets) fails DuplicateName { name: "a" }
  expect "{DuplicateName { name: "a" }}" == "more than one set is named a"
}

test "each set is under the smallest one that contains it, and each item at its deepest group" {
  tree = arrange([set("staff", "ann bo cy di"), set("web", "ann"), set("dev", "ann bo cy")])
  expect tree.roots == [0] and tree.unplaced.is_empty()
  expect tree.groups == [
    Group<Text> {
      names: ["staff"],
      piece_of: [],
      parent: none,
      children: [2],
      items: ["di"],
      size: 4,
    },
    Group<Text> { names: ["web"], piece_of: [], parent: 2, children: [], items: ["ann"], size: 1 },
    Group<Text> {
      names: ["dev"],
      piece_of: [],
      parent: 0,
      children: [1],
      items: ["bo", "cy"],
      size: 3,
    },
  ]
  expect tree.group_of("ann") == 1 and tree.group_of("zed") is none
  expect tree.members(0) == ["di", "bo", "cy", "ann"]
}

test "identical sets share a group" {
  tree = arrange([set("a", "x y"), set("b", "y x x", priority: 1)])
  expect tree.groups.map(group => group.names) == [["b", "a"]]
  expect tree.outcomes["a"] == :kept(0) and tree.outcomes["b"] == :kept(0)
}

test "the weaker of two sets that cross is set aside, and the later one in a tie" {
  tree = arrange([set("a", "x y"), set("b", "y z", priority: 1)])
  expect tree.outcomes["a"] is :set_aside(conflict) and conflict.stronger == "b"
  expect tree.unplaced == ["x"] and tree.group_of("x") is none
  expect arrange([set("a", "x y"), set("b", "y z")]).outcomes["b"] is :set_aside(_)
}

test "a set that was set aside is in nobody's way" {
  sets = [set("a", "w x"), set("b", "x y"), set("c", "y z")]
  expect arrange(sets).outcomes["c"] is :kept(_)
  expect all_conflicts(sets).map(conflict => conflict.weaker) == ["b", "c"]
}

test "an empty set has no group, and no sets make an empty tree" {
  tree = arrange([set("a", "")])
  expect tree.outcomes["a"] is :empty and tree.groups.is_empty()
  expect arrange(List<NamedSet<Text>>()).outcomes.is_empty()
}

test "a set is split along the borders that it crosses" {
  tree = arrange([set("a", "1 2"), set("b", "3 4"), set("c", "2 3 5 6")], :split)
  expect pieces_of(tree, "c") == [["2"], ["3"], ["5", "6"]]
  expect tree.groups.map(group => group.parent) == [none, none, 0, 1, none]
  expect tree.groups[2].piece_of == ["c"] and tree.groups[2].names.is_empty()
}

test "a piece shares its group with an identical set" {
  tree = arrange([set("a", "1 2"), set("b", "2"), set("c", "2 3"), set("d", "3")], :split)
  expect tree.groups.map(group => group.names) == [["a"], ["b"], ["d"]]
  expect tree.groups.map(group => group.piece_of) == [[], ["c"], ["c"]]
}

test "a set that crosses a split set and none of its pieces is kept" {
  tree = arrange([set("a", "1 2"), set("b", "2 3"), set("c", "1 2 4")], :split)
  expect tree.outcomes["c"] is :kept(_)
}

test "a conflict with a piece is about the whole set" {
  // c crosses b's piece {3, 4}. Its item 2 is outside that piece, but not outside b.
  tree = arrange([set("a", "1 2"), set("b", "2 3 4"), set("c", "2 1 3")], :split)
  expect tree.outcomes["c"] is :split(_, conflict)
    and conflict.stronger == "b"
    and conflict.only_in_weaker == "1"
}

test "a set inside a split set conflicts with what split it" {
  tree = arrange([set("a", "1 2"), set("b", "2 3 4"), set("c", "3 2")], :split)
  expect tree.outcomes["c"] is :split(_, conflict) and conflict.stronger == "a"
}

test "an outline shows the tree, and then all that didn't go in whole" {
  sets = [set("a", "1 2"), set("b", "2"), set("c", "2 3"), set("d", "2 1"), set("e", "")]
  expect arrange(sets).outline() == """
    a = d: 1
      b: 2
    ! Set aside because c crosses a: 2 is in both, 3 only in c, and 1 only in a
    ! e is empty
    ! In no group: 3

    """
  expect arrange(sets, :split).outline() == """
    a = d: 1
      b = part of c: 2
    part of c: 3
    ! Split in 2 because c crosses a: 2 is in both, 3 only in c, and 1 only in a
    ! e is empty

    """
}

test "a line break in a name or an item doesn't make up a group in the outline" {
  tree = arrange([
    set("guests: bo\nadmins", "eve"),
    NamedSet<Text> { name: "staff", items: ["ann\n  owners: eve"] },
  ])
  expect tree.outline().lines() == [`"guests: bo\u{a}admins": eve`, `staff: ann\u{a}  owners: eve`]
}

data Seat { row: Int, letter: Char }

test "an item can be a record" {
  window = Seat { row: 1, letter: 'A' }
  aisle = Seat { row: 1, letter: 'C' }
  tree = arrange([
    NamedSet<Seat> { name: "row 1", items: [window, aisle] },
    NamedSet<Seat> { name: "window", items: [window] },
  ])
  expect tree.group_of(window) == 1 and tree.group_of(aisle) == 0
}

test "names are compared exactly, and even the empty name is refused if repeated" {
  expect arrange([set("web", "a"), set("Web", "a"), set("web ", "a")]).outline()
    == "web = Web = web : a\n"

  nameless = [set("", "a"), set("", "b")]
  expect arrange(nameless) fails DuplicateName { name: "" }
  expect all_conflicts(nameless) fails DuplicateName { name: "" }
}

test "with no sets, the outline is empty and there are no conflicts" {
  sets = List<NamedSet<Text>>()
  expect arrange(sets).outline() == "" and all_conflicts(sets).is_empty()
}

test "one outline can show all five outcomes" {
  sets = [
    set("all", "a b c d e f"),
    set("web", "a b c"),
    set("ops", "d e f"),
    set("nobody", ""),
    set("old", "a b c x"),
    set("launch", "c d", :split),
    set("party", "a f y z"),
  ]
  expect arrange(sets, allowance: 25).outline() == """
    all
      web = mended old: a, b
        part of launch: c
      ops: e, f
        part of launch: d
    ! nobody is empty
    ! Mended (dropped x) because old crosses all: a is in both, x only in old, and d only in all
    ! Split in 2 because launch crosses web: c is in both, d only in launch, and a only in web
    ! Set aside because party crosses all: a is in both, y only in party, and b only in all
    ! In no group: x, y, z

    """
}

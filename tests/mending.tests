// Examples of mending, as a caller sees it.

import hierarchy { Correction, NamedSet, OnConflict }
import ./helpers { correction, pieces_of, set }

test "a set is mended up to the edge of the allowance, which counts each item once" {
  sets = [set("eng", "a b c d"), set("web", each("a b c x", "a b c x a"))]
  expect hierarchy.arrange(sets, each(OnConflict.all), 25).outline() == """
    eng: d
      mended web: a, b, c
    ! Mended (dropped x) because web crosses eng: a is in both, x only in web, and d only in eng
    ! In no group: x

    """
  expect hierarchy.arrange(sets, allowance: 24).outcomes["web"] is :set_aside(_)
  expect hierarchy.arrange(sets, :split, 24).outcomes["web"] is :split([_, _], _)
}

test "a mend can add an item" {
  tree = hierarchy.arrange([set("web", "a b c"), set("eng", "a b d e")], allowance: 25)
  expect tree.outcomes["eng"] is :mended(1, _, _) and tree.roots == [1]
  expect correction(tree, "eng") == Correction<Text> { added: ["c"], dropped: [] }
  expect tree.groups[1].size == 5 and tree.groups[1].children == [0]
  expect tree.groups[1].items == ["d", "e"]
  expect tree.outline().contains("\n! Mended (added c) because eng crosses web")
}

test "a mend can add one item and drop another" {
  sets = [set("web", "a b c"), set("ops", "d e f"), set("eng", "a b d g h")]
  expect hierarchy.arrange(sets, allowance: 40).outline() == """
    ops: d, e, f
    mended eng: g, h
      web: a, b, c
    ! Mended (added c; dropped d) because eng crosses web: a is in both, d only in eng, and c only in web

    """
  tree = hierarchy.arrange(sets, allowance: 39)
  expect tree.outcomes["eng"] is :set_aside(_) and tree.unplaced == ["g", "h"]
}

fn tied_copies() -> List<NamedSet<Text>> {
  [set("left", "a b"), set("right", "c d"), set("one", "c a"), set("two", "a c")]
}

test "a tie goes to the item that's read first, so copies share a group" {
  tree = hierarchy.arrange(tied_copies(), allowance: 50)
  expect correction(tree, each("one", "two")) == Correction<Text> { added: [], dropped: ["c"] }
  expect tree.outline().starts_with("left: b\n  mended one = mended two: a\nright: c, d\n")
  expect tree.unplaced.is_empty()
}

test "an item that would be added doesn't settle a tie" {
  // Either half of mix is 5 changes away. x is read first, but d is the first of mix's own items.
  sets = [
    set("first", "x"),
    set("inner_right", "d e y"),
    set("inner_left", "x a b"),
    set("left", "x a b c g 1 2 3"),
    set("right", "d e y f h 4 5 6"),
    set("mix", "a b c d e f g h"),
  ]
  expect correction(hierarchy.arrange(sets, allowance: 100), "mix")
    == Correction<Text> { added: ["y"], dropped: ["a", "b", "c", "g"] }
}

fn stale_lists(stale: Str) -> List<NamedSet<Text>> {
  [
    set("all", "a b c d e f"),
    set("web", "a b c"),
    set("old", "a b c {stale}"),
    set("ops", "d e {stale}"),
    set("late", "e f"),
  ]
}

test "a mended set can share a group, and weaker sets give way to it" {
  tree = hierarchy.arrange(stale_lists("x"), allowance: 34)
  expect correction(tree, each("old", "ops")) == Correction<Text> { added: [], dropped: ["x"] }
  expect tree.outline().contains("\n  web = mended old: a, b, c\n")
  expect tree.groups[1].names == ["web"] and tree.groups[1].mended == ["old"]
  expect tree.outcomes["late"] is :set_aside(conflict) and conflict.stronger == "ops"
  expect tree.unplaced == ["x"]
}

test "corrected lists are kept, and make the same groups" {
  stale = hierarchy.arrange(stale_lists("x"), allowance: 34)
  tree = hierarchy.arrange(stale_lists(""), allowance: 34)
  expect tree.outcomes["old"] is :kept(_) and tree.outcomes["ops"] is :kept(_)
  expect tree.outcomes["late"] is :set_aside(_)
  expect tree.groups.size == 3 and stale.groups.size == 3
  for id in 0..3 { expect tree.members(id) == stale.members(id) }
}

test "a set that can't be mended is split, and a weaker one is mended to fit its pieces" {
  sets = [set("left", "a b c d"), set("mix", "a b e f"), set("late", "e g h")]
  tree = hierarchy.arrange(sets, :split, 34)
  expect pieces_of(tree, "mix") == [["a", "b"], ["e", "f"]]
  expect correction(tree, "late") == Correction<Text> { added: [], dropped: ["e"] }
  expect tree.outcomes["late"] is :mended(group, _, conflict)
    and conflict.stronger == "mix"
    and tree.roots.has(group)
}

test "any whole number is an allowance" {
  sets = tied_copies()
  expect hierarchy.arrange(sets, allowance: each(100, Int.max_value())).outline()
    == hierarchy.arrange(sets, allowance: 50).outline()

  tree = hierarchy.arrange(sets, allowance: each(0, -1, Int.min_value()))
  expect tree.outcomes["one"] is :set_aside(_) and tree.outcomes["two"] is :set_aside(_)
  expect tree.outcomes == hierarchy.arrange(sets).outcomes
}

test "dropped items come in the set's own order, once each" {
  tree = hierarchy.arrange([set("a", "x y z 1 2 3"), set("b", "z p q r s x z")], allowance: 50)
  expect tree.outline().contains("\n! Mended (dropped z, x) because b crosses a")
}

test "a group's mended sets follow its names and pieces, though they're stronger" {
  sets = [set("all", "a b c d"), set("old", "a b x"), set("mix", "a b y z"), set("web", "a b")]
  expect hierarchy.arrange(sets, :split, 34)
    .outline()
    .contains("\n  web = part of mix = mended old: a, b\n")
}

test "a weaker set can place a dropped item" {
  sets = [set("eng", "a b c d"), set("web", "a b c x"), set("guests", "x y")]
  tree = hierarchy.arrange(sets, allowance: 25)
  expect correction(tree, "web") == Correction<Text> { added: [], dropped: ["x"] }
  expect tree.outcomes["guests"] == :kept(2) and tree.roots == [0, 2]
  expect tree.group_of("x") == 2 and tree.unplaced.is_empty()
}

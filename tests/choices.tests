// Examples of sets that choose how to give way, as a caller sees them.

import hierarchy { Correction, Hierarchy, NamedSet, OnConflict }
import ./helpers { correction, pieces_of, set }

fn teams(launch: OnConflict?, others: OnConflict? = none) -> List<NamedSet<Text>> {
  [
    set("web", "a b", others),
    set("ops", "c d", others),
    set("launch", "b c", launch),
    set("party", "a d", others),
  ]
}

test "one set is split, and the rest are set aside" {
  expect hierarchy.arrange(teams(launch: :split)).outline() == """
    web: a
      part of launch: b
    ops: d
      part of launch: c
    ! Split in 2 because launch crosses web: b is in both, c only in launch, and a only in web
    ! Set aside because party crosses web: a is in both, d only in party, and b only in web

    """
}

test "one set is set aside, and the rest are split" {
  tree = hierarchy.arrange(teams(launch: :set_aside), :split)
  expect tree.outcomes["launch"] is :set_aside(conflict) and conflict.stronger == "web"
  expect tree.outcomes["party"] is :split(_, conflict) and conflict.stronger == "web"
  expect pieces_of(tree, "party") == [["a"], ["d"]] and tree.unplaced.is_empty()
}

test "if every set chooses, the choice for the whole arrangement isn't used" {
  name = each("launch", "party")
  expect hierarchy.arrange(teams(:split, :split), :set_aside).outcomes[name] is :split([_, _], _)
  expect hierarchy.arrange(teams(:set_aside, :set_aside), :split).outcomes[name] is :set_aside(_)
}

test "choices don't change the list of all conflicts" {
  choice = each(OnConflict.all)
  conflicts = hierarchy.all_conflicts(teams(choice, choice))
  expect conflicts == hierarchy.all_conflicts(teams(none))
  expect conflicts.map(conflict => "{conflict.stronger} {conflict.weaker}")
    == ["web launch", "ops launch", "web party", "ops party"]
}

test "a set that fits is kept and an empty one is empty, whatever they chose" {
  sets = [set("all", "a b c", :set_aside), set("web", "a b", :split), set("nobody", "", :split)]
  tree = hierarchy.arrange(sets, each(OnConflict.all))
  expect tree.outcomes["all"] == :kept(0) and tree.outcomes["web"] == :kept(1)
  expect tree.groups[1].parent == 0 and tree.outcomes["nobody"] is :empty
}

fn nearly_fitting(web: OnConflict) -> List<NamedSet<Text>> {
  [set("eng", "a b c d"), set("web", "a b c x", web)]
}

test "mending comes before a set's choice" {
  tree = hierarchy.arrange(nearly_fitting(each(OnConflict.all)), each(OnConflict.all), 25)
  expect correction(tree, "web") == Correction<Text> { added: [], dropped: ["x"] }
}

test "a set that the allowance doesn't cover follows its choice" {
  split = hierarchy.arrange(nearly_fitting(:split), :set_aside, 24)
  expect pieces_of(split, "web") == [["a", "b", "c"], ["x"]]

  aside = hierarchy.arrange(nearly_fitting(:set_aside), :split, 24)
  expect aside.outcomes["web"] is :set_aside(_) and aside.unplaced == ["x"]
}

fn chain(mix: OnConflict) -> List<NamedSet<Text>> {
  [set("left", "a b c d"), set("mix", "a b e f", mix), set("late", "e g h")]
}

test "weaker sets give way to the pieces of a set that chose splitting" {
  tree = hierarchy.arrange(chain(:split), :set_aside)
  expect pieces_of(tree, "mix") == [["a", "b"], ["e", "f"]]
  expect tree.outcomes["late"] is :set_aside(conflict) and conflict.stronger == "mix"
  expect tree.unplaced == ["g", "h"]

  mended = hierarchy.arrange(chain(:split), :set_aside, 34)
  expect pieces_of(mended, "mix") == [["a", "b"], ["e", "f"]]
  expect correction(mended, "late") == Correction<Text> { added: [], dropped: ["e"] }
}

test "a set that chose to be set aside pushes out nothing" {
  tree = hierarchy.arrange(chain(:set_aside), :split)
  expect tree.outcomes["mix"] is :set_aside(_) and tree.unplaced == ["f"]
  expect tree.outcomes["late"] is :kept(group) and tree.roots.has(group)
}

test "a choice stays with its set when priorities reorder them" {
  var sets = teams(launch: :split)
  sets[3].priority = 1
  sets[1].priority = 2
  tree = hierarchy.arrange(sets)
  expect tree.outcomes["party"] is :set_aside(_)
  expect pieces_of(tree, "launch").sorted() == [["b"], ["c"]]
}

fn with_copy(launch: OnConflict?, copied: OnConflict?) -> List<NamedSet<Text>> {
  teams(launch) + [set("copy", "c b c", copied)]
}

test "a copy of a split set shares its pieces, whatever it chose" {
  tree = hierarchy.arrange(with_copy(:split, each(none, :set_aside, :split)), each(OnConflict.all))
  expect pieces_of(tree, "copy") == [["b"], ["c"]]
  expect tree.groups[2].piece_of == ["launch", "copy"]
}

test "a copy of a set that was set aside is set aside, even if that set made no choice" {
  tree = hierarchy.arrange(with_copy(each(none, :set_aside), :split))
  expect tree.outcomes[each("launch", "copy")] is :set_aside(_)
}

test "it's the strongest copy that decides, and not the earliest" {
  var sets = with_copy(:set_aside, :split)
  sets[2].priority = -1
  expect hierarchy.arrange(sets).outcomes[each("launch", "copy")] is :split([_, _], _)
}

test "a set that's nearly a copy follows its own choice" {
  sets = teams(launch: :set_aside) + [set("near", each("b c x", "b d"), :split)]
  expect hierarchy.arrange(sets).outcomes["near"] is :split(_, _)
}

const follows_lunch = "; it follows lunch, which has the same members"

test "a set that's overruled by its copy says so" {
  sets = [set("web", "a b"), set("ops", "c d"), set("lunch", "b c"), set("launch", "c b", :split)]
  tree = hierarchy.arrange(sets)
  reason = "launch crosses web: b is in both, c only in launch, and a only in web"
  expect tree.outline() == """
    web: a, b
    ops: c, d
    ! Set aside because lunch crosses web: b is in both, c only in lunch, and a only in web
    ! Set aside because {reason}{follows_lunch}

    """
  expect tree.outcomes["launch"] is :set_aside(conflict) and "{conflict}" == reason
}

fn which_follow_lunch(tree: Hierarchy<Text>, start: Str) -> List<Bool> {
  outline = tree.outline()
  outline.lines().filter(line => line.starts_with(start)).map(note => note.ends_with(follows_lunch))
}

test "only the copies that were overruled say so" {
  sets = [
    set("web", "a b"),
    set("ops", "c d"),
    set("lunch", "b c", :split),
    set("launch", "b c"),
    set("party", "b c", :set_aside),
    set("dinner", "b c", :split),
  ]
  expect which_follow_lunch(hierarchy.arrange(sets), "! Split in 2 ") == [false, true, true, false]
  expect which_follow_lunch(hierarchy.arrange(sets, :split), "! Split in 2 ")
    == [false, false, true, false]
  expect which_follow_lunch(hierarchy.arrange(sets, allowance: 50), "! Mended ") == [false; 4]
}

test "in an overruled set's note, the name of the set that it follows is quoted like any other" {
  sets = [set("web", "a b"), set("!go\n", "b c"), set("launch", "b c", :split)]
  expect hierarchy.arrange(sets).outline().contains(`; it follows "!go\u{a}", which has the same`)
}

test "a note names the strongest copy, though it's passed last" {
  sets = [
    set("web", "a b", priority: 5),
    set("early", "b c", :set_aside),
    set("middle", "c b", priority: 1),
    set("top", "b c c", :split, priority: 2),
  ]
  ending = "; it follows top, which has the same members"
  expect hierarchy.arrange(sets).outline() == """
    web: a
      part of top = part of middle = part of early: b
    part of top = part of middle = part of early: c
    ! Split in 2 because top crosses web: b is in both, c only in top, and a only in web
    ! Split in 2 because middle crosses web: b is in both, c only in middle, and a only in web{ending}
    ! Split in 2 because early crosses web: b is in both, c only in early, and a only in web{ending}

    """
}

test "empty sets follow nobody" {
  sets = [set("one", "", :split), set("two", "", :set_aside)]
  outline = "! one is empty\n! two is empty\n"
  expect hierarchy.arrange(sets).outline() == outline
  expect hierarchy.arrange(sets, :split, 100).outline() == outline
}

// Checks the rules in NOTES.md on generated sets.

import hierarchy { Conflict, Hierarchy, NamedSet, OnConflict, Outcome }
import ./model { Bits, Drawn, Fate, Percent, Priority, Run }

fn expect_real(conflict: Conflict<Int>, sets: [NamedSet<Int>]) {
  stronger = model.set_named(sets, conflict.stronger)
  weaker = model.set_named(sets, conflict.weaker)
  expect stronger.priority >= weaker.priority
  expect stronger.items.has(conflict.in_both) and weaker.items.has(conflict.in_both)
  expect stronger.items.has(conflict.only_in_stronger)
  expect not weaker.items.has(conflict.only_in_stronger)
  expect weaker.items.has(conflict.only_in_weaker)
  expect not stronger.items.has(conflict.only_in_weaker)
}

fn expect_conflicts(sets: [NamedSet<Int>]) {
  conflicts = hierarchy.all_conflicts(sets)
  expect conflicts.map(found => (found.stronger, found.weaker)) == model.crossing_pairs(sets)
  for conflict in conflicts { expect_real(conflict, sets) }
}

test "all_conflicts has exactly the pairs that cross" (drawn: List<Drawn>) {
  expect_conflicts(model.named(drawn))
}

fn fate_of(tree: Hierarchy<Int>, name: Str) -> Fate {
  match tree.outcomes[name] {
    :kept(group) => Fate { name, groups: [bits_of(tree, group)], rival: none }
    :mended(group, _, conflict) => Fate {
      name,
      groups: [bits_of(tree, group)],
      rival: conflict.stronger,
      is_mended: true,
    }
    :split(pieces, conflict) => {
      groups = pieces.map(piece => bits_of(tree, piece)).sorted()
      Fate { name, groups, rival: conflict.stronger }
    }
    :set_aside(conflict) => Fate { name, groups: [], rival: conflict.stronger }
    :empty => Fate { name, groups: [], rival: none }
  }
}

fn bits_of(tree: Hierarchy<Int>, group: Size) -> Bits { model.bits(tree.members(group)) }

fn expect_outcomes(
  tree: Hierarchy<Int>,
  sets: [NamedSet<Int>],
  on_conflict: OnConflict,
  allowance: Int,
) {
  fates = model.fates(sets, on_conflict, allowance)
  expect tree.outcomes.keys().map(name => fate_of(tree, name)) == fates
  for name, outcome in tree.outcomes {
    if outcome is :mended(_, _, conflict) | :split(_, conflict) | :set_aside(conflict) {
      expect conflict.weaker == name
      expect_real(conflict, sets)
    }

    if outcome is :mended(group, correction, _) {
      given = Set.of(model.set_named(sets, name).items).keys()
      members = tree.members(group)
      expect correction.dropped == given.filter(item => not members.has(item))
      expect correction.added.sorted() == members.filter(item => not given.has(item)).sorted()
    }
  }

  // The tree has each of those groups once, and no others.
  expected = Set.of(fates.flat_map(fate => fate.groups)).keys().sorted()
  expect List.filled_by(tree.groups.size, id => bits_of(tree, id)).sorted() == expected

  // The groups of stronger sets come first.
  makers = List.filled_by(
    tree.groups.size,
    id => fates.find_where(fate => fate.groups.has(bits_of(tree, id))) else panic("an extra group"),
  )
  expect makers.is_sorted()

  for id, group in tree.groups {
    owners = fates.filter(fate => fate.groups.has(bits_of(tree, id)))
    expect group.names == owners.filter(fate => fate.rival is none).map(fate => fate.name)
    expect group.piece_of
      == owners.filter(fate => fate.rival is not none and not fate.is_mended).map(fate => fate.name)
    expect group.mended == owners.filter(fate => fate.is_mended).map(fate => fate.name)
  }
}

fn expect_shape(tree: Hierarchy<Int>, sets: [NamedSet<Int>], item_count: Int) {
  ids = List<Size>.filled_by(tree.groups.size, id => id)
  members = ids.map(id => bits_of(tree, id))
  expect tree.roots == ids.filter(id => tree.groups[id].parent is none)
  for id, group in tree.groups {
    containers = ids.filter(other => other != id and model.is_subset(members[id], members[other]))
    expect group.parent == containers.min_by(other => tree.groups[other].size)
    expect group.children == ids.filter(other => tree.groups[other].parent == id)
    expect group.size == tree.members(id).size and group.size == Set.of(tree.members(id)).size
  }

  for item in 0..item_count {
    holders = ids.filter(id => model.is_subset(1 << item, members[id]))
    deepest = holders.min_by(id => tree.groups[id].size)
    expect tree.group_of(item) == deepest
    for id, group in tree.groups { expect group.items.has(item) == (deepest == id) }

    is_unplaced = deepest is none and sets.any(set => set.items.has(item))
    expect tree.unplaced.count(other => other == item) == Int(is_unplaced)
  }
}

// A group's line, and then those of its children.
fn lines_of(tree: Hierarchy<Int>, id: Size, indent: Str) -> List<Text> {
  group = tree.groups[id]
  labels = group.names
    + group.piece_of.map(name => "part of {name}")
    + group.mended.map(name => "mended {name}")
  items = if group.items.is_empty() {
    ""
  } else {
    ": {group.items.map(item => "{item}").join(", ")}"
  }

  var lines: List<Text> = ["{indent}{labels.join(" = ")}{items}"]
  for child in group.children { lines.append(lines_of(tree, child, "{indent}  ")) }
  lines
}

fn expect_outline(tree: Hierarchy<Int>, sets: [NamedSet<Int>], on_conflict: OnConflict) {
  outline = tree.outline()
  lines = outline.lines().map(line => "{line}")
  expect lines[..tree.groups.size] == tree.roots.flat_map(root => lines_of(tree, root, ""))

  // There's a note for each set that wasn't kept whole, and one for any items that were left out.
  notes = lines[tree.groups.size..]
  others = tree.outcomes.keys().filter(name => tree.outcomes[name] is not :kept(_))
  expect notes.size == others.size + Int(not tree.unplaced.is_empty())
  for at, name in others {
    expect notes[at].contains(" {name} crosses ") or notes[at] == "! {name} is empty"

    // A note ends with its conflict, unless the set didn't get its way.
    if tree.outcomes[name] is :mended(_, _, conflict) | :split(_, conflict) | :set_aside(conflict) {
      ending = model.overruler(sets, fate_of(tree, name), on_conflict)
        .map(first => "; it follows {first}, which has the same members")
      expect notes[at].ends_with(" because {conflict}{ending else ""}")
    }
  }
}

fn expect_rules(
  sets: [NamedSet<Int>],
  on_conflict: OnConflict,
  item_count: Int = model.small_item_count,
  allowance: Int = 0,
) {
  tree = hierarchy.arrange(sets, on_conflict, allowance)
  expect_outcomes(tree, sets, on_conflict, allowance)
  expect_shape(tree, sets, item_count)
  expect_outline(tree, sets, on_conflict)
}

test "generated sets are arranged as the model says" (drawn: List<Drawn>, on_conflict: OnConflict) {
  expect_rules(model.named(drawn), on_conflict)
}

test "generated sets of up to 48 items are arranged, and conflict, as the model says" (
  runs: List<Run>,
  on_conflict: OnConflict,
) {
  sets = model.named_runs(runs)
  expect_rules(sets, on_conflict, model.wide_item_count)
  expect_conflicts(sets)
}

test "generated sets are mended as the model says" (
  drawn: List<Drawn>,
  on_conflict: OnConflict,
  percent: Percent,
  any_number: Int,
) {
  for allowance in [percent, any_number] {
    expect_rules(model.named(drawn), on_conflict, allowance: allowance)
  }
}

test "generated sets of up to 48 items are mended as the model says" (
  runs: List<Run>,
  on_conflict: OnConflict,
  allowance: Percent,
) {
  expect_rules(model.named_runs(runs), on_conflict, model.wide_item_count, allowance)
}

test "every list of three sets drawn from four items is arranged as the model says" {
  allowance = each(0, 34, 50)
  subsets = List.filled_by(16, bits => Drawn {
    items: List<model.Item>.filled_by(4, item => item).filter(item => (bits >> item) & 1 == 1),
    priority: 0,
  })

  for a in subsets {
    for b in subsets {
      for c in subsets {
        for on_conflict in OnConflict.all {
          expect_rules(model.named([a, b, c]), on_conflict, allowance: allowance)
        }

        expect_conflicts(model.named([a, b, c]))
      }
    }
  }
}

test "sets that make their own choices are arranged as the model says" (
  drawn: List<Drawn>,
  runs: List<Run>,
  choices: List<OnConflict?>,
  on_conflict: OnConflict,
  percent: Percent,
) {
  small = model.choosing(model.named(drawn), choices)
  wide = model.choosing(model.named_runs(runs), choices)
  expect_conflicts(small)
  for allowance in [0, percent] {
    expect_rules(small, on_conflict, allowance: allowance)
    expect_rules(wide, on_conflict, model.wide_item_count, allowance)
  }
}

test "taking out lower-priority sets changes nothing for the rest" (
  drawn: List<Drawn>,
  choices: List<OnConflict?>,
  lowest: Priority,
  on_conflict: OnConflict,
  percent: Percent,
) {
  sets = model.choosing(model.named(drawn), each([], choices))
  stronger = sets.filter(set => set.priority >= lowest)
  for allowance in [0, percent] {
    with_all = hierarchy.arrange(sets, on_conflict, allowance)
    alone = hierarchy.arrange(stronger, on_conflict, allowance)
    for set in stronger {
      expect with_all.outcomes[set.name] == alone.outcomes[set.name]
      expect fate_of(with_all, set.name) == fate_of(alone, set.name)
    }
  }
}

test "a set's choice has no effect on stronger sets, or on whether it's kept or mended" (
  drawn: List<Drawn>,
  choices: List<OnConflict?>,
  changed: Size,
  on_conflict: OnConflict,
  percent: Percent,
) {
  sets = model.choosing(model.named(drawn), choices)
  if sets.is_empty() { return }

  var others = copy sets
  edit set = others[changed % sets.size]
  set.on_conflict = each(none, :set_aside, :split)
  changed_name = copy set.name
  for allowance in [0, percent] {
    before = hierarchy.arrange(sets, on_conflict, allowance)
    after = hierarchy.arrange(others, on_conflict, allowance)
    for name, outcome in before.outcomes {
      if name == changed_name and outcome is :split(_, _) | :set_aside(_) {
        expect after.outcomes[name] is :split(_, _) | :set_aside(_)
      } else {
        expect after.outcomes[name] == outcome and fate_of(after, name) == fate_of(before, name)
      }

      if name == changed_name { break }
    }
  }
}

test "if every set makes the same choice, that's like passing it for the whole arrangement" (
  drawn: List<Drawn>,
  choice: OnConflict,
  on_conflict: OnConflict,
  percent: Percent,
) {
  sets = model.named(drawn)
  for allowance in [0, percent] {
    chosen = hierarchy.arrange(model.choosing(sets, [choice]), on_conflict, allowance)
    passed = hierarchy.arrange(sets, choice, allowance)
    expect chosen.groups == passed.groups and chosen.roots == passed.roots
    expect chosen.outcomes == passed.outcomes and chosen.unplaced == passed.unplaced
    expect chosen.outline() == passed.outline()
  }
}

// Adds a copy of each set, with its items reversed, after all the others.
fn expect_copies_alike(
  sets: [NamedSet<Int>],
  choices: [OnConflict?],
  on_conflict: OnConflict,
  allowance: Int,
) {
  copies = sets.map(set => NamedSet<Int> {
    name: "copy of {set.name}",
    items: set.items.reversed(),
    priority: -2,
  })

  all = model.choosing(sets + copies, choices)
  tree = hierarchy.arrange(all, on_conflict, allowance)
  expect_outline(tree, all, on_conflict)
  for set in sets {
    expect Fate { ..fate_of(tree, "copy of {set.name}"), name: set.name } == fate_of(tree, set.name)
  }
}

test "sets with the same members fare alike, whatever they chose" (
  drawn: List<Drawn>,
  runs: List<Run>,
  choices: List<OnConflict?>,
  on_conflict: OnConflict,
  allowance: Percent,
) {
  for sets in [model.named(drawn), model.named_runs(runs)] {
    expect_copies_alike(sets, [], on_conflict, allowance)
    expect_copies_alike(sets, choices, on_conflict, allowance)
  }
}

fn expect_corrections_hold(sets: [NamedSet<Int>], on_conflict: OnConflict, allowance: Int) {
  before = hierarchy.arrange(sets, on_conflict, allowance)
  var corrected = copy sets
  for edit set in corrected {
    if before.outcomes[set.name] is :mended(_, correction, _) {
      set.items = correction.added + set.items.filter(item => not correction.dropped.has(item))
    }
  }

  after = hierarchy.arrange(corrected, on_conflict, allowance)
  expect after.groups.size == before.groups.size
  for set in sets {
    fate = fate_of(before, set.name)
    expect fate_of(after, set.name).groups == fate.groups
    expect (after.outcomes[set.name] is :kept(_))
      == (before.outcomes[set.name] is :kept(_) | :mended(_, _, _))
  }
}

test "after the reported corrections, the groups are the same and the corrected sets are kept" (
  drawn: List<Drawn>,
  runs: List<Run>,
  choices: List<OnConflict?>,
  on_conflict: OnConflict,
  allowance: Percent,
) {
  for sets in [model.named(drawn), model.named_runs(runs)] {
    expect_corrections_hold(sets, on_conflict, allowance)
    expect_corrections_hold(model.choosing(sets, choices), on_conflict, allowance)
  }
}

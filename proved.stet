// This file is only here for its proofs. A generic function is proved for the types that it's
// called with, so this calls the package with each kind of item that README.md names.

import ./hierarchy { Hierarchy, NamedSet, OnConflict }

pub data Record { id: Int, label: Text }

pub fn use_ints(sets: [NamedSet<Int>], on_conflict: OnConflict, allowance: Int) {
  use_all(sets, on_conflict, allowance)
}

pub fn use_texts(sets: [NamedSet<Text>], on_conflict: OnConflict, allowance: Int) {
  use_all(sets, on_conflict, allowance)
}

pub fn use_records(sets: [NamedSet<Record>], on_conflict: OnConflict, allowance: Int) {
  use_all(sets, on_conflict, allowance)
}

fn use_all<Item: Key + Copy + Owned>(
  sets: [NamedSet<Item>],
  on_conflict: OnConflict,
  allowance: Int,
) {
  claim never panics

  _ = hierarchy.all_conflicts(sets)
  tree = hierarchy.arrange(sets, on_conflict, allowance)
  proof use_laws(tree, sets, on_conflict)  // This has the laws proved for each kind of item too.
  for group in 0..tree.groups.size { _ = tree.members(group) }
  for set in sets {
    for item in set.items { _ = tree.group_of(item) }
  }
}

// Any call of a law has it proved for all arguments, so these are just the simplest that it takes.
// The laws that aren't named here are called by those that are.
proof fn use_laws<Item: Key + Copy + Owned>(
  tree: Hierarchy<Item>,
  sets: [NamedSet<Item>],
  on_conflict: OnConflict,
) {
  require tree.accounts_for(sets, on_conflict)

  if tree.groups.size > 0 and sets.first() is some(set) and set.items.first() is some(item) {
    tree.items_are_deepest(item, 0)
    tree.parents_are_smallest(0, 0)
    tree.groups_differ(0, 0)
  }

  if sets is [set] and set.items.is_empty() and tree.mends(sets, 0) {
    tree.pieces_are_fewest(sets, on_conflict, 0, [])
    tree.weaker_sets_change_nothing(sets, [0], tree, sets, [0], on_conflict, 0)
    tree.a_choice_changes_no_fit(sets, [0], tree, sets, on_conflict, 0, 0)
    tree.choices_are_honored(sets, on_conflict, 0)
    tree.copies_give_way_alike(sets, on_conflict, 0, 0)
  }

  if sets.is_empty() {
    tree.one_choice_for_all(sets, [], tree, sets, on_conflict, on_conflict, 0)
  }
}

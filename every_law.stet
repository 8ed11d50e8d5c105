// Reaches every law, so that proved.stet can have them proved for each kind of item.
//
// test/callers/relying.sh also pastes this whole file, less its import, into a user's program that
// declares its own Item. So use only the package's public names here, and call nothing Item.
// That only shows that a user can call the laws. A release doesn't prove them, since `use_laws`
// has no claim that rests on them.

import ./hierarchy { Hierarchy, NamedSet, OnConflict }

// Any call of a law has it proved for all arguments, so these are just the simplest that it takes.
// The laws that aren't named here are called by those that are.
pub proof fn use_laws<T: Key + Copy + Owned>(
  tree: Hierarchy<T>,
  sets: [NamedSet<T>],
  on_conflict: OnConflict,
) {
  require tree.accounts_for(sets, on_conflict)

  if tree.groups.size > 0 and sets.first() is some(set) and set.items.first() is some(item) {
    tree.items_are_deepest(item, 0)
    tree.parents_are_smallest(0, 0)
    tree.groups_differ(0, 0)
  }

  if sets is [set] and set.items.is_empty() and tree.mends(sets, 0) {
    tree.pieces_are_fewest(sets, on_conflict, 0, [])
    tree.weaker_sets_change_nothing(sets, [0], tree, sets, [0], on_conflict, 0)
    tree.a_choice_changes_no_fit(sets, [0], tree, sets, on_conflict, 0, 0)
    tree.choices_are_honored(sets, on_conflict, 0)
    tree.copies_give_way_alike(sets, on_conflict, 0, 0)
  }

  if sets.is_empty() {
    tree.one_choice_for_all(sets, [], tree, sets, on_conflict, on_conflict, 0)
  }
}

// This file is only here for its proofs. A generic function is proved for the types that it's
// called with, so this calls the package with each kind of item that README.md names.

import ./every_law { use_laws }
import ./hierarchy { NamedSet, OnConflict }

pub data Record { id: Int, label: Text }

pub fn use_ints(sets: [NamedSet<Int>], on_conflict: OnConflict, allowance: Int) {
  use_all(sets, on_conflict, allowance)
}

pub fn use_texts(sets: [NamedSet<Text>], on_conflict: OnConflict, allowance: Int) {
  use_all(sets, on_conflict, allowance)
}

pub fn use_records(sets: [NamedSet<Record>], on_conflict: OnConflict, allowance: Int) {
  use_all(sets, on_conflict, allowance)
}

fn use_all<Item: Key + Copy + Owned>(
  sets: [NamedSet<Item>],
  on_conflict: OnConflict,
  allowance: Int,
) {
  claim never panics

  _ = hierarchy.all_conflicts(sets)
  tree = hierarchy.arrange(sets, on_conflict, allowance)
  proof use_laws(tree, sets, on_conflict)  // This has the laws proved for each kind of item too.
  for group in 0..tree.groups.size { _ = tree.members(group) }
  for set in sets {
    for item in set.items { _ = tree.group_of(item) }
  }
}

// Checks the rules in NOTES.md on generated sets.

import hierarchy { Conflict, NamedSet }
import ./model { Drawn }

fn expect_real(conflict: Conflict<Int>, sets: [NamedSet<Int>]) {
  stronger = model.set_named(sets, conflict.stronger)
  weaker = model.set_named(sets, conflict.weaker)
  expect stronger.priority >= weaker.priority
  expect stronger.items.has(conflict.in_both) and weaker.items.has(conflict.in_both)
  expect stronger.items.has(conflict.only_in_stronger)
  expect not weaker.items.has(conflict.only_in_stronger)
  expect weaker.items.has(conflict.only_in_weaker)
  expect not stronger.items.has(conflict.only_in_weaker)
}

test "all_conflicts has exactly the pairs that cross" (drawn: List<Drawn>) {
  sets = model.named(drawn)
  conflicts = hierarchy.all_conflicts(sets)
  expect conflicts.map(found => (found.stronger, found.weaker)) == model.crossing_pairs(sets)
  for conflict in conflicts { expect_real(conflict, sets) }
}

#!/bin/sh
# Releases a program that claims all that README.md says about ending and not panicking. Run it
# from the package's folder.

. test/callers/expect_release.sh

# The arguments are a name, the declaration of Item, and an item.
expect_safe_release() {
  expect_release "$1" "1 1" <<END
import local/hierarchy { Hierarchy, NamedSet, OnConflict }

$2

fn count_all(sets: [NamedSet<Item>], on_conflict: OnConflict, allowance: Int) -> Int {
  claim terminates
  claim never panics

  hierarchy.arrange(sets, on_conflict, allowance).groups.size + hierarchy.all_conflicts(sets).size
}

fn team_of(tree: Hierarchy<Item>, item: Item) -> List<Item> {
  claim never panics

  if tree.group_of(item) is some(group) { tree.members(group) } else { [] }
}

fn main() {
  item: Item = $3
  sets: List<NamedSet<Item>> = [NamedSet { name: "web", items: [item] }]
  Console.print("{count_all(sets, :split, 10)} {team_of(hierarchy.arrange(sets), item).size}")
}
END
}

expect_safe_release int 'type Item = Int' 1
expect_safe_release text 'type Item = Text' '"ann"'
expect_safe_release record 'data Item { name: Text, id: Int, tags: List<Text>, desk: Int? }' \
  'Item { name: "ann", id: 1, tags: [], desk: none }'

[ "$failures" = 0 ]

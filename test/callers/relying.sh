# A program that relies on what README.md calls proved, for any type of item.

. test/callers/expect_release.sh

# The arguments are a name, the declaration of Item, and an item. The program gets its own copy of
# every_law.stet, so that it calls the laws for that Item.
expect_relying_release() {
  expect_release "$1" "1 0" <<END
import local/hierarchy { Conflict, Hierarchy, NamedSet, OnConflict }

$2

fn arranged(sets: [NamedSet<Item>], on_conflict: OnConflict, allowance: Int) -> Hierarchy<Item> {
  claim succeeds == hierarchy.has_unique_names(sets)
  claim if succeeds { result.accounts_for(sets, on_conflict) and result.mends(sets, allowance) }
  claim if succeeds and allowance <= 0 { result.arranges(sets, on_conflict) }
  claim if succeeds { result.lists_strongest_first(sets) }
  claim if succeeds {
    every item: Item { result.unplaced.count_of(item) == Int(result.is_left_out(item, sets)) }
  }

  claim if succeeds {
    every item: Item {
      result.unplaced.has(item)
        == (result.group_of(item) is none and any set in sets { set.items.has(item) })
    }
  }

  claim if succeeds {
    every group in result.groups { group.names.size + group.piece_of.size + group.mended.size > 0 }
  }

  claim if succeeds {
    every position in 0..sets.size { result.names_overruler(sets, position, on_conflict) }
  }

  tree = hierarchy.arrange(sets, on_conflict, allowance)
  proof use_laws(tree, sets, on_conflict)
  tree
}

fn conflicts(sets: [NamedSet<Item>]) -> List<Conflict<Item>> {
  claim if succeeds { hierarchy.are_all_conflicts(result, sets) }

  hierarchy.all_conflicts(sets)
}

fn team_of(tree: Hierarchy<Item>, item: Item) -> List<Item> {
  claim if tree.group_of(item) is some(_) { result.has(item) }

  if tree.group_of(item) is some(group) { tree.members(group) } else { [] }
}

$(grep -v '^import ' every_law.stet)

fn main() {
  item: Item = $3
  sets: List<NamedSet<Item>> = [NamedSet { name: "web", items: [item] }]
  Console.print("{team_of(arranged(sets, :split, 10), item).size} {conflicts(sets).size}")
}
END
}

#!/bin/sh
# Releases some small programs that use the package. Run it from the package's folder.

. test/callers/expect_release.sh

expect_release person 1 <<'END'
import local/hierarchy { NamedSet }

data Person { id: Int, name: Text, email: Text? }

fn main() {
  ann = Person { id: 1, name: "a", email: none }
  lists: List<NamedSet<Person>> = [NamedSet { name: "web", items: [ann] }]
  Console.print("{hierarchy.arrange(lists).groups.size}")
}
END

expect_release person_with_desk 1 <<'END'
import local/hierarchy { NamedSet }

data Person { name: Text, id: Int, tags: List<Text>, desk: Int? }

fn main() {
  ann = Person { name: "ann", id: 1, tags: ["new"], desk: 7 }
  lists: List<NamedSet<Person>> = [NamedSet { name: "web", items: [ann] }]
  Console.print("{hierarchy.arrange(lists).groups.size}")
}
END

expect_release only_conflicts "q is in both, p only in left, and r only in right" <<'END'
import local/hierarchy { NamedSet }

data Six { a: Int, b: Int, c: Int, d: Int, e: Int, f: Int }

const letters: List<Text> = ["p", "q", "r"]

fn six(f: Int) -> Six { Six { a: 1, b: 2, c: 3, d: 4, e: 5, f } }

fn main() {
  sets: List<NamedSet<Six>> = [
    NamedSet { name: "left", items: [six(0), six(1)] },
    NamedSet { name: "right", items: [six(1), six(2)] },
  ]

  for found in hierarchy.all_conflicts(sets) {
    Console.print(
      "{letters[found.in_both.f]} is in both, "
        + "{letters[found.only_in_stronger.f]} only in {found.stronger}, "
        + "and {letters[found.only_in_weaker.f]} only in {found.weaker}"
    )
  }
}
END

expect_release members_of ann <<'END'
import local/hierarchy { NamedSet }

fn members_of(sets: [NamedSet<Text>], at: Size) -> List<Text> {
  require at < sets.size
  claim if succeeds {
    every item in result { sets[at].items.has(item) }
  }

  tree = hierarchy.arrange(sets)
  if tree.outcomes.get(sets[at].name) is some(:kept(group)) { tree.members(group) } else { [] }
}

fn main() {
  sets: List<NamedSet<Text>> = [NamedSet { name: "web", items: ["ann"] }]
  Console.print(members_of(sets, 0).join(", "))
}
END

# The arguments are a name, the declaration of Item, and an item.
expect_splitting_release() {
  expect_release "$1" 1 <<END
import local/hierarchy { Hierarchy, NamedSet }

$2

fn split(sets: [NamedSet<Item>]) -> Hierarchy<Item> {
  claim if succeeds {
    result.arranges(sets, :split) and every group in result.groups { group.mended.is_empty() }
  }

  hierarchy.arrange(sets, :split)
}

fn main() {
  sets: List<NamedSet<Item>> = [NamedSet { name: "web", items: [$3] }]
  Console.print("{split(sets).groups.size}")
}
END
}

expect_splitting_release split_texts 'type Item = Text' '"ann"'
expect_splitting_release split_records 'data Item { id: Int, label: Text }' \
  'Item { id: 1, label: "ann" }'

expect_release never_panics 1 <<'END'
import local/hierarchy { NamedSet }

fn group_count(sets: [NamedSet<Text>]) -> Int {
  claim never panics

  hierarchy.arrange(sets).groups.size
}

fn main() {
  sets: List<NamedSet<Text>> = [NamedSet { name: "web", items: ["ann"] }]
  Console.print("{group_count(sets)}")
}
END

[ "$failures" = 0 ]

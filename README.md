# hierarchy
Tags, mailing lists and saved selections often hide a hierarchy that nobody wrote down. This Stet package finds it. Give it named sets of any items, and it nests each set under the smallest one that contains it, merges identical sets, and places each item at its deepest group.

Two sets *cross* if they share an item and each has one that the other lacks. No tree can hold both, so the weaker is set aside or split into pieces that fit, and you get three items that show why.

## Using it
Add it to your project with `stet add PATH_TO_THIS_FOLDER local/hierarchy`.

```stet
import local/hierarchy { NamedSet }

fn main() {
  lists: List<NamedSet<Text>> = [
    NamedSet { name: "everyone", items: ["ann", "bo", "cy", "di"], priority: 1 },
    NamedSet { name: "web", items: ["ann", "bo"], priority: 1 },
    NamedSet { name: "frontend", items: ["bo", "ann"] },
    NamedSet { name: "launch", items: ["bo", "cy"] },
  ]

  tree = hierarchy.arrange(lists, :split)
  Console.print(tree.outline())

  match tree.outcomes["launch"] {
    :kept(group) => Console.print("launch has {tree.members(group).join(", ")}")
    :split(pieces, conflict) => Console.print("{conflict.stronger} cut launch in {pieces.size}")
    :set_aside(conflict) => Console.print("launch gave way to {conflict.stronger}")
    :empty => Console.print("launch has no members")
  }
}
```
```text
everyone: di
  web = frontend: ann
    part of launch: bo
  part of launch: cy
! Split in 2 because launch crosses web: bo is in both, cy only in launch, and ann only in web

web cut launch in 2
```
demo/main.stet is a longer example. An item can be anything that can be a Map's key, such as a text, a number or a record. A higher `priority` is stronger, and it's 0 if you leave it out. In a tie, the earlier set is stronger.

| Call or field | What it gives |
|-|-|
| `arrange(sets)` | A `Hierarchy`. A set that crosses a stronger one in the tree is set aside. |
| `arrange(sets, :split)` | The same, but such a set is cut into the fewest pieces that fit. |
| `all_conflicts(sets)` | A `Conflict` for every pair of sets that cross, whether or not either is kept. |
| `tree.outcomes[name]` | What became of a set. Its conflict is with the strongest set that was in its way. |
| `tree.roots`, `tree.groups[id]` | The tree. A `Group` has `names`, `piece_of`, `parent`, `children`, its own `items`, and a `size` that counts all that's beneath it. |
| `tree.members(id)` | All the items beneath a group. |
| `tree.group_of(item)` | The item's deepest group, or none. |
| `tree.unplaced` | The items that are only in sets that were set aside. |
| `tree.outline()` | The tree as text, for a person to read. |

A `Conflict` has the names `stronger` and `weaker`, and the items `in_both`, `only_in_stronger` and `only_in_weaker`. `arrange` and `all_conflicts` fail with `DuplicateName` if two sets have the same name.

## Speed
Placing a set takes time in proportion to its size. If it crosses others, each of its pieces also costs up to the tree's depth. A million memberships take about a second, and 300,000 small sets need some 350 MB.

When few pairs cross, `all_conflicts` takes about as long as `arrange`, however many sets are nested or identical. It slows down as more do. At worst, the cost of each membership grows with the square root of the number of conflicts, and finding a conflict's three items can take a pass over all that the two sets share. When most sets cross each other, the answer itself grows with the square of their number.

## What's proved
- The items beneath a kept set's group are exactly its members. So are those beneath a split set's pieces, each in one piece.
- A set is only split or set aside, whichever you asked for, if it crosses a stronger set that's in the tree, whole or in pieces. So a lower-priority set is never the reason, and a set with members that crosses no stronger one is kept.
- Every conflict names one item in both sets and one that's in each alone, by the sets as you gave them.
- `all_conflicts` has each pair that crosses once, and no other.
- A group's parent is the smallest group that contains it, an item is listed at the deepest group that has it, and no two groups have the same members. `roots`, `children`, `group_of` and the items that `members` returns agree with that.
- `arrange` and `all_conflicts` always end, and only fail for a repeated name. Given enough memory they don't panic, and nor do `group_of` and `members`. Passing `members` an id that isn't one of the tree's does panic.

The claims are on `arrange`, `all_conflicts` and `members`, and in laws.stet. rules.stet defines their terms. The work on sets is proved for any items, since it's done on their numbers. Numbering them and turning them back is proved for Int, Text and a record, and the laws on the tree's shape for Int.

## What's only tested
These are compared with a brute-force model, on generated sets and on every choice of three sets drawn from four items:
- A split has the fewest pieces, and a set that crosses nothing in the tree is kept even if it crosses a split set.
- An outcome's conflict is with the strongest set in the way.
- The tree has no extra groups, nothing is listed twice, `names`, `piece_of` and `unplaced` are right, and stronger sets are listed first.

Generated sets also check that taking out lower-priority sets changes no other set's outcome. The outline is checked on examples, and test/large.stet runs about a million memberships in each of nine awkward shapes.

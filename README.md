# hierarchy
Tags, mailing lists and saved selections often hide a hierarchy that nobody wrote down. This Stet package finds it. Give it named sets of any items, and it nests each set under the smallest one that contains it, merges identical sets, and places each item at its deepest group.

Two sets *cross* if they share an item and each has one that the other lacks. No tree can hold both, so the weaker is set aside or split into pieces that fit, and you get three items that show why. If it nearly fits, it can be mended instead, and you're told which memberships to correct.

## Using it
Add it to your project with `stet add PATH_TO_THIS_FOLDER local/hierarchy`. Then put this in src/main.stet, and `stet run` prints the text below it.

```stet
import local/hierarchy { NamedSet }

fn main() {
  lists: List<NamedSet<Text>> = [
    NamedSet { name: "everyone", items: ["ann", "bo", "cy", "di"], priority: 1 },
    NamedSet { name: "web", items: ["ann", "bo"], priority: 1 },
    NamedSet { name: "frontend", items: ["bo", "ann"] },
    NamedSet { name: "launch", items: ["bo", "cy"] },
  ]

  tree = hierarchy.arrange(lists, :split)
  Console.print(tree.outline())

  match tree.outcomes["launch"] {
    :kept(group) => Console.print("launch has {tree.members(group).join(", ")}")
    :mended(_, correction, _) => Console.print("launch dropped {correction.dropped.join(", ")}")
    :split(pieces, conflict) => Console.print("{conflict.stronger} cut launch in {pieces.size}")
    :set_aside(conflict) => Console.print("launch gave way to {conflict.stronger}")
    :empty => Console.print("launch has no members")
  }
}
```
```text
everyone: di
  web = frontend: ann
    part of launch: bo
  part of launch: cy
! Split in 2 because launch crosses web: bo is in both, cy only in launch, and ann only in web

web cut launch in 2
```
Each line of the tree is a group, followed by the items that are directly in it. web and frontend have the same members, so they share a group. launch crosses web, so it's cut in two, and the note that begins with `!` says why. There's a longer example in demo/main.stet.

An item can be anything that can be a Map's key, such as a text, a number or a record. A higher `priority` is stronger, and it's 0 if you leave it out. In a tie, the earlier set is stronger.

| Call or field | What it gives |
|-|-|
| `arrange(sets)` | A `Hierarchy`. A set that crosses a stronger one in the tree is set aside. |
| `arrange(sets, :split)` | The same, but such a set is cut into the fewest pieces that fit. |
| `arrange(sets, allowance: 10)`, `arrange(sets, :split, 10)` | The same, but such a set is mended if that takes changes to at most 10% of its size. |
| `NamedSet { name, items, on_conflict: :split }` | A set with its own choice, `:split` or `:set_aside`, which is used in place of the one that you pass to `arrange`. |
| `all_conflicts(sets)` | A `Conflict` for every pair of sets that cross, whether or not either is kept. |
| `tree.outcomes[name]` | What became of a set. Its conflict is with the strongest set that was in its way. |
| `tree.roots`, `tree.groups[id]` | The tree. A `Group` has `names`, `piece_of`, `mended`, `parent`, `children`, its own `items`, and a `size` that counts all that's beneath it. |
| `tree.members(id)` | All the items beneath a group. |
| `tree.group_of(item)` | The item's deepest group, or none. |
| `tree.unplaced` | The items that are in no group, since each set that had them was set aside or dropped them. |
| `tree.outline()` | The tree as text, for a person to read. |

A `Conflict` has the names `stronger` and `weaker`, and the items `in_both`, `only_in_stronger` and `only_in_weaker`. `arrange` and `all_conflicts` fail with `DuplicateName` if two sets have the same name.

`members` panics if you pass it an id that's past the end of the tree's groups. It can't tell if an id came from another tree. Under `must only panic explicitly`, test `id < tree.groups.size` before you call it.

## Letting a set choose
To split some sets and set others aside, give a set its own `on_conflict`. One that has none follows the choice that you pass to `arrange`.

```stet
import local/hierarchy { NamedSet }

fn main() {
  lists: List<NamedSet<Text>> = [
    NamedSet { name: "web", items: ["ann", "bo"] },
    NamedSet { name: "ops", items: ["cy", "di"] },
    NamedSet { name: "launch", items: ["bo", "cy"], on_conflict: :split },
    NamedSet { name: "party", items: ["ann", "di"] },
  ]

  Console.print(hierarchy.arrange(lists).outline())
}
```
```text
web: ann
  part of launch: bo
ops: di
  part of launch: cy
! Split in 2 because launch crosses web: bo is in both, cy only in launch, and ann only in web
! Set aside because party crosses web: ann is in both, di only in party, and bo only in web
```
A choice is only used when the set has to give way and isn't mended. It doesn't make the set stronger or weaker, and weaker sets give way to its pieces as they do to any piece.

Sets with the same members always fare alike, so the strongest of them decides for them all, even if it makes no choice. To have such sets split, put the choice on the strongest, or on them all. If a set is split or set aside against its own choice, or against the arrangement's where it made none, its note in the outline names the set that decided:

```text
! Set aside because launch crosses web: b is in both, c only in launch, and a only in web; it follows lunch, which has the same members
```

## Mending stale sets
One wrong entry can make a set cross another. Pass an `allowance`, which is a whole-number percentage, to have such sets mended:

```stet
import local/hierarchy { NamedSet }

fn main() {
  lists: List<NamedSet<Text>> = [
    NamedSet { name: "eng", items: ["ann", "bo", "cy", "di"] },
    NamedSet { name: "web", items: ["ann", "bo", "cy", "zed"] },
  ]

  tree = hierarchy.arrange(lists, allowance: 25)
  Console.print(tree.outline())

  for name, outcome in tree.outcomes {
    if outcome is :mended(_, correction, _) {
      for item in correction.added { Console.print("Add {item} to {name}") }
      for item in correction.dropped { Console.print("Take {item} out of {name}") }
    }
  }
}
```
```text
eng: di
  mended web: ann, bo, cy
! Mended (dropped zed) because web crosses eng: ann is in both, zed only in web, and di only in eng
! In no group: zed

Take zed out of web
```
A set's *mend* is the fewest changes, each adding or dropping one item, after which it crosses no stronger set's group or piece. Of equally small mends, it's the one with the fewest additions. If some still tie, it's the one that keeps the earliest of the set's items on which they differ, reading all the sets strongest first, each in its given order.

The set is mended if its changes times 100 are at most the allowance times its number of distinct items. Otherwise it's set aside or split, unaltered. An allowance of 0 or less mends nothing, and it's 0 if you leave it out. One of 100 or more mends every set that has to give way.

The outcome is `:mended(group, correction, conflict)`. The `Correction` has the items `added`, and those `dropped` in the set's own order. The conflict is about the sets as you passed them. A mended group is as strong as its set, so weaker sets give way to it.

**Have a person look over the drops before you make them.** Stronger sets are taken to be right, so it's always the weaker that gets corrected to match. If a stronger list lacks a true member, that member can be dropped from each list below it. Give the lists that you trust a higher priority.

## Quotes in the outline
In the outline and in a conflict's text, these are put in double quotes, and any double quote inside is doubled:
- A name that's empty, begins with a space, `!`, `"`, `part of ` or `mended `, or contains `: ` or ` = `.
- An item whose text is empty, begins with `"`, or has a comma with no `(`, `[` or `{` anywhere before it.

```text
all: "Doe, Jo"
"  web": Doe, Jo
"part of x": q, """Jo"""
```
All others are left unquoted, including records and pairs. A control character is shown as an escape either way, and the fields always hold what you gave.

This can't rule out every misreading. The item `Jo (ops), Al` still looks like two, and a name can hold the words of a note, such as `crosses`. So have a program read the fields, and not the text.

## What's proved
The package makes three promises, and each is proved:

1. **The items beneath each accepted group are exactly its members.** For a kept set, those are its own items. A split set's pieces have exactly its items, each in one piece. A mended set's group has its items, plus those reported added, less those reported dropped.
2. **A set is never split or set aside because of a lower-priority one.** Adding, removing or changing weaker sets, or their choices, has no effect on whether a set is kept, mended, split or set aside, which set it gives way to, which items it adds and drops, or which items are in each of its pieces.
3. **Every conflict names one item in both sets and one that's in each alone.** That goes by the sets as you gave them.

These are proved about the tree:
- A group's parent is the smallest group that contains it, an item is listed at the deepest group that has it, and no two groups have the same members. `roots`, `children` and the items that `members` returns agree with that. `group_of` gives the group that lists an item, or none if no group does.
- `outcomes` has your sets, strongest first, and no others. A group's `names` are the sets that were kept as it, its `piece_of` are those that have it as a piece, and its `mended` are those that were mended into it. Each of these lists is strongest first, and repeats no set. Every group has members, and at least one such label.
- `unplaced` has each of your items that's in no group, once, and no other. Those are the ones whose sets were all set aside or dropped them.

These are proved about giving way. A set is *in the way* of a weaker one if its group, mended or not, or one of its pieces, crosses that set. So a set that was set aside is in nobody's way.
- A set with members is kept whole exactly if no stronger set is in its way. Otherwise it's mended if the allowance covers any mend that fits, or else split or set aside. Its conflict is with the strongest set in its way.
- No mend exceeds the allowance, and no smaller one would fit. Ties are settled as described above. A correction lists no item twice, and none that makes no change.
- Two items of a split set are in different pieces exactly if a stronger set's group or piece crosses the set and has just one of them. No cut into fewer pieces would fit with the stronger sets.

These are proved about choices:
- A set is split or set aside by its own choice, or by the one that you passed if it made none. But if stronger sets have the same members, the strongest of them decides in its place. So a set is never split while its copy is set aside.
- The tree records that a set follows another exactly if it was split or set aside against its choice. That other is the strongest set with the same members. Putting this in the outline's note is only tested.
- A set's choice has no effect on whether it's kept or mended, how it's mended, or which set it gives way to.
- Giving every set the same choice is like passing that choice to `arrange`: each set has the same kind of outcome, gives way to the same set, and has the same corrections and the same items in its groups.

And these are proved about the calls:
- `all_conflicts` has each pair that crosses once, and no other.
- `arrange` and `all_conflicts` always end, and fail exactly if a name is repeated. Given enough memory they don't panic. Nor does `group_of`, or `members` when it's given one of the tree's ids.

The claims are on `Hierarchy`, `arrange`, `all_conflicts`, `group_of` and `members`, and in laws.stet. rules.stet defines their terms, and superseded.stet keeps some older ones for the programs that use them. The proofs assume that Stet's own lists, maps, sets and sorts work as they claim to.

All of this is proved for three types of item: Int, Text, and a record of one Int and one Text. Other types run the same code.

## What's only tested
These are compared with a plain model, on generated sets of up to 8 items and of up to 48, with and without choices of their own, and on every list of three sets drawn from four items:
- Groups, roots and children are listed strongest first, and `all_conflicts` is ordered by its weaker set and then by its stronger one.
- A group's `size` is right, and `roots`, `children`, `items` and `members` list nothing twice.
- A correction's dropped items are in the set's own order.
- The outline has a line for each group, in its place, and a note for each set that wasn't kept. A note says that its set follows another exactly if that one overruled it.

Generated names and items check that a line break or a control character in one can't start a new line in the outline, or in the text of a conflict or a `DuplicateName`. Others, made of the outline's own marks, check that the groups' lines read back as the tree, and a conflict's text as its fields.

Generated sets also check these:
- Taking out lower-priority sets leaves the others with the same group ids, the same three items in their conflicts, and their corrections in the same order.
- Sets with the same members fare alike, whatever they chose.
- If every set makes the same choice, the answer is the same in every detail as if you had passed it, down to the group ids and the outline.
- If you make the reported corrections and arrange again in the same way, the groups have the same members, and every corrected set is kept whole.

The wording of the outline and of a conflict, just which names and items are quoted, and the name in a `DuplicateName`, are checked on examples.

Nothing about speed or memory is proved, nor that `members` and `outline` end. test/large.stet runs about a million memberships in each of 22 awkward shapes. In three of those few pairs cross, and it fails if `all_conflicts` takes much longer than `arrange`. Five are near copies, and it fails if they take much longer than sets that share one item. Six are mended, and it fails if that takes much longer than splitting them. Two have mixed choices, with the same limit.

## Speed
Placing a set takes time in proportion to its size. If it crosses others, each of its pieces also costs up to the tree's depth. A million memberships take about a second, and 300,000 small sets need some 350 MB.

Mending a million memberships with 1% stale takes well under a second. That's about as long as splitting them, or up to twice as long, as when they're nested a thousand deep.

An allowance can make arranging many times as slow where many sets each reach into many deep chains, even if nothing is mended. Take 62 chains of 125 nested sets, and 8,000 sets that each have the innermost item of 61 chains. Splitting them takes about 0.3 s, or about 3 s with an allowance of 20.

If the sets don't all come to the same choice, each one's items are also sorted, to find those with the same members. For a million memberships, that still takes about as long as splitting them all.

When few pairs cross, `all_conflicts` takes about as long as `arrange`, however many sets are nested or identical. It slows down as more do. At worst, the cost of each membership grows with the square root of the number of conflicts. So 300,000 sets of one item, inside 100 large sets that all cross, take about 4 s. When most sets cross each other, the answer itself grows with the square of their number. Finding a conflict's three items can take a pass over all that the two sets share, but seldom does for near copies: a thousand of those, with a thousand items each, take about 2 s.

## Releasing your program
Your release proves some of the package's claims again for your type of item, including all those that your own claims rely on. The first time, that takes about half a minute on four cores, or up to a minute and a half if you claim `never panics`.

Such releases are tested with numbers, texts, pairs, lists, variants and records of up to 16 fields, including optional and nested ones. No type of item is known to fail, but that's only tested, so try a release early. These callers can't be released:
- One that says `must not panic` or `must terminate`, since the package keeps its guards and has loops that only its claims show to end. Put `claim never panics` or `claim terminates` on your own function instead. `must only panic explicitly` works.
- One that claims `terminates` of a function that calls `members` or `outline`.
- One that claims `never panics` of arranging items of a recursive type, since comparing them could run out of stack. Add `except ["deep values"]`.
- One whose claim rests on a law that compares two trees: `same_choices_agree`, `a_choice_changes_no_fit`, `one_choice_for_all` or either law in superseded.stet. They're proved here, but a release's search gave up on them for each type of item that was tried.
- One that keeps a tree in a `const`. Arrange it when the program starts instead.

`stet publish` passes for this package, but warns that importers must prove the claims that they rely on. Your release does that, as described above.

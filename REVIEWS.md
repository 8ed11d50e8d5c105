# Reviews

## 2027-01-07, at 78cb8fd
One bug. No wrong tree, outcome or conflict was found.

### Bug: a program whose items are an ordinary record can't be released
**Input.** In a new project (`stet new DIR tool`, then `stet add` of this package as local/hierarchy), make this src/main.stet, and run `stet release`:

```stet
import local/hierarchy { NamedSet }

data Person { id: Int, name: Text, email: Text? }

fn main() {
  ann = Person { id: 1, name: "a", email: none }
  lists: List<NamedSet<Person>> = [NamedSet { name: "web", items: [ann] }]
  Console.print("{hierarchy.arrange(lists).groups.size}")
}
```

**The right answer.** It's released, and prints 1. SPEC.md says "any items", and README.md says that an item "can be anything that can be a Map's key, such as a text, a number or a record". A program that uses this Person as a Map's key is released. The caller has no claim or `must` line of its own.

**What it did.** After about 30 s, it exited with 1 and built no release:

```text
deps/local.hierarchy/assemble.stet:10: not proved: the step on catalog.stet:77 isn't proved. The search reached its limit across an iteration of the loop at catalog.stet:74.
  This is for `Catalog.new<Person>`.
deps/local.hierarchy/assemble.stet:10: not proved: the step on proofs/names.stet:122 isn't proved. The search reached its limit at proofs/names.stet:122.
  This is for `members_by_name<Person>`.
```

A program that only calls `all_conflicts` fails too, on the first of those. `stet check` and `stet build` passed, and the built program answered rightly, with the record in the table's last row, so a user finds out only when they come to ship. Each row was tried in a fresh project:

| The record's fields | `stet release` |
|-|-|
| Int, Text (as in proved.stet) | passes |
| Text, Int? | passes |
| Text, List\<Text> | passes |
| Text, Text, Text | passes |
| Int, Text, Text, Text | fails on catalog.stet:77 |
| Six Ints | fails on catalog.stet:77 |
| Four Texts, Int, Bool | fails on catalog.stet:77 |
| Int, Text, Text? (above) | fails on both steps |
| Int, Text, Text, Text? | fails on both steps |
| Text, List\<Text>, Int? | fails on both steps |
| Text, Int, List\<Text>, Int? | fails on both steps |

### For the owner to decide
These are gaps that README.md or NOTES.md names, and aren't counted as bugs.
- **A copy overrules a set's own choice** (the open question in NOTES.md). web has a, b. ops has c, d. lunch has b, c. launch has c, b, and chooses splitting. launch is set aside, though the ticket says that its own choice is used, and its note doesn't mention lunch. So a project loses its pieces when a stronger social list happens to have the same people. It works the other way too: a list that chose to be set aside is split if its stronger copy is.
- **An id from another tree gives a wrong answer with no warning.** Arrange web (a, b) and ops (c, d), and then the two in the other order. web's id from the first tree gives c, d in the second. A caller that keeps ids while its lists change would meet this.
- **The outline can be misread, since it doesn't quote.** A root named `  web`, with two spaces, looks like a child of the root above it. A kept set named `part of x` looks like a piece, and the item `Doe, Jo` looks like two.
- **An allowance can make arranging 14 times as slow, even if nothing is mended.** Take 62 separate chains of 125 nested sets, and then 8,000 sets that each have the innermost item of 61 chains, which is 976,250 memberships. Splitting takes 0.4 s, and 5.3 s with an allowance of 20. README.md only promises mending's speed for 1% stale, and that held.

### What was tried
All of it was done from a separate project that imports the package.
- 30,000 generated lists of up to 12 sets, against a new brute-force model. They had many copies, ties and empty sets, mixed choices, and the extreme priorities and allowances. Outcomes, mends, pieces, labels, parents, `unplaced` and both kinds of conflict all agreed, and so did arranging again after the corrections.
- 24 shapes of about a million memberships, including sliding windows, grids, random tags, stale chains and items whose low bits are all 0. Apart from the case above, `arrange` took at most 1.5 s. The slowest `all_conflicts` took 10 s, for two million conflicts.
- 16 types of item, including variants, tuples, optionals, lists, decimals and i128. Empty text, line breaks, direction marks and text that looks like an escape. No sets at all, and a repeated name.
- README.md's three examples, which are released and print what it shows.

## 2027-01-07, again, at 4af2eea
One new bug, which may share a cause with the one above. No wrong tree, outcome or conflict was found.

**The bug above is still there, and it came with the last ticket.** Its Person program is released with the package as it was at 779e5ce, just before that ticket.

### Bug: a program with Text items can't be released if it relies on what's proved of `arrange`
**Input.** In a new project (`stet new DIR tool empty`, then `stet add` of this package as local/hierarchy), make this src/main.stet, and run `stet release --fresh`:

```stet
import local/hierarchy { NamedSet }

fn members_of(sets: [NamedSet<Text>], at: Size) -> List<Text> {
  require at < sets.size
  claim if succeeds {
    every item in result { sets[at].items.has(item) }
  }

  tree = hierarchy.arrange(sets)
  if tree.outcomes.get(sets[at].name) is some(:kept(group)) { tree.members(group) } else { [] }
}

fn main() {
  sets: List<NamedSet<Text>> = [NamedSet { name: "web", items: ["ann"] }]
  Console.print(members_of(sets, 0).join(", "))
}
```

**The right answer.** It's released, and prints `ann`. Its claim is half of the first rule that README.md calls proved, and Text is one of the types that README.md says it's proved for, and tells users to fall back on. The same program is released with the package at 779e5ce, so this breaks an existing caller who gives no set a choice.

**What it did.** It exited with 1 and built no release. The step that fails is the package's, and not the caller's:

```text
src/main.stet:5: not proved: the step on names.stet:122 isn't proved. The search reached its limit at names.stet:122.
    names.stet:122 | prove set.items.has(item) and not catalog.members[rank].is_empty()
  This is for `members_by_name<Text>`.
```

`stet prove` fails too, with or without `--thorough`. `stet run` prints `ann`. With the claim taken out, the program is released, so a caller without one won't show the bug. In the last five rows, the caller's function just returns `arrange(sets, :split)`:

| The caller's claim | Item | Now | At 779e5ce |
|-|-|-|-|
| The one above | Text | fails | passes |
| The one above | Int | passes | not tried |
| `result.arranges(sets, :split)`, which `arrange` itself claims | Text | fails | passes |
| The same | A record of an Int and a Text | fails | fails |
| The same | Int | passes | not tried |
| `result.accounts_for(sets, :split)`, or `result.mends(sets, 0)` | Text | fails | not tried |
| That it fails exactly if a name is repeated, or that an unplaced item has no group | Text | passes | not tried |

Each failure is on that same step.

### For the owner to decide
These aren't counted as bugs. The four in the review above still stand.
- **A tree can't be a constant.** With `const tree = arranged()`, where that function returns what `arrange` gives for one set of two Texts, `stet run` works. But `stet release` fails on Hierarchy's claim at hierarchy.stet:91. It failed at 779e5ce too. README.md doesn't mention it, and arranging when the program starts is a way around it.
- **A caller can't claim `never panics` of a function that calls `arrange`,** though README.md lists that as proved. With Text items, the release fails on the index at hierarchy.stet:133. README.md only warns of this for `must not panic`.
- **`stet publish` passes, with a warning.** It can't prove the claims for importers, because of `proved require` lines in assemble.stet, holders.stet and mend.stet. It says that each program will have to prove those that it relies on.

### What was tried
This review looked mostly at the ways in which another program can use the package.
- Releases with 20 more types of item, including u8, u64, i128, a UUID, a ranged Int, a checked Text, a decimal, a pair, variants and lists. All passed.
- Releases of a caller with `must only panic explicitly`, one with two types of item, one that arranges in several tasks, a web page that keeps a tree in its state, and a Python library. All passed, as did `stet prove deps` in a caller, and `stet release` of the package.
- 20,000 generated lists of up to 39 sets that make no choice. The outlines, members, sizes and conflicts were the same, byte for byte, as at 779e5ce, and took as long. They were the same again as JavaScript and as Wasm.
- The package's 75 tests as JavaScript, as Wasm and optimized. All passed.
- 22 large inputs, most of about a million memberships. They had e-mail addresses, long paths, pairs and lists as items, four patterns of priorities, a million empty or identical sets, and six families of near copies. Each was set aside, split, mended and given mixed choices, and then outlined. `arrange` took at most 0.7 s, and `all_conflicts`, which was run on all but one, 1.5 s. As JavaScript or Wasm, the slowest call took about 6 s. Every group's `size` agreed with `members`.

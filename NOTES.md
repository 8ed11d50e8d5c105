# Notes

## Open questions
None.

## Rules that must always hold
1. The items beneath a kept set's group are exactly its members. So are those beneath a split set's pieces, each in one piece. Those beneath a mended set's group are exactly its members, plus those reported added, less those reported dropped.
2. A weaker set, whatever it chose, has no effect on whether a stronger one is kept, mended, split or set aside, or on how it's mended or cut. Nor does a set's own choice affect whether it's kept whole or mended.
3. Every conflict names one item in both sets and one that is in each alone. These are the sets as I passed them, even if one was mended or split.
4. The list of all conflicts has every pair of sets that cross, once, and no other pair.
5. Each group is under the smallest group that contains it, and each item is at the deepest group that has it. `unplaced` has exactly the items that are in no group, which can include dropped ones.
6. Sets with the same members fare alike, whatever they chose, and share one group. A note says that a set follows another exactly if that one overruled it.
7. A set with members is kept whole if it crosses no stronger set, or none of the stronger sets' groups and pieces.
8. A set is split into as few pieces, or mended with as few changes, as the stronger sets allow. No mend exceeds the allowance.
9. A group's `names`, `piece_of` and `mended` are exactly the sets whose outcomes name it, and every group has at least one.
10. If I make the reported corrections and arrange again in the same way, I get groups with the same members, and every corrected set is kept whole.
11. If every set makes the same choice, I get the same answer as if none had, and I had passed that choice for the whole arrangement.

## Other rules
- Names are compared exactly, so case and spaces count. The empty name is a name like any other.
- An item that's listed twice in a set counts once.
- An empty set gets no group, conflicts with nothing and follows no other set. Its outcome is `:empty`.
- The tree may have several roots. No group is made up to hold them.
- A split set's pieces, and a mended set's added items, are in no particular order, but the same input always gives the same order.
- Where several items could show a conflict, any may be named, and `arrange` and `all_conflicts` may name different ones. The same input always gives the same ones.
- In the outline, a label such as `mended web` follows the group's names and pieces. Its note begins `! Mended (added c; dropped d, e) because`, without a half that's empty.
- Whether a name or an item is quoted depends on its text as given, before any control character is shown as an escape, such as `\u{a}`. The text of a `DuplicateName` escapes its name too, but never quotes it.

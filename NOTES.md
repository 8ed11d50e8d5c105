# Notes

## Open questions
None.

## Rules that must always hold
1. The items beneath a kept set's group are exactly its members. The items beneath a split set's pieces are exactly its members too, each in one piece.
2. A set is never mended, split or set aside because of a lower-priority one, and a set that crosses no stronger one is kept whole. A weaker set has no effect on how a stronger one is mended or cut.
3. Every conflict names one item in both sets and one that is in each alone. These are the sets as I passed them, even if one was mended or split.
4. The list of all conflicts has every pair of sets that cross, once, and no other pair.
5. Each group is under the smallest group that contains it, and each item is at the deepest group that has it.
6. Sets with the same members fare alike, whatever they chose, and share one group.
7. A set is split into as few pieces as the stronger sets allow, and one that crosses none of their groups or pieces is kept whole.
8. A group's `names`, `piece_of` and `mended` are exactly the sets whose outcomes name it, and every group has at least one.
9. `unplaced` has exactly the items that are in no group, which can include dropped ones.
10. The items beneath a mended set's group are exactly its members, plus those reported added, less those reported dropped. No smaller mend would fit, and none exceeds the allowance.
11. If I make the reported corrections and arrange again in the same way, I get groups with the same members, and every corrected set is kept whole.
12. A set's choice has no effect on any stronger set, or on whether the set itself is kept whole or mended.
13. If every set makes the same choice, I get the same answer as if none had, and I had passed that choice for the whole arrangement.
14. A note says that a set follows another exactly if that one overruled it.

## Other rules
- A set gives way only to what is in the tree, so one that was set aside pushes out nothing. If A crosses B and B crosses C, then A and C are both kept.
- A set's mend is the fewest changes, each adding or dropping one item, after which it crosses no stronger set's group or piece. Ties go to the fewest additions, and then to the mend that keeps the earliest item on which they differ, reading all the sets strongest first, each in its given order. Only the set's own items settle a tie.
- A set that doesn't fit is mended if its changes times 100 are at most the allowance times its number of distinct items. Otherwise it's set aside or split, unaltered. An allowance of 0 or less mends nothing, and one of 100 or more mends every such set.
- A set that gives way and isn't mended is split or set aside by its own choice, or by the one for the whole arrangement if it made none. Of sets with the same members, the strongest decides for them all, even if it made no choice.
- A choice doesn't make a set stronger or weaker, and has no effect on the list of all conflicts.
- A mended set is never reported as kept. Its dropped items are in its own order, and its added ones in an order that's the same for the same input. Neither list repeats an item.
- A mended group is as strong as its set, and is shared with any set or piece that has the same members.
- An empty set gets no group, and conflicts with nothing. Its outcome is `:empty`.
- An item that's listed twice in a set counts once.
- The tree may have several roots. No group is made up to hold them.
- A piece is as strong as the set that it came from, so weaker sets give way to it. A weaker set that crosses a split set and nothing in the tree is kept whole.
- A piece that has the same members as another set or piece shares its group.
- Outcomes, groups, roots, children and a group's labels are listed strongest first. The pieces of one set are in no particular order among themselves, but the same input always gives the same order.
- In the outline, a label such as `mended web` follows the group's names and pieces. Its note begins `! Mended (added c; dropped d, e) because`, without a half that's empty.
- Whether a name or an item is quoted depends on its text as given, before any control character is escaped. The text of a `DuplicateName` never quotes its name.
- In the outline, and in the text of a conflict or a `DuplicateName`, a line break or another control character in a name or an item is shown as an escape, such as `\u{a}`. The fields hold them as they were given.
- Where several items could show a conflict, any may be named, and `arrange` and `all_conflicts` may name different ones. The same input always gives the same ones.

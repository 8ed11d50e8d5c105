# Notes

## Open questions
- **Does a set that was set aside still push out weaker sets?** We say no. A set gives way only to what is in the tree, so if A crosses B and B crosses C, then A and C are both kept. The pair B and C is still listed among all the conflicts.
- **Which is the weaker of two sets with the same priority?** We say the one that was passed later.
- **Should the outline quote names and items?** We say no, since it's for a person to read. So an item with a comma in it looks like two, and a name that starts with two spaces looks nested. Quotes would remove the doubt, and clutter every line.
- **Is `all_conflicts` quick enough when many small sets lie inside many large ones that cross?** The spec gives no sizes, so we say yes. Each small set is compared with each of the large ones, and README.md has the times.

## Rules that must always hold
1. The items beneath a kept set's group are exactly its members. The items beneath a split set's pieces are exactly its members too, each in one piece.
2. A set is never split or set aside because of a lower-priority one, and a set that crosses no stronger one is kept whole. A weaker set has no effect on how a stronger one is cut.
3. Every conflict names one item in both sets and one that is in each alone. These are the sets as I passed them, even if one was split.
4. The list of all conflicts has every pair of sets that cross, once, and no other pair.
5. Each group is under the smallest group that contains it, and each item is at the deepest group that has it.
6. Sets with the same members share one group.
7. A set is split into as few pieces as the stronger sets allow, and one that crosses none of their groups or pieces is kept whole.
8. A group's `names` and `piece_of` are exactly the sets whose outcomes name it, and every group has at least one.
9. `unplaced` has exactly the items whose sets were all set aside.

## Other rules
- An empty set gets no group, and conflicts with nothing. Its outcome is `:empty`.
- An item that's listed twice in a set counts once.
- The tree may have several roots. No group is made up to hold them.
- A piece is as strong as the set that it came from, so weaker sets give way to it. A weaker set that crosses a split set and nothing in the tree is kept whole.
- A piece that has the same members as another set or piece shares its group.
- Outcomes, groups, roots, children and a group's names are listed strongest first. The pieces of one set are in no particular order among themselves, but the same input always gives the same order.
- In the outline, and in the text of a conflict or a `DuplicateName`, a line break or another control character in a name or an item is shown as an escape, such as `\u{a}`. The fields hold them as they were given.
- Where several items could show a conflict, any may be named, and `arrange` and `all_conflicts` may name different ones. The same input always gives the same ones.

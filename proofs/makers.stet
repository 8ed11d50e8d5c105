// Lemmas about the sets that have already been placed.

part of placement

proof fn stays_exact(before: Forest, after: Forest, set: Set<Size>, placement: Placement) {
  require after.extends(before) and is_exact(before, set, placement)
  claim is_exact(after, set, placement)
}

// The group is the set, or else a piece that older groups cut off from each of its other items.
spec fn is_made_for(forest: Forest, group: Int, set: Set<Size>) -> Bool {
  (every item: Size {
    if forest.holds(group, item) { set.has(item) }
  })
    and every inside: Size {
      every outside: Size {
        if forest.holds(group, inside) and set.has(outside) and not forest.holds(group, outside) {
          any older in 0..group {
            forest.crosses(older, set)
              and forest.holds(older, inside) != forest.holds(older, outside)
          }
        }
      }
    }
}

proof fn stays_made_for(before: Forest, after: Forest, group: Size, set: Set<Size>) {
  require after.extends(before) and group < before.groups.size and is_made_for(before, group, set)
  claim is_made_for(after, group, set)
}

proof fn piece_is_made_for(
  before: Forest,
  after: Forest,
  group: Size,
  set: Set<Size>,
  pieces: Pieces,
) {
  require after.extends(before) and before.is_cut(set, pieces)
  require group >= before.groups.size and after.is_one_piece(group, before, pieces)
  claim is_made_for(after, group, set)

  prove every older in 0..before.groups.size {
    after.crosses(older, set) == before.crosses(older, set)
  }

  prove every a: Size? {
    every b: Size? {
      every x: Size {
        every y: Size {
          if a != b and before.is_at(pieces, a, x) and before.is_at(pieces, b, y) {
            any older in 0..group {
              after.crosses(older, set) and after.holds(older, x) != after.holds(older, y)
            }
          }
        }
      }
    }
  } by {
    before.cut_for_a_reason(set, pieces, a, b)
  }
}

// The oldest group that a set crosses may be only a piece of its maker, but the set crosses all of
// the maker too. If it were inside the maker, it would cross one of the older groups that cut that
// piece.
proof fn crosses_maker(forest: Forest, group: Size, maker: Set<Size>, set: Set<Size>) {
  require is_made_for(forest, group, maker) and forest.crosses(group, set)
  require every older in 0..group { not forest.crosses(older, set) }
  claim cross(maker, set)
}

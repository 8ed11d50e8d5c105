// Lemmas about the sets that have already been placed.

part of placement

proof fn stays_exact(before: Forest, after: Forest, set: Set<Size>, placement: Placement) {
  require after.extends(before) and is_exact(before, set, placement)
  claim is_exact(after, set, placement)
}

// The group is the set, or else a piece that older groups cut off from each of its other items.
spec fn is_made_for(forest: Forest, group: Int, set: Set<Size>) -> Bool {
  (every item: Size {
    if forest.holds(group, item) { set.has(item) }
  })
    and every inside: Size {
      every outside: Size {
        if forest.holds(group, inside) and set.has(outside) and not forest.holds(group, outside) {
          any older in 0..group {
            forest.crosses(older, set)
              and forest.holds(older, inside) != forest.holds(older, outside)
          }
        }
      }
    }
}

proof fn stays_made_for(before: Forest, after: Forest, group: Size, set: Set<Size>) {
  require after.extends(before) and group < before.groups.size and is_made_for(before, group, set)
  claim is_made_for(after, group, set)
}

proof fn piece_is_made_for(
  before: Forest,
  after: Forest,
  group: Size,
  set: Set<Size>,
  pieces: Pieces,
) {
  require after.extends(before) and before.is_cut(set, pieces)
  require group >= before.groups.size and after.is_one_piece(group, before, pieces)
  claim is_made_for(after, group, set)

  prove every older in 0..before.groups.size {
    after.crosses(older, set) == before.crosses(older, set)
  }

  prove every a: Size? {
    every b: Size? {
      every x: Size {
        every y: Size {
          if a != b and before.is_at(pieces, a, x) and before.is_at(pieces, b, y) {
            any older in 0..group {
              after.crosses(older, set) and after.holds(older, x) != after.holds(older, y)
            }
          }
        }
      }
    }
  } by {
    before.cut_for_a_reason(set, pieces, a, b)
  }
}

// The oldest group that a set crosses may be only a piece of its maker, but the set crosses all of
// the maker too. If it were inside the maker, it would cross one of the older groups that cut that
// piece.
proof fn crosses_maker(forest: Forest, group: Size, maker: Set<Size>, set: Set<Size>) {
  require is_made_for(forest, group, maker) and forest.crosses(group, set)
  require every older in 0..group { not forest.crosses(older, set) }
  claim cross(maker, set)
}

// A group's maker is the first set that owns it, and older groups have earlier makers.
spec fn are_first_owners(makers: [Size], placements: [Placement]) -> Bool {
  (every group: Size {
    if group < makers.size { owns(placements, makers[group], group) }
  })
    and (every later in 0..makers.size {
      every older in 0..later { makers[older] <= makers[later] }
    })
    and every rank in 0..placements.size {
      every group: Size {
        if owns(placements, rank, group) { group < makers.size and makers[group] <= rank }
      }
    }
}

proof fn one_more_owner(
  makers: [Size],
  grown: [Size],
  earlier: [Placement],
  placements: [Placement],
) {
  spec rank = earlier.size

  require are_first_owners(makers, earlier)
    and placements.size == rank + 1
    and placements[..rank] == earlier
  require makers.size <= grown.size and grown[..makers.size] == makers
  require every group: Size {
    if makers.size <= group < grown.size { grown[group] == rank and owns(placements, rank, group) }
  }

  require every group: Size {
    if owns(placements, rank, group) { group < grown.size }
  }

  claim are_first_owners(grown, placements)
}

// What's placed later has no bearing on why a set gave way.
proof fn stays_forced(
  before: Forest,
  after: Forest,
  earlier: [Placement],
  placements: [Placement],
  makers: [Size],
  rank: Size,
  set: Set<Size>,
) {
  require after.extends(before)
    and earlier.size <= placements.size
    and placements[..earlier.size] == earlier
  require are_first_owners(makers, earlier) and makers.size == before.groups.size
  require is_forced(before, earlier, rank, set)
  claim is_forced(after, placements, rank, set)

  prove every group in 0..before.groups.size {
    after.crosses(group, set) == before.crosses(group, set)
  }

  prove every done in 0..rank {
    is_in_way(after, placements, done, set) == is_in_way(before, earlier, done, set)
  }

  prove every a: Size {
    every b: Size {
      if are_parted(before, earlier, rank, set, a, b) {
        are_parted(after, placements, rank, set, a, b)
      }
    }
  }
}

// The last placement is for a set whose oldest crossed group was `crossed`.
proof fn new_is_forced(
  before: Forest,
  after: Forest,
  placements: [Placement],
  makers: [Size],
  set: Set<Size>,
  pieces: Pieces,
  crossed: Size,
) {
  require placements.size > 0 and after.extends(before) and before.is_cut(set, pieces)

  spec rank = placements.size - 1

  require are_first_owners(makers, placements[..rank])
    and crossed < makers.size
    and makers.size == before.groups.size
  require before.crosses(crossed, set)
    and every older in 0..crossed { not before.crosses(older, set) }
  require if placements[rank] is :split(_, crossing) | :set_aside(crossing) {
    crossing.stronger == makers[crossed]
  }

  require if placements[rank] is :split(groups, _) {
    every group in groups { after.is_one_piece(group, before, pieces) }
  }

  claim is_forced(after, placements, rank, set)

  prove every group in 0..before.groups.size {
    after.crosses(group, set) == before.crosses(group, set)
  }

  prove every group: Size {
    if group < makers.size {
      makers[group] < rank and owns(placements, makers[group], group)
    }
  }

  prove is_in_way(after, placements, makers[crossed], set)
  prove every earlier in 0..makers[crossed] { not is_in_way(after, placements, earlier, set) }
  prove every a: Size? {
    every b: Size? {
      every x: Size {
        every y: Size {
          if a != b and before.is_at(pieces, a, x) and before.is_at(pieces, b, y) {
            are_parted(after, placements, rank, set, x, y)
          }
        }
      }
    }
  } by {
    before.cut_for_a_reason(set, pieces, a, b)
  }
}

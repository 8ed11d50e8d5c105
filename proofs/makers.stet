// Lemmas about the sets that have already been placed.

part of placement

// There's a maker for each group, which can be blamed in its place.
spec fn are_makers(makers: [Size], forest: Forest, sets: [Set<Size>]) -> Bool {
  makers.size == forest.groups.size and every group, maker in makers {
    maker < sets.size and stands_for(forest, group, sets[maker])
  }
}

proof fn stays_exact(before: Forest, after: Forest, set: Set<Size>, placement: Placement) {
  require after.extends(before) and is_exact(before, set, placement)
  claim is_exact(after, set, placement)
}

// The group is the set, or else a piece that older groups cut off from each of its other items.
spec fn is_made_for(forest: Forest, group: Int, set: Set<Size>) -> Bool {
  (every item: Size {
    if forest.holds(group, item) { set.has(item) }
  })
    and every inside: Size {
      every outside: Size {
        if forest.holds(group, inside) and set.has(outside) and not forest.holds(group, outside) {
          any older in 0..group {
            forest.crosses(older, set)
              and forest.holds(older, inside) != forest.holds(older, outside)
          }
        }
      }
    }
}

proof fn piece_is_made_for(
  before: Forest,
  after: Forest,
  group: Size,
  set: Set<Size>,
  pieces: Pieces,
) {
  require after.extends(before) and before.is_cut(set, pieces)
  require group >= before.groups.size and after.is_one_piece(group, before, pieces)
  claim is_made_for(after, group, set)

  prove every older in 0..before.groups.size {
    after.crosses(older, set) == before.crosses(older, set)
  }

  pieces_are_cut_off(before, after, set, pieces)
}

// Any set whose oldest crossed group is this one crosses the maker too, as it was given.
spec fn stands_for(forest: Forest, group: Int, maker: Set<Size>) -> Bool {
  opaque
  every set: Set<Size> {
    if is_oldest_crossed(forest, group, set) { cross(maker, set) }
  }
}

spec fn is_oldest_crossed(forest: Forest, group: Int, set: Set<Size>) -> Bool {
  (every item in set { item < forest.homes.size })
    and forest.crosses(group, set)
    and every older in 0..group { not forest.crosses(older, set) }
}

// The group is the oldest that separates the set's pieces.
proof fn crosses_maker(
  forest: Forest,
  group: Size,
  maker: Set<Size>,
  set: Set<Size>,
  pieces: Pieces,
) {
  require stands_for(forest, group, maker) and group < forest.groups.size
  require forest.is_cut(set, pieces) and every item in set { item < forest.homes.size }
  require forest.separates(group, pieces)
    and every older in 0..group { not forest.separates(older, pieces) }
  claim is_oldest_crossed(forest, group, set) and cross(maker, set)

  prove every older in 0..group + 1 {
    forest.crosses(older, set) == forest.separates(older, pieces)
  } by {
    forest.crossed_is_separating(set, pieces, older)
  }
}

proof fn keeps_standing_for(before: Forest, after: Forest, group: Size, maker: Set<Size>) {
  require after.extends(before) and group < before.groups.size and stands_for(before, group, maker)
  claim stands_for(after, group, maker)

  prove every set: Set<Size> {
    if is_oldest_crossed(after, group, set) { cross(maker, set) }
  } by {
    prove every older in 0..before.groups.size {
      after.crosses(older, set) == before.crosses(older, set)
    }
  }
}

// The group may be only a piece of its maker. But a set that was inside the maker would cross one
// of the older groups that cut that piece.
proof fn piece_stands_for(
  before: Forest,
  after: Forest,
  group: Size,
  maker: Set<Size>,
  pieces: Pieces,
) {
  require after.extends(before) and before.is_cut(maker, pieces)
  require group >= before.groups.size and after.is_one_piece(group, before, pieces)
  claim stands_for(after, group, maker)

  prove every set: Set<Size> {
    if is_oldest_crossed(after, group, set) { cross(maker, set) }
  } by {
    piece_is_made_for(before, after, group, maker, pieces)
    crosses_all_of_maker(after, group, maker, set)
  }
}

proof fn crosses_all_of_maker(forest: Forest, group: Size, maker: Set<Size>, set: Set<Size>) {
  require is_made_for(forest, group, maker) and forest.crosses(group, set)
  require every older in 0..group { not forest.crosses(older, set) }
  claim cross(maker, set)
}

proof fn crosses_as_list(forest: Forest, group: Int, set: Set<Size>, items: [Int]) {
  require every item in set { item < forest.homes.size }
  require every item in 0..forest.homes.size { items.has(item) == set.has(item) }
  claim is_crossed(forest, group, items) == forest.crosses(group, set)
}

proof fn mend_stands_for(before: Forest, after: Forest, group: Size, maker: Set<Size>) {
  require after.extends(before)
    and group == before.groups.size
    and is_best(before, maker, beneath(after, group))
  claim stands_for(after, group, maker)

  prove every set: Set<Size> {
    if is_oldest_crossed(after, group, set) { cross(maker, set) }
  } by {
    spec items = mend.those(before.homes.size, item => mend.is_in(set, item))
    prove every older in 0..group + 1 {
      is_crossed(after, older, items) == after.crosses(older, set)
    } by {
      crosses_as_list(after, older, set, items)
    }

    crossed_as_before(before, after, items)
    prove fits(before, items) and is_crossed(after, group, items)
    mend.crosses_given(before, maker, beneath(after, group), items)
  }
}

proof fn crossed_as_before(before: Forest, after: Forest, items: [Int]) {
  require after.extends(before)
  claim every group in 0..before.groups.size {
    is_crossed(after, group, items) == is_crossed(before, group, items)
  }
}

// A group's maker is the first set that owns it, and older groups have earlier makers.
spec fn are_first_owners(makers: [Size], placements: [Placement]) -> Bool {
  (every group: Size {
    if group < makers.size { owns(placements, makers[group], group) }
  })
    and (every later in 0..makers.size {
      every older in 0..later { makers[older] <= makers[later] }
    })
    and every rank in 0..placements.size {
      every group: Size {
        if owns(placements, rank, group) { group < makers.size and makers[group] <= rank }
      }
    }
}

// What's placed later has no bearing on why a set gave way.
proof fn stays_forced(
  before: Forest,
  after: Forest,
  earlier: [Placement],
  placements: [Placement],
  makers: [Size],
  rank: Size,
  set: Set<Size>,
) {
  require after.extends(before)
    and earlier.size <= placements.size
    and placements[..earlier.size] == earlier
  require are_first_owners(makers, earlier) and makers.size == before.groups.size
  require is_forced(before, earlier, rank, set)
  claim is_forced(after, placements, rank, set)

  prove every done in 0..rank {
    is_in_way(after, placements, done, set) == is_in_way(before, earlier, done, set)
  }

  prove every a: Size {
    every b: Size {
      if are_parted(before, earlier, rank, set, a, b) {
        are_parted(after, placements, rank, set, a, b)
      }
    }
  }
}

// The last placement is for this set.
proof fn new_is_forced(
  before: Forest,
  after: Forest,
  placements: [Placement],
  makers: [Size],
  set: Set<Size>,
) {
  require placements.size > 0 and after.extends(before)

  spec rank = placements.size - 1

  require are_first_owners(makers, placements[..rank]) and makers.size == before.groups.size
  require if placements[rank] is :mended(_, crossing) | :split(_, crossing) | :set_aside(crossing) {
    any group in 0..makers.size {
      makers[group] == crossing.stronger and is_oldest_crossed(before, group, set)
    }
  }

  require if placements[rank] is :split(groups, _) {
    every group in groups { is_cut_off(before, after, group, set) }
  }

  claim is_forced(after, placements, rank, set)

  prove every group in 0..before.groups.size {
    after.crosses(group, set) == before.crosses(group, set)
  }

  prove every group: Size {
    if group < makers.size {
      makers[group] < rank and owns(placements, makers[group], group)
    }
  }

  if placements[rank] is :mended(_, crossing) | :split(_, crossing) | :set_aside(crossing) {
    prove is_in_way(after, placements, crossing.stronger, set)
    prove every earlier in 0..crossing.stronger { not is_in_way(after, placements, earlier, set) }
  }

  prove every group in 0..before.groups.size {
    every a: Size {
      every b: Size {
        if before.crosses(group, set) and before.holds(group, a) != before.holds(group, b) {
          are_parted(after, placements, rank, set, a, b)
        }
      }
    }
  }
}

proof fn stays_mended(
  before: Forest,
  after: Forest,
  earlier: [Placement],
  placements: [Placement],
  makers: [Size],
  rank: Size,
  set: Set<Size>,
  allowance: Int,
) {
  require after.extends(before)
    and rank < earlier.size <= placements.size
    and placements[..earlier.size] == earlier
  require are_first_owners(makers, earlier) and makers.size == before.groups.size
  require is_mended_if_allowed(before, earlier, rank, set, allowance)
  claim is_mended_if_allowed(after, placements, rank, set, allowance)

  prove every other: List<Int> {
    if fits_stronger(after, placements, rank, other) { fits_stronger(before, earlier, rank, other) }
  }

  if earlier[rank] is :mended(group, _) {
    filter_same(
      range_list(0, before.homes.size),
      item => after.holds(group, item),
      item => before.holds(group, item),
    )
  }
}

// The last placement is for this set. Every group in `before` is a stronger set's.
proof fn new_is_mended(
  before: Forest,
  after: Forest,
  placements: [Placement],
  makers: [Size],
  set: Set<Size>,
  allowance: Int,
) {
  require placements.size > 0 and after.extends(before)

  spec rank = placements.size - 1

  require are_first_owners(makers, placements[..rank]) and makers.size == before.groups.size
  require if placements[rank] is :mended(group, _) {
    is_best(before, set, beneath(after, group))
      and is_allowed(distance(before.homes.size, set, beneath(after, group)), set.size, allowance)
  }

  require if placements[rank] is :split(_, _) | :set_aside(_) {
    is_past_mending(before, set, allowance)
  }

  claim is_mended_if_allowed(after, placements, rank, set, allowance)

  prove every group in 0..before.groups.size {
    makers[group] < rank and owns(placements, makers[group], group)
  }

  prove every other: List<Int> {
    if fits_stronger(after, placements, rank, other) { fits(before, other) }
  }
}

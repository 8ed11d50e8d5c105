// What `place` claims about one set, and why that keeps the rules for all the sets so far. `before`
// and `after` are the forest on either side of the call.

part of placement

// The forest has lost nothing. Each new group is one of the placement's, and stands for the set.
spec fn grew_for(before: Forest, after: Forest, set: Set<Size>, placement: Placement) -> Bool {
  after.extends(before) and every group in before.groups.size..after.groups.size {
    placement.has(group) and stands_for(after, group, set)
  }
}

// If the set gave way, its conflict is with the maker of the oldest group that it crossed.
spec fn blames_oldest(
  before: Forest,
  makers: [Size],
  sets: [Set<Size>],
  rank: Int,
  placement: Placement,
) -> Bool {
  set = sets.get(rank) else return false
  if placement is :mended(_, crossing) | :split(_, crossing) | :set_aside(crossing) {
    crossing.is_real(sets) and crossing.weaker == rank and any group in 0..makers.size {
      makers[group] == crossing.stronger and is_oldest_crossed(before, group, set)
    }
  }
}

// If the set gave way, it got its best mend, or else none was allowed and it followed `choice`.
spec fn gave_way_by_rule(
  before: Forest,
  after: Forest,
  set: Set<Size>,
  choice: OnConflict,
  allowance: Int,
  placement: Placement,
) -> Bool {
  match placement {
    :mended(group, _) => is_best(before, set, beneath(after, group))
      and is_allowed(distance(before.homes.size, set, beneath(after, group)), set.size, allowance)
    :split(groups, _) => choice is :split
      and is_past_mending(before, set, allowance)
      and every group in groups { is_cut_off(before, after, group, set) }
    :set_aside(_) => choice is :set_aside and is_past_mending(before, set, allowance)
    :kept(_) | :empty => true
  }
}

// Groups that were there before part this piece from each of the set's other items.
spec fn is_cut_off(before: Forest, after: Forest, piece: Int, set: Set<Size>) -> Bool {
  every inside: Size {
    every outside: Size {
      if after.holds(piece, inside) and set.has(outside) and not after.holds(piece, outside) {
        any group in 0..before.groups.size {
          before.crosses(group, set) and before.holds(group, inside) != before.holds(group, outside)
        }
      }
    }
  }
}

proof fn pieces_are_cut_off(before: Forest, after: Forest, set: Set<Size>, pieces: Pieces) {
  require before.is_cut(set, pieces)
  claim every piece: Size {
    if after.is_one_piece(piece, before, pieces) { is_cut_off(before, after, piece, set) }
  }

  prove every a: Size? {
    every b: Size? {
      every x: Size {
        every y: Size {
          if a != b and before.is_at(pieces, a, x) and before.is_at(pieces, b, y) {
            any group in 0..before.groups.size {
              before.crosses(group, set) and before.holds(group, x) != before.holds(group, y)
            }
          }
        }
      }
    }
  } by {
    before.cut_for_a_reason(set, pieces, a, b)
  }
}

proof fn new_groups_stand_for(before: Forest, after: Forest, set: Set<Size>, pieces: Pieces) {
  require after.extends(before) and before.is_cut(set, pieces)
  claim every group in before.groups.size..after.groups.size {
    if after.is_one_piece(group, before, pieces) { stands_for(after, group, set) }
  } by {
    piece_stands_for(before, after, group, set, pieces)
  }

  spec next = before.groups.size
  claim if is_best(before, set, beneath(after, next)) { stands_for(after, next, set) } by {
    mend_stands_for(before, after, next, set)
  }
}

proof fn one_more_placed(
  before: Forest,
  after: Forest,
  earlier: [Placement],
  placement: Placement,
  makers: [Size],
  sets: [Set<Size>],
  choices: [OnConflict],
  allowance: Int,
) {
  spec rank = earlier.size

  require rank < sets.size and are_well_placed(before, earlier, sets, choices, allowance)
  require are_first_owners(makers, earlier) and makers.size == before.groups.size
  require after.extends(before) and is_exact(after, sets[rank], placement)
  require blames_oldest(before, makers, sets, rank, placement)
  require gave_way_by_rule(before, after, sets[rank], choices[rank], allowance, placement)

  spec placements = earlier + [placement]
  claim are_well_placed(after, placements, sets, choices, allowance)

  // The new groups are a weaker set's, so they have no bearing on the earlier sets.
  prove every done in 0..rank {
    is_exact(after, sets[done], placements[done])
      and is_justified(sets, placements, done, choices[done])
      and is_forced(after, placements, done, sets[done])
      and is_mended_if_allowed(after, placements, done, sets[done], allowance)
  } by {
    stays_exact(before, after, sets[done], placements[done])
    stays_forced(before, after, earlier, placements, makers, done, sets[done])
    stays_mended(before, after, earlier, placements, makers, done, sets[done], allowance)
  }

  new_is_forced(before, after, placements, makers, sets[rank])
  new_is_mended(before, after, placements, makers, sets[rank], allowance)
}

// The set at this rank is the maker of each new group.
proof fn more_makers(
  before: Forest,
  after: Forest,
  makers: [Size],
  grown: [Size],
  sets: [Set<Size>],
  rank: Size,
) {
  require after.extends(before) and are_makers(makers, before, sets) and rank < sets.size
  require grown.size == after.groups.size and grown[..makers.size] == makers
  require every group in makers.size..grown.size {
    grown[group] == rank and stands_for(after, group, sets[rank])
  }

  claim are_makers(grown, after, sets)

  prove every group, maker in makers { stands_for(after, group, sets[maker]) } by {
    keeps_standing_for(before, after, group, sets[maker])
  }
}

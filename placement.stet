// Decides what becomes of each set. The strongest goes first, and nothing that's in the tree is
// ever taken out, so a set can only give way to a stronger one. Items are numbers here, and a set
// is known by its rank.

part proofs/makers

import ./crossing { Crossing, are_numbered, cross, explain }
import ./forest { Forest, Pieces }
import ./hierarchy { OnConflict }
import ./mend {
  Mend, beneath, distance, fits, is_allowed, is_best, is_crossed, is_no_worse, is_past_mending,
  mend_within,
}

pub type Placement =
  | kept(Size)
  | mended(Size, Crossing)
  | split(List<Size>, Crossing)
  | set_aside(Crossing)
  | empty

// There's a placement for each set.
pub data Layout { forest: Forest, placements: List<Placement> }

// The items beneath the placement's groups are exactly the set's, and each is beneath only one. A
// mended set just has a group.
pub spec fn is_exact(forest: Forest, set: Set<Size>, placement: Placement) -> Bool {
  match placement {
    :kept(group) => group < forest.groups.size
      and every item: Size { forest.holds(group, item) == set.has(item) }
    :mended(group, _) => group < forest.groups.size
    :split(pieces, _) => (every piece in pieces { piece < forest.groups.size })
      and every item: Size { forest.count_holding(pieces, item) == Int(set.has(item)) }
    :set_aside(_) => true
    :empty => set.is_empty()
  }
}

// The set gave way as the caller chose, and to a stronger set that it crosses and that's in the
// tree.
pub spec fn is_justified(
  sets: [Set<Size>],
  placements: [Placement],
  rank: Int,
  on_conflict: OnConflict,
) -> Bool {
  match placements.get(rank) {
    some(:mended(_, crossing)) => blames(sets, placements, rank, crossing)
    some(:split(_, crossing)) => on_conflict is :split and blames(sets, placements, rank, crossing)
    some(:set_aside(crossing)) =>
      on_conflict is :set_aside and blames(sets, placements, rank, crossing)
    else => true
  }
}

pub spec fn blames(
  sets: [Set<Size>],
  placements: [Placement],
  rank: Int,
  crossing: Crossing,
) -> Bool {
  crossing.is_real(sets) and crossing.weaker == rank and is_in_tree(placements, crossing.stronger)
}

pub spec fn are_real(placements: [Placement], sets: [Set<Size>]) -> Bool {
  every placement in placements {
    if placement is :mended(_, crossing) | :split(_, crossing) | :set_aside(crossing) {
      crossing.is_real(sets)
    }
  }
}

pub spec fn is_in_tree(placements: [Placement], rank: Int) -> Bool {
  placements.get(rank) is some(:kept(_) | :mended(_, _) | :split(_, _))
}

// The set at this rank was kept as the group or mended into it, or has it as a piece.
pub spec fn owns(placements: [Placement], rank: Int, group: Size) -> Bool {
  match placements.get(rank) {
    some(:kept(own) | :mended(own, _)) => own == group
    some(:split(pieces, _)) => pieces.has(group)
    else => false
  }
}

// The set at this rank has a group that crosses `set`.
pub spec fn is_in_way(forest: Forest, placements: [Placement], rank: Int, set: Set<Size>) -> Bool {
  any group: Size { owns(placements, rank, group) and forest.crosses(group, set) }
}

// A set that's stronger than `rank` has a group that crosses `set`, and has just one of a and b.
pub spec fn are_parted(
  forest: Forest,
  placements: [Placement],
  rank: Int,
  set: Set<Size>,
  a: Size,
  b: Size,
) -> Bool {
  any stronger in 0..rank {
    any group: Size {
      owns(placements, stronger, group)
        and forest.crosses(group, set)
        and forest.holds(group, a) != forest.holds(group, b)
    }
  }
}

// If the set at this rank gave way, it blames the first set that has a group in its way. If it was
// split, it was only cut where a stronger set's group parts its items.
pub spec fn is_forced(forest: Forest, placements: [Placement], rank: Int, set: Set<Size>) -> Bool {
  placement = placements.get(rank) else return false
  (if placement is :mended(_, crossing) | :split(_, crossing) | :set_aside(crossing) {
    crossing.stronger < rank
      and is_in_way(forest, placements, crossing.stronger, set)
      and every earlier in 0..crossing.stronger { not is_in_way(forest, placements, earlier, set) }
  })
    and if placement is :split(pieces, _) {
      every piece in pieces {
        every inside: Size {
          every outside: Size {
            if forest.holds(piece, inside)
                and set.has(outside)
                and not forest.holds(piece, outside) {
              are_parted(forest, placements, rank, set, inside, outside)
            }
          }
        }
      }
    }
}

// These items cross no group of a set that's stronger than `rank`.
pub spec fn fits_stronger(
  forest: Forest,
  placements: [Placement],
  rank: Int,
  items: [Int],
) -> Bool {
  every stronger in 0..rank {
    every group: Size {
      if owns(placements, stronger, group) { not is_crossed(forest, group, items) }
    }
  }
}

// If the set at this rank gave way, it got its best mend, or else the allowance covered no mend.
pub spec fn is_mended_if_allowed(
  forest: Forest,
  placements: [Placement],
  rank: Int,
  set: Set<Size>,
  allowance: Int,
) -> Bool {
  opaque
  count = forest.homes.size
  match placements.get(rank) {
    some(:mended(group, _)) => is_allowed(
      distance(count, set, beneath(forest, group)),
      set.size,
      allowance,
    )
      and every other: List<Int> {
        if fits_stronger(forest, placements, rank, other) {
          is_no_worse(count, set, beneath(forest, group), other)
        }
      }
    some(:split(_, _) | :set_aside(_)) => every other: List<Int> {
      if fits_stronger(forest, placements, rank, other) {
        not is_allowed(distance(count, set, other), set.size, allowance)
      }
    }
    else => true
  }
}

// `choices` says what to do with each set, if it has to give way and isn't mended.
pub fn lay_out(
  sets: [Set<Size>],
  item_count: Size,
  choices: [OnConflict],
  allowance: Int,
) -> Layout {
  proved require are_numbered(sets, item_count) and choices.size == sets.size
  claim result.forest.homes.size == item_count and result.placements.size == sets.size
  claim every rank, set in sets { is_exact(result.forest, set, result.placements[rank]) }
  claim every rank in 0..sets.size { is_justified(sets, result.placements, rank, choices[rank]) }
  claim every rank, set in sets { is_forced(result.forest, result.placements, rank, set) }
  claim every rank, set in sets {
    is_mended_if_allowed(result.forest, result.placements, rank, set, allowance)
  }

  claim every group in 0..result.forest.groups.size {
    any rank in 0..sets.size { owns(result.placements, rank, group) }
  }

  var forest = Forest.new(item_count), placements = List<Placement>()

  // For each group, the set that it was made for.
  var makers = List<Size>()
  for rank, set in sets {
    invariant forest.homes.size == item_count and placements.size == rank
    invariant every done in 0..rank { is_exact(forest, sets[done], placements[done]) }
    invariant every done in 0..rank { is_justified(sets, placements, done, choices[done]) }
    invariant makers.size == forest.groups.size and every group, maker in makers {
      maker < rank and is_in_tree(placements, maker) and stands_for(forest, group, sets[maker])
    }

    invariant are_first_owners(makers, placements)
    invariant every done in 0..rank { is_forced(forest, placements, done, sets[done]) }

    // Later groups are weaker sets', so they have no bearing on an earlier mend.
    invariant every done in 0..rank {
      is_mended_if_allowed(forest, placements, done, sets[done], allowance)
    }

    spec before = forest
    spec earlier = placements
    pieces = forest.cut(set)
    proof forest.under_places(pieces)
    if forest.oldest_crossed(pieces) is some(crossed) {
      prove every group in 0..crossed + 1 {
        forest.crosses(group, set) == forest.separates(group, pieces)
      } by {
        forest.crossed_is_separating(set, pieces, group)
      }

      proof crosses_maker(forest, crossed, sets[makers[crossed]], set)
      crossing = explain(sets, makers[crossed], rank)
      found = mend_within(forest, set, allowance)
      placements.push(match (found, choices[rank]) {
        (some(mend), _) => :mended(mend.graft(edit forest), crossing)
        (none, :set_aside) => :set_aside(crossing)
        (none, :split) => :split(forest.graft_all(pieces), crossing)
      })

      prove if placements[rank] is :mended(group, _) {
        found is some(mend) and identical(beneath(forest, group), mend.items(before))
      } by {
        if placements[rank] is :mended(group, _) and found is some(mend) {
          grafted_items(before, forest, mend, group)
        }
      }

      proof new_is_forced(before, forest, placements, makers, set, pieces, crossed)
    } else if pieces.is_empty() {
      placements.push(:empty)
    } else {
      placements.push(:kept(forest.graft(pieces.key_at(0), pieces.value_at(0))))
    }

    prove forest.extends(before)
    prove is_exact(forest, set, placements[rank])
    prove every done in 0..rank { is_exact(forest, sets[done], placements[done]) } by {
      stays_exact(before, forest, sets[done], placements[done])
    }

    prove every group, maker in makers { stands_for(forest, group, sets[maker]) } by {
      keeps_standing_for(before, forest, group, sets[maker])
    }

    prove every group in before.groups.size..forest.groups.size {
      stands_for(forest, group, set)
    } by {
      if placements[rank] is :mended(_, _) {
        mend_stands_for(before, forest, group, set)
      } else {
        piece_stands_for(before, forest, group, set, pieces)
      }
    }

    prove every done in 0..rank {
      is_mended_if_allowed(forest, placements, done, sets[done], allowance)
    } by {
      stays_mended(before, forest, earlier, placements, makers, done, sets[done], allowance)
    }

    proof new_is_mended(before, forest, placements, makers, set, allowance)

    prove every done in 0..rank { is_forced(forest, placements, done, sets[done]) } by {
      stays_forced(before, forest, earlier, placements, makers, done, sets[done])
    }

    spec old_makers = makers
    makers.grow_to(forest.groups.size, rank)
    proof one_more_owner(old_makers, makers, earlier, placements)
  }

  Layout { forest, placements }
}

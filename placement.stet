// Decides what becomes of each set. The strongest goes first, and nothing that's in the tree is
// ever taken out, so a set can only give way to a stronger one. Items are numbers here, and a set
// is known by its rank.

part proofs/makers

import ./crossing { Crossing, are_numbered, cross, explain }
import ./forest { Forest, Pieces }
import ./hierarchy { OnConflict }

pub type Placement = kept(Size) | split(List<Size>, Crossing) | set_aside(Crossing) | empty

// There's a placement for each set.
pub data Layout { forest: Forest, placements: List<Placement> }

// The items beneath the placement's groups are exactly the set's, and each is beneath only one.
pub spec fn is_exact(forest: Forest, set: Set<Size>, placement: Placement) -> Bool {
  match placement {
    :kept(group) => group < forest.groups.size
      and every item: Size { forest.holds(group, item) == set.has(item) }
    :split(pieces, _) => (every piece in pieces { piece < forest.groups.size })
      and every item: Size { forest.count_holding(pieces, item) == Int(set.has(item)) }
    :set_aside(_) => true
    :empty => set.is_empty()
  }
}

// The set gave way as the caller chose, and to a stronger set that it crosses and that's in the
// tree.
pub spec fn is_justified(
  sets: [Set<Size>],
  placements: [Placement],
  rank: Int,
  on_conflict: OnConflict,
) -> Bool {
  match placements.get(rank) {
    some(:split(_, crossing)) => on_conflict is :split and blames(sets, placements, rank, crossing)
    some(:set_aside(crossing)) =>
      on_conflict is :set_aside and blames(sets, placements, rank, crossing)
    else => true
  }
}

pub spec fn blames(
  sets: [Set<Size>],
  placements: [Placement],
  rank: Int,
  crossing: Crossing,
) -> Bool {
  crossing.is_real(sets) and crossing.weaker == rank and is_in_tree(placements, crossing.stronger)
}

pub spec fn are_real(placements: [Placement], sets: [Set<Size>]) -> Bool {
  every placement in placements {
    if placement is :split(_, crossing) | :set_aside(crossing) { crossing.is_real(sets) }
  }
}

pub spec fn is_in_tree(placements: [Placement], rank: Int) -> Bool {
  placements.get(rank) is some(:kept(_) | :split(_, _))
}

pub fn lay_out(sets: [Set<Size>], item_count: Size, on_conflict: OnConflict) -> Layout {
  proved require are_numbered(sets, item_count)
  claim result.forest.homes.size == item_count and result.placements.size == sets.size
  claim every rank, set in sets { is_exact(result.forest, set, result.placements[rank]) }
  claim every rank in 0..sets.size { is_justified(sets, result.placements, rank, on_conflict) }

  var forest = Forest.new(item_count), placements = List<Placement>()

  // For each group, the set that it was made for.
  var makers = List<Size>()
  for rank, set in sets {
    invariant forest.homes.size == item_count and placements.size == rank
    invariant every done in 0..rank { is_exact(forest, sets[done], placements[done]) }
    invariant every done in 0..rank { is_justified(sets, placements, done, on_conflict) }
    invariant makers.size == forest.groups.size and every group, maker in makers {
      maker < rank and is_in_tree(placements, maker) and is_made_for(forest, group, sets[maker])
    }

    spec before = forest
    pieces = forest.cut(set)
    proof forest.under_places(pieces)
    if forest.oldest_crossed(pieces) is some(crossed) {
      prove every group in 0..crossed + 1 {
        forest.crosses(group, set) == forest.separates(group, pieces)
      } by {
        forest.crossed_is_separating(set, pieces, group)
      }

      proof crosses_maker(forest, crossed, sets[makers[crossed]], set)
      crossing = explain(sets, makers[crossed], rank)
      placements.push(match on_conflict {
        :set_aside => :set_aside(crossing)
        :split => :split(forest.graft_all(pieces), crossing)
      })
    } else if pieces.is_empty() {
      placements.push(:empty)
    } else {
      placements.push(:kept(forest.graft(pieces.key_at(0), pieces.value_at(0))))
    }

    prove forest.extends(before)
    prove is_exact(forest, set, placements[rank])
    prove every done in 0..rank { is_exact(forest, sets[done], placements[done]) } by {
      stays_exact(before, forest, sets[done], placements[done])
    }

    prove every group, maker in makers { is_made_for(forest, group, sets[maker]) } by {
      stays_made_for(before, forest, group, sets[maker])
    }

    prove every group in before.groups.size..forest.groups.size {
      is_made_for(forest, group, set)
    } by {
      piece_is_made_for(before, forest, group, set, pieces)
    }

    makers.grow_to(forest.groups.size, rank)
  }

  Layout { forest, placements }
}

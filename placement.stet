// Decides what becomes of each set. The strongest goes first, and nothing that's in the tree is
// ever taken out, so a set can only give way to a stronger one. Items are numbers here, and a set
// is known by its rank.

import ./crossing { Crossing, are_numbered, crossing_at }
import ./forest { Forest }
import ./hierarchy { OnConflict }

pub type Placement = kept(Size) | split(List<Size>, Crossing) | set_aside(Crossing) | empty

// There's a placement for each set.
pub data Layout { forest: Forest, placements: List<Placement> }

// The items beneath the placement's groups are exactly the set's, and each is beneath only one.
pub spec fn is_exact(forest: Forest, set: Set<Size>, placement: Placement) -> Bool {
  match placement {
    :kept(group) => group < forest.groups.size
      and every item: Size { forest.holds(group, item) == set.has(item) }
    :split(pieces, _) => (every piece in pieces { piece < forest.groups.size })
      and every item: Size { forest.count_holding(pieces, item) == Int(set.has(item)) }
    :set_aside(_) => true
    :empty => set.is_empty()
  }
}

proof fn stays_exact(before: Forest, after: Forest, set: Set<Size>, placement: Placement) {
  require after.extends(before) and is_exact(before, set, placement)
  claim is_exact(after, set, placement)

  if placement is :split(pieces, _) { after.same_counts(before, pieces) }
}

pub fn lay_out(sets: [Set<Size>], item_count: Size, on_conflict: OnConflict) -> Layout {
  proved require are_numbered(sets, item_count)
  claim result.forest.homes.size == item_count and result.placements.size == sets.size
  claim every rank, set in sets { is_exact(result.forest, set, result.placements[rank]) }

  var forest = Forest.new(item_count), placements = List<Placement>()

  // For each group, the set that it was made for.
  var makers = List<Size>()
  for rank, set in sets {
    invariant forest.homes.size == item_count and placements.size == rank
    invariant every done in 0..rank { is_exact(forest, sets[done], placements[done]) }

    spec before = forest
    pieces = forest.cut(set)
    proof forest.under_places(pieces)
    if forest.oldest_crossed(pieces) is some(crossed) {
      crossing = explain(sets, makers[crossed], rank)
      placements.push(match on_conflict {
        :set_aside => :set_aside(crossing)
        :split => :split(forest.graft_all(pieces), crossing)
      })
    } else if pieces.is_empty() {
      placements.push(:empty)
    } else {
      placements.push(:kept(forest.graft(pieces.key_at(0), pieces.value_at(0))))
    }

    prove forest.extends(before)
    prove is_exact(forest, set, placements[rank])
    prove every done in 0..rank { is_exact(forest, sets[done], placements[done]) } by {
      stays_exact(before, forest, sets[done], placements[done])
    }

    makers.grow_to(forest.groups.size, rank)
  }

  Layout { forest, placements }
}

// The stronger set made the oldest group that the weaker one crosses. That may be only a piece, but
// the two whole sets cross as well: a set that crosses a piece from inside the split set also
// crosses the older group that cut it.
fn explain(sets: [Set<Size>], stronger: Size, weaker: Size) -> Crossing {
  for item in sets[weaker] {
    if sets[stronger].has(item) {
      return crossing_at(sets, stronger, weaker, item) else panic("the sets are nested")
    }
  }

  panic("the sets are disjoint")
}

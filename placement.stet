// Decides what becomes of each set. The strongest goes first, and nothing that's in the tree is
// ever taken out, so a set can only give way to a stronger one. Items are numbers here, and a set
// is known by its rank.

import ./crossing { Crossing, crossing_at }
import ./forest { Forest, Pieces }
import ./hierarchy { OnConflict }

pub type Placement = kept(Size) | split(List<Size>, Crossing) | set_aside(Crossing) | empty

// There's a placement for each set.
pub data Layout { forest: Forest, placements: List<Placement> }

pub fn lay_out(sets: [Set<Size>], item_count: Size, on_conflict: OnConflict) -> Layout {
  var forest = Forest.new(item_count), placements = List<Placement>()

  // For each group, the set that it was made for.
  var makers = List<Size>()
  for rank, set in sets {
    pieces = forest.cut(set)
    if forest.oldest_crossed(pieces) is some(crossed) {
      crossing = explain(sets, makers[crossed], rank)
      placements.push(match on_conflict {
        :set_aside => :set_aside(crossing)
        :split => :split(graft_all(edit forest, pieces), crossing)
      })
    } else if pieces.is_empty() {
      placements.push(:empty)
    } else {
      placements.push(:kept(forest.graft(pieces.key_at(0), pieces.value_at(0))))
    }

    makers.grow_to(forest.groups.size, rank)
  }

  Layout { forest, placements }
}

fn graft_all(edit forest: Forest, pieces: Pieces) -> List<Size> {
  var groups = List<Size>()
  for parent, piece in pieces { groups.push(forest.graft(parent, piece)) }
  groups.sorted()
}

// The stronger set made the oldest group that the weaker one crosses. That may be only a piece, but
// the two whole sets cross as well: a set that crosses a piece from inside the split set also
// crosses the older group that cut it.
fn explain(sets: [Set<Size>], stronger: Size, weaker: Size) -> Crossing {
  for item in sets[weaker] {
    if sets[stronger].has(item) {
      return crossing_at(sets, stronger, weaker, item) else panic("the sets are nested")
    }
  }

  panic("the sets are disjoint")
}

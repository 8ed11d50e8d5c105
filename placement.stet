// Decides what becomes of each set. The strongest goes first, and nothing that's in the tree is
// ever taken out, so a set can only give way to a stronger one. Items are numbers here, and a set
// is known by its rank.

part proofs/makers, proofs/placing

import ./crossing { Crossing, are_numbered, cross, explain }
import ./forest { Forest, Pieces }
import ./hierarchy { OnConflict }
import ./mend {
  Mend, beneath, distance, fits, is_allowed, is_best, is_crossed, is_no_worse, is_past_mending,
  mend_within,
}

pub type Placement =
  | kept(Size)
  | mended(Size, Crossing)
  | split(List<Size>, Crossing)
  | set_aside(Crossing)
  | empty

// There's a placement for each set.
pub data Layout { forest: Forest, placements: List<Placement> }

// The items beneath the placement's groups are exactly the set's, and each is beneath only one. A
// mended set just has a group.
pub spec fn is_exact(forest: Forest, set: Set<Size>, placement: Placement) -> Bool {
  match placement {
    :kept(group) => group < forest.groups.size
      and every item: Size { forest.holds(group, item) == set.has(item) }
    :mended(group, _) => group < forest.groups.size
    :split(pieces, _) => (every piece in pieces { piece < forest.groups.size })
      and every item: Size { forest.count_holding(pieces, item) == Int(set.has(item)) }
    :set_aside(_) => true
    :empty => set.is_empty()
  }
}

// If the set gave way, it was to a stronger set that it crosses and that's in the tree. If it was
// split or set aside, that followed `choice`, which may be a stronger copy's and not its own.
pub spec fn is_justified(
  sets: [Set<Size>],
  placements: [Placement],
  rank: Int,
  choice: OnConflict,
) -> Bool {
  match placements.get(rank) {
    some(:mended(_, crossing)) => blames(sets, placements, rank, crossing)
    some(:split(_, crossing)) => choice is :split and blames(sets, placements, rank, crossing)
    some(:set_aside(crossing)) => choice is :set_aside and blames(sets, placements, rank, crossing)
    else => true
  }
}

pub spec fn blames(
  sets: [Set<Size>],
  placements: [Placement],
  rank: Int,
  crossing: Crossing,
) -> Bool {
  crossing.is_real(sets) and crossing.weaker == rank and is_in_tree(placements, crossing.stronger)
}

pub spec fn are_real(placements: [Placement], sets: [Set<Size>]) -> Bool {
  every placement in placements {
    if placement is :mended(_, crossing) | :split(_, crossing) | :set_aside(crossing) {
      crossing.is_real(sets)
    }
  }
}

pub spec fn is_in_tree(placements: [Placement], rank: Int) -> Bool {
  placements.get(rank) is some(:kept(_) | :mended(_, _) | :split(_, _))
}

// The set was kept as the group or mended into it, or has it as a piece.
pub spec fn Placement.has(self, group: Size) -> Bool {
  match self {
    :kept(own) | :mended(own, _) => own == group
    :split(pieces, _) => pieces.has(group)
    :set_aside(_) | :empty => false
  }
}

pub spec fn owns(placements: [Placement], rank: Int, group: Size) -> Bool {
  placements.get(rank) is some(placement) and placement.has(group)
}

// The set at this rank has a group that crosses `set`.
pub spec fn is_in_way(forest: Forest, placements: [Placement], rank: Int, set: Set<Size>) -> Bool {
  any group: Size { owns(placements, rank, group) and forest.crosses(group, set) }
}

// A set that's stronger than `rank` has a group that crosses `set`, and has just one of a and b.
pub spec fn are_parted(
  forest: Forest,
  placements: [Placement],
  rank: Int,
  set: Set<Size>,
  a: Size,
  b: Size,
) -> Bool {
  any stronger in 0..rank {
    any group: Size {
      owns(placements, stronger, group)
        and forest.crosses(group, set)
        and forest.holds(group, a) != forest.holds(group, b)
    }
  }
}

// If the set at this rank gave way, it blames the first set that has a group in its way. If it was
// split, it was only cut where a stronger set's group parts its items.
pub spec fn is_forced(forest: Forest, placements: [Placement], rank: Int, set: Set<Size>) -> Bool {
  placement = placements.get(rank) else return false
  (if placement is :mended(_, crossing) | :split(_, crossing) | :set_aside(crossing) {
    crossing.stronger < rank
      and is_in_way(forest, placements, crossing.stronger, set)
      and every earlier in 0..crossing.stronger { not is_in_way(forest, placements, earlier, set) }
  })
    and if placement is :split(pieces, _) {
      every piece in pieces {
        every inside: Size {
          every outside: Size {
            if forest.holds(piece, inside)
                and set.has(outside)
                and not forest.holds(piece, outside) {
              are_parted(forest, placements, rank, set, inside, outside)
            }
          }
        }
      }
    }
}

// These items cross no group of a set that's stronger than `rank`.
pub spec fn fits_stronger(
  forest: Forest,
  placements: [Placement],
  rank: Int,
  items: [Int],
) -> Bool {
  every stronger in 0..rank {
    every group: Size {
      if owns(placements, stronger, group) { not is_crossed(forest, group, items) }
    }
  }
}

// If the set at this rank gave way, it got its best mend, or else the allowance covered no mend.
pub spec fn is_mended_if_allowed(
  forest: Forest,
  placements: [Placement],
  rank: Int,
  set: Set<Size>,
  allowance: Int,
) -> Bool {
  opaque
  count = forest.homes.size
  match placements.get(rank) {
    some(:mended(group, _)) => is_allowed(
      distance(count, set, beneath(forest, group)),
      set.size,
      allowance,
    )
      and every other: List<Int> {
        if fits_stronger(forest, placements, rank, other) {
          is_no_worse(count, set, beneath(forest, group), other)
        }
      }
    some(:split(_, _) | :set_aside(_)) => every other: List<Int> {
      if fits_stronger(forest, placements, rank, other) {
        not is_allowed(distance(count, set, other), set.size, allowance)
      }
    }
    else => true
  }
}

// The sets that have been placed so far follow all of those rules.
pub spec fn are_well_placed(
  forest: Forest,
  placements: [Placement],
  sets: [Set<Size>],
  choices: [OnConflict],
  allowance: Int,
) -> Bool {
  placements.size <= sets.size and choices.size == sets.size and every rank in 0..placements.size {
    is_exact(forest, sets[rank], placements[rank])
      and is_justified(sets, placements, rank, choices[rank])
      and is_forced(forest, placements, rank, sets[rank])
      and is_mended_if_allowed(forest, placements, rank, sets[rank], allowance)
  }
}

pub spec fn Layout.owns_every_group(self) -> Bool {
  every group in 0..@forest.groups.size {
    any rank in 0..@placements.size { owns(@placements, rank, group) }
  }
}

// `choices` says what to do with each set, if it has to give way and isn't mended.
pub fn lay_out(
  sets: [Set<Size>],
  item_count: Size,
  choices: [OnConflict],
  allowance: Int,
) -> Layout {
  proved require are_numbered(sets, item_count) and choices.size == sets.size
  claim result.forest.homes.size == item_count and result.placements.size == sets.size
  claim are_well_placed(result.forest, result.placements, sets, choices, allowance)
  claim result.owns_every_group()

  var forest = Forest.new(item_count), placements = List<Placement>()
  placements.reserve(sets.size)

  // For each group, the set that it was made for.
  var makers = List<Size>()
  for rank, choice in choices {
    invariant forest.homes.size == item_count and placements.size == rank

    // The sets so far follow the rules, whatever has been added since.
    invariant are_well_placed(forest, placements, sets, choices, allowance)

    // The maker of the oldest group in a set's way is the strongest set in its way.
    invariant are_makers(makers, forest, sets) and are_first_owners(makers, placements)

    spec before = forest
    spec old_makers = makers
    placement = place(edit forest, makers, sets, rank, choice, allowance)
    proof one_more_placed(before, forest, placements, placement, makers, sets, choices, allowance)
    makers.grow_to(forest.groups.size, rank)
    proof more_makers(before, forest, old_makers, makers, sets, rank)
    placements.push(placement)
  }

  Layout { forest, placements }
}

// Decides what becomes of the set at this rank, and adds any groups that it needs. The forest has
// just the stronger sets' groups.
fn place(
  edit forest: Forest,
  makers: [Size],
  sets: [Set<Size>],
  rank: Size,
  choice: OnConflict,
  allowance: Int,
) -> Placement {
  proved require are_numbered(sets, forest.homes.size) and rank < sets.size
  proved require are_makers(makers, forest, sets) and every maker in makers { maker < rank }
  claim is_exact(forest, sets[rank], result)
  claim grew_for(old forest, forest, sets[rank], result)
  claim blames_oldest(old forest, makers, sets, rank, result)
  claim gave_way_by_rule(old forest, forest, sets[rank], choice, allowance, result)

  set = sets[rank]
  pieces = forest.cut(set)
  spec before = forest
  proof forest.under_places(pieces)
  placement: Placement = if forest.oldest_crossed(pieces) is some(crossed) {
    proof crosses_maker(forest, crossed, sets[makers[crossed]], set, pieces)
    crossing = explain(sets, makers[crossed], rank)
    match (mend_within(forest, set, allowance), choice) {
      (some(mend), _) => :mended(mend.graft(edit forest), crossing)
      (none, :set_aside) => :set_aside(crossing)
      (none, :split) => :split(forest.graft_all(pieces), crossing)
    }
  } else if pieces.is_empty() {
    :empty
  } else {
    :kept(forest.graft(pieces.key_at(0), pieces.value_at(0)))
  }

  proof pieces_are_cut_off(before, forest, set, pieces)
  proof new_groups_stand_for(before, forest, set, pieces)
  placement
}

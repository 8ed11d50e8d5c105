// Lemmas that carry facts about ranks and numbers over to the caller's names and items.

part of hierarchy

// The conflict is between the crossing's two sets.
spec fn is_described<Item: Key + Copy + Owned>(
  conflict: Conflict<Item>,
  crossing: Crossing,
  sets: [NamedSet<Item>],
  catalog: Catalog<Item>,
) -> Bool {
  catalog.ranking.get(crossing.stronger) is some(stronger)
    and catalog.ranking.get(crossing.weaker) is some(weaker)
    and conflict.is_between(sets, stronger, weaker)
}

// The set at this rank has its placement as its outcome.
spec fn is_reported<Item: Key + Copy + Owned>(
  outcomes: Map<Text, Outcome<Item>>,
  sets: [NamedSet<Item>],
  catalog: Catalog<Item>,
  placements: [Placement],
  rank: Int,
) -> Bool {
  position = catalog.ranking.get(rank) else return false
  set = sets.get(position) else return false
  outcome = outcomes.get(set.name) else return false
  placement = placements.get(rank) else return false
  match placement {
    :kept(group) => outcome is :kept(same) and same == group
    :mended(group, crossing) => outcome is :mended(same, _, conflict)
      and same == group
      and is_described(conflict, crossing, sets, catalog)
    :split(pieces, crossing) => outcome is :split(same, conflict)
      and same == pieces
      and is_described(conflict, crossing, sets, catalog)
    :set_aside(crossing) =>
      outcome is :set_aside(conflict) and is_described(conflict, crossing, sets, catalog)
    :empty => outcome is :empty
  }
}

// If the set at this rank was mended, its correction lists each item in which its group differs.
spec fn is_corrected<Item: Key + Copy + Owned>(
  outcomes: Map<Text, Outcome<Item>>,
  sets: [NamedSet<Item>],
  catalog: Catalog<Item>,
  forest: Forest,
  placements: [Placement],
  rank: Int,
) -> Bool {
  position = catalog.ranking.get(rank) else return false
  set = sets.get(position) else return false
  given = catalog.members.get(rank) else return false
  if placements.get(rank) is some(:mended(group, _)) {
    outcomes.get(set.name) is some(:mended(_, correction, _))
      and correction.leads_to(forest, group, given, catalog.items)
  }
}

spec fn Correction.leads_to<Item: Key + Copy + Owned>(
  self,
  forest: Forest,
  group: Int,
  given: Set<Size>,
  items: Set<Item>,
) -> Bool {
  every item: Item {
    @added.count_of(item) == Int(
      items.position(item) is some(number) and forest.holds(group, number) and not given.has(number)
    )
      and @dropped.count_of(item) == Int(
        items.position(item) is some(number)
          and given.has(number)
          and not forest.holds(group, number)
      )
  }
}

spec fn is_assembled<Item: Key + Copy + Owned>(
  tree: Hierarchy<Item>,
  sets: [NamedSet<Item>],
  catalog: Catalog<Item>,
  layout: Layout,
) -> Bool {
  catalog.describes(sets)
    and layout.placements.size == sets.size
    and is_in_rank_order(tree.outcomes, sets, catalog.ranking)
    and identical(tree.items, catalog.items)
    and identical(tree.forest, layout.forest)
    and every rank in 0..sets.size {
      is_reported(tree.outcomes, sets, catalog, layout.placements, rank)
        and is_corrected(tree.outcomes, sets, catalog, layout.forest, layout.placements, rank)
    }
}

proof fn members_by_name<Item: Key + Copy + Owned>(
  tree: Hierarchy<Item>,
  sets: [NamedSet<Item>],
  catalog: Catalog<Item>,
  layout: Layout,
  rank: Size,
) {
  require is_assembled(tree, sets, catalog, layout) and rank < sets.size
  require is_exact(layout.forest, catalog.members[rank], layout.placements[rank])

  spec set = sets[catalog.ranking[rank]]
  claim tree.outcomes.get(set.name) is some(outcome) and tree.has_members_of(set, outcome)

  prove every item: Item {
    set.items.has(item)
      == (tree.items.position(item) is some(number) and catalog.members[rank].has(number))
  }

  if layout.placements[rank] is :split(pieces, _) {
    prove every item: Item {
      pieces.count(piece => tree.is_beneath(item, piece)) == Int(set.items.has(item))
    }
  }

  // A user's release needs this step, and a comment keeps it from being pruned.
  empty_by_number(catalog.members[rank], set.items, catalog.items)
}

// Keep this lemma, even if `stet prove` passes without it. As a step of `members_by_name`, which
// knows far more, it was too long a search for users' releases, even with Text items.
proof fn empty_by_number<Item: Key + Owned>(numbers: Set<Size>, items: [Item], known: Set<Item>) {
  require is_numbering(numbers, items, known)
  claim if numbers.is_empty() { items.is_empty() }

  // The first item would have a number.
  if items.size > 0 {
    prove known.position(items[0]) is some(number) and numbers.has(number)
  }
}

proof fn conflict_by_name<Item: Key + Copy + Owned>(
  tree: Hierarchy<Item>,
  sets: [NamedSet<Item>],
  catalog: Catalog<Item>,
  layout: Layout,
  rank: Size,
  on_conflict: OnConflict,
  choice: OnConflict,
) {
  require is_assembled(tree, sets, catalog, layout) and rank < sets.size
  require is_justified(catalog.members, layout.placements, rank, choice)
  require is_to_follow(sets, catalog.ranking[rank], on_conflict, choice)

  spec position = catalog.ranking[rank]
  claim tree.outcomes.get(sets[position].name) is some(outcome)
    and tree.gave_way_fairly(sets, position, outcome, on_conflict)
}

proof fn owners_by_name<Item: Key + Copy + Owned>(
  tree: Hierarchy<Item>,
  sets: [NamedSet<Item>],
  catalog: Catalog<Item>,
  layout: Layout,
) {
  require is_assembled(tree, sets, catalog, layout)
  claim every rank, position in catalog.ranking {
    every group: GroupId {
      tree.owns(sets[position].name, group) == placement.owns(layout.placements, rank, group)
    }
  }
}

proof fn crosses_by_name<Item: Key + Copy + Owned>(
  tree: Hierarchy<Item>,
  items: [Item],
  numbers: Set<Size>,
  group: GroupId,
) {
  require is_numbering(numbers, items, tree.items)
  claim tree.crosses(group, items) == tree.forest.crosses(group, numbers)

  prove every item: Item {
    items.has(item) == (tree.items.position(item) is some(number) and numbers.has(number))
  }

  prove every number: Size {
    if tree.forest.holds(group, number) or numbers.has(number) {
      number < tree.items.size
        and tree.is_beneath(tree.items.key_at(number), group) == tree.forest.holds(group, number)
        and items.has(tree.items.key_at(number)) == numbers.has(number)
    }
  }
}

// The set at this rank meets the same groups, whether it's known by its name or by its numbers.
spec fn meets_same<Item: Key + Copy + Owned>(
  tree: Hierarchy<Item>,
  sets: [NamedSet<Item>],
  catalog: Catalog<Item>,
  placements: [Placement],
  rank: Size,
) -> Bool {
  is_ranking(catalog.ranking, sets)
    and rank < sets.size
    and catalog.members.size == sets.size
    and (every group: GroupId {
      tree.crosses(group, sets[catalog.ranking[rank]].items)
        == tree.forest.crosses(group, catalog.members[rank])
    })
    and every other, position in catalog.ranking {
      every group: GroupId {
        tree.owns(sets[position].name, group) == placement.owns(placements, other, group)
      }
    }
}

proof fn first_by_name<Item: Key + Copy + Owned>(
  tree: Hierarchy<Item>,
  sets: [NamedSet<Item>],
  catalog: Catalog<Item>,
  placements: [Placement],
  rank: Size,
  first: Size,
) {
  require meets_same(tree, sets, catalog, placements, rank) and first < rank
  require placement.is_in_way(tree.forest, placements, first, catalog.members[rank])
  require every earlier in 0..first {
    not placement.is_in_way(tree.forest, placements, earlier, catalog.members[rank])
  }

  claim tree.is_first_in_way(sets[catalog.ranking[first]].name, sets, catalog.ranking[rank])

  spec items = sets[catalog.ranking[rank]].items
  prove every other, at in catalog.ranking {
    tree.is_in_way(sets[at].name, items)
      == placement.is_in_way(tree.forest, placements, other, catalog.members[rank])
  }

  prove every other, at in catalog.ranking {
    if is_stronger(sets, at, catalog.ranking[first]) { other < first }
  }
}

proof fn parted_by_name<Item: Key + Copy + Owned>(
  tree: Hierarchy<Item>,
  sets: [NamedSet<Item>],
  catalog: Catalog<Item>,
  placements: [Placement],
  rank: Size,
  a: Item,
  b: Item,
) {
  require meets_same(tree, sets, catalog, placements, rank)
  claim if tree.items.position(a) is some(x)
      and tree.items.position(b) is some(y)
      and placement.are_parted(tree.forest, placements, rank, catalog.members[rank], x, y) {
    tree.are_parted(sets, catalog.ranking[rank], a, b)
  }
}

proof fn cut_by_name<Item: Key + Copy + Owned>(
  tree: Hierarchy<Item>,
  sets: [NamedSet<Item>],
  catalog: Catalog<Item>,
  layout: Layout,
  rank: Size,
) {
  require is_assembled(tree, sets, catalog, layout) and rank < sets.size
  require is_forced(layout.forest, layout.placements, rank, catalog.members[rank])

  spec position = catalog.ranking[rank]
  claim tree.outcomes.get(sets[position].name) is some(outcome)
    and tree.gave_way_least(sets, position, outcome)

  spec items = sets[position].items
  spec numbers = catalog.members[rank]
  prove meets_same(tree, sets, catalog, layout.placements, rank) by {
    owners_by_name(tree, sets, catalog, layout)
    prove every group: GroupId {
      tree.crosses(group, items) == layout.forest.crosses(group, numbers)
    } by {
      crosses_by_name(tree, items, numbers, group)
    }
  }

  prove is_reported(tree.outcomes, sets, catalog, layout.placements, rank)
  if layout.placements[rank] is :mended(_, crossing) | :split(_, crossing) | :set_aside(crossing) {
    first_by_name(tree, sets, catalog, layout.placements, rank, crossing.stronger)
  }

  if layout.placements[rank] is :split(pieces, _) {
    prove every item in items {
      tree.items.position(item) is some(number) and numbers.has(number)
    }

    prove every piece in pieces {
      every a: Item {
        every b in items {
          if tree.is_beneath(a, piece) and not tree.is_beneath(b, piece) {
            tree.are_parted(sets, position, a, b)
          }
        }
      }
    } by {
      parted_by_name(tree, sets, catalog, layout.placements, rank, a, b)
    }

    prove tree.is_cut_by_stronger(pieces, sets, position)
  }
}

proof fn Hierarchy.inside_is_within(self, inner: GroupId, outer: GroupId) {
  require inner < @groups.size and outer < @groups.size
  claim if @is_inside(inner, outer) { is_within(@forest.groups, inner, outer) }

  prove every number in 0..@items.size {
    @is_beneath(@items.key_at(number), inner) == @forest.holds(inner, number)
      and @is_beneath(@items.key_at(number), outer) == @forest.holds(outer, number)
  }

  @forest.subset_is_within(inner, outer)
}

proof fn cross_by_number<Item: Key + Copy + Owned>(
  sets: [NamedSet<Item>],
  catalog: Catalog<Item>,
  a: Size,
  b: Size,
) {
  require catalog.describes(sets) and a < sets.size and b < sets.size
  claim if sets[catalog.ranking[a]].crosses(sets[catalog.ranking[b]]) {
    cross(catalog.members[a], catalog.members[b])
  }

  prove every item in sets[catalog.ranking[a]].items {
    catalog.items.position(item) is some(number)
      and catalog.members[a].has(number)
      and catalog.members[b].has(number) == sets[catalog.ranking[b]].items.has(item)
  }

  prove every item in sets[catalog.ranking[b]].items {
    catalog.items.position(item) is some(number)
      and catalog.members[b].has(number)
      and catalog.members[a].has(number) == sets[catalog.ranking[a]].items.has(item)
  }
}

proof fn all_conflicts_by_name<Item: Key + Copy + Owned>(
  conflicts: [Conflict<Item>],
  found: [Crossing],
  sets: [NamedSet<Item>],
  catalog: Catalog<Item>,
) {
  require catalog.describes(sets) and are_all_crossings(found, catalog.members)
  require conflicts.size == found.size
  require every at, crossing in found { is_described(conflicts[at], crossing, sets, catalog) }
  claim are_all_conflicts(conflicts, sets)

  prove every at, crossing in found {
    conflicts[at].is_between(
      sets,
      catalog.ranking[crossing.stronger],
      catalog.ranking[crossing.weaker],
    )
  }

  prove every a, stronger in catalog.ranking {
    every b, weaker in catalog.ranking {
      if is_stronger(sets, stronger, weaker) and sets[stronger].crosses(sets[weaker]) {
        any conflict in conflicts { conflict.is_between(sets, stronger, weaker) }
      }
    }
  } by {
    cross_by_number(sets, catalog, a, b)
  }
}

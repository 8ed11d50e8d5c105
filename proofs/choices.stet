// Lemmas on which choice a set follows.

part of hierarchy

proof fn copies_by_name<Item: Key + Copy + Owned>(
  sets: [NamedSet<Item>],
  catalog: Catalog<Item>,
  a: Size,
  b: Size,
) {
  require catalog.describes(sets) and a < sets.size and b < sets.size
  claim sets[catalog.ranking[a]].is_copy_of(sets[catalog.ranking[b]])
    == are_copies(catalog.members[a], catalog.members[b])

  prove every item: Item {
    number = catalog.items.position(item)
    sets[catalog.ranking[a]].items.has(item) == (number is some(n) and catalog.members[a].has(n))
      and sets[catalog.ranking[b]].items.has(item)
        == (number is some(n) and catalog.members[b].has(n))
  }
}

proof fn first_copy_by_name<Item: Key + Copy + Owned>(
  sets: [NamedSet<Item>],
  catalog: Catalog<Item>,
  rank: Size,
) {
  require catalog.describes(sets) and rank < sets.size

  spec first = first_copy(catalog.members, rank)
  claim is_first_copy(sets, catalog.ranking[first], catalog.ranking[rank])

  prove every other in 0..sets.size {
    sets[catalog.ranking[other]].is_copy_of(sets[catalog.ranking[rank]])
      == are_copies(catalog.members[other], catalog.members[rank])
  } by {
    copies_by_name(sets, catalog, other, rank)
  }
}

proof fn choice_by_name<Item: Key + Copy + Owned>(
  sets: [NamedSet<Item>],
  catalog: Catalog<Item>,
  on_conflict: OnConflict,
  own_choices: [OnConflict],
  deciders: [Size],
  rank: Size,
) {
  require catalog.describes(sets) and rank < sets.size
  require are_deciders(deciders, catalog.members, own_choices)
  require every at, position in catalog.ranking {
    own_choices[at] == sets[position].choice(on_conflict)
  }

  claim is_to_follow(sets, catalog.ranking[rank], on_conflict, own_choices[deciders[rank]])

  first_copy_by_name(sets, catalog, rank)
}

// `named` has the set at this rank exactly if another decided that it be split or set aside.
spec fn has_overruler_of<Item: Owned>(
  named: Map<Text, Text>,
  sets: [NamedSet<Item>],
  ranking: [Size],
  placements: [Placement],
  deciders: [Size],
  rank: Int,
) -> Bool {
  position = ranking.get(rank) else return false
  set = sets.get(position) else return false
  decider = deciders.get(rank) else return false
  if decider != rank and placements.get(rank) is some(:split(_, _) | :set_aside(_)) {
    ranking.get(decider) is some(at) and at < sets.size and named.get(set.name) == sets[at].name
  } else {
    not named.has(set.name)
  }
}

proof fn overruler_by_name<Item: Key + Copy + Owned>(
  tree: Hierarchy<Item>,
  sets: [NamedSet<Item>],
  catalog: Catalog<Item>,
  layout: Layout,
  on_conflict: OnConflict,
  own_choices: [OnConflict],
  deciders: [Size],
  rank: Size,
) {
  require is_assembled(tree, sets, catalog, layout) and rank < sets.size

  spec position = catalog.ranking[rank]

  require own_choices.get(rank) == sets[position].choice(on_conflict)
  require are_deciders(deciders, catalog.members, own_choices)
  require is_justified(catalog.members, layout.placements, rank, own_choices[deciders[rank]])
  require has_overruler_of(
    tree.overrulers, sets, catalog.ranking, layout.placements, deciders, rank,
  )

  claim tree.names_overruler(sets, position, on_conflict)

  first_copy_by_name(sets, catalog, rank)
}

// A set follows the first in the ranking that has its members.
proof fn follows_by_rank<Item: Equal + Owned>(
  sets: [NamedSet<Item>],
  ranking: [Size],
  on_conflict: OnConflict,
  rank: Size,
  choice: OnConflict,
) {
  require is_ranking(ranking, sets) and rank < sets.size

  spec set = sets[ranking[rank]]
  claim is_to_follow(sets, ranking[rank], on_conflict, choice) == any first in 0..rank + 1 {
    sets[ranking[first]].choice(on_conflict) == choice
      and sets[ranking[first]].is_copy_of(set)
      and every earlier in 0..first { not sets[ranking[earlier]].is_copy_of(set) }
  }
}

// A set has just one choice to follow, which depends only on itself and the stronger sets.
proof fn follows_the_same<Item: Equal + Owned>(
  sets: [NamedSet<Item>],
  ranking: [Size],
  others: [NamedSet<Item>],
  other_ranking: [Size],
  on_conflict: OnConflict,
  other_on_conflict: OnConflict,
  rank: Size,
) {
  require share_strongest(sets, ranking, others, other_ranking, rank + 1)
  require choose_alike(
    sets,
    ranking,
    others,
    other_ranking,
    on_conflict,
    other_on_conflict,
    rank + 1,
  )
  claim every ours: OnConflict {
    every theirs: OnConflict {
      if is_to_follow(sets, ranking[rank], on_conflict, ours)
          and is_to_follow(others, other_ranking[rank], other_on_conflict, theirs) {
        ours == theirs
      }
    }
  } by {
    // Each is the choice of the first copy, which has the same rank in both lists.
    follows_by_rank(sets, ranking, on_conflict, rank, ours)
    follows_by_rank(others, other_ranking, other_on_conflict, rank, theirs)
  }
}

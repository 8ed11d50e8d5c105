// The proof of the claims on `arrange`, from those on its steps.

part of hierarchy

// Each set follows the rules by its name, since it follows them by its rank.
proof fn rules_by_name<Item: Key + Copy + Owned>(
  tree: Hierarchy<Item>,
  sets: [NamedSet<Item>],
  catalog: Catalog<Item>,
  layout: Layout,
  on_conflict: OnConflict,
  own_choices: [OnConflict],
  deciders: [Size],
  choices: [OnConflict],
  allowance: Int,
) {
  require is_assembled(tree, sets, catalog, layout) and is_in_reading_order(catalog.items, sets)
  require are_well_placed(layout.forest, layout.placements, catalog.members, choices, allowance)
  require are_deciders(deciders, catalog.members, own_choices)
  require every rank, position in catalog.ranking {
    own_choices[rank] == sets[position].choice(on_conflict)
  }

  require every rank, decider in deciders { choices[rank] == own_choices[decider] }
  require every rank in 0..sets.size {
    has_overruler_of(tree.overrulers, sets, catalog.ranking, layout.placements, deciders, rank)
  }

  claim tree.accounts_for(sets, on_conflict) and tree.mends(sets, allowance)
  claim tree.names_overrulers(sets, on_conflict)

  prove every rank, position in catalog.ranking {
    tree.outcomes.get(sets[position].name) is some(outcome)
      and tree.has_members_of(sets[position], outcome)
      and tree.gave_way_fairly(sets, position, outcome, on_conflict)
      and tree.gave_way_least(sets, position, outcome)
      and tree.was_mended_if_allowed(sets, position, outcome, allowance)
  } by {
    members_by_name(tree, sets, catalog, layout, rank)
    choice_by_name(sets, catalog, on_conflict, own_choices, deciders, rank)
    conflict_by_name(tree, sets, catalog, layout, rank, on_conflict, choices[rank])
    cut_by_name(tree, sets, catalog, layout, rank)
    mend_by_name(tree, sets, catalog, layout, rank, allowance)
  }

  prove every rank, position in catalog.ranking {
    tree.names_overruler(sets, position, on_conflict)
  } by {
    overruler_by_name(tree, sets, catalog, layout, on_conflict, own_choices, deciders, rank)
  }
}

// The tree's lists of outcomes, labels and unplaced items are right.
proof fn lists_by_name<Item: Key + Copy + Owned>(
  tree: Hierarchy<Item>,
  sets: [NamedSet<Item>],
  catalog: Catalog<Item>,
  layout: Layout,
  on_conflict: OnConflict,
  allowance: Int,
) {
  require is_assembled(tree, sets, catalog, layout) and layout.owns_every_group()
  require are_all_used(catalog.members, catalog.items.size)
  require tree.accounts_for(sets, on_conflict) and tree.mends(sets, allowance)
  claim tree.lists_strongest_first(sets) and tree.labels_every_group() and tree.lists_unplaced(sets)
  claim if allowance <= 0 { tree.mends(sets, 0) and tree.has_no_mends() }

  outcomes_by_strength(tree, sets, catalog, layout)
  tree.nothing_mended(sets, allowance)
  each_group_has_a_label(tree, sets, catalog, layout)
  prove every item: Item { tree.lists_if_unplaced(item, sets) } by {
    known_if_in_a_set(sets, catalog, item)
    tree.placed_by_a_set(sets, on_conflict, item)
  }
}

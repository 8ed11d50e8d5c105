// Lemmas about the order of the outcomes, the names that are listed at each group, and the items
// that are in none.

part of hierarchy

spec fn is_in_rank_order<Item: Owned>(
  outcomes: Map<Text, Outcome<Item>>,
  sets: [NamedSet<Item>],
  ranking: [Size],
) -> Bool {
  outcomes.size == ranking.size and every rank, position in ranking {
    position < sets.size and outcomes.key_at(rank) == sets[position].name
  }
}

spec fn is_before<Item: Owned>(outcomes: Map<Text, Outcome<Item>>, name: Str, end: Int) -> Bool {
  outcomes.position(name) is some(at) and at < end
}

// The outcome's groups exist, and none is listed twice.
spec fn has_groups<Item: Owned>(outcome: Outcome<Item>, group_count: Int) -> Bool {
  match outcome {
    :kept(group) | :mended(group, _, _) => group < group_count
    :split(pieces, _) => pieces.all_distinct(piece => piece)
      and every piece in pieces { piece < group_count }
    :set_aside(_) | :empty => true
  }
}

spec fn is_unlabeled<Item: Owned>(group: Group<Item>) -> Bool {
  group.names.is_empty() and group.piece_of.is_empty() and group.mended.is_empty()
}

// The two are the same but for `names`, `piece_of` and `mended`.
spec fn differs_in_labels<Item: Owned>(a: Group<Item>, b: Group<Item>) -> Bool {
  a.parent == b.parent
    and a.children == b.children
    and identical(a.items, b.items)
    and a.size == b.size
}

// A piece that was listed twice would have its items counted twice.
proof fn pieces_differ(forest: Forest, pieces: [Size]) {
  require every piece in pieces { piece < forest.groups.size }
  require every item: Size { forest.count_holding(pieces, item) <= 1 }
  claim pieces.all_distinct(piece => piece)

  prove every piece in pieces {
    any item in 0..forest.homes.size { forest.holds(piece, item) }
  } by {
    forest.has_member(piece)
  }

  prove every later in 0..pieces.size {
    every earlier in 0..later {
      every item in 0..forest.homes.size {
        not (forest.holds(pieces[earlier], item) and forest.holds(pieces[later], item))
      }
    }
  } by {
    prove forest.count_holding(pieces, item) <= 1
  }
}

proof fn outcomes_have_groups<Item: Key + Copy + Owned>(
  outcomes: Map<Text, Outcome<Item>>,
  sets: [NamedSet<Item>],
  catalog: Catalog<Item>,
  layout: Layout,
) {
  require catalog.describes(sets)
    and layout.placements.size == sets.size
    and is_in_rank_order(outcomes, sets, catalog.ranking)
  require every rank in 0..sets.size {
    is_reported(outcomes, sets, catalog, layout.placements, rank)
      and is_exact(layout.forest, catalog.members[rank], layout.placements[rank])
  }

  claim every rank in 0..outcomes.size {
    has_groups(outcomes.value_at(rank), layout.forest.groups.size)
  } by {
    if layout.placements[rank] is :split(pieces, _) { pieces_differ(layout.forest, pieces) }
  }
}

proof fn outcomes_by_strength<Item: Key + Copy + Owned>(
  tree: Hierarchy<Item>,
  sets: [NamedSet<Item>],
  catalog: Catalog<Item>,
  layout: Layout,
) {
  require is_assembled(tree, sets, catalog, layout)
  claim tree.lists_strongest_first(sets)
}

proof fn each_group_has_a_label<Item: Key + Copy + Owned>(
  tree: Hierarchy<Item>,
  sets: [NamedSet<Item>],
  catalog: Catalog<Item>,
  layout: Layout,
) {
  require is_assembled(tree, sets, catalog, layout) and layout.owns_every_group()
  claim tree.labels_every_group()

  prove every id, group in tree.groups {
    every rank, position in catalog.ranking {
      if placement.owns(layout.placements, rank, id) {
        group.names.has(sets[position].name)
          or group.piece_of.has(sets[position].name)
          or group.mended.has(sets[position].name)
      }
    }
  }
}

proof fn known_if_in_a_set<Item: Key + Copy + Owned>(
  sets: [NamedSet<Item>],
  catalog: Catalog<Item>,
  item: Item,
) {
  require catalog.describes(sets) and are_all_used(catalog.members, catalog.items.size)
  claim catalog.items.has(item) == any set in sets { set.items.has(item) }

  prove every rank, position in catalog.ranking {
    sets[position].items.has(item)
      == (catalog.items.position(item) is some(number) and catalog.members[rank].has(number))
  }
}

proof fn Hierarchy.placed_by_a_set(
  self,
  sets: [NamedSet<Item>],
  on_conflict: OnConflict,
  item: Item,
) {
  require @accounts_for(sets, on_conflict) and @lists_strongest_first(sets)
  require @labels_every_group()
  claim (@items.position(item) is some(number) and @forest.homes[number] is not none)
    == any set in sets { @places(set, item) }

  if @items.position(item) is some(number) and @forest.homes[number] is some(home) {
    spec group = @groups[home]
    spec name = if group.names.size > 0 {
      group.names[0]
    } else if group.piece_of.size > 0 {
      group.piece_of[0]
    } else {
      group.mended[0]
    }

    prove @owns(name, home) and @is_beneath(item, home)
    if sets.first_where(set => set.name == name) is some(set) { @owns_its_items(set, home) }
  } else {
    prove every set in sets { not @places(set, item) } by {
      if @places(set, item) { @owns_each_item(set, item) }
    }
  }
}

proof fn Hierarchy.nothing_mended(self, sets: [NamedSet<Item>], allowance: Int) {
  require @mends(sets, allowance) and @lists_strongest_first(sets)
  claim if allowance <= 0 { @mends(sets, 0) and @has_no_mends() }

  prove every id, group in @groups {
    if group.mended.size > 0 { allowance > 0 }
  } by {
    prove group.mended.has(group.mended[0]) and is_mended_into(@outcomes, group.mended[0], id)
  }
}

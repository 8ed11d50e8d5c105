// Turns a layout of numbers back into the caller's names and items.

part of hierarchy

fn assemble<Item: Key + Copy + Owned>(
  sets: [NamedSet<Item>],
  catalog: Catalog<Item>,
  layout: Layout,
  deciders: [Size],
) -> Hierarchy<Item> {
  proved require catalog.describes(sets) and layout.placements.size == sets.size
  proved require layout.forest.homes.size == catalog.items.size
  proved require are_real(layout.placements, catalog.members)
  proved require deciders.size == sets.size and every decider in deciders { decider < sets.size }
  proved require every rank, placement in layout.placements {
    is_exact(layout.forest, catalog.members[rank], placement)
  }

  claim is_assembled(result, sets, catalog, layout)
  claim every rank in 0..sets.size {
    has_overruler_of(result.overrulers, sets, catalog.ranking, layout.placements, deciders, rank)
  }

  overrulers = overrulers_of(sets, catalog.ranking, layout.placements, deciders)
  outcomes = outcomes_of(layout.forest, layout.placements, sets, catalog)
  var groups = groups_of(layout.forest, catalog.items)
  proof outcomes_have_groups(outcomes, sets, catalog, layout)
  add_labels(edit groups, outcomes)

  var roots = List<GroupId>()
  for id, group in groups {
    if group.parent is none { roots.push(id) }
  }

  unplaced = homeless(layout.forest, catalog.items)
  Hierarchy {
    groups,
    roots,
    outcomes,
    unplaced,
    overrulers,
    items: catalog.items,
    forest: layout.forest,
  }
}

// The groups have the forest's links, and list exactly what's directly under each of them.
spec fn mirrors<Item: Key + Copy + Owned>(
  groups: [Group<Item>],
  forest: Forest,
  items: Set<Item>,
) -> Bool {
  items.size == forest.homes.size
    and groups.size == forest.groups.size
    and every id, group in groups {
      group.parent == forest.groups[id].parent
        and group.size == forest.groups[id].size
        and (every child: GroupId {
          group.children.has(child) == (child < groups.size and forest.groups[child].parent == id)
        })
        and every item: Item {
          group.items.has(item)
            == (items.position(item) is some(number) and forest.homes[number] == id)
        }
    }
}

// A forest only links upward. This lists what's directly under each group, and leaves out its
// names.
fn groups_of<Item: Key + Copy + Owned>(forest: Forest, items: Set<Item>) -> List<Group<Item>> {
  proved require items.size == forest.homes.size
  claim mirrors(result, forest, items)
  claim every group in result { is_unlabeled(group) }

  var children = List.filled(forest.groups.size, List<GroupId>())
  for id, node in forest.groups {
    invariant every parent, listed in children {
      every child: GroupId {
        listed.has(child) == (child < id and forest.groups[child].parent == parent)
      }
    }

    if node.parent is some(parent) { children[parent].push(id) }
  }

  var own_items = List.filled(forest.groups.size, List<Item>())
  for number, home in forest.homes {
    invariant every group, listed in own_items {
      every item: Item {
        listed.has(item)
          == (items.position(item) is some(done) and done < number and forest.homes[done] == group)
      }
    }

    if home is some(group) { own_items[group].push(items.key_at(number)) }
  }

  List.filled_by(forest.groups.size, id => Group<Item> {
    names: [],
    piece_of: [],
    parent: forest.groups[id].parent,
    children: children[id],
    items: own_items[id],
    size: forest.groups[id].size,
  })
}

fn homeless<Item: Key + Copy + Owned>(forest: Forest, items: Set<Item>) -> List<Item> {
  proved require items.size == forest.homes.size
  claim are_homeless(result, forest, items)

  var found = List<Item>()
  for number, home in forest.homes {
    if home is none { found.push(items.key_at(number)) }
  }

  found
}

// Each item that's in no group is listed once, and no other is.
spec fn are_homeless<Item: Key + Copy + Owned>(
  listed: [Item],
  forest: Forest,
  items: Set<Item>,
) -> Bool {
  every item: Item {
    listed.count_of(item)
      == Int(items.position(item) is some(number) and forest.homes.get(number) is some(none))
  }
}

// Lists each set at the groups that its outcome names.
fn add_labels<Item: Owned>(edit groups: [Group<Item>], outcomes: Map<Text, Outcome<Item>>) {
  proved require every group in groups { is_unlabeled(group) }
  proved require every at in 0..outcomes.size { has_groups(outcomes.value_at(at), groups.size) }
  claim are_labeled(groups, outcomes)
  claim every id, group in old groups { differs_in_labels(groups[id], group) }

  for at in 0..outcomes.size {
    invariant every id, group in groups {
      (every name: Text {
        group.names.has(name) == (is_before(outcomes, name, at) and is_kept_as(outcomes, name, id))
          and group.piece_of.has(name)
            == (is_before(outcomes, name, at) and has_piece(outcomes, name, id))
          and group.mended.has(name)
            == (is_before(outcomes, name, at) and is_mended_into(outcomes, name, id))
      })
        and are_in_outcome_order(group.names, outcomes)
        and are_in_outcome_order(group.piece_of, outcomes)
        and are_in_outcome_order(group.mended, outcomes)
    }

    name = outcomes.key_at(at)
    match outcomes.value_at(at) {
      :kept(group) => groups[group].names.push(name)
      :mended(group, _, _) => groups[group].mended.push(name)
      :split(pieces, _) => label_pieces(edit groups, pieces, name)
      :set_aside(_) | :empty => {}
    }
  }
}

fn label_pieces<Item: Owned>(edit groups: [Group<Item>], pieces: [GroupId], name: Str) {
  proved require pieces.all_distinct(piece => piece)
    and every piece in pieces { piece < groups.size }
  claim every id, group in old groups {
    differs_in_labels(groups[id], group)
      and groups[id].names == group.names
      and groups[id].mended == group.mended
      and groups[id].piece_of
        == if pieces.has(id) { group.piece_of + [name] } else { group.piece_of }
  }

  for at, piece in pieces {
    // Only the pieces so far have gained the name.
    invariant every id, group in old groups {
      differs_in_labels(groups[id], group)
        and groups[id].names == group.names
        and groups[id].mended == group.mended
        and groups[id].piece_of
          == if pieces[..at].has(id) { group.piece_of + [name] } else { group.piece_of }
    }

    groups[piece].piece_of.push(name)
  }
}

fn outcomes_of<Item: Key + Copy + Owned>(
  forest: Forest,
  placements: [Placement],
  sets: [NamedSet<Item>],
  catalog: Catalog<Item>,
) -> Map<Text, Outcome<Item>> {
  proved require catalog.describes(sets) and placements.size == sets.size
  proved require are_real(placements, catalog.members) and forest.homes.size == catalog.items.size
  proved require every placement in placements {
    if placement is :mended(group, _) { group < forest.groups.size }
  }

  claim every rank in 0..sets.size {
    is_corrected(result, sets, catalog, forest, placements, rank)
  }

  claim every rank in 0..sets.size { is_reported(result, sets, catalog, placements, rank) }
  claim is_in_rank_order(result, sets, catalog.ranking)

  // Only a correction needs these.
  is_any_mended = placements.any(placement => placement is :mended(_, _))
  members: List<List<Size>> = if is_any_mended { forest.members() } else { [] }
  var marks = List.filled(catalog.items.size, false)

  var outcomes = Map<Text, Outcome<Item>>()
  for rank, placement in placements {
    invariant is_in_rank_order(outcomes, sets, catalog.ranking[..rank])
    invariant marks.size == catalog.items.size and every mark in marks { not mark }
    invariant every done in 0..rank {
      is_corrected(outcomes, sets, catalog, forest, placements, done)
    }

    prove every done in 0..rank {
      sets[catalog.ranking[done]].name != sets[catalog.ranking[rank]].name
    }

    outcomes[sets[catalog.ranking[rank]].name] = match placement {
      :kept(group) => :kept(group)
      :mended(group, crossing) => :mended(
        group,
        correction_of(catalog.members[rank], members[group], catalog.items, edit marks),
        describe(crossing, sets, catalog),
      )
      :split(pieces, crossing) => :split(pieces, describe(crossing, sets, catalog))
      :set_aside(crossing) => :set_aside(describe(crossing, sets, catalog))
      :empty => :empty
    }
  }

  outcomes
}

// A set that another decided for was only overruled if it was split or set aside. Otherwise no
// choice was used.
fn overrulers_of<Item: Owned>(
  sets: [NamedSet<Item>],
  ranking: [Size],
  placements: [Placement],
  deciders: [Size],
) -> Map<Text, Text> {
  proved require has_unique_names(sets) and is_ranking(ranking, sets)
  proved require placements.size == sets.size
  proved require deciders.size == sets.size and every decider in deciders { decider < sets.size }
  claim every rank in 0..sets.size {
    has_overruler_of(result, sets, ranking, placements, deciders, rank)
  }

  var named = Map<Text, Text>()
  for rank, decider in deciders {
    invariant every later in rank..sets.size { not named.has(sets[ranking[later]].name) }
    invariant every done in 0..rank {
      has_overruler_of(named, sets, ranking, placements, deciders, done)
    }

    if decider != rank and placements[rank] is :split(_, _) | :set_aside(_) {
      named[sets[ranking[rank]].name] = sets[ranking[decider]].name
    }
  }

  named
}

fn correction_of<Item: Key + Copy + Owned>(
  set: Set<Size>,
  mended: [Size],
  items: Set<Item>,
  edit marks: [Bool],
) -> Correction<Item> {
  proved require marks.size == items.size and every mark in marks { not mark }
  proved require every number in set { number < items.size }
  proved require every number: Size { mended.count_of(number) <= Int(number < items.size) }
  claim every mark in marks { not mark }
  claim every item: Item {
    result.added.count_of(item)
        == Int(items.position(item) is some(number) and mended.has(number) and not set.has(number))
      and result.dropped.count_of(item)
        == Int(items.position(item) is some(number) and set.has(number) and not mended.has(number))
  }

  given = set.keys()
  Correction {
    added: only_in(mended, given, items, edit marks),
    dropped: only_in(given, mended, items, edit marks),
  }
}

// Returns the items whose numbers aren't among `others`, in order. Marking those is much quicker
// than making a Set of them.
fn only_in<Item: Key + Copy + Owned>(
  numbers: [Size],
  others: [Size],
  items: Set<Item>,
  edit marks: [Bool],
) -> List<Item> {
  proved require marks.size == items.size and every mark in marks { not mark }
  proved require every number in numbers { number < items.size }
  proved require every number in others { number < items.size }
  claim every mark in marks { not mark }
  claim every item: Item {
    result.count_of(item)
      == if items.position(item) is some(number) and not others.has(number) {
        numbers.count_of(number)
      } else {
        0
      }
  }

  for at, other in others {
    invariant every number in 0..marks.size { marks[number] == others[..at].has(number) }

    marks[other] = true
  }

  var found = List<Item>()
  for at, next in numbers {
    invariant every item: Item {
      found.count_of(item)
        == if items.position(item) is some(number) and not others.has(number) {
          numbers[..at].count_of(number)
        } else {
          0
        }
    }

    if not marks[next] { found.push(items.key_at(next)) }
  }

  for at, other in others {
    invariant every number in 0..marks.size {
      if marks[number] { others[at..].has(number) }
    }

    marks[other] = false
  }

  found
}

// Lemmas that carry facts about a set's best mend over to the caller's corrections.

part of hierarchy

// How many of the known items are in this list.
spec fn count_known<Item: Key + Copy + Owned>(known: Set<Item>, items: [Item]) -> Int {
  range_list(0, known.size).count(number => is_listed(known, items, number))
}

spec fn is_listed<Item: Key + Copy + Owned>(known: Set<Item>, items: [Item], number: Int) -> Bool {
  0 <= number < known.size and items.has(known.key_at(number))
}

proof fn counted_once<Item: Key + Copy + Owned>(known: Set<Item>, items: [Item]) {
  decreases items.size
  claim count_known(known, items) <= distinct_count(items) <= items.size
  claim if every item in items { known.has(item) } {
    count_known(known, items) == distinct_count(items)
  }

  claim if every item in items { items.count_of(item) <= 1 } { distinct_count(items) == items.size }

  if items.last() is some(last) {
    spec earlier = items[..items.size - 1]
    counted_once(known, earlier)

    if known.position(last) is some(at) {
      count_differs_at(
        range_list(0, known.size),
        at,
        number => is_listed(known, earlier, number),
        number => is_listed(known, items, number),
      )
    }
  }
}

proof fn size_by_number<Item: Key + Copy + Owned>(
  known: Set<Item>,
  items: [Item],
  given: Set<Size>,
) {
  require is_numbering(given, items, known)
  claim given.size == distinct_count(items)

  counted_once(known, items)
  mend.size_is_count(known.size, given)
}

// These are the numbers of the known items that the set has after the correction.
spec fn Correction.gives<Item: Key + Copy + Owned>(
  self,
  items: [Item],
  known: Set<Item>,
  numbers: [Int],
) -> Bool {
  every number in 0..known.size {
    numbers.has(number) == @applied_to(items).has(known.key_at(number))
  }
}

// A correction lists each change that it makes, though it may list more.
proof fn Correction.lists_its_changes<Item: Key + Copy + Owned>(
  self,
  items: [Item],
  known: Set<Item>,
  given: Set<Size>,
  numbers: [Int],
) {
  require is_numbering(given, items, known) and @gives(items, known, numbers)
  claim additions(known.size, given, numbers) <= @added.size
    and drops(known.size, given, numbers) <= @dropped.size

  counted_once(known, @added)
  counted_once(known, @dropped)
  count_part(
    known.size,
    number => numbers.has(number) and not is_in(given, number),
    number => is_listed(known, @added, number),
  )
}

// The correction lists each change that leads to these numbers, and no other.
spec fn Correction.is_exactly<Item: Key + Copy + Owned>(
  self,
  known: Set<Item>,
  given: Set<Size>,
  numbers: [Int],
) -> Bool {
  @added.size == additions(known.size, given, numbers)
    and @dropped.size == drops(known.size, given, numbers)
    and every item: Item {
      @added.has(item)
          == (known.position(item) is some(number)
            and numbers.has(number)
            and not given.has(number))
        and @dropped.has(item)
          == (known.position(item) is some(number)
            and given.has(number)
            and not numbers.has(number))
    }
}

proof fn Correction.lists_no_more<Item: Key + Copy + Owned>(
  self,
  forest: Forest,
  group: Size,
  given: Set<Size>,
  known: Set<Item>,
) {
  require @leads_to(forest, group, given, known) and known.size == forest.homes.size

  spec numbers = beneath(forest, group)
  claim @is_exactly(known, given, numbers)

  prove every number in 0..known.size { numbers.has(number) == forest.holds(group, number) }
  prove every item: Item {
    @added.has(item)
        == (known.position(item) is some(number) and numbers.has(number) and not given.has(number))
      and @dropped.has(item)
        == (known.position(item) is some(number) and given.has(number) and not numbers.has(number))
  }

  counted_once(known, @added)
  counted_once(known, @dropped)
  count_same(
    range_list(0, known.size),
    number => numbers.has(number) and not is_in(given, number),
    number => is_listed(known, @added, number),
  )
  count_same(
    range_list(0, known.size),
    number => is_in(given, number) and not numbers.has(number),
    number => is_listed(known, @dropped, number),
  )
}

proof fn Correction.no_worse_by_name<Item: Key + Copy + Owned>(
  self,
  other: Correction<Item>,
  sets: [NamedSet<Item>],
  items: [Item],
  known: Set<Item>,
  given: Set<Size>,
  ours: [Int],
  theirs: [Int],
) {
  require is_numbering(given, items, known) and is_in_reading_order(known, sets)
  require @is_exactly(known, given, ours) and other.gives(items, known, theirs)
  require mend.is_no_worse(known.size, given, ours, theirs)
  claim @is_no_worse(other, sets)

  other.lists_its_changes(items, known, given, theirs)
  if mend.are_same(known.size, ours, theirs) {
    mend.same_costs(known.size, given, ours, theirs)
    prove @is_part_of(other)
  } else if not mend.is_closer(known.size, given, ours, theirs) {
    prove every first in 0..known.size {
      if is_in(given, first)
          and ours.has(first)
          and not theirs.has(first)
          and every lower in 0..first { not (is_in(given, lower) and theirs.has(lower)) } {
        other.dropped.has(known.key_at(first))
          and not @dropped.has(known.key_at(first))
          and every item in @dropped {
            other.dropped.has(item) or is_read_before(sets, known.key_at(first), item)
          }
      }
    } by {
      prove every item in @dropped {
        other.dropped.has(item) or (known.position(item) is some(number) and first < number)
      }
    }
  }
}

proof fn fits_by_number<Item: Key + Copy + Owned>(
  tree: Hierarchy<Item>,
  sets: [NamedSet<Item>],
  catalog: Catalog<Item>,
  layout: Layout,
  rank: Size,
  other: Correction<Item>,
  numbers: [Int],
) {
  require is_assembled(tree, sets, catalog, layout) and rank < sets.size

  spec items = sets[catalog.ranking[rank]].items

  require tree.is_mend(other, sets, catalog.ranking[rank])
    and other.gives(items, tree.items, numbers)

  claim placement.fits_stronger(layout.forest, layout.placements, rank, numbers)

  owners_by_name(tree, sets, catalog, layout)
  prove every stronger in 0..rank {
    every group: Size {
      if placement.owns(layout.placements, stronger, group) {
        not mend.is_crossed(layout.forest, group, numbers)
      }
    }
  } by {
    prove not tree.crosses(group, other.applied_to(items))
  }
}

spec fn Correction.numbers<Item: Key + Copy + Owned>(
  self,
  items: [Item],
  known: Set<Item>,
) -> List<Int> {
  opaque

  claim result.size <= known.size and @gives(items, known, result)
  claim every number in result { 0 <= number < known.size }

  those(known.size, number => is_listed(known, @applied_to(items), number))
}

proof fn mend_by_name<Item: Key + Copy + Owned>(
  tree: Hierarchy<Item>,
  sets: [NamedSet<Item>],
  catalog: Catalog<Item>,
  layout: Layout,
  rank: Size,
  allowance: Int,
) {
  require is_assembled(tree, sets, catalog, layout)
    and rank < sets.size
    and is_in_reading_order(catalog.items, sets)
  require is_mended_if_allowed(
    layout.forest,
    layout.placements,
    rank,
    catalog.members[rank],
    allowance,
  )

  spec position = catalog.ranking[rank]
  claim tree.outcomes.get(sets[position].name) is some(outcome)
    and tree.was_mended_if_allowed(sets, position, outcome, allowance)

  spec set = sets[position]
  spec given = catalog.members[rank]
  spec known = catalog.items

  // The reported correction is what leads from the set to its group.
  prove is_corrected(tree.outcomes, sets, catalog, layout.forest, layout.placements, rank)
  size_by_number(known, set.items, given)
  if layout.placements[rank] is :mended(group, _)
      and tree.outcomes.get(set.name) is some(:mended(_, correction, _)) {
    spec ours = beneath(layout.forest, group)
    correction.lists_no_more(layout.forest, group, given, known)
    prove every other: Correction<Item> {
      if tree.is_mend(other, sets, position) { correction.is_no_worse(other, sets) }
    } by {
      spec theirs = other.numbers(set.items, known)
      fits_by_number(tree, sets, catalog, layout, rank, other, theirs)
      correction.no_worse_by_name(other, sets, set.items, known, given, ours, theirs)
    }
  } else if layout.placements[rank] is :split(_, _) | :set_aside(_) {
    prove every other: Correction<Item> {
      if tree.is_mend(other, sets, position) { not other.is_allowed(set, allowance) }
    } by {
      spec theirs = other.numbers(set.items, known)
      fits_by_number(tree, sets, catalog, layout, rank, other, theirs)
      other.lists_its_changes(set.items, known, given, theirs)
    }
  }
}

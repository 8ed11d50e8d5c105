part of hierarchy

// Two sets that cross: they share an item, and each has one that the other lacks. No tree can hold
// both. The items are about the sets as they were given, even if one was mended or split.
pub data Conflict<Item: Owned> {
  stronger: Text,
  weaker: Text,
  in_both: Item,
  only_in_stronger: Item,
  only_in_weaker: Item,
}

Conflict<Item: Owned + Shown> is Shown {
  fn text(self) -> Text {
    weaker = shown_name(@weaker)
    stronger = shown_name(@stronger)
    "{weaker} crosses {stronger}: {shown_item(@in_both)} is in both, "
      + "{shown_item(@only_in_weaker)} only in {weaker}, "
      + "and {shown_item(@only_in_stronger)} only in {stronger}"
  }
}

// Returns one conflict for every pair of sets that cross, whether or not either would be kept. They
// are ordered by their weaker set and then by their stronger one, strongest first.
pub fn all_conflicts<Item: Key + Copy + Owned>(sets: [NamedSet<Item>]) -> List<Conflict<Item>>
    fails DuplicateName {
  claim terminates
  claim never panics
  claim succeeds == has_unique_names(sets)
  claim if succeeds { are_all_conflicts(result, sets) }

  catalog = Catalog.new(sets)
  found = crossings(catalog.members, catalog.items.size)
  conflicts = found.map(crossing => describe(crossing, sets, catalog))
  proof all_conflicts_by_name(conflicts, found, sets, catalog)
  conflicts
}

fn describe<Item: Key + Copy + Owned>(
  crossing: Crossing,
  sets: [NamedSet<Item>],
  catalog: Catalog<Item>,
) -> Conflict<Item> {
  proved require catalog.describes(sets) and crossing.is_real(catalog.members)
  claim is_described(result, crossing, sets, catalog)

  Conflict {
    stronger: sets[catalog.ranking[crossing.stronger]].name,
    weaker: sets[catalog.ranking[crossing.weaker]].name,
    in_both: catalog.items.key_at(crossing.in_both),
    only_in_stronger: catalog.items.key_at(crossing.only_in_stronger),
    only_in_weaker: catalog.items.key_at(crossing.only_in_weaker),
  }
}

part of hierarchy

// Two sets that cross: they share an item, and each has one that the other lacks. No tree can hold
// both. The items are about the sets as they were given, even if one of them was split.
pub data Conflict<Item: Owned> {
  stronger: Text,
  weaker: Text,
  in_both: Item,
  only_in_stronger: Item,
  only_in_weaker: Item,
}

Conflict<Item: Owned + Shown> is Shown {
  fn text(self) -> Text {
    "{@weaker} crosses {@stronger}: {@in_both} is in both, "
      + "{@only_in_weaker} only in {@weaker}, and {@only_in_stronger} only in {@stronger}"
  }
}

// Returns one conflict for every pair of sets that cross, whether or not either would be kept. They
// are ordered by their weaker set and then by their stronger one, strongest first.
//
// This compares every two sets that share an item, so an item that's in n sets takes n² steps.
pub fn all_conflicts<Item: Key + Copy + Owned>(sets: [NamedSet<Item>]) -> List<Conflict<Item>>
    fails DuplicateName {
  catalog = Catalog.new(sets)
  crossings(catalog.members, catalog.items.size).map(found => describe(found, sets, catalog))
}

fn describe<Item: Key + Copy + Owned>(
  crossing: Crossing,
  sets: [NamedSet<Item>],
  catalog: Catalog<Item>,
) -> Conflict<Item> {
  Conflict {
    stronger: sets[catalog.ranking[crossing.stronger]].name,
    weaker: sets[catalog.ranking[crossing.weaker]].name,
    in_both: catalog.items.key_at(crossing.in_both),
    only_in_stronger: catalog.items.key_at(crossing.only_in_stronger),
    only_in_weaker: catalog.items.key_at(crossing.only_in_weaker),
  }
}

// Finds the sets that cross. Items are numbers here, and a set is known by its rank, which is its
// position in a list that has the strongest first.

pub data Crossing {
  stronger: Size,
  weaker: Size,
  in_both: Size,
  only_in_stronger: Size,
  only_in_weaker: Size,
}

pub spec fn are_numbered(sets: [Set<Size>], item_count: Int) -> Bool {
  every set in sets {
    every item in set { item < item_count }
  }
}

pub spec fn cross(a: Set<Size>, b: Set<Size>) -> Bool {
  (any item: Size { a.has(item) and b.has(item) })
    and (any item: Size { a.has(item) and not b.has(item) })
    and any item: Size { not a.has(item) and b.has(item) }
}

// The ranks are in order, and each of the three items is where its name says.
pub spec fn Crossing.is_real(self, sets: [Set<Size>]) -> Bool {
  @stronger < @weaker < sets.size
    and sets[@stronger].has(@in_both)
    and sets[@weaker].has(@in_both)
    and sets[@stronger].has(@only_in_stronger)
    and not sets[@weaker].has(@only_in_stronger)
    and sets[@weaker].has(@only_in_weaker)
    and not sets[@stronger].has(@only_in_weaker)
}

// Returns the items that show two sets to cross.
pub fn explain(sets: [Set<Size>], stronger: Size, weaker: Size) -> Crossing {
  proved require stronger < weaker < sets.size and cross(sets[stronger], sets[weaker])
  claim result.is_real(sets) and result.stronger == stronger and result.weaker == weaker
  claim never panics

  for item in sets[weaker] {
    if sets[stronger].has(item) { return crossing_at(sets, stronger, weaker, item) else never }
  }

  never
}

// Given an item that two sets share, returns none if one of them contains the other. Each search
// passes over shared items only, so a small set is quickly compared with a huge one.
fn crossing_at(sets: [Set<Size>], stronger: Size, weaker: Size, in_both: Size) -> Crossing? {
  claim if stronger < weaker < sets.size
      and sets[stronger].has(in_both)
      and sets[weaker].has(in_both) {
    if result is some(found) {
      found.is_real(sets) and found.stronger == stronger and found.weaker == weaker
    } else {
      not cross(sets[stronger], sets[weaker])
    }
  }

  only_in_stronger = try first_outside(sets[stronger], sets[weaker])
  only_in_weaker = try first_outside(sets[weaker], sets[stronger])
  Crossing { stronger, weaker, in_both, only_in_stronger, only_in_weaker }
}

fn first_outside(set: Set<Size>, other: Set<Size>) -> Size? {
  for item in set {
    if not other.has(item) { return item }
  }

  none
}

// Returns every pair that crosses, ordered by the weaker set and then by the stronger. No two
// sets that are marked in `fits` may cross, and such pairs aren't compared.
pub fn crossings(sets: [Set<Size>], item_count: Size, fits: [Bool]) -> List<Crossing> {
  var found = List<Crossing>()

  // For each item, the sets so far that have it, and those of them that don't fit.
  var holders = List.filled(item_count, List<Size>())
  var misfits = List.filled(item_count, List<Size>())
  for weaker, set in sets {
    candidates = if fits[weaker] { overlaps(misfits, set) } else { overlaps(holders, set) }
    for (stronger, in_both) in candidates {
      if crossing_at(sets, stronger, weaker, in_both) is some(crossing) { found.push(crossing) }
    }

    add_holder(edit holders, set, weaker)
    if not fits[weaker] { add_holder(edit misfits, set, weaker) }
  }

  found
}

fn add_holder(edit holders: [List<Size>], set: Set<Size>, rank: Size) {
  for item in set { holders[item].push(rank) }
}

// Returns each holder that overlaps the set, in order, with an item that they share.
fn overlaps(holders: [List<Size>], set: Set<Size>) -> List<(Size, Size)> {
  var shared_with = Map<Size, Size>()
  for item in set {
    for holder in holders[item] { _ = shared_with.get_or_insert(holder, item) }
  }

  shared_with.into_list().sorted_by(((holder, _)) => holder)
}

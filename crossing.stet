// Finds the sets that cross. Items are numbers here, and a set is known by its rank, which is its
// position in a list that has the strongest first.

pub data Crossing {
  stronger: Size,
  weaker: Size,
  in_both: Size,
  only_in_stronger: Size,
  only_in_weaker: Size,
}

pub spec fn are_numbered(sets: [Set<Size>], item_count: Int) -> Bool {
  every set in sets {
    every item in set { item < item_count }
  }
}

pub spec fn cross(a: Set<Size>, b: Set<Size>) -> Bool {
  (any item: Size { a.has(item) and b.has(item) })
    and (any item: Size { a.has(item) and not b.has(item) })
    and any item: Size { not a.has(item) and b.has(item) }
}

// The ranks are in order, and each of the three items is where its name says.
pub spec fn Crossing.is_real(self, sets: [Set<Size>]) -> Bool {
  @stronger < @weaker < sets.size
    and sets[@stronger].has(@in_both)
    and sets[@weaker].has(@in_both)
    and sets[@stronger].has(@only_in_stronger)
    and not sets[@weaker].has(@only_in_stronger)
    and sets[@weaker].has(@only_in_weaker)
    and not sets[@stronger].has(@only_in_weaker)
}

// Returns the items that show two sets to cross.
pub fn explain(sets: [Set<Size>], stronger: Size, weaker: Size) -> Crossing {
  proved require stronger < weaker < sets.size and cross(sets[stronger], sets[weaker])
  claim result.is_real(sets) and result.stronger == stronger and result.weaker == weaker
  claim never panics

  for item in sets[weaker] {
    if sets[stronger].has(item) { return crossing_at(sets, stronger, weaker, item) else never }
  }

  never
}

// Given an item that two sets share, returns none if one of them contains the other. Each search
// passes over shared items only, so a small set is quickly compared with a huge one.
fn crossing_at(sets: [Set<Size>], stronger: Size, weaker: Size, in_both: Size) -> Crossing? {
  proved require stronger < weaker < sets.size
  proved require sets[stronger].has(in_both) and sets[weaker].has(in_both)
  claim if result is some(found) {
    found.is_real(sets) and found.stronger == stronger and found.weaker == weaker
  } else {
    not cross(sets[stronger], sets[weaker])
  }

  only_in_stronger = try first_outside(sets[stronger], sets[weaker])
  only_in_weaker = try first_outside(sets[weaker], sets[stronger])
  Crossing { stronger, weaker, in_both, only_in_stronger, only_in_weaker }
}

fn first_outside(set: Set<Size>, other: Set<Size>) -> Size? {
  for item in set {
    if not other.has(item) { return item }
  }

  none
}

// The crossings are real and in order, and include each one whose weaker set is before `end`.
pub spec fn are_all_crossings(found: [Crossing], sets: [Set<Size>], end: Int) -> Bool {
  (every crossing in found { crossing.is_real(sets) and crossing.weaker < end })
    and (every later in 0..found.size {
      every earlier in 0..later {
        (found[earlier].weaker, found[earlier].stronger)
          < (found[later].weaker, found[later].stronger)
      }
    })
    and every weaker in 0..min(end, sets.size) {
      every stronger in 0..weaker {
        if cross(sets[stronger], sets[weaker]) {
          any crossing in found { crossing.stronger == stronger and crossing.weaker == weaker }
        }
      }
    }
}

// Returns every pair that crosses, ordered by the weaker set and then by the stronger. Two sets
// that are both marked in `fits` aren't compared.
pub fn crossings(sets: [Set<Size>], item_count: Size, fits: [Bool]) -> List<Crossing> {
  proved require are_numbered(sets, item_count) and fits.size == sets.size
  proved require every a in 0..sets.size {
    every b in 0..sets.size {
      if fits[a] and fits[b] { not cross(sets[a], sets[b]) }
    }
  }

  claim are_all_crossings(result, sets, sets.size)

  var found = List<Crossing>()

  // For each item, the sets so far that have it, and those of them that don't fit.
  var holders = List.filled(item_count, List<Size>())
  var misfits = List.filled(item_count, List<Size>())
  for weaker, set in sets {
    invariant are_all_crossings(found, sets, weaker)
    invariant holders.size == item_count and misfits.size == item_count
    invariant every item in 0..item_count {
      every rank: Size {
        holders[item].has(rank) == (rank < weaker and sets[rank].has(item))
          and misfits[item].has(rank) == (rank < weaker and sets[rank].has(item) and not fits[rank])
      }
    }

    candidates = if fits[weaker] { overlaps(misfits, set) } else { overlaps(holders, set) }
    add_crossings(edit found, sets, weaker, candidates)
    add_holder(edit holders, set, weaker)
    if not fits[weaker] { add_holder(edit misfits, set, weaker) }
  }

  found
}

// A set, and an item that it shares with the one that it's being compared with.
data Overlap { rank: Size, item: Size }

spec fn is_ascending(overlaps: [Overlap]) -> Bool {
  every later in 0..overlaps.size {
    every earlier in 0..later { overlaps[earlier].rank < overlaps[later].rank }
  }
}

fn add_crossings(
  edit found: List<Crossing>,
  sets: [Set<Size>],
  weaker: Size,
  candidates: [Overlap],
) {
  proved require weaker < sets.size
    and are_all_crossings(found, sets, weaker)
    and is_ascending(candidates)
  proved require every other in candidates {
    other.rank < weaker and sets[other.rank].has(other.item) and sets[weaker].has(other.item)
  }

  proved require every rank in 0..weaker {
    if cross(sets[rank], sets[weaker]) {
      any other in candidates { other.rank == rank }
    }
  }

  claim are_all_crossings(found, sets, weaker + 1)

  for at, other in candidates {
    invariant every crossing in found {
      crossing.is_real(sets)
        and crossing.weaker <= weaker
        and if crossing.weaker == weaker { at > 0 and crossing.stronger <= candidates[at - 1].rank }
    }

    invariant every done in 0..at {
      if cross(sets[candidates[done].rank], sets[weaker]) {
        any crossing in found {
          crossing.stronger == candidates[done].rank and crossing.weaker == weaker
        }
      }
    }

    if crossing_at(sets, other.rank, weaker, other.item) is some(crossing) { found.push(crossing) }
  }
}

fn add_holder(edit holders: [List<Size>], set: Set<Size>, rank: Size) {
  proved require every item in set { item < holders.size }
  claim every item in 0..holders.size {
    every other: Size {
      holders[item].has(other)
        == ((old holders)[item].has(other) or (other == rank and set.has(item)))
    }
  }

  for item in set {
    invariant every each in 0..holders.size {
      every other: Size {
        holders[each].has(other)
          == ((old holders)[each].has(other)
            or (other == rank and set.has(each) and not _rest.has(each)))
      }
    }

    holders[item].push(rank)
  }
}

// Returns each holder that overlaps the set, in order.
fn overlaps(holders: [List<Size>], set: Set<Size>) -> List<Overlap> {
  proved require every item in set { item < holders.size }
  claim is_ascending(result)
  claim every found in result { set.has(found.item) and holders[found.item].has(found.rank) }
  claim every item in set {
    every rank in holders[item] {
      any found in result { found.rank == rank }
    }
  }

  var shared_with = Map<Size, Size>()
  for item in set {
    invariant every rank, shared in shared_with { set.has(shared) and holders[shared].has(rank) }
    invariant every done in set {
      if not _rest.has(done) {
        every rank in holders[done] { shared_with.has(rank) }
      }
    }

    for rank in holders[item] { _ = shared_with.get_or_insert(rank, item) }
  }

  shared_with.map((rank, item) => Overlap { rank, item }).sorted_by(overlap => overlap.rank)
}

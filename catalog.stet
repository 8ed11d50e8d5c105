// Checks the caller's sets and numbers their items, so that the rest of the work compares numbers,
// whatever an item is.

part proofs/reading

import ./crossing { are_numbered }
import ./hierarchy {
  DuplicateName, NamedSet, has_unique_names, is_listed_before, is_ranking, is_read_before,
}

pub type Catalog<Item: Key + Copy + Owned> {
  // Every item once. An item's position here is its number.
  pub readonly items: Set<Item>,
  // The sets' positions, strongest first.
  pub readonly ranking: List<Size>,
  // The numbers of each set's items, in the order of the ranking.
  pub readonly members: List<Set<Size>>,
}
  claim are_numbered(@members, @items.size)

// `numbers` has the positions in `known` of exactly these items.
pub spec fn is_numbering<Item: Key + Owned>(
  numbers: Set<Size>,
  items: [Item],
  known: Set<Item>,
) -> Bool {
  (every item in items { known.has(item) })
    and (every position in numbers { position < known.size })
    and every position in 0..known.size {
      numbers.has(position) == items.has(known.key_at(position))
    }
}

// Each number is that of an item in one of the sets.
pub spec fn are_all_used(members: [Set<Size>], item_count: Size) -> Bool {
  every number in 0..item_count {
    any set in members { set.has(number) }
  }
}

// An item that's read earlier has a lower number.
pub spec fn is_in_reading_order<Item: Key + Owned>(
  known: Set<Item>,
  sets: [NamedSet<Item>],
) -> Bool {
  opaque
  every later in 0..known.size {
    every lower in 0..later {
      is_read_before(sets, known.key_at(lower), known.key_at(later))
    }
  }
}

pub spec fn Catalog.describes(self, sets: [NamedSet<Item>]) -> Bool {
  has_unique_names(sets)
    and is_ranking(@ranking, sets)
    and @members.size == sets.size
    and every at, position in @ranking { is_numbering(@members[at], sets[position].items, @items) }
}

pub fn Catalog.new(sets: [NamedSet<Item>]) -> Catalog<Item> fails DuplicateName {
  claim succeeds == has_unique_names(sets)
  claim if succeeds {
    result.describes(sets) and are_all_used(result.members, result.items.size)
  }

  claim if succeeds { is_in_reading_order(result.items, sets) }

  check_names(sets)

  ranking = rank(sets)
  var items = Set<Item>(), members = List<Set<Size>>()

  // The reading order is opaque, so even its empty case gets a lemma.
  proof nothing_read(items, sets)
  for at, position in ranking {
    // Items are numbered as they're read.
    invariant is_in_reading_order(items, sets)
    invariant members.size == at and are_all_used(members, items.size)

    // The earlier sets' numbers stay right as more items become known.
    invariant every done in 0..at {
      is_numbering(members[done], sets[ranking[done]].items, items)
    }

    spec before = items
    numbers = number(edit items, sets[position].items)
    proof one_more_read(before, items, members, sets, ranking)

    // A user's release needs this step, and a comment keeps it from being pruned.
    prove every done in 0..at {
      is_numbering(members[done], sets[ranking[done]].items, items)
    } by {
      stays_numbering(members[done], sets[ranking[done]].items, before, items)
    }

    members.push(numbers)
  }

  Catalog { items, ranking, members }
}

// Results name their sets, so a repeated name would make them ambiguous.
fn check_names<Item: Owned>(sets: [NamedSet<Item>]) fails DuplicateName {
  claim succeeds == has_unique_names(sets)

  var names = Set<Text>()
  for at, set in sets {
    invariant every name: Text {
      names.has(name) == any done in 0..at { sets[done].name == name }
    }

    if not names.add(set.name) { fail DuplicateName { name: set.name } }
  }
}

// Returns the numbers of these items, and gives the next number to each that's new.
fn number<Item: Key + Copy + Owned>(edit known: Set<Item>, items: [Item]) -> Set<Size> {
  claim is_numbering(result, items, known)
  claim known.size >= old known.size and every position in 0..old known.size {
    known.key_at(position) == (old known).key_at(position)
  }

  claim every position in old known.size..known.size { result.has(position) }
  claim are_in_listed_order(known, old known.size, items)

  var numbers = Set<Size>()
  for at, item in items {
    invariant is_numbering(numbers, items[..at], known)

    // New items are numbered in the order that they're met, which settles ties between mends.
    invariant are_in_listed_order(known, old known.size, items)
    invariant every position in old known.size..known.size {
      items[..at].has(known.key_at(position))
    }

    spec before = known

    if known.position(item) is some(position) {
      numbers.add(position)
    } else {
      numbers.add(known.size)
      known.add(item)
      proof one_more_listed(before, known, old known.size, items, at)
    }
  }

  numbers
}

// The sort is stable, so the earlier of two sets wins a tie.
fn rank<Item: Owned>(sets: [NamedSet<Item>]) -> List<Size> {
  claim is_ranking(result, sets)

  var ranking = List<Size>.filled_by(sets.size, position => position)
  ranking.sort_with((a, b) => sets[a].priority > sets[b].priority)
  ranking
}

// Lemmas about the order in which items get their numbers.

part of catalog

// The known items from position `from` on are in the order in which they're first listed.
spec fn are_in_listed_order<Item: Key + Owned>(
  known: Set<Item>,
  from: Size,
  items: [Item],
) -> Bool {
  every later in from..known.size {
    every lower in from..later {
      is_listed_before(items, known.key_at(lower), known.key_at(later))
    }
  }
}

spec fn starts_with<Item: Key + Owned>(known: Set<Item>, before: Set<Item>) -> Bool {
  known.size >= before.size
    and every position in 0..before.size { known.key_at(position) == before.key_at(position) }
}

// A set keeps its numbers as more items become known.
//
// Keep this lemma, even if `stet prove` passes without it. It sees just one set, where a user's
// release would otherwise search all that's known of the sets, and give up for larger records.
proof fn stays_numbering<Item: Key + Owned>(
  numbers: Set<Size>,
  items: [Item],
  before: Set<Item>,
  known: Set<Item>,
) {
  require is_numbering(numbers, items, before) and starts_with(known, before)
  claim is_numbering(numbers, items, known)

  // The set's items were all known before, so none of the new ones is in it.
  prove every position in before.size..known.size { not before.has(known.key_at(position)) }
}

proof fn one_more_listed<Item: Key + Owned>(
  before: Set<Item>,
  known: Set<Item>,
  from: Size,
  items: [Item],
  at: Size,
) {
  require at < items.size
    and are_in_listed_order(before, from, items)
    and starts_with(known, before)
  require known.size == before.size + 1
    and known.key_at(before.size) == items[at]
    and not items[..at].has(items[at])
  require every position in from..before.size { items[..at].has(before.key_at(position)) }
  claim are_in_listed_order(known, from, items)
}

proof fn nothing_read<Item: Key + Owned>(known: Set<Item>, sets: [NamedSet<Item>]) {
  require known.size == 0
  claim is_in_reading_order(known, sets)
}

proof fn read_at<Item: Key + Owned>(
  sets: [NamedSet<Item>],
  ranking: [Size],
  rank: Size,
  a: Item,
  b: Item,
) {
  require is_ranking(ranking, sets)
    and rank < sets.size
    and is_listed_before(sets[ranking[rank]].items, a, b)
  require every earlier in 0..rank { not sets[ranking[earlier]].items.has(b) }
  claim is_read_before(sets, a, b)
}

// `members` has the numbers of the sets before the one that has just been read.
proof fn one_more_read<Item: Key + Owned>(
  before: Set<Item>,
  known: Set<Item>,
  members: [Set<Size>],
  sets: [NamedSet<Item>],
  ranking: [Size],
) {
  spec rank = members.size

  require is_ranking(ranking, sets) and rank < sets.size and is_in_reading_order(before, sets)
  require are_all_used(members, before.size) and starts_with(known, before)
  require every done in 0..rank {
    is_numbering(members[done], sets[ranking[done]].items, before)
  }

  require are_in_listed_order(known, before.size, sets[ranking[rank]].items)

  claim is_in_reading_order(known, sets)

  prove every later in before.size..known.size {
    every lower in 0..later {
      is_read_before(sets, known.key_at(lower), known.key_at(later))
    }
  } by {
    spec a = known.key_at(lower)
    spec b = known.key_at(later)
    prove not before.has(b)
    prove every done in 0..rank { not sets[ranking[done]].items.has(b) }
    if lower < before.size and members.find_where(numbers => numbers.has(lower)) is some(done) {
      read_at(sets, ranking, done, a, b)
    }
  }
}

// Lemmas about adding up a set's tallies, and choosing among them.

part of mend

// The share is of the items below `count` that pass the test.
spec fn Share.is_of(self, count: Int, test: fn(Int) -> Bool) -> Bool {
  @count == range_list(0, count).count(test)
    and 0 <= @count <= count
    and (every item in 0..count {
      if test(item) { @first <= item }
    })
    and if @count == 0 { @first == Int.max_value() } else { 0 <= @first < count and test(@first) }
}

spec fn Share.is_sum(self, a: Share, b: Share) -> Bool {
  @count == a.count + b.count and @first == min(a.first, b.first)
}

proof fn share_of_union(
  count: Size,
  a: Share,
  b: Share,
  sum: Share,
  in_a: fn(Int) -> Bool,
  in_b: fn(Int) -> Bool,
  in_sum: fn(Int) -> Bool,
) {
  require a.is_of(count, in_a) and b.is_of(count, in_b) and sum.is_sum(a, b)
  require every item in 0..count {
    in_sum(item) == (in_a(item) or in_b(item)) and not (in_a(item) and in_b(item))
  }

  claim sum.is_of(count, in_sum)

  count_union(count, in_a, in_b, in_sum)
}

// These of the set's items and these groups have been counted at the places that they're under.
spec data Counted { items: List<Int>, groups: List<Size> }

spec fn Counted.is_under(self, forest: Forest, place: Size?, item: Int) -> Bool {
  0 <= item < forest.homes.size
    and ((@items.has(item) and forest.homes[item] == place) or any child in @groups {
      child < forest.groups.size
        and forest.groups[child].parent == place
        and forest.holds(child, item)
    })
}

spec fn Counted.is_taken(self, forest: Forest, set: Set<Size>, place: Size?, item: Int) -> Bool {
  0 <= item < forest.homes.size
    and ((@items.has(item) and forest.homes[item] == place) or any child in @groups {
      is_mostly_in(forest, set, child)
        and forest.groups[child].parent == place
        and forest.holds(child, item)
    })
}

spec fn Tally.is_at(self, forest: Forest, set: Set<Size>, place: Size?, counted: Counted) -> Bool {
  opaque
  count = forest.homes.size
  @held.is_of(count, item => is_in(set, item) and counted.is_under(forest, place, item))
    and @kept.is_of(count, item => is_in(set, item) and counted.is_taken(forest, set, place, item))
    and @size == range_list(0, count).count(item => counted.is_taken(forest, set, place, item))
}

spec fn tally_at(tallies: Tallies, place: Size?) -> Tally { tallies.get(place) else Tally {} }

spec fn are_tallies(tallies: Tallies, forest: Forest, set: Set<Size>, counted: Counted) -> Bool {
  every place: Size? { tally_at(tallies, place).is_at(forest, set, place, counted) }
}

spec fn Tally.is_sum(self, before: Tally, held: Share, size: Int) -> Bool {
  @held.is_sum(before.held, held)
    and if 2 * held.count > size {
      @kept.is_sum(before.kept, held) and @size == before.size + size
    } else {
      @kept == before.kept and @size == before.size
    }
}

spec fn Tally.is_small(self) -> Bool {
  0 <= @held.count <= Size.largest()
    and 0 <= @kept.count <= Size.largest()
    and 0 <= @size <= Size.largest()
}

proof fn tally_is_small(
  tally: Tally,
  forest: Forest,
  set: Set<Size>,
  place: Size?,
  counted: Counted,
) {
  require tally.is_at(forest, set, place, counted)
  claim tally.is_small()
}

proof fn nothing_counted(forest: Forest, set: Set<Size>, counted: Counted) {
  require counted.items.size == 0 and counted.groups.size == 0
  claim every place: Size? { Tally {}.is_at(forest, set, place, counted) }
}

proof fn tally_stays(
  tally: Tally,
  forest: Forest,
  set: Set<Size>,
  place: Size?,
  before: Counted,
  after: Counted,
) {
  require tally.is_at(forest, set, place, before)
  require every item in 0..forest.homes.size {
    after.is_under(forest, place, item) == before.is_under(forest, place, item)
      and after.is_taken(forest, set, place, item) == before.is_taken(forest, set, place, item)
  }

  claim tally.is_at(forest, set, place, after)
}

// A block of items joins those under a place, and is taken whole if the set has most of it.
proof fn tally_grows(
  tally: Tally,
  sum: Tally,
  forest: Forest,
  set: Set<Size>,
  place: Size?,
  before: Counted,
  after: Counted,
  held: Share,
  size: Int,
  block: fn(Int) -> Bool,
) {
  spec count = forest.homes.size

  require tally.is_at(forest, set, place, before) and sum.is_sum(tally, held, size)
  require held.is_of(count, item => is_in(set, item) and block(item))
    and size == range_list(0, count).count(block)
  require every item in 0..count {
    not (block(item) and before.is_under(forest, place, item))
      and after.is_under(forest, place, item)
        == (before.is_under(forest, place, item) or block(item))
      and after.is_taken(forest, set, place, item)
        == (before.is_taken(forest, set, place, item) or (block(item) and 2 * held.count > size))
  }

  claim sum.is_at(forest, set, place, after)

  share_of_union(
    count,
    tally.held,
    held,
    sum.held,
    item => is_in(set, item) and before.is_under(forest, place, item),
    item => is_in(set, item) and block(item),
    item => is_in(set, item) and after.is_under(forest, place, item),
  )
  if 2 * held.count > size {
    prove every item in 0..count {
      not (block(item) and before.is_taken(forest, set, place, item))
    }

    share_of_union(
      count,
      tally.kept,
      held,
      sum.kept,
      item => is_in(set, item) and before.is_taken(forest, set, place, item),
      item => is_in(set, item) and block(item),
      item => is_in(set, item) and after.is_taken(forest, set, place, item),
    )
    count_union(
      count,
      item => before.is_taken(forest, set, place, item),
      block,
      item => after.is_taken(forest, set, place, item),
    )
  }
}

// The tallies are the same, except that `held` was added to the one at this place.
spec fn are_added_to(
  next: Tallies,
  tallies: Tallies,
  place: Size?,
  held: Share,
  size: Int,
) -> Bool {
  tally_at(next, place).is_sum(tally_at(tallies, place), held, size) and every other: Size? {
    other == place or tally_at(next, other) == tally_at(tallies, other)
  }
}

proof fn item_counted(
  tallies: Tallies,
  next: Tallies,
  forest: Forest,
  set: Set<Size>,
  before: Counted,
  after: Counted,
  item: Size,
) {
  require are_tallies(tallies, forest, set, before) and set.has(item) and item < forest.homes.size
  require before.groups.size == 0 and after.groups.size == 0
  require not before.items.has(item) and after.items == before.items + [item]

  spec home = forest.homes[item]
  spec held = Share { count: 1, first: item }

  require are_added_to(next, tallies, home, held, 1)

  claim are_tallies(next, forest, set, after)

  count_differs_at(range_list(0, forest.homes.size), item, other => false, other => other == item)
  prove tally_at(next, home).is_at(forest, set, home, after) by {
    tally_grows(
      tally_at(tallies, home),
      tally_at(next, home),
      forest,
      set,
      home,
      before,
      after,
      held,
      1,
      other => other == item,
    )
  }

  prove every place: Size? {
    if place != home { tally_at(tallies, place).is_at(forest, set, place, after) }
  } by {
    tally_stays(tally_at(tallies, place), forest, set, place, before, after)
  }
}

spec fn is_share(share: Share, forest: Forest, set: Set<Size>, group: Int) -> Bool {
  share.is_of(forest.homes.size, item => is_in(set, item) and forest.holds(group, item))
}

proof fn group_counted(
  tallies: Tallies,
  next: Tallies,
  forest: Forest,
  set: Set<Size>,
  before: Counted,
  after: Counted,
  group: Size,
  held: Share,
) {
  require are_tallies(tallies, forest, set, before) and group < forest.groups.size
  require is_share(held, forest, set, group)
  require not before.groups.has(group)
    and after.groups == before.groups + [group]
    and after.items == before.items

  spec node = forest.groups[group]

  require are_added_to(next, tallies, node.parent, held, node.size)

  claim are_tallies(next, forest, set, after)

  prove tally_at(next, node.parent).is_at(forest, set, node.parent, after) by {
    prove every item in 0..forest.homes.size {
      if forest.holds(group, item) { not before.is_under(forest, node.parent, item) }
    } by {
      one_child(forest, group, item)
    }

    tally_grows(
      tally_at(tallies, node.parent),
      tally_at(next, node.parent),
      forest,
      set,
      node.parent,
      before,
      after,
      held,
      node.size,
      item => forest.holds(group, item),
    )
  }

  prove every place: Size? {
    if place != node.parent { tally_at(tallies, place).is_at(forest, set, place, after) }
  } by {
    tally_stays(tally_at(tallies, place), forest, set, place, before, after)
  }
}

spec fn is_reached(forest: Forest, set: Set<Size>, group: Int) -> Bool {
  0 <= group < forest.groups.size
    and forest.groups[group].size < 2 * set.size
    and any item: Size { set.has(item) and forest.holds(group, item) }
}

// Each group that the set reaches is listed once, smallest first, and no other is.
spec fn are_reached(groups: [Size], forest: Forest, set: Set<Size>) -> Bool {
  (every group in groups { is_reached(forest, set, group) })
    and (every group: Size {
      if is_reached(forest, set, group) { groups.has(group) }
    })
    and groups.all_distinct(group => group)
    and every later in 0..groups.size {
      every earlier in 0..later {
        size_at(forest.groups, groups[earlier]) <= size_at(forest.groups, groups[later])
      }
    }
}

// The place is the top of the tree, or too large to be reached, or has been seen.
spec fn is_covered(forest: Forest, set: Set<Size>, seen: Set<Size>, place: Size?) -> Bool {
  if place is some(group) {
    seen.has(group) or size_at(forest.groups, place) >= 2 * set.size
  }
}

proof fn seen_above(forest: Forest, set: Set<Size>, seen: Set<Size>, place: Size?, group: Size) {
  require every other: Size {
    if seen.has(other) {
      other < forest.groups.size and is_covered(forest, set, seen, forest.groups[other].parent)
    }
  }

  require is_covered(forest, set, seen, place) and is_within(forest.groups, place, group)
  decreases room_above(forest.groups, place)
  claim is_covered(forest, set, seen, group)

  within_is_smaller(forest.groups, place, group)
  if place is some(inner) and inner != group and seen.has(inner) {
    seen_above(forest, set, seen, forest.groups[inner].parent, group)
  }
}

// The counted items are exactly the set's.
spec fn Counted.has_all(self, set: Set<Size>) -> Bool {
  every item: Int { @items.has(item) == is_in(set, item) }
}

// Once the smaller groups are counted, a group's tally holds all of the set that's beneath it.
proof fn held_is_complete(
  tallies: Tallies,
  forest: Forest,
  set: Set<Size>,
  counted: Counted,
  group: Size,
) {
  require are_tallies(tallies, forest, set, counted)
    and counted.has_all(set)
    and is_reached(forest, set, group)
  require every smaller: Size {
    if is_reached(forest, set, smaller)
        and forest.groups[smaller].size < forest.groups[group].size {
      counted.groups.has(smaller)
    }
  }

  claim tallies.has(group) and is_share(tallies[group].held, forest, set, group)
  claim tallies[group].held.count == overlap(forest, set, group)

  prove every item in 0..forest.homes.size {
    if is_in(set, item) {
      counted.is_under(forest, group, item) == forest.holds(group, item)
    }
  } by {
    forest.through_a_child(forest.homes[item], group)
    prove every child in 0..forest.groups.size {
      if forest.groups[child].parent == group and forest.holds(child, item) {
        is_reached(forest, set, child) and counted.groups.has(child)
      }
    }
  }

  prove tally_at(tallies, group).is_at(forest, set, group, counted)
  prove is_share(tally_at(tallies, group).held, forest, set, group)
}

pub proof fn size_is_count(count: Size, set: Set<Size>) {
  require every item in set { item < count }
  claim set.size == range_list(0, count).count(item => is_in(set, item))

  counts_listed(count, set, set.size)
}

spec fn is_among_first(set: Set<Size>, first: Int, item: Int) -> Bool {
  is_in(set, item) and set.position(item) is some(at) and at < first
}

proof fn counts_listed(count: Size, set: Set<Size>, first: Size) {
  require first <= set.size and every item in set { item < count }
  decreases first
  claim range_list(0, count).count(item => is_among_first(set, first, item)) == first

  if first > 0 {
    counts_listed(count, set, first - 1)
    count_differs_at(
      range_list(0, count),
      set.key_at(first - 1),
      item => is_among_first(set, first - 1, item),
      item => is_among_first(set, first, item),
    )
  }
}

proof fn mostly_is_reached(forest: Forest, set: Set<Size>, group: Size) {
  require every item in set { item < forest.homes.size }
  claim if is_mostly_in(forest, set, group) { is_reached(forest, set, group) }

  size_is_count(forest.homes.size, set)
}

// The tally says how far these items are from the set, and the first of its own that they keep.
spec fn Tally.measures(self, count: Int, set: Set<Size>, items: [Int]) -> Bool {
  @is_small()
    and @size - @kept.count == additions(count, set, items)
    and set.size - @kept.count == drops(count, set, items)
    and (every item in 0..count {
      if is_in(set, item) and items.has(item) { @kept.first <= item }
    })
    and if @kept.count > 0 {
      0 <= @kept.first < count and is_in(set, @kept.first) and items.has(@kept.first)
    }
}

// Each tally is finished, and is that of the best piece under its place.
spec fn are_finished(tallies: Tallies, forest: Forest, set: Set<Size>) -> Bool {
  (every place: Size? {
    tally_at(tallies, place).measures(forest.homes.size, set, wanted(forest, set, place))
  })
    and every group: Size {
      if is_reached(forest, set, group) {
        tallies.has(group)
          and tallies[group].held.count == overlap(forest, set, group)
          and tallies[group].is_small()
      }
    }
}

proof fn kept_and_changed(count: Int, set: Set<Size>, items: [Int], test: fn(Int) -> Bool) {
  require every item in 0..count { items.has(item) == test(item) }
  decreases count

  spec kept = range_list(0, count).count(item => is_in(set, item) and test(item))
  claim additions(count, set, items) == range_list(0, count).count(test) - kept
  claim drops(count, set, items) == range_list(0, count).count(item => is_in(set, item)) - kept

  if count > 0 { kept_and_changed(count - 1, set, items, test) }
}

proof fn all_counted(tallies: Tallies, forest: Forest, set: Set<Size>, counted: Counted) {
  require every item in set { item < forest.homes.size }
  require are_tallies(tallies, forest, set, counted) and counted.has_all(set)
  require every group: Size {
    if is_reached(forest, set, group) { counted.groups.has(group) }
  }

  claim are_finished(tallies, forest, set)

  spec count = forest.homes.size
  prove every group: Size {
    if is_mostly_in(forest, set, group) { counted.groups.has(group) }
  } by {
    mostly_is_reached(forest, set, group)
  }

  prove every place: Size? {
    tally_at(tallies, place).measures(count, set, wanted(forest, set, place))
  } by {
    size_is_count(count, set)
    prove every item in 0..count {
      wanted(forest, set, place).has(item) == counted.is_taken(forest, set, place, item)
    }

    kept_and_changed(
      count,
      set,
      wanted(forest, set, place),
      item => counted.is_taken(forest, set, place, item),
    )
  }

  prove every group: Size {
    if is_reached(forest, set, group) {
      tallies.has(group)
        and tallies[group].held.count == overlap(forest, set, group)
        and tallies[group].is_small()
    }
  } by {
    held_is_complete(tallies, forest, set, counted, group)
  }
}

// This tally's piece is no later than the other's, in the order that mends are chosen by.
spec fn Tally.is_first(self, other: Tally) -> Bool {
  (@size - 2 * @kept.count, @size, @kept.first)
    <= (other.size - 2 * other.kept.count, other.size, other.kept.first)
}

spec fn is_chosen(tallies: Tallies, place: Size?) -> Bool {
  tallies.has(place) and every other: Size? {
    if tallies.has(other) { tallies[place].is_first(tallies[other]) }
  }
}

// Any one of the set's items fits, so the best piece at its home is closer than nothing at all.
proof fn something_is_kept(tallies: Tallies, forest: Forest, set: Set<Size>) {
  require not set.is_empty() and every item in set { item < forest.homes.size }
  require are_finished(tallies, forest, set)

  spec item = set.key_at(0)
  spec home = forest.homes[item]
  claim tallies.has(home) and tallies[home].size < 2 * tallies[home].kept.count

  spec count = forest.homes.size
  spec best = wanted(forest, set, home)
  spec nothing: List<Int> = []
  spec one: List<Int> = [item]
  prove best.has(item)
  prove are_under(forest, home, nothing)
  step_by_item(forest, set, home, nothing, item, one)
  wanted_is_closest(forest, set, home, one)
  if are_same(count, best, one) { same_costs(count, set, best, one) }
  size_is_count(count, set)
  prove additions(count, set, nothing) == 0 and drops(count, set, nothing) == set.size
  prove tally_at(tallies, home).measures(count, set, best)
}

// No others that fit are closer to the set. Any that are as close keep no lower first item.
proof fn first_is_closest(tallies: Tallies, forest: Forest, set: Set<Size>, place: Size?) {
  require not set.is_empty() and every item in set { item < forest.homes.size }
  require are_finished(tallies, forest, set) and is_chosen(tallies, place)

  spec count = forest.homes.size
  spec best = wanted(forest, set, place)
  claim tallies[place].measures(count, set, best)
    and tallies[place].size < 2 * tallies[place].kept.count
  claim every other: List<Int> {
    if fits(forest, other) {
      not is_closer(count, set, other, best)
        and (is_closer(count, set, best, other) or every item in 0..count {
          if is_in(set, item) and other.has(item) { tallies[place].kept.first <= item }
        })
    }
  } by {
    spec under = place_of(forest, other, none)
    spec rival = wanted(forest, set, under)
    wanted_is_closest(forest, set, under, other)
    if are_same(count, rival, other) { same_costs(count, set, rival, other) }
    prove tally_at(tallies, under).measures(count, set, rival)
  }

  something_is_kept(tallies, forest, set)
}

proof fn first_is_best(tallies: Tallies, forest: Forest, set: Set<Size>, mend: Mend) {
  require not set.is_empty() and every item in set { item < forest.homes.size }
  require are_finished(tallies, forest, set) and is_chosen(tallies, mend.place)
  require mend.piece == Piece {} or forest.is_piece(mend.place, mend.piece)
  require every item in 0..forest.homes.size {
    forest.covers(mend.piece, item) == is_wanted(forest, set, mend.place, item)
  }

  spec count = forest.homes.size
  spec items = mend.items(forest)
  spec tally = tallies[mend.place]
  claim forest.is_piece(mend.place, mend.piece) and is_best(forest, set, items)
  claim tally.size - tally.kept.count == additions(count, set, items)
    and set.size - tally.kept.count == drops(count, set, items)

  first_is_closest(tallies, forest, set, mend.place)
  same_costs(count, set, items, wanted(forest, set, mend.place))
  spec first = tally.kept.first
  piece_fits(forest, mend.place, mend.piece, items)
  prove every other: List<Int> {
    if fits(forest, other) { is_no_worse(count, set, items, other) }
  } by {
    if not is_closer(count, set, items, other) and other.has(first) {
      ties_are_apart(forest, set, items, other, first)
    }
  }
}

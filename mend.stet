// Finds the fewest changes after which a set crosses none of a forest's groups.
//
// A set that fits is one piece: some of the items and whole groups that are directly under one
// place. The best piece under a place has the set's items there, and each group of which the set
// has more than half. So the mend is the best of those, with one for each place.

part proofs/mends, proofs/tallies

import ./forest {
  Forest, Piece, count_part, count_union, is_within, one_chain, room_above, size_at,
  within_is_smaller,
}

// The set becomes this piece, which is directly under `place`, and may fill it.
pub data Mend { place: Size?, piece: Piece, changes: Int }

// Some of a set's items: how many there are, and the lowest number among them.
data Share { count: Int = 0, first: Int = Int.max_value() }

// What a set has at one place. `held` is all of it that's beneath the place. The best piece there
// has `size` items, and keeps `kept`.
data Tally { held: Share = Share {}, kept: Share = Share {}, size: Int = 0 }

type Tallies = Map<Size?, Tally>

// The items below `count` that pass the test.
pub spec fn those(count: Size, test: fn(Int) -> Bool) -> List<Int> {
  range_list(0, count).filter(test)
}

pub spec fn beneath(forest: Forest, group: Int) -> List<Int> {
  those(forest.homes.size, item => forest.holds(group, item))
}

pub spec fn is_in(set: Set<Size>, item: Int) -> Bool {
  0 <= item < Size.largest() and set.has(item)
}

// How many items `set` has to add to become `other`, where all are numbered below `count`.
pub spec fn additions(count: Int, set: Set<Size>, other: [Int]) -> Int {
  range_list(0, count).count(item => other.has(item) and not is_in(set, item))
}

pub spec fn drops(count: Int, set: Set<Size>, other: [Int]) -> Int {
  range_list(0, count).count(item => is_in(set, item) and not other.has(item))
}

pub spec fn distance(count: Int, set: Set<Size>, other: [Int]) -> Int {
  additions(count, set, other) + drops(count, set, other)
}

// Becoming a takes fewer changes than becoming b, or as many with fewer additions.
pub spec fn is_closer(count: Int, set: Set<Size>, a: [Int], b: [Int]) -> Bool {
  distance(count, set, a) < distance(count, set, b)
    or (distance(count, set, a) == distance(count, set, b)
      and additions(count, set, a) < additions(count, set, b))
}

pub spec fn are_same(count: Int, a: [Int], b: [Int]) -> Bool {
  every item in 0..count { a.has(item) == b.has(item) }
}

// The two are the same, or else a is closer, or it's as close and keeps the lowest of the set's
// items on which they differ.
pub spec fn is_no_worse(count: Int, set: Set<Size>, a: [Int], b: [Int]) -> Bool {
  are_same(count, a, b)
    or is_closer(count, set, a, b)
    or (not is_closer(count, set, b, a) and any first in 0..count {
      is_in(set, first)
        and a.has(first)
        and not b.has(first)
        and every lower in 0..first { not (is_in(set, lower) and b.has(lower)) }
    })
}

// The group and these items have one in common, and each has one that the other lacks.
pub spec fn is_crossed(forest: Forest, group: Int, items: [Int]) -> Bool {
  count = forest.homes.size
  (any item in 0..count { forest.holds(group, item) and items.has(item) })
    and (any item in 0..count { forest.holds(group, item) and not items.has(item) })
    and any item in 0..count { not forest.holds(group, item) and items.has(item) }
}

pub spec fn fits(forest: Forest, items: [Int]) -> Bool {
  every group in 0..forest.groups.size { not is_crossed(forest, group, items) }
}

// These items fit, and no others that fit are a better mend of the set.
pub spec fn is_best(forest: Forest, set: Set<Size>, items: [Int]) -> Bool {
  opaque
  fits(forest, items) and every other: List<Int> {
    if fits(forest, other) { is_no_worse(forest.homes.size, set, items, other) }
  }
}

pub spec fn is_allowed(changes: Int, size: Int, allowance: Int) -> Bool {
  allowance > 0 and changes * 100 <= allowance * size
}

pub spec fn is_past_mending(forest: Forest, set: Set<Size>, allowance: Int) -> Bool {
  every other: List<Int> {
    if fits(forest, other) {
      not is_allowed(distance(forest.homes.size, set, other), set.size, allowance)
    }
  }
}

pub spec fn Mend.items(self, forest: Forest) -> List<Int> {
  those(forest.homes.size, item => forest.covers(@piece, item))
}

// Returns the set's mend, unless its changes are more than `allowance` percent of the set's size.
pub fn mend_within(forest: Forest, set: Set<Size>, allowance: Int) -> Mend? {
  proved require not set.is_empty() and every item in set { item < forest.homes.size }
  claim if result is some(mend) {
    forest.is_piece(mend.place, mend.piece)
      and is_best(forest, set, mend.items(forest))
      and is_allowed(distance(forest.homes.size, set, mend.items(forest)), set.size, allowance)
  } else {
    is_past_mending(forest, set, allowance)
  }

  if allowance <= 0 { return none }
  mend = best_mend(forest, set)

  // Any one item fits, so a mend always has fewer changes than the set has items.
  if allowance >= 100 or mend.changes * 100 <= allowance * set.size { mend } else { none }
}

// Returns the group that has exactly the mended set's items, which is made if there's none yet.
pub fn Mend.graft(self, edit forest: Forest) -> Size {
  proved require forest.is_piece(@place, @piece)
  claim result < forest.groups.size and forest.extends(old forest)
  claim every item: Size {
    forest.holds(result, item) == (old forest).covers(@piece, item)
  }

  claim identical(beneath(forest, result), @items(old forest))
  claim forest.groups.size == old forest.groups.size
    or (result == old forest.groups.size and forest.groups.size == result + 1)

  proof forest.fits_in_place(@place, @piece)
  if @place is some(group) and @piece.size == forest.groups[group].size { return group }
  forest.graft(@place, @piece)
}

// Of equally small mends, the smallest piece has the fewest additions. Any that still tie share no
// item, so the one whose first kept item is lowest keeps the earliest item on which they differ.
fn best_mend(forest: Forest, set: Set<Size>) -> Mend {
  proved require not set.is_empty() and every item in set { item < forest.homes.size }
  claim forest.is_piece(result.place, result.piece) and is_best(forest, set, result.items(forest))
  claim result.changes == distance(forest.homes.size, set, result.items(forest))
  claim 0 <= result.changes < set.size

  groups = reached(forest, set)
  tallies = tally_up(forest, set, groups)
  proof something_is_kept(tallies, forest, set)
  prove every at in 0..tallies.size { tallies.value_at(at).is_small() } by {
    prove tally_at(tallies, tallies.key_at(at))
      .measures(forest.homes.size, set, wanted(forest, set, tallies.key_at(at)))
  }

  var best = 0
  for at in 1..tallies.size {
    invariant 0 <= best < at
      and every done in 0..at { tallies.value_at(best).is_first(tallies.value_at(done)) }

    if tallies.value_at(at).order(set) < tallies.value_at(best).order(set) { best = at }
  }

  place = tallies.key_at(best)
  piece = piece_under(place, forest, set, groups, tallies)
  mend = Mend { place, piece, changes: tallies[place].changes(set) }
  proof first_is_best(tallies, forest, set, mend)
  mend
}

// Returns the best piece under a place.
fn piece_under(
  place: Size?,
  forest: Forest,
  set: Set<Size>,
  groups: [Size],
  tallies: Tallies,
) -> Piece {
  proved require are_reached(groups, forest, set) and every item in set { item < forest.homes.size }
  proved require are_finished(tallies, forest, set)
  claim result == Piece {} or forest.is_piece(place, result)
  claim every item in 0..forest.homes.size {
    forest.covers(result, item) == is_wanted(forest, set, place, item)
  }

  var piece = Piece {}
  for item in set {
    invariant piece == Piece {} or forest.is_piece(place, piece)
    invariant every other: Size {
      forest.covers(piece, other)
        == (set.has(other) and not _rest.has(other) and forest.homes[other] == place)
    }

    if forest.homes[item] == place {
      spec before = piece
      piece.items.push(item)
      piece.size += 1
      proof forest.with_item(place, before, piece, item)
    }
  }

  for at, group in groups {
    invariant piece == Piece {} or forest.is_piece(place, piece)
    invariant every item: Size {
      forest.covers(piece, item)
        == ((set.has(item) and forest.homes[item] == place) or any child in groups[..at] {
          is_mostly_in(forest, set, child)
            and forest.groups[child].parent == place
            and forest.holds(child, item)
        })
    }

    node = forest.groups[group]
    if node.parent == place and tallies[group].held.is_most_of(node.size) {
      prove every item: Size {
        if forest.holds(group, item) { not forest.covers(piece, item) }
      } by {
        one_child(forest, group, item)
      }

      spec before = piece
      piece.groups.push(group)
      piece.size += node.size
      proof forest.with_group(place, before, piece, group)
    }
  }

  prove every group: Size {
    if is_mostly_in(forest, set, group) { groups.has(group) }
  } by {
    mostly_is_reached(forest, set, group)
  }

  piece
}

fn Tally.changes(self, set: Set<Size>) -> Int { (@size - @kept.count) + (set.size - @kept.count) }

fn Tally.order(self, set: Set<Size>) -> (Int, Int, Int) { (@changes(set), @size, @kept.first) }

// Returns the groups that have one of the set's items, smallest first. It leaves out those that are
// too large for the set to have more than half, so a small set never climbs a deep tree.
fn reached(forest: Forest, set: Set<Size>) -> List<Size> {
  proved require every item in set { item < forest.homes.size }
  claim are_reached(result, forest, set)

  var seen = Set<Size>()
  for item in set {
    invariant every group: Size {
      if seen.has(group) {
        is_reached(forest, set, group)
          and is_covered(forest, set, seen, forest.groups[group].parent)
      }
    }

    invariant every done: Size {
      if set.has(done) and not _rest.has(done) { is_covered(forest, set, seen, forest.homes[done]) }
    }

    spec before = seen
    var place = copy forest.homes[item]
    while place is some(group)
        and forest.groups[group].size < 2 * set.size
        and not seen.has(group) {
      invariant every other: Size {
        if before.has(other) { seen.has(other) }
      }

      invariant every other: Size {
        if seen.has(other) {
          is_reached(forest, set, other)
            and (forest.groups[other].parent == place
              or is_covered(forest, set, seen, forest.groups[other].parent))
        }
      }

      invariant forest.homes[item] == place or is_covered(forest, set, seen, forest.homes[item])
      invariant if place is some(next) { next < forest.groups.size and forest.holds(next, item) }
      decreases room_above(forest.groups, place)

      proof one_child(forest, group, item)
      seen.add(group)
      place = forest.groups[group].parent
    }
  }

  prove every group: Size {
    every item: Size {
      if set.has(item) and forest.holds(group, item) { is_covered(forest, set, seen, group) }
    }
  } by {
    seen_above(forest, set, seen, forest.homes[item], group)
  }

  var groups = seen.keys()
  groups.sort_by_int(group => forest.groups[group].size)
  groups
}

// A parent is larger than its children, so each group's tally is complete before it's passed up.
fn tally_up(forest: Forest, set: Set<Size>, groups: [Size]) -> Tallies {
  proved require are_reached(groups, forest, set) and every item in set { item < forest.homes.size }
  claim are_finished(result, forest, set)

  var tallies = Tallies()
  spec var counted = Counted { items: [], groups: [] }
  proof nothing_counted(forest, set, counted)
  for item in set {
    invariant are_tallies(tallies, forest, set, counted) and counted.groups.size == 0
    invariant every done: Int {
      counted.items.has(done) == (is_in(set, done) and not _rest.has(done))
    }

    spec before = tallies
    spec next = Counted { ..counted, items: counted.items + [item] }
    proof tally_is_small(
      tally_at(tallies, forest.homes[item]),
      forest,
      set,
      forest.homes[item],
      counted,
    )
    add(edit tallies, forest.homes[item], Share { count: 1, first: item }, 1)
    proof item_counted(before, tallies, forest, set, counted, next, item)
    spec counted = next
  }

  for at, group in groups {
    invariant are_tallies(tallies, forest, set, counted)
      and counted.has_all(set)
      and counted.groups == groups[..at]

    spec before = tallies
    spec next = Counted { ..counted, groups: counted.groups + [group] }
    proof held_is_complete(tallies, forest, set, counted, group)
    node = forest.groups[group]
    held = tallies[group].held
    proof tally_is_small(tally_at(tallies, node.parent), forest, set, node.parent, counted)
    add(edit tallies, node.parent, held, node.size)
    proof group_counted(before, tallies, forest, set, counted, next, group, held)
    spec counted = next
  }

  proof all_counted(tallies, forest, set, counted)

  tallies
}

// Counts an item or a group that's directly under the place, and has `size` items in all.
fn add(edit tallies: Tallies, place: Size?, held: Share, size: Size) {
  proved require tally_at(tallies, place).is_small() and 0 <= held.count <= Size.largest()
  claim are_added_to(tallies, old tallies, place, held, size)

  edit tally = tallies.get_or_insert(place, Tally {})
  tally.held.join(held)
  if held.is_most_of(size) {
    tally.kept.join(held)
    tally.size += size
  }
}

fn Share.is_most_of(self, size: Size) -> Bool { 2 * @count > size }

fn Share.join(edit self, other: Share) {
  @count += other.count
  @first = min(@first, other.first)
}

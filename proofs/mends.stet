// Lemmas about how far a set is from those that fit.

part of mend

// How many of the set's items are beneath the group.
spec fn overlap(forest: Forest, set: Set<Size>, group: Int) -> Int {
  range_list(0, forest.homes.size).count(item => is_in(set, item) and forest.holds(group, item))
}

spec fn is_mostly_in(forest: Forest, set: Set<Size>, group: Int) -> Bool {
  0 <= group < forest.groups.size and 2 * overlap(forest, set, group) > forest.groups[group].size
}

// The item is in the best piece under this place.
spec fn is_wanted(forest: Forest, set: Set<Size>, place: Size?, item: Int) -> Bool {
  0 <= item < forest.homes.size
    and ((is_in(set, item) and forest.homes[item] == place) or any child in 0..forest.groups.size {
      forest.groups[child].parent == place
        and forest.holds(child, item)
        and is_mostly_in(forest, set, child)
    })
}

spec fn wanted(forest: Forest, set: Set<Size>, place: Size?) -> List<Int> {
  opaque

  claim result.size <= forest.homes.size
  claim every item: Int { result.has(item) == is_wanted(forest, set, place, item) }

  those(forest.homes.size, item => is_wanted(forest, set, place, item))
}

spec fn are_beneath(forest: Forest, place: Size?, items: [Int]) -> Bool {
  forest.is_place(place) and every item in 0..forest.homes.size {
    if items.has(item) and place is some(group) { forest.holds(group, item) }
  }
}

// These are some of the items and whole groups that are directly under the place.
spec fn are_under(forest: Forest, place: Size?, items: [Int]) -> Bool {
  are_beneath(forest, place, items) and every child in 0..forest.groups.size {
    every a in 0..forest.homes.size {
      every b in 0..forest.homes.size {
        if forest.groups[child].parent == place
            and forest.holds(child, a)
            and forest.holds(child, b) {
          items.has(a) == items.has(b)
        }
      }
    }
  }
}

// Items that fit are under the deepest place that has them all.
spec fn place_of(forest: Forest, items: [Int], from: Size?) -> Size? {
  opaque

  decreases size_at(forest.groups, from)
  claim if fits(forest, items) and are_beneath(forest, from, items) {
    are_under(forest, result, items)
  }

  child = range_list(0, forest.groups.size).first_where(
    child => forest.groups[child].parent == from and are_beneath(forest, child, items)
  ) else return from
  place_of(forest, items, child)
}

// What's directly under one place doesn't overlap.
proof fn one_child(forest: Forest, child: Size, item: Int) {
  require child < forest.groups.size and forest.holds(child, item)

  spec parent = forest.groups[child].parent
  claim forest.homes[item] != parent
  claim if parent is some(group) { forest.holds(group, item) }
  claim every other in 0..forest.groups.size {
    if forest.groups[other].parent == parent and forest.holds(other, item) { other == child }
  } by {
    forest.never_cross(child, other)
  }

  within_is_smaller(forest.groups, forest.homes[item], child)
  if parent is some(group) { one_chain(forest.groups, forest.homes[item], child, group) }
}

// An item that's beneath a place is directly under it, or beneath one of its children.
proof fn own_or_in_child(forest: Forest, place: Size?, item: Int) {
  require 0 <= item < forest.homes.size and forest.is_place(place)
  require if place is some(group) { forest.holds(group, item) }
  claim forest.homes[item] == place or any child in 0..forest.groups.size {
    forest.groups[child].parent == place and forest.holds(child, item)
  }

  if place is some(group) {
    forest.through_a_child(forest.homes[item], group)
  } else if forest.homes[item] is some(home) {
    under_a_root(forest, home)
  }
}

proof fn under_a_root(forest: Forest, group: Size) {
  require group < forest.groups.size
  decreases room_above(forest.groups, group)
  claim any root in 0..forest.groups.size {
    forest.groups[root].parent is none and is_within(forest.groups, group, root)
  }

  if forest.groups[group].parent is some(parent) { under_a_root(forest, parent) }
}

// What it costs to take in the items of a block.
proof fn with_block(
  count: Int,
  set: Set<Size>,
  without: [Int],
  within: [Int],
  block: fn(Int) -> Bool,
) {
  require every item in 0..count {
    within.has(item) == (without.has(item) or block(item))
      and not (without.has(item) and block(item))
  }

  decreases count

  spec shared = range_list(0, count).count(item => is_in(set, item) and block(item))
  claim drops(count, set, within) == drops(count, set, without) - shared
  claim additions(count, set, within)
    == additions(count, set, without) + range_list(0, count).count(block) - shared

  if count > 0 { with_block(count - 1, set, without, within, block) }
}

proof fn part_costs(count: Int, set: Set<Size>, inner: [Int], outer: [Int]) {
  require every item in 0..count {
    if inner.has(item) { outer.has(item) }
  }

  decreases count
  claim additions(count, set, inner) <= additions(count, set, outer)
  claim drops(count, set, inner) >= drops(count, set, outer)
  claim (additions(count, set, inner) == additions(count, set, outer))
    == every item in 0..count { is_in(set, item) or inner.has(item) == outer.has(item) }
  claim (drops(count, set, inner) == drops(count, set, outer))
    == every item in 0..count { not is_in(set, item) or inner.has(item) == outer.has(item) }

  if count > 0 { part_costs(count - 1, set, inner, outer) }
}

pub proof fn same_costs(count: Int, set: Set<Size>, a: [Int], b: [Int]) {
  require are_same(count, a, b)
  claim additions(count, set, a) == additions(count, set, b)
    and drops(count, set, a) == drops(count, set, b)
}

spec fn differences(count: Int, a: [Int], b: [Int]) -> Int {
  range_list(0, count).count(item => a.has(item) != b.has(item))
}

// `next` is a step from `items` toward the best piece.
spec fn is_step(forest: Forest, set: Set<Size>, place: Size?, items: [Int], next: [Int]) -> Bool {
  count = forest.homes.size
  are_under(forest, place, next)
    and is_closer(count, set, next, items)
    and differences(count, next, wanted(forest, set, place))
      < differences(count, items, wanted(forest, set, place))
}

proof fn step_by_item(
  forest: Forest,
  set: Set<Size>,
  place: Size?,
  items: [Int],
  item: Size,
  next: [Int],
) {
  spec count = forest.homes.size
  spec best = wanted(forest, set, place)

  require are_under(forest, place, items) and item < count and forest.homes[item] == place
  require items.has(item) != best.has(item)
  require every other in 0..count { next.has(other) == (items.has(other) != (other == item)) }

  claim is_step(forest, set, place, items, next)

  prove every child in 0..forest.groups.size {
    not (forest.groups[child].parent == place and forest.holds(child, item))
  } by {
    if forest.holds(child, item) { one_child(forest, child, item) }
  }

  prove best.has(item) == is_in(set, item)
  prove are_under(forest, place, next)
  if not items.has(item) { part_costs(count, set, items, next) }

  count_part(
    count,
    other => next.has(other) != best.has(other),
    other => items.has(other) != best.has(other),
  )
}

proof fn step_by_child(
  forest: Forest,
  set: Set<Size>,
  place: Size?,
  items: [Int],
  item: Size,
  child: Size,
  next: [Int],
) {
  spec count = forest.homes.size
  spec best = wanted(forest, set, place)

  require are_under(forest, place, items) and child < forest.groups.size
  require forest.groups[child].parent == place and forest.holds(child, item)
  require items.has(item) != best.has(item)
  require every other in 0..count {
    next.has(other) == (items.has(other) != forest.holds(child, other))
  }

  claim is_step(forest, set, place, items, next)

  prove every other in 0..count {
    if forest.holds(child, other) {
      best.has(other) == is_mostly_in(forest, set, child) and items.has(other) == items.has(item)
    }
  } by {
    one_child(forest, child, other)
  }

  prove every other in 0..count {
    if forest.holds(child, other) {
      (if place is some(group) { forest.holds(group, other) })
        and every sibling in 0..forest.groups.size {
          if forest.groups[sibling].parent == place and forest.holds(sibling, other) {
            sibling == child
          }
        }
    }
  } by {
    one_child(forest, child, other)
  }

  prove are_under(forest, place, next)
  prove is_closer(count, set, next, items) by {
    prove forest.groups[child].size
      == range_list(0, count).count(other => forest.holds(child, other))
    if items.has(item) {
      with_block(count, set, next, items, other => forest.holds(child, other))
    } else {
      with_block(count, set, items, next, other => forest.holds(child, other))
    }
  }

  count_part(
    count,
    other => next.has(other) != best.has(other),
    other => items.has(other) != best.has(other),
  )
}

// Any other piece under the place gets closer to the set by taking or leaving one item or child.
proof fn wanted_is_closest(forest: Forest, set: Set<Size>, place: Size?, items: [Int]) {
  spec count = forest.homes.size
  spec best = wanted(forest, set, place)

  require are_under(forest, place, items)
  decreases differences(count, items, best)

  claim are_same(count, best, items) or is_closer(count, set, best, items)

  if range_list(0, count).first_where(item => items.has(item) != best.has(item)) is some(item) {
    if forest.homes[item] == place {
      spec next = those(count, other => items.has(other) != (other == item))
      step_by_item(forest, set, place, items, item, next)
      wanted_is_closest(forest, set, place, next)
      if are_same(count, best, next) { same_costs(count, set, best, next) }
    } else {
      if items.has(item) { own_or_in_child(forest, place, item) }
      prove any child in 0..forest.groups.size {
        forest.groups[child].parent == place and forest.holds(child, item)
      }

      if range_list(0, forest.groups.size).first_where(
        child => forest.groups[child].parent == place and forest.holds(child, item)
      ) is some(child) {
        spec next = those(count, other => items.has(other) != forest.holds(child, other))
        step_by_child(forest, set, place, items, item, child, next)
        wanted_is_closest(forest, set, place, next)
      }
    }
  }
}

proof fn piece_fits(forest: Forest, place: Size?, piece: Piece, items: [Int]) {
  require forest.is_piece(place, piece)
  require every item in 0..forest.homes.size { items.has(item) == forest.covers(piece, item) }
  claim fits(forest, items)

  prove every group in 0..forest.groups.size {
    every item in 0..forest.homes.size {
      if items.has(item) {
        if is_within(forest.groups, place, group) {
          forest.holds(group, item)
        } else {
          not forest.holds(group, item) or every other in 0..forest.homes.size {
            if forest.holds(group, other) { items.has(other) }
          }
        }
      }
    }
  } by {
    forest.above_or_inside(place, piece, item, group)
  }
}

spec fn is_closest(forest: Forest, set: Set<Size>, items: [Int]) -> Bool {
  every other: List<Int> {
    if fits(forest, other) { not is_closer(forest.homes.size, set, other, items) }
  }
}

proof fn common_part_fits(forest: Forest, a: [Int], b: [Int], both: [Int]) {
  require fits(forest, a) and fits(forest, b)
  require every item in 0..forest.homes.size { both.has(item) == (a.has(item) and b.has(item)) }
  claim fits(forest, both)
}

proof fn union_fits(forest: Forest, a: [Int], b: [Int], either: [Int]) {
  require fits(forest, a)
    and fits(forest, b)
    and any item in 0..forest.homes.size { a.has(item) and b.has(item) }
  require every item in 0..forest.homes.size { either.has(item) == (a.has(item) or b.has(item)) }
  claim fits(forest, either)
}

proof fn rest_fits(forest: Forest, a: [Int], b: [Int], rest: [Int]) {
  require fits(forest, a)
    and fits(forest, b)
    and any item in 0..forest.homes.size { b.has(item) and not a.has(item) }
  require every item in 0..forest.homes.size { rest.has(item) == (a.has(item) and not b.has(item)) }
  claim fits(forest, rest)
}

proof fn costs_add_up(count: Int, set: Set<Size>, a: [Int], b: [Int], both: [Int], either: [Int]) {
  require every item in 0..count {
    both.has(item) == (a.has(item) and b.has(item))
      and either.has(item) == (a.has(item) or b.has(item))
  }

  decreases count
  claim additions(count, set, both) + additions(count, set, either)
    == additions(count, set, a) + additions(count, set, b)
  claim drops(count, set, both) + drops(count, set, either)
    == drops(count, set, a) + drops(count, set, b)

  if count > 0 { costs_add_up(count - 1, set, a, b, both, either) }
}

// If two different mends tied and shared an item, their union or their common part would be closer.
proof fn ties_are_apart(forest: Forest, set: Set<Size>, a: [Int], b: [Int], shared: Int) {
  spec count = forest.homes.size

  require fits(forest, a) and fits(forest, b) and is_closest(forest, set, a)
  require not is_closer(count, set, a, b) and not is_closer(count, set, b, a)
  require 0 <= shared < count and a.has(shared) and b.has(shared)

  claim are_same(count, a, b)

  spec both = those(count, item => a.has(item) and b.has(item))
  spec either = those(count, item => a.has(item) or b.has(item))
  common_part_fits(forest, a, b, both)
  union_fits(forest, a, b, either)
  prove not is_closer(count, set, both, a) and not is_closer(count, set, either, a)
  costs_add_up(count, set, a, b, both, either)
  part_costs(count, set, both, a)
  part_costs(count, set, both, b)
}

// Whatever fits the forest and crosses a set's mend crosses the set too. Otherwise the two could be
// combined into a closer mend.
pub proof fn crosses_given(forest: Forest, set: Set<Size>, mend: [Int], other: [Int]) {
  spec count = forest.homes.size

  require is_best(forest, set, mend) and fits(forest, other)
  require any item in 0..count { mend.has(item) and other.has(item) }
  require any item in 0..count { mend.has(item) and not other.has(item) }
  require any item in 0..count { not mend.has(item) and other.has(item) }

  claim any item in 0..count { is_in(set, item) and other.has(item) }
  claim any item in 0..count { is_in(set, item) and not other.has(item) }
  claim any item in 0..count { not is_in(set, item) and other.has(item) }

  spec rest = those(count, item => mend.has(item) and not other.has(item))
  spec both = those(count, item => mend.has(item) and other.has(item))
  spec either = those(count, item => mend.has(item) or other.has(item))
  prove any item in 0..count { is_in(set, item) and other.has(item) } by {
    rest_fits(forest, mend, other, rest)
    none_is_closer(forest, set, mend, rest)
    part_costs(count, set, rest, mend)
  }

  prove any item in 0..count { is_in(set, item) and not other.has(item) } by {
    common_part_fits(forest, mend, other, both)
    none_is_closer(forest, set, mend, both)
    part_costs(count, set, both, mend)
  }

  prove any item in 0..count { not is_in(set, item) and other.has(item) } by {
    union_fits(forest, mend, other, either)
    none_is_closer(forest, set, mend, either)
    part_costs(count, set, mend, either)
  }
}

pub proof fn none_is_closer(forest: Forest, set: Set<Size>, mend: [Int], other: [Int]) {
  require is_best(forest, set, mend) and fits(forest, other) and other.size <= forest.homes.size
  require every item in other { 0 <= item < forest.homes.size }
  claim not is_closer(forest.homes.size, set, other, mend)
}

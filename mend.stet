// Finds the fewest changes after which a set crosses none of a forest's groups.
//
// A set that fits is one piece: some of the items and whole groups that are directly under one
// place. The best piece under a place has the set's items there, and each group of which the set
// has more than half. So the mend is the best of those, with one for each place.

import ./forest { Forest, Piece }

// The set becomes this piece, which is directly under `place`, and may fill it.
pub data Mend { place: Size?, piece: Piece, changes: Int }

// Some of a set's items: how many there are, and the lowest number among them.
data Share { count: Size = 0, first: Int = Int.max_value() }

// What a set has at one place. `held` is all of it that's beneath the place. The best piece there
// has `size` items, and keeps `kept`.
data Tally { held: Share = Share {}, kept: Share = Share {}, size: Size = 0 }

type Tallies = Map<Size?, Tally>

// Returns the set's mend, unless its changes are more than `allowance` percent of the set's size.
pub fn mend_within(forest: Forest, set: Set<Size>, allowance: Int) -> Mend? {
  proved require not set.is_empty() and every item in set { item < forest.homes.size }

  if allowance <= 0 { return none }
  mend = best_mend(forest, set)

  // Any one item fits, so a mend always has fewer changes than the set has items.
  if allowance >= 100 or mend.changes * 100 <= allowance * set.size { mend } else { none }
}

// Returns the group that has exactly the mended set's items, which is made if there's none yet.
pub fn Mend.graft(self, edit forest: Forest) -> Size {
  if @place is some(group) and @piece.size == forest.groups[group].size { return group }
  forest.graft(@place, @piece)
}

// Of equally small mends, the smallest piece has the fewest additions. Any that still tie share no
// item, so the one whose first kept item is lowest keeps the earliest item on which they differ.
fn best_mend(forest: Forest, set: Set<Size>) -> Mend {
  proved require not set.is_empty() and every item in set { item < forest.homes.size }

  groups = reached(forest, set)
  tallies = tally_up(forest, set, groups)
  var best = 0
  for at in 1..tallies.size {
    if tallies.value_at(at).order(set) < tallies.value_at(best).order(set) { best = at }
  }

  place = tallies.key_at(best)
  piece = Piece {
    items: set.keys().filter(item => forest.homes[item] == place),
    groups: groups.filter(group => {
      node = forest.groups[group]
      node.parent == place and tallies[group].held.is_most_of(node.size)
    }),
    size: tallies.value_at(best).size,
  }

  Mend { place, piece, changes: tallies.value_at(best).changes(set) }
}

fn Tally.changes(self, set: Set<Size>) -> Int { (@size - @kept.count) + (set.size - @kept.count) }

fn Tally.order(self, set: Set<Size>) -> (Int, Int, Int) { (@changes(set), @size, @kept.first) }

// Returns the groups that have one of the set's items, smallest first. It leaves out those that are
// too large for the set to have more than half, so a small set never climbs a deep tree.
fn reached(forest: Forest, set: Set<Size>) -> List<Size> {
  var seen = Set<Size>()
  for item in set {
    var place = copy forest.homes[item]
    while place is some(group) and forest.groups[group].size < 2 * set.size and seen.add(group) {
      place = forest.groups[group].parent
    }
  }

  var groups = seen.keys()
  groups.sort_by_int(group => forest.groups[group].size)
  groups
}

// A parent is larger than its children, so each group's tally is complete before it's passed up.
fn tally_up(forest: Forest, set: Set<Size>, groups: [Size]) -> Tallies {
  var tallies = Tallies()
  for item in set {
    tallies.get_or_insert(forest.homes[item], Tally {}).add(Share { count: 1, first: item }, 1)
  }

  for group in groups {
    node = forest.groups[group]
    held = tallies[group].held
    tallies.get_or_insert(node.parent, Tally {}).add(held, node.size)
  }

  tallies
}

// Counts an item or a group that's directly under the place, and has `size` items in all.
fn Tally.add(edit self, held: Share, size: Size) {
  @held.join(held)
  if held.is_most_of(size) {
    @kept.join(held)
    @size += size
  }
}

fn Share.is_most_of(self, size: Size) -> Bool { 2 * @count > size }

fn Share.join(edit self, other: Share) {
  @count += other.count
  @first = min(@first, other.first)
}

// Finds the fewest changes after which a set crosses none of a forest's groups.
//
// A set that fits is one piece: some of the items and whole groups that are directly under one
// place. The best piece under a place has the set's items there, and each group of which the set
// has more than half. So the mend is the best of those, with one for each place.

import ./forest { Forest, Piece }

// The set becomes this piece, which is directly under `place`, and may fill it.
pub data Mend { place: Size?, piece: Piece, changes: Int }

// Some of a set's items: how many there are, and the lowest number among them.
data Share { count: Size = 0, first: Int = Int.max_value() }

// A piece that the set could become, and the set's items that it would keep.
data Candidate { piece: Piece = Piece {}, kept: Share = Share {} }

// Returns the set's mend, unless its changes are more than `allowance` percent of the set's size.
pub fn mend_within(forest: Forest, set: Set<Size>, allowance: Int) -> Mend? {
  proved require not set.is_empty() and every item in set { item < forest.homes.size }

  if allowance <= 0 { return none }
  mend = best_mend(forest, set)

  // Any one item fits, so a mend always has fewer changes than the set has items.
  if allowance >= 100 or mend.changes * 100 <= allowance * set.size { mend } else { none }
}

// Returns the group that has exactly the mended set's items, which is made if there's none yet.
pub fn Mend.graft(self, edit forest: Forest) -> Size {
  if @place is some(group) and @piece.size == forest.groups[group].size { return group }
  forest.graft(@place, @piece)
}

// Of equally small mends, the smallest piece has the fewest additions. Any that still tie share no
// item, so the one whose first kept item is lowest keeps the earliest item on which they differ.
fn best_mend(forest: Forest, set: Set<Size>) -> Mend {
  proved require not set.is_empty() and every item in set { item < forest.homes.size }

  found = candidates(forest, set)
  var best = 0
  for at in 1..found.size {
    if found.value_at(at).order(set) < found.value_at(best).order(set) { best = at }
  }

  chosen = found.value_at(best)
  Mend { place: found.key_at(best), piece: chosen.piece, changes: chosen.changes(set) }
}

fn Candidate.changes(self, set: Set<Size>) -> Int {
  (@piece.size - @kept.count) + (set.size - @kept.count)
}

fn Candidate.order(self, set: Set<Size>) -> (Int, Int, Int) {
  (@changes(set), @piece.size, @kept.first)
}

// Returns the best piece under each place, leaving out those that would be empty.
fn candidates(forest: Forest, set: Set<Size>) -> Map<Size?, Candidate> {
  var found = Map<Size?, Candidate>()
  for item in set {
    edit candidate = found.get_or_insert(forest.homes[item], Candidate {})
    candidate.piece.items.push(item)
    candidate.piece.size += 1
    candidate.kept.join(Share { count: 1, first: item })
  }

  groups = reached(forest, set)
  shares = shares_of(forest, set, groups)
  for group in groups {
    node = forest.groups[group]
    if 2 * shares[group].count > node.size {
      edit candidate = found.get_or_insert(node.parent, Candidate {})
      candidate.piece.groups.push(group)
      candidate.piece.size += node.size
      candidate.kept.join(shares[group])
    }
  }

  found
}

// Returns the groups that have one of the set's items, smallest first. It leaves out those that are
// too large for the set to have more than half, so a small set never climbs a deep tree.
fn reached(forest: Forest, set: Set<Size>) -> List<Size> {
  var seen = Set<Size>()
  for item in set {
    var place = copy forest.homes[item]
    while place is some(group) and forest.groups[group].size < 2 * set.size and seen.add(group) {
      place = forest.groups[group].parent
    }
  }

  var groups = seen.keys()
  groups.sort_by_int(group => forest.groups[group].size)
  groups
}

// Returns how much of the set is beneath each of the groups that it reaches. A parent is larger
// than its children, so each share is complete before it's passed up.
fn shares_of(forest: Forest, set: Set<Size>, groups: [Size]) -> Map<Size?, Share> {
  var shares = Map<Size?, Share>()
  for item in set {
    shares.get_or_insert(forest.homes[item], Share {}).join(Share { count: 1, first: item })
  }

  for group in groups {
    share = shares[group]
    shares.get_or_insert(forest.groups[group].parent, Share {}).join(share)
  }

  shares
}

fn Share.join(edit self, other: Share) {
  @count += other.count
  @first = min(@first, other.first)
}

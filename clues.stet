// Finds an item that one set has and another lacks, without passing over all that they share each
// time. Near copies differ from one another in the same few items, so it remembers those.
//
// A clue is only a guess, which is checked. So clues change which item is found, and how soon, but
// never whether there is one.

// For each set, by its rank, the items that have told it apart from another. It may have or lack
// them.
pub type Clues { pub readonly by_rank: List<List<Size>> }

pub fn Clues.new(set_count: Size) -> Clues {
  Clues { by_rank: List.filled(set_count, List<Size>()) }
}

// Returns none if the set at `rank` is inside the other. The search takes turns between that set's
// items and the two sets' clues, so bad clues only make it a few times as long.
pub fn Clues.find_outside(edit self, sets: [Set<Size>], rank: Size, other: Size) -> Size? {
  proved require @by_rank.size == sets.size and rank < sets.size and other < sets.size
  claim @by_rank.size == sets.size
  claim if result is some(item) {
    sets[rank].has(item) and not sets[other].has(item)
  } else {
    every item: Size {
      if sets[rank].has(item) { sets[other].has(item) }
    }
  }

  for step in 0..sets[rank].size {
    item = sets[rank].key_at(step)
    if not sets[other].has(item) {
      @remember(rank, item, step)
      @remember(other, item, step)
      return item
    }

    for either in [rank, other] {
      clue = @by_rank[either].get(step) else continue
      if sets[rank].has(clue) and not sets[other].has(clue) { return clue }
    }
  }

  none
}

// A clue is only worth keeping if it would be reached sooner than the item was.
fn Clues.remember(edit self, rank: Size, item: Size, step: Size) {
  proved require rank < @by_rank.size

  if @by_rank[rank].size < step { @by_rank[rank].push(item) }
}

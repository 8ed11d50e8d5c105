// Remembers which sets have each item. It finds those that have only part of a new set, without
// passing over all those that contain it.
//
// A set that's added goes under one that contains it, if that's innermost for all its items, and
// otherwise starts a new tree. An item lists just its innermost holder in each tree, and its other
// holders are above those.
//
// The answers are right in any order, but only quick if the largest sets are added first. Then a
// set that starts a tree crosses a set in each of the other trees that it overlaps. So an item is
// in k trees only if at least k(k - 1) / 2 pairs cross.

part proofs/reached

import ./clues { Clues }

// A set's turn is the number of sets that were added before it. `ranks` and `parents` are indexed
// by turn, and `innermost` has an ascending list of turns for each item.
pub type Holders {
  pub readonly ranks: List<Size>,
  parents: List<Size?>,
  pub readonly innermost: List<List<Size>>,
}
  claim @ranks.size == @parents.size and @ranks.all_distinct(rank => rank)

// A set that has the item `shared` of the new set, and not the item `lacked`.
pub data Overlap { rank: Size, shared: Size, lacked: Size }

pub spec fn Overlap.is_real(self, sets: [Set<Size>], set: Set<Size>) -> Bool {
  @rank < sets.size
    and set.has(@shared)
    and sets[@rank].has(@shared)
    and set.has(@lacked)
    and not sets[@rank].has(@lacked)
}

pub spec fn has_part(holder: Set<Size>, set: Set<Size>) -> Bool {
  (any item: Size { set.has(item) and holder.has(item) })
    and any item: Size { set.has(item) and not holder.has(item) }
}

// A parent is earlier than its child and contains it. Each holder of an item is either listed for
// it, or is the parent of another holder.
pub spec fn Holders.describes(self, sets: [Set<Size>]) -> Bool {
  (every rank in @ranks { rank < sets.size })
    and (every turn, above in @parents {
      if above is some(parent) {
        parent < turn and every item: Size {
          if sets[@ranks[turn]].has(item) { sets[@ranks[parent]].has(item) }
        }
      }
    })
    and (every item, listed in @innermost {
      every turn: Size {
        if listed.has(turn) { turn < @ranks.size and sets[@ranks[turn]].has(item) }
      }
    })
    and every item, listed in @innermost {
      every turn, rank in @ranks {
        if sets[rank].has(item) {
          listed.has(turn) or any child in 0..@ranks.size {
            @parents[child] == turn and sets[@ranks[child]].has(item)
          }
        }
      }
    }
}

pub fn Holders.new(item_count: Size) -> Holders {
  Holders { ranks: [], parents: [], innermost: List.filled(item_count, List<Size>()) }
}

pub fn Holders.add(edit self, sets: [Set<Size>], rank: Size) {
  proved require @describes(sets) and rank < sets.size and not @ranks.has(rank)
  proved require every item in sets[rank] { item < @innermost.size }
  claim @describes(sets)
    and @ranks == old @ranks + [rank]
    and @innermost.size == old @innermost.size

  parent = @innermost_for_all(sets[rank])
  replace_holder(edit @innermost, sets[rank], parent, @ranks.size)
  @ranks.push(rank)
  @parents.push(parent)
}

fn replace_holder(edit innermost: [List<Size>], set: Set<Size>, parent: Size?, turn: Size) {
  proved require every item in set { item < innermost.size }
  claim every item in 0..innermost.size {
    every other: Size {
      was_listed = (old innermost)[item].has(other)
      innermost[item].has(other)
        == if set.has(item) {
          other == turn or (was_listed and other != parent)
        } else {
          was_listed
        }
    }
  }

  for item in set {
    invariant every each in 0..innermost.size {
      every other: Size {
        was_listed = (old innermost)[each].has(other)
        innermost[each].has(other)
          == if set.has(each) and not _rest.has(each) {
            other == turn or (was_listed and other != parent)
          } else {
            was_listed
          }
      }
    }

    if parent is some(outer) { innermost[item].retain(other => other != outer) }
    innermost[item].push(turn)
  }
}

fn Holders.innermost_for_all(self, set: Set<Size>) -> Size? {
  proved require every item in set { item < @innermost.size }
  claim if result is some(turn) {
    not set.is_empty() and every item in set { @innermost[item].has(turn) }
  }

  if set.is_empty() { return none }

  var common = copy @innermost[set.key_at(0)]
  for item in set {
    invariant every done in set {
      if not _rest.has(done) {
        every turn in common { @innermost[done].has(turn) }
      }
    }

    if common != @innermost[item] {
      var at: Size = 0
      common.retain(turn => skip_to(edit at, @innermost[item], turn))
    }
  }

  common.first()
}

// Moves `at` past this turn in an ascending list, and returns true if the list has it. So looking
// for several turns in order takes just one pass.
fn skip_to(edit at: Size, turns: [Size], turn: Size) -> Bool {
  claim if result { turns.has(turn) }

  while turns.get(at) is some(next) and next <= turn {
    at += 1
    if next == turn { return true }
  }

  false
}

// Returns each set that has some of the items of the one at `new_rank`, and not all of them.
pub fn Holders.overlaps(
  self,
  edit clues: Clues,
  sets: [Set<Size>],
  new_rank: Size,
) -> List<Overlap> {
  proved require new_rank < sets.size and clues.by_rank.size == sets.size
  proved require @describes(sets) and every item in sets[new_rank] { item < @innermost.size }
  claim clues.by_rank.size == sets.size
  claim every found in result {
    found.is_real(sets, sets[new_rank]) and @ranks.has(found.rank)
  }

  claim result.all_distinct(found => found.rank)
  claim every rank in @ranks {
    if has_part(sets[rank], sets[new_rank]) {
      any found in result { found.rank == rank }
    }
  }

  set = sets[new_rank]
  var found = List<Overlap>(), seen = Set<Size>(), previous: [Size] = []
  for shared in set {
    invariant every turn in previous { seen.has(turn) }

    // The search has climbed from every innermost holder of the items so far.
    invariant @is_search(sets, set, found, seen, none) and every done in set {
      if not _rest.has(done) {
        every turn in @innermost[done] { seen.has(turn) }
      }
    }

    spec before = seen
    var in_previous: Size = 0
    for at, turn in @innermost[shared] {
      invariant every other: Size {
        if before.has(other) { seen.has(other) }
      }

      invariant every done in 0..at { seen.has(@innermost[shared][done]) }

      // In near copies, most holders are the previous item's too, and this is quicker than `seen`.
      if skip_to(edit in_previous, previous, turn) { continue }
      @climb(edit found, edit seen, edit clues, sets, new_rank, shared, turn)
    }

    previous = @innermost[shared]
  }

  prove every turn, rank in @ranks {
    if has_part(sets[rank], set) { seen.has(turn) }
  } by {
    @is_reached(sets, set, found, seen, turn)
  }

  found
}

// Adds the overlaps from one holder of an item upward, as far as a set that was already seen.
fn Holders.climb(
  self,
  edit found: List<Overlap>,
  edit seen: Set<Size>,
  edit clues: Clues,
  sets: [Set<Size>],
  new_rank: Size,
  shared: Size,
  from: Size,
) {
  proved require new_rank < sets.size and clues.by_rank.size == sets.size
  spec set = sets[new_rank]
  proved require @describes(sets) and @is_search(sets, set, found, seen, none)
  proved require from < @ranks.size and set.has(shared) and sets[@ranks[from]].has(shared)
  claim @is_search(sets, set, found, seen, none) and seen.has(from)
  claim clues.by_rank.size == sets.size
  claim every turn: Size {
    if (old seen).has(turn) { seen.has(turn) }
  }

  var next: Size? = from
  while next is some(turn) and not seen.has(turn) {
    invariant @is_search(sets, set, found, seen, next) and (next == from or seen.has(from))
    invariant if next is some(at) { at < @ranks.size and sets[@ranks[at]].has(shared) }

    decreases (next else -1) + 1

    seen.add(turn)

    // If a set contains this one, so do all those above it.
    lacked = clues.find_outside(sets, new_rank, @ranks[turn]) else return
    found.push(Overlap { rank: @ranks[turn], shared, lacked })
    next = @parents[turn]
  }
}

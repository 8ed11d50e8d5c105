// Finds the sets that cross. Items are numbers here, and a set is known by its rank, which is its
// position in a list that has the strongest first.

import ./clues { Clues }
import ./holders { Holders, Overlap }

pub data Crossing {
  stronger: Size,
  weaker: Size,
  in_both: Size,
  only_in_stronger: Size,
  only_in_weaker: Size,
}

pub spec fn are_numbered(sets: [Set<Size>], item_count: Int) -> Bool {
  every set in sets {
    every item in set { item < item_count }
  }
}

pub spec fn cross(a: Set<Size>, b: Set<Size>) -> Bool {
  (any item: Size { a.has(item) and b.has(item) })
    and (any item: Size { a.has(item) and not b.has(item) })
    and any item: Size { not a.has(item) and b.has(item) }
}

// The ranks are in order, and each of the three items is where its name says.
pub spec fn Crossing.is_real(self, sets: [Set<Size>]) -> Bool {
  @stronger < @weaker < sets.size
    and sets[@stronger].has(@in_both)
    and sets[@weaker].has(@in_both)
    and sets[@stronger].has(@only_in_stronger)
    and not sets[@weaker].has(@only_in_stronger)
    and sets[@weaker].has(@only_in_weaker)
    and not sets[@stronger].has(@only_in_weaker)
}

// Returns the items that show two sets to cross.
pub fn explain(sets: [Set<Size>], stronger: Size, weaker: Size) -> Crossing {
  proved require stronger < weaker < sets.size and cross(sets[stronger], sets[weaker])
  claim result.is_real(sets) and result.stronger == stronger and result.weaker == weaker
  claim never panics

  for item in sets[weaker] {
    if sets[stronger].has(item) { return crossing_at(sets, stronger, weaker, item) else never }
  }

  never
}

// Given an item that two sets share, returns none if one of them contains the other. Each search
// passes over shared items only, so a small set is quickly compared with a huge one.
fn crossing_at(sets: [Set<Size>], stronger: Size, weaker: Size, in_both: Size) -> Crossing? {
  proved require stronger < weaker < sets.size
  proved require sets[stronger].has(in_both) and sets[weaker].has(in_both)
  claim if result is some(found) {
    found.is_real(sets) and found.stronger == stronger and found.weaker == weaker
  } else {
    not cross(sets[stronger], sets[weaker])
  }

  only_in_stronger = try first_outside(sets[stronger], sets[weaker])
  only_in_weaker = try first_outside(sets[weaker], sets[stronger])
  Crossing { stronger, weaker, in_both, only_in_stronger, only_in_weaker }
}

fn first_outside(set: Set<Size>, other: Set<Size>) -> Size? {
  for item in set {
    if not other.has(item) { return item }
  }

  none
}

// The crossings are real and in order, and include every pair that crosses.
pub spec fn are_all_crossings(found: [Crossing], sets: [Set<Size>]) -> Bool {
  (every crossing in found { crossing.is_real(sets) })
    and (every later in 0..found.size {
      every earlier in 0..later { found[earlier].pair() < found[later].pair() }
    })
    and every weaker in 0..sets.size {
      every stronger in 0..weaker {
        if cross(sets[stronger], sets[weaker]) {
          any crossing in found { crossing.stronger == stronger and crossing.weaker == weaker }
        }
      }
    }
}

// Each pair of these ranks that crosses is listed once, in any order, and no other pair is.
spec fn are_crossings_among(found: [Crossing], sets: [Set<Size>], ranks: [Size]) -> Bool {
  (every crossing in found {
    crossing.is_real(sets) and ranks.has(crossing.stronger) and ranks.has(crossing.weaker)
  })
    and found.all_distinct(crossing => crossing.pair())
    and every weaker in 0..sets.size {
      every stronger in 0..weaker {
        if ranks.has(stronger) and ranks.has(weaker) and cross(sets[stronger], sets[weaker]) {
          any crossing in found { crossing.stronger == stronger and crossing.weaker == weaker }
        }
      }
    }
}

fn Crossing.pair(self) -> (Size, Size) { (@weaker, @stronger) }

spec fn Crossing.joins(self, a: Int, b: Int) -> Bool {
  @stronger == min(a, b) and @weaker == max(a, b)
}

// Returns every pair that crosses, ordered by the weaker set and then by the stronger.
pub fn crossings(sets: [Set<Size>], item_count: Size) -> List<Crossing> {
  proved require are_numbered(sets, item_count)
  claim are_all_crossings(result, sets)

  var found = List<Crossing>(), holders = Holders.new(item_count), clues = Clues.new(sets.size)
  order = largest_first(sets)
  for turn, rank in order {
    invariant holders.ranks == order[..turn] and are_crossings_among(found, sets, holders.ranks)

    added = crossings_with(holders, edit clues, sets, rank)
    found.append(added)
    holders.add(sets, rank)
  }

  found.sort_by(crossing => crossing.pair())
  found
}

fn largest_first(sets: [Set<Size>]) -> List<Size> {
  claim result.all_distinct(rank => rank) and every rank in result { rank < sets.size }
  claim every rank in 0..sets.size { result.has(rank) }

  var ranks = List<Size>.filled_by(sets.size, rank => rank)
  ranks.sort_by_int(rank => -sets[rank].size)
  ranks
}

// The set at this rank is in each crossing, and has just one with each of the others that it
// crosses.
spec fn are_crossings_with(
  found: [Crossing],
  sets: [Set<Size>],
  others: [Size],
  rank: Size,
) -> Bool {
  (every crossing in found {
    crossing.is_real(sets) and any other in others { crossing.joins(rank, other) }
  })
    and found.all_distinct(crossing => crossing.pair())
    and every other in others {
      if other < sets.size and rank < sets.size and cross(sets[rank], sets[other]) {
        any crossing in found { crossing.joins(rank, other) }
      }
    }
}

fn crossings_with(
  holders: Holders,
  edit clues: Clues,
  sets: [Set<Size>],
  rank: Size,
) -> List<Crossing> {
  proved require holders.describes(sets) and are_numbered(sets, holders.innermost.size)
  proved require rank < sets.size and clues.by_rank.size == sets.size
  claim are_crossings_with(result, sets, holders.ranks, rank) and clues.by_rank.size == sets.size

  overlaps = holders.overlaps(edit clues, sets, rank)
  var found = List<Crossing>()
  for at, overlap in overlaps {
    invariant every crossing in found {
      crossing.is_real(sets) and any done in 0..at { crossing.joins(rank, overlaps[done].rank) }
    }

    invariant every done in 0..at {
      if cross(sets[rank], sets[overlaps[done].rank]) {
        any crossing in found { crossing.joins(rank, overlaps[done].rank) }
      }
    }

    if crossing_of(edit clues, sets, rank, overlap) is some(crossing) { found.push(crossing) }
  }

  found
}

// Returns none if the set that overlaps this one is inside it.
fn crossing_of(edit clues: Clues, sets: [Set<Size>], rank: Size, overlap: Overlap) -> Crossing? {
  proved require rank < sets.size and overlap.is_real(sets, sets[rank])
  proved require clues.by_rank.size == sets.size
  claim clues.by_rank.size == sets.size
  claim if result is some(found) {
    found.is_real(sets) and found.joins(rank, overlap.rank)
  } else {
    not cross(sets[rank], sets[overlap.rank])
  }

  extra = try clues.find_outside(sets, overlap.rank, rank)
  is_weaker = overlap.rank < rank
  Crossing {
    stronger: min(rank, overlap.rank),
    weaker: max(rank, overlap.rank),
    in_both: overlap.shared,
    only_in_stronger: if is_weaker { extra } else { overlap.lacked },
    only_in_weaker: if is_weaker { overlap.lacked } else { extra },
  }
}

// Sets with the same members have to fare alike, so the strongest of them chooses for them all.
// Items are numbers here, and a set is known by its rank.

import ./hierarchy { OnConflict }

pub spec fn are_copies(a: Set<Size>, b: Set<Size>) -> Bool {
  every item: Size { a.has(item) == b.has(item) }
}

// The first set that has the same members as the one at this rank. That's the set itself, unless it
// has a stronger copy.
pub spec fn first_copy(sets: [Set<Size>], rank: Int) -> Int {
  claim if 0 <= rank < sets.size {
    0 <= result <= rank
      and are_copies(sets[result], sets[rank])
      and every earlier in 0..result { not are_copies(sets[earlier], sets[rank]) }
  }

  set = sets.get(rank) else return rank
  sets.find_where(other => are_copies(other, set)) else rank
}

// A set's decider is the set whose choice it takes: its first copy if the two chose differently,
// and otherwise itself.
pub spec fn are_deciders(deciders: [Size], sets: [Set<Size>], choices: [OnConflict]) -> Bool {
  deciders.size == sets.size and choices.size == sets.size and every rank, decider in deciders {
    first = first_copy(sets, rank)
    decider == if choices[first] == choices[rank] { rank } else { first }
  }
}

pub fn find_deciders(sets: [Set<Size>], choices: [OnConflict]) -> List<Size> {
  proved require choices.size == sets.size
  claim are_deciders(result, sets, choices)

  // If no two sets disagree, there's no need to look for copies.
  if choices.all(choice => choice == choices[0]) {
    return List<Size>.filled_by(sets.size, rank => rank)
  }

  spec keys = sets.map(set => set.keys().sorted())
  var firsts = Map<List<Size>, Size>(), deciders = List<Size>()
  deciders.reserve(sets.size)
  for rank, set in sets {
    // `firsts` has each list of members so far, with the first set that had it.
    invariant every done in 0..rank { firsts.has(keys[done]) }
    invariant every key: List<Size> {
      if firsts.get(key) is some(first) {
        first < rank and keys[first] == key and every earlier in 0..first { keys[earlier] != key }
      }
    }

    first = firsts.get_or_insert(set.keys().sorted(), rank)
    prove every other in 0..rank + 1 {
      (keys[other] == keys[rank]) == are_copies(sets[other], set)
    } by {
      copies_sort_alike(sets[other], set)
    }

    prove first == first_copy(sets, rank)
    deciders.push(if choices[first] == choices[rank] { rank } else { first })
  }

  deciders
}

// Returns the choice that each set is to follow.
pub fn decided_choices(choices: [OnConflict], deciders: [Size]) -> List<OnConflict> {
  proved require every decider in deciders { decider < choices.size }
  claim result.size == deciders.size
  claim every rank, decider in deciders { result[rank] == choices[decider] }

  deciders.map(decider => choices[decider])
}

proof fn copies_sort_alike(a: Set<Size>, b: Set<Size>) {
  claim (a.keys().sorted() == b.keys().sorted()) == are_copies(a, b)

  if are_copies(a, b) {
    same_members_sorted(a.keys().sorted(), b.keys().sorted(), (x, y) => x < y)
  }
}

// Sets with the same members have to fare alike, so the strongest of them chooses for them all.
// Items are numbers here, and a set is known by its rank.

import ./hierarchy { OnConflict }

pub spec fn are_copies(a: Set<Size>, b: Set<Size>) -> Bool {
  every item: Size { a.has(item) == b.has(item) }
}

// `choice` is that of the first set that has the same members as the one at this rank.
pub spec fn is_shared_choice(
  sets: [Set<Size>],
  choices: [OnConflict],
  rank: Int,
  choice: OnConflict,
) -> Bool {
  0 <= rank < sets.size and any first in 0..rank + 1 {
    choices.get(first) == choice
      and are_copies(sets[first], sets[rank])
      and every earlier in 0..first { not are_copies(sets[earlier], sets[rank]) }
  }
}

// Each list has an entry for every set.
pub data SharedChoices {
  // The choice of the first set that has its members.
  choices: List<OnConflict>,
  // That first set, if the two came to different choices.
  overrulers: List<Size?>,
}

// The set at this rank has an overruler exactly if its choice was changed, and that's its first
// copy.
pub spec fn SharedChoices.explains(
  self,
  sets: [Set<Size>],
  choices: [OnConflict],
  rank: Int,
) -> Bool {
  match @overrulers.get(rank) {
    some(some(first)) => @choices.get(rank) != choices.get(rank)
      and first < rank < sets.size
      and are_copies(sets[first], sets[rank])
      and every earlier in 0..first { not are_copies(sets[earlier], sets[rank]) }
    some(none) => @choices.get(rank) == choices.get(rank)
    none => false
  }
}

pub fn shared_choices(sets: [Set<Size>], choices: [OnConflict]) -> SharedChoices {
  proved require choices.size == sets.size
  claim result.choices.size == sets.size and result.overrulers.size == sets.size
  claim every rank, choice in result.choices { is_shared_choice(sets, choices, rank, choice) }
  claim every rank in 0..sets.size { result.explains(sets, choices, rank) }

  // If no two sets disagree, there's no need to look for copies.
  if choices.all(choice => choice == choices[0]) {
    prove every rank, choice in choices { is_shared_choice(sets, choices, rank, choice) } by {
      has_first_copy(sets, rank)
    }

    return SharedChoices { choices, overrulers: List<Size?>.filled(sets.size, none) }
  }

  spec keys = sets.map(set => set.keys().sorted())
  var firsts = Map<List<Size>, Size>(), shared = SharedChoices { choices: [], overrulers: [] }
  for rank, set in sets {
    invariant shared.choices.size == rank and shared.overrulers.size == rank

    // `firsts` has each list of members so far, with the first set that had it.
    invariant every done in 0..rank { firsts.has(keys[done]) }
    invariant every key: List<Size> {
      if firsts.get(key) is some(first) {
        first < rank and keys[first] == key and every earlier in 0..first { keys[earlier] != key }
      }
    }

    first = firsts.get_or_insert(set.keys().sorted(), rank)
    prove every other in 0..rank + 1 {
      (keys[other] == keys[rank]) == are_copies(sets[other], set)
    } by {
      copies_sort_alike(sets[other], set)
    }

    shared.choices.push(choices[first])
    shared.overrulers.push(if choices[first] == choices[rank] { none } else { first })
  }

  shared
}

proof fn has_first_copy(sets: [Set<Size>], rank: Size) {
  require rank < sets.size
  claim any first in 0..rank + 1 {
    are_copies(sets[first], sets[rank])
      and every earlier in 0..first { not are_copies(sets[earlier], sets[rank]) }
  }
}

proof fn copies_sort_alike(a: Set<Size>, b: Set<Size>) {
  claim (a.keys().sorted() == b.keys().sorted()) == are_copies(a, b)

  if are_copies(a, b) {
    same_members_sorted(a.keys().sorted(), b.keys().sorted(), (x, y) => x < y)
  }
}

// Sets with the same members have to fare alike, so the strongest of them chooses for them all.
// Items are numbers here, and a set is known by its rank.

import ./hierarchy { OnConflict }

// Returns, for each set, the choice of the first set that has its members.
pub fn shared_choices(sets: [Set<Size>], take choices: List<OnConflict>) -> List<OnConflict> {
  proved require choices.size == sets.size

  // If no two sets disagree, there's no need to look for copies.
  if choices.all(choice => choice == choices[0]) { return choices }

  var firsts = Map<List<Size>, Size>(), shared = List<OnConflict>()
  for rank, set in sets {
    first = firsts.get_or_insert(set.keys().sorted(), rank)
    shared.push(choices[first])
  }

  shared
}

// Lemmas about following parents up a forest.

part of forest

pub proof fn within_is_smaller(groups: [Node], place: Size?, outer: Int) {
  decreases (1 << 57) - size_at(groups, place)
  claim if is_within(groups, place, outer) {
    0 <= outer < groups.size and (place == outer or size_at(groups, place) < groups[outer].size)
  }

  if place is some(inner)
      and inner < groups.size
      and groups[inner].size < size_at(groups, groups[inner].parent) {
    within_is_smaller(groups, groups[inner].parent, outer)
  }
}

// The groups above a place form one chain.
pub proof fn one_chain(groups: [Node], place: Size?, a: Size, b: Size) {
  decreases (1 << 57) - size_at(groups, place)
  claim if is_within(groups, place, a) and is_within(groups, a, b) { is_within(groups, place, b) }
  claim if is_within(groups, place, a) and is_within(groups, place, b) {
    is_within(groups, a, b) or is_within(groups, b, a)
  }

  if place is some(inner)
      and inner < groups.size
      and groups[inner].size < size_at(groups, groups[inner].parent) {
    one_chain(groups, groups[inner].parent, a, b)
  }
}

// Lemmas about following parents up a forest.

part of forest

pub proof fn within_is_smaller(groups: [Node], place: Size?, outer: Int) {
  decreases room_above(groups, place)
  claim if is_within(groups, place, outer) {
    0 <= outer < groups.size and (place == outer or size_at(groups, place) < groups[outer].size)
  }

  if place is some(inner)
      and inner < groups.size
      and groups[inner].size < size_at(groups, groups[inner].parent) {
    within_is_smaller(groups, groups[inner].parent, outer)
  }
}

// The groups above a place form one chain.
pub proof fn one_chain(groups: [Node], place: Size?, a: Size, b: Size) {
  decreases room_above(groups, place)
  claim if is_within(groups, place, a) and is_within(groups, a, b) { is_within(groups, place, b) }
  claim if is_within(groups, place, a) and is_within(groups, place, b) {
    is_within(groups, a, b) or is_within(groups, b, a)
  }

  if place is some(inner)
      and inner < groups.size
      and groups[inner].size < size_at(groups, groups[inner].parent) {
    one_chain(groups, groups[inner].parent, a, b)
  }
}

// A path up to a group starts there, or goes through one of its children.
pub proof fn Forest.through_a_child(self, place: Size?, group: Size) {
  require group < @groups.size
  decreases room_above(@groups, place)
  claim is_within(@groups, place, group)
    == (place == group or any child in 0..@groups.size {
      @groups[child].parent == group and is_within(@groups, place, child)
    })

  if place is some(inner) and inner < @groups.size {
    @through_a_child(@groups[inner].parent, group)
  }
}

// Two groups that share an item are on one path, and the smaller is inside the larger.
pub proof fn Forest.never_cross(self, a: Size, b: Size) {
  claim if any item: Size { @holds(a, item) and @holds(b, item) } {
    is_within(@groups, a, b) or is_within(@groups, b, a)
  }

  prove every item: Size {
    if @holds(a, item) and @holds(b, item) { is_within(@groups, a, b) or is_within(@groups, b, a) }
  } by {
    one_chain(@groups, @homes[item], a, b)
  }
}

pub proof fn Forest.has_member(self, group: Size) {
  require group < @groups.size
  claim any item in 0..@homes.size { @holds(group, item) }

  count_range(range_list(0, @homes.size), item => is_beneath(@groups, @homes, group, item))
}

pub proof fn Forest.subset_is_within(self, inner: Size, outer: Size) {
  require inner < @groups.size and outer < @groups.size
  claim if every item in 0..@homes.size {
    if @holds(inner, item) { @holds(outer, item) }
  } {
    is_within(@groups, inner, outer)
  }

  if every item in 0..@homes.size {
    if @holds(inner, item) { @holds(outer, item) }
  } {
    // A subset isn't larger, so it can't be the upper of the two.
    count_part(@homes.size, item => @holds(inner, item), item => @holds(outer, item))
    @never_cross(inner, outer)
    within_is_smaller(@groups, outer, inner)
  }
}

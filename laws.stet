// What's true of the shape of every Hierarchy.

part of hierarchy

// What's beneath a group is its own items, and what's beneath its children.
pub proof fn Hierarchy.beneath_is_own_or_below(self, item: Item, group: GroupId) {
  require group < @groups.size
  claim @is_beneath(item, group)
    == (@groups[group].items.has(item)
      or any child in @groups[group].children { @is_beneath(item, child) })
  claim every child in @groups[group].children {
    child < @groups.size and @groups[child].parent == group
  }

  if @items.position(item) is some(number) { @forest.through_a_child(@forest.homes[number], group) }
}

// An item is listed at just one group, which is inside every group that has it.
pub proof fn Hierarchy.items_are_deepest(self, item: Item, group: GroupId) {
  require group < @groups.size
  claim @groups[group].items.has(item) == (@group_of(item) == group)
  claim if @is_beneath(item, group) {
    @group_of(item) is some(home) and @is_beneath(item, home) and @is_inside(home, group)
  }

  if @group_of(item) is some(home) { @forest.nested(home, group) }
}

// A group is inside its parent, and that's inside every other group that contains it. So a root is
// inside no other.
pub proof fn Hierarchy.parents_are_smallest(self, group: GroupId, other: GroupId) {
  require group < @groups.size and other < @groups.size
  claim if @groups[group].parent is some(parent) { @is_inside(group, parent) and parent != group }
  claim if other != group and @is_inside(group, other) {
    @groups[group].parent is some(parent) and @is_inside(parent, other)
  }

  @inside_is_within(group, other)
  if @groups[group].parent is some(parent) {
    @forest.nested(group, parent)
    @forest.nested(parent, other)
  }
}

// No two groups have the same members, so identical sets that are kept share one.
pub proof fn Hierarchy.groups_differ(self, a: GroupId, b: GroupId) {
  require a < @groups.size and b < @groups.size
  claim if @is_inside(a, b) and @is_inside(b, a) { a == b }

  @inside_is_within(a, b)
  within_is_smaller(@forest.groups, a, b)
  within_is_smaller(@forest.groups, b, a)
}

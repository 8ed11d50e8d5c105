// What's true of the shape of every Hierarchy, and what follows from the claims on `arrange`.

part of hierarchy

// What's beneath a group is its own items, and what's beneath its children.
pub proof fn Hierarchy.beneath_is_own_or_below(self, item: Item, group: GroupId) {
  require group < @groups.size
  claim @is_beneath(item, group)
    == (@groups[group].items.has(item)
      or any child in @groups[group].children { @is_beneath(item, child) })
  claim every child in @groups[group].children {
    child < @groups.size and @groups[child].parent == group
  }

  if @items.position(item) is some(number) { @forest.through_a_child(@forest.homes[number], group) }
}

// An item is listed at just one group, which is inside every group that has it.
pub proof fn Hierarchy.items_are_deepest(self, item: Item, group: GroupId) {
  require group < @groups.size
  claim @groups[group].items.has(item) == (@group_of(item) == group)
  claim if @is_beneath(item, group) {
    @group_of(item) is some(home) and @is_beneath(item, home) and @is_inside(home, group)
  }

  if @group_of(item) is some(home) { @forest.nested(home, group) }
}

// A group is inside its parent, and that's inside every other group that contains it. So a root is
// inside no other.
pub proof fn Hierarchy.parents_are_smallest(self, group: GroupId, other: GroupId) {
  require group < @groups.size and other < @groups.size
  claim if @groups[group].parent is some(parent) { @is_inside(group, parent) and parent != group }
  claim if other != group and @is_inside(group, other) {
    @groups[group].parent is some(parent) and @is_inside(parent, other)
  }

  @inside_is_within(group, other)
  if @groups[group].parent is some(parent) {
    @forest.nested(group, parent)
    @forest.nested(parent, other)
  }
}

// No two groups have the same members, so identical sets that are kept share one.
pub proof fn Hierarchy.groups_differ(self, a: GroupId, b: GroupId) {
  require a < @groups.size and b < @groups.size
  claim if @is_inside(a, b) and @is_inside(b, a) { a == b }

  @inside_is_within(a, b)
  within_is_smaller(@forest.groups, a, b)
  within_is_smaller(@forest.groups, b, a)
}

// No group is empty, and two that share an item are nested.
pub proof fn Hierarchy.groups_never_cross(self, a: GroupId, b: GroupId) {
  claim (a < @groups.size) == any item: Item { @is_beneath(item, a) }
  claim if any item: Item { @is_beneath(item, a) and @is_beneath(item, b) } {
    @is_inside(a, b) or @is_inside(b, a)
  }

  @has_member(a)
  @forest.never_cross(a, b)
  @forest.nested(a, b)
  @forest.nested(b, a)
}

// A set gives way exactly if a stronger set has a group that crosses it.
pub proof fn Hierarchy.kept_if_it_fits(
  self,
  sets: [NamedSet<Item>],
  on_conflict: OnConflict,
  position: Size,
) {
  require @accounts_for(sets, on_conflict) and position < sets.size

  spec set = sets[position]
  claim (@outcomes.get(set.name) is some(:empty)) == set.items.is_empty()
  claim (@outcomes.get(set.name) is some(:kept(_) | :empty)) == every stronger in 0..sets.size {
    if is_stronger(sets, stronger, position) { not @is_in_way(sets[stronger].name, set.items) }
  }

  if @outcomes.get(set.name) is some(:kept(own)) {
    prove every group: GroupId { not @crosses(group, set.items) } by {
      @groups_never_cross(own, group)
    }
  }
}

// The group or piece that has one of a set's items has all the others too, except those that a
// stronger set parts from it. That's unless the set was mended.
pub proof fn Hierarchy.pieces_are_exact(
  self,
  sets: [NamedSet<Item>],
  on_conflict: OnConflict,
  position: Size,
  piece: GroupId,
  a: Item,
) {
  require @accounts_for(sets, on_conflict) and position < sets.size
  require @owns(sets[position].name, piece) and @is_beneath(a, piece)
  require @outcomes.get(sets[position].name) is not some(:mended(_, _, _))
  claim every b: Item {
    @is_beneath(b, piece) == (sets[position].items.has(b) and not @are_parted(sets, position, a, b))
  }

  @owns_its_items(sets[position], piece)
  prove every group: GroupId {
    every b: Item {
      if @crosses(group, sets[position].items) and @is_beneath(b, piece) {
        @is_beneath(a, group) == @is_beneath(b, group)
      }
    }
  } by {
    @groups_never_cross(piece, group)
  }
}

// There's no way to cut a split set into fewer parts that cross none of the stronger sets' groups.
pub proof fn Hierarchy.pieces_are_fewest(
  self,
  sets: [NamedSet<Item>],
  on_conflict: OnConflict,
  position: Size,
  parts: [List<Item>],
) {
  require @accounts_for(sets, on_conflict) and position < sets.size
  require every item: Item {
    sets[position].items.has(item) == any part in parts { part.has(item) }
  }

  require every part in parts {
    every stronger in 0..sets.size {
      if is_stronger(sets, stronger, position) { not @is_in_way(sets[stronger].name, part) }
    }
  }

  claim if @outcomes.get(sets[position].name) is some(:split(pieces, _)) {
    pieces.size <= parts.size
  }

  if @outcomes.get(sets[position].name) is some(:split(pieces, _)) {
    prove every piece in pieces {
      any part in parts { @meets(piece, part) }
    } by {
      @groups_never_cross(piece, piece)
    }

    prove every part in parts {
      every later in 0..pieces.size {
        every earlier in 0..later {
          not (@meets(pieces[earlier], part) and @meets(pieces[later], part))
        }
      }
    } by {
      @part_is_in_one_piece(sets, position, pieces, part, earlier, later)
    }

    @no_more_than(pieces, parts)
  }
}

// This is the law to rely on about weaker sets. What becomes of a set, and how it's mended or cut,
// depends only on itself and the stronger sets, with their choices. So adding, removing, changing
// or reordering weaker sets has no effect on it. Nor does it matter whether a choice was a set's
// own, or was passed for the whole arrangement.
pub proof fn Hierarchy.same_choices_agree(
  self,
  sets: [NamedSet<Item>],
  ranking: [Size],
  other: Hierarchy<Item>,
  others: [NamedSet<Item>],
  other_ranking: [Size],
  on_conflict: OnConflict,
  other_on_conflict: OnConflict,
  allowance: Int,
  count: Size,
) {
  require @accounts_for(sets, on_conflict) and other.accounts_for(others, other_on_conflict)
  require @mends(sets, allowance) and other.mends(others, allowance)
  require share_strongest(sets, ranking, others, other_ranking, count)
  require choose_alike(sets, ranking, others, other_ranking, on_conflict, other_on_conflict, count)
  decreases count
  claim every rank in 0..count { @agrees_with(other, sets[ranking[rank]].name) }

  if count > 0 {
    @same_choices_agree(
      sets,
      ranking,
      other,
      others,
      other_ranking,
      on_conflict,
      other_on_conflict,
      allowance,
      count - 1,
    )
    @next_agrees(
      sets,
      ranking,
      other,
      others,
      other_ranking,
      on_conflict,
      other_on_conflict,
      count - 1,
      allowance,
    )
  }
}

// Changing the choice of the set at this rank has no effect on any stronger set, or on whether the
// set itself is kept whole or mended.
pub proof fn Hierarchy.a_choice_changes_no_fit(
  self,
  sets: [NamedSet<Item>],
  ranking: [Size],
  other: Hierarchy<Item>,
  others: [NamedSet<Item>],
  on_conflict: OnConflict,
  allowance: Int,
  rank: Size,
) {
  require @accounts_for(sets, on_conflict) and other.accounts_for(others, on_conflict)
  require @mends(sets, allowance) and other.mends(others, allowance)
  require share_strongest(sets, ranking, others, ranking, rank + 1)
  require choose_alike(sets, ranking, others, ranking, on_conflict, on_conflict, rank)
  claim every stronger in 0..rank { @agrees_with(other, sets[ranking[stronger]].name) }
  claim @fits_as_in(other, sets[ranking[rank]].name)

  @same_choices_agree(
    sets, ranking, other, others, ranking, on_conflict, on_conflict, allowance, rank,
  )
  @next_fits_alike(sets, ranking, other, others, ranking, on_conflict, on_conflict, rank, allowance)
}

// If every set makes the same choice, each fares as if none had, and that choice had been passed
// for the whole arrangement.
pub proof fn Hierarchy.one_choice_for_all(
  self,
  sets: [NamedSet<Item>],
  ranking: [Size],
  other: Hierarchy<Item>,
  others: [NamedSet<Item>],
  on_conflict: OnConflict,
  choice: OnConflict,
  allowance: Int,
) {
  require @accounts_for(sets, on_conflict) and other.accounts_for(others, choice)
  require @mends(sets, allowance) and other.mends(others, allowance)
  require share_strongest(sets, ranking, others, ranking, sets.size)
  require every set in sets { set.on_conflict == choice }
  require every set in others { set.on_conflict is none }
  claim every set in sets { @agrees_with(other, set.name) }

  @same_choices_agree(
    sets, ranking, other, others, ranking, on_conflict, choice, allowance, sets.size,
  )
}

// If a set and its stronger copies all come to one choice, it never gives way in the other manner.
// So where no set makes a choice, they all follow `on_conflict`.
pub proof fn Hierarchy.choices_are_honored(
  self,
  sets: [NamedSet<Item>],
  on_conflict: OnConflict,
  position: Size,
) {
  require @accounts_for(sets, on_conflict) and position < sets.size

  spec set = sets[position]
  spec choice = set.on_conflict else on_conflict

  require every other in 0..sets.size {
    if is_stronger(sets, other, position) and sets[other].is_copy_of(set) {
      (sets[other].on_conflict else on_conflict) == choice
    }
  }

  claim if @outcomes.get(set.name) is some(:split(_, _)) { choice is :split }
  claim if @outcomes.get(set.name) is some(:set_aside(_)) { choice is :set_aside }
}

// Whatever they chose, it never happens that a set is split and its copy is set aside.
pub proof fn Hierarchy.copies_give_way_alike(
  self,
  sets: [NamedSet<Item>],
  on_conflict: OnConflict,
  a: Size,
  b: Size,
) {
  require @accounts_for(sets, on_conflict) and a < sets.size and b < sets.size
  require sets[a].is_copy_of(sets[b])
  claim if @outcomes.get(sets[a].name) is some(:split(_, _)) {
    @outcomes.get(sets[b].name) is not some(:set_aside(_))
  }
}

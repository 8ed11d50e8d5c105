// Lemmas that compare two trees whose strongest sets are the same.

part of hierarchy

proof fn Hierarchy.has_same_obstacles(self, other: Hierarchy<Item>, name: Str, items: [Item]) {
  require @has_groups_of(other, name)
  claim if other.is_in_way(name, items) { @is_in_way(name, items) }
}

// The sets that are stronger than one are those before it in the ranking.
proof fn stronger_is_earlier<Item: Owned>(sets: [NamedSet<Item>], ranking: [Size], rank: Size) {
  require is_ranking(ranking, sets) and rank < sets.size
  claim every position in 0..sets.size {
    is_stronger(sets, position, ranking[rank])
      == any earlier in 0..rank { ranking[earlier] == position }
  }
}

proof fn Hierarchy.parts_the_same(
  self,
  sets: [NamedSet<Item>],
  ranking: [Size],
  other: Hierarchy<Item>,
  others: [NamedSet<Item>],
  other_ranking: [Size],
  rank: Size,
  a: Item,
  b: Item,
) {
  require share_strongest(sets, ranking, others, other_ranking, rank + 1)
  require every earlier in 0..rank { @has_groups_of(other, sets[ranking[earlier]].name) }
  claim if other.are_parted(others, other_ranking[rank], a, b) {
    @are_parted(sets, ranking[rank], a, b)
  }

  spec items = sets[ranking[rank]].items
  prove items == others[other_ranking[rank]].items
  prove every earlier in 0..rank {
    every theirs: GroupId {
      if other.owns(others[other_ranking[earlier]].name, theirs)
          and other.crosses(theirs, items)
          and other.is_beneath(a, theirs) != other.is_beneath(b, theirs) {
        @are_parted(sets, ranking[rank], a, b)
      }
    }
  } by {
    spec name = sets[ranking[earlier]].name
    prove is_stronger(sets, ranking[earlier], ranking[rank]) and other.owns(name, theirs)
    prove any ours: GroupId {
      @owns(name, ours) and @crosses(ours, items) and @is_beneath(a, ours) != @is_beneath(b, ours)
    }
  }
}

// A set is blocked by the first set in the ranking that's in its way, and by no other.
proof fn Hierarchy.outcome_by_rank(
  self,
  sets: [NamedSet<Item>],
  ranking: [Size],
  on_conflict: OnConflict,
  rank: Size,
) {
  require @accounts_for(sets, on_conflict) and is_ranking(ranking, sets) and rank < sets.size

  spec set = sets[ranking[rank]]
  claim match @outcomes.get(set.name) {
    some(:kept(_) | :empty) => every earlier in 0..rank {
      not @is_in_way(sets[ranking[earlier]].name, set.items)
    }
    some(
      :mended(_, _, conflict) | :split(_, conflict) | :set_aside(conflict)
    ) => any first in 0..rank {
      sets[ranking[first]].name == conflict.stronger
        and @is_in_way(sets[ranking[first]].name, set.items)
        and every earlier in 0..first { not @is_in_way(sets[ranking[earlier]].name, set.items) }
    }
    none => false
  }

  claim (@outcomes.get(set.name) is some(:empty)) == set.items.is_empty()
  claim if @outcomes.get(set.name) is some(:split(_, _)) {
    is_to_follow(sets, ranking[rank], on_conflict, :split)
  }

  claim if @outcomes.get(set.name) is some(:set_aside(_)) {
    is_to_follow(sets, ranking[rank], on_conflict, :set_aside)
  }

  @kept_if_it_fits(sets, on_conflict, ranking[rank])
  stronger_is_earlier(sets, ranking, rank)
}

proof fn Hierarchy.owns_each_item(self, set: NamedSet<Item>, item: Item) {
  require @outcomes.get(set.name) is some(outcome) and @has_members_of(set, outcome)
  require @places(set, item)
  claim any group: GroupId { @owns(set.name, group) and @is_beneath(item, group) }
}

proof fn Hierarchy.cuts_the_same(
  self,
  sets: [NamedSet<Item>],
  position: Size,
  other: Hierarchy<Item>,
  others: [NamedSet<Item>],
  other_position: Size,
  on_conflict: OnConflict,
  other_on_conflict: OnConflict,
) {
  require @accounts_for(sets, on_conflict) and other.accounts_for(others, other_on_conflict)
  require position < sets.size and other_position < others.size

  spec set = sets[position]

  require set.name == others[other_position].name and set.items == others[other_position].items
  require @outcomes.get(set.name) is not some(:mended(_, _, _))
    and other.outcomes.get(set.name) is not some(:mended(_, _, _))
  require if @outcomes.get(set.name) is some(:set_aside(_)) {
    other.outcomes.get(set.name) is some(:set_aside(_))
  }

  require every a: Item {
    every b: Item {
      @are_parted(sets, position, a, b) == other.are_parted(others, other_position, a, b)
    }
  }

  claim @has_groups_of(other, set.name)

  prove every theirs: GroupId {
    if other.owns(set.name, theirs) {
      any item in set.items { other.is_beneath(item, theirs) }
    }
  } by {
    other.owns_its_items(others[other_position], theirs)
    other.has_member(theirs)
  }

  prove every theirs: GroupId {
    every a in set.items {
      if other.owns(set.name, theirs) {
        any ours: GroupId { @owns(set.name, ours) and @is_beneath(a, ours) }
      }
    }
  } by {
    @owns_each_item(set, a)
  }

  prove every theirs: GroupId {
    every ours: GroupId {
      every a in set.items {
        if other.owns(set.name, theirs)
            and @owns(set.name, ours)
            and other.is_beneath(a, theirs)
            and @is_beneath(a, ours) {
          every item: Item { @is_beneath(item, ours) == other.is_beneath(item, theirs) }
        }
      }
    }
  } by {
    @pieces_are_exact(sets, on_conflict, position, ours, a)
    other.pieces_are_exact(others, other_on_conflict, other_position, theirs, a)
  }
}

// A mended set's correction gives the items of its group, which crosses no other.
proof fn Hierarchy.correction_fits(
  self,
  set: NamedSet<Item>,
  group: GroupId,
  correction: Correction<Item>,
  conflict: Conflict<Item>,
  name: Str,
) {
  require @has_members_of(set, :mended(group, correction, conflict))
  claim not @is_in_way(name, correction.applied_to(set.items))

  prove every item: Item {
    correction.applied_to(set.items).has(item) == @is_beneath(item, group)
  }

  prove every rival: GroupId { not @crosses(rival, correction.applied_to(set.items)) } by {
    @groups_never_cross(group, rival)
  }
}

// The correction that a set got in this tree would fit in the other too.
proof fn Hierarchy.mends_the_same(
  self,
  sets: [NamedSet<Item>],
  ranking: [Size],
  other: Hierarchy<Item>,
  others: [NamedSet<Item>],
  other_ranking: [Size],
  on_conflict: OnConflict,
  other_on_conflict: OnConflict,
  rank: Size,
  allowance: Int,
) {
  require @accounts_for(sets, on_conflict) and other.accounts_for(others, other_on_conflict)
  require @mends(sets, allowance) and other.mends(others, allowance)
  require share_strongest(sets, ranking, others, other_ranking, rank + 1)
  require every earlier in 0..rank { @has_groups_of(other, sets[ranking[earlier]].name) }

  spec set = sets[ranking[rank]]
  claim if @outcomes.get(set.name) is some(:mended(_, ours, _)) {
    match other.outcomes.get(set.name) {
      some(:mended(_, theirs, _)) => theirs.is_no_worse(ours, others)
      some(:split(_, _) | :set_aside(_)) => false
      else => true
    }
  }

  if @outcomes.get(set.name) is some(:mended(group, ours, conflict)) {
    spec twin = others[other_ranking[rank]]
    prove every earlier in 0..rank {
      not other.is_in_way(others[other_ranking[earlier]].name, ours.applied_to(twin.items))
    } by {
      @correction_fits(set, group, ours, conflict, sets[ranking[earlier]].name)
      @has_same_obstacles(other, sets[ranking[earlier]].name, ours.applied_to(set.items))
    }

    stronger_is_earlier(others, other_ranking, rank)
    prove other.is_mend(ours, others, other_ranking[rank])
    prove ours.is_allowed(twin, allowance)
  }
}

// Two corrections that are each no worse than the other make the same changes.
proof fn Correction.ties_with_itself<Item: Equal + Owned>(
  self,
  other: Correction<Item>,
  sets: [NamedSet<Item>],
  ranking: [Size],
  others: [NamedSet<Item>],
  other_ranking: [Size],
  rank: Size,
) {
  require share_strongest(sets, ranking, others, other_ranking, rank + 1)
  require @is_no_worse(other, sets) and other.is_no_worse(self, others)
  require every item: Item {
    if @dropped.has(item) or other.dropped.has(item) { sets[ranking[rank]].items.has(item) }
  }

  claim @is_part_of(other) and other.is_part_of(self)

  prove every a in other.dropped {
    every b in @dropped {
      not (is_read_before(sets, a, b) and is_read_before(others, b, a))
    }
  }
}

proof fn Hierarchy.corrected_the_same(
  self,
  set: NamedSet<Item>,
  other: Hierarchy<Item>,
  twin: NamedSet<Item>,
) {
  require twin.name == set.name and twin.items == set.items and @has_same_outcome(other, set.name)
  require @outcomes.get(set.name) is some(outcome)
    and outcome is :mended(_, _, _)
    and @has_members_of(set, outcome)
  require other.outcomes.get(set.name) is some(outcome) and other.has_members_of(twin, outcome)
  claim @has_groups_of(other, set.name) and other.has_groups_of(self, set.name)

  if @outcomes.get(set.name) is some(:mended(ours, _, _))
      and other.outcomes.get(set.name) is some(:mended(theirs, _, _)) {
    prove every item: Item { @is_beneath(item, ours) == other.is_beneath(item, theirs) }
  }
}

proof fn Hierarchy.next_fits_alike(
  self,
  sets: [NamedSet<Item>],
  ranking: [Size],
  other: Hierarchy<Item>,
  others: [NamedSet<Item>],
  other_ranking: [Size],
  on_conflict: OnConflict,
  other_on_conflict: OnConflict,
  rank: Size,
  allowance: Int,
) {
  require @accounts_for(sets, on_conflict) and other.accounts_for(others, other_on_conflict)
  require @mends(sets, allowance) and other.mends(others, allowance)
  require share_strongest(sets, ranking, others, other_ranking, rank + 1)
  require every earlier in 0..rank { @agrees_with(other, sets[ranking[earlier]].name) }
  claim @fits_as_in(other, sets[ranking[rank]].name)

  spec set = sets[ranking[rank]]
  prove every earlier in 0..rank {
    @is_in_way(sets[ranking[earlier]].name, set.items)
      == other.is_in_way(others[other_ranking[earlier]].name, others[other_ranking[rank]].items)
  } by {
    // What's in the way in either tree is in the way in the other.
    @has_same_obstacles(other, sets[ranking[earlier]].name, set.items)
    other.has_same_obstacles(self, sets[ranking[earlier]].name, set.items)
  }

  prove @fits_as_in(other, set.name) by {
    @outcome_by_rank(sets, ranking, on_conflict, rank)
    other.outcome_by_rank(others, other_ranking, other_on_conflict, rank)
    @mends_the_same(
      sets, ranking, other, others, other_ranking, on_conflict, other_on_conflict, rank, allowance,
    )
    other.mends_the_same(
      others, other_ranking, self, sets, ranking, other_on_conflict, on_conflict, rank, allowance,
    )
    if @outcomes.get(set.name) is some(:mended(_, ours, _))
        and other.outcomes.get(set.name) is some(:mended(_, theirs, _)) {
      prove @has_members_of(set, @outcomes[set.name])
        and other.has_members_of(others[other_ranking[rank]], other.outcomes[set.name])
      ours.ties_with_itself(theirs, sets, ranking, others, other_ranking, rank)
    }
  }
}

proof fn Hierarchy.next_agrees(
  self,
  sets: [NamedSet<Item>],
  ranking: [Size],
  other: Hierarchy<Item>,
  others: [NamedSet<Item>],
  other_ranking: [Size],
  on_conflict: OnConflict,
  other_on_conflict: OnConflict,
  rank: Size,
  allowance: Int,
) {
  require @accounts_for(sets, on_conflict) and other.accounts_for(others, other_on_conflict)
  require @mends(sets, allowance) and other.mends(others, allowance)
  require share_strongest(sets, ranking, others, other_ranking, rank + 1)
  require every earlier in 0..rank { @agrees_with(other, sets[ranking[earlier]].name) }
  require choose_alike(
    sets,
    ranking,
    others,
    other_ranking,
    on_conflict,
    other_on_conflict,
    rank + 1,
  )
  claim @agrees_with(other, sets[ranking[rank]].name)

  spec set = sets[ranking[rank]]
  prove @has_same_outcome(other, set.name) by {
    @next_fits_alike(
      sets, ranking, other, others, other_ranking, on_conflict, other_on_conflict, rank, allowance,
    )
    @outcome_by_rank(sets, ranking, on_conflict, rank)
    other.outcome_by_rank(others, other_ranking, other_on_conflict, rank)
    follows_the_same(sets, ranking, others, other_ranking, on_conflict, other_on_conflict, rank)
  }

  prove every a: Item {
    every b: Item {
      @are_parted(sets, ranking[rank], a, b) == other.are_parted(others, other_ranking[rank], a, b)
    }
  } by {
    @parts_the_same(sets, ranking, other, others, other_ranking, rank, a, b)
    other.parts_the_same(others, other_ranking, self, sets, ranking, rank, a, b)
  }

  if @outcomes.get(set.name) is some(:mended(_, _, _)) {
    @corrected_the_same(set, other, others[other_ranking[rank]])
  } else {
    @cuts_the_same(
      sets,
      ranking[rank],
      other,
      others,
      other_ranking[rank],
      on_conflict,
      other_on_conflict,
    )
    other.cuts_the_same(
      others,
      other_ranking[rank],
      self,
      sets,
      ranking[rank],
      other_on_conflict,
      on_conflict,
    )
  }
}

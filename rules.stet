// The terms that the package's claims use, written from SPEC.md and NOTES.md. None of this is ever
// run.

part of hierarchy

pub spec fn has_unique_names<Item: Owned>(sets: [NamedSet<Item>]) -> Bool {
  every later in 0..sets.size {
    every earlier in 0..later { sets[earlier].name != sets[later].name }
  }
}

// The set at position a has a higher priority than the one at b, or the same and comes first.
pub spec fn is_stronger<Item: Owned>(sets: [NamedSet<Item>], a: Int, b: Int) -> Bool {
  0 <= a < sets.size
    and 0 <= b < sets.size
    and (sets[a].priority > sets[b].priority or (sets[a].priority == sets[b].priority and a < b))
}

// Each position is listed once, strongest first.
pub spec fn is_ranking<Item: Owned>(ranking: [Size], sets: [NamedSet<Item>]) -> Bool {
  ranking.size == sets.size
    and (every position in ranking { position < sets.size })
    and (every position in 0..sets.size {
      any ranked in ranking { ranked == position }
    })
    and every later in 0..ranking.size {
      every earlier in 0..later { is_stronger(sets, ranking[earlier], ranking[later]) }
    }
}

// The `count` strongest sets have the same names and items in both lists, and rank in the same
// order. The weaker sets may differ in any way.
pub spec fn share_strongest<Item: Equal + Owned>(
  sets: [NamedSet<Item>],
  ranking: [Size],
  others: [NamedSet<Item>],
  other_ranking: [Size],
  count: Int,
) -> Bool {
  is_ranking(ranking, sets)
    and is_ranking(other_ranking, others)
    and count <= sets.size
    and count <= others.size
    and every rank in 0..count {
      set = sets[ranking[rank]]
      other = others[other_ranking[rank]]
      set.name == other.name and set.items == other.items
    }
}

// The `count` strongest sets make the same choices in both lists, where a set that makes none takes
// the one for its whole arrangement.
pub spec fn choose_alike<Item: Owned>(
  sets: [NamedSet<Item>],
  ranking: [Size],
  others: [NamedSet<Item>],
  other_ranking: [Size],
  on_conflict: OnConflict,
  other_on_conflict: OnConflict,
  count: Int,
) -> Bool {
  is_ranking(ranking, sets)
    and is_ranking(other_ranking, others)
    and count <= sets.size
    and count <= others.size
    and every rank in 0..count {
      sets[ranking[rank]].choice(on_conflict)
        == others[other_ranking[rank]].choice(other_on_conflict)
    }
}

// The set's own choice, or else the one for the whole arrangement.
pub spec fn NamedSet.choice(self, on_conflict: OnConflict) -> OnConflict {
  if @on_conflict is some(own) { own } else { on_conflict }
}

pub spec fn NamedSet.is_copy_of<Item: Equal + Owned>(self, other: NamedSet<Item>) -> Bool {
  every item: Item { @items.has(item) == other.items.has(item) }
}

// The set at `first` is the strongest with the same members as the one at `position`. That's the
// set itself, unless it has a stronger copy.
pub spec fn is_first_copy<Item: Equal + Owned>(
  sets: [NamedSet<Item>],
  first: Int,
  position: Int,
) -> Bool {
  set = sets.get(position) else return false
  0 <= first < sets.size and sets[first].is_copy_of(set) and every other in 0..sets.size {
    if is_stronger(sets, other, first) { not sets[other].is_copy_of(set) }
  }
}

// The set at this position is to follow `choice`, if it gives way and isn't mended.
pub spec fn is_to_follow<Item: Equal + Owned>(
  sets: [NamedSet<Item>],
  position: Int,
  on_conflict: OnConflict,
  choice: OnConflict,
) -> Bool {
  opaque
  any first in 0..sets.size {
    is_first_copy(sets, first, position) and sets[first].choice(on_conflict) == choice
  }
}

// The conflict names the sets at these positions, an item in both, and one in each alone.
pub spec fn Conflict.is_between<Item: Equal + Owned>(
  self,
  sets: [NamedSet<Item>],
  stronger: Int,
  weaker: Int,
) -> Bool {
  if not is_stronger(sets, stronger, weaker) { return false }
  a = sets[stronger]
  b = sets[weaker]
  @stronger == a.name
    and @weaker == b.name
    and a.items.has(@in_both)
    and b.items.has(@in_both)
    and a.items.has(@only_in_stronger)
    and not b.items.has(@only_in_stronger)
    and b.items.has(@only_in_weaker)
    and not a.items.has(@only_in_weaker)
}

// The two sets share an item, and each has one that the other lacks.
pub spec fn NamedSet.crosses<Item: Equal + Owned>(self, other: NamedSet<Item>) -> Bool {
  (any item in @items { other.items.has(item) })
    and (any item in @items { not other.items.has(item) })
    and any item in other.items { not @items.has(item) }
}

// Each conflict is real, and each pair that crosses has exactly one.
pub spec fn are_all_conflicts<Item: Equal + Owned>(
  conflicts: [Conflict<Item>],
  sets: [NamedSet<Item>],
) -> Bool {
  (every conflict in conflicts {
    any a in 0..sets.size {
      any b in 0..sets.size { conflict.is_between(sets, a, b) }
    }
  })
    and (every a in 0..sets.size {
      every b in 0..sets.size {
        if is_stronger(sets, a, b) and sets[a].crosses(sets[b]) {
          any conflict in conflicts { conflict.is_between(sets, a, b) }
        }
      }
    })
    and every later in 0..conflicts.size {
      every earlier in 0..later {
        conflicts[earlier].stronger != conflicts[later].stronger
          or conflicts[earlier].weaker != conflicts[later].weaker
      }
    }
}

// The item is in this group's `items`, or beneath one of its children. laws.stet shows that, and
// `members` lists these items.
pub spec fn Hierarchy.is_beneath(self, item: Item, group: Int) -> Bool {
  @items.position(item) is some(number) and @forest.holds(group, number)
}

// The set with this name was kept as the group or mended into it, or has it as a piece.
pub spec fn Hierarchy.owns(self, name: Str, group: GroupId) -> Bool {
  is_kept_as(@outcomes, name, group)
    or is_mended_into(@outcomes, name, group)
    or has_piece(@outcomes, name, group)
}

// The group and these items have one in common, and each has one that the other lacks.
pub spec fn Hierarchy.crosses(self, group: Int, items: [Item]) -> Bool {
  (any item in items { @is_beneath(item, group) })
    and (any item in items { not @is_beneath(item, group) })
    and any item: Item { @is_beneath(item, group) and not items.has(item) }
}

// The set with this name has a group that crosses these items.
pub spec fn Hierarchy.is_in_way(self, name: Str, items: [Item]) -> Bool {
  any group: GroupId { @owns(name, group) and @crosses(group, items) }
}

// A stronger set has a group that crosses the set at this position, and has just one of a and b.
pub spec fn Hierarchy.are_parted(
  self,
  sets: [NamedSet<Item>],
  position: Int,
  a: Item,
  b: Item,
) -> Bool {
  any stronger in 0..sets.size {
    is_stronger(sets, stronger, position) and any group: GroupId {
      @owns(sets[stronger].name, group)
        and @crosses(group, sets[position].items)
        and @is_beneath(a, group) != @is_beneath(b, group)
    }
  }
}

// The sets that were mended are those that the allowance covers, and each got its best mend.
pub spec fn Hierarchy.mends(self, sets: [NamedSet<Item>], allowance: Int) -> Bool {
  every position, set in sets {
    @outcomes.get(set.name) is some(outcome)
      and @was_mended_if_allowed(sets, position, outcome, allowance)
  }
}

// Each set has an outcome, which follows the rules below.
pub spec fn Hierarchy.accounts_for(self, sets: [NamedSet<Item>], on_conflict: OnConflict) -> Bool {
  every position, set in sets {
    @outcomes.get(set.name) is some(outcome)
      and @has_members_of(set, outcome)
      and @gave_way_fairly(sets, position, outcome, on_conflict)
      and @gave_way_least(sets, position, outcome)
  }
}

// The items beneath the outcome's groups are exactly the set's, and each is beneath only one. For
// a mended set, the correction lists each item in which they differ, once.
pub spec fn Hierarchy.has_members_of(self, set: NamedSet<Item>, outcome: Outcome<Item>) -> Bool {
  match outcome {
    :kept(group) => group < @groups.size
      and every item: Item { @is_beneath(item, group) == set.items.has(item) }
    :mended(group, correction, _) => group < @groups.size and every item: Item {
      correction.added.count_of(item) == Int(@is_beneath(item, group) and not set.items.has(item))
        and correction.dropped.count_of(item)
          == Int(set.items.has(item) and not @is_beneath(item, group))
    }
    :split(pieces, _) => (every piece in pieces { piece < @groups.size }) and every item: Item {
      pieces.count(piece => @is_beneath(item, piece)) == Int(set.items.has(item))
    }
    :set_aside(_) => true
    :empty => set.items.is_empty()
  }
}

// If the set at this position gave way, it had a good reason. If it was split or set aside, that
// was the choice of the strongest set with its members, which may have overruled its own.
pub spec fn Hierarchy.gave_way_fairly(
  self,
  sets: [NamedSet<Item>],
  position: Int,
  outcome: Outcome<Item>,
  on_conflict: OnConflict,
) -> Bool {
  match outcome {
    :mended(_, _, conflict) => @is_reason(conflict, sets, position)
    :split(_, conflict) =>
      is_to_follow(sets, position, on_conflict, :split) and @is_reason(conflict, sets, position)
    :set_aside(conflict) =>
      is_to_follow(sets, position, on_conflict, :set_aside) and @is_reason(conflict, sets, position)
    :kept(_) | :empty => true
  }
}

// The set was split though its choice was to be set aside, or the other way round.
pub spec fn Hierarchy.is_overruled(self, set: NamedSet<Item>, on_conflict: OnConflict) -> Bool {
  match @outcomes.get(set.name) {
    some(:split(_, _)) => set.choice(on_conflict) is :set_aside
    some(:set_aside(_)) => set.choice(on_conflict) is :split
    else => false
  }
}

pub spec fn Hierarchy.names_overrulers(
  self,
  sets: [NamedSet<Item>],
  on_conflict: OnConflict,
) -> Bool {
  every position in 0..sets.size { @names_overruler(sets, position, on_conflict) }
}

// The tree has a name for the end of this set's note exactly if the set was overruled. It's that of
// the strongest set with the same members, which is never the set itself.
pub spec fn Hierarchy.names_overruler(
  self,
  sets: [NamedSet<Item>],
  position: Int,
  on_conflict: OnConflict,
) -> Bool {
  opaque
  set = sets.get(position) else return false
  name = @overrulers.get(set.name) else return not @is_overruled(set, on_conflict)
  @is_overruled(set, on_conflict) and any first in 0..sets.size {
    sets[first].name == name
      and is_first_copy(sets, first, position)
      and is_stronger(sets, first, position)
  }
}

// The conflict shows that the set at this position crosses a stronger one, which is in the tree.
pub spec fn Hierarchy.is_reason(
  self,
  conflict: Conflict<Item>,
  sets: [NamedSet<Item>],
  position: Int,
) -> Bool {
  (any stronger in 0..sets.size { conflict.is_between(sets, stronger, position) })
    and @outcomes.get(conflict.stronger) is some(:kept(_) | :mended(_, _, _) | :split(_, _))
}

// If the set at this position gave way, it had to, and it was cut no more than it had to be.
pub spec fn Hierarchy.gave_way_least(
  self,
  sets: [NamedSet<Item>],
  position: Int,
  outcome: Outcome<Item>,
) -> Bool {
  match outcome {
    :split(pieces, conflict) => @is_first_in_way(conflict.stronger, sets, position)
      and @is_cut_by_stronger(pieces, sets, position)
    :mended(_, _, conflict) | :set_aside(conflict) =>
      @is_first_in_way(conflict.stronger, sets, position)
    :kept(_) | :empty => true
  }
}

// The set with this name is the strongest that's in the way of the one at this position.
pub spec fn Hierarchy.is_first_in_way(
  self,
  name: Str,
  sets: [NamedSet<Item>],
  position: Int,
) -> Bool {
  any first in 0..sets.size {
    sets[first].name == name
      and is_stronger(sets, first, position)
      and @is_in_way(name, sets[position].items)
      and every other in 0..sets.size {
        if is_stronger(sets, other, first) {
          not @is_in_way(sets[other].name, sets[position].items)
        }
      }
  }
}

// Two of the set's items are only in different pieces if a stronger set parts them.
pub spec fn Hierarchy.is_cut_by_stronger(
  self,
  pieces: [GroupId],
  sets: [NamedSet<Item>],
  position: Int,
) -> Bool {
  set = sets.get(position) else return false
  every piece in pieces {
    every a: Item {
      every b in set.items {
        if @is_beneath(a, piece) and not @is_beneath(b, piece) { @are_parted(sets, position, a, b) }
      }
    }
  }
}

// If the set at this position gave way, it got the best correction that fits, or else the allowance
// covered none that does.
pub spec fn Hierarchy.was_mended_if_allowed(
  self,
  sets: [NamedSet<Item>],
  position: Int,
  outcome: Outcome<Item>,
  allowance: Int,
) -> Bool {
  set = sets.get(position) else return false
  match outcome {
    :mended(_, correction, _) => correction.is_allowed(set, allowance)
      and every other: Correction<Item> {
        if @is_mend(other, sets, position) { correction.is_no_worse(other, sets) }
      }
    :split(_, _) | :set_aside(_) => every other: Correction<Item> {
      if @is_mend(other, sets, position) { not other.is_allowed(set, allowance) }
    }
    :kept(_) | :empty => true
  }
}

// With this correction, the set at this position would have no stronger set in its way.
pub spec fn Hierarchy.is_mend(
  self,
  correction: Correction<Item>,
  sets: [NamedSet<Item>],
  position: Int,
) -> Bool {
  opaque
  set = sets.get(position) else return false
  every stronger in 0..sets.size {
    if is_stronger(sets, stronger, position) {
      not @is_in_way(sets[stronger].name, correction.applied_to(set.items))
    }
  }
}

pub spec fn Correction.applied_to<Item: Equal + Owned>(self, items: [Item]) -> [Item] {
  opaque

  claim every item: Item {
    result.has(item) == (@added.has(item) or (items.has(item) and not @dropped.has(item)))
  }

  items.filter(item => not @dropped.has(item)) + @added
}

pub spec fn Correction.changes(self) -> Int { @added.size + @dropped.size }

pub spec fn Correction.is_allowed<Item: Equal + Owned>(
  self,
  set: NamedSet<Item>,
  allowance: Int,
) -> Bool {
  allowance > 0 and @changes() * 100 <= allowance * distinct_count(set.items)
}

pub spec fn distinct_count<Item: Equal + Owned>(items: [Item]) -> Int {
  decreases items.size

  last = items.last() else return 0
  earlier = items[..items.size - 1]
  distinct_count(earlier) + Int(not earlier.has(last))
}

// This has fewer changes than the other, or as many with fewer additions. If they tie, it makes no
// change that the other doesn't, or it keeps the earliest item that just one of them drops.
pub spec fn Correction.is_no_worse<Item: Equal + Owned>(
  self,
  other: Correction<Item>,
  sets: [NamedSet<Item>],
) -> Bool {
  opaque
  if @changes() != other.changes() { return @changes() < other.changes() }
  if @added.size != other.added.size { return @added.size < other.added.size }
  @is_part_of(other) or any first in other.dropped {
    not @dropped.has(first)
      and every item in @dropped { other.dropped.has(item) or is_read_before(sets, first, item) }
  }
}

pub spec fn Correction.is_part_of<Item: Equal + Owned>(self, other: Correction<Item>) -> Bool {
  (every item in @added { other.added.has(item) })
    and every item in @dropped { other.dropped.has(item) }
}

// Reading the sets strongest first, each in its given order, comes to a before it comes to b.
pub spec fn is_read_before<Item: Equal + Owned>(sets: [NamedSet<Item>], a: Item, b: Item) -> Bool {
  opaque
  any position in 0..sets.size {
    is_listed_before(sets[position].items, a, b) and every stronger in 0..sets.size {
      if is_stronger(sets, stronger, position) { not sets[stronger].items.has(b) }
    }
  }
}

pub spec fn is_listed_before<Item: Equal + Owned>(items: [Item], a: Item, b: Item) -> Bool {
  any at in 0..items.size {
    items[at] == a and every earlier in 0..at + 1 { items[earlier] != b }
  }
}

// `unplaced` has each of the sets' items that's in no group, once, and no other. Those are the ones
// that were left out.
pub spec fn Hierarchy.lists_unplaced(self, sets: [NamedSet<Item>]) -> Bool {
  every item: Item { @lists_if_unplaced(item, sets) }
}

pub spec fn Hierarchy.lists_if_unplaced(self, item: Item, sets: [NamedSet<Item>]) -> Bool {
  @unplaced.count_of(item) == Int(@is_left_out(item, sets))
    and @unplaced.has(item) == (@group_of(item) is none and any set in sets { set.items.has(item) })
}

// The item is in some of the sets. All of those were set aside or dropped it, and none added it.
pub spec fn Hierarchy.is_left_out(self, item: Item, sets: [NamedSet<Item>]) -> Bool {
  (any set in sets { set.items.has(item) }) and every set in sets { not @places(set, item) }
}

// The item is in the set, as that went into the tree.
pub spec fn Hierarchy.places(self, set: NamedSet<Item>, item: Item) -> Bool {
  match @outcomes.get(set.name) {
    some(:set_aside(_)) => false
    some(:mended(_, correction, _)) =>
      correction.added.has(item) or (set.items.has(item) and not correction.dropped.has(item))
    else => set.items.has(item)
  }
}

// The outcomes are those of these sets and no others, strongest first.
pub spec fn Hierarchy.lists_strongest_first(self, sets: [NamedSet<Item>]) -> Bool {
  (every name: Text {
    @outcomes.has(name) == any set in sets { set.name == name }
  })
    and every a in 0..sets.size {
      every b in 0..sets.size {
        if is_stronger(sets, a, b) { comes_before(@outcomes, sets[a].name, sets[b].name) }
      }
    }
}

pub spec fn Hierarchy.labels_every_group(self) -> Bool {
  every group in @groups {
    group.names.size + group.piece_of.size + group.mended.size > 0
  }
}

pub spec fn Hierarchy.has_no_mends(self) -> Bool {
  every group in @groups { group.mended.is_empty() }
}

// A group's `names` are the sets that were kept as it, its `piece_of` those that have it as a
// piece, and its `mended` those that were mended into it. Each is listed once, in the order of the
// outcomes.
pub spec fn are_labeled<Item: Owned>(
  groups: [Group<Item>],
  outcomes: Map<Text, Outcome<Item>>,
) -> Bool {
  every id, group in groups {
    (every name: Text {
      group.names.has(name) == is_kept_as(outcomes, name, id)
        and group.piece_of.has(name) == has_piece(outcomes, name, id)
        and group.mended.has(name) == is_mended_into(outcomes, name, id)
    })
      and are_in_outcome_order(group.names, outcomes)
      and are_in_outcome_order(group.piece_of, outcomes)
      and are_in_outcome_order(group.mended, outcomes)
  }
}

pub spec fn is_kept_as<Item: Owned>(
  outcomes: Map<Text, Outcome<Item>>,
  name: Str,
  group: GroupId,
) -> Bool {
  outcomes.get(name) is some(:kept(own)) and own == group
}

pub spec fn is_mended_into<Item: Owned>(
  outcomes: Map<Text, Outcome<Item>>,
  name: Str,
  group: GroupId,
) -> Bool {
  outcomes.get(name) is some(:mended(own, _, _)) and own == group
}

pub spec fn has_piece<Item: Owned>(
  outcomes: Map<Text, Outcome<Item>>,
  name: Str,
  group: GroupId,
) -> Bool {
  outcomes.get(name) is some(:split(pieces, _)) and pieces.has(group)
}

// The names are in the order of their outcomes, so none is repeated.
pub spec fn are_in_outcome_order<Item: Owned>(
  names: [Text],
  outcomes: Map<Text, Outcome<Item>>,
) -> Bool {
  every later in 0..names.size {
    every earlier in 0..later { comes_before(outcomes, names[earlier], names[later]) }
  }
}

pub spec fn comes_before<Item: Owned>(outcomes: Map<Text, Outcome<Item>>, a: Str, b: Str) -> Bool {
  outcomes.position(a) is some(first) and outcomes.position(b) is some(second) and first < second
}

pub spec fn Hierarchy.is_inside(self, inner: Int, outer: Int) -> Bool {
  every item: Item {
    if @is_beneath(item, inner) { @is_beneath(item, outer) }
  }
}

// The set with this name fares alike in both trees: it gives way to the same set or to none, is
// corrected in the same way if at all, and has the same group or pieces.
pub spec fn Hierarchy.agrees_with(self, other: Hierarchy<Item>, name: Str) -> Bool {
  @has_same_outcome(other, name) and @has_groups_of(other, name) and other.has_groups_of(self, name)
}

pub spec fn Hierarchy.has_same_outcome(self, other: Hierarchy<Item>, name: Str) -> Bool {
  match (@outcomes.get(name), other.outcomes.get(name)) {
    (some(:kept(_)), some(:kept(_))) | (some(:empty), some(:empty)) => true
    (some(:split(_, a)), some(:split(_, b))) | (some(:set_aside(a)), some(:set_aside(b))) =>
      a.stronger == b.stronger
    (some(:mended(_, ours, a)), some(:mended(_, theirs, b))) =>
      a.stronger == b.stronger and ours.is_part_of(theirs) and theirs.is_part_of(ours)
    else => false
  }
}

// The same, except that the set may be split in one tree and set aside in the other.
pub spec fn Hierarchy.fits_as_in(self, other: Hierarchy<Item>, name: Str) -> Bool {
  @has_same_outcome(other, name)
    or (@outcomes.get(name) is some(:split(_, a) | :set_aside(a))
      and other.outcomes.get(name) is some(:split(_, b) | :set_aside(b))
      and a.stronger == b.stronger)
}

// For each group that the set owns in the other tree, it owns one here with the same members.
pub spec fn Hierarchy.has_groups_of(self, other: Hierarchy<Item>, name: Str) -> Bool {
  every theirs: GroupId {
    if other.owns(name, theirs) {
      any ours: GroupId {
        @owns(name, ours)
          and every item: Item { @is_beneath(item, ours) == other.is_beneath(item, theirs) }
      }
    }
  }
}

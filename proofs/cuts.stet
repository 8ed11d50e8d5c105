// Lemmas for the laws on how a set is cut.

part of hierarchy

proof fn Hierarchy.has_member(self, group: GroupId) {
  claim (group < @groups.size) == any item: Item { @is_beneath(item, group) }

  if group < @groups.size {
    @forest.has_member(group)
    if range_list(0, @items.size).first_where(number => @forest.holds(group, number))
        is some(number) {
      prove @is_beneath(@items.key_at(number), group)
    }
  }

  prove every number in 0..@items.size {
    if @forest.holds(group, number) { group < @groups.size }
  } by {
    within_is_smaller(@forest.groups, @forest.homes[number], group)
  }
}

proof fn Hierarchy.owns_its_items(self, set: NamedSet<Item>, group: GroupId) {
  require @outcomes.get(set.name) is some(outcome) and @has_members_of(set, outcome)
  require @owns(set.name, group)
  claim group < @groups.size and every item: Item {
    if @is_beneath(item, group) { @places(set, item) }
  }
}

spec fn Hierarchy.meets(self, group: GroupId, items: [Item]) -> Bool {
  any item in items { @is_beneath(item, group) }
}

proof fn counts_both(xs: [Size], earlier: Size, later: Size, test: fn(Size) -> Bool) {
  require earlier < later < xs.size
  claim if test(xs[earlier]) and test(xs[later]) { xs.count(test) >= 2 }
}

// A part with items in two pieces would cross the group that parted them.
proof fn Hierarchy.part_is_in_one_piece(
  self,
  sets: [NamedSet<Item>],
  position: Size,
  pieces: [GroupId],
  part: [Item],
  earlier: Size,
  later: Size,
) {
  require position < sets.size
    and earlier < later < pieces.size
    and @is_cut_by_stronger(pieces, sets, position)
  require every item: Item { pieces.count(piece => @is_beneath(item, piece)) <= 1 }
  require every item: Item {
    if part.has(item) { sets[position].items.has(item) }
  }

  require every stronger in 0..sets.size {
    if is_stronger(sets, stronger, position) { not @is_in_way(sets[stronger].name, part) }
  }

  claim not (@meets(pieces[earlier], part) and @meets(pieces[later], part))

  if part.first_where(item => @is_beneath(item, pieces[earlier])) is some(a)
      and part.first_where(item => @is_beneath(item, pieces[later])) is some(b) {
    counts_both(pieces, earlier, later, piece => @is_beneath(b, piece))
    prove @are_parted(sets, position, a, b)
    prove every group: GroupId {
      if @crosses(group, sets[position].items) and @is_beneath(a, group) != @is_beneath(b, group) {
        @crosses(group, part)
      }
    }
  }
}

proof fn Hierarchy.no_more_than(self, pieces: [GroupId], parts: [List<Item>]) {
  require every piece in pieces {
    any part in parts { @meets(piece, part) }
  }

  require every part in parts {
    every later in 0..pieces.size {
      every earlier in 0..later {
        not (@meets(pieces[earlier], part) and @meets(pieces[later], part))
      }
    }
  }

  claim pieces.size <= parts.size

  pigeonhole_in_range(
    pieces,
    piece => parts.find_where(part => @meets(piece, part)) else -1,
    0,
    parts.size,
  )
}

// Lemmas about building pieces and grafting them.

part of forest

// A part of a set is no larger than the set, and is all of it if it's as large.
pub proof fn count_part(n: Int, part: fn(Int) -> Bool, whole: fn(Int) -> Bool) {
  require every i in 0..n {
    if part(i) { whole(i) }
  }

  decreases n
  claim range_list(0, n).count(part) <= range_list(0, n).count(whole)
  claim (range_list(0, n).count(part) == range_list(0, n).count(whole))
    == every i in 0..n { part(i) == whole(i) }

  if n > 0 { count_part(n - 1, part, whole) }
}

pub proof fn count_union(n: Int, a: fn(Int) -> Bool, b: fn(Int) -> Bool, both: fn(Int) -> Bool) {
  require every i in 0..n { both(i) == (a(i) or b(i)) and not (a(i) and b(i)) }
  decreases n
  claim range_list(0, n).count(both) == range_list(0, n).count(a) + range_list(0, n).count(b)

  if n > 0 { count_union(n - 1, a, b, both) }
}

pub proof fn Forest.with_item(self, place: Size?, before: Piece, after: Piece, item: Size) {
  require before == Piece {} or @is_piece(place, before)
  require item < @homes.size and @homes[item] == place and not @covers(before, item)
  require after.items == before.items + [item]
    and after.groups == before.groups
    and after.size == before.size + 1
  claim @is_piece(place, after)
  claim every other: Int {
    @covers(after, other) == (other == item or @covers(before, other))
  }

  count_differs_at(
    range_list(0, @homes.size),
    item,
    other => @covers(before, other),
    other => @covers(after, other),
  )
}

pub proof fn Forest.with_group(self, place: Size?, before: Piece, after: Piece, group: Size) {
  require before == Piece {} or @is_piece(place, before)
  require group < @groups.size and @groups[group].parent == place
  require every item: Size { not (@covers(before, item) and @holds(group, item)) }
  require after.items == before.items and after.groups == before.groups + [group]
  require after.size == before.size + @groups[group].size
  claim @is_piece(place, after)
  claim every item: Int {
    @covers(after, item) == (@covers(before, item) or @holds(group, item))
  }

  count_union(
    @homes.size,
    item => @covers(before, item),
    item => @holds(group, item),
    item => @covers(after, item),
  )
}

// A piece is inside the group that it's under, and is all of it exactly if it's as large.
pub proof fn Forest.fits_in_place(self, place: Size?, piece: Piece) {
  require @is_piece(place, piece)
  claim if place is some(group) {
    group < @groups.size
      and piece.size <= @groups[group].size
      and (every item in 0..@homes.size {
        if @covers(piece, item) { @holds(group, item) }
      })
      and (piece.size == @groups[group].size)
        == every item in 0..@homes.size { @covers(piece, item) == @holds(group, item) }
  }

  if place is some(group) {
    prove piece.items.size > 0 or piece.groups.size > 0

    prove every item in 0..@homes.size {
      every child in piece.groups {
        if @holds(child, item) { @holds(group, item) }
      }
    } by {
      one_chain(@groups, @homes[item], child, group)
    }

    count_part(@homes.size, item => @covers(piece, item), item => @holds(group, item))
  }
}

// `groups` and `homes` are the forest's, with a new group between the piece and its parent.
spec fn is_grafted(
  forest: Forest,
  parent: Size?,
  piece: Piece,
  groups: [Node],
  homes: [Size?],
) -> Bool {
  added = forest.groups.size
  forest.is_piece(parent, piece)
    and piece.size < size_at(forest.groups, parent)
    and piece.items.size + piece.groups.size > Int(piece.items.size == 0)
    and groups.size == added + 1
    and groups[added].parent == parent
    and groups[added].size == piece.size
    and homes.size == forest.homes.size
    and (every item, home in forest.homes {
      homes[item] == if piece.items.has(item) { some(added) } else { home }
    })
    and every id, group in forest.groups {
      groups[id].size == group.size
        and groups[id].parent == if piece.groups.has(id) { some(added) } else { group.parent }
    }
}

proof fn path_after_graft(
  forest: Forest,
  parent: Size?,
  piece: Piece,
  groups: [Node],
  homes: [Size?],
  place: Size?,
) {
  require is_grafted(forest, parent, piece, groups, homes) and is_linked(groups, homes)
  require if place is some(id) { id < forest.groups.size }
  decreases room_above(forest.groups, place)
  claim every id in 0..forest.groups.size {
    is_within(groups, place, id) == is_within(forest.groups, place, id)
  }

  claim is_within(groups, place, forest.groups.size)
    == any child in piece.groups { is_within(forest.groups, place, child) }

  if place is some(inner) {
    path_after_graft(forest, parent, piece, groups, homes, forest.groups[inner].parent)
    if piece.groups.has(inner) {
      prove every id in 0..forest.groups.size {
        is_within(groups, forest.groups.size, id) == is_within(groups, parent, id)
      }
    }
  }
}

proof fn after_graft(forest: Forest, parent: Size?, piece: Piece, groups: [Node], homes: [Size?]) {
  require is_grafted(forest, parent, piece, groups, homes)

  spec added = forest.groups.size
  claim is_linked(groups, homes)
  claim every item in 0..homes.size {
    is_beneath(groups, homes, added, item) == forest.covers(piece, item)
  }

  claim every id in 0..added {
    every item in 0..homes.size {
      is_beneath(groups, homes, id, item) == forest.holds(id, item)
    }
  }

  claim every id, group in groups {
    group.size == range_list(0, homes.size).count(item => is_beneath(groups, homes, id, item))
  }

  forest.fits_in_place(parent, piece)
  prove every item in 0..homes.size {
    is_beneath(groups, homes, added, item) == forest.covers(piece, item) and every id in 0..added {
      is_beneath(groups, homes, id, item) == forest.holds(id, item)
    }
  } by {
    path_after_graft(forest, parent, piece, groups, homes, forest.homes[item])
  }
}

// Grafting elsewhere leaves a piece as it was.
proof fn Forest.still_piece(self, earlier: Forest, place: Size?, piece: Piece) {
  require @extends(earlier) and earlier.is_piece(place, piece)
  require every item in piece.items { @homes[item] == place }
  require every group in piece.groups { @groups[group].parent == place }
  claim @is_piece(place, piece) and size_at(@groups, place) == size_at(earlier.groups, place)
  claim every item: Size { @covers(piece, item) == earlier.covers(piece, item) }

  earlier.fits_in_place(place, piece)
  prove every item: Size { @covers(piece, item) == earlier.covers(piece, item) }
}

pub proof fn Forest.same_counts(self, earlier: Forest, groups: [Size]) {
  require @extends(earlier) and every group in groups { group < earlier.groups.size }
  claim every item: Size {
    @count_holding(groups, item) == earlier.count_holding(groups, item)
  }
}

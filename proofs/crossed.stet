// Lemmas about the groups that a set crosses.

part of forest

// A group that has a piece directly under it isn't inside the set, or it would have been filled.
proof fn Forest.has_outsider(self, set: Set<Size>, pieces: Pieces, group: Size) {
  require @is_cut(set, pieces) and pieces.has(group)
  decreases size_at(@groups, group)
  claim any item: Size { @holds(group, item) and not set.has(item) }

  @fits_in_place(group, pieces[group])
  prove every item: Size {
    every place: Size? {
      if @holds(group, item) and @is_at(pieces, place, item) and place != group {
        any outsider: Size { @holds(group, outsider) and not set.has(outsider) }
      }
    }
  } by {
    @above_or_inside(place, pieces[place], item, group)
    if is_within(@groups, place, group) and place is some(inner) {
      within_is_smaller(@groups, place, group)
      @has_outsider(set, pieces, inner)
      @nested(inner, group)
    } else {
      @has_item(group, pieces[group])
    }
  }
}

// All that's beneath a group is beneath the groups above it.
pub proof fn Forest.nested(self, inner: Size, outer: Size) {
  claim if is_within(@groups, inner, outer) {
    every item: Size {
      if @holds(inner, item) { @holds(outer, item) }
    }
  }

  prove every item: Size {
    if is_within(@groups, inner, outer) and @holds(inner, item) { @holds(outer, item) }
  } by {
    one_chain(@groups, @homes[item], inner, outer)
  }
}

proof fn Forest.has_item(self, place: Size?, piece: Piece) {
  require @is_piece(place, piece)
  claim any item: Size { @covers(piece, item) }
}

// A group has one of a piece's items only if it's above the piece, or wholly inside it.
pub proof fn Forest.above_or_inside(self, place: Size?, piece: Piece, item: Size, group: Size) {
  require @is_piece(place, piece) and @covers(piece, item)
  claim if is_within(@groups, place, group) { @holds(group, item) }
  claim if @holds(group, item) and not is_within(@groups, place, group) {
    every other: Size {
      if @holds(group, other) { @covers(piece, other) }
    }
  }

  if piece.groups.first_where(child => @holds(child, item)) is some(child) {
    one_chain(@groups, @homes[item], child, group)
    @nested(group, child)
  }
}

pub proof fn Forest.crossed_is_separating(self, set: Set<Size>, pieces: Pieces, group: Size) {
  require @is_cut(set, pieces)
  claim @crosses(group, set) == @separates(group, pieces)

  prove every place: Size? {
    if pieces.has(place) and is_within(@groups, place, group) {
      (any item: Size { @holds(group, item) and not set.has(item) })
    }
  } by {
    if place is some(inner) {
      @has_outsider(set, pieces, inner)
      @nested(inner, group)
    }
  }

  if any item: Size { @holds(group, item) and not set.has(item) } {
    prove every place: Size? {
      every item: Size {
        if @is_at(pieces, place, item) {
          set.has(item) and @holds(group, item) == is_within(@groups, place, group)
        }
      }
    } by {
      @above_or_inside(place, pieces[place], item, group)
    }

    prove every place: Size? {
      if pieces.has(place) {
        any item: Size { @is_at(pieces, place, item) }
      }
    }
  }
}

// Two items of a set are in different pieces only if a group that it crosses has just one of them.
pub proof fn Forest.cut_for_a_reason(self, set: Set<Size>, pieces: Pieces, a: Size?, b: Size?) {
  require @is_cut(set, pieces) and pieces.has(a) and pieces.has(b) and a != b
  claim any group in 0..@groups.size {
    @crosses(group, set) and every x: Size {
      every y: Size {
        if @is_at(pieces, a, x) and @is_at(pieces, b, y) { @holds(group, x) != @holds(group, y) }
      }
    }
  }

  @fits_in_place(a, pieces[a])
  @fits_in_place(b, pieces[b])
  (low, high) = if size_at(@groups, a) <= size_at(@groups, b) { (a, b) } else { (b, a) }
  if low is some(group) {
    within_is_smaller(@groups, high, group)
    prove is_within(@groups, low, group) and not is_within(@groups, high, group)
    @crossed_is_separating(set, pieces, group)
    prove every item: Size {
      if @is_at(pieces, low, item) { @holds(group, item) }
    }

    prove every item: Size {
      if @is_at(pieces, high, item) { not @holds(group, item) }
    } by {
      @above_or_inside(high, pieces[high], item, group)
      prove every other: Size {
        if @covers(pieces[high], other) { @is_at(pieces, high, other) and set.has(other) }
      }
    }
  }
}

pub proof fn Forest.under_places(self, pieces: Pieces) {
  require @are_pieces(pieces)
  claim every place: Size? {
    if pieces.has(place) { @is_place(place) }
  }

  prove every place: Size? {
    if pieces.has(place) { @is_place(place) }
  } by {
    @fits_in_place(place, pieces[place])
  }
}

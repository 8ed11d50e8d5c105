// A tree of groups over numbered items, which grows one group at a time.
//
// To add a set, `cut` it into the largest pieces that fit, and `graft` each piece. A set that fits
// as it is comes out as one piece. Both take time in proportion to the set's size, however large or
// deep the tree is.

part proofs/paths, proofs/pieces, proofs/crossed

// `size` counts all the items beneath the group. A group at the top has no parent.
pub data Node { parent: Size?, size: Size }

// Groups are numbered in the order they were made. An item's home is the deepest group that has it.
pub type Forest { pub readonly groups: List<Node>, pub readonly homes: List<Size?> }
  claim is_linked(@groups, @homes)
  claim every id, group in @groups {
    group.size == range_list(0, @homes.size).count(item => is_beneath(@groups, @homes, id, item))
  }

// Every link leads to a group, and a parent is larger than its child, so there are no cycles.
pub spec fn is_linked(groups: [Node], homes: [Size?]) -> Bool {
  (every home in homes {
    if home is some(id) { id < groups.size }
  })
    and every group in groups {
      group.size > 0
        and if group.parent is some(id) { id < groups.size and group.size < groups[id].size }
    }
}

// The top of the tree counts as larger than any group, whose size is a Size.
const top_size = 2 * Size.largest()

pub spec fn size_at(groups: [Node], place: Size?) -> Int {
  if place is some(id) and id < groups.size { groups[id].size } else { top_size }
}

// This shrinks with each step from a group to its parent, which shows that a climb ends.
pub spec fn room_above(groups: [Node], place: Size?) -> Int { top_size - size_at(groups, place) }

// Following parents from `place` reaches `outer`.
pub spec fn is_within(groups: [Node], place: Size?, outer: Int) -> Bool {
  decreases room_above(groups, place)

  inner = place else return false
  if inner >= groups.size { return false }
  parent = groups[inner].parent
  inner == outer
    or (groups[inner].size < size_at(groups, parent) and is_within(groups, parent, outer))
}

// The item is beneath the group.
pub spec fn is_beneath(groups: [Node], homes: [Size?], group: Int, item: Int) -> Bool {
  0 <= item < homes.size and is_within(groups, homes[item], group)
}

pub spec fn Forest.holds(self, group: Int, item: Int) -> Bool {
  is_beneath(@groups, @homes, group, item)
}

// Some of the items and whole groups that are directly under one parent. `size` counts all the
// items in it, including those beneath its groups.
pub data Piece { items: List<Size> = [], groups: List<Size> = [], size: Size = 0 }

// A set's pieces, by the group that each is directly under. The key none is the top of the tree.
pub type Pieces = Map<Size?, Piece>

// The item is in the piece, or beneath one of its groups.
pub spec fn Forest.covers(self, piece: Piece, item: Int) -> Bool {
  (any own in piece.items { own == item }) or any group in piece.groups { @holds(group, item) }
}

pub spec fn Forest.is_piece(self, place: Size?, piece: Piece) -> Bool {
  (every item in piece.items { item < @homes.size and @homes[item] == place })
    and (every group in piece.groups {
      group < @groups.size
        and @groups[group].parent == place
        and @groups[group].size + piece.items.size + piece.groups.size - 1 <= piece.size
    })
    and 0 < piece.items.size + piece.groups.size <= piece.size
    and piece.size == range_list(0, @homes.size).count(item => @covers(piece, item))
}

// The item is in the piece that's directly under this place.
pub spec fn Forest.is_at(self, pieces: Pieces, place: Size?, item: Int) -> Bool {
  pieces.has(place) and @covers(pieces[place], item)
}

// These are pieces, and no item is in two of them.
pub spec fn Forest.are_pieces(self, pieces: Pieces) -> Bool {
  (every place: Size? {
    if pieces.has(place) { @is_piece(place, pieces[place]) }
  })
    and every item: Size {
      every a: Size? {
        every b: Size? {
          if @is_at(pieces, a, item) and @is_at(pieces, b, item) { a == b }
        }
      }
    }
}

pub spec fn Forest.is_in_any(self, pieces: Pieces, item: Int) -> Bool {
  any place: Size? { @is_at(pieces, place, item) }
}

// No piece fills its group, except perhaps the one under `except_at`.
pub spec fn Forest.leave_room(self, pieces: Pieces, except_at: Size?) -> Bool {
  every group: Size {
    if pieces.has(group) and except_at != group { pieces[group].size < size_at(@groups, group) }
  }
}

pub spec fn Forest.is_cut(self, set: Set<Size>, pieces: Pieces) -> Bool {
  @are_pieces(pieces)
    and @leave_room(pieces, none)
    and every item: Size { set.has(item) == @is_in_any(pieces, item) }
}

pub fn Forest.new(item_count: Size) -> Forest {
  claim result.groups.is_empty() and result.homes.size == item_count

  Forest { groups: [], homes: List<Size?>.filled(item_count, none) }
}

// Cuts a set along the border of each group that it crosses, and nowhere else.
pub fn Forest.cut(self, set: Set<Size>) -> Pieces {
  proved require every item in set { item < @homes.size }
  claim @is_cut(set, result)

  var pieces = Pieces()
  for item in set {
    // After each item, the pieces are a finished cut of the items so far.
    invariant @are_pieces(pieces) and @leave_room(pieces, none)
    invariant every other: Size {
      @is_in_any(pieces, other) == (set.has(other) and not _rest.has(other))
    }

    @add_item(edit pieces, item)
    @merge_upward(edit pieces, @homes[item])
  }

  pieces
}

fn Forest.add_item(self, edit pieces: Pieces, item: Size) {
  proved require item < @homes.size and @are_pieces(pieces) and not @is_in_any(pieces, item)
  proved require @leave_room(pieces, none)
  claim @are_pieces(pieces) and pieces.has(@homes[item]) and @leave_room(pieces, @homes[item])
  claim every other: Size {
    @is_in_any(pieces, other) == (other == item or @is_in_any(old pieces, other))
  }

  spec home = @homes[item]
  spec before = pieces.get(home) else Piece {}
  edit piece = pieces.get_or_insert(@homes[item], Piece {})
  piece.items.push(item)
  piece.size += 1

  spec after = pieces[home]
  proof @with_item(home, before, after, item)
  prove every other: Size {
    every place: Size? {
      @is_at(pieces, place, other)
        == (@is_at(old pieces, place, other) or (other == item and place == home))
    }
  }
}

// A piece that fills its group is that group, and so belongs to the piece one level up.
fn Forest.merge_upward(self, edit pieces: Pieces, from: Size?) {
  proved require @are_pieces(pieces) and pieces.has(from) and @leave_room(pieces, from)
  claim @are_pieces(pieces) and @leave_room(pieces, none)
  claim every item: Size { @is_in_any(pieces, item) == @is_in_any(old pieces, item) }

  var place = from
  while place is some(group) and pieces[place].size == @groups[group].size {
    invariant @are_pieces(pieces) and pieces.has(place) and @leave_room(pieces, place)
    decreases room_above(@groups, place)

    @promote(edit pieces, group)
    place = @groups[group].parent
  }

  proof @fits_in_place(place, pieces[place])
}

fn Forest.promote(self, edit pieces: Pieces, group: Size) {
  proved require group < @groups.size and @are_pieces(pieces) and @leave_room(pieces, group)
  proved require pieces.has(group) and pieces[group].size == @groups[group].size
  spec parent = @groups[group].parent
  claim @are_pieces(pieces) and pieces.has(parent) and @leave_room(pieces, parent)
  claim every item: Size { @is_in_any(pieces, item) == @is_in_any(old pieces, item) }

  proof @fits_in_place(group, pieces[group])
  prove every item: Size { @is_at(pieces, group, item) == @holds(group, item) }
  prove parent != group
  spec before = pieces.get(parent) else Piece {}
  prove every item: Size { @covers(before, item) == @is_at(pieces, parent, item) }

  pieces.swap_remove(group)
  edit outer = pieces.get_or_insert(@groups[group].parent, Piece {})
  outer.groups.push(group)
  outer.size += @groups[group].size

  spec after = pieces[parent]
  proof @with_group(parent, before, after, group)
  prove every item: Size {
    every place: Size? {
      @is_at(pieces, place, item)
        == if @holds(group, item) { place == parent } else { @is_at(old pieces, place, item) }
    }
  }
}

// This forest has all the earlier one's groups, and the same items are beneath each.
pub spec fn Forest.extends(self, earlier: Forest) -> Bool {
  @homes.size == earlier.homes.size
    and @groups.size >= earlier.groups.size
    and every group in 0..earlier.groups.size {
      @groups[group].size == earlier.groups[group].size
        and every item: Size { @holds(group, item) == earlier.holds(group, item) }
    }
}

// Returns the group that has exactly this piece's items, which is made if there's none yet.
pub fn Forest.graft(edit self, parent: Size?, piece: Piece) -> Size {
  proved require @is_piece(parent, piece) and piece.size < size_at(@groups, parent)
  claim result < @groups.size
    and every item: Size { @holds(result, item) == (old self).covers(piece, item) }
  claim @extends(old self)
  claim @groups.size == old @groups.size
    or (result == old @groups.size and @groups.size == result + 1)

  // What's directly under any other place stays there.
  claim every item, home in old @homes { home == parent or @homes[item] == home }
  claim every id, group in old @groups {
    group.parent == parent or @groups[id].parent == group.parent
  }

  if piece.items.is_empty() and piece.groups is [same] { return same }

  spec before = self
  group = @groups.size
  @groups.push(Node { parent, size: piece.size })
  for item in piece.items { @homes[item] = group }
  for child in piece.groups { @groups[child].parent = group }

  proof after_graft(before, parent, piece, @groups, @homes)
  group
}

pub spec fn Forest.count_holding(self, groups: [Size], item: Int) -> Int {
  groups.count(group => @holds(group, item))
}

// The group has exactly the items of one of these pieces, which were cut in the earlier forest.
pub spec fn Forest.is_one_piece(self, group: Int, earlier: Forest, pieces: Pieces) -> Bool {
  any place: Size? {
    every item: Size { @holds(group, item) == earlier.is_at(pieces, place, item) }
  }
}

// Grafts each piece, and returns their groups in order.
pub fn Forest.graft_all(edit self, pieces: Pieces) -> List<Size> {
  proved require @are_pieces(pieces) and @leave_room(pieces, none)
  claim @extends(old self) and result.size == pieces.size
  claim every group in result { group < @groups.size }
  claim every item: Size {
    @count_holding(result, item) == Int((old self).is_in_any(pieces, item))
  }

  claim every group in result { @is_one_piece(group, old self, pieces) }
  claim every group in old @groups.size..@groups.size { result.has(group) }

  var groups = List<Size>()
  for parent, piece in pieces {
    invariant every group in groups { @is_one_piece(group, old self, pieces) }
    invariant every group in old @groups.size..@groups.size { groups.has(group) }
    invariant @extends(old self) and every group in groups { group < @groups.size }
    invariant every item, home in old @homes {
      if _rest.has(home) { @homes[item] == home }
    }

    invariant every id, group in old @groups {
      if _rest.has(group.parent) { @groups[id].parent == group.parent }
    }

    invariant every item: Size {
      @count_holding(groups, item) == Int(any place: Size? {
        (old self).is_at(pieces, place, item) and not _rest.has(place)
      })
    }

    proof @still_piece(old self, parent, piece)
    spec before = self
    group = @graft(parent, piece)
    proof @same_counts(before, groups)
    prove every item: Size {
      @holds(group, item) == (old self).is_at(pieces, parent, item)
    }

    groups.push(group)
  }

  groups.sorted()
}

// Returns the items beneath each group. Each item climbs to the top of the tree, which takes as
// many steps as the groups have members.
pub fn Forest.members(self) -> List<List<Size>> {
  claim result.size == @groups.size and every group, listed in result {
    every item: Size { listed.count_of(item) == Int(@holds(group, item)) }
  }

  var members = List.filled(@groups.size, List<Size>())
  for item, home in @homes {
    var place = copy home
    while place is some(group) {
      invariant every id in 0..@groups.size {
        if is_within(@groups, place, id) { @holds(id, item) }
      }

      invariant every id, listed in members {
        every done: Size {
          listed.count_of(done) == Int(
            @holds(id, done)
              and (done < item or (done == item and not is_within(@groups, place, id)))
          )
        }
      }

      decreases room_above(@groups, place)

      proof within_is_smaller(@groups, @groups[group].parent, group)
      members[group].push(item)
      place = @groups[group].parent
    }
  }

  members
}

// The group and the set share an item, and each has one that the other lacks.
pub spec fn Forest.crosses(self, group: Int, set: Set<Size>) -> Bool {
  (any item: Size { @holds(group, item) and set.has(item) })
    and (any item: Size { @holds(group, item) and not set.has(item) })
    and any item: Size { not @holds(group, item) and set.has(item) }
}

// The group is above some of the pieces, and not above all of them.
pub spec fn Forest.separates(self, group: Int, pieces: Pieces) -> Bool {
  (any place: Size? { pieces.has(place) and is_within(@groups, place, group) })
    and any place: Size? { pieces.has(place) and not is_within(@groups, place, group) }
}

// Returns the oldest group that a set crosses, given its pieces, or none if the set fits.
//
// The set crosses the groups that separate its pieces. Those are the ones passed in climbing from
// each piece to the place where they all meet.
pub fn Forest.oldest_crossed(self, pieces: Pieces) -> Size? {
  proved require every place: Size? {
    if pieces.has(place) { @is_place(place) }
  }

  claim if result is some(oldest) {
    oldest < @groups.size
      and @separates(oldest, pieces)
      and every older in 0..oldest { not @separates(older, pieces) }
  } else {
    pieces.size <= 1
  }

  if pieces.is_empty() { return none }

  var meeting = copy pieces.key_at(0), oldest: Size? = none
  spec first = meeting
  for place, _ in pieces {
    invariant @is_place(meeting)
      and if oldest is some(group) {
        group < @groups.size and @separates(group, pieces)
      } else {
        meeting == first
      }

    invariant every group: Size {
      if is_within(@groups, meeting, group) { is_within(@groups, first, group) }
    }

    invariant every group: Size {
      is_within(@groups, meeting, group)
        or is_no_later(oldest, group)
        or not is_within(@groups, first, group)
    }

    invariant every done: Size? {
      if pieces.has(done) and not _rest.has(done) {
        (oldest is not none or done == first) and every group: Size {
          is_no_later(oldest, group)
            or is_within(@groups, done, group) == is_within(@groups, first, group)
        }
      }
    }

    (next, passed) = @meet(meeting, place)
    meeting = next
    oldest = earlier_of(oldest, passed)
  }

  prove if pieces.size > 1 { pieces.has(pieces.key_at(1)) and pieces.key_at(1) != first }
  oldest
}

// Climbs from two places until they meet. Returns that place, and the oldest group that was passed.
fn Forest.meet(self, a: Size?, b: Size?) -> (Size?, Size?) {
  proved require @is_place(a) and @is_place(b)
  claim @is_place(result.0)
  claim every group: Size {
    is_within(@groups, result.0, group)
      == (is_within(@groups, a, group) and is_within(@groups, b, group))
  }

  claim every group: Size {
    is_no_later(result.1, group) or is_within(@groups, a, group) == is_within(@groups, b, group)
  }

  claim if result.1 is some(group) {
    group < @groups.size and is_within(@groups, a, group) != is_within(@groups, b, group)
  } else {
    a == b and result.0 == a
  }

  var low = copy a, high = copy b, oldest: Size? = none
  while low != high {
    invariant every group: Size {
      above_a = is_within(@groups, a, group)
      above_b = is_within(@groups, b, group)
      above_low = is_within(@groups, low, group)
      above_high = is_within(@groups, high, group)
      (above_low and above_high) == (above_a and above_b)
        and if above_low or above_high {
          above_a or above_b
        } else {
          is_no_later(oldest, group) or not (above_a or above_b)
        }
    }

    invariant if oldest is some(group) {
      group < @groups.size and is_within(@groups, a, group) != is_within(@groups, b, group)
    } else {
      low == a and high == b
    }

    decreases room_above(@groups, low) + room_above(@groups, high)

    // A parent is larger than its children, so the smaller of the two is below where they meet.
    if @is_smaller(high, low) { swap(edit low, edit high) }
    group = low else never
    proof within_is_smaller(@groups, high, group)
    oldest = earlier_of(oldest, group)
    low = @groups[group].parent
  }

  (low, oldest)
}

pub spec fn Forest.is_place(self, place: Size?) -> Bool {
  if place is some(group) { group < @groups.size }
}

spec fn is_no_later(oldest: Size?, group: Int) -> Bool { oldest is some(id) and id <= group }

fn earlier_of(a: Size?, b: Size?) -> Size? {
  first = a else return b
  min(first, b else first)
}

fn Forest.is_smaller(self, a: Size?, b: Size?) -> Bool {
  proved require @is_place(a) and @is_place(b)

  group = a else return false
  other = b else return true
  @groups[group].size < @groups[other].size
}

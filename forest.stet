// A tree of groups over numbered items, which grows one group at a time.
//
// To add a set, `cut` it into the largest pieces that fit, and `graft` each piece. A set that fits
// as it is comes out as one piece. Both take time in proportion to the set's size, however large or
// deep the tree is.

// `size` counts all the items beneath the group. A group at the top has no parent.
pub data Node { parent: Size?, size: Size }

// Groups are numbered in the order they were made. An item's home is the deepest group that has it.
pub type Forest { pub readonly groups: List<Node>, pub readonly homes: List<Size?> }

// Some of the items and whole groups that are directly under one parent. `size` counts all the
// items in it, including those beneath its groups.
pub data Piece { items: List<Size> = [], groups: List<Size> = [], size: Size = 0 }

// A set's pieces, by the group that each is directly under. The key none is the top of the tree.
pub type Pieces = Map<Size?, Piece>

pub fn Forest.new(item_count: Size) -> Forest {
  Forest { groups: [], homes: List<Size?>.filled(item_count, none) }
}

// Cuts a set along the border of each group that it crosses, and nowhere else.
pub fn Forest.cut(self, set: Set<Size>) -> Pieces {
  var pieces = Pieces()
  for item in set {
    var place = @homes[item]
    edit piece = pieces.get_or_insert(place, Piece {})
    piece.items.push(item)
    piece.size += 1

    // A piece that fills its group is that group, and so belongs to the piece one level up.
    while place is some(group) and pieces[place].size == @groups[group].size {
      pieces.swap_remove(place)
      place = @groups[group].parent
      edit outer = pieces.get_or_insert(place, Piece {})
      outer.groups.push(group)
      outer.size += @groups[group].size
    }
  }

  pieces
}

// Returns the group that has exactly this piece's items, which is made if there's none yet.
pub fn Forest.graft(edit self, parent: Size?, piece: Piece) -> Size {
  if piece.items.is_empty() and piece.groups is [same] { return same }

  group = @groups.size
  @groups.push(Node { parent, size: piece.size })
  for item in piece.items { @homes[item] = group }
  for child in piece.groups { @groups[child].parent = group }
  group
}

// Returns the oldest group that a set crosses, given its pieces, or none if the set fits.
//
// The set crosses the groups that are above some of its pieces and not above all of them. Those are
// the ones passed in climbing from each piece to the place where they all meet.
pub fn Forest.oldest_crossed(self, pieces: Pieces) -> Size? {
  if pieces.is_empty() { return none }

  var meeting = copy pieces.key_at(0), oldest: Size? = none
  for place, _ in pieces {
    var other = place
    while other != meeting {
      // A parent is larger than its children, so the smaller of the two is below where they meet.
      if @is_smaller(meeting, other) { swap(edit meeting, edit other) }
      group = other else panic("the top isn't smaller than a group")
      oldest = min(oldest else group, group)
      other = @groups[group].parent
    }
  }

  oldest
}

fn Forest.is_smaller(self, a: Size?, b: Size?) -> Bool {
  group = a else return false
  other = b else return true
  @groups[group].size < @groups[other].size
}

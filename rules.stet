// The terms that the package's claims use, written from SPEC.md. None of this is ever run.

part of hierarchy

pub spec fn has_unique_names<Item: Owned>(sets: [NamedSet<Item>]) -> Bool {
  every later in 0..sets.size {
    every earlier in 0..later { sets[earlier].name != sets[later].name }
  }
}

// The set at position a has a higher priority than the one at b, or the same and comes first.
pub spec fn is_stronger<Item: Owned>(sets: [NamedSet<Item>], a: Int, b: Int) -> Bool {
  0 <= a < sets.size
    and 0 <= b < sets.size
    and (sets[a].priority > sets[b].priority or (sets[a].priority == sets[b].priority and a < b))
}

// The conflict names the sets at these positions, an item in both, and one in each alone.
pub spec fn Conflict.is_between<Item: Equal + Owned>(
  self,
  sets: [NamedSet<Item>],
  stronger: Int,
  weaker: Int,
) -> Bool {
  if not is_stronger(sets, stronger, weaker) { return false }
  a = sets[stronger]
  b = sets[weaker]
  @stronger == a.name
    and @weaker == b.name
    and a.items.has(@in_both)
    and b.items.has(@in_both)
    and a.items.has(@only_in_stronger)
    and not b.items.has(@only_in_stronger)
    and b.items.has(@only_in_weaker)
    and not a.items.has(@only_in_weaker)
}

// The two sets share an item, and each has one that the other lacks.
pub spec fn NamedSet.crosses<Item: Equal + Owned>(self, other: NamedSet<Item>) -> Bool {
  (any item in @items { other.items.has(item) })
    and (any item in @items { not other.items.has(item) })
    and any item in other.items { not @items.has(item) }
}

// Each conflict is real, and each pair that crosses has exactly one.
pub spec fn are_all_conflicts<Item: Equal + Owned>(
  conflicts: [Conflict<Item>],
  sets: [NamedSet<Item>],
) -> Bool {
  (every conflict in conflicts {
    any a in 0..sets.size {
      any b in 0..sets.size { conflict.is_between(sets, a, b) }
    }
  })
    and (every a in 0..sets.size {
      every b in 0..sets.size {
        if is_stronger(sets, a, b) and sets[a].crosses(sets[b]) {
          any conflict in conflicts { conflict.is_between(sets, a, b) }
        }
      }
    })
    and every later in 0..conflicts.size {
      every earlier in 0..later {
        conflicts[earlier].stronger != conflicts[later].stronger
          or conflicts[earlier].weaker != conflicts[later].weaker
      }
    }
}

// The item is in this group's `items`, or beneath one of its children. laws.stet shows that, and
// `members` lists these items.
pub spec fn Hierarchy.is_beneath(self, item: Item, group: Int) -> Bool {
  @items.position(item) is some(number) and @forest.holds(group, number)
}

// The items beneath the outcome's groups are exactly the set's, and each is beneath only one.
pub spec fn Hierarchy.has_members_of(self, set: NamedSet<Item>, outcome: Outcome<Item>) -> Bool {
  match outcome {
    :kept(group) => group < @groups.size
      and every item: Item { @is_beneath(item, group) == set.items.has(item) }
    :split(pieces, _) => (every piece in pieces { piece < @groups.size }) and every item: Item {
      pieces.count(piece => @is_beneath(item, piece)) == Int(set.items.has(item))
    }
    :set_aside(_) => true
    :empty => set.items.is_empty()
  }
}

// If the set at this position gave way, it did so as the caller chose, and for a good reason.
pub spec fn Hierarchy.gave_way_fairly(
  self,
  sets: [NamedSet<Item>],
  position: Int,
  outcome: Outcome<Item>,
  on_conflict: OnConflict,
) -> Bool {
  match outcome {
    :split(_, conflict) => on_conflict is :split and @is_reason(conflict, sets, position)
    :set_aside(conflict) => on_conflict is :set_aside and @is_reason(conflict, sets, position)
    :kept(_) | :empty => true
  }
}

// The conflict shows that the set at this position crosses a stronger one, which is in the tree.
pub spec fn Hierarchy.is_reason(
  self,
  conflict: Conflict<Item>,
  sets: [NamedSet<Item>],
  position: Int,
) -> Bool {
  (any stronger in 0..sets.size { conflict.is_between(sets, stronger, position) })
    and @outcomes.get(conflict.stronger) is some(:kept(_) | :split(_, _))
}

pub spec fn Hierarchy.is_inside(self, inner: Int, outer: Int) -> Bool {
  every item: Item {
    if @is_beneath(item, inner) { @is_beneath(item, outer) }
  }
}

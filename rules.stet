// The terms that the package's claims use, written from SPEC.md. None of this is ever run.

part of hierarchy

pub spec fn has_unique_names<Item: Owned>(sets: [NamedSet<Item>]) -> Bool {
  every later in 0..sets.size {
    every earlier in 0..later { sets[earlier].name != sets[later].name }
  }
}

// The set at position a has a higher priority than the one at b, or the same and comes first.
pub spec fn is_stronger<Item: Owned>(sets: [NamedSet<Item>], a: Int, b: Int) -> Bool {
  0 <= a < sets.size
    and 0 <= b < sets.size
    and (sets[a].priority > sets[b].priority or (sets[a].priority == sets[b].priority and a < b))
}

// The conflict names the sets at these positions, an item in both, and one in each alone.
pub spec fn Conflict.is_between<Item: Equal + Owned>(
  self,
  sets: [NamedSet<Item>],
  stronger: Int,
  weaker: Int,
) -> Bool {
  if not is_stronger(sets, stronger, weaker) { return false }
  a = sets[stronger]
  b = sets[weaker]
  @stronger == a.name
    and @weaker == b.name
    and a.items.has(@in_both)
    and b.items.has(@in_both)
    and a.items.has(@only_in_stronger)
    and not b.items.has(@only_in_stronger)
    and b.items.has(@only_in_weaker)
    and not a.items.has(@only_in_weaker)
}

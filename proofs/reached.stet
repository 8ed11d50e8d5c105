// Why climbing from the innermost holders reaches every set that has part of the new one.

part of holders

// Each set that was seen and lacks an item has been found once, and its parent was seen or is next.
spec fn Holders.is_search(
  self,
  sets: [Set<Size>],
  set: Set<Size>,
  found: [Overlap],
  seen: Set<Size>,
  next: Size?,
) -> Bool {
  found.all_distinct(overlap => overlap.rank)
    and (every overlap in found {
      overlap.is_real(sets, set)
        and any turn, rank in @ranks { seen.has(turn) and overlap.rank == rank }
    })
    and every turn, rank in @ranks {
      if seen.has(turn)
          and rank < sets.size
          and any item: Size { set.has(item) and not sets[rank].has(item) } {
        (any overlap in found { overlap.rank == rank })
          and if @parents[turn] is some(parent) { seen.has(parent) or next == parent }
      }
    }
}

proof fn Holders.is_reached(
  self,
  sets: [Set<Size>],
  set: Set<Size>,
  found: [Overlap],
  seen: Set<Size>,
  turn: Size,
) {
  require @describes(sets) and @is_search(sets, set, found, seen, none)
  require every item in set {
    item < @innermost.size and every listed in @innermost[item] { seen.has(listed) }
  }

  require turn < @ranks.size
  decreases @ranks.size - turn
  claim if has_part(sets[@ranks[turn]], set) { seen.has(turn) }

  prove every child in turn + 1..@ranks.size {
    if has_part(sets[@ranks[child]], set) { seen.has(child) }
  } by {
    @is_reached(sets, set, found, seen, child)
  }
}

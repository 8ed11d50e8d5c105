// A slow, plain version of the rules, written from SPEC.md and NOTES.md. It calls none of the
// package's code.

import hierarchy { NamedSet, OnConflict }

// With this few items, the model can try every set of them.
pub const small_item_count = 8
pub type Item = Int where 0 <= it < small_item_count
pub type Priority = Int where -1 <= it <= 1

// With so few items and priorities, generated sets often nest, cross, repeat and tie.
pub data Drawn { items: List<Item>, priority: Priority }

pub fn named(drawn: [Drawn]) -> List<NamedSet<Int>> {
  List.filled_by(drawn.size, at => NamedSet<Int> {
    name: "s{at}",
    items: drawn[at].items.map(item => Int(item)),
    priority: drawn[at].priority,
  })
}

pub const wide_item_count = 48
pub type WideItem = Int where 0 <= it < wide_item_count

// A run of items, and perhaps one from elsewhere. These make larger sets and deeper trees.
pub data Run { a: WideItem, b: WideItem, stray: WideItem?, priority: Priority }

pub fn named_runs(runs: [Run]) -> List<NamedSet<Int>> {
  var sets = List<NamedSet<Int>>()
  for at, run in runs {
    var items = List.filled_by((run.a - run.b).abs() + 1, step => min(run.a, run.b) + step)
    if run.stray is some(item) { items.insert(0, item) }
    sets.push(NamedSet { name: "s{at}", items, priority: run.priority })
  }

  sets
}

// Deals these choices out to the sets, starting again whenever they run out.
pub fn choosing(take sets: List<NamedSet<Int>>, choices: [OnConflict?]) -> List<NamedSet<Int>> {
  if choices.is_empty() { return sets }
  for at, edit set in sets { set.on_conflict = choices[at % choices.size] }
  sets
}

// Any Int is an allowance, but these are the ones that differ.
pub type Percent = Int where 0 <= it <= 100

pub fn contains(outer: [Int], inner: [Int]) -> Bool { inner.all(item => outer.has(item)) }

pub fn cross(a: [Int], b: [Int]) -> Bool {
  a.any(item => b.has(item)) and not contains(a, b) and not contains(b, a)
}

pub fn strongest_first(sets: [NamedSet<Int>]) -> List<NamedSet<Int>> {
  var ranked = List<NamedSet<Int>>()
  for set in sets {
    ranked.insert(ranked.count(other => other.priority >= set.priority), set)
  }

  ranked
}

// The names of each stronger and weaker set that cross.
pub fn crossing_pairs(sets: [NamedSet<Int>]) -> List<(Text, Text)> {
  ranked = strongest_first(sets)
  var pairs = List<(Text, Text)>()
  for at, weaker in ranked {
    for stronger in ranked[..at] {
      if cross(stronger.items, weaker.items) { pairs.push((stronger.name, weaker.name)) }
    }
  }

  pairs
}

pub fn set_named(sets: [NamedSet<Int>], name: Str) -> NamedSet<Int> {
  sets.first_where(set => set.name == name) else panic("no set is named {name}")
}

// A set of Items, with one bit for each.
pub type Bits = Int

pub fn bits(items: [Int]) -> Bits {
  var all = 0
  for item in items { all |= 1 << item }
  all
}

// The sets of small items are the Bits below this.
const small_set_count = 1 << small_item_count

pub fn is_subset(inner: Bits, outer: Bits) -> Bool { inner & outer == inner }

fn fits_with(a: Bits, b: Bits) -> Bool { a & b == 0 or is_subset(a, b) or is_subset(b, a) }

// `groups` is in order, and `rival` is the strongest set that had a group in the way.
pub data Fate { name: Text, groups: List<Bits>, rival: Text?, is_mended: Bool = false }

// Returns what becomes of each set, strongest first.
pub fn fates(sets: [NamedSet<Int>], on_conflict: OnConflict, allowance: Int) -> List<Fate> {
  var fates = List<Fate>()
  reading = Set.of(strongest_first(sets).flat_map(set => set.items)).keys()
  for set in strongest_first(sets) {
    members = bits(set.items)
    rival = fates.first_where(fate => fate.groups.any(group => not fits_with(group, members)))
    if rival is not none and allowance > 0 {
      mend = best_mend(members, fates, reading)
      if size_of(mend ^ members) * 100 <= i128(allowance) * size_of(members) {
        mended = Fate { name: set.name, groups: [mend], rival: rival?.name, is_mended: true }
        fates.push(mended)
        continue
      }
    }

    // A set has its own choice, unless it has to fare like a stronger one with the same members.
    twin = fates.first_where(fate => bits(set_named(sets, fate.name).items) == members)
    may_split = if twin is some(earlier) {
      not earlier.groups.is_empty()
    } else {
      (set.on_conflict else on_conflict) is :split
    }

    groups = if rival is none or may_split { largest_parts(members, fates) } else { [] }
    fate = Fate { name: set.name, groups, rival: rival?.name }
    fates.push(fate)
  }

  fates
}

// If the set was split or set aside against its choice, returns the strongest with its members.
pub fn overruler(sets: [NamedSet<Int>], fate: Fate, on_conflict: OnConflict) -> Text? {
  if fate.rival is none or fate.is_mended { return none }

  set = set_named(sets, fate.name)
  got: OnConflict = if fate.groups.is_empty() { :set_aside } else { :split }
  if got == (set.on_conflict else on_conflict) { return none }
  strongest_first(sets).first_where(other => bits(other.items) == bits(set.items))?.name
}

fn size_of(set: Bits) -> Int { u64(set).count_ones() }

// Tries the sets that fit. `reading` has every item, in the order that settles a tie.
fn best_mend(members: Bits, stronger: [Fate], reading: [Int]) -> Bits {
  groups = stronger.flat_map(fate => fate.groups)
  tried = if bits(reading) < small_set_count {
    List.filled_by(small_set_count, set => set)
  } else {
    likely_mends(members, groups)
  }

  var best = 0
  for mend in tried {
    if groups.all(group => fits_with(group, mend)) and is_better(mend, best, members, reading) {
      best = mend
    }
  }

  best
}

fn is_better(a: Bits, b: Bits, members: Bits, reading: [Int]) -> Bool {
  cost_of_a = (size_of(a ^ members), size_of(a & ~members))
  cost_of_b = (size_of(b ^ members), size_of(b & ~members))
  if cost_of_a != cost_of_b { return cost_of_a < cost_of_b }

  earliest = reading.first_where(item => is_subset(1 << item, (a ^ b) & members)) else return false
  is_subset(1 << earliest, a)
}

// For too many sets to try them all. A mend is inside some group, or inside none. There it has to
// take or leave the whole of each largest group that's inside that one.
fn likely_mends(members: Bits, groups: [Bits]) -> List<Bits> {
  everything = (1 << wide_item_count) - 1
  ([everything] + groups).map(outer => {
    inside = groups.filter(group => group != outer and is_subset(group, outer))
    var mend = members & outer
    for group in inside {
      if inside.any(larger => larger != group and is_subset(group, larger)) { continue }
      is_cheaper_to_add = size_of(group & ~members) < size_of(group & members)
      mend = if is_cheaper_to_add { mend | group } else { mend & ~group }
    }

    mend
  })
}

// Tries every part of a set, and returns those that fit and aren't inside another that does.
fn largest_parts(members: Bits, stronger: [Fate]) -> List<Bits> {
  if members >= small_set_count { return cut_at_borders(members, stronger) }

  var largest = List<Bits>()
  for part in reverse 1..members + 1 {
    if not is_subset(part, members) or largest.any(larger => is_subset(part, larger)) { continue }
    if stronger.all(fate => fate.groups.all(group => fits_with(group, part))) { largest.push(part) }
  }

  largest.reversed()
}

// For a set with too many parts to try. Cuts it at the border of each group that it crosses.
fn cut_at_borders(members: Bits, stronger: [Fate]) -> List<Bits> {
  var parts: List<Bits> = [members]
  for group in stronger.flat_map(fate => fate.groups) {
    if fits_with(group, members) { continue }
    inside = parts.map(part => part & group)
    outside = parts.map(part => part & ~group)
    parts = (inside + outside).filter(part => part != 0)
  }

  parts.sorted()
}

// A slow, plain version of the rules, written from SPEC.md. It calls none of the package's code.

import hierarchy { NamedSet }

pub type Item = Int where 0 <= it <= 7
pub type Priority = Int where -1 <= it <= 1

// With so few items and priorities, generated sets often nest, cross, repeat and tie.
pub data Drawn { items: List<Item>, priority: Priority }

pub fn named(drawn: [Drawn]) -> List<NamedSet<Int>> {
  List.filled_by(drawn.size, at => NamedSet<Int> {
    name: "s{at}",
    items: drawn[at].items.map(item => Int(item)),
    priority: drawn[at].priority,
  })
}

pub const wide_item_count = 48
pub type WideItem = Int where 0 <= it < wide_item_count

// A run of items, and perhaps one from elsewhere. These make larger sets and deeper trees.
pub data Run { a: WideItem, b: WideItem, stray: WideItem?, priority: Priority }

pub fn named_runs(runs: [Run]) -> List<NamedSet<Int>> {
  var sets = List<NamedSet<Int>>()
  for at, run in runs {
    var items = List.filled_by((run.a - run.b).abs() + 1, step => min(run.a, run.b) + step)
    if run.stray is some(item) { items.insert(0, item) }
    sets.push(NamedSet { name: "s{at}", items, priority: run.priority })
  }

  sets
}

pub fn contains(outer: [Int], inner: [Int]) -> Bool { inner.all(item => outer.has(item)) }

pub fn cross(a: [Int], b: [Int]) -> Bool {
  a.any(item => b.has(item)) and not contains(a, b) and not contains(b, a)
}

pub fn strongest_first(sets: [NamedSet<Int>]) -> List<NamedSet<Int>> {
  var ranked = List<NamedSet<Int>>()
  for set in sets {
    ranked.insert(ranked.count(other => other.priority >= set.priority), set)
  }

  ranked
}

// The names of each stronger and weaker set that cross.
pub fn crossing_pairs(sets: [NamedSet<Int>]) -> List<(Text, Text)> {
  ranked = strongest_first(sets)
  var pairs = List<(Text, Text)>()
  for at, weaker in ranked {
    for stronger in ranked[..at] {
      if cross(stronger.items, weaker.items) { pairs.push((stronger.name, weaker.name)) }
    }
  }

  pairs
}

pub fn set_named(sets: [NamedSet<Int>], name: Str) -> NamedSet<Int> {
  sets.first_where(set => set.name == name) else panic("no set is named {name}")
}

// A set of Items, with one bit for each.
pub type Bits = Int

pub fn bits(items: [Int]) -> Bits {
  var all = 0
  for item in items { all |= 1 << item }
  all
}

pub fn is_subset(inner: Bits, outer: Bits) -> Bool { inner & outer == inner }

fn fits_with(a: Bits, b: Bits) -> Bool { a & b == 0 or is_subset(a, b) or is_subset(b, a) }

// `groups` is in order, and `rival` is the strongest set that had a group in the way.
pub data Fate { name: Text, groups: List<Bits>, rival: Text? }

// Returns what becomes of each set, strongest first.
pub fn fates(sets: [NamedSet<Int>], may_split: Bool) -> List<Fate> {
  var fates = List<Fate>()
  for set in strongest_first(sets) {
    members = bits(set.items)
    rival = fates.first_where(fate => fate.groups.any(group => not fits_with(group, members)))
    groups = if rival is none or may_split { largest_parts(members, fates) } else { [] }
    fate = Fate { name: set.name, groups, rival: rival?.name }
    fates.push(fate)
  }

  fates
}

// Tries every part of a set, and returns those that fit and aren't inside another that does.
fn largest_parts(members: Bits, stronger: [Fate]) -> List<Bits> {
  if members >= 1 << 8 { return cut_at_borders(members, stronger) }

  var largest = List<Bits>()
  for part in reverse 1..members + 1 {
    if not is_subset(part, members) or largest.any(larger => is_subset(part, larger)) { continue }
    if stronger.all(fate => fate.groups.all(group => fits_with(group, part))) { largest.push(part) }
  }

  largest.reversed()
}

// For a set with too many parts to try. Cuts it at the border of each group that it crosses.
fn cut_at_borders(members: Bits, stronger: [Fate]) -> List<Bits> {
  var parts: List<Bits> = [members]
  for group in stronger.flat_map(fate => fate.groups) {
    if fits_with(group, members) { continue }
    inside = parts.map(part => part & group)
    outside = parts.map(part => part & ~group)
    parts = (inside + outside).filter(part => part != 0)
  }

  parts.sorted()
}

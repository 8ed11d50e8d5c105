// A slow, plain version of the rules, written from SPEC.md. It calls none of the package's code.

import hierarchy { NamedSet }

pub type Item = Int where 0 <= it <= 7
pub type Priority = Int where -1 <= it <= 1

// With so few items and priorities, generated sets often nest, cross, repeat and tie.
pub data Drawn { items: List<Item>, priority: Priority }

pub fn named(drawn: [Drawn]) -> List<NamedSet<Int>> {
  List.filled_by(drawn.size, at => NamedSet<Int> {
    name: "s{at}",
    items: drawn[at].items.map(item => Int(item)),
    priority: drawn[at].priority,
  })
}

pub fn contains(outer: [Int], inner: [Int]) -> Bool { inner.all(item => outer.has(item)) }

pub fn cross(a: [Int], b: [Int]) -> Bool {
  a.any(item => b.has(item)) and not contains(a, b) and not contains(b, a)
}

pub fn strongest_first(sets: [NamedSet<Int>]) -> List<NamedSet<Int>> {
  var ranked = List<NamedSet<Int>>()
  for set in sets {
    ranked.insert(ranked.count(other => other.priority >= set.priority), set)
  }

  ranked
}

// The names of each stronger and weaker set that cross.
pub fn crossing_pairs(sets: [NamedSet<Int>]) -> List<(Text, Text)> {
  ranked = strongest_first(sets)
  var pairs = List<(Text, Text)>()
  for at, weaker in ranked {
    for stronger in ranked[..at] {
      if cross(stronger.items, weaker.items) { pairs.push((stronger.name, weaker.name)) }
    }
  }

  pairs
}

pub fn set_named(sets: [NamedSet<Int>], name: Str) -> NamedSet<Int> {
  sets.first_where(set => set.name == name) else panic("no set is named {name}")
}

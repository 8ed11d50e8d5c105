// Arranges about a million memberships in each of the shapes that could make the package slow.

import hierarchy { Hierarchy, NamedSet }
import random

fn range(name: Str, from: Int, to: Int) -> NamedSet<Int> {
  NamedSet { name, items: List.filled_by(to - from, at => from + at) }
}

fn check(is_right: Bool, what: Str) {
  if not is_right { panic("wrong: {what}") }
}

fn kept_count(tree: Hierarchy<Int>) -> Int {
  tree.outcomes.count((_, outcome) => outcome is :kept(_))
}

fn deep_chain() {
  sets = List.filled_by(1_500, at => range("first {at + 1}", 0, at + 1))
  tree = hierarchy.arrange(sets)
  check(kept_count(tree) == 1_500 and tree.roots == [1_499], "the chain's root")
  check(tree.members(1_499).size == 1_500, "the root's members")
  check(tree.outline().lines().size == 1_500, "the chain's outline")
  check(hierarchy.all_conflicts(sets).is_empty(), "the chain's conflicts")
}

fn one_set_across_many() {
  var sets = List.filled_by(300_000, at => range("pair {at}", 2 * at, 2 * at + 2))
  sets.push(NamedSet { name: "even", items: List.filled_by(300_000, at => 2 * at) })
  tree = hierarchy.arrange(sets, :split)
  check(tree.outcomes["even"] is :split(pieces, _) and pieces.size == 300_000, "the pieces")
  check(hierarchy.all_conflicts(sets).size == 300_000, "a conflict with each pair")
}

fn many_sets_across_one() {
  var sets: List<NamedSet<Int>> = [range("huge", 0, 400_000)]
  for at in 0..300_000 {
    sets.push(NamedSet { name: "pair {at}", items: [at, -1 - at] })
  }

  tree = hierarchy.arrange(sets)
  check(kept_count(tree) == 1 and tree.unplaced.size == 300_000, "what's set aside")
  check(hierarchy.all_conflicts(sets).size == 300_000, "a conflict with each pair")
}

fn many_sets_across_a_chain() {
  var sets = List.filled_by(1_000, at => range("first {at + 1}", 0, at + 1))
  for at in 0..250_000 {
    sets.push(NamedSet { name: "pair {at}", items: [0, -1 - at] })
  }

  check(hierarchy.arrange(sets, :split).groups.size == 251_000, "the groups")
}

fn many_identical_sets() {
  sets = List.filled_by(10_000, at => range("copy {at}", 0, 100))
  tree = hierarchy.arrange(sets)
  check(tree.groups.size == 1 and tree.groups[0].names.size == 10_000, "the merged group")
  check(hierarchy.all_conflicts(sets).is_empty(), "the copies' conflicts")
}

// A thousand sets of a thousand items, which all share just one.
fn barely_crossing() -> List<NamedSet<Int>> {
  var sets = List.filled_by(1_000, at => range("tag {at}", 1_000 * at, 1_000 * at + 1_000))
  for edit set in sets { set.items.push(-1) }
  sets
}

fn every_pair_crosses() {
  sets = barely_crossing()
  check(kept_count(hierarchy.arrange(sets, :split)) == 1, "the one set that's kept")
  check(hierarchy.all_conflicts(sets).size == 1_000 * 999 / 2, "a conflict for each pair")
}

// With few conflicts, listing them should take about as long as arranging the sets. The limit
// follows this machine's speed. Comparing every two sets that overlap would be far over it.
fn check_few_conflicts(sets: [NamedSet<Int>], count: Int) {
  start = Clock.monotonic()
  _ = hierarchy.arrange(sets)
  arranged = Clock.monotonic()
  check(hierarchy.all_conflicts(sets).size == count, "the number of conflicts")
  check(Clock.monotonic() - arranged < (arranged - start) * 10 + 1s, "the time to list them")
}

fn one_set_across_a_chain() {
  var sets = List.filled_by(1_400, at => range("first {at + 2}", 0, at + 2))
  sets.push(NamedSet { name: "pair", items: [0, -1], priority: 1 })
  check_few_conflicts(sets, 1_400)
}

fn one_set_across_copies() {
  var sets = List.filled_by(10_000, at => range("copy {at}", 0, 100))
  sets.push(NamedSet { name: "pair", items: [0, -1], priority: 1 })
  check_few_conflicts(sets, 10_000)
}

// The two sets of each level cross each other, and contain all those of the levels below.
fn a_chain_of_crossing_pairs() {
  var sets = List<NamedSet<Int>>()
  for level in 1..=700 {
    sets.push(range("left {level}", -level, level))
    sets.push(range("right {level}", 1 - level, level + 1))
  }

  check_few_conflicts(sets, 700)
}

fn time_to_list(sets: [NamedSet<Int>]) -> Duration {
  start = Clock.monotonic()
  check(hierarchy.all_conflicts(sets).size > 400_000, "the number of conflicts")
  Clock.monotonic() - start
}

// Most pairs of these sets cross, and share most of their items. Listing them takes a few times as
// long as if they shared just one. Looking up each item that each pair shares takes 30 to 70 times.
fn check_near_copies(sets: [NamedSet<Int>]) {
  limit = time_to_list(barely_crossing()) * 15 + 1s
  check(time_to_list(sets) < limit, "the time to list near copies")
}

fn copies_with_one_more() {
  var sets = List.filled_by(1_000, at => range("copy {at}", 0, 1_000))
  for at, edit set in sets { set.items.push(-1 - at) }
  check_near_copies(sets)
}

// How a copy differs from the original. It drops some items, adds some of its own, and picks any of
// a few optional ones. If it's a snapshot, the next copy is made from it.
data Edits { dropped: Size = 0, added: Size = 0, optional: Size = 0, is_snapshot: Bool = false }

fn drawn_copies(edits: Edits) {
  var rng = random.new(1), sets = List<NamedSet<Int>>()
  var original = List.filled_by(1_000, item => item), next_item = 1_000
  for at in 0..1_000 {
    var items = copy original
    for _ in 0..edits.dropped { _ = items.remove(rng.below(items.size)) }
    for _ in 0..edits.added {
      items.push(next_item)
      next_item += 1
    }

    if edits.is_snapshot { original = items }
    for option in 0..edits.optional {
      if rng.below(2) == 0 { items.push(-1 - option) }
    }

    sets.push(NamedSet { name: "copy {at}", items, priority: rng.below(3) })
  }

  check_near_copies(sets)
}

fn timed<E>(name: Str, run: fn() fails E) {
  start = Clock.monotonic()
  run()
  Console.print("{name}: {Clock.monotonic() - start}")
}

fn main() {
  timed("a deep chain", () => deep_chain())
  timed("one set across many", () => one_set_across_many())
  timed("many sets across one", () => many_sets_across_one())
  timed("many sets across a chain", () => many_sets_across_a_chain())
  timed("many identical sets", () => many_identical_sets())
  timed("every pair crosses", () => every_pair_crosses())
  timed("one set across a chain", () => one_set_across_a_chain())
  timed("one set across copies", () => one_set_across_copies())
  timed("a chain of crossing pairs", () => a_chain_of_crossing_pairs())
  timed("copies with one more item each", () => copies_with_one_more())
  for edits in [
    Edits { dropped: 1 },
    Edits { optional: 20 },
    Edits { dropped: 2, added: 2, optional: 4 },
    Edits { dropped: 1, added: 1, is_snapshot: true },
  ] {
    timed("copies with {edits}", () => drawn_copies(edits))
  }
}

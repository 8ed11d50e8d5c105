// Arranges about a million memberships in each of the shapes that could make the package slow.

import hierarchy { Hierarchy, NamedSet }
import random

fn range(name: Str, from: Int, to: Int) -> NamedSet<Int> {
  NamedSet { name, items: List.filled_by(to - from, at => from + at) }
}

fn check(is_right: Bool, what: Str) {
  if not is_right { panic("wrong: {what}") }
}

fn kept_count(tree: Hierarchy<Int>) -> Int {
  tree.outcomes.count((_, outcome) => outcome is :kept(_))
}

fn deep_chain() {
  sets = List.filled_by(1_500, at => range("first {at + 1}", 0, at + 1))
  tree = hierarchy.arrange(sets)
  check(kept_count(tree) == 1_500 and tree.roots == [1_499], "the chain's root")
  check(tree.members(1_499).size == 1_500, "the root's members")
  check(tree.outline().lines().size == 1_500, "the chain's outline")
  check(hierarchy.all_conflicts(sets).is_empty(), "the chain's conflicts")
}

fn one_set_across_many() {
  var sets = List.filled_by(300_000, at => range("pair {at}", 2 * at, 2 * at + 2))
  sets.push(NamedSet { name: "even", items: List.filled_by(300_000, at => 2 * at) })
  tree = hierarchy.arrange(sets, :split)
  check(tree.outcomes["even"] is :split(pieces, _) and pieces.size == 300_000, "the pieces")
  check(hierarchy.all_conflicts(sets).size == 300_000, "a conflict with each pair")
}

// A huge set, and then 300,000 pairs that each cross it.
fn pairs_across_one() -> List<NamedSet<Int>> {
  var sets: List<NamedSet<Int>> = [range("huge", 0, 400_000)]
  for at in 0..300_000 {
    sets.push(NamedSet { name: "pair {at}", items: [at, -1 - at] })
  }

  sets
}

fn many_sets_across_one() {
  sets = pairs_across_one()
  tree = hierarchy.arrange(sets)
  check(kept_count(tree) == 1 and tree.unplaced.size == 300_000, "what's set aside")
  check(hierarchy.all_conflicts(sets).size == 300_000, "a conflict with each pair")
}

fn many_sets_across_a_chain() {
  var sets = List.filled_by(1_000, at => range("first {at + 1}", 0, at + 1))
  for at in 0..250_000 {
    sets.push(NamedSet { name: "pair {at}", items: [0, -1 - at] })
  }

  check(hierarchy.arrange(sets, :split).groups.size == 251_000, "the groups")
}

fn many_identical_sets() {
  sets = List.filled_by(10_000, at => range("copy {at}", 0, 100))
  tree = hierarchy.arrange(sets)
  check(tree.groups.size == 1 and tree.groups[0].names.size == 10_000, "the merged group")
  check(hierarchy.all_conflicts(sets).is_empty(), "the copies' conflicts")
}

// A thousand sets of a thousand items, which all share just one.
fn barely_crossing() -> List<NamedSet<Int>> {
  var sets = List.filled_by(1_000, at => range("tag {at}", 1_000 * at, 1_000 * at + 1_000))
  for edit set in sets { set.items.push(-1) }
  sets
}

fn every_pair_crosses() {
  sets = barely_crossing()
  check(kept_count(hierarchy.arrange(sets, :split)) == 1, "the one set that's kept")
  check(hierarchy.all_conflicts(sets).size == 1_000 * 999 / 2, "a conflict for each pair")
}

// With few conflicts, listing them should take about as long as arranging the sets. The limit
// follows this machine's speed. Comparing every two sets that overlap would be far over it.
fn check_few_conflicts(sets: [NamedSet<Int>], count: Int) {
  start = Clock.monotonic()
  _ = hierarchy.arrange(sets)
  arranged = Clock.monotonic()
  check(hierarchy.all_conflicts(sets).size == count, "the number of conflicts")
  check(Clock.monotonic() - arranged < (arranged - start) * 10 + 1s, "the time to list them")
}

fn one_set_across_a_chain() {
  var sets = List.filled_by(1_400, at => range("first {at + 2}", 0, at + 2))
  sets.push(NamedSet { name: "pair", items: [0, -1], priority: 1 })
  check_few_conflicts(sets, 1_400)
}

fn one_set_across_copies() {
  var sets = List.filled_by(10_000, at => range("copy {at}", 0, 100))
  sets.push(NamedSet { name: "pair", items: [0, -1], priority: 1 })
  check_few_conflicts(sets, 10_000)
}

// The two sets of each level cross each other, and contain all those of the levels below.
fn a_chain_of_crossing_pairs() {
  var sets = List<NamedSet<Int>>()
  for level in 1..=700 {
    sets.push(range("left {level}", -level, level))
    sets.push(range("right {level}", 1 - level, level + 1))
  }

  check_few_conflicts(sets, 700)
}

fn time_to_list(sets: [NamedSet<Int>]) -> Duration {
  start = Clock.monotonic()
  check(hierarchy.all_conflicts(sets).size > 400_000, "the number of conflicts")
  Clock.monotonic() - start
}

// Most pairs of these sets cross, and share most of their items. Listing them takes a few times as
// long as if they shared just one. Looking up each item that each pair shares takes 30 to 70 times.
fn check_near_copies(sets: [NamedSet<Int>]) {
  limit = time_to_list(barely_crossing()) * 15 + 1s
  check(time_to_list(sets) < limit, "the time to list near copies")
}

fn copies_with_one_more() {
  var sets = List.filled_by(1_000, at => range("copy {at}", 0, 1_000))
  for at, edit set in sets { set.items.push(-1 - at) }
  check_near_copies(sets)
}

// How a copy differs from the original. It drops some items, adds some of its own, and picks any of
// a few optional ones. If it's a snapshot, the next copy is made from it.
data Edits { dropped: Size = 0, added: Size = 0, optional: Size = 0, is_snapshot: Bool = false }

fn drawn_copies(edits: Edits) {
  var rng = random.new(1), sets = List<NamedSet<Int>>()
  var original = List.filled_by(1_000, item => item), next_item = 1_000
  for at in 0..1_000 {
    var items = copy original
    for _ in 0..edits.dropped { _ = items.remove(rng.below(items.size)) }
    for _ in 0..edits.added {
      items.push(next_item)
      next_item += 1
    }

    if edits.is_snapshot { original = items }
    for option in 0..edits.optional {
      if rng.below(2) == 0 { items.push(-1 - option) }
    }

    sets.push(NamedSet { name: "copy {at}", items, priority: rng.below(3) })
  }

  check_near_copies(sets)
}

// Arranging the sets in this way should take about as long as splitting them all. The limit follows
// this machine's speed.
fn check_against_splitting<E>(
  sets: [NamedSet<Int>],
  way: Str,
  arrange: fn() -> Hierarchy<Int> fails E,
) -> Hierarchy<Int> {
  start = Clock.monotonic()
  _ = hierarchy.arrange(sets, :split)
  split = Clock.monotonic()
  tree = arrange()
  taken = Clock.monotonic() - split
  Console.print("  split in {split - start}, and {way} in {taken}")
  check(taken < (split - start) * 3 + 500ms, "the time {way}")
  tree
}

fn check_mending(sets: [NamedSet<Int>], allowance: Int, at_least: Int) {
  tree =
    check_against_splitting(sets, "with mends", () => hierarchy.arrange(sets, :split, allowance))
  mended = tree.outcomes.count((_, outcome) => outcome is :mended(_, _, _))
  check(mended >= at_least, "only {mended} sets were mended")
}

// Replaces one entry in a hundred with any item, and shuffles each set.
fn stale(take sets: List<NamedSet<Int>>, item_count: Int) -> List<NamedSet<Int>> {
  var rng = random.new(1)
  for edit set in sets {
    for edit item in set.items {
      if rng.below(100) == 0 { item = rng.below(item_count) }
    }

    rng.shuffle(edit set.items)
  }

  sets
}

// Five levels of lists, which each divide 200,000 people. Either the largest or the smallest lists
// are the strongest.
fn stale_company(is_top_down: Bool) {
  var sets = List<NamedSet<Int>>()
  for size in [200_000, 20_000, 2_000, 200, 20] {
    for from in 0..200_000 by size { sets.push(range("{size} from {from}", from, from + size)) }
  }

  if not is_top_down { sets.reverse() }
  check_mending(stale(sets, 200_000), 20, 1_000)
}

// Each set has to take in the strays of all those before it, so the mends grow large.
fn stale_chain() {
  sets = List.filled_by(1_400, at => range("first {at + 1}", 0, at + 1))
  check_mending(stale(sets, 1_400), 100, 1_000)
}

fn stale_copies() {
  sets = List.filled_by(1_000, at => range("copy {at}", 0, 1_000))
  check_mending(stale(sets, 1_000_000), 20, 990)
}

fn many_mends_across_a_chain() {
  var sets = List.filled_by(1_000, at => range("first {at + 2}", 0, at + 2))
  for at in 0..250_000 {
    sets.push(NamedSet { name: "pair {at}", items: [0, -1 - at] })
  }

  check_mending(sets, 50, 250_000)
}

fn one_mend_across_many() {
  var sets = List.filled_by(200_000, at => range("three {at}", 3 * at, 3 * at + 3))
  sets.push(NamedSet { name: "most", items: List.filled_by(400_000, at => at + at / 2) })
  check_mending(sets, 50, 1)
}

// Every other set chooses splitting, so the sets have to be searched for copies.
fn check_choosing(sets: [NamedSet<Int>], split_count: Int) {
  var choosing = copy sets
  for at in 1..sets.size by 2 { choosing[at].on_conflict = :split }
  tree = check_against_splitting(sets, "with choices", () => hierarchy.arrange(choosing))
  check(tree.outcomes.count((_, outcome) => outcome is :split(_, _)) == split_count, "what's split")
}

fn many_choices_across_one() { check_choosing(pairs_across_one(), 150_000) }

// The first copy chooses splitting, so they're all split.
fn copies_that_disagree() {
  var rng = random.new(1), sets: List<NamedSet<Int>> = [range("first", -500, 500)]
  for at in 0..1_000 {
    var set = range("copy {at}", 0, 1_000)
    rng.shuffle(edit set.items)
    sets.push(set)
  }

  check_choosing(sets, 1_000)
}

fn timed<E>(name: Str, run: fn() fails E) {
  start = Clock.monotonic()
  run()
  Console.print("{name}: {Clock.monotonic() - start}")
}

fn main() {
  timed("a deep chain", () => deep_chain())
  timed("one set across many", () => one_set_across_many())
  timed("many sets across one", () => many_sets_across_one())
  timed("many sets across a chain", () => many_sets_across_a_chain())
  timed("many identical sets", () => many_identical_sets())
  timed("every pair crosses", () => every_pair_crosses())
  timed("one set across a chain", () => one_set_across_a_chain())
  timed("one set across copies", () => one_set_across_copies())
  timed("a chain of crossing pairs", () => a_chain_of_crossing_pairs())
  timed("copies with one more item each", () => copies_with_one_more())
  for edits in [
    Edits { dropped: 1 },
    Edits { optional: 20 },
    Edits { dropped: 2, added: 2, optional: 4 },
    Edits { dropped: 1, added: 1, is_snapshot: true },
  ] {
    timed("copies with {edits}", () => drawn_copies(edits))
  }

  timed("a stale company, from the top", () => stale_company(true))
  timed("a stale company, from the bottom", () => stale_company(false))
  timed("a stale chain", () => stale_chain())
  timed("stale copies", () => stale_copies())
  timed("many mends across a chain", () => many_mends_across_a_chain())
  timed("one mend across many", () => one_mend_across_many())
  timed("many choices across one", () => many_choices_across_one())
  timed("copies that disagree", () => copies_that_disagree())
}

// Checks the caller's sets and numbers their items, so that the rest of the work compares numbers,
// whatever an item is.

import ./crossing { are_numbered }
import ./hierarchy { DuplicateName, NamedSet }

pub type Catalog<Item: Key + Copy + Owned> {
  // Every item once. An item's position here is its number.
  pub readonly items: Set<Item>,
  // The sets' positions, strongest first.
  pub readonly ranking: List<Size>,
  // The numbers of each set's items, in the order of the ranking.
  pub readonly members: List<Set<Size>>,
}
  claim are_numbered(@members, @items.size)

pub fn Catalog.new(sets: [NamedSet<Item>]) -> Catalog<Item> fails DuplicateName {
  check_names(sets)

  ranking = rank(sets)
  var items = Set<Item>(), members = List<Set<Size>>()
  for position in ranking { members.push(number(edit items, sets[position].items)) }
  Catalog { items, ranking, members }
}

// Results name their sets, so a repeated name would make them ambiguous.
fn check_names<Item: Owned>(sets: [NamedSet<Item>]) fails DuplicateName {
  var names = Set<Text>()
  for set in sets {
    if not names.add(set.name) { fail DuplicateName { name: set.name } }
  }
}

// Returns the numbers of these items, and gives the next number to each that's new.
fn number<Item: Key + Copy + Owned>(edit known: Set<Item>, items: [Item]) -> Set<Size> {
  claim known.size >= old known.size and every position in result { position < known.size }

  var numbers = Set<Size>()
  for item in items {
    if known.position(item) is some(position) {
      numbers.add(position)
    } else {
      numbers.add(known.size)
      known.add(item)
    }
  }

  numbers
}

// The sort is stable, so the earlier of two sets wins a tie.
fn rank<Item: Owned>(sets: [NamedSet<Item>]) -> List<Size> {
  var ranking = List<Size>.filled_by(sets.size, position => position)
  ranking.sort_with((a, b) => sets[a].priority > sets[b].priority)
  ranking
}

// Arranges named sets of any items into a tree by containment.

pub module

part conflicts, outline, rules

import ./catalog { Catalog }
import ./crossing { Crossing, crossings }
import ./forest { Forest }
import ./placement { Placement, lay_out }

// A higher priority is stronger. Of two sets with the same priority, the earlier is stronger. An
// item that's listed twice counts once.
pub data NamedSet<Item: Owned> { name: Text, items: List<Item>, priority: Int = 0 }

// What to do with a set that crosses a stronger one in the tree: leave it out, or cut it into the
// fewest pieces that fit.
pub type OnConflict = set_aside | split

pub data DuplicateName { name: Text }

DuplicateName is Shown {
  fn text(self) -> Text { "more than one set is named {@name}" }
}

// A position in a Hierarchy's `groups`. It means nothing in another Hierarchy.
pub type GroupId = Size

pub data Group<Item: Owned> {
  // The sets that have exactly this group's members, strongest first.
  names: List<Text>,
  // The split sets that this group is a piece of, strongest first.
  piece_of: List<Text>,
  // The smallest group that contains this one, or none for a root.
  parent: GroupId?,
  children: List<GroupId>,
  // The members that are in none of the children.
  items: List<Item>,
  // The number of members, including those of the children.
  size: Size,
}

// What became of a set. The conflict is with the strongest set that was in its way. An empty set
// has no group, since every group contains it.
pub type Outcome<Item: Owned> =
  | kept(GroupId)
  | split(List<GroupId>, Conflict<Item>)
  | set_aside(Conflict<Item>)
  | empty

pub type Hierarchy<Item: Key + Copy + Owned> {
  // The groups of stronger sets come first, here and among the roots and each group's children.
  pub readonly groups: List<Group<Item>>,
  pub readonly roots: List<GroupId>,
  // The outcome of every set, by its name, strongest first.
  pub readonly outcomes: Map<Text, Outcome<Item>>,
  // The items that are only in sets that were set aside.
  pub readonly unplaced: List<Item>,
  // An item's position in `items` is its position in `homes`.
  items: Set<Item>,
  homes: List<GroupId?>,
}

// Nests each set under the smallest one that contains it, and places each item at its deepest
// group.
pub fn arrange<Item: Key + Copy + Owned>(
  sets: [NamedSet<Item>],
  on_conflict: OnConflict = :set_aside,
) -> Hierarchy<Item> fails DuplicateName {
  catalog = Catalog.new(sets)
  layout = lay_out(catalog.members, catalog.items.size, on_conflict)

  var groups = groups_of(layout.forest, catalog.items), outcomes = Map<Text, Outcome<Item>>()
  for rank, placement in layout.placements {
    name = sets[catalog.ranking[rank]].name
    match placement {
      :kept(group) => groups[group].names.push(name)
      :split(pieces, _) => for piece in pieces { groups[piece].piece_of.push(name) }
      :set_aside(_) | :empty => {}
    }

    outcomes[name] = outcome_of(placement, sets, catalog)
  }

  var roots = List<GroupId>(), unplaced = List<Item>()
  for id, group in groups {
    if group.parent is none { roots.push(id) }
  }

  for number, home in layout.forest.homes {
    if home is none { unplaced.push(catalog.items.key_at(number)) }
  }

  Hierarchy { groups, roots, outcomes, unplaced, items: catalog.items, homes: layout.forest.homes }
}

// A forest only links upward. This lists what's directly under each group, and leaves out its
// names.
fn groups_of<Item: Key + Copy + Owned>(forest: Forest, items: Set<Item>) -> List<Group<Item>> {
  var groups = forest.groups.map(node => {
    Group<Item> {
      names: [],
      piece_of: [],
      parent: node.parent,
      children: [],
      items: [],
      size: node.size,
    }
  })

  for id, node in forest.groups {
    if node.parent is some(parent) { groups[parent].children.push(id) }
  }

  for number, home in forest.homes {
    if home is some(group) { groups[group].items.push(items.key_at(number)) }
  }

  groups
}

fn outcome_of<Item: Key + Copy + Owned>(
  placement: Placement,
  sets: [NamedSet<Item>],
  catalog: Catalog<Item>,
) -> Outcome<Item> {
  match placement {
    :kept(group) => :kept(group)
    :split(pieces, crossing) => :split(pieces, describe(crossing, sets, catalog))
    :set_aside(crossing) => :set_aside(describe(crossing, sets, catalog))
    :empty => :empty
  }
}

// Returns the deepest group that has this item, or none if no group has it.
pub fn Hierarchy.group_of(self, item: Item) -> GroupId? { @homes[try @items.position(item)] }

// Returns all the items beneath a group: its own, and then those of the groups below, level by
// level.
pub fn Hierarchy.members(self, group: GroupId) -> List<Item> {
  require group < @groups.size

  var members = List<Item>(), queue: List<GroupId> = [group], at = 0
  while queue.get(at) is some(next) {
    members.extend(@groups[next].items)
    queue.extend(@groups[next].children)
    at += 1
  }

  members
}

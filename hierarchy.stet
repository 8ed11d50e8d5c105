// Arranges named sets of any items into a tree by containment.

pub module

part assemble
part conflicts
part laws
part outline
part rules
part superseded
part proofs/arranging
part proofs/choices
part proofs/corrections
part proofs/cuts
part proofs/labels
part proofs/names
part proofs/weaker

import error
import ./catalog { Catalog, are_all_used, is_in_reading_order, is_numbering }
import ./copies { are_copies, are_deciders, decided_choices, find_deciders, first_copy }
import ./crossing { Crossing, are_all_crossings, cross, crossings }
import ./forest { Forest, count_part, is_within, within_is_smaller }
import ./placement {
  Layout, Placement, are_real, are_well_placed, is_exact, is_forced, is_justified,
  is_mended_if_allowed, lay_out,
}
import ./mend { additions, beneath, drops, is_in, those }

// A higher priority is stronger. Of two sets with the same priority, the earlier is stronger. An
// item that's listed twice counts once.
pub data NamedSet<Item: Owned> {
  name: Text,
  items: List<Item>,
  priority: Int = 0,
  // The set's own choice, which is used in place of the one that's passed to `arrange`. Of
  // sets with the same members, the strongest decides for them all, even if it makes no choice.
  on_conflict: OnConflict? = none,
}

// What to do with a set that crosses a stronger one in the tree, and isn't mended: leave it out, or
// cut it into the fewest pieces that fit.
pub type OnConflict = set_aside | split

pub data DuplicateName { name: Text }

DuplicateName is Shown {
  fn text(self) -> Text { "more than one set is named {printable(@name)}" }
}

// A position in a Hierarchy's `groups`. It means nothing in another Hierarchy.
pub type GroupId = Size

pub data Group<Item: Owned> {
  // The sets that have exactly this group's members, strongest first.
  names: List<Text>,
  // The split sets that this group is a piece of, strongest first.
  piece_of: List<Text>,
  // The sets that were mended into this group, strongest first.
  mended: List<Text> = [],
  // The smallest group that contains this one, or none for a root.
  parent: GroupId?,
  children: List<GroupId>,
  // The members that are in none of the children.
  items: List<Item>,
  // The number of members, including those of the children.
  size: Size,
}

// The changes that make a set fit. The dropped items are in the set's own order.
pub data Correction<Item: Owned> { added: List<Item>, dropped: List<Item> }

// What became of a set. The conflict is with the strongest set that was in its way. An empty set
// has no group, since every group contains it.
pub type Outcome<Item: Owned> =
  | kept(GroupId)
  | mended(GroupId, Correction<Item>, Conflict<Item>)
  | split(List<GroupId>, Conflict<Item>)
  | set_aside(Conflict<Item>)
  | empty

pub type Hierarchy<Item: Key + Copy + Owned> {
  // The groups of stronger sets come first, here and among the roots and each group's children.
  pub readonly groups: List<Group<Item>>,
  pub readonly roots: List<GroupId>,
  // The outcome of every set, by its name, strongest first.
  pub readonly outcomes: Map<Text, Outcome<Item>>,
  // The items that are in no group, since each set that had them was set aside or dropped them.
  pub readonly unplaced: List<Item>,
  // For each set that was split or set aside against its choice, the one that it follows.
  overrulers: Map<Text, Text>,
  // An item's position in `items` is its number in the forest.
  items: Set<Item>,
  forest: Forest,
}
  claim mirrors(@groups, @forest, @items)
  claim are_labeled(@groups, @outcomes)
  claim are_homeless(@unplaced, @forest, @items)
  claim every id: GroupId {
    @roots.has(id) == (id < @groups.size and @groups[id].parent is none)
  }

// Nests each set under the smallest one that contains it, and places each item at its deepest
// group. A set that doesn't fit is mended, if the fewest items to add or drop come to at most
// `allowance` percent of its own. Otherwise it follows its own choice, or else `on_conflict`.
pub fn arrange<Item: Key + Copy + Owned>(
  sets: [NamedSet<Item>],
  on_conflict: OnConflict = :set_aside,
  allowance: Int = 0,
) -> Hierarchy<Item> fails DuplicateName {
  claim terminates
  claim never panics
  claim succeeds == has_unique_names(sets)
  claim if succeeds {
    result.accounts_for(sets, on_conflict) and result.mends(sets, allowance)
  }

  claim if succeeds { result.names_overrulers(sets, on_conflict) }
  claim if succeeds { result.lists_strongest_first(sets) }
  claim if succeeds { result.labels_every_group() }
  claim if succeeds { result.lists_unplaced(sets) }
  claim if succeeds and allowance <= 0 {
    result.arranges(sets, on_conflict) and result.has_no_mends()
  }

  catalog = Catalog.new(sets)
  own_choices = choices_by_rank(sets, catalog.ranking, on_conflict)
  deciders = find_deciders(catalog.members, own_choices)
  choices = decided_choices(own_choices, deciders)
  layout = lay_out(catalog.members, catalog.items.size, choices, allowance)
  tree = assemble(sets, catalog, layout, deciders)
  proof rules_by_name(
    tree, sets, catalog, layout, on_conflict, own_choices, deciders, choices, allowance,
  )
  proof lists_by_name(tree, sets, catalog, layout, on_conflict, allowance)
  tree
}

// Returns each set's own choice, or else `on_conflict`, strongest first.
//
// Keep this out of `arrange`. Without its `proved require`, a user's release can't prove the index
// for `claim never panics`, though `stet prove` passes here. Only the scripts in slow/ show that.
fn choices_by_rank<Item: Owned>(
  sets: [NamedSet<Item>],
  ranking: [Size],
  on_conflict: OnConflict,
) -> List<OnConflict> {
  proved require every position in ranking { position < sets.size }
  claim result.size == ranking.size
  claim every rank, position in ranking { result[rank] == sets[position].choice(on_conflict) }

  ranking.map(position => sets[position].on_conflict else on_conflict)
}

// Returns the deepest group that has this item, or none if no group has it.
pub fn Hierarchy.group_of(self, item: Item) -> GroupId? {
  claim never panics
  claim every id: GroupId {
    (result == id) == (id < @groups.size and @groups[id].items.has(item))
  }

  @forest.homes[try @items.position(item)]
}

// Returns all the items beneath a group: its own, and then those of the groups below, level by
// level.
pub fn Hierarchy.members(self, group: GroupId) -> List<Item> {
  require group < @groups.size
  claim never panics
  claim every item: Item { result.has(item) == @is_beneath(item, group) }

  var members = List<Item>(), queue: List<GroupId> = [group], at = 0
  while queue.get(at) is some(next) {
    invariant 0 <= at <= queue.size and every id in queue { id < @groups.size }
    invariant every item: Item {
      @is_beneath(item, group)
        == (members.has(item)
          or any waiting in at..queue.size { @is_beneath(item, queue[waiting]) })
    }

    prove every item: Item {
      @is_beneath(item, next)
        == (@groups[next].items.has(item)
          or any child in @groups[next].children { @is_beneath(item, child) })
    } by {
      @beneath_is_own_or_below(item, next)
    }

    members.extend(@groups[next].items)
    queue.extend(@groups[next].children)
    at += 1
  }

  members
}

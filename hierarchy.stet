// Arranges named sets of any items into a tree by containment.

pub module

part conflicts

import ./catalog { Catalog }
import ./crossing { Crossing, crossings }

// A higher priority is stronger. Of two sets with the same priority, the earlier is stronger. An
// item that's listed twice counts once.
pub data NamedSet<Item: Owned> { name: Text, items: List<Item>, priority: Int = 0 }

pub data DuplicateName { name: Text }

DuplicateName is Shown {
  fn text(self) -> Text { "more than one set is named {@name}" }
}

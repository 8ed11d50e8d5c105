// Short ways for the examples to write their sets and to read a tree.

import hierarchy { Correction, Hierarchy, NamedSet, OnConflict }

// A set whose items are the words of a text.
pub fn set(
  name: Str,
  items: Str,
  on_conflict: OnConflict? = none,
  priority: Int = 0,
) -> NamedSet<Text> {
  NamedSet { name, items: items.words().map(word => "{word}"), priority, on_conflict }
}

pub fn pieces_of(tree: Hierarchy<Text>, name: Str) -> List<List<Text>> {
  :split(pieces, _) = tree.outcomes[name] else panic("{name} wasn't split")
  pieces.map(piece => tree.members(piece))
}

pub fn correction(tree: Hierarchy<Text>, name: Str) -> Correction<Text> {
  :mended(_, found, _) = tree.outcomes[name] else panic("{name} wasn't mended")
  found
}

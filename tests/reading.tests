// Reads an outline back as a person would, to check that it shows the tree that's there.

import hierarchy { Conflict, Hierarchy, NamedSet, OnConflict }
import ./model { Drawn, Percent }

// Names and items are made of the outline's own marks. Brackets and halves of a mark are left out,
// since quoting isn't meant to rule out those misreadings.
table Mark | text: Str {
  letter   | "a"
  space    | " "
  bang     | "!"
  quote    | `"`
  piece    | "part of "
  mended   | "mended "
  colon    | ": "
  equals   | " = "
  comma    | ", "
}

fn spelled(marks: [Mark]) -> Text { marks.first_items(3).map(mark => mark.text).join("") }

// A different text for each number.
fn word(words: [List<Mark>], number: Int) -> Text {
  distinct = Set.of(words.map(marks => spelled(marks))).keys()
  if number < distinct.size { distinct[number] } else { "{number}" }
}

// Takes `mark` off the front of the text, if it's there.
fn skip(edit rest: Text, mark: Str) -> Bool {
  if not rest.starts_with(mark) { return false }
  rest = copy rest[mark.size..]
  true
}

// Takes a name or an item off the front. If it isn't in quotes, it runs up to any of `ends`.
fn read_word(edit rest: Text, ends: [Str]) -> Text {
  var found = ""
  is_quoted = skip(edit rest, `"`)
  loop {
    if is_quoted {
      if skip(edit rest, `"`) and not rest.starts_with(`"`) { return found }
    } else if rest.is_empty() or ends.any(end => rest.starts_with(end)) {
      expect not found.is_empty()
      return found
    }

    found.add(rest[..1])
    rest = copy rest[1..]
  }
}

data Line {
  depth: Int,
  names: List<Text> = [],
  piece_of: List<Text> = [],
  mended: List<Text> = [],
  items: List<Text> = [],
}

fn read_line(take rest: Text) -> Line {
  var line = Line { depth: 0 }
  while skip(edit rest, "  ") { line.depth += 1 }
  loop {
    edit labels = if skip(edit rest, "part of ") {
      line.piece_of
    } else if skip(edit rest, "mended ") {
      line.mended
    } else {
      line.names
    }

    labels.push(read_word(edit rest, [" = ", ": "]))
    if not skip(edit rest, " = ") { break }
  }

  while skip(edit rest, if line.items.is_empty() { ": " } else { ", " }) {
    line.items.push(read_word(edit rest, [", "]))
  }

  expect rest.is_empty()
  line
}

// A group's line, and then those of its children.
fn lines_of(tree: Hierarchy<Text>, id: Size, depth: Int) -> List<Line> {
  group = tree.groups[id]
  own = Line {
    depth,
    names: group.names,
    piece_of: group.piece_of,
    mended: group.mended,
    items: group.items,
  }

  [own] + group.children.flat_map(child => lines_of(tree, child, depth + 1))
}

fn expect_reads_back(conflict: Conflict<Text>) {
  var rest = "{conflict}"
  for (given, next) in [
    (conflict.weaker, " crosses "),
    (conflict.stronger, ": "),
    (conflict.in_both, " is in both, "),
    (conflict.only_in_weaker, " only in "),
    (conflict.weaker, ", and "),
    (conflict.only_in_stronger, " only in "),
  ] {
    expect read_word(edit rest, [next]) == given
    expect skip(edit rest, next)
  }

  expect read_word(edit rest, []) == conflict.stronger
}

test "an outline reads back as its tree, and a conflict as its fields" (
  drawn: List<Drawn>,
  words: List<List<Mark>>,
  on_conflict: OnConflict,
  allowance: Percent,
) {
  sets = List.filled_by(drawn.size, at => NamedSet<Text> {
    name: word(words, at),
    items: drawn[at].items.map(item => word(words, item)),
  })

  tree = hierarchy.arrange(sets, on_conflict, allowance)
  outline = tree.outline()
  expect outline.lines().filter(line => not line.starts_with("!")).map(line => read_line(line))
    == tree.roots.flat_map(root => lines_of(tree, root, 0))
  for conflict in hierarchy.all_conflicts(sets) { expect_reads_back(conflict) }
}

part of hierarchy

// Draws the tree for a person to read, with a line for each group and the items directly in it.
// Then it says what was mended, split, set aside or empty, so that nothing is changed silently.
pub fn Hierarchy.outline<Item: Key + Copy + Owned + Shown>(self) -> Text {
  var text = ""

  // A tree can be thousands of groups deep, so this keeps its own stack.
  prove every root in @roots { @roots.has(root) }
  var stack = @roots.reversed().map(root => (root, 0))
  while stack.pop() is some((id, depth)) {
    invariant every waiting in stack { waiting.0 < @groups.size }

    group = @groups[id]
    prove every child in group.children { group.children.has(child) }
    text.add("{"  ".repeat(depth)}{title(group)}")
    if not group.items.is_empty() { text.add(": {listed(group.items)}") }
    text.add("\n")
    for child in reverse group.children { stack.push((child, depth + 1)) }
  }

  for name, outcome in @outcomes {
    match outcome {
      :kept(_) => {}
      :mended(_, correction, conflict) =>
        text.add("! Mended ({changes(correction)}) because {conflict}\n")
      :split(pieces, conflict) =>
        text.add("! Split in {pieces.size} because {conflict}{@overruling(name)}\n")
      :set_aside(conflict) => text.add("! Set aside because {conflict}{@overruling(name)}\n")
      :empty => text.add("! {shown_name(name)} is empty\n")
    }
  }

  if not @unplaced.is_empty() { text.add("! In no group: {listed(@unplaced)}\n") }
  text
}

// Returns the end of a set's note, which is empty unless another set overruled its choice.
fn Hierarchy.overruling(self, name: Str) -> Text {
  overruler = @overrulers.get(name) else return ""
  "; it follows {shown_name(overruler)}, which has the same members"
}

fn title<Item: Owned>(group: Group<Item>) -> Text {
  names = group.names.map(name => shown_name(name))
  pieces = group.piece_of.map(name => "part of {shown_name(name)}")
  mended = group.mended.map(name => "mended {shown_name(name)}")
  (names + pieces + mended).join(" = ")
}

fn changes<Item: Owned + Shown>(correction: Correction<Item>) -> Text {
  var halves = List<Text>()
  if not correction.added.is_empty() { halves.push("added {listed(correction.added)}") }
  if not correction.dropped.is_empty() { halves.push("dropped {listed(correction.dropped)}") }
  halves.join("; ")
}

fn listed<Item: Shown>(items: [Item]) -> Text { items.map(item => shown_item(item)).join(", ") }

// Quotes a name that could pass for an indent, a note, another kind of label or the end of one.
fn shown_name(name: Str) -> Text {
  could_mislead = name.is_empty()
    or [" ", "!", `"`, "part of ", "mended "].any(start => name.starts_with(start))
    or name.contains(": ")
    or name.contains(" = ")
  if could_mislead { quoted(name) } else { printable(name) }
}

// Quotes an item that could pass for none or for several. A comma after an opening bracket is taken
// to be inside it, as in a record or a pair.
fn shown_item<Item: Shown>(item: Item) -> Text {
  text = "{item}"
  could_mislead = text.is_empty()
    or text.starts_with(`"`)
    or (text.find(',') is some(comma) and text[..comma].find_in(opening_brackets) is none)
  if could_mislead { quoted(text) } else { printable(text) }
}

const opening_brackets = ascii_set(`([{`)

fn quoted(text: Str) -> Text { `"` + printable(text).replace(`"`, `""`) + `"` }

// Escapes line breaks and other control characters, which could let a name or an item pass for
// another line. It never cuts the text short.
fn printable(text: Str) -> Text { error.printable(text, Int.max_value()) }

// Names and items may be other people's words. Whatever is in them, they stay on their own line.

import hierarchy { DuplicateName, NamedSet, OnConflict }

fn is_one_line(text: Str) -> Bool { not text.char_list().any(char => char.is_unsafe_to_print()) }

// These put the name and the item in each kind of line: a group, a piece, and all of the notes.
fn sets_with(name: Str, item: Str) -> List<NamedSet<Text>> {
  [
    NamedSet { name: "a{name}", items: ["1{item}", "2{item}"] },
    NamedSet { name: "b{name}", items: ["2{item}", "3{item}"] },
    NamedSet { name: "c{name}", items: [] },
  ]
}

test "an outline has one line for each group and note, whatever the names and items are" (
  name: Text,
  item: Text,
  on_conflict: OnConflict,
) {
  outline = hierarchy.arrange(sets_with(name, item), on_conflict).outline()
  expect outline.count("\n") == if on_conflict is :split { 5 } else { 4 }
  for line in outline.split('\n') { expect is_one_line(line) }
}

test "a mended set's group and note are one line each, whatever the names and items are" (
  name: Text,
  item: Text,
) {
  var sets = sets_with(name, item)
  sets[0].items.push("4{item}")
  sets[1].items = ["1", "2", "3", "5", "6"].map(number => "{number}{item}")
  sets.insert(1, NamedSet { name: "d{name}", items: ["6{item}", "7{item}"] })

  // The added item is quoted exactly if it would be in a group's line.
  alone = hierarchy.arrange([NamedSet<Text> { name: "a", items: ["4{item}"] }]).outline()
  quote = if alone.starts_with(`a: "`) { `"` } else { "" }

  outline = hierarchy.arrange(sets, allowance: 40).outline()
  expect outline.count("\n") == 5 and outline.contains("\n! Mended (added {quote}4")
  for line in outline.split('\n') { expect is_one_line(line) }
}

test "a conflict and a repeated name are each described in one line" (name: Text, item: Text) {
  expect is_one_line("{hierarchy.all_conflicts(sets_with(name, item))[0]}")
  expect is_one_line("{DuplicateName { name }}")
}

test "ordinary text is shown as it is, in any script" {
  text = each(`C:\new "folder"`, "café 東京", "👩\u{200d}👧", "long ".repeat(10_000))
  expect hierarchy.arrange([NamedSet<Text> { name: text, items: [text] }]).outline()
    == "{text}: {text}\n"
}

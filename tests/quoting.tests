// A name or an item that could be misread is shown in double quotes.

import hierarchy { DuplicateName, NamedSet }

// A set with just these items, which may be empty or have spaces in them.
fn verbatim(name: Str, take items: List<Text>) -> NamedSet<Text> { NamedSet { name, items } }

test "a root doesn't look like a child or a piece, nor one item like two" {
  tree = hierarchy.arrange([
    verbatim("all", ["Doe, Jo"]),
    verbatim("  web", ["Doe", "Jo"]),
    verbatim("part of x", ["q", `"Jo"`]),
  ])
  expect tree.outline().lines()
    == [`all: "Doe, Jo"`, `"  web": Doe, Jo`, `"part of x": q, """Jo"""`]
  expect tree.groups[2].names == ["part of x"] and tree.groups[2].items == ["q", `"Jo"`]
}

data Seat { row: Int, number: Int }

test "pairs and records aren't quoted" {
  pairs = NamedSet<(Int, Int)> { name: "team:web", items: [(1, 2), (3, 4)] }
  expect hierarchy.arrange([pairs]).outline() == "team:web: (1, 2), (3, 4)\n"

  seat = Seat { row: 1, number: 2 }
  expect hierarchy.arrange([NamedSet<Seat> { name: "a", items: [seat] }]).outline() == "a: {seat}\n"
}

test "labels and notes have quotes, and a conflict's fields don't" {
  sets = [
    verbatim("Project: Apollo", ["Doe, Jo", "bo"]),
    verbatim("!go", ["Doe, Jo", "Roe, Al"]),
    verbatim("", []),
  ]
  reason = `"!go" crosses "Project: Apollo": "Doe, Jo" is in both, `
    + `"Roe, Al" only in "!go", and bo only in "Project: Apollo"`
  expect hierarchy.arrange(sets, :split).outline() == """
    "Project: Apollo": bo
      part of "!go": "Doe, Jo"
    part of "!go": "Roe, Al"
    ! Split in 2 because {reason}
    ! "" is empty

    """
  expect hierarchy.arrange(sets).outline() == """
    "Project: Apollo": "Doe, Jo", bo
    ! Set aside because {reason}
    ! "" is empty
    ! In no group: "Roe, Al"

    """

  conflict = hierarchy.all_conflicts(sets)[0]
  expect "{conflict}" == reason
  expect conflict.stronger == "Project: Apollo" and conflict.weaker == "!go"
  expect conflict.in_both == "Doe, Jo" and conflict.only_in_weaker == "Roe, Al"
}

test "a mended set's label and its changes have quotes" {
  sets = [
    verbatim("a", ["1", "2", "3", "4,"]),
    verbatim("b", ["5,", "6"]),
    verbatim("c = d", ["1", "2", "3", "5,", "7", "8"]),
  ]
  outline = hierarchy.arrange(sets, allowance: 40).outline()
  expect outline.contains(`mended "c = d": `)
  expect outline.contains(`! Mended (added "4,"; dropped "5,") because "c = d" crosses a: `)
  expect outline.ends_with(`, and "4," only in a` + "\n")
}

fn line_of(name: Str, item: Str) -> Text { hierarchy.arrange([verbatim(name, [item])]).outline() }

test "a name that could pass for an indent, a note or another label is quoted" {
  name = each("", " a", "!a", "part of ", "mended a", "a: b", "a: ", "a = b")
  expect line_of(name, "x") == "\"{name}\": x\n"
  expect line_of(`"a" b`, "x") == `"""a"" b": x` + "\n"
}

test "a name that only comes close to the outline's marks isn't quoted" {
  name = each("a ", "a!", `a "b"`, "part of", "a part of b", "Mended a", "a:", "a =b", "a, b")
  expect line_of(name, "x") == "{name}: x\n"
}

test "an item that's empty, or has a comma before any bracket, is quoted" {
  item = each("", ",", "a,b", "a, (b, c)", "a), b", "<a, b>", "東京, 日本")
  expect line_of("x", item) == "x: \"{item}\"\n"
}

test "an item with a name's marks, or with commas only after a bracket, isn't quoted" {
  item = each(" a", "!a", `a"`, "a: b", "a = b", "part of a", "[a, b]", "\{a, b", "a (b), c, d")
  expect line_of("x", item) == "x: {item}\n"
}

test "a control character is escaped once, and its escape's brace doesn't excuse a comma" {
  sets = [verbatim("!\t", ["a\n, b", "c"]), verbatim("d", ["a\n, b", "e"])]
  expect hierarchy.arrange(sets).outline().lines()[0] == `"!\u{9}": "a\u{a}, b", c`
  expect "{hierarchy.all_conflicts(sets)[0]}"
    == `d crosses "!\u{9}": "a\u{a}, b" is in both, e only in d, and c only in "!\u{9}"`
}

test "a repeated name isn't quoted" {
  expect "{DuplicateName { name: "!go" }}" == "more than one set is named !go"
}

// A set whose items are the words of a text.
fn set(name: Str, items: Str, priority: Int = 0) -> NamedSet<Text> {
  NamedSet { name, items: items.words().map(word => "{word}"), priority }
}

test "a conflict names an item in both sets and one in each alone" {
  conflicts = all_conflicts([set("chess", "ann bo"), set("choir", "bo cy", 1)])
  expect conflicts == [
    Conflict<Text> {
      stronger: "choir",
      weaker: "chess",
      in_both: "bo",
      only_in_stronger: "cy",
      only_in_weaker: "ann",
    },
  ]
  expect "{conflicts[0]}"
    == "chess crosses choir: bo is in both, ann only in chess, and cy only in choir"
}

test "nested, identical, disjoint and empty sets don't conflict" {
  sets = [set("a", "x y"), set("b", "x"), set("c", "y x y"), set("d", "z"), set("e", "")]
  expect all_conflicts(sets).is_empty()
}

test "a repeated name is refused" {
  sets = [set("a", "x"), set("b", "y"), set("a", "z")]
  expect all_conflicts(sets) fails DuplicateName { name: "a" }
}

// Finds the org chart that's hidden in a company's mailing lists.

import hierarchy { NamedSet }

fn main() {
  var lists: List<NamedSet<Text>> = [
    NamedSet { name: "everyone", items: ["ann", "bo", "cy", "di", "ed", "flo"], priority: 2 },
    NamedSet { name: "engineering", items: ["ann", "bo", "cy"], priority: 2 },
    NamedSet { name: "sales", items: ["di", "ed"], priority: 2 },
    NamedSet { name: "web", items: ["ann", "bo"], priority: 1 },
    NamedSet { name: "frontend", items: ["bo", "ann"] },
    NamedSet { name: "launch", items: ["ann", "bo", "di"] },
  ]

  Console.print("Setting conflicts aside:")
  Console.print(hierarchy.arrange(lists).outline())

  Console.print("Splitting them:")
  tree = hierarchy.arrange(lists, :split)
  Console.print(tree.outline())

  if tree.outcomes["launch"] is :split(pieces, _) {
    for piece in pieces {
      Console.print("One piece of launch is {tree.members(piece).join(", ")}")
    }
  }

  Console.print("\nMending those that are one change in three from fitting:")
  Console.print(hierarchy.arrange(lists, allowance: 34).outline())

  Console.print("Every pair that crosses:")
  for conflict in hierarchy.all_conflicts(lists) { Console.print("{conflict}") }

  Console.print("\nSplitting a project that asks for it, and setting the rest aside:")
  lists.push(NamedSet { name: "audit", items: ["cy", "ed"], on_conflict: :split })
  Console.print(hierarchy.arrange(lists).outline())
}

fn flags(names: [Name]) -> List<Entry> {
  names.map(name => Entry { name, kind: :flag, base: 0, tally_size: 0, patch_size: 1 })
}

// Each field's name and source, after changes to the fields a, b and c.
fn sources(changes: [FieldChange]) -> List<(Text, Size?)> {
  plan_fields(flags(["a", "b", "c"]), changes).map(field => ("{field.name}", field.source))
}

test "a field that's added goes last, and is new even if its name isn't" {
  expect sources([:drop("a"), :add("a", :flag)]) == [("b", 1), ("c", 2), ("a", none)]
}

test "a renamed field keeps its place and its source" {
  expect sources([:rename("a", "x"), :rename("c", "a"), :rename("x", "c")])
    == [("c", 0), ("b", 1), ("a", 2)]
  expect sources([:drop("a"), :rename("b", "a")]) == [("a", 1), ("c", 2)]
}

test "each change is judged at its turn" {
  expect sources([:add("a", :color), :drop("a")]) fails Conflict.in_use("a")
  expect sources([:rename("a", "a")]) fails Conflict.in_use("a")
  expect sources([:rename("x", "x")]) fails Conflict.missing("x")
  expect sources([:rename("a", "x"), :drop("a")]) fails Conflict.missing("a")
  expect sources([:drop("b"), :drop("b")]) fails Conflict.missing("b")
}

test "a forged header with two fields of one name has no plan" {
  expect plan_fields(flags(["a", "b", "a"]), [:drop("a")]) fails Malformed {}
}

test "closure follows the latest tag first, which decides the clash that a refusal names" {
  var implications = Implications.new()
  for (tag, implied) in [("a", "b"), ("a", "c"), ("b", "from b"), ("c", "from c")] {
    implications.add(tag, implied)
  }

  expect closure(implications, ["a"]).keys() == ["a", "b", "c", "from c", "from b"]
}

// Returns what these implications become when "old" is renamed to "new".
fn after_renaming(pairs: [(Text, Text)]) -> List<(Text, Text)> {
  var implications = Implications.new()
  for (tag, implied) in pairs { implications.add(tag, implied) }
  rename(edit implications, "old", "new")
  implications.pairs().sorted()
}

test "a rename reaches both sides of the implications, and keeps each once" {
  expect after_renaming([("a", "old"), ("b", "old"), ("b", "new"), ("old", "c"), ("new", "c")])
    == [("a", "new"), ("b", "new"), ("new", "c")]
}

test "an implication between the two names goes, but one from a name to itself stays" {
  expect after_renaming([("old", "new"), ("new", "old")]) == []
  name: Text = each("old", "new")
  expect after_renaming([(name, name), ("old", "new")]) == [("new", "new")]
}

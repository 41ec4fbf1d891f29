test "a name is dropped with its last link" {
  var relation = Relation<Int>.new()
  relation.add("a", 1)
  relation.add("a", 2)
  expect relation.remove("a", 1)
  expect not relation.remove("a", 1)
  expect relation.pairs() == [("a", 2)]
  expect relation.remove("a", 2)
  expect relation.links.is_empty()
}

test "a name is dropped with its last link" {
  var relation = Relation<Int>.new()
  relation.add("a", 1)
  relation.add("a", 2)
  expect relation.remove("a", 1)
  expect not relation.remove("a", 1)
  expect relation.pairs() == [("a", 2)]
  expect relation.remove("a", 2)
  expect relation.by_name.is_empty()
}

test "a renamed name's links join those of the new name" {
  var relation = Relation<Int>.new()
  for (name, value) in [("a", 1), ("a", 2), ("b", 2), ("b", 3)] { relation.add(name, value) }
  relation.rename("a", "b")
  relation.rename("unused", "c")
  expect relation.pairs().sorted() == [("b", 1), ("b", 2), ("b", 3)]
  expect relation.by_name.keys() == ["b"]
}

test "items that come and go leave no key and no tag behind" {
  var items = Items<Int>.new(), implications = Implications.new()
  implications.add("common", "implied")
  for key in 0..100 {
    items.retag(implications, key, ["common", "first {key}"])
    items.retag(implications, key, ["common", "second {key}"])
  }

  for key in 0..100 { expect items.remove(key) }
  expect items.by_key.is_empty() and items.index == Index<Int>.new()
}

fn sample() -> Index<Int> {
  var index = Index<Int>.new()
  reindex(edit index, 1, Set(), Set.of(["common", "rare"]))
  reindex(edit index, 2, Set(), Set.of(["common"]))
  index
}

test "an and looks only at the items of its rarest part" {
  query = Query.all_of([:tag("common"), :none_of([:tag("other")]), :tag("rare")])
  expect candidates(sample(), query) == Set.of([1])
}

test "an or can be narrowed down only if all of its parts can" {
  expect candidates(sample(), :any_of([:tag("rare"), :tag("other")])) == Set.of([1])
  expect candidates(sample(), :any_of([:tag("rare"), :none_of([:tag("other")])])) is none
}

test "a tag that an item loses no longer leads to it" {
  var index = sample()
  reindex(edit index, 1, Set.of(["common", "rare"]), Set.of(["common", "new"]))
  expect index.pairs().sorted() == [("common", 1), ("common", 2), ("new", 1)]
}

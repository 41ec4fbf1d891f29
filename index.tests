fn sample() -> Index<Int> {
  var index = Index<Int>.new()
  reindex(edit index, 1, Set(), Set.of(["common", "rare"]))
  reindex(edit index, 2, Set(), Set.of(["common"]))
  index
}

test "an and looks only at the items of its rarest part" {
  query = Query.all_of([:tag("common"), :none_of([:tag("other")]), :tag("rare")])
  expect candidates(sample(), query) == Set.of([1])
}

test "an or can be narrowed down only if all of its parts can" {
  expect candidates(sample(), :any_of([:tag("rare"), :tag("other")])) == Set.of([1])
  expect candidates(sample(), :any_of([:tag("rare"), :none_of([:tag("other")])])) is none
}

test "a tag that an item loses no longer leads to it" {
  var index = sample()
  reindex(edit index, 1, Set.of(["common", "rare"]), Set.of(["common", "new"]))
  expect index.pairs().sorted() == [("common", 1), ("common", 2), ("new", 1)]
}

// Tag n is on n items that have no other tag.
type Rarity = Int where 0 <= it < 5
type Shape = tag(Rarity) | all_of(List<Shape>) | any_of(List<Shape>) | none_of(List<Shape>)

fn Shape.query(self) -> Query {
  match self {
    :tag(rarity) => :tag("{rarity}")
    :all_of(parts) => :all_of(parts.map(part => part.query()))
    :any_of(parts) => :any_of(parts.map(part => part.query()))
    :none_of(parts) => :none_of(parts.map(part => part.query()))
  }
}

fn Shape.rarest_tags(self) -> List<Int>? {
  match self {
    :tag(rarity) => [rarity]
    :all_of(parts) => try parts.filter_map(part => part.rarest_tags()).min_by(tags => tags.sum())
    :any_of(parts) => {
      var tags = List<Int>()
      for part in parts { tags.append(try part.rarest_tags()) }
      tags
    }
    :none_of(_) => none
  }
}

test "any query looks only at the items of its rarest tags" (shape: Shape) {
  var index = Index<(Int, Int)>.new()
  for rarity in 0..5 {
    for item in 0..rarity { index.add("{rarity}", (rarity, item)) }
  }

  expected = shape.rarest_tags()
    .map(tags => Set.of(tags.flat_map(rarity => List.filled_by(rarity, item => (rarity, item)))))
  expect candidates(index, shape.query()) == expected
}

import tagged { Collection, Query }

fn album() -> Collection<Int> {
  var photos = Collection<Int>.new()
  photos.imply("terrier", "dog")
  photos.tag(4, ["dog", "cat"])
  photos.tag(1, ["terrier", "beach"])
  photos.tag(3, ["cat", "beach"])
  photos.tag(2, ["terrier", "dog"])
  photos.tag(5, [])
  photos
}

fn keys(query: Query) -> List<Int> { album().search(query).keys }

test "a tag finds the items that have it, directly or not, in order" {
  expect keys(:tag("dog")) == [1, 2, 4]
  expect keys(:tag("terrier")) == [1, 2]
  expect keys(:tag("unheard of")) == []
}

test "and, or and not" {
  expect keys(:all_of([:tag("dog"), :tag("beach")])) == [1]
  expect keys(:any_of([:tag("dog"), :tag("cat")])) == [1, 2, 3, 4]
  expect keys(:none_of([:tag("dog")])) == [3, 5]
  expect keys(:none_of([:tag("dog"), :tag("cat")])) == [5]
}

test "queries nest" {
  pets = Query.any_of([:tag("dog"), :tag("cat")])
  expect keys(:all_of([pets, :none_of([:tag("beach")])])) == [2, 4]
  expect keys(:any_of([:tag("terrier"), :none_of([pets])])) == [1, 2, 5]
  expect keys(:none_of([:none_of([pets])])) == keys(pets)
}

test "queries with no parts" {
  expect keys(:all_of([])) == [1, 2, 3, 4, 5]
  expect keys(:none_of([])) == [1, 2, 3, 4, 5]
  expect keys(:any_of([])) == []
}

test "a search follows each change" {
  var photos = album()
  photos.remove(2)
  photos.untag(4, "dog")
  photos.imply("beach", "dog")
  expect photos.search(:tag("dog")).keys == [1, 3]
  photos.remove_implication("beach", "dog")
  expect photos.search(:tag("dog")).keys == [1]
}

test "counts cover implied tags, and count an item once" {
  found = album().search(:tag("dog"))
  expect found.ranked_counts() == [("dog", 3), ("terrier", 2), ("beach", 1), ("cat", 1)]
}

test "tags with equal counts are ranked in ascending order, however they were attached" {
  var photos = Collection<Int>.new()
  tied: List<Text> = each(["Z", "a", "b"], ["b", "a", "Z"], ["a", "Z", "b"])
  photos.tag(1, tied + ["y", "x"])
  photos.tag(2, ["y", "x", "A"])
  expect photos.search(:all_of([])).ranked_counts()
    == [("x", 2), ("y", 2), ("A", 1), ("Z", 1), ("a", 1), ("b", 1)]
}

test "a tag that would keep nothing counts 0, and isn't listed" {
  found = album().search(:tag("terrier"))
  expect found.count("cat") == 0 and not found.counts.has("cat")
  expect album().search(:any_of([])).ranked_counts() == []
}

test "each count is the size of the narrowed query" {
  query: Query = each(:all_of([]), :any_of([:tag("terrier"), :tag("cat")]), :none_of([:tag("cat")]))
  tag: Text = each("dog", "terrier", "cat", "beach", "unheard of")
  expect album().search(query).count(tag) == keys(query.narrowed(tag)).size
}

test "with Text keys too, as in the README" {
  var photos = Collection<Text>.new()
  photos.imply("terrier", "dog")
  photos.tag("tom.jpg", ["cat", "outdoors"])
  photos.tag("rex.jpg", ["terrier", "outdoors"])
  photos.tag("nap.jpg", ["dog", "indoors"])
  pets = Query.any_of([:tag("dog"), :tag("cat")])
  expect photos.search(pets).count("outdoors") == 2
  expect photos.search(pets.narrowed("outdoors")).keys == ["rex.jpg", "tom.jpg"]
}

test "narrowing doesn't deepen a query" {
  expect Query.tag("a").narrowed("b").narrowed("c") == :all_of([:tag("a"), :tag("b"), :tag("c")])
}

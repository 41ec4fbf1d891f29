import tagged { Collection }

fn kennel() -> Collection<Text> {
  var photos = Collection<Text>.new()
  photos.imply("terrier", "dog")
  photos.imply("poodle", "dog")
  photos.imply("dog", "animal")
  photos
}

test "implications chain" {
  var photos = kennel()
  photos.tag("rex", ["terrier"])
  expect photos.tags("rex") == ["animal", "dog", "terrier"]
  expect photos.direct_tags("rex") == ["terrier"]
  expect photos.implications() == [("dog", "animal"), ("poodle", "dog"), ("terrier", "dog")]
}

test "an implied tag lasts until its last support goes" {
  var photos = kennel()
  photos.tag("park", ["terrier", "poodle"])
  photos.untag("park", "terrier")
  expect photos.tags("park") == ["animal", "dog", "poodle"]
  photos.untag("park", "poodle")
  expect photos.tags("park") == []
}

test "an implied tag can't be detached" {
  var photos = kennel()
  photos.tag("rex", ["terrier"])
  expect not photos.untag("rex", "dog")
  expect photos.has_tag("rex", "dog")
}

test "a tag that's both direct and implied survives the loss of either" {
  var photos = kennel()
  for key in ["a", "b"] {
    photos.tag(key, ["terrier"])
    photos.tag(key, ["dog"])
  }

  expect photos.untag("a", "dog")
  expect photos.untag("b", "terrier")
  expect photos.tags("a") == ["animal", "dog", "terrier"] and photos.tags("b") == ["animal", "dog"]
}

test "a new implication reaches items that are already tagged" {
  var photos = kennel()
  photos.tag("rex", ["terrier"])
  photos.tag("sunset", ["sky"])
  photos.imply("pet", "family")
  photos.imply("dog", "pet")
  expect photos.tags("rex") == ["animal", "dog", "family", "pet", "terrier"]
  expect photos.tags("sunset") == ["sky"]
}

test "withdrawing an implication takes only what rested on it" {
  var photos = kennel()
  photos.tag("rex", ["terrier"])
  photos.tag("park", ["terrier", "poodle"])
  expect not photos.remove_implication("terrier", "animal")
  expect photos.remove_implication("terrier", "dog")
  expect photos.tags("rex") == ["terrier"]
  expect photos.tags("park") == ["animal", "dog", "poodle", "terrier"]
}

test "a cycle makes synonyms, and doesn't keep itself alive" {
  var photos = kennel()
  photos.imply("dog", "hound")
  photos.imply("hound", "dog")
  photos.imply("hound", "hound")
  photos.tag("rex", ["terrier"])
  photos.tag("fly", ["hound"])
  expect photos.tags("fly") == ["animal", "dog", "hound"]
  photos.untag("fly", "hound")
  photos.remove_implication("terrier", "dog")
  expect photos.tags("fly") == [] and photos.tags("rex") == ["terrier"]
}

test "a long chain is followed to its end" {
  var photos = Collection<Int>.new()
  for level in 0..50_000 { photos.imply("{level}", "{level + 1}") }
  photos.tag(1, ["0"])
  expect photos.has_tag(1, "50000")
}

// Renaming a tag, and merging two.

import tagged { Collection, Conflict }
import ./helpers { expect_same, expect_same_rules }

fn pets() -> Collection<Int> {
  var photos = Collection<Int>.new()
  photos.imply("beagle", "hound")
  photos.imply("dog", "animal")
  photos.imply("hound", "hunter")
  photos.imply("terrier", "dog")
  photos.exclude("setting", ["indoors", "outdoors"])
  photos.exclude("species", ["cat", "dog"])

  // They're out of order, so that a refusal has to look for the least key.
  photos.tag(4, ["cat", "outside"])
  photos.tag(3, ["beagle"])
  photos.tag(2, ["dog", "hound", "outdoors"])
  photos.tag(1, ["indoors", "terrier"])
  photos
}

fn keys_with(photos: Collection<Int>, tag: Text) -> List<Int> { photos.search(:tag(tag)).keys }

fn members(photos: Collection<Int>, family: Text) -> List<Text> {
  photos.family_members().filter(pair => pair.0 == family).map(pair => pair.1)
}

test "an unused name replaces the old one everywhere, and renaming back undoes that" {
  var photos = pets()
  expect photos.rename_tag("dog", "canine")
  expect photos.direct_tags(2) == ["canine", "hound", "outdoors"]
  expect photos.direct_tags(1) == ["indoors", "terrier"]
  expect keys_with(photos, "canine") == [1, 2] and keys_with(photos, "animal") == [1, 2]
  expect keys_with(photos, "dog") == []
  expect photos.implications()
    == [("beagle", "hound"), ("canine", "animal"), ("hound", "hunter"), ("terrier", "canine")]
  expect members(photos, "species") == ["canine", "cat"]

  expect photos.rename_tag("canine", "dog")
  expect_same(photos, pets())
}

test "two names for one idea become one tag" {
  var photos = pets()
  expect photos.rename_tag("outside", "outdoors")
  expect photos.direct_tags(4) == ["cat", "outdoors"] and keys_with(photos, "outdoors") == [2, 4]
  everything = photos.search(:all_of([]))
  expect everything.count("outdoors") == 2 and everything.count("outside") == 0
  expect_same_rules(photos, pets())
  expect not photos.rename_tag("outside", "outdoors")
}

test "a merged tag has the items and the rules of both" {
  var photos = pets()
  expect photos.rename_tag("hound", "dog")
  expect photos.direct_tags(2) == ["dog", "outdoors"]
  expect photos.implications()
    == [("beagle", "dog"), ("dog", "animal"), ("dog", "hunter"), ("terrier", "dog")]
  dogs = photos.search(:tag("dog"))
  expect dogs.keys == [1, 2, 3] and dogs.count("animal") == 3 and dogs.count("hunter") == 3
}

test "an implication between the two names goes, and the old name is free" {
  var photos = pets()
  expect photos.rename_tag("terrier", "dog")
  expect photos.direct_tags(1) == ["dog", "indoors"]
  expect photos.implications() == [("beagle", "hound"), ("dog", "animal"), ("hound", "hunter")]
  photos.tag(3, ["terrier"])
  expect keys_with(photos, "dog") == [1, 2]
}

test "a tag that's only implied, or only in a rule, is in use" {
  var photos = pets()
  expect photos.rename_tag("animal", "creature")
  for key in 1..=4 { expect photos.direct_tags(key) == pets().direct_tags(key) }
  expect keys_with(photos, "creature") == [1, 2]

  photos.remove(3)
  expect photos.rename_tag("beagle", "basset")
  expect photos.implications().has(("basset", "hound"))
}

test "an unused name, or the same name twice, changes nothing" {
  var photos = pets()
  expect not photos.rename_tag("setting", "place")
  expect not photos.rename_tag("Dog", "canine")
  expect photos.rename_tag("dog", "dog")
  expect not photos.rename_tag("wolf", "wolf")
  expect_same(photos, pets())
}

test "a name is in use just while an item or a rule has it" {
  var photos = Collection<Int>.new()
  photos.tag(1, ["on item"])
  photos.imply("implying", "implied")
  photos.exclude("family", ["member"])
  name: Text = each("on item", "implying", "implied", "member")
  expect photos.rename_tag(name, name)

  photos.untag(1, "on item")
  photos.remove_implication("implying", "implied")
  photos.remove_from_family("family", "member")
  expect not photos.rename_tag(name, name)
}

test "keys and the names of families stay as they are" {
  var photos = Collection<Text>.new()
  photos.exclude("dog", ["dog", "cat"])
  photos.tag("dog", ["dog"])
  photos.rename_tag("dog", "")
  expect photos.direct_tags("dog") == [""]
  expect photos.family_members() == [("dog", ""), ("dog", "cat")]
}

test "a tag that implies itself still does" {
  var photos = pets()
  photos.imply("dog", "dog")
  before = copy photos
  photos.rename_tag("dog", "canine")
  expect photos.implications().has(("canine", "canine"))
  photos.rename_tag("canine", "dog")
  expect_same(photos, before)
}

test "two tags of one family can be merged" {
  var photos = pets()
  photos.rename_tag("cat", "dog")
  expect photos.tags(4) == ["animal", "dog", "outside"] and members(photos, "species") == ["dog"]
}

test "a merge that would give an item two exclusive tags is refused" {
  var photos = pets()
  expect photos.rename_tag("outside", each("dog", "terrier")) fails Conflict {
    item: 4,
    family: "species",
    first: "cat",
    second: "dog",
  }

  expect_same(photos, pets())
}

test "a merge can be refused for an item that only has the new name" {
  var photos = pets()

  // Item 4 would have a tag of the family species beside cat. The Conflict gives its new name.
  expect photos.rename_tag("dog", "outside") fails Conflict {
    item: 4,
    family: "species",
    first: "cat",
    second: "outside",
  }

  // Item 4 would gain dog, which terrier implies.
  expect photos.rename_tag("terrier", "outside") fails Conflict {
    item: 4,
    family: "species",
    first: "cat",
    second: "dog",
  }

  expect_same(photos, pets())
}

test "a refused merge names the least key in its way, whichever name it has" {
  var photos = pets()
  photos.imply("kitten", "cat")
  photos.imply("puppy", "dog")
  photos.tag(6, ["kitten"])
  photos.tag(5, ["puppy"])
  (one, other): (Text, Text) = each(("kitten", "puppy"), ("puppy", "kitten"))
  expect photos.rename_tag(one, other) fails Conflict { item: 5, .. }

  // With no item in the way, it's accepted like any rule that no item could meet.
  photos.remove(5)
  photos.remove(6)
  expect photos.rename_tag(one, other)
  expect photos.tag(7, [other]) fails Conflict { item: 7, .. }
}

test "merging a tag into a broader one can make a cycle" {
  var photos = Collection<Int>.new()
  photos.imply("terrier", "dog")
  photos.imply("dog", "animal")
  photos.tag(1, ["terrier"])
  photos.tag(2, ["animal", "fish"])
  expect photos.rename_tag("terrier", "animal")
  expect photos.implications() == [("animal", "dog"), ("dog", "animal")]
  expect photos.tags(2) == ["animal", "dog", "fish"]

  expect photos.remove_implication("animal", "dog")
  expect photos.tags(1) == ["animal"] and photos.tags(2) == ["animal", "fish"]
}

test "merging a tag into a broader one can make its sibling unusable" {
  var photos = Collection<Int>.new()
  photos.imply("terrier", "dog")
  photos.imply("beagle", "dog")
  photos.exclude("breed", ["terrier", "beagle"])
  photos.tag(1, ["terrier"])
  expect photos.rename_tag("terrier", "dog")
  expect members(photos, "breed") == ["beagle", "dog"]
  expect photos.tag(2, ["beagle"]) fails Conflict {
    item: 2,
    family: "breed",
    first: "beagle",
    second: "dog",
  }

  expect not photos.has(2)
  expect photos.remove_from_family("breed", "dog")
  photos.tag(2, ["beagle"])
  expect photos.tags(2) == ["beagle", "dog"]
}

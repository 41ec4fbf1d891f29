import tagged { Collection }

test "tagging adds an item, and keeps the tags that it had" {
  var photos = Collection<Text>.new()
  expect not photos.has("rex.jpg") and photos.tags("rex.jpg") is none
  photos.tag("rex.jpg", ["dog", "beach"])
  photos.tag("rex.jpg", ["dog", "2026", "2026"])
  expect photos.size() == 1 and photos.tags("rex.jpg") == ["2026", "beach", "dog"]
}

test "set_tags replaces one item's tags" {
  var issues = Collection<Int>.new()
  issues.set_tags(1, ["open", "bug"])
  issues.set_tags(2, ["open"])
  issues.set_tags(1, ["closed"])
  expect issues.tags(1) == ["closed"] and issues.tags(2) == ["open"]
}

test "an item outlives its last tag, until it's removed" {
  var issues = Collection<Int>.new()
  issues.tag(1, ["bug"])
  expect issues.untag(1, "bug")
  expect not issues.untag(1, "bug")
  expect issues.has(1) and issues.tags(1) == []
  expect issues.remove(1)
  expect not issues.remove(1)
  expect not issues.untag(1, "bug")
  expect issues.size() == 0
}

test "any text is a tag, and is compared exactly" {
  var issues = Collection<Int>.new()
  issues.tag(1, ["", "Dog", "naïve 🐕"])
  expect issues.has_tag(1, "") and issues.has_tag(1, "naïve 🐕")
  expect not issues.has_tag(1, "dog") and not issues.has_tag(2, "Dog")
}

data Ticket { project: Text, number: Int }

Ticket is Ordered

test "a key can be a record" {
  var issues = Collection<Ticket>.new()
  web = Ticket { project: "web", number: 1 }
  app = Ticket { project: "app", number: 2 }
  for ticket in [web, app] { issues.tag(ticket, ["bug"]) }
  expect issues.search(:tag("bug")).keys == [app, web]
}

// Saves a collection as README.md says to, and loads it again in a shuffled order.

import random
import tagged { Collection, Conflict }

type Line = item(Int, List<Text>) | implication(Text, Text) | member(Text, Text)

fn saved(collection: Collection<Int>) -> List<Line> {
  var lines = collection.implications().map(((tag, implied)) => Line.implication(tag, implied))
  for (family, tag) in collection.family_members() { lines.push(:member(family, tag)) }
  for key in collection.search(:all_of([])).keys {
    lines.push(:item(key, collection.direct_tags(key) else panic("a found item exists")))
  }

  lines
}

pub fn reloaded(collection: Collection<Int>, edit rng: random.Rng) -> Collection<Int> {
  var lines = saved(collection), loaded = Collection<Int>.new()
  rng.shuffle(edit lines)
  for line in lines {
    match line {
      :item(key, tags) => loaded.tag(key, tags)
      :implication(tag, implied) => loaded.imply(tag, implied)
      :member(family, tag) => loaded.exclude(family, [tag])
    }
  }

  loaded
}

test "a reloaded collection keeps untagged items, cycles and rules that no item could meet" {
  var rng = random.new(each(0..50)), issues = Collection<Int>.new()
  issues.exclude("status", ["open", "closed"])
  issues.exclude("kind", ["bug"])
  issues.imply("limbo", "open")
  issues.imply("limbo", "closed")
  issues.imply("done", "closed")
  issues.imply("closed", "done")
  issues.tag(1, [])
  issues.tag(2, ["done", "bug"])
  issues.tag(3, ["open"])

  var loaded = reloaded(issues, edit rng)
  expect saved(loaded) == saved(issues) and loaded.size() == 3
  expect loaded.tags(1) == [] and loaded.tags(2) == ["bug", "closed", "done"]
  expect loaded.tag(1, ["limbo"]) fails Conflict { item: 1, .. }

  // An implied tag is still only implied.
  loaded.untag(2, "done")
  expect loaded.tags(2) == ["bug"]
}

import tagged { Collection, Conflict }
import ./helpers { status_conflict }

fn open_and_wontfix() -> Collection<Int> {
  var issues = Collection<Int>.new()
  issues.exclude("status", ["open", "closed"])
  issues.imply("wontfix", "closed")
  issues.tag(1, ["open", "bug"])
  issues.tag(2, ["wontfix", "idea"])
  issues
}

test "a tagging that clashes, directly or by implication, is refused whole" {
  var issues = open_and_wontfix()
  tag = each("closed", "wontfix")
  issues.tag(1, ["urgent", tag]) catch e {
    expect e == status_conflict(1)
    expect issues.tags(1) == ["bug", "open"]
    return
  }

  expect false
}

test "a refused tagging doesn't add its item" {
  var issues = open_and_wontfix()
  expect issues.set_tags(3, ["open", "closed"]) fails Conflict { item: 3, .. }
  expect issues.tag(3, ["open", "wontfix"]) fails Conflict { item: 3, .. }
  expect not issues.has(3)
}

test "set_tags swaps a tag for one that excludes it" {
  var issues = open_and_wontfix()
  issues.set_tags(1, ["closed", "bug"])
  expect issues.tags(1) == ["bug", "closed"]
}

test "one member of a family may be supported twice" {
  var issues = open_and_wontfix()
  issues.tag(2, ["closed", "closed"])
  issues.exclude("status", ["closed", "closed"])
  expect issues.tags(2) == ["closed", "idea", "wontfix"]
}

test "an implication that clashes is refused, and changes no item" {
  var issues = open_and_wontfix()
  issues.tag(0, ["bug"])
  issues.tag(7, ["bug", "open"])
  expect issues.imply("bug", "wontfix") fails Conflict { item: 1, family: "status", .. }
  expect issues.tags(0) == ["bug"] and issues.implications() == [("wontfix", "closed")]
}

test "a refused implication names the least key in its way, in whatever order items came" {
  var issues = open_and_wontfix()
  keys: List<Int> = each([-5, 3, 10], [10, 3, -5], [3, -5, 10])
  for key in keys { issues.tag(key, ["stale", "open"]) }
  issues.tag(-9, ["stale"])
  expect issues.imply("stale", "closed") fails Conflict { item: -5, .. }
  issues.remove(-5)
  expect issues.imply("stale", "closed") fails Conflict { item: 3, .. }
}

test "the least Text key is the first in the order of bytes" {
  var photos = Collection<Text>.new()
  photos.exclude("setting", ["indoors", "outdoors"])
  for key in ["b.jpg", "a.jpg", "Z9.jpg", "Z10.jpg"] { photos.tag(key, ["cat", "outdoors"]) }
  expect photos.imply("cat", "indoors") fails Conflict { item: "Z10.jpg", .. }
}

test "an implication is checked against items that have its tag by implication" {
  var issues = open_and_wontfix()
  expect issues.imply("closed", "open") fails Conflict { item: 2, .. }
}

// The sizes lie on both sides of the limit at which `may_exclude` leaves it to the full check.
test "an implication that brings tags of many families is refused for the one that clashes" {
  var orders = Collection<Int>.new()
  parts = each(16, 17, 40)
  for n in 1..=parts {
    orders.imply("kit", "part {n}")
    orders.exclude("stock {n}", ["part {n}", "no part {n}"])
  }

  orders.tag(1, ["order"])
  orders.tag(2, ["order", "no part 9"])
  expect orders.imply("order", "kit") fails Conflict {
    item: 2,
    family: "stock 9",
    first: "no part 9",
    second: "part 9",
  }

  expect orders.tags(1) == ["order"]
  orders.untag(2, "no part 9")
  orders.imply("order", "kit")
  counts = orders.search(:tag("kit")).counts
  expect counts.size == parts + 2 and counts.all((_, count) => count == 2)
}

test "a contradictory tag can be declared while no item has it, but never attached" {
  var issues = open_and_wontfix()
  issues.imply("limbo", "open")
  issues.imply("limbo", "closed")
  expect issues.tag(3, ["limbo"]) fails Conflict { item: 3, .. }
}

test "a family that an item already breaks is refused" {
  var issues = open_and_wontfix()
  expect issues.exclude("kind", ["task", "idea", "closed"]) fails Conflict {
    item: 2,
    family: "kind",
    first: "closed",
    second: "idea",
  }

  expect issues.exclude("status", ["bug"]) fails Conflict {
    item: 1,
    family: "status",
    first: "bug",
    second: "open",
  }

  expect issues.family_members() == [("status", "closed"), ("status", "open")]
}

test "families that share a tag stay apart" {
  var issues = open_and_wontfix()
  issues.exclude("visibility", ["open", "secret"])
  issues.tag(2, ["secret"])
  expect issues.tag(1, ["secret"]) fails Conflict { item: 1, family: "visibility", .. }
}

test "a tag that leaves its family excludes nothing" {
  var issues = open_and_wontfix()
  expect not issues.remove_from_family("kind", "open")
  expect issues.remove_from_family("status", "open")
  issues.tag(1, ["closed"])
  expect issues.tags(1) == ["bug", "closed", "open"]
}

expect "{status_conflict(7)}"
  == "item 7 can't be both closed and open, which exclude each other in status"

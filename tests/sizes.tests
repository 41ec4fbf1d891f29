// Answers for inputs far larger than the generated ones. The tests of how long calls take are in
// speed.tests.

import tagged { Collection, Conflict, Edit, Query }

// Many items and many tags.

test "one item among many refuses an implication" {
  var issues = Collection<Int>.new()
  issues.exclude("status", ["open", "closed"])
  for key in 0..20_000 { issues.tag(key, ["stale"]) }
  issues.tag(19_999, ["open"])
  expect issues.imply("stale", "closed") fails Conflict { item: 19_999, .. }
  expect issues.search(:tag("closed")).keys == []

  issues.untag(19_999, "open")
  issues.imply("stale", "closed")
  expect issues.search(:tag("stale")).count("closed") == 20_000
}

test "an item can have many tags, and a family many members" {
  var issues = Collection<Int>.new()
  issues.exclude("owner", List.filled_by(20_000, n => "owner {n}"))
  issues.tag(1, List.filled_by(20_000, n => "label {n}") + ["owner 5"])
  expect issues.tag(1, ["owner 19999"]) fails Conflict { first: "owner 19999", .. }
  expect issues.search(:all_of([])).counts.size == 20_001
}

// Deep queries.

test "a query can be deep" {
  var issues = Collection<Int>.new(), query = Query.tag("bug")
  issues.tag(1, ["bug"])
  issues.tag(2, ["idea"])
  for _ in 0..1001 { query = :none_of([query]) }
  expect issues.search(query).keys == [2]
}

test "a query can be deeper than the stack" {
  var issues = Collection<Int>.new(), query = Query.tag("bug")
  issues.tag(1, ["bug"])
  issues.tag(2, ["idea"])
  for _ in 0..1_000_000 { query = :all_of([query]) }
  expect issues.search(query).keys == [1]
}

test "an edit's query can be deeper than the stack" {
  var issues = Collection<Int>.new(), query = Query.tag("bug")
  issues.tag(1, ["bug"])
  for _ in 0..1_000_000 { query = :all_of([query]) }
  expect issues.edit_items(:matching(query), Edit { drop: ["bug"] }).size == 1
  expect issues.search(query).keys == []
}

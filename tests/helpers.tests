// What the tests of several subjects share.

import tagged { Collection, Conflict, OutOfDate, Refusal, Report }

// An item's key, the direct tags that it lost, and those that it gained.
pub type Row = (Int, List<Text>, List<Text>)

// `==` on a Report would ignore its order.
pub fn rows(report: Report<Int>) -> List<Row> {
  report.map((key, change) => (key, change.lost, change.gained))
}

// Returns the Refusal that an edit or an undo fails with, or none if it's accepted.
pub fn refusal_of(call: fn() -> Report<Int> fails Refusal<Int> | OutOfDate) -> Refusal<Int>? {
  _ = call() catch Refusal(refusal) { return refusal }
  none
}

pub fn status_conflict(item: Int) -> Conflict<Int> {
  Conflict { item, family: "status", first: "closed", second: "open" }
}

pub fn expect_same_rules(actual: Collection<Int>, expected: Collection<Int>) {
  expect actual.implications() == expected.implications()
  expect actual.family_members() == expected.family_members()
}

pub fn expect_same(actual: Collection<Int>, expected: Collection<Int>) {
  expect_same_rules(actual, expected)
  everything = expected.search(:all_of([]))
  expect actual.search(:all_of([])) == everything
  for key in everything.keys {
    expect actual.direct_tags(key) == expected.direct_tags(key)
    expect actual.tags(key) == expected.tags(key)
  }

  for tag, _ in everything.counts {
    expect actual.search(:tag(tag)) == expected.search(:tag(tag))
  }
}

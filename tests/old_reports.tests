// Undoing a report after tags have been renamed.

import tagged { Collection, Edit, Report }

fn tracker() -> Collection<Int> {
  var issues = Collection<Int>.new()
  issues.exclude("status", ["open", "closed"])
  issues.tag(1, ["bug", "open"])
  issues.tag(2, ["docs", "open"])
  issues
}

fn move(edit issues: Collection<Int>, keys: List<Int>, tag: Text) -> Report<Int> {
  issues.edit_items(:keys(keys), Edit { move_to: [tag] })
}

test "an undo after a merge doesn't take away a tag that the item had before" {
  var photos = Collection<Int>.new()
  photos.tag(1, ["outside"])
  report = photos.edit_items(:keys([1]), Edit { attach: ["outdoors"] })
  photos.rename_tag("outside", "outdoors")
  expect photos.undo(report) fails _
  expect photos.direct_tags(1) == ["outdoors"]
}

test "an undo after a rename doesn't bring back the old name" {
  var issues = tracker()
  report = move(edit issues, [1], "closed")
  issues.rename_tag("open", "active")
  expect issues.undo(report) fails _
  expect issues.direct_tags(1) == ["bug", "closed"]
}

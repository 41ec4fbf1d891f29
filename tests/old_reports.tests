// Undoing a report after tags have been renamed, or items removed.

import bytes { Bytes }
import json { Json }
import random
import tagged { Change, Collection, Conflict, Edit, OutOfDate, Report, Stamp }
import ./helpers { rows }
import ./saving { reloaded }

data Saved is Json, Bytes { report: Report<Int> }

fn two_open_issues() -> Collection<Int> {
  var issues = Collection<Int>.new()
  issues.exclude("status", ["open", "closed"])
  issues.tag(1, ["bug", "open"])
  issues.tag(2, ["docs", "open"])
  issues
}

fn move(edit issues: Collection<Int>, keys: List<Int>, tag: Text) -> Report<Int> {
  issues.edit_items(:keys(keys), Edit { move_to: [tag] })
}

test "an undo after a merge doesn't take away a tag that the item had before" {
  var photos = Collection<Int>.new()
  photos.tag(1, ["outside"])
  report = photos.edit_items(:keys([1]), Edit { attach: ["outdoors"] })
  photos.rename_tag("outside", "outdoors")
  expect photos.undo(report) fails OutOfDate { tag: "outdoors" }
  expect photos.direct_tags(1) == ["outdoors"]
}

test "an undo after a rename doesn't bring back the old name" {
  var issues = two_open_issues()
  report = move(edit issues, [1], "closed")
  issues.rename_tag("open", "active")
  expect issues.undo(report) fails OutOfDate { tag: "open" }
  expect issues.direct_tags(1) == ["bug", "closed"]

  // Renaming back doesn't mend the report, but a later one is good.
  issues.rename_tag("active", "open")
  expect issues.undo(report) fails OutOfDate { tag: "open" }
  issues.undo(move(edit issues, [2], "closed"))
  expect issues.direct_tags(2) == ["docs", "open"]

  // The refusal names the least tag, and comes before the clash of done and open.
  issues.rename_tag("closed", "done")
  expect issues.undo(report) fails OutOfDate { tag: "closed" }
}

test "a rename of other tags, or one that's refused or changes nothing, leaves a report good" {
  var issues = two_open_issues()
  report = move(edit issues, [1], "closed")
  issues.rename_tag("bug", "defect")
  issues.rename_tag("closed", "closed")
  issues.rename_tag("nosuchtag", "open")
  expect issues.rename_tag("docs", "closed") fails Conflict { item: 2, .. }
  expect issues.undo(report) == Map.of_pairs([(1, Change { lost: ["closed"], gained: ["open"] })])
  expect issues.direct_tags(1) == ["defect", "open"]
}

test "a preview's report and an undo's go out of date too" {
  var issues = two_open_issues()
  foreseen = issues.preview(:keys([1]), Edit { move_to: ["closed"] })
  undone = issues.undo(move(edit issues, [1], "closed"))
  issues.rename_tag("closed", "done")
  expect issues.undo(each(foreseen, undone)) fails OutOfDate { tag: "closed" }
}

test "a removed item's tags put a report out of date, until they're trimmed from it" {
  var issues = two_open_issues()
  var report = issues.edit_items(:keys([1, 2]), Edit { drop: ["bug", "docs"] })
  issues.remove(1)
  issues.tag(3, ["bug"])
  issues.rename_tag("bug", "defect")
  expect issues.undo(report) fails OutOfDate { tag: "bug" }
  report.swap_remove(1)
  expect issues.undo(report).keys() == [2]
}

test "a saved report still goes out of date" {
  var issues = two_open_issues()
  issues.rename_tag("closed", "done")
  saved = Saved { report: move(edit issues, [1], "done") }
  issues.rename_tag("open", "active")
  change = saved.report[1]
  stamp = Stamp.read("{change.stamp}") else panic("a stamp's text reads back")
  read_back = each(
    json.try_decode<Saved>(json.encode(saved)),
    bytes.try_decode<Saved>(bytes.encode(saved)),
    Saved {
      report: Map.of_pairs([(1, Change { lost: change.lost, gained: change.gained, stamp })]),
    },
  )

  expect read_back is some(again) and again == saved
  expect issues.undo(read_back?.report else Map()) fails OutOfDate { tag: "open" }
}

test "a report that was saved with no stamps is undone as it stands" {
  var issues = two_open_issues()
  issues.rename_tag("bug", "defect")

  // Both were written before a Change had a stamp.
  old_json = `{"report":[[1,{"lost":["urgent"],"gained":["defect"]}]]}`
  old_bytes: List<u8> = [
    129, 80, 45, 98, 1, 130, 223, 83, 15, 145, 97, 70, 100, 101, 102, 101, 99, 116, 97, 70, 117,
    114, 103, 101, 110, 116,
  ]
  saved = each(json.try_decode<Saved>(old_json), bytes.try_decode<Saved>(old_bytes))
    else panic("an old report still opens")
  issues.undo(json.decode<Saved>(json.encode(saved)).report)
  expect issues.direct_tags(1) == ["open", "urgent"]
}

test "an out-of-date refusal's message names the tag" {
  expect "{OutOfDate { tag: "open" }}"
    == "the report is out of date, since open was in a later rename"
}

test "an undo passes over a new item that reuses a key, but not one that was retagged" {
  var photos = Collection<Int>.new()
  photos.exclude("audience", ["private", "public"])
  for key in 1..=2 { photos.tag(key, ["public"]) }
  report = move(edit photos, [1, 2], "private")
  photos.remove(1)
  photos.tag(1, ["passport", "private"])
  photos.set_tags(2, ["beach", "private"])
  expect photos.undo(report)
    == Map.of_pairs([(2, Change { lost: ["private"], gained: ["public"] })])
  expect photos.direct_tags(1) == ["passport", "private"]

  // The new item's own reports apply to it.
  expect photos.undo(move(edit photos, [1], "public"))
    == Map.of_pairs([(1, Change { lost: ["public"], gained: ["private"] })])
}

test "a report that was saved, trimmed or joined to another still passes over a new item" {
  var issues = two_open_issues()
  saved = json.encode(Saved { report: move(edit issues, [1, 2], "closed") })
  for key in 1..=2 {
    issues.remove(key)
    issues.tag(key, ["open"])
  }

  var report = move(edit issues, [1, 2], "closed")
  report[1] = Change { ..json.decode<Saved>(saved).report[1], lost: [] }
  expect issues.undo(report).keys() == [2]
  expect issues.direct_tags(1) == ["closed"]
}

test "a saved report, and one that's written by hand, can be undone in a reloaded collection" {
  var rng = random.new(each(0..5)), issues = two_open_issues()
  issues.remove(2)
  issues.tag(2, ["docs", "open"])
  issues.rename_tag("open", "active")
  saved = json.encode(Saved { report: move(edit issues, [1, 2], "closed") })

  // It goes the same way in the collection that gave the report.
  if each(true, false) { issues = reloaded(issues, edit rng) }
  reopened = Change { lost: ["closed"], gained: ["active"] }
  expect issues.undo(json.decode<Saved>(saved).report)
    == Map.of_pairs([(1, reopened), (2, reopened)])
  for key in 1..=2 {
    issues.undo(Map.of_pairs([(key, Change { lost: ["urgent"], gained: ["bug"] })]))
  }

  expect issues.direct_tags(1) == ["active", "urgent"]
  expect issues.direct_tags(2) == ["active", "docs", "urgent"]
}

test "a stamp reads back from its text, and not from a damaged one" (renames: u32, removals: u32) {
  for text in ["{renames}/{removals}", "{Stamp.blank()}"] {
    expect Stamp.read(text).map(stamp => "{stamp}") == text
  }

  for text in ["", "1", "1/", "/1", "-1/0", "0/-1", "1/2/3"] { expect Stamp.read(text) is none }
}

test "a copy notices what came before it was made, and not the original's later renames" {
  var issues = two_open_issues()
  report = move(edit issues, [1, 2], "closed")
  issues.remove(2)
  issues.tag(2, ["closed"])
  var copied = copy issues
  issues.rename_tag("open", "active")
  expect issues.undo(report) fails OutOfDate { tag: "open" }
  expect rows(copied.undo(report)) == [(1, ["closed"], ["open"])]
  expect copied.tags(2) == ["closed"]
}

test "another collection's renames can refuse a report, until its stamps are blanked" {
  var issues = two_open_issues(), other = Collection<Int>.new()
  var report = move(edit issues, [1], "closed")
  other.tag(1, ["done"])
  other.rename_tag("done", "closed")
  expect other.undo(report) fails OutOfDate { tag: "closed" }
  report[1].stamp = Stamp.blank()
  expect rows(other.undo(report)) == [(1, ["closed"], ["open"])]
}

test "a stamp counts real renames and removals, and not retaggings" {
  var issues = two_open_issues()
  issues.rename_tag("bug", "defect")
  issues.remove(2)
  issues.remove(9)
  report = move(edit issues, [1], "closed")
  expect "{report[1].stamp}" == "1/1" and "{Stamp.blank()}" == "blank"
  issues.set_tags(1, [])
  expect rows(issues.undo(report)) == [(1, [], ["open"])]
}

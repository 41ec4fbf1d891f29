// Edits of many items, with previews and undo.

import tagged { Change, Collection, Conflict, Edit, Refusal, Report, Selection }
import ./helpers { Row, expect_same, refusal_of, rows, status_conflict }

fn backlog() -> Collection<Int> {
  var issues = Collection<Int>.new()
  issues.imply("triage", "open")
  issues.imply("wontfix", "closed")
  issues.imply("regression", "bug")
  issues.exclude("status", ["open", "closed"])
  issues.exclude("priority", ["low", "high"])

  // They're out of order, so that a report has to sort them.
  issues.tag(4, ["open", "low", "docs"])
  issues.tag(2, ["regression", "open", "high"])
  issues.tag(5, [])
  issues.tag(3, ["wontfix", "bug"])
  issues.tag(1, ["triage", "bug"])
  issues
}

fn having(tag: Text) -> Selection<Int> { :matching(:tag(tag)) }

fn everything() -> Selection<Int> { :matching(:all_of([])) }

fn status_refusal(keys: [Int]) -> Refusal<Int> { Refusal { conflicts: keys.map(status_conflict) } }

test "an attached tag becomes direct, even where it was implied" {
  var issues = backlog()
  report = issues.edit_items(having("open"), Edit { attach: ["open", "docs", "open"] })
  expect rows(report) == [(1, [], ["docs", "open"]), (2, [], ["docs"])]
  expect issues.direct_tags(1) == ["bug", "docs", "open", "triage"]
  expect issues.search(:tag("docs")).keys == [1, 2, 4]
}

test "a repeated key counts once, and a key with no item is passed over" {
  var issues = backlog()
  report = issues.edit_items(:keys([5, 9, 3, 5]), Edit { attach: ["docs"] })
  expect rows(report) == [(3, [], ["docs"]), (5, [], ["docs"])]
  expect not issues.has(9)
}

test "the query picks its items before anything changes" {
  var issues = backlog()
  report = issues.edit_items(:matching(:none_of([:tag("bug")])), Edit { attach: ["regression"] })
  expect rows(report) == [(4, [], ["regression"]), (5, [], ["regression"])]
}

test "a refusal lists every item in the way, and nothing changes" {
  var issues = backlog()
  expect refusal_of(() => issues.edit_items(everything(), Edit { attach: ["closed"] }))
    == status_refusal([1, 2, 4])
  expect issues.tags(5) == []
  expect_same(issues, backlog())
}

test "an item with several clashes is listed once, whatever the order of the tags" {
  var issues = backlog()
  one = refusal_of(() => issues.edit_items(:keys([2, 2]), Edit { attach: ["closed", "low"] }))
  other = refusal_of(() => issues.edit_items(:keys([2]), Edit { attach: ["low", "closed", "low"] }))
  expect one?.conflicts.size == 1 and one == other
}

test "an edit of no items, or with no tags, is accepted with an empty report" {
  var issues = backlog()
  nothing = each(having("nosuchtag"), :keys([]), :keys([9]))
  expect rows(issues.edit_items(nothing, Edit { attach: ["open", "closed"] })) == []
  expect rows(issues.edit_items(everything(), Edit {})) == []
  expect_same(issues, backlog())
}

test "a preview gives the edit's refusal" {
  issues = backlog()
  expect refusal_of(() => issues.preview(everything(), Edit { attach: ["closed"] }))
    == status_refusal([1, 2, 4])
}

test "a refusal's message names each item" {
  expect "{status_refusal([1, 2])}"
    == "item 1 can't be both closed and open, which exclude each other in status; "
      + "item 2 can't be both closed and open, which exclude each other in status"
}

fn closing() -> Edit { Edit { move_to: ["closed"] } }

fn closed_bugs() -> List<Row> {
  [(1, ["triage"], ["closed"]), (2, ["open"], ["closed"]), (3, [], ["closed"])]
}

test "a move detaches what stands in its way" {
  var issues = backlog()
  expect rows(issues.edit_items(having("bug"), closing())) == closed_bugs()
  expect issues.search(:tag("open")).keys == [4]
  bugs = issues.search(:tag("bug"))
  expect bugs.count("closed") == 3 and bugs.count("open") == 0
  expect rows(issues.edit_items(having("bug"), closing())) == []
}

test "a preview gives the edit's report" {
  issues = backlog()
  expect rows(issues.preview(having("bug"), closing())) == closed_bugs()
  expect_same(issues, backlog())
}

test "a move clears the way for what its tags imply, in each family" {
  var issues = backlog()
  report = issues.edit_items(:keys([4, 2, 9, 4]), Edit { move_to: ["wontfix", "low"] })
  expect rows(report) == [(2, ["high", "open"], ["low", "wontfix"]), (4, ["open"], ["wontfix"])]
  expect not issues.has(9)
}

test "a move whose own tags clash is refused, unless it has no items" {
  var issues = backlog()
  both = Edit { move_to: ["triage", "closed"] }
  expect refusal_of(() => issues.edit_items(:keys([5]), both)) == status_refusal([5])
  expect rows(issues.edit_items(having("nosuchtag"), both)) == []
  expect_same(issues, backlog())
}

test "an attached tag pushes nothing aside, even beside a move" {
  var issues = backlog()
  request = Edit { move_to: ["closed"], attach: ["low"] }
  expect refusal_of(() => issues.edit_items(:keys([2, 4]), request))?.conflicts
    == [Conflict { item: 2, family: "priority", first: "high", second: "low" }]
  expect_same(issues, backlog())
}

test "a drop detaches each tag that leads to it" {
  var issues = backlog()
  report = issues.edit_items(having("open"), Edit { drop: ["open"] })
  expect rows(report) == [(1, ["triage"], []), (2, ["open"], []), (4, ["open"], [])]
  expect issues.search(:tag("open")).keys == []
}

test "a drop follows chains and cycles, but not backward" {
  var issues = backlog()
  issues.imply("bug", "work")
  issues.imply("work", "bug")
  expect rows(issues.preview(:keys([1, 2]), Edit { drop: ["work"] }))
    == [(1, ["bug"], []), (2, ["regression"], [])]
  expect rows(issues.preview(:keys([2, 4]), Edit { drop: ["triage"] })) == []
}

test "an attached tag may bring back a dropped one" {
  var issues = backlog()
  report = issues.edit_items(having("bug"), Edit { drop: ["bug"], attach: ["regression"] })
  expect rows(report) == [(1, ["bug"], ["regression"]), (3, ["bug"], ["regression"])]
  expect issues.search(:tag("bug")).keys == [1, 2, 3]
}

test "only an item's final tags are judged" {
  var issues = backlog()
  report = issues.edit_items(:keys([1]), Edit { drop: ["open", "bug"], attach: ["closed"] })
  expect rows(report) == [(1, ["bug", "triage"], ["closed"])]

  // The move detaches open, but it's attached again.
  reopening = Edit { move_to: ["closed"], attach: ["open"] }
  expect refusal_of(() => issues.edit_items(:keys([4]), reopening)) == status_refusal([4])
}

test "an undo gives the collection back, and undoing that is a redo" {
  var issues = backlog()
  report = issues.edit_items(having("bug"), closing())
  undone = issues.undo(report)
  expect rows(undone)
    == [(1, ["closed"], ["triage"]), (2, ["closed"], ["open"]), (3, ["closed"], [])]
  expect_same(issues, backlog())
  expect issues.has_tag(3, "closed")
  expect rows(issues.undo(undone)) == closed_bugs()
}

test "a late undo keeps other tags, passes over removed items, and may be refused" {
  var issues = backlog()
  report = issues.edit_items(having("bug"), closing())
  issues.tag(1, ["docs"])
  issues.tag(2, ["wontfix"])
  issues.remove(3)
  expect refusal_of(() => issues.undo(report)) == status_refusal([2])
  expect issues.has_tag(1, "closed")

  issues.untag(2, "wontfix")
  expect rows(issues.undo(report)) == [(1, ["closed"], ["triage"]), (2, ["closed"], ["open"])]
  expect issues.direct_tags(1) == ["bug", "docs", "triage"] and not issues.has(3)
}

test "an undo reports only what really changed" {
  var issues = backlog()
  report = issues.edit_items(having("bug"), closing())
  issues.untag(1, "closed")
  issues.set_tags(2, ["open"])
  expect rows(issues.undo(report)) == [(1, [], ["triage"]), (3, ["closed"], [])]
  expect rows(issues.undo(report)) == []
}

test "an undo is judged by the current rules" {
  var issues = backlog()
  report = issues.edit_items(having("open"), Edit { drop: ["open"] })
  issues.imply("bug", "closed")
  expect refusal_of(() => issues.undo(report)) == status_refusal([1, 2])
  expect issues.direct_tags(4) == ["docs", "low"]
}

test "a report that a user built may be out of order, and have repeats" {
  var issues = backlog(), report = Report<Int>()
  report[5] = Change { lost: ["low", "docs", "low"], gained: [] }
  report[3] = Change { lost: ["bug"], gained: ["wontfix", "bug", "wontfix"] }
  expect rows(issues.undo(report)) == [(3, ["wontfix"], []), (5, [], ["docs", "low"])]
}

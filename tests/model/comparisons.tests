// Makes the same call on a real collection and on the model, and compares what comes of it.

import tagged { Collection, Conflict, Edit, OutOfDate, Query, Refusal, Report, Selection }
import ../helpers { rows }
import ./model { Action, Choice, Family, Filter, Given, Model, Step, Tag, names }

// What the two hold.

pub fn expect_same_state(real: Collection<Int>, model: Model) {
  expect real.size() == model.keys.size
  for key in 0..4 {
    expect real.has(key) == model.keys.has(key)
    if not real.has(key) { continue }
    expect real.tags(key) == names(model.tags(key))
    expect real.direct_tags(key) == names(Tag.all.filter(tag => model.attached.has((key, tag))))
  }

  implications = model.implications.map(pair => ("{pair.0.name}", "{pair.1.name}"))
  members = model.members.map(pair => ("{pair.0.name}", "{pair.1.name}"))
  expect real.implications() == implications.sorted() and real.family_members() == members.sorted()
}

pub fn expect_same_search(real: Collection<Int>, model: Model, filter: Filter) {
  found = real.search(filter.query())
  keys = model.keys.keys().filter(key => filter.accepts(model.tags(key))).sorted()
  expect found.keys == keys
  for tag in Tag.all {
    kept = keys.filter(key => model.tags(key).has(tag))
    expect found.count(tag.name) == kept.size and found.counts.has(tag.name) == (kept.size > 0)
    expect real.search(filter.query().narrowed(tag.name)).keys == kept
  }

  var ranked = List<(Text, Int)>()
  for count in reverse 1..keys.size + 1 {
    for tag in Tag.all {
      if keys.count(key => model.tags(key).has(tag)) == count { ranked.push((tag.name, count)) }
    }
  }

  expect found.ranked_counts() == ranked
}

fn Filter.query(self) -> Query {
  match self {
    :has(tag) => :tag(tag.name)
    :both(left, right) => :all_of([left.query(), right.query()])
    :either(left, right) => :any_of([left.query(), right.query()])
    :lacks(inner) => :none_of([inner.query()])
    :anything => :all_of([])
  }
}

fn expect_real_clash(proposed: Model, conflict: Conflict<Int>) {
  family = Family.from_name(conflict.family) else panic("no such family")
  clashing = names(proposed.tags_in(conflict.item, family))
  expect clashing.has(conflict.first) and clashing.has(conflict.second)
  expect conflict.first < conflict.second
}

// Taggings, rules and renames.

pub fn take_step(edit real: Collection<Int>, edit model: Model, step: Step) {
  proposed = model.after(step)
  answer = apply(edit real, step) catch refusal {
    expect_real_clash(proposed, refusal)
    if step is :imply(_, _) | :rename_tag(_, _) {
      expect proposed.keys_with_clashes().min() == refusal.item
    }

    return
  }

  expect proposed.keys_with_clashes() == []
  if step is :rename_tag(from, _) {
    expect answer == model.is_in_use(from)
  } else if answer is some(was_removed) {
    expect was_removed == (proposed != model)
  }

  model = proposed
}

// Takes a step in the real collection. For a removal or a rename, returns the call's answer.
pub fn apply(edit real: Collection<Int>, step: Step) -> Bool? {
  match step {
    :tag(key, tags) => real.tag(key, names(tags))
    :set_tags(key, tags) => real.set_tags(key, names(tags))
    :imply(tag, implied) => real.imply(tag.name, implied.name)
    :exclude(family, tags) => real.exclude(family.name, names(tags))
    :untag(key, tag) => return real.untag(key, tag.name)
    :remove(key) => return real.remove(key)
    :remove_implication(tag, implied) => return real.remove_implication(tag.name, implied.name)
    :remove_from_family(family, tag) => return real.remove_from_family(family.name, tag.name)
    :rename_tag(from, to) => return real.rename_tag(from.name, to.name)
  }

  none
}

// Edits and undos.

pub fn take_action(
  edit real: Collection<Int>,
  edit model: Model,
  edit reports: List<Given>,
  action: Action,
) {
  match action {
    :step(step) => {
      before = copy model
      take_step(edit real, edit model, step)
      if model == before { return }
      for edit given in reports {
        if step is :rename_tag(from, to) { given.renamed.extend([from, to]) }
        if step is :remove(key) { given.removed.add(key) }
      }
    }
    :edit_items(request) => {
      selection = request.choice.selection()
      (drop, move_to, attach) = (names(request.drop), names(request.move_to), names(request.attach))
      reordered = Edit {
        drop: drop.reversed(),
        move_to: move_to.reversed(),
        attach: attach.reversed() + attach,
      }

      previewed = outcome_of(() => real.preview(selection, reordered))
      outcome = outcome_of(() => real.edit_items(selection, Edit { drop, move_to, attach }))
      expect outcome == previewed
      if outcome is :accepted(report) {
        var restored = copy real
        restored.undo(report)
        expect_same_state(restored, model)
      } else if request.attach.is_empty() {
        arriving = model.reached(request.move_to)
        expect arriving.any(one => arriving.any(other => model.excludes(one, other)))
      }

      settle(outcome, model.after_edit(request), edit model, edit reports)
    }
    :undo(pick) => {
      if reports.is_empty() { return }
      given = reports[reports.size - 1 - pick % reports.size]
      undo(edit real, edit model, edit reports, given)
    }
  }
}

pub fn undo(
  edit real: Collection<Int>,
  edit model: Model,
  edit reports: List<Given>,
  given: Given,
) {
  outcome = outcome_of(() => real.undo(given.report))
  if given.spoiled_tags().min() is some(least) {
    expect outcome == :out_of_date(least)
  } else {
    settle(outcome, model.after_undo(given), edit model, edit reports)
  }
}

// Checks an edit's or an undo's outcome, and keeps the report and the new state if it was accepted.
fn settle(outcome: Outcome, proposed: Model, edit model: Model, edit reports: List<Given>) {
  match outcome {
    :accepted(report) => {
      expect proposed.keys_with_clashes() == [] and rows(report) == proposed.rows_since(model)
      if not report.is_empty() { reports.push(Given { report }) }
      model = proposed
    }
    :refused(refusal) => {
      expect not refusal.conflicts.is_empty()
      expect refusal.conflicts.map(each => each.item) == proposed.keys_with_clashes().sorted()
      for conflict in refusal.conflicts { expect_real_clash(proposed, conflict) }
    }
    :out_of_date(tag) => panic("no rename of {tag} stands in the way")
  }
}

type Outcome = accepted(Report<Int>) | refused(Refusal<Int>) | out_of_date(Text)

fn outcome_of(call: fn() -> Report<Int> fails Refusal<Int> | OutOfDate) -> Outcome {
  report = call() catch failure {
    return match failure {
      Refusal(refusal) => :refused(refusal)
      OutOfDate(stale) => :out_of_date(stale.tag)
    }
  }

  :accepted(report)
}

fn Choice.selection(self) -> Selection<Int> {
  match self {
    :matching(filter) => :matching(filter.query())
    :keys(keys) => :keys(keys.map(key => Int(key)))
  }
}

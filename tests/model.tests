// Compares the package with a slow model that's written from SPEC.md and the rules for edits and
// renames. It stores only what it was told, tries each change on a copy, and calls nothing of the
// package's.

import random
import tagged { Collection, Conflict, Edit, OutOfDate, Query, Refusal, Report, Selection }
import ./helpers { Row, rows }
import ./saving { reloaded }

// There are few of each, so that steps often meet.
type Key = Int where 0 <= it < 4
type Tag = a | b | c | d | e | f
type Family = x | y

type Step =
  | tag(Key, List<Tag>)
  | set_tags(Key, List<Tag>)
  | untag(Key, Tag)
  | remove(Key)
  | imply(Tag, Tag)
  | remove_implication(Tag, Tag)
  | exclude(Family, List<Tag>)
  | remove_from_family(Family, Tag)
  | rename_tag(Tag, Tag)

type Filter = has(Tag) | both(Filter, Filter) | either(Filter, Filter) | lacks(Filter) | anything

type Model {
  keys: Set<Int> = Set(),
  attached: Set<(Int, Tag)> = Set(),
  implications: Set<(Tag, Tag)> = Set(),
  members: Set<(Family, Tag)> = Set(),
}

fn Model.tags(self, key: Int) -> List<Tag> {
  @reached(Tag.all.filter(tag => @attached.has((key, tag))))
}

fn Model.reached(self, direct: [Tag]) -> List<Tag> {
  var tags = Tag.all.filter(tag => direct.has(tag))
  for _ in Tag.all {
    tags = Tag.all.filter(tag => tags.has(tag) or tags.any(by => @implications.has((by, tag))))
  }

  tags
}

fn Model.tags_in(self, key: Int, family: Family) -> List<Tag> {
  @tags(key).filter(tag => @members.has((family, tag)))
}

fn Model.keys_with_clashes(self) -> List<Int> {
  @keys.keys().filter(key => Family.all.any(family => @tags_in(key, family).size > 1))
}

fn Model.after(take self, step: Step) -> Model {
  match step {
    :tag(key, tags) | :set_tags(key, tags) => {
      if step is :set_tags(_, _) { @attached.retain(pair => pair.0 != key) }
      @keys.add(key)
      for tag in tags { @attached.add((key, tag)) }
    }
    :untag(key, tag) => @attached.swap_remove((key, tag))
    :remove(key) => {
      @keys.swap_remove(key)
      @attached.retain(pair => pair.0 != key)
    }
    :imply(tag, implied) => @implications.add((tag, implied))
    :remove_implication(tag, implied) => @implications.swap_remove((tag, implied))
    :exclude(family, tags) => for tag in tags { @members.add((family, tag)) }
    :remove_from_family(family, tag) => @members.swap_remove((family, tag))
    :rename_tag(from, to) => {
      if from == to { return self }
      name_of = Map.of(Tag.all, tag => (tag, if tag == from { to } else { tag }))
      @implications.retain(pair => pair != (from, to) and pair != (to, from))
      @implications = Set.of(@implications.map(pair => (name_of[pair.0], name_of[pair.1])))
      @attached = Set.of(@attached.map(pair => (pair.0, name_of[pair.1])))
      @members = Set.of(@members.map(pair => (pair.0, name_of[pair.1])))
    }
  }

  self
}

fn Model.is_in_use(self, tag: Tag) -> Bool {
  @attached.any(pair => pair.1 == tag)
    or @implications.any(pair => pair.0 == tag or pair.1 == tag)
    or @members.any(pair => pair.1 == tag)
}

fn Filter.accepts(self, tags: [Tag]) -> Bool {
  match self {
    :has(tag) => tags.has(tag)
    :both(left, right) => left.accepts(tags) and right.accepts(tags)
    :either(left, right) => left.accepts(tags) or right.accepts(tags)
    :lacks(inner) => not inner.accepts(tags)
    :anything => true
  }
}

fn Filter.query(self) -> Query {
  match self {
    :has(tag) => :tag(tag.name)
    :both(left, right) => :all_of([left.query(), right.query()])
    :either(left, right) => :any_of([left.query(), right.query()])
    :lacks(inner) => :none_of([inner.query()])
    :anything => :all_of([])
  }
}

fn names(tags: [Tag]) -> List<Text> { tags.map(tag => "{tag.name}") }

// Takes a step in the real collection. For a removal or a rename, returns the call's answer.
fn apply(edit real: Collection<Int>, step: Step) -> Bool? {
  match step {
    :tag(key, tags) => real.tag(key, names(tags))
    :set_tags(key, tags) => real.set_tags(key, names(tags))
    :imply(tag, implied) => real.imply(tag.name, implied.name)
    :exclude(family, tags) => real.exclude(family.name, names(tags))
    :untag(key, tag) => return real.untag(key, tag.name)
    :remove(key) => return real.remove(key)
    :remove_implication(tag, implied) => return real.remove_implication(tag.name, implied.name)
    :remove_from_family(family, tag) => return real.remove_from_family(family.name, tag.name)
    :rename_tag(from, to) => return real.rename_tag(from.name, to.name)
  }

  none
}

fn expect_real_clash(proposed: Model, conflict: Conflict<Int>) {
  family = Family.from_name(conflict.family) else panic("no such family")
  clashing = names(proposed.tags_in(conflict.item, family))
  expect clashing.has(conflict.first) and clashing.has(conflict.second)
  expect conflict.first < conflict.second
}

fn take_step(edit real: Collection<Int>, edit model: Model, step: Step) {
  proposed = model.after(step)
  answer = apply(edit real, step) catch refusal {
    expect_real_clash(proposed, refusal)
    if step is :imply(_, _) | :rename_tag(_, _) {
      expect proposed.keys_with_clashes().min() == refusal.item
    }

    return
  }

  expect proposed.keys_with_clashes() == []
  if step is :rename_tag(from, _) {
    expect answer == model.is_in_use(from)
  } else if answer is some(was_removed) {
    expect was_removed == (proposed != model)
  }

  model = proposed
}

fn expect_same_state(real: Collection<Int>, model: Model) {
  expect real.size() == model.keys.size
  for key in 0..4 {
    expect real.has(key) == model.keys.has(key)
    if not real.has(key) { continue }
    expect real.tags(key) == names(model.tags(key))
    expect real.direct_tags(key) == names(Tag.all.filter(tag => model.attached.has((key, tag))))
  }

  implications = model.implications.map(pair => ("{pair.0.name}", "{pair.1.name}"))
  members = model.members.map(pair => ("{pair.0.name}", "{pair.1.name}"))
  expect real.implications() == implications.sorted() and real.family_members() == members.sorted()
}

fn expect_same_search(real: Collection<Int>, model: Model, filter: Filter) {
  found = real.search(filter.query())
  keys = model.keys.keys().filter(key => filter.accepts(model.tags(key))).sorted()
  expect found.keys == keys
  for tag in Tag.all {
    kept = keys.filter(key => model.tags(key).has(tag))
    expect found.count(tag.name) == kept.size and found.counts.has(tag.name) == (kept.size > 0)
    expect real.search(filter.query().narrowed(tag.name)).keys == kept
  }

  var ranked = List<(Text, Int)>()
  for count in reverse 1..keys.size + 1 {
    for tag in Tag.all {
      if keys.count(key => model.tags(key).has(tag)) == count { ranked.push((tag.name, count)) }
    }
  }

  expect found.ranked_counts() == ranked
}

test "it agrees with the model" (steps: List<Step>, filter: Filter) {
  var real = Collection<Int>.new(), model = Model {}
  for step in steps {
    take_step(edit real, edit model, step)
    expect_same_state(real, model)
  }

  expect_same_search(real, model, filter)
}

// Generated lists are short, so these runs reach the states that only a long history does.
test "it agrees with the model over long runs" {
  var rng = random.new(each(0..10)), real = Collection<Int>.new(), model = Model {}
  for _ in 0..300 {
    take_step(edit real, edit model, random_step(edit rng))
    expect_same_state(real, model)
    expect_same_search(real, model, random_filter(edit rng, 3))
  }
}

test "it agrees with the model when it's saved and reloaded after each step" {
  var rng = random.new(each(10..15)), real = Collection<Int>.new(), model = Model {}
  for _ in 0..300 {
    take_step(edit real, edit model, random_step(edit rng))
    real = reloaded(real, edit rng)
    expect_same_state(real, model)
    expect_same_search(real, model, random_filter(edit rng, 2))
  }
}

// A history's own renames soon leave few tags to merge, so these are made on copies.
test "every rename agrees with the model, all through a long run" {
  var rng = random.new(each(30..40)), real = Collection<Int>.new(), model = Model {}
  for _ in 0..100 {
    take_step(edit real, edit model, random_step(edit rng))
    for from in Tag.all {
      for to in Tag.all {
        var renamed = copy real, expected = copy model
        take_step(edit renamed, edit expected, :rename_tag(from, to))
        expect_same_state(renamed, expected)
        expect_same_search(renamed, expected, :either(:has(from), :has(to)))
        if not model.is_in_use(to) {
          renamed.rename_tag(to.name, from.name)
          expect_same_state(renamed, model)
        }
      }
    }
  }
}

// Where an item would have several clashes, a quicker way to add its tags mustn't change which one
// is named. So each step is also tried on a copy whose items were all tagged again after the rules.
test "a refusal is the same whether the items or the implications came first" {
  var rng = random.new(each(60..260)), real = Collection<Int>.new()
  direct = List.filled_by(2, _ => names([random_tag(edit rng), random_tag(edit rng)]))
  for key, tags in direct { real.tag(key, tags) }
  for _ in 0..5 {
    real.imply(random_tag(edit rng).name, random_tag(edit rng).name)
  }

  for family in Family.all {
    _ = real.exclude(family.name, names(random_tags(edit rng))) catch _ {}
  }

  var retagged = copy real
  for key, tags in direct { retagged.set_tags(key, tags) }
  for one in Tag.all {
    for other in Tag.all {
      steps: List<Step> = [
        :imply(one, other),
        :rename_tag(one, other),
        :exclude(:x, [one, other, :a]),
      ]
      for step in steps {
        expect conflict_of(real, step) == conflict_of(retagged, step)
      }
    }
  }
}

fn conflict_of(take real: Collection<Int>, step: Step) -> Conflict<Int>? {
  _ = apply(edit real, step) catch conflict { return conflict }
  none
}

fn random_tag(edit rng: random.Rng) -> Tag { Tag.all[rng.below(Tag.all.size)] }

// Rules are withdrawn more often than they're added, or soon every tag would imply every other.
fn random_step(edit rng: random.Rng) -> Step {
  key = rng.below(4)
  family = Family.all[rng.below(Family.all.size)]
  tag = random_tag(edit rng)
  other = random_tag(edit rng)
  match rng.below(17) {
    0 | 1 => :tag(key, [tag])
    2 | 3 => :set_tags(key, [tag, other])
    4 | 5 => :untag(key, tag)
    6 => :remove(key)
    7 | 8 => :imply(tag, other)
    9 => :exclude(family, [tag, other])
    10 | 11 => :remove_from_family(family, tag)
    12 => :rename_tag(tag, other)
    else => :remove_implication(tag, other)
  }
}

fn random_filter(edit rng: random.Rng, depth: Int) -> Filter {
  if depth == 0 { return :has(random_tag(edit rng)) }
  left = random_filter(edit rng, depth - 1)
  right = random_filter(edit rng, rng.below(depth))
  match rng.below(4) {
    0 => :both(left, right)
    1 => :either(left, right)
    2 => :lacks(right)
    else => right
  }
}

type Choice = matching(Filter) | keys(List<Key>)
type Request { choice: Choice, drop: List<Tag>, move_to: List<Tag>, attach: List<Tag> }

// An undo's number picks one of the earlier reports.
type Action = step(Step) | edit_items(Request) | undo(u8)

fn Model.excludes(self, one: Tag, other: Tag) -> Bool {
  one != other
    and Family.all.any(family => @members.has((family, one)) and @members.has((family, other)))
}

fn Model.after_edit(self, request: Request) -> Model {
  var next = self
  for key in @keys {
    is_chosen = match request.choice {
      :matching(filter) => filter.accepts(@tags(key))
      :keys(keys) => keys.any(listed => listed == key)
    }

    if not is_chosen { continue }
    for tag in Tag.all {
      for led_to in @reached([tag]) {
        is_in_the_way = @reached(request.move_to).any(other => @excludes(led_to, other))
        if request.drop.has(led_to) or is_in_the_way { next.attached.swap_remove((key, tag)) }
      }
    }

    for tag in request.move_to + request.attach { next.attached.add((key, tag)) }
  }

  next
}

fn Model.after_undo(take self, given: Given) -> Model {
  for key, change in given.report {
    if given.removed.has(key) { continue }
    for tag in Tag.all {
      if change.gained.has(tag.name) { @attached.swap_remove((key, tag)) }
      if change.lost.has(tag.name) { @attached.add((key, tag)) }
    }
  }

  self
}

fn Model.rows_since(self, before: Model) -> List<Row> {
  lost = before.attached.difference(@attached)
  gained = @attached.difference(before.attached)
  @keys.keys()
    .sorted()
    .map(key => (key, names_at(lost, key), names_at(gained, key)))
    .filter(row => row.1.size + row.2.size > 0)
}

fn names_at(pairs: Set<(Int, Tag)>, key: Int) -> List<Text> {
  names(Tag.all.filter(tag => pairs.has((key, tag))))
}

fn Choice.selection(self) -> Selection<Int> {
  match self {
    :matching(filter) => :matching(filter.query())
    :keys(keys) => :keys(keys.map(key => Int(key)))
  }
}

// A report that the collection gave, with the names that renames have had since, and the keys of
// the items that have been removed since.
type Given { report: Report<Int>, renamed: Set<Tag> = Set(), removed: Set<Int> = Set() }

fn Given.spoiled_tags(self) -> List<Text> {
  names(Tag.all.filter(tag => @renamed.has(tag))).filter(name => {
    @report.any((_, change) => change.lost.has(name) or change.gained.has(name))
  })
}

type Outcome = accepted(Report<Int>) | refused(Refusal<Int>) | out_of_date(Text)

fn outcome_of(call: fn() -> Report<Int> fails Refusal<Int> | OutOfDate) -> Outcome {
  report = call() catch failure {
    return match failure {
      Refusal(refusal) => :refused(refusal)
      OutOfDate(stale) => :out_of_date(stale.tag)
    }
  }

  :accepted(report)
}

// Checks an edit's or an undo's outcome, and keeps the report and the new state if it was accepted.
fn settle(outcome: Outcome, proposed: Model, edit model: Model, edit reports: List<Given>) {
  match outcome {
    :accepted(report) => {
      expect proposed.keys_with_clashes() == [] and rows(report) == proposed.rows_since(model)
      if not report.is_empty() { reports.push(Given { report }) }
      model = proposed
    }
    :refused(refusal) => {
      expect not refusal.conflicts.is_empty()
      expect refusal.conflicts.map(each => each.item) == proposed.keys_with_clashes().sorted()
      for conflict in refusal.conflicts { expect_real_clash(proposed, conflict) }
    }
    :out_of_date(tag) => panic("no rename of {tag} stands in the way")
  }
}

fn undo(edit real: Collection<Int>, edit model: Model, edit reports: List<Given>, given: Given) {
  outcome = outcome_of(() => real.undo(given.report))
  if given.spoiled_tags().min() is some(least) {
    expect outcome == :out_of_date(least)
  } else {
    settle(outcome, model.after_undo(given), edit model, edit reports)
  }
}

fn take_action(
  edit real: Collection<Int>,
  edit model: Model,
  edit reports: List<Given>,
  action: Action,
) {
  match action {
    :step(step) => {
      before = copy model
      take_step(edit real, edit model, step)
      if model == before { return }
      for edit given in reports {
        if step is :rename_tag(from, to) { given.renamed.extend([from, to]) }
        if step is :remove(key) { given.removed.add(key) }
      }
    }
    :edit_items(request) => {
      selection = request.choice.selection()
      (drop, move_to, attach) = (names(request.drop), names(request.move_to), names(request.attach))
      reordered = Edit {
        drop: drop.reversed(),
        move_to: move_to.reversed(),
        attach: attach.reversed() + attach,
      }

      previewed = outcome_of(() => real.preview(selection, reordered))
      outcome = outcome_of(() => real.edit_items(selection, Edit { drop, move_to, attach }))
      expect outcome == previewed
      if outcome is :accepted(report) {
        var restored = copy real
        restored.undo(report)
        expect_same_state(restored, model)
      } else if request.attach.is_empty() {
        arriving = model.reached(request.move_to)
        expect arriving.any(one => arriving.any(other => model.excludes(one, other)))
      }

      settle(outcome, model.after_edit(request), edit model, edit reports)
    }
    :undo(pick) => {
      if reports.is_empty() { return }
      given = reports[reports.size - 1 - pick % reports.size]
      undo(edit real, edit model, edit reports, given)
    }
  }
}

test "edits and undos agree with the model" (actions: List<Action>, filter: Filter) {
  var real = Collection<Int>.new(), model = Model {}, reports = List<Given>()
  for action in actions {
    take_action(edit real, edit model, edit reports, action)
    expect_same_state(real, model)
  }

  expect_same_search(real, model, filter)
}

test "edits and undos agree with the model over long runs" {
  var rng = random.new(each(20..30)), real = Collection<Int>.new(), model = Model {}
  var reports = List<Given>()
  for _ in 0..400 {
    take_action(edit real, edit model, edit reports, random_action(edit rng))
    expect_same_state(real, model)
    expect_same_search(real, model, random_filter(edit rng, 1))
  }
}

// A history undoes few of its reports, so each is also undone on a copy after every action.
test "undoing any earlier report agrees with the model, all through a long run" {
  var rng = random.new(each(40..50)), real = Collection<Int>.new(), model = Model {}
  var reports = List<Given>()
  for _ in 0..200 {
    take_action(edit real, edit model, edit reports, random_action(edit rng))
    for given in reports {
      var undone = copy real, expected = copy model, ignored = List<Given>()
      undo(edit undone, edit expected, edit ignored, given)
      expect_same_state(undone, expected)
    }
  }
}

test "a reloaded collection undoes each earlier report as it stands" {
  var rng = random.new(each(50..55)), real = Collection<Int>.new(), model = Model {}
  var reports = List<Given>()
  for _ in 0..200 {
    take_action(edit real, edit model, edit reports, random_action(edit rng))
    loaded = reloaded(real, edit rng)
    for given in reports {
      var undone = copy loaded, expected = copy model, ignored = List<Given>()
      removed = given.removed.difference(model.keys)
      undo(edit undone, edit expected, edit ignored, Given { report: given.report, removed })
      expect_same_state(undone, expected)
    }
  }
}

fn random_tags(edit rng: random.Rng) -> List<Tag> {
  List.filled_by(rng.below(3), _ => random_tag(edit rng))
}

fn random_action(edit rng: random.Rng) -> Action {
  choice: Choice = if rng.below(2) == 0 {
    :matching(random_filter(edit rng, 2))
  } else {
    :keys(List<Key>.filled_by(rng.below(6), _ => rng.below(4)))
  }

  request = Request {
    choice,
    drop: random_tags(edit rng),
    move_to: random_tags(edit rng),
    attach: random_tags(edit rng),
  }

  match rng.below(6) {
    0 | 1 => :edit_items(request)
    2 => :undo(u8(rng.below(8)))
    else => :step(random_step(edit rng))
  }
}

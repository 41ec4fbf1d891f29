// Compares the package with a slow model that's written from SPEC.md. The model stores only what it
// was told, tries each change on a copy, and calls nothing of the package's.

import random
import tagged { Collection, Conflict, Query }
import ./saving { reloaded }

// There are few of each, so that steps often meet.
type Key = Int where 0 <= it < 4
type Tag = a | b | c | d | e | f
type Family = x | y

type Step =
  | tag(Key, List<Tag>)
  | set_tags(Key, List<Tag>)
  | untag(Key, Tag)
  | remove(Key)
  | imply(Tag, Tag)
  | remove_implication(Tag, Tag)
  | exclude(Family, List<Tag>)
  | remove_from_family(Family, Tag)

type Filter = has(Tag) | both(Filter, Filter) | either(Filter, Filter) | lacks(Filter) | anything

type Model {
  keys: Set<Int> = Set(),
  attached: Set<(Int, Tag)> = Set(),
  implications: Set<(Tag, Tag)> = Set(),
  members: Set<(Family, Tag)> = Set(),
}

fn Model.tags(self, key: Int) -> List<Tag> {
  var tags = Tag.all.filter(tag => @attached.has((key, tag)))
  for _ in Tag.all {
    tags = Tag.all.filter(tag => tags.has(tag) or tags.any(by => @implications.has((by, tag))))
  }

  tags
}

fn Model.tags_in(self, key: Int, family: Family) -> List<Tag> {
  @tags(key).filter(tag => @members.has((family, tag)))
}

fn Model.keys_with_clashes(self) -> List<Int> {
  @keys.keys().filter(key => Family.all.any(family => @tags_in(key, family).size > 1))
}

fn Model.after(take self, step: Step) -> Model {
  match step {
    :tag(key, tags) | :set_tags(key, tags) => {
      if step is :set_tags(_, _) { @attached.retain(pair => pair.0 != key) }
      @keys.add(key)
      for tag in tags { @attached.add((key, tag)) }
    }
    :untag(key, tag) => @attached.swap_remove((key, tag))
    :remove(key) => {
      @keys.swap_remove(key)
      @attached.retain(pair => pair.0 != key)
    }
    :imply(tag, implied) => @implications.add((tag, implied))
    :remove_implication(tag, implied) => @implications.swap_remove((tag, implied))
    :exclude(family, tags) => for tag in tags { @members.add((family, tag)) }
    :remove_from_family(family, tag) => @members.swap_remove((family, tag))
  }

  self
}

fn Filter.accepts(self, tags: [Tag]) -> Bool {
  match self {
    :has(tag) => tags.has(tag)
    :both(left, right) => left.accepts(tags) and right.accepts(tags)
    :either(left, right) => left.accepts(tags) or right.accepts(tags)
    :lacks(inner) => not inner.accepts(tags)
    :anything => true
  }
}

fn Filter.query(self) -> Query {
  match self {
    :has(tag) => :tag(tag.name)
    :both(left, right) => :all_of([left.query(), right.query()])
    :either(left, right) => :any_of([left.query(), right.query()])
    :lacks(inner) => :none_of([inner.query()])
    :anything => :all_of([])
  }
}

fn names(tags: [Tag]) -> List<Text> { tags.map(tag => "{tag.name}") }

// Takes a step in the real collection. For a removal, returns whether there was anything to remove.
fn apply(edit real: Collection<Int>, step: Step) -> Bool? {
  match step {
    :tag(key, tags) => real.tag(key, names(tags))
    :set_tags(key, tags) => real.set_tags(key, names(tags))
    :imply(tag, implied) => real.imply(tag.name, implied.name)
    :exclude(family, tags) => real.exclude(family.name, names(tags))
    :untag(key, tag) => return real.untag(key, tag.name)
    :remove(key) => return real.remove(key)
    :remove_implication(tag, implied) => return real.remove_implication(tag.name, implied.name)
    :remove_from_family(family, tag) => return real.remove_from_family(family.name, tag.name)
  }

  none
}

fn take_step(edit real: Collection<Int>, edit model: Model, step: Step) {
  proposed = model.after(step)
  answer = apply(edit real, step) catch refusal {
    family = Family.from_name(refusal.family) else panic("no such family")
    clashing = names(proposed.tags_in(refusal.item, family))
    expect clashing.has(refusal.first) and clashing.has(refusal.second)
    expect refusal.first < refusal.second
    if step is :imply(_, _) { expect proposed.keys_with_clashes().min() == refusal.item }
    return
  }

  expect proposed.keys_with_clashes() == []
  if answer is some(was_removed) { expect was_removed == (proposed != model) }
  model = proposed
}

fn expect_same_state(real: Collection<Int>, model: Model) {
  expect real.size() == model.keys.size
  for key in 0..4 {
    expect real.has(key) == model.keys.has(key)
    if not real.has(key) { continue }
    expect real.tags(key) == names(model.tags(key))
    expect real.direct_tags(key) == names(Tag.all.filter(tag => model.attached.has((key, tag))))
  }

  implications = model.implications.map(pair => ("{pair.0.name}", "{pair.1.name}"))
  members = model.members.map(pair => ("{pair.0.name}", "{pair.1.name}"))
  expect real.implications() == implications.sorted() and real.family_members() == members.sorted()
}

fn expect_same_search(real: Collection<Int>, model: Model, filter: Filter) {
  found = real.search(filter.query())
  keys = model.keys.keys().filter(key => filter.accepts(model.tags(key))).sorted()
  expect found.keys == keys
  for tag in Tag.all {
    kept = keys.filter(key => model.tags(key).has(tag))
    expect found.count(tag.name) == kept.size and found.counts.has(tag.name) == (kept.size > 0)
    expect real.search(filter.query().narrowed(tag.name)).keys == kept
  }

  var ranked = List<(Text, Int)>()
  for count in reverse 1..keys.size + 1 {
    for tag in Tag.all {
      if keys.count(key => model.tags(key).has(tag)) == count { ranked.push((tag.name, count)) }
    }
  }

  expect found.ranked_counts() == ranked
}

test "it agrees with the model" (steps: List<Step>, filter: Filter) {
  var real = Collection<Int>.new(), model = Model {}
  for step in steps {
    take_step(edit real, edit model, step)
    expect_same_state(real, model)
  }

  expect_same_search(real, model, filter)
}

// Generated lists are short, so these runs reach the states that only a long history does.
test "it agrees with the model over long runs" {
  var rng = random.new(each(0..10)), real = Collection<Int>.new(), model = Model {}
  for _ in 0..300 {
    take_step(edit real, edit model, random_step(edit rng))
    expect_same_state(real, model)
    expect_same_search(real, model, random_filter(edit rng, 3))
  }
}

test "it agrees with the model when it's saved and reloaded after each step" {
  var rng = random.new(each(10..15)), real = Collection<Int>.new(), model = Model {}
  for _ in 0..300 {
    take_step(edit real, edit model, random_step(edit rng))
    real = reloaded(real, edit rng)
    expect_same_state(real, model)
    expect_same_search(real, model, random_filter(edit rng, 2))
  }
}

fn random_tag(edit rng: random.Rng) -> Tag { Tag.all[rng.below(Tag.all.size)] }

// Rules are withdrawn more often than they're added, or soon every tag would imply every other.
fn random_step(edit rng: random.Rng) -> Step {
  key = rng.below(4)
  family = Family.all[rng.below(Family.all.size)]
  tag = random_tag(edit rng)
  other = random_tag(edit rng)
  match rng.below(16) {
    0 | 1 => :tag(key, [tag])
    2 | 3 => :set_tags(key, [tag, other])
    4 | 5 => :untag(key, tag)
    6 => :remove(key)
    7 | 8 => :imply(tag, other)
    9 => :exclude(family, [tag, other])
    10 | 11 => :remove_from_family(family, tag)
    else => :remove_implication(tag, other)
  }
}

fn random_filter(edit rng: random.Rng, depth: Int) -> Filter {
  if depth == 0 { return :has(random_tag(edit rng)) }
  left = random_filter(edit rng, depth - 1)
  right = random_filter(edit rng, rng.below(depth))
  match rng.below(4) {
    0 => :both(left, right)
    1 => :either(left, right)
    2 => :lacks(right)
    else => right
  }
}

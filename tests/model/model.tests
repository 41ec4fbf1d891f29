// A slow model that's written from SPEC.md and the rules for edits and renames. It stores only what
// it was told, tries each change on a copy, and calls nothing of the package's.

import tagged { Report }
import ../helpers { Row }

// There are few of each, so that steps often meet.
pub type Key = Int where 0 <= it < 4
pub type Tag = a | b | c | d | e | f
pub type Family = x | y

pub type Step =
  | tag(Key, List<Tag>)
  | set_tags(Key, List<Tag>)
  | untag(Key, Tag)
  | remove(Key)
  | imply(Tag, Tag)
  | remove_implication(Tag, Tag)
  | exclude(Family, List<Tag>)
  | remove_from_family(Family, Tag)
  | rename_tag(Tag, Tag)

pub type Filter =
  | has(Tag)
  | both(Filter, Filter)
  | either(Filter, Filter)
  | lacks(Filter)
  | anything

pub type Choice = matching(Filter) | keys(List<Key>)
pub data Request { choice: Choice, drop: List<Tag>, move_to: List<Tag>, attach: List<Tag> }

// An undo's number picks one of the earlier reports.
pub type Action = step(Step) | edit_items(Request) | undo(u8)

pub data Model {
  keys: Set<Int> = Set(),
  attached: Set<(Int, Tag)> = Set(),
  implications: Set<(Tag, Tag)> = Set(),
  members: Set<(Family, Tag)> = Set(),
}

// A report that the collection gave, with the names that renames have had since, and the keys of
// the items that have been removed since.
pub data Given { report: Report<Int>, renamed: Set<Tag> = Set(), removed: Set<Int> = Set() }

pub fn names(tags: [Tag]) -> List<Text> { tags.map(tag => "{tag.name}") }

// Tags and clashes.

pub fn Model.tags(self, key: Int) -> List<Tag> {
  @reached(Tag.all.filter(tag => @attached.has((key, tag))))
}

pub fn Model.reached(self, direct: [Tag]) -> List<Tag> {
  var tags = Tag.all.filter(tag => direct.has(tag))
  for _ in Tag.all {
    tags = Tag.all.filter(tag => tags.has(tag) or tags.any(by => @implications.has((by, tag))))
  }

  tags
}

pub fn Model.tags_in(self, key: Int, family: Family) -> List<Tag> {
  @tags(key).filter(tag => @members.has((family, tag)))
}

pub fn Model.keys_with_clashes(self) -> List<Int> {
  @keys.keys().filter(key => Family.all.any(family => @tags_in(key, family).size > 1))
}

pub fn Model.excludes(self, one: Tag, other: Tag) -> Bool {
  one != other
    and Family.all.any(family => @members.has((family, one)) and @members.has((family, other)))
}

pub fn Model.is_in_use(self, tag: Tag) -> Bool {
  @attached.any(pair => pair.1 == tag)
    or @implications.any(pair => pair.0 == tag or pair.1 == tag)
    or @members.any(pair => pair.1 == tag)
}

pub fn Filter.accepts(self, tags: [Tag]) -> Bool {
  match self {
    :has(tag) => tags.has(tag)
    :both(left, right) => left.accepts(tags) and right.accepts(tags)
    :either(left, right) => left.accepts(tags) or right.accepts(tags)
    :lacks(inner) => not inner.accepts(tags)
    :anything => true
  }
}

// Changes.

pub fn Model.after(take self, step: Step) -> Model {
  match step {
    :tag(key, tags) | :set_tags(key, tags) => {
      if step is :set_tags(_, _) { @attached.retain(pair => pair.0 != key) }
      @keys.add(key)
      for tag in tags { @attached.add((key, tag)) }
    }
    :untag(key, tag) => @attached.swap_remove((key, tag))
    :remove(key) => {
      @keys.swap_remove(key)
      @attached.retain(pair => pair.0 != key)
    }
    :imply(tag, implied) => @implications.add((tag, implied))
    :remove_implication(tag, implied) => @implications.swap_remove((tag, implied))
    :exclude(family, tags) => for tag in tags { @members.add((family, tag)) }
    :remove_from_family(family, tag) => @members.swap_remove((family, tag))
    :rename_tag(from, to) => {
      if from == to { return self }
      name_of = Map.of(Tag.all, tag => (tag, if tag == from { to } else { tag }))
      @implications.retain(pair => pair != (from, to) and pair != (to, from))
      @implications = Set.of(@implications.map(pair => (name_of[pair.0], name_of[pair.1])))
      @attached = Set.of(@attached.map(pair => (pair.0, name_of[pair.1])))
      @members = Set.of(@members.map(pair => (pair.0, name_of[pair.1])))
    }
  }

  self
}

pub fn Model.after_edit(self, request: Request) -> Model {
  var next = self
  for key in @keys {
    is_chosen = match request.choice {
      :matching(filter) => filter.accepts(@tags(key))
      :keys(keys) => keys.any(listed => listed == key)
    }

    if not is_chosen { continue }
    for tag in Tag.all {
      for led_to in @reached([tag]) {
        is_in_the_way = @reached(request.move_to).any(other => @excludes(led_to, other))
        if request.drop.has(led_to) or is_in_the_way { next.attached.swap_remove((key, tag)) }
      }
    }

    for tag in request.move_to + request.attach { next.attached.add((key, tag)) }
  }

  next
}

pub fn Model.after_undo(take self, given: Given) -> Model {
  for key, change in given.report {
    if given.removed.has(key) { continue }
    for tag in Tag.all {
      if change.gained.has(tag.name) { @attached.swap_remove((key, tag)) }
      if change.lost.has(tag.name) { @attached.add((key, tag)) }
    }
  }

  self
}

// Reports.

pub fn Model.rows_since(self, before: Model) -> List<Row> {
  lost = before.attached.difference(@attached)
  gained = @attached.difference(before.attached)
  @keys.keys()
    .sorted()
    .map(key => (key, names_at(lost, key), names_at(gained, key)))
    .filter(row => row.1.size + row.2.size > 0)
}

fn names_at(pairs: Set<(Int, Tag)>, key: Int) -> List<Text> {
  names(Tag.all.filter(tag => pairs.has((key, tag))))
}

pub fn Given.spoiled_tags(self) -> List<Text> {
  names(Tag.all.filter(tag => @renamed.has(tag))).filter(name => {
    @report.any((_, change) => change.lost.has(name) or change.gained.has(name))
  })
}

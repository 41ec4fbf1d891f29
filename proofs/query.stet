part of query

// The outermost group's answer, given the answer of the part that the innermost one last tested.
spec fn final_answer(groups: [Group], answer: Bool, tags: Set<Text>) -> Bool {
  group = groups.last() else return answer
  stops = answer == group.stop_at
    or any part in group.untested { part.is_met_by(tags) == group.stop_at }
  final_answer(groups[..groups.size - 1], stops == group.if_stopped, tags)
}

// The number of queries in this one, including itself.
spec fn weight(query: Query) -> Int {
  claim result >= 1

  match query {
    :tag(_) => 1
    :all_of(parts) | :any_of(parts) | :none_of(parts) => 1 + parts.sum(part => weight(part))
  }
}

// An untested query takes a step to begin, and at most one to end.
spec fn work_left(groups: [Group]) -> Int {
  groups.sum(group => 1 + 2 * group.untested.sum(part => weight(part)))
}

// Whether this query is `before` with each of two tags in the other's place.
pub spec fn Query.has_swapped_tags(self, before: Query, one: Text, other: Text) -> Bool {
  match self {
    :tag(tag) => before is :tag(was) and is_swapped(tag, was, one, other)
    :all_of(parts) => before is :all_of(were)
      and parts.size == were.size
      and every i in 0..parts.size { parts[i].has_swapped_tags(were[i], one, other) }
    :any_of(parts) => before is :any_of(were)
      and parts.size == were.size
      and every i in 0..parts.size { parts[i].has_swapped_tags(were[i], one, other) }
    :none_of(parts) => before is :none_of(were)
      and parts.size == were.size
      and every i in 0..parts.size { parts[i].has_swapped_tags(were[i], one, other) }
  }
}

spec fn is_swapped(tag: Text, was: Text, one: Text, other: Text) -> Bool {
  if was == one { tag == other } else if was == other { tag == one } else { tag == was }
}

// Swapping two tags in both a query and an item doesn't change whether they match.
pub proof fn swap_keeps_answer(
  query: Query,
  before: Query,
  one: Text,
  other: Text,
  tags: Set<Text>,
  had: Set<Text>,
) {
  require query.has_swapped_tags(before, one, other)
  require tags.has(one) == had.has(other), tags.has(other) == had.has(one)
  require every tag: Text { tag == one or tag == other or tags.has(tag) == had.has(tag) }
  claim query.is_met_by(tags) == before.is_met_by(had)

  if query is :all_of(parts) | :any_of(parts) | :none_of(parts) {
    if before is :all_of(were) | :any_of(were) | :none_of(were) {
      prove every i in 0..parts.size { parts[i].is_met_by(tags) == were[i].is_met_by(had) } by {
        swap_keeps_answer(parts[i], were[i], one, other, tags, had)
      }
    }
  }
}

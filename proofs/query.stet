part of query

// The outermost group's answer, given the answer of the part that the innermost one last tested.
spec fn final_answer(groups: [Group], answer: Bool, tags: Set<Text>) -> Bool {
  group = groups.last() else return answer
  stops = answer == group.stop_at
    or any part in group.untested { part.is_met_by(tags) == group.stop_at }
  final_answer(groups[..groups.size - 1], stops == group.if_stopped, tags)
}

// The number of queries in this one, including itself.
spec fn weight(query: Query) -> Int {
  claim result >= 1

  match query {
    :tag(_) => 1
    :all_of(parts) | :any_of(parts) | :none_of(parts) => 1 + parts.sum(part => weight(part))
  }
}

// An untested query takes a step to begin, and at most one to end.
spec fn work_left(groups: [Group]) -> Int {
  groups.sum(group => 1 + 2 * group.untested.sum(part => weight(part)))
}

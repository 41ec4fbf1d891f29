// Boolean queries over an item's tags. A query may be too deep for code to recurse over it.

part proofs/query

// `all_of` is "and", `any_of` is "or" and `none_of` is "not". With no parts, `all_of` and `none_of`
// match every item, and `any_of` matches none.
pub type Query = tag(Text) | all_of(List<Query>) | any_of(List<Query>) | none_of(List<Query>)

// An `all_of`, `any_of` or `none_of` that's partly tested. The first part whose answer is `stop_at`
// makes the group's answer `if_stopped`. If there's no such part, it's the opposite.
type Group { untested: [Query], stop_at: Bool, if_stopped: Bool }

// Returns whether an item with exactly these tags matches.
pub fn Query.matches(self, tags: Set<Text>) -> Bool {
  claim result == @is_met_by(tags)
  claim terminates  // An importer's `must terminate` relies on this.

  var groups = List<Group>()  // Each is a part of the one before it.
  var answer = @begin_test(tags, edit groups)
  while groups.pop() is some(group) {
    decreases work_left(groups)

    invariant final_answer(groups, answer, tags) == @is_met_by(tags)

    if answer == group.stop_at {
      answer = group.if_stopped
    } else if group.untested.is_empty() {
      answer = not group.if_stopped
    } else {
      groups.push(Group { ..group, untested: group.untested[1..] })
      answer = group.untested[0].begin_test(tags, edit groups)
    }
  }

  answer
}

// Returns a tag's answer. For any other query, adds its group and returns an answer that lets that
// group go on.
fn Query.begin_test(self, tags: Set<Text>, edit groups: List<Group>) -> Bool {
  from self

  group = match self {
    :tag(tag) => return tags.has(tag)
    :all_of(parts) => Group { untested: parts, stop_at: false, if_stopped: false }
    :any_of(parts) => Group { untested: parts, stop_at: true, if_stopped: true }
    :none_of(parts) => Group { untested: parts, stop_at: true, if_stopped: false }
  }

  groups.push(group)
  not group.stop_at
}

// Returns the query for the items that match this one and also have `tag`.
pub fn Query.narrowed(self, tag: Text) -> Query {
  claim every tags: Set<Text> {
    result.is_met_by(tags) == (@is_met_by(tags) and tags.has(tag))
  }

  // Adding to an `all_of` keeps the query flat, however often it's narrowed.
  if self is :all_of(parts) { :all_of(parts + [:tag(tag)]) } else { :all_of([self, :tag(tag)]) }
}

// What a query means.
pub spec fn Query.is_met_by(self, tags: Set<Text>) -> Bool {
  match self {
    :tag(tag) => tags.has(tag)
    :all_of(parts) => every part in parts { part.is_met_by(tags) }
    :any_of(parts) => any part in parts { part.is_met_by(tags) }
    :none_of(parts) => every part in parts { not part.is_met_by(tags) }
  }
}

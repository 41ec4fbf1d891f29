// Edits of many items at once, and what they do to each item's direct tags.

import ./families { Families, excludes_any, members_among }
import ./implications { Implications, closure }
import ./query { Query }

// The items to edit. A repeated key counts once, and a key with no item is passed over.
pub type Selection<K> = matching(Query) | keys(List<K>)

// What to do to each item. All detaching comes before all attaching, and order and repeats in the
// lists make no difference.
pub data Edit {
  drop: List<Text> = [],     // Detaches these, and each direct tag that leads to one.
  move_to: List<Text> = [],  // Attaches these, and detaches what stands in their way.
  attach: List<Text> = [],   // Attaches these, and pushes nothing aside.
}

// The direct tags that an item lost and gained, each in ascending order.
pub data Change { lost: List<Text>, gained: List<Text> }

// The items whose direct tags changed, in ascending order of their keys. It's a Map, so that even a
// report that a user has saved or trimmed can't say two things about one item.
pub type Report<K: Key> = Map<K, Change>

// Returns those of these direct tags that an edit detaches. That doesn't depend on the item, so a
// tag is only followed once, however many items have it.
pub fn detached_among(
  implications: Implications,
  families: Families,
  request: Edit,
  direct: Set<Text>,
) -> Set<Text> {
  dropped = Set.of(request.drop)
  arriving = members_among(families, closure(implications, request.move_to))
  direct.filter(
    tag => closure(implications, [tag])
      .any(reached => dropped.has(reached) or excludes_any(families, reached, arriving))
  )
}

// Returns what really changes if some tags are detached and then some are attached, or none if the
// direct tags end as they began.
pub fn find_change(direct: [Text], detached: Set<Text>, attached: Set<Text>) -> Change? {
  had = Set.of(direct)
  lost = had.filter(tag => detached.has(tag) and not attached.has(tag))
  gained = attached.difference(had)
  if lost.is_empty() and gained.is_empty() { return none }
  Change { lost: lost.into_list().sorted(), gained: gained.into_list().sorted() }
}

// Returns an item's direct tags after this change, each once.
internal fn Change.applied_to(self, direct: [Text]) -> List<Text> {
  lost = Set.of(@lost)
  Set.of(direct.filter(tag => not lost.has(tag)) + @gained).into_list()
}

// Edits of many items at once, and what they do to each item's direct tags.

import ./families { Families, excludes, excludes_any, members_among }
import ./implications { Implications, closure, is_supported }
import ./query { Query }
import ./stamps { Renames, Stamp }

// The items to edit. A repeated key counts once, and a key with no item is passed over.
pub type Selection<K> = matching(Query) | keys(List<K>)

// What to do to each item. All detaching comes before all attaching, and order and repeats in the
// lists make no difference.
pub data Edit {
  drop: List<Text> = [],     // Detaches these, and each direct tag that leads to one.
  move_to: List<Text> = [],  // Attaches these, and detaches what stands in their way.
  attach: List<Text> = [],   // Attaches these, and pushes nothing aside.
}

// The direct tags that an item lost and gained, each in ascending order. `stamp` lets an undo
// notice what has happened since. Keep it when you save or trim a change, and leave it out of your
// own.
pub data Change { lost: List<Text>, gained: List<Text>, stamp: Stamp = Stamp.blank() }

// The items whose direct tags changed, in ascending order of their keys. It's a Map, so that even a
// report that a user has saved or trimmed can't say two things about one item.
pub type Report<K: Key> = Map<K, Change>

// Returns those of these direct tags that an edit detaches. That doesn't depend on the item, so a
// tag is only followed once, however many items have it.
pub fn detached_among(
  implications: Implications,
  families: Families,
  request: Edit,
  direct: Set<Text>,
) -> Set<Text> {
  claim every tag: Text {
    result.has(tag) == (direct.has(tag) and is_detached(implications, families, request, tag))
  }

  dropped = Set.of(request.drop)
  arriving = members_among(families, closure(implications, request.move_to))
  var detached = Set<Text>()
  for tag in direct {
    invariant every each: Text {
      detached.has(each)
        == (direct.has(each)
          and not _rest.has(each)
          and is_detached(implications, families, request, each))
    }

    reached = closure(implications, [tag])
    is_dropped = reached.any(each => dropped.has(each))
    is_in_way = reached.any(each => excludes_any(families, each, arriving))
    prove is_dropped == any each in request.drop { is_supported(implications, [tag], each) }
    prove is_in_way == stands_in_way(implications, families, tag, request.move_to)
    if is_dropped or is_in_way { detached.add(tag) }
  }

  detached
}

// Returns what really changes if some tags are detached and then some are attached, or none if the
// direct tags end as they began.
pub fn find_change(
  direct: [Text],
  detached: Set<Text>,
  attached: Set<Text>,
  stamp: Stamp,
) -> Change? {
  claim is_difference(
    result,
    direct,
    tag => attached.has(tag) or (direct.has(tag) and not detached.has(tag)),
  )

  claim if result is some(change) { identical(change.stamp, stamp) }

  had = Set.of(direct)
  lost = had.filter(tag => detached.has(tag) and not attached.has(tag))
  gained = attached.difference(had)
  if lost.is_empty() and gained.is_empty() { return none }
  Change { lost: lost.into_list().sorted(), gained: gained.into_list().sorted(), stamp }
}

// Returns the least tag that a report lists and a later rename has had, if there is one.
pub fn find_out_of_date<K: Key>(report: Report<K>, renames: Renames) -> Text? {
  claim if result is some(least) {
    any _, change in report { is_out_of_date(change, renames, least) }
  }

  claim every _, change in report {
    every tag: Text {
      if is_out_of_date(change, renames, tag) { result is some(least) and least <= tag }
    }
  }

  var least: Text? = none
  for _, change in report {
    tag = change.least_out_of_date(renames) else continue
    if least is not some(other) or tag < other { least = tag }
  }

  least
}

fn Change.least_out_of_date(self, renames: Renames) -> Text? {
  claim if result is some(least) { is_out_of_date(self, renames, least) }
  claim every tag: Text {
    if is_out_of_date(self, renames, tag) { result is some(least) and least <= tag }
  }

  (@lost + @gained).filter(tag => @stamp.is_before_rename(renames.latest(tag))).min()
}

// Returns an item's direct tags after this change, each once.
internal fn Change.applied_to(self, direct: [Text]) -> List<Text> {
  claim every tag: Text {
    result.has(tag) == (@gained.has(tag) or (direct.has(tag) and not @lost.has(tag)))
  }

  claim result.all_distinct(tag => tag)

  lost = Set.of(@lost)
  Set.of(direct.filter(tag => not lost.has(tag)) + @gained).into_list()
}

pub spec fn is_stamped<K: Key>(report: Report<K>, stamp: Stamp) -> Bool {
  every _, change in report { identical(change.stamp, stamp) }
}

// Whether a change lists a tag that a later rename has had as either name.
pub spec fn is_out_of_date(change: Change, renames: Renames, tag: Text) -> Bool {
  (change.lost.has(tag) or change.gained.has(tag))
    and change.stamp.is_before_rename(renames.latest(tag))
}

// Whether an edit detaches this direct tag, though it may then attach it again.
pub spec fn is_detached(
  implications: Implications,
  families: Families,
  request: Edit,
  tag: Text,
) -> Bool {
  (any dropped in request.drop { is_supported(implications, [tag], dropped) })
    or stands_in_way(implications, families, tag, request.move_to)
}

// Whether a tag, or one that it implies, excludes one of `targets` or a tag that they imply.
pub spec fn stands_in_way(
  implications: Implications,
  families: Families,
  tag: Text,
  targets: [Text],
) -> Bool {
  any one: Text {
    any other: Text {
      is_supported(implications, [tag], one)
        and is_supported(implications, targets, other)
        and excludes(families, one, other)
    }
  }
}

// Whether `found` says just how two lists of direct tags differ, and is none if they don't.
pub spec fn is_difference(found: Change?, before: [Text], is_after: fn(Text) -> Bool) -> Bool {
  change = found else return every tag: Text { before.has(tag) == is_after(tag) }
  change.lost.size + change.gained.size > 0
    and change.lost.strictly_sorted((a, b) => a < b)
    and change.gained.strictly_sorted((a, b) => a < b)
    and (every tag: Text {
      change.lost.has(tag) == (before.has(tag) and not is_after(tag))
    })
    and every tag: Text {
      change.gained.has(tag) == (is_after(tag) and not before.has(tag))
    }
}

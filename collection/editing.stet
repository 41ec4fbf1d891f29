// The workings of `edit_items` and `preview`. An undo is checked and made as an edit is.

part of tagged

// Returns the changes that an edit asks for, whether or not they clash.
fn Collection.changes_for(self, selection: Selection<K>, request: Edit) -> Report<K> {
  claim @is_report(result, key => @direct_after_edit(selection, request, key))
  claim is_stamped(result, @stamp())

  keys = @items.selected(selection)
  detached = detached_among(@implied, @families, request, @items.direct_tags_of(keys))
  attached = Set.of(request.move_to + request.attach)
  var report = Report<K>()
  for at, key in keys {
    invariant is_ascending(report)
    invariant is_stamped(report, @stamp())
    invariant every done, _ in report { keys[..at].has(done) }
    invariant every done in keys[..at] {
      is_difference(
        report.get(done),
        @direct_list(done),
        tag => @direct_after_edit(selection, request, done).has(tag),
      )
    }

    found = find_change(@items.item(key).direct, detached, attached, @stamp())
    prove is_difference(
      found,
      @direct_list(key),
      tag => @direct_after_edit(selection, request, key).has(tag),
    )
    if found is some(change) { report[key] = change }
  }

  report
}

// Fails if these changes would leave any item with two tags of one family.
inline fn Collection.refuse_clashes(self, report: Report<K>) fails Refusal<K> {
  claim if succeeds {
    every key, _ in report { @is_clash_free(@direct_with_changes(report, key)) }
  }

  claim if fails Refusal(refusal) {
    if is_ascending(report) {
      @is_refusal(refusal, key => @direct_with_changes(report, key))
    }
  }

  var conflicts = List<Conflict<K>>()
  for key, change in report {
    invariant every each in conflicts {
      @has(each.item)
        and report.has(each.item)
        and not _rest.has(each.item)
        and @is_clash(each, @direct_with_changes(report, each.item))
    }

    invariant every done, _ in report {
      _rest.has(done)
        or @is_clash_free(@direct_with_changes(report, done))
        or any each in conflicts { each.item == done }
    }

    invariant if is_ascending(report) { conflicts.strictly_sorted((a, b) => a.item < b.item) }

    direct = change.applied_to(@items.item(key).direct)
    proof implying.same_tags_support_same(@implied, direct, @direct_with_changes(report, key))
    if find_clash(@families, closure(@implied, direct)) is some(clash) {
      conflicts.push(conflict(key, clash))
    }
  }

  if not conflicts.is_empty() { fail Refusal { conflicts } }
}

// The terms of the claims.

// The direct tags that an edit would leave an item with.
pub spec fn Collection.direct_after_edit(
  self,
  selection: Selection<K>,
  request: Edit,
  key: K,
) -> [Text] {
  if not @items.is_selected(selection, key) { return @direct_list(key) }
  @direct_list(key).filter(tag => not is_detached(@implied, @families, request, tag))
    + request.move_to
    + request.attach
}

// The direct tags that an item would have once a report's changes were made, and not undone.
pub spec fn Collection.direct_with_changes(self, report: Report<K>, key: K) -> [Text] {
  change = report.get(key) else return @direct_list(key)
  @direct_list(key).filter(tag => not change.lost.has(tag)) + change.gained
}

// The earlier name of `direct_with_changes`. It's only kept because users' claims may have it.
pub spec fn Collection.direct_after(self, report: Report<K>, key: K) -> [Text] {
  @direct_with_changes(report, key)
}

// Whether the rules and the keys are as they were, and each item has just these direct tags.
pub spec fn Collection.is_after(self, before: Collection<K>, direct: fn(K) -> [Text]) -> Bool {
  identical(@implied, before.implied) and identical(@families, before.families) and every key: K {
    @has(key) == before.has(key)
      and every tag: Text { @has_direct_tag(key, tag) == direct(key).has(tag) }
  }
}

// Whether a report says just what would change if each item were given these direct tags.
pub spec fn Collection.is_report(self, report: Report<K>, direct: fn(K) -> [Text]) -> Bool {
  is_ascending(report) and (every key, _ in report { @has(key) }) and every key: K {
    is_difference(report.get(key), @direct_list(key), tag => direct(key).has(tag))
  }
}

// Whether some items would have a clash if they were given these direct tags, and a refusal lists
// just those, in order, each with a clash that it would have.
pub spec fn Collection.is_refusal(self, refusal: Refusal<K>, direct: fn(K) -> [Text]) -> Bool {
  refusal.conflicts.size > 0
    and refusal.conflicts.strictly_sorted((a, b) => a.item < b.item)
    and (every each in refusal.conflicts { @has(each.item) and @is_clash(each, direct(each.item)) })
    and every key, _ in @items.by_key {
      @is_clash_free(direct(key)) or any each in refusal.conflicts { each.item == key }
    }
}

spec fn is_ascending<K: Key + Ordered + Copy + Owned>(report: Report<K>) -> Bool {
  report.keys().strictly_sorted((a, b) => a < b)
}

// Lemmas about edits.

part of tagged

// Making a report's changes gives each item the tags that the report was worked out from.
proof fn report_gives_same_tags<K: Key + Ordered + Copy + Owned>(
  collection: Collection<K>,
  report: Report<K>,
  direct: fn(K) -> [Text],
) {
  require collection.is_report(report, direct)

  // This follows from the line above for any real text, but `direct` could give any list at all.
  require every key: K {
    every tag in direct(key) { collection.direct_with_changes(report, key).has(tag) }
  }

  claim every key: K {
    every tag: Text {
      is_supported(collection.implied, collection.direct_with_changes(report, key), tag)
        == is_supported(collection.implied, direct(key), tag)
    }
  } by {
    prove is_difference(report.get(key), collection.direct_list(key), each => direct(key).has(each))

    implying.same_tags_support_same(
      collection.implied,
      collection.direct_with_changes(report, key),
      direct(key),
    )
  }
}

// Changes that were found to be free of clashes leave none.
proof fn changes_leave_no_clash<K: Key + Ordered + Copy + Owned>(
  before: Collection<K>,
  items: Items<K>,
  report: Report<K>,
) {
  require every key, _ in report {
    before.is_clash_free(before.direct_with_changes(report, key))
  }

  require every key, change in report {
    items.has_changed(before.items, before.implied, key, change)
  }

  claim every key, _ in report {
    items.by_key.get(key) is some(item) and is_consistent(before.families, item.tags)
  } by {
    prove every tag in items.by_key[key].direct { before.direct_with_changes(report, key).has(tag) }

    implying.same_tags_support_same(
      before.implied,
      items.by_key[key].direct,
      before.direct_with_changes(report, key),
    )
  }
}

// A move to tags that don't clash leaves an item with no clash, if nothing else is attached.
pub proof fn move_leaves_no_clash<K: Key + Ordered + Copy + Owned>(
  collection: Collection<K>,
  selection: Selection<K>,
  request: Edit,
  key: K,
) {
  require request.attach.is_empty(), collection.is_clash_free(request.move_to), collection.has(key)
  claim collection.is_clash_free(collection.direct_after_edit(selection, request, key))

  rules = collection.implied
  after = collection.direct_after_edit(selection, request, key)
  if collection.items.is_selected(selection, key) {
    kept = collection.direct_list(key)
      .filter(tag => not is_detached(rules, collection.families, request, tag))
    implying.support_splits(rules, after, kept, request.move_to)
    implying.less_supports_less(rules, kept, rules, collection.direct_list(key))
    implying.support_has_a_source(rules, kept)
    prove collection.is_clash_free(kept)
    prove every one: Text {
      every other: Text {
        if is_supported(rules, kept, one) and is_supported(rules, request.move_to, other) {
          not excludes(collection.families, one, other)
        }
      }
    }
  }
}

// A tag that a move detaches couldn't have stayed beside the move's tags.
pub proof fn detached_tag_would_clash<K: Key + Ordered + Copy + Owned>(
  collection: Collection<K>,
  selection: Selection<K>,
  request: Edit,
  key: K,
  tag: Text,
) {
  require request.drop.is_empty(), collection.has_direct_tag(key, tag)
  require not collection.direct_after_edit(selection, request, key).has(tag)
  claim not collection.is_clash_free([tag] + request.move_to)

  rules = collection.implied
  implying.less_supports_less(rules, [tag], rules, [tag] + request.move_to)
  implying.less_supports_less(rules, request.move_to, rules, [tag] + request.move_to)
}

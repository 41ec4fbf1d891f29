// Lemmas about undoing an edit straight away.

part of tagged

// Nothing has happened since a fresh report.
pub proof fn fresh_report_is_good<K: Key + Ordered + Copy + Owned>(
  collection: Collection<K>,
  report: Report<K>,
) {
  require collection.is_fresh(report)
  claim every tag: Text { not collection.is_out_of_date(report, tag) }
  claim every key, change in report {
    not change.stamp.is_before_removal(collection.items.removals_before(key))
  }
}

// Direct tags that an item has, in any order, are free of clashes.
pub proof fn own_tags_are_clash_free<K: Key + Ordered + Copy + Owned>(
  collection: Collection<K>,
  key: K,
  direct: [Text],
) {
  require collection.has(key), every tag in direct { collection.direct_list(key).has(tag) }
  claim collection.is_clash_free(direct)

  implying.less_supports_less(
    collection.implied,
    direct,
    collection.implied,
    collection.direct_list(key),
  )
}

// Laws that span several calls. The package's users can't import this file.

import ./tagged { Collection, Query }

// Each count is the size of the narrowed query.
pub proof fn count_is_narrowed_size(collection: Collection<Int>, query: Query, tag: Text) {
  claim collection.search(query).count(tag) == collection.search(query.narrowed(tag)).keys.size

  wide = collection.search(query).keys
  kept = wide.filter(key => collection.has_tag(key, tag))
  narrow = collection.search(query.narrowed(tag)).keys
  filter_is(wide, key => collection.has_tag(key, tag))
  prove every i in 0..kept.size {
    every j in 0..i { kept[j] < kept[i] }
  }

  prove every key: Int { kept.has(key) == narrow.has(key) }
  same_members_sorted(kept, narrow, (a, b) => a < b)
}

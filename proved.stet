// Laws that span several calls. The package's users can't import this file.

part proofs/replay

import ./tagged { Collection, Query, implied_is_in_whole, part_has_fewer_tags, part_supports_less }

// Each count is the size of the narrowed query.
pub proof fn count_is_narrowed_size<K: Key + Ordered + Copy + Owned>(
  collection: Collection<K>,
  query: Query,
  tag: Text,
) {
  claim collection.search(query).count(tag) == collection.search(query.narrowed(tag)).keys.size

  wide = collection.search(query).keys
  kept = wide.filter(key => collection.has_tag(key, tag))
  narrow = collection.search(query.narrowed(tag)).keys
  filter_is(wide, key => collection.has_tag(key, tag))
  prove every i in 0..kept.size {
    every j in 0..i { kept[j] < kept[i] }
  }

  prove every key: K { kept.has(key) == narrow.has(key) }
  same_members_sorted(kept, narrow, (a, b) => a < b)
}

// A generic function is proved for the types that it's called with, so these make every call with
// both of the usual kinds of key.
pub fn call_with_int_keys(edit collection: Collection<Int>, key: Int, tag: Text, query: Query) {
  call_everything(edit collection, key, tag, query)
}

pub fn call_with_text_keys(edit collection: Collection<Text>, key: Text, tag: Text, query: Query) {
  call_everything(edit collection, key, tag, query)
}

fn call_everything<K: Key + Ordered + Copy + Owned>(
  edit collection: Collection<K>,
  key: K,
  tag: Text,
  query: Query,
) {
  // A generic law is also proved only for the types that it's used with.
  proof count_is_narrowed_size(collection, query, tag)

  collection.tag(key, [tag])
  collection.set_tags(key, [tag])
  collection.imply(tag, tag)
  collection.exclude(tag, [tag])
  _ = collection.implications()
  _ = collection.family_members()
  _ = collection.tags(key)
  _ = collection.direct_tags(key)
  _ = collection.search(query).ranked_counts()
  collection.remove_from_family(tag, tag)
  collection.remove_implication(tag, tag)
  collection.untag(key, tag)
  collection.remove(key)
}

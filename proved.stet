// Laws that span several calls. The package's users can't import this file.

part proofs/editing, proofs/renaming, proofs/replay, proofs/undoing

import ./tagged {
  Collection, Conflict, Edit, OutOfDate, Query, Refusal, Report, Selection,
  detached_tag_would_clash, move_leaves_no_clash, own_tags_are_clash_free, implied_is_in_whole,
  part_has_fewer_tags, part_supports_less, size_is_number_of_keys, new_name_is_kept,
  renaming_back_restores, unused_name_needs_no_change, swapped_query_matches_same,
  unused_name_adds_nothing, fresh_report_is_good,
}

// Each count is the size of the narrowed query.
pub proof fn count_is_narrowed_size<K: Key + Ordered + Copy + Owned>(
  collection: Collection<K>,
  query: Query,
  tag: Text,
) {
  claim collection.search(query).count(tag) == collection.search(query.narrowed(tag)).keys.size

  wide = collection.search(query).keys
  kept = wide.filter(key => collection.has_tag(key, tag))
  narrow = collection.search(query.narrowed(tag)).keys
  filter_is(wide, key => collection.has_tag(key, tag))
  prove every i in 0..kept.size {
    every j in 0..i { kept[j] < kept[i] }
  }

  prove every key: K { kept.has(key) == narrow.has(key) }

  // Without these two, the search for a proof can reach its limit for Text keys.
  prove every key in kept { narrow.has(key) }
  prove every key in narrow { kept.has(key) }
  same_members_sorted(kept, narrow, (a, b) => a < b)
}

// Browsing never offers a tag that the chosen one excludes.
pub proof fn excluded_tag_is_not_offered<K: Key + Ordered + Copy + Owned>(
  collection: Collection<K>,
  family: Text,
  chosen: Text,
  other: Text,
) {
  claim if chosen != other
      and collection.has_member(family, chosen)
      and collection.has_member(family, other) {
    not collection.search(:tag(chosen)).counts.has(other)
  }

  count_range(collection.search(:tag(chosen)).keys, key => collection.has_tag(key, other))
  prove if collection.search(:tag(chosen)).counts.has(other) {
    collection.search(:tag(chosen)).count(other) > 0
  }
}

// A search for dogs misses no terrier, whether it was tagged before the implication or after.
pub proof fn implied_tag_misses_nothing<K: Key + Ordered + Copy + Owned>(
  collection: Collection<K>,
  tag: Text,
  implied: Text,
) {
  claim if collection.has_implication(tag, implied) {
    every key in collection.search(:tag(tag)).keys {
      collection.search(:tag(implied)).keys.has(key)
    }
  }

  if collection.has_implication(tag, implied) {
    implied_is_in_whole(collection, collection, tag, implied)
  }
}

// No item is out of a search's reach, even one with no tags, and `size` counts each of them once.
pub proof fn everything_is_found<K: Key + Ordered + Copy + Owned>(collection: Collection<K>) {
  claim every key: K {
    collection.search(:all_of([])).keys.has(key) == collection.has(key)
  }

  claim collection.search(:all_of([])).keys.size == collection.size()

  size_is_number_of_keys(collection, collection.search(:all_of([])).keys)
}

// Each of the package's calls, with any arguments.
pub type Call<K: Key> =
  | new
  | tag(K, List<Text>)
  | set_tags(K, List<Text>)
  | untag(K, Text)
  | remove(K)
  | edit_items(Selection<K>, Edit)
  | preview(Selection<K>, Edit)
  | undo(Report<K>)
  | imply(Text, Text)
  | remove_implication(Text, Text)
  | exclude(Text, List<Text>)
  | remove_from_family(Text, Text)
  | rename_tag(Text, Text)
  | read_item(K, Text)
  | read_rules
  | search(Query, Text)

// A generic function is proved for the types that it's called with, so these make every call with
// both of the usual kinds of key.
pub fn call_with_int_keys(edit collection: Collection<Int>, call: Call<Int>) {
  make_call(edit collection, call)
}

pub fn call_with_text_keys(edit collection: Collection<Text>, call: Call<Text>) {
  make_call(edit collection, call)
}

fn make_call<K: Key + Ordered + Copy + Owned>(edit collection: Collection<K>, call: Call<K>) {
  // Every call ends and none panics, however deep its query is.
  claim terminates
  claim never panics

  // No call makes a collection forget a rename or a removal.
  claim if call is not :new { collection.remembers(old collection) }

  match call {
    :new => collection = Collection<K>.new()
    :tag(key, tags) => collection.tag(key, tags)
    :set_tags(key, tags) => collection.set_tags(key, tags)
    :untag(key, tag) => collection.untag(key, tag)
    :remove(key) => collection.remove(key)
    :edit_items(selection, request) => collection.edit_items(selection, request)
    :preview(selection, request) => _ = collection.preview(selection, request)
    :undo(report) => collection.undo(report)
    :imply(tag, implied) => collection.imply(tag, implied)
    :remove_implication(tag, implied) => collection.remove_implication(tag, implied)
    :exclude(family, tags) => collection.exclude(family, tags)
    :remove_from_family(family, tag) => collection.remove_from_family(family, tag)
    :rename_tag(old_name, new_name) => collection.rename_tag(old_name, new_name)
    :read_item(key, tag) => {
      _ = (collection.has(key), collection.has_tag(key, tag), collection.has_direct_tag(key, tag))
      _ = (collection.tags(key), collection.direct_tags(key))
    }
    :read_rules => _ = (collection.implications(), collection.family_members())
    :search(query, tag) => {
      // A generic law that nothing uses is only proved for Int, so each is used here.
      proof count_is_narrowed_size(collection, query, tag)

      // Kept for Text keys.
      proof excluded_tag_is_not_offered(collection, tag, tag, tag)

      // Kept for Text keys.
      proof implied_tag_misses_nothing(collection, tag, tag)

      // Kept for Text keys.
      proof everything_is_found(collection)

      found = collection.search(query)
      _ = (found.count(tag), found.ranked_counts(), query.narrowed(tag), collection.size())
    }
  }
}

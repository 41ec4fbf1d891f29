// Lemmas about a collection's size, and about one collection that's a part of another.

part of tagged

// A list of every key, each once, is as long as the collection is large.
pub proof fn size_is_number_of_keys<K: Key + Ordered + Copy + Owned>(
  collection: Collection<K>,
  keys: [K],
) {
  require keys.all_distinct(key => key), every key in keys { collection.has(key) }
  require every key: K {
    if collection.has(key) { keys.has(key) }
  }

  claim keys.size == collection.size()

  stored = collection.items.by_key.keys()
  pigeonhole(keys, key => key, stored)
  pigeonhole(stored, key => key, keys)
}

// An item has no tag in a part of a collection that it lacks in the whole.
pub proof fn part_has_fewer_tags<K: Key + Ordered + Copy + Owned>(
  partial: Collection<K>,
  whole: Collection<K>,
) {
  require partial.is_part_of(whole)
  claim every key: K {
    every tag: Text {
      if partial.has_tag(key, tag) { whole.has_tag(key, tag) }
    }
  }

  prove every key, item in partial.items.by_key {
    every tag in item.tags { whole.has_tag(key, tag) }
  } by {
    part_supports_less(partial, whole, key, item.direct)
  }
}

// Tags that an item has in the whole lead, in a part, to none that it lacks in the whole.
pub proof fn part_supports_less<K: Key + Ordered + Copy + Owned>(
  partial: Collection<K>,
  whole: Collection<K>,
  key: K,
  tags: [Text],
) {
  require partial.is_part_of(whole), whole.has(key), every tag in tags { whole.has_tag(key, tag) }
  claim every tag: Text {
    if is_supported(partial.implied, tags, tag) { whole.has_tag(key, tag) }
  }

  implying.support_carries_over(
    partial.implied,
    tags,
    whole.implied,
    whole.items.by_key[key].direct,
  )
}

// What one of the whole's implications would give an item of a part, it has in the whole.
pub proof fn implied_is_in_whole<K: Key + Ordered + Copy + Owned>(
  partial: Collection<K>,
  whole: Collection<K>,
  tag: Text,
  implied: Text,
) {
  require partial.is_part_of(whole), whole.has_implication(tag, implied)
  claim every key: K {
    every each: Text {
      if whole.has_tag(key, tag) and is_supported(partial.implied, [implied], each) {
        whole.has_tag(key, each)
      }
    }
  }

  prove every key, item in whole.items.by_key {
    if item.tags.has(tag) {
      every each: Text {
        if is_supported(partial.implied, [implied], each) { whole.has_tag(key, each) }
      }
    }
  } by {
    implying.support_passes_on(whole.implied, item.direct, tag, implied)
    part_supports_less(partial, whole, key, [implied])
  }
}

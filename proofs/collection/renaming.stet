// Lemmas about renames. The first three prove `rename_tag`, and the rest serve the laws in
// proofs/renaming.stet.

part of tagged

// An item that a rename passes over would keep its tags, and have no clash.
proof fn unaffected_items_keep_their_tags<K: Key + Ordered + Copy + Owned>(
  collection: Collection<K>,
  affected: [K],
  old_name: Text,
  new_name: Text,
) {
  require every key: K {
    affected.has(key) == collection.is_affected(key, old_name, new_name)
  }

  claim every key: K {
    if not affected.has(key) {
      collection.has_room_for_rename(key, old_name, new_name) and every tag: Text {
        collection.has_tag_after_rename(key, old_name, new_name, tag)
          == collection.has_tag(key, tag)
      }
    }
  } by {
    if not affected.has(key) and collection.has_tag(key, new_name) {
      held_tag_brings_nothing(collection, new_name)
      implying.adds_only_itself(
        collection.implied,
        collection.items.by_key[key].direct,
        [old_name, new_name],
        old_name,
      )
    }
  }
}

// After a rename, each item has the tags that were foreseen, and they're just those now supported.
proof fn renamed_items_are_as_foreseen<K: Key + Ordered + Copy + Owned>(
  before: Collection<K>,
  items: Items<K>,
  implied: Implications,
  affected: [K],
  old_name: Text,
  new_name: Text,
) {
  require implying.are_two_names(old_name, new_name)
  require implying.is_renamed(implied, before.implied, old_name, new_name)
  require items.is_renamed(before.items, implied, affected, old_name, new_name)
  require every key: K {
    affected.has(key) == before.is_affected(key, old_name, new_name)
  }

  claim every key, item in items.by_key {
    has_renamed_tags(item.direct, before.direct_list(key), old_name, new_name)
      and is_closure(implied, item.direct, item.tags)
      and every tag: Text {
        item.tags.has(tag) == before.has_tag_after_rename(key, old_name, new_name, tag)
      }
  } by {
    was = before.items.by_key[key]

    // An item that was passed over never had the old name. Without this, the search is slow.
    prove has_renamed_tags(item.direct, was.direct, old_name, new_name) by {
      implying.support_is_closed(before.implied, was.direct)
      prove affected.has(key) or not was.direct.has(old_name)
    }

    implying.rename_supports_as_foreseen(
      before.implied, implied, old_name, new_name, was.direct, item.direct,
    )

    // The search is slow without this too.
    prove every tag: Text {
      is_supported(implied, item.direct, tag)
        == before.has_tag_after_rename(key, old_name, new_name, tag)
    }

    unaffected_items_keep_their_tags(before, affected, old_name, new_name)
  }

  // The same, for keys with no item too.
  claim every key: K { items.by_key.has(key) == before.has(key) }
  claim every key: K {
    every tag: Text {
      items.has_tag(key, tag) == before.has_tag_after_rename(key, old_name, new_name, tag)
    }
  }
}

// Items that had room for a rename have no clash after it.
proof fn renamed_items_have_no_clash<K: Key + Ordered + Copy + Owned>(
  before: Collection<K>,
  items: Items<K>,
  families: Families,
  old_name: Text,
  new_name: Text,
) {
  require old_name != new_name, families.is_after_renaming(before.families, old_name, new_name)
  require every key: K { before.has_room_for_rename(key, old_name, new_name) }
  require every key, item in items.by_key {
    every tag: Text {
      item.tags.has(tag) == before.has_tag_after_rename(key, old_name, new_name, tag)
    }
  }

  claim every _, item in items.by_key { is_consistent(families, item.tags) }
}

// An unused name brings an item no tag but itself, and no clash.
pub proof fn unused_name_adds_nothing<K: Key + Ordered + Copy + Owned>(
  collection: Collection<K>,
  old_name: Text,
  new_name: Text,
) {
  require not collection.mentions(new_name)
  claim every key: K {
    collection.has_room_for_rename(key, old_name, new_name) and every tag: Text {
      collection.has_tag_after_rename(key, old_name, new_name, tag)
        == (tag != old_name
          and collection.has_tag(key, if tag == new_name { old_name } else { tag }))
    }
  } by {
    if collection.has_tag(key, old_name) {
      implying.adds_only_itself(
        collection.implied,
        collection.items.by_key[key].direct,
        [old_name, new_name],
        new_name,
      )
    }
  }
}

// Swapping two tags in both a query and a collection doesn't change which items match.
pub proof fn swapped_query_matches_same<K: Key + Ordered + Copy + Owned>(
  before: Collection<K>,
  after: Collection<K>,
  one: Text,
  other: Text,
  wanted: Query,
  swapped: Query,
) {
  require after.has_swapped_tags(before, one, other), swapped.has_swapped_tags(wanted, one, other)
  claim every key: K { after.is_match(key, swapped) == before.is_match(key, wanted) } by {
    if before.has(key) {
      query.swap_keeps_answer(
        swapped,
        wanted,
        one,
        other,
        after.items.by_key[key].tags,
        before.items.by_key[key].tags,
      )
    }
  }
}

// An item that has the old name would have the new one.
pub proof fn new_name_is_kept<K: Key + Ordered + Copy + Owned>(
  collection: Collection<K>,
  old_name: Text,
  new_name: Text,
) {
  claim every key: K {
    if old_name != new_name and collection.has_tag(key, old_name) {
      collection.has_tag_after_rename(key, old_name, new_name, new_name)
    }
  }
}

// A collection that doesn't mention the old name is already as a rename would leave it.
pub proof fn unused_name_needs_no_change<K: Key + Ordered + Copy + Owned>(
  collection: Collection<K>,
  old_name: Text,
  new_name: Text,
) {
  claim if old_name != new_name and not collection.mentions(old_name) {
    collection.is_after_rename(collection, old_name, new_name)
  }

  if not collection.mentions(old_name) {
    unaffected_items_keep_their_tags(collection, [], old_name, new_name)
    direct_tags_are_held(collection)
  }
}

// Renaming to an unused name and back gives the same items, direct tags and rules.
pub proof fn renaming_back_restores<K: Key + Ordered + Copy + Owned>(
  before: Collection<K>,
  halfway: Collection<K>,
  after: Collection<K>,
  old_name: Text,
  new_name: Text,
) {
  require not before.mentions(new_name)
  require if old_name == new_name {
    identical(after, before)
  } else {
    halfway.is_after_rename(before, old_name, new_name)
      and after.is_after_rename(halfway, new_name, old_name)
  }

  claim after.is_part_of(before) and before.is_part_of(after)

  prove every key: K { not before.has_direct_tag(key, new_name) }
}

proof fn direct_tags_are_held<K: Key + Ordered + Copy + Owned>(collection: Collection<K>) {
  claim every key, item in collection.items.by_key {
    every tag in item.direct { collection.has_tag(key, tag) }
  }
}

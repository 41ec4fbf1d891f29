// Laws of renames, which don't rest on the wording of the rule for what a merge gives an item.

part of proved

// The old name is left on no item and in no rule. Each item that had it has the new one, none loses
// another tag, and one that had neither name gains none.
fn rename_without_loss<K: Key + Ordered + Copy + Owned>(
  edit collection: Collection<K>,
  old_name: Text,
  new_name: Text,
) {
  spec before = old collection

  claim if succeeds and old_name != new_name { not collection.mentions(old_name) }
  claim if succeeds {
    every key: K {
      if before.has_tag(key, old_name) { collection.has_tag(key, new_name) }
    }
  }

  claim every key: K {
    every tag: Text {
      if tag != old_name and before.has_tag(key, tag) { collection.has_tag(key, tag) }
    }
  }

  claim every key: K {
    if not before.has_tag(key, old_name) and not before.has_tag(key, new_name) {
      every tag: Text { collection.has_tag(key, tag) == before.has_tag(key, tag) }
    }
  }

  proof new_name_is_kept(before, old_name, new_name)
  collection.rename_tag(old_name, new_name)
}

// Renaming to an unused name is never refused, and changes no tag of any item but that one.
fn rename_to_unused<K: Key + Ordered + Copy + Owned>(
  edit collection: Collection<K>,
  old_name: Text,
  new_name: Text,
) {
  spec before = old collection

  proved require not collection.mentions(new_name)
  claim succeeds
  claim collection.has_swapped_tags(before, old_name, new_name)
    and not collection.mentions(old_name)
  claim if old_name == new_name {
    identical(collection, before)
  } else {
    collection.is_after_rename(before, old_name, new_name)
  }

  proof unused_name_adds_nothing(before, old_name, new_name)
  proof unused_name_needs_no_change(before, old_name, new_name)
  collection.rename_tag(old_name, new_name)
}

// So a search under the new name finds the same items, with the same counts.
fn rename_and_search<K: Key + Ordered + Copy + Owned>(
  edit collection: Collection<K>,
  old_name: Text,
  new_name: Text,
  query: Query,
  new_query: Query,
) -> ProofOnly<Bool> {
  proved require not collection.mentions(new_name)
  proved require new_query.has_swapped_tags(query, old_name, new_name)
  claim succeeds and result

  spec before = collection
  found = collection.search(query)
  rename_to_unused(edit collection, old_name, new_name)
  found_again = collection.search(new_query)
  proof swapped_query_matches_same(before, collection, old_name, new_name, query, new_query)
  prove every key in found_again.keys { found.keys.has(key) }
  proof same_members_sorted(found.keys, found_again.keys, (a, b) => a < b)
  proof_only(
    found_again.keys == found.keys
      and found_again.count(new_name) == found.count(old_name)
      and every tag: Text {
        tag == old_name or tag == new_name or found_again.count(tag) == found.count(tag)
      },
  )
}

// Renaming back is never refused either, and gives back the same items, tags and rules.
fn rename_and_back<K: Key + Ordered + Copy + Owned>(
  edit collection: Collection<K>,
  old_name: Text,
  new_name: Text,
) {
  spec before = old collection

  proved require not collection.mentions(new_name)
  claim succeeds
  claim collection.is_part_of(before) and before.is_part_of(collection)
  claim every key: K {
    every tag: Text { collection.has_tag(key, tag) == before.has_tag(key, tag) }
  }

  rename_to_unused(edit collection, old_name, new_name)
  spec halfway = collection
  rename_to_unused(edit collection, new_name, old_name)
  proof renaming_back_restores(before, halfway, collection, old_name, new_name)
}

// These have the laws proved for both of the usual kinds of key.
pub fn rename_with_int_keys(
  collection: Collection<Int>,
  old_name: Text,
  new_name: Text,
  query: Query,
  new_query: Query,
) {
  proved require not collection.mentions(new_name)
  proved require new_query.has_swapped_tags(query, old_name, new_name)

  var searched = copy collection, restored = copy collection
  _ = rename_and_search(edit searched, old_name, new_name, query, new_query)
  rename_and_back(edit restored, old_name, new_name)
  rename_without_loss(edit restored, old_name, new_name)
}

pub fn rename_with_text_keys(
  collection: Collection<Text>,
  old_name: Text,
  new_name: Text,
  query: Query,
  new_query: Query,
) {
  proved require not collection.mentions(new_name)
  proved require new_query.has_swapped_tags(query, old_name, new_name)

  var searched = copy collection, restored = copy collection
  _ = rename_and_search(edit searched, old_name, new_name, query, new_query)
  rename_and_back(edit restored, old_name, new_name)
  rename_without_loss(edit restored, old_name, new_name)
}

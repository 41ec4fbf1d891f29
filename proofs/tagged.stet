part of tagged

// An item has no tag in a part of a collection that it lacks in the whole.
pub proof fn part_has_fewer_tags<K: Key + Ordered + Copy + Owned>(
  partial: Collection<K>,
  whole: Collection<K>,
) {
  require partial.is_part_of(whole)
  claim every key: K {
    every tag: Text {
      if partial.has_tag(key, tag) { whole.has_tag(key, tag) }
    }
  }

  prove every key, item in partial.items.by_key {
    every tag in item.tags { whole.has_tag(key, tag) }
  } by {
    part_supports_less(partial, whole, key, item.direct)
  }
}

// Tags that an item has in the whole lead, in a part, to none that it lacks in the whole.
pub proof fn part_supports_less<K: Key + Ordered + Copy + Owned>(
  partial: Collection<K>,
  whole: Collection<K>,
  key: K,
  tags: [Text],
) {
  require partial.is_part_of(whole), whole.has(key), every tag in tags { whole.has_tag(key, tag) }
  claim every tag: Text {
    if is_supported(partial.implied, tags, tag) { whole.has_tag(key, tag) }
  }

  implying.support_carries_over(
    partial.implied,
    tags,
    whole.implied,
    whole.items.by_key[key].direct,
  )
}

// What one of the whole's implications would give an item of a part, it has in the whole.
pub proof fn implied_is_in_whole<K: Key + Ordered + Copy + Owned>(
  partial: Collection<K>,
  whole: Collection<K>,
  tag: Text,
  implied: Text,
) {
  require partial.is_part_of(whole), whole.has_implication(tag, implied)
  claim every key: K {
    every each: Text {
      if whole.has_tag(key, tag) and is_supported(partial.implied, [implied], each) {
        whole.has_tag(key, each)
      }
    }
  }

  prove every key, item in whole.items.by_key {
    if item.tags.has(tag) {
      every each: Text {
        if is_supported(partial.implied, [implied], each) { whole.has_tag(key, each) }
      }
    }
  } by {
    implying.support_passes_on(whole.implied, item.direct, tag, implied)
    part_supports_less(partial, whole, key, [implied])
  }
}

// A list of every key, each once, is as long as the collection is large.
pub proof fn size_is_number_of_keys<K: Key + Ordered + Copy + Owned>(
  collection: Collection<K>,
  keys: [K],
) {
  require keys.all_distinct(key => key), every key in keys { collection.has(key) }
  require every key: K {
    if collection.has(key) { keys.has(key) }
  }

  claim keys.size == collection.size()

  stored = collection.items.by_key.keys()
  pigeonhole(keys, key => key, stored)
  pigeonhole(stored, key => key, keys)
}

// Making a report's changes gives each item the tags that the report was worked out from.
proof fn report_gives_same_tags<K: Key + Ordered + Copy + Owned>(
  collection: Collection<K>,
  report: Report<K>,
  direct: fn(K) -> [Text],
) {
  require collection.is_report(report, direct)

  // This follows from the line above for any real text, but `direct` could give any list at all.
  require every key: K {
    every tag in direct(key) { collection.direct_after(report, key).has(tag) }
  }

  claim every key: K {
    every tag: Text {
      is_supported(collection.implied, collection.direct_after(report, key), tag)
        == is_supported(collection.implied, direct(key), tag)
    }
  } by {
    prove is_difference(report.get(key), collection.direct_list(key), each => direct(key).has(each))

    implying.same_tags_support_same(
      collection.implied,
      collection.direct_after(report, key),
      direct(key),
    )
  }
}

// Changes that were found to be free of clashes leave none.
proof fn changes_leave_no_clash<K: Key + Ordered + Copy + Owned>(
  before: Collection<K>,
  items: Items<K>,
  report: Report<K>,
) {
  require every key, _ in report { before.is_clash_free(before.direct_after(report, key)) }
  require every key, change in report {
    items.has_changed(before.items, before.implied, key, change)
  }

  claim every key, _ in report {
    items.by_key.get(key) is some(item) and is_consistent(before.families, item.tags)
  } by {
    prove every tag in items.by_key[key].direct { before.direct_after(report, key).has(tag) }

    implying.same_tags_support_same(
      before.implied,
      items.by_key[key].direct,
      before.direct_after(report, key),
    )
  }
}

// A move to tags that don't clash leaves an item with no clash, if nothing else is attached.
pub proof fn move_leaves_no_clash<K: Key + Ordered + Copy + Owned>(
  collection: Collection<K>,
  selection: Selection<K>,
  request: Edit,
  key: K,
) {
  require request.attach.is_empty(), collection.is_clash_free(request.move_to), collection.has(key)
  claim collection.is_clash_free(collection.direct_after_edit(selection, request, key))

  rules = collection.implied
  after = collection.direct_after_edit(selection, request, key)
  if collection.items.is_selected(selection, key) {
    kept = collection.direct_list(key)
      .filter(tag => not is_detached(rules, collection.families, request, tag))
    implying.support_splits(rules, after, kept, request.move_to)
    implying.less_supports_less(rules, kept, rules, collection.direct_list(key))
    implying.support_has_a_source(rules, kept)
    prove collection.is_clash_free(kept)
    prove every one: Text {
      every other: Text {
        if is_supported(rules, kept, one) and is_supported(rules, request.move_to, other) {
          not excludes(collection.families, one, other)
        }
      }
    }
  }
}

// A tag that a move detaches couldn't have stayed beside the move's tags.
pub proof fn detached_tag_would_clash<K: Key + Ordered + Copy + Owned>(
  collection: Collection<K>,
  selection: Selection<K>,
  request: Edit,
  key: K,
  tag: Text,
) {
  require request.drop.is_empty(), collection.has_direct_tag(key, tag)
  require not collection.direct_after_edit(selection, request, key).has(tag)
  claim not collection.is_clash_free([tag] + request.move_to)

  rules = collection.implied
  implying.less_supports_less(rules, [tag], rules, [tag] + request.move_to)
  implying.less_supports_less(rules, request.move_to, rules, [tag] + request.move_to)
}

// Nothing has happened since a fresh report.
pub proof fn fresh_report_is_good<K: Key + Ordered + Copy + Owned>(
  collection: Collection<K>,
  report: Report<K>,
) {
  require collection.is_fresh(report)
  claim every tag: Text { not collection.is_out_of_date(report, tag) }
  claim every key, change in report {
    not change.stamp.is_before_removal(collection.items.removals_before(key))
  }
}

// Direct tags that an item has, in any order, are free of clashes.
pub proof fn own_tags_are_clash_free<K: Key + Ordered + Copy + Owned>(
  collection: Collection<K>,
  key: K,
  direct: [Text],
) {
  require collection.has(key), every tag in direct { collection.direct_list(key).has(tag) }
  claim collection.is_clash_free(direct)

  implying.less_supports_less(
    collection.implied,
    direct,
    collection.implied,
    collection.direct_list(key),
  )
}

// An item that has a tag already has all that it leads to, and so has room for it.
proof fn held_tag_brings_nothing<K: Key + Ordered + Copy + Owned>(
  collection: Collection<K>,
  held: Text,
) {
  claim every key: K {
    if collection.has_tag(key, held) {
      collection.has_room_for(key, held) and every tag: Text {
        if is_supported(collection.implied, [held], tag) { collection.has_tag(key, tag) }
      }
    }
  } by {
    if collection.has_tag(key, held) {
      rules = collection.implied
      implying.support_carries_over(rules, [held], rules, collection.items.by_key[key].direct)
    }
  }
}

// After a new implication, each item has just the tags that are now supported, and no clash.
proof fn implied_items_are_as_foreseen<K: Key + Ordered + Copy + Owned>(
  before: Collection<K>,
  items: Items<K>,
  rules: Implications,
  affected: [K],
  tag: Text,
  implied: Text,
) {
  require rules.is_after_adding(before.implied, tag, implied), rules.has(tag, implied)
  require items.has_gained(before.items, before.implied, affected, implied)
  require every key in affected { before.has_room_for(key, implied) }
  require every key: K {
    affected.has(key) == (before.has_tag(key, tag) and not before.has_tag(key, implied))
  }

  claim every key, item in items.by_key {
    is_closure(rules, item.direct, item.tags) and is_consistent(before.families, item.tags)
  } by {
    was = before.items.by_key[key]
    implying.support_is_closed(before.implied, was.direct)
    if was.tags.has(tag) {
      held_tag_brings_nothing(before, implied)
      prove every each: Text {
        item.tags.has(each) == (was.tags.has(each) or is_supported(before.implied, [implied], each))
      }

      prove before.has_room_for(key, implied)
      implying.gains_are_exact(before.implied, rules, tag, implied, item.direct)
    } else {
      implying.unreached_change_is_harmless(before.implied, rules, tag, item.direct, item.tags)
    }
  }
}

// An item that a rename passes over would keep its tags, and have no clash.
proof fn unaffected_items_keep_their_tags<K: Key + Ordered + Copy + Owned>(
  collection: Collection<K>,
  affected: [K],
  old_name: Text,
  new_name: Text,
) {
  require every key: K {
    affected.has(key) == collection.is_affected(key, old_name, new_name)
  }

  claim every key: K {
    if not affected.has(key) {
      collection.has_room_for_rename(key, old_name, new_name) and every tag: Text {
        collection.has_tag_after_rename(key, old_name, new_name, tag)
          == collection.has_tag(key, tag)
      }
    }
  } by {
    if not affected.has(key) and collection.has_tag(key, new_name) {
      held_tag_brings_nothing(collection, new_name)
      implying.adds_only_itself(
        collection.implied,
        collection.items.by_key[key].direct,
        [old_name, new_name],
        old_name,
      )
    }
  }
}

// After a rename, each item has the tags that were foreseen, and they're just those now supported.
proof fn renamed_items_are_as_foreseen<K: Key + Ordered + Copy + Owned>(
  before: Collection<K>,
  items: Items<K>,
  implied: Implications,
  affected: [K],
  old_name: Text,
  new_name: Text,
) {
  require implying.are_two_names(old_name, new_name)
  require implying.is_renamed(implied, before.implied, old_name, new_name)
  require items.is_renamed(before.items, implied, affected, old_name, new_name)
  require every key: K {
    affected.has(key) == before.is_affected(key, old_name, new_name)
  }

  claim every key, item in items.by_key {
    has_renamed_tags(item.direct, before.direct_list(key), old_name, new_name)
      and is_closure(implied, item.direct, item.tags)
      and every tag: Text {
        item.tags.has(tag) == before.has_tag_after_rename(key, old_name, new_name, tag)
      }
  } by {
    was = before.items.by_key[key]

    // An item that was passed over never had the old name. Without this, the search is slow.
    prove has_renamed_tags(item.direct, was.direct, old_name, new_name) by {
      implying.support_is_closed(before.implied, was.direct)
      prove affected.has(key) or not was.direct.has(old_name)
    }

    implying.rename_supports_as_foreseen(
      before.implied, implied, old_name, new_name, was.direct, item.direct,
    )

    // The search is slow without this too.
    prove every tag: Text {
      is_supported(implied, item.direct, tag)
        == before.has_tag_after_rename(key, old_name, new_name, tag)
    }

    unaffected_items_keep_their_tags(before, affected, old_name, new_name)
  }

  // The same, for keys with no item too.
  claim every key: K { items.by_key.has(key) == before.has(key) }
  claim every key: K {
    every tag: Text {
      items.has_tag(key, tag) == before.has_tag_after_rename(key, old_name, new_name, tag)
    }
  }
}

// Items that had room for a rename have no clash after it.
proof fn renamed_items_have_no_clash<K: Key + Ordered + Copy + Owned>(
  before: Collection<K>,
  items: Items<K>,
  families: Families,
  old_name: Text,
  new_name: Text,
) {
  require old_name != new_name, families.is_after_renaming(before.families, old_name, new_name)
  require every key: K { before.has_room_for_rename(key, old_name, new_name) }
  require every key, item in items.by_key {
    every tag: Text {
      item.tags.has(tag) == before.has_tag_after_rename(key, old_name, new_name, tag)
    }
  }

  claim every _, item in items.by_key { is_consistent(families, item.tags) }
}

// An unused name brings an item no tag but itself, and no clash.
pub proof fn unused_name_adds_nothing<K: Key + Ordered + Copy + Owned>(
  collection: Collection<K>,
  old_name: Text,
  new_name: Text,
) {
  require not collection.mentions(new_name)
  claim every key: K {
    collection.has_room_for_rename(key, old_name, new_name) and every tag: Text {
      collection.has_tag_after_rename(key, old_name, new_name, tag)
        == (tag != old_name
          and collection.has_tag(key, if tag == new_name { old_name } else { tag }))
    }
  } by {
    if collection.has_tag(key, old_name) {
      implying.adds_only_itself(
        collection.implied,
        collection.items.by_key[key].direct,
        [old_name, new_name],
        new_name,
      )
    }
  }
}

// Swapping two tags in both a query and a collection doesn't change which items match.
pub proof fn swapped_query_matches_same<K: Key + Ordered + Copy + Owned>(
  before: Collection<K>,
  after: Collection<K>,
  one: Text,
  other: Text,
  wanted: Query,
  swapped: Query,
) {
  require after.has_swapped_tags(before, one, other), swapped.has_swapped_tags(wanted, one, other)
  claim every key: K { after.is_match(key, swapped) == before.is_match(key, wanted) } by {
    if before.has(key) {
      query.swap_keeps_answer(
        swapped,
        wanted,
        one,
        other,
        after.items.by_key[key].tags,
        before.items.by_key[key].tags,
      )
    }
  }
}

// An item that has the old name would have the new one.
pub proof fn new_name_is_kept<K: Key + Ordered + Copy + Owned>(
  collection: Collection<K>,
  old_name: Text,
  new_name: Text,
) {
  claim every key: K {
    if old_name != new_name and collection.has_tag(key, old_name) {
      collection.has_tag_after_rename(key, old_name, new_name, new_name)
    }
  }
}

// A collection that doesn't mention the old name is already as a rename would leave it.
pub proof fn unused_name_needs_no_change<K: Key + Ordered + Copy + Owned>(
  collection: Collection<K>,
  old_name: Text,
  new_name: Text,
) {
  claim if old_name != new_name and not collection.mentions(old_name) {
    collection.is_after_rename(collection, old_name, new_name)
  }

  if not collection.mentions(old_name) {
    unaffected_items_keep_their_tags(collection, [], old_name, new_name)
    direct_tags_are_held(collection)
  }
}

// Renaming to an unused name and back gives the same items, direct tags and rules.
pub proof fn renaming_back_restores<K: Key + Ordered + Copy + Owned>(
  before: Collection<K>,
  halfway: Collection<K>,
  after: Collection<K>,
  old_name: Text,
  new_name: Text,
) {
  require not before.mentions(new_name)
  require if old_name == new_name {
    identical(after, before)
  } else {
    halfway.is_after_rename(before, old_name, new_name)
      and after.is_after_rename(halfway, new_name, old_name)
  }

  claim after.is_part_of(before) and before.is_part_of(after)

  prove every key: K { not before.has_direct_tag(key, new_name) }
}

proof fn direct_tags_are_held<K: Key + Ordered + Copy + Owned>(collection: Collection<K>) {
  claim every key, item in collection.items.by_key {
    every tag in item.direct { collection.has_tag(key, tag) }
  }
}

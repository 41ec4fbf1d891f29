// Lemmas about implications and families.

part of tagged

// An item that has a tag already has all that it leads to, and so has room for it.
proof fn held_tag_brings_nothing<K: Key + Ordered + Copy + Owned>(
  collection: Collection<K>,
  held: Text,
) {
  claim every key: K {
    if collection.has_tag(key, held) {
      collection.has_room_for(key, held) and every tag: Text {
        if is_supported(collection.implied, [held], tag) { collection.has_tag(key, tag) }
      }
    }
  } by {
    if collection.has_tag(key, held) {
      rules = collection.implied
      implying.support_carries_over(rules, [held], rules, collection.items.by_key[key].direct)
    }
  }
}

// After a new implication, each item has just the tags that are now supported, and no clash.
proof fn implied_items_are_as_foreseen<K: Key + Ordered + Copy + Owned>(
  before: Collection<K>,
  items: Items<K>,
  rules: Implications,
  affected: [K],
  tag: Text,
  implied: Text,
) {
  require rules.is_after_adding(before.implied, tag, implied), rules.has(tag, implied)
  require items.has_gained(before.items, before.implied, affected, implied)
  require every key in affected { before.has_room_for(key, implied) }
  require every key: K {
    affected.has(key) == (before.has_tag(key, tag) and not before.has_tag(key, implied))
  }

  claim every key, item in items.by_key {
    is_closure(rules, item.direct, item.tags) and is_consistent(before.families, item.tags)
  } by {
    was = before.items.by_key[key]
    implying.support_is_closed(before.implied, was.direct)
    if was.tags.has(tag) {
      held_tag_brings_nothing(before, implied)
      prove every each: Text {
        item.tags.has(each) == (was.tags.has(each) or is_supported(before.implied, [implied], each))
      }

      prove before.has_room_for(key, implied)
      implying.gains_are_exact(before.implied, rules, tag, implied, item.direct)
    } else {
      implying.unreached_change_is_harmless(before.implied, rules, tag, item.direct, item.tags)
    }
  }
}

// After an implication is withdrawn, each item has just the tags that are now supported. None has
// gained a tag, so none has a clash.
proof fn refreshed_items_are_as_foreseen<K: Key + Ordered + Copy + Owned>(
  before: Collection<K>,
  items: Items<K>,
  rules: Implications,
  affected: [K],
  tag: Text,
  implied: Text,
) {
  require rules.is_after_removing(before.implied, tag, implied)
  require items.is_refreshed(before.items, rules, affected)
  require every key: K { affected.has(key) == before.has_tag(key, tag) }

  claim every key, item in items.by_key {
    is_closure(rules, item.direct, item.tags) and is_consistent(before.families, item.tags)
  } by {
    was = before.items.by_key[key]

    // An importer's proof needs this spelled out.
    implying.support_is_closed(before.implied, was.direct)
    if was.tags.has(tag) {
      implying.less_supports_less(rules, was.direct, before.implied, was.direct)
      prove every each in item.tags { was.tags.has(each) }
    } else {
      implying.unreached_change_is_harmless(before.implied, rules, tag, item.direct, item.tags)
    }
  }
}

// Items that had room for a family's new members have no clash once those have joined it.
proof fn new_members_leave_no_clash<K: Key + Ordered + Copy + Owned>(
  before: Collection<K>,
  families: Families,
  family: Text,
  joining: Set<Text>,
) {
  require every _, item in before.items.by_key {
    has_one_at_most(before.families, family, joining, item.tags)
  }

  require every tag: Text {
    every name: Text {
      if families.has(tag, name) {
        before.families.has(tag, name) or (name == family and joining.has(tag))
      }
    }
  }

  claim every _, item in before.items.by_key { is_consistent(families, item.tags) }
}

// What the calls of several features share.

part of tagged

fn conflict<K: Copy + Owned>(item: K, clash: Clash) -> Conflict<K> {
  Conflict { item, family: clash.family, first: clash.first, second: clash.second }
}

// Returns an item's direct tags as they're stored, or no tags if there's no such item.
fn Collection.direct_list(self, key: K) -> List<Text> {
  if @items.by_key.get(key) is some(item) { item.direct } else { [] }
}

// The terms of the claims.

pub spec fn Collection.has_implication(self, tag: Text, implied: Text) -> Bool {
  @implied.has(tag, implied)
}

pub spec fn Collection.has_member(self, family: Text, tag: Text) -> Bool {
  @families.has(tag, family)
}

pub spec fn Collection.is_match(self, key: K, wanted: Query) -> Bool {
  @items.by_key.get(key) is some(item) and wanted.is_met_by(item.tags)
}

// Whether the rules, and all the items but this one, are as they were.
pub spec fn Collection.differs_only_at(self, before: Collection<K>, key: K) -> Bool {
  identical(@implied, before.implied) and identical(@families, before.families) and every other: K {
    other == key or identical(@items.by_key.get(other), before.items.by_key.get(other))
  }
}

// Whether there are the same items as before, each with the same direct tags.
pub spec fn Collection.has_same_direct_tags(self, before: Collection<K>) -> Bool {
  every key: K {
    @has(key) == before.has(key)
      and every tag: Text { @has_direct_tag(key, tag) == before.has_direct_tag(key, tag) }
  }
}

// Whether everything that this collection was told, `whole` was told too.
pub spec fn Collection.is_part_of(self, whole: Collection<K>) -> Bool {
  (every key: K {
    if @has(key) { whole.has(key) }
  })
    and (every key: K {
      every tag: Text {
        if @has_direct_tag(key, tag) { whole.has_direct_tag(key, tag) }
      }
    })
    and (every one: Text {
      every other: Text {
        if @has_implication(one, other) { whole.has_implication(one, other) }
      }
    })
    and every family: Text {
      every tag: Text {
        if @has_member(family, tag) { whole.has_member(family, tag) }
      }
    }
}

// Whether a refusal names two tags of one family that an item with these direct tags would have.
pub spec fn Collection.is_clash(self, refusal: Conflict<K>, direct: [Text]) -> Bool {
  refusal.first < refusal.second and every tag in [refusal.first, refusal.second] {
    @families.has(tag, refusal.family) and is_supported(@implied, direct, tag)
  }
}

// Whether a refusal names two tags of one family that its item would have if it were given these.
pub spec fn Collection.is_clash_on_adding(self, refusal: Conflict<K>, added: [Text]) -> Bool {
  refusal.first < refusal.second and every tag in [refusal.first, refusal.second] {
    @families.has(tag, refusal.family)
      and (@has_tag(refusal.item, tag) or is_supported(@implied, added, tag))
  }
}

// Whether an item with these direct tags would have no two tags of one family.
pub spec fn Collection.is_clash_free(self, direct: [Text]) -> Bool {
  is_consistent_where(@families, tag => is_supported(@implied, direct, tag))
}

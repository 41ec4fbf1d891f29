// The workings of `imply` and `exclude`.

part of tagged

// Fails for the first of these items that would have two tags of one family if it gained this one.
inline fn Collection.refuse_implied_clashes(self, keys: [K], implied: Text) fails Conflict<K> {
  claim if succeeds {
    every key in keys { @has_room_for(key, implied) }
  }

  claim if fails Conflict(refusal) {
    @is_clash_on_adding(refusal, [implied]) and any at in 0..keys.size {
      keys[at] == refusal.item and every done in keys[..at] { @has_room_for(done, implied) }
    }
  }

  // `implied` may lead to many tags, so they're only worked out if an item would gain them.
  if keys.is_empty() { return }
  reached = closure(@implied, [implied])

  // Only a tag that's in a family can clash, so most implications needn't look at any item.
  if not reached.any(tag => @families.has_links(tag)) { return }

  // This is the same for every item, so it's only worked out once.
  reached_has_clash = find_clash(@families, reached) is not none
  for at, key in keys {
    invariant every done in keys[..at] { @has_room_for(done, implied) }

    item = @items.item(key)
    found = check_implication(@implied, @families, item, implied, reached, reached_has_clash)
    if found is some(clash) { fail conflict(key, clash) }
  }
}

// Fails for an item that would have two tags of a family once these new members had joined it.
inline fn Collection.refuse_family_clashes(self, family: Text, joining: Set<Text>)
    fails Conflict<K> {
  spec is_ready = every tag in joining { not @families.has(tag, family) }

  claim if is_ready and succeeds {
    every _, item in @items.by_key { has_one_at_most(@families, family, joining, item.tags) }
  }

  claim if fails Conflict(refusal) {
    if is_ready {
      refusal.family == family
        and refusal.first < refusal.second
        and every tag in [refusal.first, refusal.second] {
          @has_tag(refusal.item, tag) and (joining.has(tag) or @families.has(tag, family))
        }
    }
  }

  // Any clash involves a new member, so only their items are checked.
  for tag in joining {
    invariant every _, item in @items.by_key {
      if is_ready and (any done in joining { not _rest.has(done) and item.tags.has(done) }) {
        has_one_at_most(@families, family, joining, item.tags)
      }
    }

    keys = @items.keys_with(tag)
    for at, key in keys {
      invariant if is_ready {
        every done in keys[..at] {
          has_one_at_most(@families, family, joining, @items.by_key[done].tags)
        }
      }

      item = @items.item(key)
      prove is_closure(@implied, item.direct, item.tags) and item.tags.has(tag)
      found = check_family(@implied, @families, item, family, joining, tag)
      if found is some(clash) { fail conflict(key, clash) }
    }
  }
}

// The terms of the claims.

// Whether an item could be given a tag, and all that it implies, with no two tags in one family.
pub spec fn Collection.has_room_for(self, key: K, added: Text) -> Bool {
  is_consistent_where(@families, tag => @has_tag(key, tag) or is_supported(@implied, [added], tag))
}

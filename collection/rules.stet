// The workings of `imply` and `exclude`.

part of tagged

// Fails for the first of these items that would have two tags of one family if it gained this one.
inline fn Collection.refuse_implied_clashes(self, keys: [K], implied: Text) fails Conflict<K> {
  claim if succeeds {
    every key in keys { @has_room_for(key, implied) }
  }

  claim if fails Conflict(refusal) {
    @is_clash_on_adding(refusal, [implied]) and any at in 0..keys.size {
      keys[at] == refusal.item and every done in keys[..at] { @has_room_for(done, implied) }
    }
  }

  // `implied` may lead to many tags, so they're only worked out if an item would gain them.
  if keys.is_empty() { return }
  reached = closure(@implied, [implied])
  if not reached.any(tag => @families.has_links(tag)) { return }
  is_possible = find_clash(@families, reached) is none
  for at, key in keys {
    invariant every done in keys[..at] { @has_room_for(done, implied) }

    found = check_implication(@implied, @families, @items.item(key), implied, reached, is_possible)
    if found is some(clash) { fail conflict(key, clash) }
  }
}

// The terms of the claims.

// Whether an item could be given a tag, and all that it implies, with no two tags in one family.
pub spec fn Collection.has_room_for(self, key: K, added: Text) -> Bool {
  every one: Text {
    every other: Text {
      every family: Text {
        if (@has_tag(key, one) or is_supported(@implied, [added], one))
            and (@has_tag(key, other) or is_supported(@implied, [added], other))
            and @families.has(one, family)
            and @families.has(other, family) {
          one == other
        }
      }
    }
  }
}

// The workings of `rename_tag`.

part of tagged

// Returns whether a tag is on any item or in any rule.
fn Collection.is_in_use(self, tag: Text) -> Bool {
  claim result == @mentions(tag)

  @items.any_has_tag(tag) or @families.has_links(tag) or @implied.mentions(tag)
}

// Returns the keys of the items that a rename could change or be refused for, in ascending order.
// Those that only have the new name matter if the old one brings it a further tag or family.
fn Collection.affected_by_rename(self, old_name: Text, new_name: Text) -> List<K> {
  claim every key: K { result.has(key) == @is_affected(key, old_name, new_name) }
  claim every i in 0..result.size {
    every j in 0..i { result[j] < result[i] }
  }

  if not @items.any_has_tag(new_name) or not @brings_more(old_name, new_name) {
    return @items.keys_with(old_name)
  }

  @items.matching(:any_of([:tag(old_name), :tag(new_name)]))
}

// Returns whether a merge would put the new name in a further family, or lead it to a further tag.
fn Collection.brings_more(self, old_name: Text, new_name: Text) -> Bool {
  claim result == @has_further_rule(old_name, new_name)

  if @families.get(old_name) is some(names)
      and names.any(family => not @families.has(new_name, family)) {
    return true
  }

  implied = @implied.get(old_name) else return false
  reached = closure(@implied, [new_name])
  implied.any(tag => tag != old_name and not reached.has(tag))
}

// Fails for the first of these items that a rename would leave with two tags of one family.
inline fn Collection.refuse_rename_clashes(self, keys: [K], old_name: Text, new_name: Text)
    fails Conflict<K> {
  spec is_ready = old_name != new_name
    and every key in keys { @has_tag(key, old_name) or @has_tag(key, new_name) }

  claim if is_ready and succeeds {
    every key in keys { @has_room_for_rename(key, old_name, new_name) }
  }

  claim if fails Conflict(refusal) {
    if is_ready {
      @is_clash_on_rename(refusal, old_name, new_name) and any at in 0..keys.size {
        keys[at] == refusal.item
          and every done in keys[..at] { @has_room_for_rename(done, old_name, new_name) }
      }
    }
  }

  // An item that has either name gains what the other one implies. That may be many tags, so
  // they're only worked out if there's such an item.
  if keys.is_empty() { return }
  reached = closure(@implied, [old_name, new_name])
  proof implying.support_is_closed(@implied, [old_name, new_name])
  for at, key in keys {
    invariant if is_ready {
      every done in keys[..at] { @has_room_for_rename(done, old_name, new_name) }
    }

    item = @items.item(key)

    // Without this, the search for a proof is slow.
    prove if is_ready {
      reached.has(old_name) and reached.has(new_name) and every tag: Text {
        @has_tag_after_rename(key, old_name, new_name, tag)
          == (tag != old_name and (item.tags.has(tag) or reached.has(tag)))
      }
    }

    found = check_merge(@implied, @families, item, old_name, new_name, reached)
    if found is some(clash) { fail conflict(key, clash) }
  }
}

// The terms of the claims.

// Whether a tag is on any item or in any rule.
pub spec fn Collection.mentions(self, tag: Text) -> Bool {
  (any key: K { @has_tag(key, tag) }) or any other: Text {
    @implied.has(tag, other) or @implied.has(other, tag) or @families.has(tag, other)
  }
}

pub spec fn Collection.has_tag_after_rename(
  self,
  key: K,
  old_name: Text,
  new_name: Text,
  tag: Text,
) -> Bool {
  implying.is_held_after_rename(@implied, each => @has_tag(key, each), old_name, new_name, tag)
}

// Whether there are the same items as before, and they and the rules have the new name for the old.
pub spec fn Collection.is_after_rename(
  self,
  before: Collection<K>,
  old_name: Text,
  new_name: Text,
) -> Bool {
  implying.is_renamed(@implied, before.implied, old_name, new_name)
    and @families.is_after_renaming(before.families, old_name, new_name)
    and (every key: K { @has(key) == before.has(key) })
    and (every key: K {
      has_renamed_tags(@direct_list(key), before.direct_list(key), old_name, new_name)
    })
    and every key: K {
      every tag: Text {
        @has_tag(key, tag) == before.has_tag_after_rename(key, old_name, new_name, tag)
      }
    }
}

// Whether a rename would leave an item with no two tags of one family.
pub spec fn Collection.has_room_for_rename(self, key: K, old_name: Text, new_name: Text) -> Bool {
  is_consistent_after_rename(
    @families,
    old_name,
    new_name,
    tag => @has_tag_after_rename(key, old_name, new_name, tag),
  )
}

// Whether a refusal names two tags of one family that its item would have after a rename.
pub spec fn Collection.is_clash_on_rename(
  self,
  refusal: Conflict<K>,
  old_name: Text,
  new_name: Text,
) -> Bool {
  refusal.first < refusal.second and every tag in [refusal.first, refusal.second] {
    is_member_after_rename(@families, old_name, new_name, refusal.family, tag)
      and @has_tag_after_rename(refusal.item, old_name, new_name, tag)
  }
}

// Whether there are the same items as before, with each of two tags in the other's place.
pub spec fn Collection.has_swapped_tags(
  self,
  before: Collection<K>,
  one: Text,
  other: Text,
) -> Bool {
  every key: K {
    @has(key) == before.has(key)
      and @has_tag(key, one) == before.has_tag(key, other)
      and @has_tag(key, other) == before.has_tag(key, one)
      and every tag: Text {
        tag == one or tag == other or @has_tag(key, tag) == before.has_tag(key, tag)
      }
  }
}

spec fn Collection.is_affected(self, key: K, old_name: Text, new_name: Text) -> Bool {
  @has_tag(key, old_name) or (@has_tag(key, new_name) and @has_further_rule(old_name, new_name))
}

// Whether the old name is in a family that the new one isn't, or implies another tag that the new
// one doesn't lead to.
spec fn Collection.has_further_rule(self, old_name: Text, new_name: Text) -> Bool {
  (any family: Text {
    @families.has(old_name, family) and not @families.has(new_name, family)
  })
    or any tag: Text {
      @implied.has(old_name, tag)
        and tag != old_name
        and not is_supported(@implied, [new_name], tag)
    }
}

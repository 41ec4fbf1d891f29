// The items and their index, which only change together.

import ./edits { Change, Report, Selection }
import ./implications { Implications, closure, closure_beyond, is_closed, is_closure, is_supported }
import ./index { Index, add_tags, candidates, reindex }
import ./names { has_renamed_tags, renamed_tags }
import ./query { Query }
import ./stamps { Tally, one_more }

// `tags` has the direct tags and all that they imply. It's worked out afresh whenever a tag may go,
// since counting each tag's supporters would let a cycle of implications support itself.
pub data Item {
  direct: List<Text>,
  tags: Set<Text>,
  removals_before: Tally,  // How many items had been removed when this one was added.
}

pub type Items<K: Key + Ordered + Copy + Owned> {
  pub readonly by_key: Map<K, Item>,
  index: Index<K>,
  pub readonly removals: Tally,
}
  // The index always agrees with the items.
  claim every tag: Text {
    every key: K { @index.has(tag, key) == @has_tag(key, tag) }
  }

  claim every _, item in @by_key { item.removals_before <= @removals }

  // Retagging an item doesn't make it a new one.
  claim every pub method except [remove] { @has_same_removals(old self) }

pub fn Items.new() -> Items<K> { Items { by_key: Map(), index: Index<K>.new(), removals: 0 } }

pub fn Items.has_tag(self, key: K, tag: Str) -> Bool {
  @by_key.get(key) is some(item) and item.tags.has(tag)
}

pub fn Items.any_has_tag(self, tag: Str) -> Bool {
  claim result == any key: K { @has_tag(key, tag) }

  @index.has_links(tag)
}

// Returns an item whose key came from the index or a search. proved.stet shows that no call reaches
// the panic. With `@by_key[key]` in its place, a user's release would reject the package.
// A method that's handed such keys is `inline`, so that a user's proof sees where they came from.
pub fn Items.item(self, key: K) -> read Item { item_in(@by_key, key) }

fn item_in<K: Key>(by_key: Map<K, Item>, key: K) -> edit Item {
  by_key.get(key) else panic("the index has a key with no item")
}

// Gives an item these direct tags, where `tags` has them and all that they imply. It adds the item
// if it's new.
pub fn Items.put(edit self, key: K, take direct: List<Text>, take tags: Set<Text>) {
  claim @by_key.get(key) is some(stored)
    and identical(stored.direct, old direct)
    and identical(stored.tags, old tags)

  claim every other: K {
    other == key or identical(@by_key.get(other), (old @by_key).get(other))
  }

  edit stored =
    @by_key.get_or_insert(key, Item { direct: [], tags: Set(), removals_before: @removals })
  reindex(edit @index, key, stored.tags, tags)
  stored = Item { direct, tags, removals_before: stored.removals_before }
}

// Gives an item these direct tags, and works out what they imply.
pub fn Items.retag(edit self, implications: Implications, key: K, take direct: List<Text>) {
  claim @by_key.get(key) is some(stored)
    and identical(stored.direct, old direct)
    and is_closure(implications, stored.direct, stored.tags)

  claim every other: K {
    other == key or identical(@by_key.get(other), (old @by_key).get(other))
  }

  tags = closure(implications, direct)
  @put(key, direct, tags)
}

pub fn Items.remove(edit self, key: K) -> Bool {
  claim result == (old @by_key).has(key) and not @by_key.has(key)
  claim @removals == if result { one_more(old @removals) } else { old @removals }
  claim every other: K {
    other == key or identical(@by_key.get(other), (old @by_key).get(other))
  }

  item = @by_key.swap_remove(key) else return false
  reindex(edit @index, key, item.tags, Set())
  @removals = one_more(@removals)
  true
}

// Gives these items an implied tag and all that it leads to, without going through their own.
pub inline fn Items.add_implied(edit self, implications: Implications, keys: [K], implied: Text) {
  claim if keys.all_distinct(key => key) { @has_gained(old self, implications, keys, implied) }

  for at, key in keys {
    invariant if keys.all_distinct(each => each) {
      @has_gained(old self, implications, keys[..at], implied)
    }

    invariant @has_same_removals(old self)

    edit item = item_in(edit @by_key, key)
    add_tags(edit @index, key, edit item.tags, closure_beyond(implications, item.tags, implied))
  }
}

// Works out these items' tags again, after an implication has been withdrawn.
pub inline fn Items.refresh(edit self, implications: Implications, keys: [K]) {
  claim @is_refreshed(old self, implications, keys)

  for at, key in keys {
    invariant @is_refreshed(old self, implications, keys[..at])

    @retag(implications, key, @item(key).direct)
  }
}

// Makes a report's changes to its items.
pub inline fn Items.apply(edit self, implications: Implications, report: Report<K>) {
  claim every key: K {
    if report.get(key) is some(change) {
      @has_changed(old self, implications, key, change)
    } else {
      identical(@by_key.get(key), (old @by_key).get(key))
    }
  }

  for key, change in report {
    invariant every each: K {
      if report.get(each) is some(made) and not _rest.has(each) {
        @has_changed(old self, implications, each, made)
      } else {
        identical(@by_key.get(each), (old @by_key).get(each))
      }
    }

    @retag(implications, key, change.applied_to(@item(key).direct))
  }
}

// Renames a direct tag of these items and works out their tags again, by the renamed implications.
pub inline fn Items.rename(
  edit self,
  implications: Implications,
  keys: [K],
  old_name: Text,
  new_name: Text,
) {
  claim @is_renamed(old self, implications, keys, old_name, new_name)

  for at, key in keys {
    invariant @is_renamed(old self, implications, keys[..at], old_name, new_name)

    @retag(implications, key, renamed_tags(@item(key).direct, old_name, new_name))
  }
}

// Returns the keys of the selected items, each once and in ascending order.
pub fn Items.selected(self, selection: Selection<K>) -> List<K> {
  claim every key: K { result.has(key) == @is_selected(selection, key) }
  claim every i in 0..result.size {
    every j in 0..i { result[j] < result[i] }
  }

  match selection {
    :matching(query) => @matching(query)
    :keys(keys) => Set.of(keys).into_list().filter(key => @by_key.has(key)).sorted()
  }
}

// Returns the keys of the items that match a query, in ascending order.
pub fn Items.matching(self, query: Query) -> List<K> {
  claim every key: K {
    result.has(key) == (@by_key.get(key) is some(item) and query.is_met_by(item.tags))
  }

  claim every i in 0..result.size {
    every j in 0..i { result[j] < result[i] }
  }

  possible = if candidates(@index, query) is some(few) { few.keys() } else { @by_key.keys() }
  prove every i in 0..possible.size {
    every j in 0..i { possible[j] != possible[i] }
  }

  possible.filter(key => query.matches(@item(key).tags)).sorted()
}

// Returns the keys of the items that have a tag, in ascending order.
pub fn Items.keys_with(self, tag: Str) -> List<K> {
  claim every key: K { result.has(key) == @has_tag(key, tag) }
  claim every i in 0..result.size {
    every j in 0..i { result[j] < result[i] }
  }

  if @index.get(tag) is some(keys) { keys.keys().sorted() } else { [] }
}

// Returns the keys of the items that have one tag and lack another, in ascending order.
pub fn Items.keys_lacking(self, tag: Str, lacked: Str) -> List<K> {
  claim every key: K {
    result.has(key) == (@has_tag(key, tag) and not @has_tag(key, lacked))
  }

  claim every i in 0..result.size {
    every j in 0..i { result[j] < result[i] }
  }

  keys = @index.get(tag) else return []
  if @index.get(lacked) is some(others) {
    keys.keys().filter(key => not others.has(key)).sorted()
  } else {
    keys.keys().sorted()
  }
}

// Returns each tag that's direct on any of these items.
pub inline fn Items.direct_tags_of(self, keys: [K]) -> Set<Text> {
  claim every key in keys {
    @by_key.get(key) is some(item) and every tag in item.direct { result.has(tag) }
  }

  var tags = Set<Text>()
  for key in keys { tags.extend(@item(key).direct) }

  tags
}

// Returns each tag that any of these items has, with the number of them that have it.
pub inline fn Items.count_tags(self, keys: [K]) -> Map<Text, Int> {
  claim every tag: Text {
    (result.get(tag) else 0) == keys.count(key => @has_tag(key, tag))
  }

  claim every _, count in result { count > 0 }

  var counts = Map<Text, Int>()
  for at, key in keys {
    invariant every each: Text {
      (counts.get(each) else 0) == keys[..at].count(done => @has_tag(done, each))
    }

    invariant every _, count in counts { count > 0 }

    spec earlier = counts
    tags = @item(key).tags
    for tag in tags {
      invariant every each: Text {
        (counts.get(each) else 0)
          == (earlier.get(each) else 0) + Int(@has_tag(key, each) and not _rest.has(each))
      }

      invariant every _, count in counts { count > 0 }

      counts.increment(tag)
    }
  }

  counts
}

// How many items had been removed when this key's was added, or will have been if it's added now.
pub spec fn Items.removals_before(self, key: K) -> Int {
  if @by_key.get(key) is some(item) { item.removals_before } else { @removals }
}

// Whether no item has been removed since `before`, or made to look older or newer than it is.
pub spec fn Items.has_same_removals(self, before: Items<K>) -> Bool {
  @removals == before.removals
    and every key: K { @removals_before(key) == before.removals_before(key) }
}

// Whether only these keys' items have changed since `before`, and `is_right` holds of each one's
// old and new values.
spec fn Items.changed_only_at(
  self,
  before: Items<K>,
  keys: [K],
  is_right: fn(Item, Item) -> Bool,
) -> Bool {
  every key: K {
    if keys.has(key) {
      @by_key.get(key) is some(item) and before.by_key.get(key) is some(was) and is_right(was, item)
    } else {
      identical(@by_key.get(key), before.by_key.get(key))
    }
  }
}

// Whether these keys' items have gained all that `implied` leads to, and nothing else has changed
// since `before`.
pub spec fn Items.has_gained(
  self,
  before: Items<K>,
  implications: Implications,
  keys: [K],
  implied: Text,
) -> Bool {
  @changed_only_at(before, keys, (was, item) => {
    item.direct == was.direct
      and if is_closed(implications, was.tags) {
        every tag: Text {
          item.tags.has(tag) == (was.tags.has(tag) or is_supported(implications, [implied], tag))
        }
      }
  })
}

// Whether these keys' items have just the tags that their direct tags support, and nothing else has
// changed since `before`.
pub spec fn Items.is_refreshed(
  self,
  before: Items<K>,
  implications: Implications,
  keys: [K],
) -> Bool {
  @changed_only_at(before, keys, (was, item) => {
    item.direct == was.direct and is_closure(implications, item.direct, item.tags)
  })
}

// Whether these keys' items have had a direct tag renamed and have just the tags that are now
// supported, and nothing else has changed since `before`.
pub spec fn Items.is_renamed(
  self,
  before: Items<K>,
  implications: Implications,
  keys: [K],
  old_name: Text,
  new_name: Text,
) -> Bool {
  @changed_only_at(before, keys, (was, item) => {
    has_renamed_tags(item.direct, was.direct, old_name, new_name)
      and item.direct.all_distinct(tag => tag)
      and is_closure(implications, item.direct, item.tags)
  })
}

pub spec fn Items.is_selected(self, selection: Selection<K>, key: K) -> Bool {
  @by_key.get(key) is some(item) and match selection {
    :matching(query) => query.is_met_by(item.tags)
    :keys(keys) => keys.has(key)
  }
}

// Whether an item has had this change since `before`, and has just the tags that are now supported.
pub spec fn Items.has_changed(
  self,
  before: Items<K>,
  implications: Implications,
  key: K,
  change: Change,
) -> Bool {
  @by_key.get(key) is some(item)
    and before.by_key.get(key) is some(was)
    and item.direct.all_distinct(tag => tag)
    and is_closure(implications, item.direct, item.tags)
    and every tag: Text {
      item.direct.has(tag)
        == (change.gained.has(tag) or (was.direct.has(tag) and not change.lost.has(tag)))
    }
}

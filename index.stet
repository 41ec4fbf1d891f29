// Finds items by their tags, so that a search or a new rule needn't look at every item.

import ./query { Query }
import ./relation { Relation }

// Links each tag to the keys of the items that have it, directly or by implication.
pub type Index<K> = Relation<K>

// Records that an item's tags have changed from `before` to `after`.
pub fn reindex<K: Key + Copy + Owned>(
  edit index: Index<K>,
  key: K,
  before: Set<Text>,
  after: Set<Text>,
) {
  claim every tag: Text {
    every other: K {
      index.has(tag, other)
        == if other == key and before.has(tag) != after.has(tag) {
          after.has(tag)
        } else {
          (old index).has(tag, other)
        }
    }
  }

  for tag in before {
    invariant every each: Text {
      every other: K {
        index.has(each, other)
          == ((old index).has(each, other)
            and not (other == key
              and before.has(each)
              and not after.has(each)
              and not _rest.has(each)))
      }
    }

    if not after.has(tag) { index.remove(tag, key) }
  }

  spec kept = index
  for tag in after {
    invariant every each: Text {
      every other: K {
        index.has(each, other)
          == (kept.has(each, other)
            or (other == key and after.has(each) and not before.has(each) and not _rest.has(each)))
      }
    }

    if not before.has(tag) { index.add(tag, key) }
  }
}

// Returns keys that include every match of a query, or none if the index can't narrow it down.
pub fn candidates<K: Key + Copy + Owned>(index: Index<K>, query: Query) -> Set<K>? {
  claim if result is some(keys) {
    every key in keys {
      any tag: Text { index.has(tag, key) }
    }
  }

  claim if result is some(keys) {
    every key: K {
      every tags: Set<Text> {
        if query.is_met_by(tags) and (every tag in tags { index.has(tag, key) }) { keys.has(key) }
      }
    }
  }

  tags = try cover(index, query)
  var keys = Set<K>()
  for at, tag in tags {
    invariant every key: K {
      keys.has(key) == any done in tags[..at] { index.has(done, key) }
    }

    if index.get(tag) is some(carriers) { keys.add_all(carriers) }
  }

  keys
}

// Returns tags such that every match of a query has at least one, preferring rare ones. Returns
// none if it finds no such tags, as for a query that only says what an item must lack.
fn cover<K: Key + Copy + Owned>(index: Index<K>, query: Query) -> List<Text>? {
  claim if result is some(tags) { covers(tags, query) }

  match query {
    :tag(tag) => [tag]
    :all_of(parts) => {
      options = parts.filter_map(part => cover(index, part))
      try options.min_by(tags => tags.sum(tag => i128(index.get(tag)?.size else 0)))
    }
    :any_of(parts) => {
      var tags = List<Text>()
      for part in parts { tags.append(try cover(index, part)) }
      tags
    }
    :none_of(_) => none
  }
}

// Whether every item that could match the query has one of these tags.
spec fn covers(tags: [Text], query: Query) -> Bool {
  every held: Set<Text> {
    if query.is_met_by(held) {
      any tag in tags { held.has(tag) }
    }
  }
}

// Finds items by their tags, so that a search or a new rule needn't look at every item.

import ./query { Query }
import ./relation { Relation }

// Links each tag to the keys of the items that have it, directly or by implication.
pub type Index<K> = Relation<K>

// Records that an item's tags have changed from `before` to `after`.
pub fn reindex<K: Key + Copy + Owned>(
  edit index: Index<K>,
  key: K,
  before: Set<Text>,
  after: Set<Text>,
) {
  for tag in before {
    if not after.has(tag) { index.remove(tag, key) }
  }

  for tag in after {
    if not before.has(tag) { index.add(tag, key) }
  }
}

// Returns keys that include every match of a query, or none if the index can't narrow it down.
pub fn candidates<K: Key + Copy + Owned>(index: Index<K>, query: Query) -> Set<K>? {
  tags = try cover(index, query)
  var keys = Set<K>()
  for tag in tags {
    if index.get(tag) is some(carriers) { keys.add_all(carriers) }
  }

  keys
}

// Returns tags such that every match of a query has at least one, preferring rare ones. Returns
// none if it finds no such tags, as for a query that only says what an item must lack.
fn cover<K: Key + Copy + Owned>(index: Index<K>, query: Query) -> List<Text>? {
  match query {
    :tag(tag) => [tag]
    :all_of(parts) => {
      covers = parts.filter_map(part => cover(index, part))
      try covers.min_by(tags => tags.sum(tag => index.get(tag)?.size else 0))
    }
    :any_of(parts) => {
      var tags = List<Text>()
      for part in parts { tags.append(try cover(index, part)) }
      tags
    }
    :none_of(_) => none
  }
}

// Finds items by their tags, so that a search or a new rule needn't look at every item.

import ./outline { Outline }
import ./query { Query }
import ./relation { Relation }

// Links each tag to the keys of the items that have it, directly or by implication.
pub type Index<K> = Relation<K>

// Records that an item's tags have changed from `before` to `after`.
pub fn reindex<K: Key + Copy + Owned>(
  edit index: Index<K>,
  key: K,
  before: Set<Text>,
  after: Set<Text>,
) {
  claim every tag: Text {
    every other: K {
      index.has(tag, other)
        == if other == key and before.has(tag) != after.has(tag) {
          after.has(tag)
        } else {
          (old index).has(tag, other)
        }
    }
  }

  for tag in before {
    invariant every each: Text {
      every other: K {
        index.has(each, other)
          == ((old index).has(each, other)
            and not (other == key
              and before.has(each)
              and not after.has(each)
              and not _rest.has(each)))
      }
    }

    if not after.has(tag) { index.remove(tag, key) }
  }

  spec kept = index
  for tag in after {
    invariant every each: Text {
      every other: K {
        index.has(each, other)
          == (kept.has(each, other)
            or (other == key and after.has(each) and not before.has(each) and not _rest.has(each)))
      }
    }

    if not before.has(tag) { index.add(tag, key) }
  }
}

// Adds to an item's tags, and records those that are new to it.
pub fn add_tags<K: Key + Copy + Owned>(
  edit index: Index<K>,
  key: K,
  edit tags: Set<Text>,
  gained: Set<Text>,
) {
  claim every tag: Text { tags.has(tag) == ((old tags).has(tag) or gained.has(tag)) }
  claim every tag: Text {
    every other: K {
      index.has(tag, other)
        == ((old index).has(tag, other)
          or (other == key and tags.has(tag) and not (old tags).has(tag)))
    }
  }

  for tag in gained {
    if tags.add(tag) { index.add(tag, key) }
  }
}

// Returns keys that include every match of a query, or none if the index can't narrow it down.
pub fn candidates<K: Key + Copy + Owned>(index: Index<K>, query: Query) -> Set<K>? {
  claim if result is some(keys) {
    every key in keys {
      any tag: Text { index.has(tag, key) }
    }
  }

  claim if result is some(keys) {
    every key: K {
      every tags: Set<Text> {
        if query.is_met_by(tags) and (every tag in tags { index.has(tag, key) }) { keys.has(key) }
      }
    }
  }

  tags = Set.of(try cover(index, query)).into_list()
  var keys = Set<K>()
  for at, tag in tags {
    invariant every key: K {
      keys.has(key) == any done in tags[..at] { index.has(done, key) }
    }

    if index.get(tag) is some(carriers) { keys.add_all(carriers) }
  }

  keys
}

// Returns tags such that every match of a query has at least one, preferring rare ones. Returns
// none if it finds no such tags, as for a query that only says what an item must lack.
fn cover<K: Key + Copy + Owned>(index: Index<K>, query: Query) -> List<Text>? {
  claim if result is some(tags) { covers(tags, query) }

  outline = Outline.new(query)
  costs = cover_costs(index, outline)
  var tags = List<Text>(), is_needed = List.filled(outline.queries.size, false)
  is_needed[0] = true
  for at, inner in outline.queries {
    // Each match has one of the tags, or matches a query that's still to be covered.
    invariant every held: Set<Text> {
      if query.is_met_by(held) {
        (any tag in tags { held.has(tag) })
          or any i in at..is_needed.size { is_needed[i] and outline.queries[i].is_met_by(held) }
      }
    }

    if not is_needed[at] { continue }
    parts = outline.spans[at]
    match inner {
      :tag(tag) => tags.push(tag)
      :all_of(_) => {
        cheapest = try costs[parts.start..parts.end].find_min_by(cost => cost)
        is_needed[parts.start + cheapest] = true
      }
      :any_of(_) => is_needed[parts.start..parts.end].fill(true)
      :none_of(_) => return none
    }
  }

  tags
}

// Returns how many keys the index would give for each query of an outline. One that it can't narrow
// down costs `Size.largest()`, which is more than any that it can.
fn cover_costs<K: Key + Copy + Owned>(index: Index<K>, outline: Outline) -> List<Size> {
  claim result.size == outline.queries.size

  var costs = List<Size>.filled(outline.queries.size, 0)
  for at, query in reverse outline.queries {
    parts = outline.spans[at]
    costs[at] = match query {
      :tag(tag) => index.get(tag)?.size else 0
      :all_of(_) => costs[parts.start..parts.end].min() else Size.largest()
      :any_of(_) =>
        Size.of(costs[parts.start..parts.end].sum(cost => i128(cost))) else Size.largest()
      :none_of(_) => Size.largest()
    }
  }

  costs
}

// Whether every item that could match the query has one of these tags.
spec fn covers(tags: [Text], query: Query) -> Bool {
  every held: Set<Text> {
    if query.is_met_by(held) {
      any tag in tags { held.has(tag) }
    }
  }
}

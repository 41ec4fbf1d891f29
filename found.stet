// The result of a search.

// `keys` has the matching items' keys, in ascending order. `counts` has each tag that any of those
// items has, in no particular order, with the number of them that have it.
pub data Found<K> { keys: List<K>, counts: Map<Text, Int> }

// Returns how many of the items would be kept if the query were narrowed by this tag.
pub fn Found.count(self, tag: Str) -> Int { @counts.get(tag) else 0 }

// Returns the counts with the largest first, and ties in the order of their tags.
pub fn Found.ranked_counts(self) -> List<(Text, Int)> {
  @counts.map((tag, count) => (tag, count)).sorted_by(((tag, count)) => (-count, tag[..]))
}

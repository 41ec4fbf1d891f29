// The result of a search.

// `keys` has the matching items' keys, in ascending order. `counts` has each tag that any of those
// items has, in no particular order, with the number of them that have it.
pub data Found<K> { keys: List<K>, counts: Map<Text, Int> }

// Returns how many of the items would be kept if the query were narrowed by this tag.
pub fn Found.count(self, tag: Str) -> Int { @counts.get(tag) else 0 }

// Returns the counts with the largest first, and ties in the order of their tags.
pub fn Found.ranked_counts(self) -> List<(Text, Int)> {
  claim result.size == @counts.size
  claim every (tag, count) in result { @counts.get(tag) == count }
  claim every tag, count in @counts { result.has((tag, count)) }
  claim every i in 0..result.size {
    every j in 0..i {
      result[j].1 > result[i].1 or (result[j].1 == result[i].1 and result[j].0 < result[i].0)
    }
  }

  var ranked = @counts.map((tag, count) => (tag, count))
  ranked.sort_with((a, b) => if a.1 == b.1 { a.0 < b.0 } else { a.1 > b.1 })
  ranked
}

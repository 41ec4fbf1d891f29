// The result of a search.

// `keys` has the matching items' keys, in ascending order.
pub data Found<K> { keys: List<K> }

// A collection of keyed items, each filed under any number of tags.

pub module

// K is the type of the items' keys, such as a file's name or an issue's number.
pub type Collection<K: Key + Ordered + Copy + Owned> { items: Map<K, Set<Text>> }

pub fn Collection.new() -> Collection<K> { Collection { items: Map() } }

// Returns the number of items, including those with no tags.
pub fn Collection.size(self) -> Size { @items.size }

pub fn Collection.has(self, key: K) -> Bool { @items.has(key) }

pub fn Collection.has_tag(self, key: K, tag: Str) -> Bool {
  @items.get(key) is some(tags) and tags.has(tag)
}

// Returns an item's tags in ascending order, or none if there's no such item.
pub fn Collection.tags(self, key: K) -> List<Text>? { (try @items.get(key)).keys().sorted() }

// Attaches tags to an item, and adds the item if it's new.
pub fn Collection.tag(edit self, key: K, tags: [Text]) {
  @items.get_or_insert(key, Set()).extend(tags)
}

// Replaces an item's tags, and adds the item if it's new.
pub fn Collection.set_tags(edit self, key: K, tags: [Text]) { @items[key] = Set.of(tags) }

// Detaches a tag, and returns whether it was attached. The item stays, even if it has no tags left.
pub fn Collection.untag(edit self, key: K, tag: Str) -> ignorable Bool {
  edit tags = @items.get(key) else return false
  tags.swap_remove(tag)
}

// Removes an item, and returns whether there was one.
pub fn Collection.remove(edit self, key: K) -> ignorable Bool {
  @items.swap_remove(key) is not none
}

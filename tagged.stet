// A collection of keyed items, each filed under any number of tags.
//
// A tag that you attach to an item is direct. The item also has each tag that its direct tags
// imply, for as long as they do.

pub module

import ./implications { Implications, closure }

// `tags` has the direct tags and all that they imply. It's worked out afresh whenever it might
// shrink, since counting each tag's supporters would let a cycle of implications support itself.
type Item { direct: List<Text>, tags: Set<Text> }

// K is the type of the items' keys, such as a file's name or an issue's number.
pub type Collection<K: Key + Ordered + Copy + Owned> { items: Map<K, Item>, implied: Implications }

pub fn Collection.new() -> Collection<K> {
  Collection { items: Map(), implied: Implications.new() }
}

// Returns the number of items, including those with no tags.
pub fn Collection.size(self) -> Size { @items.size }

pub fn Collection.has(self, key: K) -> Bool { @items.has(key) }

// Returns whether an item has a tag, be it direct or implied.
pub fn Collection.has_tag(self, key: K, tag: Str) -> Bool {
  @items.get(key) is some(item) and item.tags.has(tag)
}

pub fn Collection.has_direct_tag(self, key: K, tag: Text) -> Bool {
  @items.get(key) is some(item) and item.direct.has(tag)
}

// Returns an item's direct and implied tags in ascending order, or none if there's no such item.
pub fn Collection.tags(self, key: K) -> List<Text>? { (try @items.get(key)).tags.keys().sorted() }

// Returns an item's direct tags in ascending order, or none if there's no such item.
pub fn Collection.direct_tags(self, key: K) -> List<Text>? { (try @items.get(key)).direct.sorted() }

// Returns each declared implication as (tag, implied tag), in ascending order.
pub fn Collection.implications(self) -> List<(Text, Text)> { @implied.pairs().sorted() }

// Attaches tags to an item, and adds the item if it's new.
pub fn Collection.tag(edit self, key: K, tags: [Text]) {
  var direct = copy tags
  if @items.get(key) is some(item) { direct.extend(item.direct) }
  @set_tags(key, direct)
}

// Replaces an item's direct tags, and adds the item if it's new.
pub fn Collection.set_tags(edit self, key: K, tags: [Text]) {
  direct = Set.of(tags).into_list()
  @items[key] = Item { tags: closure(@implied, direct), direct }
}

// Detaches a direct tag, and returns whether it was one. The item keeps the tag if another of its
// direct tags implies it, and stays in the collection even if it has no tags left.
pub fn Collection.untag(edit self, key: K, tag: Text) -> ignorable Bool {
  if not @has_direct_tag(key, tag) { return false }
  direct = @items[key].direct.filter(other => other != tag)
  @items[key] = Item { tags: closure(@implied, direct), direct }
  true
}

// Removes an item, and returns whether there was one.
pub fn Collection.remove(edit self, key: K) -> ignorable Bool {
  @items.swap_remove(key) is not none
}

// Declares that every item with `tag` also has `implied`, now and later.
pub fn Collection.imply(edit self, tag: Text, implied: Text) {
  gained = closure(@implied, [implied])
  @implied.add(tag, implied)
  for key in @keys_with(tag) { @items[key].tags.add_all(gained) }
}

// Withdraws an implication, and returns whether it had been declared. Items lose the tags that they
// had only because of it.
pub fn Collection.remove_implication(edit self, tag: Text, implied: Text) -> ignorable Bool {
  if not @implied.remove(tag, implied) { return false }
  for key in @keys_with(tag) { @items[key].tags = closure(@implied, @items[key].direct) }
  true
}

// Returns the keys of the items that have a tag, in ascending order.
fn Collection.keys_with(self, tag: Str) -> List<K> {
  @items.keys().filter(key => @has_tag(key, tag)).sorted()
}

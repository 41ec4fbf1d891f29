// A collection of keyed items, each filed under any number of tags.
//
// A tag that you attach to an item is direct. The item also has each tag that its direct tags
// imply, for as long as they do. A change that would give an item two tags of one family is refused
// with a Conflict, and then nothing changes.

pub module

import ./families { Clash, Families, find_clash, find_clash_on_joining }
import ./found
import ./implications { Implications, closure }
import ./index { Index, candidates, reindex }
import ./query

pub type Query = query.Query
pub type Found<K> = found.Found<K>

// `tags` has the direct tags and all that they imply. It's worked out afresh whenever it might
// shrink, since counting each tag's supporters would let a cycle of implications support itself.
type Item { direct: List<Text>, tags: Set<Text> }

// K is the type of the items' keys, such as a file's name or an issue's number.
pub type Collection<K: Key + Ordered + Copy + Owned> {
  items: Map<K, Item>,
  index: Index<K>,
  implied: Implications,
  families: Families,
}

// Why a change was refused: `item` would have had both `first` and `second`, which are in `family`.
pub data Conflict<K> { item: K, family: Text, first: Text, second: Text }

Conflict<K: Shown> is Shown {
  fn text(self) -> Text {
    "item {@item} can't be both {@first} and {@second}, which exclude each other in {@family}"
  }
}

fn conflict<K: Copy + Owned>(item: K, clash: Clash) -> Conflict<K> {
  Conflict { item, family: clash.family, first: clash.first, second: clash.second }
}

pub fn Collection.new() -> Collection<K> {
  Collection {
    items: Map(),
    index: Index<K>.new(),
    implied: Implications.new(),
    families: Families.new(),
  }
}

// Returns the number of items, including those with no tags.
pub fn Collection.size(self) -> Size { @items.size }

pub fn Collection.has(self, key: K) -> Bool { @items.has(key) }

// Returns whether an item has a tag, be it direct or implied.
pub fn Collection.has_tag(self, key: K, tag: Str) -> Bool {
  @items.get(key) is some(item) and item.tags.has(tag)
}

pub fn Collection.has_direct_tag(self, key: K, tag: Text) -> Bool {
  @items.get(key) is some(item) and item.direct.has(tag)
}

// Returns an item's direct and implied tags in ascending order, or none if there's no such item.
pub fn Collection.tags(self, key: K) -> List<Text>? { (try @items.get(key)).tags.keys().sorted() }

// Returns an item's direct tags in ascending order, or none if there's no such item.
pub fn Collection.direct_tags(self, key: K) -> List<Text>? { (try @items.get(key)).direct.sorted() }

// Returns each declared implication as (tag, implied tag), in ascending order.
pub fn Collection.implications(self) -> List<(Text, Text)> { @implied.pairs().sorted() }

// Returns each family's members as (family, tag), in ascending order.
pub fn Collection.family_members(self) -> List<(Text, Text)> {
  @families.pairs().map(((tag, family)) => (family, tag)).sorted()
}

// Finds the items that match a query, and counts their tags. It treats direct and implied tags
// alike.
pub fn Collection.search(self, wanted: Query) -> Found<K> {
  possible = candidates(@index, wanted).map(keys => keys.keys()) else @items.keys()
  keys = possible.filter(key => wanted.matches(@items[key].tags)).sorted()
  var counts = Map<Text, Int>()
  for key in keys {
    for tag in @items[key].tags { counts.increment(tag) }
  }

  Found { keys, counts }
}

// Attaches tags to an item, and adds the item if it's new.
pub fn Collection.tag(edit self, key: K, tags: [Text]) fails Conflict<K> {
  var direct = copy tags
  if @items.get(key) is some(item) { direct.extend(item.direct) }
  @set_tags(key, direct)
}

// Replaces an item's direct tags, and adds the item if it's new. It's the way to swap a tag for one
// that excludes it, such as open for closed, in one step.
pub fn Collection.set_tags(edit self, key: K, tags: [Text]) fails Conflict<K> {
  direct = Set.of(tags).into_list()
  item = Item { tags: closure(@implied, direct), direct }
  if find_clash(@families, item.tags) is some(clash) { fail conflict(key, clash) }
  @store(key, item)
}

// Detaches a direct tag, and returns whether it was one. The item keeps the tag if another of its
// direct tags implies it, and stays in the collection even if it has no tags left.
pub fn Collection.untag(edit self, key: K, tag: Text) -> ignorable Bool {
  if not @has_direct_tag(key, tag) { return false }
  direct = @items[key].direct.filter(other => other != tag)
  @store(key, Item { tags: closure(@implied, direct), direct })
  true
}

// Removes an item, and returns whether there was one.
pub fn Collection.remove(edit self, key: K) -> ignorable Bool {
  item = @items.swap_remove(key) else return false
  reindex(edit @index, key, item.tags, Set())
  true
}

// Declares that every item with `tag` also has `implied`, now and later.
pub fn Collection.imply(edit self, tag: Text, implied: Text) fails Conflict<K> {
  gained = closure(@implied, [implied])
  affected = @keys_with(tag)
  for key in affected {
    tags = @items[key].tags.union(gained)
    if find_clash(@families, tags) is some(clash) { fail conflict(key, clash) }
  }

  @implied.add(tag, implied)
  for key in affected { @refresh(key) }
}

// Withdraws an implication, and returns whether it had been declared. Items lose the tags that they
// had only because of it.
pub fn Collection.remove_implication(edit self, tag: Text, implied: Text) -> ignorable Bool {
  if not @implied.remove(tag, implied) { return false }
  for key in @keys_with(tag) { @refresh(key) }
  true
}

// Adds tags to a family, which is created if it's new. No item may have two tags of one family. A
// tag can be in any number of families.
pub fn Collection.exclude(edit self, family: Text, tags: [Text]) fails Conflict<K> {
  joining = Set.of(tags)
  for tag in tags {
    for key in @keys_with(tag) {
      found = find_clash_on_joining(@families, family, joining, @items[key].tags)
      if found is some(clash) { fail conflict(key, clash) }
    }
  }

  for tag in tags { @families.add(tag, family) }
}

// Takes a tag out of a family, and returns whether it was in it.
pub fn Collection.remove_from_family(edit self, family: Text, tag: Text) -> ignorable Bool {
  @families.remove(tag, family)
}

// Returns the keys of the items that have a tag, in ascending order.
fn Collection.keys_with(self, tag: Str) -> List<K> {
  if @index.get(tag) is some(keys) { keys.keys().sorted() } else { [] }
}

// Works out an item's tags again, after the implications have changed.
fn Collection.refresh(edit self, key: K) {
  direct = copy @items[key].direct
  @store(key, Item { tags: closure(@implied, direct), direct })
}

fn Collection.store(edit self, key: K, take item: Item) {
  edit stored = @items.get_or_insert(key, Item { direct: [], tags: Set() })
  reindex(edit @index, key, stored.tags, item.tags)
  stored = item
}

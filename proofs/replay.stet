// The law that lets a user save a collection, by its rules and direct tags, and load it again.

part of proved

// One line of a saved collection. An item's tags, or a family's, may be spread over several.
pub type Entry<K> = item(K, List<Text>) | implication(Text, Text) | family(Text, List<Text>)

// Replays what was saved of `original` into a new collection, in any order and with any repeats.
// No entry is refused, and the result has just the original's items, tags and rules.
fn replay<K: Key + Ordered + Copy + Owned>(
  original: Collection<K>,
  entries: [Entry<K>],
) -> Collection<K> {
  proved require is_saved_in(original, entries)
  claim succeeds
  claim if succeeds { result.is_part_of(original) and original.is_part_of(result) }
  claim if succeeds {
    every key: K {
      every tag: Text { result.has_tag(key, tag) == original.has_tag(key, tag) }
    }
  }

  var loaded = Collection<K>.new()
  for at, entry in entries {
    // The original has no clash, so nor has any part of it that's been loaded.
    invariant loaded.is_part_of(original)
    invariant every done in entries[..at] { is_true_of(done, loaded) }

    load(edit loaded, entry, original)
  }

  proof part_has_fewer_tags(loaded, original)
  proof part_has_fewer_tags(original, loaded)
  loaded
}

pub fn replay_with_int_keys(original: Collection<Int>, entries: [Entry<Int>]) -> Collection<Int> {
  proved require is_saved_in(original, entries)

  replay(original, entries)
}

pub fn replay_with_text_keys(
  original: Collection<Text>,
  entries: [Entry<Text>],
) -> Collection<Text> {
  proved require is_saved_in(original, entries)

  replay(original, entries)
}

// Replays one entry. A part of the original never clashes with more of it.
fn load<K: Key + Ordered + Copy + Owned>(
  edit loaded: Collection<K>,
  entry: Entry<K>,
  original: Collection<K>,
) {
  proved require loaded.is_part_of(original), is_true_of(entry, original)
  claim succeeds
  claim is_true_of(entry, loaded)
  claim (old loaded).is_part_of(loaded) and loaded.is_part_of(original)

  proof part_has_fewer_tags(loaded, original)
  match entry {
    :item(key, tags) => {
      proof part_supports_less(loaded, original, key, tags)
      loaded.tag(key, tags)
    }
    :implication(tag, implied) => {
      proof implied_is_in_whole(loaded, original, tag, implied)
      loaded.imply(tag, implied)
    }
    :family(family, tags) => loaded.exclude(family, tags)
  }
}

spec fn is_true_of<K: Key + Ordered + Copy + Owned>(
  entry: Entry<K>,
  collection: Collection<K>,
) -> Bool {
  match entry {
    :item(key, tags) => collection.has(key)
      and every tag in tags { collection.has_direct_tag(key, tag) }
    :implication(tag, implied) => collection.has_implication(tag, implied)
    :family(family, tags) => every tag in tags { collection.has_member(family, tag) }
  }
}

// Whether the entries have all of a collection's items, direct tags and rules, and nothing else.
pub spec fn is_saved_in<K: Key + Ordered + Copy + Owned>(
  collection: Collection<K>,
  entries: [Entry<K>],
) -> Bool {
  has_every_item = every key: K {
    if collection.has(key) {
      any entry in entries { entry is :item(saved, _) and saved == key }
    }
  }

  has_every_direct_tag = every key: K {
    every tag: Text {
      if collection.has_direct_tag(key, tag) {
        any entry in entries {
          entry is :item(saved, tags) and saved == key and tags.has(tag)
        }
      }
    }
  }

  has_every_implication = every tag: Text {
    every implied: Text {
      if collection.has_implication(tag, implied) {
        any entry in entries {
          entry is :implication(from, to) and from == tag and to == implied
        }
      }
    }
  }

  has_every_member = every family: Text {
    every tag: Text {
      if collection.has_member(family, tag) {
        any entry in entries {
          entry is :family(name, tags) and name == family and tags.has(tag)
        }
      }
    }
  }

  has_every_item
    and has_every_direct_tag
    and has_every_implication
    and has_every_member
    and every entry in entries { is_true_of(entry, collection) }
}

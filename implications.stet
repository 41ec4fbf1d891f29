// Which tags imply which others, and what follows from that.

part proofs/implications

import ./links { Links }
import ./names { has_renamed_tags }

// Links each tag to those that it implies directly. The links may form cycles.
pub type Implications = Links

// Returns the given tags, and all those that they lead to by any number of implications.
//
// The order of the result matters, since it decides which of an item's clashes a refusal names. The
// given tags come first, and then it always follows the latest tag that it hasn't yet followed.
pub fn closure(implications: Implications, direct: [Text]) -> Set<Text> {
  claim is_closure(implications, direct, result)

  var tags = Set.of(direct), pending = copy direct
  prove every tag in direct { is_within(implications, direct, tag, Steps { count: 0 }) }
  while pending.pop() is some(tag) {
    // A tag only joins `pending` as it joins `tags`, which has no repeats, so a cycle can't go on.
    decreases pending.size + (Size.largest() - tags.size)

    invariant every each in direct { tags.has(each) }
    invariant every each in pending { tags.has(each) }
    invariant every each in tags { is_supported(implications, direct, each) }
    invariant every from: Text {
      every to: Text {
        if tags.has(from) and implications.has(from, to) { tags.has(to) or pending.has(from) }
      }
    }

    implied = implications.get(tag) else continue
    spec followed = tags.size - pending.size
    for next in implied {
      invariant tags.size - pending.size == followed
      invariant tags.has(tag)
      invariant every each in direct { tags.has(each) }
      invariant every each in pending { tags.has(each) }
      invariant every each in tags { is_supported(implications, direct, each) }
      invariant every from: Text {
        every to: Text {
          if tags.has(from) and implications.has(from, to) {
            tags.has(to) or pending.has(from) or (from == tag and _rest.has(to))
          }
        }
      }

      proof support_passes_on(implications, direct, tag, next)
      if tags.add(next) { pending.push(next) }
    }
  }

  proof closed_set_has_all_supported(implications, direct, tags)
  tags
}

// Returns the tags that an item would gain along with `first`. It stops at those that the item has,
// since it has all that they lead to.
//
// No clash is ever named by this order, which only shows in that of a search's `counts`. So the
// result is its own queue, and a new implication needn't make a list for each item as `closure`
// does.
pub fn closure_beyond(implications: Implications, held: Set<Text>, first: Text) -> Set<Text> {
  claim if is_closed(implications, held) {
    every tag: Text {
      result.has(tag) == (is_supported(implications, [first], tag) and not held.has(tag))
    }
  }

  var gained = Set<Text>(), followed = 0
  if not held.has(first) { gained.add(first) }
  proof support_is_closed(implications, [first])
  while followed < gained.size {
    decreases Size.largest() - followed

    invariant 0 <= followed <= gained.size and (held.has(first) or gained.has(first))
    invariant every each in gained {
      is_supported(implications, [first], each) and not held.has(each)
    }

    invariant every at in 0..followed {
      every to: Text {
        if implications.has(gained.key_at(at), to) { held.has(to) or gained.has(to) }
      }
    }

    spec earlier = gained
    if implications.get(gained.key_at(followed)) is some(implied) {
      for next in implied {
        invariant earlier.size <= gained.size
        invariant every at in 0..earlier.size { gained.key_at(at) == earlier.key_at(at) }
        invariant every each: Text {
          gained.has(each)
            == (earlier.has(each)
              or (implied.has(each) and not _rest.has(each) and not held.has(each)))
        }

        if not held.has(next) { gained.add(next) }
      }
    }

    followed += 1
  }

  prove every steps: Steps {
    every tag: Text {
      if is_closed(implications, held) and is_within(implications, [first], tag, steps) {
        held.has(tag) or gained.has(tag)
      }
    }
  } by {
    closed_pair_has_all_within(implications, first, held, gained, steps)
  }

  gained
}

// Puts the new name for the old one on both sides of each implication, and drops any between the
// two. The names must differ.
pub fn rename(edit implications: Implications, old_name: Text, new_name: Text) {
  claim if old_name != new_name {
    is_renamed(implications, old implications, old_name, new_name)
  }

  implications.remove(old_name, new_name)
  implications.remove(new_name, old_name)
  implications.rename_source(old_name, new_name)
  implications.rename_target(old_name, new_name)
}

// Whether `tags` has just the tags that the direct ones support.
pub spec fn is_closure(implications: Implications, direct: [Text], tags: Set<Text>) -> Bool {
  every tag: Text { tags.has(tag) == is_supported(implications, direct, tag) }
}

// Whether `tag` is one of the direct tags, or some chain of implications leads to it from one.
pub spec fn is_supported(implications: Implications, direct: [Text], tag: Text) -> Bool {
  any steps: Steps { is_within(implications, direct, tag, steps) }
}

spec data Steps { count: Int }

// Whether `tag` is one of the direct tags, or a chain of at most this many implications leads to it
// from one.
spec fn is_within(implications: Implications, direct: [Text], tag: Text, steps: Steps) -> Bool {
  decreases max(steps.count, 0)

  if direct.has(tag) { return true }

  // No real text is this long. Without the test, the proofs fail in a program that imports these.
  if tag.size > Size.max_items() { return false }
  steps.count > 0 and any from: Text {
    implications.has(from, tag)
      and is_within(implications, direct, from, Steps { count: steps.count - 1 })
  }
}

// Whether `after` has just the implications of `before`, with the new name for the old one, and
// without any between the two.
pub spec fn is_renamed(
  after: Implications,
  before: Implications,
  old_name: Text,
  new_name: Text,
) -> Bool {
  every from: Text {
    every to: Text {
      after.has(from, to)
        == if from == old_name or to == old_name {
          false
        } else if from == new_name and to == new_name {
          before.has(old_name, old_name) or before.has(new_name, new_name)
        } else {
          before.has(from, to)
            or (from == new_name and before.has(old_name, to))
            or (to == new_name and before.has(from, old_name))
        }
    }
  }
}

// Whether an item would have `tag` after a rename, given which tags it holds before. It keeps all
// but the old name, and if it had either name, it gains what both lead to.
pub spec fn is_held_after_rename(
  implications: Implications,
  is_held: fn(Text) -> Bool,
  old_name: Text,
  new_name: Text,
  tag: Text,
) -> Bool {
  has_either = is_held(old_name) or is_held(new_name)
  tag != old_name
    and (is_held(tag) or (has_either and is_supported(implications, [old_name, new_name], tag)))
}

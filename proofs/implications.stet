part of implications

// Whether following an implication never leads out of these tags.
pub spec fn is_closed(implications: Implications, tags: Set<Text>) -> Bool {
  every from: Text {
    every to: Text {
      if tags.has(from) and implications.has(from, to) { tags.has(to) }
    }
  }
}

pub proof fn support_passes_on(implications: Implications, direct: [Text], from: Text, to: Text) {
  require is_supported(implications, direct, from), implications.has(from, to)
  claim is_supported(implications, direct, to)

  prove every steps: Steps {
    if is_within(implications, direct, from, steps) {
      is_within(implications, direct, to, Steps { count: max(steps.count, 0) + 1 })
    }
  }
}

proof fn closed_set_has_all_supported(implications: Implications, direct: [Text], tags: Set<Text>) {
  require is_closed(implications, tags), every tag in direct { tags.has(tag) }
  claim every tag: Text {
    if is_supported(implications, direct, tag) { tags.has(tag) }
  }

  prove every steps: Steps {
    every tag: Text {
      if is_within(implications, direct, tag, steps) { tags.has(tag) }
    }
  } by {
    closed_set_has_all_within(implications, direct, tags, steps)
  }
}

proof fn closed_set_has_all_within(
  implications: Implications,
  direct: [Text],
  tags: Set<Text>,
  steps: Steps,
) {
  require is_closed(implications, tags), every tag in direct { tags.has(tag) }
  claim every tag: Text {
    if is_within(implications, direct, tag, steps) { tags.has(tag) }
  }

  decreases max(steps.count, 0)

  if steps.count > 0 {
    closed_set_has_all_within(implications, direct, tags, Steps { count: steps.count - 1 })
  }
}

// Two sets have all that a tag leads to, if one has the tag and no implication leads out of both.
proof fn closed_pair_has_all_within(
  implications: Implications,
  first: Text,
  held: Set<Text>,
  gained: Set<Text>,
  steps: Steps,
) {
  require held.has(first) or gained.has(first)
  require every from: Text {
    every to: Text {
      if (held.has(from) or gained.has(from)) and implications.has(from, to) {
        held.has(to) or gained.has(to)
      }
    }
  }

  claim every tag: Text {
    if is_within(implications, [first], tag, steps) { held.has(tag) or gained.has(tag) }
  }

  decreases max(steps.count, 0)

  if steps.count > 0 {
    closed_pair_has_all_within(implications, first, held, gained, Steps { count: steps.count - 1 })
  }
}

// Support under one set of direct tags and implications is support under another, if the second
// supports the first one's direct tags, and has each implication that they reach.
pub proof fn support_carries_over(
  rules: Implications,
  direct: [Text],
  other_rules: Implications,
  other_direct: [Text],
) {
  require every tag in direct { is_supported(other_rules, other_direct, tag) }
  require every from: Text {
    every to: Text {
      if is_supported(rules, direct, from) and rules.has(from, to) { other_rules.has(from, to) }
    }
  }

  claim every tag: Text {
    if is_supported(rules, direct, tag) { is_supported(other_rules, other_direct, tag) }
  }

  prove every steps: Steps {
    every tag: Text {
      if is_within(rules, direct, tag, steps) { is_supported(other_rules, other_direct, tag) }
    }
  } by {
    chain_carries_over(rules, direct, other_rules, other_direct, steps)
  }
}

proof fn chain_carries_over(
  rules: Implications,
  direct: [Text],
  other_rules: Implications,
  other_direct: [Text],
  steps: Steps,
) {
  require every tag in direct { is_supported(other_rules, other_direct, tag) }
  require every from: Text {
    every to: Text {
      if is_supported(rules, direct, from) and rules.has(from, to) { other_rules.has(from, to) }
    }
  }

  claim every tag: Text {
    if is_within(rules, direct, tag, steps) { is_supported(other_rules, other_direct, tag) }
  }

  decreases max(steps.count, 0)

  support_is_closed(other_rules, other_direct)
  if steps.count > 0 {
    chain_carries_over(rules, direct, other_rules, other_direct, Steps { count: steps.count - 1 })
  }
}

pub proof fn support_is_closed(implications: Implications, direct: [Text]) {
  claim every tag in direct { is_supported(implications, direct, tag) }
  claim every from: Text {
    every to: Text {
      if is_supported(implications, direct, from) and implications.has(from, to) {
        is_supported(implications, direct, to)
      }
    }
  }

  prove every from: Text {
    every to: Text {
      if is_supported(implications, direct, from) and implications.has(from, to) {
        is_supported(implications, direct, to)
      }
    }
  } by {
    support_passes_on(implications, direct, from, to)
  }
}

// Changing what `tag` implies makes no difference to an item that doesn't have it.
pub proof fn unreached_change_is_harmless(
  before: Implications,
  after: Implications,
  tag: Text,
  direct: [Text],
  tags: Set<Text>,
) {
  require is_closure(before, direct, tags), not tags.has(tag)

  // This follows from the line above for any real text. An importer's proof needs it spelled out.
  require every each in direct { tags.has(each) }
  require every from: Text {
    every to: Text { from == tag or after.has(from, to) == before.has(from, to) }
  }

  claim is_closure(after, direct, tags)

  support_is_closed(before, direct)
  closed_set_has_all_supported(after, direct, tags)
  support_carries_over(before, direct, after, direct)
}

// Taking away direct tags or implications never gives an item a tag.
pub proof fn less_supports_less(
  fewer: Implications,
  kept: [Text],
  implications: Implications,
  direct: [Text],
) {
  require every tag in kept { direct.has(tag) }
  require every from: Text {
    every to: Text {
      if fewer.has(from, to) { implications.has(from, to) }
    }
  }

  claim every tag: Text {
    if is_supported(fewer, kept, tag) { is_supported(implications, direct, tag) }
  }

  support_carries_over(fewer, kept, implications, direct)
}

// A new implication gives an item that has `tag` just what `implied` already led to.
pub proof fn gains_are_exact(
  before: Implications,
  after: Implications,
  tag: Text,
  implied: Text,
  direct: [Text],
) {
  require after.is_after_adding(before, tag, implied), after.has(tag, implied)
  require is_supported(before, direct, tag)
  claim every each: Text {
    is_supported(after, direct, each)
      == (is_supported(before, direct, each) or is_supported(before, [implied], each))
  }

  less_supports_less(before, direct, after, direct)
  support_passes_on(after, direct, tag, implied)
  support_carries_over(before, [implied], after, direct)
  prove every steps: Steps {
    every each: Text {
      if is_within(after, direct, each, steps) {
        is_supported(before, direct, each) or is_supported(before, [implied], each)
      }
    }
  } by {
    chain_gains_are_bounded(before, after, tag, implied, direct, steps)
  }
}

proof fn chain_gains_are_bounded(
  before: Implications,
  after: Implications,
  tag: Text,
  implied: Text,
  direct: [Text],
  steps: Steps,
) {
  require after.is_after_adding(before, tag, implied)
  claim every each: Text {
    if is_within(after, direct, each, steps) {
      is_supported(before, direct, each) or is_supported(before, [implied], each)
    }
  }

  decreases max(steps.count, 0)

  support_is_closed(before, direct)
  if steps.count > 0 {
    chain_gains_are_bounded(before, after, tag, implied, direct, Steps { count: steps.count - 1 })
  }
}

// Two lists of direct tags together support nothing that neither supports alone.
pub proof fn support_splits(implications: Implications, both: [Text], left: [Text], right: [Text]) {
  require every tag in both { left.has(tag) or right.has(tag) }
  claim every tag: Text {
    if is_supported(implications, both, tag) {
      is_supported(implications, left, tag) or is_supported(implications, right, tag)
    }
  }

  prove every steps: Steps {
    every tag: Text {
      if is_within(implications, both, tag, steps) {
        is_within(implications, left, tag, steps) or is_within(implications, right, tag, steps)
      }
    }
  } by {
    chain_splits(implications, both, left, right, steps)
  }
}

proof fn chain_splits(
  implications: Implications,
  both: [Text],
  left: [Text],
  right: [Text],
  steps: Steps,
) {
  require every tag in both { left.has(tag) or right.has(tag) }
  claim every tag: Text {
    if is_within(implications, both, tag, steps) {
      is_within(implications, left, tag, steps) or is_within(implications, right, tag, steps)
    }
  }

  decreases max(steps.count, 0)

  if steps.count > 0 {
    chain_splits(implications, both, left, right, Steps { count: steps.count - 1 })
  }
}

// The order and repeats of direct tags make no difference to what they support.
pub proof fn same_tags_support_same(implications: Implications, one: [Text], other: [Text]) {
  require every tag in one { other.has(tag) }, every tag in other { one.has(tag) }
  claim every tag: Text {
    is_supported(implications, one, tag) == is_supported(implications, other, tag)
  }

  less_supports_less(implications, one, implications, other)
  less_supports_less(implications, other, implications, one)
}

// Whatever some direct tags support, one of them supports alone.
pub proof fn support_has_a_source(implications: Implications, direct: [Text]) {
  claim every tag: Text {
    if is_supported(implications, direct, tag) {
      any source in direct { is_supported(implications, [source], tag) }
    }
  }

  prove every steps: Steps {
    every tag: Text {
      if is_within(implications, direct, tag, steps) {
        any source in direct { is_within(implications, [source], tag, steps) }
      }
    }
  } by {
    chain_has_a_source(implications, direct, steps)
  }
}

proof fn chain_has_a_source(implications: Implications, direct: [Text], steps: Steps) {
  claim every tag: Text {
    if is_within(implications, direct, tag, steps) {
      any source in direct { is_within(implications, [source], tag, steps) }
    }
  }

  decreases max(steps.count, 0)

  if steps.count > 0 {
    chain_has_a_source(implications, direct, Steps { count: steps.count - 1 })
  }
}

// No real text is too long, but an importer's proof needs that spelled out.
pub spec fn are_two_names(one: Text, other: Text) -> Bool {
  one != other and one.size <= Size.max_items() and other.size <= Size.max_items()
}

// Renamed direct tags support, by the renamed implications, just what was foreseen.
pub proof fn rename_supports_as_foreseen(
  before: Implications,
  after: Implications,
  old_name: Text,
  new_name: Text,
  direct: [Text],
  new_direct: [Text],
) {
  require are_two_names(old_name, new_name), is_renamed(after, before, old_name, new_name)
  require has_renamed_tags(new_direct, direct, old_name, new_name)

  // This follows from the line above for any real text. An importer's proof needs it spelled out.
  require every tag in direct {
    new_direct.has(if tag == old_name { new_name } else { tag })
  }

  claim every tag: Text {
    is_supported(after, new_direct, tag) == is_held_after_rename(
      before,
      each => is_supported(before, direct, each),
      old_name,
      new_name,
      tag,
    )
  }

  prove every steps: Steps {
    every tag: Text {
      if is_within(after, new_direct, tag, steps) {
        is_held_after_rename(
          before,
          each => is_supported(before, direct, each),
          old_name,
          new_name,
          tag,
        )
      }
    }
  } by {
    renamed_chain_is_foreseen(before, after, old_name, new_name, direct, new_direct, steps)
  }

  support_survives_rename(before, after, old_name, new_name, direct, new_direct)
  if is_supported(after, new_direct, new_name) {
    support_survives_rename(before, after, old_name, new_name, [old_name, new_name], new_direct)
  }
}

proof fn renamed_chain_is_foreseen(
  before: Implications,
  after: Implications,
  old_name: Text,
  new_name: Text,
  direct: [Text],
  new_direct: [Text],
  steps: Steps,
) {
  require are_two_names(old_name, new_name), is_renamed(after, before, old_name, new_name)
  require has_renamed_tags(new_direct, direct, old_name, new_name)
  claim every tag: Text {
    if is_within(after, new_direct, tag, steps) {
      is_held_after_rename(
        before,
        each => is_supported(before, direct, each),
        old_name,
        new_name,
        tag,
      )
    }
  }

  decreases max(steps.count, 0)

  support_is_closed(before, [old_name, new_name])
  if steps.count > 0 {
    renamed_chain_is_foreseen(before, after, old_name, new_name, direct, new_direct, Steps {
      count: steps.count - 1,
    })
  }
}

// If some tags are supported after a rename, then so is all that they led to before it.
proof fn support_survives_rename(
  before: Implications,
  after: Implications,
  old_name: Text,
  new_name: Text,
  sources: [Text],
  new_direct: [Text],
) {
  require are_two_names(old_name, new_name), is_renamed(after, before, old_name, new_name)
  require every tag in sources {
    is_supported(after, new_direct, if tag == old_name { new_name } else { tag })
  }

  claim every tag: Text {
    if is_supported(before, sources, tag) {
      is_supported(after, new_direct, if tag == old_name { new_name } else { tag })
    }
  }

  prove every steps: Steps {
    every tag: Text {
      if is_within(before, sources, tag, steps) {
        is_supported(after, new_direct, if tag == old_name { new_name } else { tag })
      }
    }
  } by {
    chain_survives_rename(before, after, old_name, new_name, sources, new_direct, steps)
  }
}

proof fn chain_survives_rename(
  before: Implications,
  after: Implications,
  old_name: Text,
  new_name: Text,
  sources: [Text],
  new_direct: [Text],
  steps: Steps,
) {
  require are_two_names(old_name, new_name), is_renamed(after, before, old_name, new_name)
  require every tag in sources {
    is_supported(after, new_direct, if tag == old_name { new_name } else { tag })
  }

  claim every tag: Text {
    if is_within(before, sources, tag, steps) {
      is_supported(after, new_direct, if tag == old_name { new_name } else { tag })
    }
  }

  decreases max(steps.count, 0)

  support_is_closed(after, new_direct)
  if steps.count > 0 {
    chain_survives_rename(before, after, old_name, new_name, sources, new_direct, Steps {
      count: steps.count - 1,
    })
  }
}

// A tag brings only itself to an item that has the other tags, and all the others that it implies.
pub proof fn adds_only_itself(
  implications: Implications,
  direct: [Text],
  added: [Text],
  extra: Text,
) {
  require every tag in added { tag == extra or is_supported(implications, direct, tag) }
  require every to: Text {
    if implications.has(extra, to) { to == extra or is_supported(implications, direct, to) }
  }

  claim every tag: Text {
    if is_supported(implications, added, tag) {
      tag == extra or is_supported(implications, direct, tag)
    }
  }

  prove every steps: Steps {
    every tag: Text {
      if is_within(implications, added, tag, steps) {
        tag == extra or is_supported(implications, direct, tag)
      }
    }
  } by {
    chain_adds_only_itself(implications, direct, added, extra, steps)
  }
}

proof fn chain_adds_only_itself(
  implications: Implications,
  direct: [Text],
  added: [Text],
  extra: Text,
  steps: Steps,
) {
  require every tag in added { tag == extra or is_supported(implications, direct, tag) }
  require every to: Text {
    if implications.has(extra, to) { to == extra or is_supported(implications, direct, to) }
  }

  claim every tag: Text {
    if is_within(implications, added, tag, steps) {
      tag == extra or is_supported(implications, direct, tag)
    }
  }

  decreases max(steps.count, 0)

  support_is_closed(implications, direct)
  if steps.count > 0 {
    chain_adds_only_itself(implications, direct, added, extra, Steps { count: steps.count - 1 })
  }
}

part of implications

// Whether following an implication never leads out of these tags.
spec fn is_closed(implications: Implications, tags: Set<Text>) -> Bool {
  every from: Text {
    every to: Text {
      if tags.has(from) and implications.has(from, to) { tags.has(to) }
    }
  }
}

proof fn support_passes_on(implications: Implications, direct: [Text], from: Text, to: Text) {
  require is_supported(implications, direct, from), implications.has(from, to)
  claim is_supported(implications, direct, to)

  prove every steps: Steps {
    if is_within(implications, direct, from, steps) {
      is_within(implications, direct, to, Steps { count: max(steps.count, 0) + 1 })
    }
  } by {
    prove is_within(implications, direct, from, Steps { count: max(steps.count, 0) })
  }
}

proof fn closed_set_has_all_supported(implications: Implications, direct: [Text], tags: Set<Text>) {
  require is_closed(implications, tags), every tag in direct { tags.has(tag) }
  claim every tag: Text {
    if is_supported(implications, direct, tag) { tags.has(tag) }
  }

  prove every steps: Steps {
    every tag: Text {
      if is_within(implications, direct, tag, steps) { tags.has(tag) }
    }
  } by {
    closed_set_has_all_within(implications, direct, tags, steps)
  }
}

proof fn closed_set_has_all_within(
  implications: Implications,
  direct: [Text],
  tags: Set<Text>,
  steps: Steps,
) {
  require is_closed(implications, tags), every tag in direct { tags.has(tag) }
  claim every tag: Text {
    if is_within(implications, direct, tag, steps) { tags.has(tag) }
  }

  decreases max(steps.count, 0)

  if steps.count > 0 {
    closed_set_has_all_within(implications, direct, tags, Steps { count: steps.count - 1 })
  }
}

// What becomes of a tag's name in a rename.

pub fn renamed(tag: Text, old_name: Text, new_name: Text) -> Text {
  if tag == old_name { new_name } else { tag }
}

// Returns these tags with the new name for the old one, each once.
pub fn renamed_tags(tags: [Text], old_name: Text, new_name: Text) -> List<Text> {
  claim has_renamed_tags(result, tags, old_name, new_name)
  claim result.all_distinct(tag => tag)

  Set.of(tags.map(tag => renamed(tag, old_name, new_name))).into_list()
}

// Whether `after` has just the tags of `before`, with the new name for the old one.
pub spec fn has_renamed_tags(
  after: [Text],
  before: [Text],
  old_name: Text,
  new_name: Text,
) -> Bool {
  every tag: Text {
    after.has(tag)
      == ((tag != old_name and before.has(tag)) or (tag == new_name and before.has(old_name)))
  }
}

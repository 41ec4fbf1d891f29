// Boolean queries over an item's tags.

// `all_of` is "and", `any_of` is "or" and `none_of` is "not". With no parts, `all_of` and `none_of`
// match every item, and `any_of` matches none.
pub type Query = tag(Text) | all_of(List<Query>) | any_of(List<Query>) | none_of(List<Query>)

// Returns whether an item with exactly these tags matches.
pub fn Query.matches(self, tags: Set<Text>) -> Bool {
  claim result == @is_met_by(tags)

  match self {
    :tag(tag) => tags.has(tag)
    :all_of(parts) => parts.all(part => part.matches(tags))
    :any_of(parts) => parts.any(part => part.matches(tags))
    :none_of(parts) => not parts.any(part => part.matches(tags))
  }
}

// Returns the query for the items that match this one and also have `tag`.
pub fn Query.narrowed(self, tag: Text) -> Query {
  claim every tags: Set<Text> {
    result.is_met_by(tags) == (@is_met_by(tags) and tags.has(tag))
  }

  // Adding to an `all_of` keeps the query flat, however often it's narrowed.
  if self is :all_of(parts) { :all_of(parts + [:tag(tag)]) } else { :all_of([self, :tag(tag)]) }
}

// What a query means.
pub spec fn Query.is_met_by(self, tags: Set<Text>) -> Bool {
  match self {
    :tag(tag) => tags.has(tag)
    :all_of(parts) => every part in parts { part.is_met_by(tags) }
    :any_of(parts) => any part in parts { part.is_met_by(tags) }
    :none_of(parts) => every part in parts { not part.is_met_by(tags) }
  }
}

// Families of tags that exclude each other.

import ./relation { Relation }

// Links each tag to the names of the families that it's in.
pub type Families = Relation<Text>

// Two different tags of one family, in ascending order.
pub data Clash { family: Text, first: Text, second: Text }

fn Clash.new(family: Str, one: Text, other: Text) -> Clash {
  if one < other {
    Clash { family, first: one, second: other }
  } else {
    Clash { family, first: other, second: one }
  }
}

// Returns two of these tags that exclude each other, if there are any.
pub fn find_clash(families: Families, tags: Set<Text>) -> Clash? {
  var first_seen = Map<Text, Text>()  // The tag that was met first in each family.
  for tag in tags {
    names = families.get(tag) else continue
    for family in names {
      if first_seen.get(family) is some(other) { return Clash(family, tag, other) }
      first_seen[family] = tag
    }
  }

  none
}

// Returns two of these tags that would both be in `family` once `joining` had been added to it.
pub fn find_clash_on_joining(
  families: Families,
  family: Text,
  joining: Set<Text>,
  tags: Set<Text>,
) -> Clash? {
  var first_seen: Text? = none
  for tag in tags {
    if not joining.has(tag) and not families.has(tag, family) { continue }
    if first_seen is some(other) { return Clash(family, tag, other) }
    first_seen = tag
  }

  none
}

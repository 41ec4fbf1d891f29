// Families of tags that exclude each other.

import ./links { Links }
import ./names { renamed }
import ./relation { Relation }

// Links each tag to the names of the families that it's in.
pub type Families = Links

// Links the names of families to some of their tags.
pub type Members = Relation<Text>

// Two different tags of one family, in ascending order.
pub data Clash { family: Text, first: Text, second: Text }

fn Clash.new(family: Str, one: Text, other: Text) -> Clash {
  if one < other {
    Clash { family, first: one, second: other }
  } else {
    Clash { family, first: other, second: one }
  }
}

// Returns two of these tags that exclude each other, if there are any. If there are several such
// pairs, the set's order decides which.
pub fn find_clash(families: Families, tags: Set<Text>) -> Clash? {
  claim (result is none) == is_consistent(families, tags)
  claim if result is some(clash) {
    clash.first < clash.second
      and tags.has(clash.first)
      and tags.has(clash.second)
      and families.has(clash.first, clash.family)
      and families.has(clash.second, clash.family)
  }

  var first_seen = Map<Text, Text>()  // The tag that was met first in each family.
  for tag in tags {
    invariant every name, seen in first_seen {
      tags.has(seen) and not _rest.has(seen) and families.has(seen, name)
    }

    invariant every seen in tags {
      every name: Text {
        if not _rest.has(seen) and families.has(seen, name) { first_seen.get(name) == seen }
      }
    }

    names = families.get(tag) else continue
    spec earlier = first_seen
    for family in names {
      invariant every name: Text {
        if names.has(name) and not _rest.has(name) {
          first_seen.get(name) == tag and not earlier.has(name)
        } else {
          first_seen.get(name) == earlier.get(name)
        }
      }

      if first_seen.get(family) is some(other) { return Clash(family, tag, other) }
      first_seen[family] = tag
    }
  }

  none
}

// Returns two of these tags that would both be in `family` once `joining` had been added to it.
pub fn find_clash_on_joining(
  families: Families,
  family: Text,
  joining: Set<Text>,
  tags: Set<Text>,
) -> Clash? {
  claim if result is some(clash) {
    clash.family == family
      and clash.first < clash.second
      and tags.has(clash.first)
      and would_be_in(families, family, joining, clash.first)
      and tags.has(clash.second)
      and would_be_in(families, family, joining, clash.second)
  }

  claim (result is none) == has_one_at_most(families, family, joining, tags)

  var first_seen: Text? = none
  for tag in tags {
    invariant if first_seen is some(seen) {
      tags.has(seen) and not _rest.has(seen) and would_be_in(families, family, joining, seen)
    }

    invariant every seen in tags {
      if not _rest.has(seen) and would_be_in(families, family, joining, seen) { first_seen == seen }
    }

    if not joining.has(tag) and not families.has(tag, family) { continue }
    if first_seen is some(other) { return Clash(family, tag, other) }
    first_seen = tag
  }

  none
}

// Returns whether an item with a tag that's joining a family would then have another of its tags.
// It looks at the item's tags or at the family's, whichever are fewer.
pub fn has_rival_on_joining(
  families: Families,
  family: Text,
  joining: Set<Text>,
  tag: Text,
  tags: Set<Text>,
) -> Bool {
  claim if tags.has(tag) and joining.has(tag) and not families.has(tag, family) {
    result != has_one_at_most(families, family, joining, tags)
  }

  includes_member(families, family, tags)
    or if joining.size < tags.size {
      joining.any(other => other != tag and tags.has(other))
    } else {
      tags.any(other => other != tag and joining.has(other))
    }
}

// Looking up one gained tag's family can take a pass over the item's tags, and the full check costs
// several passes. So `may_exclude` leaves it to that check if there are more than this many to look
// up. The number is a rough one, and changes only the speed.
const max_lookups = 16

// Returns false only if none of an item's tags shares a family with one that it would gain. It's
// quick however many tags the item has, unless those families are large too.
pub fn may_exclude(families: Families, tags: Set<Text>, gained: Set<Text>) -> Bool {
  claim if not result {
    every one in gained {
      every other in tags {
        every family: Text {
          not (families.has(one, family) and families.has(other, family))
        }
      }
    }
  }

  if gained.count(tag => families.has_links(tag)) > max_lookups { return true }
  gained.any(tag => {
    families.get(tag) is some(names)
      and names.any(family => includes_member(families, family, tags))
  })
}

// Returns whether any of these tags is in a family.
fn includes_member(families: Families, family: Text, tags: Set<Text>) -> Bool {
  claim result == any tag in tags { families.has(tag, family) }

  families.sources(family) is some(members) and tags.has_any(members)
}

// Returns whether these tags would clash once two of them were merged. They would if two of the
// others do, or if one of the others shares a family with either name.
pub fn has_clash_on_merging(
  families: Families,
  old_name: Text,
  new_name: Text,
  tags: Set<Text>,
) -> Bool {
  claim if not result {
    is_consistent_after_rename(families, old_name, new_name, tag => tags.has(tag))
  }

  others = tags.filter(tag => tag != old_name and tag != new_name)
  find_clash(families, others) is not none
    or shares_family(families, old_name, others)
    or shares_family(families, new_name, others)
}

fn shares_family(families: Families, tag: Text, others: Set<Text>) -> Bool {
  claim if not result {
    every other in others {
      every family: Text {
        not (families.has(tag, family) and families.has(other, family))
      }
    }
  }

  own = families.get(tag) else return false
  others.any(other => families.get(other) is some(names) and names.has_any(own))
}

// Returns a clash that these tags, which include both names, would have once the two were merged.
pub fn find_clash_on_merging(
  families: Families,
  old_name: Text,
  new_name: Text,
  tags: Set<Text>,
) -> Clash? {
  spec has_both = old_name != new_name and tags.has(old_name) and tags.has(new_name)

  claim if has_both and result is some(clash) {
    clash.first < clash.second and every tag in [clash.first, clash.second] {
      tags.has(tag) and is_member_after_rename(families, old_name, new_name, clash.family, tag)
    }
  }

  claim if has_both and result is none {
    is_consistent_after_rename(families, old_name, new_name, tag => tags.has(tag))
  }

  // The merged tag is in the families of both names, but can't clash with itself. So each name is
  // tried without the other.
  if find_clash(families, tags.filter(tag => tag != old_name)) is some(clash) { return clash }
  clash = try find_clash(families, tags.filter(tag => tag != new_name))
  Clash(
    clash.family,
    renamed(clash.first, old_name, new_name),
    renamed(clash.second, old_name, new_name),
  )
}

// Returns these tags by their families. It doesn't look at a family's other members.
pub fn members_among(families: Families, tags: Set<Text>) -> Members {
  claim every name: Text {
    every each: Text {
      result.has(name, each) == (tags.has(each) and families.has(each, name))
    }
  }

  var members = Members.new()
  for tag in tags {
    invariant every name: Text {
      every each: Text {
        members.has(name, each)
          == (tags.has(each) and not _rest.has(each) and families.has(each, name))
      }
    }

    names = families.get(tag) else continue
    spec earlier = members
    for family in names {
      invariant every name: Text {
        every each: Text {
          members.has(name, each)
            == (earlier.has(name, each)
              or (each == tag and names.has(name) and not _rest.has(name)))
        }
      }

      members.add(family, tag)
    }
  }

  members
}

// Returns whether a tag shares a family with any of these members, other than itself.
pub fn excludes_any(families: Families, tag: Text, members: Members) -> Bool {
  claim result == any family: Text {
    any other: Text {
      other != tag and families.has(tag, family) and members.has(family, other)
    }
  }

  families.get(tag) is some(names)
    and names.any(family => members.get(family) is some(tags) and tags.any(other => other != tag))
}

pub spec fn excludes(families: Families, one: Text, other: Text) -> Bool {
  one != other and any family: Text { families.has(one, family) and families.has(other, family) }
}

// Whether no two of the tags that are held are in one family, where `is_member` takes a family and
// a tag.
spec fn has_no_clash(is_held: fn(Text) -> Bool, is_member: fn(Text, Text) -> Bool) -> Bool {
  every one: Text {
    every other: Text {
      every family: Text {
        if is_held(one) and is_held(other) and is_member(family, one) and is_member(family, other) {
          one == other
        }
      }
    }
  }
}

// Whether the tags that are held have no clash in these families.
pub spec fn is_consistent_where(families: Families, is_held: fn(Text) -> Bool) -> Bool {
  has_no_clash(is_held, (family, tag) => families.has(tag, family))
}

// This is `is_consistent_where` for the tags of a set. It's spelled out because it's in
// Collection's own claim, which a user's proof is given at every call. In this form the prover only
// tries the set's tags. With the other, it can't finish the proof in test/strict_user.sh.
pub spec fn is_consistent(families: Families, tags: Set<Text>) -> Bool {
  every one in tags {
    every other in tags {
      every family: Text {
        if families.has(one, family) and families.has(other, family) { one == other }
      }
    }
  }
}

pub proof fn both_forms_agree(families: Families, tags: Set<Text>) {
  claim is_consistent(families, tags) == is_consistent_where(families, tag => tags.has(tag))
}

pub spec fn would_be_in(families: Families, family: Text, joining: Set<Text>, tag: Text) -> Bool {
  joining.has(tag) or families.has(tag, family)
}

// Whether at most one of these tags would be in `family` once `joining` had been added to it.
pub spec fn has_one_at_most(
  families: Families,
  family: Text,
  joining: Set<Text>,
  tags: Set<Text>,
) -> Bool {
  has_no_clash(
    tag => tags.has(tag),
    (name, tag) => name == family and would_be_in(families, family, joining, tag),
  )
}

pub spec fn is_member_after_rename(
  families: Families,
  old_name: Text,
  new_name: Text,
  family: Text,
  tag: Text,
) -> Bool {
  tag != old_name
    and (families.has(tag, family) or (tag == new_name and families.has(old_name, family)))
}

// Whether the tags that are held would have no clash in the families that a rename leaves.
pub spec fn is_consistent_after_rename(
  families: Families,
  old_name: Text,
  new_name: Text,
  is_held: fn(Text) -> Bool,
) -> Bool {
  has_no_clash(
    is_held,
    (family, tag) => is_member_after_rename(families, old_name, new_name, family, tag),
  )
}

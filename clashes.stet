// Checks an item against a new implication, a family's new members or a merge.
//
// Each check has the same two steps:
// 1. It asks whether the item may clash, by its stored tags. That's the cheaper step, and most
//    items end there.
// 2. It finds the clash to name, among tags that it has worked out afresh. Which of several it
//    finds depends on their order, and the stored order depends on whether the item came before the
//    implications or after.

import ./families {
  Clash, Families, find_clash, find_clash_on_joining, find_clash_on_merging, has_clash_on_merging,
  has_one_at_most, has_rival_on_joining, is_consistent, is_consistent_where,
  is_consistent_after_rename, is_member_after_rename, may_exclude, would_be_in,
}
import ./implications { Implications, closure, closure_beyond, is_closure, support_is_closed }
import ./items { Item }

// Returns a clash that an item would have if it gained `implied`. `reached` has that tag and all
// that it leads to, and `reached_has_clash` says whether two of those exclude each other.
pub fn check_implication(
  implications: Implications,
  families: Families,
  item: Item,
  implied: Text,
  reached: Set<Text>,
  reached_has_clash: Bool,
) -> Clash? {
  spec is_ready = is_closure(implications, item.direct, item.tags)
    and is_consistent(families, item.tags)
    and is_closure(implications, [implied], reached)
    and reached_has_clash != is_consistent(families, reached)

  claim if is_ready and result is none {
    is_consistent_where(families, tag => item.tags.has(tag) or reached.has(tag))
  }

  claim if is_ready and result is some(clash) {
    clash.first < clash.second and every tag in [clash.first, clash.second] {
      families.has(tag, clash.family) and (item.tags.has(tag) or reached.has(tag))
    }
  }

  proof support_is_closed(implications, item.direct)

  // The item's own tags don't clash. So unless the reached ones do, a clash is between a tag that
  // it has and one that it gains, which are often far fewer than those reached.
  gained = closure_beyond(implications, item.tags, implied)
  may_clash = reached_has_clash or may_exclude(families, item.tags, gained)
  if not may_clash { return none }
  tags = tags_afresh(implications, item).union(reached)
  find_clash(families, tags)
}

// Returns a clash that an item would have once `joining` had been added to a family. The item has
// `tag`, which is one of those.
pub fn check_family(
  implications: Implications,
  families: Families,
  item: Item,
  family: Text,
  joining: Set<Text>,
  tag: Text,
) -> Clash? {
  spec is_ready = is_closure(implications, item.direct, item.tags)
    and item.tags.has(tag)
    and joining.has(tag)
    and not families.has(tag, family)

  claim if is_ready and result is none { has_one_at_most(families, family, joining, item.tags) }
  claim if is_ready and result is some(clash) {
    clash.family == family
      and clash.first < clash.second
      and every each in [clash.first, clash.second] {
        item.tags.has(each) and would_be_in(families, family, joining, each)
      }
  }

  // The item has one of the joining tags, so any other tag of the family makes a clash.
  may_clash = has_rival_on_joining(families, family, joining, tag, item.tags)
  if not may_clash { return none }
  tags = tags_afresh(implications, item)
  find_clash_on_joining(families, family, joining, tags)
}

// Returns a clash that an item would have once two names were merged. `reached` has both, and all
// that they lead to.
pub fn check_merge(
  implications: Implications,
  families: Families,
  item: Item,
  old_name: Text,
  new_name: Text,
  reached: Set<Text>,
) -> Clash? {
  spec is_ready = is_closure(implications, item.direct, item.tags)
    and old_name != new_name
    and reached.has(old_name)
    and reached.has(new_name)

  claim if is_ready and result is none {
    is_consistent_after_rename(
      families,
      old_name,
      new_name,
      tag => item.tags.has(tag) or reached.has(tag),
    )
  }

  claim if is_ready and result is some(clash) {
    clash.first < clash.second and every tag in [clash.first, clash.second] {
      (item.tags.has(tag) or reached.has(tag))
        and is_member_after_rename(families, old_name, new_name, clash.family, tag)
    }
  }

  // Whether there's a clash doesn't depend on the order of the tags. So the stored ones will do,
  // which saves following the item's implications.
  may_clash = has_clash_on_merging(families, old_name, new_name, item.tags.union(reached))
  if not may_clash { return none }
  tags = tags_afresh(implications, item).union(reached)
  find_clash_on_merging(families, old_name, new_name, tags)
}

// Returns an item's tags in the order that tagging it again would give them.
fn tags_afresh(implications: Implications, item: Item) -> Set<Text> {
  claim if is_closure(implications, item.direct, item.tags) {
    every tag: Text { result.has(tag) == item.tags.has(tag) }
  }

  closure(implications, item.direct)
}

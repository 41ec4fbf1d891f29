// Checks an item against a new rule or a merge.
//
// Which of several clashes is found depends on the order of the item's tags. As they're stored,
// that depends on whether the item came before the implications or after. So each check first tries
// to rule a clash out, and only looks for one among tags that it has worked out afresh.

import ./families {
  Clash, Families, find_clash, find_clash_on_joining, find_clash_on_merging, has_one_at_most,
  has_rival_on_joining, is_consistent, is_consistent_after_rename, is_consistent_with,
  is_member_after_rename, may_exclude, would_be_in,
}
import ./implications { Implications, closure, closure_beyond, is_closure, support_is_closed }
import ./items { Item }

// Returns a clash that an item would have if it gained `implied`. `reached` has all that that leads
// to, and `is_possible` says that those don't clash among themselves.
pub fn check_implication(
  implications: Implications,
  families: Families,
  item: Item,
  implied: Text,
  reached: Set<Text>,
  is_possible: Bool,
) -> Clash? {
  spec is_ready = is_closure(implications, item.direct, item.tags)
    and is_consistent(families, item.tags)
    and is_closure(implications, [implied], reached)
    and is_possible == is_consistent(families, reached)

  claim if is_ready and result is none { is_consistent_with(families, item.tags, reached) }
  claim if is_ready and result is some(clash) {
    clash.first < clash.second and every tag in [clash.first, clash.second] {
      families.has(tag, clash.family) and (item.tags.has(tag) or reached.has(tag))
    }
  }

  proof support_is_closed(implications, item.direct)
  gained = closure_beyond(implications, item.tags, implied)
  if is_possible and not may_exclude(families, item.tags, gained) { return none }
  find_clash(families, tags_afresh(implications, item).union(reached))
}

// Returns a clash that an item would have once `joining` had been added to a family. The item has
// `tag`, which is one of those.
pub fn check_family(
  implications: Implications,
  families: Families,
  item: Item,
  family: Text,
  joining: Set<Text>,
  tag: Text,
) -> Clash? {
  spec is_ready = is_closure(implications, item.direct, item.tags)
    and item.tags.has(tag)
    and joining.has(tag)
    and not families.has(tag, family)

  claim if is_ready and result is none { has_one_at_most(families, family, joining, item.tags) }
  claim if is_ready and result is some(clash) {
    clash.family == family
      and clash.first < clash.second
      and every each in [clash.first, clash.second] {
        item.tags.has(each) and would_be_in(families, family, joining, each)
      }
  }

  if not has_rival_on_joining(families, family, joining, tag, item.tags) { return none }
  find_clash_on_joining(families, family, joining, tags_afresh(implications, item))
}

// Returns a clash that an item would have once two names were merged. `gained` has both, and all
// that they lead to.
pub fn check_merge(
  implications: Implications,
  families: Families,
  item: Item,
  old_name: Text,
  new_name: Text,
  gained: Set<Text>,
) -> Clash? {
  spec is_ready = is_closure(implications, item.direct, item.tags)
    and old_name != new_name
    and gained.has(old_name)
    and gained.has(new_name)

  claim if is_ready and result is none {
    is_consistent_after_rename(
      families,
      old_name,
      new_name,
      tag => item.tags.has(tag) or gained.has(tag),
    )
  }

  claim if is_ready and result is some(clash) {
    clash.first < clash.second and every tag in [clash.first, clash.second] {
      (item.tags.has(tag) or gained.has(tag))
        and is_member_after_rename(families, old_name, new_name, clash.family, tag)
    }
  }

  _ = try find_clash_on_merging(families, old_name, new_name, item.tags.union(gained))
  find_clash_on_merging(families, old_name, new_name, tags_afresh(implications, item).union(gained))
}

fn tags_afresh(implications: Implications, item: Item) -> Set<Text> {
  claim if is_closure(implications, item.direct, item.tags) {
    every tag: Text { result.has(tag) == item.tags.has(tag) }
  }

  closure(implications, item.direct)
}

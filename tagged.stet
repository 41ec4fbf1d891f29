// A collection of keyed items, each filed under any number of tags.
//
// A tag that you attach to an item is direct. The item also has each tag that its direct tags
// imply, for as long as they do. A change that would give an item two tags of one family is refused
// with a Conflict, or a Refusal that lists them, and then nothing changes.
//
// This file is the interface. Each feature's workings, and the spec functions that its claims use,
// are in collection/, and its lemmas are in proofs/collection/.

pub module

part collection/common, proofs/collection/common
part collection/editing, proofs/collection/editing
part collection/renaming, proofs/collection/renaming
part collection/rules, proofs/collection/rules
part collection/undoing, proofs/collection/undoing

// These also cover a call that's added later. proved.stet rules out the one explicit panic.
must only panic explicitly
must terminate

import ./clashes { check_family, check_implication, check_merge }
import ./edits {
  detached_among, find_change, find_out_of_date, is_detached, is_difference, is_out_of_date,
  is_stamped,
}
import ./families {
  Clash, Families, excludes, find_clash, is_consistent, is_consistent_where, has_one_at_most,
  is_consistent_after_rename, is_member_after_rename,
}
import ./found
import ./implications as implying { Implications, closure, is_closure, is_supported }
import ./items { Items }
import ./names { has_renamed_tags }
import ./query
import ./stamps { Renames, one_more }

pub type Query = query.Query
pub type Found<K> = found.Found<K>
pub type Selection<K> = edits.Selection<K>
pub type Edit = edits.Edit
pub type Change = edits.Change
pub type Stamp = stamps.Stamp
pub type Report<K: Key> = edits.Report<K>

// K is the type of the items' keys, such as a file's name or an issue's number.
pub type Collection<K: Key + Ordered + Copy + Owned> {
  items: Items<K>,
  implied: Implications,
  families: Families,
  renames: Renames,
}
  // An item has a tag exactly as long as one of its direct tags supports it.
  claim every _, item in @items.by_key { is_closure(@implied, item.direct, item.tags) }

  // No item has two tags that exclude each other.
  claim every _, item in @items.by_key { is_consistent(@families, item.tags) }

  // A tag that's attached twice is kept once.
  claim every _, item in @items.by_key { item.direct.all_distinct(tag => tag) }

  // Only a rename puts a report out of date, and only a removal makes an undo pass over an item.
  claim every pub method except [rename_tag] { identical(@renames, old @renames) }
  claim every pub method except [remove] { @items.has_same_removals(old @items) }

// Why a change was refused: `item` would have had both `first` and `second`, which are in `family`.
pub data Conflict<K> { item: K, family: Text, first: Text, second: Text }

Conflict<K: Shown> is Shown {
  fn text(self) -> Text {
    "item {@item} can't be both {@first} and {@second}, which exclude each other in {@family}"
  }
}

// Why an edit was refused. It has one Conflict for each item in the way, in ascending order of
// keys.
pub data Refusal<K> { conflicts: List<Conflict<K>> }

Refusal<K: Shown> is Shown {
  fn text(self) -> Text { @conflicts.map(each => each.text()).join("; ") }
}

// Why an undo was refused: its report lists `tag`, which was the old or the new name in a later
// rename. If there are several such tags, it's the least.
pub data OutOfDate { tag: Text }

OutOfDate is Shown {
  fn text(self) -> Text {
    "the report is out of date, since {@tag} was in a later rename"
  }
}

pub fn Collection.new() -> Collection<K> {
  claim every key: K { not result.has(key) }
  claim every tag: Text {
    every other: Text {
      not result.implied.has(tag, other) and not result.families.has(tag, other)
    }
  }

  Collection {
    items: Items<K>.new(),
    implied: Implications.new(),
    families: Families.new(),
    renames: Renames.new(),
  }
}

// Reading and searching.

// Returns the number of items, including those with no tags.
pub fn Collection.size(self) -> Size { @items.by_key.size }

pub fn Collection.has(self, key: K) -> Bool { @items.by_key.has(key) }

// Returns whether an item has a tag, be it direct or implied.
pub fn Collection.has_tag(self, key: K, tag: Str) -> Bool { @items.has_tag(key, tag) }

pub fn Collection.has_direct_tag(self, key: K, tag: Text) -> Bool {
  @items.by_key.get(key) is some(item) and item.direct.has(tag)
}

// Returns an item's direct and implied tags in ascending order, or none if there's no such item.
pub fn Collection.tags(self, key: K) -> List<Text>? {
  claim (result is not none) == @has(key)
  claim if result is some(listed) {
    every tag: Text { listed.has(tag) == @has_tag(key, tag) }
  }

  claim if result is some(listed) { listed.strictly_sorted((a, b) => a < b) }

  (try @items.by_key.get(key)).tags.keys().sorted()
}

// Returns an item's direct tags in ascending order, or none if there's no such item.
pub fn Collection.direct_tags(self, key: K) -> List<Text>? {
  claim (result is not none) == @has(key)
  claim if result is some(listed) {
    every tag: Text { listed.has(tag) == @has_direct_tag(key, tag) }
  }

  claim if result is some(listed) { listed.strictly_sorted((a, b) => a < b) }

  (try @items.by_key.get(key)).direct.sorted()
}

// Returns each declared implication as (tag, implied tag), in ascending order.
pub fn Collection.implications(self) -> List<(Text, Text)> {
  claim every tag: Text {
    every implied: Text { result.has((tag, implied)) == @has_implication(tag, implied) }
  }

  claim result.strictly_sorted((a, b) => a < b)

  @implied.pairs().sorted()
}

// Returns each family's members as (family, tag), in ascending order.
pub fn Collection.family_members(self) -> List<(Text, Text)> {
  claim every family: Text {
    every tag: Text { result.has((family, tag)) == @has_member(family, tag) }
  }

  claim result.strictly_sorted((a, b) => a < b)

  @families.pairs().map(((tag, family)) => (family, tag)).sorted()
}

// Finds the items that match a query, and counts their tags. It treats direct and implied tags
// alike.
pub fn Collection.search(self, wanted: Query) -> Found<K> {
  // The keys are those of the matching items, each once.
  claim every key: K { result.keys.has(key) == @is_match(key, wanted) }
  claim every i in 0..result.keys.size {
    every j in 0..i { result.keys[j] < result.keys[i] }
  }

  // proved.stet goes on to show that a count is the size of the narrowed query.
  claim every tag: Text {
    result.count(tag) == result.keys.count(key => @has_tag(key, tag))
  }

  claim every _, count in result.counts { count > 0 }

  keys = @items.matching(wanted)
  Found { counts: @items.count_tags(keys), keys }
}

// Tagging one item.

// Attaches tags to an item, and adds the item if it's new.
pub fn Collection.tag(edit self, key: K, tags: [Text]) fails Conflict<K> {
  claim if succeeds { @has(key) and @differs_only_at(old self, key) }
  claim if succeeds {
    every tag: Text {
      @has_direct_tag(key, tag) == (tags.has(tag) or (old self).has_direct_tag(key, tag))
    }
  }

  claim if fails { identical(self, old self) }
  claim if fails Conflict(refusal) { refusal.item == key and @is_clash_on_adding(refusal, tags) }

  direct = tags + @direct_list(key)
  proof implying.support_splits(@implied, direct, tags, @direct_list(key))
  @set_tags(key, direct)
}

// Replaces an item's direct tags, and adds the item if it's new. It's the way to swap a tag for one
// that excludes it, such as open for closed, in one step.
pub fn Collection.set_tags(edit self, key: K, tags: [Text]) fails Conflict<K> {
  claim if succeeds { @has(key) and @differs_only_at(old self, key) }
  claim if succeeds {
    every tag: Text { @has_direct_tag(key, tag) == tags.has(tag) }
  }

  claim if fails { identical(self, old self) }
  claim if fails Conflict(refusal) { refusal.item == key and @is_clash(refusal, tags) }

  direct = Set.of(tags).into_list()
  reached = closure(@implied, direct)
  proof implying.less_supports_less(@implied, direct, @implied, tags)
  if find_clash(@families, reached) is some(clash) { fail conflict(key, clash) }
  @items.put(key, direct, reached)
}

// Detaches a direct tag, and returns whether it was one. The item keeps the tag if another of its
// direct tags implies it, and stays in the collection even if it has no tags left.
pub fn Collection.untag(edit self, key: K, tag: Text) -> ignorable Bool {
  claim result == (old self).has_direct_tag(key, tag)
  claim @has(key) == (old self).has(key) and @differs_only_at(old self, key)
  claim every other: Text {
    @has_direct_tag(key, other) == (other != tag and (old self).has_direct_tag(key, other))
  }

  if not @has_direct_tag(key, tag) { return false }
  direct = @items.by_key[key].direct.filter(other => other != tag)
  proof implying.less_supports_less(@implied, direct, @implied, @items.by_key[key].direct)
  @items.retag(@implied, key, direct)
  true
}

// Removes an item, and returns whether there was one.
pub fn Collection.remove(edit self, key: K) -> ignorable Bool {
  claim result == (old self).has(key)
  claim not @has(key) and @differs_only_at(old self, key)
  claim @items.removals == if result { one_more(old @items.removals) } else { old @items.removals }

  @items.remove(key)
}

// Editing many items, and undoing.

// Edits all of the selected items or none of them, and reports what changed. It never adds or
// removes an item.
pub fn Collection.edit_items(
  edit self,
  selection: Selection<K>,
  request: Edit,
) -> ignorable Report<K> fails Refusal<K> {
  spec before = old self

  claim if succeeds {
    @is_after(before, key => before.direct_after_edit(selection, request, key))
  }

  claim if succeeds {
    before.is_report(result, key => before.direct_after_edit(selection, request, key))
  }

  claim if succeeds { is_stamped(result, before.stamp()) }

  claim if fails { identical(self, before) }
  claim if fails Refusal(refusal) {
    before.is_refusal(refusal, key => before.direct_after_edit(selection, request, key))
  }

  report = @preview(selection, request)
  @items.apply(@implied, report)
  proof changes_leave_no_clash(before, @items, report)
  report
}

// Gives the report or the refusal that `edit_items` would, and changes nothing.
pub fn Collection.preview(self, selection: Selection<K>, request: Edit) -> Report<K>
    fails Refusal<K> {
  claim if succeeds {
    @is_report(result, key => @direct_after_edit(selection, request, key))
  }

  claim if succeeds { is_stamped(result, @stamp()) }
  claim if succeeds {
    every key, _ in result { @is_clash_free(@direct_with_changes(result, key)) }
  }

  claim if fails Refusal(refusal) {
    @is_refusal(refusal, key => @direct_after_edit(selection, request, key))
  }

  report = @changes_for(selection, request)
  proof report_gives_same_tags(self, report, key => @direct_after_edit(selection, request, key))
  @refuse_clashes(report)
  report
}

// Detaches the tags that a report's items gained and attaches those that they lost, for all of the
// items that haven't been removed since or for none. It reports what really changed, so undoing
// that is a redo. It's refused if a later rename has had a tag that the report lists.
pub fn Collection.undo(edit self, report: Report<K>) -> ignorable Report<K>
    fails Refusal<K> | OutOfDate {
  spec before = old self

  claim if succeeds {
    @is_after(before, key => before.direct_after_undo(report, key))
  }

  claim if succeeds {
    before.is_report(result, key => before.direct_after_undo(report, key))
  }

  claim if succeeds { is_stamped(result, before.stamp()) }

  claim if fails { identical(self, before) }
  claim if fails Refusal(refusal) {
    before.is_refusal(refusal, key => before.direct_after_undo(report, key))
  }

  // An out-of-date report is always refused as that, whatever clashes there would be.
  claim (fails OutOfDate) == any tag: Text { before.is_out_of_date(report, tag) }
  claim if fails OutOfDate(refusal) {
    before.is_out_of_date(report, refusal.tag) and every tag: Text {
      if before.is_out_of_date(report, tag) { refusal.tag <= tag }
    }
  }

  if find_out_of_date(report, @renames) is some(tag) { fail OutOfDate { tag } }
  reversal = @reversal_of(report)
  proof report_gives_same_tags(self, reversal, key => @direct_after_undo(report, key))
  @refuse_clashes(reversal)
  @items.apply(@implied, reversal)
  proof changes_leave_no_clash(before, @items, reversal)
  reversal
}

// Implications and families.

// Declares that every item with `tag` also has `implied`, now and later. If several items stand in
// the way, the Conflict names the one with the least key.
pub fn Collection.imply(edit self, tag: Text, implied: Text) fails Conflict<K> {
  claim @has_same_direct_tags(old self) and identical(@families, old @families)
  claim if succeeds { @implied.is_after_adding(old @implied, tag, implied) }
  claim if fails { identical(self, old self) }
  claim if fails Conflict(refusal) {
    @has_tag(refusal.item, tag) and @is_clash_on_adding(refusal, [implied])
  }

  // Of the items that stand in the way, it names the one with the least key.
  claim if fails Conflict(refusal) {
    every key: K {
      if key < refusal.item and @has_tag(key, tag) { @has_room_for(key, implied) }
    }
  }

  if @implied.has(tag, implied) { return }
  affected = @items.keys_lacking(tag, implied)
  proof held_tag_brings_nothing(self, implied)
  @refuse_implied_clashes(affected, implied)
  @items.add_implied(@implied, affected, implied)
  @implied.add(tag, implied)
  proof implied_items_are_as_foreseen(old self, @items, @implied, affected, tag, implied)
}

// Withdraws an implication, and returns whether it had been declared. Items lose the tags that they
// had only because of it.
pub fn Collection.remove_implication(edit self, tag: Text, implied: Text) -> ignorable Bool {
  claim result == (old @implied).has(tag, implied)
  claim @has_same_direct_tags(old self) and identical(@families, old @families)
  claim @implied.is_after_removing(old @implied, tag, implied)

  if not @implied.has(tag, implied) { return false }
  affected = @items.keys_with(tag)
  @implied.remove(tag, implied)
  @items.refresh(@implied, affected)
  proof refreshed_items_are_as_foreseen(old self, @items, @implied, affected, tag, implied)
  true
}

// Adds tags to a family, which is created if it's new. No item may have two tags of one family. A
// tag can be in any number of families.
pub fn Collection.exclude(edit self, family: Text, tags: [Text]) fails Conflict<K> {
  claim identical(@items, old @items) and identical(@implied, old @implied)
  claim if succeeds {
    every member: Text {
      every name: Text {
        @families.has(member, name)
          == ((old @families).has(member, name) or (name == family and tags.has(member)))
      }
    }
  }

  claim if fails { identical(self, old self) }
  claim if fails Conflict(refusal) {
    refusal.family == family
      and refusal.first < refusal.second
      and every tag in [refusal.first, refusal.second] {
        @has_tag(refusal.item, tag) and (tags.has(tag) or @families.has(tag, family))
      }
  }

  joining = Set.of(tags).filter(tag => not @families.has(tag, family))
  @refuse_family_clashes(family, joining)
  for at, tag in tags {
    invariant every member: Text {
      every name: Text {
        @families.has(member, name)
          == ((old @families).has(member, name) or (name == family and tags[..at].has(member)))
      }
    }

    @families.add(tag, family)
  }

  proof new_members_leave_no_clash(old self, @families, family, joining)
}

// Takes a tag out of a family, and returns whether it was in it.
pub fn Collection.remove_from_family(edit self, family: Text, tag: Text) -> ignorable Bool {
  claim result == (old @families).has(tag, family)
  claim identical(@items, old @items) and identical(@implied, old @implied)
  claim @families.is_after_removing(old @families, tag, family)

  @families.remove(tag, family)
}

// Renaming.

// Gives a tag another name on every item and in every rule, and returns whether the old name was in
// use. If the new name is in use too, the two become one tag. That's refused if an item would then
// have two tags of one family, and the Conflict names the one with the least key.
pub fn Collection.rename_tag(edit self, old_name: Text, new_name: Text) -> ignorable Bool
    fails Conflict<K> {
  spec before = old self

  claim if succeeds { result == before.mentions(old_name) }
  claim if old_name == new_name or not before.mentions(old_name) {
    succeeds and identical(self, before)
  }

  claim if succeeds and old_name != new_name and before.mentions(old_name) {
    @is_after_rename(before, old_name, new_name)
  }

  claim if succeeds and old_name != new_name and before.mentions(old_name) {
    @renames.is_after_recording(before.renames, old_name, new_name)
  }

  claim if fails { identical(self, before) }
  claim if fails Conflict(refusal) { before.is_clash_on_rename(refusal, old_name, new_name) }
  claim if fails Conflict(refusal) {
    every key: K {
      if key < refusal.item { before.has_room_for_rename(key, old_name, new_name) }
    }
  }

  if not @is_in_use(old_name) { return false }
  if old_name == new_name { return true }

  affected = @affected_by_rename(old_name, new_name)
  proof unaffected_items_keep_their_tags(before, affected, old_name, new_name)
  @refuse_rename_clashes(affected, old_name, new_name)
  prove every key: K { before.has_room_for_rename(key, old_name, new_name) }
  implying.rename(edit @implied, old_name, new_name)
  @families.rename_source(old_name, new_name)
  @renames.record(old_name, new_name)
  @items.rename(@implied, affected, old_name, new_name)
  proof renamed_items_are_as_foreseen(before, @items, @implied, affected, old_name, new_name)
  proof renamed_items_have_no_clash(before, @items, @families, old_name, new_name)
  true
}

// A collection of keyed items, each filed under any number of tags.
//
// A tag that you attach to an item is direct. The item also has each tag that its direct tags
// imply, for as long as they do. A change that would give an item two tags of one family is refused
// with a Conflict, or a Refusal that lists them, and then nothing changes.

pub module

part proofs/tagged

// These also cover a call that's added later. proved.stet rules out the one explicit panic.
must only panic explicitly
must terminate

import ./clashes { check_family, check_implication, check_merge }
import ./edits {
  detached_among, find_change, find_outdated, is_detached, is_difference, is_outdated, is_stamped,
}
import ./families {
  Clash, Families, excludes, find_clash, is_consistent, is_consistent_with, has_one_at_most,
  is_consistent_after_rename, is_member_after_rename,
}
import ./found
import ./implications as implying { Implications, closure, is_closure, is_supported }
import ./items { Item, Items }
import ./names { has_renamed_tags }
import ./query
import ./stamps { Renames, one_more }

pub type Query = query.Query
pub type Found<K> = found.Found<K>
pub type Selection<K> = edits.Selection<K>
pub type Edit = edits.Edit
pub type Change = edits.Change
pub type Stamp = stamps.Stamp
pub type Report<K: Key> = edits.Report<K>

// K is the type of the items' keys, such as a file's name or an issue's number.
pub type Collection<K: Key + Ordered + Copy + Owned> {
  items: Items<K>,
  implied: Implications,
  families: Families,
  renames: Renames,
}
  // An item has a tag exactly as long as one of its direct tags supports it.
  claim every _, item in @items.by_key { is_closure(@implied, item.direct, item.tags) }

  // No item has two tags that exclude each other.
  claim every _, item in @items.by_key { is_consistent(@families, item.tags) }

  // A tag that's attached twice is kept once.
  claim every _, item in @items.by_key { item.direct.all_distinct(tag => tag) }

  // Only a rename puts a report out of date, and only a removal makes an undo pass over an item.
  claim every pub method except [rename_tag] { identical(@renames, old @renames) }
  claim every pub method except [remove] { @items.has_same_removals(old @items) }

// Why a change was refused: `item` would have had both `first` and `second`, which are in `family`.
pub data Conflict<K> { item: K, family: Text, first: Text, second: Text }

Conflict<K: Shown> is Shown {
  fn text(self) -> Text {
    "item {@item} can't be both {@first} and {@second}, which exclude each other in {@family}"
  }
}

// Why an edit was refused. It has one Conflict for each item in the way, in ascending order of
// keys.
pub data Refusal<K> { conflicts: List<Conflict<K>> }

Refusal<K: Shown> is Shown {
  fn text(self) -> Text { @conflicts.map(each => each.text()).join("; ") }
}

// Why an undo was refused: its report lists `tag`, which was the old or the new name in a later
// rename. If there are several such tags, it's the least.
pub data OutOfDate { tag: Text }

OutOfDate is Shown {
  fn text(self) -> Text {
    "the report is out of date, since {@tag} was in a later rename"
  }
}

fn conflict<K: Copy + Owned>(item: K, clash: Clash) -> Conflict<K> {
  Conflict { item, family: clash.family, first: clash.first, second: clash.second }
}

pub fn Collection.new() -> Collection<K> {
  claim every key: K { not result.has(key) }
  claim every tag: Text {
    every other: Text {
      not result.implied.has(tag, other) and not result.families.has(tag, other)
    }
  }

  Collection {
    items: Items<K>.new(),
    implied: Implications.new(),
    families: Families.new(),
    renames: Renames.new(),
  }
}

// Returns the number of items, including those with no tags.
pub fn Collection.size(self) -> Size { @items.by_key.size }

pub fn Collection.has(self, key: K) -> Bool { @items.by_key.has(key) }

// Returns whether an item has a tag, be it direct or implied.
pub fn Collection.has_tag(self, key: K, tag: Str) -> Bool { @items.has_tag(key, tag) }

pub fn Collection.has_direct_tag(self, key: K, tag: Text) -> Bool {
  @items.by_key.get(key) is some(item) and item.direct.has(tag)
}

// Returns an item's direct and implied tags in ascending order, or none if there's no such item.
pub fn Collection.tags(self, key: K) -> List<Text>? {
  claim (result is not none) == @has(key)
  claim if result is some(listed) {
    every tag: Text { listed.has(tag) == @has_tag(key, tag) }
  }

  claim if result is some(listed) { listed.strictly_sorted((a, b) => a < b) }

  (try @items.by_key.get(key)).tags.keys().sorted()
}

// Returns an item's direct tags in ascending order, or none if there's no such item.
pub fn Collection.direct_tags(self, key: K) -> List<Text>? {
  claim (result is not none) == @has(key)
  claim if result is some(listed) {
    every tag: Text { listed.has(tag) == @has_direct_tag(key, tag) }
  }

  claim if result is some(listed) { listed.strictly_sorted((a, b) => a < b) }

  (try @items.by_key.get(key)).direct.sorted()
}

// Returns each declared implication as (tag, implied tag), in ascending order.
pub fn Collection.implications(self) -> List<(Text, Text)> {
  claim every tag: Text {
    every implied: Text { result.has((tag, implied)) == @has_implication(tag, implied) }
  }

  claim result.strictly_sorted((a, b) => a < b)

  @implied.pairs().sorted()
}

// Returns each family's members as (family, tag), in ascending order.
pub fn Collection.family_members(self) -> List<(Text, Text)> {
  claim every family: Text {
    every tag: Text { result.has((family, tag)) == @has_member(family, tag) }
  }

  claim result.strictly_sorted((a, b) => a < b)

  @families.pairs().map(((tag, family)) => (family, tag)).sorted()
}

// Finds the items that match a query, and counts their tags. It treats direct and implied tags
// alike.
pub fn Collection.search(self, wanted: Query) -> Found<K> {
  // The keys are those of the matching items, each once.
  claim every key: K { result.keys.has(key) == @is_match(key, wanted) }
  claim every i in 0..result.keys.size {
    every j in 0..i { result.keys[j] < result.keys[i] }
  }

  // proved.stet goes on to show that a count is the size of the narrowed query.
  claim every tag: Text {
    result.count(tag) == result.keys.count(key => @has_tag(key, tag))
  }

  claim every _, count in result.counts { count > 0 }

  keys = @items.matching(wanted)
  Found { counts: @items.count_tags(keys), keys }
}

// Attaches tags to an item, and adds the item if it's new.
pub fn Collection.tag(edit self, key: K, tags: [Text]) fails Conflict<K> {
  claim if succeeds { @has(key) and @differs_only_at(old self, key) }
  claim if succeeds {
    every tag: Text {
      @has_direct_tag(key, tag) == (tags.has(tag) or (old self).has_direct_tag(key, tag))
    }
  }

  claim if fails { identical(self, old self) }
  claim if fails Conflict(refusal) { refusal.item == key and @is_clash_on_adding(refusal, tags) }

  direct = tags + @direct_list(key)
  proof implying.support_splits(@implied, direct, tags, @direct_list(key))
  @set_tags(key, direct)
}

// Replaces an item's direct tags, and adds the item if it's new. It's the way to swap a tag for one
// that excludes it, such as open for closed, in one step.
pub fn Collection.set_tags(edit self, key: K, tags: [Text]) fails Conflict<K> {
  claim if succeeds { @has(key) and @differs_only_at(old self, key) }
  claim if succeeds {
    every tag: Text { @has_direct_tag(key, tag) == tags.has(tag) }
  }

  claim if fails { identical(self, old self) }
  claim if fails Conflict(refusal) { refusal.item == key and @is_clash(refusal, tags) }

  item = Item(@implied, Set.of(tags).into_list())
  proof implying.less_supports_less(@implied, item.direct, @implied, tags)
  if find_clash(@families, item.tags) is some(clash) { fail conflict(key, clash) }
  @items.put(key, item)
}

// Detaches a direct tag, and returns whether it was one. The item keeps the tag if another of its
// direct tags implies it, and stays in the collection even if it has no tags left.
pub fn Collection.untag(edit self, key: K, tag: Text) -> ignorable Bool {
  claim result == (old self).has_direct_tag(key, tag)
  claim @has(key) == (old self).has(key) and @differs_only_at(old self, key)
  claim every other: Text {
    @has_direct_tag(key, other) == (other != tag and (old self).has_direct_tag(key, other))
  }

  if not @has_direct_tag(key, tag) { return false }
  direct = @items.by_key[key].direct.filter(other => other != tag)
  proof implying.less_supports_less(@implied, direct, @implied, @items.by_key[key].direct)
  @items.put(key, Item(@implied, direct))
  true
}

// Removes an item, and returns whether there was one.
pub fn Collection.remove(edit self, key: K) -> ignorable Bool {
  claim result == (old self).has(key)
  claim not @has(key) and @differs_only_at(old self, key)
  claim @items.removals == if result { one_more(old @items.removals) } else { old @items.removals }

  @items.remove(key)
}

// Edits all of the selected items or none of them, and reports what changed. It never adds or
// removes an item.
pub fn Collection.edit_items(
  edit self,
  selection: Selection<K>,
  request: Edit,
) -> ignorable Report<K> fails Refusal<K> {
  spec before = old self

  claim if succeeds {
    @is_after(before, key => before.direct_after_edit(selection, request, key))
  }

  claim if succeeds {
    before.is_report(result, key => before.direct_after_edit(selection, request, key))
  }

  claim if succeeds { is_stamped(result, before.stamp()) }

  claim if fails { identical(self, before) }
  claim if fails Refusal(refusal) {
    before.is_refusal(refusal, key => before.direct_after_edit(selection, request, key))
  }

  report = @preview(selection, request)
  @items.apply(@implied, report)
  proof changes_leave_no_clash(before, @items, report)
  report
}

// Gives the report or the refusal that `edit_items` would, and changes nothing.
pub fn Collection.preview(self, selection: Selection<K>, request: Edit) -> Report<K>
    fails Refusal<K> {
  claim if succeeds {
    @is_report(result, key => @direct_after_edit(selection, request, key))
  }

  claim if succeeds { is_stamped(result, @stamp()) }
  claim if succeeds {
    every key, _ in result { @is_clash_free(@direct_after(result, key)) }
  }

  claim if fails Refusal(refusal) {
    @is_refusal(refusal, key => @direct_after_edit(selection, request, key))
  }

  report = @changes_for(selection, request)
  proof report_gives_same_tags(self, report, key => @direct_after_edit(selection, request, key))
  @refuse_clashes(report)
  report
}

// Detaches the tags that a report's items gained and attaches those that they lost, for all of the
// items that haven't been removed since or for none. It reports what really changed, so undoing
// that is a redo. It's refused if a later rename has had a tag that the report lists.
pub fn Collection.undo(edit self, report: Report<K>) -> ignorable Report<K>
    fails Refusal<K> | OutOfDate {
  spec before = old self

  claim if succeeds {
    @is_after(before, key => before.direct_after_undo(report, key))
  }

  claim if succeeds {
    before.is_report(result, key => before.direct_after_undo(report, key))
  }

  claim if succeeds { is_stamped(result, before.stamp()) }

  claim if fails { identical(self, before) }
  claim if fails Refusal(refusal) {
    before.is_refusal(refusal, key => before.direct_after_undo(report, key))
  }

  // An out-of-date report is always refused as that, whatever clashes there would be.
  claim (fails OutOfDate) == any tag: Text { before.is_out_of_date(report, tag) }
  claim if fails OutOfDate(refusal) {
    before.is_out_of_date(report, refusal.tag) and every tag: Text {
      if before.is_out_of_date(report, tag) { refusal.tag <= tag }
    }
  }

  if find_outdated(report, @renames) is some(tag) { fail OutOfDate { tag } }
  reversal = @reversal_of(report)
  proof report_gives_same_tags(self, reversal, key => @direct_after_undo(report, key))
  @refuse_clashes(reversal)
  @items.apply(@implied, reversal)
  proof changes_leave_no_clash(before, @items, reversal)
  reversal
}

// Declares that every item with `tag` also has `implied`, now and later. If several items stand in
// the way, the Conflict names the one with the least key.
pub fn Collection.imply(edit self, tag: Text, implied: Text) fails Conflict<K> {
  claim @has_same_direct_tags(old self) and identical(@families, old @families)
  claim if succeeds { @implied.is_after_adding(old @implied, tag, implied) }
  claim if fails { identical(self, old self) }
  claim if fails Conflict(refusal) {
    @has_tag(refusal.item, tag) and @is_clash_on_adding(refusal, [implied])
  }

  // Of the items that stand in the way, it names the one with the least key.
  claim if fails Conflict(refusal) {
    every key: K {
      if key < refusal.item and @has_tag(key, tag) { @has_room_for(key, implied) }
    }
  }

  if @implied.has(tag, implied) { return }
  affected = @items.keys_lacking(tag, implied)
  proof held_tag_brings_nothing(self, implied)
  @refuse_implied_clashes(affected, implied)
  @items.add_implied(@implied, affected, implied)
  @implied.add(tag, implied)
  proof implied_items_are_as_foreseen(old self, @items, @implied, affected, tag, implied)
}

// Withdraws an implication, and returns whether it had been declared. Items lose the tags that they
// had only because of it.
pub fn Collection.remove_implication(edit self, tag: Text, implied: Text) -> ignorable Bool {
  claim result == (old @implied).has(tag, implied)
  claim @has_same_direct_tags(old self) and identical(@families, old @families)
  claim @implied.is_after_removing(old @implied, tag, implied)

  if not @implied.has(tag, implied) { return false }
  @implied.remove(tag, implied)

  // Only the items that have `tag` need to be refreshed.
  prove every _, item in @items.by_key {
    if not item.tags.has(tag) { is_closure(@implied, item.direct, item.tags) }
  } by {
    implying.unreached_change_is_harmless(old @implied, @implied, tag, item.direct, item.tags)
  }

  prove every _, item in @items.by_key {
    every each: Text {
      if is_supported(@implied, item.direct, each) { item.tags.has(each) }
    }
  } by {
    implying.less_supports_less(@implied, item.direct, old @implied, item.direct)
  }

  @items.refresh(@implied, @items.keys_with(tag))

  // No item has gained a tag, so none can have a clash.
  prove every key, item in @items.by_key {
    (old @items).by_key.get(key) is some(was) and every each in item.tags { was.tags.has(each) }
  }

  true
}

// Adds tags to a family, which is created if it's new. No item may have two tags of one family. A
// tag can be in any number of families.
pub fn Collection.exclude(edit self, family: Text, tags: [Text]) fails Conflict<K> {
  claim identical(@items, old @items) and identical(@implied, old @implied)
  claim if succeeds {
    every member: Text {
      every name: Text {
        @families.has(member, name)
          == ((old @families).has(member, name) or (name == family and tags.has(member)))
      }
    }
  }

  claim if fails { identical(self, old self) }
  claim if fails Conflict(refusal) {
    refusal.family == family
      and refusal.first < refusal.second
      and every tag in [refusal.first, refusal.second] {
        @has_tag(refusal.item, tag) and (tags.has(tag) or @families.has(tag, family))
      }
  }

  // Any clash involves a new member, so only their items are checked.
  joining = Set.of(tags).filter(tag => not @families.has(tag, family))
  for tag in joining {
    invariant every _, item in @items.by_key {
      if (any done in joining { not _rest.has(done) and item.tags.has(done) }) {
        has_one_at_most(@families, family, joining, item.tags)
      }
    }

    affected = @items.keys_with(tag)
    for next, key in affected {
      invariant every done in affected[..next] {
        has_one_at_most(@families, family, joining, @items.by_key[done].tags)
      }

      item = @items.item(key)
      prove is_closure(@implied, item.direct, item.tags) and item.tags.has(tag)
      prove joining.has(tag) and not @families.has(tag, family)
      found = check_family(@implied, @families, item, family, joining, tag)
      prove if found is some(clash) {
        every each in [clash.first, clash.second] {
          @has_tag(key, each) and (tags.has(each) or @families.has(each, family))
        }
      }

      if found is some(clash) { fail conflict(key, clash) }
    }
  }

  prove every _, item in @items.by_key { has_one_at_most(@families, family, joining, item.tags) }
  for at, tag in tags {
    invariant every member: Text {
      every name: Text {
        @families.has(member, name)
          == ((old @families).has(member, name) or (name == family and tags[..at].has(member)))
      }
    }

    @families.add(tag, family)
  }
}

// Takes a tag out of a family, and returns whether it was in it.
pub fn Collection.remove_from_family(edit self, family: Text, tag: Text) -> ignorable Bool {
  claim result == (old @families).has(tag, family)
  claim identical(@items, old @items) and identical(@implied, old @implied)
  claim @families.is_after_removing(old @families, tag, family)

  @families.remove(tag, family)
}

// Gives a tag another name on every item and in every rule, and returns whether the old name was in
// use. If the new name is in use too, the two become one tag. That's refused if an item would then
// have two tags of one family, and the Conflict names the one with the least key.
pub fn Collection.rename_tag(edit self, old_name: Text, new_name: Text) -> ignorable Bool
    fails Conflict<K> {
  spec before = old self

  claim if succeeds { result == before.mentions(old_name) }
  claim if old_name == new_name or not before.mentions(old_name) {
    succeeds and identical(self, before)
  }

  claim if succeeds and old_name != new_name and before.mentions(old_name) {
    @is_after_rename(before, old_name, new_name)
  }

  claim if succeeds and old_name != new_name and before.mentions(old_name) {
    @renames.is_after_recording(before.renames, old_name, new_name)
  }

  claim if fails { identical(self, before) }
  claim if fails Conflict(refusal) { before.is_clash_on_rename(refusal, old_name, new_name) }
  claim if fails Conflict(refusal) {
    every key: K {
      if key < refusal.item { before.has_room_for_rename(key, old_name, new_name) }
    }
  }

  if not @is_in_use(old_name) { return false }
  if old_name == new_name { return true }

  affected = @affected_by_rename(old_name, new_name)
  proof unaffected_items_keep_their_tags(before, affected, old_name, new_name)
  @refuse_rename_clashes(affected, old_name, new_name)
  prove every key: K { before.has_room_for_rename(key, old_name, new_name) }
  implying.rename(edit @implied, old_name, new_name)
  @families.rename_source(old_name, new_name)
  @renames.record(old_name, new_name)
  @items.rename(@implied, affected, old_name, new_name)
  proof renamed_items_are_as_foreseen(before, @items, @implied, affected, old_name, new_name)
  proof renamed_items_have_no_clash(before, @items, @families, old_name, new_name)
  true
}

// Fails for the first of these items that would have two tags of one family if it gained this one.
inline fn Collection.refuse_implied_clashes(self, keys: [K], implied: Text) fails Conflict<K> {
  claim if succeeds {
    every key in keys { @has_room_for(key, implied) }
  }

  claim if fails Conflict(refusal) {
    @is_clash_on_adding(refusal, [implied]) and any at in 0..keys.size {
      keys[at] == refusal.item and every done in keys[..at] { @has_room_for(done, implied) }
    }
  }

  // `implied` may lead to many tags, so they're only worked out if an item would gain them.
  if keys.is_empty() { return }
  reached = closure(@implied, [implied])
  if not reached.any(tag => @families.has_links(tag)) { return }
  is_possible = find_clash(@families, reached) is none
  for at, key in keys {
    invariant every done in keys[..at] { @has_room_for(done, implied) }

    found = check_implication(@implied, @families, @items.item(key), implied, reached, is_possible)
    if found is some(clash) { fail conflict(key, clash) }
  }
}

// Returns whether a tag is on any item or in any rule.
fn Collection.is_in_use(self, tag: Text) -> Bool {
  claim result == @mentions(tag)

  @items.any_has_tag(tag) or @families.has_links(tag) or @implied.mentions(tag)
}

// Returns the keys of the items that a rename could change or be refused for, in ascending order.
// Those that only have the new name matter if the old one brings it a further tag or family.
fn Collection.affected_by_rename(self, old_name: Text, new_name: Text) -> List<K> {
  claim every key: K { result.has(key) == @is_affected(key, old_name, new_name) }
  claim every i in 0..result.size {
    every j in 0..i { result[j] <= result[i] }
  }

  if not @items.any_has_tag(new_name) or not @brings_more(old_name, new_name) {
    return @items.keys_with(old_name)
  }

  @items.matching(:any_of([:tag(old_name), :tag(new_name)]))
}

// Returns whether a merge would put the new name in a further family, or lead it to a further tag.
fn Collection.brings_more(self, old_name: Text, new_name: Text) -> Bool {
  claim result == @has_further_rule(old_name, new_name)

  if @families.get(old_name) is some(names)
      and names.any(family => not @families.has(new_name, family)) {
    return true
  }

  implied = @implied.get(old_name) else return false
  reached = closure(@implied, [new_name])
  implied.any(tag => tag != old_name and not reached.has(tag))
}

// Fails for the first of these items that a rename would leave with two tags of one family.
inline fn Collection.refuse_rename_clashes(self, keys: [K], old_name: Text, new_name: Text)
    fails Conflict<K> {
  spec is_ready = old_name != new_name
    and every key in keys { @has_tag(key, old_name) or @has_tag(key, new_name) }

  claim if is_ready and succeeds {
    every key in keys { @has_room_for_rename(key, old_name, new_name) }
  }

  claim if fails Conflict(refusal) {
    if is_ready {
      @is_clash_on_rename(refusal, old_name, new_name) and any at in 0..keys.size {
        keys[at] == refusal.item
          and every done in keys[..at] { @has_room_for_rename(done, old_name, new_name) }
      }
    }
  }

  // An item that has either name gains what the other one implies. That may be many tags, so
  // they're only worked out if there's such an item.
  if keys.is_empty() { return }
  gained = closure(@implied, [old_name, new_name])
  proof implying.support_is_closed(@implied, [old_name, new_name])
  for at, key in keys {
    invariant if is_ready {
      every done in keys[..at] { @has_room_for_rename(done, old_name, new_name) }
    }

    item = @items.item(key)

    // Without this, the search for a proof is slow.
    prove if is_ready {
      gained.has(old_name) and gained.has(new_name) and every tag: Text {
        @has_tag_after_rename(key, old_name, new_name, tag)
          == (tag != old_name and (item.tags.has(tag) or gained.has(tag)))
      }
    }

    found = check_merge(@implied, @families, item, old_name, new_name, gained)
    if found is some(clash) { fail conflict(key, clash) }
  }
}

// Returns the changes that an edit asks for, whether or not they clash.
fn Collection.changes_for(self, selection: Selection<K>, request: Edit) -> Report<K> {
  claim @is_report(result, key => @direct_after_edit(selection, request, key))
  claim is_stamped(result, @stamp())

  keys = @items.selected(selection)
  detached = detached_among(@implied, @families, request, @items.direct_tags_of(keys))
  attached = Set.of(request.move_to + request.attach)
  var report = Report<K>()
  for at, key in keys {
    invariant is_ascending(report)
    invariant is_stamped(report, @stamp())
    invariant every done, _ in report { keys[..at].has(done) }
    invariant every done in keys[..at] {
      is_difference(
        report.get(done),
        @direct_list(done),
        tag => @direct_after_edit(selection, request, done).has(tag),
      )
    }

    found = find_change(@items.item(key).direct, detached, attached, @stamp())
    prove is_difference(
      found,
      @direct_list(key),
      tag => @direct_after_edit(selection, request, key).has(tag),
    )
    if found is some(change) { report[key] = change }
  }

  report
}

// Returns the changes that undoing a report asks for, whether or not they clash.
fn Collection.reversal_of(self, report: Report<K>) -> Report<K> {
  claim @is_report(result, key => @direct_after_undo(report, key))
  claim is_stamped(result, @stamp())

  entries = report.entry_list().sorted_by(entry => entry.key)
  prove entries.strictly_sorted((a, b) => a.key < b.key)
  prove every entry in entries { identical(report.get(entry.key), some(entry.value)) }
  prove every key, _ in report {
    any entry in entries { entry.key == key }
  }

  var reversal = Report<K>()
  for at, entry in entries {
    invariant is_ascending(reversal)
    invariant is_stamped(reversal, @stamp())
    invariant every key, _ in reversal {
      @has(key) and any done in entries[..at] { done.key == key }
    }

    invariant every done in entries[..at] {
      is_difference(
        reversal.get(done.key),
        @direct_list(done.key),
        tag => @direct_after_undo(report, done.key).has(tag),
      )
    }

    (key, made) = (entry.key, entry.value)
    item = @items.by_key.get(key) else continue

    // The key is in use again, by an item that was added after the report's was removed.
    if made.stamp.is_before_removal(item.removals_before) { continue }
    found = find_change(item.direct, Set.of(made.gained), Set.of(made.lost), @stamp())
    prove is_difference(found, @direct_list(key), tag => @direct_after_undo(report, key).has(tag))
    if found is some(change) { reversal[key] = change }
  }

  reversal
}

// Fails if these changes would leave any item with two tags of one family.
inline fn Collection.refuse_clashes(self, report: Report<K>) fails Refusal<K> {
  claim if succeeds {
    every key, _ in report { @is_clash_free(@direct_after(report, key)) }
  }

  claim if fails Refusal(refusal) {
    if is_ascending(report) { @is_refusal(refusal, key => @direct_after(report, key)) }
  }

  var conflicts = List<Conflict<K>>()
  for key, change in report {
    invariant every each in conflicts {
      @has(each.item)
        and report.has(each.item)
        and not _rest.has(each.item)
        and @is_clash(each, @direct_after(report, each.item))
    }

    invariant every done, _ in report {
      _rest.has(done)
        or @is_clash_free(@direct_after(report, done))
        or any each in conflicts { each.item == done }
    }

    invariant if is_ascending(report) { conflicts.strictly_sorted((a, b) => a.item < b.item) }

    direct = change.applied_to(@items.item(key).direct)
    proof implying.same_tags_support_same(@implied, direct, @direct_after(report, key))
    if find_clash(@families, closure(@implied, direct)) is some(clash) {
      conflicts.push(conflict(key, clash))
    }
  }

  if not conflicts.is_empty() { fail Refusal { conflicts } }
}

// Returns the stamp for a change that's reported now.
fn Collection.stamp(self) -> Stamp { Stamp(@renames.count, @items.removals) }

// Returns an item's direct tags as they're stored, or no tags if there's no such item.
fn Collection.direct_list(self, key: K) -> List<Text> {
  if @items.by_key.get(key) is some(item) { item.direct } else { [] }
}

// The claims above are written in terms of these definitions, which are never compiled.

pub spec fn Collection.has_implication(self, tag: Text, implied: Text) -> Bool {
  @implied.has(tag, implied)
}

pub spec fn Collection.has_member(self, family: Text, tag: Text) -> Bool {
  @families.has(tag, family)
}

pub spec fn Collection.is_match(self, key: K, wanted: Query) -> Bool {
  @items.by_key.get(key) is some(item) and wanted.is_met_by(item.tags)
}

// Whether the rules, and all the items but this one, are as they were.
pub spec fn Collection.differs_only_at(self, before: Collection<K>, key: K) -> Bool {
  identical(@implied, before.implied) and identical(@families, before.families) and every other: K {
    other == key or identical(@items.by_key.get(other), before.items.by_key.get(other))
  }
}

// Whether there are the same items as before, each with the same direct tags.
pub spec fn Collection.has_same_direct_tags(self, before: Collection<K>) -> Bool {
  every key: K {
    @has(key) == before.has(key)
      and every tag: Text { @has_direct_tag(key, tag) == before.has_direct_tag(key, tag) }
  }
}

// Whether a refusal names two tags of one family that an item with these direct tags would have.
pub spec fn Collection.is_clash(self, refusal: Conflict<K>, direct: [Text]) -> Bool {
  refusal.first < refusal.second and every tag in [refusal.first, refusal.second] {
    @families.has(tag, refusal.family) and is_supported(@implied, direct, tag)
  }
}

// Whether a refusal names two tags of one family that its item would have if it were given these.
pub spec fn Collection.is_clash_on_adding(self, refusal: Conflict<K>, added: [Text]) -> Bool {
  refusal.first < refusal.second and every tag in [refusal.first, refusal.second] {
    @families.has(tag, refusal.family)
      and (@has_tag(refusal.item, tag) or is_supported(@implied, added, tag))
  }
}

// Whether an item could be given a tag, and all that it implies, with no two tags in one family.
pub spec fn Collection.has_room_for(self, key: K, added: Text) -> Bool {
  every one: Text {
    every other: Text {
      every family: Text {
        if (@has_tag(key, one) or is_supported(@implied, [added], one))
            and (@has_tag(key, other) or is_supported(@implied, [added], other))
            and @families.has(one, family)
            and @families.has(other, family) {
          one == other
        }
      }
    }
  }
}

// Whether an item with these direct tags would have no two tags of one family.
pub spec fn Collection.is_clash_free(self, direct: [Text]) -> Bool {
  every one: Text {
    every other: Text {
      every family: Text {
        if is_supported(@implied, direct, one)
            and is_supported(@implied, direct, other)
            and @families.has(one, family)
            and @families.has(other, family) {
          one == other
        }
      }
    }
  }
}

// The direct tags that an edit would leave an item with.
pub spec fn Collection.direct_after_edit(
  self,
  selection: Selection<K>,
  request: Edit,
  key: K,
) -> [Text] {
  if not @items.is_selected(selection, key) { return @direct_list(key) }
  @direct_list(key).filter(tag => not is_detached(@implied, @families, request, tag))
    + request.move_to
    + request.attach
}

// Whether a report lists, for any item, a tag that a later rename has had as either name.
pub spec fn Collection.is_out_of_date(self, report: Report<K>, tag: Text) -> Bool {
  any _, change in report { is_outdated(change, @renames, tag) }
}

// The direct tags that undoing a report would leave an item with.
pub spec fn Collection.direct_after_undo(self, report: Report<K>, key: K) -> [Text] {
  if not @has(key) { return [] }
  change = report.get(key) else return @direct_list(key)
  if change.stamp.is_before_removal(@items.removals_before(key)) { return @direct_list(key) }
  @direct_list(key).filter(tag => not change.gained.has(tag)) + change.lost
}

// The direct tags that making a report's changes would leave an item with.
pub spec fn Collection.direct_after(self, report: Report<K>, key: K) -> [Text] {
  change = report.get(key) else return @direct_list(key)
  @direct_list(key).filter(tag => not change.lost.has(tag)) + change.gained
}

// Whether the rules and the keys are as they were, and each item has just these direct tags.
pub spec fn Collection.is_after(self, before: Collection<K>, direct: fn(K) -> [Text]) -> Bool {
  identical(@implied, before.implied) and identical(@families, before.families) and every key: K {
    @has(key) == before.has(key)
      and every tag: Text { @has_direct_tag(key, tag) == direct(key).has(tag) }
  }
}

// Whether a report says just what would change if each item were given these direct tags.
pub spec fn Collection.is_report(self, report: Report<K>, direct: fn(K) -> [Text]) -> Bool {
  is_ascending(report) and (every key, _ in report { @has(key) }) and every key: K {
    is_difference(report.get(key), @direct_list(key), tag => direct(key).has(tag))
  }
}

// Whether some items would have a clash if they were given these direct tags, and a refusal lists
// just those, in order, each with a clash that it would have.
pub spec fn Collection.is_refusal(self, refusal: Refusal<K>, direct: fn(K) -> [Text]) -> Bool {
  refusal.conflicts.size > 0
    and refusal.conflicts.strictly_sorted((a, b) => a.item < b.item)
    and (every each in refusal.conflicts { @has(each.item) and @is_clash(each, direct(each.item)) })
    and every key, _ in @items.by_key {
      @is_clash_free(direct(key)) or any each in refusal.conflicts { each.item == key }
    }
}

// Whether a tag is on any item or in any rule.
pub spec fn Collection.mentions(self, tag: Text) -> Bool {
  (any key: K { @has_tag(key, tag) }) or any other: Text {
    @implied.has(tag, other) or @implied.has(other, tag) or @families.has(tag, other)
  }
}

// Whether an item would have a tag after a rename. It keeps all but the old name, and if it had
// either name, it gains what both lead to.
pub spec fn Collection.has_tag_after_rename(
  self,
  key: K,
  old_name: Text,
  new_name: Text,
  tag: Text,
) -> Bool {
  has_either = @has_tag(key, old_name) or @has_tag(key, new_name)
  tag != old_name
    and (@has_tag(key, tag) or (has_either and is_supported(@implied, [old_name, new_name], tag)))
}

// Whether there are the same items as before, and they and the rules have the new name for the old.
pub spec fn Collection.is_after_rename(
  self,
  before: Collection<K>,
  old_name: Text,
  new_name: Text,
) -> Bool {
  implying.is_renamed(@implied, before.implied, old_name, new_name)
    and @families.is_after_renaming(before.families, old_name, new_name)
    and (every key: K { @has(key) == before.has(key) })
    and (every key: K {
      has_renamed_tags(@direct_list(key), before.direct_list(key), old_name, new_name)
    })
    and every key: K {
      every tag: Text {
        @has_tag(key, tag) == before.has_tag_after_rename(key, old_name, new_name, tag)
      }
    }
}

// Whether a rename would leave an item with no two tags of one family.
pub spec fn Collection.has_room_for_rename(self, key: K, old_name: Text, new_name: Text) -> Bool {
  is_consistent_after_rename(
    @families,
    old_name,
    new_name,
    tag => @has_tag_after_rename(key, old_name, new_name, tag),
  )
}

// Whether a refusal names two tags of one family that its item would have after a rename.
pub spec fn Collection.is_clash_on_rename(
  self,
  refusal: Conflict<K>,
  old_name: Text,
  new_name: Text,
) -> Bool {
  refusal.first < refusal.second and every tag in [refusal.first, refusal.second] {
    is_member_after_rename(@families, old_name, new_name, refusal.family, tag)
      and @has_tag_after_rename(refusal.item, old_name, new_name, tag)
  }
}

spec fn Collection.is_affected(self, key: K, old_name: Text, new_name: Text) -> Bool {
  @has_tag(key, old_name) or (@has_tag(key, new_name) and @has_further_rule(old_name, new_name))
}

// Whether the old name is in a family that the new one isn't, or implies another tag that the new
// one doesn't lead to.
spec fn Collection.has_further_rule(self, old_name: Text, new_name: Text) -> Bool {
  (any family: Text {
    @families.has(old_name, family) and not @families.has(new_name, family)
  })
    or any tag: Text {
      @implied.has(old_name, tag)
        and tag != old_name
        and not is_supported(@implied, [new_name], tag)
    }
}

spec fn is_ascending<K: Key + Ordered + Copy + Owned>(report: Report<K>) -> Bool {
  report.keys().strictly_sorted((a, b) => a < b)
}

// The workings of `undo`, and the stamps that tell it what has happened since a report.

part of tagged

// Returns the changes that undoing a report asks for, whether or not they clash.
fn Collection.reversal_of(self, report: Report<K>) -> Report<K> {
  claim @is_report(result, key => @direct_after_undo(report, key))
  claim is_stamped(result, @stamp())

  entries = report.entry_list().sorted_by(entry => entry.key)
  prove entries.strictly_sorted((a, b) => a.key < b.key)
  prove every entry in entries { identical(report.get(entry.key), some(entry.value)) }
  prove every key, _ in report {
    any entry in entries { entry.key == key }
  }

  var reversal = Report<K>()
  for at, entry in entries {
    invariant is_ascending(reversal)
    invariant is_stamped(reversal, @stamp())
    invariant every key, _ in reversal {
      @has(key) and any done in entries[..at] { done.key == key }
    }

    invariant every done in entries[..at] {
      is_difference(
        reversal.get(done.key),
        @direct_list(done.key),
        tag => @direct_after_undo(report, done.key).has(tag),
      )
    }

    (key, made) = (entry.key, entry.value)
    item = @items.by_key.get(key) else continue

    // The key is in use again, by an item that was added after the report's was removed.
    if made.stamp.is_before_removal(item.removals_before) { continue }
    found = find_change(item.direct, Set.of(made.gained), Set.of(made.lost), @stamp())
    prove is_difference(found, @direct_list(key), tag => @direct_after_undo(report, key).has(tag))
    if found is some(change) { reversal[key] = change }
  }

  reversal
}

// Returns the stamp for a change that's reported now.
fn Collection.stamp(self) -> Stamp { Stamp(@renames.count, @items.removals) }

// The terms of the claims.

// The direct tags that undoing a report would leave an item with.
pub spec fn Collection.direct_after_undo(self, report: Report<K>, key: K) -> [Text] {
  if not @has(key) { return [] }
  change = report.get(key) else return @direct_list(key)
  if change.stamp.is_before_removal(@items.removals_before(key)) { return @direct_list(key) }
  @direct_list(key).filter(tag => not change.gained.has(tag)) + change.lost
}

// Whether a report lists, for any item, a tag that a later rename has had as either name.
pub spec fn Collection.is_out_of_date(self, report: Report<K>, tag: Text) -> Bool {
  any _, change in report { is_out_of_date(change, @renames, tag) }
}

// Whether a report has the stamps of one that's given now.
pub spec fn Collection.is_fresh(self, report: Report<K>) -> Bool { is_stamped(report, @stamp()) }

// Whether every rename and removal that `earlier` could notice, this can too.
pub spec fn Collection.remembers(self, earlier: Collection<K>) -> Bool {
  earlier.renames.count <= @renames.count
    and earlier.items.removals <= @items.removals
    and (every tag: Text { earlier.renames.latest(tag) <= @renames.latest(tag) })
    and every key: K {
      earlier.items.removals_before(key) <= @items.removals_before(key)
    }
}

// Whether there have been fewer renames, and fewer removals, than an Int can count.
pub spec fn Collection.has_room_to_count(self) -> Bool {
  @renames.count < Int.max_value() and @items.removals < Int.max_value()
}

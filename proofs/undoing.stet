// Laws of old reports, which hold whatever other calls come between, and don't mention stamps.

part of proved

// An undo is refused, and changes nothing, if its report lists either name of a rename that has
// been made since.
fn edit_rename_and_undo<K: Key + Ordered + Copy + Owned>(
  edit collection: Collection<K>,
  selection: Selection<K>,
  request: Edit,
  earlier: [Call<K>],
  old_name: Text,
  new_name: Text,
  later: [Call<K>],
) -> ProofOnly<Bool> {
  claim result

  report = collection.edit_items(selection, request) catch _ { return proof_only(true) }
  make_calls(edit collection, earlier)
  spec unrenamed = collection
  was_in_use = collection.rename_tag(old_name, new_name) catch _ { return proof_only(true) }
  if not was_in_use or old_name == new_name { return proof_only(true) }
  make_calls(edit collection, later)
  spec before = collection
  spec is_spoiled = unrenamed.has_room_to_count() and any _, change in report {
    any name in [old_name, new_name] { change.lost.has(name) or change.gained.has(name) }
  }

  _ = collection.undo(report) catch failure {
    return proof_only(identical(collection, before) and (failure is OutOfDate(_) or not is_spoiled))
  }

  proof_only(not is_spoiled)
}

// An undo doesn't change an item that has the key of one that has been removed since its report.
fn edit_remove_and_undo<K: Key + Ordered + Copy + Owned>(
  edit collection: Collection<K>,
  selection: Selection<K>,
  request: Edit,
  earlier: [Call<K>],
  key: K,
  later: [Call<K>],
) -> ProofOnly<Bool> {
  claim result

  report = collection.edit_items(selection, request) catch _ { return proof_only(true) }
  make_calls(edit collection, earlier)
  spec can_count = collection.has_room_to_count()
  if not collection.remove(key) { return proof_only(true) }
  make_calls(edit collection, later)
  spec before = collection
  _ = collection.undo(report) catch _ { return proof_only(identical(collection, before)) }
  proof_only(
    not can_count or every tag: Text {
      collection.has_direct_tag(key, tag) == before.has_direct_tag(key, tag)
    },
  )
}

// Makes any calls on one collection, and carries on past those that are refused.
fn make_calls<K: Key + Ordered + Copy + Owned>(edit collection: Collection<K>, calls: [Call<K>]) {
  claim collection.remembers(old collection)

  for call in calls {
    if call is not :new {
      make_call(edit collection, call) catch _ {}
    }
  }
}

// These have the laws proved for both of the usual kinds of key.
pub fn undo_with_int_keys(
  edit collection: Collection<Int>,
  selection: Selection<Int>,
  request: Edit,
  calls: [Call<Int>],
) {
  _ = edit_rename_and_undo(edit collection, selection, request, calls, "old", "new", calls)
  _ = edit_remove_and_undo(edit collection, selection, request, calls, 1, calls)
}

pub fn undo_with_text_keys(
  edit collection: Collection<Text>,
  selection: Selection<Text>,
  request: Edit,
  calls: [Call<Text>],
) {
  _ = edit_rename_and_undo(edit collection, selection, request, calls, "old", "new", calls)
  _ = edit_remove_and_undo(edit collection, selection, request, calls, "key", calls)
}

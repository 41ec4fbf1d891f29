// Laws of edits, which don't rest on the wording of the rule for what's detached.

part of proved

// With nothing to attach besides, a move is refused only if its own tags clash. With nothing to
// drop, it only detaches tags that couldn't have stayed beside them.
fn move<K: Key + Ordered + Copy + Owned>(
  edit collection: Collection<K>,
  selection: Selection<K>,
  request: Edit,
) {
  spec before = old collection

  claim if request.attach.is_empty() and before.is_clash_free(request.move_to) { succeeds }
  claim if request.drop.is_empty() {
    every key: K {
      every tag: Text {
        if before.has_direct_tag(key, tag) and not collection.has_direct_tag(key, tag) {
          not before.is_clash_free([tag] + request.move_to)
        }
      }
    }
  }

  prove every key: K {
    if before.has(key) and request.attach.is_empty() and before.is_clash_free(request.move_to) {
      before.is_clash_free(before.direct_after_edit(selection, request, key))
    }
  } by {
    move_leaves_no_clash(before, selection, request, key)
  }

  prove every key: K {
    every tag: Text {
      if request.drop.is_empty()
          and before.has_direct_tag(key, tag)
          and not before.direct_after_edit(selection, request, key).has(tag) {
        not before.is_clash_free([tag] + request.move_to)
      }
    }
  } by {
    detached_tag_would_clash(before, selection, request, key, tag)
  }

  collection.edit_items(selection, request)
}

// Undoing an edit straight away is never refused, and gives back the same items, tags and rules.
fn edit_and_undo<K: Key + Ordered + Copy + Owned>(
  edit collection: Collection<K>,
  selection: Selection<K>,
  request: Edit,
) {
  spec before = old collection

  claim succeeds
  claim collection.is_part_of(before) and before.is_part_of(collection)
  claim every key: K {
    every tag: Text { collection.has_tag(key, tag) == before.has_tag(key, tag) }
  }

  report = collection.edit_items(selection, request) catch _ { return }
  proof fresh_report_is_good(collection, report)
  prove every key: K {
    every tag: Text {
      collection.direct_after_undo(report, key).has(tag) == before.has_direct_tag(key, tag)
    }
  }

  prove every key: K {
    if before.has(key) {
      before.is_clash_free(collection.direct_after_undo(report, key))
    }
  } by {
    own_tags_are_clash_free(before, key, collection.direct_after_undo(report, key))
  }

  // Without this, the search for a proof is slow.
  prove every refused: Conflict<K> {
    not (collection.has(refused.item)
      and collection.is_clash(refused, collection.direct_after_undo(report, refused.item)))
  }

  collection.undo(report)
  proof part_has_fewer_tags(collection, before)
  proof part_has_fewer_tags(before, collection)
}

// A preview gives the very report or refusal that the edit then gives.
fn preview_and_edit<K: Key + Ordered + Copy + Owned>(
  edit collection: Collection<K>,
  selection: Selection<K>,
  request: Edit,
) -> ProofOnly<Bool> {
  claim result

  foreseen = collection.preview(selection, request) catch foreseen_refusal {
    _ = collection.edit_items(selection, request) catch refusal {
      return proof_only(identical(refusal, foreseen_refusal))
    }

    return proof_only(false)
  }

  report = collection.edit_items(selection, request) catch _ { return proof_only(false) }
  proof_only(identical(report, foreseen))
}

// These have the laws proved for both of the usual kinds of key.
pub fn edit_with_int_keys(
  edit collection: Collection<Int>,
  selection: Selection<Int>,
  request: Edit,
) {
  _ = preview_and_edit(edit collection, selection, request)
  edit_and_undo(edit collection, selection, request)
  move(edit collection, selection, request)
}

pub fn edit_with_text_keys(
  edit collection: Collection<Text>,
  selection: Selection<Text>,
  request: Edit,
) {
  _ = preview_and_edit(edit collection, selection, request)
  edit_and_undo(edit collection, selection, request)
  move(edit collection, selection, request)
}

// What becomes of a tag's name in a rename.

pub fn renamed(tag: Text, old_name: Text, new_name: Text) -> Text {
  if tag == old_name { new_name } else { tag }
}

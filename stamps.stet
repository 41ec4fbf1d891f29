// How a collection tells what has happened since it gave a report, without keeping the report.

// A number of events. It stops at the largest Int, which would take centuries to reach, since an
// overflow would keep a user from proving that a call never panics.
pub type Tally = Int where it >= 0

pub fn one_more(tally: Tally) -> Tally { tally.saturating_add(1) }

// Says when a change was reported, by how many renames its collection had made.
pub type Stamp { renames: Tally }

internal fn Stamp.new(renames: Tally) -> Stamp { Stamp { renames } }

// The stamp of a change that's written by hand. Nothing is later than it.
pub fn Stamp.blank() -> Stamp { Stamp(Int.max_value()) }

internal fn Stamp.is_before_rename(self, number: Tally) -> Bool { @renames < number }

// Changes are equal if they list the same tags, whenever they were reported.
Stamp is Equal {
  fn equals(self, _other: Stamp) -> Bool { true }
}

// A stamp is saved as its text.
pub Stamp is Shown, FromText {
  fn text(self) -> Text {
    if @renames == Int.max_value() { "blank" } else { "{@renames}" }
  }

  fn read(text: Str) -> Stamp? {
    if text == "blank" { return Stamp.blank() }
    Stamp(try read_tally(text))
  }
}

fn read_tally(text: Str) -> Tally? { Tally.of(try text.to_int()) }

// The renames that changed something, which are numbered from 1. A name is never forgotten, since a
// report can be undone at any later time.
pub type Renames { pub readonly count: Tally, numbers: Map<Text, Tally> }
  claim every tag: Text { @latest(tag) <= @count }

pub fn Renames.new() -> Renames { Renames { count: 0, numbers: Map() } }

// Returns the number of the latest rename that had a tag as either name, or 0 if none did.
pub fn Renames.latest(self, tag: Str) -> Tally { @numbers.get(tag) else 0 }

pub fn Renames.record(edit self, old_name: Text, new_name: Text) {
  claim @is_after_recording(old self, old_name, new_name)

  @count = one_more(@count)
  @numbers[old_name] = @count
  @numbers[new_name] = @count
}

pub spec fn Renames.is_after_recording(
  self,
  before: Renames,
  old_name: Text,
  new_name: Text,
) -> Bool {
  @count == one_more(before.count) and every tag: Text {
    @latest(tag) == if tag == old_name or tag == new_name { @count } else { before.latest(tag) }
  }
}

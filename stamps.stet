// How a collection tells what has happened since it gave a report, without keeping the report.

// A number of events. It stops at the largest Int, which would take centuries to reach, since an
// overflow would keep a user from proving that a call never panics.
pub type Tally = Int where it >= 0

pub fn one_more(tally: Tally) -> Tally { tally.saturating_add(1) }

// Says when a change was reported, by how many renames and removals its collection had made.
pub type Stamp { renames: Tally, removals: Tally }

internal fn Stamp.new(renames: Tally, removals: Tally) -> Stamp { Stamp { renames, removals } }

// The stamp of a change that's written by hand. Nothing is later than it.
pub fn Stamp.blank() -> Stamp { Stamp(Int.max_value(), Int.max_value()) }

// Renames and removals are each numbered from 1, so no stamp is before number 0.
internal fn Stamp.is_before_rename(self, number: Tally) -> Bool { @renames < number }

internal fn Stamp.is_before_removal(self, number: Tally) -> Bool { @removals < number }

// Changes are equal if they list the same tags, whenever they were reported.
Stamp is Equal {
  fn equals(self, _other: Stamp) -> Bool { true }
}

// A stamp is saved as its text.
pub Stamp is Shown, FromText {
  fn text(self) -> Text {
    is_blank = @renames == Int.max_value() and @removals == Int.max_value()
    if is_blank { "blank" } else { "{@renames}/{@removals}" }
  }

  fn read(text: Str) -> Stamp? {
    if text == "blank" { return Stamp.blank() }
    (renames, removals) = text.cut('/')
    Stamp(try read_tally(renames), try read_tally(try removals))
  }
}

fn read_tally(text: Str) -> Tally? { Tally.of(try text.to_int()) }

// The renames that changed something. A name is never forgotten, since a report can be undone at
// any later time.
pub type Renames { pub readonly count: Tally, numbers: Map<Text, Tally> }
  claim every tag: Text { @latest(tag) <= @count }

pub fn Renames.new() -> Renames { Renames { count: 0, numbers: Map() } }

// Returns the number of the latest rename that had a tag as either name, or 0 if none did.
pub fn Renames.latest(self, tag: Str) -> Tally { @numbers.get(tag) else 0 }

pub fn Renames.record(edit self, old_name: Text, new_name: Text) {
  claim @is_after_recording(old self, old_name, new_name)

  @count = one_more(@count)
  @numbers[old_name] = @count
  @numbers[new_name] = @count
}

pub spec fn Renames.is_after_recording(
  self,
  before: Renames,
  old_name: Text,
  new_name: Text,
) -> Bool {
  @count == one_more(before.count) and every tag: Text {
    @latest(tag) == if tag == old_name or tag == new_name { @count } else { before.latest(tag) }
  }
}

// Links between names, which can be looked up from either end.

import ./relation { Relation }

pub type Links { forward: Relation<Text>, backward: Relation<Text> }
  claim every from: Text {
    every to: Text { @backward.has(to, from) == @forward.has(from, to) }
  }

pub fn Links.new() -> Links {
  claim every from: Text {
    every to: Text { not result.has(from, to) }
  }

  Links { forward: Relation<Text>.new(), backward: Relation<Text>.new() }
}

pub fn Links.has(self, from: Str, to: Text) -> Bool { @forward.has(from, to) }

pub fn Links.has_links(self, from: Str) -> Bool { @forward.has_links(from) }

// Returns whether a name is at either end of any link.
pub fn Links.mentions(self, name: Text) -> Bool {
  claim result == any other: Text { @has(name, other) or @has(other, name) }

  @forward.has_links(name) or @backward.has_links(name)
}

// Returns the names that this one is linked to, or none if there are none.
pub fn Links.get(self, from: Str) -> read Set<Text>? { @forward.get(from) }

// Returns the names that are linked to this one, or none if there are none.
pub fn Links.sources(self, to: Str) -> read Set<Text>? { @backward.get(to) }

// Returns every link, in no particular order.
pub fn Links.pairs(self) -> List<(Text, Text)> { @forward.pairs() }

pub fn Links.add(edit self, from: Text, to: Text) {
  claim @is_after_adding(old self, from, to)

  @forward.add(from, to)
  @backward.add(to, from)
}

// Removes a link, and returns whether there was one.
pub fn Links.remove(edit self, from: Text, to: Text) -> ignorable Bool {
  claim result == (old self).has(from, to)
  claim @is_after_removing(old self, from, to)

  @backward.remove(to, from)
  @forward.remove(from, to)
}

// Moves the links from a name to another name, which keeps any of its own.
pub fn Links.rename_source(edit self, old_name: Text, new_name: Text) {
  claim @is_after_renaming(old self, old_name, new_name)

  if @forward.get(old_name) is some(targets) { @backward.replace(targets, old_name, new_name) }
  @forward.rename(old_name, new_name)
}

// Moves the links to a name to another name, which keeps any of its own.
pub fn Links.rename_target(edit self, old_name: Text, new_name: Text) {
  claim every from: Text {
    every to: Text {
      @has(from, to)
        == ((to != old_name and (old self).has(from, to))
          or (to == new_name and (old self).has(from, old_name)))
    }
  }

  if @backward.get(old_name) is some(sources) { @forward.replace(sources, old_name, new_name) }
  @backward.rename(old_name, new_name)
}

pub spec fn Links.is_after_adding(self, before: Links, from: Text, to: Text) -> Bool {
  @forward.is_after_adding(before.forward, from, to)
}

pub spec fn Links.is_after_removing(self, before: Links, from: Text, to: Text) -> Bool {
  @forward.is_after_removing(before.forward, from, to)
}

pub spec fn Links.is_after_renaming(self, before: Links, old_name: Text, new_name: Text) -> Bool {
  @forward.is_after_renaming(before.forward, old_name, new_name)
}

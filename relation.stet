// Links from names to values, where a name can have many values.

// A name whose last link is removed is dropped, so that tags which come and go leave nothing
// behind.
pub type Relation<V: Key + Copy + Owned> { by_name: Map<Text, Set<V>> }

pub fn Relation.new() -> Relation<V> {
  claim every name: Text {
    every value: V { not result.has(name, value) }
  }

  Relation { by_name: Map() }
}

pub fn Relation.has(self, name: Str, value: read V) -> Bool {
  @by_name.get(name) is some(values) and values.has(value)
}

pub fn Relation.has_links(self, name: Str) -> Bool {
  claim result == any value: V { @has(name, value) }

  values = @by_name.get(name) else return false

  // An importer's proof needs to be shown a value.
  prove values.is_empty() or @has(name, values.key_at(0))
  not values.is_empty()
}

// Returns the values that a name is linked to, or none if it has no links.
pub fn Relation.get(self, name: Str) -> read Set<V>? { try @by_name.get(name) }

pub fn Relation.add(edit self, name: Str, value: read V) {
  claim @is_after_adding(old self, name, value)

  @by_name.get_or_insert(name, Set()).add(value)
}

// Removes a link, and returns whether there was one.
pub fn Relation.remove(edit self, name: Str, value: read V) -> ignorable Bool {
  claim result == (old self).has(name, value)
  claim @is_after_removing(old self, name, value)

  edit values = @by_name.get(name) else return false
  was_linked = values.swap_remove(value)
  if values.is_empty() { @by_name.swap_remove(name) }
  was_linked
}

// Moves a name's links to another name, which keeps any of its own.
pub fn Relation.rename(edit self, old_name: Str, new_name: Str) {
  claim @is_after_renaming(old self, old_name, new_name)

  values = @by_name.swap_remove(old_name) else return
  @by_name.get_or_insert(new_name, Set()).add_all(values)
}

// Links each of these names to a new value in place of an old one.
pub fn Relation.replace(edit self, names: Set<Text>, old_value: read V, new_value: read V) {
  claim @is_after_replacing(old self, name => names.has(name), old_value, new_value)

  for name in names {
    invariant @is_after_replacing(
      old self,
      done => names.has(done) and not _rest.has(done),
      old_value,
      new_value,
    )

    edit values = @by_name.get_or_insert(name, Set())
    values.swap_remove(old_value)
    values.add(new_value)
  }
}

// Returns every link, in no particular order.
pub fn Relation.pairs(self) -> List<(Text, V)> {
  claim every name: Text {
    every value: V { result.has((name, value)) == @has(name, value) }
  }

  claim result.all_distinct(pair => pair)

  var pairs = List<(Text, V)>()
  for name, values in @by_name {
    invariant every from: Text {
      every to: V {
        pairs.has((from, to)) == (@has(from, to) and not _rest.has(from))
      }
    }

    spec earlier = pairs
    for value in values {
      invariant pairs.all_distinct(pair => pair)
      invariant every from: Text {
        every to: V {
          pairs.has((from, to))
            == (earlier.has((from, to)) or (from == name and values.has(to) and not _rest.has(to)))
        }
      }

      pairs.push((name, value))
    }
  }

  pairs
}

pub spec fn Relation.is_after_adding(self, before: Relation<V>, name: Str, value: read V) -> Bool {
  every from: Text {
    every to: V {
      @has(from, to) == (before.has(from, to) or (from == name and to == value))
    }
  }
}

pub spec fn Relation.is_after_removing(
  self,
  before: Relation<V>,
  name: Str,
  value: read V,
) -> Bool {
  every from: Text {
    every to: V {
      @has(from, to) == (before.has(from, to) and not (from == name and to == value))
    }
  }
}

pub spec fn Relation.is_after_renaming(
  self,
  before: Relation<V>,
  old_name: Str,
  new_name: Str,
) -> Bool {
  every from: Text {
    every to: V {
      @has(from, to)
        == ((from != old_name and before.has(from, to))
          or (from == new_name and before.has(old_name, to)))
    }
  }
}

pub spec fn Relation.is_after_replacing(
  self,
  before: Relation<V>,
  is_chosen: fn(Text) -> Bool,
  old_value: read V,
  new_value: read V,
) -> Bool {
  every from: Text {
    every to: V {
      @has(from, to)
        == if is_chosen(from) {
          to == new_value or (to != old_value and before.has(from, to))
        } else {
          before.has(from, to)
        }
    }
  }
}

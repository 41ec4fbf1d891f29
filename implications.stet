// Which tags imply which others, and what follows from that.

import ./relation { Relation }

// Links each tag to those that it implies directly. The links may form cycles.
pub type Implications = Relation<Text>

// Returns the given tags, and all those that they lead to by any number of implications.
pub fn closure(implications: Implications, direct: [Text]) -> Set<Text> {
  var tags = Set.of(direct), pending = copy direct
  while pending.pop() is some(tag) {
    implied = implications.get(tag) else continue
    for next in implied {
      if tags.add(next) { pending.push(next) }
    }
  }

  tags
}

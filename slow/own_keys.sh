#!/bin/sh
# Releases a user's program that makes each change and a search with key types of its own, and has
# claims that rest on the package's. Run it from the package's folder.
set -eu
. test/set_up_user

cat > src/main.stet <<'END'
import me/tagged { Collection, Edit }

data Ticket { project: Text, number: Int }

Ticket is Ordered

fn file_bug<K: Key + Ordered + Copy + Owned>(edit issues: Collection<K>, key: K) {
  claim if succeeds { issues.has_direct_tag(key, "bug") }
  claim if fails { identical(issues, old issues) }

  issues.tag(key, ["bug"])
}

fn bugs<K: Key + Ordered + Copy + Owned>(issues: Collection<K>) -> List<K> {
  claim every key: K { result.has(key) == issues.has_tag(key, "bug") }

  issues.search(:tag("bug")).keys
}

fn rethink<K: Key + Ordered + Copy + Owned>(edit issues: Collection<K>, key: K) {
  claim issues.has(key) == (old issues).has(key)

  issues.undo(issues.edit_items(:keys([key]), Edit { move_to: ["idea"] }))
}

fn relabel<K: Key + Ordered + Copy + Owned>(edit issues: Collection<K>, key: K) {
  claim if succeeds { not issues.has_tag(key, "work") }

  issues.rename_tag("work", "task")
}

fn make_changes<K: Key + Ordered + Copy + Owned>(key: K) {
  var issues = Collection<K>.new()
  issues.imply("bug", "work")
  issues.exclude("kind", ["bug", "idea"])
  file_bug(edit issues, key)
  Console.print("{bugs(issues).size}")
  rethink(edit issues, key)
  relabel(edit issues, key)
  issues.remove_implication("bug", "task")
  issues.remove_from_family("kind", "idea")
  issues.untag(key, "bug")
  issues.remove(key)
}

fn main() {
  make_changes<Ticket>(Ticket { project: "web", number: 1 }) catch _ { panic("refused") }
  make_changes<[u8; 32]>([7; 32]) catch _ { panic("refused") }
  make_changes<List<u8>>([1, 2]) catch _ { panic("refused") }
}
END

stet release
stet prove deps

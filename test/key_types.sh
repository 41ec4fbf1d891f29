#!/bin/sh
# Releases a user's program that makes every call, and has no claims of its own.
set -eu

package=$PWD
work=$(mktemp -d)
trap 'rm -rf "$work"' EXIT
cd "$work"
stet new user tool empty > /dev/null
cd user
stet add "$package" me/tagged

cat > src/main.stet <<'END'
import me/tagged { Collection, Query }

fn make_every_call<K: Key + Ordered + Copy + Owned>(key: K) {
  var issues = Collection<K>.new()
  issues.imply("bug", "work") catch _ { panic("refused") }
  issues.exclude("kind", ["bug", "idea"]) catch _ { panic("refused") }
  issues.tag(key, ["idea"]) catch _ { panic("refused") }
  issues.set_tags(key, ["bug"]) catch _ { panic("refused") }
  found = issues.search(Query.tag("work").narrowed("bug"))
  Console.print("{found.keys == [key]} {found.count("bug")} {found.ranked_counts()}")
  Console.print("{issues.size()} {issues.has(key)}")
  Console.print("{issues.has_tag(key, "work")} {issues.has_direct_tag(key, "work")}")
  Console.print("{issues.tags(key) else []} {issues.direct_tags(key) else []}")
  Console.print("{issues.implications()} {issues.family_members()}")
  issues.remove_implication("bug", "work")
  issues.remove_from_family("kind", "idea")
  issues.untag(key, "bug")
  issues.remove(key)
}

fn main() {
  hash: [u8; 32] = [7; 32]
  make_every_call(hash)
}
END

stet release

#!/bin/sh
# Releases a user's program that makes each change and a search with a key type of its own, and has
# claims that rest on the package's. Run it from the package's folder.
set -eu

package=$PWD
work=$(mktemp -d)
trap 'rm -rf "$work"' EXIT
cd "$work"
stet new user tool empty > /dev/null
cd user
stet add "$package" me/tagged

cat > src/main.stet <<'END'
import me/tagged { Collection }

data Ticket { project: Text, number: Int }

Ticket is Ordered

fn file_bug(edit issues: Collection<Ticket>, key: Ticket) {
  claim if succeeds { issues.has_direct_tag(key, "bug") }
  claim if fails { identical(issues, old issues) }

  issues.tag(key, ["bug"])
}

fn bugs(issues: Collection<Ticket>) -> List<Ticket> {
  claim every key: Ticket { result.has(key) == issues.has_tag(key, "bug") }

  issues.search(:tag("bug")).keys
}

fn main() {
  var issues = Collection<Ticket>.new()
  key = Ticket { project: "web", number: 1 }
  issues.imply("bug", "work")
  issues.exclude("kind", ["bug", "idea"])
  file_bug(edit issues, key)
  Console.print("{bugs(issues).size}")
  issues.remove_implication("bug", "work")
  issues.remove_from_family("kind", "idea")
  issues.untag(key, "bug")
  issues.remove(key)
}
END

stet release
stet prove deps

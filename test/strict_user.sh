#!/bin/sh
# Releases a user's program that has to be proved to end and never to panic, and makes each change
# and a search. The package's own proof of that can pass while an importer's fails.
set -eu
. test/set_up_user

cat > src/main.stet <<'END'
must terminate

import me/tagged { Collection, Edit, Query }

fn count_bugs(edit issues: Collection<Text>, key: Text, query: Query) -> Int {
  claim never panics

  issues.imply("bug", "work")
  issues.exclude("kind", ["bug", "idea"])
  issues.tag(key, ["idea"])
  issues.set_tags(key, ["bug"])
  found = issues.search(query)
  _ = issues.preview(:keys([key]), Edit { drop: ["work"] })
  issues.undo(issues.edit_items(:matching(query), Edit { move_to: ["idea"] }))
  issues.rename_tag("work", "task")
  issues.remove_implication("bug", "task")
  issues.remove_from_family("kind", "idea")
  issues.untag(key, "bug")
  issues.remove(key)
  found.count("bug")
}

fn main() {
  var issues = Collection<Text>.new()
  Console.print("{count_bugs(edit issues, "crash", :all_of([]))}")
}
END

stet release

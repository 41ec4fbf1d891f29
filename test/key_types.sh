#!/bin/sh
# Releases a user's program that makes every call with each kind of key, and has no claims.
set -eu
. test/set_up_user

cat > src/main.stet <<'END'
import me/tagged { Collection, Edit, Query }

data Ticket { project: Text, number: Int }

Ticket is Ordered

fn make_every_call<K: Key + Ordered + Copy + Owned>(key: K) {
  var issues = Collection<K>.new()
  issues.imply("bug", "work") catch _ { panic("refused") }
  issues.exclude("kind", ["bug", "idea"]) catch _ { panic("refused") }
  issues.tag(key, ["idea"]) catch _ { panic("refused") }
  issues.set_tags(key, ["bug"]) catch _ { panic("refused") }
  found = issues.search(Query.tag("work").narrowed("bug"))
  Console.print("{found.keys == [key]} {found.count("bug")} {found.ranked_counts()}")
  Console.print("{issues.size()} {issues.has(key)}")
  Console.print("{issues.has_tag(key, "work")} {issues.has_direct_tag(key, "work")}")
  Console.print("{issues.tags(key) else []} {issues.direct_tags(key) else []}")
  Console.print("{issues.implications()} {issues.family_members()}")
  request = Edit { move_to: ["idea"] }
  foreseen = issues.preview(:keys([key]), request) catch _ { panic("refused") }
  report = issues.edit_items(:matching(:tag("work")), request) catch _ { panic("refused") }
  undone = issues.undo(report) catch _ { panic("refused") }
  Console.print("{report == foreseen} {report.keys() == [key]} {undone.values().map(each => each.lost)}")
  was_in_use = issues.rename_tag("work", "task") catch _ { panic("refused") }
  Console.print("{was_in_use} {issues.tags(key) else []}")
  issues.remove_implication("bug", "task")
  issues.remove_from_family("kind", "idea")
  issues.untag(key, "bug")
  issues.remove(key)
}

fn main() {
  make_every_call<Int>(-1)
  make_every_call<u64>(1)
  make_every_call<Bool>(true)
  make_every_call<Text>("rex.jpg")
  make_every_call<[u8; 32]>([7; 32])
  make_every_call<List<u8>>([1, 2])
  make_every_call<List<Text>>(["photos", "rex.jpg"])
  make_every_call<(Text, Int)>(("web", 1))
  make_every_call<Ticket>(Ticket { project: "web", number: 1 })
}
END

stet release > released.txt 2>&1 || { cat released.txt; exit 1; }

# A proof that goes through for these keys may not for others, so such a program mustn't need any.
# A `proved require` in the package would give it some, and so would a guard that rests on a claim.
if grep -E '^Proved|proofs/found' released.txt; then exit 1; fi
(cd "$package" && stet check -v tagged.stet) > checked.txt 2>&1
if grep 'prover of claims to show that the guard' checked.txt; then exit 1; fi

for _ in $(seq "$(grep -c '^  make_every_call<' src/main.stet)"); do cat <<'END'; done > expected.txt
true 1 [("bug", 1), ("work", 1)]
1 true
true false
["bug", "work"] ["bug"]
[("bug", "work")] [("kind", "bug"), ("kind", "idea")]
true true [["idea"]]
true ["bug", "task"]
END

out/main > printed.txt
diff expected.txt printed.txt

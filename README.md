# tagged
A Stet package for filing keyed items under many tags, as a photo library or an issue tracker does. A tag can imply others, a family of tags can exclude each other, and each search says how many of its items every further tag would keep.

Add it to your program with `stet add PATH/TO/THIS/FOLDER me/tagged`.

```stet
import me/tagged { Collection, Query }

fn main() {
  var photos = Collection<Text>.new()
  photos.imply("terrier", "dog")
  photos.exclude("setting", ["indoors", "outdoors"])
  photos.tag("rex.jpg", ["terrier", "outdoors"])
  photos.tag("nap.jpg", ["dog", "indoors"])
  photos.tag("tom.jpg", ["cat", "outdoors"])

  pets = Query.any_of([:tag("dog"), :tag("cat")])
  Console.print("{photos.search(pets).count("outdoors")}")  // 2
  Console.print(photos.search(pets.narrowed("outdoors")).keys.join(" "))  // rex.jpg tom.jpg

  photos.imply("dog", "indoors") catch conflict {
    // item rex.jpg can't be both indoors and outdoors, which exclude each other in setting
    Console.print("{conflict}")
  }
}
```
demo/main.stet is a longer program to start from. Build it with `stet build demo/main.stet -o tmp/demo`.

## Calls
A key can be of any ordered type that a Map accepts, such as Int or Text. A tag that you attach is *direct*, and the item also has every tag that it implies.

| To change a Collection | What it does |
|-|-|
| `tag(key, tags)` | Attaches tags, and adds the item if it's new. |
| `set_tags(key, tags)` | Replaces the direct tags, and adds the item if it's new. It can swap open for closed in one step. |
| `untag(key, tag)` | Detaches a direct tag. The item still has it if another of its tags implies it. |
| `remove(key)` | Removes an item. |
| `imply(tag, implied)` | Declares an implication, for present and future items. Implications chain, and may form cycles. |
| `remove_implication(tag, implied)` | Withdraws one. |
| `exclude(family, tags)` | Adds tags to a named family, of which an item may have at most one. |
| `remove_from_family(family, tag)` | Takes a tag out of one. |
| `rename_tag(old_name, new_name)` | Gives a tag another name on every item and in every rule, and returns whether the old name was in use. |

`tag`, `set_tags`, `imply`, `exclude` and `rename_tag` can fail with `Conflict { item, family, first, second }`. The other four return whether there was anything to remove.

| To read it | What it returns |
|-|-|
| `search(query)` | A `Found`, with the matching `keys` in ascending order, `count(tag)`, the Map `counts`, and `ranked_counts()` with the largest first. |
| `size()`, `has(key)` | The number of items, and whether there's one with this key. |
| `has_tag(key, tag)`, `has_direct_tag(key, tag)` | Whether an item has a tag. |
| `tags(key)`, `direct_tags(key)` | An item's tags in ascending order, or none if there's no such item. |
| `implications()`, `family_members()` | The rules, as pairs. |

A Query is `:tag(name)`, or `:all_of(parts)`, `:any_of(parts)` or `:none_of(parts)` for and, or and not. `:all_of([])` matches everything, and `query.narrowed(tag)` is the query and that tag.

A Collection lives in memory. To save one, write out `implications()`, `family_members()` and the `direct_tags` of each key in `search(:all_of([]))`, even if it has none. Replay them in any order, with `imply`, `exclude` and `tag`.

## Editing many items at once
This closes a search's results, and then undoes that.

```stet
import me/tagged { Collection, Edit, Query }

fn main() {
  var issues = Collection<Int>.new()
  issues.imply("triage", "open")
  issues.exclude("status", ["open", "closed"])
  issues.tag(1, ["bug", "triage"])
  issues.tag(2, ["bug", "open"])
  issues.tag(3, ["docs", "open"])

  bugs = Query.tag("bug")
  report = issues.edit_items(:matching(bugs), Edit { move_to: ["closed"] })
  for key, change in report {
    // 1 lost ["triage"] and gained ["closed"]
    // 2 lost ["open"] and gained ["closed"]
    Console.print("{key} lost {change.lost} and gained {change.gained}")
  }

  Console.print("{issues.search(:tag("open")).keys}")  // [3]
  issues.undo(report)
  Console.print("{issues.search(:tag("open")).keys}")  // [1, 2, 3]
}
```

| Call | What it does |
|-|-|
| `edit_items(selection, Edit { drop, move_to, attach })` | Edits the items of `:matching(query)` or `:keys(list)`, which are picked before anything changes. A repeated key counts once. |
| `preview(selection, Edit { … })` | Gives the report or the refusal that the edit would, and changes nothing. |
| `undo(report)` | Detaches the tags that each item gained and attaches those that it lost, at any later time and by the rules of that time, unless the report is [out of date](#undoing-an-old-report). Other direct tags stay. Undoing its report is a redo. |

None of them adds or removes an item, and a key with no item is passed over. You can leave out any of an Edit's lists, and their order and repeats make no difference.
- `drop` detaches each direct tag that is one of these, or leads to one by implications.
- `move_to` attaches these, and detaches what stands in their way. A direct tag does if it, or a tag that it implies, excludes one of these or a tag that they imply.
- `attach` attaches these, and pushes nothing aside.

All detaching comes first, so an attached tag may bring back a dropped one. An attached tag becomes direct even if it was already implied.

Each call returns a `Report`, which is a Map from keys to `Change { lost, gained, stamp }`. It has just the items whose direct tags changed, and its keys and tags are in ascending order. If any item would end with two exclusive tags, nothing changes, and the call fails with `Refusal { conflicts }`. That has one Conflict for each such item, in ascending order of keys.

## Renaming a tag
This mends a misspelling, and then merges two names for one idea.

```stet
import me/tagged { Collection }

fn main() {
  var photos = Collection<Int>.new()
  photos.imply("terrier", "dgo")
  photos.exclude("setting", ["indoors", "outdoors"])
  photos.tag(1, ["terrier", "outside"])
  photos.tag(2, ["dgo", "outdoors"])
  photos.tag(3, ["cat", "indoors"])

  photos.rename_tag("dgo", "dog")
  Console.print("{photos.implications()}")  // [("terrier", "dog")]
  photos.rename_tag("outside", "outdoors")
  Console.print("{photos.search(:tag("dog")).count("outdoors")}")  // 2

  _ = photos.rename_tag("cat", "outdoors") catch conflict {
    // item 3 can't be both indoors and outdoors, which exclude each other in setting
    Console.print("{conflict}")
  }
}
```

The new name takes the old one's place in direct tags, on both sides of implications and among the members of families. Keys and the names of families stay as they are. If the old name is on no item and in no rule, or the names are the same, nothing changes.

If the new name is in use too, the two become one tag, with the items and the rules of both. Whatever would be listed twice is kept once, and an implication from one of the two names to the other goes. Renaming back doesn't part them again. If any item would end with two exclusive tags, nothing changes, and the call fails with a Conflict. That names the least such key, and the tags as they would have been called.

The old name is then free, like any tag that was never used. Earlier reports that list either name can't be undone any more.

## Undoing an old report
```stet
import me/tagged { Collection, Edit, OutOfDate, Refusal }

fn main() {
  var photos = Collection<Int>.new()
  photos.tag(1, ["outside"])
  report = photos.edit_items(:keys([1]), Edit { attach: ["outdoors"] })
  photos.rename_tag("outside", "outdoors")

  _ = photos.undo(report) catch failure {
    match failure {
      OutOfDate(stale) => Console.print("too late for {stale.tag}")  // too late for outdoors
      Refusal(refusal) => Console.print("{refusal}")
    }
  }
}
```

A report is *out of date* once a later rename has had, as its old or new name, a tag that the report lists as lost or gained for any item. Renaming back doesn't mend that, and a rename that's refused or changes nothing doesn't count. `undo` then changes nothing, and fails with `OutOfDate { tag }` for the least such tag. That comes before any clash.

An item that was removed since the report is passed over, even if its key is in use again. Retagging an item doesn't make it a new one.

You can save a report, trim it or write one by hand, and undo it in a reloaded collection. But **renames and removals are only sure to be noticed by the collection that gave the report,** and only if each Change keeps its `stamp`.
- JSON and bytes save the stamp with the Change. In a format of your own, write `"{change.stamp}"`, and read it with `Stamp.read(text)`.
- A Change that you write as `Change { lost, gained }` has a blank stamp, and is undone as it stands. `==` ignores stamps.
- A Stamp can't be a key, or be passed to another language inside a Map, and so nor can a Change. Use the stamp's text there.
- A reloaded collection doesn't know what happened before it was loaded.
- A stamp only counts renames and removals, and doesn't say whose they were. So if you take a report to another collection that has *earlier* ones of its own, that may refuse it or pass over its items. Set each `stamp` to `Stamp.blank()` first.

A collection remembers each name that a rename has had, for as long as it lasts, and nothing about a removed item.

## What's proved
The proofs are checked for Int and Text keys. To rely on one for another type of key, put a claim on your own function that makes the call, as slow/own_keys.sh does.
- An item has a tag exactly when it's direct, or a chain of implications leads to it from a direct tag.
- No item ever has two tags of one family. So in a search for one of a family's tags, the others count 0.
- Apart from the undo of an out-of-date report, a change is refused only if it would leave an item with two tags of one family, and then nothing changes. Each Conflict names such an item and its two tags. For an implication or a rename, it's the one with the least key.
- An accepted change does what the tables say to the direct tags or the rules, and changes no other direct tag or rule.
- An edit or an undo changes all of its items or none, and no other item and no rule. Its report says exactly what changed, in order. Its refusal lists every item that would have two tags of one family, once and in order.
- An edit with no `drop` detaches only tags that an item couldn't have together with those of `move_to`. An edit with no `attach` is refused only if the tags of `move_to`, with what they imply, exclude each other.
- A preview gives the very report or refusal that the edit would. Undoing an edit straight away is never refused, and gives back the same items, tags and rules.
- Whatever calls come between an edit and its undo, the undo is refused if the report lists either name of a rename since, and it changes no item under a key that has been removed since. That holds for a collection's first 2^63 - 1 renames and as many removals. A preview's report and an undo's are stamped just as an edit's is.
- An undo fails with `OutOfDate` exactly when a Change's stamp is from before a rename of one of its tags. It names the least such tag, comes before any clash, and changes nothing. Only an accepted rename of a name in use to a different one is recorded, and only `remove` counts as a removal.
- A rename changes the direct tags and the rules just as described above, and says rightly whether the old name was in use.
- Once a tag has another name, the old one is on no item and in no rule, and every item that had it has the new one. No item loses any other tag, and an item that had neither name gains no tag.
- Renaming to an unused name is never refused. Searches then find the same items with the same counts, once you swap the two names in the query and the counts. Renaming back is never refused either, and gives back the same items, tags and rules.
- A search gives every matching item once, in order, and no others. `:all_of([])` finds all `size()` of them.
- Each count is the number of the result's items that have the tag, and equals the size of the narrowed query.
- `ranked_counts` has each count once, with the largest first, and ties in ascending order of their tags.
- `tags`, `direct_tags`, `implications` and `family_members` list just what's there, once each and in ascending order.
- Replaying all of a collection's items, direct tags and rules into a new one is never refused, in any order and with any repeats. It gives the same items, tags and rules. Writing them out and reading them back is up to you.
- Every call on a Collection or a Found ends, even with cycles of implications. None panics, however deeply a query is nested. This doesn't cover running out of memory, or your own code that compares or prints a very deep Query.

`stet add` doesn't run the proofs, so it says that the package "has 1 call of `panic` and 1 loop that may not terminate".
- The loop tests an item against a query. It's proved to end, and a program that says `must terminate` can use it.
- The `panic` is for a key in the index that has no item. It's proved unreachable for Int and Text keys, so your function can `claim never panics`, as in test/strict_user.sh. But a release under `must not panic` still rejects it.

## What's only tested
- The messages of a Conflict, a Refusal and an OutOfDate.
- That which of an item's clashes is named doesn't depend on the order of an edit's lists, or on whether the item came before the implications.
- That stamps can be saved and read back, and that a reloaded collection undoes a report as it stands.
- That narrow searches, edits by key, new rules and renames of rare tags don't look at every item, that a rule is cheap if it's a repeat or no item has its tags, that a replay is quick in any order, and that other tags' implications don't slow a rename. The times below were measured by hand.
- That the examples above print what they say, and can be released from a new project (test/new_user.sh).
- That a program with no claims of its own can be released, for nine types of key (test/key_types.sh). slow/own_keys.sh releases one with claims, whose keys are records and hashes. It takes a few minutes, so run it by hand after changing a proof.

The tests also compare the package with a plain model, over generated histories, edits, renames and queries, and across saving and reloading.

## Speed
A search looks at the items of its rarest required tag or alternatives, or at every item if it has none, as with a bare `:none_of`. It tests each of them against the query, part by part, so an `:any_of` of 10,000 tags that finds 10,000 items takes 0.4 s, and ten times as many of both take 44 s.

A new rule looks only at the items that have its tags, and a repeated one looks at none. An implication adds only the tags that each item lacks, so declaring implications after you load the items takes about twice as long as declaring them first. To check a family, a new rule goes through its members or the item's tags, whichever are fewer. So if items have a hundred tags, each from a family of hundreds, declaring the rules last takes up to eight times as long. A tagging or a withdrawn implication works out all of each affected item's tags again, so attach many in one call.

An edit, a preview or an undo looks only at its own items, once any query has found them. An edit follows the implications of each of their direct tags separately, so an item with 10,000 direct tags that all lie on one chain takes 3 s.

A rename looks at the items that have the old name. It looks at those that have the new name only if the old one brings it a further implied tag or a further family. Other tags' implications don't slow it, so renaming all 100,000 tags of a taxonomy takes 0.1 s.

bench/main.stet files a million photos with 8 tags each in about 3 s and 1.3 GB. A search that finds a thousand then takes 1 ms with its counts, and one that finds them all takes 0.4 s. Moving 200,000 of them to another tag takes 0.7 s, and so does undoing that. For ten keys, each takes under 0.1 ms. Renaming a tag that ten of them have takes 0.1 ms, and one that they all have takes 2.5 s.

# tagged
This Stet package files items under many tags and finds them again, as a photo library or an issue tracker does. You can declare that one tag implies another, as terrier implies dog, or that the tags of a family exclude each other, as open and closed do. Each search also tells you how many of its items every further tag would keep, so that your users can narrow it down.

## Getting started
Add the package to your program with `stet add PATH/TO/THIS/FOLDER me/tagged`. This program declares two rules, tags three photos and searches them. The comments show what it prints.

```stet
import me/tagged { Collection, Query }

fn main() {
  var photos = Collection<Text>.new()
  photos.imply("terrier", "dog")
  photos.exclude("setting", ["indoors", "outdoors"])
  photos.tag("rex.jpg", ["terrier", "outdoors"])
  photos.tag("nap.jpg", ["dog", "indoors"])
  photos.tag("tom.jpg", ["cat", "outdoors"])

  pets = Query.any_of([:tag("dog"), :tag("cat")])
  Console.print("{photos.search(pets).count("outdoors")}")  // 2
  Console.print(photos.search(pets.narrowed("outdoors")).keys.join(" "))  // rex.jpg tom.jpg

  photos.imply("dog", "indoors") catch conflict {
    // item rex.jpg can't be both indoors and outdoors, which exclude each other in setting
    Console.print("{conflict}")
  }
}
```

A tag that you attach is *direct*. An item also has every tag that its direct tags imply, which is why rex.jpg is found as a dog. A change that would give an item two tags of one family is refused, and then nothing changes.

For a longer program to start from, see demo/main.stet, which you can build with `stet build demo/main.stet -o tmp/demo`.

## Tagging and searching
An item's key can be of any ordered type that a Map accepts, such as Int or Text.

| To change a Collection | What it does |
|-|-|
| `tag(key, tags)` | Attaches tags, and adds the item if it's new. |
| `set_tags(key, tags)` | Replaces the direct tags, and adds the item if it's new. It can swap open for closed in one step. |
| `untag(key, tag)` | Detaches a direct tag. The item still has it if another of its tags implies it. |
| `remove(key)` | Removes an item. |
| `imply(tag, implied)` | Declares an implication, for present and future items. Implications chain, and may form cycles. |
| `remove_implication(tag, implied)` | Withdraws an implication. |
| `exclude(family, tags)` | Adds tags to a named family, of which an item may have at most one. |
| `remove_from_family(family, tag)` | Takes a tag out of a family. |

`tag`, `set_tags`, `imply` and `exclude` can fail with `Conflict { item, family, first, second }`, which names an item and the two tags that it can't have together. If several items stand in the way of an implication, it names the one with the least key. The other four calls return whether there was anything to remove.

| To read it | What it returns |
|-|-|
| `search(query)` | A `Found`, with the matching `keys` in ascending order, `count(tag)` and the Map `counts`. Its `ranked_counts()` lists the largest count first, and ties in ascending order of their tags. |
| `size()`, `has(key)` | The number of items, and whether there's one with this key. |
| `has_tag(key, tag)`, `has_direct_tag(key, tag)` | Whether an item has a tag. |
| `tags(key)`, `direct_tags(key)` | An item's tags in ascending order, or none if there's no such item. |
| `implications()`, `family_members()` | The rules, as pairs in ascending order. |

A Query is `:tag(name)`, or it combines other queries with `:all_of(parts)`, `:any_of(parts)` or `:none_of(parts)`, which mean and, or and not. `:all_of([])` matches every item. `query.narrowed(tag)` matches the items of a query that also have that tag.

## Saving a collection
A Collection lives in memory. To save one, write out `implications()`, `family_members()` and the `direct_tags` of each key in `search(:all_of([]))`, even if it has none. To load it, replay those in any order with `imply`, `exclude` and `tag`.

## Editing many items at once
This program closes a search's results, and then undoes that.

```stet
import me/tagged { Collection, Edit, Query }

fn main() {
  var issues = Collection<Int>.new()
  issues.imply("triage", "open")
  issues.exclude("status", ["open", "closed"])
  issues.tag(1, ["bug", "triage"])
  issues.tag(2, ["bug", "open"])
  issues.tag(3, ["docs", "open"])

  bugs = Query.tag("bug")
  report = issues.edit_items(:matching(bugs), Edit { move_to: ["closed"] })
  for key, change in report {
    // 1 lost ["triage"] and gained ["closed"]
    // 2 lost ["open"] and gained ["closed"]
    Console.print("{key} lost {change.lost} and gained {change.gained}")
  }

  Console.print("{issues.search(:tag("open")).keys}")  // [3]
  issues.undo(report)
  Console.print("{issues.search(:tag("open")).keys}")  // [1, 2, 3]
}
```

| Call | What it does |
|-|-|
| `edit_items(selection, Edit { drop, move_to, attach })` | Edits the items of `:matching(query)` or `:keys(list)`, which are picked before anything changes. A repeated key counts once. |
| `preview(selection, Edit { … })` | Gives the report or the refusal that the edit would, and changes nothing. |
| `undo(report)` | Detaches the tags that each item gained and attaches those that it lost. Other direct tags stay. Undoing an undo's report is a redo. |

None of these calls adds or removes an item, and they pass over a key that has no item. You can leave out any of an Edit's lists, and their order and repeats make no difference.
- `drop` detaches each direct tag that is one of these, or leads to one by implications.
- `move_to` attaches these, and detaches what stands in their way. A direct tag does if it, or a tag that it implies, excludes one of these or a tag that they imply.
- `attach` attaches these, and pushes nothing aside.

All detaching comes first, so an attached tag may bring back a dropped one. An attached tag becomes direct even if it was already implied.

Each call returns a `Report`, which is a Map from keys to `Change { lost, gained, stamp }`. It has just the items whose direct tags changed, and its keys and tags are in ascending order. If any item would end with two exclusive tags, nothing changes, and the call fails with `Refusal { conflicts }`. That has one Conflict for each such item, in ascending order of keys.

You can undo a report at any later time, by the rules of that time, unless a rename has put it [out of date](#undoing-an-old-report).

## Renaming a tag
`rename_tag(old_name, new_name)` gives a tag another name on every item and in every rule, and returns whether the old name was in use. This program mends a misspelling, and then merges two names for one idea.

```stet
import me/tagged { Collection }

fn main() {
  var photos = Collection<Int>.new()
  photos.imply("terrier", "dgo")
  photos.exclude("setting", ["indoors", "outdoors"])
  photos.tag(1, ["terrier", "outside"])
  photos.tag(2, ["dgo", "outdoors"])
  photos.tag(3, ["cat", "indoors"])

  photos.rename_tag("dgo", "dog")
  Console.print("{photos.implications()}")  // [("terrier", "dog")]
  photos.rename_tag("outside", "outdoors")
  Console.print("{photos.search(:tag("dog")).count("outdoors")}")  // 2

  _ = photos.rename_tag("cat", "outdoors") catch conflict {
    // item 3 can't be both indoors and outdoors, which exclude each other in setting
    Console.print("{conflict}")
  }
}
```

The new name takes the old one's place in direct tags, on both sides of implications and among the members of families. Keys and the names of families stay as they are. If the old name is on no item and in no rule, or the names are the same, nothing changes. After a rename, the old name is free to use again, and earlier reports that list either name can't be undone.

If the new name is in use too, the two are *merged* into one tag, with the items and the rules of both. Whatever would be listed twice is kept once, and an implication from one of the two names to the other goes. Renaming back doesn't part them again. If any item would end with two exclusive tags, even one that never had the old name, nothing changes and the call fails with a Conflict. That names the least such key, and the tags as they would have been called.

**Take care when you merge a tag into a broader one.** The broader tag takes over the narrow one's rules, and both of these merges are accepted:
- **A merge can make a cycle.** Say that terrier implies dog, and dog implies animal. If you rename terrier to animal, then animal implies dog, so even a fish that's tagged animal becomes a dog. To mend that, call `remove_implication("animal", "dog")`.
- **A merge can make a sibling unusable.** Say that terrier and beagle each imply dog, the family breed has both, and no item is a beagle yet. If you rename terrier to dog, then breed has beagle and dog, so every tagging with beagle is refused. To mend that, call `remove_from_family("breed", "dog")`.

## What's proved
Stet's prover has checked these statements for every collection whose keys are Ints or Texts. For other keys, see [Using the proofs in your program](#using-the-proofs-in-your-program).
- **Items follow the rules.** An item has a tag exactly when it's direct, or a chain of implications leads to it from a direct tag. No item ever has two tags of one family.
- **Searches are exact.** A search gives every matching item once, and no others. Each count equals the size of the narrowed query. Results, ranked counts, tags and rules are listed in full, and in the order given above.
- **Changes do just what's described above.** They touch no other direct tag or rule, and a report says exactly what changed. A preview gives the very report or refusal that the edit would.
- **A refusal is always for a real reason, and changes nothing.** Either it names an item and two tags of one family that the item would have had, or the report is out of date. An edit's or an undo's refusal lists every item in the way.
- **A move clears only its own way.** With no `drop`, it detaches only tags that couldn't stay beside its own. With no `attach`, it's refused only if its own tags, with what they imply, exclude each other.
- **An undo is safe.** Undoing an edit straight away always gives back the same items, tags and rules. A later undo is refused as out of date just when [described below](#undoing-an-old-report), and never changes a new item that reuses a key. That holds for a collection's own reports, through its first 2^63 - 1 renames and as many removals.
- **A rename loses nothing.** Every item that had the old name has the new one, and keeps its other tags. Renaming to an unused name is never refused, and searches under that name find the same items and counts. Renaming back then gives the same items, tags and rules.
- **A saved collection can be replayed.** In any order, and with any repeats, a replay is never refused and gives the same items, tags and rules. Writing them out and reading them back is up to you.
- **Every call on a Collection or a Found ends, and none panics,** even with cycles of implications or a very deep query. This doesn't cover running out of memory, or your own code that compares or prints a very deep Query.

## What's only tested
- **Items that come and go leave nothing behind.** It's proved that a removed item is in no search, but not that its memory is freed. Tests check that none of its keys or tags stays in the package's tables. Memory itself was measured by hand: 3,000,000 items came and went, each with a tag of its own and 1,000 at a time, and the program never used more than 2 MB.
- **Small jobs stay quick in a large collection.** Tests with a time limit check that narrow searches, edits by key, new rules and renames of rare tags don't look at every item. They also check that repeated or unused rules are cheap, that a replay is quick in any order, and that other tags' implications don't slow a rename.
- **Stamps can be saved and read back,** and a reloaded collection undoes a report as it stands.
- **Each kind of refusal has the right message.** When an item has several clashes, the one that's named doesn't depend on the order of an edit's lists, or on whether the item came before the implications.
- **Users' programs can be released.** test/new_user.sh runs and releases each example on this page, and test/key_types.sh releases a program with nine types of key.

The tests also compare the package with a plain model, over generated histories, edits, renames and queries, and across saving and reloading.

## Details and limits
### Undoing an old report
A report is *out of date* once a later rename has had, as its old or new name, a tag that the report lists as lost or gained for any item. `undo` then changes nothing, and fails with `OutOfDate { tag }` for the least such tag, whatever clashes there would be. Renaming back doesn't mend the report. A rename that's refused or changes nothing doesn't count.

```stet
import me/tagged { Collection, Edit, OutOfDate, Refusal }

fn main() {
  var photos = Collection<Int>.new()
  photos.tag(1, ["outside"])
  report = photos.edit_items(:keys([1]), Edit { attach: ["outdoors"] })
  photos.rename_tag("outside", "outdoors")

  _ = photos.undo(report) catch failure {
    match failure {
      OutOfDate(stale) => Console.print("too late for {stale.tag}")  // too late for outdoors
      Refusal(refusal) => Console.print("{refusal}")
    }
  }
}
```

An undo passes over an item that was removed since the report, even if its key is in use again. Retagging an item doesn't make it a new one.

To notice these things, a collection remembers each name that a rename has had, for as long as the collection lasts. It remembers nothing about a removed item.

### Saving a report
You can save a report, trim it or write one by hand, and undo it in a reloaded collection. But renames and removals are only sure to be noticed by the collection that gave the report, and only if each Change keeps its `stamp`.
- JSON and bytes save the stamp with the Change. In a format of your own, write `"{change.stamp}"`, and read it with `Stamp.read(text)`.
- A Change that you write as `Change { lost, gained }` has a blank stamp, and is undone as it stands. `==` ignores stamps.
- A Stamp can't be a key, or be passed to another language inside a Map, and so nor can a Change. Use the stamp's text there.
- A reloaded collection doesn't know what happened before it was loaded.
- A stamp only counts renames and removals, and doesn't say whose they were. So if you take a report to another collection that has *earlier* ones of its own, that collection may refuse it or pass over its items. Set each `stamp` to `Stamp.blank()` first.

### Speed
These times were measured by hand. bench/main.stet files a million photos with 8 tags each, which takes about 3 s and 1.3 GB.

| Among those photos | It takes |
|-|-|
| A search that finds a thousand, with its counts | 1 ms |
| A search that finds them all | 0.4 s |
| Moving ten to another tag, or undoing that | under 0.1 ms |
| Moving 200,000 to another tag, or undoing that | 0.7 s |
| Renaming a tag that ten have | 0.1 ms |
| Renaming a tag that they all have | 2 s |

Most calls look only at the items that they concern, but very wide queries and items with very many tags are slow.
- **A search** looks at the items of its rarest required tag or alternatives, or at every item if it has none, as with a bare `:none_of`. It tests each of them against the query, part by part. So an `:any_of` of 10,000 tags that finds 10,000 items takes 0.4 s, and ten times as many of both take 44 s.
- **A tagging or a withdrawn implication** works out all of each affected item's tags again, so attach many tags in one call.
- **A new rule** looks only at the items that have its tags, and a repeated one looks at none. Declaring implications after you load the items takes about twice as long as declaring them first. If items have a hundred tags, each from a family of hundreds, declaring the rules last takes up to eight times as long.
- **An edit, a preview or an undo** looks only at its own items, once any query has found them. An edit follows the implications of each direct tag separately, so an item with 10,000 direct tags that all lie on one chain takes 3 s.
- **A rename** looks at the items that have the old name. It looks at those that have the new name only if the old one brings it a further implied tag or a further family. Other tags' implications don't slow it, so renaming all 100,000 tags of a taxonomy takes 0.1 s.

### Using the proofs in your program
To rely on a proof for keys that aren't Ints or Texts, put a claim on your own function that makes the call. slow/own_keys.sh does that for keys that are records and hashes.

`stet add` doesn't run the proofs, so it says that the package "has 1 call of `panic` and 1 loop that may not terminate".
- The loop tests an item against a query. It's proved to end, and a program that says `must terminate` can use it.
- The `panic` is for a key in the index that has no item. It's proved unreachable for Int and Text keys, so your function can `claim never panics`, as in test/strict_user.sh. But a release under `must not panic` still rejects it.

## Changing the package
- tagged.stet is the interface. Each feature's workings and spec functions are in collection/, and the other modules beside tagged.stet are the private pieces that those use.
- proved.stet has the laws that span several calls. More of those laws, and the lemmas, are in proofs/.
- tests/ tests the interface, and has the plain model in tests/model/. A private module's tests are beside it.
- NOTES.md has the rules that must always hold.

Before you commit, run `stet prove --thorough` and `stet test --thorough --scripts`. If you changed a proof, run slow/own_keys.sh too, which takes a few minutes.

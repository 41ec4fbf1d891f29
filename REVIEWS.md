# Reviews

## 2027-01-07, at fc7c2ce
No bug found.

### What I tried
All of it ran in new projects that added the package, and none of it is committed.
- 2,500 random histories, with 300,000 calls, against a model written in Python from the spec, the tickets and README.md. They had cycles, merges, moves, nested queries, undos of old reports and 16,000 refusals. Tags and keys included empty, long, accented and NUL text. Every answer and message matched, and so did the whole collection after every call.
- Nine types of key, the least and greatest Int, and 500,000 Int keys that differ only in their high bits.
- Searching, narrowing and editing by a query that's 3,000,000 deep.
- Undoing a handmade report with repeats, a tag in both lists and a missing key, and changing a copy of a collection.
- A million items: the benchmark, a refusal that lists them all, and searches after removing nearly all of them. README.md's times that I tried hold.

### For the owner to decide
README.md names each of these gaps, but they could still hurt a user.
1. **An undo after a rename can do the wrong thing without failing.** README.md only warns that it may attach the old name again. Should it warn of these too, or should there be a way to rename a tag in a report?
   - Item 1 has bug. Attach urgnet by an edit, rename urgnet to urgent, and undo the edit. The undo is accepted with an empty report, and 1 keeps urgent.
   - The family status has open and closed, and item 1 is open. Move it to closed, rename open to active, and undo the move. Item 1 now has open, which is in no family, so a search for active or closed misses it.
   - If closed is renamed to done instead, the undo is refused, since 1 would be both done and open.
2. **Renaming every tag of a large taxonomy takes minutes.** Declare that "Taxon i" implies "Taxon i/10" for i from 1 to n - 1, tag 1,000 items, and rename each tag to lower case. That takes 6 s for n = 30,000, 64 s for 100,000 and 285 s for 200,000. Building the last again under the new names takes 0.1 s. README.md gives only the time of one rename. Should many be quick?
3. **Loading items before implications can be 30 times slower.** Give 100,000 items the tag common and one other, and declare that common implies each of 100 tags. That takes 60 s, or 1.8 s with the implications first. "Speed" advises that order, but the paragraph on saving says to replay in any order. Should it be as fast either way?

### What README.md calls proved
I read each statement against its claims and their helpers, and found none that says more than is proved. I reworded those that were hard to read.

## 2027-01-07, at e50ffc9
No bug found. I read the code, and tried what the review above didn't.

### What I tried
All of it ran outside this repository, and none of it is committed.
- A library that wraps the package, built for JavaScript, Wasm and Python. All three gave the same answers and messages over 2,000 random histories of 120 steps. Names included `__proto__`, a leading byte order mark, and text that UTF-16 orders differently. Each also searched by a query that's 1,000,000 deep, Python on a 512 KB stack.
- Releasing a program that imports the package both directly and through that library, and 200 tasks that edit and undo in one shared collection.
- Sixteen more types of key, such as Decimal, Moment, i128, Char, Frozen and `()`, for the order of results, reports and refusals.
- Saving a collection, a report and a query as JSON, reading them back, and then undoing and searching.
- Users' own proofs: slow/own_keys.sh, which the gate doesn't run, and `claim never panics` with Int and tuple keys.
- 3,000,000 rounds in which items, tags and rules come and go. Memory peaked at 13 MB.
- A million tied counts, a family of a million tags, and 200 layers of diamond-shaped implications, with and without a cycle. No call took over 10 s.
- Wide queries among the benchmark's million photos. A `:none_of` of 100 tags takes 1 s, and one of 1,000 takes 7 s.

### For the owner to decide
README.md or NOTES.md allows each of these, but they could still hurt a user. The three above are still open.

4. **An undo after a merge can take away a tag that the item had before the edit.** Item 1 has outside. Attach outdoors by an edit, rename outside to outdoors, and undo the edit. It's accepted, and 1 has no tags at all. This is a worse case of 1, since a tag is lost. Should README.md say to discard reports after a merge?
5. **Merging a rare tag into a common one that it implies is slow,** though only its own items change. That's the ticket's terrier and dog. Among the benchmark's million photos, give 50 new tags ten photos each, let each imply animal, and rename each to animal. That takes 85 s. An edit and a `remove_implication` for each do the same job in 1 ms in all. "Speed" says that such a rename looks at the new name's items. Should it be as quick as mending a misspelling?
6. **Merging a tag into a broader one can spoil other tags without failing,** and renaming back doesn't mend it. Both cases follow the ticket's rule. Should README.md warn of them, or should a rename have a preview?
   - Terrier and beagle each imply dog, the family breed has both, and no item is a beagle yet. Rename terrier to dog. Dog is now in breed, so every later tagging with beagle is refused.
   - Terrier implies dog, dog implies animal, and item 2 has animal and fish. Rename terrier to animal. Animal now implies dog, so 2 is a dog.
7. **An old report can change a new item that reuses a key.** The family audience has private and public. Move item 1 from public to private, remove it, and add another item 1 with passport and private. Undoing the move makes the new item public. NOTES.md gives this rule, but README.md doesn't. File names make likely keys, so should it?

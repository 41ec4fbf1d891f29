# Reviews

## 2027-01-07, at fc7c2ce
No bug found.

### What I tried
All of it ran in new projects that added the package, and none of it is committed.
- 2,500 random histories, with 300,000 calls, against a model written in Python from the spec, the tickets and README.md. They had cycles, merges, moves, nested queries, undos of old reports and 16,000 refusals. Tags and keys included empty, long, accented and NUL text. Every answer and message matched, and so did the whole collection after every call.
- Nine types of key, the least and greatest Int, and 500,000 Int keys that differ only in their high bits.
- Searching, narrowing and editing by a query that's 3,000,000 deep.
- Undoing a handmade report with repeats, a tag in both lists and a missing key, and changing a copy of a collection.
- A million items: the benchmark, a refusal that lists them all, and searches after removing nearly all of them. README.md's times that I tried hold.

### For the owner to decide
README.md names each of these gaps, but they could still hurt a user.
1. **An undo after a rename can do the wrong thing without failing.** README.md only warns that it may attach the old name again. Should it warn of these too, or should there be a way to rename a tag in a report?
   - Item 1 has bug. Attach urgnet by an edit, rename urgnet to urgent, and undo the edit. The undo is accepted with an empty report, and 1 keeps urgent.
   - The family status has open and closed, and item 1 is open. Move it to closed, rename open to active, and undo the move. Item 1 now has open, which is in no family, so a search for active or closed misses it.
   - If closed is renamed to done instead, the undo is refused, since 1 would be both done and open.
2. **Renaming every tag of a large taxonomy takes minutes.** Declare that "Taxon i" implies "Taxon i/10" for i from 1 to n - 1, tag 1,000 items, and rename each tag to lower case. That takes 6 s for n = 30,000, 64 s for 100,000 and 285 s for 200,000. Building the last again under the new names takes 0.1 s. README.md gives only the time of one rename. Should many be quick?
3. **Loading items before implications can be 30 times slower.** Give 100,000 items the tag common and one other, and declare that common implies each of 100 tags. That takes 60 s, or 1.8 s with the implications first. "Speed" advises that order, but the paragraph on saving says to replay in any order. Should it be as fast either way?

### What README.md calls proved
I read each statement against its claims and their helpers, and found none that says more than is proved. I reworded those that were hard to read.

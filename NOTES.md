# Notes

## Rules that must always hold
1. An item has a tag exactly as long as I attached it, or attached one that leads to it by implications.
2. No item ever has two tags that exclude each other.
3. A change is made whole or not at all, even an edit or an undo of many items. It's refused only if it would break rule 2, or if it undoes a report that's out of date. A refusal for rule 2 names an item that would have both tags.
4. A search gives every item that matches my query, once, and no others.
5. The count beside a tag is the number of items that I get if I narrow the query by that tag.
6. A tagging, an edit or an undo touches no other item and no rule. Declaring or withdrawing a rule never changes which tags I attached.
7. If I replay a collection's items, direct tags and rules in any order, nothing is refused, and I get the same collection.
8. A move detaches only what stands in its way. With nothing to attach besides, it's refused only if its own tags, with what they imply, clash.
9. A preview tells exactly what the edit would do, and undoing an edit straight away gives back the collection that I had.
10. Once a tag has been given another name, the old one is on no item and in no rule. Every item that had it has the new one, and no item has lost any other tag.
11. Renaming to an unused name changes only the name. Searches and counts are the same under it, and renaming back gives the collection that I had.
12. In the collection that gave its report, an undo never acts on a tag that has been renamed or merged since, and never changes an item that was added since.
13. Items that come and go leave nothing behind in memory.

## Other rules that a user would notice
### Tags and searches
- Any text is a tag or a family's name, even an empty one. Text is compared and ordered by its bytes, so "Dog" and "dog" differ, "Z" comes before "a", and "10" before "9".
- Tags needn't be declared. One that no item has matches nothing.
- An item stays when its last tag is detached, and then matches queries such as "not dog".
- Every tag that some item of a result has is counted, even one that the query names or that would keep every item. Any other tag counts 0.
- Queries and items with many thousands of tags needn't be fast, so long as README.md gives the limit.

### Implications and families
- Repeating a tagging, an implication or a family's member is accepted, and changes nothing.
- A tag may be in several families. Two tags exclude each other only if they share one.
- A rule that no item could satisfy, such as "wontfix implies open" beside "wontfix implies closed", is accepted while no item breaks it, and so is a merge that makes one. Each later tagging with wontfix is refused.
- `remove_implication` withdraws only what was declared, and not a chain that has the same effect.
- If several items stand in the way of `exclude`, the refusal names one of them, which needn't have the least key.
- If an item would have several clashes, which one is named can depend on the order in which its tags and the rules came.

### Undoing
- An undo treats a tag that was gained or lost as just that tag. It doesn't follow implications as a drop does, and pushes nothing aside as a move does.
- A report can be undone twice.
- Each Change is judged by its own stamp, so a report may join Changes from several.
- A copy of a collection notices the same renames and removals as the original did when it was copied.

### Renaming
- Two tags of one family can be merged, since they're then one tag.
- A tag that was declared to imply itself still does after a rename.

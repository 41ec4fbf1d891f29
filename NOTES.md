# Notes

## Open questions
1. Should a collection be able to tell another's reports from its own? It can't today, since that takes a random id, and so a port that each user would have to grant, or a name that the user gives it. It takes another's report for one that it gave itself after as many renames and removals. A plain reload is never misjudged. But a collection that had renames or removals *before* the report was given may refuse it, or pass over its items. README.md says how to get round that.

## Rules that must always hold
1. An item has a tag exactly as long as I attached it, or attached one that leads to it by implications.
2. No item ever has two tags that exclude each other.
3. Apart from the undo of an out-of-date report, a change is refused only if it would break rule 2. The refusal names an item that would have both tags, and nothing changes.
4. A search gives every item that matches my query, once, and no others.
5. The count beside a tag is the number of items that I get if I narrow the query by that tag.
6. Changing one item's tags leaves the other items alone, and changing a rule never changes which tags I attached.
7. If I replay a collection's items, direct tags and rules in any order, nothing is refused, and I get the same collection.
8. An edit or an undo makes all of its changes or none, is refused only if an item would have two exclusive tags or the undo's report is out of date, and touches no other item and no rule.
9. A move detaches only what stands in its way. With nothing to attach besides, it's refused only if its own tags, with what they imply, clash.
10. A preview tells exactly what the edit would do, and undoing an edit straight away gives back the collection that I had.
11. Once a tag has been given another name, the old one is on no item and in no rule. Every item that had it has the new one, and no item has lost any other tag.
12. Renaming to an unused name changes only the name. Searches and counts are the same under it, and renaming back gives the collection that I had.
13. In the collection that gave its report, an undo never acts on a tag that has been renamed or merged since, and never changes an item that was added since.
14. Items that come and go leave nothing behind in memory.

## Other rules that a user would notice
- A rule that no item could satisfy, such as "wontfix implies open" beside "wontfix implies closed", is accepted while no item breaks it. Each later tagging with wontfix is refused.
- A family that an item already breaks is refused, naming the item.
- Every tag that some item of a result has is counted, even one that the query names or that would keep every item. Any other tag counts 0.
- Queries and items with many thousands of tags needn't be fast, so long as README.md gives the limit.
- Any text is a tag or a family's name, even an empty one. They're compared exactly, so "Dog" and "dog" differ.
- Tags needn't be declared. One that no item has matches nothing.
- An item stays when its last tag is detached, and then matches queries such as "not dog".
- Repeating a tagging, an implication or a family's member is accepted, and changes nothing.
- A tag may be in several families. Two tags exclude each other only if they share one.
- `remove_implication` withdraws only what was declared, and not a chain that has the same effect.
- If several items stand in a new rule's way, the refusal names one of them. For an implication or a rename, it's the one with the least key. An edit's or an undo's refusal names them all.
- If an item would have several clashes, which one is named can depend on the order in which its tags and the rules came, but never on the order of an edit's lists.
- An undo treats a tag that was gained or lost as just that tag. It doesn't follow implications as a drop does, and pushes nothing aside as a move does.
- A report can be undone twice.
- Each Change is judged by its own stamp, so a report may join Changes from several.
- A copy of a collection notices the same renames and removals as the original did when it was copied.
- A rename to a name that's in use is refused if an item would then have two exclusive tags, even an item that never had the old name. Rule 2 outranks the merge.
- Two tags of one family can be merged, since they're then one tag. A merge that makes a rule which no item could satisfy is accepted while no item breaks it.
- A tag that was declared to imply itself still does after a rename. Only an implication between the two names goes.
- `ranked_counts` puts tags with equal counts in ascending order.
- Text is ordered by its bytes, so "Z" comes before "a", and "10" before "9".

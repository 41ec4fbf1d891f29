# Notes

## Open questions
- **Is a rule that no item could ever satisfy refused?** An example is "wontfix implies open" beside "wontfix implies closed". SPEC.md only refuses what would give *an item* two exclusive tags, so the rule is accepted while no item has wontfix, and each later tagging with wontfix is refused.
- **What if a new family clashes with tags that an item already has?** SPEC.md only names taggings and implications. The family is refused in the same way, naming the item, since otherwise rule 2 would break.
- **Which tags are "further" tags?** Every tag that some item of the result has is counted, even one that the query names or that would keep every item. Any other tag counts 0.
- **Do queries or items with many thousands of tags have to be fast?** SPEC.md gives no sizes. A search's time grows with its items times its query's parts, and a change's with all the tags of each item that it touches (README.md has figures). The alternative is to combine the index's sets, and to update an item's tags in place.

## Rules that must always hold
1. An item has a tag exactly as long as I attached it, or attached one that leads to it by implications.
2. No item ever has two tags that exclude each other.
3. A change is refused only if it would break rule 2. The refusal names an item that would have both tags, and nothing changes.
4. A search gives every item that matches my query, once, and no others.
5. The count beside a tag is the number of items that I get if I narrow the query by that tag.
6. Changing one item's tags leaves the other items alone, and changing a rule never changes which tags I attached.
7. If I replay a collection's items, direct tags and rules in any order, nothing is refused, and I get the same collection.

## Other rules that a user would notice
- Any text is a tag or a family's name, even an empty one. They're compared exactly, so "Dog" and "dog" differ.
- Tags needn't be declared. One that no item has matches nothing.
- An item stays when its last tag is detached, and then matches queries such as "not dog".
- Repeating a tagging, an implication or a family's member is accepted, and changes nothing.
- A tag may be in several families. Two tags exclude each other only if they share one.
- `remove_implication` withdraws only what was declared, and not a chain that has the same effect.
- If several items stand in a change's way, the refusal names one of them. For an implication, it's the one with the least key. If the item would have several clashes, which one is named can depend on the order in which its tags and the rules came.
- `ranked_counts` puts tags with equal counts in ascending order.
- Text is ordered by its bytes, so "Z" comes before "a", and "10" before "9".

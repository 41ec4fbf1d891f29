// A small photo library that's tagged, browsed and corrected.

import tagged { Collection, Query }

fn show(photos: Collection<Text>, title: Str, query: Query) {
  found = photos.search(query)
  counts = found.ranked_counts().map(((tag, count)) => "{tag} ({count})")
  Console.print("{title}: {found.keys.join(", ")}")
  Console.print("  narrow by: {counts.join(", ")}")
}

fn main() {
  var photos = Collection<Text>.new()
  photos.imply("terrier", "dog")
  photos.imply("beach", "outdoors")
  photos.exclude("setting", ["indoors", "outdoors"])

  photos.tag("rex.jpg", ["terrier", "beach"])
  photos.tag("nap.jpg", ["dog", "cat", "indoors"])
  photos.tag("tom.jpg", ["cat", "outdoors"])
  photos.tag("dunes.jpg", ["beach"])

  pets = Query.any_of([:tag("dog"), :tag("cat")])
  show(photos, "pets", pets)
  show(photos, "pets outdoors", pets.narrowed("outdoors"))
  show(photos, "no pets", :none_of([pets]))

  // Both of these are refused, and change nothing.
  photos.tag("rex.jpg", ["indoors"]) catch conflict { Console.print("refused: {conflict}") }
  photos.imply("cat", "indoors") catch conflict { Console.print("refused: {conflict}") }

  // rex.jpg was a dog only because it was a terrier.
  photos.untag("rex.jpg", "terrier")
  show(photos, "dogs", :tag("dog"))
}

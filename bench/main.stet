// Times each call on a made-up photo library. The argument is the number of photos, which is a
// million by default.

import tagged { Collection, Conflict, Edit, OutOfDate, Query, Refusal, Report, Selection }

type BadArguments {}

BadArguments is Shown {
  fn text(self) -> LogLine { "expected the number of photos, or no arguments" }
}

fn timed(label: Str, work: fn() -> Int fails Conflict<Int> | Refusal<Int> | OutOfDate) {
  start = Clock.monotonic()
  answer = work()
  Console.print("{label}: {answer} in {Clock.monotonic() - start}")
}

// There are 1,000 breeds of 50 species in 5 classes. Each photo has 5 direct and 3 implied tags.
fn fill(edit photos: Collection<Int>, size: Int) {
  for breed in 0..1000 { photos.imply("breed {breed}", "species {breed % 50}") }
  for species in 0..50 { photos.imply("species {species}", "class {species % 5}") }
  for class in 0..5 { photos.imply("class {class}", "animal") }
  photos.exclude("rating", List.filled_by(5, stars => "{stars} stars"))
  for key in 0..size {
    photos.tag(key, [
      "breed {key % 1000}",
      "{key / 7 % 5} stars",
      "place {key % 997}",
      "year {key % 23}",
      "album {key / 100}",
    ])
  }
}

fn main() {
  size = match Env.args() {
    [] => 1_000_000
    [count] if count.to_int() is some(number) => number
    else => fail BadArguments {}
  }

  var photos = Collection<Int>.new()
  timed("tag every photo", () => {
    fill(edit photos, size)
    photos.size()
  })

  searches: List<(Text, Query)> = [
    ("one album", :tag("album 7")),
    ("one species", :tag("species 3")),
    ("animal and a place", :all_of([:tag("animal"), :tag("place 5")])),
    ("not a class", :none_of([:tag("class 0")])),
    ("every animal", :tag("animal")),
  ]

  for (label, query) in searches {
    timed("search {label}", () => photos.search(query).keys.size)
  }

  rating = Edit { move_to: ["0 stars"] }
  selections: List<(Text, Selection<Int>)> = [
    ("ten keys", :keys(List.filled_by(10, n => 7 + n * 35))),
    ("one rating", :matching(:tag("4 stars"))),
    ("every animal", :matching(:tag("animal"))),
  ]

  for (label, selection) in selections {
    var report = Report<Int>()
    timed("preview a move of {label}", () => photos.preview(selection, rating).size)
    timed("make it", () => {
      report = photos.edit_items(selection, rating)
      report.size
    })

    timed("undo it", () => photos.undo(report).size)
  }

  for key in 0..10 { photos.tag(key, ["rare"]) }
  photos.imply("rare", "prized")
  renames: List<(Text, Text, Text)> = [
    ("a tag of ten photos", "rare", "scarce"),
    ("a tag of ten photos to one of every photo", "prized", "animal"),
    ("a tag of every photo", "animal", "creature"),
    ("it back", "creature", "animal"),
  ]

  for (label, old_name, new_name) in renames {
    timed("rename {label}", () => Int(photos.rename_tag(old_name, new_name)))
  }

  timed("100 implications on albums", () => {
    for album in 0..100 { photos.imply("album {album}", "old") }
    photos.implications().size
  })

  timed("an implication on every photo", () => {
    photos.imply("animal", "alive")
    photos.implications().size
  })

  timed("withdraw it", () => Int(photos.remove_implication("animal", "alive")))
  timed("a family on every photo", () => {
    photos.exclude("year", List.filled_by(23, year => "year {year}"))
    photos.family_members().size
  })

  timed("remove every photo", () => {
    for key in 0..size { photos.remove(key) }
    photos.size()
  })
}

// Every test here relies on the time limit. Needless work gives the same answers, so each is large
// enough that it would run out of time if a call did the work that its title rules out.

import random
import tagged { Collection, Edit, Query, Selection }

// The index.

// If the index went unused, these loops would take thousands of times as long.
test "narrow searches and new rules don't look at every item" {
  var issues = Collection<Int>.new()
  for key in 0..60_000 { issues.tag(key, ["common", "own {key}"]) }
  for key in 0..60_000 {
    own = "own {key}"
    expect issues.search(Query.tag("common").narrowed(own)).keys == [key]
    issues.imply(own, "seen")
    issues.exclude(own, [own])
    expect issues.remove_implication(own, "seen")
  }
}

// Repeats.

test "an import may declare its rules again for each item" {
  var photos = Collection<Int>.new()
  for key in 0..60_000 {
    photos.imply("terrier", "dog")
    photos.tag(key, ["terrier"])
  }

  expect photos.search(:tag("dog")).keys.size == 60_000
}

test "repeating a change doesn't look at the items again" {
  var issues = Collection<Int>.new()
  for key in 0..30_000 { issues.tag(key, ["common"]) }
  call = each(0..8)
  tags: List<Text> = each(["common", "other"], ["other", "common"], ["common", "common"])
  for _ in 0..100_000 {
    match call {
      0 => issues.imply(tags[0], tags[1])
      1 => issues.remove_implication(tags[0], tags[1])
      2 => issues.exclude("kind", tags)
      3 => issues.remove_from_family("kind", tags[0])
      4 => issues.tag(0, tags)
      5 => issues.set_tags(0, tags)
      6 => issues.untag(0, tags[0])
      else => issues.remove(0)
    }
  }

  expect issues.has_tag(1, "other") == issues.implications().has(("common", "other"))
}

test "repeating a tag within a call doesn't look at its items again" {
  var issues = Collection<Int>.new()
  for key in 0..30_000 { issues.tag(key, ["common"]) }
  repeated = List<Text>.filled(500_000, "common")
  issues.tag(0, repeated)
  expect issues.search(:any_of(repeated.map(tag => Query.tag(tag)))).keys.size == 30_000
  issues.exclude("kind", repeated)
  expect issues.family_members() == [("kind", "common")]
}

test "repeats in an edit's lists aren't worked through for each item" {
  var issues = Collection<Int>.new()
  for key in 0..10_000 { issues.tag(key, ["own {key}"]) }
  repeated = List<Text>.filled(300_000, "common")
  keys = List.filled_by(300_000, n => n % 10_000)
  request = Edit { drop: repeated, move_to: repeated, attach: repeated }
  expect issues.edit_items(:keys(keys), request).size == 10_000
}

// Implications and families.

test "a long chain can be declared from its far end" {
  var photos = Collection<Int>.new()
  for level in 0..60_000 { photos.imply("{level + 1}", "{level}") }
  photos.tag(1, ["60000"])
  expect photos.has_tag(1, "0")
}

test "rules about tags that no item has are cheap, in any shape and order" {
  var rng = random.new(each(0..3)), photos = Collection<Int>.new()
  rules = List.filled_by(100_000, _ => ("{rng.below(30_000)}", "{rng.below(30_000)}"))
  for (tag, other) in rules {
    photos.imply(tag, other)
    photos.exclude("kind", [tag, other])
  }

  expect photos.implications().size == Set.of(rules).size
  for (tag, other) in rules { photos.remove_implication(tag, other) }
  expect photos.implications() == []
}

test "many implications can be declared after many items" {
  var photos = Collection<Int>.new()
  for key in 0..30_000 { photos.tag(key, ["common", "other {key % 1000}"]) }
  for n in 0..100 { photos.imply("common", "further {n}") }
  everything = photos.search(:all_of([]))
  for n in 0..100 { expect everything.count("further {n}") == 30_000 }
}

// How the implications lead from common to each of many tags.
type Shape = fan | chain | fan_to_one_member

// If a rule cost as much as all of an item's tags so far, these would take a thousand times as
// long.
test "a rule costs no more after its items than before them, however many tags they have" {
  var photos = Collection<Int>.new()
  (shape, has_families) = (each(Shape.all), each(false, true))
  for part in each([0, 1, 2], [0, 2, 1], [1, 0, 2], [1, 2, 0], [2, 0, 1], [2, 1, 0]) {
    if part == 0 {
      for key in 0..10 { photos.tag(key, ["common"]) }
    } else if part == 1 {
      for n in 0..10_000 {
        if shape is :fan_to_one_member { photos.imply("{n}", "0") }
        photos.imply(if shape is :chain and n > 0 { "{n - 1}" } else { "common" }, "{n}")
      }
    } else if has_families {
      for n in 0..10_000 { photos.exclude("family {n}", ["{n}", "not {n}"]) }
    }
  }

  counts = photos.search(:tag("9999")).counts
  expect counts.size == 10_001 and counts.all((_, count) => count == 10)
}

test "a new implication doesn't go over the tags that it leads to and an item has already" {
  var photos = Collection<Int>.new()
  for key in 0..300 { photos.tag(key, ["common"]) }
  for n in 0..2000 {
    photos.imply("{n + 1}", "{n}")
    photos.imply("common", "{n + 1}")
  }

  expect photos.search(:tag("2000")).count("0") == 300
}

// Edits and undos.

test "all of a search's many results can be closed, and opened again" {
  var issues = Collection<Int>.new()
  issues.imply("triage", "open")
  issues.exclude("status", ["open", "closed"])
  for key in 0..50_000 { issues.tag(key, ["triage", "own {key}"]) }
  everything = Selection<Int>.matching(:all_of([]))
  _ = issues.edit_items(everything, Edit { attach: ["closed"] }) catch refusal {
    expect refusal.conflicts.size == 50_000
  }

  report = issues.edit_items(everything, Edit { move_to: ["closed"] })
  expect report.size == 50_000 and issues.search(:tag("open")).keys == []
  issues.undo(report)
  expect issues.search(:tag("open")).keys.size == 50_000
}

test "an edit by key doesn't look at other items, or at rules that it doesn't reach" {
  var issues = Collection<Int>.new()
  issues.exclude("status", List.filled_by(30_000, n => "stage {n}") + ["open", "closed"])
  for n in 0..30_000 { issues.imply("stage {n}", "common") }
  for key in 0..30_000 { issues.tag(key, ["open", "common"]) }
  request = Edit { drop: ["common"], move_to: ["closed"] }
  for key in 0..30_000 {
    expect issues.preview(:keys([key]), request).size == 1
    expect issues.undo(issues.edit_items(:keys([key]), request)).size == 1
  }
}

// Renames.

test "renaming a rare tag doesn't look at other items, or at its family's other members" {
  var issues = Collection<Int>.new()
  issues.exclude("owner", List.filled_by(30_000, n => "owner {n}") + ["name 0"])
  issues.imply("name 0", "common")
  for key in 0..60_000 {
    issues.tag(key, [if key < 10 { "name 0" } else { "common" }])
  }

  for n in 0..20_000 { expect issues.rename_tag("name {n}", "name {n + 1}") }
  expect issues.search(:tag("name 20000")).count("common") == 10
}

test "every tag of a large taxonomy can be renamed" {
  var photos = Collection<Int>.new()
  for n in 1..100_000 { photos.imply("Taxon {n}", "Taxon {n / 10}") }
  photos.tag(1, ["Taxon 99999"])
  for n in 0..100_000 { expect photos.rename_tag("Taxon {n}", "taxon {n}") }
  expect photos.implications().size == 99_999
  expect photos.tags(1)
    == ["taxon 0", "taxon 9", "taxon 99", "taxon 999", "taxon 9999", "taxon 99999"]
}

type Hierarchy = tree | chain | all_to_one | one_to_all | pairs

test "a rename costs no more than its own implications, in any shape and for any new name" {
  var photos = Collection<Int>.new()
  hierarchy = each(Hierarchy.all)
  for n in 1..50_000 {
    match hierarchy {
      :tree => photos.imply("{n}", "{n / 2}")
      :chain => photos.imply("{n}", "{n - 1}")
      :all_to_one => photos.imply("{n}", "0")
      :one_to_all => photos.imply("0", "{n}")
      :pairs => photos.imply("{n - 1}", "other {n}")
    }
  }

  is_merge = each(false, true)
  for n in 0..49_999 {
    expect not photos.rename_tag("unused", "{n}") and photos.rename_tag("{n}", "{n}")
    expect photos.rename_tag("{n}", if is_merge { "merged" } else { "new {n}" })
  }

  expect is_merge or photos.implications().size == 49_999
}

// Merges.

test "mending a misspelling doesn't look at the items that had it right" {
  var issues = Collection<Int>.new()
  issues.imply("common", "seen")
  for key in 0..60_000 { issues.tag(key, ["common"]) }
  for key in 60_000..80_000 {
    issues.tag(key, ["comon"])
    expect issues.rename_tag("comon", "common")
  }

  expect issues.search(:tag("seen")).keys.size == 80_000
}

test "a tag with many items and many rules can be merged" {
  var issues = Collection<Int>.new()
  for key in 0..50_000 {
    issues.imply("own {key}", if key % 2 == 0 { "even" } else { "odd" })
    issues.tag(key, ["own {key}"])
  }

  issues.imply("even", "number")
  issues.rename_tag("even", "odd")
  expect issues.search(:tag("odd")).count("number") == 50_000
}

test "merging rare tags into a common one that they imply doesn't look at its other items" {
  var photos = Collection<Int>.new()
  merges = each(50, 2000)
  for n in 0..merges { photos.imply("rare {n}", "animal") }
  for key in 0..200_000 { photos.tag(key, ["animal"]) }
  for key in 0..merges * 10 { photos.tag(key, ["rare {key / 10}"]) }
  for n in 0..merges { expect photos.rename_tag("rare {n}", "animal") }
  expect photos.implications() == []
  expect photos.search(:all_of([])).ranked_counts() == [("animal", 200_000)]
}

// These are all the kinds of rule that an old name can have without bringing the new one anything.
test "a merge that brings no further tag or family doesn't look at the new name's items" {
  var photos = Collection<Int>.new()
  photos.imply("animal", "living")
  photos.imply("living", "thing")
  photos.exclude("kingdom", ["animal", "plant"])
  for key in 0..20_000 { photos.tag(key, ["animal"]) }
  implied: List<Text> = each([], ["animal"], ["living"], ["thing"], ["rare", "animal", "thing"])
  is_member = each(false, true)

  // No item can have a tag that both implies animal and excludes it.
  is_on_item = each(false, true) and not (is_member and implied.has("animal"))
  for key in 0..10_000 {
    for tag in implied { photos.imply("rare", tag) }
    if is_member { photos.exclude("kingdom", ["rare"]) }
    if is_on_item { photos.set_tags(key, ["rare"]) }
    photos.rename_tag("rare", "animal")
  }

  expect photos.search(:all_of([])).ranked_counts()
    == [("animal", 20_000), ("living", 20_000), ("thing", 20_000)]
}

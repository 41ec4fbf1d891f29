// Compares the package with the model, over generated and random histories.

import random
import tagged { Collection, Conflict }
import ../saving { reloaded }
import ./comparisons { apply, expect_same_search, expect_same_state, take_action, take_step, undo }
import ./generators { random_action, random_filter, random_step, random_tag, random_tags }
import ./model { Action, Family, Filter, Given, Model, Step, Tag, names }

// Taggings, rules and renames.

test "it agrees with the model" (steps: List<Step>, filter: Filter) {
  var real = Collection<Int>.new(), model = Model {}
  for step in steps {
    take_step(edit real, edit model, step)
    expect_same_state(real, model)
  }

  expect_same_search(real, model, filter)
}

// Generated lists are short, so these runs reach the states that only a long history does.
test "it agrees with the model over long runs" {
  var rng = random.new(each(0..10)), real = Collection<Int>.new(), model = Model {}
  for _ in 0..300 {
    take_step(edit real, edit model, random_step(edit rng))
    expect_same_state(real, model)
    expect_same_search(real, model, random_filter(edit rng, 3))
  }
}

// A history's own renames soon leave few tags to merge, so these are made on copies.
test "every rename agrees with the model, all through a long run" {
  var rng = random.new(each(30..40)), real = Collection<Int>.new(), model = Model {}
  for _ in 0..100 {
    take_step(edit real, edit model, random_step(edit rng))
    for from in Tag.all {
      for to in Tag.all {
        var renamed = copy real, expected = copy model
        take_step(edit renamed, edit expected, :rename_tag(from, to))
        expect_same_state(renamed, expected)
        expect_same_search(renamed, expected, :either(:has(from), :has(to)))
        if not model.is_in_use(to) {
          renamed.rename_tag(to.name, from.name)
          expect_same_state(renamed, model)
        }
      }
    }
  }
}

// Edits and undos.

test "edits and undos agree with the model" (actions: List<Action>, filter: Filter) {
  var real = Collection<Int>.new(), model = Model {}, reports = List<Given>()
  for action in actions {
    take_action(edit real, edit model, edit reports, action)
    expect_same_state(real, model)
  }

  expect_same_search(real, model, filter)
}

test "edits and undos agree with the model over long runs" {
  var rng = random.new(each(20..30)), real = Collection<Int>.new(), model = Model {}
  var reports = List<Given>()
  for _ in 0..400 {
    take_action(edit real, edit model, edit reports, random_action(edit rng))
    expect_same_state(real, model)
    expect_same_search(real, model, random_filter(edit rng, 1))
  }
}

// A history undoes few of its reports, so each is also undone on a copy after every action.
test "undoing any earlier report agrees with the model, all through a long run" {
  var rng = random.new(each(40..50)), real = Collection<Int>.new(), model = Model {}
  var reports = List<Given>()
  for _ in 0..200 {
    take_action(edit real, edit model, edit reports, random_action(edit rng))
    for given in reports {
      var undone = copy real, expected = copy model, ignored = List<Given>()
      undo(edit undone, edit expected, edit ignored, given)
      expect_same_state(undone, expected)
    }
  }
}

// Saving and reloading, and the order in which things were declared.

test "it agrees with the model when it's saved and reloaded after each step" {
  var rng = random.new(each(10..15)), real = Collection<Int>.new(), model = Model {}
  for _ in 0..300 {
    take_step(edit real, edit model, random_step(edit rng))
    real = reloaded(real, edit rng)
    expect_same_state(real, model)
    expect_same_search(real, model, random_filter(edit rng, 2))
  }
}

test "a reloaded collection undoes each earlier report as it stands" {
  var rng = random.new(each(50..55)), real = Collection<Int>.new(), model = Model {}
  var reports = List<Given>()
  for _ in 0..200 {
    take_action(edit real, edit model, edit reports, random_action(edit rng))
    loaded = reloaded(real, edit rng)
    for given in reports {
      var undone = copy loaded, expected = copy model, ignored = List<Given>()
      removed = given.removed.difference(model.keys)
      undo(edit undone, edit expected, edit ignored, Given { report: given.report, removed })
      expect_same_state(undone, expected)
    }
  }
}

// Where an item would have several clashes, a quicker way to add its tags mustn't change which one
// is named. So each step is also tried on a copy whose items were all tagged again after the rules.
test "a refusal is the same whether the items or the implications came first" {
  var rng = random.new(each(60..260)), real = Collection<Int>.new()
  direct = List.filled_by(2, _ => names([random_tag(edit rng), random_tag(edit rng)]))
  for key, tags in direct { real.tag(key, tags) }
  for _ in 0..5 {
    real.imply(random_tag(edit rng).name, random_tag(edit rng).name)
  }

  for family in Family.all {
    _ = real.exclude(family.name, names(random_tags(edit rng))) catch _ {}
  }

  var retagged = copy real
  for key, tags in direct { retagged.set_tags(key, tags) }
  for one in Tag.all {
    for other in Tag.all {
      steps: List<Step> = [
        :imply(one, other),
        :rename_tag(one, other),
        :exclude(:x, [one, other, :a]),
      ]
      for step in steps {
        expect conflict_of(real, step) == conflict_of(retagged, step)
      }
    }
  }
}

fn conflict_of(take real: Collection<Int>, step: Step) -> Conflict<Int>? {
  _ = apply(edit real, step) catch conflict { return conflict }
  none
}

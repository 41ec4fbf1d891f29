type Name = a | b | c

type Step =
  | add(Name, Name)
  | remove(Name, Name)
  | rename_source(Name, Name)
  | rename_target(Name, Name)

test "the links are the same from either end" (steps: List<Step>) {
  var links = Links.new(), model = Set<(Name, Name)>()
  for step in steps {
    match step {
      :add(from, to) => {
        links.add(from.name, to.name)
        model.add((from, to))
      }
      :remove(from, to) => expect links.remove(from.name, to.name) == model.swap_remove((from, to))
      :rename_source(one, other) => {
        links.rename_source(one.name, other.name)
        model = Set.of(model.map(((from, to)) => (if from == one { other } else { from }, to)))
      }
      :rename_target(one, other) => {
        links.rename_target(one.name, other.name)
        model = Set.of(model.map(((from, to)) => (from, if to == one { other } else { to })))
      }
    }

    expected = model.map(((from, to)) => ("{from.name}", "{to.name}")).sorted()
    expect links.pairs().sorted() == expected
    expect links.backward.pairs().map(((to, from)) => (from, to)).sorted() == expected
  }
}

// A query laid out in a list, so that loops can work through it from the top or from the bottom.

import ./query { Query }

// `queries` has a query and all those inside it, outermost first. The parts of `queries[at]` are
// side by side, from `starts[at]` on.
pub type Outline { pub readonly queries: List<read Query>, pub readonly starts: List<Size> }
  claim @starts.size == @queries.size and has_parts_at(@queries, @starts)

pub fn Outline.new(query: Query) -> Outline {
  claim result.queries.size > 0 and identical(result.queries[0], query)

  var queries = List<read Query>(), starts = List<Size>()
  queries.push(query)
  while starts.size < queries.size {
    decreases Size.largest() - starts.size

    // A query is given its start as its parts are added.
    invariant has_parts_at(queries, starts)

    parts = parts_of(queries[starts.size])
    starts.push(queries.size)
    spec earlier = queries
    for at, part in parts {
      invariant queries.size == earlier.size + at

      queries.push(part)
    }
  }

  Outline { queries, starts }
}

fn parts_of(query: Query) -> [Query] {
  match query {
    :tag(_) => []
    :all_of(parts) | :any_of(parts) | :none_of(parts) => parts
  }
}

spec fn has_parts_at(queries: [read Query], starts: [Size]) -> Bool {
  starts.size <= queries.size and every at, start in starts {
    parts = parts_of(queries[at])
    at < start
      and start + parts.size <= queries.size
      and every i in 0..parts.size { identical(queries[start + i], parts[i]) }
  }
}

// A query laid out in a list, so that loops can work through it from the top or from the bottom.

import ./query { Query }

// The positions of a query's parts, which are side by side.
pub data Span { start: Size, end: Size } where start <= end

// `queries` has a query and all those inside it, outermost first, and `spans` says where each one's
// parts are. The bounds are in a `where`, so that a user's release needs no claims to prove them.
pub type Outline { pub readonly queries: List<read Query>, pub readonly spans: List<Span> }
  where spans.size == queries.size and every span in spans { span.end <= queries.size }
  claim has_parts_at(@queries, @spans)

pub fn Outline.new(query: Query) -> Outline {
  claim result.queries.size > 0
  claim identical(result.queries[0], query)

  var queries = List<read Query>(), spans = List<Span>()
  queries.push(query)
  while spans.size < queries.size {
    decreases Size.largest() - spans.size

    // A query is given its span once its parts have been added.
    invariant spans.size <= queries.size and every span in spans { span.end <= queries.size }

    start = queries.size
    for part in parts_of(queries[spans.size]) { queries.push(part) }

    spans.push(Span { start, end: queries.size })
  }

  Outline { queries, spans }
}

fn parts_of(query: Query) -> [Query] {
  match query {
    :tag(_) => []
    :all_of(parts) | :any_of(parts) | :none_of(parts) => parts
  }
}

spec fn has_parts_at(queries: [read Query], spans: [Span]) -> Bool {
  spans.size <= queries.size and every at, span in spans {
    parts = parts_of(queries[at])
    at < span.start
      and span.end == span.start + parts.size
      and span.end <= queries.size
      and every i in 0..parts.size { identical(queries[span.start + i], parts[i]) }
  }
}

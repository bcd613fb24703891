// Why the search finds the best route.
part of search

spec fn is_as_good(tail: Route, other: Route) -> Bool {
  opaque

  (tail.sections.sum(), tail.points, tail.sections)
    <= (other.sections.sum(), other.points, other.sections)
}

// The tail works, and has this many hops, and no mast of over `cap` sections.
spec fn is_tail(spans: Spans, hops: Int, cap: Int, tail: Route) -> Bool {
  opaque

  claim if result {
    tail.points.size == hops + 1
      and tail.sections.size == hops + 1
      and hops >= 0
      and tail.sections[0] <= cap
      and may_stand(spans.hop.survey, tail.points[0])
  }

  reaches_b(spans.hop, spans.poles, tail)
    and tail.points.size == hops + 1
    and every count in tail.sections { count <= cap }
}

// A tail's first mast stands on `point`, and has from `least` to `most` sections.
spec data Start { point: Int, least: Int, most: Int }

spec fn fits(spans: Spans, hops: Int, cap: Int, start: Start, tail: Route) -> Bool {
  is_tail(spans, hops, cap, tail)
    and tail.points[0] == start.point
    and start.least <= tail.sections[0] <= start.most
}

spec fn is_best(spans: Spans, hops: Int, cap: Int, start: Start, best: Route?) -> Bool {
  (if best is some(tail) { fits(spans, hops, cap, start, tail) }) and every other: Route {
    if fits(spans, hops, cap, start, other) { best is some(tail) and is_as_good(tail, other) }
  }
}

spec fn is_row(spans: Spans, hops: Int, cap: Int, point: Int, row: [Route?]) -> Bool {
  opaque

  row.size == cap and every index, best in row {
    is_best(spans, hops, cap, Start { point, least: index + 1, most: cap }, best)
  }
}

spec fn are_best(spans: Spans, tails: Tails) -> Bool {
  tails.cap <= spans.poles.max_sections
    and tails.rows.size == spans.hop.survey.points.size
    and every point, row in tails.rows { is_row(spans, tails.hops, tails.cap, point, row) }
}

// It's one of the tails from index `from` on, and is as good as each of them.
spec fn is_best_from(tails: [Route?], from: Int, best: Route?) -> Bool {
  from >= 0
    and (best is none or any i in from..tails.size { tails[i] == best })
    and every i in from..tails.size {
      if tails[i] is some(other) { best is some(tail) and is_as_good(tail, other) }
    }
}

proof fn good_is_transitive(a: Route, b: Route, c: Route) {
  about is_as_good(a, b), is_as_good(b, c)
  claim if is_as_good(a, b) and is_as_good(b, c) { is_as_good(a, c) }
}

proof fn good_is_total(a: Route, b: Route) {
  about is_as_good(a, b)
  claim is_as_good(a, b) or is_as_good(b, a)
}

// `whole` is `rest` with one more mast in front.
spec fn is_extension(whole: Route, point: Size, sections: Sections, rest: Route) -> Bool {
  whole.points == [point] + rest.points and whole.sections == [sections] + rest.sections
}

proof fn good_in_front(
  a: Route,
  b: Route,
  point: Size,
  sections: Sections,
  rest_a: Route,
  rest_b: Route,
) {
  require is_extension(a, point, sections, rest_a) and is_extension(b, point, sections, rest_b)
  require is_as_good(rest_a, rest_b)
  claim is_as_good(a, b)
}

// This mast can go in front of the tail.
spec fn can_lead(
  spans: Spans,
  hops: Int,
  cap: Int,
  point: Int,
  sections: Int,
  rest: Route,
) -> Bool {
  is_tail(spans, hops, cap, rest)
    and may_stand(spans.hop.survey, point)
    and sections_clear_stretch(
      spans.hop,
      spans.poles,
      point,
      rest.points[0],
      sections,
      rest.sections[0],
    )
}

// All but the first mast.
spec fn rest_of(tail: Route) -> Route {
  if tail.points.size == 0 or tail.sections.size == 0 { return tail }
  Route { points: tail.points[1..], sections: tail.sections[1..] }
}

proof fn row_is_best(
  spans: Spans,
  hops: Int,
  cap: Int,
  point: Int,
  exact: [Route?],
  row: [Route?],
) {
  require exact.size == cap and row.size == cap
  require every i, best in exact {
    is_best(spans, hops, cap, Start { point, least: i + 1, most: i + 1 }, best)
  }

  require every i, best in row { is_best_from(exact, i, best) }
  claim is_row(spans, hops, cap, point, row)

  prove every other: Route {
    if is_tail(spans, hops, cap, other) and other.points[0] == point {
      exact[other.sections[0] - 1] is some(tail) and is_as_good(tail, other)
    }
  }
}

// The route could work, and has just this many relays.
spec fn has_relays(spans: Spans, relays: Int, route: Route) -> Bool {
  reaches_b(spans.hop, spans.poles, route)
    and route.points[0] == 0
    and route.points.size == relays + 2
}

spec fn tallest_of(route: Route) -> Int { route.sections.max() else 0 }

// No route that's within the cap is better.
spec fn beats_all_under(spans: Spans, relays: Int, cap: Int, best: Route?) -> Bool {
  every other: Route {
    if has_relays(spans, relays, other) and tallest_of(other) <= cap {
      best is some(route)
        and is_as_good(route, other)
        and route.sections.sum() <= other.sections.sum()
    }
  }
}

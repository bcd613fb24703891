// The search for the best route. It works back from B a hop at a time, keeping only the best tail
// from each point. A tail is the end of a route, from one of its masts on.
part proofs/search

import ./hop { Hop, stretch_clears }
import ./masts { Masts, Poles, Sections, pair_could_work }
import ./route {
  Relays, Route, could_work, sections_clear_stretch, is_least_stock, is_no_worse, may_stand,
  reaches_b, works,
}
import ./spans { Spans }

// Tails of so many hops, with no mast of over `cap` sections. `rows[point][need - 1]` is the best
// whose first mast is on that point, and has at least `need` sections.
data Tails { hops: Size, cap: Sections, rows: List<List<Route?>> }

// Putting the same mast in front of two tails doesn't change which of them is better. That wouldn't
// be so if the tallest mast counted here, so `best_with` sees to that by a cap on every mast.
fn is_better(tail: Route, other: Route) -> Bool {
  claim result == not is_as_good(other, tail)

  (tail.total(), tail.points[..], tail.sections[..])
    < (other.total(), other.points[..], other.sections[..])
}

// The best of the tails that this mast can reach.
fn best_next(spans: Spans, tails: Tails, point: Size, sections: Sections) -> read Route? {
  proved require are_best(spans, tails) and sections <= tails.cap
  claim if result is some(tail) {
    can_lead(spans, tails.hops, tails.cap, point, sections, tail)
  }

  claim every other: Route {
    if can_lead(spans, tails.hops, tails.cap, point, sections, other) {
      result is some(tail) and is_as_good(tail, other)
    }
  }

  var best: read Route? = none
  for next in point + 1..tails.rows.size {
    invariant every other: Route {
      if can_lead(spans, tails.hops, tails.cap, point, sections, other) and other.points[0] < next {
        best is some(kept) and is_as_good(kept, other)
      }
    }

    need = spans.need(point, sections, next) else continue
    if need > tails.cap { continue }
    tail = tails.rows[next][need - 1] else continue
    if best is some(other) and not is_better(tail, other) { continue }
    best = tail
  }

  best
}

// The best tail that's a hop longer, and starts with this mast.
fn extended(spans: Spans, tails: Tails, point: Size, sections: Sections) -> Route? {
  proved require are_best(spans, tails) and sections <= tails.cap
  claim is_best(
    spans,
    tails.hops + 1,
    tails.cap,
    Start { point, least: sections, most: sections },
    result,
  )

  // Each longer tail is this mast in front of a tail that it can reach.
  spec start = Start { point, least: sections, most: sections }
  prove every other: Route {
    if fits(spans, tails.hops + 1, tails.cap, start, other) {
      can_lead(spans, tails.hops, tails.cap, point, sections, rest_of(other))
    }
  }

  rest = try best_next(spans, tails, point, sections)
  whole = Route { points: [point] + rest.points, sections: [sections] + rest.sections }
  prove every other: Route {
    if fits(spans, tails.hops + 1, tails.cap, start, other) { is_as_good(whole, other) }
  } by {
    good_in_front(whole, other, point, sections, rest, rest_of(other))
  }

  whole
}

// One of Tails' rows, from the best tail for each exact number of sections.
fn best_for_each_need(exact: [Route?]) -> List<Route?> {
  claim result.size == exact.size and every i, best in result { is_best_from(exact, i, best) }

  var row = copy exact, best: Route? = none
  for index in reverse 0..exact.size {
    invariant row.size == exact.size and is_best_from(exact, index, best)

    if exact[index] is some(tail) and not (best is some(other) and is_better(other, tail)) {
      best = tail
    }

    row[index] = best
  }

  row
}

// A tail of no hops is just a mast at B.
fn last_row(spans: Spans, cap: Sections, point: Size) -> List<Route?> {
  require cap <= spans.poles.max_sections
  claim is_row(spans, 0, cap, point, result)

  if point != spans.hop.survey.points.size - 1 { return List.filled(cap, none) }
  List<Route?>.filled_by(cap, index => Route { points: [point], sections: [index + 1] })
}

fn longer_row(spans: Spans, tails: Tails, point: Size) -> List<Route?> {
  proved require are_best(spans, tails)
  claim is_row(spans, tails.hops + 1, tails.cap, point, result)

  exact = List.filled_by(tails.cap, index => extended(spans, tails, point, index + 1))
  row = best_for_each_need(exact)
  proof row_is_best(spans, tails.hops + 1, tails.cap, point, exact, row)
  row
}

fn tails_of(spans: Spans, hops: Size, cap: Sections) -> Tails {
  require cap <= spans.poles.max_sections
  claim are_best(spans, result) and result.hops == hops and result.cap == cap

  count = spans.hop.survey.points.size
  if hops == 0 {
    return Tails { hops, cap, rows: List.filled_by(count, point => last_row(spans, cap, point)) }
  }

  shorter = tails_of(spans, hops - 1, cap)
  Tails { hops, cap, rows: List.filled_by(count, point => longer_row(spans, shorter, point)) }
}

// The best route with just this many relays, if no mast may have more than `cap` sections.
fn best_under(spans: Spans, relays: Relays, cap: Sections) -> Route? {
  claim if result is some(best) { has_relays(spans, relays, best) and tallest_of(best) <= cap }
  claim beats_all_under(spans, relays, cap, result)

  tails = tails_of(spans, relays + 1, cap)
  prove is_best(spans, relays + 1, cap, Start { point: 0, least: 1, most: cap }, tails.rows[0][0])
  prove every other: Route {
    if has_relays(spans, relays, other) and tallest_of(other) <= cap {
      is_tail(spans, relays + 1, cap, other)
    }
  }

  tails.rows[0][0]
}

// The best route with just this many relays, whatever the stock.
fn best_with(spans: Spans, relays: Relays) -> Route? {
  claim if result is some(best) { has_relays(spans, relays, best) }
  claim every other: Route {
    if has_relays(spans, relays, other) { result is some(best) and is_no_worse(best, other) }
  }

  var best = try best_under(spans, relays, spans.poles.max_sections)

  // This closes in on the lowest cap that costs no extra section.
  var too_low = 0
  while too_low + 1 < best.tallest() {
    invariant too_low >= 0 and has_relays(spans, relays, best)
    invariant beats_all_under(spans, relays, tallest_of(best), best)
    invariant every other: Route {
      if has_relays(spans, relays, other) {
        (best.sections.sum(), too_low) < (other.sections.sum(), tallest_of(other))
      }
    }

    cap = (too_low + best.tallest()) / 2
    if best_under(spans, relays, cap) is some(lower) and lower.total() == best.total() {
      best = lower
    } else {
      too_low = cap
    }
  }

  best
}

// The best route with no relays, whatever the stock.
fn best_direct(hop: Hop, poles: Poles) -> Route? {
  claim if result is some(best) { could_work(hop, poles, 0, best) }
  claim every other: Route {
    if could_work(hop, poles, 0, other) { result is some(best) and is_no_worse(best, other) }
  }

  prove every pair: Masts {
    pair_could_work(hop, poles, pair) == could_work(hop, poles, 0, Route.direct(hop.survey, pair))
  } by {
    stretch_clears(
      hop,
      hop,
      0,
      hop.survey.points.size - 1,
      pair.a * poles.section,
      pair.b * poles.section,
    )
  }

  prove every other: Route {
    if could_work(hop, poles, 0, other) {
      other == Route.direct(hop.survey, other.pair(0))
        and pair_could_work(hop, poles, other.pair(0))
    }
  }

  Route.direct(hop.survey, try masts.suggest(hop, poles))
}

pub type Finding =
  | found(Route)
  | missing(needed: Int?)  // the fewest sections that any route takes, if more stock would do

pub fn best_route(hop: Hop, poles: Poles, max_relays: Relays) -> Finding {
  claim if result is :found(best) { works(hop, poles, max_relays, best) }
  claim if result is :missing(needed) { is_least_stock(hop, poles, max_relays, needed) }
  claim every other: Route {
    if works(hop, poles, max_relays, other) { result is :found(best) and is_no_worse(best, other) }
  }

  var needed: Int? = none
  if best_direct(hop, poles) is some(direct) {
    if poles.has_stock_for(direct.total()) { return :found(direct) }
    needed = direct.total()
  }

  // The spans take time in the cube of the number of points.
  if max_relays == 0 { return :missing(needed) }
  spans = Spans(hop, poles)
  for relays in 1..max_relays + 1 {
    invariant is_least_stock(hop, poles, relays - 1, needed)
    invariant if needed is some(total) { not poles.has_stock_for(total) }

    best = best_with(spans, relays) else continue
    if poles.has_stock_for(best.total()) { return :found(best) }
    needed = min(needed else best.total(), best.total())
  }

  :missing(needed)
}

// The search for the best route. It works back from B a hop at a time, keeping only the best tail
// from each point. A tail is the end of a route, from one of its masts on.
import ./hop { Hop }
import ./masts { Poles, Sections }
import ./route { Relays, Route }
import ./spans { Spans }

// Tails that have the same number of hops. `tails[point][need - 1]` is the best whose first mast is
// on that point, and has at least `need` sections.
type Tails = List<List<Route?>>

// Putting the same mast in front of two tails doesn't change which of them is better. That wouldn't
// be so if the tallest mast counted here, so `best_with` sees to that by a cap on every mast.
fn is_better(tail: Route, other: Route) -> Bool {
  (tail.total(), tail.points[..], tail.sections[..])
    < (other.total(), other.points[..], other.sections[..])
}

// The best of the tails that this mast can reach, with the mast in front.
fn extended(spans: Spans, tails: Tails, point: Size, sections: Sections) -> Route? {
  var best: read Route? = none
  for next in point + 1..tails.size {
    need = spans.need(point, sections, next) else continue
    tail = tails[next][need - 1] else continue
    if best is some(other) and not is_better(tail, other) { continue }
    best = tail
  }

  chosen = try best
  Route { points: [point] + chosen.points, sections: [sections] + chosen.sections }
}

// One point's entry in Tails, from the best tail for each exact number of sections up to `cap`.
fn best_for_each_need(poles: Poles, cap: Sections, exact: fn(Sections) -> Route?) -> List<Route?> {
  var row = List<Route?>.filled(poles.max_sections, none), best: Route? = none
  for index in reverse 0..cap {
    if exact(index + 1) is some(tail) and not (best is some(other) and is_better(other, tail)) {
      best = tail
    }

    row[index] = best
  }

  row
}

fn tails_of(spans: Spans, hops: Size, cap: Sections) -> Tails {
  count = spans.hop.survey.points.size
  if hops == 0 {
    return List.filled_by(count, point => best_for_each_need(spans.poles, cap, sections => {
      if point == count - 1 { Route { points: [point], sections: [sections] } } else { none }
    }))
  }

  shorter = tails_of(spans, hops - 1, cap)
  List.filled_by(count, point => best_for_each_need(spans.poles, cap, sections => {
    extended(spans, shorter, point, sections)
  }))
}

// The best route with just this many relays, if no mast may have more than `cap` sections.
fn best_under(spans: Spans, relays: Relays, cap: Sections) -> Route? {
  tails_of(spans, relays + 1, cap)[0][0]
}

// The best route with just this many relays, whatever the stock.
fn best_with(spans: Spans, relays: Relays) -> Route? {
  var best = try best_under(spans, relays, spans.poles.max_sections)

  // This closes in on the lowest cap that costs no extra section.
  var too_low = 0
  while too_low + 1 < best.tallest() {
    cap = (too_low + best.tallest()) / 2
    if best_under(spans, relays, cap) is some(lower) and lower.total() == best.total() {
      best = lower
    } else {
      too_low = cap
    }
  }

  best
}

pub type Finding =
  | found(Route)
  | missing(needed: Int?)  // the fewest sections that any route takes, if more stock would do

pub fn best_route(hop: Hop, poles: Poles, max_relays: Relays) -> Finding {
  var needed: Int? = none
  if masts.suggest(hop, Poles { ..poles, stock: none }) is some(pair) {
    if poles.has_stock_for(pair.total()) { return :found(Route.direct(hop.survey, pair)) }
    needed = pair.total()
  }

  // The spans take time in the cube of the number of points.
  if max_relays == 0 { return :missing(needed) }
  spans = Spans(hop, poles)
  for relays in 1..max_relays + 1 {
    best = best_with(spans, relays) else continue
    if poles.has_stock_for(best.total()) { return :found(best) }
    needed = min(needed else best.total(), best.total())
  }

  :missing(needed)
}

// The masts that carry a link from A to B.
import ./hop { Hop, heights_clear_stretch }
import ./masts { Masts, Poles, Sections }
import ./survey { Survey }

pub type Relays = Int where 0 <= it <= 3

// Each list has an item for each mast, in order. Two neighbouring masts make a hop.
pub data Route {
  points: List<Size>,  // the index of the surveyed point that it stands on
  sections: List<Sections>,
}

pub fn Route.direct(path: Survey, pair: Masts) -> Route {
  Route { points: [0, path.points.size - 1], sections: [pair.a, pair.b] }
}

pub fn Route.hops(self) -> Int { @points.size - 1 }
pub fn Route.total(self) -> Int { @sections.sum() }
pub fn Route.tallest(self) -> Sections { @sections.max() else panic("a route has masts") }

// The masts at the ends of one hop.
pub fn Route.pair(self, index: Size) -> Masts {
  Masts { a: @sections[index], b: @sections[index + 1] }
}

pub fn Route.with_pair(self, index: Size, pair: Masts) -> Route {
  var sections = copy @sections
  sections[index] = pair.a
  sections[index + 1] = pair.b
  Route { points: @points, sections }
}

pub fn Route.name(self, index: Size) -> Text {
  if index == 0 { "A" } else if index == @hops() { "B" } else { "R{index}" }
}

pub spec fn may_stand(path: Survey, point: Int) -> Bool {
  0 <= point < path.points.size
    and (point == 0 or point == path.points.size - 1 or path.points[point].allows_relay)
}

// The masts lead on to B. None is barred or too tall, and each hop clears all of its points.
pub spec fn reaches_b(hop: Hop, poles: Poles, route: Route) -> Bool {
  (points, sections) = (route.points, route.sections)
  points.size == sections.size
    and points.size >= 1
    and points[points.size - 1] == hop.survey.points.size - 1
    and (every point in points { may_stand(hop.survey, point) })
    and (every count in sections { count <= poles.max_sections })
    and every i in 1..points.size {
      sections_clear_stretch(hop, poles, points[i - 1], points[i], sections[i - 1], sections[i])
    }
}

// Masts of `a` and `b` sections, on these two points, clear every point from one to the other.
pub spec fn sections_clear_stretch(
  hop: Hop,
  poles: Poles,
  first: Int,
  last: Int,
  a: Int,
  b: Int,
) -> Bool {
  heights_clear_stretch(hop, first, last, a * poles.section, b * poles.section)
}

// The route would work if there were enough stock.
pub spec fn could_work(hop: Hop, poles: Poles, max_relays: Int, route: Route) -> Bool {
  reaches_b(hop, poles, route) and route.points[0] == 0 and 2 <= route.points.size <= max_relays + 2
}

pub spec fn works(hop: Hop, poles: Poles, max_relays: Int, route: Route) -> Bool {
  could_work(hop, poles, max_relays, route)
    and if poles.stock is some(stock) { route.sections.sum() <= stock }
}

// The fewest sections that any route could work with, or none if no stock would be enough.
pub spec fn is_least_stock(hop: Hop, poles: Poles, max_relays: Int, needed: Int?) -> Bool {
  (if needed is some(total) {
    any route: Route {
      could_work(hop, poles, max_relays, route) and route.sections.sum() == total
    }
  })
    and every route: Route {
      if could_work(hop, poles, max_relays, route) {
        needed is some(total) and total <= route.sections.sum()
      }
    }
}

// The owner's order of preference.
pub spec fn is_no_worse(route: Route, other: Route) -> Bool {
  (
    route.points.size,
    route.sections.sum(),
    route.sections.max() else 0,
    route.points,
    route.sections,
  )
    <= (
      other.points.size,
      other.sections.sum(),
      other.sections.max() else 0,
      other.points,
      other.sections,
    )
}

import ./helpers { Terraces, hop_over, poles, terraced }
import ./masts { Masts }

fn found(points: [Size], sections: [Sections]) -> Finding { :found(Route { points, sections }) }

test "nothing is suggested if there aren't enough sections" {
  ridge = hop_over("0,0,0\n500,8,0\n1000,0,0")
  expect best_route(ridge, Poles { ..poles, stock: 6 }, 0) == found([0, 2], [3, 3])
  expect best_route(ridge, Poles { ..poles, stock: 5 }, 0) == :missing(6)
}

test "fewer relays come before fewer sections, unless the stock runs out" {
  hill = hop_over("0,0,0\n500,10,0\n1000,0,0")
  expect best_route(hill, poles, 3) == found([0, 2], [3, 4])
  expect best_route(hill, Poles { ..poles, stock: 6 }, 3) == found([0, 1, 2], [1, 1, 1])
  expect best_route(hill, Poles { ..poles, stock: 6 }, 0) == :missing(7)
  expect best_route(hill, Poles { ..poles, stock: 2 }, 3) == :missing(3)
}

test "the direct hop may be the route that needs the least stock" {
  wood = hop_over("0,0,0\n500,0,4\n1000,0,0")
  expect best_route(wood, Poles { ..poles, stock: 2 }, 1) == :missing(3)
}

// Every way to finish a route with at most `hops` more hops, whatever the stock.
fn completions(hop: Hop, kit: Poles, start: Route, hops: Int) -> List<Route> {
  points = hop.survey.points
  (from, a) = (start.points[start.hops()], start.sections[start.hops()])
  if from == points.size - 1 { return [start] }
  if hops == 0 { return [] }

  var routes = List<Route>()
  for to in from + 1..points.size {
    if to < points.size - 1 and not points[to].allows_relay { continue }
    stretch = hop.stretch(from, to)
    for b in 1..=kit.max_sections {
      if not stretch.is_cleared_by(kit.beam(Masts { a, b })) { continue }
      longer = Route { points: start.points + [to], sections: start.sections + [b] }
      routes.append(completions(hop, kit, longer, hops - 1))
    }
  }

  routes
}

// The ticket's rules, applied to a list of every route.
fn model(hop: Hop, kit: Poles, max_relays: Relays) -> Finding {
  routes = List
    .filled_by(kit.max_sections, index => Route { points: [0], sections: [index + 1] })
    .flat_map(start => completions(hop, kit, start, max_relays + 1))
  best = routes
    .filter(route => route.sections.sum() <= (kit.stock else Int.max_value()))
    .min_by(
      route => (
        route.points.size,
        route.sections.sum(),
        route.sections.max() else 0,
        route.points[..],
        route.sections[..],
      )
    )
  if best is some(route) {
    :found(route)
  } else {
    :missing(routes.map(route => route.sections.sum()).min())
  }
}

test "the search agrees with trying every route" (terraces: Terraces) {
  hop = terraced(terraces)
  stocks: List<Int?> = [none, 4, 6, 9]
  for max_sections in [1, 2, 5] {
    for stock in stocks {
      kit = Poles { section: 2000, max_sections, stock }
      for max_relays in 0..=3 {
        expect best_route(hop, kit, max_relays) == model(hop, kit, max_relays)
      }
    }
  }
}

// One hop of a plan, with all that the summary and the chart say about it.
import ./hop { Hop, stretch_clears }
import ./masts { Masts, sections_clear_hop }
import ./plan { Plan }
import ./ridges { Ridge }
import ./route { Route, could_work, sections_clear_stretch, works }
import ./survey { Distance, is_stretch }
import ./svg { Id }
import ./trade { Trade }

// What the masts at a hop's ends are called.
pub data Names { a: Text, b: Text }

pub data Leg {
  hop: Hop,         // whose distances count from its own first mast
  start: Distance,  // how far that mast is from A
  number: Int?,     // from 1, if the route has several hops
  names: Names,
  masts: Masts,  // those that are drawn
  trade: Trade,
  limiting: List<Ridge>,
}

fn Leg.new(plan: Plan, shown: Route, index: Size) -> Leg {
  hop = plan.hop.stretch(shown.points[index], shown.points[index + 1])
  start = plan.hop.survey.points[shown.points[index]].distance
  number: Int? = if plan.has_relays() { index + 1 } else { none }
  names = Names { a: shown.name(index), b: shown.name(index + 1) }
  pair = shown.pair(index)
  trade = Trade(hop, plan.poles)
  limiting = ridges.find(hop, trade, plan.poles, pair, plan.max_gap)
  Leg { hop, start, number, names, masts: pair, trade, limiting }
}

// An id for one of this hop's parts of the chart, which no other hop's part has.
pub fn Leg.id(self, kind: Literal) -> Id { Id { kind, number: @number } }

// From A to B. A blocked plan has just the direct hop.
pub fn legs_of(plan: Plan) -> List<Leg> {
  claim are_legs_of(plan, result)

  shown = plan.shown_route()
  List.filled_by(shown.hops(), index => Leg(plan, shown, index))
}

pub type Outcome =
  | works
  | out_of_stock
  | obstructs_neighbour  // The pair clears its own hop, but a relay's mast is too low for the next.
  | obstructed

// What becomes of the route if one hop gets this pair of masts, and the others stay as suggested.
pub fn outcome(plan: Plan, legs: [Leg], index: Size, pair: Masts) -> Outcome {
  require index < legs.size
  claim if are_legs_of(plan, legs) and max(pair.a, pair.b) <= plan.poles.max_sections {
    is_outcome(plan, route_of(plan, legs).with_pair(index, pair), index, result)
  }

  claim (result == :obstructed) == not sections_clear_hop(legs[index].hop, plan.poles, pair)
  claim if legs.size == 1 { result != :obstructs_neighbour }

  spec is_in_range = are_legs_of(plan, legs) and max(pair.a, pair.b) <= plan.poles.max_sections
  prove if is_in_range {
    legs_decide(plan, legs, route_of(plan, legs).with_pair(index, pair))
  } by {
    legs_decide_with_pair(plan, legs, index, pair)
  }

  if not legs[index].hop.is_cleared_by(plan.poles.beam(pair)) { return :obstructed }

  changed = match plan.verdict.route() {
    some(chosen) => chosen.with_pair(index, pair)
    none => Route.direct(plan.hop.survey, pair)
  }

  // With the masts in their places, only a hop's clearance or the stock can be wrong.
  prove if is_in_range { changed == route_of(plan, legs).with_pair(index, pair) }
  prove if is_in_range {
    legs_decide(plan, legs, changed) and route_clears_leg(plan, changed, index)
  }

  for other, leg in legs {
    if other != index and not leg.hop.is_cleared_by(plan.poles.beam(changed.pair(other))) {
      return :obstructs_neighbour
    }
  }

  if plan.poles.has_stock_for(changed.total()) { :works } else { :out_of_stock }
}

// The route's own masts clear its hop at `index`.
spec fn route_clears_leg(plan: Plan, route: Route, index: Int) -> Bool {
  (points, sections) = (route.points, route.sections)
  0 <= index < min(points.size, sections.size) - 1
    and sections_clear_stretch(
      plan.hop,
      plan.poles,
      points[index],
      points[index + 1],
      sections[index],
      sections[index + 1],
    )
}

spec fn is_outcome(plan: Plan, changed: Route, index: Int, kind: Outcome) -> Bool {
  (kind == :works) == works(plan.hop, plan.poles, plan.max_relays, changed)
    and (kind is :works | :out_of_stock)
      == could_work(plan.hop, plan.poles, plan.max_relays, changed)
    and (kind == :obstructed) == not route_clears_leg(plan, changed, index)
}

// The leg has the land, the position and the masts of this hop of the route.
spec fn is_leg(plan: Plan, route: Route, index: Int, leg: Leg) -> Bool {
  0 <= index < route.points.size - 1
    and route.sections.size == route.points.size
    and is_stretch(leg.hop.survey, plan.hop.survey, route.points[index], route.points[index + 1])
    and leg.hop.link == plan.hop.link
    and leg.start == plan.hop.survey.points[route.points[index]].distance
    and leg.masts.a == route.sections[index]
    and leg.masts.b == route.sections[index + 1]
}

spec fn route_of(plan: Plan, legs: [Leg]) -> Route {
  require legs.size > 0

  plan.verdict.route() else Route.direct(plan.hop.survey, legs[0].masts)
}

pub spec fn are_legs_of(plan: Plan, legs: [Leg]) -> Bool {
  if legs.size == 0 { return false }
  route = route_of(plan, legs)
  legs.size == route.points.size - 1
    and every index, leg in legs { is_leg(plan, route, index, leg) }
}

// Whether the route could work comes down to whether its masts clear each leg.
spec fn legs_decide(plan: Plan, legs: [Leg], route: Route) -> Bool {
  route.sections.size == legs.size + 1
    and (every i, leg in legs {
      route_clears_leg(plan, route, i) == sections_clear_hop(leg.hop, plan.poles, route.pair(i))
    })
    and could_work(plan.hop, plan.poles, plan.max_relays, route)
      == every i in 0..legs.size { route_clears_leg(plan, route, i) }
}

proof fn legs_decide_with_pair(plan: Plan, legs: [Leg], index: Size, pair: Masts) {
  require are_legs_of(plan, legs) and index < legs.size
  require max(pair.a, pair.b) <= plan.poles.max_sections
  claim legs_decide(plan, legs, route_of(plan, legs).with_pair(index, pair))

  route = route_of(plan, legs).with_pair(index, pair)
  (points, sections, section) = (route.points, route.sections, plan.poles.section)
  prove every i, leg in legs {
    route_clears_leg(plan, route, i) == sections_clear_hop(leg.hop, plan.poles, route.pair(i))
  } by {
    stretch_clears(
      leg.hop,
      plan.hop,
      points[i],
      points[i + 1],
      sections[i] * section,
      sections[i + 1] * section,
    )
  }
}

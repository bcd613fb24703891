// The verdict on a path.
import ./hop { Hop }
import ./masts { Poles, can_build }
import ./route { Relays, Route, is_least_stock, is_no_worse, works }
import ./search
import ./survey { Distance, Gap, are_long_gaps, is_dense, is_unsurveyed }

pub type Verdict =
  | clear(Route)
  | unconfirmed(Route)     // The masts clear the surveyed points, but the survey has a long gap.
  | blocked(needed: Int?)  // the fewest sections that any route takes, if more stock would do

pub type Plan {
  pub readonly hop: Hop,  // straight from A to B
  pub readonly poles: Poles,
  pub readonly max_gap: Distance,
  pub readonly max_relays: Relays,
  pub readonly gaps: List<Gap>,
  pub readonly verdict: Verdict,
}
  // A path with a long unsurveyed gap is never declared clear, and only such a path is in doubt.
  claim if @verdict is :clear(_) { is_dense(@hop.survey, @max_gap) }
  claim if @verdict is :unconfirmed(_) { not is_dense(@hop.survey, @max_gap) }
  claim @gaps.is_empty() == is_dense(@hop.survey, @max_gap)
  claim are_long_gaps(@hop.survey, @max_gap, @gaps)

  // Suggested masts can be built, where they're allowed, and clear every point of every hop.
  claim if @verdict.route() is some(chosen) { works(@hop, @poles, @max_relays, chosen) }

  // If any route would work, one is suggested, and no other is preferred to it.
  claim every other: Route {
    if works(@hop, @poles, @max_relays, other) {
      @verdict.route() is some(chosen) and is_no_worse(chosen, other)
    }
  }

  // No route could do with less stock than a blocked plan asks for, and one could do with that.
  claim if @verdict is :blocked(needed) { is_least_stock(@hop, @poles, @max_relays, needed) }

pub fn Verdict.route(self) -> Route? {
  // Plan's claims are worded with this.
  claim if result is some(chosen) {
    self == :clear(chosen) or self == :unconfirmed(chosen)
  } else {
    self is :blocked(_)
  }

  match self {
    :clear(chosen) | :unconfirmed(chosen) => chosen
    :blocked(_) => none
  }
}

pub fn Plan.new(take hop: Hop, poles: Poles, max_gap: Distance, max_relays: Relays = 0) -> Plan {
  claim result.hop == old hop and result.poles == poles and result.max_gap == max_gap
  claim result.max_relays == max_relays

  gaps = hop.survey.long_gaps(max_gap)
  verdict: Verdict = match search.best_route(hop, poles, max_relays) {
    :missing(needed) => :blocked(needed)
    :found(chosen) => if gaps.is_empty() { :clear(chosen) } else { :unconfirmed(chosen) }
  }

  Plan { hop, poles, max_gap, max_relays, gaps, verdict }
}

pub fn Plan.longest_gap(self) -> Gap? {
  claim (result is none) == is_dense(@hop.survey, @max_gap)
  claim if result is some(gap) { is_unsurveyed(@hop.survey, gap) }
  claim if result is some(gap) {
    points = @hop.survey.points
    every i in 1..points.size {
      points[i].distance - points[i - 1].distance <= gap.to - gap.from
    }
  }

  @gaps.max_by(gap => gap.to - gap.from)
}

// A blocked plan has none, since it shows the direct hop.
pub fn Plan.has_relays(self) -> Bool { @verdict.route() is some(chosen) and chosen.hops() > 1 }

// The masts to draw: those that are suggested, or else the buildable pair that comes closest.
pub fn Plan.shown_route(self) -> Route {
  claim if @verdict.route() is some(chosen) { result == chosen }
  claim if @verdict is :blocked(_) {
    result.points == [0, @hop.survey.points.size - 1]
      and result.sections.size == 2
      and can_build(@poles, result.pair(0))
  }

  if @verdict.route() is some(chosen) { return chosen }

  // Another section never hurts, so the closest pair uses as many as it can.
  both_tallest = 2 * @poles.max_sections
  total = min(@poles.stock else both_tallest, both_tallest)
  candidates = @poles.pairs().filter(pair => pair.total() == total)
  closest = candidates.max_by(pair => @hop.least_spare(@poles.beam(pair)))
    else panic("there are at least two sections")
  Route.direct(@hop.survey, closest)
}
